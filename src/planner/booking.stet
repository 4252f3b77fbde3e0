// Books the copies of a card's next few clips, each on its best route. One whose route is busy is
// queued, and waits for a later plan.
part of planner

// First copies are booked before the rest. Only the card can supply them, so it should never stand
// idle, while the rest can be relayed from drives. But when room is tight, each clip is booked
// whole, or the last room might be in a vehicle that already has the clip that needs it.
fn Draft.book_clips(edit self, take spreads: List<Spread>) {
  for edit spread in spreads {
    if not @is_room_tight and spread.vehicles.is_empty() and @best_route(spread) is some(route) {
      @book(edit spread, route)
    }
  }

  for edit spread in spreads {
    while @best_route(spread) is some(route) { @book(edit spread, route) }
  }
}

// A plan is made after every change, so it only looks far enough ahead to keep each drive busy.
const base_lookahead = 8
const lookahead_per_drive = 2

// `copies` are the card's running jobs.
fn Draft.next_clips(self, waiting: Waiting, copies: [Job]) -> List<Spread> {
  lookahead = base_lookahead + lookahead_per_drive * @drive_lanes.size
  @first_to_book(waiting, @candidates(waiting, lookahead, copies), lookahead, copies)
}

// Clips that can't go anywhere are skipped, or they would hide those that can.
fn Draft.first_to_book(
  self,
  waiting: Waiting,
  clips: [Turn],
  lookahead: Size,
  copies: [Job],
) -> List<Spread> {
  var spreads = List<Spread>()
  for turn in reverse clips {
    spread = @spread(waiting.clip(turn), copies)
    if @view.kit.drives.any(target => @can_take(target, spread)) { spreads.push(spread) }
    if spreads.size == lookahead { break }
  }

  spreads
}

// Returns the clips that drives have begun, and the first few that each vehicle could begin, with
// the last first. Only running ones will be skipped, so it takes one more for each of the `copies`.
fn Draft.candidates(self, waiting: Waiting, lookahead: Size, copies: [Job]) -> List<Turn> {
  count = lookahead + copies.size
  var clips = List<Turn>(), most_room = @view.kit.vehicles.map(_ => 0)
  for info in @view.kit.drives {
    state = @view.drive(info.id)
    if not state.is_plugged { continue }
    edit room = most_room[Int(info.vehicle)]
    room = max(room, @free_megabytes[Int(info.id)])
    clips.extend(begun(waiting, state))
  }

  for at, room in most_room { clips.extend(waiting.next_for(VehicleId(at), room, count)) }
  turns.sort_last_first(edit clips)
  clips.dedup()
  clips
}

fn begun(waiting: Waiting, state: DriveState) -> List<Turn> {
  state.jobs.filter_map((id, job) => {
    is_on_card = id.card == waiting.fill.card and id.fill == waiting.fill.number
    if is_on_card { turns.in_fill(job.clip) } else { none }
  })
}

fn Draft.book(edit self, edit spread: Spread, route: Route) {
  job = route.job(spread.clip)
  if route.is_open { @start(job) } else { @queue.push(@queued(job.clip, route)) }
  @set_aside_for(job)
  spread.vehicles.push(@view.kit.drive(job.drive).vehicle)
  spread.sources.push(Source { device: :drive(job.drive), ready: route.finish })
}
