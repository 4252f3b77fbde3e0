// Chooses the copies to start. Every station plans for every drive and then starts its own share,
// so stations with the same board divide the work with no leader and no bargaining.
//
// The plan goes through the missing copies from the most urgent to the least, and books each on the
// route that would finish it first. A copy whose route is busy waits for a later plan. A drive
// that a card leaves with speed to spare may overtake its slow copies, or start one that's waiting.
// Wiped cards' lost copies come last, and get the speed that's left.
part idle_drives, recovery

import ./backlog { Priority, Waiting }
import ./board { Board, Device, DriveState, Job, JobId }
import ./estimates
import ./footage { CardId, Clip, DriveId, VehicleId }
import ./kit { DriveInfo, Speed, time_to_move }
import ./overtaking
import ./replacements
import ./sources

// What a station knows beyond its board. The others learn what follows from it through its offers.
pub data Insight {
  own_jobs: Map<JobId, Job> = Map(),  // Those that are running, as far as they've really got.

  // Copies that took up a drive's spare speed before an offer could have reached its station.
  just_started: Set<JobId> = Set(),

  // Its copies are quicker than its messages, so the others' copies on its board may be long over.
  is_news_late: Bool = false,
}

// `offers` names the drive that's to overtake a running job.
pub data Plan { starts: List<Job>, offers: Map<JobId, DriveId> }

// What a job is for. A replacement isn't for its card, even if that's back with a later fill.
type Errand = card(CardId) | recovery

fn errand_of(job: Job, view: Board) -> Errand {
  if view.replacements.has(job.clip.id) { :recovery } else { :card(job.clip.id.card) }
}

// The work that's booked on one card or drive.
type Lane {
  speed: Speed,
  speed_in_use: Int = 0,  // By jobs that have the right of way.
  ahead: Duration = 0s,   // Work that's at least as urgent as what's being booked.
  behind: Duration = 0s,  // Running work that's less urgent.
}

// Somewhere that a clip is or will be. `ready` is how long until it's verified there, or none if it
// can be read now.
type Source { device: Device, ready: Duration? = none }

// Where a clip can be read, and the vehicles that it's in, once all its booked copies are made.
type Spread { clip: Clip, sources: List<Source>, vehicles: List<VehicleId> }

type Route { source: Source, target: DriveId, blocks_done: Int, finish: Duration, is_open: Bool }

type Draft {
  view: read Board,
  insight: read Insight,
  card_lanes: List<Lane>,
  drive_lanes: List<Lane>,
  free_megabytes: List<Int>,  // For each drive.
  is_room_tight: Bool,
  reserved: List<DriveId> = [],  // Once the cards are booked, the drives that they keep busy.
  queue: List<Queued> = [],      // For the card that's being booked.
  starts: List<Job> = [],
  offers: Map<JobId, DriveId> = Map(),
}

pub fn plan(view: Board, insight: Insight) -> Plan {
  var draft = Draft(view, insight)
  running = view.running_jobs()
  for job in running { draft.count_as_behind(job) }
  var served = Set<Errand>(), tails = List<Tail>()
  for waiting in by_urgency(view) {
    errand = Errand.card(waiting.fill.card)
    served.add(errand)
    copies = running.filter(job => errand_of(job, view) == errand)
    draft.book_card(waiting, copies)

    // A card with far to go isn't waiting on any one of its frames.
    if not waiting.has_far_to_go() or copies.any(job => job.clip.block_count() > 1) {
      draft.overtake_slow_copies(errand, served, running)
    }

    queue = replace(edit draft.queue, [])
    if tail_of(waiting, queue) is some(tail) { tails.push(tail) }
    draft.hurry_queued_copies(waiting, queue, running)
  }

  for tail in tails { draft.work_ahead(tail, running) }
  if not view.replacements.is_empty() { draft.start_replacements(served, running) }

  draft.avoid_crowded_sources(running)
  Plan { starts: draft.starts, offers: draft.offers }
}

// Finishing the card with the least work left first gives the shortest average wait.
fn by_urgency(view: Board) -> List<read Waiting> {
  var cards = List<read Waiting>()
  for slot in view.cards {
    if slot is some(waiting) { cards.push(waiting) }
  }

  cards.sort_by_int(waiting => waiting.megabytes_left)
  cards
}

fn Draft.new(view: Board, insight: Insight) -> Draft {
  Draft {
    view,
    insight,
    card_lanes: view.kit.cards.map(info => Lane { speed: info.speed }),
    drive_lanes: view.kit.drives.map(info => Lane { speed: info.speed }),
    free_megabytes: view.kit.drives.map(info => view.drive(info.id).free_megabytes),
    is_room_tight: view.is_room_tight(),
  }
}

fn Draft.lane(self, device: Device) -> edit Lane {
  match device {
    :card(id) => @card_lanes[Int(id)]
    :drive(id) => @drive_lanes[Int(id)]
  }
}

// First copies are booked before the rest. Only the card can supply them, so it should never stand
// idle, while the rest can be relayed from drives. But when room is tight, each clip is booked
// whole, or the last room might be in a vehicle that already has the clip that needs it.
fn Draft.book_card(edit self, waiting: Waiting, running: [Job]) {
  for job in running { @give_right_of_way(job) }

  var spreads = @next_clips(waiting, running)
  for edit spread in spreads {
    if not @is_room_tight and spread.vehicles.is_empty() and @best_route(spread) is some(route) {
      @book(edit spread, route)
    }
  }

  for edit spread in spreads {
    while @best_route(spread) is some(route) { @book(edit spread, route) }
  }
}

// A plan is made after every change, so it only looks far enough ahead to keep each drive busy. A
// card with far to go leaves that to `work_ahead`, and books nothing while nothing could start.
// Clips that can't go anywhere are skipped, or they would hide those that can.
fn Draft.next_clips(self, waiting: Waiting, running: [Job]) -> List<Spread> {
  lookahead = if waiting.has_far_to_go() { 6 } else { 8 + 2 * @drive_lanes.size }

  // Of the clips that a drive has room for and that its vehicle lacks, only running ones are
  // skipped.
  places = @candidates(waiting, lookahead + running.size)
  if waiting.has_far_to_go() and not @could_start_any(waiting, places) { return [] }

  var spreads = List<Spread>()
  for place in reverse places {
    spread = @spread(waiting.clip(place), running)
    if @view.kit.drives.any(target => @can_take(target, spread)) { spreads.push(spread) }
    if spreads.size == lookahead { break }
  }

  spreads
}

// Returns the clips that drives have begun, and the first `count` that each vehicle could begin.
fn Draft.candidates(self, waiting: Waiting, count: Size) -> List<Priority> {
  var places = List<Priority>(), most_room = @view.kit.vehicles.map(_ => 0)
  for info in @view.kit.drives {
    state = @view.drive(info.id)
    if not state.is_plugged { continue }
    edit room = most_room[Int(info.vehicle)]
    room = max(room, @free_megabytes[Int(info.id)])
    places.extend(begun(waiting, state))
  }

  for at, room in most_room { places.extend(waiting.next_for(VehicleId(at), room, count)) }
  places.sort()
  places.dedup()
  places
}

fn Draft.could_start_any(self, waiting: Waiting, places: [Priority]) -> Bool {
  @insight.is_news_late
    or (@drive_lanes.any(lane => lane.has_spare_speed())
      and places.any(place => @has_open_source(waiting.clip(place))))
}

fn Draft.has_open_source(self, clip: Clip) -> Bool {
  @lane(:card(clip.id.card)).has_spare_speed()
    or @view.ledger.receipts(clip.id).any(it => @lane(:drive(it.drive)).has_spare_speed())
}

fn begun(waiting: Waiting, state: DriveState) -> List<Priority> {
  state.jobs.filter_map((id, job) => {
    is_on_card = id.card == waiting.fill.card and id.fill == waiting.fill.number
    if is_on_card { backlog.priority(job.clip) } else { none }
  })
}

fn Draft.spread(self, clip: Clip, running: [Job]) -> Spread {
  var spread = Spread { clip, sources: [Source { device: :card(clip.id.card) }], vehicles: [] }

  for receipt in @view.ledger.receipts(clip.id) {
    spread.vehicles.push_unique(receipt.vehicle)
    device = Device.drive(receipt.drive)
    if @view.can_read(device, clip.id) { spread.sources.push(Source { device }) }
  }

  for job in running {
    if job.clip.id != clip.id { continue }
    spread.vehicles.push_unique(@view.kit.drive(job.drive).vehicle)
    device = Device.drive(job.drive)
    spread.sources.push(Source { device, ready: @lane(device).ahead })
  }

  spread
}

// A paused copy already has its room.
fn Draft.can_take(self, target: DriveInfo, spread: Spread) -> Bool {
  state = @view.drive(target.id)
  spread.vehicles.size < @view.kit.copies
    and state.is_plugged
    and not spread.vehicles.has(target.vehicle)
    and (spread.clip.megabytes <= @free_megabytes[Int(target.id)] or state.jobs.has(spread.clip.id))
}

fn Draft.best_route(self, spread: Spread) -> Route? { @best_route_where(spread, _ => true) }

fn Draft.best_route_where(self, spread: Spread, is_allowed: fn(Route) -> Bool) -> Route? {
  if spread.vehicles.size >= @view.kit.copies { return none }

  var best: Route? = none, best_rank: Rank? = none
  for target in @view.kit.drives {
    if not @can_take(target, spread) { continue }
    paused = @view.drive(target.id).jobs.get(spread.clip.id)
    for source in spread.sources {
      route = @route(spread.clip, source, target.id, paused?.blocks_done else 0)
      if not is_allowed(route) { continue }
      rank = @rank(route)
      if best_rank is not some(other) or rank < other { (best, best_rank) = (route, rank) }
    }
  }

  best
}

inline fn Draft.route(
  self,
  clip: Clip,
  source: Source,
  target: DriveId,
  blocks_done: Int,
) -> Route {
  left = clip.megabytes_after(blocks_done)
  from = @lane(source.device)
  to = @lane(:drive(target))
  (reading, writing) = (time_to_move(left, from.speed), time_to_move(left, to.speed))
  alone = (source.ready else 0s) + max(reading, writing)

  // A copy that's written in full doesn't wait for its source.
  supplied = if left > 0 { from.finish(reading) } else { 0s }
  finish = max(max(supplied, to.finish(writing)), alone) + time_to_move(clip.megabytes, to.speed)
  is_open = source.ready is none and (left == 0 or from.has_spare_speed()) and to.has_spare_speed()
  Route { source, target, blocks_done, finish, is_open }
}

// Less urgent jobs keep running, so they can slow this work down, by up to about half.
fn Lane.finish(self, work: Duration) -> Duration {
  urgent = @ahead + work
  urgent + min(urgent, @behind)
}

// The least is the best. Ties are broken by ids, and never by the order in which news arrived, so
// that stations agree.
type Rank = (Int, Int, Int, Int, Int)

inline fn Draft.rank(self, route: Route) -> Rank {
  source = match route.source.device {
    :drive(id) => Int(id)
    :card(_) => @drive_lanes.size
  }

  // Waiting leaves a device idle, so it has to be clearly quicker than starting now.
  cost = if route.is_open { route.finish } else { route.finish + route.finish / 4 }

  // Room comes before speed, since a card whose clips don't fit never comes back.
  room = if @is_room_tight { @room_in(@view.kit.drive(route.target).vehicle) } else { 0 }
  (-room, cost.micros(), -@free_megabytes[Int(route.target)], Int(route.target), source)
}

fn Draft.room_in(self, vehicle: VehicleId) -> Int {
  var room = 0
  for info in @view.kit.drives {
    if info.vehicle == vehicle and @view.drive(info.id).is_plugged {
      room += @free_megabytes[Int(info.id)]
    }
  }

  room
}

fn Route.job(self, clip: Clip) -> Job {
  Job { drive: @target, clip, stage: :copying(@source.device), blocks_done: @blocks_done }
}

fn Draft.book(edit self, edit spread: Spread, route: Route) {
  job = route.job(spread.clip)
  if route.is_open { @start(job) } else { @queue.push(@queued(job.clip, route)) }
  @set_aside_for(job)
  spread.vehicles.push(@view.kit.drive(job.drive).vehicle)
  spread.sources.push(Source { device: :drive(job.drive), ready: route.finish })
}

fn Draft.start(edit self, job: Job) {
  @starts.push(job)
  @reserve_speed(job)
}

fn Draft.set_aside_for(edit self, job: Job) {
  for (device, time) in @work(job) { @lane(device).ahead += time }
  if not @view.drive(job.drive).jobs.has(job.clip.id) {
    @free_megabytes[Int(job.drive)] -= job.clip.megabytes
  }
}

// This comes after the card's own copies are booked, since a slow drive is a help while the fast
// ones have those to make. `served` has this card and those that are more urgent.
fn Draft.overtake_slow_copies(edit self, errand: Errand, served: Set<Errand>, running: [Job]) {
  if @spare_drives(running, job => served.has(errand_of(job, @view))).is_empty() { return }

  var copies =
    running.filter(job => errand_of(job, @view) == errand and not @view.should_give_way(job))
  copies.extend(@starts.filter(job => errand_of(job, @view) == errand))

  // The longest goes first, by the board's figures, which every station has.
  var queue = copies.sorted_by(job => -estimates.time_needed(@view, job, []).micros())
  while @next_overtaking(queue, copies, served, running) is some((slow, fast)) {
    copies.push(fast)
    if @view.is_surplus(slow, rivals_of(slow, copies)) {
      queue.retain(job => job != slow)
      copies.retain(job => job != slow)
      @starts.retain(job => job != slow)
    }

    if running.has(slow) and not @offers.has(slow.id()) { @offers[slow.id()] = fast.drive }
    @start(fast)
    @set_aside_for(fast)
  }
}

// Returns the drives that have speed to spare beside their starts, and the running jobs that count.
fn Draft.spare_drives(self, running: [Job], counts: fn(Job) -> Bool) -> List<DriveId> {
  var taken = @view.kit.drives.map(_ => 0)
  for job in @starts { taken[Int(job.drive)] += @view.speed_taken_by(job) }
  for job in running {
    if counts(job) { taken[Int(job.drive)] += @view.speed_taken_by(job) }
  }

  @view.kit.drives.map(info => info.id).filter(id => @view.has_speed_to_spare(id, taken[Int(id)]))
}

fn Draft.next_overtaking(
  self,
  queue: [Job],
  copies: [Job],
  served: Set<Errand>,
  running: [Job],
) -> (Job, Job)? {
  // An offer stays good if its drive takes on less urgent work, which it may do before it hears.
  unclaimed = @spare_drives(running, job => served.has(errand_of(job, @view)))
  spare = @spare_drives(running, _ => true)
  just_spare = @spare_drives(running, job => {
    served.has(errand_of(job, @view)) or not @insight.just_started.has(job.id())
  })

  for slow in queue {
    drives = unclaimed.filter(id => {
      slow.offered_to == id
        or (@insight.own_jobs.has(slow.id()) and just_spare.has(id))
        or (@starts.has(slow) and spare.has(id))
    })

    if drives.is_empty() { continue }

    // Progress is only used for the slow drive, so that it doesn't matter where the others are.
    latest = @insight.own_jobs.get(slow.id()) else slow
    var traffic = running.map(job => {
      if job.drive == slow.drive { @insight.own_jobs.get(job.id()) else job } else { job }
    })

    traffic.extend(@starts)
    fast = overtaking.overtaker(@view, latest, drives, rivals_of(slow, copies), traffic, @reserved)
      else continue
    return (slow, fast)
  }

  none
}

// A relay from a drive that's busy with other cards can take far longer than its estimate, so an
// idle card is read if it can keep up. This comes last, since later starts crowd a drive too.
fn Draft.avoid_crowded_sources(edit self, running: [Job]) {
  for at in 0..@starts.size {
    job = @starts[at]
    :copying(:drive(holder)) = job.stage else continue
    id = job.clip.id.card
    card = Device.card(id)
    is_crowded =
      is_busy_with_others(holder, id, running) or is_busy_with_others(holder, id, @starts)
    is_card_idle = not is_being_read(card, running) and not is_being_read(card, @starts[..at])
    keeps_up = @view.speed_of(card) >= @view.speed_of(:drive(job.drive))
    if is_crowded and is_card_idle and keeps_up and @view.can_read(card, job.clip.id) {
      @starts[at].stage = :copying(card)
    }
  }
}

fn is_busy_with_others(drive: DriveId, card: CardId, jobs: [Job]) -> Bool {
  jobs.any(job => job.uses(:drive(drive)) and job.clip.id.card != card)
}

fn is_being_read(source: Device, jobs: [Job]) -> Bool {
  jobs.any(job => job.stage == :copying(source) and job.blocks_done < job.clip.block_count())
}

fn rivals_of(job: Job, copies: [Job]) -> List<DriveId> {
  copies.filter(other => other.clip.id == job.clip.id and other != job).map(other => other.drive)
}

fn Lane.has_spare_speed(self) -> Bool { @speed_in_use < @speed }

fn Draft.count_as_behind(edit self, job: Job) {
  for (device, time) in @work(job) { @lane(device).behind += time }
}

fn Draft.give_right_of_way(edit self, job: Job) {
  for (device, time) in @work(job) {
    edit lane = @lane(device)
    lane.behind -= time
    lane.ahead += time
  }

  @reserve_speed(job)
}

// A copy goes at the speed of its slower end, and reading it back takes all of its drive's speed.
fn Draft.reserve_speed(edit self, job: Job) {
  target = Device.drive(job.drive)
  var speed = @lane(target).speed
  if job.stage is :copying(source) {
    speed = min(speed, @lane(source).speed)
    @lane(source).speed_in_use += speed
  }

  @lane(target).speed_in_use += speed
}

// Returns the time that a job needs on each device. Its drive has to write it and read it back.
fn Draft.work(self, job: Job) -> List<(Device, Duration)> {
  left = job.clip.megabytes_after(job.blocks_done)
  target = Device.drive(job.drive)
  var work: List<(Device, Duration)> = [
    (target, time_to_move(left + job.clip.megabytes, @lane(target).speed)),
  ]
  if job.stage is :copying(source) { work.push((source, time_to_move(left, @lane(source).speed))) }
  work
}
