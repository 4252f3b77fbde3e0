// Finds the source and the drive that would finish a clip's next copy first.
part of planner

// Somewhere that a clip is or will be. `ready` is how long until it's verified there, or none if it
// can be read now.
type Source { device: Device, ready: Duration? = none }

// Where a clip can be read, and the vehicles that it's in, once all its booked copies are made.
type Spread { clip: Clip, sources: List<Source>, vehicles: List<VehicleId> }

type Route { source: Source, target: DriveId, blocks_done: Int, finish: Duration, is_open: Bool }

fn Route.job(self, clip: Clip) -> Job {
  Job { drive: @target, clip, stage: :copying(@source.device), blocks_done: @blocks_done }
}

fn Draft.spread(self, clip: Clip, jobs: [Job]) -> Spread {
  var spread = Spread { clip, sources: [Source { device: :card(clip.id.card) }], vehicles: [] }

  for receipt in @view.ledger.receipts(clip.id) {
    spread.vehicles.push_unique(receipt.vehicle)
    device = Device.drive(receipt.drive)
    if @view.can_read(device, clip.id) { spread.sources.push(Source { device }) }
  }

  for job in jobs {
    if job.clip.id != clip.id { continue }
    spread.vehicles.push_unique(@view.kit.drive(job.drive).vehicle)
    device = Device.drive(job.drive)
    spread.sources.push(Source { device, ready: @lane(device).ahead })
  }

  spread
}

// A paused copy already has its room.
fn Draft.can_take(self, target: DriveInfo, spread: Spread) -> Bool {
  state = @view.drive(target.id)
  spread.vehicles.size < @view.kit.copies
    and state.is_plugged
    and not spread.vehicles.has(target.vehicle)
    and (spread.clip.megabytes <= @free_megabytes[Int(target.id)] or state.jobs.has(spread.clip.id))
}

fn Draft.has_open_source(self, clip: Clip) -> Bool {
  @lane(:card(clip.id.card)).is_open()
    or @view.ledger.receipts(clip.id).any(it => @lane(:drive(it.drive)).is_open())
}

fn Draft.best_route(self, spread: Spread) -> Route? { @best_route_where(spread, _ => true) }

fn Draft.best_route_where(self, spread: Spread, is_allowed: fn(Route) -> Bool) -> Route? {
  if spread.vehicles.size >= @view.kit.copies { return none }

  var best: Route? = none, best_rank: Rank? = none
  for target in @view.kit.drives {
    if not @can_take(target, spread) { continue }
    paused = @view.drive(target.id).jobs.get(spread.clip.id)
    for source in spread.sources {
      route = @route(spread.clip, source, target.id, paused?.blocks_done else 0)
      if not is_allowed(route) { continue }
      rank = @rank(route)
      if best_rank is not some(other) or rank < other { (best, best_rank) = (route, rank) }
    }
  }

  best
}

inline fn Draft.route(
  self,
  clip: Clip,
  source: Source,
  target: DriveId,
  blocks_done: Int,
) -> Route {
  left = clip.megabytes_after(blocks_done)
  from = @lane(source.device)
  to = @lane(:drive(target))
  (reading, writing) = (time_to_move(left, from.speed), time_to_move(left, to.speed))
  alone = (source.ready else 0s) + max(reading, writing)

  // A copy that's written in full doesn't wait for its source.
  supplied = if left > 0 { from.finish(reading) } else { 0s }
  finish = max(max(supplied, to.finish(writing)), alone) + time_to_move(clip.megabytes, to.speed)
  is_open = source.ready is none and (left == 0 or from.is_open()) and to.is_open()
  Route { source, target, blocks_done, finish, is_open }
}

// The least is the best. Ties are broken by ids, and never by the order in which news arrived, so
// that stations agree.
type Rank = (Int, Int, Int, Int, Int)

inline fn Draft.rank(self, route: Route) -> Rank {
  source = match route.source.device {
    :drive(id) => Int(id)
    :card(_) => @drive_lanes.size
  }

  // Waiting leaves a device idle, so it has to be clearly quicker than starting now.
  cost = if route.is_open { route.finish } else { route.finish + route.finish / 4 }

  // Room comes before speed, since a card whose clips don't fit never comes back.
  room = if @is_room_tight { @room_in(@view.kit.drive(route.target).vehicle) } else { 0 }
  (-room, cost.micros(), -@free_megabytes[Int(route.target)], Int(route.target), source)
}

fn Draft.room_in(self, vehicle: VehicleId) -> Int {
  var room = 0
  for info in @view.kit.drives {
    if info.vehicle == vehicle and @view.drive(info.id).is_plugged {
      room += @free_megabytes[Int(info.id)]
    }
  }

  room
}
