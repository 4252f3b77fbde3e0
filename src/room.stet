// Guesses whether the rest of the shoot will fit on the drives. Nobody knows which drives will be
// in or where each clip will go, so these leave a margin.
part of board

// Returns a drive's room for unsafe footage, including what its unfinished copies have taken.
fn Board.room_on(self, id: DriveId) -> Int {
  state = @drive(id)
  if not state.is_plugged { return 0 }
  state.free_megabytes + state.jobs.values().sum(job => job.clip.megabytes)
}

fn Board.room_by_vehicle(self) -> List<Int> {
  var room = @kit.vehicles.map(_ => 0)
  for info in @kit.drives { room[Int(info.vehicle)] += @room_on(info.id) }
  room
}

// Says whether a free choice of vehicles could leave late clips with too few that have room. A
// vehicle's room is only of use for footage that it doesn't hold yet, however much there is.
pub fn Board.is_room_tight(self) -> Bool {
  room = @room_by_vehicle()
  has_choice = room.count(megabytes => megabytes > 0) > @wanted_copies()
  if not has_choice { return false }

  var usable = 0
  for at, held in @unsafe_held { usable += min(room[at], @unsafe_megabytes - held) }
  needed = @wanted_copies() * @unsafe_megabytes - @unsafe_held.sum()

  // With a spare vehicle and ample room, the margin would be all of the unsafe footage.
  usable - needed < @unsafe_megabytes / 2
}

// Says whether a job that's only there for speed leaves room for the rest of the shoot. It may
// take the place of one on the drive `displaced`, and `others` are the jobs that go on.
pub fn Board.can_spare_room(self, job: Job, displaced: DriveId?, others: [Job]) -> Bool {
  jobs = [job] + others

  // The drive may be about to start other copies, which the board hasn't taken room for yet.
  state = @drive(job.drive)
  starting = jobs.filter(other => other.drive == job.drive and not state.jobs.has(other.clip.id))
  if starting.sum(other => other.clip.megabytes) > state.free_megabytes { return false }

  rest = @rest_after(jobs)
  var usable = 0, roomy = List<VehicleId>()
  for at, held in rest.held {
    drives = @kit.drives.filter(info => info.vehicle == VehicleId(at))
    rooms = drives.map(info => rest.rooms[Int(info.id)])
    fitting = sure_to_fit(rest.megabytes - held, rooms, @kit.largest_clip_megabytes)
    usable += fitting
    if fitting == rest.megabytes - held { roomy.push(VehicleId(at)) }
  }

  // Nothing is lost if this vehicle, or enough others, can still take all that they lack.
  vehicle = @kit.drive(job.drive).vehicle
  if roomy.has(vehicle) or roomy.size >= @wanted_copies() { return true }

  // A clip only moves to a fuller vehicle if room is far from tight, as `is_room_tight` reckons it.
  room = @room_by_vehicle()
  is_fuller = displaced is some(id) and room[Int(vehicle)] < room[Int(@kit.drive(id).vehicle)]
  needed = @wanted_copies() * rest.megabytes - rest.held.sum()
  usable - needed >= if is_fuller { rest.megabytes / 2 } else { 0 }
}

// The footage that will still be short of copies, how much of it each vehicle will hold, and the
// room that each drive will have.
type Rest { megabytes: Int, held: List<Int>, rooms: List<Int> }

// Returns what's left to fit once these jobs are verified, and all others are erased.
fn Board.rest_after(self, jobs: [Job]) -> Rest {
  var rest = Rest {
    megabytes: @unsafe_megabytes,
    held: @unsafe_held,
    rooms: @kit.drives.map(info => @room_on(info.id)),
  }

  var holders = Map<ClipId, Set<VehicleId>>()
  for job in jobs.sorted_by(job => @precedence(job)) {
    clip = job.clip
    vehicle = @kit.drive(job.drive).vehicle
    edit vehicles = holders.get_or_insert_by(clip.id, () => @vehicles_with(clip.id))
    if vehicles.size >= @wanted_copies() or vehicles.has(vehicle) { continue }

    vehicles.add(vehicle)
    rest.rooms[Int(job.drive)] -= clip.megabytes
    rest.held[Int(vehicle)] += clip.megabytes
    if vehicles.size == @wanted_copies() {
      rest.megabytes -= clip.megabytes
      for id in vehicles { rest.held[Int(id)] -= clip.megabytes }
    }
  }

  rest
}

// Returns how many of the wanted megabytes are sure to fit on drives with these rooms. Clips can't
// be split, so nearly a clip's room may be wasted on each drive.
fn sure_to_fit(wanted: Int, rooms: [Int], largest_clip: Int) -> Int {
  waste = rooms.map(room => min(room, largest_clip - 1))
  sure = rooms.sum() - waste.sum()

  // A clip that's turned away is larger than any drive's waste, and is part of what's wanted.
  if wanted <= sure + (waste.max() else 0) { wanted } else { sure }
}
