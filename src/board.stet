// A station's picture of the whole shoot, built from every station's journal. Each card and each
// drive is written about by one station only, so two stations that have read the same entries have
// the same picture, however the journals were interleaved.
import ./clearance { Ledger }
import ./drive { Receipt }
import ./footage { CardId, Clip, ClipId, DriveId, Fill, VehicleId }
import ./kit { Kit, Speed }

// Something that footage can be read from.
pub type Device = card(CardId) | drive(DriveId)

pub type Stage = copying(source: Device) | verifying | paused

// A copy that has begun and isn't verified yet. It holds room on its drive, even while it's paused.
pub data Job {
  drive: DriveId,
  clip: Clip,
  stage: Stage,
  blocks_done: Int = 0,
  blocks_read_back: Int = 0,
}

pub type Entry =
  | card_inserted(Fill)
  | card_removed(CardId)
  | drive_unplugged(DriveId)
  | drive_plugged(DriveId)
  | job_changed(Job)
  | job_dropped(DriveId, ClipId)
  | verified(Receipt)

// A card in a reader. `short` has the clips that need more copies, largest first, and
// `megabytes_left` is the total size of those copies.
pub data Waiting { fill: Fill, short: List<Clip>, megabytes_left: Int }

pub data DriveState { is_plugged: Bool = true, free_megabytes: Int, jobs: Map<ClipId, Job> = Map() }

pub type Board {
  pub readonly kit: Kit,
  pub readonly ledger: Ledger,
  pub readonly cards: List<Waiting?>,
  drives: List<DriveState>,

  // The shoot's footage that's still short of copies, including what hasn't been shot yet, and how
  // much of that each vehicle holds.
  unsafe_megabytes: Int,
  unsafe_held: List<Int>,
}

pub fn Board.new(equipment: Kit) -> Board {
  Board {
    kit: equipment,
    ledger: Ledger(),
    cards: equipment.cards.map(_ => none),
    drives: equipment.drives.map(info => DriveState { free_megabytes: info.megabytes }),
    unsafe_megabytes: equipment.expected_megabytes,
    unsafe_held: equipment.vehicles.map(_ => 0),
  }
}

pub fn Board.drive(self, id: DriveId) -> read DriveState { @drives[Int(id)] }

pub fn Board.speed_of(self, device: Device) -> Speed {
  match device {
    :card(id) => @kit.card(id).speed
    :drive(id) => @kit.drive(id).speed
  }
}

pub fn Board.apply(edit self, entry: Entry) {
  match entry {
    :card_inserted(fill) => {
      // The news of a copy can overtake the news of its card.
      short =
        fill.clips.filter(clip => @missing_copies(clip) > 0).sorted_by(clip => -clip.megabytes)
      megabytes_left = short.sum(clip => clip.megabytes * @missing_copies(clip))
      @cards[Int(fill.card)] = Waiting { fill, short, megabytes_left }
    }
    :card_removed(id) => @cards[Int(id)] = none
    :drive_unplugged(id) => @drives[Int(id)].is_plugged = false
    :drive_plugged(id) => @drives[Int(id)].is_plugged = true
    :job_changed(job) => {
      edit state = @drives[Int(job.drive)]
      if not state.jobs.has(job.clip.id) { state.free_megabytes -= job.clip.megabytes }
      state.jobs[job.clip.id] = job
    }
    :job_dropped(id, clip) => {
      edit state = @drives[Int(id)]
      job = state.jobs.swap_remove(clip) else panic("a job is dropped after it has begun")
      state.free_megabytes += job.clip.megabytes
    }
    :verified(receipt) => @add_receipt(receipt)
  }
}

fn Board.add_receipt(edit self, receipt: Receipt) {
  clip = receipt.clip
  missing_before = @missing_copies(clip)
  @drives[Int(receipt.drive)].jobs.swap_remove(clip.id)
  @ledger.add(receipt)
  missing = @missing_copies(clip)
  if missing == missing_before { return }

  @unsafe_held[Int(receipt.vehicle)] += clip.megabytes
  if missing == 0 {
    @unsafe_megabytes -= clip.megabytes
    for counted in clearance.separate_copies(clip, @ledger.receipts(clip.id)) {
      @unsafe_held[Int(counted.vehicle)] -= clip.megabytes
    }
  }

  edit waiting = @cards[Int(clip.id.card)] else return
  if waiting.fill.number != clip.id.fill { return }
  waiting.megabytes_left -= clip.megabytes
  if missing == 0 { waiting.short.retain(other => other.id != clip.id) }
}

// Returns how many more copies of a clip are worth making. There may be too few vehicles for all
// that are required.
fn Board.missing_copies(self, clip: Clip) -> Int {
  wanted = min(@kit.copies, @kit.vehicles.size)
  max(wanted - clearance.separate_copies(clip, @ledger.receipts(clip.id)).size, 0)
}

// Returns a drive's room for unsafe footage, including what its unfinished copies have taken.
fn Board.room_on(self, id: DriveId) -> Int {
  state = @drive(id)
  if not state.is_plugged { return 0 }
  state.free_megabytes + state.jobs.values().sum(job => job.clip.megabytes)
}

fn Board.room_by_vehicle(self) -> List<Int> {
  var room = @kit.vehicles.map(_ => 0)
  for info in @kit.drives { room[Int(info.vehicle)] += @room_on(info.id) }
  room
}

// Returns the total size of the copies that the shoot still needs.
fn Board.megabytes_needed(self) -> Int { @kit.copies * @unsafe_megabytes - @unsafe_held.sum() }

// Says whether a free choice of vehicles could leave late clips with too few that have room. A
// vehicle's room is only of use for footage that it doesn't hold yet, however much there is.
pub fn Board.is_room_tight(self) -> Bool {
  room = @room_by_vehicle()
  if room.count(megabytes => megabytes > 0) <= @kit.copies { return false }  // There's no choice.

  var usable = 0
  for at, held in @unsafe_held { usable += min(room[at], @unsafe_megabytes - held) }

  // With a spare vehicle and ample room, the margin would be all of the unsafe footage.
  usable - @megabytes_needed() < @unsafe_megabytes / 2
}

// Says whether a clip can go on `target` in place of `other`, just for speed, and leave room for
// the rest of the shoot.
pub fn Board.can_spare_room(self, clip: Clip, target: DriveId, other: DriveId) -> Bool {
  state = @drive(target)
  if clip.megabytes > state.free_megabytes and not state.jobs.has(clip.id) { return false }

  vehicle = @kit.drive(target).vehicle
  needed = @megabytes_needed() - clip.megabytes
  var usable = 0, roomy = List<VehicleId>()
  for at, held in @unsafe_held {
    id = VehicleId(at)
    lacking = @unsafe_megabytes - held - (if id == vehicle { clip.megabytes } else { 0 })
    wanted = min(lacking, needed)
    rooms = @kit.drives
      .filter(info => info.vehicle == id)
      .map(info => @room_on(info.id) - (if info.id == target { clip.megabytes } else { 0 }))

    fitting = sure_to_fit(wanted, rooms, @kit.largest_clip_megabytes)
    usable += fitting
    if fitting == wanted { roomy.push(id) }
  }

  // Nothing is lost if this vehicle, or enough others, can still take all that they lack.
  if roomy.has(vehicle) or roomy.size >= @kit.copies { return true }

  // When room is tight, the vehicles have to fill evenly.
  room = @room_by_vehicle()
  is_even = room[Int(vehicle)] >= room[Int(@kit.drive(other).vehicle)]
  usable >= needed and (is_even or not @is_room_tight())
}

// Returns how many of the wanted megabytes are sure to fit on drives with these rooms. Clips can't
// be split, so nearly a clip's room may be wasted on each drive.
fn sure_to_fit(wanted: Int, rooms: [Int], largest_clip: Int) -> Int {
  waste = rooms.map(room => min(room, largest_clip - 1))
  sure = rooms.sum() - waste.sum()

  // A clip that's turned away is larger than any drive's waste, and is part of what's wanted.
  if wanted <= sure + (waste.max() else 0) { wanted } else { sure }
}

// Returns the jobs that are making progress, as far as this station knows, in order of their
// drives.
pub fn Board.running_jobs(self) -> List<Job> {
  @drives
    .filter(state => state.is_plugged)
    .flat_map(state => state.jobs.values().filter(job => job.stage != :paused))
}

// Says whether a source that had this clip is still there to read it from.
pub fn Board.can_read(self, source: Device, clip: ClipId) -> Bool {
  match source {
    :card(id) => @cards[Int(id)] is some(waiting) and waiting.fill.number == clip.fill
    :drive(id) => @drive(id).is_plugged
  }
}

// Says whether a job would add nothing to the verified copies and those that `rivals` are making.
pub fn Board.is_surplus(self, job: Job, rivals: [DriveId]) -> Bool {
  var vehicles = Set.of(@ledger.receipts(job.clip.id).map(receipt => receipt.vehicle))
  for rival in rivals { vehicles.add(@kit.drive(rival).vehicle) }
  vehicles.size >= @kit.copies or vehicles.has(@kit.drive(job.drive).vehicle)
}

// Two stations may start the same copy before they hear from each other. The drive that's listed
// first then keeps it, so they never both give way.
pub fn Board.should_give_way(self, job: Job) -> Bool {
  rivals =
    @kit.drives[..Int(job.drive)].map(info => info.id).filter(id => @is_making(id, job.clip.id))
  @is_surplus(job, rivals)
}

pub fn Board.is_making(self, id: DriveId, clip: ClipId) -> Bool {
  state = @drive(id)
  state.is_plugged and state.jobs.get(clip) is some(job) and job.stage != :paused
}
