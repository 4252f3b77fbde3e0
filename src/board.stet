// A station's picture of the whole shoot, built from every station's journal. Each card and each
// drive is written about by one station only, so two stations that have read the same entries have
// the same picture, however the journals were interleaved.
part giving_way, room

import ./backlog { Waiting }
import ./clearance { Ledger }
import ./drive { Receipt }
import ./footage { CardId, Clip, ClipId, DriveId, Fill, VehicleId }
import ./kit { Kit, Speed }
import ./replacements { Replacements }

// Something that footage can be read from.
pub type Device = card(CardId) | drive(DriveId)

pub type Stage = copying(source: Device) | verifying | paused

// A copy that has begun and isn't verified yet. It holds room on its drive, even while it's paused.
// Only its own station knows how far it has got, so no drive overtakes it until it's offered.
pub data Job {
  drive: DriveId,
  clip: Clip,
  stage: Stage,
  blocks_done: Int = 0,
  blocks_read_back: Int = 0,
  offered_to: DriveId? = none,

  // It was begun to beat a slower copy, which may be running, paused or only planned. So if the
  // clip has too many jobs, this one goes ahead of the ordinary ones.
  is_for_speed: Bool = false,
}

pub type JobId = (DriveId, ClipId)

pub fn Job.id(self) -> JobId { (@drive, @clip.id) }

pub fn Job.uses(self, device: Device) -> Bool {
  device == :drive(@drive) or @stage == :copying(device)
}

pub type Entry =
  | card_inserted(Fill)
  | card_removed(CardId)
  | drive_unplugged(DriveId)
  | drive_plugged(DriveId)
  | drive_failed(DriveId)
  | job_changed(Job)
  | offer_changed(Job)
  | source_changed(Job)
  | job_dropped(DriveId, ClipId)
  | verified(Receipt)

// A drive that has failed is out for good, and has no jobs.
pub data DriveState {
  is_plugged: Bool = true,
  has_failed: Bool = false,
  free_megabytes: Int,
  jobs: Map<ClipId, Job> = Map(),
}

pub type Board {
  pub readonly kit: Kit,
  pub readonly ledger: Ledger,
  pub readonly cards: List<Waiting?>,
  drives: List<DriveState>,

  // A wiped clip can seem short just because news is late, so it's only replaced if it lost a copy.
  pub readonly replacements: Replacements = Replacements(),
  fills_wiped: List<Int>,  // For each card.
  lost_a_copy: Set<ClipId> = Set(),

  // The shoot's footage that's still short of copies, including what hasn't been shot yet, and how
  // much of that each vehicle holds.
  unsafe_megabytes: Int,
  unsafe_held: List<Int>,

  // Every entry that this picture was built from, in order.
  pub readonly applied: ProofOnly<List<Entry>> = proof_only([]),
}
  claim @kit.has_ids_in_order() and @drives.size == @kit.drives.size
  claim every at, state in @drives {
    every clip, job in state.jobs { Int(job.drive) == at and job.clip.id == clip }
  }

pub fn Board.new(equipment: Kit) -> Board {
  proved require equipment.has_ids_in_order()

  Board {
    kit: equipment,
    ledger: Ledger(),
    cards: equipment.cards.map(_ => none),
    drives: equipment.drives.map(info => DriveState { free_megabytes: info.megabytes }),
    fills_wiped: equipment.cards.map(_ => 0),
    unsafe_megabytes: equipment.expected_megabytes,
    unsafe_held: equipment.vehicles.map(_ => 0),
  }
}

pub fn Board.drive(self, id: DriveId) -> read DriveState { @drives[Int(id)] }

pub fn Board.speed_of(self, device: Device) -> Speed {
  match device {
    :card(id) => @kit.card(id).speed
    :drive(id) => @kit.drive(id).speed
  }
}

pub fn Board.apply(edit self, entry: Entry) {
  claim @applied == old @applied + [entry] and @kit == old @kit
  claim every receipt: Receipt {
    @ledger.has(receipt) == (entry == :verified(receipt) or (old @ledger).has(receipt))
  }

  claim every receipt: Receipt {
    entry is :drive_failed(_)
      or @ledger.counts(receipt) == (entry == :verified(receipt) or (old @ledger).counts(receipt))
  }

  // A failure takes that drive's copies off the board, and no others.
  claim if entry is :drive_failed(id) { @ledger.is_without(id, old @ledger) }

  // A copy that verified ones have made useless stays so, until a drive fails.
  claim every clip: ClipId {
    every id: DriveId {
      if entry is not :drive_failed(_) and (old self).can_do_without(id, clip, []) {
        @can_do_without(id, clip, [])
      }
    }
  } by {
    if entry is not :drive_failed(_) {
      subset_is_no_larger((old self).vehicles_after(clip, []), @vehicles_after(clip, []))
    }
  }

  @applied = proof_only(@applied + [entry])
  match entry {
    :card_inserted(fill) => @cards[Int(fill.card)] = @waiting_for(fill)
    :card_removed(id) => @remove_card(id)
    :drive_unplugged(id) => @drives[Int(id)].is_plugged = false
    :drive_plugged(id) => @drives[Int(id)].is_plugged = true
    :drive_failed(id) => @write_off(id)
    :job_changed(job) | :offer_changed(job) | :source_changed(job) => {
      edit state = @drives[Int(job.drive)]
      if not state.jobs.has(job.clip.id) { state.free_megabytes -= job.clip.megabytes }
      state.jobs[job.clip.id] = job
    }
    :job_dropped(id, clip) => {
      edit state = @drives[Int(id)]
      job = state.jobs.swap_remove(clip) else panic("a job is dropped after it has begun")
      state.free_megabytes += job.clip.megabytes
    }
    :verified(receipt) => @add_receipt(receipt)
  }
}

// The news of a copy can overtake the news of its card.
fn Board.waiting_for(self, fill: Fill) -> Waiting {
  var waiting = Waiting(fill, @kit.vehicles.size, @wanted_copies())
  for clip in fill.clips {
    counted = clearance.separate_copies(clip, @ledger.receipts(clip.id))
    for at, receipt in counted.first_items(@wanted_copies()) {
      waiting.count_copy(clip, receipt.vehicle, is_last: at + 1 == @wanted_copies())
    }
  }

  waiting
}

fn Board.remove_card(edit self, id: CardId) {
  waiting = @cards[Int(id)].take() else return
  @fills_wiped[Int(id)] = waiting.fill.number
  for clip in waiting.fill.clips { @update_replacements(clip) }
}

fn Board.update_replacements(edit self, clip: Clip) {
  if not @lost_a_copy.has(clip.id) or clip.id.fill > @fills_wiped[Int(clip.id.card)] { return }

  @replacements.remove(clip)
  if @missing_copies(clip) > 0 {
    @replacements.add(clip, @ledger.receipts(clip.id).map(receipt => receipt.drive))
  }
}

fn Board.add_receipt(edit self, receipt: Receipt) {
  clip = receipt.clip
  missing_before = @missing_copies(clip)
  @drives[Int(receipt.drive)].jobs.swap_remove(clip.id)
  @tally_if_unsafe(clip, -clip.megabytes)
  @ledger.add(receipt)
  @tally_if_unsafe(clip, clip.megabytes)
  @update_replacements(clip)
  missing = @missing_copies(clip)
  if missing == missing_before { return }

  edit waiting = @cards[Int(clip.id.card)] else return
  if waiting.fill.number == clip.id.fill { waiting.count_copy(clip, receipt.vehicle, missing == 0) }
}

fn Board.write_off(edit self, id: DriveId) {
  @drives[Int(id)] = DriveState { is_plugged: false, has_failed: true, free_megabytes: 0 }
  clips = @ledger.clips_on(id)
  for clip in clips { @tally_if_unsafe(clip, -clip.megabytes) }
  @ledger.write_off(id)
  for clip in clips {
    @tally_if_unsafe(clip, clip.megabytes)
    @lost_a_copy.add(clip.id)
    @update_replacements(clip)
  }

  @cards = @cards.map(slot => slot.map(waiting => @waiting_for(waiting.fill)))
}

// A clip is taken out of the totals before its receipts change, and put back afterward.
fn Board.tally_if_unsafe(edit self, clip: Clip, megabytes: Int) {
  counted = clearance.separate_copies(clip, @ledger.receipts(clip.id))
  if counted.size >= @wanted_copies() { return }

  @unsafe_megabytes += megabytes
  for receipt in counted { @unsafe_held[Int(receipt.vehicle)] += megabytes }
}

// Returns how many copies of each clip are worth making, and so need room. There may be too few
// vehicles for all that are required.
fn Board.wanted_copies(self) -> Int { min(@kit.copies, @kit.vehicles.size) }

fn Board.missing_copies(self, clip: Clip) -> Int {
  max(@wanted_copies() - clearance.separate_copies(clip, @ledger.receipts(clip.id)).size, 0)
}

// Returns the jobs that are making progress, as far as this station knows, in order of their
// drives.
pub fn Board.running_jobs(self) -> List<Job> {
  var running = List<Job>()
  for state in @drives {
    for _, job in state.jobs {
      if state.is_plugged and job.stage != :paused { running.push(job) }
    }
  }

  running
}

// Says whether a source that had this clip is still there to read it from.
pub fn Board.can_read(self, source: Device, clip: ClipId) -> Bool {
  match source {
    :card(id) => @cards[Int(id)] is some(waiting) and waiting.fill.number == clip.fill
    :drive(id) => @drive(id).is_plugged
  }
}

// A copy counts at its source's full speed, and a read-back takes all of its drive's. A copy that
// resumes with no blocks left goes straight to its read-back.
pub fn Board.speed_taken_by(self, job: Job) -> Int {
  match job.stage {
    :copying(source) if job.blocks_done < job.clip.block_count() => @speed_of(source)
    :copying(_) | :verifying => @speed_of(:drive(job.drive))
    :paused => 0
  }
}

// `taken` is the total for the drive's own jobs, so relays from it don't count.
pub fn Board.has_speed_to_spare(self, id: DriveId, taken: Int) -> Bool {
  @drive(id).is_plugged and 2 * taken <= @kit.drive(id).speed
}
