// The rules for hurrying a slow copy. A drive with speed to spare has to be able to make and verify
// it, or another source to supply the rest of it, in under half the time that it still needs. The
// margin keeps a copy from being handed back and forth.
import ./board { Board, Device, Job }
import ./footage { Clip, DriveId }
import ./kit { Speed, time_to_move }

// Returns the quickest job with which one of the `spare` drives may overtake `slow`. `rivals` are
// the other drives that are making its clip, and `traffic` is all the jobs that are under way. It
// neither reads nor writes the `reserved` drives.
pub fn overtaker(
  view: Board,
  slow: Job,
  spare: [DriveId],
  rivals: [DriveId],
  traffic: [Job],
  reserved: [DriveId] = [],
) -> Job? {
  // An overtaker is a spare drive that the clip has a use for, and that isn't making it already. It
  // reads a source that's there.
  claim if result is some(fast) {
    spare.has(fast.drive)
      and fast.clip == slow.clip
      and not traffic.any(job => job.id() == fast.id())
      and not view.can_do_without(fast.drive, slow.clip.id, rivals)
      and fast.stage is :copying(source)
      and view.can_read(source, slow.clip.id)
  }

  others = traffic.filter(job => job.id() != slow.id())
  var best: Job? = none, limit = time_if_left_alone(view, slow, others) / 2
  for id in spare {
    if reserved.has(id) or traffic.any(job => job.id() == (id, slow.clip.id)) { continue }
    blocks_done = view.drive(id).jobs.get(slow.clip.id)?.blocks_done else 0
    for source in sources(view, slow.clip) {
      if source is :drive(holder) and reserved.has(holder) { continue }
      job = Job {
        drive: id,
        clip: slow.clip,
        stage: :copying(source),
        blocks_done,
        is_overtaking: true,
      }

      if view.is_surplus(job, rivals) { break }

      // The slow copy only gets out of the way if the clip can do without it.
      going_on = if view.is_surplus(slow, rivals + [id]) { others[..] } else { traffic }
      time = time_needed(view, job, going_on)
      if time < limit and view.can_spare_room(job, slow.drive, going_on) {
        best = job
        limit = time
      }
    }
  }

  best
}

// A copy that's about to change source is only slow until the end of its block.
fn time_if_left_alone(view: Board, job: Job, others: [Job]) -> Duration {
  rest = Job { ..job, blocks_done: job.blocks_done + 1 }
  moved = from_faster_source(view, rest, others) else return time_needed(view, job, others)
  time_to_move(footage.block_megabytes, pace(view, job)) + time_needed(view, moved, others)
}

// Returns the job with the quickest source that it may change to, as it shares its devices with the
// others.
pub fn from_faster_source(view: Board, job: Job, others: [Job]) -> Job? {
  // Nothing changes but the source, and the new one is there and has a good copy.
  claim if result is some(moved) {
    moved == Job { ..job, stage: moved.stage }
      and moved.stage is :copying(source)
      and view.can_read(source, job.clip.id)
      and is_original_or_verified(view, source, job.clip)
  }

  var best: Job? = none, limit = time_to_copy(view, job, others) / 2
  for source in sources(view, job.clip) {
    moved = Job { ..job, stage: :copying(source) }
    time = time_to_copy(view, moved, others)
    if time < limit {
      best = moved
      limit = time
    }
  }

  best
}

spec fn is_original_or_verified(view: Board, source: Device, clip: Clip) -> Bool {
  match source {
    :card(id) => id == clip.id.card
    :drive(id) => any receipt in view.ledger.receipts(clip.id) { receipt.drive == id }
  }
}

// The first wins a tie, so their order mustn't depend on the news. The card leads, since a relay
// can hold up a drive's read-back as well as its copying.
pub fn sources(view: Board, clip: Clip) -> List<Device> {
  holders = view.ledger.receipts(clip.id).map(receipt => receipt.drive).sorted_by(id => Int(id))
  devices = [Device.card(clip.id.card)] + holders.map(id => Device.drive(id))
  devices.filter(device => view.can_read(device, clip.id))
}

// Returns how long a job needs until it's verified, as it shares its devices with the others.
pub fn time_needed(view: Board, job: Job, others: [Job]) -> Duration {
  target = Device.drive(job.drive)
  var copying = time_to_move(to_copy(job), pace(view, job))
  if job.stage is :copying(source) {
    copying = max(copying, time_on(view, source, to_copy(job), others))
  }

  reading_back = time_to_move(to_read_back(job), view.speed_of(target))
  max(copying + reading_back, time_on(view, target, megabytes_on(target, job), others))
}

// No source can supply a clip faster than its drive can write it.
fn time_to_copy(view: Board, job: Job, others: [Job]) -> Duration {
  :copying(source) = job.stage else return 0s
  left = to_copy(job)
  max(time_on(view, source, left, others), time_on(view, :drive(job.drive), left, others))
}

// Returns how long a device takes over a job's `own` megabytes, and what it moves for others
// meanwhile. Jobs take turns, but one that's held back by its other end misses some of them.
fn time_on(view: Board, device: Device, own: Int, others: [Job]) -> Duration {
  speed = view.speed_of(device)
  meanwhile = others.sum(other => {
    theirs = pace(view, other)
    min(megabytes_on(device, other), own * theirs / max(speed - theirs, theirs))
  })

  time_to_move(own + meanwhile, speed)
}

// Returns a job's speed when it has its devices to itself.
fn pace(view: Board, job: Job) -> Speed {
  speed = view.speed_of(:drive(job.drive))
  if job.stage is :copying(source) { min(speed, view.speed_of(source)) } else { speed }
}

fn megabytes_on(device: Device, job: Job) -> Int {
  if device == :drive(job.drive) { return to_copy(job) + to_read_back(job) }
  if job.stage == :copying(device) { to_copy(job) } else { 0 }
}

fn to_copy(job: Job) -> Int { job.clip.megabytes_after(job.blocks_done) }
fn to_read_back(job: Job) -> Int { job.clip.megabytes_after(job.blocks_read_back) }
