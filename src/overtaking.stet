// The rule for taking a copy away from a slow drive: an idle one has to be able to make and verify
// it in under half the time that the slow one still needs. The margin keeps two drives from handing
// a copy back and forth.
import ./board { Board, Device, Job }
import ./footage { Clip, DriveId }
import ./kit { Speed, time_to_move }

// Returns the quickest job with which one of the idle drives may overtake `slow`. `rivals` are the
// other drives that are making its clip, and `traffic` is all the jobs that are under way.
pub fn overtaker(
  view: Board,
  slow: Job,
  idle: [DriveId],
  rivals: [DriveId],
  traffic: [Job],
) -> Job? {
  // An overtaker is an idle drive that the clip has a use for, and it reads a source that's there.
  claim if result is some(fast) {
    idle.has(fast.drive)
      and fast.clip == slow.clip
      and not view.can_do_without(fast.drive, slow.clip.id, rivals)
      and fast.stage is :copying(source)
      and view.can_read(source, slow.clip.id)
  }

  others = traffic.filter(job => job.id() != slow.id())
  var best: Job? = none, limit = time_needed(view, slow, others) / 2
  for id in idle {
    blocks_done = view.drive(id).jobs.get(slow.clip.id)?.blocks_done else 0
    for source in sources(view, slow.clip) {
      job = Job {
        drive: id,
        clip: slow.clip,
        stage: :copying(source),
        blocks_done,
        is_overtaking: true,
      }

      if view.is_surplus(job, rivals) { break }

      // The slow copy only gets out of the way if the clip can do without it.
      going_on = if view.is_surplus(slow, rivals + [id]) { others[..] } else { traffic }
      time = time_needed(view, job, going_on)
      if time < limit and view.can_spare_room(job, slow.drive, going_on) {
        best = job
        limit = time
      }
    }
  }

  best
}

// The first wins a tie, so their order mustn't depend on the news. The card leads, since a relay
// can hold up a drive's read-back as well as its copying.
fn sources(view: Board, clip: Clip) -> List<Device> {
  holders = view.ledger.receipts(clip.id).map(receipt => receipt.drive).sorted_by(id => Int(id))
  devices = [Device.card(clip.id.card)] + holders.map(id => Device.drive(id))
  devices.filter(device => view.can_read(device, clip.id))
}

// Returns how long a job needs until it's verified, as it shares its devices with the others.
pub fn time_needed(view: Board, job: Job, others: [Job]) -> Duration {
  target = Device.drive(job.drive)
  var copying = time_to_move(to_copy(job), pace(view, job))
  if job.stage is :copying(source) { copying = max(copying, time_on(view, source, job, others)) }
  reading_back = time_to_move(to_read_back(job), view.speed_of(target))
  max(copying + reading_back, time_on(view, target, job, others))
}

// Returns how long a device takes over a job's megabytes, and what it moves for others meanwhile.
// Jobs take turns, but one that's held back by its other end misses some of them.
fn time_on(view: Board, device: Device, job: Job, others: [Job]) -> Duration {
  speed = view.speed_of(device)
  own = megabytes_on(device, job)
  meanwhile = others.sum(other => {
    theirs = pace(view, other)
    min(megabytes_on(device, other), own * theirs / max(speed - theirs, theirs))
  })

  time_to_move(own + meanwhile, speed)
}

// Returns a job's speed when it has its devices to itself.
fn pace(view: Board, job: Job) -> Speed {
  speed = view.speed_of(:drive(job.drive))
  if job.stage is :copying(source) { min(speed, view.speed_of(source)) } else { speed }
}

fn megabytes_on(device: Device, job: Job) -> Int {
  if device == :drive(job.drive) { return to_copy(job) + to_read_back(job) }
  if job.stage == :copying(device) { to_copy(job) } else { 0 }
}

fn to_copy(job: Job) -> Int { job.clip.megabytes_after(job.blocks_done) }
fn to_read_back(job: Job) -> Int { job.clip.megabytes_after(job.blocks_read_back) }
