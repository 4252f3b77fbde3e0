// Estimates how long a job will take beside the others. They can be well out on a crowded drive.
import ./board { Board, Device, Job }
import ./kit { Speed, time_to_move }

// Returns how long a job needs until it's verified, as it shares its devices with the others.
pub fn time_needed(view: Board, job: Job, others: [Job]) -> Duration {
  target = Device.drive(job.drive)
  var copying = time_to_move(to_copy(job), pace(view, job))
  if job.stage is :copying(source) {
    copying = max(copying, time_on(view, source, to_copy(job), others))
  }

  reading_back = time_to_move(to_read_back(job), view.speed_of(target))
  max(copying + reading_back, time_on(view, target, megabytes_on(target, job), others))
}

// Leaves out the read-back. No source can supply a clip faster than its drive can write it.
pub fn time_to_copy(view: Board, job: Job, others: [Job]) -> Duration {
  :copying(source) = job.stage else return 0s
  left = to_copy(job)
  max(time_on(view, source, left, others), time_on(view, :drive(job.drive), left, others))
}

// Returns how long a device takes over a job's `own` megabytes, and what it moves for others
// meanwhile. Jobs take turns, but one that's held back by its other end misses some of them.
fn time_on(view: Board, device: Device, own: Int, others: [Job]) -> Duration {
  speed = view.speed_of(device)
  meanwhile = others.sum(other => {
    theirs = pace(view, other)
    min(megabytes_on(device, other), own * theirs / max(speed - theirs, theirs))
  })

  time_to_move(own + meanwhile, speed)
}

// Returns a job's speed when it has its devices to itself.
pub fn pace(view: Board, job: Job) -> Speed {
  speed = view.speed_of(:drive(job.drive))
  if job.stage is :copying(source) { min(speed, view.speed_of(source)) } else { speed }
}

fn megabytes_on(device: Device, job: Job) -> Int {
  if device == :drive(job.drive) { return to_copy(job) + to_read_back(job) }
  if job.stage == :copying(device) { to_copy(job) } else { 0 }
}

fn to_copy(job: Job) -> Int { job.clip.megabytes_after(job.blocks_done) }
fn to_read_back(job: Job) -> Int { job.clip.megabytes_after(job.blocks_read_back) }
