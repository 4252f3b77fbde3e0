// Keeps count of the work that's planned for each card and drive.
part of planner

// The work that's booked on one card or drive.
type Lane {
  speed: Speed,
  speed_in_use: Int = 0,  // By jobs that have the right of way.
  ahead: Duration = 0s,   // Work that's at least as urgent as what's being booked.
  behind: Duration = 0s,  // Running work that's less urgent.
}

fn Draft.lane(self, device: Device) -> edit Lane {
  match device {
    :card(id) => @card_lanes[Int(id)]
    :drive(id) => @drive_lanes[Int(id)]
  }
}

// Less urgent jobs keep running, so they can slow this work down, by up to about half.
fn Lane.finish(self, work: Duration) -> Duration {
  urgent = @ahead + work
  urgent + min(urgent, @behind)
}

fn Draft.count_as_behind(edit self, job: Job) {
  for (device, time) in @work(job) { @lane(device).behind += time }
}

fn Draft.give_right_of_way(edit self, job: Job) {
  for (device, time) in @work(job) {
    edit lane = @lane(device)
    lane.behind -= time
    lane.ahead += time
  }

  @reserve_speed(job)
}

// A copy goes at the speed of its slower end, and reading it back takes all of its drive's speed.
fn Draft.reserve_speed(edit self, job: Job) {
  target = Device.drive(job.drive)
  var speed = @lane(target).speed
  if job.stage is :copying(source) {
    speed = min(speed, @lane(source).speed)
    @lane(source).speed_in_use += speed
  }

  @lane(target).speed_in_use += speed
}

fn Draft.set_aside_for(edit self, job: Job) {
  for (device, time) in @work(job) { @lane(device).ahead += time }
  if not @view.drive(job.drive).jobs.has(job.clip.id) {
    @free_megabytes[Int(job.drive)] -= job.clip.megabytes
  }
}

// Returns the time that a job needs on each device. Its drive has to write it and read it back.
fn Draft.work(self, job: Job) -> List<(Device, Duration)> {
  left = job.clip.megabytes_after(job.blocks_done)
  target = Device.drive(job.drive)
  var work: List<(Device, Duration)> = [
    (target, time_to_move(left + job.clip.megabytes, @lane(target).speed)),
  ]
  if job.stage is :copying(source) { work.push((source, time_to_move(left, @lane(source).speed))) }
  work
}
