// Chooses the slow copies to be overtaken, by the rule in overtaking.stet. One that's running is
// offered to the faster drive, and one that's only about to start is handed over at once.
part of planner

// This comes after the card's own copies are booked, since a slow drive is a help while the fast
// ones have those to make. `served` has this card and those that are more urgent.
fn Draft.overtake_slow_copies(edit self, errand: Errand, served: Set<Errand>, running: [Job]) {
  if @spare_drives(running, job => served.has(errand_of(job, @view))).is_empty() { return }

  var copies =
    running.filter(job => errand_of(job, @view) == errand and not @view.should_give_way(job))
  copies.extend(@starts.filter(job => errand_of(job, @view) == errand))

  // The longest goes first, by the board's figures, which every station has.
  var queue = copies.sorted_by(job => -estimates.time_needed(@view, job, []).micros())
  while @next_overtaking(queue, copies, served, running) is some((slow, fast)) {
    copies.push(fast)
    if @view.is_surplus(slow, rivals_of(slow, copies)) {
      queue.retain(job => job != slow)
      copies.retain(job => job != slow)
      @starts.retain(job => job != slow)
    }

    if running.has(slow) and not @offers.has(slow.id()) { @offers[slow.id()] = fast.drive }
    @start(fast)
    @set_aside_for(fast)
  }
}

// Returns the drives that have speed to spare beside their starts, and the running jobs that count.
fn Draft.spare_drives(self, running: [Job], counts: fn(Job) -> Bool) -> List<DriveId> {
  var taken = @view.kit.drives.map(_ => 0)
  for job in @starts { taken[Int(job.drive)] += @view.speed_taken_by(job) }
  for job in running {
    if counts(job) { taken[Int(job.drive)] += @view.speed_taken_by(job) }
  }

  @view.kit.drives.map(info => info.id).filter(id => @view.has_speed_to_spare(id, taken[Int(id)]))
}

fn Draft.next_overtaking(
  self,
  queue: [Job],
  copies: [Job],
  served: Set<Errand>,
  running: [Job],
) -> (Job, Job)? {
  // An offer stays good if its drive takes on less urgent work, which it may do before it hears.
  unclaimed = @spare_drives(running, job => served.has(errand_of(job, @view)))
  spare = @spare_drives(running, _ => true)
  just_spare = @spare_drives(running, job => {
    served.has(errand_of(job, @view)) or not @insight.just_started.has(job.id())
  })

  for slow in queue {
    drives = unclaimed.filter(id => {
      slow.offered_to == id
        or (@insight.own_jobs.has(slow.id()) and just_spare.has(id))
        or (@starts.has(slow) and spare.has(id))
    })

    if drives.is_empty() { continue }

    // Progress is only used for the slow drive, so that it doesn't matter where the others are.
    latest = @insight.own_jobs.get(slow.id()) else slow
    var traffic = running.map(job => {
      if job.drive == slow.drive { @insight.own_jobs.get(job.id()) else job } else { job }
    })

    traffic.extend(@starts)
    fast = overtaking.overtaker(@view, latest, drives, rivals_of(slow, copies), traffic, @reserved)
      else continue
    return (slow, fast)
  }

  none
}

fn rivals_of(job: Job, copies: [Job]) -> List<DriveId> {
  copies.filter(other => other.clip.id == job.clip.id and other != job).map(other => other.drive)
}
