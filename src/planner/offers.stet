// Chooses the slow copies to be overtaken, by the rule in overtaking.stet. One that's running is
// offered to the faster drive, and one that's only about to start is handed over at once.
part of planner

// This comes after the card's own copies are booked, since a slow drive is a help while the fast
// ones have those to make.
fn Draft.overtake_slow_copies(edit self, errand: Errand) {
  if @spare_drives(:urgent_jobs).is_empty() { return }

  var copies =
    @running.filter(job => errand_of(job, @view) == errand and not @view.should_give_way(job))
  copies.extend(@starts.filter(job => errand_of(job, @view) == errand))

  // The longest goes first, by the board's figures, which every station has.
  var queue = copies.sorted_by(job => -estimates.time_needed(@view, job, []).micros())
  while @next_overtaking(queue, copies) is some((slow, fast)) {
    copies.push(fast)
    if @view.is_surplus(slow, rivals_of(slow, copies)) {
      queue.retain(job => job != slow)
      copies.retain(job => job != slow)
      @starts.retain(job => job != slow)
    }

    if @running.has(slow) and not @offers.has(slow.id()) { @offers[slow.id()] = fast.drive }
    @start(fast)
    @set_aside_for(fast)
  }
}

fn Draft.next_overtaking(self, queue: [Job], copies: [Job]) -> (Job, Job)? {
  // An offer stays good if its drive takes on less urgent work, which it may do before it hears.
  for_old_offer = @spare_drives(:urgent_jobs)
  for_new_offer = @spare_drives(:all_but_just_started)
  for_handover = @spare_drives(:all_jobs)
  for slow in queue {
    drives = for_old_offer.filter(id => {
      slow.offered_to == id
        or (@insight.own_jobs.has(slow.id()) and for_new_offer.has(id))
        or (@starts.has(slow) and for_handover.has(id))
    })

    if drives.is_empty() { continue }

    latest = @insight.own_jobs.get(slow.id()) else slow
    under_way = @under_way_as_seen_from(slow.drive)
    fast = overtaking.overtaker(
      @view,
      latest,
      drives,
      rivals_of(slow, copies),
      under_way,
      @reserved,
    ) else continue
    return (slow, fast)
  }

  none
}

// Progress is only used for one drive, so that it doesn't matter which station the others are at.
fn Draft.under_way_as_seen_from(self, id: DriveId) -> List<Job> {
  var jobs = @under_way()
  for edit job in jobs[..@running.size] {
    if job.drive == id and @insight.own_jobs.get(job.id()) is some(latest) { job = latest }
  }

  jobs
}

fn rivals_of(job: Job, copies: [Job]) -> List<DriveId> {
  copies.filter(other => other.clip.id == job.clip.id and other != job).map(other => other.drive)
}
