// The plan has three words for how free a device is:
// - A card or a drive is *open* if it's under its full speed. Booked copies start on those.
// - A drive is *spare* if it's using half of its speed or less. Jobs take turns, so one more then
//   needn't slow those that are there. Spare drives overtake, and make replacements.
// - A drive is *idle* if no job reads or writes it. Idle drives start copies that are waiting.
part of planner

fn Lane.is_open(self) -> Bool { @speed_in_use < @speed }

// Which running jobs count against a drive's speed. The plan's own starts always do.
type Load =
  | all_jobs
  | urgent_jobs  // Those of the errands that have been served so far.
  // The urgent ones, and others that didn't begin as an offer was on its way.
  | all_but_just_started

fn Draft.counts_toward(self, load: Load, job: Job) -> Bool {
  match load {
    :all_jobs => true
    :urgent_jobs => @is_urgent(job)
    :all_but_just_started => @is_urgent(job) or not @insight.just_started.has(job.id())
  }
}

// With `counts_relays`, a drive also has to be spare by its lane, which has the copies that read
// it. The lane alone wouldn't do, since it misses a read-back that's starting again.
fn Draft.spare_drives(self, load: Load, counts_relays: Bool = false) -> List<DriveId> {
  var taken = @drive_lanes.map(_ => 0)
  for job in @starts { taken[Int(job.drive)] += @view.speed_taken_by(job) }
  for job in @running {
    if @counts_toward(load, job) { taken[Int(job.drive)] += @view.speed_taken_by(job) }
  }

  @view.kit.drives.map(info => info.id).filter(id => {
    @view.has_speed_to_spare(id, taken[Int(id)])
      and (not counts_relays or @view.has_speed_to_spare(id, @lane(:drive(id)).speed_in_use))
  })
}

// Late news can hide that a drive is idle, so late_news.stet says which jobs count.
fn Draft.idle_drives(self) -> List<DriveId> {
  @view.kit.drives.map(info => info.id).filter(id => {
    @view.drive(id).is_plugged
      and not @running.any(job => @keeps_busy(job, id))
      and not @starts.any(job => @keeps_busy(job, id))
  })
}
