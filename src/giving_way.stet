// Which of a clip's unfinished copies it can do without.
part of board

fn Board.vehicles_with(self, clip: ClipId) -> Set<VehicleId> {
  Set.of(@ledger.receipts(clip).map(receipt => receipt.vehicle))
}

// Says whether a job would add nothing to the verified copies and those that `rivals` are making.
pub fn Board.is_surplus(self, job: Job, rivals: [DriveId]) -> Bool {
  claim result == @can_do_without(job.drive, job.clip.id, rivals)

  var vehicles = @vehicles_with(job.clip.id)
  for at, rival in rivals {
    invariant every vehicle: VehicleId {
      vehicles.has(vehicle) == @vehicles_after(job.clip.id, rivals[..at]).has(vehicle)
    }

    vehicles.add(@kit.drive(rival).vehicle)
  }

  proof {
    subset_is_no_larger(SpecSet.of(vehicles.keys()), @vehicles_after(job.clip.id, rivals))
    subset_is_no_larger(@vehicles_after(job.clip.id, rivals), SpecSet.of(vehicles.keys()))
  }

  vehicles.size >= @kit.copies or vehicles.has(@kit.drive(job.drive).vehicle)
}

// A clip has too many jobs when one is overtaken, or when two stations start the same copy before
// they hear from each other. The jobs are put in one order, so they never all give way.
pub fn Board.should_give_way(self, job: Job) -> Bool {
  claim result == @gives_way(job)

  rivals = @kit.drives.map(info => info.id).filter(id => {
    id != job.drive
      and @running_job(id, job.clip.id) is some(other)
      and @precedence(other) < @precedence(job)
  })

  @is_surplus(job, rivals)
}

fn Board.precedence(self, job: Job) -> (Bool, Bool, Int) {
  claim result == @place_in_line(job)

  (@is_overtaken(job), not job.is_for_speed, Int(job.drive))
}

// Says whether a job's offer has been taken up.
pub fn Board.is_overtaken(self, job: Job) -> Bool {
  id = job.offered_to else return false
  @running_job(id, job.clip.id) is not none
    or @ledger.receipts(job.clip.id).any(receipt => receipt.drive == id)
}

fn Board.running_job(self, id: DriveId, clip: ClipId) -> read Job? {
  state = @drive(id)
  job = try state.jobs.get(clip)
  if state.is_plugged and job.stage != :paused { job } else { none }
}

// Returns the vehicles that will have a clip once these drives have verified it too.
pub spec fn Board.vehicles_after(self, clip: ClipId, drives: [DriveId]) -> SpecSet<VehicleId> {
  opaque

  claim every vehicle: VehicleId {
    result.has(vehicle)
      == ((any receipt in @ledger.receipts(clip) { receipt.vehicle == vehicle })
        or any info in @kit.drives { info.vehicle == vehicle and drives.has(info.id) })
  }

  planned = @kit.drives.filter(info => drives.has(info.id)).map(info => info.vehicle)
  SpecSet.of(@ledger.receipts(clip).map(receipt => receipt.vehicle) + planned)
}

// Says whether a clip has no need of a copy on one drive, given its verified copies and those that
// the `others` are making. Either that drive's vehicle has one, or enough vehicles do.
pub spec fn Board.can_do_without(self, id: DriveId, clip: ClipId, others: [DriveId]) -> Bool {
  vehicles = @vehicles_after(clip, others)
  vehicles.size() >= @kit.copies
    or (@kit.drives.get(Int(id)) is some(info) and vehicles.has(info.vehicle))
}

spec fn Board.job_under_way(self, id: DriveId, clip: ClipId) -> Job? {
  state = try @drives.get(Int(id))
  job = try state.jobs.get(clip)
  if state.is_plugged and job.stage != :paused { job } else { none }
}

spec fn Board.place_in_line(self, job: Job) -> (Bool, Bool, Int) {
  is_overtaken = job.offered_to is some(id)
    and (@job_under_way(id, job.clip.id) is not none
      or any receipt in @ledger.receipts(job.clip.id) { receipt.drive == id })
  (is_overtaken, not job.is_for_speed, Int(job.drive))
}

pub spec fn Board.drives_ahead_of(self, job: Job) -> [DriveId] {
  @kit.drives.map(info => info.id).filter(id => {
    id != job.drive
      and @job_under_way(id, job.clip.id) is some(other)
      and @place_in_line(other) < @place_in_line(job)
  })
}

pub spec fn Board.gives_way(self, job: Job) -> Bool {
  @can_do_without(job.drive, job.clip.id, @drives_ahead_of(job))
}

// Returns the drives that are making a copy of a clip, and don't give way.
spec fn Board.drives_going_on(self, clip: ClipId) -> [DriveId] {
  @kit.drives
    .map(info => info.id)
    .filter(id => @job_under_way(id, clip) is some(job) and not @gives_way(job))
}

// The harm to rule out is that a clip ends up short because its copies gave way to each other. Even
// if all that should give way do so at once, the rest make up for each of them.
pub proof fn giving_way_costs_no_copy(view: Board, job: Job) {
  require view.job_under_way(job.drive, job.clip.id) == job
  decreases (Int(view.place_in_line(job).0), Int(not job.is_for_speed), Int(job.drive))
  claim view.can_do_without(job.drive, job.clip.id, view.drives_going_on(job.clip.id))

  // A job only gives way to those ahead of it in line, and each of those is made up for in turn.
  clip = job.clip.id
  kept = view.vehicles_after(clip, view.drives_going_on(clip))
  ahead = view.drives_ahead_of(job)
  if view.gives_way(job) and kept.size() < view.kit.copies {
    prove every id in ahead { kept.has(view.kit.drive(id).vehicle) } by {
      if view.job_under_way(id, clip) is some(other) { giving_way_costs_no_copy(view, other) }
    }

    subset_is_no_larger(view.vehicles_after(clip, ahead), kept)
  }
}

// So while verified copies haven't made a job useless, some job for its clip goes on.
pub proof fn they_never_all_give_way(view: Board, job: Job) {
  require view.job_under_way(job.drive, job.clip.id) == job
  require not view.can_do_without(job.drive, job.clip.id, [])
  claim any info in view.kit.drives {
    view.job_under_way(info.id, job.clip.id) is some(other) and not view.should_give_way(other)
  }

  giving_way_costs_no_copy(view, job)
  going_on = view.drives_going_on(job.clip.id)
  if going_on.first() is some(id) {
    prove view.kit.drives[Int(id)].id == id

    // The first drive that goes on is the one that the claim asks for.
    prove view.job_under_way(id, job.clip.id) is some(other) and not view.gives_way(other)
  } else {
    prove going_on == []  // Then verified copies alone would have made the job useless.
  }
}

// A copy that's useless given a few others is useless given more.
pub proof fn more_copies_never_hurt(view: Board, clip: ClipId, few: [DriveId], many: [DriveId]) {
  require every id in few { many.has(id) }
  claim every id: DriveId {
    if view.can_do_without(id, clip, few) { view.can_do_without(id, clip, many) }
  }

  subset_is_no_larger(view.vehicles_after(clip, few), view.vehicles_after(clip, many))
}

proof fn subset_is_no_larger(part: SpecSet<VehicleId>, whole: SpecSet<VehicleId>) {
  require every vehicle: VehicleId {
    if part.has(vehicle) { whole.has(vehicle) }
  }

  claim part.size() <= whole.size()
}
