// Watches a run's timeline for waits that could have been avoided. It uses none of the planner's
// rules or estimates, even where they look alike, so that one slip can't change both.
import ./board { Board, Device, Entry, Job }
import ./footage { Clip, ClipId, DriveId, VehicleId }
import ./kit { DriveInfo, Speed, time_to_move }
import ./simulation { Note }

// The shoot as an onlooker sees it, who also knows when each job began its present stage.
pub data Scene {
  view: Board,
  since: Map<(DriveId, ClipId), Duration> = Map(),
  wiped: List<Clip> = [],
}

pub fn Scene.apply(edit self, entry: Entry, time: Duration) {
  if entry is :card_removed(id) and @view.cards[Int(id)] is some(waiting) {
    @wiped.extend(waiting.fill.clips)
  }

  @view.apply(entry)
  if entry is :job_changed(job) | :source_changed(job) { @since[job.id()] = time }
}

pub fn is_on(device: Device, job: Job) -> Bool {
  device == :drive(job.drive) or job.stage == :copying(device)
}

pub fn Scene.speed_of(self, device: Device) -> Speed {
  match device {
    :card(id) => @view.kit.card(id).speed
    :drive(id) => @view.kit.drive(id).speed
  }
}

fn Scene.holders(self, clip: Clip) -> List<DriveId> {
  @view.ledger.receipts(clip.id).map(receipt => receipt.drive)
}

fn Scene.sources(self, clip: Clip) -> List<Device> {
  holders = @holders(clip).map(id => Device.drive(id))
  ([Device.card(clip.id.card)] + holders).filter(device => @view.can_read(device, clip.id))
}

fn Scene.is_idle(self, device: Device) -> Bool {
  (device is not :drive(id) or @view.drive(id).is_plugged)
    and not @view.running_jobs().any(job => is_on(device, job))
}

fn Scene.idle_drives(self) -> List<DriveInfo> {
  @view.kit.drives.filter(info => @is_idle(:drive(info.id)))
}

// Returns the vehicles that have a clip or are getting it, leaving out the copy on one drive.
fn Scene.vehicles_getting(self, clip: Clip, apart_from: DriveId? = none) -> Set<VehicleId> {
  jobs = @view.running_jobs().filter(job => job.clip == clip and job.drive != apart_from)
  Set.of((jobs.map(job => job.drive) + @holders(clip)).map(id => @view.kit.drive(id).vehicle))
}

fn Scene.has_speed_to_spare(self, info: DriveInfo) -> Bool {
  jobs = @view.running_jobs().filter(job => job.drive == info.id)
  speeds = jobs.filter_map(job => if job.stage is :copying(from) { @speed_of(from) } else { none })
  @view.drive(info.id).is_plugged
    and not jobs.any(job => job.stage is :verifying)
    and speeds.sum(speed => Int(speed)) * 2 <= info.speed
}

fn Scene.has_room(self, id: DriveId, clip: Clip) -> Bool {
  state = @view.drive(id)
  clip.megabytes <= state.free_megabytes or state.jobs.has(clip.id)
}

// The room that's left on a drive can't matter while it, or enough others, could take everything.
fn Scene.has_room_to_spare(self, fast: DriveInfo, clip: Clip) -> Bool {
  large = @view.kit.drives.filter(info => {
    info.megabytes >= @view.kit.expected_megabytes and @view.drive(info.id).is_plugged
  })

  @has_room(fast.id, clip)
    and (large.has(fast) or Set.of(large.map(info => info.vehicle)).size >= @view.kit.copies)
}

// Returns the speed that waiting cards' copies could use on a drive, as its source or its target.
pub fn Scene.speed_used_by_cards(self, id: DriveId) -> Int {
  jobs = @view.running_jobs().filter(job => is_on(:drive(id), job) and not @wiped.has(job.clip))
  jobs.sum(job => {
    speed = @speed_of(:drive(job.drive))
    if job.stage is :copying(source) { min(speed, @speed_of(source)) } else { speed }
  })
}

pub fn Scene.expect_no_drive_could_halve_a_wait(self, now: Duration) {
  running = @view.running_jobs()
  is_copying_a_card = running.any(job => not @wiped.has(job.clip))
  for slow in running {
    if @wiped.has(slow.clip) and (is_copying_a_card or @sources(slow.clip).is_empty()) { continue }

    covered = @vehicles_getting(slow.clip, apart_from: slow.drive)
    if covered.size >= @view.kit.copies or covered.has(@view.kit.drive(slow.drive).vehicle) {
      continue  // The card isn't waiting on this copy.
    }

    for info in @view.kit.drives {
      if info.id == slow.drive or covered.has(info.vehicle) { continue }
      if @has_speed_to_spare(info) and @has_room_to_spare(info, slow.clip) {
        expect @most_time_needed(info, slow.clip) * 2 >= @least_time_left(slow, now)
      }
    }
  }
}

// The job can't be done sooner, since this takes it to have had its devices to itself, and to
// change now to any source that might halve its time.
fn Scene.least_time_left(self, job: Job, now: Duration) -> Duration {
  speed = @view.kit.drive(job.drive).speed
  reading_back = time_to_move(job.clip.megabytes, speed)
  spent = now - @since[(job.drive, job.clip.id)]
  :copying(source) = job.stage else return reading_back - spent

  pace = min(speed, @speed_of(source))
  copying = time_to_move(job.clip.megabytes_after(job.blocks_done), pace) - spent
  var best_pace = pace
  for other in @sources(job.clip) {
    if @least_block_time(job, other) * 2 < @most_block_time(job, source) {
      best_pace = max(best_pace, min(speed, @speed_of(other)))
    }
  }

  copying * pace / best_pace + reading_back
}

// Another drive can't need longer, since this has it read the first source, which is the card if
// that's there, and share evenly throughout.
fn Scene.most_time_needed(self, fast: DriveInfo, clip: Clip) -> Duration {
  left = clip.megabytes_after(@view.drive(fast.id).jobs.get(clip.id)?.blocks_done else 0)
  max(@shared_time(@sources(clip)[0], left), @shared_time(:drive(fast.id), left))
    + @shared_time(:drive(fast.id), clip.megabytes)
}

fn Scene.shared_time(self, device: Device, megabytes: Int) -> Duration {
  sharers = @view.running_jobs().count(job => is_on(device, job))
  time_to_move(megabytes * (sharers + 1), @speed_of(device))
}

// A copy may finish its block first, or take a second to find that the block was cut off.
pub fn Scene.expect_no_source_could_halve_a_wait(self, unchanged_for: Duration) {
  for job in @view.running_jobs() {
    :copying(source) = job.stage else continue
    if unchanged_for <= @most_block_time(job, source) + 1s { continue }
    for other in @sources(job.clip) {
      expect @most_block_time(job, other) >= @least_block_time(job, source) / 2
    }
  }
}

// A block can't be quicker than this, which has both of its ends to itself.
fn Scene.least_block_time(self, job: Job, source: Device) -> Duration {
  time_to_move(64, min(@speed_of(source), @speed_of(:drive(job.drive))))
}

// A block can't be slower than this, which waits for a block of every other job at each end.
fn Scene.most_block_time(self, job: Job, source: Device) -> Duration {
  jobs = @view.kit.drives.flat_map(info => @view.drive(info.id).jobs.values())
  others = jobs.filter(other => other.id() != job.id() and other.stage != :paused)
  var most = 0s
  for device in [source, Device.drive(job.drive)] {
    sharers = others.count(other => is_on(device, other))
    most = max(most, time_to_move(64 * (sharers + 1), @speed_of(device)))
  }

  most
}

pub fn Scene.expect_no_replacement_waits_for_idle_drives(self) {
  idle = @idle_drives()
  for clip in @wiped {
    holders = @holders(clip)
    covered = @vehicles_getting(clip)
    if covered.size >= @view.kit.copies or not idle.any(info => holders.has(info.id)) { continue }
    for info in idle {
      expect covered.has(info.vehicle) or not @has_room(info.id, clip)
    }
  }
}

// This goes by what really happened next, and by no estimate. It's for the copies that nobody is
// making. On a card of many clips, a clip only counts once it lacks just one, since the card may
// be waiting for some other drive to work through them all.
pub fn Scene.expect_no_idle_drive_could_halve_a_wait(
  self,
  now: Duration,
  future: [(Duration, Note)],
) {
  for idle in @idle_drives() {
    // A copy's blocks wait for those that are ahead of them.
    slack = time_to_move(64, @view.kit.drives.map(info => info.speed).min() else idle.speed) + 1s
    for slot in @view.cards {
      clips = slot?.fill.clips else continue
      for clip in clips {
        vehicles = @vehicles_getting(clip)
        missing = @view.kit.copies - vehicles.size
        if missing < 1 or (missing > 1 and clips.size > 10) { continue }
        if vehicles.has(idle.vehicle) or not @has_room_to_spare(idle, clip) { continue }
        for (job, needed) in @chances(idle, clip) {
          expect @end_of_chance(job, future) is some(end) and end - now <= needed * 2 + slack
        }
      }
    }
  }
}

// Returns the ways in which a drive could make a copy now, and how long each would take.
fn Scene.chances(self, idle: DriveInfo, clip: Clip) -> List<(Job, Duration)> {
  left = clip.megabytes_after(@view.drive(idle.id).jobs.get(clip.id)?.blocks_done else 0)
  reading_back = time_to_move(clip.megabytes, idle.speed)
  if left == 0 {
    return [(Job { drive: idle.id, clip, stage: :verifying }, reading_back)]
  }

  @sources(clip).filter(source => @is_idle(source)).map(source => {
    copying = time_to_move(left, min(@speed_of(source), idle.speed))
    (Job { drive: idle.id, clip, stage: :copying(source) }, copying + reading_back)
  })
}

// Looks ahead to when a job that nobody began would no longer have been of use. It stops early if
// the job's devices get other work, or at anything that no station could have foreseen.
fn Scene.end_of_chance(self, job: Job, future: [(Duration, Note)]) -> Duration? {
  var vehicles = @vehicles_getting(job.clip)
  own = @view.kit.drive(job.drive).vehicle
  (time, _) = try future.first_where(((_, note)) => match note {
    :announced(:verified(receipt)) => {
      if receipt.clip == job.clip { vehicles.add(receipt.vehicle) }
      vehicles.has(own) or vehicles.size >= @view.kit.copies
    }
    :announced(:job_changed(other) | :source_changed(other)) =>
      is_on(:drive(job.drive), other) or (job.stage is :copying(source) and is_on(source, other))
    :announced(:card_inserted(_) | :drive_unplugged(_) | :drive_plugged(_)) => true
    :drive_failed(_) | :damage_found(_, _) => true
    else => false
  })

  time
}
