// Finds work for the drives that the bookings pass over. Those go by room as well as speed, and
// only cover a card's next few clips, so a copy can wait its turn while a drive could make it now.
part of planner

// A copy that's booked but not started, and how long it will be until it's verified.
type Queued { turn: Turn, target: DriveId, finish: Duration }

// A route's own time leaves out that less urgent work slows the read-back too.
fn Draft.queued(self, clip: Clip, route: Route) -> Queued {
  to = @lane(:drive(route.target))
  work = time_to_move(clip.megabytes_after(route.blocks_done) + clip.megabytes, to.speed)
  finish = max(route.finish, to.finish(work))
  Queued { turn: turns.in_fill(clip), target: route.target, finish }
}

// The clips of a card that come after `edge`, which is the last in its queue. `finish` is how long
// the card will take, at the rate of that queue.
type Tail { waiting: read Waiting, edge: Turn, finish: Duration }

fn tail_of(waiting: Waiting, queue: [Queued]) -> Tail? {
  from waiting

  edge = try queue.map(queued => queued.turn).max()
  longest = try queue.map(queued => queued.finish).max()
  rounds = waiting.megabytes_left.ceil_div(queue.sum(queued => waiting.clip(queued.turn).megabytes))
  Tail { waiting, edge, finish: longest * rounds }
}

// The longest wait goes first.
fn Draft.hurry_queued_copies(edit self, waiting: Waiting, take queue: List<Queued>) {
  queue.sort_by_int(queued => queued.finish.micros())
  while @next_to_hurry(waiting, edit queue) is some(fast) {
    @start(fast)
    @set_aside_for(fast)
  }
}

fn Draft.next_to_hurry(self, waiting: Waiting, edit queue: List<Queued>) -> Job? {
  if queue.is_empty() { return none }

  // Drives that are at work have had their chance in the bookings, unless those went by room.
  drives = if @is_room_tight { @spare_drives(:all_jobs) } else { @idle_drives() }
  while not drives.is_empty() and queue.pop() is some(slow) {
    jobs = @quick_starts(waiting.clip(slow.turn), drives, slow.finish)
    if jobs.is_empty() { continue }

    rivals = queue.filter(other => other.turn == slow.turn).map(other => other.target)
    if jobs.first_where(job => @can_add(job, rivals, slow.target)) is some(fast) { return fast }
  }

  none
}

// This comes after all of the cards' bookings, which are what frees them soonest.
fn Draft.work_ahead(edit self, tail: Tail) {
  for id in @idle_drives() {
    job = @job_for_idle_drive(tail, id) else continue
    @start(job)
    @set_aside_for(job)
  }
}

fn Draft.job_ahead(self, tail: Tail, id: DriveId) -> Job? {
  for turn in @clips_ahead(tail, id) {
    jobs = @quick_starts(tail.waiting.clip(turn), [id], tail.finish)
    if jobs.first() is some(job) and @hastens_its_clip(job) { return job }
  }

  none
}

// A drive tries the clips that it has begun, then any that it has `chosen`, and then the smallest,
// which would wait the longest.
fn Draft.clips_ahead(self, tail: Tail, id: DriveId, chosen: Turn? = none) -> List<Turn> {
  var clips = begun(tail.waiting, @view.drive(id)).filter(turn => turn > tail.edge)
  turns.sort_last_first(edit clips)
  if chosen is some(turn) { clips.push(turn) }
  clips.extend(@unbooked(tail, id).first_items(@running.size + @starts.size + 1))
  clips
}

// Returns the clips of a tail that a drive could begin, with the last first.
fn Draft.unbooked(self, tail: Tail, id: DriveId) -> [Turn] {
  from tail

  tail.waiting.after(tail.edge, @view.kit.drive(id).vehicle, @view.drive(id).free_megabytes)
}

// Says whether a job can take the place of its clip's slowest copy. If it's only one of the
// quicker, the card is waiting for another drive, and would just seem more urgent than it is.
fn Draft.hastens_its_clip(self, job: Job) -> Bool {
  var spread = @spread(job.clip, @under_way()), others = List<DriveId>()
  while @best_route_where(spread, route => route.target != job.drive) is some(route) {
    spread.vehicles.push(@view.kit.drive(route.target).vehicle)
    others.push(route.target)
  }

  // If no other drive would make a copy, the job takes nobody's place.
  slowest = others.pop() else return @can_add(job)
  spread.vehicles.size >= @view.kit.copies and @can_add(job, others, slowest)
}

// Returns the ways in which these drives could copy a clip in under half of `wait`, quickest first.
// Sharing a source that's really at full speed would only change the order of its copies.
fn Draft.quick_starts(
  self,
  clip: Clip,
  drives: [DriveId],
  wait: Duration,
  may_share: Bool = false,
) -> List<Job> {
  is_begun = drives.any(id => @view.drive(id).jobs.has(clip.id))
  if not (may_share or is_begun or @has_open_source(clip)) { return [] }

  under_way = @under_way()
  var found = List<(Duration, Job)>()
  for id in drives {
    blocks_done = @view.drive(id).jobs.get(clip.id)?.blocks_done else 0
    for device in sources.readable(@view, clip) {
      route = @route(clip, Source { device }, id, blocks_done)
      if not route.is_open and not may_share { continue }

      job = Job { ..route.job(clip), is_for_speed: true }
      time = estimates.time_needed(@view, job, under_way)
      if time < wait / 2 { found.push((time, job)) }
    }
  }

  found.sort_by_int(((time, _)) => time.micros())
  found.map(((_, job)) => job)
}

// Says whether its clip has a use for a job, and there's room for it. The clip's other copies are
// under way, or booked on `others`. One that was booked on `displaced` is given up for it.
fn Draft.can_add(self, job: Job, others: [DriveId] = [], displaced: DriveId? = none) -> Bool {
  under_way = @under_way()
  makers = under_way.filter(other => other.clip.id == job.clip.id).map(other => other.drive)
  not @view.is_surplus(job, makers + others) and @view.can_spare_room(job, displaced, under_way)
}
