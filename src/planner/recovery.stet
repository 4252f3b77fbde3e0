// Replaces the copies that wiped cards' clips have lost. Nothing is booked ahead for these, so a
// replacement never waits for a better route while one is free.
part of planner

fn Draft.start_replacements(edit self) {
  left_by_cards = @spare_drives(:urgent_jobs, counts_relays: true)
  @reserved = @view.kit.drives.map(info => info.id).filter(id => not left_by_cards.has(id))
  for job in @running {
    if errand_of(job, @view) is :recovery { @give_right_of_way(job) }
  }

  // An idle drive doesn't wait for the copies that are booked on it, so it holds no room for them.
  for info in @view.kit.drives {
    if @lane(:drive(info.id)).speed_in_use > 0 { continue }
    @free_megabytes[Int(info.id)] = @view.drive(info.id).free_megabytes
  }

  while @next_replacement() is some(job) {
    @start(job)
    @set_aside_for(job)
  }

  @served.add(:recovery)
  @overtake_slow_copies(:recovery)
}

fn Draft.next_replacement(self) -> Job? {
  spare = @spare_drives(:all_jobs, counts_relays: true)
  under_way = @under_way()
  for clip in @short_clips(spare, under_way.size + 1) {
    spread = @spread(clip, under_way)
    route = @best_route_where(spread, route => is_between(spare, route))
    if (route?.job(clip) else @read_back_for(spread, spare)) is some(job) { return job }
  }

  none
}

// A copy that's written in full needs no source, and may be all that's left of its clip.
fn Draft.read_back_for(self, spread: Spread, spare: [DriveId]) -> Job? {
  clip = spread.clip
  id = try spare.first_where(id => {
    @view.drive(id).jobs.get(clip.id)?.blocks_done == clip.block_count()
      and @can_take(@view.kit.drive(id), spread)
  })

  Job { drive: id, clip, stage: :verifying, blocks_done: clip.block_count() }
}

fn is_between(drives: [DriveId], route: Route) -> Bool {
  route.is_open
    and drives.has(route.target)
    and route.source.device is :drive(id)
    and drives.has(id)
}

// Returns the clips that the `spare` drives have begun, and the first `count` of each kind that
// they could begin. Those with the fewest copies left go first, and then those that are begun.
fn Draft.short_clips(self, spare: [DriveId], count: Size) -> List<read Clip> {
  var clips = @view.replacements.next(count, holders => @room_for_a_copy(holders, spare))
  for id in spare {
    for _, job in @view.drive(id).jobs {
      if errand_of(job, @view) is :recovery { clips.push(job.clip) }
    }
  }

  clips.sort_by(clip => {
    is_begun = spare.any(id => @view.drive(id).jobs.has(clip.id))
    (@view.ledger.receipts(clip.id).size, not is_begun, turns.in_shoot(clip))
  })

  clips
}

// Returns the largest clip that could go from one of these holders to a vehicle that lacks it.
fn Draft.room_for_a_copy(self, holders: [DriveId], spare: [DriveId]) -> Int {
  if not holders.any(id => spare.has(id)) { return 0 }

  covered = holders.map(id => @view.kit.drive(id).vehicle)
  targets = spare.filter(id => not covered.has(@view.kit.drive(id).vehicle))
  targets.map(id => @free_megabytes[Int(id)]).max() else 0
}
