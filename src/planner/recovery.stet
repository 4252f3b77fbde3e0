// Replaces the copies that wiped cards' clips have lost. Nothing is booked ahead for these, so a
// replacement never waits for a better route while one is free.
part of planner

fn Draft.start_replacements(edit self) {
  left_by_cards = @drives_with_unused_speed(job => @is_urgent(job))
  @reserved = @view.kit.drives.map(info => info.id).filter(id => not left_by_cards.has(id))
  for job in @running {
    if errand_of(job, @view) is :recovery { @give_right_of_way(job) }
  }

  // An idle drive doesn't wait for the copies that are booked on it, so it holds no room for them.
  for info in @view.kit.drives {
    if @lane(:drive(info.id)).speed_in_use > 0 { continue }
    @free_megabytes[Int(info.id)] = @view.drive(info.id).free_megabytes
  }

  while @next_replacement() is some(job) {
    @start(job)
    @set_aside_for(job)
  }

  @served.add(:recovery)
  @overtake_slow_copies(:recovery)
}

fn Draft.next_replacement(self) -> Job? {
  open = @drives_with_unused_speed(_ => true)
  under_way = @under_way()
  for clip in @short_clips(open, under_way.size + 1) {
    spread = @spread(clip, under_way)
    route = @best_route_where(spread, route => is_between(open, route))
    if (route?.job(clip) else @read_back_for(spread, open)) is some(job) { return job }
  }

  none
}

// A copy that's written in full needs no source, and may be all that's left of its clip.
fn Draft.read_back_for(self, spread: Spread, open: [DriveId]) -> Job? {
  clip = spread.clip
  id = try open.first_where(id => {
    @view.drive(id).jobs.get(clip.id)?.blocks_done == clip.block_count()
      and @can_take(@view.kit.drive(id), spread)
  })

  Job { drive: id, clip, stage: :verifying, blocks_done: clip.block_count() }
}

// Jobs take turns, so one more can take up to half of a drive's speed from those that are there. A
// lane counts the relays from its drive, and `spare_drives` a read-back that's starting again.
fn Draft.drives_with_unused_speed(self, counts: fn(Job) -> Bool) -> List<DriveId> {
  spare = @spare_drives(counts)
  spare.filter(id => @view.has_speed_to_spare(id, @lane(:drive(id)).speed_in_use))
}

fn is_between(drives: [DriveId], route: Route) -> Bool {
  route.is_open
    and drives.has(route.target)
    and route.source.device is :drive(id)
    and drives.has(id)
}

// Returns the clips that the `open` drives have begun, and the first `count` of each kind that they
// could begin. Those with the fewest copies left go first, and then those that are begun.
fn Draft.short_clips(self, open: [DriveId], count: Size) -> List<read Clip> {
  var clips = @view.replacements.next(count, holders => @room_for_a_copy(holders, open))
  for id in open {
    for _, job in @view.drive(id).jobs {
      if errand_of(job, @view) is :recovery { clips.push(job.clip) }
    }
  }

  clips.sort_by(clip => {
    is_begun = open.any(id => @view.drive(id).jobs.has(clip.id))
    (@view.ledger.receipts(clip.id).size, not is_begun, replacements.turn(clip))
  })

  clips
}

// Returns the largest clip that could go from one of these holders to a vehicle that lacks it.
fn Draft.room_for_a_copy(self, holders: [DriveId], open: [DriveId]) -> Int {
  if not holders.any(id => open.has(id)) { return 0 }

  covered = holders.map(id => @view.kit.drive(id).vehicle)
  targets = open.filter(id => not covered.has(@view.kit.drive(id).vehicle))
  targets.map(id => @free_megabytes[Int(id)]).max() else 0
}
