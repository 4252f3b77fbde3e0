// Tries the rules in NOTES.md on whole shoots that are made up from a seed. Several stations act at
// once in most of them, with every kind of fault.
import random { Rng }
import ./board { Board, Device, Entry, Job }
import ./drive { File, Receipt }
import ./footage { CardId, Clip, ClipId, DriveId, StationId, VehicleId }
import ./kit { CardInfo, DriveInfo, Kit, Speed, time_to_move }
import ./planner
import ./report
import ./samples
import ./shoot { Absence, Faults, ListedClip, ListedFill, Shoot }
import ./simulation { Note, Run }

fn pick(edit rng: Rng, choices: [Int]) -> Int { choices[rng.below(choices.size)] }

fn random_kit(edit rng: Rng) -> Kit {
  station_count = 1 + rng.below(4)
  Kit {
    copies: pick(edit rng, [1, 2, 2, 2, 3]),
    expected_megabytes: 0,
    largest_clip_megabytes: 0,
    stations: List.filled_by(station_count, at => "station{at}"),
    vehicles: ["van", "car", "bike"],
    drives: List.filled_by(rng.below(7), at => DriveInfo {
      id: DriveId(at),
      name: "drive{at}",
      station: StationId(rng.below(station_count)),
      vehicle: VehicleId(if at < 3 { at } else { rng.below(3) }),
      megabytes: pick(edit rng, [0, 700, 2000, 100_000, 100_000]),
      speed: pick(edit rng, [20, 100, 100, 400]),
    }),
    cards: List.filled_by(1 + rng.below(3), at => CardInfo {
      id: CardId(at),
      name: "card{at}",
      station: StationId(rng.below(station_count)),
      speed: pick(edit rng, [20, 100, 800]),
    }),
  }
}

fn random_fill(edit rng: Rng) -> ListedFill {
  ListedFill {
    shoot_seconds: pick(edit rng, [0, 0, 1, 20]),
    clips: List.filled_by(rng.below(5), _ => ListedClip {
      name: if rng.chance(0.7) { "C0001.MP4" } else { "C0002.MP4" },
      megabytes: pick(edit rng, [1, 64, 65, 300, 300, 700]),
    }),
  }
}

fn random_absence(edit rng: Rng) -> Absence {
  at = rng.below(60)
  Absence { at, until: if rng.chance(0.1) { none } else { at + pick(edit rng, [1, 2, 30]) } }
}

fn random_shoot(seed: Int) -> Shoot {
  var rng = random.new(seed)
  equipment = random_kit(edit rng)
  fills = equipment.cards.map(_ => List.filled_by(1 + rng.below(3), _ => random_fill(edit rng)))
  Shoot {
    kit: samples.expecting(equipment, fills.flat_map(of_card => of_card)),
    fills,
    unplugged: equipment.drives.map(
      _ => List.filled_by(rng.below(4), _ => random_absence(edit rng))
    ),
    faults: Faults {
      lost_percent: pick(edit rng, [0, 30, 80]),
      repeated_percent: pick(edit rng, [0, 50]),
      damaged_percent: pick(edit rng, [0, 30]),
      max_delay_ms: pick(edit rng, [1, 300, 8000]),
    },
  }
}

fn is_true_copy(file: File, clip: Clip) -> Bool {
  block_count = (clip.megabytes + 63) / 64
  file.clip == clip and file.blocks == List.filled_by(block_count, at => clip.id.original_block(at))
}

fn has_failed_by(time: Duration, id: DriveId, script: Shoot) -> Bool {
  script.fails_at.get(id) is some(at) and Duration.from_seconds(at) <= time
}

fn drives_with(clip: Clip, script: Shoot, result: Run) -> List<DriveInfo> {
  drives_that_had(clip, script, result).filter(info => not script.fails_at.has(info.id))
}

fn drives_that_had(clip: Clip, script: Shoot, result: Run) -> List<DriveInfo> {
  script.kit.drives.filter(info => {
    result.gear.drive(info.id).files.get(clip.id) is some(file)
      and file.is_verified
      and is_true_copy(file, clip)
  })
}

fn clips_shot(result: Run) -> List<Clip> {
  result.fills.flat_map(histories => histories.flat_map(history => history.fill.clips))
}

fn has_its_copies(clip: Clip, verified: [Receipt], time: Duration, script: Shoot) -> Bool {
  left = verified.filter(it => it.clip == clip and not has_failed_by(time, it.drive, script))
  Set.of(left.map(it => script.kit.drive(it.drive).vehicle)).size >= script.kit.copies
}

fn expect_no_early_wipe(script: Shoot, result: Run) {
  var verified = List<Receipt>(), wipes = List.filled(script.kit.cards.size, 0)
  for (time, note) in result.timeline {
    if note is :announced(:verified(receipt)) {
      // The copy has to be on the drive still, at the end of the day or when the drive fails.
      expect drives_that_had(receipt.clip, script, result).any(info => info.id == receipt.drive)
      verified.push(receipt)
    }

    if note is :announced(:card_removed(id)) {
      for clip in result.fills[Int(id)][wipes[Int(id)]].fill.clips {
        expect has_its_copies(clip, verified, time, script)
      }

      wipes[Int(id)] += 1
    }
  }

  for at, histories in result.fills {
    expect wipes[at] == histories.count(history => history.wiped is not none)
  }
}

// A card is withheld only if it's short of copies and no drive could take one of them.
fn expect_no_needless_wait(script: Shoot, result: Run) {
  for at, histories in result.fills {
    last = histories[histories.size - 1]
    if last.wiped is not none {
      expect histories.size == script.fills[at].size
      continue
    }

    expect result.gear.card(CardId(at)).contents == last.fill
    var short = 0
    for clip in last.fill.clips {
      covered = Set.of(drives_with(clip, script, result).map(info => info.vehicle))
      if covered.size >= script.kit.copies { continue }
      short += 1
      expect_no_drive_could_take(clip, script, result)
    }

    expect short > 0
  }
}

fn is_gone(id: DriveId, script: Shoot) -> Bool {
  script.fails_at.has(id) or script.unplugged[Int(id)].any(absence => absence.until is none)
}

fn expect_no_drive_could_take(clip: Clip, script: Shoot, result: Run) {
  covered = drives_with(clip, script, result).map(info => info.vehicle)
  for info in script.kit.drives {
    if covered.has(info.vehicle) or is_gone(info.id, script) { continue }

    // A replacement holds its room even if it lost its source before its first block.
    files = result.gear.drive(info.id).files
    unwritten = final_board(script, result).drive(info.id).jobs.values().filter(job => {
      has_no_source(job.clip, script, result) and not files.has(job.clip.id)
    })

    taken = megabytes_on(info.id, result) + unwritten.sum(job => job.clip.megabytes)
    expect info.megabytes - taken < clip.megabytes
  }
}

fn final_board(script: Shoot, result: Run) -> Board {
  var view = Board(script.kit)
  for (_, note) in result.timeline {
    if note is :announced(entry) { view.apply(entry) }
  }

  view
}

fn is_on_its_card(clip: Clip, result: Run) -> Bool {
  result.gear.card(clip.id.card).contents is some(fill) and fill.clips.has(clip)
}

fn has_no_source(clip: Clip, script: Shoot, result: Run) -> Bool {
  not is_on_its_card(clip, result)
    and drives_with(clip, script, result).all(info => is_gone(info.id, script))
}

fn is_short(clip: Clip, script: Shoot, result: Run) -> Bool {
  Set.of(drives_with(clip, script, result).map(info => info.vehicle)).size < script.kit.copies
}

fn is_lost(clip: Clip, script: Shoot, result: Run) -> Bool {
  not is_on_its_card(clip, result) and drives_with(clip, script, result).is_empty()
}

// A clip only ends short if there's nothing to read, or nowhere to write.
fn expect_no_needless_shortfall(script: Shoot, result: Run) {
  short = clips_shot(result).filter(clip => is_short(clip, script, result))
  expect result.has_every_copy(script.kit) == short.is_empty()
  for clip in short {
    if not has_no_source(clip, script, result) { expect_no_drive_could_take(clip, script, result) }
  }
}

fn megabytes_on(id: DriveId, result: Run) -> Int {
  result.gear.drive(id).files.values().sum(file => file.clip.megabytes)
}

fn expect_tidy_drives(script: Shoot, result: Run) {
  for info in script.kit.drives {
    expect megabytes_on(info.id, result) <= info.megabytes
    if not result.gear.is_plugged(info.id) { continue }
    for _, file in result.gear.drive(info.id).files {
      is_stranded = file.blocks.size < file.clip.block_count()
        and is_short(file.clip, script, result)
        and has_no_source(file.clip, script, result)
      expect file.is_verified or is_stranded
    }
  }
}

fn clock(time: Duration) -> Text {
  seconds = time.seconds()
  "{seconds / 3600}:{(seconds % 3600 / 60).zero_pad(2)}:{(seconds % 60).zero_pad(2)}"
}

// Works out a failed drive's line slowly, by looking at all of its clips after each note.
fn failure_line(info: DriveInfo, script: Shoot, result: Run) -> Text {
  failed_at = Duration.from_seconds(script.fails_at[info.id])
  held = clips_shot(result).filter(clip => drives_that_had(clip, script, result).has(info))
  var verified = List<Receipt>(), safe_from: Duration? = none
  for (time, note) in result.timeline {
    if note is :announced(:verified(receipt)) { verified.push(receipt) }
    if time < failed_at or note is not :announced(:verified(_)) | :drive_failed(_) { continue }
    is_safe = held.all(clip => has_its_copies(clip, verified, time, script))
    safe_from = if is_safe { safe_from else time } else { none }
  }

  lost = held.count(clip => is_lost(clip, script, result))
  short = held.count(clip => is_short(clip, script, result) and not is_lost(clip, script, result))
  ending =
    safe_from.map(time => "all safe from {clock(time)}") else "{short} short of copies, {lost} lost"
  "{info.name} failed at {clock(failed_at)} with {held.size.with_noun("clip")}: {ending}\n"
}

fn expect_silence_after_failures(script: Shoot, result: Run) {
  lines = report.timeline(script.kit, result).lines()
  for id, at in script.fails_at {
    name = script.kit.drive(id).name
    last = lines.last_where(line => line.contains("  {name} ")) else panic("it fails")
    expect last.trim() == "{clock(Duration.from_seconds(at))}  {name} has failed"
  }
}

fn number_of(clip: Clip) -> Text { clip.id.position.zero_pad(3) }

fn expect_true_report(script: Shoot, result: Run) {
  text = report.summary(script, result)
  lines = text.lines().filter(line => line.contains("/fill-"))
  clips = clips_shot(result)
  expect lines.size == clips.size
  expect Set.of(lines.map(line => Text(line.cut(' ').0))).size == clips.size
  for at, clip in clips {
    expect lines[at].starts_with(
      "card{Int(clip.id.card)}/fill-{clip.id.fill}/{number_of(clip)}/{clip.name} "
    )
    for info in script.kit.drives {
      place = "{info.name} ({script.kit.vehicles[Int(info.vehicle)]})"
      expect lines[at].contains(place) == drives_with(clip, script, result).has(info)
    }

    is_wiped_and_lost = is_lost(clip, script, result)
    is_short_of_copies = is_short(clip, script, result) and not is_wiped_and_lost
    expect lines[at].ends_with("  LOST") == is_wiped_and_lost
    expect lines[at].contains("; needs ") == is_short_of_copies
    expect lines[at].ends_with("but no copy is plugged in")
      == (is_short_of_copies and has_no_source(clip, script, result))
  }

  failed = script.kit.drives.filter(info => script.fails_at.has(info.id))
  failures = failed.map(info => failure_line(info, script, result)).join("")
  expect text.contains("\n\nFailed drives\n{failures}\nMessages") == not failed.is_empty()

  still_full = script.kit.cards.count(info => result.gear.card(info.id).contents is not none)
  expect text.count("DO NOT WIPE") == still_full and result.is_all_clear() == (still_full == 0)
  expect text.count("cleared and wiped")
    == result.fills.sum(histories => histories.size) - still_full
}

fn words_of(line: Str) -> List<Text> { line.words().map(word => Text(word)) }

// Apart from the columns' widths, all that changes is the path of a clip with a name of its own.
fn expect_only_shorter_paths_if_flat(script: Shoot, result: Run) {
  var expected = report.summary(script, result)
  for history in result.fills.flat_map(histories => histories) {
    for clip in history.fill.clips {
      if history.fill.clips.count(other => other.name == clip.name) > 1 { continue }
      folder = "card{Int(clip.id.card)}/fill-{clip.id.fill}/"
      expected = expected.replace("{folder}{number_of(clip)}/", folder)
    }
  }

  flat = report.summary(script, result, is_flat: true)
  expect flat.lines().map(words_of) == expected.lines().map(words_of)
}

fn run_and_check(script: Shoot, seed: Int) -> Run {
  result = simulation.run(script, seed)
  expect_no_early_wipe(script, result)
  expect_no_needless_wait(script, result)
  expect_no_needless_shortfall(script, result)
  expect_tidy_drives(script, result)
  expect_silence_after_failures(script, result)
  expect_true_report(script, result)
  expect_only_shorter_paths_if_flat(script, result)
  result
}

test "the rules hold on any shoot" (seed: Int) { _ = run_and_check(random_shoot(seed), seed) }

// The largest clip takes too long for this, so test/large.sh has it.
test "the rules hold with numbers at their limits" (seed: Int) {
  var script = random_shoot(seed), rng = random.stream(seed, 2)
  year = 365 * 24 * 3600
  script.kit.copies = pick(edit rng, [1, 2, Int.max_value(), Int.max_value()])
  for edit info in script.kit.drives {
    info.megabytes = pick(edit rng, [0, 700, 700, 1_000_000_000_000])
    info.speed = pick(edit rng, [1, 1_000_000])
  }

  for edit info in script.kit.cards { info.speed = pick(edit rng, [1, 1_000_000]) }
  for edit fills in script.fills { fills[0].shoot_seconds = pick(edit rng, [0, 0, year]) }
  for edit absences in script.unplugged {
    if rng.chance(0.2) { absences.push(Absence { at: 0, until: year }) }
  }

  _ = run_and_check(script, seed)
}

test "every card is cleared if there's just enough room, and the drives come back" (seed: Int) {
  var script = random_shoot(seed)
  if script.kit.drives.size < script.kit.copies { return }

  total = script.fills.sum(fills => fills.sum(fill => fill.clips.sum(clip => clip.megabytes)))
  for edit info in script.kit.drives { info.megabytes = total }
  for edit absences in script.unplugged { absences.retain(absence => absence.until is not none) }
  expect run_and_check(script, seed).is_all_clear()
}

// The first three drives travel separately. The rest may be of any size, and may never come back.
test "every card is cleared with the room that README.md calls enough" (seed: Int) {
  var script = random_shoot(seed), rng = random.stream(seed, 2)
  if script.kit.drives.size < script.kit.copies { return }

  for at in 0..script.kit.copies {
    script.kit.drives[at].megabytes = script.kit.expected_megabytes
    script.unplugged[at].retain(absence => absence.until is not none)
  }

  // Drives of very different speeds keep dropping out, so copies change hands again and again.
  for edit info in script.kit.drives { info.speed = pick(edit rng, [2, 20, 100, 900]) }
  for edit absences in script.unplugged {
    for _ in 0..rng.below(30) {
      at = rng.below(300)
      absences.push(Absence { at, until: at + pick(edit rng, [1, 2, 10]) })
    }
  }

  expect run_and_check(script, seed).is_all_clear()
}

// Drives fail in the thick of it, as a clearance is on its way, together, and long afterward.
fn with_failures(take script: Shoot, seed: Int) -> Shoot {
  var rng = random.stream(seed, 3)
  wipes =
    simulation.run(script, seed).fills.flat_map(histories => histories.filter_map(it => it.wiped))
  var times = wipes.map(time => time.seconds())
  times.push(rng.below(100))
  for info in script.kit.drives {
    if not rng.chance(0.35) { continue }
    script.fails_at[info.id] =
      pick(edit rng, times) + pick(edit rng, [0, 0, 1, rng.below(30), 2000])
  }

  script
}

// Two drives more make it likely that a lost copy has somewhere to go.
fn with_spares(take script: Shoot, seed: Int) -> Shoot {
  var rng = random.stream(seed, 4)
  for _ in 0..2 {
    at = script.kit.drives.size
    script.kit.drives.push(DriveInfo {
      id: DriveId(at),
      name: "drive{at}",
      station: StationId(rng.below(script.kit.stations.size)),
      vehicle: VehicleId(if at < 3 { at } else { rng.below(3) }),
      megabytes: pick(edit rng, [700, 100_000, 100_000]),
      speed: pick(edit rng, [5, 100, 400]),
    })

    script.unplugged.push(List.filled_by(rng.below(3), _ => random_absence(edit rng)))
  }

  script
}

fn failing_shoot(seed: Int) -> Shoot { with_failures(with_spares(random_shoot(seed), seed), seed) }

test "the rules hold when drives fail" (seed: Int) { _ = run_and_check(failing_shoot(seed), seed) }

test "with enough room on drives that never fail, only a clip with no source ends short" (
  seed: Int,
) {
  var script = failing_shoot(seed)
  if script.kit.drives.size < script.kit.copies { return }

  for at in 0..script.kit.copies {
    script.kit.drives[at].megabytes = script.kit.expected_megabytes
    script.unplugged[at].retain(absence => absence.until is not none)
    script.fails_at.swap_remove(DriveId(at))
  }

  result = run_and_check(script, seed)
  expect result.is_all_clear()
  for clip in clips_shot(result) {
    expect not is_short(clip, script, result) or has_no_source(clip, script, result)
  }
}

// The shoot as an onlooker sees it, who also knows when each job began its present stage.
type Scene { view: Board, since: Map<(DriveId, ClipId), Duration> = Map(), wiped: List<Clip> = [] }

fn Scene.apply(edit self, entry: Entry, time: Duration) {
  if entry is :card_removed(id) and @view.cards[Int(id)] is some(waiting) {
    @wiped.extend(waiting.fill.clips)
  }

  @view.apply(entry)
  if entry is :job_changed(job) | :source_changed(job) { @since[job.id()] = time }
}

// The job can't be done sooner, since this takes it to have had its devices to itself, and to
// change now to any source that might halve its time.
fn Scene.least_time_left(self, job: Job, now: Duration) -> Duration {
  speed = @view.kit.drive(job.drive).speed
  reading_back = time_to_move(job.clip.megabytes, speed)
  spent = now - @since[(job.drive, job.clip.id)]
  :copying(source) = job.stage else return reading_back - spent

  pace = min(speed, @speed_of(source))
  copying = time_to_move(job.clip.megabytes_after(job.blocks_done), pace) - spent
  var best_pace = pace
  for other in @sources(job.clip) {
    if @least_block_time(job, other) * 2 < @most_block_time(job, source) {
      best_pace = max(best_pace, min(speed, @speed_of(other)))
    }
  }

  copying * pace / best_pace + reading_back
}

// Another drive can't need longer, since this has it read the first source, which is the card if
// that's there, and share evenly throughout.
fn Scene.most_time_needed(self, fast: DriveInfo, clip: Clip) -> Duration {
  left = clip.megabytes_after(@view.drive(fast.id).jobs.get(clip.id)?.blocks_done else 0)
  max(@shared_time(@sources(clip)[0], left), @shared_time(:drive(fast.id), left))
    + @shared_time(:drive(fast.id), clip.megabytes)
}

fn Scene.shared_time(self, device: Device, megabytes: Int) -> Duration {
  sharers = @view.running_jobs().count(job => is_on(device, job))
  time_to_move(megabytes * (sharers + 1), @speed_of(device))
}

fn is_on(device: Device, job: Job) -> Bool {
  device == :drive(job.drive) or job.stage == :copying(device)
}

fn Scene.has_speed_to_spare(self, info: DriveInfo) -> Bool {
  jobs = @view.running_jobs().filter(job => job.drive == info.id)
  speeds = jobs.filter_map(job => if job.stage is :copying(from) { @speed_of(from) } else { none })
  @view.drive(info.id).is_plugged
    and not jobs.any(job => job.stage is :verifying)
    and speeds.sum(speed => Int(speed)) * 2 <= info.speed
}

fn Scene.speed_of(self, device: Device) -> Speed {
  match device {
    :card(id) => @view.kit.card(id).speed
    :drive(id) => @view.kit.drive(id).speed
  }
}

fn Scene.expect_no_drive_could_halve_a_wait(self, now: Duration) {
  running = @view.running_jobs()
  is_copying_a_card = running.any(job => not @wiped.has(job.clip))
  for slow in running {
    if @wiped.has(slow.clip) and (is_copying_a_card or @sources(slow.clip).is_empty()) { continue }

    others = running.filter(job => job.clip == slow.clip and job.drive != slow.drive)
    holders = others.map(job => job.drive) + @view.ledger.receipts(slow.clip.id).map(it => it.drive)
    covered = Set.of(holders.map(id => @view.kit.drive(id).vehicle))
    if covered.size >= @view.kit.copies or covered.has(@view.kit.drive(slow.drive).vehicle) {
      continue  // The card isn't waiting on this copy.
    }

    for info in @view.kit.drives {
      if info.id == slow.drive or covered.has(info.vehicle) { continue }
      if @has_speed_to_spare(info) and @has_room_to_spare(info, slow.clip) {
        expect @most_time_needed(info, slow.clip) * 2 >= @least_time_left(slow, now)
      }
    }
  }
}

// The room that's left on a drive can't matter while it, or enough others, could take everything.
fn Scene.has_room_to_spare(self, fast: DriveInfo, clip: Clip) -> Bool {
  large = @view.kit.drives.filter(info => {
    info.megabytes >= @view.kit.expected_megabytes and @view.drive(info.id).is_plugged
  })

  state = @view.drive(fast.id)
  (clip.megabytes <= state.free_megabytes or state.jobs.has(clip.id))
    and (large.has(fast) or Set.of(large.map(info => info.vehicle)).size >= @view.kit.copies)
}

fn Scene.sources(self, clip: Clip) -> List<Device> {
  holders = @view.ledger.receipts(clip.id).map(receipt => Device.drive(receipt.drive))
  ([Device.card(clip.id.card)] + holders).filter(device => @view.can_read(device, clip.id))
}

// A block can't be quicker than this, which has both of its ends to itself.
fn Scene.least_block_time(self, job: Job, source: Device) -> Duration {
  time_to_move(64, min(@speed_of(source), @speed_of(:drive(job.drive))))
}

// Nor can it be slower than this, which waits for a block of every other job at each end.
fn Scene.most_block_time(self, job: Job, source: Device) -> Duration {
  jobs = @view.kit.drives.flat_map(info => @view.drive(info.id).jobs.values())
  others = jobs.filter(other => other.id() != job.id() and other.stage != :paused)
  var most = 0s
  for device in [source, Device.drive(job.drive)] {
    sharers = others.count(other => is_on(device, other))
    most = max(most, time_to_move(64 * (sharers + 1), @speed_of(device)))
  }

  most
}

// A copy may finish its block first, or take a second to find that the block was cut off.
fn Scene.expect_no_source_could_halve_a_wait(self, unchanged_for: Duration) {
  for job in @view.running_jobs() {
    :copying(source) = job.stage else continue
    if unchanged_for <= @most_block_time(job, source) + 1s { continue }
    for other in @sources(job.clip) {
      expect @most_block_time(job, other) >= @least_block_time(job, source) / 2
    }
  }
}

fn Scene.expect_no_replacement_waits_for_idle_drives(self) {
  running = @view.running_jobs()
  idle = @view.kit.drives.filter(info => {
    @view.drive(info.id).is_plugged and not running.any(job => is_on(:drive(info.id), job))
  })

  for clip in @wiped {
    holders = @view.ledger.receipts(clip.id).map(receipt => receipt.drive)
    makers = running.filter(job => job.clip == clip).map(job => job.drive)
    covered = Set.of((holders + makers).map(id => @view.kit.drive(id).vehicle))
    if covered.size >= @view.kit.copies or not idle.any(info => holders.has(info.id)) { continue }
    for info in idle {
      state = @view.drive(info.id)
      has_room = state.free_megabytes >= clip.megabytes or state.jobs.has(clip.id)
      expect covered.has(info.vehicle) or not has_room
    }
  }
}

fn Scene.is_idle(self, device: Device) -> Bool {
  (device is not :drive(id) or @view.drive(id).is_plugged)
    and not @view.running_jobs().any(job => is_on(device, job))
}

// Returns the vehicles that have a clip, or are getting it.
fn Scene.vehicles_getting(self, clip: Clip) -> Set<VehicleId> {
  makers = @view.running_jobs().filter(job => job.clip == clip).map(job => job.drive)
  holders = @view.ledger.receipts(clip.id).map(receipt => receipt.drive)
  Set.of((makers + holders).map(id => @view.kit.drive(id).vehicle))
}

// Looks ahead to when a job that nobody began would no longer have been of use. It stops early if
// the job's devices get other work, or at anything that no station could have foreseen.
fn Scene.end_of_chance(self, job: Job, future: [(Duration, Note)]) -> Duration? {
  var vehicles = @vehicles_getting(job.clip)
  own = @view.kit.drive(job.drive).vehicle
  (time, _) = try future.first_where(((_, note)) => match note {
    :announced(:verified(receipt)) => {
      if receipt.clip == job.clip { vehicles.add(receipt.vehicle) }
      vehicles.has(own) or vehicles.size >= @view.kit.copies
    }
    :announced(:job_changed(other) | :source_changed(other)) =>
      is_on(:drive(job.drive), other) or (job.stage is :copying(source) and is_on(source, other))
    :announced(:card_inserted(_) | :drive_unplugged(_) | :drive_plugged(_)) => true
    :drive_failed(_) | :damage_found(_, _) => true
    else => false
  })

  time
}

// Returns the ways in which a drive could make a copy now, and how long each would take.
fn Scene.chances(self, idle: DriveInfo, clip: Clip) -> List<(Job, Duration)> {
  left = clip.megabytes_after(@view.drive(idle.id).jobs.get(clip.id)?.blocks_done else 0)
  reading_back = time_to_move(clip.megabytes, idle.speed)
  if left == 0 {
    return [(Job { drive: idle.id, clip, stage: :verifying }, reading_back)]
  }

  @sources(clip).filter(source => @is_idle(source)).map(source => {
    copying = time_to_move(left, min(@speed_of(source), idle.speed))
    (Job { drive: idle.id, clip, stage: :copying(source) }, copying + reading_back)
  })
}

// This goes by what really happened next, and by no estimate. It's for the copies that nobody is
// making. On a card of many clips, a clip only counts once it lacks just one, since the card may
// be waiting for some other drive to work through them all.
fn Scene.expect_no_idle_drive_could_halve_a_wait(self, now: Duration, future: [(Duration, Note)]) {
  for idle in @view.kit.drives.filter(info => @is_idle(:drive(info.id))) {
    // A copy's blocks wait for those that are ahead of them.
    slack = time_to_move(64, @view.kit.drives.map(info => info.speed).min() else idle.speed) + 1s
    for slot in @view.cards {
      clips = slot?.fill.clips else continue
      for clip in clips {
        vehicles = @vehicles_getting(clip)
        missing = @view.kit.copies - vehicles.size
        if missing < 1 or (missing > 1 and clips.size > 10) { continue }
        if vehicles.has(idle.vehicle) or not @has_room_to_spare(idle, clip) { continue }
        for (job, needed) in @chances(idle, clip) {
          expect @end_of_chance(job, future) is some(end) and end - now <= needed * 2 + slack
        }
      }
    }
  }
}

fn expect_no_wait_could_be_halved(take script: Shoot, seed: Int) {
  // Every station has heard the news, and answered it, once nothing has happened for this long.
  settled = 50ms
  script.faults = Faults { damaged_percent: script.faults.damaged_percent, max_delay_ms: 1 }

  var scene = Scene { view: Board(script.kit) }, last = 0s
  timeline = run_and_check(script, seed).timeline
  for at, (time, note) in timeline {
    if time > last + settled {
      scene.expect_no_idle_drive_could_halve_a_wait(last + settled, timeline[at..])
      scene.expect_no_drive_could_halve_a_wait(last + settled)
      scene.expect_no_replacement_waits_for_idle_drives()
      scene.expect_no_source_could_halve_a_wait(unchanged_for: time - last - settled)
    }

    last = time
    if note is :announced(entry) { scene.apply(entry, time) }
  }
}

test "a card never waits on a copy that a drive with speed to spare could halve" (seed: Int) {
  var script = random_shoot(seed)
  for edit info in script.kit.drives {
    info.megabytes = 100_000
    if info.speed == 20 { info.speed = 5 }
  }

  expect_no_wait_could_be_halved(script, seed)
}

// Room is tight in these, so the plan prefers the slow drives, and the fast ones have to overtake.
fn shoot_with_small_fast_drives(seed: Int) -> Shoot {
  var script = random_shoot(seed), rng = random.stream(seed, 2)
  script.kit.copies = 2
  for edit info in script.kit.drives {
    is_small = info.vehicle == VehicleId(2)
    info.megabytes = if is_small { script.kit.expected_megabytes / 4 } else { 100_000 }
    info.speed = if is_small { 400 } else { pick(edit rng, [5, 20]) }
  }

  script
}

test "nor does it wait if that drive is a small one" (seed: Int) {
  expect_no_wait_could_be_halved(shoot_with_small_fast_drives(seed), seed)
}

test "a small drive that starts a copy and overtakes at once isn't overfilled" {
  expect_no_wait_could_be_halved(shoot_with_small_fast_drives(50_000), 50_000)
}

// The clips are long, and the speeds far apart, so it matters which way each one is copied.
fn shoot_with_knocks(seed: Int) -> Shoot {
  var script = random_shoot(seed), rng = random.stream(seed, 2)
  for edit fills in script.fills {
    fills.truncate(1)
    for edit clip in fills[0].clips { clip.megabytes = 1 + rng.below(4000) }
  }

  script.kit = samples.expecting(script.kit, script.fills.flat_map(of_card => of_card))
  for edit info in script.kit.cards { info.speed = pick(edit rng, [30, 90, 900]) }
  for edit info in script.kit.drives {
    info.megabytes = 100_000
    info.speed = pick(edit rng, [10, 100, 900, 900])
  }

  for edit absences in script.unplugged {
    absences = List.filled_by(rng.below(8), _ => {
      at = rng.below(200)
      Absence { at, until: at + pick(edit rng, [2, 2, 30]) }
    })
  }

  script
}

test "no wait could be halved after knocks, by another drive or another source" (seed: Int) {
  expect_no_wait_could_be_halved(shoot_with_knocks(seed), seed)
}

// Only `copies` of the drives could hold the whole shoot, so the plan goes by room before speed.
fn shoot_with_just_enough_room(seed: Int) -> Shoot {
  var script = shoot_with_knocks(seed), rng = random.stream(seed, 5)
  for at, edit info in script.kit.drives {
    if at >= script.kit.copies {
      info.megabytes = rng.below(script.kit.expected_megabytes / 2 + 1)
    }
  }

  script
}

test "no wait could be halved when there's just enough room" (seed: Int) {
  expect_no_wait_could_be_halved(shoot_with_just_enough_room(seed), seed)
}

// The first card has more clips than a plan looks at.
fn shoot_with_many_clips(seed: Int) -> Shoot {
  var script = random_shoot(seed), rng = random.stream(seed, 2)
  for edit fills in script.fills { fills.truncate(1) }
  script.fills[0][0] = samples.listed(List.filled_by(20 + rng.below(30), _ => 1 + rng.below(300)))
  script.kit = samples.expecting(script.kit, script.fills.flat_map(of_card => of_card))
  for edit info in script.kit.drives { info.megabytes = 100_000 }
  script
}

test "no wait could be halved on a card of many clips" (seed: Int) {
  expect_no_wait_could_be_halved(shoot_with_many_clips(seed), seed)
}

test "the rules hold as drives work ahead on late news, and enough room is still enough" (
  seed: Int,
) {
  var script = with_failures(shoot_with_many_clips(seed), seed), rng = random.stream(seed, 5)
  script.faults.max_delay_ms = 8000
  for at, edit info in script.kit.drives {
    info.megabytes = script.kit.expected_megabytes
      / if at < script.kit.copies { 1 } else { 1 + rng.below(9) }
  }

  has_enough = script.kit.drives.size >= script.kit.copies
    and not script.kit.drives[..script.kit.copies].any(info => is_gone(info.id, script))
  expect run_and_check(script, seed).is_all_clear() or not has_enough
}

test "the rules hold on a card with far to go" (seed: Int) {
  set_time_limit(120s)
  var script = random_shoot(seed), rng = random.stream(seed, 2)
  script.fills[0][0] = samples.listed(List.filled_by(560, _ => 1 + rng.below(8)))
  script.kit = samples.expecting(script.kit, script.fills.flat_map(of_card => of_card))
  script.faults.max_delay_ms = pick(edit rng, [1, 300])
  _ = run_and_check(script, seed)
}

// On late news, copies can all change to the same source, or to one that has gone.
test "every card is cleared after knocks, however late the news is" (seed: Int) {
  script = shoot_with_knocks(seed)
  expect run_and_check(script, seed).is_all_clear() or script.kit.drives.size < script.kit.copies
}

test "a copy that's a block away from a faster source isn't a wait to be halved" {
  expect_no_wait_could_be_halved(shoot_with_knocks(36869), 36869)
}

test "after failures, no wait could be halved, and no replacement waits for idle drives" (
  seed: Int,
) {
  var script = if each(false, true) { shoot_with_knocks(seed) } else { random_shoot(seed) }
  script.faults = Faults { damaged_percent: script.faults.damaged_percent, max_delay_ms: 1 }
  expect_no_wait_could_be_halved(with_failures(with_spares(script, seed), seed), seed)
}

// Returns the speed that waiting cards' copies could use on a drive, as its source or its target.
fn Scene.speed_used_by_cards(self, id: DriveId) -> Int {
  jobs = @view.running_jobs().filter(job => is_on(:drive(id), job) and not @wiped.has(job.clip))
  jobs.sum(job => {
    speed = @speed_of(:drive(job.drive))
    if job.stage is :copying(source) { min(speed, @speed_of(source)) } else { speed }
  })
}

// One station knows of every copy as soon as it starts.
fn at_one_station(take script: Shoot) -> Shoot {
  for edit info in script.kit.drives { info.station = StationId(0) }
  for edit info in script.kit.cards { info.station = StationId(0) }
  script
}

test "a replacement only starts with speed that waiting cards leave unused" (seed: Int) {
  script = with_failures(at_one_station(with_spares(random_shoot(seed), seed)), seed)
  var scene = Scene { view: Board(script.kit) }
  for (time, note) in run_and_check(script, seed).timeline {
    :announced(entry) = note else continue
    if entry is :job_changed(job) and scene.wiped.has(job.clip) and job.stage != :paused {
      is_start = not scene.view.running_jobs().any(other => other.id() == job.id())
      for info in script.kit.drives.filter(info => is_start and is_on(:drive(info.id), job)) {
        expect 2 * scene.speed_used_by_cards(info.id) <= info.speed
      }
    }

    scene.apply(entry, time)
  }
}

// This covers first starts, resumed copies, overtaking and changes of source alike.
test "no copy starts from a drive that's busy with other cards, if its own card would do" (
  seed: Int,
) {
  script = at_one_station(match each(0..3) {
    0 => failing_shoot(seed)
    1 => shoot_with_knocks(seed)
    else => shoot_with_just_enough_room(seed)
  })

  var scene = Scene { view: Board(script.kit) }
  for (time, note) in run_and_check(script, seed).timeline {
    :announced(entry) = note else continue
    if entry is :job_changed(job) | :source_changed(job) and job.stage is :copying(:drive(id)) {
      card = Device.card(job.clip.id.card)
      others = scene.view.running_jobs().filter(other => other.id() != job.id())
      would_card_do = scene.view.can_read(card, job.clip.id)
        and scene.speed_of(card) >= scene.speed_of(:drive(job.drive))
        and not others.any(other => is_on(card, other))
      is_busy =
        others.any(other => is_on(:drive(id), other) and other.clip.id.card != job.clip.id.card)
      expect not (is_busy and would_card_do)
    }

    scene.apply(entry, time)
  }
}

fn author(entry: Entry, equipment: Kit) -> StationId {
  match entry {
    :card_inserted(fill) => equipment.card(fill.card).station
    :card_removed(id) => equipment.card(id).station
    :drive_unplugged(id) | :drive_plugged(id) | :job_dropped(id, _) => equipment.drive(id).station
    :drive_failed(id) => equipment.drive(id).station
    :job_changed(job) | :offer_changed(job) | :source_changed(job) =>
      equipment.drive(job.drive).station
    :verified(receipt) => equipment.drive(receipt.drive).station
  }
}

fn plan_after(entries: [Entry], equipment: Kit) -> List<Job> {
  var view = Board(equipment)
  for entry in entries { view.apply(entry) }
  planner.plan(view, planner.Insight {}).starts
}

// If they disagreed, each station could leave a copy to another forever.
test "stations with the same news make the same plan, whoever they heard from first" (seed: Int) {
  script = if each(false, true) { failing_shoot(seed) } else { random_shoot(seed) }
  timeline = simulation.run(script, seed).timeline
  entries = timeline.filter_map(((_, note)) => if note is :announced(entry) { entry } else { none })
  for count in 0..entries.size by 7 {
    heard = entries[..count]
    reordered = heard.sorted_by(entry => -Int(author(entry, script.kit)))
    expect plan_after(heard, script.kit) == plan_after(reordered, script.kit)
  }
}

// Keeps the tests above honest, since they would pass on shoots in which nothing happened.
test "the random shoots reach every kind of trouble" {
  var seen = Set<Text>()
  for seed in 0..100 {
    result = run_and_check(random_shoot(seed), seed)
    seen.add(if result.is_all_clear() { "all clear" } else { "withheld" })
    for (_, note) in result.timeline {
      match note {
        :damage_found(_, _) => seen.add("damage")
        :old_clearance_refused(_, _) => seen.add("old clearance")
        :announced(:source_changed(_)) => seen.add("change of source")
        :announced(:job_changed(job)) if job.is_overtaking => seen.add("overtaking")
        :announced(:job_changed(job)) if job.stage is :copying(:drive(_)) and job.blocks_done > 0 =>
          seen.add("resumed relay")
        else => continue
      }
    }
  }

  expect seen.keys().sorted() == [
    "all clear", "change of source", "damage", "old clearance", "overtaking", "resumed relay",
    "withheld",
  ]
}

test "the failing shoots reach every kind of ending" {
  var seen = Set<Text>()
  kinds: List<Text> = [
    "has lost a copy",
    "LOST",
    "no copy is plugged in",
    "has failed and",
    "clips: all safe from",
  ]

  for seed in 0..100 {
    script = failing_shoot(seed)
    result = simulation.run(script, seed)
    text = report.timeline(script.kit, result) + report.summary(script, result)
    seen.extend(kinds.filter(kind => text.contains(kind)))
  }

  expect seen == Set.of(kinds)
}

// Two vehicles have a drive that could hold everything. In half of these, the other drives are
// small.
fn ordinary_shoot(seed: Int) -> Shoot {
  var script = random_shoot(seed), rng = random.stream(seed, 2)
  script.kit.copies = 2
  script.faults = Faults {}
  for edit info in script.kit.cards { info.speed = pick(edit rng, [90, 160, 250, 900]) }
  for edit fills in script.fills {
    for edit fill in fills {
      fill = samples.listed(List.filled_by(1 + rng.below(20), _ => 50 + rng.below(1000)))
    }
  }

  script.kit = samples.expecting(script.kit, script.fills.flat_map(of_card => of_card))
  total = script.kit.expected_megabytes
  for at, edit info in script.kit.drives {
    info.speed = pick(edit rng, [30, 100, 400, 400, 900])
    info.megabytes = if at < 2 or seed % 2 == 0 { 2 * total } else { total / 4 }
    script.unplugged[at].retain(absence => absence.until is not none)
  }

  script
}

// A rule that helps a few cards can easily cost all the others more. Lower the total as it
// improves.
test "on ordinary shoots, cards come back no later on average than they once did" {
  set_time_limit(120s)
  var total = 0s
  for seed in 0..400 {
    script = ordinary_shoot(seed)
    if script.kit.drives.size < 2 { continue }
    for history in simulation.run(script, seed).fills.flat_map(histories => histories) {
      total += (history.wiped else panic("there's enough room")) - history.handed_in
    }
  }

  expect total.seconds() <= 171_267
}
