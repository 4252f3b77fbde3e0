import random
import ./board { Job }
import ./footage { ClipSize }
import ./kit { Capacity, CardInfo, Kit, Speed, time_to_move }
import ./samples { listed }
import ./shoot { Absence, Faults, ListedFill }

// The first card has these fills. It reads at 100 MB/s, and the two drives are four times as fast.
fn two_drives(take fills: List<ListedFill>) -> Shoot {
  Shoot {
    kit: samples.expecting(samples.equipment([(0, 400), (1, 400)]), fills),
    fills: [fills, []],
    unplugged: [[], []],
    faults: Faults {},
  }
}

fn wipe_seconds(result: Run, card: Int = 0) -> List<Int?> {
  result.fills[card].map(history => history.wiped.map(time => time.seconds()))
}

fn copies_begun(result: Run) -> List<Job> {
  result.timeline.filter_map(((_, note)) => {
    if note is :announced(:job_changed(job)) and job.stage is :copying(_) { job } else { none }
  })
}

test "a clip is copied, verified, relayed and verified again" {
  result = run(two_drives([listed([6400])]), seed: 1)
  expect wipe_seconds(result) == [64 + 16 + 16 + 16]
  expect copies_begun(result).map(job => job.stage)
    == [:copying(:card(CardId(0))), :copying(:drive(DriveId(0)))]
}

test "an unplugged drive carries on from where it stopped" {
  var script = two_drives([listed([6400])])
  script.unplugged[1] = [Absence { at: 88, until: 200 }]  // It's nearly halfway through the relay.
  result = run(script, seed: 1)
  expect copies_begun(result).map(job => job.blocks_done) == [0, 0, 49]
  expect wipe_seconds(result) == [200 + 8 + 16]
}

test "a relay whose source is unplugged carries on from the card" {
  var script = two_drives([listed([6400])])
  script.unplugged[0] = [Absence { at: 88 }]
  result = run(script, seed: 1)
  expect copies_begun(result).last() is some(job)
    and job.stage == :copying(:card(CardId(0)))
    and job.blocks_done == 49
  expect wipe_seconds(result) == [88 + 32 + 16]
}

test "a card is never cleared if a vehicle's only drive is gone for good" {
  var script = two_drives([listed([6400]), listed([100])])
  script.unplugged[1] = [Absence { at: 100 }]  // It has all the blocks, and is reading them back.
  result = run(script, seed: 1)
  expect wipe_seconds(result) == [none]
  expect result.gear.card(CardId(0)).contents is not none
}

test "late clearances reach a refilled card, and are refused" {
  var script = two_drives([listed([100, 100]), listed([100, 100])])
  script.faults = Faults { repeated_percent: 99, max_delay_ms: 5000 }
  result = run(script, seed: 1)
  expect result.timeline.any(((_, note)) => note == :old_clearance_refused(CardId(0), 1))
  expect wipe_seconds(result).count(time => time is not none) == 2
  expect result.gear.drives.all(disk => disk.files.size == 4)
}

test "clips that fit nowhere don't stop a card's other clips from being copied" {
  script = two_drives([listed(List.filled(30, 200_000) + List.filled(30, 10))])
  result = run(script, seed: 1)
  expect wipe_seconds(result) == [none] and result.gear.drives.all(disk => disk.files.size == 30)
}

// Three drives of these speeds and sizes travel separately, and the first card has these fills.
fn three_vehicles(drives: [(Speed, Capacity)], take fills: List<ListedFill>) -> Shoot {
  var equipment = samples.equipment(List.filled_by(3, at => (at, drives[at].0)))
  for at, (_, megabytes) in drives { equipment.drives[at].megabytes = megabytes }
  equipment = samples.expecting(equipment, fills)
  Shoot { kit: equipment, fills: [fills, []], unplugged: [[], [], []], faults: Faults {} }
}

test "early fills don't use up two small fast drives, and leave later ones with one vehicle" {
  script = three_vehicles([(900, 5000), (900, 5000), (50, 50_000)], List.filled(10, listed([1000])))
  expect run(script, seed: 1).is_all_clear()
}

test "three clips fit twice each on three drives that hold two" {
  script = three_vehicles([(900, 2000), (400, 2000), (50, 2000)], [listed([1000, 1000, 1000])])
  expect run(script, seed: 1).is_all_clear()
}

test "clips of one size fill three drives exactly, whatever their speeds" (seed: Int) {
  var rng = random.new(seed)
  count = 1 + rng.below(10)
  first = rng.below(count + 1)
  second = count - rng.below(first + 1)
  clips_held: List<Int> = [first, second, 2 * count - first - second]
  drives = clips_held.map(held => (Speed(5 + 300 * rng.below(3)), Capacity(1000 * held)))
  expect run(three_vehicles(drives, List.filled(count, listed([1000]))), seed).is_all_clear()
}

test "with room to spare, a slow vehicle isn't used" {
  script =
    three_vehicles([(900, 50_000), (900, 50_000), (5, 90_000)], List.filled(10, listed([1000])))
  expect run(script, seed: 1).gear.drives.map(disk => disk.files.size) == [10, 10, 0]
}

test "a card is back soon after it could have been read once" {
  result = run(two_drives([listed(List.filled(20, 1000))]), seed: 1)
  expect wipe_seconds(result)[0] is some(seconds) and 200 <= seconds <= 220
}

test "a small card that's handed in later overtakes a large one" {
  var script = two_drives([listed([50_000])])
  script.fills[1] = [ListedFill { ..listed([1000]), shoot_seconds: 10 }]
  script.kit.expected_megabytes += 1000
  result = run(script, seed: 1)
  expect wipe_seconds(result, card: 1)[0] is some(seconds) and seconds <= 10 + 25
}

test "a two-second knock doesn't leave a card waiting on the slowest drive" {
  (red, blue, usb) = each((0, 1, 2), (0, 2, 1), (1, 2, 0))
  var drives = List.filled(3, (1, Speed(900)))
  drives[red] = (0, 900)
  drives[usb] = (each(1, 2), 30)
  var equipment = samples.equipment(drives, card_speed: 900, megabytes: 1_000_000)
  if each(true, false) {
    for edit info in equipment.drives { info.station = StationId(0) }
  }

  fills: List<ListedFill> = [listed(List.filled(4, 10_000))]
  var script = Shoot {
    kit: samples.expecting(equipment, fills),
    fills: [fills, []],
    unplugged: [[], [], []],
    faults: Faults {},
  }

  script.unplugged[blue] = [Absence { at: 40, until: 42 }]
  result = run(script, seed: 1)
  expect wipe_seconds(result)[0] is some(seconds) and seconds < 120
  expect [red, blue, usb].map(at => result.gear.drives[at].files.size) == [4, 4, 0]
}

// One copy of one clip is required. Drive 0 is slow and drive 1 is fast, unless they're swapped.
data Race {
  slow_speed: Speed,
  fast_speed: Speed,
  card_speed: Speed,
  megabytes: ClipSize,
  is_swapped: Bool,
  is_same_vehicle: Bool,
  is_same_station: Bool,
}

fn random_race(edit rng: random.Rng) -> Race {
  Race {
    slow_speed: 1 + rng.below(60),
    fast_speed: 60 + rng.below(900),
    card_speed: 30 + rng.below(900),
    megabytes: 1 + rng.below(if rng.chance(0.3) { 200 } else { 7000 }),
    is_swapped: rng.chance(0.5),
    is_same_vehicle: rng.chance(0.5),
    is_same_station: rng.chance(0.5),
  }
}

fn Race.fast(self) -> Int {
  if @is_swapped { 0 } else { 1 }
}

fn Race.time_alone(self, speed: Speed) -> Duration {
  time_to_move(@megabytes, min(speed, @card_speed)) + time_to_move(@megabytes, speed)
}

fn Race.run(self, take fast_is_out: List<Absence>) -> Run {
  var drives: List<(Int, Speed)> = [
    (0, @slow_speed),
    (if @is_same_vehicle { 0 } else { 1 }, @fast_speed),
  ]
  if @is_swapped { drives.reverse() }

  var script = two_drives([listed([@megabytes])])
  script.kit = Kit {
    ..samples.equipment(drives, @card_speed, megabytes: @megabytes),
    copies: 1,
    expected_megabytes: @megabytes,
    largest_clip_megabytes: @megabytes,
  }

  if @is_same_station { script.kit.drives[1].station = StationId(0) }
  script.unplugged[@fast()] = fast_is_out
  run(script, seed: 1)
}

test "a late drive takes a clip over just when that halves the wait" (seed: Int) {
  var rng = random.new(seed)
  race = random_race(edit rng)
  slow_time = race.time_alone(race.slow_speed)
  fast_time = race.time_alone(race.fast_speed)
  plugged_at = 1 + rng.below(slow_time.seconds() + 1)
  slow_left = slow_time - 1s * plugged_at

  result = race.run([Absence { at: 0, until: plugged_at }])
  wiped = result.fills[0][0].wiped else panic("both drives are in")
  fast_files = result.gear.drives[race.fast()].files.size
  slow_files = result.gear.drives[1 - race.fast()].files.size

  // A station can't tell how far a drive has got with its present block.
  news = 50ms
  slow_block = time_to_move(64, min(race.slow_speed, race.card_speed))
  if fast_time * 2 < slow_left - news {
    expect wiped <= 1s * plugged_at + fast_time + time_to_move(64, race.card_speed) + news
    expect fast_files == 1 and slow_files == 0
  } else if fast_time * 2 > slow_left + slow_block + news {
    expect wiped <= slow_time + news
    expect copies_begun(result).size == 1 and fast_files == 0 and slow_files == 1
  }
}

// Drive 0 has a verified copy by second 1,000. It's then out for a while, and drive 1 is plugged in
// and starts on the card. Some of the speeds are exactly twice others.
test "a copy changes source just when that halves the time, and loses nothing" (seed: Int) {
  var rng = random.new(seed)
  speeds = List.filled_by(3, _ => Speed(30 * (1 + rng.below(4)) * (1 + rng.below(6))))
  [card_speed, first_speed, second_speed] = speeds else panic("three were drawn")
  from_card = min(card_speed, second_speed)
  from_drive = min(first_speed, second_speed)
  megabytes = 6400 + rng.below(6400)
  out_for = 1 + rng.below(megabytes / from_card - 5)

  var script = two_drives([listed([megabytes])])
  script.kit.cards[0].speed = card_speed
  script.kit.drives[0].speed = first_speed
  script.kit.drives[1].speed = second_speed
  script.kit.drives[1].station = StationId(rng.below(2))
  script.unplugged = [
    [Absence { at: 999, until: 1000 + out_for }],
    [Absence { at: 0, until: 1000 }],
  ]

  wiped = run(script, seed: 1).fills[0][0].wiped else panic("both drives are in")
  left = megabytes - from_card * out_for
  pace = if from_drive > 2 * from_card { from_drive } else { from_card }
  soonest = 1s * (1000 + out_for) + time_to_move(left, pace) + time_to_move(megabytes, second_speed)

  // The block that's under way is finished from the card, and news takes a moment.
  slack = time_to_move(64, from_card) - time_to_move(64, pace)
  expect soonest - 1ms <= wiped <= soonest + slack + 50ms
}

// One copy is required. Drive 0 takes 320 s over a clip of 6,400 MB. Drive 1 takes 32 s, is in the
// same vehicle, and isn't plugged in until `plugged_at`.
fn slow_and_late(plugged_at: Int, take fills: List<List<ListedFill>>) -> Shoot {
  equipment = Kit { ..samples.equipment([(0, 40), (0, 400)], card_speed: 400), copies: 1 }
  Shoot {
    kit: samples.expecting(equipment, fills.flat_map(of_card => of_card)),
    fills,
    unplugged: [[], [Absence { at: 0, until: plugged_at }]],
    faults: Faults {},
  }
}

test "an overtaken copy carries on from where it was if the fast drive drops out" {
  var script = slow_and_late(100, [[listed([6400])], []])
  script.unplugged[1].push(Absence { at: 110 })
  result = run(script, seed: 1)
  expect copies_begun(result).map(job => (Int(job.drive), job.blocks_done))
    == [(0, 0), (1, 0), (0, 63)]
  expect wipe_seconds(result) == [320 + 9]
}

test "an overtaken copy is erased when the fast one is verified, and no sooner" {
  result = run(slow_and_late(100, [[listed([6400])], []]), seed: 1)
  endings = result.timeline.filter_map(((time, note)) => match note {
    :announced(:job_changed(job)) if job.stage is :paused =>
      some("{time.seconds()} pause {Int(job.drive)}")
    :announced(:verified(receipt)) => some("{time.seconds()} verify {Int(receipt.drive)}")
    :announced(:job_dropped(id, _)) => some("{time.seconds()} erase {Int(id)}")
    else => none
  })

  expect endings == ["100 pause 0", "132 verify 1", "132 erase 0"]
}

test "an overtaken read-back loses nothing if the fast drive drops out" {
  var script = slow_and_late(200, [[listed([6400])], []])
  expect wipe_seconds(run(script, seed: 1)) == [200 + 32]

  script.unplugged[1].push(Absence { at: 220 })
  expect wipe_seconds(run(script, seed: 1)) == [320]
}

test "a slow copy is overtaken though a less urgent card has work for the fast drive" {
  later = ListedFill { ..listed(List.filled(20, 3200)), shoot_seconds: 5 }
  var script = slow_and_late(10, [[listed([6400])], [later]])
  script.kit.drives[1].station = StationId(each(0, 1))
  expect wipe_seconds(run(script, seed: 1))[0] is some(seconds) and seconds <= 10 + 32 + 16
}

test "a slow copy is overtaken though the fast drive first starts on a more urgent, slow card" {
  later = ListedFill { ..listed(List.filled(20, 9000)), shoot_seconds: 5 }
  urgent = ListedFill { ..listed([3200]), shoot_seconds: 5 }
  var script = slow_and_late(10, [[listed([6400])], [later], [urgent]])
  script.kit.cards.push(CardInfo { id: CardId(2), name: "slow", station: StationId(0), speed: 20 })
  script.kit.drives[0].megabytes = 6400
  script.kit.drives[1].megabytes = 1_000_000
  script.kit.drives[1].station = StationId(each(0, 1))
  expect wipe_seconds(run(script, seed: 1))[0] is some(seconds) and seconds <= 10 + 2 * 34
}

test "a slow drive keeps its clip if a later one needs the fast drive's room" {
  var script = slow_and_late(10, [[listed([6400]), listed([10_000])], []])
  script.kit.drives[0].megabytes = 6400
  script.kit.drives[1].megabytes = 16_399
  expect wipe_seconds(run(script, seed: 1)) == [320, 320 + 50]

  script.kit.drives[1].megabytes = 16_400
  expect wipe_seconds(run(script, seed: 1)) == [10 + 32, 10 + 32 + 50]
}

test "any number of copies that's too many just withholds the card" {
  var script = slow_and_late(10, [[listed([6400]), listed([200_000])], []])
  script.kit.copies = each(4, Int.max_value())
  expect wipe_seconds(run(script, seed: 1)) == [none]
}

// Room is tight, so the plan gives the second clip to slow drives 0 and 1. As drive 0 starts on it,
// drive 2 is idle, and can make a copy in under half the time.
test "a copy is overtaken as it starts, whichever station the idle drive is at" {
  fills: List<ListedFill> = [listed([6000, 6000]), listed([20_000])]
  var equipment = samples.equipment([(0, 10), (1, 30), (2, 30), (0, 400)], card_speed: 30)
  for at, station in [1, 1, each(1, 0), 0] { equipment.drives[at].station = StationId(station) }
  for edit info in equipment.drives[2..] { info.megabytes = 6000 }
  script = Shoot {
    kit: samples.expecting(equipment, fills),
    fills: [fills, []],
    unplugged: [[], [], [], []],
    faults: Faults {},
  }

  expect wipe_seconds(run(script, seed: 1))[0] == 1100
}

test "a knock doesn't leave a card on a slow drive while a fast one trickles from another card" {
  var equipment = Kit { ..samples.equipment([(0, 900), (1, 10), (2, 10)]), copies: 1 }
  equipment.cards[0].speed = 900
  equipment.cards[1].speed = 30
  for edit info in equipment.drives { info.station = StationId(each(0..3)) }

  fills: List<List<ListedFill>> = [[listed([60_000])], [listed([30_000])]]
  script = Shoot {
    kit: samples.expecting(equipment, fills.flat_map(of_card => of_card)),
    fills,
    unplugged: [[Absence { at: 20, until: 22 }], [], []],
    faults: Faults {},
  }

  expect wipe_seconds(run(script, seed: 1))[0] is some(seconds) and seconds <= 150
}

// Drive 1 is slow, and has room for just card 0's clip. Drive 0 is plugged in at second 10, and
// first starts on the other cards, which are more urgent. Together they're near half its speed.
test "a drive overtakes just when its other copies add up to half its speed or less" (seed: Int) {
  var rng = random.new(seed)
  trickles = List.filled_by(1 + rng.below(3), _ => 20 + rng.below(100))
  margin = rng.below(3) - 1
  fast_speed = Speed(2 * trickles.sum() + margin)

  var equipment = Kit { ..samples.equipment([(0, fast_speed), (0, 1)]), copies: 1, cards: [] }
  for at, speed in [1000] + trickles {
    station = StationId(rng.below(2))
    equipment.cards.push(CardInfo { id: CardId(at), name: "card {at}", station, speed })
  }

  equipment.drives[1].station = StationId(rng.below(2))
  equipment.drives[1].megabytes = 6400
  var fills: List<List<ListedFill>> = [[listed([6400])]]
  for _ in trickles {
    fills.push([ListedFill { ..listed([3200]), shoot_seconds: 5 }])
  }

  script = Shoot {
    kit: samples.expecting(equipment, fills.flat_map(of_card => of_card)),
    fills,
    unplugged: [[Absence { at: 0, until: 10 }], []],
    faults: Faults {},
  }

  // None of these copies can be ready to read back by second 18.
  early = run(script, seed: 1).timeline.filter_map(((time, note)) => match note {
    :announced(:job_changed(job)) if time < 18s and job.drive == DriveId(0) => some(job)
    else => none
  })

  // No copy pauses, and the overtaking comes last.
  expect early.all(job => job.stage is :copying(_))
  expect early.map(job => job.is_for_speed)
    == trickles.map(_ => false) + List.filled(if margin >= 0 { 1 } else { 0 }, true)
}

test "a clearance that names a failed drive is good just if another vehicle makes up for it" {
  script = three_vehicles(List.filled(3, (100, 1000)), [listed([100])])
  var world = World(script, seed: 1), ledger = clearance.Ledger()
  world.shoot_next_fill(CardId(0))
  fill = world.run.fills[0][0].fill
  copy_count = each(2, 3)
  for at in 0..copy_count {
    receipt = samples.verified_copy(edit world.run.gear.drive(DriveId(at)), fill.clips[0])
    ledger.add(receipt else panic("the copy is whole"))
  }

  world.tell(StationId(0), :card_inserted(fill))
  world.break_down([DriveId(0)])
  world.try_to_wipe(clearance.issue(fill, ledger, 2) else panic("it has its copies"))
  expect world.run.is_all_clear() == (copy_count == 3)
}

// One copy is required, and the card is faster than both drives together.
test "a slow drive helps with a long card, until it couldn't halve a clip's wait" (seed: Int) {
  var rng = random.new(seed)
  slow_speed = Speed(5 + rng.below(60))
  count = 20 + rng.below(400)
  var script = two_drives([listed(List.filled(count, 64))])
  script.kit.copies = 1
  script.kit.cards[0].speed = 900
  script.kit.drives[1].speed = slow_speed
  script.kit.drives[1].vehicle = VehicleId(rng.below(2))
  script.kit.drives[1].station = StationId(0)

  // Each clip is written and read back.
  together = time_to_move(2 * 64 * count, 400 + slow_speed)
  slow_clip = time_to_move(2 * 64, slow_speed)
  wiped = run(script, seed: 1).fills[0][0].wiped else panic("both drives are in")
  expect wiped <= together + slow_clip * 2 * slow_speed / 400 + 1s
}

// Each drive has its own station. With no messages at all, one in each of two vehicles could read
// the whole card, so a poor network may cost that much and a few round trips, but no more.
test "on any network, a card of frames is no slower than drives that work alone" (seed: Int) {
  set_time_limit(120s)
  var rng = random.new(seed)
  drive_speed = Speed(50 + rng.below(50))
  card_speed = Speed(10 + rng.below(40))
  fills: List<ListedFill> = [listed(List.filled_by(300, _ => 1 + rng.below(4)))]
  drives =
    List.filled_by(2 + rng.below(3), at => (if at < 2 { at } else { rng.below(3) }, drive_speed))
  var equipment = samples.expecting(samples.equipment(drives, card_speed), fills)
  equipment.copies = 1 + rng.below(2)
  faults = Faults { lost_percent: 10 * rng.below(3), max_delay_ms: 1 + rng.below(3000) }
  script = Shoot { kit: equipment, fills: [fills, []], unplugged: drives.map(_ => []), faults }

  total = equipment.expected_megabytes
  copying = time_to_move(2 * total, card_speed)
  reading_back = time_to_move(total, drive_speed)
  round_trip = Duration.from_ms(2 * faults.max_delay_ms) + 1s
  wiped = run(script, seed).fills[0][0].wiped else panic("there's room")
  expect wiped <= copying + reading_back + round_trip * 4
}

test "drives that work alone seldom pick the same frames" {
  fills: List<ListedFill> = [listed(List.filled(2000, 5))]
  equipment = samples.equipment([(0, 100), (1, 100), (0, 100), (1, 100)])
  script = Shoot {
    kit: samples.expecting(equipment, fills),
    fills: [fills, []],
    unplugged: [[], [], [], []],
    faults: Faults { lost_percent: 20, max_delay_ms: 1500 },
  }

  result = run(script, seed: 1)
  expect result.is_all_clear() and result.gear.drives.sum(disk => disk.files.size) < 4000 + 200
}
