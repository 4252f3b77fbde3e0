// Tries the rules about how soon cards come back, and which copies go first, on random shoots.
import ./board { Board, Device }
import ./onlooker { Scene, is_on }
import ./random_shoots {
  at_one_station, failing_shoot, ordinary_shoot, random_shoot, shoot_with_just_enough_room,
  shoot_with_knocks, shoot_with_many_clips, shoot_with_small_fast_drives, with_failures,
  with_spares,
}
import ./run_checks { run_and_check }
import ./shoot { Faults, Shoot }
import ./simulation

fn expect_no_wait_could_be_halved(take script: Shoot, seed: Int) {
  // Every station has heard the news, and answered it, once nothing has happened for this long.
  settled = 50ms
  script.faults = Faults { damaged_percent: script.faults.damaged_percent, max_delay_ms: 1 }

  var scene = Scene { view: Board(script.kit) }, last = 0s
  timeline = run_and_check(script, seed).timeline
  for at, (time, note) in timeline {
    if time > last + settled {
      scene.expect_no_idle_drive_could_halve_a_wait(last + settled, timeline[at..])
      scene.expect_no_drive_could_halve_a_wait(last + settled)
      scene.expect_no_replacement_waits_for_idle_drives()
      scene.expect_no_source_could_halve_a_wait(unchanged_for: time - last - settled)
    }

    last = time
    if note is :announced(entry) { scene.apply(entry, time) }
  }
}

test "a card never waits on a copy that a drive with speed to spare could halve" (seed: Int) {
  var script = random_shoot(seed)
  for edit info in script.kit.drives {
    info.megabytes = 100_000
    if info.speed == 20 { info.speed = 5 }
  }

  expect_no_wait_could_be_halved(script, seed)
}

test "a card never waits on a copy that a small, fast drive could halve" (seed: Int) {
  expect_no_wait_could_be_halved(shoot_with_small_fast_drives(seed), seed)
}

test "a small drive that starts a copy and overtakes at once isn't overfilled" {
  expect_no_wait_could_be_halved(shoot_with_small_fast_drives(50_000), 50_000)
}

test "no wait could be halved after knocks, by another drive or another source" (seed: Int) {
  expect_no_wait_could_be_halved(shoot_with_knocks(seed), seed)
}

test "a copy that's a block away from a faster source isn't a wait to be halved" {
  expect_no_wait_could_be_halved(shoot_with_knocks(36869), 36869)
}

test "no wait could be halved when there's just enough room" (seed: Int) {
  expect_no_wait_could_be_halved(shoot_with_just_enough_room(seed), seed)
}

test "no wait could be halved on a card of many clips" (seed: Int) {
  expect_no_wait_could_be_halved(shoot_with_many_clips(seed), seed)
}

test "after failures, no wait could be halved, and no replacement waits for idle drives" (
  seed: Int,
) {
  var script = if each(false, true) { shoot_with_knocks(seed) } else { random_shoot(seed) }
  script.faults = Faults { damaged_percent: script.faults.damaged_percent, max_delay_ms: 1 }
  expect_no_wait_could_be_halved(with_failures(with_spares(script, seed), seed), seed)
}

test "a replacement only starts with speed that waiting cards leave unused" (seed: Int) {
  script = with_failures(at_one_station(with_spares(random_shoot(seed), seed)), seed)
  var scene = Scene { view: Board(script.kit) }
  for (time, note) in run_and_check(script, seed).timeline {
    :announced(entry) = note else continue
    if entry is :job_changed(job) and scene.wiped.has(job.clip) and job.stage != :paused {
      is_start = not scene.view.running_jobs().any(other => other.id() == job.id())
      for info in script.kit.drives.filter(info => is_start and is_on(:drive(info.id), job)) {
        expect 2 * scene.speed_used_by_cards(info.id) <= info.speed
      }
    }

    scene.apply(entry, time)
  }
}

// This covers first starts, resumed copies, overtaking and changes of source alike.
test "no copy starts from a drive that's busy with other cards, if its own card would do" (
  seed: Int,
) {
  script = at_one_station(match each(0..3) {
    0 => failing_shoot(seed)
    1 => shoot_with_knocks(seed)
    else => shoot_with_just_enough_room(seed)
  })

  var scene = Scene { view: Board(script.kit) }
  for (time, note) in run_and_check(script, seed).timeline {
    :announced(entry) = note else continue
    if entry is :job_changed(job) | :source_changed(job) and job.stage is :copying(:drive(id)) {
      card = Device.card(job.clip.id.card)
      others = scene.view.running_jobs().filter(other => other.id() != job.id())
      would_card_do = scene.view.can_read(card, job.clip.id)
        and scene.speed_of(card) >= scene.speed_of(:drive(job.drive))
        and not others.any(other => is_on(card, other))
      is_busy =
        others.any(other => is_on(:drive(id), other) and other.clip.id.card != job.clip.id.card)
      expect not (is_busy and would_card_do)
    }

    scene.apply(entry, time)
  }
}

// A rule that helps a few cards can easily cost all the others more. Lower the total as it
// improves.
test "on ordinary shoots, cards come back no later on average than they once did" {
  set_time_limit(120s)
  var total = 0s
  for seed in 0..400 {
    script = ordinary_shoot(seed)
    if script.kit.drives.size < 2 { continue }
    for history in simulation.run(script, seed).fills.flat_map(histories => histories) {
      total += (history.wiped else panic("there's enough room")) - history.handed_in
    }
  }

  expect total.seconds() <= 171_267
}
