// Tries the rules about safety and room in NOTES.md on random shoots.
import random
import ./board { Board, Entry, Job }
import ./footage { DriveId, StationId }
import ./kit { Kit }
import ./planner
import ./random_shoots {
  failing_shoot, pick, random_shoot, shoot_with_knocks, shoot_with_many_clips, with_failures,
}
import ./report
import ./run_checks { clips_shot, has_no_source, is_gone, is_short, run_and_check }
import ./samples
import ./shoot { Absence }
import ./simulation
import ./timeline

test "the rules hold on any shoot" (seed: Int) { _ = run_and_check(random_shoot(seed), seed) }

// The largest clip takes too long for this, so test/large.sh has it.
test "the rules hold with numbers at their limits" (seed: Int) {
  var script = random_shoot(seed), rng = random.stream(seed, 2)
  year = 365 * 24 * 3600
  script.kit.copies = pick(edit rng, [1, 2, Int.max_value(), Int.max_value()])
  for edit info in script.kit.drives {
    info.megabytes = pick(edit rng, [0, 700, 700, 1_000_000_000_000])
    info.speed = pick(edit rng, [1, 1_000_000])
  }

  for edit info in script.kit.cards { info.speed = pick(edit rng, [1, 1_000_000]) }
  for edit fills in script.fills { fills[0].shoot_seconds = pick(edit rng, [0, 0, year]) }
  for edit absences in script.unplugged {
    if rng.chance(0.2) { absences.push(Absence { at: 0, until: year }) }
  }

  _ = run_and_check(script, seed)
}

test "the rules hold when drives fail" (seed: Int) { _ = run_and_check(failing_shoot(seed), seed) }

test "the rules hold on a card with far to go" (seed: Int) {
  set_time_limit(120s)
  var script = random_shoot(seed), rng = random.stream(seed, 2)
  script.fills[0][0] = samples.listed(List.filled_by(560, _ => 1 + rng.below(8)))
  script.kit = samples.expecting(script.kit, script.fills.flat_map(of_card => of_card))
  script.faults.max_delay_ms = pick(edit rng, [1, 300])
  _ = run_and_check(script, seed)
}

test "the rules hold as drives work ahead on late news, and enough room is still enough" (
  seed: Int,
) {
  var script = with_failures(shoot_with_many_clips(seed), seed), rng = random.stream(seed, 5)
  script.faults.max_delay_ms = 8000
  for at, edit info in script.kit.drives {
    info.megabytes = script.kit.expected_megabytes
      / if at < script.kit.copies { 1 } else { 1 + rng.below(9) }
  }

  has_enough = script.kit.drives.size >= script.kit.copies
    and not script.kit.drives[..script.kit.copies].any(info => is_gone(info.id, script))
  expect run_and_check(script, seed).is_all_clear() or not has_enough
}

test "every card is cleared if there's just enough room, and the drives come back" (seed: Int) {
  var script = random_shoot(seed)
  if script.kit.drives.size < script.kit.copies { return }

  total = script.fills.sum(fills => fills.sum(fill => fill.clips.sum(clip => clip.megabytes)))
  for edit info in script.kit.drives { info.megabytes = total }
  for edit absences in script.unplugged { absences.retain(absence => absence.until is not none) }
  expect run_and_check(script, seed).is_all_clear()
}

// The first three drives travel separately. The rest may be of any size, and may never come back.
test "every card is cleared with the room that README.md calls enough" (seed: Int) {
  var script = random_shoot(seed), rng = random.stream(seed, 2)
  if script.kit.drives.size < script.kit.copies { return }

  for at in 0..script.kit.copies {
    script.kit.drives[at].megabytes = script.kit.expected_megabytes
    script.unplugged[at].retain(absence => absence.until is not none)
  }

  // Drives of very different speeds keep dropping out, so copies change hands again and again.
  for edit info in script.kit.drives { info.speed = pick(edit rng, [2, 20, 100, 900]) }
  for edit absences in script.unplugged {
    for _ in 0..rng.below(30) {
      at = rng.below(300)
      absences.push(Absence { at, until: at + pick(edit rng, [1, 2, 10]) })
    }
  }

  expect run_and_check(script, seed).is_all_clear()
}

// On late news, copies can all change to the same source, or to one that has gone.
test "every card is cleared after knocks, however late the news is" (seed: Int) {
  script = shoot_with_knocks(seed)
  expect run_and_check(script, seed).is_all_clear() or script.kit.drives.size < script.kit.copies
}

test "with enough room on drives that never fail, only a clip with no source ends short" (
  seed: Int,
) {
  var script = failing_shoot(seed)
  if script.kit.drives.size < script.kit.copies { return }

  for at in 0..script.kit.copies {
    script.kit.drives[at].megabytes = script.kit.expected_megabytes
    script.unplugged[at].retain(absence => absence.until is not none)
    script.fails_at.swap_remove(DriveId(at))
  }

  run = run_and_check(script, seed)
  expect run.is_all_clear()
  for clip in clips_shot(run) {
    expect not is_short(clip, script, run) or has_no_source(clip, script, run)
  }
}

fn author(entry: Entry, equipment: Kit) -> StationId {
  match entry {
    :card_inserted(fill) => equipment.card(fill.card).station
    :card_removed(id) => equipment.card(id).station
    :drive_unplugged(id) | :drive_plugged(id) | :job_dropped(id, _) => equipment.drive(id).station
    :drive_failed(id) => equipment.drive(id).station
    :job_changed(job) | :offer_changed(job) | :source_changed(job) =>
      equipment.drive(job.drive).station
    :verified(receipt) => equipment.drive(receipt.drive).station
  }
}

fn plan_after(entries: [Entry], equipment: Kit) -> List<Job> {
  var view = Board(equipment)
  for entry in entries { view.apply(entry) }
  planner.plan(view, planner.Insight {}).starts
}

// If they disagreed, each station could leave a copy to another forever.
test "stations with the same news make the same plan, whoever they heard from first" (seed: Int) {
  script = if each(false, true) { failing_shoot(seed) } else { random_shoot(seed) }
  notes = simulation.run(script, seed).timeline
  entries = notes.filter_map(((_, note)) => if note is :announced(entry) { entry } else { none })
  for count in 0..entries.size by 7 {
    heard = entries[..count]
    reordered = heard.sorted_by(entry => -Int(author(entry, script.kit)))
    expect plan_after(heard, script.kit) == plan_after(reordered, script.kit)
  }
}

// Keeps the tests above honest, since they would pass on shoots in which nothing happened.
test "the random shoots reach every kind of trouble" {
  var seen = Set<Text>()
  for seed in 0..100 {
    run = run_and_check(random_shoot(seed), seed)
    seen.add(if run.is_all_clear() { "all clear" } else { "withheld" })
    for (_, note) in run.timeline {
      match note {
        :damage_found(_, _) => seen.add("damage")
        :old_clearance_refused(_, _) => seen.add("old clearance")
        :announced(:source_changed(_)) => seen.add("change of source")
        :announced(:job_changed(job)) if job.is_for_speed => seen.add("copy for speed")
        :announced(:job_changed(job)) if job.stage is :copying(:drive(_)) and job.blocks_done > 0 =>
          seen.add("resumed relay")
        else => continue
      }
    }
  }

  expect seen.keys().sorted() == [
    "all clear", "change of source", "copy for speed", "damage", "old clearance", "resumed relay",
    "withheld",
  ]
}

test "the failing shoots reach every kind of ending" {
  var seen = Set<Text>()
  kinds: List<Text> = [
    "has lost a copy",
    "LOST",
    "no copy is plugged in",
    "has failed and",
    "clips: all safe from",
  ]

  for seed in 0..100 {
    script = failing_shoot(seed)
    run = simulation.run(script, seed)
    text = timeline.text(script.kit, run) + report.summary(script, run)
    seen.extend(kinds.filter(kind => text.contains(kind)))
  }

  expect seen == Set.of(kinds)
}
