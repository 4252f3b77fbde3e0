// Checks what's printed for any run against what the cards and drives hold.
import ./drive { Receipt }
import ./footage { Clip }
import ./kit { DriveInfo }
import ./report
import ./run_checks {
  clips_shot, drives_that_had, drives_with, has_its_copies, has_no_source, is_lost, is_short,
}
import ./shoot { Shoot }
import ./simulation { Run }
import ./timeline

pub fn expect_silence_after_failures(script: Shoot, run: Run) {
  lines = timeline.text(script.kit, run).lines()
  for id, at in script.fails_at {
    name = script.kit.drive(id).name
    last = lines.last_where(line => line.contains("  {name} ")) else panic("it fails")
    expect last.trim() == "{clock(Duration.from_seconds(at))}  {name} has failed"
  }
}

pub fn expect_true_report(script: Shoot, run: Run) {
  text = report.summary(script, run)
  lines = text.lines().filter(line => line.contains("/fill-"))
  clips = clips_shot(run)
  expect lines.size == clips.size
  expect Set.of(lines.map(line => Text(line.cut(' ').0))).size == clips.size
  for at, clip in clips {
    expect lines[at].starts_with(
      "card{Int(clip.id.card)}/fill-{clip.id.fill}/{number_of(clip)}/{clip.name} "
    )
    for info in script.kit.drives {
      place = "{info.name} ({script.kit.vehicles[Int(info.vehicle)]})"
      expect lines[at].contains(place) == drives_with(clip, script, run).has(info)
    }

    is_wiped_and_lost = is_lost(clip, script, run)
    is_short_of_copies = is_short(clip, script, run) and not is_wiped_and_lost
    expect lines[at].ends_with("  LOST") == is_wiped_and_lost
    expect lines[at].contains("; needs ") == is_short_of_copies
    expect lines[at].ends_with("but no copy is plugged in")
      == (is_short_of_copies and has_no_source(clip, script, run))
  }

  failed = script.kit.drives.filter(info => script.fails_at.has(info.id))
  failures = failed.map(info => failure_line(info, script, run)).join("")
  expect text.contains("\n\nFailed drives\n{failures}\nMessages") == not failed.is_empty()

  still_full = script.kit.cards.count(info => run.gear.card(info.id).contents is not none)
  expect text.count("DO NOT WIPE") == still_full and run.is_all_clear() == (still_full == 0)
  expect text.count("cleared and wiped") == run.fills.sum(histories => histories.size) - still_full
}

// Apart from the columns' widths, all that changes is the path of a clip with a name of its own.
pub fn expect_only_shorter_paths_if_flat(script: Shoot, run: Run) {
  var expected = report.summary(script, run)
  for history in run.fills.flat_map(histories => histories) {
    for clip in history.fill.clips {
      if history.fill.clips.count(other => other.name == clip.name) > 1 { continue }
      folder = "card{Int(clip.id.card)}/fill-{clip.id.fill}/"
      expected = expected.replace("{folder}{number_of(clip)}/", folder)
    }
  }

  flat = report.summary(script, run, is_flat: true)
  expect flat.lines().map(words_of) == expected.lines().map(words_of)
}

// Works out a failed drive's line slowly, by looking at all of its clips after each note.
fn failure_line(info: DriveInfo, script: Shoot, run: Run) -> Text {
  failed_at = Duration.from_seconds(script.fails_at[info.id])
  held = clips_shot(run).filter(clip => drives_that_had(clip, script, run).has(info))
  var verified = List<Receipt>(), safe_from: Duration? = none
  for (time, note) in run.timeline {
    if note is :announced(:verified(receipt)) { verified.push(receipt) }
    if time < failed_at or note is not :announced(:verified(_)) | :drive_failed(_) { continue }
    is_safe = held.all(clip => has_its_copies(clip, verified, time, script))
    safe_from = if is_safe { safe_from else time } else { none }
  }

  lost = held.count(clip => is_lost(clip, script, run))
  short = held.count(clip => is_short(clip, script, run) and not is_lost(clip, script, run))
  ending =
    safe_from.map(time => "all safe from {clock(time)}") else "{short} short of copies, {lost} lost"
  "{info.name} failed at {clock(failed_at)} with {held.size.with_noun("clip")}: {ending}\n"
}

fn clock(time: Duration) -> Text {
  seconds = time.seconds()
  "{seconds / 3600}:{(seconds % 3600 / 60).zero_pad(2)}:{(seconds % 60).zero_pad(2)}"
}

fn number_of(clip: Clip) -> Text { clip.id.position.zero_pad(3) }

fn words_of(line: Str) -> List<Text> { line.words().map(word => Text(word)) }
