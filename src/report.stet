// What the crew reads at the end: a verdict for each fill of each card, and where each clip is.
import unicode
import ./clearance
import ./footage { Clip, ClipId, DriveId }
import ./kit { DriveInfo, Kit }
import ./layout
import ./shoot { Shoot }
import ./simulation { FillHistory, Run }
import ./timeline { clock }

pub fn summary(script: Shoot, run: Run, is_flat: Bool = false) -> Text {
  proved require script.kit.has_ids_in_order() and script.kit.has_a_folder_for_each_card()
  proved require run.numbers_clips_in_order(script.kit)

  messages = "{run.wire.sent.with_commas()} sent, {run.wire.lost.with_commas()} lost"
  var sections: List<Text> = [
    "Wipe clearances\n{clearances(script, run)}",
    "Clip locations\n{locations(script.kit, run, is_flat)}",
  ]

  failures = failed_drives(script.kit, run)
  if not failures.is_empty() { sections.push("Failed drives\n{failures}") }
  sections.push("Messages: {messages}\n")
  sections.join("\n")
}

fn clearances(script: Shoot, run: Run) -> Text {
  var rows: List<List<Text>> = [["card", "fill", "clips", "handed in", "verdict"]]
  for info in script.kit.cards {
    listed = script.fills[Int(info.id)]
    if listed.is_empty() { rows.push([info.name, "-", "0", "-", "never used"]) }
    for at, fill in listed {
      (handed_in, verdict) = match run.fills[Int(info.id)].get(at) {
        some(history) => (clock(history.handed_in), verdict_on(history, script.kit, run))
        none => ("-", "not shot, since the card never came back")
      }

      rows.push([info.name, "{at + 1}", "{fill.clips.size}", handed_in, verdict])
    }
  }

  unicode.format_table(rows, [:left, :right, :right, :right])
}

// A clearance is reported as used up, so that nobody takes it as leave to wipe a later fill.
fn verdict_on(history: FillHistory, equipment: Kit, run: Run) -> Text {
  if history.wiped is some(time) { return "cleared and wiped at {clock(time)}" }

  short = history.fill.clips.count(clip => missing_copies(clip, equipment, run) > 0)
  "DO NOT WIPE: {short.with_noun("clip is", "clips are")} short of copies"
}

fn locations(equipment: Kit, run: Run, is_flat: Bool) -> Text {
  proved require equipment.has_ids_in_order() and equipment.has_a_folder_for_each_card()
  proved require run.numbers_clips_in_order(equipment)

  var rows: List<List<Text>> = [["path on each drive", "MB", "verified on"]]
  rows.append(location_rows(equipment, run, is_flat))
  unicode.format_table(rows, [:left, :right])
}

fn location_rows(equipment: Kit, run: Run, is_flat: Bool) -> List<List<Text>> {
  proved require equipment.has_ids_in_order() and equipment.has_a_folder_for_each_card()
  proved require run.numbers_clips_in_order(equipment)

  // Each clip that was shot has one row, which names exactly the drives with a verified copy of it.
  claim result.size == clips_shot(equipment, run).size
  claim every at, clip in clips_shot(equipment, run) {
    result[at] is [path, _, found]
      and path == equipment.path(
        clip.id,
        clip.name,
        layout.numbered(clips_shot(equipment, run), is_flat)[at],
      )
      and locates(found, clip, equipment, run)
  }

  // No two rows have the same path.
  claim result.all_distinct(row => row.first())

  clips = clips_shot(equipment, run)
  is_numbered = layout.numbered(clips, is_flat)
  prove every i in 0..clips.size {
    every j in 0..i {
      equipment.spelled_path(clips[i].id, clips[i].name, is_numbered[i])
        != equipment.spelled_path(clips[j].id, clips[j].name, is_numbered[j])
    }
  } by {
    kit.paths_differ(
      equipment,
      clips[i].id,
      clips[i].name,
      is_numbered[i],
      clips[j].id,
      clips[j].name,
      is_numbered[j],
    )
  }

  List.filled_by(clips.size, at => [
    equipment.path(clips[at].id, clips[at].name, is_numbered[at]),
    clips[at].megabytes.with_commas(),
    whereabouts(clips[at], equipment, run),
  ])
}

fn clips_shot(equipment: Kit, run: Run) -> List<Clip> {
  proved require run.numbers_clips_in_order(equipment)
  claim result == run.fills.flat_map(histories => histories.flat_map(history => history.fill.clips))
  claim result.all_distinct(clip => clip.id)
  claim every clip in result { 0 <= Int(clip.id.card) < equipment.cards.size }

  var clips = List<Clip>()
  for card, histories in run.fills {
    invariant clips.all_distinct(clip => clip.id)
    invariant every clip in clips { 0 <= Int(clip.id.card) < card }

    for at, history in histories {
      invariant clips.all_distinct(clip => clip.id)
      invariant every clip in clips {
        0 <= Int(clip.id.card) <= card and (Int(clip.id.card) < card or clip.id.fill <= at)
      }

      clips.extend(history.fill.clips)
    }
  }

  clips
}

spec fn verified_on(clip: Clip, equipment: Kit, run: Run) -> [DriveInfo] {
  equipment.drives.filter(info => run.gear.still_has(info.id, clip))
}

// A clip is called lost just if its card was wiped and no drive that's left has a verified copy.
spec fn locates(cell: Str, clip: Clip, equipment: Kit, run: Run) -> Bool {
  drives = verified_on(clip, equipment, run)
  if drives.is_empty() and run.was_wiped(clip.id) {
    cell == "LOST"
  } else {
    names_just(cell, drives, equipment)
  }
}

spec fn names_just(cell: Str, drives: [DriveInfo], equipment: Kit) -> Bool {
  cell == places(drives, equipment) or cell.starts_with(places(drives, equipment) + "; needs ")
}

fn whereabouts(clip: Clip, equipment: Kit, run: Run) -> Text {
  claim locates(result, clip, equipment, run)

  if is_lost(clip, equipment, run) { return "LOST" }

  found = places(holders(clip, equipment, run), equipment)
  missing = missing_copies(clip, equipment, run)
  if missing <= 0 { return found }
  "{found}; needs {missing} more, but {obstacles(clip, equipment, run)}"
}

fn places(drives: [DriveInfo], equipment: Kit) -> Text {
  named: List<Text> = drives.map(info => "{info.name} ({equipment.vehicles[Int(info.vehicle)]})")
  if named.is_empty() { "no drive" } else { named.join(", ") }
}

// This looks at the drives themselves, and not at what the stations believe.
fn holders(clip: Clip, equipment: Kit, run: Run) -> List<DriveInfo> {
  claim result == verified_on(clip, equipment, run)

  equipment.drives.filter(info => run.gear.holds(info.id, clip))
}

fn missing_copies(clip: Clip, equipment: Kit, run: Run) -> Int {
  equipment.copies - run.gear.vehicles_with(clip).size
}

fn is_lost(clip: Clip, equipment: Kit, run: Run) -> Bool {
  run.was_wiped(clip.id) and holders(clip, equipment, run).is_empty()
}

// A run only ends once a missing copy has no source, or each drive for it has failed, is out or is
// full.
fn obstacles(clip: Clip, equipment: Kit, run: Run) -> Text {
  sources = holders(clip, equipment, run)
  if run.was_wiped(clip.id) and not sources.any(info => run.gear.is_plugged(info.id)) {
    return "no copy is plugged in"
  }

  covered = sources.map(info => info.vehicle)
  others = equipment.drives.filter(info => not covered.has(info.vehicle))
  if others.is_empty() { return "no other vehicle has a drive" }

  reasons: List<Text> = others.map(info => {
    disk = run.gear.drive(info.id)
    "{info.name} {obstacle(disk.has_failed, disk.is_plugged)}"
  })

  reasons.join(" and ")
}

table obstacle(has_failed: Bool, is_plugged: Bool) -> Str {
  true  | _     => "has failed"
  false | false => "is unplugged"
  false | true  => "has no room"
}

// Returns a line for each drive that failed, on how the clips that it held have ended.
fn failed_drives(equipment: Kit, run: Run) -> Text {
  if not run.gear.drives.any(disk => disk.has_failed) { return "" }

  past = Past.of(equipment, run)
  var lines = ""
  for info in equipment.drives {
    time = past.failed_at.get(info.id) else continue
    files = run.gear.drive(info.id).files
    clips = files.filter_map((_, file) => if file.is_verified { file.clip } else { none })
    lost = clips.count(clip => is_lost(clip, equipment, run))
    short = clips.count(clip => missing_copies(clip, equipment, run) > 0) - lost
    ending = if short + lost > 0 {
      "{short.with_commas()} short of copies, {lost.with_commas()} lost"
    } else {
      made_safe = clips.map(clip => past.last_short_at[clip.id]).max() else time
      "all safe from {clock(max(made_safe, time))}"
    }

    lines.add("{info.name} failed at {clock(time)} with {clips.size.with_noun("clip")}: {ending}\n")
  }

  lines
}

// A clip that ends with its copies has had them ever since it was last short as one was verified.
type Past { failed_at: Map<DriveId, Duration>, last_short_at: Map<ClipId, Duration> }

fn Past.of(equipment: Kit, run: Run) -> Past {
  var past = Past { failed_at: Map(), last_short_at: Map() }, ledger = clearance.Ledger()
  for (time, note) in run.timeline {
    if note is :drive_failed(id) {
      past.failed_at[id] = time
      ledger.write_off(id)
    }

    :announced(:verified(receipt)) = note else continue
    counted = clearance.separate_copies(receipt.clip, ledger.receipts(receipt.clip.id))
    if counted.size < equipment.copies { past.last_short_at[receipt.clip.id] = time }
    ledger.add(receipt)
  }

  past
}
