// What has to be true at the end of any run. These checks go by what the cards and drives hold.
import ./board { Board }
import ./drive { File, Receipt }
import ./footage { CardId, Clip, DriveId }
import ./kit { DriveInfo }
import ./report_checks {
  expect_only_shorter_paths_if_flat, expect_silence_after_failures, expect_true_report,
}
import ./shoot { Shoot }
import ./simulation { Run }

pub fn run_and_check(script: Shoot, seed: Int) -> Run {
  run = simulation.run(script, seed)
  expect_no_early_wipe(script, run)
  expect_no_needless_wait(script, run)
  expect_no_needless_shortfall(script, run)
  expect_tidy_drives(script, run)
  expect_silence_after_failures(script, run)
  expect_true_report(script, run)
  expect_only_shorter_paths_if_flat(script, run)
  run
}

pub fn clips_shot(run: Run) -> List<Clip> {
  run.fills.flat_map(histories => histories.flat_map(history => history.fill.clips))
}

fn is_true_copy(file: File, clip: Clip) -> Bool {
  block_count = (clip.megabytes + 63) / 64
  file.clip == clip and file.blocks == List.filled_by(block_count, at => clip.id.original_block(at))
}

pub fn drives_that_had(clip: Clip, script: Shoot, run: Run) -> List<DriveInfo> {
  script.kit.drives.filter(info => {
    run.gear.drive(info.id).files.get(clip.id) is some(file)
      and file.is_verified
      and is_true_copy(file, clip)
  })
}

pub fn drives_with(clip: Clip, script: Shoot, run: Run) -> List<DriveInfo> {
  drives_that_had(clip, script, run).filter(info => not script.fails_at.has(info.id))
}

fn has_failed_by(time: Duration, id: DriveId, script: Shoot) -> Bool {
  script.fails_at.get(id) is some(at) and Duration.from_seconds(at) <= time
}

pub fn has_its_copies(clip: Clip, verified: [Receipt], time: Duration, script: Shoot) -> Bool {
  left = verified.filter(it => it.clip == clip and not has_failed_by(time, it.drive, script))
  Set.of(left.map(it => script.kit.drive(it.drive).vehicle)).size >= script.kit.copies
}

pub fn is_gone(id: DriveId, script: Shoot) -> Bool {
  script.fails_at.has(id) or script.unplugged[Int(id)].any(absence => absence.until is none)
}

fn is_on_its_card(clip: Clip, run: Run) -> Bool {
  run.gear.card(clip.id.card).contents is some(fill) and fill.clips.has(clip)
}

pub fn has_no_source(clip: Clip, script: Shoot, run: Run) -> Bool {
  not is_on_its_card(clip, run)
    and drives_with(clip, script, run).all(info => is_gone(info.id, script))
}

pub fn is_short(clip: Clip, script: Shoot, run: Run) -> Bool {
  Set.of(drives_with(clip, script, run).map(info => info.vehicle)).size < script.kit.copies
}

pub fn is_lost(clip: Clip, script: Shoot, run: Run) -> Bool {
  not is_on_its_card(clip, run) and drives_with(clip, script, run).is_empty()
}

fn megabytes_on(id: DriveId, run: Run) -> Int {
  run.gear.drive(id).files.values().sum(file => file.clip.megabytes)
}

fn final_board(script: Shoot, run: Run) -> Board {
  var view = Board(script.kit)
  for (_, note) in run.timeline {
    if note is :announced(entry) { view.apply(entry) }
  }

  view
}

fn expect_no_early_wipe(script: Shoot, run: Run) {
  var verified = List<Receipt>(), wipes = List.filled(script.kit.cards.size, 0)
  for (time, note) in run.timeline {
    if note is :announced(:verified(receipt)) {
      // The copy has to be on the drive still, at the end of the day or when the drive fails.
      expect drives_that_had(receipt.clip, script, run).any(info => info.id == receipt.drive)
      verified.push(receipt)
    }

    if note is :announced(:card_removed(id)) {
      for clip in run.fills[Int(id)][wipes[Int(id)]].fill.clips {
        expect has_its_copies(clip, verified, time, script)
      }

      wipes[Int(id)] += 1
    }
  }

  for at, histories in run.fills {
    expect wipes[at] == histories.count(history => history.wiped is not none)
  }
}

// A card is withheld only if it's short of copies and no drive could take one of them.
fn expect_no_needless_wait(script: Shoot, run: Run) {
  for at, histories in run.fills {
    last = histories[histories.size - 1]
    if last.wiped is not none {
      expect histories.size == script.fills[at].size
      continue
    }

    expect run.gear.card(CardId(at)).contents == last.fill
    var short = 0
    for clip in last.fill.clips {
      covered = Set.of(drives_with(clip, script, run).map(info => info.vehicle))
      if covered.size >= script.kit.copies { continue }
      short += 1
      expect_no_drive_could_take(clip, script, run)
    }

    expect short > 0
  }
}

// A clip only ends short if there's nothing to read, or nowhere to write.
fn expect_no_needless_shortfall(script: Shoot, run: Run) {
  short = clips_shot(run).filter(clip => is_short(clip, script, run))
  expect run.has_every_copy(script.kit) == short.is_empty()
  for clip in short {
    if not has_no_source(clip, script, run) { expect_no_drive_could_take(clip, script, run) }
  }
}

fn expect_no_drive_could_take(clip: Clip, script: Shoot, run: Run) {
  covered = drives_with(clip, script, run).map(info => info.vehicle)
  for info in script.kit.drives {
    if covered.has(info.vehicle) or is_gone(info.id, script) { continue }

    // A replacement holds its room even if it lost its source before its first block.
    files = run.gear.drive(info.id).files
    unwritten = final_board(script, run).drive(info.id).jobs.values().filter(job => {
      has_no_source(job.clip, script, run) and not files.has(job.clip.id)
    })

    taken = megabytes_on(info.id, run) + unwritten.sum(job => job.clip.megabytes)
    expect info.megabytes - taken < clip.megabytes
  }
}

fn expect_tidy_drives(script: Shoot, run: Run) {
  for info in script.kit.drives {
    expect megabytes_on(info.id, run) <= info.megabytes
    if not run.gear.is_plugged(info.id) { continue }
    for _, file in run.gear.drive(info.id).files {
      is_stranded = file.blocks.size < file.clip.block_count()
        and is_short(file.clip, script, run)
        and has_no_source(file.clip, script, run)
      expect file.is_verified or is_stranded
    }
  }
}
