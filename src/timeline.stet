// What --timeline prints.
import unicode
import ./board { Device, Job }
import ./kit { Kit }
import ./simulation { Note, Run }

// Returns a line for each thing that a station or the crew did, in order.
pub fn text(equipment: Kit, run: Run) -> Text {
  var rows = List<List<Text>>()
  for (time, note) in run.timeline {
    // A change of source is one entry in a journal, and reads as a pause and a resume.
    if note is :announced(:source_changed(job)) {
      rows.push([clock(time), describe_job(Job { ..job, stage: :paused }, equipment)])
    }

    if describe(note, equipment) is some(line) { rows.push([clock(time), line]) }
  }

  "Timeline\n{unicode.format_table(rows, [:right])}\n"
}

fn describe(note: Note, equipment: Kit) -> Text? {
  match note {
    :announced(:card_inserted(fill)) =>
      "card {equipment.card(fill.card).name} is handed in with fill {fill.number}"
    :announced(:card_removed(id)) => "card {equipment.card(id).name} is cleared and wiped"
    :announced(:drive_unplugged(id)) => "{equipment.drive(id).name} is unplugged"
    :announced(:drive_plugged(id)) => "{equipment.drive(id).name} is plugged in"
    :announced(:drive_failed(_)) => none  // The failure itself has the line.
    :announced(:job_changed(job) | :source_changed(job)) => describe_job(job, equipment)
    :announced(:offer_changed(_)) => none  // The copy and the pause that follow tell the story.
    :announced(:job_dropped(id, clip)) =>
      "{equipment.drive(id).name} erases its unverified {equipment.folder(clip)}"
    :announced(:verified(receipt)) =>
      "{equipment.drive(receipt.drive).name} has verified {equipment.folder(receipt.clip.id)}"
    :damage_found(id, clip) => "{equipment.drive(id).name} finds damage in {equipment.folder(clip)}"
    :drive_failed(id) => "{equipment.drive(id).name} has failed"
    :old_clearance_refused(id, fill) => "card {equipment.card(id).name} has been refilled, so a late clearance for fill {fill} is refused"
    :unsafe_clearance_refused(id, fill) =>
      "card {equipment.card(id).name} has lost a copy, so a clearance for fill {fill} is refused"
  }
}

fn describe_job(job: Job, equipment: Kit) -> Text {
  clip = equipment.folder(job.clip.id)
  done = (job.clip.megabytes - job.clip.megabytes_after(job.blocks_done)).with_commas()
  doing = match job.stage {
    :copying(source) if job.blocks_done > 0 =>
      "resumes {clip} at {done} MB from {name_of(source, equipment)}"
    :copying(source) => "copies {clip} from {name_of(source, equipment)}"
    :verifying => "reads back {clip}"
    :paused => "pauses {clip} at {done} MB"
  }

  "{equipment.drive(job.drive).name} {doing}"
}

fn name_of(device: Device, equipment: Kit) -> Text {
  match device {
    :card(id) => "card {equipment.card(id).name}"
    :drive(id) => equipment.drive(id).name
  }
}

pub fn clock(time: Duration) -> Text {
  seconds = time.seconds()
  "{seconds / 3600}:{(seconds / 60 % 60).zero_pad(2)}:{(seconds % 60).zero_pad(2)}"
}
