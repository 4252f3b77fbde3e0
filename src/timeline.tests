import ./footage { CardId, DriveId }
import ./samples

test "the timeline tells of damage, erased copies and refused clearances" {
  equipment = samples.equipment([(0, 400), (0, 400), (1, 400)])
  clip = samples.clip().id
  notes: List<Note> = [
    :damage_found(DriveId(1), clip),
    :announced(:job_dropped(DriveId(1), clip)),
    :old_clearance_refused(CardId(1), 2),
  ]

  expect notes.filter_map(note => describe(note, equipment)) == [
    "drive 1 finds damage in card 0/fill-1/001",
    "drive 1 erases its unverified card 0/fill-1/001",
    "card card 1 has been refilled, so a late clearance for fill 2 is refused",
  ]
}
