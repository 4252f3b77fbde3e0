import ./samples

// Drives 0 and 1 travel together.
fn empty_board() -> Board {
  Board(samples.equipment([(0, 400), (0, 400), (1, 400), (2, 400)]))
}

fn job_on(id: Int) -> Job {
  Job { drive: DriveId(id), clip: samples.clip(), stage: :copying(:card(CardId(0))) }
}

test "a job holds its room from its start, and gives it back only if it's dropped" {
  var view = empty_board()
  view.apply(:job_changed(job_on(0)))
  view.apply(:job_changed(Job { ..job_on(0), stage: :paused }))
  expect view.drive(DriveId(0)).free_megabytes == 99_900 and view.running_jobs().is_empty()

  view.apply(:job_dropped(DriveId(0), samples.clip().id))
  expect view.drive(DriveId(0)).free_megabytes == 100_000

  view.apply(:job_changed(job_on(0)))
  view.apply(:verified(samples.receipt(samples.clip(), on_drive: 0, in_vehicle: 0)))
  expect view.drive(DriveId(0)) == DriveState { free_megabytes: 99_900 }
}

test "it doesn't matter whether a card or its copies are heard of first" {
  fill = samples.fill([100, 50, 70])
  var entries: List<Entry> = [
    :verified(samples.receipt(fill.clips[0], on_drive: 0, in_vehicle: 0)),
    :verified(samples.receipt(fill.clips[0], on_drive: 2, in_vehicle: 1)),
  ]

  entries.insert(each(0..=2), :card_inserted(fill))
  var view = empty_board()
  for entry in entries { view.apply(entry) }
  expect view.cards[0]
    == Waiting { fill, short: [fill.clips[2], fill.clips[1]], megabytes_left: 240 }
}

test "a refilled card is no source for its old clips" {
  var view = empty_board()
  view.apply(:card_inserted(samples.fill([100], number: 2)))
  expect not view.can_read(:card(CardId(0)), samples.clip(fill: 1).id)
  expect view.can_read(:card(CardId(0)), samples.clip(fill: 2).id)
}

test "of too many jobs for a clip, the first drives in separate vehicles keep theirs" {
  var view = empty_board()
  for id in 0..4 { view.apply(:job_changed(job_on(id))) }
  expect List.filled_by(4, id => view.should_give_way(job_on(id))) == [false, true, false, true]

  view.apply(:drive_unplugged(DriveId(0)))
  expect not view.should_give_way(job_on(1))
}
