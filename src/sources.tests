import ./footage { DriveId }
import ./sample_jobs { board_with_relay, from_card, reading_back, relayed }

test "a source has to halve the time, at a speed that the drive can write" {
  job = from_card(1, blocks_done: 30)
  expect from_faster_source(board_with_relay(199), job, []) == relayed(job)
  expect from_faster_source(board_with_relay(200), job, []) is none
  expect from_faster_source(board_with_relay(20), from_card(0), []) is none
}

test "a relay moves to the card, if that halves the time" {
  expect from_faster_source(board_with_relay(800), relayed(from_card(3)), []) is none

  // Another relay takes half of drive 2's speed.
  others = [relayed(from_card(1, position: 2))]
  expect from_faster_source(board_with_relay(800), relayed(from_card(3)), others) == from_card(3)
}

test "a source is no faster than what other copies leave of it, or of the drive" {
  other = each(relayed(from_card(3, position: 2)), Job { ..reading_back(0), drive: DriveId(1) })
  expect from_faster_source(board_with_relay(99), from_card(1), [other]) == relayed(from_card(1))
  expect from_faster_source(board_with_relay(100), from_card(1), [other]) is none
}

test "a copy that's unverified or unplugged is no source" {
  var view = board_with_relay(20)
  view.apply(:drive_unplugged(DriveId(2)))
  view.apply(:job_changed(Job { ..reading_back(99), drive: DriveId(3) }))
  expect from_faster_source(view, from_card(1), []) is none
}
