import ./footage { CardId }
import ./sample_jobs { board_with_relay, from_card, reading_back, relayed, sample_board }
import ./samples

fn overtaking_from_card(drive: Int, blocks_done: Int = 0) -> Job {
  Job { ..from_card(drive, blocks_done: blocks_done), is_for_speed: true }
}

fn overtaker_among(view: Board, slow: Job, spare: [Int], rivals: [Int] = []) -> Job? {
  overtaker(view, slow, spare.map(id => DriveId(id)), rivals.map(id => DriveId(id)), [slow])
}

test "a drive that needs exactly half the time doesn't overtake" {
  expect overtaker_among(sample_board(), reading_back(59), spare: [1]) == overtaking_from_card(1)
  expect overtaker_among(sample_board(), reading_back(60), spare: [1]) is none
}

test "a drive's part of the clip counts, and is carried on from" {
  var view = sample_board()
  view.apply(:job_changed(Job { ..from_card(1, blocks_done: 50), stage: :paused }))
  expect overtaker_among(view, reading_back(60), spare: [1])
    == overtaking_from_card(1, blocks_done: 50)
}

test "the quickest drive is chosen, from the vehicles that lack the clip" {
  expect overtaker_among(sample_board(), from_card(0), spare: [1, 2, 3]) == overtaking_from_card(3)
  expect overtaker_among(sample_board(), from_card(0), spare: [0, 2], rivals: [3])
    == overtaking_from_card(2)
  expect overtaker_among(sample_board(), from_card(3), spare: [1], rivals: [0]) is none
}

test "a verified copy is relayed if the card is too slow" {
  var view = sample_board(card_speed: 20)
  expect overtaker_among(view, from_card(0), spare: [1]) is none

  view.apply(:verified(samples.receipt(from_card(0).clip, on_drive: 2, in_vehicle: 1)))
  expect overtaker_among(view, from_card(0), spare: [1])?.stage == :copying(:drive(DriveId(2)))
}

test "the card is read if that's as quick as a relay" {
  var view = sample_board()
  view.apply(:verified(samples.receipt(from_card(0).clip, on_drive: 2, in_vehicle: 1)))
  expect overtaker_among(view, from_card(0), spare: [1]) == overtaking_from_card(1)
}

test "of two relays that are as quick, it doesn't matter which was heard of first" {
  equipment = samples.equipment([(0, 40), (0, 400), (1, 400), (1, 400)], card_speed: 20)
  var view = Board(equipment)
  view.apply(:card_inserted(samples.fill([6400])))
  for id in each([2, 3], [3, 2]) {
    view.apply(:verified(samples.receipt(from_card(0).clip, on_drive: id, in_vehicle: 1)))
  }

  expect overtaker_among(view, from_card(0), spare: [1])?.stage == :copying(:drive(DriveId(2)))
}

test "a slow copy that's still needed goes on sharing the card" {
  equipment = samples.equipment([(0, 90), (0, 9000), (1, 9000)], card_speed: 100)
  var view = Board(equipment)
  view.apply(:card_inserted(samples.fill([6400])))
  expect overtaker_among(view, from_card(0), spare: [1]) == overtaking_from_card(1)
  expect overtaker_among(view, from_card(0), spare: [2]) is none
}

test "an overtaker's time is reckoned with its other copies going on" {
  var equipment = samples.equipment([(0, 40), (0, 400)], card_speed: 400)
  equipment.cards[1].speed = 200
  var view = Board(equipment)
  view.apply(:card_inserted(samples.fill([6400])))
  clip = samples.clip(card: 1, megabytes: 64_000)
  trickle = Job { drive: DriveId(1), clip, stage: :copying(:card(CardId(1))) }

  // Alone it would need 32 s, and it needs twice that.
  blocks_read_back = each(19, 20)
  slow = reading_back(blocks_read_back)
  expect overtaker(view, slow, [DriveId(1)], [], [slow, trickle])
    == if blocks_read_back == 19 { some(overtaking_from_card(1)) } else { none }
}

// From the card, the rest would take 160 s, and drive 3 needs 24 s to relay and verify it all.
test "a copy isn't overtaken if it's about to be nearly as quick from another source" {
  expect overtaker_among(board_with_relay(20), from_card(1, blocks_done: 50), spare: [3]) is none

  // Here the block that it's on takes 64 s.
  expect overtaker_among(board_with_relay(1), from_card(1, blocks_done: 50), spare: [3])
    == relayed(overtaking_from_card(3))
}
