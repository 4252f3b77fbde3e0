import ./footage { CardId }
import ./samples

// Drive 0 is slow, and shares its vehicle with drive 1. The card holds two clips of 6,400 MB.
fn sample_board(card_speed: Speed = 400) -> Board {
  var view = Board(samples.equipment([(0, 40), (0, 400), (1, 400), (2, 800)], card_speed))
  view.apply(:card_inserted(samples.fill([6400, 6400])))
  view
}

fn from_card(drive: Int, position: Int = 1, blocks_done: Int = 0) -> Job {
  clip = samples.clip(position: position, megabytes: 6400)
  Job { drive: DriveId(drive), clip, stage: :copying(:card(CardId(0))), blocks_done }
}

fn overtaking_from_card(drive: Int, blocks_done: Int = 0) -> Job {
  Job { ..from_card(drive, blocks_done: blocks_done), is_overtaking: true }
}

fn reading_back(blocks_read_back: Int) -> Job {
  Job { ..from_card(0), stage: :verifying, blocks_done: 100, blocks_read_back }
}

fn overtaker_among(view: Board, slow: Job, spare: [Int], rivals: [Int] = []) -> Job? {
  overtaker(view, slow, spare.map(id => DriveId(id)), rivals.map(id => DriveId(id)), [slow])
}

test "a job needs time for what it has left to copy and read back" {
  expect time_needed(sample_board(), from_card(0), []) == 160s + 160s
  expect time_needed(sample_board(100), from_card(1, blocks_done: 50), []) == 32s + 16s
  expect time_needed(sample_board(), reading_back(75), []) == 40s
}

test "jobs that share a device hold each other up, for as long as both last" {
  view = sample_board(card_speed: 200)
  expect time_needed(view, from_card(0), [from_card(0, position: 2)]) == 640s
  expect time_needed(view, from_card(1), [from_card(2, position: 2)]) == 64s + 16s
  expect time_needed(view, from_card(1), [from_card(2, position: 2, blocks_done: 75)]) == 40s + 16s
  expect time_needed(view, from_card(1), [from_card(0, position: 2)]) == 40s + 16s
}

test "a drive that needs exactly half the time doesn't overtake" {
  expect overtaker_among(sample_board(), reading_back(59), spare: [1]) == overtaking_from_card(1)
  expect overtaker_among(sample_board(), reading_back(60), spare: [1]) is none
}

test "a drive's part of the clip counts, and is carried on from" {
  var view = sample_board()
  view.apply(:job_changed(Job { ..from_card(1, blocks_done: 50), stage: :paused }))
  expect overtaker_among(view, reading_back(60), spare: [1])
    == overtaking_from_card(1, blocks_done: 50)
}

test "the quickest drive is chosen, from the vehicles that lack the clip" {
  expect overtaker_among(sample_board(), from_card(0), spare: [1, 2, 3]) == overtaking_from_card(3)
  expect overtaker_among(sample_board(), from_card(0), spare: [0, 2], rivals: [3])
    == overtaking_from_card(2)
  expect overtaker_among(sample_board(), from_card(3), spare: [1], rivals: [0]) is none
}

test "a verified copy is relayed if the card is too slow" {
  var view = sample_board(card_speed: 20)
  expect overtaker_among(view, from_card(0), spare: [1]) is none

  view.apply(:verified(samples.receipt(from_card(0).clip, on_drive: 2, in_vehicle: 1)))
  expect overtaker_among(view, from_card(0), spare: [1])?.stage == :copying(:drive(DriveId(2)))
}

test "the card is read if that's as quick as a relay" {
  var view = sample_board()
  view.apply(:verified(samples.receipt(from_card(0).clip, on_drive: 2, in_vehicle: 1)))
  expect overtaker_among(view, from_card(0), spare: [1]) == overtaking_from_card(1)
}

test "of two relays that are as quick, it doesn't matter which was heard of first" {
  equipment = samples.equipment([(0, 40), (0, 400), (1, 400), (1, 400)], card_speed: 20)
  var view = Board(equipment)
  view.apply(:card_inserted(samples.fill([6400])))
  for id in each([2, 3], [3, 2]) {
    view.apply(:verified(samples.receipt(from_card(0).clip, on_drive: id, in_vehicle: 1)))
  }

  expect overtaker_among(view, from_card(0), spare: [1])?.stage == :copying(:drive(DriveId(2)))
}

test "a slow copy that's still needed goes on sharing the card" {
  equipment = samples.equipment([(0, 90), (0, 9000), (1, 9000)], card_speed: 100)
  var view = Board(equipment)
  view.apply(:card_inserted(samples.fill([6400])))
  expect overtaker_among(view, from_card(0), spare: [1]) == overtaking_from_card(1)
  expect overtaker_among(view, from_card(0), spare: [2]) is none
}

test "an overtaker's time is reckoned with its other copies going on" {
  var equipment = samples.equipment([(0, 40), (0, 400)], card_speed: 400)
  equipment.cards[1].speed = 200
  var view = Board(equipment)
  view.apply(:card_inserted(samples.fill([6400])))
  clip = samples.clip(card: 1, megabytes: 64_000)
  trickle = Job { drive: DriveId(1), clip, stage: :copying(:card(CardId(1))) }

  // Alone it would need 32 s, and it needs twice that.
  blocks_read_back = each(19, 20)
  slow = reading_back(blocks_read_back)
  expect overtaker(view, slow, [DriveId(1)], [], [slow, trickle])
    == if blocks_read_back == 19 { some(overtaking_from_card(1)) } else { none }
}

// Drive 2 has verified the first clip.
fn board_with_relay(card_speed: Speed) -> Board {
  var view = sample_board(card_speed)
  view.apply(:verified(samples.receipt(from_card(0).clip, on_drive: 2, in_vehicle: 1)))
  view
}

fn relayed(job: Job) -> Job { Job { ..job, stage: :copying(:drive(DriveId(2))) } }

test "a source has to halve the time, at a speed that the drive can write" {
  job = from_card(1, blocks_done: 30)
  expect from_faster_source(board_with_relay(199), job, []) == relayed(job)
  expect from_faster_source(board_with_relay(200), job, []) is none
  expect from_faster_source(board_with_relay(20), from_card(0), []) is none
}

test "a relay moves to the card, if that halves the time" {
  expect from_faster_source(board_with_relay(800), relayed(from_card(3)), []) is none

  // Another relay takes half of drive 2's speed.
  others = [relayed(from_card(1, position: 2))]
  expect from_faster_source(board_with_relay(800), relayed(from_card(3)), others) == from_card(3)
}

test "a source is no faster than what other copies leave of it, or of the drive" {
  other = each(relayed(from_card(3, position: 2)), Job { ..reading_back(0), drive: DriveId(1) })
  expect from_faster_source(board_with_relay(99), from_card(1), [other]) == relayed(from_card(1))
  expect from_faster_source(board_with_relay(100), from_card(1), [other]) is none
}

test "a copy that's unverified or unplugged is no source" {
  var view = board_with_relay(20)
  view.apply(:drive_unplugged(DriveId(2)))
  view.apply(:job_changed(Job { ..reading_back(99), drive: DriveId(3) }))
  expect from_faster_source(view, from_card(1), []) is none
}

// From the card, the rest would take 160 s, and drive 3 needs 24 s to relay and verify it all.
test "a copy isn't overtaken if it's about to be nearly as quick from another source" {
  expect overtaker_among(board_with_relay(20), from_card(1, blocks_done: 50), spare: [3]) is none

  // Here the block that it's on takes 64 s.
  expect overtaker_among(board_with_relay(1), from_card(1, blocks_done: 50), spare: [3])
    == relayed(overtaking_from_card(3))
}
