// A board and some jobs, for the tests of estimates, sources and overtaking.
import ./board { Board, Job }
import ./footage { CardId, DriveId }
import ./kit { Speed }
import ./samples

// Drive 0 is slow, and shares its vehicle with drive 1. The card holds two clips of 6,400 MB.
pub fn sample_board(card_speed: Speed = 400) -> Board {
  var view = Board(samples.equipment([(0, 40), (0, 400), (1, 400), (2, 800)], card_speed))
  view.apply(:card_inserted(samples.fill([6400, 6400])))
  view
}

// Drive 2 has verified the first clip.
pub fn board_with_relay(card_speed: Speed) -> Board {
  var view = sample_board(card_speed)
  view.apply(:verified(samples.receipt(from_card(0).clip, on_drive: 2, in_vehicle: 1)))
  view
}

pub fn from_card(drive: Int, position: Int = 1, blocks_done: Int = 0) -> Job {
  clip = samples.clip(position: position, megabytes: 6400)
  Job { drive: DriveId(drive), clip, stage: :copying(:card(CardId(0))), blocks_done }
}

pub fn relayed(job: Job) -> Job { Job { ..job, stage: :copying(:drive(DriveId(2))) } }

pub fn reading_back(blocks_read_back: Int) -> Job {
  Job { ..from_card(0), stage: :verifying, blocks_done: 100, blocks_read_back }
}
