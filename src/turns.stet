// The order in which clips are copied. The least turn goes first, which is the largest clip, and
// then the earliest.
import ./footage { Clip }

// `When` says which of two clips was shot earlier.
pub type TurnBy<When> = (Int, When)

// Among one fill's clips, that's just the position. Plans search and sort these all the time, so
// they're kept small.
pub type Turn = TurnBy<Int>
pub type ShootTurn = TurnBy<(Int, Int, Int)>

fn turn_by<When: Plain>(megabytes: Int, when: When) -> TurnBy<When> { (-megabytes, when) }

pub fn in_fill(clip: Clip) -> Turn { turn_by(clip.megabytes, clip.id.position) }

pub fn in_shoot(clip: Clip) -> ShootTurn {
  turn_by(clip.megabytes, (Int(clip.id.card), clip.id.fill, clip.id.position))
}

// Just the clips that fit in this room have this turn or a later one.
pub fn first_within(room: Int) -> ShootTurn { turn_by(room, (0, 0, 0)) }

pub fn megabytes_of(turn: Turn) -> Int { -turn.0 }
pub fn position_of(turn: Turn) -> Int { turn.1 }

pub fn sort_last_first(edit clips: [Turn]) { clips.sort_with((a, b) => a > b) }
