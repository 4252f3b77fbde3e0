// Clips, and the made-up bytes that stand for their pictures.
import splitmix

// Each id is a position in one of the crew's lists.
pub type CardId = distinct Int
pub type DriveId = distinct Int
pub type StationId = distinct Int
pub type VehicleId = distinct Int

pub type ClipSize = Int where 1 <= it <= 100_000_000  // In megabytes.

// Footage moves in blocks of this size, so an interrupted copy loses at most one of them.
pub const block_megabytes = 64

// One number stands for all the bytes of a block.
pub type Block = u64

// Cameras reuse file names, so a clip is known by where it was recorded. A card's fills and a
// fill's clips are both counted from 1.
pub data ClipId { card: CardId, fill: Int, position: Int }

// With a slash, a name could spell another clip's path.
pub type ClipName = Text where not it.has('/')

// The checksum is the one that the camera wrote beside the clip.
pub data Clip { id: ClipId, name: ClipName, megabytes: ClipSize, checksum: u64 }

// All that's on a card between one wipe and the next.
pub data Fill { card: CardId, number: Int, clips: List<Clip> }

pub fn Clip.new(id: ClipId, name: Str, megabytes: ClipSize) -> Clip {
  claim result.id == id

  blocks = List.filled_by(megabytes.ceil_div(block_megabytes), index => id.original_block(index))
  Clip { id, name, megabytes, checksum: checksum(blocks) }
}

pub fn Clip.block_count(self) -> Int { @megabytes.ceil_div(block_megabytes) }

// Returns the megabytes that come after the clip's first `blocks` blocks.
pub fn Clip.megabytes_after(self, blocks: Int) -> Int {
  max(@megabytes - blocks * block_megabytes, 0)  // The last block may be a short one.
}

// Returns a block as the camera recorded it.
pub fn ClipId.original_block(self, index: Int) -> Block {
  checksum([u64(Int(@card)), u64(@fill), u64(@position), u64(index)])
}

// Each step can be undone, so a change to any one block changes the answer.
pub fn checksum(blocks: [Block]) -> u64 {
  var sum: u64 = 0
  for block in blocks { sum = splitmix.mix((sum +% splitmix.increment) ^ block) }
  sum
}

test "a clip's last block may be short" {
  clip = Clip(ClipId { card: CardId(0), fill: 1, position: 1 }, "a", 129)
  expect clip.block_count() == 3
  expect clip.megabytes_after(0) == 129 and clip.megabytes_after(2) == 1
  expect clip.megabytes_after(3) == 0
}

test "a change to one block changes the checksum" (
  before: List<u64>,
  a: u64,
  b: u64,
  after: List<u64>,
) {
  expect (checksum(before + [a] + after) == checksum(before + [b] + after)) == (a == b)
}
