// What a drive holds. Only this module can make a Receipt, so whoever has one knows that the copy
// was read back and matched.
import ./footage { Block, Clip, ClipId, DriveId, VehicleId }

pub data File { clip: Clip, blocks: List<Block> = [], is_verified: Bool = false }

// Each clip has a folder of its own, which is named after its id. A file takes up its full size
// from its first block on, so a copy that has begun can always finish.
pub type Drive {
  pub readonly id: DriveId,
  pub readonly vehicle: VehicleId,
  pub readonly free_megabytes: Int,
  pub readonly files: Map<ClipId, File> = Map(),
}
  // A verified copy is never changed or erased.
  claim every method {
    every id, file in old @files {
      if file.is_verified { @files.get(id) == file }
    }
  }

pub type Receipt {
  pub readonly clip: Clip,
  pub readonly drive: DriveId,
  pub readonly vehicle: VehicleId,
}

pub type Refusal = no_room | out_of_order | already_verified

pub fn Drive.new(id: DriveId, vehicle: VehicleId, megabytes: Int) -> Drive {
  Drive { id, vehicle, free_megabytes: megabytes }
}

pub spec fn others_are_untouched(before: Drive, after: Drive, id: ClipId) -> Bool {
  every other: ClipId {
    other == id or after.files.get(other) == before.files.get(other)
  }
}

// Adds the next block to a clip's file.
pub fn Drive.write(edit self, clip: Clip, index: Int, block: Block) {
  claim others_are_untouched(old self, self, clip.id)
  claim if succeeds {
    @files.get(clip.id) is some(file) and file.blocks.get(index) == block
  }

  if edit @files.get(clip.id) is some(file) {
    if file.is_verified { fail Refusal.already_verified }
    if index != file.blocks.size { fail Refusal.out_of_order }
    file.blocks.push(block)
    return
  }

  if index != 0 { fail Refusal.out_of_order }
  if clip.megabytes > @free_megabytes { fail Refusal.no_room }
  @free_megabytes -= clip.megabytes
  @files[clip.id] = File { clip, blocks: [block] }
}

// Reads a copy back, and returns a receipt if it's whole and has the camera's checksum.
pub fn Drive.verify(edit self, clip: Clip) -> Receipt? {
  claim others_are_untouched(old self, self, clip.id)
  claim (result is not none) == ((old @files).get(clip.id) is some(file) and is_intact(file, clip))
  claim if result is some(receipt) {
    receipt.clip == clip and receipt.drive == @id and receipt.vehicle == @vehicle
  }

  claim if result is not none {
    @files.get(clip.id) is some(file) and file.is_verified and is_intact(file, clip)
  }

  edit file = try @files.get(clip.id)
  if file.blocks.size != clip.block_count() { return none }
  if footage.checksum(file.blocks) != clip.checksum { return none }
  file.is_verified = true
  Receipt { clip, drive: @id, vehicle: @vehicle }
}

spec fn is_intact(file: File, clip: Clip) -> Bool {
  size = footage.block_megabytes
  (file.blocks.size - 1) * size < clip.megabytes <= file.blocks.size * size
    and footage.checksum(file.blocks) == clip.checksum
}

// Erases an unfinished or damaged copy, if there is one.
pub fn Drive.discard(edit self, id: ClipId) {
  claim others_are_untouched(old self, self, id)

  file = @files.get(id) else return
  if file.is_verified { fail Refusal.already_verified }
  @free_megabytes += file.clip.megabytes
  @files.swap_remove(id)
}
