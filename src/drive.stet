// What a drive holds. Only this module can make a Receipt, so whoever has one knows that the copy
// was read back and matched.
import ./footage { Block, Clip, ClipId, DriveId, VehicleId }

pub data File { clip: Clip, blocks: List<Block> = [], is_verified: Bool = false }

// A file goes by its clip's id, and the report gives each a path of its own. It takes up its full
// size from its first block on, so a copy that has begun can always finish.
pub type Drive {
  pub readonly id: DriveId,
  pub readonly vehicle: VehicleId,
  pub readonly free_megabytes: Int,
  pub readonly files: Map<ClipId, File> = Map(),
  pub readonly is_plugged: Bool = true,

  // A failed drive is never in again, so its files are only a record of what it held.
  pub readonly has_failed: Bool = false,

  // For each read-back that's under way, how many blocks it has read, in order from the first.
  pub readonly read_backs: Map<ClipId, Int> = Map(),
}
  claim every id, file in @files {
    file.clip.id == id and (not file.is_verified or is_intact(file, file.clip))
  }

  // Only `read_back` makes progress with one, and none outlasts an unplugging or its file.
  claim every method except [read_back] {
    every id, count in @read_backs { (old @read_backs).get(id) == count }
  }

  claim @is_plugged or @read_backs.is_empty()
  claim every id, count in @read_backs {
    @files.get(id) is some(file) and count <= file.blocks.size
  }

  // Only `verify` marks a copy as verified.
  claim every method except [verify] {
    every id, file in @files {
      if file.is_verified { (old @files).get(id) == file }
    }
  }

  claim every method { @id == old @id and @vehicle == old @vehicle }
  claim not (@has_failed and @is_plugged)
  claim every method except [break_down] { @has_failed == old @has_failed }

  // A verified copy is never changed or erased.
  claim every method {
    every id, file in old @files {
      if file.is_verified { @files.get(id) == file }
    }
  }

pub type Receipt {
  pub readonly clip: Clip,
  pub readonly drive: DriveId,
  pub readonly vehicle: VehicleId,
}

pub type Refusal = no_room | out_of_order | already_verified | unplugged | not_read_back

pub fn Drive.new(id: DriveId, vehicle: VehicleId, megabytes: Int) -> Drive {
  Drive { id, vehicle, free_megabytes: megabytes }
}

pub fn Drive.unplug(edit self) {
  claim not @is_plugged

  @is_plugged = false
  @read_backs.clear()
}

pub fn Drive.plug(edit self) { @is_plugged = not @has_failed }

pub fn Drive.break_down(edit self) {
  claim @has_failed

  @unplug()
  @has_failed = true
}

// By the claim on Drive, such a copy is whole and has the camera's checksum.
pub spec fn Drive.has_verified(self, clip: Clip) -> Bool {
  @files.get(clip.id) is some(file) and file.is_verified and file.clip == clip
}

pub spec fn others_are_untouched(before: Drive, after: Drive, id: ClipId) -> Bool {
  every other: ClipId {
    other == id or after.files.get(other) == before.files.get(other)
  }
}

// Adds the next block to a clip's file.
pub fn Drive.write(edit self, clip: Clip, index: Int, block: Block) {
  claim others_are_untouched(old self, self, clip.id)
  claim if succeeds {
    @files.get(clip.id) is some(file) and file.blocks.get(index) == block
  }

  if edit @files.get(clip.id) is some(file) {
    if file.is_verified { fail Refusal.already_verified }
    if index != file.blocks.size { fail Refusal.out_of_order }
    file.blocks.push(block)
    return
  }

  if index != 0 { fail Refusal.out_of_order }
  if clip.megabytes > @free_megabytes { fail Refusal.no_room }
  @free_megabytes -= clip.megabytes
  @files[clip.id] = File { clip, blocks: [block] }
}

// Reads the next block of a copy back. Reading the first block starts again.
pub fn Drive.read_back(edit self, id: ClipId, index: Int) {
  claim if fails { @read_backs == old @read_backs }
  claim if succeeds {
    @read_backs.get(id) == index + 1 and (index == 0 or (old @read_backs).get(id) == index)
  }

  claim every other: ClipId {
    other == id or @read_backs.get(other) == (old @read_backs).get(other)
  }

  if not @is_plugged { fail Refusal.unplugged }
  is_next = index == 0 or @read_backs.get(id) == index
  if not is_next or index >= (@files.get(id)?.blocks.size else 0) { fail Refusal.out_of_order }
  @read_backs[id] = index + 1
}

// Says whether all of a clip's blocks have been read back since the drive was last unplugged.
pub spec fn Drive.has_read_back(self, clip: Clip) -> Bool {
  @read_backs.get(clip.id) is some(count) and is_block_count(count, clip)
}

// Ends a read-back, and returns a receipt if the copy is whole and has the camera's checksum.
pub fn Drive.verify(edit self, clip: Clip) -> Receipt? {
  claim others_are_untouched(old self, self, clip.id)
  claim succeeds == (old self).has_read_back(clip)
  claim if succeeds { (result is not none) == (old self).has_intact(clip) }
  claim if succeeds and result is some(receipt) {
    receipt.clip == clip and receipt.drive == @id and receipt.vehicle == @vehicle
  }

  claim if succeeds and result is not none {
    @files.get(clip.id) is some(file) and file.is_verified and is_intact(file, clip)
  } else {
    @files == old @files
  }

  if @read_backs.get(clip.id) != clip.block_count() { fail Refusal.not_read_back }
  @read_backs.swap_remove(clip.id)
  edit file = try @files.get(clip.id)
  if file.clip != clip or file.blocks.size != clip.block_count() { return none }
  if footage.checksum(file.blocks) != clip.checksum { return none }
  file.is_verified = true
  Receipt { clip, drive: @id, vehicle: @vehicle }
}

pub spec fn Drive.has_intact(self, clip: Clip) -> Bool {
  @files.get(clip.id) is some(file) and is_intact(file, clip)
}

spec fn is_intact(file: File, clip: Clip) -> Bool {
  file.clip == clip
    and is_block_count(file.blocks.size, clip)
    and footage.checksum(file.blocks) == clip.checksum
}

spec fn is_block_count(count: Int, clip: Clip) -> Bool {
  size = footage.block_megabytes
  (count - 1) * size < clip.megabytes <= count * size
}

// Erases an unfinished or damaged copy, if there is one.
pub fn Drive.discard(edit self, id: ClipId) {
  claim others_are_untouched(old self, self, id)

  file = @files.get(id) else return
  if file.is_verified { fail Refusal.already_verified }
  @free_megabytes += file.clip.megabytes
  @files.swap_remove(id)
  @read_backs.swap_remove(id)
}
