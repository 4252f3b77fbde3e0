// Clips and copies that several modules' tests use.
import ./drive { Drive, Receipt }
import ./footage { CardId, Clip, ClipId, ClipSize, DriveId, VehicleId }

// Every sample clip has the same file name.
pub fn clip(card: Size = 0, fill: Int = 1, position: Int = 1, megabytes: ClipSize = 100) -> Clip {
  Clip(ClipId { card: CardId(card), fill, position }, "C0001.MP4", megabytes)
}

pub fn write_whole(edit target: Drive, source: Clip) {
  for index in 0..source.block_count() {
    target.write(source, index, source.id.original_block(index))
  }
}

pub fn receipt(source: Clip, on_drive: Size, in_vehicle: Size) -> Receipt {
  var target = Drive(DriveId(on_drive), VehicleId(in_vehicle), source.megabytes)
  write_whole(edit target, source) catch e { panic("the drive is empty, and just large enough") }
  target.verify(source) else panic("the copy is whole")
}
