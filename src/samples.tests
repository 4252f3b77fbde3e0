// Clips, copies and equipment that several modules' tests use.
import ./drive { Drive, Receipt }
import ./footage { CardId, Clip, ClipId, ClipSize, DriveId, Fill, StationId, VehicleId }
import ./kit { Capacity, CardInfo, DriveInfo, Kit, Speed }
import ./shoot { ListedClip, ListedFill }

// Every sample clip has the same file name.
pub fn clip(card: Size = 0, fill: Int = 1, position: Int = 1, megabytes: ClipSize = 100) -> Clip {
  Clip(ClipId { card: CardId(card), fill, position }, "C0001.MP4", megabytes)
}

pub fn write_whole(edit target: Drive, source: Clip) {
  for index in 0..source.block_count() {
    target.write(source, index, source.id.original_block(index))
  }
}

pub fn read_whole(edit target: Drive, source: Clip) {
  for index in 0..source.block_count() { target.read_back(source.id, index) }
}

pub fn verified_copy(edit target: Drive, source: Clip) -> Receipt? {
  write_whole(edit target, source)
  read_whole(edit target, source)
  target.verify(source)
}

pub fn receipt(source: Clip, on_drive: Size, in_vehicle: Size) -> Receipt {
  var target = Drive(DriveId(on_drive), VehicleId(in_vehicle), source.megabytes)
  verdict = verified_copy(edit target, source) catch _ { panic("the drive is just large enough") }
  verdict else panic("the copy is whole")
}

pub fn fill(sizes: [ClipSize], card: Size = 0, number: Int = 1) -> Fill {
  clips = List.filled_by(sizes.size, at => clip(card, number, at + 1, sizes[at]))
  Fill { card: CardId(card), number, clips }
}

// Tells the stations what footage to expect, as reading a shoot file does.
pub fn expecting(equipment: Kit, fills: [ListedFill]) -> Kit {
  Kit {
    ..equipment,
    expected_megabytes: shoot.total_megabytes(fills),
    largest_clip_megabytes: shoot.largest_clip(fills),
  }
}

pub fn listed(sizes: [ClipSize]) -> ListedFill {
  ListedFill { clips: sizes.map(megabytes => ListedClip { name: "C0001.MP4", megabytes }) }
}

// Each drive is given as its vehicle and speed, and is at the station with its own number. There
// are two cards, both at station 0, and two copies are required.
pub fn equipment(
  drives: [(Int, Speed)],
  card_speed: Speed = 100,
  megabytes: Capacity = 100_000,
) -> Kit {
  Kit {
    copies: 2,
    expected_megabytes: 0,
    largest_clip_megabytes: 0,
    stations: List.filled_by(drives.size, at => "station {at}"),
    vehicles: ["van", "car", "bike"],
    drives: List.filled_by(drives.size, at => DriveInfo {
      id: DriveId(at),
      name: "drive {at}",
      station: StationId(at),
      vehicle: VehicleId(drives[at].0),
      megabytes,
      speed: drives[at].1,
    }),
    cards: List.filled_by(2, at => CardInfo {
      id: CardId(at),
      name: "card {at}",
      station: StationId(0),
      speed: card_speed,
    }),
  }
}
