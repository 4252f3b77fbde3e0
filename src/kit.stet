// The crew's equipment, which every station knows from the start.
import ./clearance { Copies }
import ./footage { CardId, ClipId, DriveId, StationId, VehicleId }

pub type Speed = Int where 1 <= it <= 1_000_000             // In megabytes a second.
pub type Capacity = Int where 0 <= it <= 1_000_000_000_000  // In megabytes.

pub fn time_to_move(megabytes: Int, speed: Speed) -> Duration { 1s * megabytes / speed }

pub data DriveInfo {
  id: DriveId,
  name: Text,
  station: StationId,
  vehicle: VehicleId,
  megabytes: Capacity,
  speed: Speed,
}

// A card always goes back to the same station.
pub data CardInfo { id: CardId, name: Text, station: StationId, speed: Speed }

pub data Kit {
  copies: Copies,
  stations: List<Text>,
  vehicles: List<Text>,
  drives: List<DriveInfo>,
  cards: List<CardInfo>,
  // The footage of the whole shoot, which the drives have to make room for.
  expected_megabytes: Int,
  largest_clip_megabytes: Int,
}

pub spec fn Kit.has_ids_in_order(self) -> Bool {
  (every at, info in @drives { Int(info.id) == at })
    and every at, info in @cards { Int(info.id) == at }
}

pub fn Kit.drive(self, id: DriveId) -> read DriveInfo { @drives[Int(id)] }
pub fn Kit.card(self, id: CardId) -> read CardInfo { @cards[Int(id)] }

// Returns the folder that a clip has to itself, which is the same on every drive.
pub fn Kit.folder(self, id: ClipId) -> Text {
  "{@card(id.card).name}/fill-{id.fill}/{id.position.zero_pad(3)}"
}

pub fn Kit.path(self, id: ClipId, name: Str) -> Text { "{@folder(id)}/{name}" }
