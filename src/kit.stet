// The crew's equipment, which every station knows from the start.
import ./clearance { Copies }
import ./footage { CardId, ClipId, DriveId, StationId, VehicleId }

pub type Speed = Int where 1 <= it <= 1_000_000             // In megabytes a second.
pub type Capacity = Int where 0 <= it <= 1_000_000_000_000  // In megabytes.

pub fn time_to_move(megabytes: Int, speed: Speed) -> Duration { 1s * megabytes / speed }

pub data DriveInfo {
  id: DriveId,
  name: Text,
  station: StationId,
  vehicle: VehicleId,
  megabytes: Capacity,
  speed: Speed,
}

// A card always goes back to the same station.
pub data CardInfo { id: CardId, name: Text, station: StationId, speed: Speed }

pub data Kit {
  copies: Copies,
  stations: List<Text>,
  vehicles: List<Text>,
  drives: List<DriveInfo>,
  cards: List<CardInfo>,
  // The footage of the whole shoot, which the drives have to make room for.
  expected_megabytes: Int,
  largest_clip_megabytes: Int,
}

pub spec fn Kit.has_ids_in_order(self) -> Bool {
  (every at, info in @drives { Int(info.id) == at })
    and every at, info in @cards { Int(info.id) == at }
}

pub fn Kit.drive(self, id: DriveId) -> read DriveInfo { @drives[Int(id)] }
pub fn Kit.card(self, id: CardId) -> read CardInfo { @cards[Int(id)] }

fn Kit.fill_folder(self, id: ClipId) -> Text { "{@card(id.card).name}/fill-{id.fill}" }

// Returns a clip's numbered folder, which is the same on every drive. The timeline calls the clip
// by this, even if its path leaves the number out.
pub fn Kit.folder(self, id: ClipId) -> Text { "{@fill_folder(id)}/{id.position.zero_pad(3)}" }

pub fn Kit.path(self, id: ClipId, name: Str, is_numbered: Bool = true) -> Text {
  claim result == @spelled_path(id, name, is_numbered)

  if is_numbered { "{@folder(id)}/{name}" } else { "{@fill_folder(id)}/{name}" }
}

pub spec fn Kit.spelled_path(self, id: ClipId, name: [u8], is_numbered: Bool) -> [u8] {
  opaque
  info = @cards.get(Int(id.card)) else return []
  info.name + "/" + ("fill-" + signed_decimal(id.fill) + "/" + within_fill(id, name, is_numbered))
}

spec fn within_fill(id: ClipId, name: [u8], is_numbered: Bool) -> [u8] {
  if is_numbered { zero_padded(id.position, 3) + "/" + name } else { name }
}

pub spec fn Kit.has_a_folder_for_each_card(self) -> Bool {
  @cards.all_distinct(info => info.name) and every info in @cards { not info.name.has('/') }
}

// Different clips have different paths, whatever they and their cards are called, unless two of one
// fill have the same name and neither is in its numbered folder.
pub proof fn paths_differ(
  equipment: Kit,
  a: ClipId,
  a_name: Str,
  is_a_numbered: Bool,
  b: ClipId,
  b_name: Str,
  is_b_numbered: Bool,
) {
  require equipment.has_a_folder_for_each_card(), a != b
  require 0 <= Int(a.card) < equipment.cards.size, 0 <= Int(b.card) < equipment.cards.size
  require not a_name.has('/'), not b_name.has('/')
  require is_a_numbered or is_b_numbered or a.card != b.card or a.fill != b.fill or a_name != b_name
  claim equipment.spelled_path(a, a_name, is_a_numbered)
    != equipment.spelled_path(b, b_name, is_b_numbered)

  // Equal paths would have the same folders, and each folder's name gives back part of the id.
  a_file = within_fill(a, a_name, is_a_numbered)
  b_file = within_fill(b, b_name, is_b_numbered)
  a_fill = "fill-" + signed_decimal(a.fill)
  b_fill = "fill-" + signed_decimal(b.fill)
  splits_at_first_slash(
    equipment.cards[Int(a.card)].name,
    a_fill + "/" + a_file,
    equipment.cards[Int(b.card)].name,
    b_fill + "/" + b_file,
  )
  splits_at_first_slash(a_fill, a_file, b_fill, b_file)  // The fills' folders match.

  // So do the clips' folders, if they have any.
  splits_at_first_slash(zero_padded(a.position, 3), a_name, zero_padded(b.position, 3), b_name)
  distinct_ints_print_differently(a.fill, b.fill)  // So the fills are the same.
  int_reads_back(a.position, 3)                    // One folder's name gives back its position.
  int_reads_back(b.position, 3)                    // So does the other's.
}

proof fn splits_at_first_slash(a: [u8], a_rest: [u8], b: [u8], b_rest: [u8]) {
  require not a.has('/'), not b.has('/')
  claim if a + "/" + a_rest == b + "/" + b_rest { a == b and a_rest == b_rest }
}
