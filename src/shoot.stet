// Reads and checks the crew's description of a shoot.
import json { Json }
import unicode
import ./clearance { Copies }
import ./footage { CardId, ClipSize, DriveId, StationId, VehicleId }
import ./kit { Capacity, CardInfo, DriveInfo, Kit, Speed }

// Only `kit` is told to the stations. They find out the rest as it happens.
pub data Shoot {
  kit: Kit,
  fills: List<List<ListedFill>>,   // For each card.
  unplugged: List<List<Absence>>,  // For each drive.
  fails_at: Map<DriveId, Seconds> = Map(),
  faults: Faults,
}

// The card is in the camera for `shoot_seconds`, from the start of the day or from its last wipe.
pub data ListedFill { shoot_seconds: Seconds = 0, clips: List<ListedClip> }
pub data ListedClip { name: FileName, megabytes: ClipSize }

// With no `until`, the drive never comes back.
pub data Absence { at: Seconds, until: Seconds? = none }
  where until is not some(back) or at < back, "must end after it begins"

pub data Faults {
  lost_percent: Chance = 0,
  repeated_percent: Chance = 0,
  damaged_percent: Chance = 0,
  max_delay_ms: Delay = 10,
}

pub type Seconds = Int where 0 <= it <= 365 * 24 * 3600
pub type Delay = Int where 1 <= it <= 600_000

// If every message were lost or every copy damaged, the stations would keep trying forever.
pub type Chance = Int where 0 <= it <= 99

type Name = Text where is_name(it), "can't be blank or have control characters"

// A card's name becomes a folder's, so it has the same rule as a clip's.
pub type FileName = Text
  where is_file_name(it), "can't be blank, . or .., or have slashes or control characters"

// Returns what's left of a name without its case, its spacing and the characters that can't be
// seen. Every rule about names goes by this, so that "Van" and "van " can't pass for two vehicles,
// and two cards can't share a folder on a drive that ignores case.
fn name_key(name: Str) -> Text {
  var visible = ""
  for c in name.chars {
    if c == blank_braille {
      visible.push(' ')
    } else if not unicode.is_default_ignorable(c) {
      visible.push_char(c)
    }
  }

  with_one_i(unicode.name_key(unicode.words(visible).join(" ")))
}

const blank_braille = '\u{2800}'
const dot_above = '\u{307}'

// Turkish pairs i with İ, and ı with I, so all four are one letter. In lower case, İ is an i with a
// separate dot, which may come after the letter's other accents.
fn with_one_i(lower_case: Str) -> Text {
  var key = "", is_on_i = false
  for c in unicode.nfd(lower_case.replace("ı", "i")).chars {
    if unicode.category(c) is not :nonspacing_mark | :spacing_mark { is_on_i = c == 'i' }
    if not (is_on_i and c == dot_above) { key.push_char(c) }
  }

  key
}

// A blank that one reader sees as a space is nothing at all to another, and no difference of that
// kind may make two vehicles out of one.
fn vehicle_key(name: Str) -> Text { name_key(name).replace(" ", "") }

// Windows also drops the dots and spaces from the end of a folder's name, or a file's.
pub fn folder_key(name: Str) -> Text { name_key(name).trim_end_chars(ascii_set(". ")) }

fn is_name(text: Str) -> Bool {
  not name_key(text).is_empty() and not text.chars.any(c => c.is_unsafe_to_print())
}

fn is_file_name(text: Str) -> Bool {
  is_name(text) and name_key(text) is not "." | ".." and not text.has('/') and not text.has('\\')
}

data Listing {
  copies: Copies = 2,
  stations: List<Name>,
  vehicles: List<Name>,
  drives: List<ListedDrive>,
  cards: List<ListedCard>,
  faults: Faults = Faults {},
}

data ListedDrive {
  name: Name,
  station: Name,
  vehicle: Name,
  megabytes: Capacity,
  speed: Speed,
  unplugged: List<Absence> = [],
  fails_at: Seconds? = none,
}

data ListedCard { name: FileName, station: Name, speed: Speed, fills: List<ListedFill> }

Listing is Json

pub data InvalidShoot { message: Text }

pub fn parse(source: [u8]) -> Shoot {
  claim if succeeds {
    result.kit.has_ids_in_order() and result.kit.has_a_folder_for_each_card()
  }

  listing = json.decode_strict<Listing>(source) catch e { fail InvalidShoot { message: "{e}" } }
  resolve(listing)
}

// Turns names into ids.
fn resolve(listing: Listing) -> Shoot {
  claim if succeeds {
    result.kit.has_ids_in_order() and result.kit.has_a_folder_for_each_card()
  }

  claim if succeeds { result.kit.copies == listing.copies }

  // Each drive is in the vehicle that's listed for it, and no vehicle is there under two spellings.
  claim if succeeds {
    result.kit.vehicles == listing.vehicles
      and listing.vehicles.all_distinct(name => name_key(name))
      and listing.vehicles.all_distinct(name => vehicle_key(name))
      and result.kit.drives.size == listing.drives.size
      and every at, info in result.kit.drives {
        is_as_listed(info, listing.drives[at], listing.vehicles)
      }
  }

  // No two cards would be stored in one folder.
  claim if succeeds {
    listing.cards.all_distinct(listed => folder_key(listed.name))
  }

  stations = Names.of("station", listing.stations)
  vehicles = Names.of("vehicle", listing.vehicles)
  refuse_twins("vehicle", listing.vehicles, name => vehicle_key(name))
  _ = Names.of("drive", listing.drives.map(listed => listed.name))
  refuse_twins("card", listing.cards.map(listed => listed.name), name => folder_key(name))

  // Names with different keys are different. Without this step, the proof needs a long search.
  prove listing.cards.all_distinct(listed => listed.name)

  var drives = List<DriveInfo>(), cards = List<CardInfo>()
  for at, listed in listing.drives {
    invariant drives.size == at

    drives.push(DriveInfo {
      id: DriveId(at),
      name: listed.name,
      station: StationId(stations.position(listed.station)),
      vehicle: VehicleId(vehicles.position(listed.vehicle)),
      megabytes: listed.megabytes,
      speed: listed.speed,
    })
  }

  for at, listed in listing.cards {
    invariant cards.size == at and every i, info in cards { info.name == listing.cards[i].name }

    station = StationId(stations.position(listed.station))
    cards.push(CardInfo { id: CardId(at), name: listed.name, station, speed: listed.speed })
  }

  fills = listing.cards.map(listed => listed.fills)
  Shoot {
    kit: Kit {
      copies: listing.copies,
      stations: listing.stations.map(name => Text(name)),
      vehicles: listing.vehicles.map(name => Text(name)),
      drives,
      cards,
      expected_megabytes: fills.sum(total_megabytes),
      largest_clip_megabytes: largest_clip(fills.flat_map(of_card => of_card)),
    },
    fills,
    unplugged: listing.drives.map(listed => listed.unplugged),
    fails_at: failure_times(listing.drives),
    faults: listing.faults,
  }
}

fn failure_times(drives: [ListedDrive]) -> Map<DriveId, Seconds> {
  var times = Map<DriveId, Seconds>()
  for at, listed in drives {
    if listed.fails_at is some(time) { times[DriveId(at)] = time }
  }

  times
}

fn refuse_twins(kind: Str, names: [Text], key_of: fn(Str) -> Text) {
  claim succeeds == names.all_distinct(name => key_of(name))

  var keys = Set<Text>()
  for at, name in names {
    invariant every key: Text {
      keys.has(key) == any i in 0..at { key_of(names[i]) == key }
    }

    if not keys.add(key_of(name)) { fail listed_twice(kind, name) }
  }
}

fn listed_twice(kind: Str, name: Str) -> InvalidShoot {
  InvalidShoot { message: "the {kind} \"{name}\" is listed twice" }
}

spec fn is_as_listed(info: DriveInfo, listed: ListedDrive, vehicles: [Text]) -> Bool {
  info.name == listed.name
    and vehicles.get(Int(info.vehicle)) is some(vehicle)
    and name_key(vehicle) == name_key(listed.vehicle)
}

pub fn total_megabytes(fills: [ListedFill]) -> Int {
  fills.sum(fill => fill.clips.sum(clip => clip.megabytes))
}

pub fn largest_clip(fills: [ListedFill]) -> Int {
  fills.flat_map(fill => fill.clips.map(clip => clip.megabytes)).max() else 0
}

// The position of each name in one of the crew's lists, by its key.
type Names { kind: Text, positions: Map<Text, Int> }

fn Names.of(kind: Str, names: [Text]) -> Names {
  claim if succeeds { names.all_distinct(name => name_key(name)) }
  claim if succeeds {
    every key, at in result.positions { names.get(at) is some(name) and name_key(name) == key }
  }

  var positions = Map<Text, Int>()
  for at, name in names {
    key = name_key(name)
    if positions.has(key) { fail listed_twice(kind, name) }
    positions[key] = at
  }

  Names { kind, positions }
}

fn Names.position(self, name: Str) -> Int {
  @positions.get(name_key(name))
    else fail InvalidShoot { message: "the {@kind} \"{name}\" isn't listed" }
}
