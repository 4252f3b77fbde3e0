// Reads and checks the crew's description of a shoot.
import json { Json }
import ./clearance { Copies }
import ./footage { CardId, ClipSize, DriveId, StationId, VehicleId }
import ./kit { Capacity, CardInfo, DriveInfo, Kit, Speed }
import ./names { FileName, Name, name_key, path_key, vehicle_key }

// Only `kit` is told to the stations. They find out the rest as it happens.
pub data Shoot {
  kit: Kit,
  fills: List<List<ListedFill>>,   // For each card.
  unplugged: List<List<Absence>>,  // For each drive.
  fails_at: Map<DriveId, Seconds> = Map(),
  faults: Faults,
}

// The card is in the camera for `shoot_seconds`, from the start of the day or from its last wipe.
pub data ListedFill { shoot_seconds: Seconds = 0, clips: List<ListedClip> }
pub data ListedClip { name: FileName, megabytes: ClipSize }

// With no `until`, the drive never comes back.
pub data Absence { at: Seconds, until: Seconds? = none }
  where until is not some(back) or at < back, "must end after it begins"

pub data Faults {
  lost_percent: Chance = 0,
  repeated_percent: Chance = 0,
  damaged_percent: Chance = 0,
  max_delay_ms: Delay = 10,
}

pub type Seconds = Int where 0 <= it <= 365 * 24 * 3600
pub type Delay = Int where 1 <= it <= 600_000

// If every message were lost or every copy damaged, the stations would keep trying forever.
pub type Chance = Int where 0 <= it <= 99

data Listing {
  copies: Copies = 2,
  stations: List<Name>,
  vehicles: List<Name>,
  drives: List<ListedDrive>,
  cards: List<ListedCard>,
  faults: Faults = Faults {},
}

data ListedDrive {
  name: Name,
  station: Name,
  vehicle: Name,
  megabytes: Capacity,
  speed: Speed,
  unplugged: List<Absence> = [],
  fails_at: Seconds? = none,
}

data ListedCard { name: FileName, station: Name, speed: Speed, fills: List<ListedFill> }

Listing is Json

pub data InvalidShoot { message: Text }

pub fn parse(source: [u8]) -> Shoot {
  claim if succeeds {
    result.kit.has_ids_in_order() and result.kit.has_a_folder_for_each_card()
  }

  listing = json.decode_strict<Listing>(source) catch e { fail InvalidShoot { message: "{e}" } }
  resolve(listing)
}

// Turns names into ids.
fn resolve(listing: Listing) -> Shoot {
  claim if succeeds {
    result.kit.has_ids_in_order() and result.kit.has_a_folder_for_each_card()
  }

  claim if succeeds { result.kit.copies == listing.copies }

  // Each drive is in the vehicle that's listed for it, and no vehicle is there under two spellings.
  claim if succeeds {
    result.kit.vehicles == listing.vehicles
      and listing.vehicles.all_distinct(name => vehicle_key(name))
      and result.kit.drives.size == listing.drives.size
      and every at, info in result.kit.drives {
        is_as_listed(info, listing.drives[at], listing.vehicles)
      }
  }

  // No two cards would be stored in one folder.
  claim if succeeds { listing.cards.all_distinct(listed => path_key(listed.name)) }

  refuse_repeats(listing)
  stations = Lookup("station", listing.stations)
  vehicles = Lookup("vehicle", listing.vehicles)

  // Names with different keys are different. Without this step, the proof needs a long search.
  prove listing.cards.all_distinct(listed => listed.name)

  var drives = List<DriveInfo>(), cards = List<CardInfo>()
  for at, listed in listing.drives {
    invariant drives.size == at

    drives.push(DriveInfo {
      id: DriveId(at),
      name: listed.name,
      station: StationId(stations.position(listed.station)),
      vehicle: VehicleId(vehicles.position(listed.vehicle)),
      megabytes: listed.megabytes,
      speed: listed.speed,
    })
  }

  for at, listed in listing.cards {
    invariant cards.size == at and every i, info in cards { info.name == listing.cards[i].name }

    station = StationId(stations.position(listed.station))
    cards.push(CardInfo { id: CardId(at), name: listed.name, station, speed: listed.speed })
  }

  fills = listing.cards.map(listed => listed.fills)
  Shoot {
    kit: Kit {
      copies: listing.copies,
      stations: listing.stations.map(name => Text(name)),
      vehicles: listing.vehicles.map(name => Text(name)),
      drives,
      cards,
      expected_megabytes: fills.sum(total_megabytes),
      largest_clip_megabytes: largest_clip(fills.flat_map(of_card => of_card)),
    },
    fills,
    unplugged: listing.drives.map(listed => listed.unplugged),
    fails_at: failure_times(listing.drives),
    faults: listing.faults,
  }
}

fn failure_times(drives: [ListedDrive]) -> Map<DriveId, Seconds> {
  var times = Map<DriveId, Seconds>()
  for at, listed in drives {
    if listed.fails_at is some(time) { times[DriveId(at)] = time }
  }

  times
}

fn refuse_repeats(listing: Listing) {
  claim if succeeds {
    listing.stations.all_distinct(name => name_key(name))
      and listing.vehicles.all_distinct(name => vehicle_key(name))
      and listing.drives.all_distinct(listed => name_key(listed.name))
      and listing.cards.all_distinct(listed => path_key(listed.name))
  }

  refuse_twins("station", listing.stations, name => name_key(name))

  // The second would refuse the same lists alone. The first has the message name a plain repeat, if
  // there is one, before a name that only differs from another in where its words break.
  refuse_twins("vehicle", listing.vehicles, name => name_key(name))
  refuse_twins("vehicle", listing.vehicles, name => vehicle_key(name))

  refuse_twins("drive", listing.drives.map(listed => listed.name), name => name_key(name))
  refuse_twins("card", listing.cards.map(listed => listed.name), name => path_key(name))
}

fn refuse_twins(kind: Str, listed: [Text], key_of: fn(Str) -> Text) {
  claim succeeds == listed.all_distinct(name => key_of(name))

  var keys = Set<Text>()
  for at, name in listed {
    invariant every key: Text {
      keys.has(key) == any i in 0..at { key_of(listed[i]) == key }
    }

    if not keys.add(key_of(name)) {
      fail InvalidShoot { message: "the {kind} \"{name}\" is listed twice" }
    }
  }
}

spec fn is_as_listed(info: DriveInfo, listed: ListedDrive, vehicles: [Text]) -> Bool {
  info.name == listed.name
    and vehicles.get(Int(info.vehicle)) is some(vehicle)
    and name_key(vehicle) == name_key(listed.vehicle)
}

pub fn total_megabytes(fills: [ListedFill]) -> Int {
  fills.sum(fill => fill.clips.sum(clip => clip.megabytes))
}

pub fn largest_clip(fills: [ListedFill]) -> Int {
  fills.flat_map(fill => fill.clips.map(clip => clip.megabytes)).max() else 0
}

// The position of each name in one of the crew's lists, by its key.
type Lookup { kind: Text, positions: Map<Text, Int> }

fn Lookup.new(kind: Str, listed: [Text]) -> Lookup {
  claim every key, at in result.positions { listed.get(at) is some(name) and name_key(name) == key }

  var positions = Map<Text, Int>()
  for at, name in listed { positions[name_key(name)] = at }
  Lookup { kind, positions }
}

fn Lookup.position(self, name: Str) -> Int {
  @positions.get(name_key(name))
    else fail InvalidShoot { message: "the {@kind} \"{name}\" isn't listed" }
}
