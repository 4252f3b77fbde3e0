// Builds shoot files for tests. These types aren't the reader's own, so that a test can list what
// the reader has to refuse. A field that's none is left out, and gets the reader's default.
import json { Json }

pub data Drive {
  name: Text,
  station: Text,
  vehicle: Text,
  megabytes: Int,
  speed: Int,
  unplugged: List<Absence>?,
  fails_at: Int?,
}

pub data Absence { at: Int, until: Int? }
pub data Card { name: Text, station: Text, speed: Int, fills: List<Fill> }
pub data Fill { shoot_seconds: Int?, clips: List<Clip> }
pub data Clip { name: Text, megabytes: Int }
pub data Faults { max_delay_ms: Int }

pub data Listing {
  copies: Int?,
  stations: List<Text>,
  vehicles: List<Text>,
  drives: List<Drive>,
  cards: List<Card>,
  faults: Faults?,
}

Listing is Json

pub fn Listing.text(self) -> Text { json.encode(self) }

pub fn drive(
  name: Str,
  vehicle: Str,
  speed: Int = 100,
  megabytes: Int = 100_000,
  station: Str = "cart",
  unplugged: [Absence] = [],
  fails_at: Int? = none,
) -> Drive {
  absences: List<Absence>? = if unplugged.is_empty() { none } else { copy unplugged }
  Drive { name, station, vehicle, megabytes, speed, unplugged: absences, fails_at }
}

pub fn out(at: Int, until: Int? = none) -> Absence { Absence { at, until } }

pub fn fill(sizes: [Int], shoot_seconds: Int? = none) -> Fill {
  named_fill(sizes.map(size => ("C0001.MP4", size)), shoot_seconds)
}

pub fn named_fill(files: [(Str, Int)], shoot_seconds: Int? = none) -> Fill {
  Fill { shoot_seconds, clips: files.map(((name, megabytes)) => Clip { name, megabytes }) }
}

pub fn card(name: Str, fills: [Fill], speed: Int = 1000, station: Str = "cart") -> Card {
  Card { name, station, speed, fills }
}

// A drive of 100 MB/s copies this card's clip in just over 100 seconds, and reads it back in as
// many.
pub fn card_a() -> Card { card("A", [fill([10_025])]) }

// The stations are those that the cards and drives are at.
pub fn listing(
  drives: [Drive],
  cards: [Card],
  copies: Int? = none,
  vehicles: [Text] = ["bike", "car", "van"],
  max_delay_ms: Int? = none,
) -> Listing {
  stations = Set.of(cards.map(it => it.station) + drives.map(it => it.station)).keys()
  faults = max_delay_ms.map(delay => Faults { max_delay_ms: delay })
  Listing { copies, stations, vehicles, drives, cards, faults }
}
