import random
import unicode
import ./footage { ClipId }

const listing = """
  \{
    "stations": ["cart", "truck"],
    "vehicles": ["van", "car"],
    "drives": [
      \{"name": "red", "station": "truck", "vehicle": "car", "megabytes": 900, "speed": 400},
      \{"name": "blue", "station": "cart", "vehicle": " Car", "megabytes": 800, "speed": 300,
        "unplugged": [\{"at": 5, "until": 9}]}
    ],
    "cards": [
      \{"name": "A", "station": "cart", "speed": 90,
        "fills": [\{"clips": [\{"name": "C1.MP4", "megabytes": 70}]}]}
    ],
    "faults": \{"lost_percent": 20}
  }
  """

// Returns why the listing is refused once `from` is replaced.
fn refusal(from: Str, to: Str) -> Text {
  _ = parse(listing.replace(from, to)) catch e { return e.message }
  "accepted"
}

test "names become ids, whatever their case" {
  read = parse(listing)
  expect read.kit.copies == 2 and read.faults == Faults { lost_percent: 20 }
  expect read.kit.drives.map(info => (Int(info.station), Int(info.vehicle))) == [(1, 1), (0, 1)]
  expect read.unplugged == [[], [Absence { at: 5, until: 9 }]]
  expect read.kit.path(ClipId { card: CardId(0), fill: 2, position: 1 }, "C1.MP4")
    == "A/fill-2/001/C1.MP4"
}

test "the crew's copies and each card's station are kept" {
  changed = listing.replace(`"stations"`, `"copies": 3, "stations"`)
  read = parse(changed.replace(`"A", "station": "cart"`, `"A", "station": "TRUCK"`))
  expect read.kit.copies == 3 and read.kit.cards.map(info => Int(info.station)) == [1]
}

test "each number is accepted up to its limit, and no further" {
  (from, field, low, high) = each(
    (`"megabytes": 70`, "megabytes", 1, 100_000_000),
    (`"megabytes": 900`, "megabytes", 0, 1_000_000_000_000),
    (`"speed": 400`, "speed", 1, 1_000_000),
    (`"until": 9`, "until", 6, 31_536_000),
    (`"lost_percent": 20`, "damaged_percent", 0, 99),
    (`"lost_percent": 20`, "max_delay_ms", 1, 600_000),
  )

  for value in [low - 1, low, high, high + 1] {
    expect (refusal(from, "\"{field}\": {value}") == "accepted") == (low <= value <= high)
  }
}

test "a drive may fail at any time that can be listed" {
  time = each(-1, 0, 31_536_000, 31_536_001)
  changed = listing.replace(`"speed": 300`, "\"speed\": 300, \"fails_at\": {time}")
  if 0 <= time <= 31_536_000 {
    expect parse(changed).fails_at == Map.of_pairs([(DriveId(1), Seconds(time))])
  } else {
    expect parse(changed) fails InvalidShoot { .. }
  }
}

test "the stations are told how much footage to expect, and the largest clip" {
  second_fill = `70}]}, {"clips": [{"name": "a", "megabytes": 90}, {"name": "b", "megabytes": 5}]}`
  read = parse(listing.replace(`70}]}`, second_fill))
  expect read.kit.expected_megabytes == 165 and read.kit.largest_clip_megabytes == 90
}

test "a misspelled or repeated vehicle can't pass for another one" {
  expect refusal(`" Car"`, `"carr"`) == `the vehicle "carr" isn't listed`
  expect refusal(`"van"`, `"CAR "`) == `the vehicle "car" is listed twice`
}

test "a vehicle that's plainly repeated is named before one that's only spaced differently" {
  expect refusal(`"van"`, `"grip van", "gripvan", "CAR"`) == `the vehicle "car" is listed twice`
}

// Draws any character that has a Unicode property and that a name may have.
fn drawn_char(edit rng: random.Rng, property: Str) -> Char {
  bounds = unicode.property_ranges(property) else panic("Unicode has this property")
  loop {
    at = 2 * rng.below(bounds.size / 2)
    code = bounds[at] + rng.below(bounds[at + 1] - bounds[at] + 1)
    if Char.of(u32(code)) is some(c) and not c.is_unsafe_to_print() { return c }
  }
}

fn drawn_space(edit rng: random.Rng) -> Char {
  if rng.chance(0.2) { '\u{2800}' } else { drawn_char(edit rng, "White_Space") }
}

// Returns a name that reads the same, with invisible characters anywhere, and any spaces at its
// ends and between its words.
fn disguised(edit rng: random.Rng, name: Str) -> Text {
  var twin = ""
  for c in " {name} ".chars {
    if c != ' ' {
      twin.push_char(c)
    } else {
      for _ in 0..=rng.below(2) { twin.push_char(drawn_space(edit rng)) }
    }

    if rng.chance(0.3) {
      twin.push_char(drawn_char(edit rng, "Default_Ignorable_Code_Point"))
    }
  }

  twin
}

test "a name means the same, whatever is hidden in it" (seed: Int) {
  var rng = random.new(seed)
  name = each("van", "grip van 2")
  twin = disguised(edit rng, name)

  // Nothing can be listed under both.
  card = `"station": "cart", "speed": 1, "fills": []`
  drive = `"station": "cart", "vehicle": "car", "megabytes": 1, "speed": 1`
  for (list, entry) in [
    ("stations", `"NAME"`),
    ("vehicles", `"NAME"`),
    ("cards", "\{\"name\": \"NAME\", {card}}"),
    ("drives", "\{\"name\": \"NAME\", {drive}}"),
  ] {
    start = "\"{list}\": ["
    both = "{entry.replace("NAME", name)}, {entry.replace("NAME", twin)}, "
    expect refusal(start, start + both).ends_with("is listed twice")
  }

  // Drives that are said to be in one and the other travel together.
  renamed = listing.replace(`"car"`, "\"{name} b\"").replace(`" Car"`, "\"{twin}b\"")
  expect parse(renamed).kit.drives.map(info => Int(info.vehicle)) == [1, 1]
}

fn are_one_vehicle(name: Str, twin: Str) -> Bool {
  refusal(`"van"`, "\"{name}\", \"{twin}\"").ends_with("is listed twice")
}

// Letters with awkward cases, and marks that go above, below and after them.
fn drawn_word(edit rng: random.Rng) -> Text {
  letters = "iIıİíịįjßﬁςz".char_list()
  marks = "\u{301}\u{307}\u{323}\u{328}\u{903}\u{302E}".char_list()
  var word = ""
  for _ in 0..=rng.below(3) {
    word.push_char(letters[rng.below(letters.size)])
    for _ in 0..rng.below(3) { word.push_char(marks[rng.below(marks.size)]) }
  }

  word
}

// Returns the word as someone else might type it, in English or in Turkish.
fn retyped(edit rng: random.Rng, word: Str) -> Text {
  forms_of_i: List<Text> = ["i", "I", "ı", "İ"]
  match rng.below(5) {
    0 => unicode.upper(word)
    1 => unicode.lower(word)
    2 => unicode.nfc(word)
    3 => unicode.nfd(word)
    else => word.replace(forms_of_i[rng.below(4)], forms_of_i[rng.below(4)])
  }
}

test "a vehicle is one vehicle, however its case, its accents and its i's are typed" (seed: Int) {
  var rng = random.new(seed)
  name = drawn_word(edit rng)
  var twin = name
  for _ in 0..12 {
    twin = retyped(edit rng, twin)
    expect are_one_vehicle(name, twin)
  }
}

test "a vehicle is one vehicle, wherever its spaces and blanks are" (seed: Int) {
  var rng = random.new(seed), twin = ""
  for c in "gripvan2".chars {
    twin.push_char(c)
    if rng.chance(0.3) { twin.push(' ') }
  }

  expect are_one_vehicle("grip van 2", disguised(edit rng, twin))
}

test "other letters, accents and Braille cells still tell vehicles apart" {
  (name, other) = each(
    ("sari", "sarj"),
    ("sari", "sarí"),
    ("iz", "iż"),
    ("i2", "i2\u{307}"),
    ("van", "van\u{2801}"),
  )

  expect refusal(`"van"`, "\"{name}\", \"{other}\"") == "accepted"
}

test "dots and spaces make no difference at the end of a card's name, and do anywhere else" {
  twin = each("A.", "a...", "A .", "A. . ", `A.\u200B`, `A\u00A0.`)
  card = `"cards": [{"name": "NAME", "station": "cart", "speed": 1, "fills": []}, `
  expect refusal(`"cards": [`, card.replace("NAME", twin)) == `the card "A" is listed twice`
  for other in [".A", "A.B", "A,"] {
    expect refusal(`"cards": [`, card.replace("NAME", other)) == "accepted"
  }

  expect refusal(`"van"`, `"car."`) == "accepted" and refusal(`"blue"`, `"red."`) == "accepted"
}

test "a name that reads as blank, . or .. is refused like one" (seed: Int) {
  var rng = random.new(seed)
  twin = disguised(edit rng, each("", ".", ".."))
  expect refusal("C1.MP4", twin).starts_with(`"cards[0].fills[0].clips[0].name": can't be`)
  expect refusal(`"A"`, "\"{twin}\"").starts_with(`"cards[0].name": can't be`)
  expect refusal("van", disguised(edit rng, "")).starts_with(`"vehicles[0]": can't be`)
}

test "a mistake is refused, with where it is" {
  expect refusal(`"blue"`, `"Red"`) == `the drive "Red" is listed twice`
  expect refusal(`"station": "truck"`, `"station": "bus"`) == `the station "bus" isn't listed`
  expect refusal(`"stations"`, `"copies": 0, "stations"`) == `"copies": must be at least 1`
  expect refusal(`"stations"`, `"copys": 3, "stations"`)
    == `line 2: the name at column 3 isn't allowed here`
  expect refusal(`"speed": 90`, `"speed": 0`) == `"cards[0].speed": must be 1 to 1000000`
  expect refusal(`"until": 9`, `"until": 5`) == `"drives[1].unplugged[0]": must end after it begins`
  expect refusal(`"lost_percent": 20`, `"lost_percent": 100`)
    == `"faults.lost_percent": must be 0 to 99`
}

test "a name can't lead out of its folder" {
  for name in ["..", "../1/C1.MP4", `a\\b`, " ", `a\nb`] {
    expect refusal("C1.MP4", name).starts_with(`"cards[0].fills[0].clips[0].name": can't be`)
    expect refusal(`"A"`, "\"{name}\"").starts_with(`"cards[0].name": can't be`)
  }
}

test "a damaged listing is read or refused, and never panics" (position: u16, new_byte: u8?) {
  var input = copy listing.bytes
  index = Int(position) % input.size
  if new_byte is some(byte) { input[index] = byte } else { input.truncate(index) }
  _ = parse(input) catch _ { return }
}
