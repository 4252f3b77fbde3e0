import random
import ./footage { CardId, ClipId, DriveId }
import ./listings { card, drive, listing, named_fill }
import ./samples

// Names are made of pieces that look like a path's own parts, that differ only in case or in how an
// accent is typed, or that take up no columns or two.
const pieces: List<Text> = [
  "A",
  "a",
  " ",
  ".",
  "fill-1",
  "001",
  "é",
  "e\u{301}",
  "日本",
  "\u{200B}",
  "\u{A0}",
  "\u{FFFD}",
  "\"",
]

// These would divide a path, or be changed or dropped when the table is printed.
const forbidden: List<Text> = [
  "/",
  "\\",
  "\t",
  "\n",
  "\u{1B}",
  "\u{85}",
  "\u{200E}",
  "\u{200F}",
  "\u{61C}",
  "\u{202E}",
  "\u{2066}",
]

fn odd_name(edit rng: random.Rng) -> Text {
  List.filled_by(1 + rng.below(3), _ => pieces[rng.below(pieces.size)]).join("")
}

// Every card is filled twice with clips of these names.
fn with_names(cards: [Text], clips: [Text]) -> Text {
  drives = [
    drive("red", "van", speed: 400, megabytes: 90_000),
    drive("blue", "car", speed: 400, megabytes: 90_000),
  ]

  fill = named_fill(clips.map(name => (name[..], 7)))
  entries = cards.map(name => card(name, [fill, fill], speed: 100))
  listing(drives, entries, vehicles: ["van", "car"]).text()
}

// Windows ignores case, and drops the dots and spaces from the end of a folder's name.
fn as_stored(folder: Str) -> Text {
  var stored = unicode.name_key(folder)
  while stored.ends_with(".") or stored.ends_with(" ") { _ = stored.pop() }
  stored
}

fn expect_a_folder_for_each_clip(cards: [Text], clips: [Text]) {
  script = shoot.parse(with_names(cards, clips))
  printed = locations(script.kit, simulation.run(script, seed: 1), is_flat: false)
  lines = printed.lines()[1..]
  expect lines.size == cards.size * 2 * clips.size

  var folders = Set<List<Text>>()
  for at, line in lines {
    name = cards[at / (2 * clips.size)]
    position = at % clips.size
    path = "{name}/fill-{at / clips.size % 2 + 1}/{(position + 1).zero_pad(3)}/{clips[position]}"
    expect line.strip_prefix(path)?.trim() == "7  red (van), blue (car)"
    expect folders.add(line.cut_last('/').0.split('/').map(folder => as_stored(folder)))
  }
}

// Returns a name that's made of the pieces as someone would read it out.
fn as_read(name: Str) -> Text {
  unicode.name_key(name.replace("\u{200B}", "").replace("\u{A0}", " ").words().list().join(" "))
}

fn is_allowed(name: Str) -> Bool { as_read(name) is not "" | "." | ".." }

test "odd names are printed as they were given, and no two clips share a folder" (seed: Int) {
  var rng = random.new(seed)
  var cards = List.filled_by(3, _ => odd_name(edit rng))
  if rng.chance(0.5) { cards[rng.below(2)] = cards[2] + odd_name(edit rng) }  // A near twin.
  clips = List.filled_by(2, _ => odd_name(edit rng))
  is_repeated = Set.of(cards.map(name => as_stored(as_read(name)))).size < cards.size
  if is_repeated or not (cards + clips).all(name => is_allowed(name)) {
    expect shoot.parse(with_names(cards, clips)) fails shoot.InvalidShoot { .. }
  } else {
    expect_a_folder_for_each_clip(cards, clips)
  }
}

test "with --flat, odd names are printed as given, and no clip is in another's way" (seed: Int) {
  var rng = random.new(seed)
  var clips = List.filled_by(3, _ => odd_name(edit rng))
  for _ in 0..3 {
    near = if rng.chance(0.5) { clips[rng.below(clips.size)] } else { "00{1 + rng.below(6)}" }
    clips.insert(rng.below(clips.size), near + ["", ".", " ", odd_name(edit rng)][rng.below(4)])
  }

  clips.retain(name => is_allowed(name))
  script = shoot.parse(with_names(["A"], clips))
  lines = locations(script.kit, simulation.run(script, seed: 1), is_flat: true).lines()[1..]
  expect lines.size == 2 * clips.size

  // A file can't be stored under the name of another, or of a folder.
  var stored = Set<(Int, Text)>()
  for at, line in lines {
    fill = at / clips.size + 1
    rest = line.strip_prefix("A/fill-{fill}/") else panic("it's in its fill's folder")
    (name, number) = (clips[at % clips.size], "00{at % clips.size + 1}")
    expect rest.trim_prefix("{number}/").strip_prefix(name)?.trim() == "7  red (van), blue (car)"
    expect stored.add((fill, as_stored(if rest.has('/') { number } else { name })))
  }
}

test "a card can't have a name that would print, or be stored, as another's" {
  for twin in forbidden.map(piece => "é{piece}") + ["É", " é", "é\u{A0}", "e\u{301}"] {
    expect shoot.parse(with_names(["é", twin], ["C1.MP4"])) fails shoot.InvalidShoot { .. }
  }
}

test "a clip can't have a name that would print as another" {
  for piece in forbidden {
    expect shoot.parse(with_names(["A"], ["C{piece}1.MP4"])) fails shoot.InvalidShoot { .. }
  }
}

test "the thousandth clip of a fill doesn't share the first one's folder" {
  script = shoot.parse(with_names(["A"], ["C"]))
  paths = [1, 1000, 1001].map(
    position => script.kit.path(ClipId { card: CardId(0), fill: 1, position }, "C")
  )
  expect paths == ["A/fill-1/001/C", "A/fill-1/1000/C", "A/fill-1/1001/C"]
}

// Nothing is shot, so the drives only hold what a test puts on them. Drives 0 and 1 travel
// together.
fn idle_shoot() -> Shoot {
  equipment = samples.equipment([(0, 400), (0, 400), (1, 400)])
  Shoot { kit: equipment, fills: [[], []], unplugged: [[], [], []], faults: shoot.Faults {} }
}

test "two copies in one vehicle are both listed but count once, and an unverified one is neither" {
  script = idle_shoot()
  var run = simulation.run(script, seed: 1)
  for id in 0..2 {
    _ = samples.verified_copy(edit run.gear.drive(DriveId(id)), samples.clip())
  }

  samples.write_whole(edit run.gear.drive(DriveId(2)), samples.clip())
  _ = run.gear.unplug(DriveId(2))
  expect whereabouts(samples.clip(), script.kit, run)
    == "drive 0 (van), drive 1 (van); needs 1 more, but drive 2 is unplugged"
}
