import random
import ./footage { ClipId }

fn named(names: [Text], card: Int = 0, fill: Int = 1) -> List<Clip> {
  List.filled_by(names.size, at => {
    Clip(ClipId { card: CardId(card), fill, position: at + 1 }, names[at], 1)
  })
}

test "only clips that share a name need their folders" {
  expect folders_needed([]) == []
  expect folders_needed(named(["a.mov", "a.wav", "b.mov"])) == [false, false, false]
  expect folders_needed(named(["a", "b", "a", "a"])) == [true, false, true, true]
}

test "names that a drive could take for one count as the same" {
  twin = each("É.MOV", "e\u{301}.mov", "é.mov.", "é.mov ", "é\u{200B}.mov")
  expect folders_needed(named(["é.mov", "e.mov", twin])) == [true, false, true]
}

test "a name can be used again in another fill, or on another card" {
  others = named(["a", "001"], fill: 2) + named(["a", "002"], card: 1)
  expect folders_needed(named(["a", "a"]) + others) == [true, true, false, false, false, false]
}

test "a clip that's named like a folder only needs its own if that one is kept" {
  expect folders_needed(named(["002", "001", "003"])) == [false, false, false]
  expect folders_needed(named(["a", "a", "002.", "005", "2"])) == [true, true, true, false, false]
  expect folders_needed(named(["002", "003", "a", "a"])) == [true, true, true, true]
}

// Starts with every clip of a fill side by side, and moves those that clash until none do. Of the
// names that are drawn below, only case and a last dot make two the same.
fn slowly_needed(names: [Text]) -> List<Bool> {
  var is_moved = List.filled(names.size, false)
  loop {
    shown = List.filled_by(names.size, at => {
      if is_moved[at] { "00{at + 1}" } else { names[at].trim_suffix(".").lower_ascii() }
    })

    next = List.filled_by(names.size, at => is_moved[at] or shown.count(s => s == shown[at]) > 1)
    if next == is_moved { return next }
    is_moved = next
  }
}

test "the folders that are kept are those of a slow model" (seed: Int) {
  var rng = random.new(seed)
  pool: List<Text> = ["a", "A", "a.", "b", "c", "001", "002", "003", "004", "005.", "006", "1"]
  var clips = List<Clip>(), expected = List<Bool>()
  for (card, fill) in [(0, 1), (0, 2), (1, 1)] {
    names = List.filled_by(rng.below(8), _ => pool[rng.below(pool.size)])
    clips.append(named(names, card, fill))
    expected.append(slowly_needed(names))
  }

  expect folders_needed(clips) == expected
}
