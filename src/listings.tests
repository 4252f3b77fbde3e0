// Builds shoot files for tests.

// `more` has any other fields, each after a comma.
pub fn drive(name: Str, vehicle: Str, more: Str = "", speed: Int = 100, at: Str = "cart") -> Text {
  place = "\"station\": \"{at}\", \"vehicle\": \"{vehicle}\""
  "\{\"name\": \"{name}\", {place}, \"megabytes\": 100000, \"speed\": {speed}{more}}"
}

pub fn sized(drive_text: Str, megabytes: Int) -> Text {
  drive_text.replace("100000", "{megabytes}")
}

pub fn dies(at: Int) -> Text { ", \"fails_at\": {at}" }
pub fn out(at: Int, until: Int) -> Text { ", \"unplugged\": [\{\"at\": {at}, \"until\": {until}}]" }

pub fn fill(sizes: [Int], shoot_seconds: Int = 0) -> Text {
  named_fill(sizes.map(size => ("C0001.MP4", size)), shoot_seconds)
}

pub fn named_fill(files: [(Str, Int)], shoot_seconds: Int = 0) -> Text {
  clips: List<Text> = files.map(((name, size)) => "\{\"name\": \"{name}\", \"megabytes\": {size}}")
  "\{\"shoot_seconds\": {shoot_seconds}, \"clips\": [{clips.join(", ")}]}"
}

pub fn card(name: Str, fills: [Text], speed: Int = 1000) -> Text {
  "\{\"name\": \"{name}\", \"station\": \"cart\", \"speed\": {speed}, \"fills\": [{fills.join(", ")}]}"
}

// A drive of 100 MB/s copies this card's clip in just over 100 seconds, and reads it back in as
// many.
pub fn card_a() -> Text { card("A", [fill([10_025])]) }

// There's a second station only if a drive is at it.
pub fn listing(drives: [Text], cards: [Text], more: Str = "") -> Text {
  stations = if drives.any(text => text.contains("truck")) { `"cart", "truck"` } else { `"cart"` }
  """
    \{"stations": [{stations}], "vehicles": ["bike", "car", "van"],
      "drives": [{drives.join(", ")}], "cards": [{cards.join(", ")}]{more}}
    """
}
