// Says which clips can go side by side in their fill's folder, with none overwriting another.
import ./footage { CardId, Clip }
import ./shoot

// A name in a fill's folder, as a drive would compare it. Files and folders can't share one.
data Slot { card: CardId, fill: Int, key: Text }

fn file_slot(clip: Clip) -> Slot {
  Slot { card: clip.id.card, fill: clip.id.fill, key: shoot.folder_key(clip.name) }
}

fn folder_slot(clip: Clip) -> Slot {
  Slot { card: clip.id.card, fill: clip.id.fill, key: clip.id.position.zero_pad(3) }
}

// Returns whether each clip goes in its numbered folder.
pub fn numbered(clips: [Clip], is_flat: Bool) -> List<Bool> {
  if is_flat { folders_needed(clips) } else { List.filled(clips.size, true) }
}

// Returns whether each clip has to keep its numbered folder, because another clip of its fill has
// its name, or because a folder that's kept has.
fn folders_needed(clips: [Clip]) -> List<Bool> {
  slots = clips.map(clip => file_slot(clip))
  var first_in = Map<Slot, Int>(), clashing = List<Int>()
  for at, slot in slots {
    if first_in.get(slot) is some(first) {
      clashing.extend([first, at])
    } else {
      first_in[slot] = at
    }
  }

  // A folder that's kept displaces any clip that's named like it, whose folder may displace
  // another.
  var is_needed = List.filled(clips.size, false)
  while clashing.pop() is some(at) {
    if is_needed[at] { continue }
    is_needed[at] = true
    if first_in.get(folder_slot(clips[at])) is some(displaced) { clashing.push(displaced) }
  }

  is_needed
}
