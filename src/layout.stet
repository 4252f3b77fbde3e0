// Says which clips can go side by side in their fill's folder, with none overwriting another.
import ./footage { CardId, Clip }
import ./names

// A name in a fill's folder, as a drive would compare it. Files and folders can't share one.
data Slot { card: CardId, fill: Int, key: Text }

fn file_slot(clip: Clip) -> Slot {
  Slot { card: clip.id.card, fill: clip.id.fill, key: names.path_key(clip.name) }
}

fn folder_slot(clip: Clip) -> Slot {
  Slot { card: clip.id.card, fill: clip.id.fill, key: clip.id.position.zero_pad(3) }
}

// Says whether another clip, or a folder that's kept, has a clip's name in its fill.
spec fn is_blocked(at: Int, clips: [Clip], is_kept: [Bool]) -> Bool {
  clip = clips.get(at) else return false
  any other in 0..clips.size {
    (other != at and file_slot(clips[other]) == file_slot(clip))
      or (is_kept.get(other) == true and folder_slot(clips[other]) == file_slot(clip))
  }
}

// Returns whether each clip goes in its numbered folder.
pub fn numbered(clips: [Clip], is_flat: Bool) -> List<Bool> {
  claim result.size == clips.size

  // With --flat, a clip is in its folder just if something else would be in its way.
  claim every at in 0..clips.size { result[at] == (not is_flat or is_blocked(at, clips, result)) }

  if is_flat { folders_needed(clips) } else { List.filled(clips.size, true) }
}

// Returns whether each clip has to keep its numbered folder, because another clip of its fill has
// its name, or because a folder that's kept has.
fn folders_needed(clips: [Clip]) -> List<Bool> {
  claim result.size == clips.size
  claim every at in 0..clips.size { result[at] == is_blocked(at, clips, result) }

  slots = clips.map(clip => file_slot(clip))
  var first_in = Map<Slot, Int>(), clashing = List<Int>()
  for at, slot in slots {
    invariant every key, i in first_in { 0 <= i < at and slots[i] == key }

    // So far, `clashing` has exactly the clips that share a name.
    invariant every i in 0..at {
      first_in.get(slots[i]) is some(first)
        and (first == i or (clashing.has(i) and clashing.has(first)))
    }

    invariant every i in clashing {
      0 <= i < at and any j in 0..at { j != i and slots[j] == slots[i] }
    }

    if first_in.get(slot) is some(first) {
      clashing.extend([first, at])
    } else {
      first_in[slot] = at
    }
  }

  // A folder that's kept displaces any clip that's named like it, whose folder may displace
  // another.
  var is_needed = List.filled(clips.size, false)
  while clashing.pop() is some(at) {
    invariant every i in clashing { 0 <= i < clips.size }

    // The clips that are blocked so far have their folders, or are waiting for them.
    invariant every i in 0..clips.size {
      (is_needed[i] or clashing.has(i)) == is_blocked(i, clips, is_needed)
    }

    if is_needed[at] { continue }
    is_needed[at] = true
    if first_in.get(folder_slot(clips[at])) is some(displaced) { clashing.push(displaced) }
  }

  is_needed
}
