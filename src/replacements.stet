// The clips of wiped cards that a failure has left short of copies. A drive may have held a file
// for every frame, so they're grouped by the drives that still have them, and a plan only looks at
// the first few of each group.
import sorted { SortedMap }
import ./footage { Clip, ClipId, DriveId }
import ./turns { ShootTurn }

pub type Replacements {
  holders: Map<ClipId, List<DriveId>> = Map(),
  groups: Map<List<DriveId>, SortedMap<ShootTurn, Clip>> = Map(),
}

pub fn Replacements.new() -> Replacements { Replacements {} }
pub fn Replacements.is_empty(self) -> Bool { @holders.is_empty() }
pub fn Replacements.has(self, id: ClipId) -> Bool { @holders.has(id) }

pub fn Replacements.add(edit self, clip: Clip, holders: [DriveId]) {
  require not @has(clip.id)

  key = holders.sorted_by(id => Int(id))
  _ = @groups.get_or_insert_by(key, () => SortedMap.new()).put(turns.in_shoot(clip), clip)
  @holders[clip.id] = key
}

pub fn Replacements.remove(edit self, clip: Clip) {
  key = @holders.swap_remove(clip.id) else return
  _ = @groups[key].remove(turns.in_shoot(clip))
  if @groups[key].is_empty() { @groups.swap_remove(key) }
}

// Returns the first `count` of each group's clips that fit in the room that there is for that
// group.
pub fn Replacements.next(self, count: Size, room_for: fn([DriveId]) -> Int) -> List<read Clip> {
  var found = List<read Clip>()
  for holders, clips in @groups {
    limit = found.size + count
    for entry in clips.iter().at_least(turns.first_within(room_for(holders))) {
      if found.size == limit { break }
      found.push(entry.value)
    }
  }

  found
}
