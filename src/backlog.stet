// The copies that a card in a reader is still waiting for. A card may hold a file for every frame,
// and a plan is made after every change, so finding its next clips mustn't look at all of them.
import ./footage { Clip, Fill, VehicleId }
import ./turns { Turn, megabytes_of, position_of }

pub type Waiting {
  pub readonly fill: Fill,
  pub readonly megabytes_left: Int,  // The total size of the copies.
  pub readonly clips_left: Int,

  // For each vehicle, the clips that are short of copies and that it lacks. The next is at the end,
  // where it's quickest to cross off.
  lacking: List<List<Turn>>,
}

pub fn Waiting.new(fill: Fill, vehicle_count: Size, copies: Int) -> Waiting {
  var clips = fill.clips.map(clip => turns.in_fill(clip))
  turns.sort_last_first(edit clips)
  Waiting {
    fill,
    megabytes_left: copies * fill.clips.sum(clip => clip.megabytes),
    clips_left: fill.clips.size,
    lacking: List.filled(vehicle_count, clips),
  }
}

// Counts a vehicle's first verified copy of a short clip. After the last one, no vehicle needs it.
pub fn Waiting.count_copy(edit self, clip: Clip, vehicle: VehicleId, is_last: Bool) {
  @megabytes_left -= clip.megabytes
  if is_last { @clips_left -= 1 }
  for id, edit clips in @lacking {
    if not is_last and id != Int(vehicle) { continue }
    at = clips.partition_point(other => other > turns.in_fill(clip))
    if clips.get(at) == turns.in_fill(clip) { clips.remove(at) }
  }
}

// Returns the next `count` of the short clips that a vehicle lacks and that each fit in `room`,
// with the last first.
pub fn Waiting.next_for(self, vehicle: VehicleId, room: Int, count: Size) -> [Turn] {
  clips = @lacking[Int(vehicle)]
  clips[..clips.partition_point(turn => megabytes_of(turn) <= room)].last_items(count)
}

// Returns all of those that come after `edge`, with the last first.
pub fn Waiting.after(self, edge: Turn, vehicle: VehicleId, room: Int) -> [Turn] {
  clips = @lacking[Int(vehicle)]
  clips[..clips.partition_point(turn => turn > edge and megabytes_of(turn) <= room)]
}

pub fn Waiting.clip(self, turn: Turn) -> read Clip { @fill.clips[position_of(turn) - 1] }
