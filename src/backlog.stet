// The copies that a card in a reader is still waiting for. A card may hold a file for every frame,
// and a plan is made after every change, so finding its next clips mustn't look at all of them.
import ./footage { Clip, Fill, VehicleId }

// Orders a fill's clips. The greatest goes first, which is the largest, and then the earliest.
pub type Priority = (Int, Int)

pub fn priority(clip: Clip) -> Priority { (clip.megabytes, -clip.id.position) }

pub type Waiting {
  pub readonly fill: Fill,
  pub readonly megabytes_left: Int,  // The total size of the copies.
  pub readonly clips_left: Int,

  // For each vehicle, the clips that are short of copies and that it lacks, in rising order.
  lacking: List<List<Priority>>,
}

pub fn Waiting.new(fill: Fill, vehicle_count: Size, copies: Int) -> Waiting {
  Waiting {
    fill,
    megabytes_left: copies * fill.clips.sum(clip => clip.megabytes),
    clips_left: fill.clips.size,
    lacking: List.filled(vehicle_count, fill.clips.map(priority).sorted()),
  }
}

// Counts a vehicle's first verified copy of a short clip. After the last one, no vehicle needs it.
pub fn Waiting.count_copy(edit self, clip: Clip, vehicle: VehicleId, is_last: Bool) {
  @megabytes_left -= clip.megabytes
  if is_last { @clips_left -= 1 }
  for id, edit clips in @lacking {
    if not is_last and id != Int(vehicle) { continue }
    at = clips.partition_point(other => other < priority(clip))
    if clips.get(at) == priority(clip) { clips.remove(at) }
  }
}

// Returns the first `count` of the short clips that a vehicle lacks, and that each fit in `room`.
pub fn Waiting.next_for(self, vehicle: VehicleId, room: Int, count: Size) -> [Priority] {
  clips = @lacking[Int(vehicle)]
  clips[..clips.partition_point(((megabytes, _)) => megabytes <= room)].last_items(count)
}

// Returns all of those that come after `edge`, with the last first.
pub fn Waiting.after(self, edge: Priority, vehicle: VehicleId, room: Int) -> [Priority] {
  clips = @lacking[Int(vehicle)]
  clips[..clips.partition_point(place => place < edge and place.0 <= room)]
}

pub fn Waiting.clip(self, place: Priority) -> read Clip { @fill.clips[-place.1 - 1] }
