// The rule for overtaking a slow copy. A drive with speed to spare has to be able to make and
// verify it in under half the time that it still needs. The margin keeps a copy from being handed
// back and forth.
import ./board { Board, Job }
import ./estimates { pace, time_needed }
import ./footage { DriveId }
import ./kit { time_to_move }
import ./sources

// Returns the quickest job with which one of the `spare` drives may overtake `slow`. `rivals` are
// the other drives that are making its clip, and `under_way` has every job, `slow` included. It
// neither reads nor writes the `reserved` drives.
pub fn overtaker(
  view: Board,
  slow: Job,
  spare: [DriveId],
  rivals: [DriveId],
  under_way: [Job],
  reserved: [DriveId] = [],
) -> Job? {
  // An overtaker is a spare drive that the clip has a use for, and that isn't making it already. It
  // reads a source that's there.
  claim if result is some(fast) {
    spare.has(fast.drive)
      and fast.clip == slow.clip
      and not under_way.any(job => job.id() == fast.id())
      and not view.can_do_without(fast.drive, slow.clip.id, rivals)
      and fast.stage is :copying(source)
      and view.can_read(source, slow.clip.id)
  }

  others = under_way.filter(job => job.id() != slow.id())
  var best: Job? = none, limit = time_if_left_alone(view, slow, others) / 2
  for id in spare {
    if reserved.has(id) or under_way.any(job => job.id() == (id, slow.clip.id)) { continue }
    blocks_done = view.drive(id).jobs.get(slow.clip.id)?.blocks_done else 0
    for source in sources.readable(view, slow.clip) {
      if source is :drive(holder) and reserved.has(holder) { continue }
      job = Job {
        drive: id,
        clip: slow.clip,
        stage: :copying(source),
        blocks_done,
        is_for_speed: true,
      }

      if view.is_surplus(job, rivals) { break }

      // The slow copy only gets out of the way if the clip can do without it.
      going_on = if view.is_surplus(slow, rivals + [id]) { others[..] } else { under_way }
      time = time_needed(view, job, going_on)
      if time < limit and view.can_spare_room(job, slow.drive, going_on) {
        best = job
        limit = time
      }
    }
  }

  best
}

// A copy that's about to change source is only slow until the end of its block.
fn time_if_left_alone(view: Board, job: Job, others: [Job]) -> Duration {
  rest = Job { ..job, blocks_done: job.blocks_done + 1 }
  moved = sources.from_faster_source(view, rest, others) else return time_needed(view, job, others)
  time_to_move(footage.block_megabytes, pace(view, job)) + time_needed(view, moved, others)
}
