// Where a clip can be read, and when a copy changes source. The new one has to supply the rest in
// under half the time, so that a copy isn't moved back and forth.
import ./board { Board, Device, Job }
import ./estimates { time_to_copy }
import ./footage { Clip }

// Returns the job with the quickest source that it may change to, as it shares its devices with the
// others.
pub fn from_faster_source(view: Board, job: Job, others: [Job]) -> Job? {
  // Nothing changes but the source, and the new one is there and has a good copy.
  claim if result is some(moved) {
    moved == Job { ..job, stage: moved.stage }
      and moved.stage is :copying(source)
      and view.can_read(source, job.clip.id)
      and is_original_or_verified(view, source, job.clip)
  }

  var best: Job? = none, limit = time_to_copy(view, job, others) / 2
  for source in readable(view, job.clip) {
    moved = Job { ..job, stage: :copying(source) }
    time = time_to_copy(view, moved, others)
    if time < limit {
      best = moved
      limit = time
    }
  }

  best
}

spec fn is_original_or_verified(view: Board, source: Device, clip: Clip) -> Bool {
  match source {
    :card(id) => id == clip.id.card
    :drive(id) => any receipt in view.ledger.receipts(clip.id) { receipt.drive == id }
  }
}

// The first wins a tie, so their order mustn't depend on the news. The card leads, since a relay
// can hold up a drive's read-back as well as its copying.
pub fn readable(view: Board, clip: Clip) -> List<Device> {
  holders = view.ledger.receipts(clip.id).map(receipt => receipt.drive).sorted_by(id => Int(id))
  devices = [Device.card(clip.id.card)] + holders.map(id => Device.drive(id))
  devices.filter(device => view.can_read(device, clip.id))
}
