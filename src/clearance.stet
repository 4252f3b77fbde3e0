// The rule that decides whether a card may be wiped. Only this module can make a Clearance.
import ./drive { Receipt }
import ./footage { Clip, ClipId, DriveId, Fill, VehicleId }

pub type Copies = Int where it >= 1

// The verified copies that a station has heard of, but for those on drives that it knows have
// failed.
pub type Ledger {
  by_clip: Map<ClipId, List<Receipt>> = Map(),
  ever_added: ProofOnly<List<Receipt>> = proof_only([]),
}
  claim every id, receipts in @by_clip {
    every receipt in receipts { receipt.clip.id == id and @ever_added.has(receipt) }
  }

pub fn Ledger.new() -> Ledger { Ledger {} }

pub fn Ledger.add(edit self, receipt: Receipt) {
  claim every other: Receipt { @has(other) == (other == receipt or (old self).has(other)) }
  claim every other: Receipt {
    @counts(other) == (other == receipt or (old self).counts(other))
  }

  @by_clip.get_or_insert(receipt.clip.id, []).push(receipt)
  @ever_added = proof_only(@ever_added + [receipt])
}

pub fn Ledger.clips_on(self, id: DriveId) -> List<Clip> {
  @by_clip.filter_map((_, receipts) => receipts.first_where(receipt => receipt.drive == id)?.clip)
}

// Stops counting a failed drive's copies.
pub fn Ledger.write_off(edit self, id: DriveId) {
  claim @is_without(id, old self)

  for _, edit receipts in @by_clip { receipts.retain(receipt => receipt.drive != id) }
}

pub fn Ledger.receipts(self, id: ClipId) -> [Receipt] { @by_clip.get(id) else [] }

// This stays true if the receipt is written off.
pub spec fn Ledger.has(self, receipt: Receipt) -> Bool { @ever_added.has(receipt) }

pub spec fn Ledger.counts(self, receipt: Receipt) -> Bool {
  @by_clip.get(receipt.clip.id) is some(receipts) and receipts.has(receipt)
}

pub spec fn Ledger.is_without(self, id: DriveId, earlier: Ledger) -> Bool {
  every clip: ClipId {
    every receipt: Receipt {
      @receipts(clip).has(receipt) == (earlier.receipts(clip).has(receipt) and receipt.drive != id)
    }
  }
}

pub spec fn Ledger.has_all(self, earlier: Ledger) -> Bool {
  every receipt: Receipt {
    if earlier.has(receipt) { @has(receipt) }
  }
}

// Permission to wipe one fill of one card. `evidence` has a list of receipts for each of its clips.
pub type Clearance {
  pub readonly fill: Fill,
  pub readonly required: Copies,
  pub readonly evidence: List<List<Receipt>>,
}
  claim @evidence.size == @fill.clips.size
  claim every at, clip in @fill.clips {
    @evidence[at].size >= @required and travel_separately(clip, @evidence[at])
  }

pub spec fn Clearance.rests_on(self, ledger: Ledger) -> Bool {
  every receipts in @evidence {
    every receipt in receipts { ledger.has(receipt) }
  }
}

// All the receipts are for this clip, and no two are for the same vehicle.
pub spec fn travel_separately(clip: Clip, receipts: [Receipt]) -> Bool {
  receipts.all_distinct(receipt => receipt.vehicle)
    and every receipt in receipts { receipt.clip == clip }
}

// Returns the copies that count toward a clearance, which is one for each vehicle.
pub fn separate_copies(clip: Clip, receipts: [Receipt]) -> List<Receipt> {
  claim travel_separately(clip, result)
  claim every kept in result { receipts.has(kept) }
  claim every receipt in receipts {
    if receipt.clip == clip { result.any(kept => kept.vehicle == receipt.vehicle) }
  }

  var counted = List<Receipt>()
  for receipt in receipts {
    if receipt.clip == clip and not counted.any(kept => kept.vehicle == receipt.vehicle) {
      counted.push(receipt)
    }
  }

  counted
}

pub fn issue(fill: Fill, ledger: Ledger, required: Copies) -> Clearance? {
  claim if result is some(issued) { issued.fill == fill and issued.required == required }
  claim if result is some(issued) { issued.rests_on(ledger) }

  // It's withheld only if some clip is short of copies.
  claim if result is none {
    any clip in fill.clips {
      separate_copies(clip, ledger.receipts(clip.id)).size < required
    }
  }

  var evidence = List<List<Receipt>>()
  for clip in fill.clips {
    counted = separate_copies(clip, ledger.receipts(clip.id))
    if counted.size < required { return none }
    evidence.push(counted)
  }

  Clearance { fill, required, evidence }
}

// The harm to rule out is that footage is gone after a crash on the way home. If fewer vehicles are
// lost than copies were required, each cleared clip has a verified copy in one that arrives.
pub proof fn survives_lost_vehicles(cleared: Clearance, at: Int, lost: [VehicleId]) {
  require 0 <= at < cleared.fill.clips.size, lost.size < cleared.required
  claim any receipt in cleared.evidence[at] {
    receipt.clip == cleared.fill.clips[at] and not lost.has(receipt.vehicle)
  }

  if cleared.evidence[at].all(receipt => lost.has(receipt.vehicle)) {
    pigeonhole(cleared.evidence[at], receipt => receipt.vehicle, lost)
  }
}
