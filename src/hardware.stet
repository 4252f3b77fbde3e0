// The simulated cards and drives: how long a station's steps take on them, and how they end.
import random
import ./board { Device }
import ./card { Card }
import ./drive { Drive, Receipt }
import ./footage { Block, CardId, Clip, DriveId, VehicleId }
import ./kit { Kit, Speed, time_to_move }
import ./shoot { Chance }
import ./station { Outcome, Step }

// How long it takes to notice that a card or a drive isn't there.
const missing_timeout = 1s

// A device moves one block at a time, in the order they were asked for, so jobs share its speed.
type Queue { speed: Speed, free_at: Duration = 0s }

// Listed absences may overlap, so they're counted.
type Cable { absences: Int = 0, plugged_at: Duration = 0s }

pub type Hardware {
  pub readonly cards: List<Card>,
  pub readonly drives: List<Drive>,
  card_queues: List<Queue>,
  drive_queues: List<Queue>,
  cables: List<Cable>,
  damaged_percent: Chance,
  rng: random.Rng,
}
  claim every at, disk in @drives { Int(disk.id) == at }
  claim every at, memory_card in @cards { Int(memory_card.id) == at }
  claim every method except [card, drive] { @keeps_copies(old self) and @cards == old @cards }

// A step that's under way.
pub data Operation { step: Step, began: Duration }

pub fn Hardware.new(equipment: Kit, damaged_percent: Chance, take rng: random.Rng) -> Hardware {
  proved require equipment.has_ids_in_order()
  claim result.is_as_listed(equipment) and result.cards.size == equipment.cards.size
  claim every memory_card in result.cards {
    memory_card.fill_count == 0 and memory_card.contents is none
  }

  Hardware {
    cards: equipment.cards.map(info => Card(info.id)),
    drives: equipment.drives.map(info => Drive(info.id, info.vehicle, info.megabytes)),
    card_queues: equipment.cards.map(info => Queue { speed: info.speed }),
    drive_queues: equipment.drives.map(info => Queue { speed: info.speed }),
    cables: equipment.drives.map(_ => Cable {}),
    damaged_percent,
    rng,
  }
}

// Each drive goes home in the vehicle that the crew listed for it.
pub spec fn Hardware.is_as_listed(self, equipment: Kit) -> Bool {
  @drives.size == equipment.drives.size
    and every at, info in equipment.drives { @drives[at].vehicle == info.vehicle }
}

pub spec fn Hardware.has_verified(self, id: DriveId, clip: Clip) -> Bool {
  @drives.get(Int(id)) is some(disk) and disk.has_verified(clip)
}

pub spec fn Hardware.still_has(self, id: DriveId, clip: Clip) -> Bool {
  @has_verified(id, clip) and not @drives[Int(id)].has_failed
}

// Says whether a receipt's drive really has that copy, and really goes home in that vehicle.
pub spec fn Hardware.bears_out(self, receipt: Receipt) -> Bool {
  @has_verified(receipt.drive, receipt.clip)
    and @drives[Int(receipt.drive)].vehicle == receipt.vehicle
}

pub spec fn Hardware.keeps_copies(self, earlier: Hardware) -> Bool {
  @drives.size == earlier.drives.size and every at, disk in earlier.drives {
    @drives[at].vehicle == disk.vehicle and every clip: Clip {
      if disk.has_verified(clip) { @drives[at].has_verified(clip) }
    }
  }
}

pub fn Hardware.card(self, id: CardId) -> edit Card { @cards[Int(id)] }
pub fn Hardware.drive(self, id: DriveId) -> edit Drive { @drives[Int(id)] }
pub fn Hardware.is_plugged(self, id: DriveId) -> Bool { @drive(id).is_plugged }

// Says whether a drive has a verified copy of a clip, and hasn't failed.
pub fn Hardware.holds(self, id: DriveId, clip: Clip) -> Bool {
  claim result == @still_has(id, clip)

  disk = @drive(id)
  not disk.has_failed
    and disk.files.get(clip.id) is some(file)
    and file.is_verified
    and file.clip == clip
}

// This looks at the drives themselves, and not at what the stations believe.
pub fn Hardware.vehicles_with(self, clip: Clip) -> List<VehicleId> {
  claim result.all_distinct(vehicle => vehicle)
  claim every vehicle: VehicleId {
    result.has(vehicle)
      == any disk in @drives { disk.vehicle == vehicle and @still_has(disk.id, clip) }
  }

  var vehicles = List<VehicleId>()
  for disk in @drives {
    if @holds(disk.id, clip) { vehicles.push_unique(disk.vehicle) }
  }

  vehicles
}

// Returns false if the drive was out already.
pub fn Hardware.unplug(edit self, id: DriveId) -> Bool {
  claim not @is_plugged(id)

  @drive(id).unplug()
  @cables[Int(id)].absences += 1
  @cables[Int(id)].absences == 1
}

// Returns false if another absence keeps the drive out.
pub fn Hardware.plug(edit self, id: DriveId, now: Duration) -> Bool {
  edit cable = @cables[Int(id)]
  cable.absences -= 1
  cable.plugged_at = now
  if cable.absences > 0 { return false }
  @drives[Int(id)].plug()
  true
}

// A failure is an absence that never ends, so no listed one makes any difference after it.
pub fn Hardware.break_down(edit self, id: DriveId) {
  claim @drive(id).has_failed

  @drive(id).break_down()
  @cables[Int(id)].absences += 1
}

// Queues an operation's block, and returns the time at which to call `finish`. It returns none for
// an operation that moves no block, and so takes no time.
pub fn Hardware.queue_block(edit self, operation: Operation, now: Duration) -> Duration? {
  if not @is_connected(operation) { return now + missing_timeout }

  step = operation.step
  match step.work {
    :copy_block(source, index) => {
      megabytes = block_size(step.clip, index)
      max(@occupy(source, megabytes, now), @occupy(:drive(step.drive), megabytes, now))
    }
    :read_back(index) => @occupy(:drive(step.drive), block_size(step.clip, index), now)
    :verify => none
  }
}

pub fn Hardware.finish(edit self, operation: Operation) -> Outcome {
  claim if result is :verified(receipt) { @bears_out(receipt) }

  // A station erases what's called damaged, so a good copy never is.
  claim if result is :damaged {
    not (old self).drive(operation.step.drive).has_intact(operation.step.clip)
  }

  // However a station counts, its last step earns nothing unless the drive has read every block.
  claim if result is :verified(_) {
    (old self).drive(operation.step.drive).has_read_back(operation.step.clip)
  }

  if not @is_connected(operation) { return :interrupted }

  step = operation.step
  match step.work {
    :copy_block(source, index) => {
      block = @read_block(source, step.clip, index) ^ @damage(step.clip, index)
      @drive(step.drive).write(step.clip, index, block) catch _ {
        panic("a station only writes the next block of a copy that it has room for")
      }

      :block_copied
    }
    :read_back(index) => {
      @drive(step.drive).read_back(step.clip.id, index) catch _ {
        panic("a station reads a copy back in order, and starts again after an unplugging")
      }

      :block_read_back
    }
    :verify => {
      verdict = @drive(step.drive).verify(step.clip) catch _ {
        panic("a station only asks for a receipt once every block has been read back")
      }

      if verdict is some(receipt) { :verified(receipt) } else { :damaged }
    }
  }
}

fn block_size(clip: Clip, index: Int) -> Int {
  clip.megabytes_after(index) - clip.megabytes_after(index + 1)
}

fn Hardware.occupy(edit self, device: Device, megabytes: Int, now: Duration) -> Duration {
  edit queue = match device {
    :card(id) => @card_queues[Int(id)]
    :drive(id) => @drive_queues[Int(id)]
  }

  queue.free_at = max(queue.free_at, now) + time_to_move(megabytes, queue.speed)
  queue.free_at
}

// Says whether both ends have been there ever since the operation began.
fn Hardware.is_connected(self, operation: Operation) -> Bool {
  step = operation.step
  has_source = match step.work {
    :copy_block(:card(id), _) => @card(id).contents?.number == step.clip.id.fill
    :copy_block(:drive(id), _) => @has_been_plugged_since(id, operation.began)
    :read_back(_) | :verify => true
  }

  has_source and @has_been_plugged_since(step.drive, operation.began)
}

fn Hardware.has_been_plugged_since(self, id: DriveId, time: Duration) -> Bool {
  @is_plugged(id) and @cables[Int(id)].plugged_at <= time
}

fn Hardware.read_block(self, source: Device, clip: Clip, index: Int) -> Block {
  :drive(id) = source else return clip.id.original_block(index)
  file =
    @drive(id).files.get(clip.id) else panic("a station only relays from a drive that has the clip")
  if not file.is_verified { panic("a station only relays from a verified copy") }
  file.blocks[index]
}

// Returns the bits to flip in a block. Each clip has one weak block, so that the chance of damage
// is the same for every copy, however long.
fn Hardware.damage(edit self, clip: Clip, index: Int) -> Block {
  is_weak = clip.checksum % u64(clip.block_count()) == u64(index)
  if is_weak and @rng.below(100) < @damaged_percent { u64(1) << @rng.below(64) } else { 0 }
}
