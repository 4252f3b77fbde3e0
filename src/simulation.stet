// Runs the stations against simulated hardware, a simulated network and a simulated crew, until
// nothing more can happen. The same shoot and seed always give the same run.
part simulation_rules

import random
import ./board { Entry }
import ./clearance { Clearance }
import ./drive { Receipt }
import ./footage { CardId, Clip, ClipId, DriveId, Fill, StationId, VehicleId }
import ./hardware { Hardware, Operation }
import ./journal { Excerpt }
import ./kit { Kit }
import ./network { Network }
import ./shoot { Shoot }
import ./station { Action, Event, Station }

// Times are counted from the start of the shoot.
pub data FillHistory { fill: Fill, handed_in: Duration, wiped: Duration? = none }

pub type Note =
  | announced(Entry)
  | damage_found(DriveId, ClipId)
  | drive_failed(DriveId)
  | old_clearance_refused(CardId, fill: Int)
  | unsafe_clearance_refused(CardId, fill: Int)

pub data Run {
  gear: Hardware,
  wire: Network,
  fills: List<List<FillHistory>>,  // For each card, those that were shot.
  timeline: List<(Duration, Note)> = [],
}

pub fn Run.is_all_clear(self) -> Bool {
  @fills.all(histories => histories.all(history => history.wiped is not none))
}

pub fn Run.has_every_copy(self, equipment: Kit) -> Bool {
  @fills.all(histories => histories.all(history => {
    history.fill.clips.all(clip => @gear.vehicles_with(clip).size >= equipment.copies)
  }))
}

pub fn Run.was_wiped(self, id: ClipId) -> Bool {
  @fills[Int(id.card)].get(id.fill - 1)?.wiped is not none
}

type Happening =
  | event(StationId, Event)
  | block_due(Operation)
  | clearance_arrives(Clearance)
  | unplug(DriveId)
  | plug(DriveId)
  | break_down(List<DriveId>)

// Happenings that are due at the same time take place in the order they were scheduled.
type Scheduled { time: Duration, order: Int, happening: Happening }

fn is_earlier(a: Scheduled, b: Scheduled) -> Bool {
  a.time < b.time or (a.time == b.time and a.order < b.order)
}

type World {
  script: read Shoot,
  stations: List<Station>,
  run: Run,
  agenda: Heap<Scheduled> = Heap(),
  scheduled_count: Int = 0,
  now: Duration = 0s,
}
  claim @stations.size == @script.kit.stations.size
  claim every at, node in @stations { Int(node.id) == at and node.view.kit == @script.kit }
  claim every reader in @stations {
    every writer in @stations { counts_agree(reader, writer) }
  }

  // No station believes in a copy that isn't there, or puts one in the wrong vehicle.
  claim @run.gear.is_as_listed(@script.kit)
  claim every node in @stations {
    every receipt: Receipt {
      if node.view.ledger.has(receipt) { @run.gear.bears_out(receipt) }
    }
  }

  claim @run.numbers_clips_in_order(@script.kit)
  claim @run.loses_no_footage(@script.kit)
  claim every next in @agenda.items() { @may_happen(next.happening) }
  claim every method { only_grows(old self, self) }
  claim every method {
    wipes_only_what_is_safe(old @run.gear, @run.gear, @script.kit)
  }
  claim every method except [carry_out, try_to_wipe, shoot_next_fill] {
    @run.gear.cards == old @run.gear.cards
  }

pub fn run(script: Shoot, seed: Int) -> Run {
  proved require script.kit.has_ids_in_order()
  claim result.loses_no_footage(script.kit)
  claim result.numbers_clips_in_order(script.kit) and result.gear.is_as_listed(script.kit)

  var world = World(script, seed)

  // Failures are scheduled first, so they come before anything else at the same instant.
  for time, ids in script.fails_at.keys().group_by(id => script.fails_at[id]) {
    world.schedule(Duration.from_seconds(time), :break_down(ids))
  }

  for info in script.kit.drives {
    for absence in script.unplugged[Int(info.id)] {
      world.schedule(Duration.from_seconds(absence.at), :unplug(info.id))
      if absence.until is some(back) { world.schedule(Duration.from_seconds(back), :plug(info.id)) }
    }
  }

  for info in script.kit.cards { world.shoot_next_fill(info.id) }
  while world.agenda.pop(is_earlier) is some(next) {
    world.now = next.time
    world.carry_out(next.happening)
  }

  world.run
}

fn World.new(script: Shoot, seed: Int) -> World {
  proved require script.kit.has_ids_in_order()

  World {
    script,
    stations: List.filled_by(script.kit.stations.size, at => Station(StationId(at), script.kit)),
    run: Run {
      gear: Hardware(script.kit, script.faults.damaged_percent, random.stream(seed, 0)),
      wire: Network(script.faults, random.stream(seed, 1)),
      fills: script.kit.cards.map(_ => []),
    },
  }
}

fn World.schedule(edit self, time: Duration, take happening: Happening) {
  proved require @may_happen(happening)

  @scheduled_count += 1
  @agenda.push(Scheduled { time, order: @scheduled_count, happening }, is_earlier)
}

fn World.note(edit self, take note: Note) { @run.timeline.push((@now, note)) }
fn World.station_of(self, id: DriveId) -> StationId { @script.kit.drive(id).station }

fn World.carry_out(edit self, happening: Happening) {
  proved require @may_happen(happening)

  match happening {
    :event(id, event) => @tell(id, event)
    :block_due(operation) => @finish(operation)
    :clearance_arrives(cleared) => @try_to_wipe(cleared)
    :unplug(id) => if @run.gear.unplug(id) { @tell(@station_of(id), :drive_unplugged(id)) }
    :plug(id) => if @run.gear.plug(id, @now) { @tell(@station_of(id), :drive_plugged(id)) }
    :break_down(ids) => @break_down(ids)
  }
}

// Drives that fail together are all gone before any station acts.
fn World.break_down(edit self, ids: [DriveId]) {
  for id in ids {
    @run.gear.break_down(id)
    @note(:drive_failed(id))
  }

  for owner, own in ids.group_by(id => @station_of(id)) { @tell(owner, :drives_failed(own)) }
}

// Gives a station an event, and does what it asks.
fn World.tell(edit self, id: StationId, event: Event) {
  proved require @may_happen(:event(id, event))

  actions = @deliver(id, event)
  for action in actions { @perform(id, action) }
}

fn World.deliver(edit self, id: StationId, event: Event) -> List<Action> {
  proved require @may_happen(:event(id, event))
  claim every action in result { @may_perform(id, action) }
  claim if event is :received(from, :news(excerpt)) {
    catches_up(old self, id, from, excerpt, self)
  }

  edit node = @stations[Int(id)]
  entries_before = node.entries().size
  actions = node.handle(event)
  for entry in node.entries()[entries_before..] { @run.timeline.push((@now, :announced(entry))) }
  actions
}

fn World.perform(edit self, id: StationId, action: Action) {
  proved require @may_perform(id, action)

  match action {
    :begin(step) => @begin(Operation { step, began: @now })
    :discard(target, clip) => {
      if not @run.gear.is_plugged(target) { panic("a station only erases from a drive that's in") }
      @run.gear.drive(target).discard(clip) catch _ { panic("a station keeps its verified copies") }
    }
    :send(to, message) => @transmit(:event(to, :received(id, message)))
    :tell_crew(cleared) => @transmit(:clearance_arrives(cleared))
    :set_timer(delay) => @schedule(@now + delay, :event(id, :timer_rang))
  }
}

fn World.transmit(edit self, arrival: Happening) {
  proved require @may_happen(arrival)

  for delay in @run.wire.send() { @schedule(@now + delay, arrival) }
}

fn World.begin(edit self, take operation: Operation) {
  due = @run.gear.queue_block(operation, @now) else return @finish(operation)
  @schedule(due, :block_due(operation))
}

fn World.finish(edit self, operation: Operation) {
  step = operation.step
  outcome = @run.gear.finish(operation)
  if outcome is :damaged { @note(:damage_found(step.drive, step.clip.id)) }
  @tell(@station_of(step.drive), :step_ended(step.drive, step.clip.id, outcome))
}

// The crew acts on every clearance that reaches them, wherever its card is by then.
fn World.try_to_wipe(edit self, cleared: Clearance) {
  proved require @may_happen(:clearance_arrives(cleared))

  id = cleared.fill.card
  footage_at_stake = copy @run.gear.card(id).contents else return
  if footage_at_stake == cleared.fill and @has_lost_a_copy(cleared) {
    return @note(:unsafe_clearance_refused(id, cleared.fill.number))
  }

  if not @run.gear.card(id).wipe(cleared) {
    return @note(:old_clearance_refused(id, cleared.fill.number))
  }

  @run.fills[Int(id)][footage_at_stake.number - 1].wiped = @now
  if not @is_backed_up(footage_at_stake) { panic("a card was wiped before its clips were safe") }
  @tell(@script.kit.card(id).station, :card_removed(id))
  @shoot_next_fill(id)
}

// The crew knows of a failure at once, so they can tell that a clearance is out of date. It's still
// good if other copies make up for the ones that it names.
fn World.has_lost_a_copy(self, cleared: Clearance) -> Bool {
  proved require @may_happen(:clearance_arrives(cleared))
  claim result
    or every clip in cleared.fill.clips { is_safe_on_working_drives(clip, @script.kit, @run.gear) }

  // Only the failure of a drive that it names can spoil a clearance.
  claim if result {
    any receipts in cleared.evidence {
      any receipt in receipts { not @run.gear.still_has(receipt.drive, receipt.clip) }
    }
  }

  for at, clip in cleared.fill.clips {
    vehicles = @run.gear.vehicles_with(clip)
    if vehicles.size < cleared.required {
      proof if cleared.evidence[at].all(receipt => vehicles.has(receipt.vehicle)) {
        pigeonhole(cleared.evidence[at], receipt => receipt.vehicle, vehicles)
      }

      return true
    }

    proof enough_vehicles_are_safe(clip, @script.kit, @run.gear, vehicles)
  }

  false
}

// Compares what's really on the drives with the footage, trusting no receipt and no checksum.
fn World.is_backed_up(self, fill: Fill) -> Bool {
  fill.clips.all(clip => {
    original = List.filled_by(clip.block_count(), index => clip.id.original_block(index))
    holders = @script.kit.drives.filter(info => {
      disk = @run.gear.drive(info.id)
      not disk.has_failed
        and disk.files.get(clip.id) is some(file)
        and file.is_verified
        and file.blocks == original
    })

    Set.of(holders.map(info => info.vehicle)).size >= @script.kit.copies
  })
}

// A blank card goes straight back into the camera, so a late clearance finds new footage on it.
fn World.shoot_next_fill(edit self, id: CardId) {
  edit memory_card = @run.gear.card(id)
  listed = @script.fills[Int(id)].get(memory_card.fill_count) else return
  memory_card.refill(listed.clips.map(clip => (clip.name[..], clip.megabytes)))
  fill = copy memory_card.contents else panic("it has just been refilled")
  handed_in = @now + Duration.from_seconds(listed.shoot_seconds)
  @run.fills[Int(id)].push(FillHistory { fill, handed_in })
  @schedule(handed_in, :event(@script.kit.card(id).station, :card_inserted(fill)))
}
