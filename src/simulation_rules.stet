// What's true of the whole simulation at every moment, whatever is lost, repeated or delayed.
part of simulation

// The harm to rule out. Each fill that was shot is still on its card, unless it's recorded as
// wiped, and then each of its clips is safe on the drives.
pub spec fn Run.loses_no_footage(self, equipment: Kit) -> Bool {
  @fills.size == @gear.cards.size and every card, histories in @fills {
    every history in histories {
      if history.wiped is none {
        @gear.cards[card].contents == history.fill
      } else {
        every clip in history.fill.clips { is_safe(clip, equipment, @gear) }
      }
    }
  }
}

// If fewer vehicles are lost than the crew's `copies`, one that arrives has a verified copy, unless
// its drive has failed. This goes by the drives' contents and the crew's list, and by no receipt.
spec fn is_safe(clip: Clip, equipment: Kit, gear: Hardware) -> Bool {
  every lost: List<VehicleId> {
    lost.size >= equipment.copies or any at, info in equipment.drives {
      not lost.has(info.vehicle) and gear.has_verified(DriveId(at), clip)
    }
  }
}

// The harm that a failure adds is a wipe on the strength of a dead drive. Footage only leaves a
// card if it was safe at that moment, on drives that hadn't failed.
spec fn wipes_only_what_is_safe(before: Hardware, after: Hardware, equipment: Kit) -> Bool {
  every at, memory_card in before.cards {
    if memory_card.contents is some(fill) and after.cards.get(at)?.contents != fill {
      every clip in fill.clips { is_safe_on_working_drives(clip, equipment, before) }
    }
  }
}

spec fn is_safe_on_working_drives(clip: Clip, equipment: Kit, gear: Hardware) -> Bool {
  every lost: List<VehicleId> {
    lost.size >= equipment.copies or any at, info in equipment.drives {
      not lost.has(info.vehicle) and gear.still_has(DriveId(at), clip)
    }
  }
}

proof fn enough_vehicles_are_safe(
  clip: Clip,
  equipment: Kit,
  gear: Hardware,
  vehicles: [VehicleId],
) {
  require gear.is_as_listed(equipment), vehicles.size >= equipment.copies
  require vehicles.all_distinct(vehicle => vehicle),
    every vehicle in vehicles {
      any disk in gear.drives { disk.vehicle == vehicle and gear.still_has(disk.id, clip) }
    }

  claim is_safe_on_working_drives(clip, equipment, gear)

  prove every lost: List<VehicleId> {
    if lost.size < equipment.copies {
      any vehicle in vehicles { not lost.has(vehicle) }
    }
  } by {
    if vehicles.all(vehicle => lost.has(vehicle)) { pigeonhole(vehicles, vehicle => vehicle, lost) }
  }
}

// Every fill that a card has had is recorded, and each clip's id says where, so no two share one.
pub spec fn Run.numbers_clips_in_order(self, equipment: Kit) -> Bool {
  @fills.size == equipment.cards.size
    and @fills.size == @gear.cards.size
    and every card, histories in @fills {
      histories.size == @gear.cards[card].fill_count and every at, history in histories {
        history.fill.number == at + 1 and every position, clip in history.fill.clips {
          Int(clip.id.card) == card and clip.id.fill == at + 1 and clip.id.position == position + 1
        }
      }
    }
}

// A reader is never past the end of a journal, or behind where its writer takes it to be.
spec fn counts_agree(reader: Station, writer: Station) -> Bool {
  reader.entries_read.get(Int(writer.id)) is some(count)
    and writer.log.confirmed_by(reader.id) <= count <= writer.log.entries.size
}

// However late a message is, it's still one that its sender could send. Every receipt on its way is
// true, and every clearance is for the crew's `copies`.
spec fn World.may_happen(self, happening: Happening) -> Bool {
  match happening {
    :event(to, :received(from, message)) => @may_perform(from, :send(to, message))
    :event(_, :step_ended(_, _, :verified(receipt))) => @run.gear.bears_out(receipt)
    :clearance_arrives(cleared) => cleared.required == @script.kit.copies
      and every receipts in cleared.evidence {
        every receipt in receipts { @run.gear.bears_out(receipt) }
      }
    else => true
  }
}

spec fn World.may_perform(self, id: StationId, action: Action) -> Bool {
  @stations.get(Int(id)) is some(node) and node.may_do(action)
}

// A reader's board gets its writer's entries from where it left off to the end of the excerpt, with
// none skipped or repeated, and then only what the reader itself announces.
spec fn catches_up(
  before: World,
  id: StationId,
  from: StationId,
  excerpt: Excerpt<Entry>,
  after: World,
) -> Bool {
  before.stations.get(Int(id)) is some(was)
    and after.stations.get(Int(id)) is some(reader)
    and before.stations.get(Int(from)) is some(writer)
    and was.entries_read.get(Int(from)) is some(start)
    and reader.entries_read.get(Int(from)) is some(end)
    and end == max(start, excerpt.first + excerpt.entries.size)
    and end <= writer.log.entries.size
    and was.log.entries.is_prefix_of(reader.log.entries)
    and reader.view.applied
      == was.view.applied
        + writer.log.entries[start..end]
        + reader.log.entries[was.log.entries.size..]
}

// Nothing that happens makes a message that's on its way untrue.
spec fn only_grows(before: World, after: World) -> Bool {
  after.script.kit == before.script.kit
    and after.run.gear.keeps_copies(before.run.gear)
    and after.stations.size == before.stations.size
    and every at, node in before.stations { has_grown(node, after.stations[at]) }
}

spec fn has_grown(before: Station, after: Station) -> Bool {
  before.log.entries.is_prefix_of(after.log.entries)
    and after.view.ledger.has_all(before.view.ledger)
    and after.entries_read.size == before.entries_read.size
    and (every at, count in before.entries_read { count <= after.entries_read[at] })
    and every peer: StationId {
      before.log.confirmed_by(peer) <= after.log.confirmed_by(peer)
    }
}
