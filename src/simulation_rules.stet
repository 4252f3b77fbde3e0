// What's true of the whole simulation at every moment, whatever is lost, repeated or delayed.
part of simulation

// A reader is never past the end of a journal, or behind where its writer takes it to be.
spec fn counts_agree(reader: Station, writer: Station) -> Bool {
  reader.entries_read.get(Int(writer.id)) is some(count)
    and writer.log.confirmed_by(reader.id) <= count <= writer.log.entries.size
}

// However late a message is, it's still one that its sender could send. Every receipt on its way is
// true, and every clearance is for the crew's `copies`.
spec fn World.may_happen(self, happening: Happening) -> Bool {
  match happening {
    :event(to, :received(from, message)) => @may_perform(from, :send(to, message))
    :event(_, :step_ended(_, _, :verified(receipt))) => @run.gear.bears_out(receipt)
    :clearance_arrives(cleared) => cleared.required == @script.kit.copies
      and every receipts in cleared.evidence {
        every receipt in receipts { @run.gear.bears_out(receipt) }
      }
    else => true
  }
}

spec fn World.may_perform(self, id: StationId, action: Action) -> Bool {
  @stations.get(Int(id)) is some(node) and node.may_do(action)
}

// A reader's board gets its writer's entries from where it left off to the end of the excerpt, with
// none skipped or repeated, and then only what the reader itself announces.
spec fn catches_up(
  before: World,
  id: StationId,
  from: StationId,
  excerpt: Excerpt<Entry>,
  after: World,
) -> Bool {
  before.stations.get(Int(id)) is some(was)
    and after.stations.get(Int(id)) is some(reader)
    and before.stations.get(Int(from)) is some(writer)
    and was.entries_read.get(Int(from)) is some(start)
    and reader.entries_read.get(Int(from)) is some(end)
    and end == max(start, excerpt.first + excerpt.entries.size)
    and end <= writer.log.entries.size
    and was.log.entries.is_prefix_of(reader.log.entries)
    and reader.view.applied
      == was.view.applied
        + writer.log.entries[start..end]
        + reader.log.entries[was.log.entries.size..]
}

// Nothing that happens makes a message that's on its way untrue.
spec fn only_grows(before: World, after: World) -> Bool {
  after.script.kit == before.script.kit
    and after.run.gear.keeps_copies(before.run.gear)
    and after.stations.size == before.stations.size
    and every at, node in before.stations { has_grown(node, after.stations[at]) }
}

spec fn has_grown(before: Station, after: Station) -> Bool {
  before.log.entries.is_prefix_of(after.log.entries)
    and after.view.ledger.has_all(before.view.ledger)
    and after.entries_read.size == before.entries_read.size
    and (every at, count in before.entries_read { count <= after.entries_read[at] })
    and every peer: StationId {
      before.log.confirmed_by(peer) <= after.log.confirmed_by(peer)
    }
}
