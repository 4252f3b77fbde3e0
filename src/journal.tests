// Nothing is taken off the wire, so any message may arrive late, many times or never.
type Step = append | send | deliver_excerpt(u8) | deliver_confirmation(u8)

test "a reader gets each entry once and in order, whatever the network does" (steps: List<Step>) {
  peer = StationId(1)
  var log = Journal<Int>.new(), read = List<Int>()
  var excerpts = List<Excerpt<Int>>(), confirmations = List<Size>()
  for step in steps {
    match step {
      :append => log.append(log.entries.size)
      :send => excerpts.push(log.excerpt_for(peer))
      :deliver_excerpt(pick) => if not excerpts.is_empty() {
        read.extend(excerpts[Int(pick) % excerpts.size].after(read.size))
        confirmations.push(read.size)
      }
      :deliver_confirmation(pick) => if not confirmations.is_empty() {
        log.confirm(peer, confirmations[Int(pick) % confirmations.size])
      }
    }

    expect read == log.entries[..read.size]
    if log.is_read_by(peer) { expect read == log.entries }
  }

  // One message each way is enough to catch up.
  read.extend(log.excerpt_for(peer).after(read.size))
  log.confirm(peer, read.size)
  expect read == log.entries and log.is_read_by(peer)
}

test "a late confirmation doesn't make entries be sent again" {
  var log = Journal<Int>.new()
  for entry in [7, 8, 9] { log.append(entry) }
  log.confirm(StationId(1), 2)
  log.confirm(StationId(1), 1)
  expect log.excerpt_for(StationId(1)) == Excerpt { first: 2, entries: [9] }
  expect log.excerpt_for(StationId(2)).entries == [7, 8, 9]
}
