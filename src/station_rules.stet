// The words in which a station's claims are stated.
part of station

// News is a true excerpt that leaves no gap, a confirmation is for entries that have been read, and
// a clearance is for the crew's `copies`. All of this stays true, however late they arrive.
pub spec fn Station.may_do(self, action: Action) -> Bool {
  match action {
    :send(to, :news(excerpt)) =>
      journal.is_from(excerpt, @log.entries) and excerpt.first <= @log.confirmed_by(to)
    :send(to, :confirmation(count)) => @entries_read.get(Int(to)) is some(read) and count <= read
    :tell_crew(cleared) => cleared.required == @view.kit.copies and cleared.rests_on(@view.ledger)
    :begin(_) | :discard(_, _) | :set_timer(_) => true
  }
}

// A clearance is only for the fill that's in the reader now.
//
// A copy is only erased if it has just been found damaged, or if verified copies alone have made it
// useless. A copy that's still being made, such as one that overtakes it, is no reason.
spec fn Station.is_called_for(self, action: Action, cause: Event?) -> Bool {
  match action {
    :discard(id, clip) =>
      cause == :step_ended(id, clip, :damaged) or @view.can_do_without(id, clip, [])
    :tell_crew(cleared) => @in_readers.get(cleared.fill.card) == cleared.fill
    :begin(_) | :send(_, _) | :set_timer(_) => true
  }
}

// A reader holds the fill that was last put in it, until the crew takes that out.
spec fn follows_the_crew(before: Station, event: Event, after: Station) -> Bool {
  every card: CardId {
    after.in_readers.get(card) == match event {
      :card_inserted(fill) if fill.card == card => some(fill)
      :card_removed(id) if id == card => none
      else => before.in_readers.get(card)
    }
  }
}

// A station only learns of a verified copy from a step that has ended, or from a peer's news.
spec fn invents_no_receipt(before: Station, event: Event, after: Station) -> Bool {
  every receipt: Receipt {
    if after.view.ledger.has(receipt) {
      before.view.ledger.has(receipt)
        or is_outcome(receipt, event)
        or before.unread(event).has(:verified(receipt))
    }
  }
}

spec fn is_outcome(receipt: Receipt, event: Event?) -> Bool {
  event is some(:step_ended(_, _, :verified(given))) and given == receipt
}

// Returns the entries that an event brings, and that this station hasn't read yet.
pub spec fn Station.unread(self, event: Event) -> [Entry] {
  :received(from, :news(excerpt)) = event else return []
  if @entries_read.get(Int(from)) is some(count) { excerpt.after(count) } else { [] }
}

// The board gets just the unread entries, and then those that the station adds to its journal. The
// counts move by just what was read, or confirmed, and only for the sender.
pub spec fn keeps_count(before: Station, event: Event, after: Station) -> Bool {
  news = before.unread(event)
  before.log.entries.is_prefix_of(after.log.entries)
    and after.view.applied
      == before.view.applied + news + after.log.entries[before.log.entries.size..]
    and after.entries_read.size == before.entries_read.size
    and (every at, count in before.entries_read {
      is_sender = event is :received(from, _) and Int(from) == at
      after.entries_read[at] == count + if is_sender { news.size } else { 0 }
    })
    and every peer: StationId {
      confirmed = if event is :received(from, :confirmation(count)) and from == peer {
        count
      } else {
        0
      }

      after.log.confirmed_by(peer) == max(before.log.confirmed_by(peer), confirmed)
    }
}

// All news is confirmed. A peer that's behind is sent all that it lacks whenever the journal grows
// or the timer rings, and the timer is set for as long as any peer is behind.
spec fn keeps_in_touch(before: Station, event: Event, after: Station, actions: [Action]) -> Bool {
  is_due = after.log.entries.size > before.log.entries.size or event is :timer_rang
  will_ring =
    (before.is_timer_set and event is not :timer_rang) or actions.has(:set_timer(resend_interval))
  (will_ring or not after.is_timer_set)
    and (event is not :received(from, :news(_))
      or (after.entries_read.get(Int(from)) is some(count)
        and actions.has(:send(from, :confirmation(count)))))
    and every peer: StationId {
      if after.is_behind(peer) {
        after.is_timer_set and (not is_due or after.brings_up_to_date(peer, actions))
      }
    }
}

spec fn Station.is_behind(self, peer: StationId) -> Bool {
  0 <= Int(peer) < @view.kit.stations.size
    and peer != @id
    and @log.confirmed_by(peer) < @log.entries.size
}

spec fn Station.brings_up_to_date(self, peer: StationId, actions: [Action]) -> Bool {
  any action in actions {
    action is :send(to, :news(excerpt))
      and to == peer
      and excerpt.first == @log.confirmed_by(peer)
      and excerpt.first + excerpt.entries.size == @log.entries.size
  }
}

// What a helper may do: add actions, and add entries to the board and the journal alike.
spec fn only_adds(before: Station, after: Station) -> Bool {
  before.actions.is_prefix_of(after.actions)
    and before.log.entries.is_prefix_of(after.log.entries)
    and after.view.applied == before.view.applied + after.log.entries[before.log.entries.size..]
    and (every receipt: Receipt {
      if after.view.ledger.has(receipt) {
        before.view.ledger.has(receipt) or is_outcome(receipt, before.cause)
      }
    })
    and after.entries_read == before.entries_read
    and after.is_timer_set == before.is_timer_set
    and every peer: StationId {
      after.log.confirmed_by(peer) == before.log.confirmed_by(peer)
    }
}
