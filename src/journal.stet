// Each station writes what happens to it in a journal, and sends the others the entries that they
// haven't confirmed. That turns a network that loses, repeats and reorders messages into one that
// only delays them.
import ./footage { StationId }

// A run of entries, of which the first is at position `first` in the sender's journal.
pub data Excerpt<T> { first: Size, entries: List<T> }

// For each peer, `confirmed` has the number of entries that it's known to have read.
pub type Journal<T> { pub readonly entries: List<T> = [], confirmed: Map<StationId, Size> = Map() }
  claim every _, count in @confirmed { count <= @entries.size }

pub fn Journal.new<T>() -> Journal<T> { Journal {} }

pub fn Journal.append(edit self, take entry: T) { @entries.push(entry) }

// A confirmation that arrives late may be for fewer entries than an earlier one was.
pub fn Journal.confirm(edit self, peer: StationId, count: Size) {
  require count <= @entries.size

  @confirmed[peer] = max(@confirmed_by(peer), count)
}

pub fn Journal.confirmed_by(self, peer: StationId) -> Size { @confirmed.get(peer) else 0 }

pub fn Journal.is_read_by(self, peer: StationId) -> Bool { @confirmed_by(peer) == @entries.size }

pub fn Journal.excerpt_for<T: Copy + Equal>(self, peer: StationId) -> Excerpt<T> {
  claim is_from(result, @entries) and result.first + result.entries.size == @entries.size

  first = @confirmed_by(peer)
  Excerpt { first, entries: copy @entries[first..] }
}

// Returns the entries that come next for a reader who has read `count` of them.
pub fn Excerpt.after(self, count: Size) -> [T] {
  if @first <= count <= @first + @entries.size { @entries[count - @first..] } else { [] }
}

pub spec fn is_from<T: Copy + Equal>(excerpt: Excerpt<T>, whole: [T]) -> Bool {
  end = excerpt.first + excerpt.entries.size
  end <= whole.size and excerpt.entries == whole[excerpt.first..end]
}

// Whichever excerpt arrives, and however often, a reader skips no entry and reads none twice.
pub proof fn entries_are_read_in_order<T: Copy + Equal>(
  whole: [T],
  excerpt: Excerpt<T>,
  count: Size,
) {
  require is_from(excerpt, whole), count <= whole.size
  claim count + excerpt.after(count).size <= whole.size
  claim excerpt.after(count) == whole[count..count + excerpt.after(count).size]
}
