import ./clearance { Ledger }
import ./samples

fn recorded(id: Int) -> Card {
  var memory_card = Card(CardId(id))
  memory_card.refill([("C0001.MP4", 100)])
  memory_card
}

fn clearance_for(memory_card: Card) -> Clearance {
  fill = memory_card.contents else panic("the card is blank")
  var ledger = Ledger()
  for clip in fill.clips {
    ledger.add(samples.receipt(clip, on_drive: 0, in_vehicle: 0))
  }

  clearance.issue(fill, ledger, 1) else panic("every clip has a copy")
}

test "an old clearance doesn't wipe a refill with the same names and sizes" {
  var memory_card = recorded(0)
  first = clearance_for(memory_card)
  expect memory_card.wipe(first) and memory_card.contents is none
  expect not memory_card.wipe(first)

  memory_card.refill([("C0001.MP4", 100)])
  expect not memory_card.wipe(first) and memory_card.contents is not none
  expect memory_card.wipe(clearance_for(memory_card))
}

test "a card isn't wiped by another card's clearance" {
  var memory_card = recorded(0)
  expect not memory_card.wipe(clearance_for(recorded(1)))
}
