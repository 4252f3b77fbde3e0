// A memory card, and the rule that the crew follows before they wipe it.
import ./clearance { Clearance }
import ./footage { CardId, Clip, ClipId, ClipSize, Fill }

pub type Card {
  pub readonly id: CardId,
  pub readonly fill_count: Int = 0,
  pub readonly contents: Fill? = none,  // This is none while the card is blank.
}
  claim if @contents is some(fill) { fill.card == @id and fill.number == @fill_count }

  // A fill's number is never used again, and only `wipe` takes footage off a card.
  claim every method { @id == old @id and @fill_count >= old @fill_count }
  claim every method except [wipe] { old @contents is none or @contents == old @contents }

pub fn Card.new(id: CardId) -> Card { Card { id } }

// Records clips with these names and sizes on a blank card.
pub fn Card.refill(edit self, shots: [(Str, ClipSize)]) {
  require @contents is none
  claim @fill_count == old @fill_count + 1 and @contents is not none

  // A clip's id is unlike that of any clip on another card, in another fill or in another position.
  claim if @contents is some(fill) {
    every at, clip in fill.clips {
      clip.id.card == @id and clip.id.fill == @fill_count and clip.id.position == at + 1
    }
  }

  number = @fill_count + 1
  var clips = List<Clip>()
  for at, (name, megabytes) in shots {
    clips.push(Clip(ClipId { card: @id, fill: number, position: at + 1 }, name, megabytes))
  }

  @fill_count = number
  @contents = Fill { card: @id, number, clips }
}

// Wipes the card if the clearance is for exactly what it holds now, and says whether it did.
pub fn Card.wipe(edit self, cleared: Clearance) -> Bool {
  claim result == (old @contents == cleared.fill)
  claim if result { @contents is none } else { self == old self }

  // An old clearance never applies to a refilled card, and nor does another card's.
  claim if cleared.fill.number < old @fill_count or cleared.fill.card != @id { not result }

  if @contents != cleared.fill { return false }
  @contents = none
  true
}
