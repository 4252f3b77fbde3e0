// The simulated network, which loses, repeats, delays and so reorders messages.
import random
import ./shoot { Faults }

pub type Network {
  faults: Faults,
  rng: random.Rng,
  pub readonly sent: Int = 0,
  pub readonly lost: Int = 0,
}

pub fn Network.new(faults: Faults, take rng: random.Rng) -> Network { Network { faults, rng } }

// Decides the fate of one message. Returns a delay for each time that it will arrive.
pub fn Network.send(edit self) -> List<Duration> {
  @sent += 1
  if @rng.below(100) < @faults.lost_percent {
    @lost += 1
    return []
  }

  arrivals = if @rng.below(100) < @faults.repeated_percent { 2 } else { 1 }
  List.filled_by(arrivals, _ => Duration.from_ms(1 + @rng.below(@faults.max_delay_ms)))
}

test "messages are lost, repeated and delayed about as often as asked" {
  faults = Faults { lost_percent: 50, repeated_percent: 20, max_delay_ms: 30 }
  var wire = Network(faults, random.new(1))
  fates = List.filled_by(10_000, _ => wire.send())
  expect wire.lost == fates.count(delays => delays.is_empty()) and 4800 < wire.lost < 5200
  expect 900 < fates.count(delays => delays.size == 2) < 1100

  delays = fates.flat_map(fate => fate)
  expect delays.min() == 1ms and delays.max() == 30ms
}
