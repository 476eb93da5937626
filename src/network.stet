// The simulated network, which decides each message's fate.
import random
import ./clock { Time }

pub type Percent = Int where 0 <= it <= 100
pub type Delay = Size where it >= 1

// The defaults are a perfect network, on which every message takes a second.
pub data Faults { loss: Percent = 0, repeat: Percent = 0, max_delay: Delay = 1 }

pub data Tally { sent: Int = 0, lost: Int = 0, repeated: Int = 0 }

pub type Network { faults: Faults, rng: random.Rng, pub readonly tally: Tally = Tally {} }

pub fn Network.new(faults: Faults, seed: Int) -> Network {
  Network { faults, rng: random.new(seed) }
}

// When each copy of a message arrives. Delays are independent, so messages overtake each other.
pub fn Network.arrivals(edit self, now: Time, is_link_cut: Bool) -> List<Time> {
  @tally.sent += 1
  if is_link_cut or @rng.below(100) < @faults.loss {
    @tally.lost += 1
    return []
  }

  var times: List<Time> = [now + @rng.between(1, @faults.max_delay)]
  if @rng.below(100) < @faults.repeat {
    @tally.repeated += 1
    times.push(now + @rng.between(1, @faults.max_delay))
  }

  times
}

test "a perfect network delivers once, unless the link is cut" {
  var network = Network(Faults {}, 1)
  expect network.arrivals(10, false) == [11]
  expect network.arrivals(10, true).is_empty()
}

test "a faulty network loses, repeats and delays at about the given rates" {
  var network = Network(Faults { loss: 20, repeat: 50, max_delay: 9 }, 1), times = List<Time>()
  for _ in 0..1000 { times.extend(network.arrivals(0, false)) }
  expect 150 < network.tally.lost < 250 and 350 < network.tally.repeated < 450
  expect times.size == 1000 - network.tally.lost + network.tally.repeated
  expect times.min() == 1 and times.max() == 9
}
