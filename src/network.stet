// The simulated network. It loses some messages and delays the rest at random, so that they
// overtake each other.
import random
import ./message { Envelope, Tick, max_delay }

// If every message were lost, a run could never end.
pub type LossPercent = Int where 0 <= it <= 99

pub type Network { loss: LossPercent, rng: random.Rng, in_flight: Map<Tick, List<Envelope>> }

pub fn Network.new(seed: Int, loss: LossPercent) -> Network {
  Network { loss, rng: random.new(seed), in_flight: Map() }
}

pub fn Network.send(edit self, take envelope: Envelope, now: Tick) {
  if @rng.below(100) < @loss { return }
  arrival = now + 1 + @rng.below(max_delay)
  @in_flight.get_or_insert(arrival, []).push(envelope)
}

// Removes and returns the messages that arrive at this tick.
pub fn Network.arrivals(edit self, now: Tick) -> List<Envelope> {
  @in_flight.swap_remove(now) else []
}
