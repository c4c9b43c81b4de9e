// The simulated network. It delays each message at random, so messages overtake each other.
import random
import ./message { Envelope, Tick, max_delay }

pub type Network { rng: random.Rng, in_flight: Map<Tick, List<Envelope>> }

pub fn Network.new(seed: Int) -> Network { Network { rng: random.new(seed), in_flight: Map() } }

pub fn Network.send(edit self, take envelope: Envelope, now: Tick) {
  arrival = now + 1 + @rng.below(max_delay)
  @in_flight.get_or_insert(arrival, []).push(envelope)
}

// Removes and returns the messages that arrive at this tick.
pub fn Network.arrivals(edit self, now: Tick) -> List<Envelope> {
  @in_flight.swap_remove(now) else []
}
