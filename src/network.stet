// The simulated network. Each packet has its own delay, so packets overtake each other.
import random

pub type Percent = Int where 0 <= it <= 100, "must be from 0 to 100"
pub type Delay = Duration where it > 0s, "must be more than 0s"

pub data Network { loss: Percent = 0, max_delay: Delay = 5ms }

// How long a packet takes to arrive, or none if it's lost.
pub fn Network.transit(self, edit rng: random.Rng) -> Duration? {
  if rng.below(100) < @loss { return none }
  rng.between(1, @max_delay.micros()) * 1us
}
