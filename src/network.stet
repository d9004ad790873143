// The simulated network. Each packet has its own delay, so packets overtake each other.
import random
import ./layout { BrokerId }
import ./packets { Packet }

// How much longer a slow broker takes to get a packet that has writes to copy.
const slow_copy_time = 400ms

pub type Percent = Int where 0 <= it <= 100, "must be from 0 to 100"
pub type Delay = Duration where it > 0s, "must be more than 0s"

pub data Network { loss: Percent = 0, max_delay: Delay = 5ms, slow: List<BrokerId> = [] }

// How long a packet takes to arrive, or none if it's lost.
pub fn Network.transit(self, packet: Packet, edit rng: random.Rng) -> Duration? {
  delay = try @draw_delay(edit rng)
  if @is_slow_copy(packet) { delay + slow_copy_time } else { delay }
}

// Packets that nobody will get still use up their random numbers, so a run is the same whether or
// not the simulation takes a shortcut past them.
pub fn Network.lose(self, packets: Int, edit rng: random.Rng) {
  for _ in 0..packets { _ = @draw_delay(edit rng) }
}

fn Network.draw_delay(self, edit rng: random.Rng) -> Duration? {
  if rng.below(100) < @loss { return none }
  rng.between(1, @max_delay.micros()) * 1us
}

fn Network.is_slow_copy(self, packet: Packet) -> Bool {
  :append(append) = packet.message else return false
  packet.to is :broker(id) and @slow.has(id) and not append.writes.is_empty()
}
