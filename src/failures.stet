// What the controller remembers of failed handovers, so that it tries other ways in the meantime
// and doesn't pause writes forever for one that can't work.
import ./chains { Handover, relieves }
import ./layout { BrokerId, Layout, PartitionId }
import ./limits { Limits }
import ./replica { Obstacle }

// After this many failures in a row from one broker to another, that link is given up.
pub const max_attempts = 6

// The wait after a link's first failure. It doubles with each one after that.
const first_rest = 100ms

pub data Link { from: BrokerId, to: BrokerId }
pub data Streak { attempts: Size, last_obstacle: Obstacle, retry_at: Duration }

pub fn Streak.is_final(self) -> Bool { @attempts >= max_attempts }

pub type Failures {
  pub readonly streaks: Map<Link, Streak> = Map(),
  by_partition: List<Int> = [],  // How often each has failed, up to the last that ever has.
  final_obstacles: Map<(PartitionId, BrokerId), Obstacle> = Map(),
}

// How many handovers on this link have failed since the last one that worked.
pub spec fn Failures.in_a_row(self, link: Link) -> Int { @streaks.get(link)?.attempts else 0 }

pub fn Failures.new() -> Failures { Failures {} }

pub fn link_of(handover: Handover) -> Link { Link { from: handover.from, to: handover.to } }

pub fn Failures.add(edit self, handover: Handover, obstacle: Obstacle, now: Duration) {
  claim every link: Link {
    @in_a_row(link)
      == (old self).in_a_row(link) + Int(link.from == handover.from and link.to == handover.to)
  }

  earlier = @streaks.get(link_of(handover))?.attempts else 0
  retry_at = now + first_rest * (1 << earlier)
  @streaks[link_of(handover)] = Streak { attempts: earlier + 1, last_obstacle: obstacle, retry_at }
  @by_partition.grow_to(handover.partition + 1, 0)
  @by_partition[handover.partition] += 1
  if earlier + 1 >= max_attempts {
    @final_obstacles[(handover.partition, handover.to)] = obstacle
  }
}

pub fn Failures.note_success(edit self, handover: Handover) {
  claim every link: Link {
    @in_a_row(link)
      == if link.from == handover.from and link.to == handover.to {
        0
      } else {
        (old self).in_a_row(link)
      }
  }

  _ = @streaks.swap_remove(link_of(handover))
  _ = @final_obstacles.swap_remove((handover.partition, handover.to))
}

// The last failure to pass this partition to this broker that ended a link's attempts, from
// whichever leader it had then. It's none if the partition has got there since.
pub fn Failures.final_obstacle(self, partition: PartitionId, to: BrokerId) -> Obstacle? {
  @final_obstacles.get((partition, to))
}

// None while a handover's link is resting or given up. Otherwise it's how often its partition has
// failed, so that one bad replica doesn't use up the attempts of a good link.
pub fn Failures.cost(self, handover: Handover, now: Duration) -> Int? {
  if @streaks.get(link_of(handover)) is some(streak)
      and (streak.is_final() or now < streak.retry_at) {
    return none
  }

  @by_partition.get(handover.partition) else 0
}

pub fn Failures.is_given_up(self, link: Link) -> Bool {
  claim result == (@in_a_row(link) >= 6)

  @streaks.get(link) is some(streak) and streak.is_final()
}

pub fn Failures.last_obstacle(self, link: Link) -> Obstacle {
  @streaks.get(link)?.last_obstacle else panic("a link that's given up has failed")
}

// One of the chain's links has been given up.
pub spec fn Failures.blocks(self, chain: [Handover]) -> Bool {
  any handover in chain { @is_given_up(link_of(handover)) }
}

// A broker is only over the limit if each chain that would relieve it has a link that was given up.
pub spec fn Failures.blocks_all_relief(
  self,
  layout: Layout,
  leaders: [BrokerId],
  limits: Limits,
) -> Bool {
  every chain: List<Handover> {
    if relieves(layout, leaders, limits, chain) { @blocks(chain) }
  }
}

// When the next resting link can be tried again.
pub fn Failures.next_retry(self, now: Duration) -> Duration? {
  // If there's none to wait for, every link that hasn't been given up can be used now.
  claim if result is none {
    every handover: Handover {
      (@cost(handover, now) is none) == @is_given_up(link_of(handover))
    }
  }

  resting = @streaks.values().filter(streak => not streak.is_final() and now < streak.retry_at)
  resting.map(streak => streak.retry_at).min()
}
