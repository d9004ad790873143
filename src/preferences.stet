// The brokers that were chosen to lead some partitions, and what that means for the chains.
// A chain undoes a preference if it takes that partition from its preferred broker, and otherwise
// keeps it.
import ./chains {
  Graph, Handover, fits, giver_of, helps, helps_relieve, is_as_urgent, is_chain, is_possible,
  is_same_way, is_simple, is_usable,
}
import ./failures { Failures, link_of }
import ./layout { BrokerId, Layout, PartitionId }
import ./limits { Limits }

pub data Preferences { brokers: Map<PartitionId, BrokerId> = Map() }  // In the order given.

pub spec fn Preferences.are_met(self, leaders: [BrokerId]) -> Bool {
  every partition, leader in leaders { not @is_unmet(partition, leader) }
}

pub spec fn Preferences.is_unmet(self, partition: Int, leader: BrokerId) -> Bool {
  @brokers.get(partition) is some(preferred) and preferred != leader
}

pub spec fn Preferences.are_all_kept_by(self, chain: [Handover]) -> Bool {
  every handover in chain { @brokers.get(handover.partition) != handover.from }
}

// The chain keeps the preferences of these partitions.
pub spec fn Preferences.are_kept_by(self, kept: Set<PartitionId>, chain: [Handover]) -> Bool {
  every handover in chain {
    not kept.has(handover.partition) or @brokers.get(handover.partition) != handover.from
  }
}

// Wherever the chain could pass a partition that prefers the receiver, it passes the first of
// those.
pub spec fn Preferences.are_favored_by(
  self,
  layout: Layout,
  leaders: [BrokerId],
  chain: [Handover],
) -> Bool {
  every handover in chain { @is_first_choice(layout, leaders, handover) }
}

spec fn Preferences.is_first_choice(
  self,
  layout: Layout,
  leaders: [BrokerId],
  handover: Handover,
) -> Bool {
  every partition: PartitionId {
    if @brokers.get(partition) == handover.to
        and is_possible(layout, leaders, Handover { ..handover, partition }) {
      @brokers.get(handover.partition) == handover.to
        and @rank(handover.partition) <= @rank(partition)
    }
  }
}

// The handover is to the partition's preferred broker, which has room, by a link that isn't given
// up.
pub spec fn Preferences.call_for(
  self,
  layout: Layout,
  leaders: [BrokerId],
  limits: Limits,
  failures: Failures,
  handover: Handover,
) -> Bool {
  @brokers.get(handover.partition) == handover.to
    and is_possible(layout, leaders, handover)
    and leaders.count_of(handover.to) < limits.of(handover.to)
    and not failures.is_given_up(link_of(handover))
}

// No more of them can be met.
pub spec fn Preferences.are_settled(
  self,
  layout: Layout,
  leaders: [BrokerId],
  limits: Limits,
  failures: Failures,
) -> Bool {
  every handover: Handover { not @call_for(layout, leaders, limits, failures, handover) }
}

// Where the partition's preference is in the order given. Those that have none come last.
pub fn Preferences.rank(self, partition: PartitionId) -> Int {
  @brokers.position(partition) else @brokers.size
}

// The rank of the preference that the handover would undo, if any. A search asks this of every
// copy, so it takes just one lookup.
inline fn Preferences.rank_undone_by(self, handover: Handover) -> Int? {
  claim (result is not none) == (@brokers.get(handover.partition) == handover.from)
  claim if result is some(rank) { rank == @rank(handover.partition) }

  rank = try @brokers.position(handover.partition)
  if @brokers.value_at(rank) == handover.from { rank } else { none }
}

fn Preferences.is_undone_by(self, handover: Handover) -> Bool {
  @rank_undone_by(handover) is not none
}

// The handover for the first preference that one could meet, though its link may be resting.
pub fn Preferences.next_handover(
  self,
  graph: Graph,
  leaders: [BrokerId],
  failures: Failures,
) -> Handover? {
  proved require graph.leaders == leaders
  claim if result is some(handover) {
    @call_for(graph.layout, leaders, graph.limits, failures, handover)
  }

  claim every other: Handover {
    if @call_for(graph.layout, leaders, graph.limits, failures, other) {
      result is some(handover) and @rank(handover.partition) <= @rank(other.partition)
    }
  }

  for partition, to in @brokers {
    invariant every other: Handover {
      if @call_for(graph.layout, leaders, graph.limits, failures, other) {
        _rest.has(other.partition)
      }
    }

    handover = Handover { partition, from: leaders[partition], to }
    if handover.from != to
        and graph.has_room(to)
        and graph.layout.partitions[partition].replicas.has(to)
        and not failures.is_given_up(link_of(handover)) {
      return handover
    }
  }

  none
}

// A chain through the same brokers, which gives each a partition that prefers it if it can.
pub fn Preferences.favor(self, graph: Graph, chain: [Handover]) -> List<Handover> {
  proved require helps(graph.layout, graph.leaders, graph.limits, chain) and is_simple(chain)
  claim is_same_way(result, chain) and is_chain(graph.layout, graph.leaders, result)
  claim fits(graph.layout, graph.leaders, graph.limits, result)
  claim @are_favored_by(graph.layout, graph.leaders, result)
  claim if @are_all_kept_by(chain) { @are_all_kept_by(result) }

  favored = chain.map(handover => @first_choice(graph, handover))
  proof chains.same_way_fits(graph, chain, favored)
  favored
}

fn Preferences.first_choice(self, graph: Graph, handover: Handover) -> Handover {
  proved require is_possible(graph.layout, graph.leaders, handover)
  claim result.from == handover.from and result.to == handover.to
  claim is_possible(graph.layout, graph.leaders, result)
  claim @is_first_choice(graph.layout, graph.leaders, result)
  claim result == handover or not @is_undone_by(result)

  if @brokers.is_empty() { return handover }  // It saves a look at each of the giver's partitions.
  wanted = graph.passable(handover.from, handover.to).filter(id => @brokers.get(id) == handover.to)
  Handover { ..handover, partition: wanted.min_by(id => @rank(id)) else handover.partition }
}

// A chain that undoes no preference.
pub fn Preferences.chain_keeping_all(
  self,
  graph: Graph,
  cost: fn(Handover) -> Int?,
) -> List<Handover>? {
  claim if result is some(chain) { graph.offers(chain, cost) and @are_all_kept_by(chain) }
  claim every other: List<Handover> {
    if helps(graph.layout, graph.leaders, graph.limits, other)
        and is_usable(other, cost)
        and @are_all_kept_by(other) {
      result is some(chain)
        and is_as_urgent(graph.leaders, graph.limits, giver_of(chain), giver_of(other))
    }
  }

  if @brokers.is_empty() { return graph.find_chain(cost) }  // It saves a lookup for each copy.
  graph.find_chain(handover => if @is_undone_by(handover) { none } else { cost(handover) })
}

// A chain for a broker that's over its limit, which keeps every preference if any chain can, and
// otherwise those in `kept`, which keeping.stet chose.
pub fn Preferences.relief(
  self,
  kept: Set<PartitionId>,
  graph: Graph,
  cost: fn(Handover) -> Int?,
) -> List<Handover>? {
  claim if result is some(chain) {
    graph.offers(chain, cost) and helps_relieve(graph.layout, graph.leaders, graph.limits, chain)
  }

  // It finds one if there is one, and keeps every preference if any does.
  claim every other: List<Handover> {
    if helps_relieve(graph.layout, graph.leaders, graph.limits, other) and is_usable(other, cost) {
      result is some(chain) and (@are_all_kept_by(chain) or not @are_all_kept_by(other))
    }
  }

  // It keeps `kept` if any does.
  claim every other: List<Handover> {
    if helps_relieve(graph.layout, graph.leaders, graph.limits, other)
        and is_usable(other, cost)
        and @are_kept_by(kept, other) {
      result is some(chain) and @are_kept_by(kept, chain)
    }
  }

  if @chain_keeping_all(graph, cost) is some(chain) and graph.is_relief(chain) { return chain }
  if not kept.is_empty() and @relief_keeping(kept, graph, cost) is some(chain) { return chain }

  // The choice is no guide if it's empty, as it is when the limits can't all be met. And it may
  // need a link that has been given up. In both cases, some brokers may still be relieved.
  @relief_keeping_earliest(graph, cost)
}

// A chain for the most urgent broker that's over its limit. It keeps each preference that it can,
// the earliest given first.
fn Preferences.relief_keeping_earliest(
  self,
  graph: Graph,
  cost: fn(Handover) -> Int?,
) -> List<Handover>? {
  claim if result is some(chain) {
    graph.offers(chain, cost) and helps_relieve(graph.layout, graph.leaders, graph.limits, chain)
  }

  claim every other: List<Handover> {
    if helps_relieve(graph.layout, graph.leaders, graph.limits, other) and is_usable(other, cost) {
      result is not none
    }
  }

  var kept = Set<PartitionId>()
  var chain = try @relief_keeping(kept, graph, cost)
  for partition, _ in @brokers {
    kept.add(partition)
    if not chain.any(step => step.partition == partition and @is_undone_by(step)) { continue }
    if @relief_keeping(kept, graph, cost) is some(other)
        and other.last()?.from == chain.last()?.from {
      chain = other
    } else {
      _ = kept.swap_remove(partition)
    }
  }

  chain
}

// A chain for a broker that's over its limit, which keeps the preferences in `kept`. An earlier one
// costs more to undo, or `relief_keeping_earliest` might search once for each on a link.
pub fn Preferences.relief_keeping(
  self,
  kept: Set<PartitionId>,
  graph: Graph,
  cost: fn(Handover) -> Int?,
) -> List<Handover>? {
  claim if result is some(chain) {
    graph.offers(chain, cost)
      and helps_relieve(graph.layout, graph.leaders, graph.limits, chain)
      and @are_kept_by(kept, chain)
  }

  claim every other: List<Handover> {
    if helps_relieve(graph.layout, graph.leaders, graph.limits, other)
        and is_usable(other, cost)
        and @are_kept_by(kept, other) {
      result is some(chain)
        and is_as_urgent(graph.leaders, graph.limits, giver_of(chain), giver_of(other))
    }
  }

  chain = try graph.find_chain(handover => {
    price = try cost(handover)
    rank = @rank_undone_by(handover) else return price
    if kept.has(handover.partition) { none } else { @brokers.size - rank }
  })

  if graph.is_relief(chain) { chain } else { none }
}
