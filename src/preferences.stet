// The brokers that were chosen to lead some partitions, and what that means for the chains.
import ./chains { Graph, Handover }
import ./failures { Failures, Link, link_of }
import ./layout { BrokerId, Layout, PartitionId }
import ./limits { Limits }
import ./replica { Obstacle }

pub data Preferences { brokers: Map<PartitionId, BrokerId> = Map() }  // In the order given.

pub type Reason = no_copy | kept_failing(Obstacle) | drained | no_room
pub data Unmet { partition: PartitionId, preferred: BrokerId, reason: Reason }

// The handover would take a partition from its preferred broker.
pub fn Preferences.is_undone_by(self, handover: Handover) -> Bool {
  @brokers.get(handover.partition) == handover.from
}

// The handover for the first preference that one could meet, though its link may be resting.
pub fn Preferences.next_handover(
  self,
  graph: Graph,
  leaders: [BrokerId],
  failures: Failures,
) -> Handover? {
  for partition, to in @brokers {
    handover = Handover { partition, from: leaders[partition], to }
    if handover.from != to
        and graph.has_room(to)
        and graph.layout.partitions[partition].replicas.has(to)
        and not failures.is_given_up(link_of(handover)) {
      return handover
    }
  }

  none
}

// A chain that goes round the partitions that are on their preferred brokers.
pub fn Preferences.chain_round(self, graph: Graph, cost: fn(Handover) -> Int?) -> List<Handover>? {
  graph.find_chain(handover => if @is_undone_by(handover) { none } else { cost(handover) })
}

// A chain for a broker that's over its limit. If none can go round, it takes partitions from their
// preferred brokers, and spares each that it can, the earliest given first.
pub fn Preferences.relief(self, graph: Graph, cost: fn(Handover) -> Int?) -> List<Handover>? {
  if @chain_round(graph, cost) is some(chain) and graph.is_relief(chain) { return chain }

  var spared = Set<PartitionId>()
  var chain = try @chain_sparing(spared, graph, cost)
  if not graph.is_relief(chain) { return none }

  for partition, _ in @brokers {
    spared.add(partition)
    if not chain.any(step => step.partition == partition and @is_undone_by(step)) { continue }
    if @chain_sparing(spared, graph, cost) is some(other)
        and other.last()?.from == chain.last()?.from {
      chain = other
    } else {
      _ = spared.swap_remove(partition)
    }
  }

  chain
}

// An earlier preference costs more to undo, or `relief` might search once for each on a link.
fn Preferences.chain_sparing(
  self,
  spared: Set<PartitionId>,
  graph: Graph,
  cost: fn(Handover) -> Int?,
) -> List<Handover>? {
  graph.find_chain(handover => {
    price = try cost(handover)
    if not @is_undone_by(handover) { return price }
    if spared.has(handover.partition) { return none }
    price + @brokers.size - (@brokers.position(handover.partition) else panic("it's preferred"))
  })
}

// The preferences that aren't met when the controller is done, in the layout's order.
pub fn Preferences.unmet(
  self,
  layout: Layout,
  leaders: [BrokerId],
  limits: Limits,
  failures: Failures,
) -> List<Unmet> {
  counts = layout.tally(leaders)
  var found = List<Unmet>()
  for partition, leader in leaders {
    preferred = @brokers.get(partition) else continue
    if preferred == leader { continue }
    reason: Reason = if not layout.partitions[partition].replicas.has(preferred) {
      :no_copy
    } else if failures.final_obstacle(partition, preferred) is some(obstacle) {
      :kept_failing(obstacle)
    } else if limits.quota(preferred).is_drained {
      :drained
    } else if counts[preferred] >= limits.of(preferred) {
      :no_room
    } else {
      :kept_failing(failures.last_obstacle(Link { from: leader, to: preferred }))
    }

    found.push(Unmet { partition, preferred, reason })
  }

  found
}
