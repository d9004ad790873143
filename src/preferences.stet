// The brokers that were chosen to lead some partitions, and what that means for the chains.
import ./chains { Graph, Handover }
import ./failures { Failures, link_of }
import ./layout { BrokerId, PartitionId }

pub data Preferences { brokers: Map<PartitionId, BrokerId> = Map() }  // In the order given.

// The handover would take a partition from its preferred broker.
pub fn Preferences.is_undone_by(self, handover: Handover) -> Bool {
  @brokers.get(handover.partition) == handover.from
}

// The handover for the first preference that one could meet, though its link may be resting.
pub fn Preferences.next_handover(
  self,
  graph: Graph,
  leaders: [BrokerId],
  failures: Failures,
) -> Handover? {
  for partition, to in @brokers {
    handover = Handover { partition, from: leaders[partition], to }
    if handover.from != to
        and graph.has_room(to)
        and graph.layout.partitions[partition].replicas.has(to)
        and not failures.is_given_up(link_of(handover)) {
      return handover
    }
  }

  none
}

// A chain that goes round the partitions that are on their preferred brokers.
pub fn Preferences.chain_round(self, graph: Graph, cost: fn(Handover) -> Int?) -> List<Handover>? {
  graph.find_chain(handover => if @is_undone_by(handover) { none } else { cost(handover) })
}
