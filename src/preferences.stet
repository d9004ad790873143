// The brokers that were chosen to lead some partitions, and what that means for the chains.
import ./chains { Graph, Handover }
import ./layout { BrokerId, PartitionId }

pub data Preferences { brokers: Map<PartitionId, BrokerId> = Map() }  // In the order given.

// The handover would take a partition from its preferred broker.
pub fn Preferences.is_undone_by(self, handover: Handover) -> Bool {
  @brokers.get(handover.partition) == handover.from
}

// A chain that goes round the partitions that are on their preferred brokers.
pub fn Preferences.chain_round(self, graph: Graph, cost: fn(Handover) -> Int?) -> List<Handover>? {
  graph.find_chain(handover => if @is_undone_by(handover) { none } else { cost(handover) })
}
