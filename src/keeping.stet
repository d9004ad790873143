// Which preferences to keep, when the limits leave no room for them all. One chain can't tell,
// since it may take the room that another needs. So this tries out whole choices of leaders, on
// paper.
import ./chains { Graph, Handover }
import ./layout { BrokerId, Layout, PartitionId }
import ./limits { Limits }
import ./preferences { Preferences }

// Goes through the preferences that are met now, in the order given. Each is kept if some choice of
// leaders within the limits keeps it and the earlier ones that are kept.
pub fn choose(
  preferences: Preferences,
  layout: Layout,
  leaders: [BrokerId],
  limits: Limits,
  cost: fn(Handover) -> Int?,
) -> Set<PartitionId> {
  var kept = Set<PartitionId>()
  if preferences.brokers.is_empty() { return kept }
  var choice = within_limits(preferences, kept, layout, leaders, limits, cost) else return kept

  for partition, broker in preferences.brokers {
    if leaders[partition] != broker { continue }
    kept.add(partition)
    if choice[partition] == broker { continue }

    var trial = copy choice
    trial[partition] = broker
    if within_limits(preferences, kept, layout, trial, limits, cost) is some(better) {
      choice = better
    } else {
      _ = kept.swap_remove(partition)
    }
  }

  kept
}

// The leaders once chains that spare `kept` have relieved every broker, or none if they can't.
fn within_limits(
  preferences: Preferences,
  kept: Set<PartitionId>,
  layout: Layout,
  take leaders: List<BrokerId>,
  limits: Limits,
  cost: fn(Handover) -> Int?,
) -> List<BrokerId>? {
  loop {
    graph = Graph(layout, leaders, limits)
    if not graph.has_one_over() { return leaders }
    chain = try preferences.relief_sparing(kept, graph, cost)
    for handover in chain { leaders[handover.partition] = handover.to }
  }
}
