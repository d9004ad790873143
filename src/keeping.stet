// Which preferences to keep, when the limits leave no room for them all. One chain can't tell,
// since it may take the room that another needs. So this tries whole choices of leaders, on paper.
part proofs/keeping

import ./chains { Graph, Handover, giver_of, helps_relieve, is_chain, is_one_over }
import ./layout { BrokerId, Layout, PartitionId }
import ./limits { Limits }
import ./preferences { Preferences }

// Each partition has a leader, which holds a copy of it.
spec fn is_choice(layout: Layout, leaders: [BrokerId]) -> Bool {
  leaders.size == layout.partitions.size
    and every id, leader in leaders { layout.partitions[id].replicas.has(leader) }
}

spec fn meets_limits(layout: Layout, leaders: [BrokerId], limits: Limits) -> Bool {
  is_choice(layout, leaders)
    and every broker: BrokerId { leaders.count_of(broker) <= limits.of(broker) }
}

// These partitions are on their preferred brokers.
spec fn keeps(preferences: Preferences, kept: Set<PartitionId>, leaders: [BrokerId]) -> Bool {
  every id in kept {
    id < leaders.size and preferences.brokers.get(id) == leaders[id]
  }
}

// So is this one, and those of them that were given before it.
spec fn keeps_up_to(
  preferences: Preferences,
  kept: Set<PartitionId>,
  last: PartitionId,
  leaders: [BrokerId],
) -> Bool {
  last < leaders.size and preferences.brokers.get(last) == leaders[last] and every id in kept {
    if preferences.rank(id) < preferences.rank(last) {
      id < leaders.size and preferences.brokers.get(id) == leaders[id]
    }
  }
}

spec fn is_hopeless(
  preferences: Preferences,
  kept: Set<PartitionId>,
  id: PartitionId,
  layout: Layout,
  limits: Limits,
) -> Bool {
  every choice: List<BrokerId> {
    if meets_limits(layout, choice, limits) { not keeps_up_to(preferences, kept, id, choice) }
  }
}

spec fn allows_all(cost: fn(Handover) -> Int?) -> Bool {
  every handover: Handover { cost(handover) is not none }
}

// Goes through the preferences that are met now, in the order given. Each is kept if some choice of
// leaders within the limits keeps it and the earlier ones that are kept.
pub fn choose(
  preferences: Preferences,
  layout: Layout,
  leaders: [BrokerId],
  limits: Limits,
  cost: fn(Handover) -> Int?,
) -> Set<PartitionId> {
  claim keeps(preferences, result, leaders)

  // They can all be kept together.
  claim if is_choice(layout, leaders) and result.size > 0 {
    any choice: List<BrokerId> {
      meets_limits(layout, choice, limits) and keeps(preferences, result, choice)
    }
  }

  // And none is left out that could be kept with the earlier ones.
  claim if is_choice(layout, leaders) and allows_all(cost) {
    every id, leader in leaders {
      if preferences.brokers.get(id) == leader and not result.has(id) {
        is_hopeless(preferences, result, id, layout, limits)
      }
    }
  }

  var kept = Set<PartitionId>()
  if preferences.brokers.is_empty() { return kept }
  var choice = within_limits(preferences, kept, layout, leaders, limits, cost) else return kept

  for partition, broker in preferences.brokers {
    invariant keeps(preferences, kept, leaders) and keeps(preferences, kept, choice)
    invariant every id in kept { not _rest.has(id) }
    invariant if is_choice(layout, leaders) { meets_limits(layout, choice, limits) }
    invariant if is_choice(layout, leaders) and allows_all(cost) {
      every id, leader in leaders {
        if preferences.brokers.get(id) == leader and not kept.has(id) and not _rest.has(id) {
          is_hopeless(preferences, kept, id, layout, limits)
        }
      }
    }

    if leaders[partition] != broker { continue }
    kept.add(partition)
    if choice[partition] == broker { continue }

    var trial = copy choice
    trial[partition] = broker
    if within_limits(preferences, kept, layout, trial, limits, cost) is some(better) {
      choice = better
    } else {
      _ = kept.swap_remove(partition)
    }
  }

  kept
}

// The leaders once chains that keep `kept` have relieved every broker, or none if they can't.
fn within_limits(
  preferences: Preferences,
  kept: Set<PartitionId>,
  layout: Layout,
  take leaders: List<BrokerId>,
  limits: Limits,
  cost: fn(Handover) -> Int?,
) -> List<BrokerId>? {
  proved require keeps(preferences, kept, leaders)
  claim if result is some(choice) {
    keeps(preferences, kept, choice)
      and if is_choice(layout, old leaders) { meets_limits(layout, choice, limits) }
  }

  claim if result is none and is_choice(layout, old leaders) and allows_all(cost) {
    every choice: List<BrokerId> {
      if meets_limits(layout, choice, limits) { not keeps(preferences, kept, choice) }
    }
  }

  loop {
    invariant if is_choice(layout, old leaders) { is_choice(layout, leaders) }

    graph = Graph(layout, leaders, copy limits)
    if not graph.has_one_over() { return leaders }
    proof choice_needs_a_chain(preferences, kept, layout, leaders, limits)
    chain = try preferences.relief_keeping(kept, graph, cost)
    for handover in chain { leaders[handover.partition] = handover.to }
  }
}
