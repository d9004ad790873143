// The reasons for the claims in keeping.stet.
part of keeping

// If some choice of leaders is within the limits, its differences from these make up a chain.
proof fn choice_needs_a_chain(
  preferences: Preferences,
  kept: Set<PartitionId>,
  layout: Layout,
  leaders: [BrokerId],
  limits: Limits,
) {
  require keeps(preferences, kept, leaders), is_one_over(leaders, limits)
  claim every choice: List<BrokerId> {
    if is_choice(layout, leaders)
        and meets_limits(layout, choice, limits)
        and keeps(preferences, kept, choice) {
      any chain: List<Handover> {
        helps_relieve(layout, leaders, limits, chain) and preferences.are_kept_by(kept, chain)
      }
    }
  } by {
    prove every broker: BrokerId {
      if leaders.count_of(broker) > limits.of(broker) {
        any chain: List<Handover> {
          helps_relieve(layout, leaders, limits, chain) and preferences.are_kept_by(kept, chain)
        }
      }
    } by {
      chain = chain_toward(layout, leaders, choice, broker)
      prove chain.size <= layout.partitions.size
      chains.start_of_relief_helps(layout, leaders, limits, chain)
      prove preferences.are_kept_by(kept, chain[..chains.helpful_size(leaders, limits, chain)])
    }
  }
}

// A chain that moves partitions to their leaders in `choice`, from a broker that leads fewer there
// to one that leads more.
spec fn chain_toward(
  layout: Layout,
  leaders: [BrokerId],
  choice: [BrokerId],
  from: BrokerId,
) -> [Handover] {
  require is_choice(layout, leaders), is_choice(layout, choice)
  require leaders.count_of(from) > choice.count_of(from)
  decreases differences(leaders, choice)
  claim is_chain(layout, leaders, result) and giver_of(result) == from
  claim leaders.count_of(result[0].to) < choice.count_of(result[0].to)
  claim result.size <= differences(leaders, choice)
  claim every handover in result { choice[handover.partition] == handover.to }

  partition = one_that_leaves(leaders, choice, from)
  to = choice[partition]
  last = Handover { partition, from, to }
  if leaders.count_of(to) < choice.count_of(to) { return [last] }
  chain_toward(layout, leaders.with_item_at(partition, to), choice, to) + [last]
}

spec fn differences(leaders: [BrokerId], choice: [BrokerId]) -> Int {
  range_list(0, leaders.size).count(id => leaders.get(id) != choice.get(id))
}

spec fn one_that_leaves(leaders: [BrokerId], choice: [BrokerId], broker: BrokerId) -> Int {
  require leaders.size == choice.size, leaders.count_of(broker) > choice.count_of(broker)
  decreases leaders.size
  claim 0 <= result < leaders.size and leaders[result] == broker and choice[result] != broker

  last = leaders.size - 1
  if leaders[last] == broker and choice[last] != broker { return last }
  one_that_leaves(leaders[..last], choice[..last], broker)
}
