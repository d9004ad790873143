// The reasons for the claims in chains.stet.
part of chains

// `led` lists each broker's partitions.
spec fn is_grouped(leaders: [BrokerId], led: [List<PartitionId>]) -> Bool {
  (every broker, partitions in led {
    partitions.size == leaders.count_of(broker)
      and every partition in partitions { leaders.get(partition) == broker }
  })
    and every partition, leader in leaders {
      leader < led.size and any listed in led[leader] { listed == partition }
    }
}

// One of the givers could pass this partition to a broker that hasn't been seen.
spec fn Graph.is_offer(self, givers: [BrokerId], is_seen: [Bool], handover: Handover) -> Bool {
  givers.has(handover.from)
    and is_seen.get(handover.to) == false
    and @leaders.get(handover.partition) == handover.from
    and @layout.partitions.get(handover.partition) is some(partition)
    and partition.replicas.has(handover.to)
}

spec fn Graph.are_offers(
  self,
  givers: [BrokerId],
  is_seen: [Bool],
  best: Map<BrokerId, (Int, Handover)>,
) -> Bool {
  every to, offer in best { offer.1.to == to and @is_offer(givers, is_seen, offer.1) }
}

// A chain from the source can go on from this broker.
spec fn Graph.is_on_the_way(
  self,
  source: BrokerId,
  arrivals: Map<BrokerId, Handover>,
  broker: BrokerId,
) -> Bool {
  broker == source or (arrivals.has(broker) and @leaders.count_of(broker) <= @limit)
}

spec fn Graph.leads_back_to(self, source: BrokerId, arrivals: Map<BrokerId, Handover>) -> Bool {
  every to, handover in arrivals {
    handover.to == to
      and is_possible(@layout, @leaders, handover)
      and @is_on_the_way(source, arrivals, handover.from)
  }
}

// The broker that's reached by following the chain back from its receiver.
spec fn end_of(receiver: BrokerId, chain: [Handover]) -> BrokerId {
  if chain.size == 0 { receiver } else { chain[chain.size - 1].from }
}

spec fn is_traced(
  receiver: BrokerId,
  arrivals: Map<BrokerId, Handover>,
  chain: [Handover],
) -> Bool {
  (chain.size == 0 or arrivals.get(receiver) == chain[0])
    and every i in 1..chain.size { arrivals.get(chain[i - 1].from) == chain[i] }
}

// A trace that met a broker twice would go round forever, and this one ended.
proof fn trace_has_no_loop(
  receiver: BrokerId,
  arrivals: Map<BrokerId, Handover>,
  chain: [Handover],
  i: Int,
  j: Int,
) {
  require is_traced(receiver, arrivals, chain), not arrivals.has(end_of(receiver, chain))
  require 0 <= i < j < chain.size
  decreases chain.size - j
  claim chain[i].from != chain[j].from

  prove arrivals.get(chain[i].from) == chain[i + 1]

  if j + 1 < chain.size {
    prove arrivals.get(chain[j].from) == chain[j + 1]
    trace_has_no_loop(receiver, arrivals, chain, i + 1, j + 1)
  }
}

// Each broker in the middle has room once it has made its own handover, and nobody else fills that.
proof fn simple_chain_fits(layout: Layout, leaders: [BrokerId], limit: Int, chain: [Handover]) {
  require starts_at_receiver(chain), leaders.count_of(chain[0].to) < limit
  require every handover in chain {
    is_possible(layout, leaders, handover) and leaders.count_of(handover.to) <= limit
  }

  require chain.all_distinct(handover => handover.from), chain.all_distinct(handover => handover.to)
  decreases chain.size
  claim fits(layout, leaders, limit, chain)

  if chain.size > 1 {
    after = leaders.with_item_at(chain[0].partition, chain[0].to)
    prove every i in 1..chain.size {
      is_possible(layout, after, chain[i]) and after.count_of(chain[i].to) <= limit
    }

    simple_chain_fits(layout, after, limit, chain[1..])
  }
}

proof fn traced_chain_fits(
  graph: Graph,
  source: BrokerId,
  arrivals: Map<BrokerId, Handover>,
  receiver: BrokerId,
  chain: [Handover],
) {
  require graph.leads_back_to(source, arrivals), not arrivals.has(source)
  require arrivals.has(receiver), graph.leaders.count_of(receiver) < graph.limit
  require is_traced(receiver, arrivals, chain), not arrivals.has(end_of(receiver, chain))
  claim starts_at_receiver(chain) and fits(graph.layout, graph.leaders, graph.limit, chain)

  prove every i in 0..chain.size { arrivals.get(chain[i].to) == chain[i] }
  prove every j in 0..chain.size {
    every i in 0..j { chain[i].from != chain[j].from }
  } by {
    trace_has_no_loop(receiver, arrivals, chain, i, j)
  }

  simple_chain_fits(graph.layout, graph.leaders, graph.limit, chain)
}
