// The reasons for the claims in chains.stet.
part of chains

// `led` lists each broker's partitions.
spec fn is_grouped(leaders: [BrokerId], led: [List<PartitionId>]) -> Bool {
  (every broker, partitions in led {
    partitions.size == leaders.count_of(broker)
      and every partition in partitions { leaders.get(partition) == broker }
  })
    and every partition, leader in leaders {
      leader < led.size and any listed in led[leader] { listed == partition }
    }
}

// One of the givers could pass this partition to a broker that hasn't been seen.
spec fn Graph.is_offer(
  self,
  givers: [BrokerId],
  is_seen: [Bool],
  handover: Handover,
  cost: fn(Handover) -> Int?,
) -> Bool {
  givers.has(handover.from)
    and is_seen.get(handover.to) == false
    and @leaders.get(handover.partition) == handover.from
    and @layout.partitions.get(handover.partition) is some(partition)
    and partition.replicas.has(handover.to)
    and cost(handover) is not none
}

// `best` has only offers, and has one for each broker that was met before the loops in
// `handovers_from` got to this giver, partition and replica.
spec fn Graph.has_offers(
  self,
  best: Map<BrokerId, (Int, Handover)>,
  givers: [BrokerId],
  is_seen: [Bool],
  cost: fn(Handover) -> Int?,
  giver_at: Int,
  partition_at: Int,
  replica_at: Int,
) -> Bool {
  (every to, offer in best {
    offer.1.to == to and @is_offer(givers, is_seen, offer.1, cost)
  })
    and every i, from in givers {
      if from < @led.size {
        every j, partition in @led[from] {
          if partition < @layout.partitions.size {
            every k, to in @layout.partitions[partition].replicas {
              if i < giver_at
                  or (i == giver_at
                    and (j < partition_at or (j == partition_at and k < replica_at))) {
                is_seen.get(to) == true
                  or best.has(to)
                  or cost(Handover { partition, from, to }) is none
              }
            }
          }
        }
      }
    }
}

// Every usable handover from a broker that has been seen, apart from those that are waiting, goes
// to another one, or to a broker that's over the limit.
spec fn Graph.is_explored(
  self,
  is_seen: [Bool],
  waiting: [BrokerId],
  cost: fn(Handover) -> Int?,
) -> Bool {
  every handover: Handover {
    if is_possible(@layout, @leaders, handover)
        and cost(handover) is not none
        and is_seen.get(handover.from) == true
        and not waiting.has(handover.from) {
      is_seen.get(handover.to) == true or @leaders.count_of(handover.to) > @limits.of(handover.to)
    }
  }
}

// No chain from this source could end at a broker that has been seen.
spec fn Graph.has_no_receiver(self, is_seen: [Bool], source: BrokerId) -> Bool {
  every broker, is_marked in is_seen {
    if is_marked { not can_help(@leaders, @limits, source, broker) }
  }
}

proof fn search_misses_nothing(
  graph: Graph,
  is_seen: [Bool],
  source: BrokerId,
  cost: fn(Handover) -> Int?,
) {
  require is_seen.get(source) == true, graph.is_explored(is_seen, [], cost)
  require graph.has_no_receiver(is_seen, source)
  claim every chain: List<Handover> {
    if helps(graph.layout, graph.leaders, graph.limits, chain) and is_usable(chain, cost) {
      giver_of(chain) != source
    }
  } by {
    if giver_of(chain) == source { chain_stays_seen(graph, is_seen, chain, cost, 0) }
  }
}

proof fn chain_stays_seen(
  graph: Graph,
  is_seen: [Bool],
  chain: [Handover],
  cost: fn(Handover) -> Int?,
  at: Int,
) {
  require helps(graph.layout, graph.leaders, graph.limits, chain), is_usable(chain, cost)
  require graph.is_explored(is_seen, [], cost), is_seen.get(giver_of(chain)) == true
  require 0 <= at < chain.size
  decreases chain.size - at
  claim is_seen.get(chain[at].to) == true

  if at + 1 < chain.size { chain_stays_seen(graph, is_seen, chain, cost, at + 1) }
}

// A chain from the source can go on from this broker.
spec fn Graph.is_on_the_way(
  self,
  source: BrokerId,
  arrivals: Map<BrokerId, Handover>,
  broker: BrokerId,
) -> Bool {
  broker == source or (arrivals.has(broker) and @leaders.count_of(broker) <= @limits.of(broker))
}

spec fn Graph.leads_back_to(
  self,
  source: BrokerId,
  arrivals: Map<BrokerId, Handover>,
  cost: fn(Handover) -> Int?,
) -> Bool {
  every to, handover in arrivals {
    handover.to == to
      and cost(handover) is not none
      and is_possible(@layout, @leaders, handover)
      and @is_on_the_way(source, arrivals, handover.from)
  }
}

// The broker that's reached by following the chain back from its receiver.
spec fn end_of(receiver: BrokerId, chain: [Handover]) -> BrokerId {
  if chain.size == 0 { receiver } else { chain[chain.size - 1].from }
}

spec fn is_traced_back(
  receiver: BrokerId,
  arrivals: Map<BrokerId, Handover>,
  chain: [Handover],
) -> Bool {
  (chain.size == 0 or arrivals.get(receiver) == chain[0])
    and every i in 1..chain.size { arrivals.get(chain[i - 1].from) == chain[i] }
}

// A trace that met a broker twice would go round forever, and this one ended.
proof fn trace_has_no_loop(
  receiver: BrokerId,
  arrivals: Map<BrokerId, Handover>,
  chain: [Handover],
  i: Int,
  j: Int,
) {
  require is_traced_back(receiver, arrivals, chain), not arrivals.has(end_of(receiver, chain))
  require 0 <= i < j < chain.size
  decreases chain.size - j
  claim chain[i].from != chain[j].from

  if j + 1 < chain.size { trace_has_no_loop(receiver, arrivals, chain, i + 1, j + 1) }
}

// Each broker in the middle has room once it has made its own handover, and nobody else fills that.
proof fn simple_chain_fits(layout: Layout, leaders: [BrokerId], limits: Limits, chain: [Handover]) {
  require starts_at_receiver(chain), leaders.count_of(chain[0].to) < limits.of(chain[0].to)
  require every handover in chain {
    is_possible(layout, leaders, handover)
      and leaders.count_of(handover.to) <= limits.of(handover.to)
  }

  require is_simple(chain)
  decreases chain.size
  claim fits(layout, leaders, limits, chain)

  if chain.size > 1 {
    after = leaders.with_item_at(chain[0].partition, chain[0].to)

    simple_chain_fits(layout, after, limits, chain[1..])
  }
}

// It doesn't matter which partitions a chain passes.
pub proof fn same_way_fits(graph: Graph, chain: [Handover], other: [Handover]) {
  require helps(graph.layout, graph.leaders, graph.limits, chain), is_simple(chain)
  require is_same_way(other, chain)
  require every handover in other { is_possible(graph.layout, graph.leaders, handover) }
  claim fits(graph.layout, graph.leaders, graph.limits, other)

  simple_chain_fits(graph.layout, graph.leaders, graph.limits, other)
}

proof fn traced_chain_fits(
  graph: Graph,
  source: BrokerId,
  arrivals: Map<BrokerId, Handover>,
  receiver: BrokerId,
  chain: [Handover],
  cost: fn(Handover) -> Int?,
) {
  require graph.leads_back_to(source, arrivals, cost), not arrivals.has(source)
  require arrivals.has(receiver)
  require can_help(graph.leaders, graph.limits, source, receiver)
  require is_traced_back(receiver, arrivals, chain), not arrivals.has(end_of(receiver, chain))
  claim graph.offers(chain, cost) and giver_of(chain) == source

  prove every i in 0..chain.size { arrivals.get(chain[i].to) == chain[i] }
  prove every j in 0..chain.size {
    every i in 0..j { chain[i].from != chain[j].from }
  } by {
    trace_has_no_loop(receiver, arrivals, chain, i, j)
  }

  // Each broker in the middle was passed through, so it's within its limit.
  prove every i in 1..chain.size {
    graph.leaders.count_of(chain[i].to) <= graph.limits.of(chain[i].to)
  } by {
    prove chain[i].to == chain[i - 1].from and arrivals.has(chain[i].to)
    prove graph.is_on_the_way(source, arrivals, chain[i - 1].from)
  }

  simple_chain_fits(graph.layout, graph.leaders, graph.limits, chain)
}

// How many of the chain's handovers it takes to get to the first giver that's over the limit.
pub spec fn helpful_size(leaders: [BrokerId], limits: Limits, chain: [Handover]) -> Int {
  1
    + (chain.find_where(handover => leaders.count_of(handover.from) > limits.of(handover.from))
      else 0)
}

pub proof fn start_of_relief_helps(
  layout: Layout,
  leaders: [BrokerId],
  limits: Limits,
  chain: [Handover],
) {
  require relieves(layout, leaders, limits, chain)

  spec size = helpful_size(leaders, limits, chain)
  claim 0 < size <= chain.size and helps_relieve(layout, leaders, limits, chain[..size])
}
