// The search for chains of handovers. Each broker in the middle of a chain gives away one
// leadership and gains another, so only the counts at its two ends change.
part proofs/chains

import ./layout { BrokerId, Layout, PartitionId }
import ./limits { Limits }

pub data Handover { partition: PartitionId, from: BrokerId, to: BrokerId }

// The handover is from the partition's leader to another broker that has a copy.
pub spec fn is_possible(layout: Layout, leaders: [BrokerId], handover: Handover) -> Bool {
  leaders.get(handover.partition) == handover.from
    and handover.to != handover.from
    and layout.partitions.get(handover.partition) is some(partition)
    and partition.replicas.has(handover.to)
}

// Each handover after the first goes to the broker that has just given a partition away.
pub spec fn starts_at_receiver(chain: [Handover]) -> Bool {
  chain.size > 0 and every i in 1..chain.size { chain[i].to == chain[i - 1].from }
}

// If the handovers are made in this order, each is possible and finds room when its turn comes.
pub spec fn fits(layout: Layout, leaders: [BrokerId], limits: Limits, chain: [Handover]) -> Bool {
  decreases chain.size

  first = chain.first() else return true
  is_possible(layout, leaders, first)
    and leaders.count_of(first.to) < limits.of(first.to)
    and fits(layout, leaders.with_item_at(first.partition, first.to), limits, chain[1..])
}

// Brokers can pass partitions along it, from `giver_of(chain)` to `chain[0].to`.
pub spec fn is_chain(layout: Layout, leaders: [BrokerId], chain: [Handover]) -> Bool {
  starts_at_receiver(chain) and every handover in chain { is_possible(layout, leaders, handover) }
}

// No broker gives twice, or receives twice.
pub spec fn is_simple(chain: [Handover]) -> Bool {
  chain.all_distinct(handover => handover.from) and chain.all_distinct(handover => handover.to)
}

// The chains go through the same brokers, though they may pass different partitions.
pub spec fn is_same_way(chain: [Handover], other: [Handover]) -> Bool {
  chain.size == other.size and every i, handover in chain {
    handover.from == other[i].from and handover.to == other[i].to
  }
}

// The broker that ends up with one partition fewer.
pub spec fn giver_of(chain: [Handover]) -> BrokerId {
  require chain.size > 0

  chain[chain.size - 1].from
}

// The chain leads from a broker that's over the limit to one that has room.
pub spec fn relieves(
  layout: Layout,
  leaders: [BrokerId],
  limits: Limits,
  chain: [Handover],
) -> Bool {
  is_chain(layout, leaders, chain)
    and leaders.count_of(chain[0].to) < limits.of(chain[0].to)
    and leaders.count_of(giver_of(chain)) > limits.of(giver_of(chain))
}

pub spec fn is_one_over(leaders: [BrokerId], limits: Limits) -> Bool {
  any broker: BrokerId { leaders.count_of(broker) > limits.of(broker) }
}

// The chain does its giver good, and hands nothing to a broker that has no room for it.
pub spec fn helps(layout: Layout, leaders: [BrokerId], limits: Limits, chain: [Handover]) -> Bool {
  is_chain(layout, leaders, chain)
    and can_help(leaders, limits, giver_of(chain), chain[0].to)
    and every handover in chain { leaders.count_of(handover.to) <= limits.of(handover.to) }
}

// It does both, so it's one that the search may find for a broker that's over its limit.
pub spec fn helps_relieve(
  layout: Layout,
  leaders: [BrokerId],
  limits: Limits,
  chain: [Handover],
) -> Bool {
  helps(layout, leaders, limits, chain) and relieves(layout, leaders, limits, chain)
}

// The receiver has room. Unless the giver is over its limit, the receiver would also be less busy
// with one more partition than the giver is now.
spec fn can_help(leaders: [BrokerId], limits: Limits, giver: BrokerId, receiver: BrokerId) -> Bool {
  leaders.count_of(receiver) < limits.of(receiver)
    and (leaders.count_of(giver) > limits.of(giver)
      or limits.is_less_busy(
        receiver,
        leaders.count_of(receiver) + 1,
        giver,
        leaders.count_of(giver),
      ))
}

// Drained brokers that still lead come first, then others that are over their limit, then the rest.
spec fn group_of(leaders: [BrokerId], limits: Limits, broker: BrokerId) -> Int {
  if leaders.count_of(broker) <= limits.of(broker) { return 3 }
  if limits.quota(broker).is_drained { 1 } else { 2 }
}

// Broker `a` is in an earlier group than `b`, or in the same one and at least as busy.
pub spec fn is_as_urgent(leaders: [BrokerId], limits: Limits, a: BrokerId, b: BrokerId) -> Bool {
  group_of(leaders, limits, a) < group_of(leaders, limits, b)
    or (group_of(leaders, limits, a) == group_of(leaders, limits, b)
      and not limits.is_less_busy(a, leaders.count_of(a), b, leaders.count_of(b)))
}

pub spec fn is_usable(chain: [Handover], cost: fn(Handover) -> Int?) -> Bool {
  every handover in chain { cost(handover) is not none }
}

// Who leads what, at one moment.
pub type Graph {
  pub readonly layout: read Layout,
  pub readonly limits: Limits,
  pub readonly leaders: ProofOnly<List<BrokerId>>,  // For each partition.
  led: List<List<PartitionId>>,                     // For each broker.
}
  claim @led.size == @layout.brokers.size and is_grouped(@leaders, @led)

pub fn Graph.new(layout: read Layout, leaders: [BrokerId], take limits: Limits) -> Graph {
  claim identical(result.layout, layout) and result.leaders == leaders and result.limits == limits

  var led = List.filled(layout.brokers.size, List<PartitionId>())
  for partition, leader in leaders { led[leader].push(partition) }
  Graph { layout, limits, leaders: proof_only(leaders), led }
}

// The chain is worth running, and can be run now.
pub spec fn Graph.offers(self, chain: [Handover], cost: fn(Handover) -> Int?) -> Bool {
  helps(@layout, @leaders, @limits, chain)
    and fits(@layout, @leaders, @limits, chain)
    and is_simple(chain)
    and is_usable(chain, cost)
}

// The partitions that this broker could pass to that one.
pub fn Graph.passable(self, from: BrokerId, to: BrokerId) -> List<PartitionId> {
  require from != to
  claim every partition: PartitionId {
    result.has(partition) == is_possible(@layout, @leaders, Handover { partition, from, to })
  }

  @led[from].filter(partition => @layout.partitions[partition].replicas.has(to))
}

pub fn Graph.count(self, broker: BrokerId) -> Size { @led[broker].size }

pub fn Graph.has_room(self, broker: BrokerId) -> Bool { @count(broker) < @limits.of(broker) }

pub fn Graph.is_over(self, broker: BrokerId) -> Bool { @count(broker) > @limits.of(broker) }

pub fn Graph.has_one_over(self) -> Bool {
  claim result == is_one_over(@leaders, @limits)

  for broker in 0..@led.size {
    if @is_over(broker) { return true }
  }

  false
}

// The chain is for a broker that's over its limit.
pub fn Graph.is_relief(self, chain: [Handover]) -> Bool { @is_over(chain[chain.size - 1].from) }

fn Graph.busyness(self, broker: BrokerId) -> Int { @limits.busyness(broker, @count(broker)) }

// How busy it would be with one more partition.
fn Graph.busyness_after(self, broker: BrokerId) -> Int {
  @limits.busyness(broker, @count(broker) + 1)
}

// Every broker, in the order to help them.
fn Graph.by_urgency(self) -> List<BrokerId> {
  claim every broker in 0..@led.size { result.has(broker) }
  claim every j in 0..result.size {
    every i in 0..j { is_as_urgent(@leaders, @limits, result[i], result[j]) }
  }

  brokers = List.filled_by(@led.size, broker => BrokerId(broker))

  // If all are alike, the counts give the same order, and thousands of brokers sort much faster.
  if @limits is :uniform(_) { return brokers.sorted_by(broker => -@count(broker)) }
  brokers.sorted_by(broker => (@group(broker), -@busyness(broker)))
}

fn Graph.group(self, broker: BrokerId) -> Int {
  if not @is_over(broker) { 3 } else if @limits.quota(broker).is_drained { 1 } else { 2 }
}

fn Graph.can_end_at(self, source: BrokerId, receiver: BrokerId) -> Bool {
  @has_room(receiver) and (@is_over(source) or @busyness_after(receiver) < @busyness(source))
}

// A broker that's over its limit has no room even after its own handover. Nothing is lost by
// leaving it out, since the rest of the chain would relieve that broker instead.
fn Graph.can_pass_through(self, broker: BrokerId) -> Bool { not @is_over(broker) }

// Returns a shortest chain for the most urgent broker that one would help, in the order to
// run it: the receiving end first. `cost` is none for a handover that can't be used, and otherwise
// chooses among those between the same two brokers.
pub fn Graph.find_chain(self, cost: fn(Handover) -> Int?) -> List<Handover>? {
  claim if result is some(chain) { @offers(chain, cost) }

  // If any chain would help, it finds one, for a broker that's at least as urgent.
  claim every other: List<Handover> {
    if helps(@layout, @leaders, @limits, other) and is_usable(other, cost) {
      result is some(chain) and is_as_urgent(@leaders, @limits, giver_of(chain), giver_of(other))
    }
  }

  // The searches share their marks. A broker that was no use to an earlier source can't help now.
  var is_seen = List.filled(@led.size, false)
  sources = @by_urgency()

  for done, source in sources {
    // No chain can get out of the marks.
    invariant is_seen.size == @led.size and @is_explored(is_seen, [], cost)

    // And none from the sources that are left can end among them.
    invariant every later in sources[done..] { @has_no_receiver(is_seen, later) }
    invariant every other: List<Handover> {
      if helps(@layout, @leaders, @limits, other) and is_usable(other, cost) {
        sources[done..].has(giver_of(other))
      }
    }

    if @chain_from(source, edit is_seen, cost) is some(chain) { return chain }
    proof search_misses_nothing(self, is_seen, source, cost)
  }

  none
}

// A breadth-first search, so a direct transfer is always preferred to a longer chain.
fn Graph.chain_from(
  self,
  source: BrokerId,
  edit is_seen: [Bool],
  cost: fn(Handover) -> Int?,
) -> List<Handover>? {
  proved require @is_explored(is_seen, [], cost) and @has_no_receiver(is_seen, source)
  claim if result is some(chain) {
    @offers(chain, cost) and giver_of(chain) == source
  } else {
    is_seen.get(source) == true
      and @is_explored(is_seen, [], cost)
      and @has_no_receiver(is_seen, source)
  }

  if is_seen[source] { return none }
  is_seen[source] = true

  var arrivals = Map<BrokerId, Handover>(), frontier: List<BrokerId> = [source]
  while not frontier.is_empty() {
    invariant source < is_seen.size and is_seen[source] and not arrivals.has(source)
    invariant every broker in frontier {
      broker < is_seen.size and is_seen[broker] and @is_on_the_way(source, arrivals, broker)
    }

    invariant @leads_back_to(source, arrivals, cost)
    invariant @is_explored(is_seen, frontier, cost) and @has_no_receiver(is_seen, source)

    reached = @handovers_from(frontier, is_seen, cost)
    spec earlier = arrivals
    for broker, handover in reached {
      invariant every other: BrokerId {
        arrivals.get(other)
          == if reached.has(other) and not _rest.has(other) {
            reached.get(other)
          } else {
            earlier.get(other)
          }
      }

      arrivals[broker] = handover
    }

    prove @leads_back_to(source, arrivals, cost)

    receivers = reached.keys().filter(broker => @can_end_at(source, broker))
    if receivers.min_by(broker => @busyness_after(broker)) is some(receiver) {
      chain = trace_back(receiver, arrivals)
      proof traced_chain_fits(self, source, arrivals, receiver, chain, cost)
      return chain
    }

    frontier = reached.keys().filter(broker => @can_pass_through(broker))
    spec was_seen = is_seen
    for done, broker in frontier {
      invariant every other, is_marked in is_seen {
        is_marked == (was_seen[other] or any marked in frontier[..done] { marked == other })
      }

      is_seen[broker] = true
    }
  }

  none
}

// The cheapest handover to each unseen broker that can take a partition from one of `givers`.
fn Graph.handovers_from(
  self,
  givers: [BrokerId],
  is_seen: [Bool],
  cost: fn(Handover) -> Int?,
) -> Map<BrokerId, Handover> {
  claim every to, handover in result {
    handover.to == to and @is_offer(givers, is_seen, handover, cost)
  }

  claim every handover: Handover {
    if givers.has(handover.from)
        and is_possible(@layout, @leaders, handover)
        and cost(handover) is not none {
      is_seen.get(handover.to) == true or result.has(handover.to)
    }
  }

  var best = Map<BrokerId, (Int, Handover)>()
  for i, from in givers {
    invariant @has_offers(best, givers, is_seen, cost, i, 0, 0)

    for j, partition in @led[from] {
      for k, to in @layout.partitions[partition].replicas {
        invariant @has_offers(best, givers, is_seen, cost, i, j, k)

        if is_seen[to] { continue }
        handover = Handover { partition, from, to }
        price = cost(handover) else continue
        if best.get(to) is some((lowest, _)) and lowest <= price { continue }
        best[to] = (price, handover)
      }
    }
  }

  Map.of(best.values(), ((_, handover)) => (handover.to, handover))
}

// Every handover that this broker could make.
pub fn Graph.handovers_of(self, from: BrokerId) -> List<Handover> {
  claim every handover: Handover {
    result.has(handover) == (handover.from == from and is_possible(@layout, @leaders, handover))
  }

  @led[from].flat_map(partition => {
    peers = @layout.partitions[partition].replicas.filter(to => to != from)
    peers.map(to => Handover { partition, from, to })
  })
}

fn trace_back(receiver: BrokerId, arrivals: Map<BrokerId, Handover>) -> List<Handover> {
  claim is_traced_back(receiver, arrivals, result) and not arrivals.has(end_of(receiver, result))

  var chain = List<Handover>(), at = receiver
  while arrivals.get(at) is some(handover) {
    invariant is_traced_back(receiver, arrivals, chain) and at == end_of(receiver, chain)

    chain.push(handover)
    at = handover.from
  }

  chain
}
