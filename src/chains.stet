// The search for chains of handovers. Each broker in the middle of a chain gives away one
// leadership and gains another, so only the counts at its two ends change.
import ./layout { BrokerId, Layout, PartitionId }

pub data Handover { partition: PartitionId, from: BrokerId, to: BrokerId }

// Who leads what, at one moment.
pub type Graph {
  layout: read Layout,
  limit: Size,
  led: List<List<PartitionId>>,  // For each broker.
}

pub fn Graph.new(layout: read Layout, leaders: [BrokerId], limit: Size) -> Graph {
  var led = List.filled(layout.brokers.size, List<PartitionId>())
  for partition, leader in leaders { led[leader].push(partition) }
  Graph { layout, limit, led }
}

pub fn Graph.count(self, broker: BrokerId) -> Size { @led[broker].size }

// A chain has to end at a broker with room, and do more than swap two brokers' counts.
fn Graph.can_end_at(self, source: BrokerId, receiver: BrokerId) -> Bool {
  @count(receiver) < @limit and @count(receiver) + 1 < @count(source)
}

// A broker that's over its limit has no room even after its own handover. Nothing is lost by
// leaving it out, since the rest of the chain would relieve that broker instead.
fn Graph.can_pass_through(self, broker: BrokerId) -> Bool { @count(broker) <= @limit }

// Returns a shortest chain that relieves the busiest broker that can be relieved, in the order to
// run it: the receiving end first. `cost` is none for a handover that can't be used, and otherwise
// chooses among those between the same two brokers.
pub fn Graph.find_chain(self, cost: fn(Handover) -> Int?) -> List<Handover>? {
  // The searches share their marks. A broker that was no use to a busier source can't help now.
  var is_seen = List.filled(@led.size, false)
  sources = List.filled_by(@led.size, broker => BrokerId(broker))
  for source in sources.sorted_by(broker => -@count(broker)) {
    if @chain_from(source, edit is_seen, cost) is some(chain) { return chain }
  }

  none
}

// A breadth-first search, so a direct transfer is always preferred to a longer chain.
fn Graph.chain_from(
  self,
  source: BrokerId,
  edit is_seen: [Bool],
  cost: fn(Handover) -> Int?,
) -> List<Handover>? {
  if is_seen[source] { return none }
  is_seen[source] = true

  var arrivals = Map<BrokerId, Handover>(), frontier: List<BrokerId> = [source]
  while not frontier.is_empty() {
    reached = @handovers_from(frontier, is_seen, cost)
    for broker, handover in reached { arrivals[broker] = handover }

    receivers = reached.keys().filter(broker => @can_end_at(source, broker))
    if receivers.min_by(broker => @count(broker)) is some(receiver) {
      return trace_back(receiver, arrivals)
    }

    frontier = reached.keys().filter(broker => @can_pass_through(broker))
    for broker in frontier { is_seen[broker] = true }
  }

  none
}

// The cheapest handover to each unseen broker that can take a partition from one of `givers`.
fn Graph.handovers_from(
  self,
  givers: [BrokerId],
  is_seen: [Bool],
  cost: fn(Handover) -> Int?,
) -> Map<BrokerId, Handover> {
  var best = Map<BrokerId, (Int, Handover)>()
  for from in givers {
    for partition in @led[from] {
      for to in @layout.partitions[partition].replicas {
        if is_seen[to] { continue }
        handover = Handover { partition, from, to }
        price = cost(handover) else continue
        if best.get(to) is some((lowest, _)) and lowest <= price { continue }
        best[to] = (price, handover)
      }
    }
  }

  Map.of(best.values(), ((_, handover)) => (handover.to, handover))
}

// Every handover that this broker could make.
pub fn Graph.handovers_of(self, from: BrokerId) -> List<Handover> {
  @led[from].flat_map(partition => {
    peers = @layout.partitions[partition].replicas.filter(to => to != from)
    peers.map(to => Handover { partition, from, to })
  })
}

fn trace_back(receiver: BrokerId, arrivals: Map<BrokerId, Handover>) -> List<Handover> {
  var chain = List<Handover>(), at = receiver
  while arrivals.get(at) is some(handover) {
    chain.push(handover)
    at = handover.from
  }

  chain
}
