// Explains why a broker is still over its limit when the controller is done.
import ./chains { Graph }
import ./failures { Failures, Link, link_of }
import ./layout { BrokerId, Layout }

pub type Reason =
  // These brokers hold every copy of the partitions that they lead, and none of them has room.
  | no_room(List<BrokerId>)
  // There is a chain, but each one needs a link that was given up. These are the nearest.
  | given_up(List<Link>)

pub data Stuck { broker: BrokerId, reason: Reason }

pub fn find(layout: Layout, leaders: [BrokerId], limit: Size, failures: Failures) -> List<Stuck> {
  graph = Graph(layout, leaders, limit)
  links = List.filled_by(layout.brokers.size, from => {
    Set.of(graph.handovers_of(from).map(link_of)).keys()
  })

  var found = List<Stuck>()
  for broker in 0..layout.brokers.size {
    if graph.count(broker) <= limit { continue }
    group = reach(links, broker, _ => true)
    reason: Reason = if group.all(member => graph.count(member) >= limit) {
      :no_room(group.keys().sorted())
    } else {
      near = reach(links, broker, link => not failures.is_given_up(link))
      :given_up(near.keys().flat_map(from => links[from].filter(link => not near.has(link.to))))
    }

    found.push(Stuck { broker, reason })
  }

  found
}

// The source, and each broker that a chain of open links leads to from there.
fn reach(links: [List<Link>], source: BrokerId, is_open: fn(Link) -> Bool) -> Set<BrokerId> {
  var reached = Set.of([source]), waiting: List<BrokerId> = [source]
  while waiting.pop() is some(from) {
    for link in links[from] {
      if reached.has(link.to) or not is_open(link) { continue }
      reached.add(link.to)
      waiting.push(link.to)
    }
  }

  reached
}
