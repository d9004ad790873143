// Explains why a broker is still over its limit when the controller is done.
part proofs/stuck

import ./chains { Graph, Handover, giver_of, is_chain, is_possible, relieves }
import ./failures { Failures, Link, link_of }
import ./layout { BrokerId, Layout }
import ./limits { Limits }

pub type Reason =
  // These brokers hold every copy of the partitions that they lead, and none of them has room.
  | no_room(List<BrokerId>)
  // There is a chain, but each one needs a link that was given up. These are the nearest.
  | given_up(List<Link>)

pub data Stuck { broker: BrokerId, reason: Reason }

// Nobody in the group has room, and nobody can pass a partition out of it.
spec fn is_full(layout: Layout, leaders: [BrokerId], limits: Limits, group: [BrokerId]) -> Bool {
  (every member in group { leaders.count_of(member) >= limits.of(member) })
    and every handover: Handover {
      if is_possible(layout, leaders, handover) and group.has(handover.from) {
        group.has(handover.to)
      }
    }
}

// A partition could be passed along from one broker to the other, by a chain that avoids `links`.
spec fn is_joined(
  layout: Layout,
  leaders: [BrokerId],
  from: BrokerId,
  to: BrokerId,
  links: [Link],
) -> Bool {
  from == to or any chain: List<Handover> {
    is_chain(layout, leaders, chain)
      and giver_of(chain) == from
      and chain[0].to == to
      and avoids(chain, links)
  }
}

spec fn is_link(layout: Layout, leaders: [BrokerId], link: Link) -> Bool {
  any handover: Handover {
    is_possible(layout, leaders, handover) and link_of(handover) == link
  }
}

spec fn avoids(chain: [Handover], links: [Link]) -> Bool {
  every handover in chain { not links.has(link_of(handover)) }
}

// No chain can relieve the broker without these links, and each is on one that needs no other.
spec fn are_in_the_way(
  layout: Layout,
  leaders: [BrokerId],
  limits: Limits,
  broker: BrokerId,
  links: [Link],
) -> Bool {
  (every chain: List<Handover> {
    if relieves(layout, leaders, limits, chain) and giver_of(chain) == broker {
      not avoids(chain, links)
    }
  })
    and every link in links {
      is_joined(layout, leaders, broker, link.from, links)
        and is_link(layout, leaders, link)
        and any receiver: BrokerId {
          leaders.count_of(receiver) < limits.of(receiver)
            and is_joined(layout, leaders, link.to, receiver, links)
        }
    }
}

spec fn Stuck.is_true(
  self,
  layout: Layout,
  leaders: [BrokerId],
  limits: Limits,
  failures: Failures,
) -> Bool {
  leaders.count_of(@broker) > limits.of(@broker) and match @reason {
    :no_room(group) => group.has(@broker) and is_full(layout, leaders, limits, group)
    :given_up(links) => links.size > 0
      and (every link in links { failures.is_given_up(link) })
      and are_in_the_way(layout, leaders, limits, @broker, links)
  }
}

pub fn find(
  layout: Layout,
  leaders: [BrokerId],
  limits: Limits,
  failures: Failures,
) -> List<Stuck> {
  proved require failures.blocks_all_relief(layout, leaders, limits)
  claim every stuck in result { stuck.is_true(layout, leaders, limits, failures) }
  claim every broker in 0..layout.brokers.size {
    if leaders.count_of(broker) > limits.of(broker) {
      any stuck in result { stuck.broker == broker }
    }
  }

  graph = Graph(layout, leaders, limits)
  links = links_by_giver(graph)

  var found = List<Stuck>()
  for broker in 0..layout.brokers.size {
    invariant every stuck in found { stuck.is_true(layout, leaders, limits, failures) }
    invariant every earlier in 0..broker {
      if leaders.count_of(earlier) > limits.of(earlier) {
        any stuck in found { stuck.broker == earlier }
      }
    }

    if not graph.is_over(broker) { continue }
    group = reach(links, broker, _ => true)
    reason: Reason = if group.all(member => not graph.has_room(member)) {
      members = group.keys().sorted()
      prove every member: BrokerId { members.has(member) == group.has(member) }
      prove is_full(layout, leaders, limits, members)
      :no_room(members)
    } else {
      exits = links_in_the_way(graph, links, broker, failures)
      proof room_needs_a_link(graph, links, broker, group.keys(), exits)
      :given_up(exits)
    }

    prove Stuck { broker, reason }.is_true(layout, leaders, limits, failures)
    found.push(Stuck { broker, reason })
  }

  found
}

fn links_by_giver(graph: Graph) -> List<List<Link>> {
  claim are_links_of(graph, result)

  List.filled_by(graph.layout.brokers.size, from => {
    Set.of(graph.handovers_of(from).map(link_of)).keys()
  })
}

// The nearest links that were given up, apart from those that no longer lead to any room.
fn links_in_the_way(
  graph: Graph,
  links: [List<Link>],
  broker: BrokerId,
  failures: Failures,
) -> List<Link> {
  proved require are_links_of(graph, links),
    graph.leaders.count_of(broker) > graph.limits.of(broker)
  proved require failures.blocks_all_relief(graph.layout, graph.leaders, graph.limits)
  claim every link in result { failures.is_given_up(link) }
  claim are_in_the_way(graph.layout, graph.leaders, graph.limits, broker, result)

  near = reach(links, broker, link => not failures.is_given_up(link))
  exits = links_out_of(graph, links, near)
  named = exits.filter(link => leads_to_room(graph, links, link.to, near))
  prove every link in exits { named.has(link) or not finds_room(graph, link.to, near) }
  proof near_has_no_room(graph, links, broker, near.keys(), failures)
  proof exits_are_in_the_way(graph, links, broker, near, failures, named)
  named
}

fn links_out_of(graph: Graph, links: [List<Link>], group: Set<BrokerId>) -> List<Link> {
  proved require are_links_of(graph, links)
  claim every link in result {
    group.has(link.from)
      and not group.has(link.to)
      and link.from < links.size
      and links[link.from].has(link)
  }

  claim every from in group {
    if from < links.size {
      every link in links[from] { group.has(link.to) or result.has(link) }
    }
  }

  group.keys().flat_map(from => links[from].filter(link => not group.has(link.to)))
}

// Whether this broker has room, or a chain from it could find some without passing through `near`.
fn leads_to_room(graph: Graph, links: [List<Link>], start: BrokerId, near: Set<BrokerId>) -> Bool {
  proved require are_links_of(graph, links)
  claim result == finds_room(graph, start, near)

  if graph.has_room(start) { return true }  // It usually has, which saves a search.
  beyond = reach(links, start, link => not near.has(link.from))
  proof beyond_is_joined(graph, links, start, near, beyond.keys())
  proof beyond_is_closed(graph, links, start, near, beyond)
  beyond.any(broker => graph.has_room(broker))
}

// The source, and each broker that a chain of open links leads to from there.
fn reach(links: [List<Link>], source: BrokerId, is_open: fn(Link) -> Bool) -> Set<BrokerId> {
  claim result.has(source) and is_search_order(links, source, result.keys(), is_open)
  claim every broker in result { is_followed(links, broker, result, is_open) }

  var reached = Set.of([source]), waiting: List<BrokerId> = [source]
  while waiting.pop() is some(from) {
    invariant reached.has(source) and is_search_order(links, source, reached.keys(), is_open)
    invariant every broker in waiting { reached.has(broker) }
    invariant every broker in reached {
      waiting.has(broker) or is_followed(links, broker, reached, is_open)
    }

    for done, link in links[from] {
      invariant reached.has(source) and is_search_order(links, source, reached.keys(), is_open)
      invariant reached.has(from) and every broker in waiting { reached.has(broker) }
      invariant every broker in reached {
        broker == from or waiting.has(broker) or is_followed(links, broker, reached, is_open)
      }

      invariant every tried in links[from][..done] { reached.has(tried.to) or not is_open(tried) }

      if reached.has(link.to) or not is_open(link) { continue }
      reached.add(link.to)
      waiting.push(link.to)
    }
  }

  reached
}

spec fn is_followed(
  links: [List<Link>],
  from: BrokerId,
  reached: Set<BrokerId>,
  is_open: fn(Link) -> Bool,
) -> Bool {
  from < links.size and every link in links[from] { reached.has(link.to) or not is_open(link) }
}
