// The reasons for the claims in stuck.stet.
part of stuck

// The most items that a List can hold. The claims are about chains that are Lists, but a proof's
// own lists have no such limit, so a lemma that builds a chain has to know that it's short enough.
const max_list_size = 1 << 48

// For each broker, `links` has just the links that it could pass a partition along.
spec fn are_links_of(graph: Graph, links: [List<Link>]) -> Bool {
  (every handover: Handover {
    if is_possible(graph.layout, graph.leaders, handover) {
      handover.from < links.size and links[handover.from].has(link_of(handover))
    }
  })
    and every from, listed in links {
      every link in listed {
        link.from == from and is_link(graph.layout, graph.leaders, link)
      }
    }
}

// Each broker but the source has an open link to it from an earlier one.
spec fn is_search_order(
  links: [List<Link>],
  source: BrokerId,
  order: [BrokerId],
  is_open: fn(Link) -> Bool,
) -> Bool {
  every i, broker in order {
    broker == source or any j in 0..i {
      order[j] < links.size and any link in links[order[j]] { link.to == broker and is_open(link) }
    }
  }
}

spec fn is_open_chain(
  graph: Graph,
  from: BrokerId,
  to: BrokerId,
  chain: [Handover],
  is_open: fn(Link) -> Bool,
) -> Bool {
  is_chain(graph.layout, graph.leaders, chain)
    and giver_of(chain) == from
    and chain[0].to == to
    and every handover in chain { is_open(link_of(handover)) }
}

// A chain of open links, with at most `most` handovers, leads from one broker to the other.
spec fn is_in_reach(
  graph: Graph,
  from: BrokerId,
  to: BrokerId,
  most: Int,
  is_open: fn(Link) -> Bool,
) -> Bool {
  from == to or any chain: List<Handover> {
    chain.size <= most and is_open_chain(graph, from, to, chain, is_open)
  }
}

proof fn chain_is_in_reach(
  graph: Graph,
  from: BrokerId,
  to: BrokerId,
  most: Int,
  chain: List<Handover>,
  is_open: fn(Link) -> Bool,
) {
  require chain.size <= most, most <= max_list_size, is_open_chain(graph, from, to, chain, is_open)
  claim is_in_reach(graph, from, to, most, is_open)
}

proof fn one_link_further(
  graph: Graph,
  source: BrokerId,
  link: Link,
  most: Int,
  is_open: fn(Link) -> Bool,
) {
  require 0 < most <= max_list_size, is_in_reach(graph, source, link.from, most - 1, is_open)
  require is_link(graph.layout, graph.leaders, link), is_open(link)
  claim is_in_reach(graph, source, link.to, most, is_open)

  prove every handover: Handover {
    if is_possible(graph.layout, graph.leaders, handover) and link_of(handover) == link {
      is_in_reach(graph, source, link.to, most, is_open)
    }
  } by {
    if link.from == source {
      chain_is_in_reach(graph, source, link.to, most, [handover], is_open)
    }

    prove every chain: List<Handover> {
      if chain.size < most and is_open_chain(graph, source, link.from, chain, is_open) {
        is_in_reach(graph, source, link.to, most, is_open)
      }
    } by {
      chain_is_in_reach(graph, source, link.to, most, [handover] + chain, is_open)
    }
  }
}

proof fn order_has_chain(
  graph: Graph,
  links: [List<Link>],
  source: BrokerId,
  order: [BrokerId],
  at: Int,
  is_open: fn(Link) -> Bool,
) {
  require are_links_of(graph, links), is_search_order(links, source, order, is_open)
  require 0 <= at < order.size <= max_list_size
  decreases at
  claim is_in_reach(graph, source, order[at], at, is_open)

  prove every j in 0..at {
    every link: Link {
      if order[j] < links.size and links[order[j]].has(link) and is_open(link) {
        is_in_reach(graph, source, link.to, at, is_open)
      }
    }
  } by {
    order_has_chain(graph, links, source, order, j, is_open)
    one_link_further(graph, source, link, at, is_open)
  }
}

proof fn order_has_chains(
  graph: Graph,
  links: [List<Link>],
  source: BrokerId,
  order: [BrokerId],
  is_open: fn(Link) -> Bool,
) {
  require are_links_of(graph, links),
    is_search_order(links, source, order, is_open),
    order.size <= max_list_size
  claim every at, broker in order { is_in_reach(graph, source, broker, order.size, is_open) } by {
    order_has_chain(graph, links, source, order, at, is_open)
  }
}

proof fn room_needs_a_link(
  graph: Graph,
  links: [List<Link>],
  broker: BrokerId,
  group: [BrokerId],
  exits: [Link],
) {
  require are_links_of(graph, links),
    is_search_order(links, broker, group, _ => true),
    group.size <= max_list_size
  require graph.leaders.count_of(broker) > graph.limits.of(broker)
  require any member in group { graph.leaders.count_of(member) < graph.limits.of(member) }
  require are_in_the_way(graph.layout, graph.leaders, graph.limits, broker, exits)
  claim exits.size > 0

  order_has_chains(graph, links, broker, group, _ => true)
}

proof fn near_has_no_room(
  graph: Graph,
  links: [List<Link>],
  broker: BrokerId,
  near: [BrokerId],
  failures: Failures,
) {
  require are_links_of(graph, links), near.size <= max_list_size
  require is_search_order(links, broker, near, link => not failures.is_given_up(link))
  require graph.leaders.count_of(broker) > graph.limits.of(broker)
  require failures.blocks_all_relief(graph.layout, graph.leaders, graph.limits)
  claim every member in near { graph.leaders.count_of(member) >= graph.limits.of(member) }

  order_has_chains(graph, links, broker, near, link => not failures.is_given_up(link))
}

// This broker has room, or a chain that doesn't pass through `near` leads to one that has.
spec fn finds_room(graph: Graph, start: BrokerId, near: Set<BrokerId>) -> Bool {
  graph.leaders.count_of(start) < graph.limits.of(start) or any chain: List<Handover> {
    is_chain(graph.layout, graph.leaders, chain)
      and giver_of(chain) == start
      and graph.leaders.count_of(chain[0].to) < graph.limits.of(chain[0].to)
      and every handover in chain { not near.has(handover.from) }
  }
}

proof fn beyond_is_joined(
  graph: Graph,
  links: [List<Link>],
  start: BrokerId,
  near: Set<BrokerId>,
  beyond: [BrokerId],
) {
  require are_links_of(graph, links), beyond.size <= max_list_size
  require is_search_order(links, start, beyond, link => not near.has(link.from))
  claim every broker in beyond {
    if graph.leaders.count_of(broker) < graph.limits.of(broker) { finds_room(graph, start, near) }
  }

  order_has_chains(graph, links, start, beyond, link => not near.has(link.from))
}

proof fn beyond_is_closed(
  graph: Graph,
  links: [List<Link>],
  start: BrokerId,
  near: Set<BrokerId>,
  beyond: Set<BrokerId>,
) {
  require are_links_of(graph, links), beyond.has(start)
  require every broker in beyond {
    is_followed(links, broker, beyond, link => not near.has(link.from))
  }

  claim every chain: List<Handover> {
    if is_chain(graph.layout, graph.leaders, chain)
        and giver_of(chain) == start
        and (every handover in chain { not near.has(handover.from) }) {
      beyond.has(chain[0].to)
    }
  } by {
    chain_stays_in(beyond, chain, 0)
  }
}

proof fn chain_stays_in(group: Set<BrokerId>, chain: [Handover], at: Int) {
  require chains.starts_at_receiver(chain), group.has(giver_of(chain)), 0 <= at < chain.size
  require every handover in chain {
    if group.has(handover.from) { group.has(handover.to) }
  }

  decreases chain.size - at
  claim group.has(chain[at].to)

  if at + 1 < chain.size { chain_stays_in(group, chain, at + 1) }
}

// A chain from `near` to a broker with room has a last handover out of `near`.
proof fn chain_has_exit(graph: Graph, near: Set<BrokerId>, chain: List<Handover>) {
  require is_chain(graph.layout, graph.leaders, chain), near.has(giver_of(chain))
  require not near.has(chain[0].to),
    graph.leaders.count_of(chain[0].to) < graph.limits.of(chain[0].to)
  claim any handover in chain {
    near.has(handover.from) and not near.has(handover.to) and finds_room(graph, handover.to, near)
  }

  if chain.find_where(handover => near.has(handover.from)) is some(at) {
    if at > 0 { chain_finds_room(graph, near, chain[..at]) }
  }
}

proof fn chain_finds_room(graph: Graph, near: Set<BrokerId>, chain: List<Handover>) {
  require chain.size <= max_list_size
  require is_chain(graph.layout, graph.leaders, chain),
    graph.leaders.count_of(chain[0].to) < graph.limits.of(chain[0].to)
  require every handover in chain { not near.has(handover.from) }
  claim finds_room(graph, giver_of(chain), near)
}

proof fn exits_are_in_the_way(
  graph: Graph,
  links: [List<Link>],
  broker: BrokerId,
  near: Set<BrokerId>,
  failures: Failures,
  named: [Link],
) {
  require are_links_of(graph, links), near.has(broker), near.keys().size <= max_list_size
  require is_search_order(links, broker, near.keys(), link => not failures.is_given_up(link))
  require every member in near { graph.leaders.count_of(member) >= graph.limits.of(member) }
  require every link in named {
    near.has(link.from)
      and failures.is_given_up(link)
      and is_link(graph.layout, graph.leaders, link)
      and finds_room(graph, link.to, near)
  }

  require every handover: Handover {
    if is_possible(graph.layout, graph.leaders, handover)
        and near.has(handover.from)
        and not near.has(handover.to)
        and not named.has(link_of(handover)) {
      not finds_room(graph, handover.to, near)
    }
  }

  claim are_in_the_way(graph.layout, graph.leaders, graph.limits, broker, named)

  order_has_chains(graph, links, broker, near.keys(), link => not failures.is_given_up(link))
  prove every chain: List<Handover> {
    if relieves(graph.layout, graph.leaders, graph.limits, chain) and giver_of(chain) == broker {
      not avoids(chain, named)
    }
  } by {
    chain_has_exit(graph, near, chain)
  }

  prove every link in named {
    is_joined(graph.layout, graph.leaders, broker, link.from, named)
  }
}
