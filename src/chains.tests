import ./helpers { SmallCluster, SmallLimits, is_best, show, small_layout, small_limits }
import ./limits { BrokerSize, Quota }

// The first chain for a layout, as text. `cost` is given a handover in the same form.
fn first_chain(text: Str, limits: Limits, cost: fn(Str) -> Int?) -> Text? {
  cluster = layout.parse(text)
  leaders = cluster.first_leaders()
  graph = Graph(cluster, leaders, limits)
  chain = try graph.find_chain(handover => cost(show(cluster, handover)))
  chain.map(handover => show(cluster, handover)).join(", ")
}

test "a chain begins at the receiving end" {
  expect first_chain("w: a b\nx: a\ny: b c\nz: c d", :uniform(1), _ => 0) == "z c>d, y b>c, w a>b"
}

test "a direct transfer is preferred, and a chain goes around one that can't be used" {
  text = "w: a b\nx: a c\ny: b d"
  expect first_chain(text, :uniform(1), _ => 0) == "x a>c"
  expect first_chain(text, :uniform(1), step => if step == "x a>c" { none } else { 0 })
    == "y b>d, w a>b"
}

test "the cheapest partition is the one that's passed" {
  expect first_chain("x: a b\ny: a b", :uniform(1), step => if step == "x a>b" { 1 } else { 0 })
    == "y a>b"
}

test "the emptiest of the nearest brokers receives, wherever it's listed" {
  others = "y: a\nz: a\nw: a\nv: b"
  expect first_chain("x: a {each("b c", "c b")}\n{others}", :uniform(3), _ => 0) == "x a>c"
}

test "the busiest broker that can be relieved goes first" {
  expect first_chain("v: a c\nw: a\nx: b c\ny: b\nz: b", :uniform(1), _ => 0) == "x b>c"
  expect first_chain("v: a c\nw: a\nx: b\ny: b\nz: b", :uniform(1), _ => 0) == "v a>c"
}

test "a broker that's over its limit is relieved, and not passed through" {
  expect first_chain("u: a b\nv: a\nw: a\nx: b c\ny: b", :uniform(1), _ => 0) == "x b>c"
}

test "there's no chain if nobody has room, or if it would only swap two counts" {
  expect first_chain("w: a b\nx: a b\ny: a b\nz: b a", :uniform(1), _ => 0) is none
  expect first_chain("x: a b", :uniform(5), _ => 0) is none
  expect first_chain("", :uniform(0), _ => 0) is none
}

test "a broker that's over its own limit goes first, and may pass to a busier one" {
  limits = Limits.by_broker([9, 9, 0].map(limit => Quota { limit }))
  expect first_chain("w: a b\nx: a\ny: a\nz: c a", limits, _ => 0) == "z c>a"
}

// Limits that are out of the way.
fn sized(sizes: [BrokerSize]) -> Limits { :by_broker(sizes.map(size => Quota { limit: 99, size })) }

test "a broker within its limit is helped only by one that would still be less busy" {
  expect first_chain("x: a b", sized([1, 2]), _ => 0) == "x a>b"
  expect first_chain("x: a b\ny: b", sized([1, 2]), _ => 0) is none
  expect first_chain("x: a b\ny: a", sized([2, 1]), _ => 0) is none
}

test "the busiest for its size goes first" {
  expect first_chain("v: a c\nw: a\nx: a\ny: b c\nz: b", sized([2, 1, 1]), _ => 0) == "y b>c"
}

test "the receiver is the one that's least busy afterwards, and not beforehand" {
  expect first_chain("x: a b c\ny: a\nz: c", sized([1, 1, 3]), _ => 0) == "x a>c"
}

const drained = Quota { limit: 0, is_drained: true }

test "a drained broker goes before a busier one that's over its limit" {
  limits = Limits.by_broker([Quota { limit: 1 }, Quota { limit: 1 }, drained])
  expect first_chain("w: a b\nx: a\ny: a\nz: c b", limits, _ => 0) == "z c>b"
}

test "no chain passes through a drained broker" {
  limits = Limits.by_broker([Quota { limit: 1 }, drained, Quota { limit: 1 }])
  expect first_chain("x: a b\ny: a\nz: b c", limits, _ => 0) == "z b>c"
  expect first_chain("x: a b\ny: a\nz: c b", limits, _ => 0) is none
}

// A slow model of the search: the giver, the number of handovers and the receivers that it may
// pick. It searches afresh from every broker, and compares fractions by multiplying.
fn expected_chain(
  layout: Layout,
  leaders: [BrokerId],
  limits: Limits,
) -> (BrokerId, Int, List<BrokerId>)? {
  counts = layout.tally(leaders)
  sizes = List.filled_by(counts.size, id => limits.quota(id).size)
  groups = List.filled_by(counts.size, id => {
    if limits.quota(id).is_drained { 0 } else if counts[id] > limits.of(id) { 1 } else { 2 }
  })

  var best: (BrokerId, Int, List<BrokerId>)? = none
  for giver in 0..counts.size {
    var within: List<BrokerId> = [giver]
    for length in 1..counts.size {
      passers = within.filter(id => id == giver or counts[id] <= limits.of(id))
      for id, partition in layout.partitions {
        if not passers.has(leaders[id]) { continue }
        for holder in partition.replicas { within.push_unique(holder) }
      }

      receivers = within.filter(id => {
        counts[id] < limits.of(id)
          and (groups[giver] < 2 or (counts[id] + 1) * sizes[giver] < counts[giver] * sizes[id])
      })

      if receivers.is_empty() { continue }
      if best is some((other, _, _)) {
        is_busier = counts[giver] * sizes[other] > counts[other] * sizes[giver]
        if groups[giver] > groups[other] or (groups[giver] == groups[other] and not is_busier) {
          break
        }
      }

      least_busy = receivers.filter(a => {
        receivers.all(b => (counts[a] + 1) * sizes[b] <= (counts[b] + 1) * sizes[a])
      })

      best = (giver, length, least_busy)
      break
    }
  }

  best
}

test "each chain has the giver, the length and a receiver that the model finds" (
  cluster: SmallCluster,
  drawn: SmallLimits,
) {
  layout = small_layout(cluster)
  limits = small_limits(drawn)
  var leaders = layout.first_leaders()
  while expected_chain(layout, leaders, limits) is some((giver, length, receivers)) {
    chain = Graph(layout, leaders, limits).find_chain(_ => 0) else panic("a chain was missed")
    expect chain.last()?.from == giver and chain.size == length and receivers.has(chain[0].to)
    for handover in chain { leaders[handover.partition] = handover.to }
  }

  expect Graph(layout, leaders, limits).find_chain(_ => 0) is none
}

test "chains stay in the limit at each step, and end at the best spread" (
  cluster: SmallCluster,
  drawn: SmallLimits,
) {
  limits = small_limits(drawn)
  layout = small_layout(cluster)
  var leaders = layout.first_leaders()
  while Graph(layout, leaders, limits).find_chain(_ => 0) is some(chain) {
    for handover in chain {
      expect leaders[handover.partition] == handover.from
      expect layout.partitions[handover.partition].replicas.has(handover.to)
      leaders[handover.partition] = handover.to
      expect layout.tally(leaders)[handover.to] <= limits.of(handover.to)
    }
  }

  expect is_best(layout, layout.tally(leaders), limits)
}
