import ./helpers { SmallCluster, SmallLimits, is_best, small_layout, small_limits }
import ./limits { Quota }

// The first chain for a layout, as text. `cost` is given a handover in the same form.
fn first_chain(text: Str, limits: Limits, cost: fn(Str) -> Int?) -> Text? {
  cluster = layout.parse(text)
  leaders = cluster.first_leaders()
  graph = Graph(cluster, leaders, limits)
  chain = try graph.find_chain(handover => cost(show(cluster, handover)))
  chain.map(handover => show(cluster, handover)).join(", ")
}

fn show(cluster: Layout, handover: Handover) -> Text {
  name = cluster.partitions[handover.partition].name
  "{name} {cluster.brokers[handover.from]}>{cluster.brokers[handover.to]}"
}

test "a chain begins at the receiving end" {
  expect first_chain("w: a b\nx: a\ny: b c\nz: c d", :uniform(1), _ => 0) == "z c>d, y b>c, w a>b"
}

test "a direct transfer is preferred, and a chain goes around one that can't be used" {
  text = "w: a b\nx: a c\ny: b d"
  expect first_chain(text, :uniform(1), _ => 0) == "x a>c"
  expect first_chain(text, :uniform(1), step => if step == "x a>c" { none } else { 0 })
    == "y b>d, w a>b"
}

test "the cheapest partition is the one that's passed" {
  expect first_chain("x: a b\ny: a b", :uniform(1), step => if step == "x a>b" { 1 } else { 0 })
    == "y a>b"
}

test "the emptiest of the nearest brokers receives, wherever it's listed" {
  others = "y: a\nz: a\nw: a\nv: b"
  expect first_chain("x: a {each("b c", "c b")}\n{others}", :uniform(3), _ => 0) == "x a>c"
}

test "the busiest broker that can be relieved goes first" {
  expect first_chain("v: a c\nw: a\nx: b c\ny: b\nz: b", :uniform(1), _ => 0) == "x b>c"
  expect first_chain("v: a c\nw: a\nx: b\ny: b\nz: b", :uniform(1), _ => 0) == "v a>c"
}

test "a broker that's over its limit is relieved, and not passed through" {
  expect first_chain("u: a b\nv: a\nw: a\nx: b c\ny: b", :uniform(1), _ => 0) == "x b>c"
}

test "there's no chain if nobody has room, or if it would only swap two counts" {
  expect first_chain("w: a b\nx: a b\ny: a b\nz: b a", :uniform(1), _ => 0) is none
  expect first_chain("x: a b", :uniform(5), _ => 0) is none
  expect first_chain("", :uniform(0), _ => 0) is none
}

test "a broker that's over its own limit goes first, and may pass to a busier one" {
  limits = Limits.by_broker([9, 9, 0].map(limit => Quota { limit }))
  expect first_chain("w: a b\nx: a\ny: a\nz: c a", limits, _ => 0) == "z c>a"
}

test "chains stay in the limit at each step, and end at the best spread" (
  cluster: SmallCluster,
  drawn: SmallLimits,
) {
  limits = small_limits(drawn)
  layout = small_layout(cluster)
  var leaders = layout.first_leaders()
  while Graph(layout, leaders, limits).find_chain(_ => 0) is some(chain) {
    for handover in chain {
      expect leaders[handover.partition] == handover.from
      expect layout.partitions[handover.partition].replicas.has(handover.to)
      leaders[handover.partition] = handover.to
      expect layout.tally(leaders)[handover.to] <= limits.of(handover.to)
    }
  }

  expect is_best(layout, layout.tally(leaders), limits)
}
