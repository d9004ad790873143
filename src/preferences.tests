import ./helpers { preferring }

// The partitions that move to relieve a broker, the receiving end first.
fn relief_of(text: Str, limits: Limits, preferred: Str) -> Text? {
  cluster = layout.parse(text)
  graph = Graph(cluster, cluster.first_leaders(), limits)
  chain = try preferring(cluster, preferred).relief(graph, _ => 0)
  chain.map(handover => cluster.partitions[handover.partition].name).join(" ")
}

test "the preference that was given last is the one that's undone" {
  text = "x: a b\ny: a {each("b", "c")}"
  expect relief_of(text, :uniform(1), "x=a y=a") == "y"
  expect relief_of(text, :uniform(1), "y=a x=a") == "x"
}

test "a chain that has to undo one preference still goes round the others" {
  text = "v: a\nw: a b\nx: b c\ny: b d\nz: d c\nfill: a\nmore: d"
  expect relief_of(text, :uniform(2), "w=a") == "x w"
  expect relief_of(text, :uniform(2), each("w=a x=b", "x=b w=a")) == "z y w"
}

test "a broker that can be relieved by going round comes first" {
  expect relief_of("v: a c\nw: a\nx: a\ny: b c\nz: b", :uniform(1), "v=a") == "y"
}

test "sparing a preference doesn't change which broker is relieved" {
  expect relief_of("v: a c\nw: a\nx: a\ny: b c\nz: b", :uniform(1), "v=a y=b") == "v"
}

test "there's no relief for a broker that's within its limit" {
  expect relief_of("x: a b\ny: a", :uniform(2), each("", "x=a")) is none
}
