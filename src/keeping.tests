import ./helpers { preferring }

// The partitions that are chosen, with a limit of 1.
fn chosen(text: Str, preferred: Str, cost: fn(Handover) -> Int?) -> Text {
  cluster = layout.parse(text)
  kept = choose(preferring(cluster, preferred), cluster, cluster.first_leaders(), :uniform(1), cost)
  kept.map(id => cluster.partitions[id].name).join(" ")
}

test "a preference that isn't met takes no room from one that is" {
  expect chosen("x: a b c\ny: b c\nz: a", "x=b y=b", _ => 0) == "y"
}

test "none is chosen if the limits can't all be met" {
  expect chosen("x: a b\ny: a b\nz: c\nw: c", "x=a y=a", _ => 0) == ""
}

test "the choice doesn't count on a link that was given up" {
  text = "x: a b\ny: a c"
  expect chosen(text, "x=a y=a", _ => 0) == "x"
  expect chosen(text, "x=a y=a", handover => if handover.to == 2 { none } else { 0 }) == "y"
}
