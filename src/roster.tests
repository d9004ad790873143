// With a limit of 1, a is over it, b is at it, and c has room.
fn three_brokers() -> Layout { layout.parse("x: a b\ny: b c\nz: a") }

const a_to_b = Handover { partition: 0, from: 0, to: 1 }
const b_to_c = Handover { partition: 1, from: 1, to: 2 }

fn released(term: Term, to: BrokerId) -> Status { Status { term, role: :released(to) } }

test "a chain can only run from its receiving end" {
  cluster = three_brokers()
  var roster = Roster(cluster, :uniform(1))
  expect not roster.begin(cluster, a_to_b)
  expect roster.begin(cluster, b_to_c)
  expect not roster.begin(cluster, a_to_b)
  expect roster.order(1) == Order { term: 1, successor: 2 } and roster.order(0) == Order { term: 1 }

  expect roster.complete(1, released(1, to: 2))
  expect roster.order(1) == Order { term: 2 }
  expect roster.begin(cluster, a_to_b)
  expect roster.complete(0, released(1, to: 1))
  expect roster.leaders() == [1, 2, 0]
}

test "a handover has to go from the leader to another broker with a copy" {
  cluster = three_brokers()
  var roster = Roster(cluster, :uniform(9))
  (from, to) = each((0, 2), (0, 0), (2, 1))
  expect not roster.begin(cluster, Handover { partition: 0, from, to })
}

test "only the right release completes a handover" {
  cluster = three_brokers()
  var roster = Roster(cluster, :uniform(1))
  expect roster.begin(cluster, b_to_c)
  expect not roster.complete(0, released(1, to: 2))
  expect not roster.complete(1, released(1, to: 0))
  expect not roster.complete(1, Status { term: 1, role: :paused(2) })
  expect roster.leaders() == [0, 1, 0]
}

test "a release is void once its handover has been called off, even if that's tried again" {
  cluster = three_brokers()
  var roster = Roster(cluster, :uniform(1))
  expect roster.begin(cluster, b_to_c)
  roster.call_off()
  expect roster.order(1) == Order { term: 2 }
  expect not roster.complete(1, released(1, to: 2))
  expect roster.begin(cluster, b_to_c)
  expect not roster.complete(1, released(1, to: 2))
  expect roster.leaders() == [0, 1, 0]
}
