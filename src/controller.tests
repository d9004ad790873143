import ./layout { BrokerId }
import ./replica { Role }

// With a limit of 1, the only way to relieve a is to pass y from b to c, and then x from a to b.
const cluster = layout.parse("x: a b\ny: b c\nz: a")

// Each order that's sent, as in "b y 1>c", and each failure.
fn show(actions: [Action]) -> List<Text> {
  actions.flat_map(action => match action {
    :send(packet) => [show_order(packet)]
    :repeat(orders) => orders.value.map(order => show_order(order.packet()))
    :log(:failed(_, obstacle)) => ["failed: {obstacle.name}"]
    :log(_) => []
  })
}

fn show_order(packet: Packet) -> Text {
  Packet { to: :broker(id), partition, message: :order(order), .. } =
    packet else panic("the controller only sends orders")
  successor = order.successor.map(to => ">{cluster.brokers[to]}") else ""
  "{cluster.brokers[id]} {cluster.partitions[partition].name} {order.term}{successor}"
}

fn Controller.hear(
  edit self,
  from: BrokerId,
  partition: PartitionId,
  term: Term,
  role: Role,
) -> List<Text> {
  message = packets.Message.status(Status { term, role })
  show(@receive(Packet { from: :broker(from), to: :controller, partition, message }, 0s))
}

test "a chain runs from its receiving end, and orders are repeated until they're answered" {
  var controller = Controller(cluster, :uniform(1))
  expect show(controller.tick(0s)) == ["b y 1>c"]
  expect controller.hear(1, 1, 1, :paused(2)) == []
  expect show(controller.tick(10ms)) == ["b y 1>c"]
  expect controller.hear(1, 1, 1, :released(2)) == ["c y 2", "a x 1>b"]
  expect controller.hear(0, 0, 1, :released(1)) == ["b x 2"]
  expect controller.hear(2, 1, 2, :serving) == []
  expect show(controller.tick(20ms)) == ["b x 2"]

  expect not controller.is_done(20ms) and controller.is_done(10s)
  expect controller.hear(1, 0, 2, :serving) == []
  expect controller.is_done(20ms)
}

test "a failure drops the rest of the chain, which is found again after a rest" {
  var controller = Controller(cluster, :uniform(1))
  _ = controller.tick(0s)
  expect controller.hear(1, 1, 1, :declined(:lag)) == ["failed: lag", "b y 2"]
  expect controller.hear(1, 1, 2, :serving) == []
  expect show(controller.tick(99ms)) == [] and not controller.is_done(99ms)
  expect show(controller.tick(100ms)) == ["b y 2>c"]
}

test "a leader that says nothing gets its partition back, and its late release is ignored" {
  var controller = Controller(cluster, :uniform(1))
  _ = controller.tick(0s)
  expect show(controller.tick(200ms)) == ["failed: silent_leader", "b y 2"]
  expect controller.hear(1, 1, 1, :released(2)) == []
  expect show(controller.tick(210ms)) == ["b y 2"]
  expect controller.roster.leaders() == [0, 1, 0]
}

test "an unanswered order is repeated as it now stands" {
  var controller = Controller(cluster, :uniform(1))
  _ = controller.tick(0s)
  _ = controller.tick(200ms)
  expect show(controller.tick(210ms)) == ["b y 2"]
  expect show(controller.tick(300ms)) == ["b y 2", "b y 2>c"]
  expect show(controller.tick(310ms)) == ["b y 2>c"]
  expect show(controller.tick(500ms)) == ["b y 2>c", "failed: silent_leader", "b y 3"]
  expect show(controller.tick(510ms)) == ["b y 3"]
  expect controller.hear(1, 1, 3, :serving) == []
  expect show(controller.tick(520ms)) == []
}

test "after a restart, it finishes the handover that it had begun, and finds the rest again" {
  var controller = Controller(cluster, :uniform(1))
  _ = controller.tick(0s)
  controller.restart(0s)
  expect show(controller.tick(0s)) == ["b y 1>c"]
  expect controller.hear(1, 1, 1, :released(2)) == ["c y 2", "a x 1>b"]
}

// The only handovers here are from a to b, and it takes two to even them out.
const one_link = layout.parse("w: a b\nx: a b\ny: a b\nz: a b")

// Waits out any rest, and has the leader answer the handover that's then under way.
fn Controller.answer(edit self, edit now: Duration, role: Role) {
  while @roster.handover is none and not @is_done(now) {
    now += tick_interval
    _ = @tick(now)
  }

  handover = @roster.handover else panic("the controller has given up")
  partition = handover.partition
  message = packets.Message.status(Status { term: @roster.assignments[partition].term, role })
  _ = @receive(Packet { from: :broker(0), to: :controller, partition, message }, now)
}

test "only six failures in a row end the attempts, and not six in all" {
  var controller = Controller(one_link, :uniform(2)), now = 0s
  for _ in 0..2 {
    for _ in 0..5 { controller.answer(edit now, :declined(:lag)) }
    controller.answer(edit now, :released(1))
  }

  expect one_link.tally(controller.roster.leaders()) == [2, 2]
}

test "after the sixth failure in a row, no handover begins" {
  var controller = Controller(one_link, :uniform(2)), now = 0s
  for _ in 0..6 { controller.answer(edit now, :declined(:lag)) }
  _ = controller.tick(1h)
  expect controller.roster.handover is none and controller.is_done(1h)
}

test "after a restart, the leader has its whole time to answer again" {
  var controller = Controller(cluster, :uniform(1))
  _ = controller.tick(0s)
  controller.restart(500ms)
  expect show(controller.tick(699ms)) == ["b y 1>c"]
  expect show(controller.tick(700ms)) == ["failed: silent_leader", "b y 2"]
}

test "a restart forgets the rest of the chain" {
  var controller = Controller(cluster, :uniform(1))
  _ = controller.tick(0s)
  expect controller.chain.size == 1
  controller.restart(0s)
  expect controller.chain.is_empty()
}
