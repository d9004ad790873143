// These tests send brokers messages that no real node would, to see that the audit notices.
import ./limits { Quota }
import ./packets { Message, Packet }
import ./replica { Order }

// Broker 0 leads partition 0, and broker 1 leads partition 1.
type Watched { brokers: List<Broker>, audit: Audit, now: Duration = 0s }

fn watched(limit: Size) -> Watched { watched_with(:uniform(limit)) }

fn watched_with(limits: Limits) -> Watched {
  cluster = layout.parse("x: a b\ny: b")
  Watched { brokers: broker.start_all(cluster), audit: Audit(cluster, limits) }
}

// Delivers a message about partition 0, a millisecond after the last.
fn Watched.tell(edit self, id: BrokerId, message: Message) -> ignorable Duration? {
  @now += 1ms
  from = packets.Node.broker(1 - id)
  _ = @brokers[id].receive(Packet { from, to: :broker(id), partition: 0, message })
  @audit.observe(@brokers, id, 0, @now)
}

// Has broker 0 take some writes, and then believe that broker 1 holds them.
fn Watched.release_after(edit self, writes: Size) {
  for write in 0..writes { @tell(0, :write(write)) }
  @tell(0, :order(Order { term: 1, successor: 1 }))
  @tell(0, :holds(writes))
}

test "a pause lasts until either broker takes writes" {
  var run = watched(limit: 2)
  run.release_after(writes: 0)
  expect run.audit.still_paused() == [0]
  expect run.tell(0, :holds(0)) is none
  expect run.tell(each(0, 1), :order(Order { term: 2 })) == 2ms
  expect run.audit.still_paused() == []
}

test "it notices a second leader" {
  var run = watched(limit: 2)
  expect run.tell(1, :order(Order { term: 2 })) fails Violation { rule: :two_leaders, .. }

  run = watched(limit: 2)
  run.release_after(writes: 0)
  run.tell(1, :order(Order { term: 2 }))
  expect run.tell(0, :order(Order { term: 2 })) fails Violation { rule: :term_shared, .. }
}

test "it notices a lost write" {
  var run = watched(limit: 2)
  run.release_after(writes: 1)
  run.audit.note_acknowledged(0, 0)
  expect run.tell(1, :order(Order { term: 2 })) fails Violation { rule: :write_lost, .. }

  run.audit.note_acknowledged(1, 7)
  expect run.audit.check_final_logs(run.brokers) fails Violation { rule: :write_lost, partition: 1 }
}

test "it notices a broker that's pushed over its limit" {
  var run = watched_with(each(Limits.uniform(1), :by_broker([9, 1].map(limit => Quota { limit }))))
  run.release_after(writes: 0)
  expect run.tell(1, :order(Order { term: 2 })) fails Violation { rule: :over_limit, .. }
}

test "it notices a pause for a successor that's far behind" {
  var run = watched(limit: 2)
  expect run.release_after(writes: 33) fails Violation { rule: :bulk_copy, .. }
}
