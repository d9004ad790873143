import ./replica { Order, Role, Status }

// Brokers 0, 1 and 2, which share one partition. Broker 0 leads it.
type Trio {
  brokers: List<Broker> = start_all(layout.parse("x: a b c")),
  unreachable: List<BrokerId> = [],
  timers: List<Timer> = [],
  answers: List<Message> = [],  // What was sent to the client and the controller.
}

// Carries out the actions and all that follow from them, with no delay.
fn Trio.perform(edit self, actions: [Action]) {
  for action in actions {
    match action {
      :set_timer(_, timer) => @timers.push(timer)
      :send(packet) => match packet.to {
        :broker(id) => if not @unreachable.has(id) { @perform(@brokers[id].receive(packet)) }
        :client | :controller => @answers.push(packet.message)
      }
    }
  }
}

// Returns the answers to one message.
fn Trio.tell(edit self, id: BrokerId, message: Message) -> List<Message> {
  from: Node = if message is :write(_) { :client } else { :controller }
  @perform([:send(Packet { from, to: :broker(id), partition: 0, message })])
  replace(edit @answers, [])
}

// Returns the answers that follow from the timers that broker 0 has set.
fn Trio.fire_timers(edit self) -> List<Message> {
  for timer in replace(edit @timers, []) { @perform(@brokers[0].wake(timer)) }
  replace(edit @answers, [])
}

fn status(term: Term, role: Role) -> Message { :status(Status { term, role }) }

test "a write reaches every replica, and only the leader takes one" {
  var trio = Trio {}
  expect trio.tell(0, :write(7)) == [:acknowledged(7)]
  expect trio.tell(1, :write(8)) == [:refused(8)]
  expect trio.brokers.all(broker => broker.replica(0).log == [7])
}

test "a write whose copies were lost is sent again, until no follower is behind" {
  var trio = Trio { unreachable: [1, 2] }
  expect trio.tell(0, :write(7)) == [] and trio.fire_timers() == []
  trio.unreachable = []
  expect trio.fire_timers() == [:acknowledged(7)]
  expect trio.fire_timers() == [] and trio.timers == []
}

test "a restarted leader finishes copying its log" {
  var trio = Trio { unreachable: [1, 2] }
  expect trio.tell(0, :write(7)) == []
  trio.unreachable = []
  trio.perform(trio.brokers[0].restart())
  expect trio.answers == [:acknowledged(7)]
}

test "a handover brings its successor up to date" {
  var trio = Trio { unreachable: [1] }
  expect trio.tell(0, :write(7)) == [:acknowledged(7)]
  trio.unreachable = []
  expect trio.tell(0, :order(Order { term: 1, successor: 1 })).has(status(1, :released(1)))
  expect trio.tell(0, :write(8)) == [:refused(8)]
  expect trio.tell(1, :order(Order { term: 2 })) == [status(2, :serving)]
  expect trio.tell(1, :write(9)) == [:acknowledged(9)]
  expect trio.brokers.all(broker => broker.replica(0).log == [7, 9])
}

test "writes aren't paused for a successor that doesn't answer" {
  var trio = Trio { unreachable: [1] }
  expect trio.tell(0, :order(Order { term: 1, successor: 1 })) == [status(1, :asking(1))]
  expect trio.tell(0, :write(7)) == [:acknowledged(7)]
  expect trio.fire_timers() == [status(1, :declined(:silent_successor))]
}

test "a partition has one repair timer at a time, and a restart replaces the one that was lost" {
  var trio = Trio { unreachable: [1, 2] }
  expect trio.tell(0, :write(7)) == [] and trio.tell(0, :write(8)) == []
  expect trio.timers == [Timer { partition: 0, alarm: :repair }]

  trio.timers.clear()
  trio.perform(trio.brokers[0].restart())
  trio.unreachable = []
  expect trio.fire_timers() == [:acknowledged(7), :acknowledged(8)]
}

test "a new leader brings the others up to date, without waiting for a write" {
  var trio = Trio { unreachable: [2] }
  expect trio.tell(0, :write(7)) == [:acknowledged(7)]
  expect trio.tell(0, :order(Order { term: 1, successor: 1 })).has(status(1, :released(1)))
  trio.unreachable = []
  expect trio.tell(1, :order(Order { term: 2 })).has(status(2, :serving))
  expect trio.brokers[2].replica(0).log == [7]
}

test "an order that's only repeated sends the followers nothing" {
  var trio = Trio { unreachable: [1, 2] }
  expect trio.tell(0, :write(7)) == []
  trio.unreachable = []
  expect trio.tell(0, :order(Order { term: 1 })) == [status(1, :serving)]
}
