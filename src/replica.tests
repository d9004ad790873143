// Broker 0 leads in these tests, and brokers 1 and 2 follow.

// A leader with this many writes, which has heard that its followers have none.
fn leader_with(writes: Size) -> Replica {
  var leader = Replica([1, 2], is_leader: true)
  for peer in [1, 2] { expect leader.confirm(peer, 0) }
  for write in 0..writes { expect leader.write(write) }
  leader
}

fn new_follower() -> Replica { Replica([0, 2], is_leader: false) }

test "a write is acknowledged once, when a majority holds it" {
  var leader = leader_with(3)
  expect leader.acknowledge() == []
  expect leader.confirm(1, 2)
  expect leader.acknowledge() == [0, 1]
  expect leader.confirm(2, 3)
  expect leader.acknowledge() == [2]
  expect leader.acknowledge() == []
}

test "half of the replicas aren't a majority, and an only replica is" {
  var pair = Replica([1], is_leader: true), alone = Replica([], is_leader: true)
  expect pair.write(7) and alone.write(7)
  expect pair.acknowledge() == [] and alone.acknowledge() == [7]
}

test "a follower refuses writes" {
  var follower = new_follower()
  expect not follower.write(7)
  expect follower.log == []
}

test "a follower stores repeated and overlapping pieces once, and leaves no gap" {
  var follower = new_follower()
  for (start, size) in [(2, 2), (0, 2), (0, 2), (1, 2), (4, 1)] {
    writes = List.filled_by(size, offset => WriteId(start + offset))
    follower.store(Append { term: 1, start, writes, acknowledged: 4 })
  }

  expect follower.log == [0, 1, 2] and follower.acknowledged == 3
}

test "a follower ignores the leader of an earlier term" {
  var follower = new_follower()
  follower.store(Append { term: 2, start: 0, writes: [], acknowledged: 0 })
  follower.store(Append { term: 1, start: 0, writes: [7], acknowledged: 0 })
  expect follower.term == 2 and follower.log == []
}

test "a late answer doesn't set a follower back" {
  var leader = leader_with(3)
  expect leader.confirm(1, 3)
  expect not leader.confirm(1, 2)
  expect leader.peers_behind() == [2]
}

test "a long backlog goes in batches, and after a restart the leader asks before it sends" {
  var leader = leader_with(100)
  expect leader.append_for(1).writes == leader.log[..32]
  leader.restart()
  expect leader.append_for(1) == Append { term: 1, start: 100, writes: [], acknowledged: 0 }
}

// A leader that has been told to pass to broker 1, and has heard that it's this far behind.
fn handing_over(behind: Size) -> Replica {
  var leader = leader_with(40)
  leader.obey(Order { term: 1, successor: 1 })
  expect leader.role == :asking(1) and leader.takes_writes()
  _ = leader.confirm(1, 40 - behind)
  leader.advance_handover(1)
  leader
}

test "a leader pauses, and releases only when its successor holds every write" {
  var leader = handing_over(behind: 2)
  expect leader.role == :paused(1) and not leader.write(40)
  for (peer, size) in [(2, 40), (1, 39)] {
    expect leader.confirm(peer, size)
    leader.advance_handover(peer)
    expect leader.role == :paused(1)
  }

  expect leader.confirm(1, 40)
  leader.advance_handover(1)
  expect leader.role == :released(1) and not leader.write(40)
}

test "a successor that's far behind is declined with no pause" {
  expect handing_over(behind: 32).role == :paused(1)
  expect handing_over(behind: 33).role == :declined(:lag)
}

test "writes start again after a timeout or a restart" {
  var late = handing_over(behind: 1), crashed = handing_over(behind: 1)
  late.time_out(1)
  crashed.restart()
  expect late.role == :declined(:lag) and late.write(40)
  expect crashed.role == :declined(:leader_restarted) and crashed.write(40)
}

test "a handover is tried once in a term, and an old term's timeout doesn't end the next" {
  var leader = handing_over(behind: 33)
  leader.obey(Order { term: 1, successor: 1 })
  expect leader.role == :declined(:lag)
  leader.obey(Order { term: 2, successor: 1 })
  leader.time_out(1)
  expect leader.role == :asking(1)
  leader.time_out(2)
  expect leader.role == :declined(:silent_successor)
}

test "only a new term brings back a leadership that was released" {
  var leader = handing_over(behind: 0)
  leader.obey(Order { term: 1 })
  leader.time_out(1)
  leader.restart()
  expect leader.status() == Status { term: 1, role: :released(1) }
  leader.obey(Order { term: 2 })
  expect leader.status() == Status { term: 2, role: :serving }
}

test "a new leader acknowledges the writes that the old one hadn't" {
  var heir = new_follower()
  heir.store(Append { term: 1, start: 0, writes: [5, 6, 7], acknowledged: 1 })
  heir.obey(Order { term: 2 })
  expect heir.confirm(0, 3)
  expect heir.acknowledge() == [6, 7]
}

test "in a new term, a leader asks again before it sends" {
  var leader = leader_with(100)
  leader.obey(Order { term: 2 })
  expect leader.append_for(1) == Append { term: 2, start: 100, writes: [], acknowledged: 0 }
}
