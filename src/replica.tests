// Broker 0 leads in these tests, and brokers 1 and 2 follow.

// A leader with this many writes, which has heard that its followers have none.
fn leader_with(writes: Size) -> Replica {
  var leader = Replica([1, 2], is_leader: true)
  for peer in [1, 2] { expect leader.confirm(peer, 0) }
  for write in 0..writes { expect leader.write(write) }
  leader
}

fn new_follower() -> Replica { Replica([0, 2], is_leader: false) }

test "a write is acknowledged once, when a majority holds it" {
  var leader = leader_with(3)
  expect leader.acknowledge() == []
  expect leader.confirm(1, 2)
  expect leader.acknowledge() == [0, 1]
  expect leader.confirm(2, 3)
  expect leader.acknowledge() == [2]
  expect leader.acknowledge() == []
}

test "half of the replicas aren't a majority, and an only replica is" {
  var pair = Replica([1], is_leader: true), alone = Replica([], is_leader: true)
  expect pair.write(7) and alone.write(7)
  expect pair.acknowledge() == [] and alone.acknowledge() == [7]
}

test "a follower refuses writes" {
  var follower = new_follower()
  expect not follower.write(7)
  expect follower.log == []
}

test "a follower stores repeated and overlapping pieces once, and leaves no gap" {
  var follower = new_follower()
  for (start, size) in [(2, 2), (0, 2), (0, 2), (1, 2), (4, 1)] {
    writes = List.filled_by(size, offset => WriteId(start + offset))
    follower.store(Append { term: 1, start, writes, acknowledged: 4 })
  }

  expect follower.log == [0, 1, 2] and follower.acknowledged == 3
}

test "a follower ignores the leader of an earlier term" {
  var follower = new_follower()
  follower.store(Append { term: 2, start: 0, writes: [], acknowledged: 0 })
  follower.store(Append { term: 1, start: 0, writes: [7], acknowledged: 0 })
  expect follower.term == 2 and follower.log == []
}

test "a late answer doesn't set a follower back" {
  var leader = leader_with(3)
  expect leader.confirm(1, 3)
  expect not leader.confirm(1, 2)
  expect leader.peers_behind() == [2]
}

test "a long backlog goes in batches, and after a restart the leader asks before it sends" {
  var leader = leader_with(100)
  expect leader.append_for(1).writes == leader.log[..32]
  leader.restart()
  expect leader.append_for(1) == Append { term: 1, start: 100, writes: [], acknowledged: 0 }
}
