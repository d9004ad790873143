// The proof would also hold of a group that could never do anything, so this shows that it can.
test "a group can hand over, with a write that's acknowledged on each side" {
  var group = Group(3, leader: 0)
  group.send_size(1)
  group.confirm(0, size: 0)
  group.write(0, 7)
  group.send_append(0, peer: 1)
  group.store(1, append: 0)
  group.send_size(1)
  group.confirm(0, size: 1)
  group.acknowledge(0)
  expect group.acknowledged == [7]

  group.send_order(successor: 1)
  group.obey(order: 0)
  group.advance_handover(0, peer: 1)
  group.send_status(0)
  group.pass_on(1, status: 0)
  group.send_order(successor: none)
  group.obey(order: 1)
  group.obey(order: 0)
  expect group.replicas.map(replica => replica.role.leads()) == [false, true, false]

  group.send_size(0)
  group.confirm(1, size: 2)
  group.write(1, 8)
  group.send_append(1, peer: 0)
  group.store(0, append: 1)
  group.send_size(0)
  group.confirm(1, size: 3)
  group.acknowledge(1)
  expect group.acknowledged.has(8) and group.replicas[1].log == [7, 8]
}
