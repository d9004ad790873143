// Why the protocol is safe: what's always true of a partition and of each packet that has been
// sent about it, and that no step of protocol.stet changes that. cluster.stet applies this to the
// real nodes.
import ./layout { BrokerId }
import ./packets { Packet }
import ./protocol {
  Record, broker_may_send, controller_may_send, has_heard, has_heard_from_majority, is_part_of,
  is_prefix, is_record_step, is_replica_step,
}
import ./replica { Replica, WriteId, max_tail }

// One partition, as all the nodes have it.
pub spec data Group {
  members: List<BrokerId>,  // The brokers that have a copy.
  record: Record,
  replicas: List<Replica>,  // For each broker. One that has no copy counts as an idle follower.
}

pub spec fn Group.term(self) -> Int { @record.assignment.term }

// The replica of the broker that the controller has named.
pub spec fn Group.leader_replica(self) -> Replica {
  @replicas.get(@record.assignment.leader) else replica.idle()
}

pub spec fn Group.holds(self, id: BrokerId, size: Int) -> Bool {
  id < @replicas.size and size <= @replicas[id].log.size
}

pub spec fn Group.majority_holds(self, size: Int) -> Bool {
  2 * @members.count(id => @holds(id, size)) > @members.size
}

// Nobody is ahead of the controller's term, or in it before its leader is.
pub spec fn Group.has_begun(self, term: Int) -> Bool {
  term < @term() or (term == @term() and @leader_replica().term == term)
}

pub spec fn Group.is_sound(self) -> Bool {
  @record.assignment.leader < @replicas.size
    and (every id, _ in @replicas { @is_sound_at(id) })
    // The controller keeps asking until its leader is in the current term, and that leader then
    // serves unless it's asked to hand over.
    and (@record.is_unanswered or @leader_replica().term == @term())
    and (@leader_replica().term < @term()
      or @leader_replica().role is :serving
      or (@record.is_handing_over and @leader_replica().role is not :follower))
    // An order to a former leader is too old for it to obey.
    and every term, id in @record.assignment.history {
      id < @replicas.size and (id == @record.assignment.leader or term <= @replicas[id].term)
    }
}

pub spec fn Group.is_sound_at(self, id: Int) -> Bool {
  replica = @replicas.get(id) else return false
  is_prefix(replica.log, @leader_replica().log)
    and @has_begun(replica.term)
    and (replica.role is :follower or @record.assignment.history.get(replica.term) == id)
    and (not replica.role.leads() or id == @record.assignment.leader)
    and @majority_holds(replica.acknowledged)
    // Nobody is believed to hold more than it does.
    and (every peer, size in replica.held { @holds(peer, size) })
    and match replica.role {
      :paused(successor) => @holds(successor, replica.log.size - max_tail)
      :released(successor) => replica.term < @term() or @holds(successor, replica.log.size)
      else => true
    }
}

// What the packet says is still so, however long ago it was sent.
pub spec fn Group.bears_out(self, packet: Packet) -> Bool {
  match packet.message {
    :write(_) | :refused(_) => true
    :acknowledged(write) => any i in 0..@leader_replica().log.size {
      @leader_replica().log[i] == write and @majority_holds(i + 1)
    }
    :append(append) => @has_begun(append.term)
      and is_part_of(append, @leader_replica().log)
      and @majority_holds(append.acknowledged)
    :holds(size) => packet.from is :broker(id) and @holds(id, size)
    :order(_) => controller_may_send(@record, packet)
    :status(status) => @has_begun(status.term)
      and (status.term < @term()
        or status.role is not :released(_)
        or @leader_replica().status() == status)
  }
}

// Nothing that was true has stopped being so.
pub spec fn Group.keeps(self, before: Group) -> Bool {
  @is_sound() and every packet: Packet {
    if before.bears_out(packet) { @bears_out(packet) }
  }
}

pub proof fn broker_step_is_safe(before: Group, after: Group, id: BrokerId, heard: Packet?) {
  require before.is_sound(), id < before.replicas.size
  require if heard is some(packet) { packet.to == :broker(id) and before.bears_out(packet) }
  require identical(after.record, before.record), after.replicas.size == before.replicas.size
  require every other, replica in after.replicas {
    other == id or identical(replica, before.replicas[other])
  }

  require is_replica_step(before.replicas[id], after.replicas[id], heard)
  require after.members == before.members
  require after.replicas[id].role is :follower
    or (after.members.has(id)
      and after.replicas[id].peers == after.members.filter(other => other != id))
  claim after.keeps(before)

  prove before.is_sound_at(id) and before.is_sound_at(before.record.assignment.leader)
  prove is_prefix(before.leader_replica().log, after.leader_replica().log)
  prove is_prefix(after.replicas[id].log, after.leader_replica().log)
  prove every size: Size {
    if before.majority_holds(size) { after.majority_holds(size) }
  } by {
    count_grows(
      after.members,
      member => before.holds(member, size),
      member => after.holds(member, size),
    )
  }

  replica = after.replicas[id]
  prove every peer, size in replica.held { after.holds(peer, size) }
  if replica.role is not :follower and has_heard_from_majority(replica, replica.acknowledged) {
    hearsay_is_right(after, id, replica)
  }

  if replica.acknowledged != before.replicas[id].acknowledged
      and heard?.message is some(:append(append))
      and replica.acknowledged <= append.acknowledged {
    majority_holds_less(after, append.acknowledged, replica.acknowledged)
  }

  prove after.is_sound_at(id)
  prove every other, _ in after.replicas { after.is_sound_at(other) } by {
    prove before.is_sound_at(other)
  }

  prove after.is_sound()
}

pub proof fn broker_tells_truth(group: Group, id: BrokerId, packet: Packet) {
  require group.is_sound(), id < group.replicas.size
  require broker_may_send(id, group.replicas[id], packet)
  claim group.bears_out(packet)
}

pub proof fn controller_step_is_safe(before: Group, after: Group, heard: Packet?) {
  require before.is_sound(), if heard is some(packet) { before.bears_out(packet) }
  require after.members == before.members
  require identical(after.replicas, before.replicas),
    is_record_step(before.record, after.record, heard)
  claim after.keeps(before)

  // A release that still stands means that the successor has the old leader's whole log.
  prove after.record.assignment.leader < after.replicas.size
    and before.is_sound_at(after.record.assignment.leader)
    and after.leader_replica().log == before.leader_replica().log
}

// A leader counts itself and the peers that it has heard from, and those do hold that much.
proof fn hearsay_is_right(group: Group, id: BrokerId, replica: Replica) {
  require group.holds(id, replica.acknowledged)
  require group.members.has(id), replica.peers == group.members.filter(other => other != id)
  require every peer, size in replica.held { group.holds(peer, size) }
  require has_heard_from_majority(replica, replica.acknowledged)

  claim group.majority_holds(replica.acknowledged)

  size = replica.acknowledged
  count_grows(
    replica.peers,
    peer => has_heard(replica, peer, size),
    peer => group.holds(peer, size),
  )
  count_without(group.members, id, member => group.holds(member, size))
}

proof fn majority_holds_less(group: Group, more: Int, less: Int) {
  require group.majority_holds(more), less <= more
  claim group.majority_holds(less)
}

proof fn count_without(ids: [BrokerId], id: BrokerId, test: fn(BrokerId) -> Bool) {
  require test(id)

  spec others = ids.filter(other => other != id)
  claim ids.count(test) - others.count(test) == ids.size - others.size
  claim if ids.has(id) { others.size < ids.size }
}

proof fn count_grows<T: Exact>(items: [T], narrow: fn(T) -> Bool, wide: fn(T) -> Bool) {
  require every item in items {
    if narrow(item) { wide(item) }
  }

  claim items.count(narrow) <= items.count(wide)
}
