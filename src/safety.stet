// Why the protocol is safe: what's always true of a partition and of each packet that has been
// sent about it, and that no step of protocol.stet changes that. cluster.stet applies this to the
// real nodes.
import ./layout { BrokerId }
import ./packets { Packet }
import ./protocol {
  Record, broker_may_send, controller_may_send, is_part_of, is_prefix, is_record_step,
  is_replica_step,
}
import ./replica { Replica, WriteId, max_tail }

// One partition, as all the nodes have it.
pub spec data Group {
  record: Record,
  replicas: List<Replica>,  // For each broker. One that has no copy counts as an idle follower.
}

pub spec fn Group.term(self) -> Int { @record.assignment.term }

// The replica of the broker that the controller has named.
pub spec fn Group.named(self) -> Replica {
  @replicas.get(@record.assignment.leader) else replica.idle()
}

pub spec fn Group.holds(self, id: BrokerId, size: Int) -> Bool {
  id < @replicas.size and size <= @replicas[id].log.size
}

pub spec fn Group.is_sound(self) -> Bool {
  @record.assignment.leader < @replicas.size
    and (every id, _ in @replicas { @is_sound_at(id) })
    // An order to a former leader is too old for it to obey.
    and every term, id in @record.assignment.history {
      id < @replicas.size and (id == @record.assignment.leader or term <= @replicas[id].term)
    }
}

pub spec fn Group.is_sound_at(self, id: Int) -> Bool {
  replica = @replicas.get(id) else return false
  is_prefix(replica.log, @named().log)
    and replica.term <= @term()
    and (replica.role is :follower or @record.assignment.history.get(replica.term) == id)
    and (not replica.role.leads() or id == @record.assignment.leader)
    // Nobody is believed to hold more than it does.
    and (every peer, size in replica.held { @holds(peer, size) })
    and match replica.role {
      :paused(successor) => @holds(successor, replica.log.size - max_tail)
      :released(successor) => replica.term < @term() or @holds(successor, replica.log.size)
      else => true
    }
}

// What the packet says is still so, however long ago it was sent.
pub spec fn Group.bears_out(self, packet: Packet) -> Bool {
  match packet.message {
    :write(_) | :refused(_) => true
    :acknowledged(write) => any i in 0..@named().log.size { @named().log[i] == write }
    :append(append) => append.term <= @term() and is_part_of(append, @named().log)
    :holds(size) => packet.from is :broker(id) and @holds(id, size)
    :order(_) => controller_may_send(@record, packet)
    :status(status) => status.term < @term()
      or (status.term == @term()
        and (status.role is not :released(_) or @named().status() == status))
  }
}

// Nothing that was true has stopped being so.
pub spec fn Group.keeps(self, before: Group) -> Bool {
  @is_sound() and every packet: Packet {
    if before.bears_out(packet) { @bears_out(packet) }
  }
}

pub proof fn broker_step_is_safe(before: Group, after: Group, id: BrokerId, heard: Packet?) {
  require before.is_sound(), id < before.replicas.size
  require if heard is some(packet) { packet.to == :broker(id) and before.bears_out(packet) }
  require identical(after.record, before.record), after.replicas.size == before.replicas.size
  require every other, replica in after.replicas {
    other == id or identical(replica, before.replicas[other])
  }

  require is_replica_step(before.replicas[id], after.replicas[id], heard)
  claim after.keeps(before)

  prove before.is_sound_at(id) and before.is_sound_at(before.record.assignment.leader)
  prove is_prefix(before.named().log, after.named().log)
  prove is_prefix(after.replicas[id].log, after.named().log)
  prove after.is_sound_at(id)
  prove every other, _ in after.replicas { after.is_sound_at(other) } by {
    prove before.is_sound_at(other)
  }

  prove after.is_sound()
}

pub proof fn broker_tells_truth(group: Group, id: BrokerId, packet: Packet) {
  require group.is_sound(), id < group.replicas.size
  require broker_may_send(id, group.replicas[id], packet)
  claim group.bears_out(packet)

  prove group.is_sound_at(id)
}

pub proof fn controller_step_is_safe(before: Group, after: Group, heard: Packet?) {
  require before.is_sound(), if heard is some(packet) { before.bears_out(packet) }
  require identical(after.replicas, before.replicas),
    is_record_step(before.record, after.record, heard)
  claim after.keeps(before)

  prove before.is_sound_at(before.record.assignment.leader)
  prove after.record.assignment.leader < after.replicas.size
  prove before.is_sound_at(after.record.assignment.leader)
  prove after.named().log == before.named().log
  prove every id, _ in after.replicas { after.is_sound_at(id) } by { prove before.is_sound_at(id) }
  prove after.is_sound()
}
