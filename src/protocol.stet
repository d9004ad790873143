// What one step of a node may do to a partition, and what the node may then say. broker.stet and
// controller.stet are proved to keep to this.
import ./layout { BrokerId, PartitionId }
import ./packets { Packet }
import ./replica { Append, Replica, WriteId, max_tail }
import ./roster { Assignment }

pub spec fn heard_about(partition: PartitionId, heard: Packet?) -> Packet? {
  if heard?.partition == partition { heard } else { none }
}

// A broker's step. `heard` is none for a timer, a restart or a packet about another partition.
pub spec fn is_replica_step(before: Replica, after: Replica, heard: Packet?) -> Bool {
  after.peers == before.peers
    and is_log_step(before, after, heard)
    and is_role_step(before, after, heard)
    and is_belief_step(before, after, heard)
}

// A log only grows, by a write that a leader takes or by the piece that was sent.
spec fn is_log_step(before: Replica, after: Replica, heard: Packet?) -> Bool {
  is_prefix(before.log, after.log)
    and (after.log.size == before.log.size or match heard?.message {
      some(:write(_)) => before.takes_writes() and after.status() == before.status()
      some(:append(append)) => append.start <= before.log.size
        and after.log.size <= append.start + append.writes.size
        and every i in before.log.size..after.log.size {
          after.log[i] == append.writes[i - append.start]
        }
      else => false
    })
}

// Only an order makes a leader or begins a handover. A leader pauses for a successor that has said
// it's close behind, and releases to one that has said it holds everything.
spec fn is_role_step(before: Replica, after: Replica, heard: Packet?) -> Bool {
  if heard?.message is some(:order(order)) and order.term > before.term {
    return after.term == order.term
      and (after.role is :serving or (after.role is :asking(_) and order.successor is not none))
  }

  if heard?.message is some(:append(append)) and append.term > before.term {
    return after.term == append.term and after.role is :follower
  }

  after.term == before.term
    and (after.role == before.role or match after.role {
      :follower | :serving => false
      :asking(successor) => before.role is :serving
        and heard?.message is some(:order(order))
        and order.term == before.term
        and order.successor == successor
      :paused(successor) => before.role.awaited() == successor
        and has_heard(after, successor, after.log.size - max_tail)
      :released(successor) =>
        before.role.awaited() == successor and has_heard(after, successor, after.log.size)
      :declined(_) => before.role.awaited() is not none
    })
}

// A replica believes of a peer only what that peer has said. It counts a write as acknowledged once
// it has heard so from a majority, or from a leader.
spec fn is_belief_step(before: Replica, after: Replica, heard: Packet?) -> Bool {
  (every peer, size in after.held {
    before.held.get(peer) == size
      or (heard is some(packet) and packet.from == :broker(peer) and packet.message == :holds(size))
  })
    and (after.acknowledged == before.acknowledged
      or (after.role is not :follower and has_heard_from_majority(after, after.acknowledged))
      or (heard?.message is some(:append(append)) and after.acknowledged <= append.acknowledged))
}

pub spec fn has_heard(replica: Replica, peer: BrokerId, size: Int) -> Bool {
  replica.held.get(peer) is some(held) and held >= size
}

pub spec fn has_heard_from_majority(replica: Replica, size: Int) -> Bool {
  2 * (1 + replica.peers.count(peer => has_heard(replica, peer, size))) > 1 + replica.peers.size
}

// What a broker's packet says about its replica is so.
pub spec fn broker_may_send(id: BrokerId, replica: Replica, packet: Packet) -> Bool {
  packet.from == :broker(id) and match packet.message {
    :acknowledged(write) => any i in 0..replica.acknowledged { replica.log.get(i) == write }
    :append(append) => append.term <= replica.term
      and append.acknowledged <= replica.acknowledged
      and is_part_of(append, replica.log)
    :holds(size) => size <= replica.log.size
    :status(status) => status.term < replica.term
      or (status.term == replica.term
        and (status.role is not :released(_) or status.role == replica.role))
    :refused(_) => true
    :write(_) | :order(_) => false
  }
}

// What the controller has on record about one partition.
pub spec data Record { assignment: Assignment, is_handing_over: Bool, is_unanswered: Bool }

// The controller's step. A handover only ends with a new term, which goes to the same leader unless
// that has released the partition. The term is unanswered until a broker says that it's in it.
pub spec fn is_record_step(before: Record, after: Record, heard: Packet?) -> Bool {
  term = before.assignment.term
  leader = after.assignment.leader
  if after.assignment.term == term {
    identical(after.assignment, before.assignment)
      and (after.is_handing_over or not before.is_handing_over)
      and (after.is_unanswered == before.is_unanswered
        or (not after.is_unanswered
          and heard?.message is some(:status(status))
          and status.term == term))
  } else {
    after.assignment.history == before.assignment.history + [leader]
      and after.is_unanswered
      and (leader == before.assignment.leader
        or (heard?.message is some(:status(status))
          and status.term == term
          and status.role == :released(leader)))
  }
}

// An order goes to the leader of its term, and only names a successor for a handover that's on
// record.
pub spec fn controller_may_send(record: Record, packet: Packet) -> Bool {
  packet.message is :order(order)
    and packet.to is :broker(id)
    and record.assignment.history.get(order.term) == id
    and (order.successor is none or order.term < record.assignment.term or record.is_handing_over)
}

pub spec fn is_prefix(part: [Size], whole: [Size]) -> Bool {
  part.size <= whole.size and every i in 0..part.size { part[i] == whole[i] }
}

pub spec fn is_part_of(append: Append, log: [WriteId]) -> Bool {
  append.start + append.writes.size <= log.size
    and every i in 0..append.writes.size { append.writes[i] == log[append.start + i] }
}
