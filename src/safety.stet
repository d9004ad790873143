// The proof that handovers are safe. A Group puts one partition's real Replicas and its real
// Assignment in the worst of worlds: each method is one step of one node, and the steps come in any
// order. Whatever has been sent can arrive at any time, any number of times, or never.
//
// The program doesn't run this module. It relies on broker.stet and controller.stet to take only
// these steps, which the tests and the audit check.
import ./layout { BrokerId }
import ./replica { Append, Order, Replica, Status, WriteId, max_tail }
import ./roster { Assignment }

data SentOrder { to: BrokerId, order: Order }
data SentSize { from: BrokerId, size: Size }

pub type Group {
  assignment: Assignment,
  replicas: List<Replica>,  // For each broker.

  // All that has ever been sent.
  orders: List<SentOrder> = [],
  statuses: List<Status> = [],
  appends: List<Append> = [],
  sizes: List<SentSize> = [],
  acknowledged: List<WriteId> = [],

  written: List<WriteId> = [],  // Every write that a leader has taken, in order.
  leaders: List<BrokerId>,      // Whom the controller named for each term. Term 0 isn't used.
}
  // A broker that leads holds every write that has ever been acknowledged.
  claim every replica in @replicas {
    if replica.role.leads() {
      every write in @acknowledged { replica.log.has(write) }
    }
  }

  // Only the broker that was named for a term ever leads in it, and no two brokers lead at once.
  claim every id, replica in @replicas {
    if replica.role != :follower { @leaders.get(replica.term) == id }
  }
  claim every id, replica in @replicas {
    if replica.role.leads() { id == @assignment.leader }
  }
  claim every method {
    is_prefix(old @leaders, @leaders) and is_prefix(old @acknowledged, @acknowledged)
  }

  // Writes are only paused for a successor that has at most one message's worth left to copy.
  claim every replica in @replicas {
    if replica.role is :paused(successor) {
      successor < @replicas.size and replica.log.size - @replicas[successor].log.size <= max_tail
    }
  }

  // The claims from here on are the reasons for those above.
  //
  // The controller's leader holds all that was written, and every other log is the start of that.
  claim @assignment.leader < @replicas.size
    and @replicas[@assignment.leader].log.size == @written.size
  claim every replica in @replicas { is_prefix(replica.log, @written) }
  claim every append in @appends { is_part_of(append, @written) }
  claim every write in @acknowledged { @written.has(write) }

  // Nobody is ahead of the controller's term.
  claim @leaders.size == @assignment.term + 1 and @leaders[@assignment.term] == @assignment.leader
  claim every replica in @replicas { replica.term <= @assignment.term }
  claim every append in @appends { append.term <= @assignment.term }
  claim every status in @statuses { status.term <= @assignment.term }

  // An order to a former leader is too old for it to obey.
  claim every sent in @orders {
    sent.to < @replicas.size
      and @leaders.get(sent.order.term) == sent.to
      and (sent.to == @assignment.leader or sent.order.term <= @replicas[sent.to].term)
  }

  // Nobody is believed to hold more than it does.
  claim every sent in @sizes { holds(@replicas, sent.from, sent.size) }
  claim every replica in @replicas {
    every peer, size in replica.held { holds(@replicas, peer, size) }
  }

  // A release in the current term still stands, and its successor still holds everything.
  claim every status in @statuses {
    if status.term == @assignment.term and status.role is :released(_) {
      @replicas[@assignment.leader].status() == status
    }
  }
  claim every replica in @replicas {
    if replica.term == @assignment.term and replica.role is :released(successor) {
      holds(@replicas, successor, @written.size)
    }
  }

spec fn is_prefix(part: [Size], whole: [Size]) -> Bool {
  part.size <= whole.size and every i in 0..part.size { part[i] == whole[i] }
}

spec fn is_part_of(append: Append, log: [WriteId]) -> Bool {
  append.start + append.writes.size <= log.size
    and every i in 0..append.writes.size { append.writes[i] == log[append.start + i] }
}

spec fn holds(replicas: [Replica], id: BrokerId, size: Int) -> Bool {
  id < replicas.size and size <= replicas[id].log.size
}

pub fn Group.new(size: Size, leader: BrokerId) -> Group {
  require leader < size

  everyone = List.filled_by(size, id => BrokerId(id))
  replicas = List.filled_by(size, id => {
    Replica(everyone.filter(peer => peer != id), is_leader: id == leader)
  })

  Group { assignment: Assignment(leader), replicas, leaders: [leader, leader] }
}

// The controller's steps.

pub fn Group.send_order(edit self, successor: BrokerId?) {
  order = Order { term: @assignment.term, successor }
  @orders.push(SentOrder { to: @assignment.leader, order })
}

pub fn Group.pass_on(edit self, successor: BrokerId, status: Size) {
  if @assignment.pass_on(successor, @statuses[status]) { @leaders.push(successor) }
}

pub fn Group.call_off(edit self) {
  @assignment.renew()
  @leaders.push(@assignment.leader)
}

// A broker's steps.

pub fn Group.write(edit self, id: BrokerId, write: WriteId) {
  if @replicas[id].write(write) { @written.push(write) }
}

pub fn Group.send_append(edit self, id: BrokerId, peer: BrokerId) {
  @appends.push(@replicas[id].append_for(peer))
}

pub fn Group.store(edit self, id: BrokerId, append: Size) { @replicas[id].store(@appends[append]) }

pub fn Group.send_size(edit self, id: BrokerId) {
  @sizes.push(SentSize { from: id, size: @replicas[id].log.size })
}

pub fn Group.confirm(edit self, id: BrokerId, size: Size) {
  _ = @replicas[id].confirm(@sizes[size].from, @sizes[size].size)
}

pub fn Group.acknowledge(edit self, id: BrokerId) {
  @acknowledged.extend(@replicas[id].acknowledge())
}

pub fn Group.obey(edit self, order: Size) {
  @replicas[@orders[order].to].obey(@orders[order].order)
}

pub fn Group.advance_handover(edit self, id: BrokerId, peer: BrokerId) {
  @replicas[id].advance_handover(peer)
}

pub fn Group.send_status(edit self, id: BrokerId) { @statuses.push(@replicas[id].status()) }

pub fn Group.time_out(edit self, id: BrokerId, term: replica.Term) { @replicas[id].time_out(term) }

pub fn Group.restart(edit self, id: BrokerId) { @replicas[id].restart() }
