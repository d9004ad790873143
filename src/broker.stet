// A broker: it passes each packet to the right replica, and decides what to send and when.
import ./layout { BrokerId, Layout, PartitionId }
import ./packets { Message, Node, Packet }
import ./protocol { broker_may_send, heard_about, is_replica_step }
import ./replica { Replica, Role, Term }

// How long a leader waits for its successor. Only the end of that time is a pause.
pub const handover_time = 60ms

// How often a leader sends again to followers that are behind.
pub const repair_interval = 100ms

pub type Alarm = repair | handover_deadline(Term)
pub data Timer { partition: PartitionId, alarm: Alarm }

// What a broker asks of the machine that it runs on. A crash cancels its timers.
pub type Action = send(Packet) | set_timer(Duration, Timer)

pub spec fn packets_in(actions: [Action]) -> [Packet] {
  claim every packet in result {
    any action in actions { action is :send(sent) and sent == packet }
  }

  claim every action in actions {
    if action is :send(packet) { result.has(packet) }
  }

  actions.filter_map(action => if action is :send(packet) { some(packet) } else { none })
}

pub type Broker {
  pub readonly id: BrokerId,
  pub readonly replicas: Map<PartitionId, Replica> = Map(),
  repairing: Set<PartitionId> = Set(),  // Those that have a repair timer set.
  actions: List<Action> = [],
}
  claim @may_take(@actions)

  // It never gains or loses a copy.
  claim every method except [replica] {
    @id == old @id and every partition: PartitionId {
      @replicas.has(partition) == (old @replicas).has(partition)
    }
  }

// Each packet that it sends tells the truth about one of its replicas.
pub spec fn Broker.may_take(self, actions: [Action]) -> Bool {
  every action in actions {
    if action is :send(packet) {
      @replicas.get(packet.partition) is some(replica) and broker_may_send(@id, replica, packet)
    }
  }
}

// Each replica has taken a step that the protocol allows.
pub spec fn Broker.follows(self, before: Broker, heard: Packet?) -> Bool {
  every partition, was in before.replicas {
    @replicas.get(partition) is some(replica)
      and is_replica_step(was, replica, heard_about(partition, heard))
  }
}

// Nothing has changed, except that a leader may have acknowledged more of this partition's writes.
spec fn Broker.only_acknowledges(self, before: Broker, partition: PartitionId) -> Bool {
  every other, was in before.replicas {
    @replicas.get(other) is some(replica)
      and if other == partition { replica.only_acknowledges(was) } else { identical(replica, was) }
  }
}

// Each broker has just the copies that the layout gives it, and knows who has the others.
pub spec fn is_laid_out(layout: Layout, brokers: [Broker]) -> Bool {
  has_only_copies(layout, brokers) and every index, partition in layout.partitions {
    has_copies(brokers, index, partition.replicas)
  }
}

spec fn has_only_copies(layout: Layout, brokers: [Broker]) -> Bool {
  every id, broker in brokers {
    broker.id == id and every index, replica in broker.replicas {
      layout.partitions.get(index) is some(partition)
        and partition.replicas.has(broker.id)
        and replica.peers == partition.replicas.filter(other => other != id)
    }
  }
}

spec fn has_copies(brokers: [Broker], partition: PartitionId, ids: [BrokerId]) -> Bool {
  every id in ids { id < brokers.size and brokers[id].replicas.has(partition) }
}

pub spec fn are_new(layout: Layout, brokers: [Broker]) -> Bool {
  every id, broker in brokers {
    every index, replica in broker.replicas {
      replica.term == 1
        and replica.log.size == 0
        and replica.held.size == 0
        and replica.role
          == if layout.partitions.get(index)?.first_leader == id {
            Role.serving
          } else {
            Role.follower
          }
    }
  }
}

pub fn start_all(layout: Layout) -> List<Broker> {
  claim is_laid_out(layout, result) and are_new(layout, result)

  var brokers = List.filled_by(layout.brokers.size, id => Broker { id })
  for index, partition in layout.partitions {
    invariant has_only_copies(layout, brokers) and are_new(layout, brokers)
    invariant every earlier in 0..index {
      has_copies(brokers, earlier, layout.partitions[earlier].replicas)
    }

    for done, id in partition.replicas {
      invariant has_only_copies(layout, brokers) and are_new(layout, brokers)
      invariant every earlier in 0..index {
        has_copies(brokers, earlier, layout.partitions[earlier].replicas)
      }

      invariant has_copies(brokers, index, partition.replicas[..done])

      peers = partition.replicas.filter(other => other != id)
      brokers[id].replicas[index] = Replica(peers, is_leader: id == partition.first_leader)
    }
  }

  brokers
}

pub fn Broker.replica(self, partition: PartitionId) -> edit Replica {
  @replicas.get(partition) else panic("a partition's packets only go to its replicas")
}

pub fn Broker.receive(edit self, packet: Packet) -> List<Action> {
  claim @follows(old self, packet) and @may_take(result)
  claim if packet.message is :write(write)
      and (old @replicas).get(packet.partition) is some(was)
      and was.takes_writes() {
    @replicas.get(packet.partition) is some(replica) and replica.log == was.log + [write]
  }

  partition = packet.partition
  match packet.message {
    :write(write) => if @replica(partition).write(write) {
      @replicate(partition)
    } else {
      @send(packet.from, partition, :refused(write))
    }
    :append(append) => {
      @replica(partition).store(append)
      @send(packet.from, partition, :holds(@replica(partition).log.size))
    }
    :holds(size) => {
      :broker(peer) = packet.from else panic("only a broker holds a log")
      @hear_from(partition, peer, size)
    }
    :order(order) => @follow_order(partition, order)
    :acknowledged(_) | :refused(_) | :status(_) => panic("those aren't sent to brokers")
  }

  replace(edit @actions, [])
}

pub fn Broker.wake(edit self, timer: Timer) -> List<Action> {
  claim @follows(old self, none) and @may_take(result)

  partition = timer.partition
  match timer.alarm {
    :repair => {
      _ = @repairing.swap_remove(partition)
      @replicate(partition)
    }
    :handover_deadline(term) => if @replica(partition).role.awaited() is not none {
      @replica(partition).time_out(term)
      @report(partition)
    }
  }

  replace(edit @actions, [])
}

pub fn Broker.restart(edit self) -> List<Action> {
  claim @follows(old self, none) and @may_take(result)

  @repairing.clear()
  partitions = @replicas.keys()
  for done, partition in partitions {
    invariant @follows(old self, none)
    invariant every later in partitions[done..] {
      identical(@replicas.get(later), (old @replicas).get(later))
    }

    @replica(partition).restart()
    @replicate(partition)
  }

  replace(edit @actions, [])
}

fn Broker.follow_order(edit self, partition: PartitionId, order: replica.Order) {
  claim @follows(old self, Packet {
    from: :controller,
    to: :broker(@id),
    partition,
    message: :order(order),
  })

  before = @replica(partition).status()
  @replica(partition).obey(order)
  after = @replica(partition).status()
  if after.term > before.term { @replicate(partition) }

  if after.role.awaited() is some(successor) {
    if after != before {
      timer = Timer { partition, alarm: :handover_deadline(after.term) }
      @actions.push(:set_timer(handover_time, timer))
    }

    // The controller repeats its order, which makes up for any of these that are lost.
    @send_append(partition, successor)
  }

  @report(partition)
}

fn Broker.hear_from(edit self, partition: PartitionId, peer: BrokerId, size: Size) {
  claim @follows(old self, Packet {
    from: :broker(peer),
    to: :broker(@id),
    partition,
    message: :holds(size),
  })

  is_news = @replica(partition).confirm(peer, size)
  @acknowledge(partition)

  if @replica(partition).role.awaited() == peer {
    @replica(partition).advance_handover(peer)
    if @replica(partition).role.awaited() is none { @report(partition) }
  }

  if is_news and @replica(partition).peers_behind().has(peer) { @send_append(partition, peer) }
}

// Sends the followers what they lack, and sets a timer to do that again in case it's lost.
fn Broker.replicate(edit self, partition: PartitionId) {
  claim @only_acknowledges(old self, partition)

  @acknowledge(partition)
  behind = @replica(partition).peers_behind()
  for peer in behind { @send_append(partition, peer) }

  if not behind.is_empty() and not @repairing.has(partition) {
    @repairing.add(partition)
    @actions.push(:set_timer(repair_interval, Timer { partition, alarm: :repair }))
  }
}

fn Broker.acknowledge(edit self, partition: PartitionId) {
  claim @only_acknowledges(old self, partition)

  writes = @replica(partition).acknowledge()
  for write in writes { @send(:client, partition, :acknowledged(write)) }
}

fn Broker.send_append(edit self, partition: PartitionId, peer: BrokerId) {
  @send(:broker(peer), partition, :append(@replica(partition).append_for(peer)))
}

fn Broker.report(edit self, partition: PartitionId) {
  @send(:controller, partition, :status(@replica(partition).status()))
}

fn Broker.send(edit self, to: Node, partition: PartitionId, take message: Message) {
  proved require @may_take([:send(Packet { from: :broker(@id), to, partition, message })])

  @actions.push(:send(Packet { from: :broker(@id), to, partition, message }))
}
