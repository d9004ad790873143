// The controller and the brokers together. Each method is one step of one node, and a run changes
// them in no other way. The claims hold for steps in any order: a packet that has been sent can
// arrive at any time, any number of times or never, and any timer or restart can come at any time.
part proofs/cluster

import ./broker { Broker, Timer }
import ./controller { Controller }
import ./layout { BrokerId, Layout, PartitionId }
import ./limits { Limits }
import ./packets { Packet }
import ./preferences { Preferences }
import ./protocol { heard_about, is_prefix }
import ./replica { Replica, max_tail }
import ./roster { leaderships }
import ./safety { Group }

pub type Cluster {
  pub readonly controller: Controller,
  pub readonly brokers: List<Broker>,
  pub readonly sent: ProofOnly<List<Packet>> = proof_only([]),  // All that any node has ever sent.
}
  // The lemmas below say what this means for users.
  claim is_sound(@controller, @brokers, @sent)

  // The past is never rewritten.
  claim every method { (old @sent).is_prefix_of(@sent) }
  claim every method {
    identical(@controller.layout, old @controller.layout)
      and @controller.roster.limits == old @controller.roster.limits
      and identical(@controller.preferences, old @controller.preferences)
      and every partition, was in old @controller.roster.assignments {
        @controller.roster.assignments.get(partition) is some(now)
          and is_prefix(was.history, now.history)
      }
  }

// Broker `id`'s copy of the partition. One that has none counts as an idle follower.
pub spec fn Cluster.replica(self, id: BrokerId, partition: PartitionId) -> Replica {
  @brokers.get(id)?.replicas.get(partition) else replica.idle()
}

// How many partitions a broker leads by its own account, whatever the controller has on record.
pub spec fn Cluster.led_by(self, id: BrokerId) -> Int {
  range_list(0, @controller.layout.partitions.size).count(partition => @leads(id, partition))
}

spec fn Cluster.leads(self, id: BrokerId, partition: Int) -> Bool {
  @brokers.get(id)?.replicas.get(partition) is some(replica) and replica.role.leads()
}

// Clients may write anything anywhere. Every other packet comes from a node.
pub spec fn Cluster.may_arrive(self, packet: Packet) -> Bool {
  packet.message is :write(_) or @sent.has(packet)
}

// A broker that leads holds every write that has ever been acknowledged.
pub proof fn Cluster.loses_no_write(self, id: BrokerId, packet: Packet) {
  require @sent.has(packet), @replica(id, packet.partition).role.leads()
  claim if packet.message is :acknowledged(write) { @replica(id, packet.partition).log.has(write) }
}

// A write is only acknowledged if a majority of its partition's replicas hold it.
pub proof fn Cluster.acknowledges_by_majority(self, packet: Packet, write: replica.WriteId) {
  require @sent.has(packet), packet.message == :acknowledged(write)
  claim @controller.layout.partitions.get(packet.partition) is some(listed)
    and 2 * listed.replicas.count(id => @replica(id, packet.partition).log.has(write))
      > listed.replicas.size

  group = group_of(@controller, @brokers, packet.partition)
  prove group.is_sound() and group.bears_out(packet)
  if range_list(0, group.leader_replica().log.size)
        .first_where(at => group.leader_replica().log[at] == write and group.majority_holds(at + 1))
      is some(at) {
    majority_has_write(self, packet.partition, write, at)
  }
}

// Only the broker that was named for a term ever leads in it, and no two brokers lead at once.
pub proof fn Cluster.has_one_leader(self, id: BrokerId, partition: PartitionId) {
  require @replica(id, partition).role.leads()
  claim @controller.roster.assignments.get(partition) is some(assignment)
    and assignment.history.get(@replica(id, partition).term) == id
    and assignment.leader == id
}

// No handover pushes a broker over its limit: one that's over it leads only partitions that it led
// at the start, and that have never been passed on.
pub proof fn Cluster.keeps_the_limit(self, id: BrokerId, partition: PartitionId) {
  require @led_by(id) > @controller.roster.limits.of(id), @leads(id, partition)
  claim @controller.layout.partitions.get(partition)?.first_leader == id
  claim @controller.roster.assignments.get(partition) is some(assignment)
    and assignment.is_unmoved()

  replica_is_sound(self, id, partition)
  leads_no_more_than_assigned(self, id, @controller.roster.assignments.size)
}

// A drained broker never gets another's partition: its limit is 0, so it's over that if it leads.
pub proof fn Cluster.gives_the_drained_nothing(self, id: BrokerId, partition: PartitionId) {
  require @controller.roster.limits.quota(id).is_drained, @leads(id, partition)
  claim @controller.layout.partitions.get(partition)?.first_leader == id
  claim @controller.roster.assignments.get(partition) is some(assignment)
    and assignment.is_unmoved()
}

// Only a broker that the layout gave a copy leads, and it only pauses for a successor that has at
// most one message's worth left to copy.
pub proof fn Cluster.moves_no_bulk(self, id: BrokerId, partition: PartitionId) {
  require @replica(id, partition).role.leads()
  claim @controller.layout.partitions.get(partition) is some(listed) and listed.replicas.has(id)
  claim if @replica(id, partition).role is :paused(successor) {
    @replica(id, partition).log.size - @replica(successor, partition).log.size <= max_tail
  }

  replica_is_sound(self, id, partition)
}

// If a partition takes no writes, it's being handed over, or else its leader has yet to hear of a
// new term and the controller is still telling it. The claims on `tick_controller` and
// `deliver_to_broker` say how each of those ends.
pub proof fn Cluster.forgets_no_pause(self, partition: PartitionId) {
  require partition < @controller.roster.assignments.size

  spec record = @controller.record(partition)
  spec leader = @replica(record.assignment.leader, partition)
  claim leader.takes_writes()
    or record.is_handing_over
    or (record.is_unanswered and leader.term < record.assignment.term)
}

pub fn Cluster.new(
  layout: read Layout,
  take limits: Limits,
  take preferences: Preferences,
) -> Cluster {
  claim identical(result.controller.layout, layout) and result.controller.roster.limits == limits
  claim identical(result.controller.preferences, preferences)

  first_controller = Controller(layout, limits, preferences)
  brokers = broker.start_all(layout)
  proof start_is_sound(first_controller, brokers)  // Each step below then keeps it sound.
  Cluster { controller: first_controller, brokers }
}

pub fn Cluster.deliver_to_broker(edit self, id: BrokerId, packet: Packet) -> List<broker.Action> {
  proved require @may_arrive(packet) and packet.to == :broker(id)
  claim @sent == old @sent + broker.packets_in(result)

  // A leader takes writes as soon as it hears of its new term.
  claim if packet.message is :order(order)
      and order.term > (old self).replica(id, packet.partition).term {
    @replica(id, packet.partition).takes_writes()
  }

  spec before = self
  actions = @brokers[id].receive(packet)
  @sent = proof_only(@sent + broker.packets_in(actions))
  proof broker_keeps_sound(before, @brokers, id, packet, actions)
  actions
}

pub fn Cluster.wake_broker(edit self, id: BrokerId, timer: Timer) -> List<broker.Action> {
  claim @sent == old @sent + broker.packets_in(result)

  spec before = self
  actions = @brokers[id].wake(timer)
  @sent = proof_only(@sent + broker.packets_in(actions))
  proof broker_keeps_sound(before, @brokers, id, none, actions)
  actions
}

pub fn Cluster.restart_broker(edit self, id: BrokerId) -> List<broker.Action> {
  claim @sent == old @sent + broker.packets_in(result)

  spec before = self
  actions = @brokers[id].restart()
  @sent = proof_only(@sent + broker.packets_in(actions))
  proof broker_keeps_sound(before, @brokers, id, none, actions)
  actions
}

pub fn Cluster.deliver_to_controller(
  edit self,
  packet: Packet,
  now: Duration,
) -> List<controller.Action> {
  proved require @may_arrive(packet)
  claim @sent == old @sent + controller.packets_in(result)

  spec before = self
  actions = @controller.receive(packet, now)
  @sent = proof_only(@sent + controller.packets_in(actions))
  proof controller_keeps_sound(before, @controller, packet, actions)
  actions
}

pub fn Cluster.tick_controller(edit self, now: Duration) -> List<controller.Action> {
  claim @sent == old @sent + controller.packets_in(result)

  // Each partition that takes no writes gets an order for its current term.
  claim every partition, assignment in @controller.roster.assignments {
    @replica(assignment.leader, partition).takes_writes()
      or @controller.has_order_for(partition, result)
  }

  spec before = self
  actions = @controller.tick(now)
  @sent = proof_only(@sent + controller.packets_in(actions))
  proof controller_keeps_sound(before, @controller, none, actions)

  actions
}

pub fn Cluster.restart_controller(edit self, now: Duration) {
  claim @sent == old @sent

  @controller.restart(now)
}
