// Applies safety.stet to each partition of the real nodes.
part of cluster

spec fn group_of(controller: Controller, brokers: [Broker], partition: PartitionId) -> Group {
  Group {
    members: controller.layout.partitions.get(partition)?.replicas else [],
    record: controller.record(partition),
    replicas: brokers.map(broker => broker.replicas.get(partition) else replica.idle()),
  }
}

spec fn is_sound(controller: Controller, brokers: [Broker], sent: [Packet]) -> Bool {
  partitions = controller.roster.assignments.size
  partitions == controller.layout.partitions.size
    and broker.is_laid_out(controller.layout, brokers)
    and (every partition in 0..partitions { group_of(controller, brokers, partition).is_sound() })
    and every packet in sent {
      packet.partition < partitions
        and group_of(controller, brokers, packet.partition).bears_out(packet)
    }
}

proof fn replica_is_sound(cluster: Cluster, id: BrokerId, partition: PartitionId) {
  require cluster.replica(id, partition).role.leads()

  spec group = group_of(cluster.controller, cluster.brokers, partition)
  claim partition < cluster.controller.roster.assignments.size
    and group.is_sound()
    and group.is_sound_at(id)
  claim identical(group.replicas[id], cluster.replica(id, partition))
}

proof fn start_is_sound(controller: Controller, brokers: [Broker]) {
  require broker.is_laid_out(controller.layout, brokers), broker.are_new(controller.layout, brokers)
  require controller.is_new()
  claim is_sound(controller, brokers, [])

  prove every partition in 0..controller.roster.assignments.size {
    group_of(controller, brokers, partition).is_sound()
  }
}

proof fn broker_keeps_sound(
  before: Cluster,
  brokers: [Broker],
  id: BrokerId,
  heard: Packet?,
  actions: [broker.Action],
) {
  require id < brokers.size, brokers.size == before.brokers.size
  require every other, broker in brokers { other == id or identical(broker, before.brokers[other]) }
  require if heard is some(packet) { before.may_arrive(packet) and packet.to == :broker(id) }
  require brokers[id].follows(before.brokers[id], heard), brokers[id].may_take(actions)
  require brokers[id].id == id
  require every partition: PartitionId {
    brokers[id].replicas.has(partition) == before.brokers[id].replicas.has(partition)
  }

  claim is_sound(before.controller, brokers, before.sent + broker.packets_in(actions))

  controller = before.controller
  prove broker.is_laid_out(controller.layout, brokers)
  prove every partition in 0..controller.roster.assignments.size {
    group_of(controller, brokers, partition).keeps(group_of(controller, before.brokers, partition))
  } by {
    safety.broker_step_is_safe(
      group_of(controller, before.brokers, partition),
      group_of(controller, brokers, partition),
      id,
      if brokers[id].replicas.has(partition) { heard_about(partition, heard) } else { none },
    )
  }

  prove every packet in broker.packets_in(actions) {
    packet.partition < controller.roster.assignments.size
      and group_of(controller, brokers, packet.partition).bears_out(packet)
  } by {
    prove packet.partition < controller.roster.assignments.size
    safety.broker_tells_truth(group_of(controller, brokers, packet.partition), id, packet)
  }
}

proof fn controller_keeps_sound(
  before: Cluster,
  after: Controller,
  heard: Packet?,
  actions: [controller.Action],
) {
  require if heard is some(packet) { before.may_arrive(packet) }
  require after.follows(before.controller, heard), after.may_take(actions)
  require identical(after.layout, before.controller.layout)
  claim is_sound(after, before.brokers, before.sent + controller.packets_in(actions))

  prove every partition in 0..after.roster.assignments.size {
    group_of(after, before.brokers, partition)
      .keeps(group_of(before.controller, before.brokers, partition))
  } by {
    safety.controller_step_is_safe(
      group_of(before.controller, before.brokers, partition),
      group_of(after, before.brokers, partition),
      heard_about(partition, heard),
    )
  }
}

proof fn majority_has_write(
  cluster: Cluster,
  partition: PartitionId,
  write: replica.WriteId,
  at: Int,
) {
  spec group = group_of(cluster.controller, cluster.brokers, partition)

  require group.is_sound(),
    0 <= at < group.leader_replica().log.size,
    group.leader_replica().log[at] == write
  require group.majority_holds(at + 1)

  claim 2 * group.members.count(id => cluster.replica(id, partition).log.has(write))
    > group.members.size

  prove every id in group.members {
    if group.holds(id, at + 1) { cluster.replica(id, partition).log.has(write) }
  }
}

proof fn leads_no_more_than_assigned(cluster: Cluster, id: BrokerId, partitions: Int) {
  require 0 <= partitions <= cluster.controller.roster.assignments.size
  decreases partitions
  claim range_list(0, partitions).count(partition => cluster.leads(id, partition))
    <= leaderships(cluster.controller.roster.assignments[..partitions], id)

  if partitions > 0 {
    leads_no_more_than_assigned(cluster, id, partitions - 1)
    if cluster.leads(id, partitions - 1) { replica_is_sound(cluster, id, partitions - 1) }
  }
}
