// The partitions that can't take writes, because of brokers that never start.
import ./layout { BrokerId, Layout, Partition, PartitionId }

pub data Outages {
  leader_down: List<PartitionId> = [],
  no_majority: List<PartitionId> = [],  // Their leaders are up.
}

pub fn Outages.is_empty(self) -> Bool { @leader_down.is_empty() and @no_majority.is_empty() }

// Every partition has a leader that's up, and more copies up than down.
pub spec fn can_all_take_writes(layout: Layout, leaders: [BrokerId], down: [BrokerId]) -> Bool {
  every id, partition in layout.partitions {
    id < leaders.size and not down.has(leaders[id]) and has_majority_up(partition, down)
  }
}

spec fn has_majority_up(partition: Partition, down: [BrokerId]) -> Bool {
  partition.replicas.count(id => not down.has(id)) > partition.replicas.count(id => down.has(id))
}

pub fn find(layout: Layout, leaders: [BrokerId], down: [BrokerId]) -> Outages {
  claim result.is_empty() == can_all_take_writes(layout, leaders, down)

  // Each list has just the partitions that belong there, once each and in the layout's order.
  claim result.leader_down
    == range_list(0, layout.partitions.size).filter(id => down.has(leaders[id]))
  claim result.no_majority == range_list(0, layout.partitions.size).filter(id => {
    not down.has(leaders[id]) and not has_majority_up(layout.partitions[id], down)
  })

  down_set = Set.of(down)
  var found = Outages {}
  for id, partition in layout.partitions {
    copies_up = partition.replicas.count(broker => not down_set.has(broker))
    prove has_majority_up(partition, down) == (2 * copies_up > partition.replicas.size)
    if down_set.has(leaders[id]) {
      found.leader_down.push(id)
    } else if 2 * copies_up <= partition.replicas.size {
      found.no_majority.push(id)
    }
  }

  found
}
