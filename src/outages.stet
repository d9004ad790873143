// The partitions that can't take writes, because of brokers that never start.
import ./layout { BrokerId, Layout, Partition }

// Every partition has a leader that's up, and more copies up than down.
pub spec fn can_all_take_writes(layout: Layout, leaders: [BrokerId], down: [BrokerId]) -> Bool {
  every id, partition in layout.partitions {
    id < leaders.size and not down.has(leaders[id]) and has_majority_up(partition, down)
  }
}

spec fn has_majority_up(partition: Partition, down: [BrokerId]) -> Bool {
  partition.replicas.count(id => not down.has(id)) > partition.replicas.count(id => down.has(id))
}
