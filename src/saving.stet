// Writes a layout out, so that one run's result can start the next.
import ./layout { BrokerId, Layout, Partition }

// The lines that `layout.parse` reads, with each partition led by its broker in `leaders`.
pub fn layout_text(layout: Layout, leaders: [BrokerId]) -> Text {
  var text = ""
  for id, partition in layout.partitions {
    names = leader_first(partition, leaders[id]).map(broker => layout.brokers[broker])
    text.add("{partition.name}: {names.join(" ")}\n")
  }

  text
}

fn leader_first(partition: Partition, leader: BrokerId) -> List<BrokerId> {
  require partition.replicas.has(leader)

  [leader] + partition.replicas.filter(broker => broker != leader)
}
