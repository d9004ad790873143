import ./helpers { SmallCluster, small_layout }

test "the leader comes first, and the other brokers keep their order" {
  cluster = layout.parse("# before\nx :\ta b c d  # note\r\n\ny: d a")
  expect layout_text(cluster, [2, 3]) == "x: c a b d\ny: d a\n"
  expect layout_text(layout.parse(""), []) == ""
}

// Each partition's name, its leader's, and those of all the brokers that hold it.
fn described(cluster: Layout, leaders: [BrokerId]) -> List<(Text, Text, List<Text>)> {
  List.filled_by(cluster.partitions.size, id => {
    partition = cluster.partitions[id]
    holders = partition.replicas.map(broker => cluster.brokers[broker]).sorted()
    (partition.name, cluster.brokers[leaders[id]], holders)
  })
}

fn expect_reads_back(cluster: Layout, leaders: [BrokerId]) {
  again = layout.parse(layout_text(cluster, leaders))
  expect described(again, again.first_leaders()) == described(cluster, leaders)
}

test "a layout reads back, whoever leads" (drawn: SmallCluster, picks: [u8; 9]) {
  cluster = small_layout(drawn)
  expect_reads_back(cluster, List.filled_by(cluster.partitions.size, id => {
    replicas = cluster.partitions[id].replicas
    replicas[Int(picks[id]) % replicas.size]
  }))
}

test "any character that's accepted in a name reads back, at either end of it" {
  for code in u32(0)..=0xffff {
    c = Char.of(code) else continue
    for text in ["\n{c} : a {c}\n", "\n{c}x{c}: {c}a{c} {c}b\n"] {
      cluster = layout.parse(text) catch _ { continue }
      expect_reads_back(cluster, cluster.partitions.map(partition => {
        partition.replicas[partition.replicas.size - 1]
      }))
    }
  }
}
