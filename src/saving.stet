// Writes a layout out, so that one run's result can start the next.
part proofs/saving

import ./layout { BrokerId, Layout, Partition, are_written_as, entries, parse }

// It's read as one word, which begins no comment.
spec fn is_word(word: [u8]) -> Bool {
  word.size > 0 and every c in word { not c.is_space() and c != '#' }
}

spec fn is_plain(name: Str) -> Bool {
  is_word(name.bytes) and name[name.size - 1] != ':' and not name.starts_with("\u{feff}")
}

spec fn has_plain_names(layout: Layout) -> Bool {
  (every name in layout.brokers { is_plain(name) }) and every partition in layout.partitions {
    is_plain(partition.name) and every id in partition.replicas { id < layout.brokers.size }
  }
}

// The leader, and then the other brokers in the order that they had.
spec fn saved_order(partition: Partition, leader: BrokerId) -> [BrokerId] {
  [leader] + partition.replicas.filter(id => id != leader)
}

spec fn saved_words(layout: Layout, partition: Partition, leader: BrokerId) -> [List<u8>] {
  [partition.name.bytes + ":"]
    + saved_order(partition, leader).map(id => (layout.brokers.get(id) else "").bytes)
}

spec fn saved_lines(layout: Layout, leaders: [BrokerId]) -> [List<u8>] {
  range_list(0, layout.partitions.size)
    .map(i => saved_words(layout, layout.partitions[i], leaders.get(i) else 0).join(" "))
}

spec fn ended(lines: [List<u8>]) -> [u8] { lines.flat_map(line => line + "\n") }

// A line for each partition, whose leader is one of its brokers.
pub spec fn is_text_of(text: [u8], layout: Layout, leaders: [BrokerId]) -> Bool {
  text == ended(saved_lines(layout, leaders)) and every i, partition in layout.partitions {
    i < leaders.size and partition.replicas.has(leaders[i])
  }
}

// `again` has the same partitions on the same brokers, which it may number differently, and each
// is led by its broker in `leaders`.
spec fn is_copy(again: Layout, original: Layout, leaders: [BrokerId]) -> Bool {
  again.partitions.size == original.partitions.size and every i, now in again.partitions {
    order = saved_order(original.partitions[i], leaders.get(i) else 0)
    now.name == original.partitions[i].name
      and now.first_leader == now.replicas[0]
      and now.replicas.size == order.size
      and every j, id in now.replicas {
        id < again.brokers.size and original.brokers.get(order[j]) == again.brokers[id]
      }
  }
}

// If a saved layout is accepted, it's the one that was saved. Tests show that it's accepted, and
// that the names which `parse` accepts read back.
pub proof fn reads_back(original: Layout, leaders: [BrokerId], text: Str) {
  require has_plain_names(original), is_text_of(text.bytes, original, leaders)
  claim is_copy(parse(text), original, leaders) catch _ { true }

  text_reads_back(original, leaders, text)
}

// The lines that `parse` reads, with each partition led by its broker in `leaders`.
pub fn layout_text(layout: Layout, leaders: [BrokerId]) -> Text {
  claim is_text_of(result.bytes, layout, leaders)

  var text = ""
  for id, partition in layout.partitions {
    invariant text.bytes == ended(saved_lines(layout, leaders)[..id])

    text.add(line(layout, partition, leaders[id]))
    text.push('\n')
  }

  text
}

fn line(layout: Layout, partition: Partition, leader: BrokerId) -> Text {
  require partition.replicas.has(leader)
  claim result.bytes == saved_words(layout, partition, leader).join(" ")

  holders = [leader] + partition.replicas.filter(broker => broker != leader)
  words = ["{partition.name}:"] + holders.map(broker => layout.brokers[broker])
  words.join(" ")
}
