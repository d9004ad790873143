test "a layout lists each partition's leader first" {
  expect parse("# two topics\norders: a b\n\n  audit :\tc a  # rarely read\r\n") == Layout {
    brokers: ["a", "b", "c"],
    partitions: [
      Partition { name: "orders", replicas: [0, 1], first_leader: 0 },
      Partition { name: "audit", replicas: [2, 0], first_leader: 2 },
    ],
  }
}

test "a mistake is reported with its line" {
  expect parse(each("x a b", "x:", ": a", "x y: a", "x: a, b")) fails InvalidLayout {
    line_number: 1,
    mistake: :bad_line,
  }

  expect parse("x: a\n\nx: b") fails InvalidLayout { line_number: 3, mistake: :same_partition }
  expect parse("x: a b a") fails InvalidLayout { line_number: 1, mistake: :same_broker }
  expect parse("x: a\u{1b}[2J") fails InvalidLayout { line_number: 1, mistake: :unprintable }
}

test "the fair share is rounded up" {
  expect parse("").fair_share() == 0
  expect parse("x: a b\ny: a b").fair_share() == 1
  expect parse("x: a b\ny: a b\nz: a b").fair_share() == 2
}

type Few = u32 where 1 <= it <= 20

test "restarts leave the data even" (brokers: Few, partitions: u8, wanted: Few, seed: Int) {
  copies = min(wanted, brokers)
  layout = after_restarts(brokers, partitions, copies, seed)
  expect layout.partitions.size == partitions
  expect layout.partitions.all(partition => Set.of(partition.replicas).size == copies)

  counts = layout.copy_counts()
  expect counts.all(one => counts.all(other => one - other <= 1))
}

test "the first broker back leads all that it holds" {
  layout = after_restarts(3, 30, 3, each(0..5))
  expect layout.tally(layout.first_leaders()).sorted() == [0, 0, 30]
}
