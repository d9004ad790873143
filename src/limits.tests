test "busyness is compared exactly" (a: BrokerSize, b: BrokerSize, on_a: u32) {
  limits = Limits.by_broker([Quota { limit: 0, size: a }, Quota { limit: 0, size: b }])

  // These are the two counts that make b nearly as busy as a.
  on_b = Int(on_a) * b / a + each(0, 1)
  expect (limits.busyness(0, on_a) - limits.busyness(1, on_b)).sign()
    == (Int(on_a) * b - on_b * a).sign()
}

test "the two closest fractions are told apart" {
  limits = Limits.by_broker([Quota { limit: 0, size: 999 }, Quota { limit: 0, size: 1000 }])
  expect limits.busyness(0, 998) < limits.busyness(1, 999)
  expect limits.busyness(0, 999) == limits.busyness(1, 1000)
}

fn limits_of(
  text: Str,
  per_size: u32?,
  sizes: [(BrokerId, BrokerSize)],
  drained: [BrokerId] = [],
) -> List<Int> {
  cluster = layout.parse(text)
  limits = share_out(cluster, per_size, Map.of_pairs(sizes), Set.of(drained))
  List.filled_by(cluster.brokers.size, id => Int(limits.of(id)))
}

const four_partitions = "w: a b c\nx: a\ny: a\nz: a"

test "a limit is the broker's share by size, rounded up" {
  expect limits_of(four_partitions, none, []) == [2, 2, 2]
  expect limits_of(four_partitions, none, [(1, 2)]) == [1, 2, 1]
  expect limits_of(four_partitions, none, [(0, 1000), (1, 1000)]) == [2, 2, 1]
}

test "a limit that the user sets is multiplied by the size" {
  expect limits_of(four_partitions, 7, [(1, 3)]) == [7, 21, 7]
  expect limits_of(four_partitions, 0, [(1, 3)]) == [0, 0, 0]
  expect limits_of("x: a", u32.max_value(), [(0, 1000)]) == [4_294_967_295_000]
}

test "a drained broker may lead nothing, and its size doesn't count" {
  expect limits_of(four_partitions, none, [(0, 9), (1, 3)], drained: [0]) == [0, 3, 1]
  expect limits_of(four_partitions, none, [], drained: [0, 2]) == [0, 4, 0]
  expect limits_of(four_partitions, 7, [], drained: [1]) == [7, 0, 7]
}
