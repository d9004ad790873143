const unset = Options {
  file: none,
  brokers: none,
  partitions: none,
  replicas: none,
  limit: none,
  drain: [],
  size: [],
  prefer: [],
  slow: [],
  down: [],
  save: none,
  timeline: false,
}

test "each option reaches the run" {
  given = Options {
    ..unset,
    limit: 2,
    prefer: ["x=c"],
    writes: 3,
    loss: 4,
    delay: 6ms,
    crashes: 7,
    slow: ["c", "a"],
    down: ["b"],
    seed: 8,
  }

  expect given.settings(layout.parse("x: a b c")) == Settings {
    limits: :uniform(2),
    preferences: Preferences { brokers: Map.of_pairs([(0, 2)]) },
    seed: 8,
    writes_per_second: 3,
    network: Network { loss: 4, max_delay: 6ms, slow: [2, 0] },
    crashes: 7,
    down: [1],
  }
}

test "each option reaches the cluster that's made up" {
  given = Options { ..unset, brokers: 9, partitions: 30, replicas: 4, seed: 8 }
  expect given.generated_layout() == layout.after_restarts(9, 30, 4, 8)
  expect unset.generated_layout() == layout.after_restarts(8, 48, 3, 1)
}
