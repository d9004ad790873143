test "busyness is compared exactly" (a: BrokerSize, b: BrokerSize, on_a: u32) {
  limits = Limits.by_broker([Quota { limit: 0, size: a }, Quota { limit: 0, size: b }])

  // These are the two counts that make b nearly as busy as a.
  on_b = Int(on_a) * b / a + each(0, 1)
  expect (limits.busyness(0, on_a) - limits.busyness(1, on_b)).sign()
    == (Int(on_a) * b - on_b * a).sign()
}

test "the two closest fractions are told apart" {
  limits = Limits.by_broker([Quota { limit: 0, size: 999 }, Quota { limit: 0, size: 1000 }])
  expect limits.busyness(0, 998) < limits.busyness(1, 999)
  expect limits.busyness(0, 999) == limits.busyness(1, 1000)
}
