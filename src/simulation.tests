// The audit watches every run here, so each test also checks all of its rules.
import ./helpers { SmallCluster, SmallLimit, is_best, small_layout }
import ./network { Percent }

test "with no faults, a run reaches the best spread, briefly pauses, and answers every write" (
  cluster: SmallCluster,
  limit: SmallLimit,
  seed: Int,
) {
  layout = small_layout(cluster)
  outcome = run(layout, Settings { limit, seed, writes_per_second: 300 })
  expect is_best(layout, layout.tally(outcome.leaders), limit)
  expect outcome.failures.streaks.is_empty() and outcome.still_paused == []
  expect not outcome.answers.has(:unanswered)

  // A pause is at most four packets long: the last writes, their answer, the release and the order.
  expect outcome.pauses().all(pause => pause <= 4 * 5ms)
}

test "a fifth of the packets can be lost, and the leaders still end up even" {
  cluster = layout.after_restarts(8, 48, 3, 1)
  outcome = run(cluster, Settings { limit: 6, seed: each(0..10), network: Network { loss: 20 } })
  expect cluster.tally(outcome.leaders) == List.filled(8, 6)
  expect outcome.still_paused == [] and outcome.answers.has(:acknowledged)
}

test "no rule breaks, however lossy and slow the network" (
  cluster: SmallCluster,
  limit: SmallLimit,
  seed: Int,
  loss: Percent,
  delay_ms: u8,
) {
  network = Network { loss, max_delay: 1ms + Int(delay_ms) * 1ms }
  _ = run(small_layout(cluster), Settings { limit, seed, writes_per_second: 100, network })
}

test "the same seed gives the same run" {
  cluster = layout.after_restarts(5, 20, 3, 1)
  settings = Settings { limit: 4, network: Network { loss: 20 } }
  expect run(cluster, settings).log == run(cluster, settings).log
  expect run(cluster, settings).log != run(cluster, Settings { ..settings, seed: 2 }).log
}
