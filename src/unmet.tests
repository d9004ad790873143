import ./helpers {
  RunnableCluster, SmallBroker, SmallLimits, SmallPreferences, excess, least_excess, listed,
  small_layout, small_limits, small_preferences,
}
import ./network { Network, Percent }
import ./simulation { Settings }

test "whatever fails, a run ends, breaks no rule and gives true reasons" (
  drawn_cluster: RunnableCluster,
  drawn_limits: SmallLimits,
  drawn: SmallPreferences,
  seed: Int,
  loss: Percent,
  crashes: Percent,
  down: SmallBroker?,
) {
  cluster = small_layout(drawn_cluster)
  limits = small_limits(drawn_limits)
  preferences = small_preferences(cluster, drawn)
  outcome = simulation.run(cluster, Settings {
    limits,
    preferences,
    seed,
    writes_per_second: 10,
    network: Network { loss },
    crashes,
    down: listed(down),
  })

  counts = cluster.tally(outcome.leaders)
  expect outcome.failures.streaks.any((_, streak) => streak.is_final())
    or excess(counts, limits) == least_excess(cluster, limits)

  for unmet in find(preferences, cluster, outcome.leaders, limits, outcome.failures) {
    to = unmet.preferred
    match unmet.reason {
      :no_copy => expect not cluster.partitions[unmet.partition].replicas.has(to)
      :drained => expect limits.quota(to).is_drained
      :no_room => expect counts[to] >= limits.of(to)
      :kept_failing(obstacle) => expect outcome.failures.streaks.any((link, streak) => {
        link.to == to and streak.is_final() and streak.last_obstacle == obstacle
      })
    }
  }
}
