import ./helpers { RunnableCluster, SmallBroker, SmallLimits, small_layout, small_limits }
import ./simulation { Settings }

fn stuck_after_run(text: Str, settings: Settings) -> List<Stuck> {
  cluster = layout.parse(text)
  outcome = simulation.run(cluster, settings)
  find(cluster, outcome.leaders, settings.limits, outcome.failures)
}

test "room elsewhere is no help to brokers that only share partitions with each other" {
  expect stuck_after_run("w: a b\nx: a b\ny: b a\nz: c d a", Settings { limits: :uniform(1) })
    == [Stuck { broker: 0, reason: :no_room([0, 1]) }]
}

test "the link that was given up is named, even if it's further down the chain" {
  expect stuck_after_run("x: a\ny: a b\nz: b c", Settings { limits: :uniform(1), down: [2] })
    == [Stuck { broker: 0, reason: :given_up([Link { from: 1, to: 2 }]) }]
}

test "of two links in a row that were given up, the nearer is named" {
  cluster = layout.parse("x: a b\ny: b c\nz: a")
  var failures = Failures()
  for _ in 0..6 {
    failures.add(Handover { partition: 0, from: 0, to: 1 }, :lag, 0s)
    failures.add(Handover { partition: 1, from: 1, to: 2 }, :lag, 0s)
  }

  expect find(cluster, cluster.first_leaders(), :uniform(1), failures)
    == [Stuck { broker: 0, reason: :given_up([Link { from: 0, to: 1 }]) }]
}

// a is down, so each of its links is given up. Only then does z fill b, which can pass nothing on,
// or can only pass a partition back to a.
test "a link isn't named if no chain could go on from it to a broker with room" {
  text = "v: a b c d e f\nw: a\nx: z b {each("", "a")}\ny: z"
  links = [2, 3, 4, 5].map(to => Link { from: 0, to })
  expect stuck_after_run(text, Settings { limits: :uniform(1), down: [0] })
    == [Stuck { broker: 0, reason: :given_up(links) }]
}

test "every broker that's over its limit is listed, with a true reason" (
  cluster: RunnableCluster,
  drawn: SmallLimits,
  down: SmallBroker,
) {
  limits = small_limits(drawn)
  layout = small_layout(cluster)
  outcome = simulation.run(layout, Settings { limits, writes_per_second: 10, down: [down] })
  counts = layout.tally(outcome.leaders)
  found = find(layout, outcome.leaders, limits, outcome.failures)
  expect found.size == List.filled_by(5, id => counts[id] > limits.of(id)).count(is_over => is_over)

  for stuck in found {
    expect counts[stuck.broker] > limits.of(stuck.broker)
    match stuck.reason {
      :no_room(group) => {
        confined = layout.partitions.count(partition => partition.replicas.all(id => group.has(id)))
        expect group.has(stuck.broker) and confined > group.sum(id => limits.of(id))
        expect confined == group.sum(id => counts[id])
      }
      :given_up(links) => {
        expect not links.is_empty()
        expect links.all(link => outcome.failures.is_given_up(link))
        expect links.all(link => link.from == down or link.to == down)
      }
    }
  }
}
