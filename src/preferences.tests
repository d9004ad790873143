import random
import ./helpers {
  RunnableCluster, SmallLimits, SmallPreferences, excess, is_best, least_excess, preferring,
  small_layout, small_limits, small_preferences,
}
import ./limits { Quota }
import ./network { Network, Percent }
import ./simulation { Settings }

// The partitions that move to relieve a broker, the receiving end first.
fn relief_of(text: Str, limits: Limits, preferred: Str) -> Text? {
  cluster = layout.parse(text)
  graph = Graph(cluster, cluster.first_leaders(), limits)
  chain = try preferring(cluster, preferred).relief(Set(), graph, _ => 0)
  chain.map(handover => cluster.partitions[handover.partition].name).join(" ")
}

test "the preference that was given last is the one that's undone" {
  text = "x: a b\ny: a {each("b", "c")}"
  expect relief_of(text, :uniform(1), "x=a y=a") == "y"
  expect relief_of(text, :uniform(1), "y=a x=a") == "x"
}

test "a chain that has to undo one preference still keeps the others" {
  text = "v: a\nw: a b\nx: b c\ny: b d\nz: d c\nfill: a\nmore: d"
  expect relief_of(text, :uniform(2), "w=a") == "x w"
  expect relief_of(text, :uniform(2), each("w=a x=b", "x=b w=a")) == "z y w"
}

test "a broker that can be relieved with every preference kept comes first" {
  expect relief_of("v: a c\nw: a\nx: a\ny: b c\nz: b", :uniform(1), "v=a") == "y"
}

test "keeping a preference doesn't change which broker is relieved" {
  expect relief_of("v: a c\nw: a\nx: a\ny: b c\nz: b", :uniform(1), "v=a y=b") == "v"
}

test "there's no relief for a broker that's within its limit" {
  expect relief_of("x: a b\ny: a", :uniform(2), each("", "x=a")) is none
}

// The layout, if each partition that's on its preferred broker had no other copy.
fn pinned(cluster: Layout, leaders: [BrokerId], preferences: Preferences) -> Layout {
  var narrowed = copy cluster
  for id, first_leader in preferences.brokers {
    if leaders[id] != first_leader { continue }
    narrowed.partitions[id] = layout.Partition { name: "", replicas: [first_leader], first_leader }
  }

  narrowed
}

// The handovers that would meet a preference now, in the order given.
fn within_reach(
  cluster: Layout,
  leaders: [BrokerId],
  limits: Limits,
  preferences: Preferences,
) -> List<Handover> {
  preferences.brokers
    .map((partition, to) => Handover { partition, from: leaders[partition], to })
    .filter(step => {
      step.from != step.to
        and cluster.partitions[step.partition].replicas.has(step.to)
        and cluster.tally(leaders)[step.to] < limits.of(step.to)
    })
}

test "with no faults, preferences come first, and are undone only if the limits need it" (
  drawn_cluster: RunnableCluster,
  drawn_limits: SmallLimits,
  drawn: SmallPreferences,
) {
  cluster = small_layout(drawn_cluster)
  limits = small_limits(drawn_limits)
  preferences = small_preferences(cluster, drawn)
  outcome = simulation.run(cluster, Settings { limits, preferences, writes_per_second: 0 })
  least = least_excess(cluster, limits)

  var leaders = cluster.first_leaders(), has_undone = false
  for entry in outcome.log {
    :controller(:planned(chain)) = entry.event else continue
    is_undoing = has_undone and excess(cluster.tally(leaders), limits) > least
    if within_reach(cluster, leaders, limits, preferences).first() is some(first) {
      expect is_undoing or chain == [first]
    }

    if chain.any(step => preferences.brokers.get(step.partition) == step.from) {
      expect least_excess(pinned(cluster, leaders, preferences), limits) > least
      has_undone = true
    }

    for step in chain { leaders[step.partition] = step.to }
  }

  counts = cluster.tally(leaders)
  expect leaders == outcome.leaders and excess(counts, limits) == least
  expect within_reach(cluster, leaders, limits, preferences) == []
  expect is_best(pinned(cluster, leaders, preferences), counts, limits)
}

test "whatever fails, each step of a chain passes the first partition that prefers its receiver" (
  drawn_cluster: RunnableCluster,
  drawn_limits: SmallLimits,
  is_preferred: [Bool; 9],
  seed: Int,
  loss: Percent,
) {
  cluster = small_layout(drawn_cluster)
  limits = small_limits(drawn_limits)
  var preferences = Preferences {}
  for id, drawn in reverse drawn_cluster {
    if is_preferred[id] { preferences.brokers[id] = drawn.second }
  }

  network = Network { loss }
  settings = Settings { limits, preferences, seed, writes_per_second: 0, network }
  var leaders = cluster.first_leaders()
  for entry in simulation.run(cluster, settings).log {
    match entry.event {
      :controller(:planned(chain)) => for step in chain {
        first = preferences.brokers.keys().first_where(id => {
          leaders[id] == step.from and drawn_cluster[id].second == step.to
        })

        expect first is none or first == step.partition
      }
      :controller(:completed(step, _)) => leaders[step.partition] = step.to
      else => {}
    }
  }
}

// A cluster whose limits can be met, though only just, and in which most partitions prefer the
// broker that leads them.
fn tight_cluster(edit rng: random.Rng) -> (Layout, Limits, Preferences) {
  var cluster = small_layout([]), quotas = List.filled(5, Quota { limit: 0 })
  for id in 0..rng.between(3, 8) {
    replicas = rng.sample(List.filled_by(5, broker => BrokerId(broker)), rng.between(1, 3))
    first_leader = replicas.min() else panic("there's a copy")
    cluster.partitions.push(layout.Partition { name: "p{id}", replicas, first_leader })
    quotas[replicas[0]].limit += 1
  }

  quotas[rng.below(5)].limit += rng.below(2)
  for edit quota in quotas { quota.is_drained = quota.limit == 0 and rng.below(2) == 0 }

  ids = List.filled_by(cluster.partitions.size, id => PartitionId(id))
  chosen = rng.sample(ids, ids.size - rng.below(3))
  brokers = Map.of(chosen, id => (id, cluster.partitions[id].first_leader))
  (cluster, :by_broker(quotas), Preferences { brokers })
}

// A slow model, from every choice of leaders: the preferences to keep, in the order given.
fn best_to_keep(cluster: Layout, limits: Limits, preferences: Preferences) -> List<PartitionId> {
  var kept = Preferences {}
  for id, broker in preferences.brokers {
    kept.brokers[id] = broker
    if least_excess(pinned(cluster, cluster.first_leaders(), kept), limits) > 0 {
      _ = kept.brokers.swap_remove(id)
    }
  }

  kept.brokers.keys()
}

// Few clusters can go wrong, so each seed draws many.
test "a preference is kept just if the limits and the earlier ones allow it" (seed: Int) {
  var rng = random.new(seed)
  for _ in 0..20 {
    (cluster, limits, preferences) = tight_cluster(edit rng)
    outcome = simulation.run(cluster, Settings { limits, preferences, writes_per_second: 0 })
    kept =
      preferences.brokers.keys().filter(id => preferences.brokers.get(id) == outcome.leaders[id])
    expect excess(cluster.tally(outcome.leaders), limits) == 0
    expect kept == best_to_keep(cluster, limits, preferences)

    // Nor do those leave for a while.
    for entry in outcome.log {
      if entry.event is :controller(:began(step)) { expect not kept.has(step.partition) }
    }
  }
}
