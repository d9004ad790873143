// The audit watches every run here, so each test also checks all of its rules.
import ./failures { Link, link_of }
import ./replica { Order }
import ./helpers {
  RunnableCluster, SmallBroker, SmallCluster, SmallLimits, is_best, listed, preferring, show,
  small_layout, small_limits,
}

test "with no faults, a run reaches the best spread, briefly pauses, and answers every write" (
  cluster: RunnableCluster,
  drawn: SmallLimits,
  seed: Int,
) {
  limits = small_limits(drawn)
  layout = small_layout(cluster)
  outcome = run(layout, Settings { limits, seed, writes_per_second: 300 })
  expect is_best(layout, layout.tally(outcome.leaders), limits)
  expect outcome.failures.streaks.is_empty() and outcome.still_paused == []
  expect not outcome.answers.has(:unanswered)

  // A pause is at most four packets long: the last writes, their answer, the release and the order.
  expect outcome.pauses().all(pause => pause <= 4 * 5ms)
}

test "a fifth of the packets can be lost, and the leaders still end up even" {
  cluster = layout.after_restarts(8, 48, 3, 1)
  outcome =
    run(cluster, Settings { limits: :uniform(6), seed: each(0..10), network: Network { loss: 20 } })
  expect cluster.tally(outcome.leaders) == List.filled(8, 6)
  expect outcome.still_paused == [] and outcome.answers.has(:acknowledged)
}

test "no rule breaks, whatever fails" (
  cluster: RunnableCluster,
  drawn: SmallLimits,
  seed: Int,
  loss: Percent,
  delay_ms: u8,
  crashes: Percent,
  slow: SmallBroker?,
  down: SmallBroker?,
) {
  limits = small_limits(drawn)
  network = Network { loss, max_delay: 1ms + Int(delay_ms) * 1ms, slow: listed(slow) }
  settings = Settings { limits, seed, writes_per_second: 100, network, crashes, down: listed(down) }
  _ = run(small_layout(cluster), settings)
}

test "through crashes, lag and loss, every pause ends, and only failed links hold the spread back" (
  cluster: RunnableCluster,
  drawn: SmallLimits,
  seed: Int,
  slow: SmallBroker?,
) {
  limits = small_limits(drawn)
  layout = small_layout(cluster)
  network = Network { loss: 30, slow: listed(slow) }
  outcome = run(layout, Settings { limits, seed, writes_per_second: 100, network, crashes: 100 })
  expect outcome.still_paused == []
  expect outcome.failures.streaks.any((_, streak) => streak.is_final())
    or is_best(layout, layout.tally(outcome.leaders), limits)
}

test "the outcome's leaders and failures are what the timeline adds up to" (
  cluster: RunnableCluster,
  drawn: SmallLimits,
  seed: Int,
  down: SmallBroker?,
) {
  limits = small_limits(drawn)
  layout = small_layout(cluster)
  network = Network { loss: 60 }
  settings = Settings {
    limits,
    seed,
    writes_per_second: 10,
    network,
    crashes: 100,
    down: listed(down),
  }

  outcome = run(layout, settings)

  var leaders = layout.first_leaders(), in_a_row = Map<Link, Int>()
  for entry in outcome.log {
    match entry.event {
      :controller(:completed(handover, _)) => {
        leaders[handover.partition] = handover.to
        expect layout.tally(leaders)[handover.to] <= limits.of(handover.to)
        expect not limits.quota(handover.to).is_drained
        _ = in_a_row.swap_remove(link_of(handover))
      }
      :controller(:failed(handover, _)) => in_a_row.increment(link_of(handover))
      else => {}
    }
  }

  expect outcome.leaders == leaders
  expect outcome.failures.streaks.size == in_a_row.size
  expect in_a_row.all((link, count) => outcome.failures.streaks.get(link)?.attempts == count)
}

// A run lasts longer with each link that has to be given up. So its time would grow with the links
// times the partitions, if each partition that waits for a broker kept the agenda busy.
test "waiting for brokers that are down takes no tasks" (
  cluster: SmallCluster,
  drawn: SmallLimits,
  down: List<SmallBroker>,
) {
  layout = small_layout(cluster)
  var world = World(layout, Settings { limits: small_limits(drawn), down: down.map(id => id) })
  for partition, leader in layout.first_leaders() {
    world.answers.push(:unanswered)
    world.send(Packet { from: :client, to: :broker(leader), partition, message: :write(partition) })
  }

  world.schedule(0s, :tick)
  while not world.cluster.controller.is_done(world.now) { world.advance(1s) }
  world.advance(1s)
  expect world.agenda.unordered().all(due => due.task is :tick)
}

// A broker that has crashed for good gets no shortcuts, so it serves as a slow model.
test "a broker that's down gives the same run as one that crashed at the start" (
  cluster: RunnableCluster,
  drawn: SmallLimits,
  down: List<SmallBroker>,
  seed: Int,
  faults: (Percent, Percent, SmallBroker?)?,
  is_instant: Bool,
) {
  layout = small_layout(cluster)
  (loss, crashes, slow) = faults else (0, 0, none)

  // With the shortest delay, many tasks are due together.
  network = Network { loss, max_delay: if is_instant { 1us } else { 5ms }, slow: listed(slow) }
  settings = Settings { limits: small_limits(drawn), seed, writes_per_second: 10, network, crashes }
  var model = World(layout, settings)
  for id in down { model.crashed.add(:broker(id)) }
  expect run(layout, Settings { ..settings, down: down.map(id => id) }) == model.run()
}

test "a client is only told that a write is acknowledged if it's kept, or refused if it isn't" {
  cluster = layout.after_restarts(3, 6, 3, 1)
  settings = Settings {
    limits: :uniform(2),
    seed: each(0..10),
    network: Network { loss: 30 },
    crashes: 50,
  }

  var world = World(cluster, settings)
  world.schedule(0s, :write)
  world.schedule(0s, :tick)
  world.advance(1s)

  leaders = world.cluster.controller.roster.leaders()
  var kept = Set<replica.WriteId>()
  for partition, id in leaders {
    kept.extend(world.cluster.brokers[id].replica(partition).log)
  }

  expect world.answers.has(:acknowledged) and world.answers.has(:refused)
  for write, answer in world.answers {
    if answer is not :unanswered { expect kept.has(write) == (answer is :acknowledged) }
  }
}

test "crashes hit leaders, successors and the controller, which begins nothing while it's down" {
  cluster = layout.parse("w: a b\nx: a c\ny: a")  // Only a ever passes a partition on.
  var victims = Set<Node>()
  for seed in 0..30 {
    var is_down = false
    for entry in run(cluster, Settings { limits: :uniform(1), seed, crashes: 100, down: [2] }).log {
      match entry.event {
        :crashed(node) => {
          victims.add(node)
          if node is :controller { is_down = true }
        }
        :restarted(:controller) => is_down = false
        :controller(_) => expect not is_down
        else => {}
      }
    }
  }

  // c never starts, so it can't crash and come back either.
  expect victims == Set.of([Node.controller, :broker(0), :broker(1)])
}

test "a long chain gets through in the end, though it's interrupted in every way" {
  cluster = layout.parse("s: a\nt: a b\nu: b c\nv: c d\nw: d e\nx: e f")
  var seen = Set<Obstacle>()
  for seed in 0..60 {
    outcome = run(cluster, Settings {
      limits: :uniform(1),
      seed,
      network: Network { loss: 25 },
      crashes: 30,
    })

    expect outcome.leaders == [0, 1, 2, 3, 4, 5] and outcome.still_paused == []
    seen.extend(outcome.obstacles())
  }

  expect seen == Set.of(Obstacle.all)
}

test "a chain goes around a broker that lags or is down, without pausing for it" {
  cluster = layout.parse("x: a b\ny: a c\nz: c d")
  (settings, obstacle) = each(
    (Settings { limits: :uniform(1), network: Network { slow: [1] } }, Obstacle.lag),
    (Settings { limits: :uniform(1), down: [1] }, Obstacle.silent_successor),
  )

  outcome = run(cluster, settings)
  expect outcome.obstacles() == [obstacle]
  expect outcome.leaders == [0, 2, 3] and outcome.pauses().size == 2
}

test "healthy followers of a busy partition aren't taken to lag" {
  cluster = layout.parse("x: a b c\ny: a b c")
  outcome =
    run(cluster, Settings { limits: :uniform(1), seed: each(0..5), writes_per_second: 5000 })
  expect outcome.obstacles() == [] and outcome.leaders == [1, 0]
}

test "a pause for a slow successor ends at the leader's deadline" {
  network = Network { slow: [1] }
  outcome = run(layout.parse("x: a b c\ny: a"), Settings {
    limits: :uniform(1),
    writes_per_second: 100,
    network,
  })

  expect outcome.obstacles().has(:lag) and outcome.leaders == [2, 0]
  expect outcome.pauses().size == 2 and outcome.pauses().all(pause => pause <= 60ms)
}

test "a run ends even if no packet arrives" {
  outcome = run(layout.parse("x: a b\ny: a b"), Settings {
    limits: :uniform(1),
    network: Network { loss: 100 },
  })

  expect outcome.obstacles() == List.filled(6, Obstacle.silent_leader)
  expect outcome.leaders == [0, 0] and outcome.pauses() == []
}

test "the same seed gives the same run" {
  cluster = layout.after_restarts(5, 20, 3, 1)
  settings = Settings { limits: :uniform(4), network: Network { loss: 20 }, crashes: 20 }
  expect run(cluster, settings).log == run(cluster, settings).log
  expect run(cluster, settings).log != run(cluster, Settings { ..settings, seed: 2 }).log
}

test "tasks that are due together run in the order that they were scheduled" {
  row = layout.after_restarts(8, 0, 1, 1)
  var world = World(row, Settings { limits: :uniform(1) })
  nodes = List.filled_by(8, id => Node.broker(id))
  for node in nodes { world.schedule(1ms, :crash(node)) }
  world.advance(1ms)
  expect world.log == nodes.map(node => Entry { at: 1ms, event: :crashed(node) })
}

// The handovers that end in a run with preferences, as in "x a>c", or "x a>c fails".
fn handovers_of(text: Str, preferred: Str, settings: Settings) -> List<Text> {
  cluster = layout.parse(text)
  outcome = run(cluster, Settings { ..settings, preferences: preferring(cluster, preferred) })
  outcome.log.filter_map(entry => match entry.event {
    :controller(:completed(handover, _)) => some(show(cluster, handover))
    :controller(:failed(handover, _)) => some("{show(cluster, handover)} fails")
    else => none
  })
}

test "a partition leaves its preferred broker if nothing else can relieve that" {
  expect handovers_of("x: a b\ny: a", "x=a", Settings { limits: :uniform(1) }) == ["x a>b"]
}

test "it only leaves once the chain that keeps it has been given up" {
  expect handovers_of("x: a b\ny: a c", "x=a", Settings { limits: :uniform(1), down: [2] })
    == List<Text>.filled(6, "y a>c fails") + ["x a>b"]
}

test "a preference that was chosen to stay leaves, if the one that was to go can't" {
  expect handovers_of("x: a b\ny: a c", "x=a y=a", Settings { limits: :uniform(1), down: [2] })
    == List<Text>.filled(6, "y a>c fails") + ["x a>b"]
}

test "preferences come first, in the order given, and the first takes the last room" {
  text = "x: a b c\ny: a b c\nz: a b c"
  expect handovers_of(text, "z=c y=b", Settings { limits: :uniform(1) }) == ["z a>c", "y a>b"]
  expect handovers_of(text, "z=c y=c", Settings { limits: :uniform(1) }) == ["z a>c", "x a>b"]
}

test "a preference is passed over if its broker has no copy or no room" {
  expect handovers_of("x: a b\ny: b a\nz: c", "x=b y=c", Settings { limits: :uniform(1) }) == []
  expect handovers_of("x: a\ny: b", "x=b", Settings { limits: :uniform(2) }) == []
}

test "it's met as soon as its broker has room" {
  expect handovers_of("x: a b\ny: b c", "x=b y=c", Settings { limits: :uniform(1) })
    == ["y b>c", "x a>b"]
  expect handovers_of("x: a b\ny: b c\nz: b", "x=b", Settings { limits: :uniform(2) })
    == ["y b>c", "x a>b"]
}

test "nothing else is tried while a preference's link rests" {
  settings = Settings { limits: :uniform(2), down: [1] }
  expect handovers_of("x: a c\ny: a b\nz: a d", "x=c z=d", settings)
    == List<Text>.filled(6, "x a>c fails") + ["z a>d", "y a>b"]
}

test "a preference that was given up is tried again from a new leader" {
  settings = Settings { limits: :uniform(1), down: [2] }
  expect handovers_of("x: a b c\ny: a", "x=c", settings)
    == List<Text>.filled(6, "x a>c fails") + ["x a>b"] + List<Text>.filled(6, "x b>c fails")
}

test "a partition that left for a chain goes back once that's given up, and not before" {
  settings = Settings { limits: :uniform(1), down: [0] }
  expect handovers_of("w: a\nx: a b\ny: b c", "y=b", settings)
    == ["y b>c"] + List<Text>.filled(6, "x a>b fails") + ["y c>b"]
}

test "interruptions don't undo a long chain of partitions that leave their preferred brokers" {
  text = "extra: b0" + List.filled_by(20, i => "\np{i}: b{i} b{i + 1}").join("")
  preferred = List.filled_by(20, i => "p{i}=b{i}").join(" ")
  settings = Settings { limits: :uniform(1), seed: each(0..5), writes_per_second: 0, crashes: 50 }
  expect handovers_of(text, preferred, settings).count(step => not step.ends_with("fails")) == 20
}

// The tests from here on forge a packet that no real node would send, to see that the audit is
// watching the run. Broker 0 leads both partitions, and with a limit of 1 it passes on the first.
const pair = layout.parse("x: a b\ny: a b")

fn quiet_world() -> World {
  World(pair, Settings { limits: :uniform(1), writes_per_second: 0 })
}

// Has broker 0 acknowledge a write that nobody holds.
fn World.acknowledge_falsely(edit self, partition: PartitionId) {
  @answers.push(:unanswered)
  @send(Packet { from: :broker(0), to: :client, partition, message: :acknowledged(0) })
}

test "the audit stops a run as soon as a new leader lacks an acknowledged write" {
  var world = quiet_world()
  world.acknowledge_falsely(0)
  world.schedule(0s, :tick)
  expect world.advance(1s) fails audit.Violation { rule: :write_lost, partition: 0 }
}

test "the audit ends a run by checking the logs of leaders that never changed" {
  var world = quiet_world()
  world.acknowledge_falsely(1)
  expect world.run() fails audit.Violation { rule: :write_lost, partition: 1 }
}

test "the audit stops a run that has a second leader" {
  var world = quiet_world()
  message = packets.Message.order(Order { term: 2 })
  world.send(Packet { from: :controller, to: :broker(1), partition: 1, message })
  expect world.run() fails audit.Violation { rule: :two_leaders, partition: 1 }
}

// Broker 0 has just paused partition 0, for a write that broker 1 won't get in time.
fn paused_world() -> World {
  var world = quiet_world()
  world.crashed.add_all(Set.of([Node.broker(1), :controller]))
  order = packets.Message.order(Order { term: 1, successor: 1 })
  world.deliver(Packet { from: :client, to: :broker(0), partition: 0, message: :write(0) })
  world.deliver(Packet { from: :controller, to: :broker(0), partition: 0, message: order })
  world.deliver(Packet { from: :broker(1), to: :broker(0), partition: 0, message: :holds(0) })
  world
}

test "the audit sees a pause end at the leader's deadline, with no word from the controller" {
  var world = paused_world()
  world.advance(1s)
  expect world.log == [Entry { at: 60ms, event: :resumed(0, 0, 60ms) }]
}

test "a crash cancels that deadline, and the audit sees the pause end when the leader is back" {
  var world = paused_world()
  world.crash(:broker(0))
  world.advance(1s)
  back_at = world.log[1].at
  expect world.log == [
    Entry { at: 0s, event: :crashed(:broker(0)) },
    Entry { at: back_at, event: :restarted(:broker(0)) },
    Entry { at: back_at, event: :resumed(0, 0, back_at) },
  ]
}

test "a pause that never ends is in the outcome" {
  var world = paused_world()
  world.agenda.clear()
  world.crashed = Set.of([Node.broker(0)])
  expect world.run().still_paused == [0]
}
