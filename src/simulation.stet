// Runs the controller, the brokers and their clients in simulated time.
import random
import ./audit { Audit }
import ./broker { Timer }
import ./chains { Handover }
import ./cluster { Cluster }
import ./controller { Dispatch }
import ./failures { Failures }
import ./idle { IdleTimer, IdleTimers, Turn }
import ./layout { BrokerId, Layout, PartitionId }
import ./limits { Limits }
import ./network { Network, Percent }
import ./packets { Node, Packet }
import ./preferences { Preferences }
import ./replica { Obstacle }

// Clients write for this long before the controller starts, so that there's a log to lag behind.
const warm_up = 500ms

// After the controller is done, the writes stop. Their answers have this long to arrive, and
// crashed nodes to come back.
const cool_down = 1s

// A crash comes within this time of a handover's start, which is about as long as one takes.
const crash_window = 20ms
const min_downtime = 100ms
const max_downtime = 600ms

pub data Settings {
  limits: Limits,
  preferences: Preferences = Preferences {},
  seed: Int = 1,
  writes_per_second: u32 = 1000,
  network: Network = Network {},
  crashes: Percent = 0,  // The chance that a handover's leader, successor or controller crashes.
  down: List<BrokerId> = [],  // These never start.
}

pub type Event =
  | controller(controller.Event)
  | resumed(PartitionId, BrokerId, Duration)
  | crashed(Node)
  | restarted(Node)

pub data Entry { at: Duration, event: Event }

// What a client has heard about one write. It doesn't try again.
pub type Answer = acknowledged | refused | unanswered

pub data Outcome {
  limits: Limits,
  preferences: Preferences = Preferences {},
  leaders: List<BrokerId>,
  failures: Failures,
  still_paused: List<PartitionId>,
  answers: List<Answer>,  // For each write.
  log: List<Entry>,
}

type Task = deliver(Packet) | wake(BrokerId, Timer) | tick | write | crash(Node) | restart(Node)

data Scheduled { turn: Turn, task: Task }

fn is_earlier(a: Scheduled, b: Scheduled) -> Bool { a.turn.is_before(b.turn) }

type World {
  layout: read Layout,
  settings: Settings,
  rng: random.Rng,
  cluster: Cluster,
  audit: Audit,
  is_down: List<Bool>,         // `settings.down` by broker, which is looked up for each packet.
  crashed: Set<Node> = Set(),  // Those that aren't back yet.
  idle: IdleTimers,            // These are kept out of the agenda.
  now: Duration = 0s,
  agenda: Heap<Scheduled> = Heap(),
  scheduled: Int = 0,
  is_writing: Bool = true,
  answers: List<Answer> = [],
  log: List<Entry> = [],
}
  claim every id, is_down in @is_down { is_down == @settings.down.has(id) }

  // The network makes up no packets.
  claim every due in @agenda.items() { is_genuine(@cluster, due.task) }
  claim every method { (old @cluster.sent).is_prefix_of(@cluster.sent) }

  claim identical(@cluster.controller.layout, @layout)
    and @cluster.controller.roster.limits == @settings.limits
    and identical(@cluster.controller.preferences, @settings.preferences)
  claim every method {
    identical(@layout, old @layout)
      and identical(@settings, old @settings)
      and if (old @cluster.controller).is_settled() { @cluster.controller.is_settled() }
  }

spec fn is_genuine(cluster: Cluster, task: Task) -> Bool {
  if task is :deliver(packet) { cluster.may_arrive(packet) } else { true }
}

// Fails with an audit.Violation if the nodes break a rule.
pub fn run(layout: Layout, settings: Settings) -> Outcome {
  require layout.partitions.size > 0
  claim if succeeds { result.limits == settings.limits and result.is_final(layout) }
  claim if succeeds { identical(result.preferences, settings.preferences) }

  World(layout, settings).run()
}

pub spec fn Outcome.is_final(self, layout: Layout) -> Bool {
  @failures.blocks_all_relief(layout, @leaders, @limits)
    and @preferences.are_settled(layout, @leaders, @limits, @failures)
}

fn World.new(layout: read Layout, take settings: Settings) -> World {
  World {
    layout,
    settings,
    rng: random.stream(settings.seed, 1),
    cluster: Cluster(layout, settings.limits, settings.preferences),
    audit: Audit(layout, settings.limits),
    is_down: List.filled_by(layout.brokers.size, id => settings.down.has(id)),
    idle: IdleTimers(layout.partitions.size),
  }
}

fn World.run(take self) -> Outcome {
  claim if succeeds {
    result.limits == @settings.limits
      and identical(result.preferences, @settings.preferences)
      and result.is_final(@layout)
  }

  @schedule(warm_up, :tick)
  if @settings.writes_per_second > 0 { @schedule(0s, :write) }

  while not @cluster.controller.is_done(@now) { @advance(controller.tick_interval) }
  @is_writing = false
  @advance(cool_down)
  @audit.check_final_logs(@cluster.brokers)
  proof @cluster.controller.leaves_no_relief()

  Outcome {
    limits: @settings.limits,
    preferences: @settings.preferences,
    leaders: @cluster.controller.roster.leaders(),
    failures: @cluster.controller.failures,
    still_paused: @audit.still_paused(),
    answers: @answers,
    log: @log,
  }
}

fn World.schedule(edit self, delay: Duration, take task: Task) {
  proved require is_genuine(@cluster, task)

  @agenda.push(Scheduled { turn: @take_turn(delay), task }, is_earlier)
}

fn World.take_turn(edit self, delay: Duration) -> Turn {
  @scheduled += 1
  Turn { at: @now + delay, sequence: @scheduled - 1 }
}

fn World.advance(edit self, time: Duration) {
  end = @now + time
  loop {
    if not @idle.is_empty() { @skip_idle_timers(end) }
    if not (@agenda.peek() is some(first) and first.turn.at <= end) { break }
    next = @agenda.pop(is_earlier) else panic("it was just seen")
    @now = next.turn.at
    @perform(next.task)
  }

  @now = end
}

// As far as the next task, or `end`. One that's no longer idle goes back on the agenda.
fn World.skip_idle_timers(edit self, end: Duration) {
  var until = Turn { at: end, sequence: Int.max_value() }
  if @agenda.peek() is some(first) and first.turn.is_before(until) { until = first.turn }
  (packets, woken) = @idle.skip(until, edit @scheduled)
  @settings.network.lose(packets, edit @rng)

  if woken is some(timer) {
    task = Task.wake(timer.broker, Timer { partition: timer.partition, alarm: :repair })
    @agenda.push(Scheduled { turn: timer.turn, task }, is_earlier)
  }
}

fn World.perform(edit self, task: Task) {
  proved require is_genuine(@cluster, task)

  match task {
    :deliver(packet) => if not @crashed.has(packet.to) { @deliver(packet) }
    :wake(id, timer) => @wake(id, timer)
    :tick => {
      if not @crashed.has(:controller) { @act_for_controller(@cluster.tick_controller(@now)) }
      @schedule(controller.tick_interval, :tick)
    }
    :write => if @is_writing { @start_write() }
    :crash(node) => if not @crashed.has(node) and not @never_starts(node) { @crash(node) }
    :restart(node) => @restart(node)
  }
}

fn World.wake(edit self, id: BrokerId, timer: Timer) {
  actions = @cluster.wake_broker(id, timer)
  if @idle_packets(timer, actions) is some(packets) {
    @settings.network.lose(packets, edit @rng)
    turn = @take_turn(broker.repair_interval)
    @idle.add(IdleTimer { turn, broker: id, partition: timer.partition, packets })
  } else {
    @act_for_broker(id, actions)
    @observe(id, timer.partition)
  }
}

// How many packets a timer sent, if it's idle: it only set itself again and sent to brokers that
// never start. Then its replica is as it was, since a repair changes one only by acknowledging a
// write to a client. No answer will come either, so the timer will do just the same next time.
fn World.idle_packets(self, timer: Timer, actions: [broker.Action]) -> Size? {
  if not actions.has(:set_timer(broker.repair_interval, timer)) { return none }
  packets = actions.count(action => action is :send(packet) and @never_starts(packet.to))
  if packets + 1 == actions.size { packets } else { none }
}

fn World.never_starts(self, node: Node) -> Bool { node is :broker(id) and @is_down[id] }

fn World.deliver(edit self, packet: Packet) {
  proved require @cluster.may_arrive(packet)

  match packet.to {
    :broker(id) => {
      @act_for_broker(id, @cluster.deliver_to_broker(id, packet))
      @observe(id, packet.partition)
    }
    :controller => @act_for_controller(@cluster.deliver_to_controller(packet, @now))
    :client => match packet.message {
      :acknowledged(write) => @answers[write] = :acknowledged
      :refused(write) => @answers[write] = :refused
      else => panic("a client only gets answers")
    }
  }
}

// Clients write evenly to all partitions, and always know whom the controller has named as leader.
fn World.start_write(edit self) {
  partition = PartitionId(@rng.below(@layout.partitions.size))
  leader = @cluster.controller.roster.assignments[partition].leader
  @send(Packet { from: :client, to: :broker(leader), partition, message: :write(@answers.size) })
  @answers.push(:unanswered)

  next_at = Duration.from_seconds(@answers.size) / @settings.writes_per_second
  @schedule(next_at - @now, :write)
}

fn World.send(edit self, take packet: Packet) {
  proved require @cluster.may_arrive(packet)

  // A packet that the network doesn't lose is put on its way, unless it's for a `--down` broker.
  claim after Network.transit(_, _, _) returned some(_) {
    World.schedule called or (packet.to is :broker(id) and @settings.down.has(id))
  }

  if packet.message is :acknowledged(write) { @audit.note_acknowledged(packet.partition, write) }
  if @settings.network.transit(packet, edit @rng) is some(delay) and not @never_starts(packet.to) {
    @schedule(delay, :deliver(packet))
  }
}

fn World.act_for_broker(edit self, id: BrokerId, take actions: List<broker.Action>) {
  proved require every packet in broker.packets_in(actions) { @cluster.sent.has(packet) }

  for action in take actions {
    match take action {
      :send(packet) => @send(packet)
      :set_timer(delay, timer) => @schedule(delay, :wake(id, timer))
    }
  }
}

fn World.act_for_controller(edit self, take actions: List<controller.Action>) {
  proved require every packet in controller.packets_in(actions) { @cluster.sent.has(packet) }

  for action in take actions {
    match take action {
      :send(packet) => @send(packet)
      :repeat(orders) => @repeat(orders.value)
      :log(event) => {
        if event is :began(handover) { @maybe_plan_crash(handover) }
        @record(:controller(event))
      }
    }
  }
}

// Like `send` for each order, but those to leaders that never start are only counted.
fn World.repeat(edit self, orders: [Dispatch]) {
  proved require every order in orders { @cluster.sent.has(order.packet()) }
  claim every order in orders {
    @settings.down.has(order.leader) or World.send(_, order.packet()) called
  }

  var rest = orders
  while rest.find_where(order => not @is_down[order.leader]) is some(at) {
    @settings.network.lose(at, edit @rng)
    @send(rest[at].packet())
    rest = rest[at + 1..]
  }

  @settings.network.lose(rest.size, edit @rng)
}

// Crashes are aimed at handovers, since one at a random time and place would seldom meet one.
fn World.maybe_plan_crash(edit self, handover: Handover) {
  if @rng.below(100) >= @settings.crashes { return }
  victims: List<Node> = [:controller, :broker(handover.from), :broker(handover.to)]
  victim = victims[@rng.below(victims.size)]
  @schedule(@random_time(0s, crash_window), :crash(victim))
}

fn World.crash(edit self, node: Node) {
  @crashed.add(node)
  @agenda.retain(due => not (due.task is :wake(id, _) and node == :broker(id)), is_earlier)
  if node is :broker(id) { @idle.cancel(id) }
  @record(:crashed(node))
  @schedule(@random_time(min_downtime, max_downtime), :restart(node))
}

fn World.restart(edit self, node: Node) {
  _ = @crashed.swap_remove(node)
  @record(:restarted(node))
  match node {
    :controller => @cluster.restart_controller(@now)
    :broker(id) => {
      @act_for_broker(id, @cluster.restart_broker(id))
      for partition in @cluster.brokers[id].replicas.keys() { @observe(id, partition) }
    }
    :client => panic("clients don't crash")
  }
}

fn World.random_time(edit self, low: Duration, high: Duration) -> Duration {
  @rng.between(low.micros(), high.micros()) * 1us
}

// Follows each step of a replica.
fn World.observe(edit self, id: BrokerId, partition: PartitionId) {
  @idle.note_step(partition)
  if @audit.observe(@cluster.brokers, id, partition, @now) is some(pause) {
    @record(:resumed(partition, id, pause))
  }
}

fn World.record(edit self, take event: Event) { @log.push(Entry { at: @now, event }) }

pub fn Outcome.pauses(self) -> List<Duration> {
  @log.filter_map(entry => if entry.event is :resumed(_, _, pause) { some(pause) } else { none })
}

pub fn Outcome.obstacles(self) -> List<Obstacle> {
  @log.filter_map(entry => {
    if entry.event is :controller(:failed(_, obstacle)) { some(obstacle) } else { none }
  })
}
