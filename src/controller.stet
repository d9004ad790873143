// The controller: it finds a chain, and runs its handovers one at a time from the receiving end.
// If one fails, it drops the rest of that chain and searches again from where things stand.
// A partition goes to its preferred broker by a chain of one handover.
import ./chains { Graph, Handover, fits, helps, helps_relieve, relieves }
import ./failures { Failures }
import ./keeping
import ./layout { BrokerId, Layout, PartitionId }
import ./limits { Limits }
import ./packets { Packet }
import ./preferences { Preferences }
import ./protocol { Record, controller_may_send, heard_about, is_record_step }
import ./replica { Obstacle, Order, Status, Term }
import ./roster { Roster }

// How often `tick` is called, which repeats the orders that haven't been answered.
pub const tick_interval = 10ms

// How long a leader has to say how a handover ended. It's well over the leader's own deadline.
const answer_time = 200ms

// How long it waits for a leader to accept a new term, once there's nothing else to do.
const patience = 10s

pub type Event =
  | planned(List<Handover>)
  | began(Handover)
  | completed(Handover, Term)
  | failed(Handover, Obstacle)

// An order, and where it goes.
pub data Dispatch { partition: PartitionId, leader: BrokerId, order: Order }

pub fn Dispatch.packet(self) -> Packet {
  Packet { from: :controller, to: :broker(@leader), partition: @partition, message: :order(@order) }
}

pub type Action =
  | send(Packet)
  | repeat(Frozen<List<Dispatch>>)  // Send each of these orders again.
  | log(Event)

spec fn Action.packets(self) -> [Packet] {
  match self {
    :send(packet) => [packet]
    :repeat(orders) => orders.value.map(order => order.packet())
    :log(_) => []
  }
}

pub spec fn packets_in(actions: [Action]) -> [Packet] {
  claim every packet in result {
    any action in actions { action.packets().has(packet) }
  }

  claim every action in actions {
    every packet in action.packets() { result.has(packet) }
  }

  actions.flat_map(action => action.packets())
}

// Once it has begun to undo preferences to relieve brokers, it does nothing else until no more can
// be relieved. Otherwise it would pass those partitions back whenever a chain was interrupted, and
// a long one would never finish.
type Phase =
  | usual
  | undoing(Set<PartitionId>)  // The preferences that it chose to keep.

// A crash loses `chain` and the two times. The rest is on disk.
pub type Controller {
  pub readonly layout: read Layout,
  pub readonly roster: Roster,
  pub readonly preferences: Preferences,
  pub readonly failures: Failures = Failures(),
  unanswered: Map<PartitionId, Duration> = Map(),  // New terms, and when each one began.
  chain: Deque<Handover> = Deque(),                // The handovers that haven't begun.
  deadline: Duration = 0s,                         // For the handover that has.
  search_at: Duration? = 0s,                       // None once there's nothing left to try.
  phase: Phase = :usual,
  actions: List<Action> = [],
  graph: Graph? = none,  // The last search's, until a leader changes. Failures change none.

  // The orders for `unanswered`, until one changes. There can be thousands, and writing them out
  // in every tick would make a run three times as slow.
  repeats: Frozen<List<Dispatch>>? = none,
}
  claim @may_take(@actions)
  claim every partition, assignment in @roster.assignments {
    @layout.partitions.get(partition)?.first_leader == assignment.history[0]
  }

  claim if @graph is some(graph) { @is_current(graph) }
  claim if @repeats is some(orders) { @are_unanswered(orders.value) }

  // Each handover of a chain fits when its turn comes, so the roster never refuses one.
  claim fits(@layout, @roster.expected(), @roster.limits, @chain.items())
  claim every method {
    identical(@layout, old @layout)
      and @roster.limits == old @roster.limits
      and identical(@preferences, old @preferences)
  }
  claim every method { Roster.begin never returned false }

  // It only stops searching once it's settled, and even a restart doesn't unsettle it.
  claim if @search_at is none { @is_settled() }
  claim every method {
    if (old self).is_settled() { @is_settled() }
  }

spec fn Controller.is_current(self, graph: Graph) -> Bool {
  identical(graph.layout, @layout)
    and graph.leaders == @roster.named_leaders()
    and graph.limits == @roster.limits
}

// These are just the current orders of the partitions whose terms are unanswered.
spec fn Controller.are_unanswered(self, orders: [Dispatch]) -> Bool {
  orders.map(dispatch => dispatch.partition) == @unanswered.keys() and every dispatch in orders {
    @roster.assignments.get(dispatch.partition) is some(assignment)
      and dispatch.leader == assignment.leader
      and dispatch.order.term == assignment.term
      and dispatch.order.successor
        == if @record(dispatch.partition).is_handing_over { @roster.handover?.to } else { none }
  }
}

pub spec fn Controller.record(self, partition: PartitionId) -> Record {
  Record {
    assignment: @roster.assignments.get(partition) else roster.Assignment(0),
    is_handing_over: @roster.handover?.partition == partition,
    is_unanswered: @unanswered.has(partition),
  }
}

pub spec fn Controller.is_waiting_on(self, partition: PartitionId) -> Bool {
  @record(partition).is_unanswered or @record(partition).is_handing_over
}

// One of the actions tells the partition's leader about the current term.
pub spec fn Controller.has_order_for(self, partition: PartitionId, actions: [Action]) -> Bool {
  assignment = @record(partition).assignment
  any action in actions {
    any packet in action.packets() {
      packet.partition == partition
        and packet.to == :broker(assignment.leader)
        and packet.message is :order(order)
        and order.term == assignment.term
    }
  }
}

// Each packet that it sends is an order that its records allow.
pub spec fn Controller.may_take(self, actions: [Action]) -> Bool {
  every action in actions {
    every packet in action.packets() {
      packet.partition < @roster.assignments.size
        and controller_may_send(@record(packet.partition), packet)
    }
  }
}

// Each partition's record has taken a step that the protocol allows.
pub spec fn Controller.follows(self, before: Controller, heard: Packet?) -> Bool {
  @roster.assignments.size == before.roster.assignments.size
    and every partition in 0..@roster.assignments.size {
      is_record_step(before.record(partition), @record(partition), heard_about(partition, heard))
    }
}

// No handover is under way or planned, and no more preferences can be met. Each chain that would
// help has a link that's given up, unless it would undo a preference just to even out the spread.
pub spec fn Controller.is_settled(self) -> Bool {
  @roster.handover is none and @chain.size == 0 and @has_no_usual_chain() and @has_no_relief()
}

spec fn Controller.has_no_usual_chain(self) -> Bool {
  @preferences.are_settled(@layout, @roster.named_leaders(), @roster.limits, @failures)
    and every chain: List<Handover> {
      if helps(@layout, @roster.named_leaders(), @roster.limits, chain)
          and @preferences.are_all_kept_by(chain) {
        @failures.blocks(chain)
      }
    }
}

spec fn Controller.has_no_relief(self) -> Bool {
  every chain: List<Handover> {
    if helps_relieve(@layout, @roster.named_leaders(), @roster.limits, chain) {
      @failures.blocks(chain)
    }
  }
}

// That goes for chains through brokers that are over the limit too, though it never tries those.
pub proof fn Controller.leaves_no_relief(self) {
  require @is_settled()
  claim every chain: List<Handover> {
    if relieves(@layout, @roster.named_leaders(), @roster.limits, chain) { @failures.blocks(chain) }
  } by {
    chains.start_of_relief_helps(@layout, @roster.named_leaders(), @roster.limits, chain)
  }
}

pub spec fn Controller.is_new(self) -> Bool {
  @roster.handover is none
    and @unanswered.size == 0
    and @roster.assignments.size == @layout.partitions.size
    and every partition, assignment in @roster.assignments {
      leader = @layout.partitions[partition].first_leader
      assignment.history == [leader, leader]
    }
}

pub fn Controller.new(
  layout: read Layout,
  take limits: Limits,
  take preferences: Preferences = Preferences {},
) -> Controller {
  claim identical(result.layout, layout) and result.roster.limits == limits and result.is_new()
  claim identical(result.preferences, preferences)

  Controller { layout, roster: Roster(layout, limits), preferences }
}

pub fn Controller.is_done(self, now: Duration) -> Bool {
  claim if result { @is_settled() }

  @search_at is none and @unanswered.all((_, since) => now - since >= patience)
}

pub fn Controller.tick(edit self, now: Duration) -> List<Action> {
  claim @follows(old self, none) and @may_take(result)

  // It repeats each order that's unanswered or has a handover, and ends a handover that's overdue.
  claim every partition in 0..@roster.assignments.size {
    if @is_waiting_on(partition) { @has_order_for(partition, result) }
  }

  claim if old @roster.handover is some(handover) and now >= old @deadline {
    @roster.assignments[handover.partition].term
      > (old @roster.assignments)[handover.partition].term
  }

  @repeat_unanswered()
  if @roster.handover is some(handover) {
    if now >= @deadline {
      @call_off(handover, :silent_leader, now)
    } else if not @unanswered.has(handover.partition) {
      @send_order(handover.partition)
    }
  }

  prove every partition in 0..@roster.assignments.size {
    if @is_waiting_on(partition) { @has_order_for(partition, @actions) }
  }

  @proceed(now)
  replace(edit @actions, [])
}

fn Controller.repeat_unanswered(edit self) {
  claim identical(self, Controller { ..old self, repeats: @repeats, actions: @actions })
  claim every partition, _ in @unanswered { @has_order_for(partition, @actions) }

  if @unanswered.is_empty() { return }
  orders = @repeats else Frozen.of(@unanswered.keys().map(partition => @dispatch(partition)))
  @repeats = orders
  @actions.push(:repeat(orders))
}

pub fn Controller.receive(edit self, packet: Packet, now: Duration) -> List<Action> {
  claim @follows(old self, packet) and @may_take(result)

  :status(status) = packet.message else panic("only a status is sent to the controller")
  if status.term != @roster.assignments[packet.partition].term { return [] }
  if @unanswered.swap_remove(packet.partition) is not none { @repeats = none }

  if @roster.handover is some(handover) and handover.partition == packet.partition {
    @hear_about(handover, status, now)
  }

  replace(edit @actions, [])
}

// A handover that had begun carries on, since its leader may have released the partition already.
pub fn Controller.restart(edit self, now: Duration) {
  claim @follows(old self, none)

  @chain.clear()
  @deadline = now + answer_time
  @search_at = now
}

fn Controller.hear_about(edit self, handover: Handover, status: Status, now: Duration) {
  proved require @roster.handover == handover
  claim @follows(old self, Packet {
    from: :broker(handover.from),
    to: :controller,
    partition: handover.partition,
    message: :status(status),
  })

  // A handover that works starts its link's count of failures again.
  claim if @record(handover.partition).assignment.leader
      != (old self).record(handover.partition).assignment.leader {
    @failures.in_a_row(failures.link_of(handover)) == 0
  }

  if status.role is :declined(obstacle) {
    @call_off(handover, obstacle, now)
  } else if @roster.complete(handover.partition, status) {
    @graph = none
    @repeats = none
    @failures.note_success(handover)
    @actions.push(:log(:completed(handover, @roster.assignments[handover.partition].term)))
    @announce_term(handover.partition, now)
  }

  @proceed(now)
}

fn Controller.call_off(edit self, handover: Handover, obstacle: Obstacle, now: Duration) {
  @roster.call_off()
  @repeats = none
  @chain.clear()
  @failures.add(handover, obstacle, now)
  @actions.push(:log(:failed(handover, obstacle)))
  @announce_term(handover.partition, now)
}

// Begins the next handover, unless one is under way.
fn Controller.proceed(edit self, now: Duration) {
  if @roster.handover is not none { return }
  if @chain.is_empty() and @search_at is some(due) and now >= due { @search(now) }
  handover = @chain.pop_front() else return
  if not @roster.begin(@layout, handover) { panic("the search only finds handovers that fit") }
  @repeats = none
  @deadline = now + answer_time
  @actions.push(:log(:began(handover)))
  @send_order(handover.partition)
}

fn Controller.search(edit self, now: Duration) {
  proved require @roster.handover is none and @chain.size == 0

  graph = @graph.take() else Graph(@layout, @roster.leaders(), @roster.limits)
  if @next_chain(graph, now) is some(chain) {
    @actions.push(:log(:planned(chain)))
    @chain = Deque.of(chain)
  } else {
    @search_at = @failures.next_retry(now)
  }

  @graph = graph
}

fn Controller.next_chain(edit self, graph: Graph, now: Duration) -> List<Handover>? {
  proved require @is_current(graph)
  claim identical(self, Controller { ..old self, phase: @phase })
  claim if result is some(chain) {
    fits(@layout, @roster.named_leaders(), @roster.limits, chain)
  }

  claim if result is some(chain) {
    @preferences.are_favored_by(@layout, @roster.named_leaders(), chain)
  }

  claim if @has_no_usual_chain() and @has_no_relief() { result is none }
  claim if result is none and @failures.next_retry(now) is none {
    @has_no_usual_chain() and @has_no_relief()
  }

  // A partition only leaves its preferred broker to relieve one that's over its limit, and only if
  // each such chain that keeps every preference has a link that's given up.
  claim if result is some(chain) and not @preferences.are_all_kept_by(chain) {
    relieves(@layout, @roster.named_leaders(), @roster.limits, chain)
      and every other: List<Handover> {
        if helps_relieve(@layout, @roster.named_leaders(), @roster.limits, other)
            and @preferences.are_all_kept_by(other) {
          @failures.blocks(other)
        }
      }
  }

  if @phase is :undoing(kept) {
    if @may_yet_keep_all(now) { return none }
    if @relief(kept, graph, now) is some(chain) { return chain }
    @phase = :usual
    return @usual_chain(graph, now)
  }

  if @usual_chain(graph, now) is some(chain) { return chain }
  if @may_yet_keep_all(now) { return none }
  kept = keeping.choose(
    @preferences,
    @layout,
    @roster.leaders(),
    @roster.limits,
    handover => @failures.cost(handover, now),
  )

  chain = try @relief(kept, graph, now)
  @phase = :undoing(kept)
  chain
}

// A limit outranks a preference, but a link that's resting may yet open a way that undoes none.
fn Controller.may_yet_keep_all(self, now: Duration) -> Bool {
  @failures.next_retry(now) is not none
}

fn Controller.relief(self, kept: Set<PartitionId>, graph: Graph, now: Duration) -> List<Handover>? {
  chain = try @preferences.relief(kept, graph, handover => @failures.cost(handover, now))
  @preferences.favor(graph, chain)
}

// A preference comes first. While its link rests there's no chain, since one could take its room.
fn Controller.usual_chain(self, graph: Graph, now: Duration) -> List<Handover>? {
  proved require @is_current(graph)
  claim if result is some(chain) {
    fits(@layout, @roster.named_leaders(), @roster.limits, chain)
      and @preferences.are_all_kept_by(chain)
      and @preferences.are_favored_by(@layout, @roster.named_leaders(), chain)
      and not @has_no_usual_chain()
  } else {
    @failures.next_retry(now) is not none or @has_no_usual_chain()
  }

  if @preferences.next_handover(graph, @roster.leaders(), @failures) is some(handover) {
    if @failures.cost(handover, now) is none { return none }
    return [handover]
  }

  chain = try @preferences.chain_keeping_all(graph, handover => @failures.cost(handover, now))
  @preferences.favor(graph, chain)
}

fn Controller.announce_term(edit self, partition: PartitionId, now: Duration) {
  proved require @repeats is none

  @unanswered[partition] = now
  @send_order(partition)
}

fn Controller.send_order(edit self, partition: PartitionId) {
  @actions.push(:send(@dispatch(partition).packet()))
}

fn Controller.dispatch(self, partition: PartitionId) -> Dispatch {
  leader = @roster.assignments[partition].leader
  Dispatch { partition, leader, order: @roster.order(partition) }
}
