// A shortcut for the simulation. A leader whose follower never starts keeps sending to it, each
// time that its repair timer goes off. Until that replica takes another step, each time is just
// like the last, so it's enough to count the packets.
import ./broker { repair_interval }
import ./layout { BrokerId, PartitionId }

// When a task is due. The sequence number keeps those that are due together in the order that they
// were scheduled.
pub data Turn { at: Duration, sequence: Int }

pub inline fn Turn.is_before(self, other: Turn) -> Bool {
  @at < other.at or (@at == other.at and @sequence < other.sequence)
}

pub data IdleTimer {
  turn: Turn,
  broker: BrokerId,
  partition: PartitionId,
  packets: Size,  // How many it sends each time.
}

pub type IdleTimers {
  // Each has its partition's steps when it was added. All wait equally long, so they stay in order.
  queue: Deque<(IdleTimer, Int)> = Deque(),
  steps: List<Int>,  // How many each partition's replicas have taken.
}

pub fn IdleTimers.new(partitions: Size) -> IdleTimers {
  IdleTimers { steps: List.filled(partitions, 0) }
}

pub fn IdleTimers.is_empty(self) -> Bool { @queue.is_empty() }

pub fn IdleTimers.note_step(edit self, partition: PartitionId) { @steps[partition] += 1 }

pub fn IdleTimers.add(edit self, timer: IdleTimer) {
  @queue.push_back((timer, @steps[timer.partition]))
}

pub fn IdleTimers.cancel(edit self, broker: BrokerId) {
  @queue.retain(((timer, _)) => timer.broker != broker)
}

// Sets again each timer that's due before `end`, and returns how many packets they would have sent.
// It stops early at one whose partition has taken a step, and returns that to be run in full.
pub fn IdleTimers.skip(edit self, end: Turn, edit sequence: Int) -> (Int, IdleTimer?) {
  var packets = 0
  while @queue.first() is some((first, _)) and first.turn.is_before(end) {
    (timer, steps) = @queue.pop_front() else panic("it was just seen")
    if steps != @steps[timer.partition] { return (packets, timer) }

    turn = Turn { at: timer.turn.at + repair_interval, sequence }
    @queue.push_back((IdleTimer { ..timer, turn }, steps))
    sequence += 1
    packets += timer.packets
  }

  (packets, none)
}
