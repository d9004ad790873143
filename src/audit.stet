// Watches a run from outside, and fails as soon as a rule is broken. It looks at the brokers
// themselves, and takes nothing from the controller's records. It also times the pauses.
import ./broker { Broker }
import ./layout { BrokerId, Layout, PartitionId }
import ./limits { Limits }
import ./replica { Replica, Term, WriteId, max_tail }

pub table Rule | message: Str {
  write_lost   | "its leader lacks an acknowledged write"
  term_shared  | "two brokers led it in one term"
  two_leaders  | "two brokers led it at once"
  over_limit   | "it pushed a broker over the limit"
  bulk_copy    | "it was paused for a successor that was far behind"
}

pub data Violation { rule: Rule, partition: PartitionId }

// What has been seen of one partition.
type History {
  leader: BrokerId,  // The last broker to lead it.
  is_led: Bool = true,
  terms: Map<Term, BrokerId>,
  acknowledged: List<WriteId> = [],
  paused_at: Duration? = none,
}

pub type Audit {
  limits: Limits,
  first_counts: List<Int>,
  counts: List<Int>,  // How many partitions each broker leads now.
  histories: List<History>,
}

pub fn Audit.new(layout: Layout, limits: Limits) -> Audit {
  leaders = layout.first_leaders()
  counts = layout.tally(leaders)
  histories = leaders.map(leader => History { leader, terms: Map.of_pairs([(1, leader)]) })
  Audit { limits, first_counts: counts, counts, histories }
}

// A write counts as acknowledged once a broker says so, even if the client never hears.
pub fn Audit.note_acknowledged(edit self, partition: PartitionId, write: WriteId) {
  @histories[partition].acknowledged.push(write)
}

// Call this after each step of a replica. If the step ended a pause, it returns how long that was.
pub fn Audit.observe(
  edit self,
  brokers: [Broker],
  id: BrokerId,
  partition: PartitionId,
  now: Duration,
) -> Duration? {
  replica = brokers[id].replica(partition)
  if replica.role.leads() { @see_leading(id, partition, replica) }

  edit history = @histories[partition]
  if history.leader != id or not history.is_led { return none }
  if replica.takes_writes() { return history.paused_at.take().map(since => now - since) }

  if replica.role is :paused(successor) | :released(successor) and history.paused_at is none {
    history.paused_at = now
    behind = replica.log.size - brokers[successor].replica(partition).log.size
    if behind > max_tail { fail Violation { rule: :bulk_copy, partition } }
  }

  if not replica.role.leads() {
    history.is_led = false
    @counts[id] -= 1
  }

  none
}

fn Audit.see_leading(edit self, id: BrokerId, partition: PartitionId, replica: Replica) {
  edit history = @histories[partition]
  if history.terms.get_or_insert(replica.term, id) != id {
    fail Violation { rule: :term_shared, partition }
  }

  if history.is_led {
    if history.leader != id { fail Violation { rule: :two_leaders, partition } }
    return
  }

  if not history.is_held_by(replica) { fail Violation { rule: :write_lost, partition } }

  // A broker that began over the limit may get back a partition whose handover was called off.
  limit = @limits.of(id)
  most = if history.leader == id { max(limit, @first_counts[id]) } else { limit }
  @counts[id] += 1
  if @counts[id] > most { fail Violation { rule: :over_limit, partition } }
  history.leader = id
  history.is_led = true
}

fn History.is_held_by(self, replica: Replica) -> Bool {
  Set.of(replica.log).has_all(Set.of(@acknowledged))
}

pub fn Audit.check_final_logs(self, brokers: [Broker]) {
  for partition, history in @histories {
    if not history.is_held_by(brokers[history.leader].replica(partition)) {
      fail Violation { rule: :write_lost, partition }
    }
  }
}

pub fn Audit.still_paused(self) -> List<PartitionId> {
  partitions = List.filled_by(@histories.size, partition => PartitionId(partition))
  partitions.filter(partition => @histories[partition].paused_at is not none)
}
