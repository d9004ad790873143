// The controller's saved record of who leads each partition. Only this module begins a term, and
// it keeps to each broker's limit whatever handovers are asked of it.
import ./chains { Handover, is_possible }
import ./layout { BrokerId, Layout, PartitionId }
import ./limits { Limits }
import ./replica { Order, Status, Term }

pub type Assignment {
  pub readonly term: Term,
  pub readonly leader: BrokerId,
  pub readonly history: ProofOnly<List<BrokerId>>,  // The leader of each term. Term 0 isn't used.
}
  claim @history.size == @term + 1 and @history[@term] == @leader

pub spec fn Assignment.is_unmoved(self) -> Bool {
  every id in @history { id == @leader }
}

pub fn Assignment.new(leader: BrokerId) -> Assignment {
  Assignment { term: 1, leader, history: proof_only([leader, leader]) }
}

// Begins the next term with the successor, if this term's leader has released the partition to it.
pub fn Assignment.pass_on(edit self, successor: BrokerId, status: Status) -> Bool {
  if status != Status { term: @term, role: :released(successor) } { return false }
  @term += 1
  @leader = successor
  @history = proof_only(@history + [successor])
  true
}

// Begins the next term with the same leader. That voids a release that's still on its way here.
pub fn Assignment.renew(edit self) {
  @term += 1
  @history = proof_only(@history + [@leader])
}

// A partition counts against its old leader until the handover is complete, so there's always room
// to call one off.
pub type Roster {
  pub readonly limits: Limits,
  pub readonly assignments: List<Assignment>,
  pub readonly handover: Handover? = none,  // There's at most one at a time.
}
  claim if @handover is some(handover) {
    handover.partition < @assignments.size
      and leaderships(@assignments, handover.to) < @limits.of(handover.to)
  }

  // A broker that's above its limit has only partitions that nobody else has ever been given.
  claim every assignment in @assignments {
    leaderships(@assignments, assignment.leader) <= @limits.of(assignment.leader)
      or assignment.is_unmoved()
  }

  // No broker's count rises above its limit, and one that's already above it never rises.
  claim every method {
    @limits == old @limits and every broker: BrokerId {
      leaderships(@assignments, broker)
        <= max(@limits.of(broker), leaderships(old @assignments, broker))
    }
  }

  // A leadership only moves by the handover that `begin` allowed.
  claim every method {
    @assignments.size == (old @assignments).size and every partition, now in @assignments {
      now.leader == (old @assignments)[partition].leader
        or (old @handover is some(handover)
          and handover.partition == partition
          and handover.to == now.leader)
    }
  }
  claim every method except [begin] { @handover is none or @handover == old @handover }

// The claims count for themselves, so that they'd notice a slip in `led_by`.
pub spec fn leaderships(assignments: [Assignment], broker: BrokerId) -> Int {
  assignments.count(assignment => assignment.leader == broker)
}

pub fn Roster.new(layout: Layout, limits: Limits) -> Roster {
  Roster { limits, assignments: layout.first_leaders().map(leader => Assignment(leader)) }
}

fn Roster.led_by(self, broker: BrokerId) -> Int {
  @assignments.count(assignment => assignment.leader == broker)
}

pub fn Roster.leaders(self) -> List<BrokerId> {
  claim result == @named_leaders()

  @assignments.map(assignment => assignment.leader)
}

// The leader of each partition.
pub spec fn Roster.named_leaders(self) -> [BrokerId] {
  @assignments.map(assignment => assignment.leader)
}

// The same, once any handover that's under way is complete.
pub spec fn Roster.expected(self) -> [BrokerId] {
  handover = @handover else return @named_leaders()
  @named_leaders().with_item_at(handover.partition, handover.to)
}

// Returns false, and changes nothing, if the handover isn't allowed now.
pub fn Roster.begin(edit self, layout: Layout, handover: Handover) -> Bool {
  claim @assignments == old @assignments
  claim @handover == if result { some(handover) } else { old @handover }

  // It's allowed just if the successor already has a copy, and has room.
  claim result
    == (old @handover is none
      and is_possible(layout, @named_leaders(), handover)
      and @named_leaders().count_of(handover.to) < @limits.of(handover.to))

  is_allowed = @handover is none
    and @assignments[handover.partition].leader == handover.from
    and handover.to != handover.from
    and layout.partitions[handover.partition].replicas.has(handover.to)
    and @led_by(handover.to) < @limits.of(handover.to)
  if is_allowed { @handover = handover }
  is_allowed
}

// What to tell this partition's leader.
pub fn Roster.order(self, partition: PartitionId) -> Order {
  successor = if @handover is some(handover) and handover.partition == partition {
    some(handover.to)
  } else {
    none
  }

  Order { term: @assignments[partition].term, successor }
}

// Completes the handover, if `status` says that its partition was released in the current term.
pub fn Roster.complete(edit self, partition: PartitionId, status: Status) -> Bool {
  claim @expected() == (old self).expected()

  handover = @handover else return false
  if handover.partition != partition { return false }
  if not @assignments[partition].pass_on(handover.to, status) { return false }
  @handover = none
  true
}

pub fn Roster.call_off(edit self) {
  if @handover.take() is some(handover) { @assignments[handover.partition].renew() }
}
