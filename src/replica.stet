// The rules that a broker follows for its copy of one partition.
//
// A leader only ever adds to its log, so each follower's log is the start of the leader's, and its
// size says exactly which writes it holds. Nothing has to be compared or cut off.
import ./layout { BrokerId }
import ./protocol { has_heard_from_majority }

pub type Term = Size
pub type WriteId = Size

// The most writes that one message carries.
pub const max_batch = 32

// The most writes that a successor may have left to copy when the leader pauses. Any fewer, and
// a healthy follower of a busy partition would seem to lag, just from the writes on their way to
// it.
pub const max_tail = max_batch

// Why a handover failed.
pub type Obstacle = lag | silent_successor | silent_leader | leader_restarted

// A leader tries at most one handover in a term, so its role only moves down this list.
pub type Role =
  | follower
  | serving
  | asking(BrokerId)    // It still takes writes, while it asks how far behind this successor is.
  | paused(BrokerId)    // It takes no writes, while this successor copies the last few.
  | declined(Obstacle)  // The handover failed, and it takes writes as before.
  | released(BrokerId)  // This successor holds the whole log, and it no longer leads.

pub fn Role.leads(self) -> Bool {
  // The rules' proofs are about the roles that lead, so a slip here mustn't leave one out.
  claim result == (self is :serving | :asking(_) | :paused(_) | :declined(_))

  self is not :follower | :released(_)
}

// The broker that a handover in progress is waiting for.
pub fn Role.awaited(self) -> BrokerId? {
  if self is :asking(successor) | :paused(successor) { successor } else { none }
}

// The controller's word that a broker leads in this term, and that it should pass that on if
// there's a successor. It's repeated until a Status answers it.
pub data Order { term: Term, successor: BrokerId? = none }
pub data Status { term: Term, role: Role }

// A piece of the leader's log. With no writes, it just asks how much the follower holds.
pub data Append { term: Term, start: Size, writes: List<WriteId>, acknowledged: Size }

// A crash loses `held`. The rest is on disk before any message tells of it.
pub type Replica {
  pub readonly peers: List<BrokerId>,  // The partition's other replicas.
  pub readonly term: Term = 1,
  pub readonly role: Role,
  pub readonly log: List<WriteId> = [],
  pub readonly acknowledged: Size = 0,  // How much of the log is known to be acknowledged.
  pub readonly held: Map<BrokerId, Size> = Map(),  // How much each peer has said that it holds.
}
  claim @acknowledged <= @log.size

pub fn Replica.new(take peers: List<BrokerId>, is_leader: Bool) -> Replica {
  Replica { peers, role: if is_leader { :serving } else { :follower } }
}

// What a proof puts in place of a copy that a broker doesn't have.
pub spec fn idle() -> Replica { Replica { peers: [], role: :follower } }

pub fn Replica.takes_writes(self) -> Bool { @role.leads() and @role is not :paused(_) }

pub fn Replica.status(self) -> Status { Status { term: @term, role: @role } }

// Returns false if the write is refused.
pub fn Replica.write(edit self, write: WriteId) -> Bool {
  claim result == (old self).takes_writes()
    and result == (@role is :serving | :asking(_) | :declined(_))
  claim @log == if result { old @log + [write] } else { old @log }

  if not @takes_writes() { return false }
  @log.push(write)
  true
}

// What a leader sends next to this peer. If it doesn't know what the peer holds, it asks first, so
// that a new leader doesn't send the whole log again.
pub fn Replica.append_for(self, peer: BrokerId) -> Append {
  // A message is small, and yet the tail that a leader may pause for fits in one.
  claim result.writes.size <= 32
  claim if @log.size - result.start <= max_tail { result.writes == @log[result.start..] }

  start = @held.get(peer) else @log.size
  Append {
    term: @term,
    start,
    writes: copy @log[start..min(start + max_batch, @log.size)],
    acknowledged: @acknowledged,
  }
}

// Follows the leader that sent this, unless its term is over.
pub fn Replica.store(edit self, append: Append) {
  if append.term < @term { return }
  if append.term > @term {
    @term = append.term
    @role = :follower
  }

  if append.start <= @log.size < append.start + append.writes.size {
    @log.extend(append.writes[@log.size - append.start..])
  }

  @acknowledged = max(@acknowledged, min(append.acknowledged, @log.size))
}

// Notes that a peer holds the first `size` writes. Returns whether that's news.
pub fn Replica.confirm(edit self, peer: BrokerId, size: Size) -> Bool {
  if not @role.leads() or @is_held_by(peer, size) { return false }
  @held[peer] = size
  true
}

pub fn Replica.is_held_by(self, peer: BrokerId, size: Size) -> Bool {
  @held.get(peer) is some(held) and held >= size
}

// The peers that a leader still has something to send to, or to ask.
pub fn Replica.peers_behind(self) -> List<BrokerId> {
  @peers.filter(peer => @role.leads() and not @is_held_by(peer, @log.size))
}

// Returns the writes that a leader can now acknowledge, because a majority holds them.
pub fn Replica.acknowledge(edit self) -> List<WriteId> {
  claim @only_acknowledges(old self)
  claim result == @log[old @acknowledged..@acknowledged]

  first = @acknowledged
  while @role.leads() and @acknowledged < @log.size and @majority_holds(@acknowledged + 1) {
    @acknowledged += 1
  }

  copy @log[first..@acknowledged]
}

// Nothing has changed, except that a leader may have acknowledged more, on a majority's word.
pub spec fn Replica.only_acknowledges(self, before: Replica) -> Bool {
  @peers == before.peers
    and @status() == before.status()
    and @log == before.log
    and identical(@held, before.held)
    and (@acknowledged == before.acknowledged
      or (@acknowledged > before.acknowledged
        and @role.leads()
        and has_heard_from_majority(self, @acknowledged)))
}

fn Replica.majority_holds(self, size: Size) -> Bool {
  holders = 1 + @peers.count(peer => @is_held_by(peer, size))
  holders * 2 > 1 + @peers.size
}

pub fn Replica.obey(edit self, order: Order) {
  // A late or repeated order can't bring back a leadership that was released.
  claim if @role.leads() and not (old @role).leads() { @term > old @term }

  if order.term > @term {
    @term = order.term
    @role = :serving
    @held.clear()
  }

  if order.term == @term and @role is :serving and order.successor is some(successor) {
    @role = :asking(successor)
  }
}

// Takes a handover as far as it can go, now that `peer` has answered.
pub fn Replica.advance_handover(edit self, peer: BrokerId) {
  held = @held.get(peer) else return
  if @role.awaited() != peer { return }

  behind = @log.size - held
  @role = if behind <= 0 {
    :released(peer)
  } else if behind <= max_tail {
    :paused(peer)
  } else {
    :declined(:lag)
  }
}

// Ends the handover of this term if it's still waiting. That needs nobody's leave, since the
// controller passes a leadership on only after it has been released.
pub fn Replica.time_out(edit self, term: Term) {
  if term != @term { return }
  if @role is :asking(_) { @role = :declined(:silent_successor) }
  if @role is :paused(_) { @role = :declined(:lag) }
}

pub fn Replica.restart(edit self) {
  @held.clear()
  if @role.awaited() is not none { @role = :declined(:leader_restarted) }
}
