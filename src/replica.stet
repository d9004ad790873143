// The rules that a broker follows for its copy of one partition.
//
// A leader only ever adds to its log, so each follower's log is the start of the leader's, and its
// size says exactly which writes it holds. Nothing has to be compared or cut off.
import ./layout { BrokerId }

pub type Term = Size
pub type WriteId = Size

// The most writes that one message carries.
pub const max_batch = 32

pub type Role = follower | serving

pub fn Role.leads(self) -> Bool { self is :serving }

// A piece of the leader's log. With no writes, it just asks how much the follower holds.
pub data Append { term: Term, start: Size, writes: List<WriteId>, acknowledged: Size }

// A crash loses `held`. The rest is on disk before any message tells of it.
pub type Replica {
  pub readonly peers: List<BrokerId>,  // The partition's other replicas.
  pub readonly term: Term = 1,
  pub readonly role: Role,
  pub readonly log: List<WriteId> = [],
  pub readonly acknowledged: Size = 0,  // How much of the log is known to be acknowledged.
  pub readonly held: Map<BrokerId, Size> = Map(),  // How much each peer has said that it holds.
}

pub fn Replica.new(take peers: List<BrokerId>, is_leader: Bool) -> Replica {
  Replica { peers, role: if is_leader { :serving } else { :follower } }
}

pub fn Replica.takes_writes(self) -> Bool { @role.leads() }

// Returns false if the write is refused.
pub fn Replica.write(edit self, write: WriteId) -> Bool {
  if not @takes_writes() { return false }
  @log.push(write)
  true
}

// What a leader sends next to this peer. If it doesn't know what the peer holds, it asks first, so
// that a new leader doesn't send the whole log again.
pub fn Replica.append_for(self, peer: BrokerId) -> Append {
  start = @held.get(peer) else @log.size
  Append {
    term: @term,
    start,
    writes: copy @log[start..min(start + max_batch, @log.size)],
    acknowledged: @acknowledged,
  }
}

// Follows the leader that sent this, unless its term is over.
pub fn Replica.store(edit self, append: Append) {
  if append.term < @term { return }
  if append.term > @term {
    @term = append.term
    @role = :follower
  }

  if append.start <= @log.size < append.start + append.writes.size {
    @log.extend(append.writes[@log.size - append.start..])
  }

  @acknowledged = max(@acknowledged, min(append.acknowledged, @log.size))
}

// Notes that a peer holds the first `size` writes. Returns whether that's news.
pub fn Replica.confirm(edit self, peer: BrokerId, size: Size) -> Bool {
  if not @role.leads() or @is_held_by(peer, size) { return false }
  @held[peer] = size
  true
}

pub fn Replica.is_held_by(self, peer: BrokerId, size: Size) -> Bool {
  @held.get(peer) is some(held) and held >= size
}

// The peers that a leader still has something to send to, or to ask.
pub fn Replica.peers_behind(self) -> List<BrokerId> {
  @peers.filter(peer => @role.leads() and not @is_held_by(peer, @log.size))
}

// Returns the writes that a leader can now acknowledge, because a majority holds them.
pub fn Replica.acknowledge(edit self) -> List<WriteId> {
  first = @acknowledged
  while @role.leads() and @acknowledged < @log.size and @majority_holds(@acknowledged + 1) {
    @acknowledged += 1
  }

  copy @log[first..@acknowledged]
}

fn Replica.majority_holds(self, size: Size) -> Bool {
  holders = 1 + @peers.count(peer => @is_held_by(peer, size))
  holders * 2 > 1 + @peers.size
}

pub fn Replica.restart(edit self) { @held.clear() }
