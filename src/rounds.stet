// Rounds, the groups that vote in them, and what they vote on.

pub type NodeId = Size

// Registries are counted from 0, in the order that the operator asked for them.
pub type RegistryId = Size

// A machine's disks are counted from 0, and each wipe gives it the next.
pub type DiskId = Size

// One list of voters that the operator asked for. Each new list has the next version.
pub data Roster { version: Size, voters: List<NodeId> }

// Rounds are ordered by these fields in turn. The roster's version comes first, so that a delayed
// request to register old voters can never outrank the round that retired them.
pub data Round { version: Size, attempt: Size, leader: NodeId }

pub Round is Ordered

// Comes before every round that a leader opens, since attempts count from 1.
pub const no_round = Round { version: 0, attempt: 0, leader: 0 }

// Each answer of the registry repeats every unretired group, so they share their voters.
pub data Group { round: Round, voters: Frozen<List<NodeId>> }

pub fn Group.new(round: Round, voters: [NodeId]) -> Group {
  Group { round, voters: Frozen.of(voters) }
}

// A write is known by its number. A leader fills a gap in the log with a no-op.
pub type Command = no_op | write(Size)

pub data Proposal { round: Round, slot: Size, command: Command }

// The first slots of a round's log.
pub data Extent { round: Round, slots: Size }

pub Extent is Ordered

// The proposal is in these slots, or is from an earlier round.
pub spec fn Extent.reaches(self, proposal: Proposal) -> Bool {
  proposal.round < @round or (proposal.round == @round and proposal.slot < @slots)
}

pub spec fn is_quorum(heard: [NodeId], members: [NodeId]) -> Bool {
  opaque

  claim if result { not heard.is_empty() }

  members.count(member => heard.has(member)) > members.size / 2
}

pub proof fn quorums_meet(first: [NodeId], second: [NodeId], members: [NodeId]) {
  require is_quorum(first, members), is_quorum(second, members)
  claim any node in first { second.has(node) }

  // Together they count more than all the members.
  counts_overlap(members, member => first.has(member), member => second.has(member))
}

pub fn is_majority(heard: [NodeId], members: [NodeId]) -> Bool {
  claim result == is_quorum(heard, members)

  members.count(member => heard.has(member)) * 2 > members.size
}

// The same, for when many more than the members have been heard from.
pub fn includes_majority(heard: Set<NodeId>, members: [NodeId]) -> Bool {
  claim every listed: List<NodeId> {
    if result and every node in heard { listed.has(node) } { is_quorum(listed, members) }
  }

  claim every listed: List<NodeId> {
    if is_quorum(listed, members) and every node in listed { heard.has(node) } { result }
  }

  members.count(member => heard.has(member)) * 2 > members.size
}

pub spec fn has_half(heard: [NodeId], members: [NodeId]) -> Bool {
  opaque

  members.count(member => heard.has(member)) >= members.size - members.size / 2
}

pub proof fn half_meets_quorum(half: [NodeId], quorum: [NodeId], members: [NodeId]) {
  require has_half(half, members), is_quorum(quorum, members)
  claim any node in half { quorum.has(node) }

  // A half and a majority also count more than all the members.
  counts_overlap(members, member => half.has(member), member => quorum.has(member))
}

pub fn is_half(heard: [NodeId], members: [NodeId]) -> Bool {
  claim result == has_half(heard, members)

  members.count(member => heard.has(member)) * 2 >= members.size
}

test is_half {
  [1], [1, 2]       => true
  [1, 1], [1, 2, 3] => false
  [1, 3], [1, 2, 3] => true
  [8], [1]          => false
}

test is_majority {
  [1, 2], [1, 2, 3]    => true
  [1], [1, 2, 3]       => false
  [1, 2], [1, 2, 3, 4] => false
  [1, 1], [1, 2, 3]    => false
  [1, 8, 9], [1, 2, 3] => false
  [], []               => false
}

expect Round { version: 0, attempt: 9, leader: 9 } < Round { version: 1, attempt: 1, leader: 0 }
expect Round { version: 1, attempt: 1, leader: 9 } < Round { version: 1, attempt: 2, leader: 0 }
