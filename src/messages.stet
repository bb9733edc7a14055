// What nodes say to each other.
import ./ledger { Ledger }
import ./rounds { Command, DiskId, Extent, Group, NodeId, Proposal, RegistryId, Round }

// The parts that only a wipe needs are Frozen, to keep every packet small.
pub type Message =
  // From a leader to the registry.
  | register(RegistryId, Group)
  | retire(RegistryId, Round)  // Drop every group before this round.
  | freeze(leader: NodeId, registry: RegistryId)
  | install(Handover)
  // From the registry to a leader.
  | registered(History)
  | retired(from: NodeId, registry: RegistryId, round: Round)
  | frozen(Handover)
  | installed(from: NodeId, registry: RegistryId, disk: DiskId)
  // Between the members of a registry: one that missed the handover asks for it, and is answered.
  | fetch(from: NodeId, registry: RegistryId)
  | fetched(Handover)
  // The same, for one that's been wiped, and needs what they've recorded since the handover too.
  | recover(from: NodeId, registry: RegistryId)
  | recovered(Handover, inherited: Frozen<Ledger>)
  // From a leader to voters.
  | consult(Consultation)
  | propose(Proposal)
  // From a voter to a leader.
  | promised(Promise)
  | voted(from: NodeId, proposal: Proposal, disk: DiskId)
  // From a leader to the other leaders and the registry.
  | heartbeat(RegistryId, Round)
  // From any node that has moved on to a higher round.
  | refused(from: NodeId, higher: Round)

// A registry node's answer to a round: the earlier groups that it knows, from `floor` up. Those
// before `floor` have been retired.
pub data History {
  from: NodeId,
  registry: RegistryId,
  round: Round,
  floor: Round,
  groups: List<Group>,
  disk: DiskId = 0,
}

// One member's part in registering one round.
pub data Registration { member: NodeId, registry: RegistryId, round: Round }

pub fn History.registration(self) -> Registration {
  Registration { member: @from, registry: @registry, round: @round }
}

// A registry's records: those that a member has or froze it with, or those that it starts from.
pub data Handover { from: NodeId, registry: RegistryId, ledger: Ledger }

// Asks a voter for its votes, and to cast no more in rounds before `round`. It may still vote in
// `continuing`, where the same leader is writing meanwhile, since that leader knows what it has
// proposed there.
pub data Consultation { round: Round, continuing: Round? = none }

// A voter's answer, with its highest vote for each slot. If it has been wiped, it may lack its
// votes in the extent `lost` and in all earlier rounds.
pub data Promise {
  from: NodeId,
  asked: Consultation,
  votes: List<Proposal>,
  lost: Frozen<Extent>? = none,
}

// A node's account of its progress, which goes to the operator and not over the network.
pub type Notice =
  | opened(Group)
  | registered(Survey)
  | consulted(Mandate)
  | chosen(Proposal)
  // This round has chosen all of the log that it started from, and a majority of its voters has
  // each of those slots on its present disk. It's said only once, though a wipe may undo it.
  | copied(Round)
  // A majority of the registry has dropped every group before this round, and the copy is on disk.
  | retired(Round)
  | frozen(Legacy)
  | installed(leader: NodeId, registry: RegistryId)
  | stood_down(leader: NodeId, higher: Round)
  // A wiped member takes back whatever its disks before this one answered.
  | withdrawn(Registration, disk: DiskId)

// What a round learned from one registry: its answers, their highest floor, and all of their groups
// from that floor up.
pub data Survey {
  registry: RegistryId,
  round: Round,
  histories: List<History>,
  floor: Round,
  groups: List<Group>,
}

// What a majority of a registry froze it with, and the records that those add up to.
pub data Legacy { leader: NodeId, registry: RegistryId, handovers: List<Handover>, ledger: Ledger }

// What entitles a round to propose, and the log that it has to start from.
pub data Mandate {
  survey: Survey,
  continuing: Round?,
  promises: List<Promise>,
  // All that its leader proposed in `continuing`.
  own_proposals: List<Proposal>,
  log: List<Command>,
  // The extents that voters have lost, and whose every slot it has found elsewhere.
  found: List<Extent> = [],
}

pub inline fn Message.sender(self) -> NodeId {
  match self {
    :register(_, group) => group.round.leader
    :retire(_, round) | :heartbeat(_, round) => round.leader
    :consult(asked) => asked.round.leader
    :propose(proposal) => proposal.round.leader
    :registered(history) => history.from
    :promised(promise) => promise.from
    :frozen(handover) | :install(handover) | :fetched(handover) => handover.from
    :recovered(handover, _) => handover.from
    :freeze(from, _) | :installed(from, _, _) | :fetch(from, _) | :recover(from, _) => from
    :retired(from, _, _) | :voted(from, _, _) | :refused(from, _) => from
  }
}

pub fn Notice.sender(self) -> NodeId {
  match self {
    :opened(group) => group.round.leader
    :registered(survey) => survey.round.leader
    :consulted(mandate) => mandate.survey.round.leader
    :chosen(proposal) => proposal.round.leader
    :copied(round) | :retired(round) => round.leader
    :frozen(legacy) => legacy.leader
    :withdrawn(registration, _) => registration.member
    :installed(leader, _) | :stood_down(leader, _) => leader
  }
}
