// What nodes say to each other.
import ./rounds { Group, NodeId, Round }

pub type Message =
  // From a leader to the registry.
  | register(Group)
  | retire(Round)  // Drop every group before this round.
  // From the registry to a leader.
  | registered(History)
  | retired(from: NodeId, round: Round)
  // From any node that has moved on to a higher round.
  | refused(from: NodeId, higher: Round)

// A registry node's answer to a round: the earlier groups that it knows, from `floor` up. Those
// before `floor` have been retired.
pub data History { from: NodeId, round: Round, floor: Round, groups: List<Group> }
