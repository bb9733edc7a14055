// A registry node, which the paper calls a matchmaker. All of its state survives a crash.
import ./messages { History }
import ./rounds { Group, NodeId, Round, no_round }
import ./wire { Wire }

pub type Registrar {
  pub readonly id: NodeId,
  // The highest round that it has answered.
  latest: Round = no_round,
  // The groups before this round have been retired.
  floor: Round = no_round,
  groups: List<Group> = [],
}

pub fn Registrar.new(id: NodeId) -> Registrar { Registrar { id } }

pub fn Registrar.register(edit self, group: Group, edit wire: Wire) {
  round = group.round
  if round < @latest or round <= @floor {
    wire.send([round.leader], :refused(@id, @latest))
    return
  }

  earlier = @groups.filter(known => known.round < round)
  @groups.push_unique(group)
  @latest = round
  history = History { from: @id, round, floor: @floor, groups: earlier }
  wire.send([round.leader], :registered(history))
}

// A leader that's been overtaken may have nobody else left to tell it so.
pub fn Registrar.hear_heartbeat(self, round: Round, edit wire: Wire) {
  if round < @latest { wire.send([round.leader], :refused(@id, @latest)) }
}

pub fn Registrar.retire(edit self, round: Round, edit wire: Wire) {
  // A higher round may have been told of the old groups, and be waiting for their answers.
  if round < @latest {
    wire.send([round.leader], :refused(@id, @latest))
    return
  }

  @groups.retain(known => known.round >= round)
  @latest = round
  @floor = round
  wire.send([round.leader], :retired(@id, round))
}
