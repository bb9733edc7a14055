// A registry node, which the paper calls a matchmaker. All of its state survives a crash.
import ./messages { History }
import ./protocol { Past }
import ./rounds { Group, NodeId, Round, no_round }
import ./wire { Wire }

pub type Registrar {
  pub readonly id: NodeId,
  // The highest round that it has answered.
  latest: Round = no_round,
  // The groups before this round have been retired.
  floor: Round = no_round,
  groups: List<Group> = [],
}

// Its state accounts for all that it has said.
pub spec fn Registrar.fits(self, past: Past) -> Bool {
  @floor <= @latest
    and (@floor == no_round or past.sent(:retired(@id, @floor)))
    and (every group in @groups { past.is_issued(group) })
    and (every round: Round {
      if past.sent(:retired(@id, round)) { round <= @floor }
    })
    and every history: History {
      if past.sent(:registered(history)) and history.from == @id {
        history.round <= @latest
          and (history.round < @floor or any group in @groups { group.round == history.round })
      }
    }
}

pub fn Registrar.new(id: NodeId) -> Registrar { Registrar { id } }

pub fn Registrar.register(edit self, group: Group, edit wire: Wire) {
  proved require @fits(wire.past), wire.past.sent(:register(group))
  claim @fits(wire.past) and wire.past.is_step_of(@id, old wire.past)

  round = group.round
  if round < @latest or round <= @floor {
    wire.send([round.leader], :refused(@id, @latest))
    return
  }

  earlier = @groups.filter(known => known.round < round)
  @groups.push_unique(group)
  @latest = round
  history = History { from: @id, round, floor: @floor, groups: earlier }
  wire.send([round.leader], :registered(history))
}

// A leader that's been overtaken may have nobody else left to tell it so.
pub fn Registrar.hear_heartbeat(self, round: Round, edit wire: Wire) {
  proved require @fits(wire.past)
  claim @fits(wire.past) and wire.past.is_step_of(@id, old wire.past)

  if round < @latest { wire.send([round.leader], :refused(@id, @latest)) }
}

pub fn Registrar.retire(edit self, round: Round, edit wire: Wire) {
  proved require @fits(wire.past), wire.past.sent(:retire(round))
  claim @fits(wire.past) and wire.past.is_step_of(@id, old wire.past)

  // A higher round may have been told of the old groups, and be waiting for their answers.
  if round < @latest {
    wire.send([round.leader], :refused(@id, @latest))
    return
  }

  @groups.retain(known => known.round >= round)
  @latest = round
  @floor = round
  wire.send([round.leader], :retired(@id, round))
}
