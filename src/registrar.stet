// A registry node, which the paper calls a matchmaker. It may be a member of several registries,
// and keeps their records apart. All of its state survives a crash.
import ./ledger { Ledger }
import ./messages { History }
import ./protocol { Past }
import ./rounds { Group, NodeId, RegistryId, Round, no_round }
import ./wire { Wire }

// Its part in one registry.
data Seat { ledger: Ledger }

pub type Registrar {
  pub readonly id: NodeId,
  // One for each registry whose records it has.
  seats: Map<RegistryId, Seat>,
}

// Its state accounts for all that it has said.
pub spec fn Registrar.fits(self, past: Past) -> Bool {
  (every registry, seat in @seats {
    ledger = seat.ledger
    ledger.floor <= ledger.latest
      and (ledger.floor == no_round or past.sent(:retired(@id, registry, ledger.floor)))
      and every group in ledger.groups { past.is_issued(group) }
  })
    and (every registry: RegistryId, round: Round {
      if past.sent(:retired(@id, registry, round)) {
        @seats.get(registry) is some(seat) and round <= seat.ledger.floor
      }
    })
    and every history: History {
      if past.sent(:registered(history)) and history.from == @id {
        @seats.get(history.registry) is some(seat) and seat.ledger.knows(history.round)
      }
    }
}

// A member of the first registry, which has nothing to inherit.
pub fn Registrar.founder(id: NodeId) -> Registrar {
  var registrar = Registrar { id, seats: Map() }
  registrar.seats[0] = Seat { ledger: Ledger {} }
  registrar
}

pub fn Registrar.register(edit self, registry: RegistryId, group: Group, edit wire: Wire) {
  proved require @fits(wire.past), wire.past.sent(:register(registry, group))
  claim @fits(wire.past) and wire.past.is_step_of(@id, old wire.past)

  edit seat = @seats.get(registry) else return
  edit ledger = seat.ledger
  round = group.round
  if round < ledger.latest or round <= ledger.floor {
    wire.send([round.leader], :refused(@id, ledger.latest))
    return
  }

  earlier = ledger.groups.filter(known => known.round < round)
  ledger.groups.push_unique(group)
  ledger.latest = round
  history = History { from: @id, registry, round, floor: ledger.floor, groups: earlier }
  wire.send([round.leader], :registered(history))
}

// A leader that's been overtaken may have nobody else left to tell it so.
pub fn Registrar.hear_heartbeat(self, registry: RegistryId, round: Round, edit wire: Wire) {
  proved require @fits(wire.past)
  claim @fits(wire.past) and wire.past.is_step_of(@id, old wire.past)

  seat = @seats.get(registry) else return
  if round < seat.ledger.latest { wire.send([round.leader], :refused(@id, seat.ledger.latest)) }
}

pub fn Registrar.retire(edit self, registry: RegistryId, round: Round, edit wire: Wire) {
  proved require @fits(wire.past), wire.past.sent(:retire(registry, round))
  claim @fits(wire.past) and wire.past.is_step_of(@id, old wire.past)

  edit seat = @seats.get(registry) else return
  edit ledger = seat.ledger

  // A higher round may have been told of the old groups, and be waiting for their answers.
  if round < ledger.latest {
    wire.send([round.leader], :refused(@id, ledger.latest))
    return
  }

  ledger.groups.retain(known => known.round >= round)
  ledger.latest = round
  ledger.floor = round
  wire.send([round.leader], :retired(@id, registry, round))
}
