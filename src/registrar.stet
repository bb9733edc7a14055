// A registry node, which the paper calls a matchmaker. It may be a member of several registries,
// and keeps their records apart. All of its state survives a crash, and none survives a wipe.
import ./ledger { Ledger }
import ./messages { Handover, History, Registration }
import ./progress { Requests }
import ./protocol { Past, respects, withdrawal_is_consistent }
import ./rounds { DiskId, Group, NodeId, RegistryId, Round, no_round }
import ./wire { Wire }

// Its part in one registry.
data Seat {
  // The records that it started from, for any member that missed them.
  inherited: Ledger,
  ledger: Ledger,
  is_frozen: Bool = false,
}

data Recovery {
  // What had been asked of the registry when it was wiped. This is a copy from that moment, since
  // its old disk can't have answered a later request.
  asked: Requests,
  // The records that other members have sent since.
  gathered: Ledger = Ledger {},
}

pub type Registrar {
  pub readonly id: NodeId,
  // One for each registry whose records it has. A frozen one stays, for a leader that redoes the
  // change.
  seats: Map<RegistryId, Seat>,
  recovery: Recovery? = none,
}

// Its state accounts for all that it has said.
pub spec fn Registrar.fits(self, past: Past) -> Bool {
  (every registry, seat in @seats {
    past.may_start(registry, seat.inherited)
      and seat.ledger.covers(seat.inherited)
      and past.is_sound(seat.ledger)
      and past.has_dropped(@id, registry, seat.ledger.floor)
  })
    and (if @recovery is some(recovery) {
      past.disk(@id) > 0
        and past.is_sound(recovery.gathered)
        and past.is_inherited_floor(recovery.asked.registry + 1, recovery.gathered.floor)
        and past.is_inherited_floor(recovery.asked.registry + 1, recovery.asked.floor)
    })
    and (every registry: RegistryId, disk: DiskId {
      if past.sent(:installed(@id, registry, disk)) {
        disk < past.disk(@id) or (disk == past.disk(@id) and @seats.has(registry))
      }
    })
    and (every handover: Handover {
      if past.sent(:frozen(handover)) and handover.from == @id {
        match @seats.get(handover.registry) {
          some(seat) => seat.is_frozen and (seat.ledger == handover.ledger or @recovery is not none)
          none => @recovery is some(recovery) and recovery.asked.may_freeze(handover.registry)
        }
      }
    })
    and (every registry: RegistryId, round: Round {
      if past.sent(:retired(@id, registry, round)) {
        match @seats.get(registry) {
          some(seat) => round <= seat.ledger.floor
          none => @recovery is some(recovery) and recovery.asked.may_retire(registry, round)
        }
      }
    })
    and every history: History {
      if past.stands(history) and history.from == @id {
        match @seats.get(history.registry) {
          some(seat) => seat.ledger.knows(history.round)
          none => @recovery is some(recovery)
            and recovery.asked.may_register(history.registry, history.round)
            and history.disk < past.disk(@id)
        }
      }
    }
}

pub spec fn Registrar.ledger(self, registry: RegistryId) -> Ledger? { @seats.get(registry)?.ledger }

pub spec fn Registrar.has_no_records(self) -> Bool {
  (every _, seat in @seats { seat == Seat { inherited: Ledger {}, ledger: Ledger {} } })
    and if @recovery is some(recovery) { recovery.gathered == Ledger {} }
}

pub fn Registrar.new(id: NodeId) -> Registrar { Registrar { id, seats: Map() } }

// A member of the first registry, which has nothing to inherit.
pub fn Registrar.founder(id: NodeId) -> Registrar {
  var registrar = Registrar(id)
  registrar.seats[0] = Seat { inherited: Ledger {}, ledger: Ledger {} }
  registrar
}

pub fn Registrar.wiped(id: NodeId, asked: Requests) -> Registrar {
  claim result.id == id and result.has_no_records()
  claim every past: Past {
    if past.is_lawful() and asked.fits(past) and past.has_new_disk(id) { result.fits(past) }
  }

  Registrar { id, seats: Map(), recovery: Recovery { asked } }
}

// It may have added to this registry's records before it was wiped, so a handover isn't enough.
fn Registrar.has_lost(self, registry: RegistryId) -> Bool {
  @recovery is some(recovery) and registry <= recovery.asked.registry and not @seats.has(registry)
}

// It has the registry's records, hasn't frozen them and has seen no higher round.
fn Registrar.can_serve(self, registry: RegistryId, round: Round) -> Bool {
  @seats.get(registry) is some(seat) and not seat.is_frozen and round >= seat.ledger.latest
}

// What it does for a round that it can't serve. It asks for the handover if it lacks that, and
// refuses a round that's been overtaken. Otherwise it's frozen, and says nothing.
fn Registrar.turn_away(self, registry: RegistryId, round: Round, edit wire: Wire) {
  proved require @fits(wire.past)
  claim @fits(wire.past) and wire.past.is_step_of(@id, old wire.past)

  seat = @seats.get(registry) else {
    @ask_for_missed_handover(registry, edit wire)
    return
  }

  if round < seat.ledger.latest { wire.send([round.leader], :refused(@id, seat.ledger.latest)) }
}

pub fn Registrar.register(edit self, registry: RegistryId, group: Group, edit wire: Wire) {
  proved require @fits(wire.past), wire.past.sent(:register(registry, group))
  claim @fits(wire.past) and wire.past.is_step_of(@id, old wire.past)

  round = group.round
  if not @can_serve(registry, round) {
    @turn_away(registry, round, edit wire)
    return
  }

  edit ledger = @seats[registry].ledger
  if round <= ledger.floor {
    wire.send([round.leader], :refused(@id, ledger.latest))
    return
  }

  earlier = ledger.groups.filter(known => known.round < round)
  ledger.groups.push_unique(group)
  ledger.latest = round
  history = History {
    from: @id,
    registry,
    round,
    floor: ledger.floor,
    groups: earlier,
    disk: wire.bulletin.disk(@id),
  }

  prove @fits(wire.past)
  prove wire.past.is_floor(history.floor, round)
  prove wire.past.has_dropped(@id, registry, history.floor)
  prove wire.past.may_start(registry, @seats[registry].inherited)
  prove respects(history, @seats[registry].inherited)
  wire.send([round.leader], :registered(history))
}

// A leader that's been overtaken may have nobody else left to tell it so, and a member that missed
// the handover or was wiped may be sent nothing else.
pub fn Registrar.hear_heartbeat(self, registry: RegistryId, round: Round, edit wire: Wire) {
  proved require @fits(wire.past)
  claim @fits(wire.past) and wire.past.is_step_of(@id, old wire.past)

  if @can_serve(registry, round) { return }
  @turn_away(registry, round, edit wire)
  @ask_for_wiped_records(edit wire)
}

pub fn Registrar.retire(edit self, registry: RegistryId, round: Round, edit wire: Wire) {
  proved require @fits(wire.past), wire.past.sent(:retire(registry, round))
  claim @fits(wire.past) and wire.past.is_step_of(@id, old wire.past)

  // A higher round may have been told of the old groups, and be waiting for their answers.
  if not @can_serve(registry, round) {
    @turn_away(registry, round, edit wire)
    return
  }

  edit ledger = @seats[registry].ledger
  ledger.groups.retain(known => known.round >= round)
  ledger.latest = round
  ledger.floor = round
  spec before = wire.past
  wire.send([round.leader], :retired(@id, registry, round))
  prove every history: History {
    if wire.past.stands(history) { before.stands(history) }
  }
}

pub fn Registrar.freeze(edit self, leader: NodeId, registry: RegistryId, edit wire: Wire) {
  proved require @fits(wire.past), wire.past.sent(:freeze(leader, registry))
  claim @fits(wire.past) and wire.past.is_step_of(@id, old wire.past)

  edit seat = @seats.get(registry) else {
    @ask_for_missed_handover(registry, edit wire)
    return
  }

  seat.is_frozen = true
  wire.send([leader], :frozen(Handover { from: @id, registry, ledger: seat.ledger }))
}

pub fn Registrar.install(edit self, handover: Handover, edit wire: Wire) {
  proved require @fits(wire.past), wire.past.sent(:install(handover))
  claim @fits(wire.past) and wire.past.is_step_of(@id, old wire.past)

  if @has_lost(handover.registry) { return }
  @take_handover(handover)
  prove @fits(wire.past)
  wire.send([handover.from], :installed(@id, handover.registry, wire.bulletin.disk(@id)))
}

// A member that missed the handover gets it from another member. `ask_for_missed_handover` sends
// `fetch`, `send_missed_handover` answers with `fetched`, and `take_handover` hears that.

// Asks the other members for the records, since the old registry may be gone.
fn Registrar.ask_for_missed_handover(self, registry: RegistryId, edit wire: Wire) {
  proved require @fits(wire.past)
  claim @fits(wire.past) and wire.past.is_step_of(@id, old wire.past)

  if not @has_lost(registry) { wire.send(@others(registry, wire), :fetch(@id, registry)) }
}

pub fn Registrar.send_missed_handover(self, member: NodeId, registry: RegistryId, edit wire: Wire) {
  proved require @fits(wire.past)
  claim @fits(wire.past) and wire.past.is_step_of(@id, old wire.past)

  seat = @seats.get(registry) else return
  wire.send([member], :fetched(Handover { from: @id, registry, ledger: seat.inherited }))
}

// Any leader's handover will do. It keeps the first, since it may have added to that or frozen it.
pub fn Registrar.take_handover(edit self, handover: Handover) {
  claim @id == old @id and @seats.has(handover.registry) != (old self).has_lost(handover.registry)
  claim every past: Past {
    if (old self).fits(past)
        and past.is_lawful()
        and past.may_start(handover.registry, handover.ledger) {
      @fits(past)
    }
  }

  if @seats.has(handover.registry) or @has_lost(handover.registry) { return }
  @seats[handover.registry] = Seat { inherited: handover.ledger, ledger: handover.ledger }
}

fn Registrar.others(self, registry: RegistryId, wire: Wire) -> List<NodeId> {
  wire.bulletin.registries[registry].filter(member => member != @id)
}

// A wiped member needs all that has been recorded since the handover too. `ask_for_wiped_records`
// sends `recover`, `send_wiped_records` answers with `recovered`, and `take_wiped_records` hears
// that.

// Starts whichever of the two exchanges it needs, for the installed registry and the next. The
// handover is all that it can have lost of one that no leader had asked anything of.
pub fn Registrar.catch_up_after_wipe(self, edit wire: Wire) {
  proved require @fits(wire.past)
  claim @fits(wire.past) and wire.past.is_step_of(@id, old wire.past)

  @ask_for_wiped_records(edit wire)
  for registry in wire.bulletin.installed..min(
    wire.bulletin.installed + 2,
    wire.bulletin.registries.size,
  ) {
    is_lacking = wire.bulletin.registries[registry].has(@id) and not @seats.has(registry)
    if is_lacking { @ask_for_missed_handover(registry, edit wire) }
  }
}

// If it has lost its records of the installed registry, it asks the other members for theirs.
fn Registrar.ask_for_wiped_records(self, edit wire: Wire) {
  proved require @fits(wire.past)
  claim @fits(wire.past) and wire.past.is_step_of(@id, old wire.past)

  registry = wire.bulletin.installed
  if @has_lost(registry) and wire.bulletin.registries[registry].has(@id) {
    wire.send(@others(registry, wire), :recover(@id, registry))
  }
}

pub fn Registrar.send_wiped_records(self, member: NodeId, registry: RegistryId, edit wire: Wire) {
  proved require @fits(wire.past)
  claim @fits(wire.past) and wire.past.is_step_of(@id, old wire.past)

  seat = @seats.get(registry) else return
  handover = Handover { from: @id, registry, ledger: seat.ledger }
  wire.send([member], :recovered(handover, Frozen.of(seat.inherited)))
}

// It takes its seat again once it has every round that's registered and that it may have recorded.
// Any other round may have reached nobody else, so it can't wait for that. But its old answer may
// still be on its way to the round's leader, so it takes that back.
pub fn Registrar.take_wiped_records(
  edit self,
  handover: Handover,
  inherited: Frozen<Ledger>,
  edit wire: Wire,
) {
  proved require @fits(wire.past), wire.past.sent(:recovered(handover, inherited))
  claim @fits(wire.past) and wire.past.is_step_of(@id, old wire.past)

  registry = handover.registry
  edit recovery = @recovery else return
  if registry != recovery.asked.registry or @seats.has(registry) { return }
  recovery.gathered.absorb(handover.ledger)

  // A request to retire may have reached nobody else either, but it's safe to act on.
  floor = recovery.asked.floor
  recovery.gathered.absorb(Ledger { latest: floor, floor })
  missing = recovery.asked.missing_from(recovery.gathered)

  // This has to be read now, and not copied at the wipe, because an answer of its old disk
  // may have arrived since then and helped to register a round.
  if missing.any(round => wire.bulletin.is_registered(round)) { return }

  seat = Seat { inherited, ledger: recovery.gathered, is_frozen: recovery.asked.is_freezing }
  prove seat.ledger.covers(handover.ledger) and seat.ledger.covers(inherited)
  @withdraw(registry, missing, edit wire)
  prove every history: History {
    if wire.past.stands(history) and history.from == @id and history.registry == registry {
      not missing.has(history.round) and seat.ledger.knows(history.round)
    }
  }

  @seats[registry] = seat
}

fn Registrar.withdraw(self, registry: RegistryId, rounds: [Round], edit wire: Wire) {
  proved require @fits(wire.past), every round in rounds { not wire.bulletin.is_registered(round) }
  claim @fits(wire.past) and wire.past.is_step_of(@id, old wire.past)
  claim @has_withdrawn(registry, rounds, wire.past)

  for done, round in rounds {
    invariant @fits(wire.past) and wire.past.is_step_of(@id, old wire.past)
    invariant every other in rounds { not wire.bulletin.is_registered(other) }
    invariant @has_withdrawn(registry, rounds[..done], wire.past)

    registration = Registration { member: @id, registry, round }
    proof withdrawal_is_consistent(wire.past, registration, wire.past.disk(@id))
    wire.announce(:withdrawn(registration, wire.bulletin.disk(@id)))
  }
}

spec fn Registrar.has_withdrawn(self, registry: RegistryId, rounds: [Round], past: Past) -> Bool {
  every round in rounds {
    past.announced(:withdrawn(Registration { member: @id, registry, round }, past.disk(@id)))
  }
}

pub proof fn registrar_still_fits(registrar: Registrar, before: Past, after: Past) {
  require registrar.fits(before), after.is_without(registrar.id, before)
  claim registrar.fits(after)

  prove every registry: Int, floor: Round {
    if before.is_inherited_floor(registry, floor) { after.is_inherited_floor(registry, floor) }
  }
}
