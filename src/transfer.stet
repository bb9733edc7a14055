// One leader's work on a change of registry. It freezes the old registry, and then installs its
// records in the next. Leaders needn't agree on those records, since any majority's include all
// that the old registry has completed, or ever will.
import ./ledger { Ledger }
import ./messages { Handover, Legacy }
import ./protocol { Past }
import ./rounds { DiskId, NodeId, RegistryId, is_majority }
import ./wire { Wire }

pub type Transfer {
  pub readonly leader: NodeId,
  // The registry that's being replaced, and the one after it.
  registry: RegistryId,
  next: RegistryId,
  handovers: List<Handover> = [],
  // This is fixed once a majority has handed over.
  ledger: Ledger? = none,
  installed_by: List<(NodeId, DiskId)> = [],
}

// All that it remembers has happened.
pub spec fn Transfer.fits(self, past: Past) -> Bool {
  (every handover in @handovers {
    past.sent(:frozen(handover)) and handover.registry == @registry
  })
    and (if @ledger is some(ledger) { past.may_start(@next, ledger) })
    and @next == @registry + 1
    and every answer in @installed_by { past.sent(:installed(answer.0, @next, answer.1)) }
}

pub fn Transfer.begin(leader: NodeId, edit wire: Wire) -> Transfer {
  claim result.fits(wire.past) and result.leader == leader
  claim wire.past.is_quiet_step_of(leader, old wire.past)
  claim wire.past.consults_only(none, old wire.past)

  transfer = Transfer {
    leader,
    registry: wire.bulletin.installed,
    next: wire.bulletin.installed + 1,
  }

  transfer.ask(edit wire)
  transfer
}

// Whether this leader or another has installed the next registry.
pub fn Transfer.is_over(self, wire: Wire) -> Bool { @registry < wire.bulletin.installed }

// The members that have installed the records, and haven't been wiped since.
fn Transfer.holders(self, wire: Wire) -> List<NodeId> {
  @installed_by.filter(answer => answer.1 == wire.bulletin.disk(answer.0)).map(answer => answer.0)
}

// Asks each member that hasn't answered the present step.
pub fn Transfer.ask(self, edit wire: Wire) {
  proved require @fits(wire.past)
  claim wire.past.is_quiet_step_of(@leader, old wire.past)
  claim wire.past.consults_only(none, old wire.past)

  if @is_over(wire) { return }
  ledger = @ledger else {
    heard = @handovers.map(handover => handover.from)
    silent = wire.bulletin.registries[@registry].filter(member => not heard.has(member))
    wire.send(silent, :freeze(@leader, @registry))
    return
  }

  holders = @holders(wire)
  silent = wire.bulletin.registries[@next].filter(member => not holders.has(member))
  wire.send(silent, :install(Handover { from: @leader, registry: @next, ledger }))
}

pub fn Transfer.hear_frozen(edit self, handover: Handover, edit wire: Wire) {
  proved require @fits(wire.past), wire.past.sent(:frozen(handover))
  claim @fits(wire.past) and @leader == old @leader
  claim wire.past.is_quiet_step_of(@leader, old wire.past)
  claim wire.past.consults_only(none, old wire.past)

  if handover.registry != @registry or @ledger is not none or @is_over(wire) { return }
  @handovers.push_unique(handover)
  if not is_majority(@handovers.map(heard => heard.from), wire.bulletin.registries[@registry]) {
    return
  }

  var ledger = Ledger {}
  for done, heard in @handovers {
    invariant wire.past.is_sound(ledger) and wire.past.is_inherited_floor(@next, ledger.floor)
    invariant every earlier in @handovers[..done] { ledger.covers(earlier.ledger) }

    ledger.absorb(heard.ledger)
  }

  wire.announce(:frozen(Legacy {
    leader: @leader,
    registry: @registry,
    handovers: @handovers,
    ledger,
  }))

  @ledger = ledger
  @ask(edit wire)
}

pub fn Transfer.hear_installed(
  edit self,
  from: NodeId,
  registry: RegistryId,
  disk: DiskId,
  edit wire: Wire,
) {
  proved require @fits(wire.past), wire.past.sent(:installed(from, registry, disk))
  claim @fits(wire.past) and @leader == old @leader
  claim wire.past.is_quiet_step_of(@leader, old wire.past)
  claim wire.past.consults_only(none, old wire.past)

  if registry != @next or @ledger is none or @is_over(wire) { return }
  @installed_by.push_unique((from, disk))
  if is_majority(@holders(wire), wire.bulletin.registries[registry]) {
    wire.announce(:installed(@leader, registry))
  }
}
