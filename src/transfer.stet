// One leader's work on a change of registry. It freezes the old registry, and then installs its
// records in the next. Leaders needn't agree on those records, since any majority's include all
// that the old registry has completed, or ever will.
import ./ledger { Ledger }
import ./messages { Handover, Legacy }
import ./rounds { NodeId, RegistryId, is_majority }
import ./wire { Wire }

pub type Transfer {
  pub readonly leader: NodeId,
  // The registry that's being replaced.
  registry: RegistryId,
  handovers: List<Handover> = [],
  // This is fixed once a majority has handed over.
  ledger: Ledger? = none,
  installed_by: List<NodeId> = [],
}

pub fn Transfer.begin(leader: NodeId, edit wire: Wire) -> Transfer {
  transfer = Transfer { leader, registry: wire.installed }
  transfer.ask(edit wire)
  transfer
}

// Whether this leader or another has installed the next registry.
pub fn Transfer.is_over(self, wire: Wire) -> Bool { @registry < wire.installed }

// Asks each member that hasn't answered the present step.
pub fn Transfer.ask(self, edit wire: Wire) {
  if @is_over(wire) { return }
  ledger = @ledger else {
    heard = @handovers.map(handover => handover.from)
    silent = wire.registries[@registry].filter(member => not heard.has(member))
    wire.send(silent, :freeze(@leader, @registry))
    return
  }

  next = @registry + 1
  silent = wire.registries[next].filter(member => not @installed_by.has(member))
  wire.send(silent, :install(Handover { from: @leader, registry: next, ledger }))
}

pub fn Transfer.hear_frozen(edit self, handover: Handover, edit wire: Wire) {
  if handover.registry != @registry or @ledger is not none or @is_over(wire) { return }
  @handovers.push_unique(handover)
  if not is_majority(@handovers.map(heard => heard.from), wire.registries[@registry]) { return }

  var ledger = Ledger {}
  for heard in @handovers { ledger.absorb(heard.ledger) }
  wire.announce(:frozen(Legacy {
    leader: @leader,
    registry: @registry,
    handovers: @handovers,
    ledger,
  }))

  @ledger = ledger
  @ask(edit wire)
}

pub fn Transfer.hear_installed(edit self, from: NodeId, registry: RegistryId, edit wire: Wire) {
  if registry != @registry + 1 or @ledger is none or @is_over(wire) { return }
  @installed_by.push_unique(from)
  if is_majority(@installed_by, wire.registries[registry]) {
    wire.announce(:installed(@leader, registry))
  }
}
