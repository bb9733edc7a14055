import ./helpers { in_flight }

// Leader 9 is replacing nodes 0 to 2 with 2 to 4.
type Trial { transfer: Transfer, wire: Wire }

fn Trial.new() -> Trial {
  var wire = Wire([0, 1, 2])
  wire.add_registry([2, 3, 4])
  transfer = Transfer.begin(9, edit wire)
  Trial { transfer, wire }
}

fn Trial.hear_frozen(edit self, from: NodeId, registry: RegistryId = 0) {
  @transfer.hear_frozen(Handover { from, registry, ledger: Ledger {} }, edit @wire)
}

test "each step needs a majority of its own registry" {
  var trial = Trial()
  for _ in 0..2 { trial.hear_frozen(0) }
  trial.hear_frozen(2, registry: 1)
  expect trial.wire.take_notices().is_empty()
  trial.hear_frozen(2)
  expect trial.wire.take_notices() is [:frozen(_)]

  for _ in 0..2 {
    trial.transfer.hear_installed(3, registry: 1, disk: 0, edit trial.wire)
  }

  trial.transfer.hear_installed(2, registry: 2, disk: 0, edit trial.wire)
  expect trial.wire.take_notices().is_empty()
  trial.transfer.hear_installed(2, registry: 1, disk: 0, edit trial.wire)
  expect trial.wire.take_notices() == [:installed(9, 1)]
}

test "a change that another leader has finished goes no further" {
  var trial = Trial()
  trial.hear_frozen(0)
  trial.wire.install(1)
  trial.hear_frozen(1)
  trial.transfer.ask(edit trial.wire)
  expect trial.wire.take_notices().is_empty() and trial.wire.next_ticket() == 3
}

test "a member that's wiped after it has answered is asked again, and counts only then" {
  var trial = Trial()
  for member in [0, 1] { trial.hear_frozen(NodeId(member)) }
  _ = trial.wire.take_notices()
  trial.transfer.hear_installed(3, registry: 1, disk: 0, edit trial.wire)
  trial.wire.swap_disk(3)
  for member in [3, 4] {
    trial.transfer.hear_installed(NodeId(member), registry: 1, disk: 0, edit trial.wire)
  }

  expect trial.wire.take_notices().is_empty()
  trial.transfer.ask(edit trial.wire)
  expect in_flight(trial.wire).last_items(2).map(packet => packet.to) == [2, 3]
  trial.transfer.hear_installed(3, registry: 1, disk: 1, edit trial.wire)
  expect trial.wire.take_notices() == [:installed(9, 1)]
}
