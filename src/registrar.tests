import ./helpers { in_flight, last_sent, round }
import ./messages { Message, Survey }

fn group(attempt: Size) -> Group { Group(round(attempt), [attempt]) }

fn Registrar.answer_register(edit self, attempt: Size) -> Message {
  var wire = Wire([0])
  @register(0, group(attempt), edit wire)
  last_sent(wire)
}

fn Registrar.answer_retire(edit self, attempt: Size) -> Message {
  var wire = Wire([0])
  @retire(0, round(attempt), edit wire)
  last_sent(wire)
}

fn history(attempt: Size, floor: Round, earlier: [Size]) -> Message {
  :registered(History {
    from: 0,
    registry: 0,
    round: round(attempt),
    floor,
    groups: earlier.map(group),
  })
}

test "a round learns of the earlier groups, however often it asks" {
  var registrar = Registrar.founder(0)
  expect registrar.answer_register(1) == history(1, no_round, [])
  expect registrar.answer_register(3) == history(3, no_round, [1])
  expect registrar.answer_register(3) == history(3, no_round, [1])
  expect registrar.answer_register(4) == history(4, no_round, [1, 3])
}

test "a late round is refused and isn't recorded" {
  var registrar = Registrar.founder(0)
  _ = registrar.answer_register(3)
  expect registrar.answer_register(2) == :refused(0, round(3))
  expect registrar.answer_register(4) == history(4, no_round, [3])
}

test "retiring drops the groups before a round, and keeps its own" {
  var registrar = Registrar.founder(0)
  for attempt in 1..=3 { _ = registrar.answer_register(attempt) }
  expect registrar.answer_retire(3) == :retired(0, 0, round(3))
  expect registrar.answer_register(4) == history(4, round(3), [3])
}

test "nothing is retired once a higher round has been told of it" {
  var registrar = Registrar.founder(0)
  for attempt in 1..=3 { _ = registrar.answer_register(attempt) }
  expect registrar.answer_retire(2) == :refused(0, round(3))
  expect registrar.answer_register(4) == history(4, no_round, [1, 2, 3])
}

test "only an overtaken leader's heartbeat is answered" {
  var registrar = Registrar.founder(0), wire = Wire([0])
  _ = registrar.answer_register(2)
  registrar.hear_heartbeat(0, round(2), edit wire)
  expect wire.in_flight.tickets().is_empty()
  registrar.hear_heartbeat(0, round(1), edit wire)
  expect last_sent(wire) == :refused(0, round(2))
}

// Node 0, which is in both of two registries, with the wire that it uses.
type Trial { registrar: Registrar = Registrar.founder(0), wire: Wire }

fn Trial.new() -> Trial {
  var wire = Wire([0])
  wire.add_registry([0, 1, 2])
  Trial { wire }
}

// What it has sent since the last call.
fn Trial.take_sent(edit self) -> List<(NodeId, Message)> {
  used = replace(edit @wire, Trial().wire)
  in_flight(used).map(packet => (packet.to, copy packet.message))
}

fn handover(from: NodeId, registry: RegistryId, attempt: Size) -> Handover {
  Handover { from, registry, ledger: Ledger { latest: round(attempt), groups: [group(attempt)] } }
}

test "once frozen, it registers and retires nothing, and hands every leader the same records" {
  var trial = Trial()
  _ = trial.registrar.answer_register(2)
  trial.registrar.freeze(9, 0, edit trial.wire)
  trial.registrar.register(0, group(3), edit trial.wire)
  trial.registrar.retire(0, round(2), edit trial.wire)
  trial.registrar.freeze(8, 0, edit trial.wire)
  expect trial.take_sent() == [(9, :frozen(handover(0, 0, 2))), (8, :frozen(handover(0, 0, 2)))]
  expect trial.registrar.answer_register(1) == :refused(0, round(2))
}

test "without a registry's records, it answers no leader and asks the other members" {
  var trial = Trial()
  match each(0..4) {
    0 => trial.registrar.register(1, group(1), edit trial.wire)
    1 => trial.registrar.retire(1, round(1), edit trial.wire)
    2 => trial.registrar.hear_heartbeat(1, round(1), edit trial.wire)
    else => trial.registrar.freeze(9, 1, edit trial.wire)
  }

  trial.registrar.send_missed_handover(2, 1, edit trial.wire)
  expect trial.take_sent() == [(1, :fetch(0, 1)), (2, :fetch(0, 1))]
}

test "it serves the new registry from the handover, though it has frozen the old one" {
  var trial = Trial()
  trial.registrar.freeze(9, 0, edit trial.wire)
  trial.registrar.install(handover(9, 1, 2), edit trial.wire)
  for attempt in [1, 3] { trial.registrar.register(1, group(attempt), edit trial.wire) }
  told = History { from: 0, registry: 1, round: round(3), floor: no_round, groups: [group(2)] }
  expect trial.take_sent()[1..]
    == [(9, :installed(0, 1, 0)), (9, :refused(0, round(2))), (9, :registered(told))]
}

test "a second installation neither replaces the records nor thaws them" {
  var trial = Trial()
  trial.registrar.take_handover(handover(1, 1, 2))
  trial.registrar.freeze(9, 1, edit trial.wire)
  _ = trial.take_sent()
  trial.registrar.install(handover(8, 1, 1), edit trial.wire)
  trial.registrar.register(1, group(3), edit trial.wire)
  trial.registrar.send_missed_handover(2, 1, edit trial.wire)
  expect trial.take_sent() == [(8, :installed(0, 1, 0)), (2, :fetched(handover(0, 1, 2)))]
}

// Leaders had asked the installed registry to record attempts 2 and 3, and to retire for 2.
fn Trial.after_wipe(is_freezing: Bool = false, registered: [Size] = [2, 3]) -> Trial {
  asked = Requests { registry: 1, floor: round(2), rounds: [round(2), round(3)], is_freezing }
  var trial = Trial { ..Trial(), registrar: Registrar.wiped(0, asked) }
  trial.wire.install(1)
  for attempt in registered {
    survey = Survey {
      registry: 1,
      round: round(attempt),
      histories: [],
      floor: no_round,
      groups: [],
    }

    trial.wire.announce(:registered(survey))
  }

  _ = trial.wire.take_notices()
  trial
}

fn Trial.take_wiped_records(edit self, floor: Size, attempts: [Size]) {
  latest = round(attempts.max() else floor)
  ledger = Ledger { latest, floor: round(floor), groups: attempts.map(group) }
  @registrar.take_wiped_records(
    Handover { from: 1, registry: 1, ledger },
    Frozen.of(Ledger {}),
    edit @wire,
  )
}

test "once wiped, it answers nobody from a handover, and asks the others at each heartbeat" {
  var trial = Trial.after_wipe()
  for registry in [RegistryId(0), 1] {
    trial.registrar.install(handover(9, registry, 1), edit trial.wire)
    trial.registrar.register(registry, group(4), edit trial.wire)
    trial.registrar.retire(registry, round(4), edit trial.wire)
    trial.registrar.freeze(9, registry, edit trial.wire)
    trial.registrar.send_missed_handover(2, registry, edit trial.wire)
    trial.registrar.send_wiped_records(2, registry, edit trial.wire)
  }

  trial.registrar.hear_heartbeat(1, round(4), edit trial.wire)
  expect trial.take_sent() == [(1, :recover(0, 1)), (2, :recover(0, 1))]
}

test "once wiped, it serves when the others' records add up to every registered round" {
  var trial = Trial.after_wipe()
  trial.take_wiped_records(floor: each(1, 2), [3])
  trial.registrar.register(1, group(4), edit trial.wire)
  expect trial.wire.in_flight.tickets().is_empty()

  trial.take_wiped_records(floor: 2, [2])
  for attempt in [2, 4] { trial.registrar.register(1, group(attempt), edit trial.wire) }
  expect trial.take_sent() is [(9, :refused(0, latest)), (9, :registered(told))]
    and latest == round(3)
    and told.floor == round(2)
    and Set.of(told.groups) == Set.of([group(2), group(3)])
}

test "once wiped, it acts on a request to retire that no other member has had" {
  var trial = Trial.after_wipe()
  trial.take_wiped_records(floor: 1, [1, 2, 3])
  trial.registrar.register(1, group(4), edit trial.wire)
  expect trial.take_sent() is [(9, :registered(told))]
    and told.floor == round(2)
    and told.groups == [group(2), group(3)]
}

test "once wiped, it takes back its answer to a round that's unregistered and unknown" {
  var trial = Trial.after_wipe(registered: [2])
  trial.wire.swap_disk(0)
  trial.take_wiped_records(floor: 2, [2])
  registration = Registration { member: 0, registry: 1, round: round(3) }
  expect trial.wire.take_notices() == [:withdrawn(registration, 1)]
  trial.registrar.hear_heartbeat(1, round(2), edit trial.wire)
  trial.registrar.register(1, group(3), edit trial.wire)
  expect trial.take_sent() is [(9, :registered(told))] and told.disk == 1
}

test "if it may have been frozen before a wipe, it comes back frozen" {
  var trial = Trial.after_wipe(is_freezing: true)
  trial.take_wiped_records(floor: 2, [2, 3])
  trial.registrar.register(1, group(4), edit trial.wire)
  trial.registrar.freeze(9, 1, edit trial.wire)
  expect trial.take_sent() is [(9, :frozen(_))]
}

test "once wiped, it joins a later registry like any new member" {
  var trial = Trial.after_wipe()
  trial.registrar.install(handover(9, 2, 3), edit trial.wire)
  expect trial.take_sent() == [(9, :installed(0, 2, 0))]
}
