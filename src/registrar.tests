import ./helpers { last_sent, round }
import ./messages { Message }

fn group(attempt: Size) -> Group { Group { round: round(attempt), voters: [attempt] } }

fn Registrar.answer_register(edit self, attempt: Size) -> Message {
  var wire = Wire([0])
  @register(0, group(attempt), edit wire)
  last_sent(wire)
}

fn Registrar.answer_retire(edit self, attempt: Size) -> Message {
  var wire = Wire([0])
  @retire(0, round(attempt), edit wire)
  last_sent(wire)
}

fn history(attempt: Size, floor: Round, earlier: [Size]) -> Message {
  :registered(History {
    from: 0,
    registry: 0,
    round: round(attempt),
    floor,
    groups: earlier.map(group),
  })
}

test "a round learns of the earlier groups, however often it asks" {
  var registrar = Registrar.founder(0)
  expect registrar.answer_register(1) == history(1, no_round, [])
  expect registrar.answer_register(3) == history(3, no_round, [1])
  expect registrar.answer_register(3) == history(3, no_round, [1])
  expect registrar.answer_register(4) == history(4, no_round, [1, 3])
}

test "a late round is refused and isn't recorded" {
  var registrar = Registrar.founder(0)
  _ = registrar.answer_register(3)
  expect registrar.answer_register(2) == :refused(0, round(3))
  expect registrar.answer_register(4) == history(4, no_round, [3])
}

test "retiring drops the groups before a round, and keeps its own" {
  var registrar = Registrar.founder(0)
  for attempt in 1..=3 { _ = registrar.answer_register(attempt) }
  expect registrar.answer_retire(3) == :retired(0, 0, round(3))
  expect registrar.answer_register(4) == history(4, round(3), [3])
}

test "nothing is retired once a higher round has been told of it" {
  var registrar = Registrar.founder(0)
  for attempt in 1..=3 { _ = registrar.answer_register(attempt) }
  expect registrar.answer_retire(2) == :refused(0, round(3))
  expect registrar.answer_register(4) == history(4, no_round, [1, 2, 3])
}

test "only an overtaken leader's heartbeat is answered" {
  var registrar = Registrar.founder(0), wire = Wire([0])
  _ = registrar.answer_register(2)
  registrar.hear_heartbeat(0, round(2), edit wire)
  expect wire.in_flight.is_empty()
  registrar.hear_heartbeat(0, round(1), edit wire)
  expect last_sent(wire) == :refused(0, round(2))
}
