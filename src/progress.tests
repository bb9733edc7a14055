import ./helpers { proposal, round }
import ./messages { Consultation }
import ./rounds { Group }

fn after(messages: [Message]) -> Progress {
  var progress = Progress {}
  for message in messages { progress.note_message(message) }
  progress
}

fn consult(attempt: Size, continuing: Size? = none) -> Message {
  :consult(Consultation { round: round(attempt), continuing: continuing.map(round) })
}

fn open_attempts(messages: [Message]) -> List<Int> {
  [1, 2, 3, 4].filter(attempt => after(messages).is_open(round(attempt)))
}

test open_attempts {
  []                             => [1, 2, 3, 4]
  [consult(3)]                   => [3, 4]
  [consult(3, 1), consult(3, 1)] => [1, 3, 4]
  [consult(3, 1), consult(4, 1)] => [1, 4]
  [consult(2), consult(3, 1)]    => [3, 4]
  [consult(3, 1), consult(2)]    => [3, 4]
  [consult(3, 1), :propose(proposal(1, 0, 0))] => [1, 3, 4]
  [consult(3, 1), :propose(proposal(3, 0, 0))] => [3, 4]
}

test "it counts the slots of the highest round that has written" {
  proposals = [proposal(1, 7, 0), proposal(2, 1, 0), proposal(2, 0, 0), proposal(1, 8, 0)]
  expect after(proposals.map(each => Message.propose(each))).written
    == Extent { round: round(2), slots: 2 }
}

fn register(registry: RegistryId, attempt: Size) -> Message {
  :register(registry, Group(round(attempt), []))
}

test "it has the requests to the latest registry" {
  first: List<Message> = [
    register(0, 1),
    register(0, 2),
    register(0, 3),
    :retire(0, round(2)),
    :freeze(9, 0),
  ]
  expect after(first).requests
    == Requests { floor: round(2), rounds: [round(2), round(3)], is_freezing: true }
  expect after(first + [register(1, 3)]).requests == Requests { registry: 1, rounds: [round(3)] }
}
