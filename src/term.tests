import ./helpers { in_flight, last_sent, proposal, round }
import ./messages { Message, Survey }
import ./packets { Packet }
import ./rounds { no_round }

// A term in round 5 that inherits writes 0 and 1, with the wire that it uses.
type Trial { term: Term, wire: Wire }

fn Trial.new() -> Trial {
  survey = Survey { registry: 0, round: round(5), histories: [], floor: no_round, groups: [] }
  log: List<Command> = [:write(0), :write(1)]
  mandate = Mandate { survey, continuing: none, promises: [], own_proposals: [], log }
  var wire = Wire([0, 1, 2])
  term = Term.begin(Group(round(5), [10, 11, 12]), mandate, edit wire)
  _ = wire.take_notices()
  Trial { term, wire }
}

fn Trial.hear_votes(edit self, voters: [NodeId], slot: Size, attempt: Size = 5, disk: DiskId = 0) {
  for voter in voters {
    @term.hear_vote(voter, proposal(attempt, slot, slot), disk, edit @wire)
  }
}

test "new writes follow the inherited log, and none is proposed twice" {
  var trial = Trial()
  for write in [2, 1, 2] { trial.term.submit(:write(write), edit trial.wire) }
  expect trial.term.proposals() == [proposal(5, 0, 0), proposal(5, 1, 1), proposal(5, 2, 2)]
}

test "a command is chosen by a majority of this round's own voters" {
  var trial = Trial()
  trial.hear_votes([10, 10, 99], 0)
  trial.hear_votes([11], 0, attempt: 4)
  expect trial.wire.take_notices().is_empty()
  trial.hear_votes([11, 12], 0)
  expect trial.wire.take_notices() == [:chosen(proposal(5, 0, 0))]
}

test "earlier groups are retired after every inherited slot is chosen, by a registry majority" {
  var trial = Trial()
  trial.term.submit(:write(2), edit trial.wire)
  trial.hear_votes([10, 11], 1)
  expect not trial.term.has_announced_copy
  trial.hear_votes([11, 12], 0)
  expect last_sent(trial.wire) == :retire(0, round(5))
  for _ in 0..2 { trial.term.hear_retired(0, 0, edit trial.wire) }
  expect not trial.term.is_retired
  trial.term.hear_retired(1, 0, edit trial.wire)
  expect trial.wire.take_notices().last() == :retired(round(5))
}

test "answers for different registries don't add up to retire the groups" {
  var trial = Trial()
  for slot in 0..2 { trial.hear_votes([10, 11], slot) }
  trial.term.hear_retired(0, registry: 0, edit trial.wire)
  trial.wire.add_registry([0, 1, 2])
  trial.wire.install(1)
  trial.term.hear_retired(1, registry: 1, edit trial.wire)
  trial.term.hear_retired(2, registry: 0, edit trial.wire)
  expect not trial.term.is_retired
  trial.term.hear_retired(0, registry: 1, edit trial.wire)
  expect trial.term.is_retired
}

test "only unanswered proposals are sent again" {
  var trial = Trial(), wire = Wire([0, 1, 2])
  trial.hear_votes([10], 0)
  trial.hear_votes([10, 11], 1)
  trial.term.resend(edit wire)
  expect in_flight(wire)
    == [11, 12].map(to => Packet { to, message: Frozen.of(Message.propose(proposal(5, 0, 0))) })
}

fn Trial.resent_slots(edit self) -> List<Size> {
  var wire = Wire([0, 1, 2])
  @term.resend(edit wire)
  in_flight(wire).filter_map(packet => {
    if packet.to == 12 and packet.message is :propose(sent) { sent.slot } else { none }
  })
}

test "after ten beats with nothing chosen, only the oldest slots are proposed again" {
  var trial = Trial()
  for write in 2..100 { trial.term.submit(:write(write), edit trial.wire) }
  for _ in 0..10 { expect trial.resent_slots().size == 100 }
  expect trial.resent_slots() == List.filled_by(64, slot => Size(slot))
  trial.hear_votes([10], 0)
  expect trial.resent_slots().size == 64
  trial.hear_votes([11], 0)
  expect trial.resent_slots() == List.filled_by(99, slot => Size(slot + 1))
}

test "an erased vote helps to choose a slot, but not to copy it" {
  var trial = Trial()
  trial.hear_votes([10, 11], 0)
  _ = trial.wire.take_notices()
  trial.wire.swap_disk(10)
  trial.hear_votes([10, 11], 1)
  expect trial.wire.take_notices() == [:chosen(proposal(5, 1, 1))]
  trial.hear_votes([12], 0)
  expect not trial.term.has_announced_copy
  trial.hear_votes([10], 1, disk: 1)
  expect trial.wire.take_notices() == [:copied(round(5))]
}

test "when a wipe undoes the copy, retiring waits until it's made again" {
  var trial = Trial()
  for slot in 0..2 { trial.hear_votes([10, 11], slot) }
  _ = trial.wire.take_notices()
  trial.wire.swap_disk(10)
  first_ticket = trial.wire.next_ticket()
  trial.term.resend(edit trial.wire)
  expect trial.wire.next_ticket() == first_ticket + 2
  expect last_sent(trial.wire) == :propose(proposal(5, 1, 1))

  for member in [0, 1] { trial.term.hear_retired(NodeId(member), 0, edit trial.wire) }
  trial.hear_votes([10], 0, disk: 1)
  expect not trial.term.is_retired
  trial.hear_votes([10], 1, disk: 1)
  expect trial.wire.take_notices() == [:retired(round(5))]
}
