import ./helpers { last_sent, proposal, round }

// The votes that it reports, or none if it refuses.
fn Voter.reports(edit self, attempt: Size, continuing: Size? = none) -> List<Proposal>? {
  var wire = Wire([])
  @consult(Consultation { round: round(attempt), continuing: continuing.map(round) }, edit wire)
  if last_sent(wire) is :promised(promise) { promise.votes } else { none }
}

fn Voter.accepts(edit self, attempt: Size, slot: Size, write: Size) -> Bool {
  var wire = Wire([])
  @vote(proposal(attempt, slot, write), edit wire)
  last_sent(wire) == :voted(@id, proposal(attempt, slot, write), 0)
}

test "a promise reports the highest vote for each slot, and closes earlier rounds" {
  var voter = Voter(0)
  expect voter.accepts(1, 0, 10) and voter.accepts(1, 1, 11) and voter.accepts(2, 0, 20)
  expect voter.reports(4) == [proposal(2, 0, 20), proposal(1, 1, 11)]
  expect not voter.accepts(3, 2, 30)
  expect voter.reports(3) is none
  expect voter.accepts(4, 2, 40)
}

test "a leader can go on writing in its old round while it opens new ones" {
  var voter = Voter(0)
  expect voter.reports(3, continuing: 1) is not none
  expect voter.accepts(1, 0, 10) and not voter.accepts(2, 0, 20)
  expect voter.reports(4, continuing: 1) is not none
  expect voter.accepts(1, 1, 11) and not voter.accepts(3, 1, 30)
}

test "another leader's promise closes the old round for good" {
  var voter = Voter(0)
  expect voter.reports(2) is not none
  expect voter.reports(3, continuing: 1) is not none
  expect not voter.accepts(1, 0, 10)
}

test "a late vote in the old round doesn't hide one in the new round" {
  var voter = Voter(0)
  _ = voter.reports(2, continuing: 1)
  expect voter.accepts(2, 0, 20) and voter.accepts(1, 0, 10)
  expect voter.reports(3) == [proposal(2, 0, 20)]
}

test "a wiped voter has no votes, says what it may have lost, and reopens no round" {
  var wire = Wire([])
  wire.send([], :propose(proposal(1, 4, 10)))
  wire.send([], :consult(Consultation { round: round(3), continuing: round(1) }))
  var voter = Voter.wiped(0, wire.bulletin.progress)
  expect voter.reports(2) is none and not voter.accepts(2, 0, 20)
  expect voter.accepts(1, 5, 11)
  voter.consult(Consultation { round: round(4) }, edit wire)
  expect last_sent(wire) is :promised(promise)
    and promise.votes == [proposal(1, 5, 11)]
    and promise.lost?.value == Extent { round: round(1), slots: 5 }
}
