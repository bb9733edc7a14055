import ./helpers { in_flight, last_sent }
import ./messages { Consultation, History, Promise }
import ./rounds { Proposal }

// Node 0 is the whole registry, and node 10 is the only voter.
fn new_wire() -> Wire {
  var wire = Wire([0])
  wire.add_roster([10])
  wire
}

// Leader 9, and the wire that it uses.
type Trial { leader: Leader = Leader(9, [8, 9]), wire: Wire = new_wire() }

fn Trial.register(edit self, earlier: [Group]) -> Group {
  @leader.open_round(edit @wire)
  round = @leader.highest
  history = History { from: 0, registry: 0, round, floor: no_round, groups: earlier }
  @leader.receive(:registered(history), edit @wire)
  Group(round, @wire.bulletin.latest_roster().voters)
}

test "a write made during a change goes to the old voters, and is carried into the new round" {
  var trial = Trial {}
  first = trial.register([])
  trial.wire.add_roster([20])
  second = trial.register([first])
  expect trial.leader.stage() == :registered
  trial.leader.submit(:write(7), edit trial.wire)
  early = Proposal { round: first.round, slot: 0, command: :write(7) }
  expect last_sent(trial.wire) == :propose(early)

  // The voter promised before that proposal reached it.
  asked = Consultation { round: second.round, continuing: first.round }
  trial.leader.receive(:promised(Promise { from: 10, asked, votes: [] }), edit trial.wire)
  expect trial.leader.stage() == :consulted
  expect last_sent(trial.wire) == :propose(Proposal { ..early, round: second.round })

  trial.leader.receive(:voted(10, early, 0), edit trial.wire)
  expect trial.wire.take_notices().last() == :chosen(early)
}

test "it stands down for a higher round, and outbids it next time" {
  var trial = Trial {}
  first = trial.register([])
  trial.leader.receive(:refused(0, first.round), edit trial.wire)
  expect trial.leader.stage() is not none
  higher = Round { version: 0, attempt: 5, leader: 99 }
  trial.leader.receive(:refused(0, higher), edit trial.wire)
  expect trial.leader.stage() is none
  expect trial.register([]).round > higher
}

test "it uses no round again after a crash" {
  var trial = Trial {}
  first = trial.register([])
  trial.leader.crash()
  expect trial.leader.stage() is none
  expect trial.register([]).round > first.round
}

fn Trial.beat(edit self, count: Int) {
  for _ in 0..count { @leader.beat(edit @wire) }
}

test "it takes over when the highest round's heartbeats stop" {
  var trial = Trial {}
  current = Round { version: 0, attempt: 2, leader: 8 }
  for _ in 0..3 {
    trial.leader.receive(:heartbeat(0, current), edit trial.wire)
    trial.beat(5)
  }

  expect trial.leader.stage() is none
  trial.leader.receive(:heartbeat(0, Round { ..current, attempt: 1 }), edit trial.wire)
  trial.beat(1)
  expect trial.leader.stage() == :opened and trial.leader.highest > current
}

test "each beat repeats a request that's unanswered" {
  var trial = Trial {}
  trial.beat(6)
  request = last_sent(trial.wire)
  trial.wire = new_wire()
  trial.beat(1)
  heartbeat = Message.heartbeat(0, trial.leader.highest)
  expect in_flight(trial.wire).map(packet => (packet.to, copy packet.message.value))
    == [(8, heartbeat), (0, heartbeat), (0, request)]
}
