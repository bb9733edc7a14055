import ./helpers { in_flight, proposal, round }
import ./messages { Registration }
import ./rounds { NodeId }

fn first() -> Group { Group(round(1), [10, 11, 12]) }
fn second() -> Group { Group(round(2), [12, 13, 14]) }

// A campaign for round 5, with the wire that it uses.
type Trial { campaign: Campaign, wire: Wire }

fn Trial.new() -> Trial {
  var wire = Wire([0, 1, 2])
  campaign = Campaign.open(Group(round(5), [20]), none, edit wire)
  Trial { campaign, wire }
}

fn Trial.hear_history(
  edit self,
  from: NodeId,
  floor: Round,
  groups: [Group],
  registry: RegistryId = 0,
) {
  @campaign.hear_history(History { from, registry, round: round(5), floor, groups }, edit @wire)
}

fn Trial.hear_promise(edit self, from: NodeId, attempt: Size = 5) {
  @campaign.hear_promise(Promise { from, asked: Consultation { round: round(attempt) }, votes: [] })
}

fn Trial.consulted(self) -> List<NodeId> {
  in_flight(@wire).filter(packet => packet.message is :consult(_)).map(packet => packet.to)
}

test "the first round needs only a majority of the registry" {
  var trial = Trial()
  trial.hear_history(0, no_round, [])
  trial.hear_history(0, no_round, [])
  expect not trial.campaign.is_won()
  trial.hear_history(2, no_round, [])
  expect trial.campaign.is_won()
}

test "answers for different registries don't add up to register a round" {
  var trial = Trial()
  trial.hear_history(0, no_round, [])
  trial.wire.add_registry([0, 1, 2])
  trial.wire.install(1)
  trial.hear_history(1, no_round, [], registry: 1)
  trial.hear_history(2, no_round, [])
  expect not trial.campaign.is_won()
  trial.hear_history(0, no_round, [], registry: 1)
  expect trial.campaign.is_won()
}

test "an answer that's taken back doesn't count, whenever it arrives" {
  var trial = Trial()
  trial.hear_history(0, no_round, [])
  trial.wire.announce(:withdrawn(Registration { member: 0, registry: 0, round: round(5) }, 1))
  for member in [1, 0] { trial.hear_history(NodeId(member), no_round, []) }
  expect not trial.campaign.is_won()
  again = History { from: 0, registry: 0, round: round(5), floor: no_round, groups: [], disk: 1 }
  trial.campaign.hear_history(again, edit trial.wire)
  expect trial.campaign.is_won()
}

test "it needs a majority of each group that any registry node names" {
  var trial = Trial()
  trial.hear_history(0, no_round, [first()])
  trial.hear_history(1, no_round, [second()])
  expect trial.consulted() == [10, 11, 12, 13, 14]
  for voter in [10, 11, 12] { trial.hear_promise(voter) }
  trial.hear_promise(13, attempt: 4)
  expect not trial.campaign.is_won()
  trial.hear_promise(14)
  expect trial.campaign.is_won()
}

test "it's won once it has both the groups and their promises, in either order" {
  var trial = Trial()
  for voter in [10, 11] { trial.hear_promise(voter) }
  expect not trial.campaign.is_won()
  for registrar in [0, 1] { trial.hear_history(NodeId(registrar), no_round, [first()]) }
  expect trial.campaign.is_won()
}

test "it skips a group that one registry node has retired" {
  var trial = Trial()
  trial.hear_history(0, no_round, [first(), second()])
  trial.hear_history(1, round(2), [second()])
  expect trial.consulted() == [12, 13, 14]
}

test "the highest vote wins each slot, in any order, and gaps become no-ops" {
  votes = [proposal(2, 2, 22), proposal(1, 2, 12), proposal(1, 0, 10), proposal(3, 0, 30)]
  expect rebuild_log(votes) == [:write(30), :no_op, :write(22)]
  expect rebuild_log(votes.reversed()) == rebuild_log(votes)
  expect rebuild_log([]).is_empty()
}

// It has to consult one group, and has heard from voter 10, which lost two slots of that attempt.
fn Trial.after_wipe(group: Group, lost_attempt: Size) -> Trial {
  var trial = Trial()
  for registrar in [0, 1] { trial.hear_history(NodeId(registrar), no_round, [group]) }
  trial.hear_votes(10, [], Extent { round: round(lost_attempt), slots: 2 })
  trial
}

fn Trial.hear_votes(edit self, from: NodeId, votes: [Proposal], lost: Extent? = none) {
  asked = Consultation { round: round(5) }
  @campaign.hear_promise(Promise { from, asked, votes, lost: lost.map(each => Frozen.of(each)) })
}

test "a wiped voter's answer isn't enough while a slot that it may have lost is missing" {
  var trial = Trial.after_wipe(first(), lost_attempt: 2)
  trial.hear_votes(11, [proposal(2, 0, 20), proposal(1, 1, 11), proposal(2, 2, 22)])
  expect not is_complete(trial.campaign.mandate([]))
  trial.hear_votes(12, [])
  expect is_complete(trial.campaign.mandate([]))
}

test "other voters and the leader's own proposals can make up for a wiped voter" {
  var trial = Trial.after_wipe(first(), lost_attempt: 1)
  trial.hear_votes(11, [proposal(1, 0, 10)])
  expect not is_complete(trial.campaign.mandate([]))
  expect is_complete(trial.campaign.mandate([proposal(1, 1, 11)]))
}

test "a wiped voter has lost nothing of a round that started writing later" {
  var trial = Trial.after_wipe(Group { ..first(), round: round(2) }, lost_attempt: 1)
  trial.hear_votes(11, [])
  expect is_complete(trial.campaign.mandate([]))
}

test "in a group of two, either voter has all that was chosen" {
  var trial = Trial.after_wipe(Group(round(1), [10, 11]), lost_attempt: 1)
  trial.hear_votes(11, [])
  expect is_complete(trial.campaign.mandate([]))
}
