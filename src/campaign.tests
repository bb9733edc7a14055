import ./helpers { proposal, round }
import ./rounds { NodeId }

const first = Group { round: round(1), voters: [10, 11, 12] }
const second = Group { round: round(2), voters: [12, 13, 14] }

// A campaign for round 5, with the wire that it uses.
type Trial { campaign: Campaign, wire: Wire }

fn Trial.new() -> Trial {
  var wire = Wire([0, 1, 2])
  campaign = Campaign.open(Group { round: round(5), voters: [20] }, none, edit wire)
  Trial { campaign, wire }
}

fn Trial.hear_history(
  edit self,
  from: NodeId,
  floor: Round,
  groups: [Group],
  registry: RegistryId = 0,
) {
  @campaign.hear_history(History { from, registry, round: round(5), floor, groups }, edit @wire)
}

fn Trial.hear_promise(edit self, from: NodeId, attempt: Size = 5) {
  @campaign.hear_promise(Promise { from, asked: Consultation { round: round(attempt) }, votes: [] })
}

fn Trial.consulted(self) -> List<NodeId> {
  @wire.in_flight.values().filter(packet => packet.message is :consult(_)).map(packet => packet.to)
}

test "the first round needs only a majority of the registry" {
  var trial = Trial()
  trial.hear_history(0, no_round, [])
  trial.hear_history(0, no_round, [])
  expect not trial.campaign.is_won()
  trial.hear_history(2, no_round, [])
  expect trial.campaign.is_won()
}

test "answers for different registries don't add up to register a round" {
  var trial = Trial()
  trial.hear_history(0, no_round, [])
  trial.wire.add_registry([0, 1, 2])
  trial.wire.install(1)
  trial.hear_history(1, no_round, [], registry: 1)
  trial.hear_history(2, no_round, [])
  expect not trial.campaign.is_won()
  trial.hear_history(0, no_round, [], registry: 1)
  expect trial.campaign.is_won()
}

test "it needs a majority of each group that any registry node names" {
  var trial = Trial()
  trial.hear_history(0, no_round, [first])
  trial.hear_history(1, no_round, [second])
  expect trial.consulted() == [10, 11, 12, 13, 14]
  for voter in [10, 11, 12] { trial.hear_promise(voter) }
  trial.hear_promise(13, attempt: 4)
  expect not trial.campaign.is_won()
  trial.hear_promise(14)
  expect trial.campaign.is_won()
}

test "it skips a group that one registry node has retired" {
  var trial = Trial()
  trial.hear_history(0, no_round, [first, second])
  trial.hear_history(1, round(2), [second])
  expect trial.consulted() == [12, 13, 14]
}

test "the highest vote wins each slot, in any order, and gaps become no-ops" {
  votes = [proposal(2, 2, 22), proposal(1, 2, 12), proposal(1, 0, 10), proposal(3, 0, 30)]
  expect recover(votes) == [:write(30), :no_op, :write(22)]
  expect recover(votes.reversed()) == recover(votes)
  expect recover([]).is_empty()
}
