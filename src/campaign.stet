// A round that its leader is opening. It registers its voters, and then consults the earlier groups
// that the registry names. It proposes nothing.
import ./messages { Consultation, History, Mandate, Promise, Survey }
import ./rounds { Command, Group, NodeId, Proposal, Round, is_majority, no_round }
import ./wire { Wire }

pub type Campaign {
  pub readonly group: Group,
  // The round that its leader is writing in meanwhile.
  pub readonly continuing: Round?,
  histories: List<History> = [],
  // This is fixed once a majority of the registry has answered.
  pub readonly survey: Survey? = none,
  promises: List<Promise> = [],
}

pub fn Campaign.open(group: Group, continuing: Round?, edit wire: Wire) -> Campaign {
  wire.announce(:opened(group))
  wire.send(wire.registry, :register(group))
  Campaign { group, continuing }
}

fn Campaign.consultation(self) -> Consultation {
  Consultation { round: @group.round, continuing: @continuing }
}

pub fn Campaign.hear_history(edit self, history: History, edit wire: Wire) {
  if history.round != @group.round or @survey is not none { return }
  @histories.push_unique(history)
  if not is_majority(@histories.map(heard => heard.from), wire.registry) { return }

  survey = merge(@group.round, @histories)
  wire.announce(:registered(survey))
  @survey = survey
  @ask(edit wire)
}

fn merge(round: Round, histories: [History]) -> Survey {
  var floor = no_round
  for history in histories {
    if history.floor > floor { floor = history.floor }
  }

  var groups = List<Group>()
  for history in histories {
    for group in history.groups {
      if group.round >= floor { groups.push_unique(group) }
    }
  }

  Survey { round, histories, floor, groups }
}

// Asks the registry, or else each voter of the earlier groups that hasn't answered yet.
pub fn Campaign.ask(self, edit wire: Wire) {
  survey = @survey else {
    wire.send(wire.registry, :register(@group))
    return
  }

  var silent = Set.of(survey.groups.flat_map(group => group.voters))
  silent.remove_all(Set.of(@promises.map(promise => promise.from)))
  wire.send(silent.keys(), :consult(@consultation()))
}

pub fn Campaign.hear_promise(edit self, promise: Promise) {
  is_repeat = @promises.any(heard => heard.from == promise.from)
  if promise.asked == @consultation() and not is_repeat { @promises.push(promise) }
}

// Whether it has heard from a majority of every unretired earlier group.
pub fn Campaign.is_won(self) -> Bool {
  survey = @survey else return false
  heard = @promises.map(promise => promise.from)
  survey.groups.all(group => is_majority(heard, group.voters))
}

// The leader's own proposals count as votes, since voters may accept them after they've promised.
pub fn Campaign.mandate(self, own_proposals: [Proposal]) -> Mandate {
  require @is_won()

  survey = @survey else panic("a campaign that's won has a survey")
  log = recover(@promises.flat_map(promise => promise.votes) + own_proposals)
  Mandate { survey, continuing: @continuing, promises: @promises, own_proposals, log }
}

// Gives each slot the command of its highest vote. A gap gets a no-op.
fn recover(votes: [Proposal]) -> List<Command> {
  var highest = List<Proposal?>()
  for vote in votes {
    highest.grow_to(vote.slot + 1, none)
    is_outranked = highest[vote.slot] is some(other) and other.round > vote.round
    if not is_outranked { highest[vote.slot] = vote }
  }

  highest.map(vote => vote?.command else :no_op)
}
