// The story of a run, with a line for each event.
import ./messages { Message, Notice }
import ./rounds { Group, NodeId, Round }

pub type Detail = nothing | events | messages

pub type Timeline {
  detail: Detail,
  // Every node's, by id.
  names: List<Text>,
  pub readonly text: Text = "",
}

pub fn Timeline.new(detail: Detail, names: [Text]) -> Timeline { Timeline { detail, names } }

pub fn Timeline.add_node(edit self, name: Str) { @names.push(name) }

pub fn Timeline.add(edit self, tick: Int, line: Str) {
  if @detail != :nothing { @text.add("{"{tick}".pad_start(6)}  {line}\n") }
}

pub fn Timeline.add_notice(edit self, tick: Int, notice: Notice) {
  deed = match notice {
    :opened(group) => "opens round {@group(group)}"
    :registered(survey) => {
      registrars = @nodes(survey.histories.map(history => history.from))
      groups = survey.groups.sorted_by(group => group.round).map(group => @group(group)).join(", ")
      duty = if groups.is_empty() { "has no group to consult" } else { "must consult {groups}" }
      "has registered {@round(survey.round)} with {registrars}, and {duty}"
    }
    :consulted(mandate) => {
      voters = @nodes(mandate.promises.map(promise => promise.from))
      heard = if voters.is_empty() { "" } else { "has heard from {voters}, and " }
      slots = mandate.log.size.with_noun("slot", "slots")
      "{heard}starts writing in {@round(mandate.survey.round)}, with {slots} to copy"
    }
    // A slot is chosen again in each later round, so the simulator adds just the first time.
    :chosen(_) => return
    :copied(round) => "has copied the log into {@round(round)}"
    :retired(round) => "has retired every group before {@round(round)}"
    :stood_down(_, higher) => "stands down for {@round(higher)}"
  }

  @add(tick, "{@names[notice.sender()]} {deed}")
}

pub fn Timeline.add_message(edit self, tick: Int, to: NodeId, message: Message, is_lost: Bool) {
  if @detail != :messages { return }
  content = match message {
    :register(group) => "register {@group(group)}"
    :registered(history) => {
      "registered {@round(history.round)}, after {history.groups.size.with_noun("group", "groups")}"
    }
    :retire(round) => "retire before {@round(round)}"
    :retired(_, round) => "retired before {@round(round)}"
    :consult(asked) => "consult {@round(asked.round)}"
    :promised(promise) => {
      "promised {@round(promise.asked.round)}, with {promise.votes.size.with_noun("vote", "votes")}"
    }
    :propose(proposal) => "propose slot {proposal.slot} in {@round(proposal.round)}"
    :voted(_, proposal) => "voted for slot {proposal.slot} in {@round(proposal.round)}"
    :heartbeat(round) => "heartbeat {@round(round)}"
    :refused(_, higher) => "refused, having seen {@round(higher)}"
  }

  fate = if is_lost { " (lost)" } else { "" }
  @add(tick, "  {@names[message.sender()]} -> {@names[to]}: {content}{fate}")
}

// Such as 2.3/ann. Rosters are counted from 1 here.
fn Timeline.round(self, round: Round) -> Text {
  "{round.version + 1}.{round.attempt}/{@names[round.leader]}"
}

fn Timeline.group(self, group: Group) -> Text { "{@round(group.round)} ({@nodes(group.voters)})" }

fn Timeline.nodes(self, ids: [NodeId]) -> Text { ids.sorted().map(id => copy @names[id]).join(" ") }
