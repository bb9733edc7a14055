// The story of a run, with a line for each event.
import ./messages { Handover, Message, Notice }
import ./records { Machine }
import ./rounds { DiskId, Group, NodeId, RegistryId, Round }

pub type Detail = nothing | events | messages

pub type Timeline { detail: Detail, pub readonly text: Text = "" }

pub fn Timeline.new(detail: Detail) -> Timeline { Timeline { detail } }

pub fn Timeline.add(edit self, tick: Int, line: Str) {
  if @detail != :nothing { @text.add("{"{tick}".pad_start(6)}  {line}\n") }
}

pub fn Timeline.add_notice(
  edit self,
  tick: Int,
  notice: Notice,
  machines: [Machine],
  registries: [List<NodeId>],
) {
  if @detail == :nothing { return }
  names = Names { machines }
  deed = match notice {
    :opened(group) => "opens round {names.group(group)}"
    :registered(survey) => {
      registrars = names.nodes(survey.histories.map(history => history.from))
      groups =
        survey.groups.sorted_by(group => group.round).map(group => names.group(group)).join(", ")
      duty = if groups.is_empty() { "has no group to consult" } else { "must consult {groups}" }
      "has registered {names.round(survey.round)} with {registrars}, and {duty}"
    }
    :consulted(mandate) => {
      voters = names.nodes(mandate.promises.map(promise => promise.from))
      heard = if voters.is_empty() { "" } else { "has heard from {voters}, and " }
      slots = mandate.log.size.with_noun("slot", "slots")
      "{heard}starts writing in {names.round(mandate.survey.round)}, with {slots} to copy"
    }
    // A slot is chosen again in each later round, so the simulator adds just the first time.
    :chosen(_) => return
    :withdrawn(_, _) => return
    :copied(round) => "has copied the log into {names.round(round)}"
    :retired(round) => "has retired every group before {names.round(round)}"
    :frozen(legacy) => "has frozen {names.registry(legacy.registry, registries)}"
    :installed(_, registry) => "has installed {names.registry(registry, registries)}"
    :stood_down(_, higher) => "stands down for {names.round(higher)}"
  }

  @add(tick, "{names.node(notice.sender())} {deed}")
}

// This is called for every packet, so the test is inline and the wording isn't.
pub inline fn Timeline.add_message(
  edit self,
  tick: Int,
  to: NodeId,
  message: Message,
  machines: [Machine],
  is_lost: Bool,
) {
  if @detail != :messages { return }
  names = Names { machines }
  content = names.message(message)
  fate = if is_lost { " (lost)" } else { "" }
  @add(tick, "  {names.node(message.sender())} -> {names.node(to)}: {content}{fate}")
}

// Registries are counted from 1 here. The first goes without saying, since most runs have no other.
fn in_registry(registry: RegistryId) -> Text {
  if registry == 0 { "" } else { " in registry {registry + 1}" }
}

// The same goes for a machine's disks.
fn on_disk(disk: DiskId) -> Text {
  if disk == 0 { "" } else { " on disk {disk + 1}" }
}

fn describe(handover: Handover) -> Text {
  groups = handover.ledger.groups.size.with_noun("group", "groups")
  "registry {handover.registry + 1}, with {groups}"
}

// Puts nodes, and whatever mentions them, into words.
type Names { machines: [Machine] }

fn Names.node(self, id: NodeId) -> Str { @machines[id].name }

// Such as 2.3/ann. Rosters are counted from 1 here.
fn Names.round(self, round: Round) -> Text {
  "{round.version + 1}.{round.attempt}/{@node(round.leader)}"
}

fn Names.group(self, group: Group) -> Text { "{@round(group.round)} ({@nodes(group.voters)})" }

fn Names.registry(self, id: RegistryId, registries: [List<NodeId>]) -> Text {
  "registry {id + 1} ({@nodes(registries[id])})"
}

fn Names.nodes(self, ids: [NodeId]) -> Text { ids.sorted().map(id => @node(id)).join(" ") }

fn Names.message(self, message: Message) -> Text {
  match message {
    :register(registry, group) => "register {@group(group)}{in_registry(registry)}"
    :registered(history) => {
      groups = history.groups.size.with_noun("group", "groups")
      "registered {@round(history.round)}{in_registry(history.registry)}, after {groups}"
    }
    :retire(registry, round) => "retire before {@round(round)}{in_registry(registry)}"
    :retired(_, registry, round) => "retired before {@round(round)}{in_registry(registry)}"
    :freeze(_, registry) => "freeze registry {registry + 1}"
    :frozen(handover) => "frozen {describe(handover)}"
    :install(handover) => "install {describe(handover)}"
    :installed(_, registry, disk) => "installed registry {registry + 1}{on_disk(disk)}"
    :fetch(_, registry) => "fetch registry {registry + 1}"
    :fetched(handover) => "fetched {describe(handover)}"
    :recover(_, registry) => "recover registry {registry + 1}"
    :recovered(handover, _) => "recovered {describe(handover)}"
    :consult(asked) => "consult {@round(asked.round)}"
    :promised(promise) => {
      "promised {@round(promise.asked.round)}, with {promise.votes.size.with_noun("vote", "votes")}"
    }
    :propose(proposal) => "propose slot {proposal.slot} in {@round(proposal.round)}"
    :voted(_, proposal, disk) =>
      "voted for slot {proposal.slot} in {@round(proposal.round)}{on_disk(disk)}"
    :heartbeat(registry, round) => "heartbeat {@round(round)}{in_registry(registry)}"
    :refused(_, higher) => "refused, having seen {@round(higher)}"
  }
}
