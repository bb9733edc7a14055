// Judges a run by the spec's rules, from the traffic alone. It calls nothing of the nodes' own.
import ./helpers
import ./messages { Consultation, History, Message, Notice, Promise }
import ./packets { Packet }
import ./rounds { Command, Group, NodeId, Proposal, RegistryId, Round, no_round }

// A node, and the registry that it acted for.
type Member = (NodeId, RegistryId)

// What had reached a round's leader before the round acted.
data Hearing {
  registrars: Set<Member> = Set(),
  // The highest earlier round that one of them said the groups were dropped for, if they were.
  floor: Round = no_round,
  voters: Set<NodeId> = Set(),
}

pub type Referee {
  pub registries: List<List<NodeId>>,
  // Those that have been handed a registry's records, and those that have handed them over.
  heirs: Set<Member> = Set(),
  frozen: Set<Member> = Set(),
  // The heirs that haven't been wiped since, and those that have been sent another member's
  // records.
  holders: Set<Member> = Set(),
  restored: Set<Member> = Set(),
  voters: Map<Round, List<NodeId>> = Map(),
  registered_by: Map<Round, Set<Member>> = Map(),
  // The rounds whose leaders have said that they're registered.
  surveyed: Set<Round> = Set(),
  // The registry nodes that have dropped the groups before each round.
  retired_by: Map<Round, Set<Member>> = Map(),
  // The first registry that each round has asked to do that.
  asked_to_retire: Map<Round, RegistryId> = Map(),
  hearings: Map<Round, Hearing> = Map(),
  // The rounds that have proposed, or asked to retire groups.
  acted: Set<Round> = Set(),
  votes: Map<Proposal, Set<NodeId>> = Map(),
  // Those of the votes for each round and slot that no wipe has erased.
  kept_votes: Map<(Round, Size), Set<NodeId>> = Map(),
  // The slots that each round has to copy.
  copy_sizes: Map<Round, Size> = Map(),
  chosen: Set<Proposal> = Set(),
  pub readonly log: Map<Size, Command> = Map(),
  // The highest round that has sent anything to each machine.
  last_needed: Map<NodeId, Round> = Map(),
}

pub fn Referee.new(registry_size: Int) -> Referee {
  Referee { registries: [List.filled_by(registry_size, id => NodeId(id))] }
}

fn Referee.is_majority_of(self, registry: RegistryId, heard: Set<Member>) -> Bool {
  members = @registries[registry]
  members.count(id => heard.has((id, registry))) > members.size / 2
}

fn Referee.is_majority(self, heard: Set<Member>) -> Bool {
  heard.any(member => @is_majority_of(member.1, heard))
}

// A member answers only once it has the records, and registers and retires only until it's frozen.
fn Referee.check_member(edit self, message: Message) {
  (registry, is_serving) = match message {
    :registered(history) => (history.registry, true)
    :retired(_, registry, _) => (registry, true)
    :frozen(handover) => (handover.registry, false)
    :installed(_, registry, _) => (registry, false)
    else => return
  }

  member = (message.sender(), registry)
  expect registry == 0 or @heirs.has(member)
  expect not (is_serving and @frozen.has(member))
  if message is :frozen(_) { @frozen.add(member) }
}

fn Referee.is_quorum(self, round: Round, heard: Set<NodeId>) -> Bool {
  group = @voters[round]
  heard.intersection(Set.of(group)).size > group.size / 2
}

pub fn Referee.see_sent(edit self, packet: Packet) {
  @check_member(packet.message)
  match packet.message {
    :register(_, group) =>
      expect @voters.get_or_insert(group.round, group.voters) == group.voters.value
    :registered(history) =>
      @registered_by.get_or_insert(history.round, Set()).add((history.from, history.registry))
    :retire(registry, round) => {
      @acted.add(round)
      _ = @asked_to_retire.get_or_insert(round, registry)
    }
    :retired(from, registry, round) => @retired_by.get_or_insert(round, Set()).add((from, registry))
    :consult(asked) => @note_need(packet.to, asked.round)
    :propose(proposal) => {
      @note_need(packet.to, proposal.round)
      @acted.add(proposal.round)
    }
    :voted(from, proposal, _) => @count_vote(from, proposal)
    else => {}
  }
}

pub fn Referee.see_delivered(edit self, packet: Packet) {
  message = packet.message
  if message is :install(handover) | :fetched(handover) {
    @heirs.add((packet.to, handover.registry))
    @holders.add((packet.to, handover.registry))
  }

  if message is :recovered(handover, _) {
    @heirs.add((packet.to, handover.registry))
    @holders.add((packet.to, handover.registry))
    @restored.add((packet.to, handover.registry))
  }

  if message is :promised(promise) and not @acted.has(promise.asked.round) {
    @hearings.get_or_insert(promise.asked.round, Hearing {}).voters.add(promise.from)
  }

  if message is :registered(history) and not @acted.has(history.round) {
    has_dropped = @has_dropped((history.from, history.registry), history.floor)
    edit hearing = @hearings.get_or_insert(history.round, Hearing {})
    hearing.registrars.add((history.from, history.registry))
    if has_dropped and hearing.floor < history.floor < history.round {
      hearing.floor = history.floor
    }
  }
}

// The member has retired the groups before the floor, or was handed records without them. One
// that's been wiped may act on a request that it was never sent again.
fn Referee.has_dropped(self, member: Member, floor: Round) -> Bool {
  nodes = @retired_by.get(floor) else Set()
  nodes.any(node => node == member or node.1 < member.1)
    or (@asked_to_retire.get(floor) is some(registry)
      and @restored.any(node => registry <= node.1 and (node == member or node.1 < member.1)))
}

pub fn Referee.see_wipe(edit self, machine: NodeId) {
  @holders.retain(member => member.0 != machine)
  for _, edit voters in @kept_votes { voters.swap_remove(machine) }
}

pub fn Referee.see_notice(edit self, notice: Notice) {
  match notice {
    :registered(survey) => {
      expect @is_majority(@registered_by[survey.round])
      @surveyed.add(survey.round)
    }
    :withdrawn(registration, _) => {
      expect not @surveyed.has(registration.round)
      edit members = @registered_by.get(registration.round) else return
      members.swap_remove((registration.member, registration.registry))
    }
    :consulted(mandate) => @copy_sizes[mandate.survey.round] = mandate.log.size
    :copied(round) | :retired(round) => @check_copy(round)
    else => {}
  }
}

// A majority of the round's voters has each slot that it copied, on the disks that they have now.
pub fn Referee.check_copy(self, round: Round) {
  for slot in 0..@copy_sizes[round] {
    expect @kept_votes.get((round, slot)) is some(voters) and @is_quorum(round, voters)
  }
}

pub fn Referee.see_installed(self, registry: RegistryId) {
  expect @is_majority_of(registry, @holders)
}

fn Referee.note_need(edit self, machine: NodeId, round: Round) {
  edit last = @last_needed.get_or_insert(machine, round)
  if round > last { last = round }
}

// Each position keeps one chosen command, whether or not any leader learns of it.
fn Referee.count_vote(edit self, from: NodeId, proposal: Proposal) {
  @votes.get_or_insert(proposal, Set()).add(from)
  @kept_votes.get_or_insert((proposal.round, proposal.slot), Set()).add(from)
  if not @is_quorum(proposal.round, @votes[proposal]) { return }
  @chosen.add(proposal)
  expect @log.get_or_insert(proposal.slot, proposal.command) == proposal.command
}

// The rounds that acted before they'd heard from a majority of the registry, and from a quorum of
// every unretired earlier group.
pub fn Referee.hasty_rounds(self) -> List<Round> {
  @acted.keys().filter(round => not @has_consulted(round))
}

fn Referee.has_consulted(self, round: Round) -> Bool {
  hearing = @hearings.get(round) else return false
  @is_majority(hearing.registrars) and @registered_by.all((earlier, registrars) => {
    is_owed = hearing.floor <= earlier < round and @is_majority(registrars)
    not is_owed or @is_quorum(earlier, hearing.voters)
  })
}

// The round `floor` has chosen all that earlier ones did, and no later one has needed the machines.
// Each registry that had one of them has passed its records to a majority of the next.
pub fn Referee.check_disposal(self, floor: Round, machines: Set<NodeId>) {
  for proposal in @chosen {
    if proposal.round < floor { expect @chosen.has(Proposal { ..proposal, round: floor }) }
  }

  for machine in machines {
    expect not (@last_needed.get(machine) is some(round) and round > floor)
    for registry, members in @registries {
      if members.has(machine) {
        expect @is_majority_of(registry, @frozen) and @is_majority_of(registry + 1, @heirs)
      }
    }
  }
}

// The rest tries the referee on forged traffic. Node 0 is the whole registry, and the round of
// attempt n has voter 10 + n.

fn Referee.pass(edit self, message: Message) {
  packet = Packet { to: 0, message: Frozen.of(message) }
  @see_sent(packet)
  @see_delivered(packet)
}

fn Referee.register(edit self, attempt: Size, floor: Round = no_round) {
  round = helpers.round(attempt)
  @pass(:register(0, Group(round, [10 + attempt])))
  @pass(:registered(History { from: 0, registry: 0, round, floor, groups: [] }))
}

fn Referee.consult(edit self, attempt: Size, earlier: Size) {
  asked = Consultation { round: helpers.round(attempt) }
  @pass(:promised(Promise { from: 10 + earlier, asked, votes: [] }))
}

fn Referee.propose(edit self, attempt: Size) { @pass(:propose(helpers.proposal(attempt, 0, 0))) }

fn Referee.retire(edit self, attempt: Size) {
  @pass(:retire(0, helpers.round(attempt)))
  @pass(:retired(0, 0, helpers.round(attempt)))
}

fn Referee.hasty_attempts(self) -> List<Size> { @hasty_rounds().map(round => round.attempt) }

test "a round can't excuse itself by retiring the groups that it skipped" {
  var referee = Referee(1)
  referee.register(1)
  referee.register(2)
  referee.retire(2)
  expect referee.hasty_attempts() == [2]
  referee.propose(2)
  expect referee.hasty_attempts() == [2]
}

test "a round isn't excused by a higher one" {
  var referee = Referee(1)
  referee.register(1)
  referee.register(3)
  referee.consult(3, earlier: 1)
  referee.retire(3)
  referee.register(2, floor: helpers.round(3))
  referee.propose(2)
  expect referee.hasty_attempts().has(2)
}

test "answers count only if they arrive before the first proposal" {
  var referee = Referee(1)
  referee.propose(1)
  referee.register(1)
  referee.register(2)
  referee.propose(2)
  referee.consult(2, earlier: 1)
  expect referee.hasty_attempts() == [1, 2]
}

test "a group may be skipped only once a round in between has retired it" {
  is_retired = each(false, true)
  var referee = Referee(1)
  referee.register(1)
  referee.register(2)
  referee.consult(2, earlier: 1)
  if is_retired { referee.retire(2) }
  referee.register(3, floor: helpers.round(2))
  referee.consult(3, earlier: 2)
  referee.propose(3)
  expect referee.hasty_attempts() == if is_retired { [] } else { [3] }
}

test "a round isn't registered by answers for different registries" {
  var referee = Referee(2)
  referee.registries.push([0, 1])
  referee.heirs.add((1, 1))
  referee.register(1)
  registry = RegistryId(each(0, 1))
  referee.pass(:registered(History {
    from: 1,
    registry,
    round: helpers.round(1),
    floor: no_round,
    groups: [],
  }))

  referee.propose(1)
  expect referee.hasty_attempts() == if registry == 0 { [] } else { [1] }
}
