// The protocol as laws about all that's ever been said. None of this runs. The wire holds the nodes
// to these laws, and safety.stet derives the spec's rules from them.
import ./ledger { Ledger }
import ./messages {
  Consultation, Handover, History, Legacy, Mandate, Message, Notice, Promise, Registration, Survey,
}
import ./rounds {
  Command, DiskId, Extent, Group, NodeId, Proposal, RegistryId, Round, has_half, is_quorum,
  no_round,
}

pub spec data Past {
  // The members of each registry, by id.
  registries: List<List<NodeId>>,
  // The registry that the operator has told the leaders to use.
  installed: RegistryId,
  // The voters of each roster, by version.
  rosters: List<List<NodeId>>,
  // The present disk of each machine that has been wiped.
  disks: Map<NodeId, DiskId>,
  // The commands that the client has submitted to some leader.
  requests: SpecSet<Command>,
  messages: SpecSet<Message>,
  notices: SpecSet<Notice>,
}

pub spec fn Past.sent(self, message: Message) -> Bool { @messages.has(message) }

pub spec fn Past.announced(self, notice: Notice) -> Bool { @notices.has(notice) }

pub spec fn Past.disk(self, machine: NodeId) -> DiskId { @disks.get(machine) else 0 }

// The machine has been wiped, and has installed, registered and voted for nothing since.
pub spec fn Past.has_new_disk(self, machine: NodeId) -> Bool {
  @disk(machine) > 0
    and (every registry: RegistryId, disk: DiskId {
      if @sent(:installed(machine, registry, disk)) { disk < @disk(machine) }
    })
    and (every history: History {
      if @sent(:registered(history)) and history.from == machine { history.disk < @disk(machine) }
    })
    and every vote: Proposal, disk: DiskId {
      if @sent(:voted(machine, vote, disk)) { disk < @disk(machine) }
    }
}

// Its sender has been wiped since, and has taken it back.
pub spec fn Past.is_withdrawn(self, history: History) -> Bool {
  any disk: DiskId {
    @announced(:withdrawn(history.registration(), disk)) and history.disk < disk
  }
}

// The answer has been sent, and hasn't been taken back.
pub spec fn Past.stands(self, history: History) -> Bool {
  @sent(:registered(history)) and not @is_withdrawn(history)
}

// On any of its disks.
pub spec fn Past.has_voted(self, voter: NodeId, proposal: Proposal) -> Bool {
  any disk: DiskId { @sent(:voted(voter, proposal, disk)) }
}

pub spec fn Past.has_stored(self, voter: NodeId, disk: DiskId, round: Round, slot: Size) -> Bool {
  any command: Command {
    @sent(:voted(voter, Proposal { round, slot, command }, disk))
  }
}

// A majority of the round's voters has voted in the slot, on the disks that they have now.
pub spec fn Past.is_stored(self, round: Round, slot: Size) -> Bool {
  round.version < @rosters.size and any voters: List<NodeId> {
    is_quorum(voters, @rosters[round.version])
      and every voter in voters { @has_stored(voter, @disk(voter), round, slot) }
  }
}

// That's so of every slot that the round has to copy.
pub spec fn Past.has_stored_copy(self, round: Round) -> Bool {
  opaque

  any mandate: Mandate {
    @announced(:consulted(mandate))
      and mandate.survey.round == round
      and every slot in 0..mandate.log.size { @is_stored(round, slot) }
  }
}

// A leader makes up no command but the no-op.
pub spec fn Past.is_genuine(self, command: Command) -> Bool {
  command == :no_op or @requests.has(command)
}

// The group is its round's roster.
pub spec fn Past.is_issued(self, group: Group) -> Bool {
  group.round.version < @rosters.size and group.voters == @rosters[group.round.version]
}

// A majority of the proposal's group has voted for it, whether or not any leader knows.
pub spec fn Past.is_chosen(self, proposal: Proposal) -> Bool {
  proposal.round.version < @rosters.size and any voters: List<NodeId> {
    is_quorum(voters, @rosters[proposal.round.version])
      and every voter in voters { @has_voted(voter, proposal) }
  }
}

pub spec fn Past.is_quorum_of(self, registry: RegistryId, heard: [NodeId]) -> Bool {
  registry < @registries.size and is_quorum(heard, @registries[registry])
}

// A majority of this one registry has dropped the groups before the round.
pub spec fn Past.has_retired(self, registry: RegistryId, round: Round) -> Bool {
  any registrars: List<NodeId> {
    @is_quorum_of(registry, registrars)
      and every registrar in registrars { @sent(:retired(registrar, registry, round)) }
  }
}

// Only a round that has copied the log may be the floor of a later one.
pub spec fn Past.is_floor(self, floor: Round, round: Round) -> Bool {
  floor == no_round or (floor < round and @announced(:copied(floor)))
}

// A node of an earlier registry has dropped the groups before the floor, if there are any. One
// that's been wiped does that without answering, for any request that was sent to its registry.
pub spec fn Past.is_inherited_floor(self, registry: Int, floor: Round) -> Bool {
  floor == no_round or any node: NodeId, earlier: RegistryId {
    earlier < registry
      and (@sent(:retired(node, earlier, floor))
        or (@disk(node) > 0 and @sent(:retire(earlier, floor))))
  }
}

// The node has dropped the groups before the floor, or was handed records without them. If it has
// been wiped, those may be from its own registry.
pub spec fn Past.has_dropped(self, node: NodeId, registry: RegistryId, floor: Round) -> Bool {
  @sent(:retired(node, registry, floor))
    or @is_inherited_floor(registry, floor)
    or (@disk(node) > 0 and @is_inherited_floor(registry + 1, floor))
}

pub spec fn Past.is_sound(self, ledger: Ledger) -> Bool {
  ledger.floor <= ledger.latest and every group in ledger.groups { @is_issued(group) }
}

// The first registry starts empty, and each later one from what some leader froze the last with.
pub spec fn Past.may_start(self, registry: RegistryId, ledger: Ledger) -> Bool {
  (registry == 0 and ledger == Ledger {}) or any legacy: Legacy {
    @announced(:frozen(legacy)) and legacy.registry + 1 == registry and legacy.ledger == ledger
  }
}

// A node that started from this ledger has forgotten none of it in its answer.
pub spec fn respects(history: History, start: Ledger) -> Bool {
  start.latest <= history.round and start.floor <= history.floor and every group in start.groups {
    if history.floor <= group.round < history.round { history.groups.has(group) }
  }
}

// The extent's round has started writing, from a log that's no longer.
pub spec fn Past.has_written(self, extent: Extent) -> Bool {
  any mandate: Mandate {
    @announced(:consulted(mandate))
      and mandate.survey.round == extent.round
      and mandate.log.size <= extent.slots
  }
}

pub spec fn Past.has_asked_to_register(self, registry: RegistryId, round: Round) -> Bool {
  any group: Group { @sent(:register(registry, group)) and group.round == round }
}

// A majority of the registry has installed its records, on the disks that they have now.
pub spec fn Past.is_held(self, registry: RegistryId) -> Bool {
  any members: List<NodeId> {
    @is_quorum_of(registry, members)
      and every member in members { @sent(:installed(member, registry, @disk(member))) }
  }
}

// What has to have happened before a message is sent.
pub spec fn Past.allows(self, message: Message) -> Bool {
  match message {
    :register(_, group) => @is_issued(group)
    :registered(history) => @is_floor(history.floor, history.round)
      and history.disk <= @disk(history.from)
      and @has_asked_to_register(history.registry, history.round)
      and @has_dropped(history.from, history.registry, history.floor)
      and (every group in history.groups { @is_issued(group) })
      and any start: Ledger {
        @may_start(history.registry, start) and respects(history, start)
      }
    :retire(_, round) => @announced(:copied(round))
    :retired(_, registry, round) => @announced(:copied(round))
      and @sent(:retire(registry, round))
      and any start: Ledger { @may_start(registry, start) and start.latest <= round }
    :promised(promise) => @sent(:consult(promise.asked))
      and (if promise.lost is some(lost) { @has_written(lost) })
      and every vote in promise.votes {
        @sent(:propose(vote)) and vote.round <= promise.asked.round
      }
    :propose(proposal) => @is_genuine(proposal.command) and any mandate: Mandate {
      @announced(:consulted(mandate)) and follows(proposal, mandate)
    }
    :voted(from, proposal, disk) => @sent(:propose(proposal)) and disk <= @disk(from)
    :frozen(handover) => @is_sound(handover.ledger)
      and (any leader: NodeId { @sent(:freeze(leader, handover.registry)) })
      and @has_dropped(handover.from, handover.registry, handover.ledger.floor)
      and any start: Ledger {
        @may_start(handover.registry, start) and handover.ledger.covers(start)
      }
    :install(handover) | :fetched(handover) => @may_start(handover.registry, handover.ledger)
    :installed(from, registry, disk) => disk <= @disk(from)
      and any start: Ledger { @may_start(registry, start) }
    :recovered(handover, inherited) => @is_sound(handover.ledger)
      and @has_dropped(handover.from, handover.registry, handover.ledger.floor)
      and @may_start(handover.registry, inherited)
      and handover.ledger.covers(inherited)
    :recover(_, _)
      | :freeze(_, _)
      | :fetch(_, _)
      | :consult(_)
      | :heartbeat(_, _)
      | :refused(_, _) => true
  }
}

pub spec fn follows(proposal: Proposal, mandate: Mandate) -> Bool {
  proposal.round == mandate.survey.round
    and (proposal.slot >= mandate.log.size or mandate.log[proposal.slot] == proposal.command)
}

// What has to have happened before a notice is announced.
pub spec fn Past.warrants(self, notice: Notice) -> Bool {
  match notice {
    :registered(survey) => @supports_survey(survey)
    :consulted(mandate) => @supports_mandate(mandate)
    :chosen(proposal) => @is_chosen(proposal)
    :copied(round) => round.version < @rosters.size
      and any mandate: Mandate { mandate.survey.round == round and @has_copied(mandate) }
    :retired(round) => @announced(:copied(round))
      and any registry: RegistryId { @has_retired(registry, round) }
    :frozen(legacy) => @supports_legacy(legacy)
    :installed(_, registry) => any members: List<NodeId> {
      @is_quorum_of(registry, members) and every member in members {
        any disk: DiskId { @sent(:installed(member, registry, disk)) }
      }
    }
    :withdrawn(registration, disk) => disk <= @disk(registration.member)
    :opened(_) | :stood_down(_, _) => true
  }
}

// What has to be so when the operator reads a notice, though a wipe may undo it later.
pub spec fn Past.is_timely(self, notice: Notice) -> Bool {
  match notice {
    :installed(_, registry) => @is_held(registry)
    :copied(round) | :retired(round) => @has_stored_copy(round)
    else => true
  }
}

pub spec fn Past.supports_survey(self, survey: Survey) -> Bool {
  @is_quorum_of(survey.registry, survey.histories.map(history => history.from))
    and (survey.floor == no_round
      or any history in survey.histories { history.floor == survey.floor })
    and (every group in survey.groups { @is_issued(group) and group.round >= survey.floor })
    and every history in survey.histories {
      @sent(:registered(history))
        and history.registry == survey.registry
        and history.round == survey.round
        and history.floor <= survey.floor
        and every group in history.groups { group.round < survey.floor or survey.groups.has(group) }
    }
}

pub spec fn Past.supports_legacy(self, legacy: Legacy) -> Bool {
  @is_quorum_of(legacy.registry, legacy.handovers.map(handover => handover.from))
    and @is_sound(legacy.ledger)
    and @is_inherited_floor(legacy.registry + 1, legacy.ledger.floor)
    and every handover in legacy.handovers {
      @sent(:frozen(handover))
        and handover.registry == legacy.registry
        and legacy.ledger.covers(handover.ledger)
    }
}

pub spec fn Past.supports_mandate(self, mandate: Mandate) -> Bool {
  round = mandate.survey.round
  @announced(:registered(mandate.survey))
    and not (mandate.continuing is some(own) and own.leader != round.leader)
    and (every group in mandate.survey.groups { is_quorum(heard_from(mandate), group.voters) })
    and (every group in mandate.survey.groups {
      has_half(witnesses(mandate, group.round), group.voters)
    })
    and (every lost in mandate.found { @has_found(mandate, lost) })
    and (every command in mandate.log { @is_genuine(command) })
    and (every own in mandate.own_proposals { @accounts_for(mandate, own) })
    and every promise in mandate.promises {
      @sent(:promised(promise))
        and promise.asked == Consultation { round, continuing: mandate.continuing }
        and every vote in promise.votes { @accounts_for(mandate, vote) }
    }
}

pub spec fn heard_from(mandate: Mandate) -> [NodeId] {
  mandate.promises.map(promise => promise.from)
}

// The voters that weren't wiped after the round started writing, or whose losses were found.
pub spec fn witnesses(mandate: Mandate, round: Round) -> [NodeId] {
  mandate.promises
    .filter(promise => if promise.lost is some(lost) {
      lost.round < round or mandate.found.has(lost)
    })
    .map(promise => promise.from)
}

// Each slot of the extent is in the mandate's log, from a proposal of that round or a later one.
pub spec fn Past.has_found(self, mandate: Mandate, lost: Extent) -> Bool {
  lost.round < mandate.survey.round and every slot in 0..lost.slots {
    any vote: Proposal {
      vote.slot == slot and vote.round >= lost.round and @accounts_for(mandate, vote)
    }
  }
}

// The mandate's log has this vote's command, or that of a proposal that outranks it.
pub spec fn Past.accounts_for(self, mandate: Mandate, vote: Proposal) -> Bool {
  vote.slot < mandate.log.size and any source: Proposal {
    @sent(:propose(source))
      and vote.round <= source.round < mandate.survey.round
      and source.slot == vote.slot
      and source.command == mandate.log[vote.slot]
  }
}

pub spec fn Past.has_copied(self, mandate: Mandate) -> Bool {
  @announced(:consulted(mandate))
    and every slot in 0..mandate.log.size { @announced(:chosen(inherited(mandate, slot))) }
}

pub spec fn inherited(mandate: Mandate, slot: Size) -> Proposal {
  require slot < mandate.log.size

  Proposal { round: mandate.survey.round, slot, command: mandate.log[slot] }
}

// What two messages of one node owe each other, whichever it sends first.
pub spec fn Past.is_consistent(self) -> Bool {
  // A registry node tells each round of the earlier ones that it has recorded, or of a floor above.
  (every first: History, second: History {
    if @stands(first) and @stands(second) and first.from == second.from {
      first.registry != second.registry
        or first.round >= second.round
        or first.round < second.floor
        or any group in second.groups { group.round == first.round }
    }
  })
    // If it retires groups for a round, it hides them from every higher round.
    and (every round: Round, history: History {
      if @sent(:retired(history.from, history.registry, round)) and @stands(history) {
        round >= history.round or round <= history.floor
      }
    })
    // What it hands over has all that it ever registers or retires for that registry.
    and (every handover: Handover, history: History {
      if @sent(:frozen(handover)) and @stands(history) and handover.from == history.from {
        handover.registry != history.registry or handover.ledger.knows(history.round)
      }
    })
    and (every handover: Handover, round: Round {
      if @sent(:frozen(handover)) and @sent(:retired(handover.from, handover.registry, round)) {
        round <= handover.ledger.floor
      }
    })
    // It takes back no answer that a leader has counted, and no leader counts one afterward.
    and (every survey: Survey {
      if @announced(:registered(survey)) {
        every history in survey.histories { not @is_withdrawn(history) }
      }
    })
    // A promise reports every vote in an earlier round, or a higher one for the same slot, or
    // says that it may have lost it.
    and (every promise: Promise, vote: Proposal {
      if @sent(:promised(promise)) and @has_voted(promise.from, vote) {
        vote.round >= promise.asked.round
          or promise.asked.continuing == vote.round
          or (promise.lost is some(lost) and lost.reaches(vote))
          or any told in promise.votes { told.slot == vote.slot and told.round >= vote.round }
      }
    })
    // A round proposes one command for each slot.
    and (every first: Proposal, second: Proposal {
      if @sent(:propose(first)) and @sent(:propose(second)) and first.round == second.round {
        first.slot != second.slot or first.command == second.command
      }
    })
    // A mandate lists every proposal of the round that it continues from.
    and (every mandate: Mandate, proposal: Proposal {
      if @announced(:consulted(mandate)) and @sent(:propose(proposal)) {
        mandate.continuing != proposal.round or mandate.own_proposals.has(proposal)
      }
    })
}

pub spec fn Past.is_lawful(self) -> Bool {
  (every message: Message {
    if @sent(message) { @allows(message) }
  })
    and (every notice: Notice {
      if @announced(notice) { @warrants(notice) }
    })
    and @is_consistent()
}

// A round writes only to its own voters, and consults only the groups that the registry named. A
// request to a registry goes only to its members.
pub spec fn Past.may_address(self, to: NodeId, message: Message) -> Bool {
  match message {
    :propose(proposal) =>
      proposal.round.version < @rosters.size and @rosters[proposal.round.version].has(to)
    :consult(asked) => any survey: Survey {
      @announced(:registered(survey))
        and survey.round == asked.round
        and any group in survey.groups { group.voters.has(to) }
    }
    else => if asked_registry(message) is some(registry) {
      registry < @registries.size and @registries[registry].has(to)
    }
  }
}

// The registry that a leader needs an answer from.
pub spec fn asked_registry(message: Message) -> RegistryId? {
  match message {
    :register(registry, _) | :retire(registry, _) | :freeze(_, registry) => registry
    :install(handover) => handover.registry
    else => none
  }
}

pub spec fn Past.with_request(self, command: Command) -> Past {
  Past { ..self, requests: @requests.with_key(command) }
}

pub spec fn Past.with_message(self, message: Message) -> Past {
  Past { ..self, messages: @messages.with_key(message) }
}

pub spec fn Past.with_notice(self, notice: Notice) -> Past {
  Past { ..self, notices: @notices.with_key(notice) }
}

pub spec fn Past.extends(self, before: Past) -> Bool {
  before.registries.size <= @registries.size
    and (every id in 0..before.registries.size { @registries[id] == before.registries[id] })
    and before.rosters.size <= @rosters.size
    and (every version in 0..before.rosters.size { @rosters[version] == before.rosters[version] })
    and (every machine: NodeId { before.disk(machine) <= @disk(machine) })
    and (every command: Command {
      if before.requests.has(command) { @requests.has(command) }
    })
    and (every message: Message {
      if before.sent(message) { @sent(message) }
    })
    and (every notice: Notice {
      if before.announced(notice) { @announced(notice) }
    })
}

// No request since `before` is for a registry that had been replaced by then.
pub spec fn Past.asks_no_replaced_registry(self, before: Past) -> Bool {
  every message: Message {
    if @sent(message) and asked_registry(message) is some(registry) {
      before.sent(message) or registry >= before.installed
    }
  }
}

// Only this node has said anything since `before`.
pub spec fn Past.is_step_of(self, node: NodeId, before: Past) -> Bool {
  @extends(before)
    and @registries == before.registries
    and @installed == before.installed
    and @asks_no_replaced_registry(before)
    and @rosters == before.rosters
    and identical(@disks, before.disks)
    and identical(@requests, before.requests)
    and (every message: Message {
      if @sent(message) { before.sent(message) or message.sender() == node }
    })
    and (every notice: Notice {
      if @announced(notice) { before.announced(notice) or notice.sender() == node }
    })
}

// This node has said nothing since `before`.
pub spec fn Past.is_without(self, node: NodeId, before: Past) -> Bool {
  @extends(before)
    and (every message: Message {
      if @sent(message) { before.sent(message) or message.sender() != node }
    })
    and (every notice: Notice {
      if @announced(notice) { before.announced(notice) or notice.sender() != node }
    })
}

// A voter that hears this message may vote no more in the round.
pub spec fn closes(message: Message, round: Round) -> Bool {
  match message {
    :consult(asked) => asked.round > round and asked.continuing != round
    :propose(proposal) => proposal.round > round
    else => false
  }
}

pub spec fn Past.is_closed(self, round: Round) -> Bool {
  any message: Message { @sent(message) and closes(message, round) }
}

// Another leader has consulted or proposed in a higher round.
pub spec fn Past.has_rival(self, round: Round) -> Bool {
  any higher: Round {
    higher > round and higher.leader != round.leader and @has_used(higher)
  }
}

// Every consultation since `before` is this one.
pub spec fn Past.consults_only(self, allowed: Consultation?, before: Past) -> Bool {
  every asked: Consultation {
    if @sent(:consult(asked)) { before.sent(:consult(asked)) or allowed == asked }
  }
}

pub spec fn Past.has_proposed(self, round: Round, command: Command) -> Bool {
  any slot: Size { @sent(:propose(Proposal { round, slot, command })) }
}

// The leader has consulted or proposed in this round.
pub spec fn Past.has_used(self, round: Round) -> Bool {
  (any asked: Consultation { @sent(:consult(asked)) and asked.round == round })
    or any proposal: Proposal { @sent(:propose(proposal)) and proposal.round == round }
}

// No mandate has continued from this round, so it may still propose.
pub spec fn Past.is_open(self, round: Round) -> Bool {
  every mandate: Mandate {
    if @announced(:consulted(mandate)) { mandate.continuing != round }
  }
}

pub spec fn Past.is_unused(self, round: Round) -> Bool {
  @is_open(round) and every proposal: Proposal {
    if @sent(:propose(proposal)) { proposal.round != round }
  }
}

// A step of this node with no new proposal and no new mandate.
pub spec fn Past.is_quiet_step_of(self, node: NodeId, before: Past) -> Bool {
  @is_step_of(node, before) and @adds_no_mandate(before) and every proposal: Proposal {
    if @sent(:propose(proposal)) { before.sent(:propose(proposal)) }
  }
}

// A step of this round's leader, with no consultation, whose new proposals are all in this round.
pub spec fn Past.is_step_in(self, round: Round, before: Past) -> Bool {
  @is_step_of(round.leader, before) and @consults_only(none, before) and every proposal: Proposal {
    if @sent(:propose(proposal)) { before.sent(:propose(proposal)) or proposal.round == round }
  }
}

pub spec fn Past.adds_no_mandate(self, before: Past) -> Bool {
  every mandate: Mandate {
    if @announced(:consulted(mandate)) { before.announced(:consulted(mandate)) }
  }
}

// What was allowed once stays allowed.
pub proof fn permissions_last(before: Past, after: Past) {
  require after.extends(before)
  claim every message: Message {
    if before.allows(message) { after.allows(message) }
  }

  claim every notice: Notice {
    if before.warrants(notice) { after.warrants(notice) }
  }

  claim every to: NodeId, message: Message {
    if before.may_address(to, message) { after.may_address(to, message) }
  }
}

// Only a wipe undoes a copy.
pub proof fn copies_last(before: Past, after: Past) {
  require after.extends(before), identical(after.disks, before.disks)
  claim every round: Round {
    if before.has_stored_copy(round) { after.has_stored_copy(round) }
  }
}

pub proof fn survey_is_consistent(past: Past, survey: Survey) {
  require past.is_consistent(), every history in survey.histories { not past.is_withdrawn(history) }
  claim past.with_notice(:registered(survey)).is_consistent()
}

// No leader has counted an answer to a round that isn't registered.
pub proof fn withdrawal_is_consistent(past: Past, registration: Registration, disk: DiskId) {
  require past.is_lawful()
  require every survey: Survey {
    if past.announced(:registered(survey)) { survey.round != registration.round }
  }

  claim past.with_notice(:withdrawn(registration, disk)).is_consistent()

  after = past.with_notice(:withdrawn(registration, disk))
  prove every history: History {
    if after.stands(history) { past.stands(history) }
  }
}
