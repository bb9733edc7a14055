// The spec's rules, proved of any past that keeps the protocol's laws.
import ./ledger { Ledger }
import ./messages { History, Legacy, Mandate, Survey }
import ./protocol { Past, follows, heard_from, witnesses }
import ./rounds {
  Extent, NodeId, Proposal, RegistryId, Round, half_meets_quorum, is_quorum, quorums_meet,
}

// These answers show that a majority of this one registry has recorded the round's group.
pub spec fn registers(
  past: Past,
  histories: [History],
  registry: RegistryId,
  round: Round,
) -> Bool {
  past.is_quorum_of(registry, histories.map(history => history.from))
    and every history in histories {
      past.stands(history) and history.registry == registry and history.round == round
    }
}

pub spec fn is_registered_in(past: Past, registry: RegistryId, round: Round) -> Bool {
  any histories: List<History> { registers(past, histories, registry, round) }
}

pub spec fn is_registered(past: Past, round: Round) -> Bool {
  any registry: RegistryId { is_registered_in(past, registry, round) }
}

// The ledger has all that a majority of this registry has done for the round, or ever will.
pub spec fn remembers(past: Past, ledger: Ledger, registry: RegistryId, round: Round) -> Bool {
  (if is_registered_in(past, registry, round) { ledger.knows(round) })
    and if past.has_retired(registry, round) { round <= ledger.floor }
}

// One of the members that answered the round has handed over its records.
proof fn freezing_forgets_nothing(past: Past, legacy: Legacy, round: Round) {
  require past.is_lawful(), past.announced(:frozen(legacy))
  claim remembers(past, legacy.ledger, legacy.registry, round)

  frozen = legacy.handovers.map(handover => handover.from)
  members = past.registries[legacy.registry]
  prove every histories: List<History> {
    if registers(past, histories, legacy.registry, round) { legacy.ledger.knows(round) }
  } by {
    quorums_meet(histories.map(history => history.from), frozen, members)
  }

  prove every registrars: List<NodeId> {
    if is_quorum(registrars, members) and every registrar in registrars {
      past.sent(:retired(registrar, legacy.registry, round))
    } {
      round <= legacy.ledger.floor
    }
  } by {
    quorums_meet(frozen, registrars, members)
  }
}

// By induction on the later registry.
pub proof fn changes_forget_nothing(
  past: Past,
  later: RegistryId,
  start: Ledger,
  earlier: RegistryId,
  round: Round,
) {
  require past.is_lawful(), past.may_start(later, start), earlier < later
  claim remembers(past, start, earlier, round)
  decreases later

  prove every legacy: Legacy {
    if past.announced(:frozen(legacy)) and legacy.registry + 1 == later {
      remembers(past, legacy.ledger, earlier, round)
    }
  } by {
    if legacy.registry == earlier {
      freezing_forgets_nothing(past, legacy, round)
    } else {
      handover = legacy.handovers[0]
      prove past.sent(:frozen(handover)) and legacy.ledger.covers(handover.ledger)
      prove every previous: Ledger {
        if past.may_start(legacy.registry, previous) { remembers(past, previous, earlier, round) }
      } by {
        changes_forget_nothing(past, legacy.registry, previous, earlier, round)
      }

      prove remembers(past, handover.ledger, earlier, round)
    }
  }
}

// Each answer of a later registry takes account of what an earlier one did for the round.
proof fn answer_remembers(past: Past, history: History, earlier: RegistryId, round: Round) {
  require past.is_lawful(), past.sent(:registered(history)), earlier < history.registry
  claim if is_registered_in(past, earlier, round) {
    round <= history.round
      and if history.floor <= round < history.round {
        any group in history.groups { group.round == round }
      }
  }

  claim if past.has_retired(earlier, round) { round <= history.floor }

  prove every start: Ledger {
    if past.may_start(history.registry, start) { remembers(past, start, earlier, round) }
  } by {
    changes_forget_nothing(past, history.registry, start, earlier, round)
  }
}

proof fn survey_is_registered(past: Past, survey: Survey) {
  require past.is_lawful(), past.announced(:registered(survey))
  claim is_registered_in(past, survey.registry, survey.round)
}

proof fn survey_finds(past: Past, survey: Survey, earlier: Round) {
  require past.is_lawful(), past.announced(:registered(survey)), is_registered(past, earlier)
  require survey.floor <= earlier < survey.round
  claim any group in survey.groups { group.round == earlier }

  prove every registry: RegistryId, histories: List<History> {
    if registers(past, histories, registry, earlier) {
      any group in survey.groups { group.round == earlier }
    }
  } by {
    if registry == survey.registry {
      quorums_meet(
        histories.map(history => history.from),
        survey.histories.map(history => history.from),
        past.registries[registry],
      )
    } else if registry < survey.registry {
      answer_remembers(past, survey.histories[0], registry, earlier)
    } else {
      // A later registry would have refused the lower round.
      survey_is_registered(past, survey)
      answer_remembers(past, histories[0], survey.registry, survey.round)
    }
  }
}

proof fn chosen_was_proposed(past: Past, chosen: Proposal) {
  require past.is_lawful(), past.is_chosen(chosen)
  claim past.sent(:propose(chosen))
  claim is_registered(past, chosen.round)
}

// One of the voters that chose it has been consulted, and has its vote or else it's been found.
proof fn mandate_sees(past: Past, mandate: Mandate, chosen: Proposal) {
  require past.is_lawful(), past.announced(:consulted(mandate)), past.is_chosen(chosen)
  require mandate.survey.floor <= chosen.round < mandate.survey.round
  require every lost in mandate.found {
    if past.has_written(lost) and chosen.round < lost.round { chosen.slot < lost.slots }
  }

  claim past.accounts_for(mandate, chosen)

  members = past.rosters[chosen.round.version]
  chosen_was_proposed(past, chosen)
  survey_finds(past, mandate.survey, chosen.round)
  prove every voters: List<NodeId> {
    if is_quorum(voters, members) and every voter in voters { past.has_voted(voter, chosen) } {
      any witness in witnesses(mandate, chosen.round) { past.has_voted(witness, chosen) }
    }
  } by {
    half_meets_quorum(witnesses(mandate, chosen.round), voters, members)
  }
}

// By induction on the mandate's round.
proof fn mandate_inherits(past: Past, mandate: Mandate, chosen: Proposal) {
  require past.is_lawful(), past.announced(:consulted(mandate)), past.is_chosen(chosen)
  require chosen.round < mandate.survey.round
  claim chosen.slot < mandate.log.size and mandate.log[chosen.slot] == chosen.command
  decreases (
    mandate.survey.round.version,
    mandate.survey.round.attempt,
    mandate.survey.round.leader,
  )

  floor = mandate.survey.floor

  // If its group has been retired, the floor's round has chosen it again.
  visible = if chosen.round < floor { Proposal { ..chosen, round: floor } } else { chosen }
  if chosen.round < floor {
    prove every copier: Mandate {
      if copier.survey.round == floor and past.has_copied(copier) { past.is_chosen(visible) }
    } by {
      mandate_inherits(past, copier, chosen)
    }
  }

  // If a voter lost the slots of a later round, this slot is one that that round inherited.
  prove every lost: Extent, writer: Mandate {
    if mandate.found.has(lost)
        and past.announced(:consulted(writer))
        and writer.survey.round == lost.round
        and visible.round < lost.round {
      chosen.slot < writer.log.size
    }
  } by {
    mandate_inherits(past, writer, visible)
  }

  mandate_sees(past, mandate, visible)

  // Any proposal that outranks it has the same command.
  prove every source: Proposal {
    if past.sent(:propose(source))
        and source.slot == chosen.slot
        and visible.round < source.round < mandate.survey.round {
      source.command == chosen.command
    }
  } by {
    prove every earlier: Mandate {
      if past.announced(:consulted(earlier)) and follows(source, earlier) {
        source.command == chosen.command
      }
    } by {
      mandate_inherits(past, earlier, visible)
    }
  }
}

// The harm that consulting prevents: no fresh value is even proposed for a slot that an earlier
// round has chosen, or ever will.
pub proof fn later_proposal_agrees(past: Past, chosen: Proposal, later: Proposal) {
  require past.is_lawful(), past.is_chosen(chosen), past.sent(:propose(later))
  require chosen.slot == later.slot, chosen.round <= later.round
  claim chosen.command == later.command

  prove every mandate: Mandate {
    if past.announced(:consulted(mandate))
        and follows(later, mandate)
        and chosen.round < later.round {
      chosen.command == later.command
    }
  } by {
    mandate_inherits(past, mandate, chosen)
  }
}

// Each log position keeps one chosen command.
pub proof fn one_command_per_slot(past: Past, first: Proposal, second: Proposal) {
  require past.is_lawful(), past.is_chosen(first), past.is_chosen(second), first.slot == second.slot
  claim first.command == second.command

  if first.round <= second.round {
    later_proposal_agrees(past, first, second)
  } else {
    later_proposal_agrees(past, second, first)
  }
}

// Whatever a majority votes for is a no-op, or a command that the client submitted.
pub proof fn only_requests_are_chosen(past: Past, chosen: Proposal) {
  require past.is_lawful(), past.is_chosen(chosen)
  claim chosen.command == :no_op or past.requests.has(chosen.command)

  // The laws allow a proposal of nothing else.
  chosen_was_proposed(past, chosen)
}

// A registry node has told the survey's round that the earlier group was dropped, for a round
// between the two that had copied the log. So no round can excuse itself, or be excused by a higher
// one.
pub spec fn is_retired(past: Past, earlier: Round, survey: Survey) -> Bool {
  any history in survey.histories {
    past.sent(:registered(history))
      and history.round == survey.round
      and earlier < history.floor < survey.round
      and past.has_dropped(history.from, history.registry, history.floor)
      and past.announced(:copied(history.floor))
  }
}

// The mandate has promises for its round from a quorum of every unretired earlier group.
pub spec fn has_consulted_all(past: Past, mandate: Mandate) -> Bool {
  round = mandate.survey.round
  (every promise in mandate.promises {
    past.sent(:promised(promise)) and promise.asked.round == round
  })
    and every earlier: Round {
      if earlier < round
          and is_registered(past, earlier)
          and not is_retired(past, earlier, mandate.survey) {
        earlier.version < past.rosters.size
          and is_quorum(heard_from(mandate), past.rosters[earlier.version])
      }
    }
}

// The round has registered, and has heard from every unretired earlier group.
pub spec fn has_prepared(past: Past, round: Round) -> Bool {
  is_registered(past, round) and any mandate: Mandate {
    past.announced(:consulted(mandate))
      and mandate.survey.round == round
      and has_consulted_all(past, mandate)
  }
}

proof fn mandate_is_earned(past: Past, mandate: Mandate) {
  require past.is_lawful(), past.announced(:consulted(mandate))
  claim has_prepared(past, mandate.survey.round)

  survey = mandate.survey
  prove every earlier: Round {
    if survey.floor <= earlier < survey.round and is_registered(past, earlier) {
      any group in survey.groups { group.round == earlier }
    }
  } by {
    survey_finds(past, survey, earlier)
  }
}

// The wire's past is lawful after each message, so this holds by the time that the first is sent.
pub proof fn consults_before_proposing(past: Past, proposal: Proposal) {
  require past.is_lawful(), past.sent(:propose(proposal))
  claim has_prepared(past, proposal.round)

  prove every mandate: Mandate {
    if past.announced(:consulted(mandate)) { has_prepared(past, mandate.survey.round) }
  } by {
    mandate_is_earned(past, mandate)
  }
}

// A round with an empty log has copied it without proposing, and mustn't get around the rule so.
pub proof fn consults_before_copying(past: Past, round: Round) {
  require past.is_lawful(), past.announced(:copied(round))
  claim has_prepared(past, round)

  prove every mandate: Mandate {
    if past.announced(:consulted(mandate)) { has_prepared(past, mandate.survey.round) }
  } by {
    mandate_is_earned(past, mandate)
  }
}

// A round that has copied the log has chosen all that any earlier round has, or ever will.
pub proof fn copy_is_complete(past: Past, round: Round, chosen: Proposal) {
  require past.is_lawful(), past.announced(:copied(round)), past.is_chosen(chosen)
  require chosen.round < round
  claim past.is_chosen(Proposal { ..chosen, round })

  prove every copier: Mandate {
    if copier.survey.round == round and past.has_copied(copier) {
      past.is_chosen(Proposal { ..chosen, round })
    }
  } by {
    mandate_inherits(past, copier, chosen)
  }
}

// The slots that a round has to copy include every one that an earlier round chooses.
pub proof fn stored_copy_is_complete(past: Past, round: Round, chosen: Proposal) {
  require past.is_lawful(), past.has_stored_copy(round), past.is_chosen(chosen)
  require chosen.round < round
  claim past.is_stored(round, chosen.slot)

  prove every copier: Mandate {
    if copier.survey.round == round and past.announced(:consulted(copier)) {
      chosen.slot < copier.log.size
    }
  } by {
    mandate_inherits(past, copier, chosen)
  }
}

// Once a round has retired the groups before it, no higher round has or will have one to consult.
pub proof fn retired_groups_stay_hidden(past: Past, round: Round, survey: Survey) {
  require past.is_lawful(), past.announced(:retired(round)), past.announced(:registered(survey))
  require round < survey.round
  claim every group in survey.groups { group.round >= round and past.is_issued(group) }

  prove every registry: RegistryId, registrars: List<NodeId> {
    if past.is_quorum_of(registry, registrars)
        and every registrar in registrars { past.sent(:retired(registrar, registry, round)) } {
      round <= survey.floor
    }
  } by {
    if registry == survey.registry {
      quorums_meet(
        survey.histories.map(history => history.from),
        registrars,
        past.registries[registry],
      )
    } else if registry < survey.registry {
      answer_remembers(past, survey.histories[0], registry, round)
    } else {
      // A later registry would have refused the lower round.
      survey_is_registered(past, survey)
      prove every start: Ledger {
        if past.may_start(registry, start) { survey.round <= start.latest }
      } by {
        changes_forget_nothing(past, registry, start, survey.registry, survey.round)
      }
    }
  }
}
