// A round that its leader is opening. It registers its voters, and then consults the earlier groups
// that the registry names. It proposes nothing.
import ./messages { Consultation, History, Mandate, Promise, Survey }
import ./protocol { Past, survey_is_consistent, witnesses }
import ./rounds {
  Command, Extent, Group, NodeId, Proposal, RegistryId, Round, has_half, includes_majority, is_half,
  is_majority, is_quorum, no_round,
}
import ./wire { Wire }

pub type Campaign {
  pub readonly group: Group,
  // The round that its leader is writing in meanwhile.
  pub readonly continuing: Round?,
  histories: List<History> = [],
  // This is fixed once a majority of the registry has answered.
  pub readonly survey: Survey? = none,
  promises: List<Promise> = [],
  // A survey may name thousands of groups, so these save going through them at each beat or answer.
  // They're the voters of those groups, those that have promised, and how many of the groups, from
  // the first, it has heard a majority of.
  voters: Set<NodeId> = Set(),
  heard: Set<NodeId> = Set(),
  groups_heard: Size = 0,
}
  claim is_tally(@heard, @groups_heard, @promises, @survey)

// The set and the count say just what going through the promises and the groups would.
spec fn is_tally(
  heard: Set<NodeId>,
  groups_heard: Size,
  promises: [Promise],
  survey: Survey?,
) -> Bool {
  opaque

  promisers = promises.map(promise => promise.from)
  (every voter: NodeId { heard.has(voter) == promisers.has(voter) }) and match survey {
    some(known) => is_first_unheard(groups_heard, known.groups, promisers)
    none => groups_heard == 0
  }
}

// These voters include a majority of every group before this one, but not of this one.
spec fn is_first_unheard(index: Size, groups: [Group], heard: [NodeId]) -> Bool {
  index <= groups.size
    and (every earlier in 0..index { is_quorum(heard, groups[earlier].voters) })
    and (index == groups.size or not is_quorum(heard, groups[index].voters))
}

// All that it remembers has happened.
pub spec fn Campaign.fits(self, past: Past) -> Bool {
  opaque

  round = @group.round
  past.is_issued(@group)
    and (every history in @histories { past.sent(:registered(history)) and history.round == round })
    and (match @survey {
      some(survey) => past.announced(:registered(survey))
        and survey.round == round
        and every voter in @voters {
          any group in survey.groups { group.voters.has(voter) }
        }
      none => @voters.is_empty()
    })
    and every promise in @promises {
      past.sent(:promised(promise))
        and promise.asked == Consultation { round, continuing: @continuing }
    }
}

pub fn Campaign.open(group: Group, continuing: Round?, edit wire: Wire) -> Campaign {
  proved require wire.past.is_issued(group)
  claim result.fits(wire.past) and result.group == group and result.continuing == continuing
  claim wire.past.is_quiet_step_of(group.round.leader, old wire.past)
  claim wire.past.consults_only(none, old wire.past)

  wire.announce(:opened(group))
  wire.send(wire.bulletin.registry(), :register(wire.bulletin.installed, group))
  Campaign { group, continuing }
}

fn Campaign.consultation(self) -> Consultation {
  Consultation { round: @group.round, continuing: @continuing }
}

pub fn Campaign.hear_history(edit self, history: History, edit wire: Wire) {
  proved require @fits(wire.past), wire.past.sent(:registered(history))
  claim @fits(wire.past) and @group == old @group and @continuing == old @continuing
  claim wire.past.is_quiet_step_of(@group.round.leader, old wire.past)
  claim wire.past.consults_only(@consultation(), old wire.past)

  if history.round != @group.round
      or history.registry != wire.bulletin.installed
      or @survey is not none {
    return
  }

  @histories.retain(
    heard => heard.registry == history.registry and not wire.bulletin.is_withdrawn(heard)
  )
  if wire.bulletin.is_withdrawn(history) or @histories.any(heard => heard.from == history.from) {
    return
  }

  @histories.push(history)
  if not is_majority(@histories.map(heard => heard.from), wire.bulletin.registry()) { return }

  survey = merge(history.registry, @group.round, @histories)
  prove every heard in @histories {
    every group in heard.groups { wire.past.is_issued(group) }
  }

  prove every group in survey.groups { wire.past.is_issued(group) }
  prove every heard in @histories {
    every group in heard.groups { group.round < survey.floor or survey.groups.has(group) }
  }

  proof survey_is_consistent(wire.past, survey)
  wire.announce(:registered(survey))
  for group in survey.groups { @voters.extend(group.voters) }
  @groups_heard = first_unheard(survey.groups, 0, @heard)
  @survey = survey
  @ask(edit wire)
}

// A round has only one group, so it takes each from the first answer that has it.
fn merge(registry: RegistryId, round: Round, histories: [History]) -> Survey {
  claim result.registry == registry and result.round == round and result.histories == histories
  claim result.floor == no_round or any history in histories { history.floor == result.floor }
  claim every history in histories {
    history.floor <= result.floor and every group in history.groups {
      group.round < result.floor or any kept in result.groups { kept.round == group.round }
    }
  }

  claim every group in result.groups {
    group.round >= result.floor and any history in histories { history.groups.has(group) }
  }

  var floor = no_round
  for history in histories {
    if history.floor > floor { floor = history.floor }
  }

  var groups = List<Group>(), rounds = Set<Round>()
  for history in histories {
    invariant every seen in rounds {
      any kept in groups { kept.round == seen }
    }

    for group in history.groups {
      if group.round >= floor and rounds.add(group.round) { groups.push(group) }
    }
  }

  Survey { registry, round, histories, floor, groups }
}

// Asks the registry, or else each voter of the earlier groups that hasn't answered yet.
pub fn Campaign.ask(self, edit wire: Wire) {
  proved require @fits(wire.past)
  claim wire.past.is_quiet_step_of(@group.round.leader, old wire.past)
  claim wire.past.consults_only(@consultation(), old wire.past)

  if @survey is none {
    wire.send(wire.bulletin.registry(), :register(wire.bulletin.installed, @group))
    return
  }

  silent = @voters.keys().filter(voter => not @heard.has(voter))
  wire.send(silent, :consult(@consultation()))
}

pub fn Campaign.hear_promise(edit self, promise: Promise) {
  claim @group == old @group and @continuing == old @continuing
  claim every past: Past {
    if (old self).fits(past) and past.sent(:promised(promise)) { @fits(past) }
  }

  if promise.asked != @consultation() or not @heard.add(promise.from) { return }
  @promises.push(promise)
  if @survey is some(survey) {
    @groups_heard = first_unheard(survey.groups, @groups_heard, @heard)
  }
}

// The first group from `start` on that it hasn't heard a majority of, or else the end.
fn first_unheard(groups: [Group], start: Size, heard: Set<NodeId>) -> Size {
  proved require start <= groups.size
  claim every listed: List<NodeId> {
    if (every voter: NodeId { heard.has(voter) == listed.has(voter) })
        and every earlier in 0..start { is_quorum(listed, groups[earlier].voters) } {
      is_first_unheard(result, groups, listed)
    }
  }

  for index in start..groups.size {
    if not includes_majority(heard, groups[index].voters) { return index }
  }

  groups.size
}

// Whether it has heard from a majority of every unretired earlier group.
pub fn Campaign.is_won(self) -> Bool {
  claim result
    == (@survey is some(survey) and every group in survey.groups {
      is_quorum(@promises.map(promise => promise.from), group.voters)
    })

  @survey is some(survey) and @groups_heard == survey.groups.size
}

// The leader's own proposals count as votes, since voters may accept them after they've promised.
pub fn Campaign.mandate(self, own_proposals: [Proposal]) -> Mandate {
  proved require @is_won()
  claim result.continuing == @continuing and result.own_proposals == own_proposals
  claim every past: Past {
    if past.is_lawful()
        and @fits(past)
        and past.is_unused(@group.round)
        and not (@continuing is some(own) and own.leader != @group.round.leader)
        and every own in own_proposals { past.sent(:propose(own)) and own.round < @group.round } {
      result.survey.round == @group.round
        and if is_witnessed(result) { past.supports_mandate(result) }
    }
  }

  survey = @survey else panic("a campaign that's won has a survey")
  votes = @promises.flat_map(promise => promise.votes) + own_proposals
  log = rebuild_log(votes)
  losses = Set.of(@promises.filter_map(promise => promise.lost?.value)).keys()
  found = losses.filter(lost => lost.round < @group.round and fills(votes, lost))
  mandate = Mandate {
    survey,
    continuing: @continuing,
    promises: @promises,
    own_proposals,
    log,
    found,
  }

  prove every past: Past {
    if past.is_lawful()
        and @fits(past)
        and past.is_unused(@group.round)
        and every own in own_proposals { past.sent(:propose(own)) and own.round < @group.round } {
      (every vote in votes { past.accounts_for(mandate, vote) })
        and every lost in mandate.found { past.has_found(mandate, lost) }
    }
  } by {
    // This round hasn't proposed yet, so each vote is from an earlier one.
    prove every vote in votes { past.sent(:propose(vote)) and vote.round < @group.round }
    prove every vote in votes { past.accounts_for(mandate, vote) }
  }

  mandate
}

// Whether each slot of the extent has a vote from its round or a later one.
fn fills(votes: [Proposal], extent: Extent) -> Bool {
  claim if result {
    every slot in 0..extent.slots {
      any vote in votes { vote.slot == slot and vote.round >= extent.round }
    }
  }

  filled = Set.of(votes.filter(vote => vote.round >= extent.round).map(vote => vote.slot))
  for slot in 0..extent.slots {
    if not filled.has(slot) { return false }
  }

  true
}

pub spec fn is_witnessed(mandate: Mandate) -> Bool {
  every group in mandate.survey.groups { has_half(witnesses(mandate, group.round), group.voters) }
}

// Whether any majority that chose something has a witness, though some voters may have been wiped.
pub fn is_complete(mandate: Mandate) -> Bool {
  claim result == is_witnessed(mandate)

  whole = Set.of(mandate.promises.filter_map(promise => {
    if promise.lost is some(lost) and not mandate.found.has(lost) { none } else { promise.from }
  }))

  wiped = mandate.promises.filter_map(promise => {
    if promise.lost is some(lost) { (promise.from, lost.round) } else { none }
  })

  for group in mandate.survey.groups {
    // These answers leave out nothing that the group may have chosen.
    heard = group.voters.filter(voter => {
      whole.has(voter) or wiped.any(loss => loss.0 == voter and loss.1 < group.round)
    })

    spec expected = witnesses(mandate, group.round)
    prove every voter in heard { expected.has(voter) }
    prove every voter in group.voters {
      if expected.has(voter) { heard.has(voter) }
    }

    prove has_half(heard, group.voters) == has_half(expected, group.voters)
    if not is_half(heard, group.voters) { return false }
  }

  true
}

// Gives each slot the command of its highest vote. A gap gets a no-op.
fn rebuild_log(votes: [Proposal]) -> List<Command> {
  claim every vote in votes {
    vote.slot < result.size and any best in votes {
      best.slot == vote.slot and best.round >= vote.round and best.command == result[vote.slot]
    }
  }

  claim every command in result {
    command == :no_op or any vote in votes { vote.command == command }
  }

  var highest = List<Proposal?>()
  for done, vote in votes {
    invariant every slot, entry in highest {
      if entry is some(best) { best.slot == slot and votes.has(best) }
    }

    invariant every seen in votes[..done] {
      seen.slot < highest.size and highest[seen.slot] is some(best) and best.round >= seen.round
    }

    highest.grow_to(vote.slot + 1, none)
    is_outranked = highest[vote.slot] is some(other) and other.round > vote.round
    if not is_outranked { highest[vote.slot] = vote }
  }

  highest.map(vote => vote?.command else :no_op)
}
