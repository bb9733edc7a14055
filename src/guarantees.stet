// Where each of README.md's promises about the nodes is proved, in its order. The theorems about a
// whole cluster are here, and the lemmas that they need are in guarantee_steps.stet. None of this
// runs.
part guarantee_steps

import ./cluster { Cluster }
import ./ledger { Ledger }
import ./messages { Survey }
import ./packets { Ticket }
import ./protocol { asked_registry }
import ./rounds { DiskId, NodeId, Proposal, RegistryId, Round, is_quorum, no_round }
import ./safety

// 1. Each log position keeps one chosen command forever.
// See also `safety.one_command_per_slot`, and Cluster's claims on its log.

// No majority of any group votes for a command other than the one that the log has.
pub proof fn log_is_the_only_choice(cluster: Cluster, chosen: Proposal) {
  require cluster.wire.past.is_chosen(chosen), cluster.log.has(chosen.slot)
  claim cluster.log[chosen.slot] == chosen.command

  prove every logged: Proposal {
    if cluster.wire.past.announced(:chosen(logged)) and logged.slot == chosen.slot {
      logged.command == chosen.command
    }
  } by {
    safety.one_command_per_slot(cluster.wire.past, logged, chosen)
  }
}

// 2. A leader consults first.
// This needs only the protocol's laws, so it's in safety.stet: `consults_before_proposing`,
// `consults_before_copying` and `later_proposal_agrees`. `Past.is_consistent` has the law on taking
// an answer back.

// 3. Changing the registry forgets nothing.
// See `safety.changes_forget_nothing`, and the laws on handovers in `Past.allows` and
// `Past.is_consistent`.

// 4. No future leader needs a disposable registry machine.
// See also Cluster's claims on the registries, `Cluster.has_run_on_from`, which every step claims,
// and `disposable_is_left_alone` below.

// A majority of the installed registry isn't disposable, and can answer for every earlier one,
// apart from members that have been wiped since. There are none at the step that installs it.
pub proof fn replaced_registries_are_not_needed(cluster: Cluster) {
  require cluster.wire.bulletin.installed > 0

  spec members = cluster.wire.bulletin.registries[cluster.wire.bulletin.installed]
  claim any majority: List<NodeId> {
    is_quorum(majority, members) and every member in members {
      if majority.has(member) {
        (is_up_to_date(cluster, member) or was_wiped_after_installing(cluster, member))
          and not cluster.disposable.has(member)
      }
    }
  }

  claim if cluster.wire.past.is_held(cluster.wire.bulletin.installed) {
    any majority: List<NodeId> {
      is_quorum(majority, members) and every member in members {
        if majority.has(member) { is_up_to_date(cluster, member) }
      }
    }
  }

  (past, installed) = (cluster.wire.past, cluster.wire.bulletin.installed)
  prove every member in members { cluster.nodes[member].fits(member, past) }
  prove every member in members {
    if past.sent(:installed(member, installed, past.disk(member))) {
      is_up_to_date(cluster, member)
    }
  } by {
    installed_member_is_up_to_date(cluster, member)
  }
}

// The machine has the installed registry's records, with all that earlier registries completed.
spec fn is_up_to_date(cluster: Cluster, machine: NodeId) -> Bool {
  machine < cluster.nodes.size
    and cluster.nodes[machine] is :registrar(registrar)
    and registrar.ledger(cluster.wire.bulletin.installed) is some(ledger)
    and every earlier: RegistryId, round: Round {
      if earlier < cluster.wire.bulletin.installed {
        safety.remembers(cluster.wire.past, ledger, earlier, round)
      }
    }
}

spec fn was_wiped_after_installing(cluster: Cluster, member: NodeId) -> Bool {
  any disk: DiskId {
    disk < cluster.wire.past.disk(member)
      and cluster.wire.past.sent(:installed(member, cluster.wire.bulletin.installed, disk))
  }
}

// 5. No future leader needs a disposable voter.
// See also Cluster's claims on the rosters. The floor is the highest round that has retired groups.

// Whatever a round before the floor has chosen, the floor's own voters have chosen too. That
// counts votes that a wipe has erased, so it doesn't say that any disk still has the command.
pub proof fn floor_chooses_it_again(cluster: Cluster, chosen: Proposal) {
  require cluster.wire.past.is_chosen(chosen), chosen.round < cluster.floor
  claim cluster.wire.past.is_chosen(Proposal { ..chosen, round: cluster.floor })

  safety.copy_is_complete(cluster.wire.past, cluster.floor, chosen)
}

// At the step that raises the floor, and so lets old voters go, a majority of the floor's voters
// has each command that an earlier round has chosen, and none of them is disposable.
pub proof fn disposal_leaves_copies(cluster: Cluster, before: Cluster, chosen: Proposal) {
  require cluster.has_run_on_from(before), cluster.floor != before.floor
  require cluster.wire.past.is_chosen(chosen), chosen.round < cluster.floor

  spec members = cluster.wire.bulletin.rosters[cluster.floor.version]
  claim any majority: List<NodeId> {
    is_quorum(majority, members) and every member in members {
      if majority.has(member) {
        has_copy(cluster, member, chosen) and not cluster.disposable.has(member)
      }
    }
  }

  (past, floor) = (cluster.wire.past, cluster.floor)
  floor_chooses_it_again(cluster, chosen)
  safety.stored_copy_is_complete(past, floor, chosen)
  prove every member in members {
    if past.has_stored(member, past.disk(member), floor, chosen.slot) {
      has_copy(cluster, member, chosen)
    }
  } by {
    stored_vote_is_a_copy(cluster, member, Proposal { ..chosen, round: floor })
  }
}

// The machine is a voter whose disk has this command in this slot.
spec fn has_copy(cluster: Cluster, machine: NodeId, chosen: Proposal) -> Bool {
  machine < cluster.nodes.size
    and cluster.nodes[machine] is :voter(voter)
    and voter.command_in(chosen.slot) == chosen.command
}

// No round after the floor has to consult a group that a disposable machine is in.
pub proof fn disposable_is_in_no_later_survey(cluster: Cluster, machine: NodeId, survey: Survey) {
  require cluster.disposable.has(machine)
  require cluster.wire.past.announced(:registered(survey)), survey.round > cluster.floor
  claim every group in survey.groups { not group.voters.has(machine) }

  if cluster.floor != no_round {
    safety.retired_groups_stay_hidden(cluster.wire.past, cluster.floor, survey)
  }
}

// Only a round that's been overtaken asks a disposable machine for a vote, and no round after the
// floor consults one. Any other request that it's sent is for a registry that's been replaced.
pub proof fn disposable_is_left_alone(cluster: Cluster, ticket: Ticket) {
  require cluster.wire.in_flight.get(ticket) is some(packet) and cluster.disposable.has(packet.to)
  claim match cluster.wire.in_flight.at(ticket).message {
    :propose(proposal) => proposal.round < cluster.floor
    :consult(asked) => asked.round <= cluster.floor
    request => if asked_registry(request) is some(registry) {
      registry < cluster.wire.bulletin.installed
    }
  }

  machine = cluster.wire.in_flight.at(ticket).to
  prove every survey: Survey {
    if cluster.wire.past.announced(:registered(survey)) and survey.round > cluster.floor {
      every group in survey.groups { not group.voters.has(machine) }
    }
  } by {
    disposable_is_in_no_later_survey(cluster, machine, survey)
  }
}

// 6. An erased vote is no copy.
// `Wire.send` requires a proof of `Past.has_stored_copy` for a request to retire, and
// `Wire.announce` does for the notices `copied` and `retired`.

// 7. A wiped machine keeps nothing.
// See the claims of `Cluster.wipe`.

// 8. A leader's own changes of voters or registry don't stop it proposing.
// See the claims of `Cluster.order`, `Cluster.deliver` and `Leader.receive`.
