// The lemmas that the theorems in guarantees.stet need.
part of guarantees

proof fn installed_member_is_up_to_date(cluster: Cluster, member: NodeId) {
  require cluster.wire.bulletin.registries[cluster.wire.bulletin.installed].has(member)
  require cluster.wire.past.sent(
    :installed(member, cluster.wire.bulletin.installed, cluster.wire.past.disk(member))
  )
  claim is_up_to_date(cluster, member)

  (past, installed) = (cluster.wire.past, cluster.wire.bulletin.installed)
  prove cluster.nodes[member].fits(member, past)
  prove every start: Ledger, earlier: RegistryId, round: Round {
    if past.may_start(installed, start) and earlier < installed {
      safety.remembers(past, start, earlier, round)
    }
  } by {
    safety.changes_forget_nothing(past, installed, start, earlier, round)
  }
}

proof fn stored_vote_is_a_copy(cluster: Cluster, voter: NodeId, chosen: Proposal) {
  require chosen.round.version < cluster.wire.bulletin.rosters.size
  require cluster.wire.bulletin.rosters[chosen.round.version].has(voter),
    cluster.wire.past.is_chosen(chosen)
  require cluster.wire.past.has_stored(
    voter,
    cluster.wire.past.disk(voter),
    chosen.round,
    chosen.slot,
  )
  claim has_copy(cluster, voter, chosen)

  past = cluster.wire.past
  prove cluster.nodes[voter].fits(voter, past)
  prove every kept: Proposal {
    if past.sent(:propose(kept)) and kept.slot == chosen.slot and kept.round >= chosen.round {
      kept.command == chosen.command
    }
  } by {
    safety.later_proposal_agrees(past, chosen, kept)
  }
}
