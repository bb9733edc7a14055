// A voting machine, which the paper calls an acceptor. It doesn't know which groups it's in. All of
// its state survives a crash, and none survives a wipe.
import ./messages { Consultation, Promise }
import ./progress { Progress }
import ./protocol { Past }
import ./rounds { Command, DiskId, Extent, NodeId, Proposal, Round, no_round }
import ./wire { Wire }

pub type Voter {
  pub readonly id: NodeId,
  // It votes in no round before this one, apart from `excepted`.
  promised: Round = no_round,
  excepted: Round? = none,
  // Its highest vote for each slot.
  votes: Map<Size, Proposal>,
  // What had been proposed when it was last wiped.
  lost: Extent? = none,
}

// Its state accounts for all that it has said.
pub spec fn Voter.fits(self, past: Past) -> Bool {
  (every slot, vote in @votes {
    vote.slot == slot and vote.round <= @promised and past.sent(:propose(vote))
  })
    and (every round: Round { @may_vote_in(round) or past.is_closed(round) })
    and (every vote: Proposal {
      if past.has_voted(@id, vote) {
        (@votes.get(vote.slot) is some(kept) and kept.round >= vote.round)
          or (@lost is some(lost) and lost.reaches(vote))
      }
    })
    and (every vote: Proposal, disk: DiskId {
      if past.sent(:voted(@id, vote, disk)) and disk >= past.disk(@id) {
        @votes.get(vote.slot) is some(kept) and kept.round >= vote.round
      }
    })
    and (if @lost is some(lost) { past.has_written(lost) })
    and every promise: Promise {
      if past.sent(:promised(promise)) and promise.from == @id {
        promise.asked.round <= @promised
          and if @excepted is some(round) {
            round >= promise.asked.round or promise.asked.continuing == round
          }
      }
    }
}

pub spec fn Voter.has_no_votes(self) -> Bool { @votes.is_empty() }

pub spec fn Voter.command_in(self, slot: Size) -> Command? { @votes.get(slot)?.command }

pub fn Voter.new(id: NodeId) -> Voter { Voter { id, votes: Map() } }

// It can't know what it has promised, so it keeps every promise that a leader has asked for.
pub fn Voter.wiped(id: NodeId, progress: Progress) -> Voter {
  claim result.id == id and result.has_no_votes()
  claim every past: Past {
    if past.is_lawful() and progress.fits(past) and past.has_new_disk(id) { result.fits(past) }
  }

  Voter {
    id,
    promised: progress.promised,
    excepted: progress.excepted,
    votes: Map(),
    lost: progress.written,
  }
}

fn Voter.may_vote_in(self, round: Round) -> Bool { round >= @promised or @excepted == round }

pub fn Voter.consult(edit self, asked: Consultation, edit wire: Wire) {
  proved require @fits(wire.past), wire.past.sent(:consult(asked))
  claim @fits(wire.past) and wire.past.is_step_of(@id, old wire.past)

  if asked.round < @promised {
    wire.send([asked.round.leader], :refused(@id, @promised))
    return
  }

  // An exception can't reopen a round that an earlier promise has closed.
  is_open = asked.continuing is some(round) and @may_vote_in(round)
  @excepted = if is_open { asked.continuing } else { none }
  @promised = asked.round
  promise = Promise {
    from: @id,
    asked,
    votes: @votes.values(),
    lost: @lost.map(lost => Frozen.of(lost)),
  }

  wire.send([asked.round.leader], :promised(promise))
}

pub fn Voter.vote(edit self, proposal: Proposal, edit wire: Wire) {
  proved require @fits(wire.past), wire.past.sent(:propose(proposal))
  claim @fits(wire.past) and wire.past.is_step_of(@id, old wire.past)
  claim wire.past.has_voted(@id, proposal) or (old wire.past).is_closed(proposal.round)

  round = proposal.round
  if not @may_vote_in(round) {
    wire.send([round.leader], :refused(@id, @promised))
    return
  }

  if round > @promised { @promised = round }
  has_higher_vote = @votes.get(proposal.slot) is some(vote) and vote.round > round
  if not has_higher_vote { @votes[proposal.slot] = proposal }
  wire.send([round.leader], :voted(@id, proposal, wire.bulletin.disk(@id)))
}
