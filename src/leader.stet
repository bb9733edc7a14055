// A node that can lead. To change voters, it opens a new round while it goes on writing in the old
// one, and moves over when the new one has consulted the earlier groups. A change of registry runs
// beside its rounds.
import ./campaign { Campaign, is_complete }
import ./messages { Message }
import ./protocol { Past, closes }
import ./rounds { Command, Group, NodeId, Round, no_round }
import ./term { Term, term_still_fits }
import ./transfer { Transfer }
import ./wire { Wire }

// How far a round has got.
pub type Stage = opened | registered | consulted | copied | retired

pub type Leader {
  pub readonly id: NodeId,
  // The other leaders.
  peers: List<NodeId>,
  // The attempt of its latest round. This alone survives a crash, so that no round is used twice.
  attempt: Size = 0,
  // The highest round that it has opened or heard of.
  pub readonly highest: Round = no_round,
  campaign: Campaign? = none,
  term: Term? = none,
  // The term that it last moved on from, whose votes may still be arriving.
  previous: Term? = none,
  transfer: Transfer? = none,
  // While it stands by, the beats since it heard from the leader of `highest`.
  quiet_beats: Size = 0,
}

// Its state accounts for all that it has said, or else it has left those rounds for good.
pub spec fn Leader.fits(self, past: Past) -> Bool {
  (every round: Round {
    if round.leader == @id and not @has_opened(round) { past.is_unused(round) }
  })
    and (if @term is some(term) { @has_opened(term.group.round) and term.is_live(past) })
    and (if @previous is some(term) { @has_opened(term.group.round) and term.fits(past) })
    and (if @transfer is some(transfer) { transfer.leader == @id and transfer.fits(past) })
    and @keeps_its_term_open(past)
    and (@stage() is none or @highest.leader == @id)
    and (if @term is some(term) { term.group.round <= @highest })
    and if @campaign is some(campaign) {
      round = campaign.group.round
      @has_opened(round)
        and round == @highest
        and campaign.fits(past)
        and past.is_unused(round)
        and campaign.continuing == @term?.group.round
        and not (campaign.continuing is some(earlier) and earlier >= round)
    }
}

// Nothing that it has sent stops a voter from voting in the round that it's writing in.
spec fn Leader.keeps_its_term_open(self, past: Past) -> Bool {
  (every round: Round {
    if round.leader == @id and past.has_used(round) {
      round.attempt <= @attempt
        and round.version < past.rosters.size
        and if @campaign is some(campaign) { round <= campaign.group.round }
    }
  })
    and if @term is some(term) {
      every message: Message {
        if past.sent(message) and message.sender() == @id { not closes(message, term.group.round) }
      }
    }
}

// The round that it's writing in.
pub spec fn Leader.writing_round(self) -> Round? { @term?.group.round }

spec fn Leader.has_opened(self, round: Round) -> Bool {
  round.leader == @id and round.attempt <= @attempt
}

pub fn Leader.new(id: NodeId, leaders: [NodeId]) -> Leader {
  claim result.id == id
  claim every past: Past {
    if every round: Round {
      if round.leader == id { past.is_unused(round) and not past.has_used(round) }
    } {
      result.fits(past)
    }
  }

  Leader { id, peers: leaders.filter(leader => leader != id) }
}

// The quiet beats after which a leader takes over. Each waits longer than the one that's ranked
// before it, so that they seldom compete.
pub fn patience(rank: Int) -> Int { 4 + 2 * rank }

// The stage of its latest round, or none if it's standing by.
pub fn Leader.stage(self) -> Stage? {
  if @campaign is some(campaign) {
    return if campaign.survey is none { :opened } else { :registered }
  }

  term = try @term
  if term.is_retired { :retired } else if term.has_announced_copy { :copied } else { :consulted }
}

pub fn Leader.open_round(edit self, edit wire: Wire) {
  proved require @fits(wire.past)
  claim @fits(wire.past) and wire.past.is_step_of(@id, old wire.past)
  claim @writing_round() == (old self).writing_round()

  roster = wire.bulletin.latest_roster()
  @attempt = max(@attempt, @highest.attempt) + 1
  round = Round { version: roster.version, attempt: @attempt, leader: @id }
  @highest = round
  group = Group(round, roster.voters)
  @campaign = Campaign.open(group, @term?.group.round, edit wire)
  proof parts_still_fit(old wire.past, wire.past)
  @change_registry(edit wire)
}

// If it's leading, it starts on the first unfinished change of registry, unless it has already.
pub fn Leader.change_registry(edit self, edit wire: Wire) {
  proved require @fits(wire.past)
  claim @fits(wire.past) and wire.past.is_step_of(@id, old wire.past)
  claim identical(self, Leader { ..old self, transfer: @transfer })

  is_busy = @transfer is some(transfer) and not transfer.is_over(wire)
  if is_busy or @stage() is none or not wire.bulletin.is_changing_registry() { return }
  @transfer = Transfer.begin(@id, edit wire)
  proof parts_still_fit(old wire.past, wire.past)
}

// Takes its unfinished requests to a registry that's just been installed, and starts the next
// change.
pub fn Leader.follow_registry(edit self, edit wire: Wire) {
  proved require @fits(wire.past)
  claim @fits(wire.past) and wire.past.is_step_of(@id, old wire.past)
  claim @writing_round() == (old self).writing_round()

  if @campaign is some(campaign) and campaign.survey is none { campaign.ask(edit wire) }
  if edit @term is some(term) { term.ask_again_to_retire(edit wire) }
  @change_registry(edit wire)
}

// Its timer, which should run a little slower than a round trip.
pub fn Leader.beat(edit self, edit wire: Wire) {
  proved require @fits(wire.past)
  claim @fits(wire.past) and wire.past.is_step_of(@id, old wire.past)
  claim @writing_round() == (old self).writing_round()

  if @stage() is none {
    @quiet_beats += 1
    if @quiet_beats >= patience(@peers.count(peer => peer < @id)) { @open_round(edit wire) }
    return
  }

  wire.send(@peers + wire.bulletin.registry(), :heartbeat(wire.bulletin.installed, @highest))
  if @campaign is some(campaign) { campaign.ask(edit wire) }
  proof parts_still_fit(old wire.past, wire.past)
  prove @fits(wire.past) and wire.past.is_step_of(@id, old wire.past)
  spec asked = wire.past
  if edit @term is some(term) { term.resend(edit wire) }
  proof parts_still_fit(asked, wire.past)
  prove @fits(wire.past) and wire.past.is_step_of(@id, old wire.past)
  spec resent = wire.past
  if @transfer is some(transfer) { transfer.ask(edit wire) }
  proof parts_still_fit(resent, wire.past)
}

// Without a term it drops the command, so the client has to submit it again when a term begins.
pub fn Leader.submit(edit self, command: Command, edit wire: Wire) {
  proved require @fits(wire.past), wire.past.is_genuine(command)
  claim @fits(wire.past) and wire.past.is_step_of(@id, old wire.past)
  claim @writing_round() == (old self).writing_round()
  claim if @writing_round() is some(round) { wire.past.has_proposed(round, command) }

  if edit @term is some(term) { term.submit(command, edit wire) }
  proof parts_still_fit(old wire.past, wire.past)
}

pub fn Leader.receive(edit self, message: Message, edit wire: Wire) {
  proved require @fits(wire.past), wire.past.sent(message)
  claim @fits(wire.past) and wire.past.is_step_of(@id, old wire.past)
  claim if (old self).writing_round() is not none {
    @writing_round() is not none
      or (message is (:heartbeat(_, round) | :refused(_, round)) and round > old @highest)
  }

  match message {
    :registered(history) => {
      if edit @campaign is some(campaign) { campaign.hear_history(history, edit wire) }
      @begin_term_if_won(edit wire)
    }
    :promised(promise) => {
      if edit @campaign is some(campaign) { campaign.hear_promise(promise) }
      @begin_term_if_won(edit wire)
    }
    :voted(from, proposal, disk) => {
      if edit @term is some(term) { term.hear_vote(from, proposal, disk, edit wire) }
      proof parts_still_fit(old wire.past, wire.past)
      prove @fits(wire.past)
      spec heard = wire.past
      if edit @previous is some(term) { term.hear_vote(from, proposal, disk, edit wire) }
      proof parts_still_fit(heard, wire.past)
      prove @fits(wire.past)
    }
    :retired(from, registry, round) => if edit @term is some(term) and term.group.round == round {
      term.hear_retired(from, registry, edit wire)
    }
    :frozen(handover) => if edit @transfer is some(transfer) {
      transfer.hear_frozen(handover, edit wire)
    }
    :installed(from, registry, disk) => if edit @transfer is some(transfer) {
      transfer.hear_installed(from, registry, disk, edit wire)
    }
    :heartbeat(_, round) => {
      @hear_of(round, edit wire)
      if round == @highest { @quiet_beats = 0 }
    }
    :refused(_, higher) => @hear_of(higher, edit wire)
    else => panic("a leader was sent a message for another role")
  }
}

fn Leader.begin_term_if_won(edit self, edit wire: Wire) {
  proved require @fits(wire.past)
  claim @fits(wire.past) and wire.past.is_step_of(@id, old wire.past)
  claim @term is not none or old @term is none

  campaign = @campaign else return
  if not campaign.is_won() { return }

  mandate = campaign.mandate(if @term is some(term) { term.proposals() } else { [] })
  if not is_complete(mandate) { return }

  next = Term.begin(campaign.group, mandate, edit wire)
  proof parts_still_fit(old wire.past, wire.past)
  prove campaign.group.round.version < wire.past.rosters.size
  prove every round: Round {
    if wire.past.has_used(round) {
      (old wire.past).has_used(round) or round == campaign.group.round
    }
  }

  prove every message: Message {
    if wire.past.sent(message) and message.sender() == @id {
      not closes(message, campaign.group.round)
    }
  }

  @previous = replace(edit @term, next)
  @campaign = none
}

fn Leader.hear_of(edit self, round: Round, edit wire: Wire) {
  proved require @fits(wire.past)
  claim @fits(wire.past) and wire.past.is_step_of(@id, old wire.past)
  claim identical(self, old self) or round > old @highest

  if round <= @highest { return }
  if @stage() is not none { wire.announce(:stood_down(@id, round)) }
  @highest = round
  @quiet_beats = 0
  (@campaign, @term, @previous, @transfer) = (none, none, none, none)
}

pub fn Leader.crash(edit self) {
  claim @id == old @id
  claim every past: Past {
    if (old self).fits(past) { @fits(past) }
  }

  self = Leader { id: @id, peers: @peers, attempt: @attempt }
}

proof fn parts_still_fit(before: Past, after: Past) {
  require after.extends(before)
  claim every term: Term {
    if term.fits(before) { term.fits(after) }
  } by {
    term_still_fits(term, before, after)
  }

  claim every campaign: Campaign {
    if campaign.fits(before) { campaign.fits(after) }
  }
}

pub proof fn leader_still_fits(leader: Leader, before: Past, after: Past) {
  require leader.fits(before), after.is_without(leader.id, before), after.is_lawful()
  claim leader.fits(after)

  parts_still_fit(before, after)
}
