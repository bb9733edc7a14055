// A round in which its leader may propose. It has its own voters choose the log that it inherited,
// alongside any new writes, and then retires the earlier groups.
import ./copies { Copies }
import ./messages { Mandate }
import ./protocol { Past }
import ./rounds { Command, DiskId, Group, NodeId, Proposal, RegistryId, is_majority, is_quorum }
import ./wire { Wire }

// After `hopeful_beats` with nothing chosen, only `probe_slots` are proposed again. Repeating them
// all would make the cost of an outage grow with the square of its length, and cutting back at once
// would slow a round that's only losing packets.
const hopeful_beats = 10
const probe_slots = 64

data Entry { command: Command, votes: List<NodeId> = [] }

pub type Term {
  pub readonly group: Group,
  // What it has proposed, by slot.
  entries: List<Entry> = [],
  commands: Set<Command>,
  // Every slot before this one has been chosen in this round.
  first_open: Size = 0,
  beats_since_choice: Size = 0,
  copies: Copies,
  // It has said that the log is copied. A wipe can undo the copy, but doesn't change this.
  pub readonly has_announced_copy: Bool = false,
  // The members of `retired_in` that have dropped the earlier groups.
  retired_by: List<NodeId> = [],
  retired_in: RegistryId = 0,
  pub readonly is_retired: Bool = false,
  mandate: ProofOnly<Mandate>,
}

// All that it remembers has happened.
pub spec fn Term.fits(self, past: Past) -> Bool {
  opaque

  round = @group.round
  past.is_issued(@group)
    and past.announced(:consulted(@mandate))
    and @mandate.survey.round == round
    and @mandate.log.size == @copies.inherited
    and @first_open <= @entries.size
    and (every command in @commands {
      any entry in @entries { entry.command == command }
    })
    and (not @has_announced_copy or past.announced(:copied(round)))
    and (every registrar in @retired_by { past.sent(:retired(registrar, @retired_in, round)) })
    and @copies.fits(@group.voters)
    and (every voter: NodeId, disk: DiskId, slot: Size {
      if @copies.has(voter, disk, slot) { past.has_stored(voter, disk, round, slot) }
    })
    and every slot, entry in @entries {
      proposal = Proposal { round, slot, command: entry.command }
      past.sent(:propose(proposal))
        and (slot >= @copies.inherited or entry.command == @mandate.log[slot])
        and (every voter in entry.votes { past.has_voted(voter, proposal) })
        and if slot < @first_open or is_quorum(entry.votes, @group.voters) {
          past.announced(:chosen(proposal))
        }
    }
}

// It remembers all that its round has proposed, and may add to that.
spec fn Term.may_append(self, past: Past) -> Bool {
  past.is_open(@group.round) and every proposal: Proposal {
    if past.sent(:propose(proposal)) and proposal.round == @group.round {
      proposal.slot < @entries.size
    }
  }
}

pub spec fn Term.is_live(self, past: Past) -> Bool {
  @fits(past) and @may_append(past) and @copies.inherited <= @entries.size
}

// It's the same term as `was`, after a step that proposed nothing new.
pub spec fn Term.follows_quietly(self, was: Term, past: Past, before: Past) -> Bool {
  @fits(past)
    and past.is_quiet_step_of(@group.round.leader, before)
    and past.consults_only(none, before)
    and @group == was.group
    and @copies.inherited == was.copies.inherited
    and @entries.size == was.entries.size
}

pub fn Term.begin(group: Group, mandate: Mandate, edit wire: Wire) -> Term {
  proved require wire.past.is_issued(group), wire.past.is_unused(group.round)
  proved require mandate.survey.round == group.round, mandate.continuing != group.round
  proved require wire.past.supports_mandate(mandate)
  proved require every proposal: Proposal {
    if wire.past.sent(:propose(proposal)) and mandate.continuing == proposal.round {
      mandate.own_proposals.has(proposal)
    }
  }

  claim result.group == group and result.is_live(wire.past)
  claim wire.past.is_step_in(group.round, old wire.past)
  claim wire.past.adds_no_mandate((old wire.past).with_notice(:consulted(mandate)))

  wire.announce(:consulted(mandate))
  var term = Term {
    group,
    commands: Set(),
    copies: Copies(inherited: mandate.log.size),
    mandate: proof_only(mandate),
  }

  for slot, command in mandate.log {
    invariant term.group == group and term.mandate == mandate and term.entries.size == slot

    term.append(command, edit wire)
  }

  if term.check_disks(wire) { term.act_on_copy(edit wire) }
  term
}

fn Term.proposal(self, slot: Size) -> Proposal {
  Proposal { round: @group.round, slot, command: @entries[slot].command }
}

pub fn Term.proposals(self) -> List<Proposal> {
  claim every past: Past {
    if @is_live(past) and past.is_lawful() {
      every proposal: Proposal {
        result.has(proposal) == (proposal.round == @group.round and past.sent(:propose(proposal)))
      }
    }
  }

  proposals = List.filled_by(@entries.size, slot => @proposal(slot))
  prove every past: Past, proposal: Proposal {
    if @is_live(past)
        and past.is_lawful()
        and proposal.round == @group.round
        and past.sent(:propose(proposal)) {
      proposals.has(proposal)
    }
  } by {
    prove past.sent(:propose(proposals[proposal.slot]))
  }

  proposals
}

fn Term.append(edit self, command: Command, edit wire: Wire) {
  proved require @fits(wire.past), @may_append(wire.past), wire.past.is_genuine(command)
  proved require @entries.size >= @copies.inherited or command == @mandate.log[@entries.size]
  claim @fits(wire.past) and @may_append(wire.past) and @commands.has(command)
  claim @group == old @group and @mandate == old @mandate and @entries.size == old @entries.size + 1
  claim wire.past.is_step_in(@group.round, old wire.past)
    and wire.past.adds_no_mandate(old wire.past)

  @entries.push(Entry { command })
  @commands.add(command)
  wire.send(@group.voters, :propose(@proposal(@entries.size - 1)))
}

// Proposes a command, unless it's in the log already.
pub fn Term.submit(edit self, command: Command, edit wire: Wire) {
  proved require @is_live(wire.past), wire.past.is_genuine(command)
  claim @is_live(wire.past) and @group == old @group
  claim wire.past.has_proposed(@group.round, command)
  claim wire.past.is_step_in(@group.round, old wire.past)
    and wire.past.adds_no_mandate(old wire.past)

  if not @commands.has(command) { @append(command, edit wire) }
}

fn Term.is_chosen(self, slot: Size) -> Bool { is_majority(@entries[slot].votes, @group.voters) }

// Each inherited slot is chosen, and a majority has it on the disks that they have now.
spec fn Term.is_on_disk(self, past: Past) -> Bool {
  @first_open >= @copies.inherited and past.has_stored_copy(@group.round)
}

// Whether the copy is on disk now. It first takes note of any wipes.
fn Term.check_disks(edit self, wire: Wire) -> Bool {
  proved require @fits(wire.past)
  claim @fits(wire.past) and identical(self, Term { ..old self, copies: @copies })
  claim @copies.inherited == old @copies.inherited
  claim if result { @is_on_disk(wire.past) }

  is_on_disk = @copies.check(@group.voters, @first_open, wire)
  prove every slot in 0..@copies.inherited {
    if is_on_disk { wire.past.is_stored(@group.round, slot) }
  }

  is_on_disk
}

// A vote from an old disk still helps to choose its slot, but not to copy it.
pub fn Term.hear_vote(edit self, from: NodeId, proposal: Proposal, disk: DiskId, edit wire: Wire) {
  proved require @fits(wire.past), wire.past.sent(:voted(from, proposal, disk))
  claim @follows_quietly(old self, wire.past, old wire.past)

  if proposal.round != @group.round { return }

  // Only the vote that completes the copy acts on it, or each later one would ask to retire again.
  // A wipe can undo the copy, so that can happen more than once, and it has to look at the disks.
  is_awaiting_copy = not @is_retired and not @check_disks(wire)
  @copies.hear_vote(from, disk, proposal.slot)
  @count_vote(from, proposal, edit wire)
  if is_awaiting_copy and @check_disks(wire) { @act_on_copy(edit wire) }
}

fn Term.count_vote(edit self, from: NodeId, proposal: Proposal, edit wire: Wire) {
  proved require @fits(wire.past), wire.past.has_voted(from, proposal)
  proved require proposal.round == @group.round
  claim @follows_quietly(old self, wire.past, old wire.past)

  slot = proposal.slot
  if @is_chosen(slot) { return }
  @entries[slot].votes.push_unique(from)
  if not @is_chosen(slot) { return }

  wire.announce(:chosen(proposal))
  @beats_since_choice = 0
  while @first_open < @entries.size and @is_chosen(@first_open) { @first_open += 1 }
}

fn Term.act_on_copy(edit self, edit wire: Wire) {
  proved require @fits(wire.past), @is_on_disk(wire.past)
  claim @follows_quietly(old self, wire.past, old wire.past)

  if not @has_announced_copy { wire.announce(:copied(@group.round)) }
  @has_announced_copy = true

  // If a wipe had undone the copy, the registry may have answered meanwhile.
  if @is_answered(wire) { @finish_retiring(edit wire) } else { @send_retire(edit wire) }
}

// Asks the installed registry again, if the copy is still on disk and nothing is retired yet.
pub fn Term.ask_again_to_retire(edit self, edit wire: Wire) {
  proved require @fits(wire.past)
  claim @follows_quietly(old self, wire.past, old wire.past)

  if @has_announced_copy and not @is_retired and @check_disks(wire) { @send_retire(edit wire) }
}

fn Term.send_retire(self, edit wire: Wire) {
  proved require @fits(wire.past), @is_on_disk(wire.past), @has_announced_copy
  claim @follows_quietly(self, wire.past, old wire.past)

  wire.send(wire.bulletin.registry(), :retire(wire.bulletin.installed, @group.round))
}

pub fn Term.hear_retired(edit self, from: NodeId, registry: RegistryId, edit wire: Wire) {
  proved require @fits(wire.past), wire.past.sent(:retired(from, registry, @group.round))
  claim @follows_quietly(old self, wire.past, old wire.past)

  if registry != wire.bulletin.installed { return }
  if registry != @retired_in { (@retired_in, @retired_by) = (registry, []) }
  @retired_by.push_unique(from)
  if not @is_retired and @is_answered(wire) and @check_disks(wire) { @finish_retiring(edit wire) }
}

// A majority of the installed registry has dropped the earlier groups.
fn Term.is_answered(self, wire: Wire) -> Bool {
  @retired_in == wire.bulletin.installed and is_majority(@retired_by, wire.bulletin.registry())
}

// The operator switches the old voters off when it hears of this.
fn Term.finish_retiring(edit self, edit wire: Wire) {
  proved require @fits(wire.past), @is_on_disk(wire.past), @is_answered(wire)
  claim @follows_quietly(old self, wire.past, old wire.past)

  @is_retired = true
  wire.announce(:retired(@group.round))
}

// Once a beat, asks again for whatever hasn't been answered, or in an outage for the oldest of it.
pub fn Term.resend(edit self, edit wire: Wire) {
  proved require @fits(wire.past)
  claim @follows_quietly(old self, wire.past, old wire.past)

  @beats_since_choice += 1
  is_probing = @beats_since_choice > hopeful_beats
  end = if is_probing { min(@first_open + probe_slots, @entries.size) } else { @entries.size }
  for slot in @first_open..end {
    invariant @follows_quietly(old self, wire.past, old wire.past)

    if @is_chosen(slot) { continue }
    silent = @group.voters.filter(voter => not @entries[slot].votes.has(voter))
    wire.send(silent, :propose(@proposal(slot)))
  }

  @refill(edit wire)
  @ask_again_to_retire(edit wire)
}

// Proposes each slot again to the wiped voters that lack it, even if it has been chosen.
fn Term.refill(edit self, edit wire: Wire) {
  proved require @fits(wire.past)
  claim @follows_quietly(old self, wire.past, old wire.past)

  due = @copies.beat(@group.voters, @entries.size, wire)
  for (voter, slot) in due {
    invariant @follows_quietly(old self, wire.past, old wire.past)

    wire.send([voter], :propose(@proposal(slot)))
  }
}

// What has happened stays so.
pub proof fn term_still_fits(term: Term, before: Past, after: Past) {
  require term.fits(before), after.extends(before)
  claim term.fits(after)
}
