// A round in which its leader may propose. It has its own voters choose the log that it inherited,
// alongside any new writes, and then retires the earlier groups.
import ./messages { Mandate }
import ./rounds { Command, Group, NodeId, Proposal, is_majority }
import ./wire { Wire }

data Entry { command: Command, votes: List<NodeId> = [] }

pub type Term {
  pub readonly group: Group,
  // What it has proposed, by slot.
  entries: List<Entry> = [],
  commands: Set<Command>,
  // The number of slots that it started with.
  inherited: Size,
  // Every slot before this one has been chosen in this round.
  first_open: Size = 0,
  pub readonly is_copied: Bool = false,
  // The registry nodes that have dropped the earlier groups.
  retired_by: List<NodeId> = [],
  pub readonly is_retired: Bool = false,
}

pub fn Term.begin(group: Group, mandate: Mandate, edit wire: Wire) -> Term {
  wire.announce(:consulted(mandate))
  var term = Term { group, commands: Set(), inherited: mandate.log.size }
  for command in mandate.log { term.append(command, edit wire) }
  term.retire_if_copied(edit wire)
  term
}

fn Term.proposal(self, slot: Size) -> Proposal {
  Proposal { round: @group.round, slot, command: @entries[slot].command }
}

pub fn Term.proposals(self) -> List<Proposal> {
  List.filled_by(@entries.size, slot => @proposal(slot))
}

fn Term.append(edit self, command: Command, edit wire: Wire) {
  @entries.push(Entry { command })
  @commands.add(command)
  wire.send(@group.voters, :propose(@proposal(@entries.size - 1)))
}

// Proposes a command, unless it's in the log already.
pub fn Term.submit(edit self, command: Command, edit wire: Wire) {
  if not @commands.has(command) { @append(command, edit wire) }
}

fn Term.is_chosen(self, slot: Size) -> Bool { is_majority(@entries[slot].votes, @group.voters) }

pub fn Term.hear_vote(edit self, from: NodeId, proposal: Proposal, edit wire: Wire) {
  slot = proposal.slot
  if proposal.round != @group.round or @is_chosen(slot) { return }
  @entries[slot].votes.push_unique(from)
  if not @is_chosen(slot) { return }

  wire.announce(:chosen(proposal))
  while @first_open < @entries.size and @is_chosen(@first_open) { @first_open += 1 }
  @retire_if_copied(edit wire)
}

fn Term.retire_if_copied(edit self, edit wire: Wire) {
  if @is_copied or @first_open < @inherited { return }
  @is_copied = true
  wire.announce(:copied(@group.round))
  wire.send(wire.registry, :retire(@group.round))
}

pub fn Term.hear_retired(edit self, from: NodeId, edit wire: Wire) {
  @retired_by.push_unique(from)
  if @is_retired or not is_majority(@retired_by, wire.registry) { return }
  @is_retired = true
  wire.announce(:retired(@group.round))
}

// Asks again for whatever hasn't been answered.
pub fn Term.resend(self, edit wire: Wire) {
  for slot in @first_open..@entries.size {
    if @is_chosen(slot) { continue }
    silent = @group.voters.filter(voter => not @entries[slot].votes.has(voter))
    wire.send(silent, :propose(@proposal(slot)))
  }

  if @is_copied and not @is_retired { wire.send(wire.registry, :retire(@group.round)) }
}
