// A leader's account of which slots its voters have on their present disks. That decides whether
// its log is copied, and what it has to give back to a wiped voter.
import ./rounds { DiskId, NodeId, is_majority, is_quorum }
import ./wire { Wire }

// What one voter has on one disk.
data Holding {
  disk: DiskId,
  // It has voted from that disk for every slot before this one, and for `later_slots`.
  first_missing: Size = 0,
  later_slots: Set<Size> = Set(),
  // Whether it has voted since the last beat. A new disk gets the benefit of the doubt.
  is_answering: Bool = true,
}

fn Holding.has(self, slot: Size) -> Bool { slot < @first_missing or @later_slots.has(slot) }

fn Holding.add(edit self, slot: Size) {
  claim @disk == old @disk
  claim every other: Size { @has(other) == (other == slot or (old self).has(other)) }

  @is_answering = true
  if slot > @first_missing { @later_slots.add(slot) }
  if slot != @first_missing { return }
  @first_missing += 1
  while @later_slots.swap_remove(@first_missing) { @first_missing += 1 }
}

// A silent voter is sent only one slot, since it may be down for far longer than the log takes.
fn Holding.due(self, end: Size) -> List<Size> {
  claim every slot in result { slot < end }

  var due = List<Size>()
  for slot in @first_missing..end {
    if not @has(slot) { due.push(slot) }
    if not @is_answering { break }
  }

  due
}

pub type Copies {
  // The number of slots that its term started with, which are those that have to be copied.
  pub readonly inherited: Size,
  holdings: Map<NodeId, Holding> = Map(),
  first_uncopied: Size = 0,
}

// A majority of these voters, which are its term's, has each slot before `first_uncopied`.
pub spec fn Copies.fits(self, voters: [NodeId]) -> Bool {
  every slot in 0..@first_uncopied { is_held(@holdings, voters, slot) }
}

spec fn is_held(holdings: Map<NodeId, Holding>, voters: [NodeId], slot: Size) -> Bool {
  any holders: List<NodeId> {
    is_quorum(holders, voters) and every voter in holders {
      voters.has(voter) and holdings.get(voter) is some(holding) and holding.has(slot)
    }
  }
}

// It knows that the voter has voted for the slot from this disk.
pub spec fn Copies.has(self, voter: NodeId, disk: DiskId, slot: Size) -> Bool {
  @holdings.get(voter) is some(holding) and holding.disk == disk and holding.has(slot)
}

// It knows of no vote that `before` didn't.
pub spec fn Copies.adds_nothing_to(self, before: Copies) -> Bool {
  @inherited == before.inherited and every voter: NodeId, disk: DiskId, slot: Size {
    if @has(voter, disk, slot) { before.has(voter, disk, slot) }
  }
}

pub fn Copies.new(inherited: Size) -> Copies {
  claim result.inherited == inherited and every voters: List<NodeId> { result.fits(voters) }
  claim every voter: NodeId, disk: DiskId, slot: Size { not result.has(voter, disk, slot) }

  Copies { inherited }
}

fn Copies.note_wipes(edit self, voters: [NodeId], wire: Wire) {
  proved require @fits(voters)
  claim @fits(voters) and @adds_nothing_to(old self)
  claim every voter in voters { @holdings.get(voter)?.disk == wire.past.disk(voter) }

  for voter in voters {
    if @holdings.get(voter)?.disk == wire.bulletin.disk(voter) { continue }
    @holdings[voter] = Holding { disk: wire.bulletin.disk(voter) }
    @first_uncopied = 0
  }
}

// A voter that's never been wiped is given nothing back, so only its inherited slots matter.
pub fn Copies.hear_vote(edit self, from: NodeId, disk: DiskId, slot: Size) {
  claim @inherited == old @inherited
  claim every voters: List<NodeId> {
    if (old self).fits(voters) { @fits(voters) }
  }

  claim every voter: NodeId, on: DiskId, other: Size {
    if @has(voter, on, other) {
      (old self).has(voter, on, other) or (voter == from and on == disk and other == slot)
    }
  }

  if disk == 0 and slot >= @inherited { return }
  if edit @holdings.get(from) is some(holding) and holding.disk == disk { holding.add(slot) }
}

// Whether a majority has each inherited slot on the disks that they have now. It looks only at
// those before `end`.
pub fn Copies.check(edit self, voters: [NodeId], end: Size, wire: Wire) -> Bool {
  proved require @fits(voters)
  claim @fits(voters) and @adds_nothing_to(old self)
  claim if result {
    @inherited <= end and every slot in 0..@inherited {
      any holders: List<NodeId> {
        is_quorum(holders, voters)
          and every voter in holders { @has(voter, wire.past.disk(voter), slot) }
      }
    }
  }

  @note_wipes(voters, wire)
  while @first_uncopied < min(end, @inherited) {
    slot = @first_uncopied
    holders = voters.filter(voter => @holdings[voter].has(slot))
    if not is_majority(holders, voters) { return false }
    @first_uncopied += 1
  }

  @inherited <= end
}

// The slots before `end` that each wiped voter should be sent at this beat.
pub fn Copies.beat(edit self, voters: [NodeId], end: Size, wire: Wire) -> List<(NodeId, Size)> {
  proved require @fits(voters)
  claim @fits(voters) and @adds_nothing_to(old self)
  claim every due in result { voters.has(due.0) and due.1 < end }

  @note_wipes(voters, wire)
  var due = List<(NodeId, Size)>()
  for voter in voters {
    edit holding = @holdings[voter]
    if holding.disk == 0 { continue }
    for slot in holding.due(end) { due.push((voter, slot)) }
    holding.is_answering = false
  }

  due
}

test "a wiped voter is sent all that it lacks, or just the first of that while it's silent" {
  voters: List<NodeId> = [7, 8]
  var copies = Copies(inherited: 0), wire = Wire([])
  wire.swap_disk(7)
  expect copies.beat(voters, 3, wire) == [(7, 0), (7, 1), (7, 2)]
  copies.hear_vote(7, disk: 0, slot: 0)
  expect copies.beat(voters, 3, wire) == [(7, 0)]
  for slot in [2, 0, 0] { copies.hear_vote(7, disk: 1, slot: Size(slot)) }
  expect copies.beat(voters, 5, wire) == [(7, 1), (7, 3), (7, 4)]
  expect copies.beat(voters, 5, wire) == [(7, 1)]
  copies.hear_vote(7, disk: 1, slot: 1)
  expect copies.beat(voters, 3, wire) == [] and copies.beat(voters, 2, wire) == []
}
