// The records that a registry node keeps for one registry.
import ./rounds { Group, Round, no_round }

pub data Ledger {
  // The highest round that's been answered.
  latest: Round = no_round,
  // The groups before this round have been retired.
  floor: Round = no_round,
  groups: List<Group> = [],
}

// It refuses the rounds before this one, and has its group unless that's been retired.
pub spec fn Ledger.knows(self, round: Round) -> Bool {
  round <= @latest and (round < @floor or any group in @groups { group.round == round })
}

// It has forgotten nothing of the other but retired groups.
pub spec fn Ledger.covers(self, other: Ledger) -> Bool {
  other.latest <= @latest
    and other.floor <= @floor
    and every group in other.groups { group.round < @floor or @groups.has(group) }
}

pub fn Ledger.absorb(edit self, other: Ledger) {
  claim @covers(old self) and @covers(other)
  claim @floor == old @floor or @floor == other.floor
  claim every group in @groups { (old @groups).has(group) or other.groups.has(group) }

  if other.latest > @latest { @latest = other.latest }
  if other.floor > @floor { @floor = other.floor }
  floor = @floor
  @groups = Set.of(@groups + other.groups).keys().filter(group => group.round >= floor)
}
