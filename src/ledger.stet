// The records that a registry node keeps for one registry.
import ./rounds { Group, Round, no_round }

pub data Ledger {
  // The highest round that's been answered.
  latest: Round = no_round,
  // The groups before this round have been retired.
  floor: Round = no_round,
  groups: List<Group> = [],
}

// It refuses the rounds before this one, and has its group unless that's been retired.
pub spec fn Ledger.knows(self, round: Round) -> Bool {
  round <= @latest and (round < @floor or any group in @groups { group.round == round })
}
