import ./helpers { round }

fn ledger(latest: Size, floor: Size, attempts: [Size]) -> Ledger {
  groups = attempts.map(attempt => Group(round(attempt), [attempt]))
  Ledger { latest: round(latest), floor: round(floor), groups }
}

fn combined(take first: Ledger, second: Ledger) -> Ledger {
  first.absorb(second)
  first
}

test combined {
  ledger(3, 1, [1, 3]), ledger(2, 1, [1, 2]) => ledger(3, 1, [1, 3, 2])
  ledger(3, 1, [1, 3]), ledger(2, 2, [2])    => ledger(3, 2, [3, 2])
  ledger(2, 2, [2]), ledger(3, 1, [1, 3])    => ledger(3, 2, [2, 3])
  ledger(2, 1, [1, 2]), Ledger {}            => ledger(2, 1, [1, 2])
}
