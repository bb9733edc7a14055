// A leader's account of what a wiped voter has got back, and of what to send it next.
import ./rounds { DiskId }

pub type Refill {
  pub readonly disk: DiskId,
  // The voter has voted from that disk for every slot before this one, and for `later_slots`.
  first_missing: Size = 0,
  later_slots: Set<Size>,
  // Whether it has voted since the last beat. A new disk gets the benefit of the doubt.
  is_answering: Bool = true,
}

pub fn Refill.new(disk: DiskId) -> Refill {
  claim result.disk == disk and every slot: Size { not result.has(slot) }

  Refill { disk, later_slots: Set() }
}

pub fn Refill.has(self, slot: Size) -> Bool { slot < @first_missing or @later_slots.has(slot) }

pub fn Refill.hear_vote(edit self, slot: Size) {
  claim @disk == old @disk
  claim every other: Size { @has(other) == (other == slot or (old self).has(other)) }

  @is_answering = true
  if not @has(slot) { @later_slots.add(slot) }
  while @later_slots.swap_remove(@first_missing) { @first_missing += 1 }
}

// The slots before `end` to propose at this beat. A silent voter is sent only one, since it may be
// down for far longer than the log takes to send.
pub fn Refill.beat(edit self, end: Size) -> List<Size> {
  claim identical(self, Refill { ..old self, is_answering: false })
  claim every slot in result { slot < end }

  var due = List<Size>()
  for slot in @first_missing..end {
    if not @has(slot) { due.push(slot) }
    if not @is_answering { break }
  }

  @is_answering = false
  due
}

test "a voter is sent all that it lacks, or just the first of that while it's silent" {
  var refill = Refill(1)
  expect refill.beat(4) == [0, 1, 2, 3]
  expect refill.beat(4) == [0]
  for slot in [2, 0, 0] { refill.hear_vote(Size(slot)) }
  expect refill.beat(5) == [1, 3, 4]
  expect refill.beat(5) == [1]
  refill.hear_vote(1)
  expect refill.beat(3) == [] and refill.beat(2) == []
}
