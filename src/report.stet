// What the summary says of a run, before it's put into words.
import ./node { Role }
import ./rounds { Command, NodeId }
import ./simulator { Simulator }

// `repeats` is the first slot that has the same write, if that's an earlier one.
pub data LogRow { tick: Int, leader: NodeId, command: Command, repeats: Size? }

pub type Fate = in_use | replaced(tick: Int) | disposable(replaced_at: Int, tick: Int)

pub data MachineRow { id: NodeId, fate: Fate }

spec fn is_first_slot(run: Simulator, slot: Int, command: Command) -> Bool {
  0 <= slot < run.choices.size
    and run.cluster.log.get(slot) == command
    and every earlier in 0..slot { run.cluster.log.get(earlier) != command }
}

spec fn LogRow.describes(self, run: Simulator, slot: Size) -> Bool {
  slot < run.choices.size
    and run.cluster.log.get(slot) == @command
    and (run.choices[slot] is some(choice)
      and @tick == choice.tick
      and @leader == choice.round.leader)
    and match @repeats {
      some(first) => @command != :no_op and first < slot and is_first_slot(run, first, @command)
      none => @command == :no_op or is_first_slot(run, slot, @command)
    }
}

// By slot, with none for a gap.
pub fn log_rows(run: Simulator) -> List<LogRow?> {
  claim every slot, _ in run.cluster.log { slot < result.size and result[slot] is not none }
  claim every slot, entry in result {
    if entry is some(row) { row.describes(run, slot) }
  }

  claim result.is_empty() or result[result.size - 1] is not none

  var rows = List<LogRow?>(), first_slots = Map<Size, Size>()
  for slot, entry in run.choices {
    invariant rows.size == slot
    invariant every done, made in rows {
      if made is some(row) { row.describes(run, done) } else { run.choices[done] is none }
    }

    invariant every number, first in first_slots {
      first < slot and is_first_slot(run, first, :write(number))
    }

    invariant every done in 0..slot {
      if run.cluster.log.get(done) is some(:write(number)) { first_slots.has(number) }
    }

    choice = entry else {
      rows.push(none)
      continue
    }

    command = run.cluster.log[slot]
    first = if command is :write(number) { first_slots.get_or_insert(number, slot) } else { slot }
    repeats: Size? = if first < slot { first } else { none }
    rows.push(LogRow { tick: choice.tick, leader: choice.round.leader, command, repeats })
  }

  rows
}

// The tick is that of the list after the last one that has the machine.
spec fn was_replaced_at(run: Simulator, role: Role, id: NodeId, tick: Int) -> Bool {
  lists = run.cluster.lists(role)
  any version in 1..lists.size {
    run.list_ticks(role).get(version) == tick
      and lists[version - 1].has(id)
      and every later in version..lists.size { not lists[later].has(id) }
  }
}

spec fn MachineRow.describes(self, run: Simulator, role: Role) -> Bool {
  is_disposable = run.cluster.disposable.has(@id)
  match @fate {
    :in_use =>
      not is_disposable and run.cluster.lists(role).last() is some(latest) and latest.has(@id)
    :replaced(tick) => not is_disposable and was_replaced_at(run, role, @id, tick)
    :disposable(replaced_at, tick) => is_disposable
      and was_replaced_at(run, role, @id, replaced_at)
      and run.machines.get(@id)?.disposable_at == tick
  }
}

// One for each machine that's been named in this role.
pub fn machine_rows(run: Simulator, role: Role) -> List<MachineRow> {
  claim every row in result { row.describes(run, role) }
  claim result.all_distinct(row => row.id)
  claim every members in run.cluster.lists(role) {
    every id in members {
      any row in result { row.id == id }
    }
  }

  last_versions(run.cluster.lists(role))
    .entry_list()
    .map(entry => machine_row(run, role, entry.key, entry.value))
}

spec fn is_last_version(lists: [List<NodeId>], id: NodeId, version: Size) -> Bool {
  version < lists.size
    and lists[version].has(id)
    and every later in version + 1..lists.size { not lists[later].has(id) }
}

fn last_versions(lists: [List<NodeId>]) -> Map<NodeId, Size> {
  claim every id, version in result { is_last_version(lists, id, version) }
  claim every members in lists {
    every id in members { result.has(id) }
  }

  var versions = Map<NodeId, Size>()
  for version, members in lists {
    invariant every id, last in versions { is_last_version(lists[..version], id, last) }

    spec before = versions
    for done, member in members {
      invariant every id: NodeId {
        versions.get(id) == if members[..done].has(id) { version } else { before.get(id) }
      }

      versions[member] = version
    }
  }

  versions
}

fn machine_row(run: Simulator, role: Role, id: NodeId, last_version: Size) -> MachineRow {
  proved require is_last_version(run.cluster.lists(role), id, last_version)
  claim result.id == id and result.describes(run, role)

  fate: Fate = match (run.list_ticks(role).get(last_version + 1), run.machines[id].disposable_at) {
    (none, _) => :in_use
    (some(replaced), none) => :replaced(replaced)
    (some(replaced), some(disposable)) => :disposable(replaced, disposable)
  }

  MachineRow { id, fate }
}

spec fn is_logged(run: Simulator, number: Size) -> Bool {
  any slot in 0..run.choices.size { run.cluster.log.get(slot) == :write(number) }
}

// A write that's in two slots counts once.
pub fn chosen_count(run: Simulator) -> Size {
  claim result == range_list(0, run.client.writes.size).count(number => is_logged(run, number))
  claim if run.is_settled() { result == run.client.writes.size }

  var count: Size = 0
  for number, write in run.client.writes {
    invariant count == range_list(0, number).count(each => is_logged(run, each))

    if write.chosen_at is not none { count += 1 }
  }

  count
}
