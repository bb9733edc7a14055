// The report on a finished run: the log, the voting machines, and how it ended.
import unicode
import ./rounds { NodeId }
import ./simulator { Ending, Simulator }

pub fn summarize(run: Simulator, ending: Ending) -> Text {
  "{log_table(run)}\n{machine_table(run)}\n{verdict(run, ending)}"
}

fn log_table(run: Simulator) -> Text {
  var rows: List<List<Text>> = [["slot", "chosen at", "by", "command"]]
  var first_slots = Map<Size, Size>()
  for slot, entry in run.choices {
    choice = entry else {
      rows.push(["{slot}", "-", "-", "(not known)"])
      continue
    }

    command = match run.cluster.log[slot] {
      :no_op => "(no-op)"
      :write(number) => {
        text = run.client.writes[number].text
        first = first_slots.get_or_insert(number, slot)
        if first == slot { copy text } else { "{text} (repeats slot {first})" }
      }
    }

    rows.push(["{slot}", "{choice.tick}", run.machines[choice.round.leader].name, command])
  }

  unicode.format_table(rows, [:right, :right])
}

fn machine_table(run: Simulator) -> Text {
  var last_versions = Map<NodeId, Size>()
  for version, voters in run.cluster.rosters {
    for voter in voters { last_versions[voter] = version }
  }

  var rows: List<List<Text>> = [["machine", "replaced at", "disposable at"]]
  for id, version in last_versions {
    machine = run.machines[id]
    rows.push(match (run.roster_ticks.get(version + 1), machine.disposable_at) {
      (none, _) => [machine.name, "-", "in use"]
      (some(replaced), none) => [machine.name, "{replaced}", "not yet"]
      (some(replaced), some(disposable)) => [machine.name, "{replaced}", "{disposable}"]
    })
  }

  unicode.format_table(rows, [:left, :right, :right])
}

fn verdict(run: Simulator, ending: Ending) -> Text {
  how = match ending {
    :settled => "Settled at tick {run.now}."
    :stalled(none) => "Stalled, and gave up at tick {run.now}."
    :stalled(some(line)) =>
      "Stalled at line {line.number} (`{line.text}`), and gave up at tick {run.now}."
  }

  writes = run.client.writes
  waits = writes.filter_map(write => write.chosen_at.map(tick => tick - write.made_at))
  slowest = if waits.max() is some(ticks) {
    ", the slowest in {ticks.with_noun("tick", "ticks")}"
  } else {
    ""
  }

  "{how} Writes chosen: {waits.size} of {writes.size}{slowest}.\n"
}
