// The report on a finished run: the log, the machines, and how it ended.
import unicode
import ./node { Role }
import ./report
import ./simulator { Ending, Simulator }

pub fn summarize(run: Simulator, ending: Ending) -> Text {
  var parts: List<Text> = [log_table(run), machine_table(run, "machine", :voter)]
  if run.cluster.wire.bulletin.registries.size > 1 {
    parts.push(machine_table(run, "registry", :registrar))
  }

  parts.push(verdict(run, ending))
  parts.join("\n")
}

fn log_table(run: Simulator) -> Text {
  var rows: List<List<Text>> = [["slot", "chosen at", "by", "command"]]
  for slot, entry in report.log_rows(run) {
    row = entry else {
      rows.push(["{slot}", "-", "-", "(not known)"])
      continue
    }

    text = run.client.describe(row.command)
    command = if row.repeats is some(first) { "{text} (repeats slot {first})" } else { copy text }
    rows.push(["{slot}", "{row.tick}", run.machines[row.leader].name, command])
  }

  unicode.format_table(rows, [:right, :right])
}

fn machine_table(run: Simulator, heading: Str, role: Role) -> Text {
  var rows: List<List<Text>> = [[heading, "replaced at", "disposable at"]]
  for row in report.machine_rows(run, role) {
    name = run.machines[row.id].name
    rows.push(match row.fate {
      :in_use => [name, "-", "in use"]
      :replaced(tick) => [name, "{tick}", "not yet"]
      :disposable(replaced_at, tick) => [name, "{replaced_at}", "{tick}"]
    })
  }

  unicode.format_table(rows, [:left, :right, :right])
}

fn verdict(run: Simulator, ending: Ending) -> Text {
  how = match ending {
    :settled => "Settled at tick {run.now}."
    :stalled(none) => "Stalled, and gave up at tick {run.now}."
    :stalled(some(line)) =>
      "Stalled at line {line.number} (`{line.text}`), and gave up at tick {run.now}."
  }

  writes = run.client.writes
  waits = writes.filter_map(write => write.chosen_at.map(tick => tick - write.made_at))
  slowest = if waits.max() is some(ticks) {
    ", the slowest in {ticks.with_noun("tick", "ticks")}"
  } else {
    ""
  }

  "{how} Writes chosen: {report.chosen_count(run)} of {writes.size}{slowest}.\n"
}
