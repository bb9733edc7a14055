// The report on a finished run: the log, the voting machines, and how it ended.
import unicode
import ./report
import ./simulator { Ending, Simulator }

pub fn summarize(run: Simulator, ending: Ending) -> Text {
  "{log_table(run)}\n{machine_table(run)}\n{verdict(run, ending)}"
}

fn log_table(run: Simulator) -> Text {
  var rows: List<List<Text>> = [["slot", "chosen at", "by", "command"]]
  for slot, entry in report.log_rows(run) {
    row = entry else {
      rows.push(["{slot}", "-", "-", "(not known)"])
      continue
    }

    text = if row.command is :write(number) { run.client.writes[number].text } else { "(no-op)" }
    command = if row.repeats is some(first) { "{text} (repeats slot {first})" } else { copy text }
    rows.push(["{slot}", "{row.tick}", run.machines[row.leader].name, command])
  }

  unicode.format_table(rows, [:right, :right])
}

fn machine_table(run: Simulator) -> Text {
  var rows: List<List<Text>> = [["machine", "replaced at", "disposable at"]]
  for row in report.machine_rows(run) {
    name = run.machines[row.id].name
    rows.push(match row.fate {
      :in_use => [name, "-", "in use"]
      :replaced(tick) => [name, "{tick}", "not yet"]
      :disposable(replaced_at, tick) => [name, "{replaced_at}", "{tick}"]
    })
  }

  unicode.format_table(rows, [:left, :right, :right])
}

fn verdict(run: Simulator, ending: Ending) -> Text {
  how = match ending {
    :settled => "Settled at tick {run.now}."
    :stalled(none) => "Stalled, and gave up at tick {run.now}."
    :stalled(some(line)) =>
      "Stalled at line {line.number} (`{line.text}`), and gave up at tick {run.now}."
  }

  writes = run.client.writes
  waits = writes.filter_map(write => write.chosen_at.map(tick => tick - write.made_at))
  slowest = if waits.max() is some(ticks) {
    ", the slowest in {ticks.with_noun("tick", "ticks")}"
  } else {
    ""
  }

  "{how} Writes chosen: {report.chosen_count(run)} of {writes.size}{slowest}.\n"
}
