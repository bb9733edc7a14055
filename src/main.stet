// matchmakers [SCRIPT] [--seed N] [--show nothing|events|messages]
import cli
import io
import system
import ./guarantees  // Nothing calls it, but this has a release prove it.
import ./script
import ./simulator { Simulator }
import ./summary
import ./timeline { Detail }

// Simulates Matchmaker Paxos under a script, and reports what was chosen and when each old
// machine became disposable. Without SCRIPT, it reads standard input.
data Options {
  script: cli.File?,
  seed: Int = 1,           // decides the network's delays and losses
  show: Detail = :events,  // what the timeline before the summary lists
}

Options is cli.Cli { script as "SCRIPT", show as "--show" }

fn read_source(file: cli.File?) -> List<u8> { io.reader_or_stdin(file?.path()).read_all() }

fn report_error(exit_code: u8, message: Str) -> u8 {
  io.report(exit_code, "matchmakers: {system.unquoted_line(message)}")
}

fn main() -> u8 {
  // The script and the seed alone decide the report.
  claim never uses Clock
  claim never uses Random
  claim never uses tasks

  options = cli.read<Options>("matchmakers") catch e { return cli.report(e) }
  bytes = read_source(options.script) catch e { return report_error(2, "{e}") }
  source = bytes.utf8() else return report_error(2, "the script isn't UTF-8")
  parsed = script.parse(source) catch mistake {
    return report_error(2, "line {mistake.line_number}: {mistake.message}")
  }

  var simulation = Simulator(parsed, options.seed, options.show)
  ending = simulation.run(parsed.lines)
  io.with_stdout(print => {
    if options.show != :nothing { print(simulation.timeline.text + "\n") }
    print(summary.summarize(simulation, ending))
  }) catch e {
    return report_error(3, "the output is incomplete: {e}")
  }

  if ending is :settled { 0 } else { 1 }
}
