// These tests run the real main on a simulated machine. This file tries its input, its output and
// its errors, and those in cases/ use its helpers to compare reports, by topic.
import server/scenarios { CommandResult, run_command, start_command, write_file }

with scenarios

// Runs it once, with the script as its standard input.
pub fn run_tool(script: [u8], options: Str = "") -> CommandResult {
  var outcome = CommandResult {}
  scenarios.run(main, autostart: false, () => { outcome = run_command(options, input: script) })
  outcome
}

// It prints just this timeline and summary.
pub fn expect_report(script: [u8], expected: [u8], options: Str = "", exit_code: u8 = 0) {
  expect run_tool(script, options) == CommandResult { exit_code, stdout: expected.utf8_lossy() }
}

pub fn expect_summary(script: [u8], expected: [u8], options: Str = "", exit_code: u8 = 0) {
  expect_report(script, expected, "{options} --show nothing", exit_code)
}

const change = "delay 1\nvoters a b c\nwrite x=1\nuntil settled\nvoters c d e\nwrite y=2\n"

// The machine has that script in a file named `change`.
fn with_tool(scene: fn()) {
  scenarios.run(main, autostart: false, files: [("change", change)], scene)
}

test "it reports the log and the machines" {
  expected = """
    slot  chosen at  by   command
       0          4  ann  x=1
       1          6  ann  y=2

    machine  replaced at  disposable at
    a                  4             12
    b                  4             12
    c                  -         in use
    d                  -         in use
    e                  -         in use

    Settled at tick 12. Writes chosen: 2 of 2, the slowest in 4 ticks.

    """
  with_tool(() => {
    expect run_command("change --show nothing") == CommandResult { stdout: expected }
    expect run_command("--show nothing", input: change) == CommandResult { stdout: expected }
  })
}

test "a bare carriage return ends a line" {
  expected = """
    slot  chosen at  by   command
       0          9  ann  x=1

    machine  replaced at  disposable at
    a                  -         in use
    b                  -         in use
    c                  -         in use

    Settled at tick 9. Writes chosen: 1 of 1, the slowest in 9 ticks.

    """
  expect_summary("voters a b c\rwrite x=1\r", expected)
}

test "a reader that goes away ends the tool with 141" {
  with_tool(() => {
    process = start_command("change")
    process.close_output()
    expect process.wait_for_exit(1m) == 141
  })
}

fn refusal(message: Str) -> CommandResult {
  CommandResult { exit_code: 2, stderr: "matchmakers: {message}\n" }
}

test "a script that can't be read or has a mistake exits with 2" {
  with_tool(() => {
    write_file("binary", [u8(255)])
    expect run_command("missing") == refusal("\"missing\": no such file or folder")
    expect run_command("binary") == refusal("the script isn't UTF-8")
    expect run_command("", input: "voters a\nfly") == refusal("line 2: there's no command `fly`")
  })
}

test "a name can't take a second role, even after its machine has gone" {
  expect run_tool("voters a b c\nregistry r2 r3 r4\nvoters a b r1\n")
    == refusal("line 3: `r1` already has another role")
  expect run_tool("voters a b c\nvoters d e f\nuntil settled\nregistry r1 r2 a\n")
    == refusal("line 4: `a` already has another role")
}

test "a leader can't be wiped" {
  expect run_tool("voters a b c\nwrite x=1\nwipe a ann\n")
    == refusal("line 3: expected `wipe` and the names of voters or registry machines")
}

test "naming the first registry isn't a change that `until frozen` can wait for" {
  goals = "opened, registered, consulted, copied, retired or settled"
  expect run_tool("registry r4 r5 r6\nvoters a b c\nuntil frozen\n")
    == refusal("line 3: expected `until` and one of {goals}")
}
