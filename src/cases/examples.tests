// What the program prints for the scripts in examples/.
import server/scenarios
import ../main { expect_report, expect_summary, run_tool }

with scenarios

const readme: [u8] = embed "../../README.md"
const no_pause_script: [u8] = embed "../../examples/no-pause.txt"

// README.md has these whole lines in an indented block.
fn is_in_readme(text: Str) -> Bool {
  block = text.lines().map(line => if line.is_empty() { "" } else { "    {line}" }).join("\n")
  readme.contains("\n\n{block}\n\n")
}

test "README.md shows the example with no pause just as it runs" {
  outcome = run_tool(no_pause_script, "--show nothing")
  expect outcome.exit_code == 0 and outcome.stdout.ends_with("12 of 12, the slowest in 2 ticks.\n")
  expect is_in_readme(no_pause_script.utf8_lossy()) and is_in_readme(outcome.stdout)

  lines = run_tool(no_pause_script).stdout.lines().map(line => "{line}")
  first = lines.find_where(line => line.ends_with("> voters d e f")) else panic("no change")
  last = lines.find_where(line => line.contains("c is disposable")) else panic("c stayed")
  expect is_in_readme(lines[first..=last].join("\n"))
}

const crash_script: [u8] = embed "../../examples/crash-mid-change.txt"
const crash_report: [u8] = embed "../../test/crash-mid-change.out"

test "the timeline follows a change through a leader's crash" {
  expect_report(crash_script, crash_report)
}

const registry_script: [u8] = embed "../../examples/replace-registry.txt"

test "the example replaces a dead registry machine, and then survives losing another" {
  report = run_tool(registry_script).stdout
  expect report.contains("57  bob has installed registry 2 (r2 r3 r4)\n")
  expect report.contains("Settled at tick 68. Writes chosen: 3 of 3")
}

const wipe_script: [u8] = embed "../../examples/wipe.txt"

test "the example waits for the one voter that still has the write" {
  report = run_tool(wipe_script).stdout
  expect report.contains("114  bob has heard from a b c, and starts writing in 1.2/bob")
  expect report.contains("   0         10  ann  x=1\n   1        118  bob  y=2\n")
}

const storm_script: [u8] = embed "../../examples/storm.txt"

test "the example makes three changes on a bad network" {
  expected = """
    slot  chosen at  by   command
       0         21  ann  w1
       1        166  bob  w2
       2        167  bob  w3
       3        165  bob  w4
       4        178  bob  w5
       5        172  bob  w6
       6        172  bob  w7
       7        186  bob  w8
       8        267  ann  w9
       9        267  ann  w10
      10        269  ann  w11
      11        287  ann  w12
      12        309  ann  w13
      13        330  ann  w14
      14        363  ann  w15
      15        381  ann  w16
      16        410  ann  w17
      17        434  ann  w18
      18        465  ann  w19
      19        485  ann  w20
      20        520  ann  w21
      21        537  ann  w22
      22        567  ann  w23
      23        617  ann  w24
      24        609  ann  w25
      25        638  ann  w26
      26        659  ann  w27
      27        691  ann  w28
      28        708  ann  w29
      29        738  ann  w30

    machine  replaced at  disposable at
    a                 16            277
    b                 16            277
    c                158            277
    d                158            277
    e                441            504
    f                441            504
    g                441            504
    h                441            504
    i                441            504
    j                  -         in use
    k                  -         in use
    l                  -         in use

    Settled at tick 738. Writes chosen: 30 of 30, the slowest in 141 ticks.

    """
  expect_summary(storm_script, expected, "--seed 7")
}
