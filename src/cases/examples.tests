// What the program prints for the scripts in examples/.
import server/scenarios
import ../main { expect_report, run_tool }

with scenarios

const crash_script: [u8] = embed "../../examples/crash-mid-change.txt"
const crash_report: [u8] = embed "../../test/crash-mid-change.out"

test "the timeline follows a change through a leader's crash" {
  expect_report(crash_script, crash_report)
}

const registry_script: [u8] = embed "../../examples/replace-registry.txt"

test "the example replaces a dead registry machine, and then survives losing another" {
  report = run_tool(registry_script).stdout
  expect report.contains("57  bob has installed registry 2 (r2 r3 r4)\n")
  expect report.contains("Settled at tick 68. Writes chosen: 3 of 3")
}

const wipe_script: [u8] = embed "../../examples/wipe.txt"

test "the example waits for the one voter that still has the write" {
  report = run_tool(wipe_script).stdout
  expect report.contains("114  bob has heard from a b c, and starts writing in 1.2/bob")
  expect report.contains("   0         10  ann  x=1\n   1        118  bob  y=2\n")
}
