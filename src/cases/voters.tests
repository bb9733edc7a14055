// What the program prints as voters change, leaders crash and messages are lost.
import server/scenarios
import ../main { expect_summary, run_tool }

with scenarios

test "the timeline can show each message, and those that are lost" {
  script = "delay 1\nvoters a\ncrash r3\nwrite x\nuntil settled\nvoters b"
  expected = [
    "1    ann -> r1: register 1.1/ann (a)",
    "1    ann -> r3: register 1.1/ann (a) (lost)",
    "4    a -> ann: voted for slot 0 in 1.1/ann",
    "6    r1 -> ann: registered 2.2/ann, after 1 group",
    "8    a -> ann: promised 2.2/ann, with 1 vote",
  ]
  lines = run_tool(script, "--show messages").stdout.lines().map(line => "{line.trim()}")
  for line in expected { expect lines.has("{line}") }
}

test "the seed alone decides what the network does" {
  script = "loss 20%\nduplicate 20%\nvoters a b c\nstream 9 every 3\nwait 20\nvoters d e f"
  expect run_tool(script, "--seed 7") == run_tool(script, "--seed 7")
  expect run_tool(script, "--seed 7") != run_tool(script, "--seed 8")
}

test "the log marks no-ops, and a write that was chosen in two slots" {
  script = """
    loss 40%
    voters a b c
    stream 4 every 0
    until consulted
    wait 1
    crash leader
    until consulted
    voters b c d
    wait 2
    restart all
    crash leader
    """
  expected = """
    slot  chosen at  by   command
       0        185  ann  w1
       1        187  ann  (no-op)
       2        183  ann  w3
       3        184  ann  w4
       4        192  ann  (no-op)
       5        184  ann  w3 (repeats slot 2)
       6        195  ann  w2

    """
  expect run_tool(script, "--seed 85 --show nothing").stdout.starts_with(expected)
}

test "a run that can't finish says so, and exits with 1" {
  script = "delay 1\nvoters a\nuntil retired\ncrash a\nvoters b\nwrite x\nuntil consulted"
  expected = """
    slot  chosen at  by  command

    machine  replaced at  disposable at
    a                  4        not yet
    b                  -         in use

    Stalled at line 7 (`until consulted`), and gave up at tick 3027. Writes chosen: 0 of 1.

    """
  expect_summary(script, expected, exit_code: 1)
}

test "a stalled run's log shows its gaps" {
  script = "loss 50%\nvoters a\nstream 3 every 0\nuntil consulted\nwait 7\ncrash all\ncrash leader"
  report = run_tool(script, "--seed 2").stdout
  expect report.contains("nobody is leading\n")
  expect report.contains("   0          -  -    (not known)\n   1         34  ann  w2\n")
}
