// What the program prints as voters change, leaders crash and messages are lost.
import server/scenarios
import ../main { expect_report, expect_summary, run_tool }

with scenarios

test "the timeline can show each message, and those that are lost" {
  script = "delay 1\nvoters a\ncrash r3\nwrite x\nuntil settled\nvoters b"
  expected = [
    "1    ann -> r1: register 1.1/ann (a)",
    "1    ann -> r3: register 1.1/ann (a) (lost)",
    "4    a -> ann: voted for slot 0 in 1.1/ann",
    "6    r1 -> ann: registered 2.2/ann, after 1 group",
    "8    a -> ann: promised 2.2/ann, with 1 vote",
  ]
  lines = run_tool(script, "--show messages").stdout.lines().map(line => "{line.trim()}")
  for line in expected { expect lines.has("{line}") }
}

test "the seed alone decides what the network does" {
  script = "loss 20%\nduplicate 20%\nvoters a b c\nstream 9 every 3\nwait 20\nvoters d e f"
  expect run_tool(script, "--seed 7") == run_tool(script, "--seed 7")
  expect run_tool(script, "--seed 7") != run_tool(script, "--seed 8")
}

test "the log marks no-ops, and a write that was chosen in two slots" {
  script = """
    loss 40%
    voters a b c
    stream 4 every 0
    until consulted
    wait 1
    crash leader
    until consulted
    voters b c d
    wait 2
    restart all
    crash leader
    """
  expected = """
    slot  chosen at  by   command
       0        185  ann  w1
       1        187  ann  (no-op)
       2        183  ann  w3
       3        184  ann  w4
       4        192  ann  (no-op)
       5        184  ann  w3 (repeats slot 2)
       6        195  ann  w2

    """
  expect run_tool(script, "--seed 85 --show nothing").stdout.starts_with(expected)
}

test "a run that can't finish says so, and exits with 1" {
  script = "delay 1\nvoters a\nuntil retired\ncrash a\nvoters b\nwrite x\nuntil consulted"
  expected = """
    slot  chosen at  by  command

    machine  replaced at  disposable at
    a                  4        not yet
    b                  -         in use

    Stalled at line 7 (`until consulted`), and gave up at tick 3027. Writes chosen: 0 of 1.

    """
  expect_summary(script, expected, exit_code: 1)
}

test "a stalled run's log shows its gaps" {
  script = "loss 50%\nvoters a\nstream 3 every 0\nuntil consulted\nwait 7\ncrash all\ncrash leader"
  report = run_tool(script, "--seed 2").stdout
  expect report.contains("nobody is leading\n")
  expect report.contains("   0          -  -    (not known)\n   1         34  ann  w2\n")
}

test "voters change on a slow network that loses and repeats messages" {
  script = """
    delay 60 to 68
    duplicate 50%
    loss 10%
    voters a b c
    stream 6 every 30
    until retired
    voters c d e  # a and b go
    until settled
    voters a d e
    write  two   words
    """
  expected = """
    slot  chosen at  by   command
       0        252  ann  w1
       1        254  ann  w2
       2        254  ann  w3
       3        255  ann  w4
       4        255  ann  w5
       5        281  ann  w6
       6        894  ann  two words

    machine  replaced at  disposable at
    a                252            766
    b                252            766
    c                766           1348
    d                  -         in use
    e                  -         in use
    a                  -         in use

    Settled at tick 1348. Writes chosen: 7 of 7, the slowest in 252 ticks.

    """
  expect_summary(script, expected, "--seed 3")
}

test "a log that passes between leaders can gain a no-op and a repeat" {
  script = """
    loss 40%
    voters a b c
    stream 5 every 0
    until consulted
    wait 3
    crash leader
    until consulted
    wait 5
    voters b c d
    restart all
    crash leader
    """
  expected = """
    slot  chosen at  by   command
       0        200  ann  (no-op)
       1        207  ann  w2
       2         68  bob  w3
       3        196  ann  w4
       4        195  ann  w5
       5        202  ann  w1
       6        198  ann  w4 (repeats slot 3)

    machine  replaced at  disposable at
    a                 69            228
    b                  -         in use
    c                  -         in use
    d                  -         in use

    Settled at tick 228. Writes chosen: 5 of 5, the slowest in 207 ticks.

    """
  expect_summary(script, expected, "--seed 993")
}

test "an `until` that stalls skips the rest of the script" {
  script = """
    delay 1
    voters a b c
    write x=1
    until settled
    crash leader
    crash leader
    crash a b
    voters d e f
    write y=2
    until consulted
    write z=3
    """
  expected = """
         0  > delay 1
         0  > voters a b c
         0  ann opens round 1.1/ann (a b c)
         0  > write x=1
         0  > until settled
         2  ann has registered 1.1/ann with r1 r2, and has no group to consult
         2  ann starts writing in 1.1/ann, with 0 slots to copy
         2  ann has copied the log into 1.1/ann
         4  ann has retired every group before 1.1/ann
         4  slot 0 is chosen: x=1
         4  > crash leader
         4  ann crashes
         4  > crash leader
         4  nobody is leading
         4  > crash a b
         4  a crashes
         4  b crashes
         4  > voters d e f
         4  > write y=2
         4  > until consulted
        21  bob opens round 2.2/bob (d e f)
        23  bob has registered 2.2/bob with r1 r2, and must consult 1.1/ann (a b c)

    slot  chosen at  by   command
       0          4  ann  x=1

    machine  replaced at  disposable at
    a                  4        not yet
    b                  4        not yet
    c                  4        not yet
    d                  -         in use
    e                  -         in use
    f                  -         in use

    Stalled at line 10 (`until consulted`), and gave up at tick 3027. Writes chosen: 1 of 2, the slowest in 4 ticks.

    """
  expect_report(script, expected, exit_code: 1)
}
