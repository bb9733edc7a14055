// These tests run the real main on a simulated machine.
import server/scenarios { CommandResult, run_command, start_command, write_file }

with scenarios

// Runs it once, with the script as its standard input.
pub fn run_tool(script: [u8], options: Str = "") -> CommandResult {
  var outcome = CommandResult {}
  scenarios.run(main, autostart: false, () => { outcome = run_command(options, input: script) })
  outcome
}

// It prints just this timeline and summary.
pub fn expect_report(script: [u8], expected: [u8], options: Str = "", exit_code: u8 = 0) {
  expect run_tool(script, options) == CommandResult { exit_code, stdout: expected.utf8_lossy() }
}

pub fn expect_summary(script: [u8], expected: [u8], options: Str = "", exit_code: u8 = 0) {
  expect_report(script, expected, "{options} --show nothing", exit_code)
}

const change = "delay 1\nvoters a b c\nwrite x=1\nuntil settled\nvoters c d e\nwrite y=2\n"

// The machine has that script in a file named `change`.
fn with_tool(scene: fn()) {
  scenarios.run(main, autostart: false, files: [("change", change)], scene)
}

test "it reports the log and the machines" {
  expected = """
    slot  chosen at  by   command
       0          4  ann  x=1
       1          6  ann  y=2

    machine  replaced at  disposable at
    a                  4             12
    b                  4             12
    c                  -         in use
    d                  -         in use
    e                  -         in use

    Settled at tick 12. Writes chosen: 2 of 2, the slowest in 4 ticks.

    """
  with_tool(() => {
    expect run_command("change --show nothing") == CommandResult { stdout: expected }
    expect run_command("--show nothing", input: change) == CommandResult { stdout: expected }
  })
}

const crash_script: [u8] = embed "../examples/crash-mid-change.txt"
const crash_report: [u8] = embed "../test/crash-mid-change.out"

test "the timeline follows a change through a leader's crash" {
  expect_report(crash_script, crash_report)
}

test "the timeline can show each message, and those that are lost" {
  script = "delay 1\nvoters a\ncrash r3\nwrite x\nuntil settled\nvoters b"
  expected = [
    "1    ann -> r1: register 1.1/ann (a)",
    "1    ann -> r3: register 1.1/ann (a) (lost)",
    "4    a -> ann: voted for slot 0 in 1.1/ann",
    "6    r1 -> ann: registered 2.2/ann, after 1 group",
    "8    a -> ann: promised 2.2/ann, with 1 vote",
  ]
  lines = run_tool(script, "--show messages").stdout.lines().map(line => "{line.trim()}")
  for line in expected { expect lines.has("{line}") }
}

test "a run that can't finish says so, and exits with 1" {
  script = "delay 1\nvoters a\nuntil retired\ncrash a\nvoters b\nwrite x\nuntil consulted"
  expected = """
    slot  chosen at  by  command

    machine  replaced at  disposable at
    a                  4        not yet
    b                  -         in use

    Stalled at line 7 (`until consulted`), and gave up at tick 3027. Writes chosen: 0 of 1.

    """
  expect_summary(script, expected, exit_code: 1)
}

test "the log marks no-ops, and a write that was chosen in two slots" {
  script = """
    loss 40%
    voters a b c
    stream 4 every 0
    until consulted
    wait 1
    crash leader
    until consulted
    voters b c d
    wait 2
    restart all
    crash leader
    """
  expected = """
    slot  chosen at  by   command
       0        185  ann  w1
       1        187  ann  (no-op)
       2        183  ann  w3
       3        184  ann  w4
       4        192  ann  (no-op)
       5        184  ann  w3 (repeats slot 2)
       6        195  ann  w2

    """
  expect run_tool(script, "--seed 85 --show nothing").stdout.starts_with(expected)
}

test "a stalled run's log shows its gaps" {
  script = "loss 50%\nvoters a\nstream 3 every 0\nuntil consulted\nwait 7\ncrash all\ncrash leader"
  report = run_tool(script, "--seed 2").stdout
  expect report.contains("nobody is leading\n")
  expect report.contains("   0          -  -    (not known)\n   1         34  ann  w2\n")
}

test "the seed alone decides what the network does" {
  script = "loss 20%\nduplicate 20%\nvoters a b c\nstream 9 every 3\nwait 20\nvoters d e f"
  expect run_tool(script, "--seed 7") == run_tool(script, "--seed 7")
  expect run_tool(script, "--seed 7") != run_tool(script, "--seed 8")
}

test "the timeline follows a change of registry, which gets a table of its own" {
  script = """
    delay 1
    voters a b c
    wait 10
    registry r2 r3 r4
    wait 1
    write x=1
    """
  expected = """
         0  > delay 1
         0  > voters a b c
         0  ann opens round 1.1/ann (a b c)
         0  > wait 10
         2  ann has registered 1.1/ann with r1 r2, and has no group to consult
         2  ann starts writing in 1.1/ann, with 0 slots to copy
         2  ann has copied the log into 1.1/ann
         4  ann has retired every group before 1.1/ann
        10  > registry r2 r3 r4
        10  > wait 1
        11  > write x=1
        12  ann has frozen registry 1 (r1 r2 r3)
        13  slot 0 is chosen: x=1
        14  ann has installed registry 2 (r2 r3 r4)
        14  r1 is disposable, and is switched off

    slot  chosen at  by   command
       0         13  ann  x=1

    machine  replaced at  disposable at
    a                  -         in use
    b                  -         in use
    c                  -         in use

    registry  replaced at  disposable at
    r1                 10             14
    r2                  -         in use
    r3                  -         in use
    r4                  -         in use

    Settled at tick 14. Writes chosen: 1 of 1, the slowest in 2 ticks.

    """
  expect_report(script, expected)
}

test "writes go on while the registry and the voters both change" {
  script = """
    delay 1
    voters a b c
    wait 10
    write x=1
    wait 10
    crash r1
    registry r4 r5 r6
    voters d e f
    stream 6 every 2
    """
  expected = """
    slot  chosen at  by   command
       0         12  ann  x=1
       1         22  ann  w2
       2         24  ann  w3
       3         26  ann  w4
       4         28  ann  w5
       5         30  ann  w6
       6         32  ann  w7

    machine  replaced at  disposable at
    a                 20             32
    b                 20             32
    c                 20             32
    d                  -         in use
    e                  -         in use
    f                  -         in use

    registry  replaced at  disposable at
    r1                 20             24
    r2                 20             24
    r3                 20             24
    r4                  -         in use
    r5                  -         in use
    r6                  -         in use

    Settled at tick 32. Writes chosen: 7 of 7, the slowest in 2 ticks.

    """
  expect_summary(script, expected)
}

test "a leader that takes over redoes a change that was frozen" {
  script = """
    delay 1
    voters a b c
    wait 10
    write x=1
    wait 10
    voters d e f
    until registered
    registry r4 r5 r6
    until frozen
    crash leader
    write y=2
    """
  expected = """
    slot  chosen at  by   command
       0         12  ann  x=1
       1         49  bob  y=2

    machine  replaced at  disposable at
    a                 20             51
    b                 20             51
    c                 20             51
    d                  -         in use
    e                  -         in use
    f                  -         in use

    registry  replaced at  disposable at
    r1                 22             43
    r2                 22             43
    r3                 22             43
    r4                  -         in use
    r5                  -         in use
    r6                  -         in use

    Settled at tick 51. Writes chosen: 2 of 2, the slowest in 25 ticks.

    """
  expect_summary(script, expected)
}

test "a member that missed the handover catches up with the old machines gone" {
  script = """
    delay 1
    voters a b c
    wait 10
    write x=1
    crash bob
    registry r4 r5 r6
    crash r6
    until installed
    crash ann r4
    restart r6 bob
    wait 200
    write y=2
    """
  expected = """
    slot  chosen at  by   command
       0         12  ann  x=1
       1        216  bob  y=2

    machine  replaced at  disposable at
    a                  -         in use
    b                  -         in use
    c                  -         in use

    registry  replaced at  disposable at
    r1                 10             14
    r2                 10             14
    r3                 10             14
    r4                  -         in use
    r5                  -         in use
    r6                  -         in use

    Settled at tick 216. Writes chosen: 2 of 2, the slowest in 2 ticks.

    """
  expect_summary(script, expected)
}

test "changes of registry queue up, and a disposed machine's name goes to a new one" {
  script = """
    delay 1
    voters a b c
    wait 10
    registry r4
    registry r1 r5 r6
    until settled
    registry r1 r2 r5
    """
  expected = """
    slot  chosen at  by  command

    machine  replaced at  disposable at
    a                  -         in use
    b                  -         in use
    c                  -         in use

    registry  replaced at  disposable at
    r1                  -         in use
    r2                 10             14
    r3                 10             14
    r4                 10             18
    r5                  -         in use
    r6                 18             22
    r2                  -         in use

    Settled at tick 22. Writes chosen: 0 of 0.

    """
  expect_summary(script, expected)
}

test "a change waits for a majority of the old registry" {
  script = """
    delay 1
    voters a b c
    wait 10
    crash r1 r2
    registry r3 r4 r5
    write x=1
    wait 99
    restart r2
    """
  expected = """
    slot  chosen at  by   command
       0         12  ann  x=1

    machine  replaced at  disposable at
    a                  -         in use
    b                  -         in use
    c                  -         in use

    registry  replaced at  disposable at
    r1                 10            115
    r2                 10            115
    r3                  -         in use
    r4                  -         in use
    r5                  -         in use

    Settled at tick 115. Writes chosen: 1 of 1, the slowest in 2 ticks.

    """
  expect_summary(script, expected)
}

const registry_script: [u8] = embed "../examples/replace-registry.txt"

test "the example replaces a dead registry machine, and then survives losing another" {
  report = run_tool(registry_script).stdout
  expect report.contains("57  bob has installed registry 2 (r2 r3 r4)\n")
  expect report.contains("Settled at tick 68. Writes chosen: 3 of 3")
}

test "writes go on while a voter and a registry machine are wiped" {
  script = """
    delay 1
    voters a b c
    wait 10
    stream 4 every 2
    wait 3
    wipe r3 a
    """
  expected = """
         0  > delay 1
         0  > voters a b c
         0  ann opens round 1.1/ann (a b c)
         0  > wait 10
         2  ann has registered 1.1/ann with r1 r2, and has no group to consult
         2  ann starts writing in 1.1/ann, with 0 slots to copy
         2  ann has copied the log into 1.1/ann
         4  ann has retired every group before 1.1/ann
        10  > stream 4 every 2
        10  > wait 3
        12  slot 0 is chosen: w1
        13  > wipe r3 a
        13  r3 restarts with an empty disk
        13  a restarts with an empty disk
        14  slot 1 is chosen: w2
        16  slot 2 is chosen: w3
        18  slot 3 is chosen: w4

    slot  chosen at  by   command
       0         12  ann  w1
       1         14  ann  w2
       2         16  ann  w3
       3         18  ann  w4

    machine  replaced at  disposable at
    a                  -         in use
    b                  -         in use
    c                  -         in use

    Settled at tick 18. Writes chosen: 4 of 4, the slowest in 2 ticks.

    """
  expect_report(script, expected)
}

test "a crashed voter comes back wiped, and votes in the round that it missed" {
  script = """
    delay 1
    voters a b c
    wait 10
    write x=1
    wait 10
    voters d e f
    crash d e
    wait 10
    write y=2
    wait 10
    wipe d
    """
  expected = """
         0  > delay 1
         0  > voters a b c
         0  ann opens round 1.1/ann (a b c)
         0  > wait 10
         2  ann has registered 1.1/ann with r1 r2, and has no group to consult
         2  ann starts writing in 1.1/ann, with 0 slots to copy
         2  ann has copied the log into 1.1/ann
         4  ann has retired every group before 1.1/ann
        10  > write x=1
        10  > wait 10
        12  slot 0 is chosen: x=1
        20  > voters d e f
        20  ann opens round 2.2/ann (d e f)
        20  > crash d e
        20  d crashes
        20  e crashes
        20  > wait 10
        22  ann has registered 2.2/ann with r1 r2, and must consult 1.1/ann (a b c)
        24  ann has heard from a b, and starts writing in 2.2/ann, with 1 slot to copy
        30  > write y=2
        30  > wait 10
        40  > wipe d
        40  d restarts with an empty disk
        44  ann has copied the log into 2.2/ann
        44  slot 1 is chosen: y=2
        46  ann has retired every group before 2.2/ann
        46  a is disposable, and is switched off
        46  b is disposable, and is switched off
        46  c is disposable, and is switched off

    slot  chosen at  by   command
       0         12  ann  x=1
       1         44  ann  y=2

    machine  replaced at  disposable at
    a                 20             46
    b                 20             46
    c                 20             46
    d                  -         in use
    e                  -         in use
    f                  -         in use

    Settled at tick 46. Writes chosen: 2 of 2, the slowest in 14 ticks.

    """
  expect_report(script, expected)
}

test "a wiped voter can be replaced" {
  script = """
    delay 1
    voters a b c
    wait 10
    write x=1
    wait 10
    wipe a
    voters b c d
    write y=2
    """
  expected = """
    slot  chosen at  by   command
       0         12  ann  x=1
       1         22  ann  y=2

    machine  replaced at  disposable at
    a                 20             28
    b                  -         in use
    c                  -         in use
    d                  -         in use

    Settled at tick 28. Writes chosen: 2 of 2, the slowest in 2 ticks.

    """
  expect_summary(script, expected)
}

test "a wiped voter that's named again can stand in for another" {
  script = """
    delay 1
    voters a b c
    wait 10
    write x=1
    wait 10
    wipe a
    voters a b c
    until settled
    crash b
    write y=2
    """
  expected = """
    slot  chosen at  by   command
       0         12  ann  x=1
       1         30  ann  y=2

    machine  replaced at  disposable at
    a                  -         in use
    b                  -         in use
    c                  -         in use

    Settled at tick 30. Writes chosen: 2 of 2, the slowest in 2 ticks.

    """
  expect_summary(script, expected)
}

test "a wiped registry machine that's named again can stand in for another" {
  script = """
    delay 1
    voters a b c
    wait 10
    write x=1
    wait 10
    wipe r1
    registry r1 r2 r3
    until installed
    crash r2 ann
    write y=2
    """
  expected = """
    slot  chosen at  by   command
       0         12  ann  x=1
       1         45  bob  y=2

    machine  replaced at  disposable at
    a                  -         in use
    b                  -         in use
    c                  -         in use

    registry  replaced at  disposable at
    r1                  -         in use
    r2                  -         in use
    r3                  -         in use

    Settled at tick 45. Writes chosen: 2 of 2, the slowest in 21 ticks.

    """
  expect_summary(script, expected)
}

test "a wiped machine stays on its side of a partition" {
  script = """
    delay 1
    voters a b c
    isolate a
    crash b
    wipe a
    write x=1
    wait 20
    heal
    """
  expected = """
    slot  chosen at  by   command
       0         23  ann  x=1

    machine  replaced at  disposable at
    a                  -         in use
    b                  -         in use
    c                  -         in use

    Settled at tick 23. Writes chosen: 1 of 1, the slowest in 23 ticks.

    """
  expect_summary(script, expected)
}

test "wiping a disposable machine does nothing" {
  script = """
    delay 1
    voters a
    wait 10
    voters b
    until settled
    wipe a
    write x=1
    """
  expected = """
         0  > delay 1
         0  > voters a
         0  ann opens round 1.1/ann (a)
         0  > wait 10
         2  ann has registered 1.1/ann with r1 r2, and has no group to consult
         2  ann starts writing in 1.1/ann, with 0 slots to copy
         2  ann has copied the log into 1.1/ann
         4  ann has retired every group before 1.1/ann
        10  > voters b
        10  ann opens round 2.2/ann (b)
        10  > until settled
        12  ann has registered 2.2/ann with r1 r2, and must consult 1.1/ann (a)
        14  ann has heard from a, and starts writing in 2.2/ann, with 0 slots to copy
        14  ann has copied the log into 2.2/ann
        16  ann has retired every group before 2.2/ann
        16  a is disposable, and is switched off
        16  > wipe a
        16  > write x=1
        18  slot 0 is chosen: x=1

    slot  chosen at  by   command
       0         18  ann  x=1

    machine  replaced at  disposable at
    a                 10             16
    b                  -         in use

    Settled at tick 18. Writes chosen: 1 of 1, the slowest in 2 ticks.

    """
  expect_report(script, expected)
}

test "old voters aren't disposable while they hold the only copies of a write" {
  script = """
    delay 1
    voters a b c
    write x=1
    wait 12
    voters d e f
    until consulted
    wait 1
    wipe d e f
    crash d e f
    """
  expected = """
    slot  chosen at  by   command
       0          4  ann  x=1

    machine  replaced at  disposable at
    a                 12        not yet
    b                 12        not yet
    c                 12        not yet
    d                  -         in use
    e                  -         in use
    f                  -         in use

    Stalled, and gave up at tick 3039. Writes chosen: 1 of 1, the slowest in 4 ticks.

    """
  expect_summary(script, expected, exit_code: 1)
}

test "new voters that are wiped long before a disposal get the log again" {
  script = """
    delay 1
    voters a b c
    write x=1
    wait 12
    voters d e f
    until consulted
    wait 1
    crash r1 r2
    wait 20
    wipe d e f
    wait 100
    restart r1 r2
    until settled
    crash leader
    write y=2
    """
  expected = """
    slot  chosen at  by   command
       0          4  ann  x=1
       1        162  bob  y=2

    machine  replaced at  disposable at
    a                 12            140
    b                 12            140
    c                 12            140
    d                  -         in use
    e                  -         in use
    f                  -         in use

    Settled at tick 162. Writes chosen: 2 of 2, the slowest in 22 ticks.

    """
  expect_summary(script, expected)
}

test "a vote that a wipe has erased doesn't count toward the copy" {
  script = """
    delay 1
    voters a b c
    write x=1
    wait 12
    voters d e f
    crash e f
    until consulted
    wait 5
    wipe d
    wait 100
    restart e
    until settled
    restart f
    crash e ann
    write y=2
    """
  expected = """
    slot  chosen at  by   command
       0          4  ann  x=1
       1        150  bob  y=2

    machine  replaced at  disposable at
    a                 12            127
    b                 12            127
    c                 12            127
    d                  -         in use
    e                  -         in use
    f                  -         in use

    Settled at tick 150. Writes chosen: 2 of 2, the slowest in 23 ticks.

    """
  expect_summary(script, expected)
}

test "the log survives wiping each voter in turn" {
  script = """
    delay 1
    voters a b c
    write x=1
    wait 20
    wipe a
    wait 100
    wipe b
    wait 100
    wipe c
    wait 100
    crash leader
    write y=2
    """
  expected = """
    slot  chosen at  by   command
       0          4  ann  x=1
       1        342  bob  y=2

    machine  replaced at  disposable at
    a                  -         in use
    b                  -         in use
    c                  -         in use

    Settled at tick 342. Writes chosen: 2 of 2, the slowest in 22 ticks.

    """
  expect_summary(script, expected)
}

test "a new registry's records survive wiping each member in turn, with no leader" {
  script = """
    delay 1
    voters a b c
    write x=1
    wait 20
    registry r4 r5 r6
    until settled
    wait 100
    crash leader
    wipe r4
    wait 4
    wipe r5
    wait 4
    wipe r6
    write y=2
    """
  expected = """
    slot  chosen at  by   command
       0          4  ann  x=1
       1        147  bob  y=2

    machine  replaced at  disposable at
    a                  -         in use
    b                  -         in use
    c                  -         in use

    registry  replaced at  disposable at
    r1                 20             24
    r2                 20             24
    r3                 20             24
    r4                  -         in use
    r5                  -         in use
    r6                  -         in use

    Settled at tick 147. Writes chosen: 2 of 2, the slowest in 15 ticks.

    """
  expect_summary(script, expected)
}

test "an abandoned round doesn't keep a wiped registry member out" {
  script = """
    delay 1
    voters a b c
    write x=1
    wait 20
    isolate bob
    wait 50
    crash bob
    heal
    restart bob
    wait 100
    wipe r1
    wait 100
    crash r2
    voters d e f
    write y=2
    """
  expected = """
    slot  chosen at  by   command
       0          4  ann  x=1
       1        272  ann  y=2

    machine  replaced at  disposable at
    a                270            278
    b                270            278
    c                270            278
    d                  -         in use
    e                  -         in use
    f                  -         in use

    Settled at tick 278. Writes chosen: 2 of 2, the slowest in 4 ticks.

    """
  expect_summary(script, expected)
}

const wipe_script: [u8] = embed "../examples/wipe.txt"

test "the example waits for the one voter that still has the write" {
  report = run_tool(wipe_script).stdout
  expect report.contains("114  bob has heard from a b c, and starts writing in 1.2/bob")
  expect report.contains("   0         10  ann  x=1\n   1        118  bob  y=2\n")
}

test "a bare carriage return ends a line" {
  expected = """
    slot  chosen at  by   command
       0          9  ann  x=1

    machine  replaced at  disposable at
    a                  -         in use
    b                  -         in use
    c                  -         in use

    Settled at tick 9. Writes chosen: 1 of 1, the slowest in 9 ticks.

    """
  expect_summary("voters a b c\rwrite x=1\r", expected)
}

fn refusal(message: Str) -> CommandResult {
  CommandResult { exit_code: 2, stderr: "matchmakers: {message}\n" }
}

test "a script that can't be read or has a mistake exits with 2" {
  with_tool(() => {
    write_file("binary", [u8(255)])
    expect run_command("missing") == refusal("\"missing\": no such file or folder")
    expect run_command("binary") == refusal("the script isn't UTF-8")
    expect run_command("", input: "voters a\nfly") == refusal("line 2: there's no command `fly`")
  })
}

test "a name can't take a second role, even after its machine has gone" {
  expect run_tool("voters a b c\nregistry r2 r3 r4\nvoters a b r1\n")
    == refusal("line 3: `r1` already has another role")
  expect run_tool("voters a b c\nvoters d e f\nuntil settled\nregistry r1 r2 a\n")
    == refusal("line 4: `a` already has another role")
}

test "a leader can't be wiped" {
  expect run_tool("voters a b c\nwrite x=1\nwipe a ann\n")
    == refusal("line 3: expected `wipe` and the names of voters or registry machines")
}

test "a reader that goes away ends the tool with 141" {
  with_tool(() => {
    process = start_command("change")
    process.close_output()
    expect process.wait_for_exit(1m) == 141
  })
}
