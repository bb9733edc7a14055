// These tests run the real main on a simulated machine.
import server/scenarios { CommandResult, run_command, start_command, write_file }

const change = "delay 1\nvoters a b c\nwrite x=1\nuntil settled\nvoters c d e\nwrite y=2\n"

fn with_tool(scene: fn()) {
  scenarios.run(main, autostart: false, files: [("change", change)], scene)
}

test "it reports the log and the machines" with scenarios {
  expected = """
    slot  chosen at  by   command
       0          4  ann  x=1
       1          6  ann  y=2

    machine  replaced at  disposable at
    a                  4             12
    b                  4             12
    c                  -         in use
    d                  -         in use
    e                  -         in use

    Settled at tick 12. Writes chosen: 2 of 2, the slowest in 4 ticks.

    """
  with_tool(() => {
    expect run_command("change --show nothing") == CommandResult { stdout: expected }
    expect run_command("--show nothing", input: change) == CommandResult { stdout: expected }
  })
}

const crash_script: [u8] = embed "../examples/crash-mid-change.txt"
const crash_report: [u8] = embed "../test/crash-mid-change.out"

test "the timeline follows a change through a leader's crash" with scenarios {
  with_tool(() => {
    write_file("crash", crash_script)
    expect run_command("crash") == CommandResult { stdout: crash_report.utf8_lossy() }
  })
}

test "the timeline can show each message, and those that are lost" with scenarios {
  script = "delay 1\nvoters a\ncrash r3\nwrite x\nuntil settled\nvoters b"
  expected = [
    "1    ann -> r1: register 1.1/ann (a)",
    "1    ann -> r3: register 1.1/ann (a) (lost)",
    "4    a -> ann: voted for slot 0 in 1.1/ann",
    "6    r1 -> ann: registered 2.2/ann, after 1 group",
    "8    a -> ann: promised 2.2/ann, with 1 vote",
  ]
  with_tool(() => {
    lines =
      run_command("--show messages", input: script).stdout.lines().map(line => "{line.trim()}")
    for line in expected { expect lines.has("{line}") }
  })
}

test "a run that can't finish says so, and exits with 1" with scenarios {
  script = "delay 1\nvoters a\nuntil retired\ncrash a\nvoters b\nwrite x\nuntil consulted"
  expected = """
    slot  chosen at  by  command

    machine  replaced at  disposable at
    a                  4        not yet
    b                  -         in use

    Stalled at line 7 (`until consulted`), and gave up at tick 3027. Writes chosen: 0 of 1.

    """
  with_tool(() => {
    expect run_command("--show nothing", input: script)
      == CommandResult { exit_code: 1, stdout: expected }
  })
}

test "the log marks no-ops, and a write that was chosen in two slots" with scenarios {
  script = """
    loss 40%
    voters a b c
    stream 4 every 0
    until consulted
    wait 1
    crash leader
    until consulted
    voters b c d
    wait 2
    restart all
    crash leader
    """
  expected = """
    slot  chosen at  by   command
       0        185  ann  w1
       1        187  ann  (no-op)
       2        183  ann  w3
       3        184  ann  w4
       4        192  ann  (no-op)
       5        184  ann  w3 (repeats slot 2)
       6        195  ann  w2

    """
  with_tool(() => {
    expect run_command("--seed 85 --show nothing", input: script).stdout.starts_with(expected)
  })
}

test "a stalled run's log shows its gaps" with scenarios {
  script = "loss 50%\nvoters a\nstream 3 every 0\nuntil consulted\nwait 7\ncrash all\ncrash leader"
  with_tool(() => {
    report = run_command("--seed 2", input: script).stdout
    expect report.contains("nobody is leading\n")
    expect report.contains("   0          -  -    (not known)\n   1         34  ann  w2\n")
  })
}

test "the seed alone decides what the network does" with scenarios {
  script = "loss 20%\nduplicate 20%\nvoters a b c\nstream 9 every 3\nwait 20\nvoters d e f"
  with_tool(() => {
    expect run_command("--seed 7", input: script) == run_command("--seed 7", input: script)
    expect run_command("--seed 7", input: script) != run_command("--seed 8", input: script)
  })
}

fn refusal(message: Str) -> CommandResult {
  CommandResult { exit_code: 2, stderr: "matchmakers: {message}\n" }
}

test "a script that can't be read or has a mistake exits with 2" with scenarios {
  with_tool(() => {
    write_file("binary", [u8(255)])
    expect run_command("missing") == refusal("\"missing\": no such file or folder")
    expect run_command("binary") == refusal("the script isn't UTF-8")
    expect run_command("", input: "voters a\nfly") == refusal("line 2: there's no command `fly`")
  })
}

test "a reader that goes away ends the tool with 141" with scenarios {
  with_tool(() => {
    process = start_command("change")
    process.close_output()
    expect process.wait_for_exit(1m) == 141
  })
}
