// What the program prints as the registry changes.
import server/scenarios
import ../main { expect_report, expect_summary }

with scenarios

test "the timeline follows a change of registry, which gets a table of its own" {
  script = """
    delay 1
    voters a b c
    wait 10
    registry r2 r3 r4
    wait 1
    write x=1
    """
  expected = """
         0  > delay 1
         0  > voters a b c
         0  ann opens round 1.1/ann (a b c)
         0  > wait 10
         2  ann has registered 1.1/ann with r1 r2, and has no group to consult
         2  ann starts writing in 1.1/ann, with 0 slots to copy
         2  ann has copied the log into 1.1/ann
         4  ann has retired every group before 1.1/ann
        10  > registry r2 r3 r4
        10  > wait 1
        11  > write x=1
        12  ann has frozen registry 1 (r1 r2 r3)
        13  slot 0 is chosen: x=1
        14  ann has installed registry 2 (r2 r3 r4)
        14  r1 is disposable, and is switched off

    slot  chosen at  by   command
       0         13  ann  x=1

    machine  replaced at  disposable at
    a                  -         in use
    b                  -         in use
    c                  -         in use

    registry  replaced at  disposable at
    r1                 10             14
    r2                  -         in use
    r3                  -         in use
    r4                  -         in use

    Settled at tick 14. Writes chosen: 1 of 1, the slowest in 2 ticks.

    """
  expect_report(script, expected)
}

test "writes go on while the registry and the voters both change" {
  script = """
    delay 1
    voters a b c
    wait 10
    write x=1
    wait 10
    crash r1
    registry r4 r5 r6
    voters d e f
    stream 6 every 2
    """
  expected = """
    slot  chosen at  by   command
       0         12  ann  x=1
       1         22  ann  w2
       2         24  ann  w3
       3         26  ann  w4
       4         28  ann  w5
       5         30  ann  w6
       6         32  ann  w7

    machine  replaced at  disposable at
    a                 20             32
    b                 20             32
    c                 20             32
    d                  -         in use
    e                  -         in use
    f                  -         in use

    registry  replaced at  disposable at
    r1                 20             24
    r2                 20             24
    r3                 20             24
    r4                  -         in use
    r5                  -         in use
    r6                  -         in use

    Settled at tick 32. Writes chosen: 7 of 7, the slowest in 2 ticks.

    """
  expect_summary(script, expected)
}

test "changes of registry queue up, and a disposed machine's name goes to a new one" {
  script = """
    delay 1
    voters a b c
    wait 10
    registry r4
    registry r1 r5 r6
    until settled
    registry r1 r2 r5
    """
  expected = """
    slot  chosen at  by  command

    machine  replaced at  disposable at
    a                  -         in use
    b                  -         in use
    c                  -         in use

    registry  replaced at  disposable at
    r1                  -         in use
    r2                 10             14
    r3                 10             14
    r4                 10             18
    r5                  -         in use
    r6                 18             22
    r2                  -         in use

    Settled at tick 22. Writes chosen: 0 of 0.

    """
  expect_summary(script, expected)
}

test "a change waits for a majority of the old registry" {
  script = """
    delay 1
    voters a b c
    wait 10
    crash r1 r2
    registry r3 r4 r5
    write x=1
    wait 99
    restart r2
    """
  expected = """
    slot  chosen at  by   command
       0         12  ann  x=1

    machine  replaced at  disposable at
    a                  -         in use
    b                  -         in use
    c                  -         in use

    registry  replaced at  disposable at
    r1                 10            115
    r2                 10            115
    r3                  -         in use
    r4                  -         in use
    r5                  -         in use

    Settled at tick 115. Writes chosen: 1 of 1, the slowest in 2 ticks.

    """
  expect_summary(script, expected)
}

test "a leader that takes over redoes a change that was frozen" {
  script = """
    delay 1
    voters a b c
    wait 10
    write x=1
    wait 10
    voters d e f
    until registered
    registry r4 r5 r6
    until frozen
    crash leader
    write y=2
    """
  expected = """
    slot  chosen at  by   command
       0         12  ann  x=1
       1         49  bob  y=2

    machine  replaced at  disposable at
    a                 20             51
    b                 20             51
    c                 20             51
    d                  -         in use
    e                  -         in use
    f                  -         in use

    registry  replaced at  disposable at
    r1                 22             43
    r2                 22             43
    r3                 22             43
    r4                  -         in use
    r5                  -         in use
    r6                  -         in use

    Settled at tick 51. Writes chosen: 2 of 2, the slowest in 25 ticks.

    """
  expect_summary(script, expected)
}

test "a member that missed the handover catches up with the old machines gone" {
  script = """
    delay 1
    voters a b c
    wait 10
    write x=1
    crash bob
    registry r4 r5 r6
    crash r6
    until installed
    crash ann r4
    restart r6 bob
    wait 200
    write y=2
    """
  expected = """
    slot  chosen at  by   command
       0         12  ann  x=1
       1        216  bob  y=2

    machine  replaced at  disposable at
    a                  -         in use
    b                  -         in use
    c                  -         in use

    registry  replaced at  disposable at
    r1                 10             14
    r2                 10             14
    r3                 10             14
    r4                  -         in use
    r5                  -         in use
    r6                  -         in use

    Settled at tick 216. Writes chosen: 2 of 2, the slowest in 2 ticks.

    """
  expect_summary(script, expected)
}
