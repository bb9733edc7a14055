// What the program prints when voters are wiped.
import server/scenarios
import ../main { expect_report, expect_summary }

with scenarios

test "writes go on while a voter and a registry machine are wiped" {
  script = """
    delay 1
    voters a b c
    wait 10
    stream 4 every 2
    wait 3
    wipe r3 a
    """
  expected = """
         0  > delay 1
         0  > voters a b c
         0  ann opens round 1.1/ann (a b c)
         0  > wait 10
         2  ann has registered 1.1/ann with r1 r2, and has no group to consult
         2  ann starts writing in 1.1/ann, with 0 slots to copy
         2  ann has copied the log into 1.1/ann
         4  ann has retired every group before 1.1/ann
        10  > stream 4 every 2
        10  > wait 3
        12  slot 0 is chosen: w1
        13  > wipe r3 a
        13  r3 restarts with an empty disk
        13  a restarts with an empty disk
        14  slot 1 is chosen: w2
        16  slot 2 is chosen: w3
        18  slot 3 is chosen: w4

    slot  chosen at  by   command
       0         12  ann  w1
       1         14  ann  w2
       2         16  ann  w3
       3         18  ann  w4

    machine  replaced at  disposable at
    a                  -         in use
    b                  -         in use
    c                  -         in use

    Settled at tick 18. Writes chosen: 4 of 4, the slowest in 2 ticks.

    """
  expect_report(script, expected)
}

test "a crashed voter comes back wiped, and votes in the round that it missed" {
  script = """
    delay 1
    voters a b c
    wait 10
    write x=1
    wait 10
    voters d e f
    crash d e
    wait 10
    write y=2
    wait 10
    wipe d
    """
  expected = """
         0  > delay 1
         0  > voters a b c
         0  ann opens round 1.1/ann (a b c)
         0  > wait 10
         2  ann has registered 1.1/ann with r1 r2, and has no group to consult
         2  ann starts writing in 1.1/ann, with 0 slots to copy
         2  ann has copied the log into 1.1/ann
         4  ann has retired every group before 1.1/ann
        10  > write x=1
        10  > wait 10
        12  slot 0 is chosen: x=1
        20  > voters d e f
        20  ann opens round 2.2/ann (d e f)
        20  > crash d e
        20  d crashes
        20  e crashes
        20  > wait 10
        22  ann has registered 2.2/ann with r1 r2, and must consult 1.1/ann (a b c)
        24  ann has heard from a b, and starts writing in 2.2/ann, with 1 slot to copy
        30  > write y=2
        30  > wait 10
        40  > wipe d
        40  d restarts with an empty disk
        44  ann has copied the log into 2.2/ann
        44  slot 1 is chosen: y=2
        46  ann has retired every group before 2.2/ann
        46  a is disposable, and is switched off
        46  b is disposable, and is switched off
        46  c is disposable, and is switched off

    slot  chosen at  by   command
       0         12  ann  x=1
       1         44  ann  y=2

    machine  replaced at  disposable at
    a                 20             46
    b                 20             46
    c                 20             46
    d                  -         in use
    e                  -         in use
    f                  -         in use

    Settled at tick 46. Writes chosen: 2 of 2, the slowest in 14 ticks.

    """
  expect_report(script, expected)
}

test "a wiped machine stays on its side of a partition" {
  script = """
    delay 1
    voters a b c
    isolate a
    crash b
    wipe a
    write x=1
    wait 20
    heal
    """
  expected = """
    slot  chosen at  by   command
       0         23  ann  x=1

    machine  replaced at  disposable at
    a                  -         in use
    b                  -         in use
    c                  -         in use

    Settled at tick 23. Writes chosen: 1 of 1, the slowest in 23 ticks.

    """
  expect_summary(script, expected)
}

test "wiping a disposable machine does nothing" {
  script = """
    delay 1
    voters a
    wait 10
    voters b
    until settled
    wipe a
    write x=1
    """
  expected = """
         0  > delay 1
         0  > voters a
         0  ann opens round 1.1/ann (a)
         0  > wait 10
         2  ann has registered 1.1/ann with r1 r2, and has no group to consult
         2  ann starts writing in 1.1/ann, with 0 slots to copy
         2  ann has copied the log into 1.1/ann
         4  ann has retired every group before 1.1/ann
        10  > voters b
        10  ann opens round 2.2/ann (b)
        10  > until settled
        12  ann has registered 2.2/ann with r1 r2, and must consult 1.1/ann (a)
        14  ann has heard from a, and starts writing in 2.2/ann, with 0 slots to copy
        14  ann has copied the log into 2.2/ann
        16  ann has retired every group before 2.2/ann
        16  a is disposable, and is switched off
        16  > wipe a
        16  > write x=1
        18  slot 0 is chosen: x=1

    slot  chosen at  by   command
       0         18  ann  x=1

    machine  replaced at  disposable at
    a                 10             16
    b                  -         in use

    Settled at tick 18. Writes chosen: 1 of 1, the slowest in 2 ticks.

    """
  expect_report(script, expected)
}

test "a wiped voter can be replaced" {
  script = """
    delay 1
    voters a b c
    wait 10
    write x=1
    wait 10
    wipe a
    voters b c d
    write y=2
    """
  expected = """
    slot  chosen at  by   command
       0         12  ann  x=1
       1         22  ann  y=2

    machine  replaced at  disposable at
    a                 20             28
    b                  -         in use
    c                  -         in use
    d                  -         in use

    Settled at tick 28. Writes chosen: 2 of 2, the slowest in 2 ticks.

    """
  expect_summary(script, expected)
}

test "a wiped voter that's named again can stand in for another" {
  script = """
    delay 1
    voters a b c
    wait 10
    write x=1
    wait 10
    wipe a
    voters a b c
    until settled
    crash b
    write y=2
    """
  expected = """
    slot  chosen at  by   command
       0         12  ann  x=1
       1         30  ann  y=2

    machine  replaced at  disposable at
    a                  -         in use
    b                  -         in use
    c                  -         in use

    Settled at tick 30. Writes chosen: 2 of 2, the slowest in 2 ticks.

    """
  expect_summary(script, expected)
}

test "the log survives wiping each voter in turn" {
  script = """
    delay 1
    voters a b c
    write x=1
    wait 20
    wipe a
    wait 100
    wipe b
    wait 100
    wipe c
    wait 100
    crash leader
    write y=2
    """
  expected = """
    slot  chosen at  by   command
       0          4  ann  x=1
       1        342  bob  y=2

    machine  replaced at  disposable at
    a                  -         in use
    b                  -         in use
    c                  -         in use

    Settled at tick 342. Writes chosen: 2 of 2, the slowest in 22 ticks.

    """
  expect_summary(script, expected)
}

test "old voters aren't disposable while they hold the only copies of a write" {
  script = """
    delay 1
    voters a b c
    write x=1
    wait 12
    voters d e f
    until consulted
    wait 1
    wipe d e f
    crash d e f
    """
  expected = """
    slot  chosen at  by   command
       0          4  ann  x=1

    machine  replaced at  disposable at
    a                 12        not yet
    b                 12        not yet
    c                 12        not yet
    d                  -         in use
    e                  -         in use
    f                  -         in use

    Stalled, and gave up at tick 3039. Writes chosen: 1 of 1, the slowest in 4 ticks.

    """
  expect_summary(script, expected, exit_code: 1)
}

test "new voters that are wiped long before a disposal get the log again" {
  script = """
    delay 1
    voters a b c
    write x=1
    wait 12
    voters d e f
    until consulted
    wait 1
    crash r1 r2
    wait 20
    wipe d e f
    wait 100
    restart r1 r2
    until settled
    crash leader
    write y=2
    """
  expected = """
    slot  chosen at  by   command
       0          4  ann  x=1
       1        162  bob  y=2

    machine  replaced at  disposable at
    a                 12            140
    b                 12            140
    c                 12            140
    d                  -         in use
    e                  -         in use
    f                  -         in use

    Settled at tick 162. Writes chosen: 2 of 2, the slowest in 22 ticks.

    """
  expect_summary(script, expected)
}

test "a vote that a wipe has erased doesn't count toward the copy" {
  script = """
    delay 1
    voters a b c
    write x=1
    wait 12
    voters d e f
    crash e f
    until consulted
    wait 5
    wipe d
    wait 100
    restart e
    until settled
    restart f
    crash e ann
    write y=2
    """
  expected = """
    slot  chosen at  by   command
       0          4  ann  x=1
       1        150  bob  y=2

    machine  replaced at  disposable at
    a                 12            127
    b                 12            127
    c                 12            127
    d                  -         in use
    e                  -         in use
    f                  -         in use

    Settled at tick 150. Writes chosen: 2 of 2, the slowest in 23 ticks.

    """
  expect_summary(script, expected)
}

test "a wiped voter is sent the log at each beat, and just one slot while it's silent" {
  script = """
    registry r1
    leaders ann
    delay 1
    voters a b c
    write x=1
    write y=2
    until settled
    wipe a
    crash a
    wait 6
    restart a
    wait 7
    """
  expected = """
         0  > delay 1
         0  > voters a b c
         0  ann opens round 1.1/ann (a b c)
         0  > write x=1
         0  > write y=2
         0  > until settled
         1    ann -> r1: register 1.1/ann (a b c)
         2    r1 -> ann: registered 1.1/ann, after 0 groups
         2  ann has registered 1.1/ann with r1, and has no group to consult
         2  ann starts writing in 1.1/ann, with 0 slots to copy
         2  ann has copied the log into 1.1/ann
         3    ann -> r1: retire before 1.1/ann
         3    ann -> a: propose slot 0 in 1.1/ann
         3    ann -> b: propose slot 0 in 1.1/ann
         3    ann -> c: propose slot 0 in 1.1/ann
         3    ann -> a: propose slot 1 in 1.1/ann
         3    ann -> b: propose slot 1 in 1.1/ann
         3    ann -> c: propose slot 1 in 1.1/ann
         4    r1 -> ann: retired before 1.1/ann
         4  ann has retired every group before 1.1/ann
         4    a -> ann: voted for slot 0 in 1.1/ann
         4    b -> ann: voted for slot 0 in 1.1/ann
         4  slot 0 is chosen: x=1
         4    c -> ann: voted for slot 0 in 1.1/ann
         4    a -> ann: voted for slot 1 in 1.1/ann
         4    b -> ann: voted for slot 1 in 1.1/ann
         4  slot 1 is chosen: y=2
         4  > wipe a
         4  a restarts with an empty disk
         4  > crash a
         4  a crashes
         4  > wait 6
         4    c -> ann: voted for slot 1 in 1.1/ann
         4    ann -> r1: heartbeat 1.1/ann
         4    ann -> a: propose slot 0 in 1.1/ann (lost)
         4    ann -> b: propose slot 0 in 1.1/ann
         4    ann -> c: propose slot 0 in 1.1/ann
         4    ann -> a: propose slot 1 in 1.1/ann (lost)
         4    ann -> b: propose slot 1 in 1.1/ann
         4    ann -> c: propose slot 1 in 1.1/ann
         4    ann -> r1: retire before 1.1/ann
         5    b -> ann: voted for slot 0 in 1.1/ann
         5    c -> ann: voted for slot 0 in 1.1/ann
         5    b -> ann: voted for slot 1 in 1.1/ann
         5    c -> ann: voted for slot 1 in 1.1/ann
         5    r1 -> ann: retired before 1.1/ann
         7    ann -> r1: heartbeat 1.1/ann
         7    ann -> a: propose slot 0 in 1.1/ann (lost)
         7    ann -> a: propose slot 1 in 1.1/ann (lost)
        10    ann -> r1: heartbeat 1.1/ann
        10    ann -> a: propose slot 0 in 1.1/ann (lost)
        10  > restart a
        10  a restarts
        10  > wait 7
        13    ann -> r1: heartbeat 1.1/ann
        13    ann -> a: propose slot 0 in 1.1/ann
        14    a -> ann: voted for slot 0 in 1.1/ann on disk 2
        16    ann -> r1: heartbeat 1.1/ann
        16    ann -> a: propose slot 1 in 1.1/ann
        17    a -> ann: voted for slot 1 in 1.1/ann on disk 2

    slot  chosen at  by   command
       0          4  ann  x=1
       1          4  ann  y=2

    machine  replaced at  disposable at
    a                  -         in use
    b                  -         in use
    c                  -         in use

    Settled at tick 17. Writes chosen: 2 of 2, the slowest in 4 ticks.

    """
  expect_report(script, expected, "--show messages")
}
