// What the program prints when members of the registry are wiped.
import server/scenarios
import ../main { expect_report, expect_summary }

with scenarios

test "a wiped registry machine that's named again can stand in for another" {
  script = """
    delay 1
    voters a b c
    wait 10
    write x=1
    wait 10
    wipe r1
    registry r1 r2 r3
    until installed
    crash r2 ann
    write y=2
    """
  expected = """
    slot  chosen at  by   command
       0         12  ann  x=1
       1         45  bob  y=2

    machine  replaced at  disposable at
    a                  -         in use
    b                  -         in use
    c                  -         in use

    registry  replaced at  disposable at
    r1                  -         in use
    r2                  -         in use
    r3                  -         in use

    Settled at tick 45. Writes chosen: 2 of 2, the slowest in 21 ticks.

    """
  expect_summary(script, expected)
}

test "a new registry's records survive wiping each member in turn, with no leader" {
  script = """
    delay 1
    voters a b c
    write x=1
    wait 20
    registry r4 r5 r6
    until settled
    wait 100
    crash leader
    wipe r4
    wait 4
    wipe r5
    wait 4
    wipe r6
    write y=2
    """
  expected = """
    slot  chosen at  by   command
       0          4  ann  x=1
       1        147  bob  y=2

    machine  replaced at  disposable at
    a                  -         in use
    b                  -         in use
    c                  -         in use

    registry  replaced at  disposable at
    r1                 20             24
    r2                 20             24
    r3                 20             24
    r4                  -         in use
    r5                  -         in use
    r6                  -         in use

    Settled at tick 147. Writes chosen: 2 of 2, the slowest in 15 ticks.

    """
  expect_summary(script, expected)
}

test "an abandoned round doesn't keep a wiped registry member out" {
  script = """
    delay 1
    voters a b c
    write x=1
    wait 20
    isolate bob
    wait 50
    crash bob
    heal
    restart bob
    wait 100
    wipe r1
    wait 100
    crash r2
    voters d e f
    write y=2
    """
  expected = """
    slot  chosen at  by   command
       0          4  ann  x=1
       1        272  ann  y=2

    machine  replaced at  disposable at
    a                270            278
    b                270            278
    c                270            278
    d                  -         in use
    e                  -         in use
    f                  -         in use

    Settled at tick 278. Writes chosen: 2 of 2, the slowest in 4 ticks.

    """
  expect_summary(script, expected)
}

test "a wiped member fetches a handover, or recovers records that it may have added to" {
  script = """
    leaders ann
    delay 1
    registry r1
    voters a
    until settled
    registry r2 r3
    until settled
    crash ann r3
    wipe r2
    wait 2
    restart r3
    wait 4
    restart ann
    write x=1
    until settled
    wipe r3
    wait 2
    """
  expected = """
         0  > delay 1
         0  > voters a
         0  ann opens round 1.1/ann (a)
         0  > until settled
         1    ann -> r1: register 1.1/ann (a)
         2    r1 -> ann: registered 1.1/ann, after 0 groups
         2  ann has registered 1.1/ann with r1, and has no group to consult
         2  ann starts writing in 1.1/ann, with 0 slots to copy
         2  ann has copied the log into 1.1/ann
         3    ann -> r1: retire before 1.1/ann
         4    r1 -> ann: retired before 1.1/ann
         4  ann has retired every group before 1.1/ann
         4  > registry r2 r3
         4  > until settled
         4    ann -> r1: heartbeat 1.1/ann
         4    ann -> r1: retire before 1.1/ann
         5    ann -> r1: freeze registry 1
         5    r1 -> ann: retired before 1.1/ann
         6    r1 -> ann: frozen registry 1, with 1 group
         6  ann has frozen registry 1 (r1)
         7    ann -> r2: install registry 2, with 1 group
         7    ann -> r3: install registry 2, with 1 group
         7    ann -> r1: heartbeat 1.1/ann
         7    ann -> r2: install registry 2, with 1 group
         7    ann -> r3: install registry 2, with 1 group
         8    r2 -> ann: installed registry 2
         8    r3 -> ann: installed registry 2
         8  ann has installed registry 2 (r2 r3)
         8  r1 is disposable, and is switched off
         8  > crash ann r3
         8  ann crashes
         8  r3 crashes
         8  > wipe r2
         8  r2 restarts with an empty disk
         8  > wait 2
         8    r2 -> ann: installed registry 2 (lost)
         8    r3 -> ann: installed registry 2 (lost)
         9    r2 -> r3: fetch registry 2 (lost)
        10    r2 -> r3: fetch registry 2 (lost)
        10  > restart r3
        10  r3 restarts
        10  > wait 4
        13    r2 -> r3: fetch registry 2
        14    r3 -> r2: fetched registry 2, with 1 group
        14  > restart ann
        14  ann restarts
        14  > write x=1
        14  > until settled
        24  ann opens round 1.2/ann (a)
        25    ann -> r2: register 1.2/ann (a) in registry 2
        25    ann -> r3: register 1.2/ann (a) in registry 2
        26    r2 -> ann: registered 1.2/ann in registry 2, after 1 group
        26    r3 -> ann: registered 1.2/ann in registry 2, after 1 group
        26  ann has registered 1.2/ann with r2 r3, and must consult 1.1/ann (a)
        27    ann -> a: consult 1.2/ann
        28    a -> ann: promised 1.2/ann, with 0 votes
        28  ann has heard from a, and starts writing in 1.2/ann, with 0 slots to copy
        28  ann has copied the log into 1.2/ann
        28    ann -> r2: heartbeat 1.2/ann in registry 2
        28    ann -> r3: heartbeat 1.2/ann in registry 2
        28    ann -> a: consult 1.2/ann
        29    ann -> r2: retire before 1.2/ann in registry 2
        29    ann -> r3: retire before 1.2/ann in registry 2
        29    ann -> a: propose slot 0 in 1.2/ann
        29    a -> ann: promised 1.2/ann, with 0 votes
        30    r2 -> ann: retired before 1.2/ann in registry 2
        30    r3 -> ann: retired before 1.2/ann in registry 2
        30  ann has retired every group before 1.2/ann
        30    a -> ann: voted for slot 0 in 1.2/ann
        30  slot 0 is chosen: x=1
        30  > wipe r3
        30  r3 restarts with an empty disk
        30  > wait 2
        31    r3 -> r2: recover registry 2
        31    ann -> r2: heartbeat 1.2/ann in registry 2
        31    ann -> r3: heartbeat 1.2/ann in registry 2
        32    r2 -> r3: recovered registry 2, with 1 group
        32    r3 -> r2: recover registry 2

    slot  chosen at  by   command
       0         30  ann  x=1

    machine  replaced at  disposable at
    a                  -         in use

    registry  replaced at  disposable at
    r1                  4              8
    r2                  -         in use
    r3                  -         in use

    Settled at tick 32. Writes chosen: 1 of 1, the slowest in 16 ticks.

    """
  expect_report(script, expected, "--show messages")
}

test "a rival's round registers after a member that had answered it is wiped" {
  script = """
    delay 1
    voters a b c
    write x=1
    wait 10
    isolate bob r1
    campaign bob
    wait 4
    isolate bob
    isolate ann a b c r1 r2 r3
    wipe r1
    wait 10
    isolate bob r2
    wait 10
    heal
    wait 10
    write y=2
    """
  expected = """
         0  > delay 1
         0  > voters a b c
         0  ann opens round 1.1/ann (a b c)
         0  > write x=1
         0  > wait 10
         2  ann has registered 1.1/ann with r1 r2, and has no group to consult
         2  ann starts writing in 1.1/ann, with 0 slots to copy
         2  ann has copied the log into 1.1/ann
         4  ann has retired every group before 1.1/ann
         4  slot 0 is chosen: x=1
        10  > isolate bob r1
        10  > campaign bob
        10  bob opens round 1.2/bob (a b c)
        10  > wait 4
        14  > isolate bob
        14  > isolate ann a b c r1 r2 r3
        14  > wipe r1
        14  r1 restarts with an empty disk
        14  > wait 10
        24  > isolate bob r2
        24  > wait 10
        34  > heal
        34  > wait 10
        37  ann stands down for 1.2/bob
        38  bob has registered 1.2/bob with r1 r2, and must consult 1.1/ann (a b c)
        40  bob has heard from a b, and starts writing in 1.2/bob, with 1 slot to copy
        42  bob has copied the log into 1.2/bob
        44  bob has retired every group before 1.2/bob
        44  > write y=2
        46  slot 1 is chosen: y=2

    slot  chosen at  by   command
       0          4  ann  x=1
       1         46  bob  y=2

    machine  replaced at  disposable at
    a                  -         in use
    b                  -         in use
    c                  -         in use

    Settled at tick 46. Writes chosen: 2 of 2, the slowest in 4 ticks.

    """
  expect_report(script, expected)
}
