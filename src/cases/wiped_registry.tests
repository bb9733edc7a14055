// What the program prints when members of the registry are wiped.
import server/scenarios
import ../main { expect_summary }

with scenarios

test "a wiped registry machine that's named again can stand in for another" {
  script = """
    delay 1
    voters a b c
    wait 10
    write x=1
    wait 10
    wipe r1
    registry r1 r2 r3
    until installed
    crash r2 ann
    write y=2
    """
  expected = """
    slot  chosen at  by   command
       0         12  ann  x=1
       1         45  bob  y=2

    machine  replaced at  disposable at
    a                  -         in use
    b                  -         in use
    c                  -         in use

    registry  replaced at  disposable at
    r1                  -         in use
    r2                  -         in use
    r3                  -         in use

    Settled at tick 45. Writes chosen: 2 of 2, the slowest in 21 ticks.

    """
  expect_summary(script, expected)
}

test "a new registry's records survive wiping each member in turn, with no leader" {
  script = """
    delay 1
    voters a b c
    write x=1
    wait 20
    registry r4 r5 r6
    until settled
    wait 100
    crash leader
    wipe r4
    wait 4
    wipe r5
    wait 4
    wipe r6
    write y=2
    """
  expected = """
    slot  chosen at  by   command
       0          4  ann  x=1
       1        147  bob  y=2

    machine  replaced at  disposable at
    a                  -         in use
    b                  -         in use
    c                  -         in use

    registry  replaced at  disposable at
    r1                 20             24
    r2                 20             24
    r3                 20             24
    r4                  -         in use
    r5                  -         in use
    r6                  -         in use

    Settled at tick 147. Writes chosen: 2 of 2, the slowest in 15 ticks.

    """
  expect_summary(script, expected)
}

test "an abandoned round doesn't keep a wiped registry member out" {
  script = """
    delay 1
    voters a b c
    write x=1
    wait 20
    isolate bob
    wait 50
    crash bob
    heal
    restart bob
    wait 100
    wipe r1
    wait 100
    crash r2
    voters d e f
    write y=2
    """
  expected = """
    slot  chosen at  by   command
       0          4  ann  x=1
       1        272  ann  y=2

    machine  replaced at  disposable at
    a                270            278
    b                270            278
    c                270            278
    d                  -         in use
    e                  -         in use
    f                  -         in use

    Settled at tick 278. Writes chosen: 2 of 2, the slowest in 4 ticks.

    """
  expect_summary(script, expected)
}
