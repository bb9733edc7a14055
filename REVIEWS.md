# Reviews

## 2027-01-09, of 7881ee5

### Bugs, worst first

**1. Old voters are declared disposable when their disks hold the only copies of a chosen write.**

    delay 1
    voters a b c
    write x=1
    wait 12
    voters d e f
    until consulted
    wait 1
    wipe d e f

- *Right answer:* a, b and c aren't disposable until the new voters hold x=1 again. SPEC.md says that a group is declared disposable only when no future leader can need it, and the wipe comes before ann has finished copying or asked to retire anything. She's running and still has the log. README.md allows wipes to stall a run, but not to make a disposal wrong. The same moment in a change of registry (`until frozen`, `wait 1`, and a wipe of all the new members) is handled: the old members stay until the new ones have the records again.
- *What it did:* d, e and f restart empty at tick 17. At 18 "ann has copied the log", and at 20 a, b and c are "disposable, and switched off". It prints "Settled" and exits with 0, and no disk in use has x=1.
- *The harm:* add `until settled`, `crash leader` and `write y=2`. Bob hears "0 votes" from d, e and f, and the run stalls for good.
- *It isn't just a race of one tick.* Replace the last two lines with `crash r1 r2`, `wait 20`, `wipe d e f`, `wait 100` and `restart r1 r2`. The wipe is at 36, and a, b and c are switched off at 140, with the same result.

The second sentence of rule 3 in NOTES.md ("has been chosen by a later group") is met, and so are the claims, since they count votes that a wipe has erased. Its first sentence isn't.

**2. A long outage on a lossy network takes minutes, and each doubling of its length takes about six times as long.**

    loss 50%
    voters a b c
    until settled
    crash a b
    wait 4000000
    restart all
    write x

- *Right answer:* seconds at most. README.md says that the work grows with the writes times the rounds, and with the ticks, of which a billion take about a minute. This has one write and four million ticks. It takes 0.2 s with `loss 0%`, and 0.3 s if only a crashes.
- *What it did:* the report is right, but with `--show nothing` it took 458 s. Waits of 500,000, a million and two million took 2, 12 and 76 s. With `loss 20%`, a wait of 30 million took 36 s. With the default `--show`, a wait of a million prints 126 MB.
- *Quick changes of voters do the same, with no faults and no writes.* `for i in $(seq 10000); do echo "voters a$i b$i c$i"; echo "wait 5"; done` took 377 s with `--show nothing`. 2,500 and 5,000 changes took 11 and 72 s.

These times are from a machine that was running up to three such jobs at once.

### Known gaps that could hurt a user, for the owner to decide

Each is named in README.md or NOTES.md, and was seen. Each script starts with `delay 1`, `voters a b c`, `write x=1` and `wait 20`.

- **Wiping the voters in turn loses the log, however slowly it's done.** `wipe a`, `wait 1000`, `wipe b`, `wait 1000`, `wipe c` ends in "Settled", with no warning. If the leader then crashes, the next write stalls for good.
- **A wiped registry member can stay out for good in a cluster that looks healthy.** After `isolate bob`, `wait 50`, `crash bob`, `heal`, `restart bob`, `wait 1000`, `wipe r1`, `wait 1000`, r1 still counts for nothing, and the timeline doesn't say so. Then `crash r2` or `wipe r2` stalls `voters d e f`, though r3 has every record.
- **A run can stall when nothing was lost.** In the longer script of bug 1, put `crash leader` before `restart r1 r2`, and add a write. Bob never starts writing, though every machine is up and a, b and c have x=1.
- **A change to machines that are down can't be taken back.** After `voters d e f`, `crash d e`, `wait 20`, `voters a b c`, no write is chosen, though a, b and c are healthy. Likewise, `registry r4 r5 r6`, `crash r4 r5`, `wait 20`, `registry r1 r2 r3` never finishes.
- **A write's text is cut at a word that starts with `#`.** `write color = #fff` chooses `color =`.

### What else was tried, with nothing found

- 100,000 random scripts with overlapping changes, rival leaders, partitions, crashes, loss and duplicates. None panicked, and all settled once the faults stopped, unless they were free to wipe half or more of a list. The same went for 100,000 that ended with a minority of each list, and all leaders but one, down or cut off for good.
- 30,000 scripts that wipe one machine at a time, during changes and streams, as README.md advises. No write took more than a round trip, and each cluster then survived losing a voter, a registry member and its leader.
- 3,000 scripts without `wipe` print the same bytes as the build before that ticket, with `--show messages`. The 16 given cases have the right output and exit code.
- Each mistake in `wipe`, a byte-order mark, CRLF, emoji, bad UTF-8, an empty or cut script, a link, a folder, a full disk and the program's own output as a script.
- A delay of a billion, 200 leaders and groups of 501 voters (11 s for 1,000 writes and one change).
