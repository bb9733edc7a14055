# Reviews

## 2027-01-09, of 7881ee5

### Bugs, worst first

**1. Old voters are declared disposable when their disks hold the only copies of a chosen write.**

    delay 1
    voters a b c
    write x=1
    wait 12
    voters d e f
    until consulted
    wait 1
    wipe d e f

- *Right answer:* a, b and c aren't disposable until the new voters hold x=1 again. SPEC.md says that a group is declared disposable only when no future leader can need it, and the wipe comes before ann has finished copying or asked to retire anything. She's running and still has the log. README.md allows wipes to stall a run, but not to make a disposal wrong. The same moment in a change of registry (`until frozen`, `wait 1`, and a wipe of all the new members) is handled: the old members stay until the new ones have the records again.
- *What it did:* d, e and f restart empty at tick 17. At 18 "ann has copied the log", and at 20 a, b and c are "disposable, and switched off". It prints "Settled" and exits with 0, and no disk in use has x=1.
- *The harm:* add `until settled`, `crash leader` and `write y=2`. Bob hears "0 votes" from d, e and f, and the run stalls for good.
- *It isn't just a race of one tick.* Replace the last two lines with `crash r1 r2`, `wait 20`, `wipe d e f`, `wait 100` and `restart r1 r2`. The wipe is at 36, and a, b and c are switched off at 140, with the same result.

The second sentence of rule 3 in NOTES.md ("has been chosen by a later group") is met, and so are the claims, since they count votes that a wipe has erased. Its first sentence isn't.

**2. A long outage on a lossy network takes minutes, and each doubling of its length takes about six times as long.**

    loss 50%
    voters a b c
    until settled
    crash a b
    wait 4000000
    restart all
    write x

- *Right answer:* seconds at most. README.md says that the work grows with the writes times the rounds, and with the ticks, of which a billion take about a minute. This has one write and four million ticks. It takes 0.2 s with `loss 0%`, and 0.3 s if only a crashes.
- *What it did:* the report is right, but with `--show nothing` it took 458 s. Waits of 500,000, a million and two million took 2, 12 and 76 s. With `loss 20%`, a wait of 30 million took 36 s. With the default `--show`, a wait of a million prints 126 MB.
- *Quick changes of voters do the same, with no faults and no writes.* `for i in $(seq 10000); do echo "voters a$i b$i c$i"; echo "wait 5"; done` took 377 s with `--show nothing`. 2,500 and 5,000 changes took 11 and 72 s.

These times are from a machine that was running up to three such jobs at once.

### Known gaps that could hurt a user, for the owner to decide

Each is named in README.md or NOTES.md, and was seen. Each script starts with `delay 1`, `voters a b c`, `write x=1` and `wait 20`.

- **Wiping the voters in turn loses the log, however slowly it's done.** `wipe a`, `wait 1000`, `wipe b`, `wait 1000`, `wipe c` ends in "Settled", with no warning. If the leader then crashes, the next write stalls for good.
- **A wiped registry member can stay out for good in a cluster that looks healthy.** After `isolate bob`, `wait 50`, `crash bob`, `heal`, `restart bob`, `wait 1000`, `wipe r1`, `wait 1000`, r1 still counts for nothing, and the timeline doesn't say so. Then `crash r2` or `wipe r2` stalls `voters d e f`, though r3 has every record.
- **A run can stall when nothing was lost.** In the longer script of bug 1, put `crash leader` before `restart r1 r2`, and add a write. Bob never starts writing, though every machine is up and a, b and c have x=1.
- **A change to machines that are down can't be taken back.** After `voters d e f`, `crash d e`, `wait 20`, `voters a b c`, no write is chosen, though a, b and c are healthy. Likewise, `registry r4 r5 r6`, `crash r4 r5`, `wait 20`, `registry r1 r2 r3` never finishes.
- **A write's text is cut at a word that starts with `#`.** `write color = #fff` chooses `color =`.

### What else was tried, with nothing found

- 100,000 random scripts with overlapping changes, rival leaders, partitions, crashes, loss and duplicates. None panicked, and all settled once the faults stopped, unless they were free to wipe half or more of a list. The same went for 100,000 that ended with a minority of each list, and all leaders but one, down or cut off for good.
- 30,000 scripts that wipe one machine at a time, during changes and streams, as README.md advises. No write took more than a round trip, and each cluster then survived losing a voter, a registry member and its leader.
- 3,000 scripts without `wipe` print the same bytes as the build before that ticket, with `--show messages`. The 16 given cases have the right output and exit code.
- Each mistake in `wipe`, a byte-order mark, CRLF, emoji, bad UTF-8, an empty or cut script, a link, a folder, a full disk and the program's own output as a script.
- A delay of a billion, 200 leaders and groups of 501 voters (11 s for 1,000 writes and one change).

## 2027-01-09, second review, of bfb7696

The code is the same as in the review above, so its two bugs are still open.

### Bug

**3. After a change of registry, a wiped member doesn't ask for its records at once, so wiping the members in turn loses them.**

    voters a b c
    write x=1
    until settled
    registry r4 r5 r6
    until settled
    wait 100
    crash leader
    wipe r4
    wait 10
    wipe r5
    wait 10
    wipe r6
    write y=2

- *Right answer:* it settles, with both writes chosen. README.md and NOTES.md both say that a wiped member asks the others for their records "at once", and not only at each heartbeat. A round trip takes at most 6 ticks here, and no message is lost, so each member has its records back before the next is wiped.
- *What it did:* with `--show messages`, nothing is sent from the first wipe, at tick 116, until bob opens a round at 154. By then no disk has the records. Bob never registers, and it ends with "Stalled, and gave up at tick 7189. Writes chosen: 1 of 2", and exit code 1. Of seeds 1 to 200, 180 stall, and as many do with `registry r2 r3 r4` or `registry r1 r2 r3` and those names wiped.
- *When it doesn't happen:* all 200 seeds settle with no `registry` line and r1, r2 and r3 wiped. They also do with `voters a b c` and `until settled` before the `wait 100`.
- *Waiting longer doesn't help while no leader runs.* With `crash ann bob`, 1,000 ticks between the wipes and then `restart all`, it still stalls for good.
- *It happens with the leader up, too.* Replace all that follows `wait 100` with `wipe r4 r5`, `wait 7`, `wipe r6` and `voters d e f`. Then 42 of the 200 seeds stall, and none does on the first registry.

### Known gaps that could hurt a user, for the owner to decide

README.md or NOTES.md gives the rule behind each, but not what it costs. The times are with `--show nothing`, and up to three jobs running at once.

- **A stream on a lossy network takes time that grows with the square of its length,** because leaders take over unasked, and each copies the log. `loss 30%`, `voters a b c`, `stream 100000 every 10` took 85 s. Half as many writes took 18 s, and with `loss 10%` it took 0.7 s.
- **An outage's ticks cost 30 times as much while writes are waiting,** even with no loss, since 64 slots are proposed again at each beat. `voters a b c`, `until settled`, `crash a b`, `stream 100 every 1`, `wait 100000000`, `restart all` took 164 s, and 5 s without the stream. README.md's "a billion take about a minute" is true of idle ticks (52 s).
- **Memory limits a stream long before a billion.** A million writes took 675 MB, or 1.5 GB with a change of voters, and ten million took 6.8 GB. I didn't run it out of memory.
- **`isolate` can join what an earlier `isolate` had cut off.** The nodes of one line can all reach each other. So `isolate all` is accepted, cuts nothing off, and undoes an earlier `isolate ann`.

### What else was tried, with nothing found

- 30,000 random scripts that change voters, registry and leaders, and then wipe each registry member in turn with a leader running. All settled. Of 10,000 with no leader running, 555 stalled, each after a change of registry as in bug 3.
- 60,000 that wipe each voter in turn, after a new round has copied the log but while the registry is down, so that it can't retire anything. They stalled only where the script itself left the registry down.
- 15,000 that change voters and registry under a stream, with up to a minority of each list dead. No write took more than a round trip.
- 100,000 that mix every command, with lists of one to five machines. None panicked, and none stalled without a wipe. In the timeline, ticks never went back, no crashed node acted and no list of answers had a name twice. Whenever a run settled, the machines "in use" were those that the script named last.
- 300,000 `write` lines, 100,000 streams, 100,000 changes of voters one at a time, 50,000 queued registries, 50,000 crashes of the leader, 5,000 wipes in a registry of 101 and a write of 1 MB. Each took under 5 s.
- Extreme and bad seeds, a script from a pipe's path, and Persian, Japanese and joined emoji in a write. A right-to-left mark is refused as a control character, and a script whose lines end in a bare CR is read as one line.
