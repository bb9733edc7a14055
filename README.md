# Matchmakers for changing voters

A replicated database keeps its writes in a log, and a few machines, the voters, agree on each entry. Sooner or later those machines have to be replaced. Matchmaker Paxos is a way to do that without pausing writes, and to know when each old machine can safely be switched off.

This program simulates it, for database developers who want to see how it behaves. You write a short script that makes writes, changes the voters and causes trouble, such as crashes, lost messages and wiped disks. The program runs the script on a simulated network, and reports which writes were chosen and when each old machine became disposable. The same script and seed always give the same report.

## Replacing voters without pausing writes

The script examples/no-pause.txt replaces the voters a, b and c with d, e and f, in the middle of a stream of 12 writes. Time is counted in ticks, and here every message takes one.

    # A write is made at every tick, and each takes one round trip, while all the voters are replaced.
    delay 1
    voters a b c
    until retired
    stream 12 every 1
    wait 2
    voters d e f

Build the program and run the script:

    stet build
    tmp/main examples/no-pause.txt --show nothing

It prints this summary:

    slot  chosen at  by   command
       0          6  ann  w1
       1          7  ann  w2
       2          8  ann  w3
       3          9  ann  w4
       4         10  ann  w5
       5         11  ann  w6
       6         12  ann  w7
       7         13  ann  w8
       8         14  ann  w9
       9         15  ann  w10
      10         16  ann  w11
      11         17  ann  w12

    machine  replaced at  disposable at
    a                  6             14
    b                  6             14
    c                  6             14
    d                  -         in use
    e                  -         in use
    f                  -         in use

    Settled at tick 17. Writes chosen: 12 of 12, the slowest in 2 ticks.

The first table is the log. Each position in it is called a slot, and its row says when a leader first learned that the slot was chosen, which leader that was, and what the slot holds. A write was chosen at every tick, so there was no pause. The second table says that a, b and c were replaced at tick 6, and could be switched off at tick 14.

## How a change works

There are three kinds of node.

- **Voters** store the log. A write, which the protocol calls a command, is chosen for a slot once a majority of them has voted for it.
- **Leaders** take the writes and propose them to the voters. One leads, and the others stand by in case it fails. They're called ann and bob unless the script names others.
- **The registry** is a few machines that remember which voters have been used. The paper calls them matchmakers. They're r1, r2 and r3 unless the script names others.

The simulator also plays the client, which makes the writes, and the operator, who asks for changes and switches old machines off.

A leader works in a **round**, and each round has one fixed list of voters, which is its **group**. A leader opens a new round when the voters change, and when it takes over from another. The round `2.3/bob` is for the second list of voters, is the third attempt, and belongs to bob. Once every **beat**, a leader sends a heartbeat and repeats whatever hasn't been answered. A beat is twice the longest delay plus one tick.

An earlier group may have chosen commands that a new round doesn't know of. So every round goes through these five stages:

| Stage | What has happened |
|-|-|
| opened | The leader has sent the round's group to the registry. |
| registered | A majority of the registry has recorded it, and named the earlier groups. |
| consulted | A majority of each of those groups has reported its votes, and the round can now propose. Until then, the leader goes on writing in its previous round, which is why writes don't pause. |
| copied | The new voters have chosen the whole log again, and a majority has each slot on disk. No other machines keep the log. |
| retired | A majority of the registry has dropped the earlier groups. Their machines are disposable, unless a later list names them, and the simulator switches them off for good. |

Without `--show nothing`, a timeline comes before the summary. Each line starts with its tick, and a `>` marks a line of the script. This part of it has the five stages, with writes being chosen all the way through:

         6  > voters d e f
         6  ann opens round 2.2/ann (d e f)
         7  slot 1 is chosen: w2
         8  slot 2 is chosen: w3
         8  ann has registered 2.2/ann with r1 r2, and must consult 1.1/ann (a b c)
         9  slot 3 is chosen: w4
        10  ann has heard from a b, and starts writing in 2.2/ann, with 6 slots to copy
        10  slot 4 is chosen: w5
        11  slot 5 is chosen: w6
        12  ann has copied the log into 2.2/ann
        12  slot 6 is chosen: w7
        13  slot 7 is chosen: w8
        14  ann has retired every group before 2.2/ann
        14  a is disposable, and is switched off
        14  b is disposable, and is switched off
        14  c is disposable, and is switched off

## Running it

    tmp/main examples/crash-mid-change.txt
    tmp/main examples/storm.txt --seed 7 --show nothing
    printf 'voters a b c\nwrite x\n' | tmp/main --show messages

The program reads the script from the file that you name, or else from standard input. `--seed` decides the network's delays and losses, and is 1 by default. `--show` sets what the timeline lists: `nothing`, `events` (the default) or every one of the `messages` too.

A run has *settled* when every write is chosen and every change has finished. It has *stalled* if the program gave up waiting for that. The exit code is 0 if the run settled, 1 if it stalled, 2 for a bad script or option, and 3 if output was lost.

## When a leader crashes

Another leader takes over, and finishes the change. This is examples/crash-mid-change.txt:

    # Ann crashes halfway through replacing a, b and c. Bob finishes the job.
    voters a b c
    write x=1
    until settled
    voters d e f
    write y=2
    until consulted
    crash leader
    write z=3

Its report ends like this:

        17  ann has heard from a c, and starts writing in 2.2/ann, with 2 slots to copy
        17  > crash leader
        17  ann crashes
        17  > write z=3
        56  bob opens round 2.3/bob (d e f)
        59  bob has registered 2.3/bob with r1 r2, and must consult 1.1/ann (a b c), 2.2/ann (d e f)
        63  bob has heard from a c d e f, and starts writing in 2.3/bob, with 2 slots to copy
        66  bob has copied the log into 2.3/bob
        67  slot 2 is chosen: z=3
        70  bob has retired every group before 2.3/bob
        70  a is disposable, and is switched off
        70  b is disposable, and is switched off
        70  c is disposable, and is switched off

    slot  chosen at  by   command
       0          9  ann  x=1
       1         11  ann  y=2
       2         67  bob  z=3

    machine  replaced at  disposable at
    a                  9             70
    b                  9             70
    c                  9             70
    d                  -         in use
    e                  -         in use
    f                  -         in use

    Settled at tick 70. Writes chosen: 3 of 3, the slowest in 50 ticks.

## Replacing the registry

After the first `voters`, `registry NAME...` asks for a new registry, which may be of any size and share some or all of its machines with the old. Registries are numbered from 1, and are installed one at a time, in the order asked. Whoever is leading starts at once, opens no round for it and goes on writing. There are two steps, each a round trip that's repeated every beat until it's answered:

| Step | What has happened |
|-|-|
| frozen | A majority of the old registry has handed over its records, and will never again register or retire anything for that registry. |
| installed | A majority of the new registry holds those records. The operator tells every leader, and their unfinished requests go to the new registry. Old members that neither it nor a later list names are disposable. |

A leader that takes over redoes an unfinished change. A new member that missed the handover counts toward no majority until it has fetched the records from another member, which it tries whenever it hears from a leader.

In examples/replace-registry.txt, ann crashes while replacing r1 with r4. Its timeline includes:

        12  ann has frozen registry 1 (r1 r2 r3)
        12  ann crashes
        49  bob opens round 1.2/bob (a b c)
        54  bob has frozen registry 1 (r1 r2 r3)
        57  bob has installed registry 2 (r2 r3 r4)
        57  r1 is disposable, and is switched off
        62  bob has registered 1.2/bob with r3 r4, and must consult 1.1/ann (a b c)

A run that gets as far as asking for a new registry has a third table:

    registry  replaced at  disposable at
    r1                  9             57
    r2                  -         in use
    r3                  -         in use
    r4                  -         in use

## Wiping a disk

`wipe NAME...` brings voters or registry machines back at once with empty disks, whether they were running or crashed. Each keeps its name, its row in the report and its side of any partition, and what it had sent still arrives. A wipe opens no round, and does nothing to a disposable machine.

An empty disk mustn't be taken to mean that nothing happened, or a chosen command could be overwritten. So the operator tells the machine how far the leaders have got: which rounds they've closed, how many slots the newest writing round has, what the registry was asked to do, and which rounds are registered. A round is closed once a leader has asked voters to move on from it. The machine is told no command and no group, and goes back to work as far as that's safe:

| Machine | After a wipe |
|-|-|
| A voter | It votes at once, except in a round that some leader has closed. The leader that's writing gives it the whole log back, starting at the next beat. When it's consulted, it says which slots it may have lost. The leader goes on once it has found those with other voters or in its own proposals, or has heard from half of the group who lost nothing. |
| A registry machine | It asks the other members for their records at once, and then once a beat, whether or not anyone is leading. It counts toward no majority of that registry until it has every registered round that it could have recorded, which usually takes one round trip. If it may have answered another round that it can't find, it takes that answer back. |

A machine that had stored nothing isn't held back, and any wiped machine is a full member of later lists. To replace every disk of a healthy cluster, wipe the machines one at a time, 10 beats apart. With the default delay, that's `wait 70`. `until settled` doesn't wait for a machine to get anything back, unless a disposal needs it.

If new voters are wiped during a change, their erased votes don't count as copies. The old voters stay "not yet" disposable until a majority of the new ones has each copied slot again.

In examples/wipe.txt, only a and b have x=1 when a is wiped. Then b and ann crash. Bob hears from a and c, which are a majority, but waits for b:

        10  a restarts with an empty disk
        10  r1 restarts with an empty disk
        52  bob has registered 1.2/bob with r1 r3, and must consult 1.1/ann (a b c)
       110  b restarts
       114  bob has heard from a b c, and starts writing in 1.2/bob, with 1 slot to copy
       118  slot 1 is chosen: y=2

## Scripts

Each line is one command, and ends in LF, CRLF or a bare carriage return. A word that starts with `#` begins a comment. Time is in ticks, and passes only in `wait` and `until`. After the last line, the run goes on until it has settled.

| Command | What it does |
|-|-|
| `registry NAME...`, `leaders NAME...` | Name those nodes, before the first `voters`. The defaults are `r1 r2 r3` and `ann bob`. |
| `voters NAME...` | Asks for these voters. The first one starts the cluster, so only names and network settings can come before it. |
| `registry NAME...`, after the first `voters` | Asks for a new registry. No name can have two roles. |
| `write TEXT` | Makes a write, which is retried until it's chosen. |
| `stream COUNT every TICKS` | Makes writes in the background. They're called w1, w2 and so on, by their place among all writes. |
| `wait TICKS` | Lets time pass. |
| `until STAGE` | Runs until the leader's round has reached that stage, and stops at that very moment. |
| `until frozen`, `until installed` | Run until any leader has completed that step for the latest change of registry. There has to be one. |
| `until settled` | Runs until the streams have ended, every write is chosen, the latest registry is installed and the latest voters have retired all earlier ones. |
| `crash NAME...`, `restart NAME...` | Stop and start nodes. `all` is every node, and `crash leader` stops whichever one is leading. |
| `wipe NAME...` | Brings these voters or registry machines back with empty disks. It doesn't take a leader's name, `leader` or `all`. |
| `isolate NAME...`, `heal` | Cut these nodes (or `leader`) off from the rest, and join them all again. |
| `campaign NAME` | Has that leader open a round now, even against another. |
| `delay TICKS`, `delay LOW to HIGH` | Set how long a message takes. The default is 1 to 3. |
| `loss N%`, `duplicate N%` | Set the share of messages that are lost, or arrive twice. |

## Limits

On what a run can do:

- A change of voters or registry needs a majority of both lists running, and writes may stop until it has them.
- Wiping half or more of a list, before the machines have got their votes or records back, can stall a run for good. That's so even if nothing was really lost, when the others can't show it. The log never changes to get around that. "Settled" says that the writes were chosen, and not that any disk still has them.
- A write that's retried after a change of leader can fill two slots. The log marks the later one as a repeat.
- Very heavy loss can end in "Stalled".

On scripts:

- Numbers go up to a billion.
- A write's spaces are collapsed, and its text ends at a word that starts with `#`. So `write color  = #fff` writes `color =`.
- The nodes of one `isolate` line can reach each other, even if an earlier line had parted them. So `isolate all` cuts nothing off, apart from machines that are first named later.

On time and memory:

- A write takes about 700 bytes, so memory ends a stream long before a billion.
- Each new round copies the whole log, and so does each wipe of a voter, so a run's work grows with its writes times those.
- A stream on a lossy network takes time that grows with the square of its length, because leaders take over unasked, and each copies the log. 50,000 writes at 30% loss take about 12 seconds.
- The work also grows with the ticks, even idle ones. With the default delay, a billion take about a minute. An outage's ticks cost about 20 times as much while writes wait, so ten million take about 10 seconds.
- Each round consults every unretired one, so while none can retire, the work grows with the square of their number. Two million ticks of an outage at 50% loss take about 2 seconds, and 5,000 changes of voters 5 ticks apart take about 7. The timeline lists those groups too, so use `--show nothing`. Each voter's answer also carries its votes, so a long log multiplies that work: 2,000 changes that each stop at `until consulted` and make a write take over 4 minutes.

## What's proved

The compiler checks these proofs against the program's own code, so they cover every run, and not just those that a test has tried.

### What the proofs assume

They hold for any number of nodes. Messages may be delayed, lost, repeated or reordered, leaders may crash or compete, the registry may change and disks may be wiped. They assume only this:

- No message is forged or damaged.
- A crash leaves a voter's or a registry machine's disk as it was. A leader forgets everything but its count of attempts.
- The operator's news reaches every node at once, with no message. Leaders know the latest voters, the registries and which is installed, which machines have been wiped, and which answers those have taken back. A registry machine knows the registries too. A wiped machine knows which disk it's on, and how far the leaders have got. src/bulletin.stet holds all of this news. A real system would have to supply it some other way.
- The program doesn't panic. The proofs say nothing of a run that does.

That no machine is given two roles isn't proved, but is checked at each change.

### The nodes

A command counts as *chosen* once a majority of a group has voted for it, even if a wipe has since erased those votes. **That a disk still has a chosen command is proved only for the moment when old voters are declared disposable.** Wipes can lose a command, though no other can take its slot.

1. **Each log position keeps one chosen command forever.** No two majorities, of the same group or of different ones, vote for different commands in one slot. The log holds only commands that were chosen, and never changes a slot. A command enters the log only when a leader learns of the choice, so a stalled run's log may lack one that was chosen.
2. **A leader consults first.** A round proposes nothing and retires nothing until a majority of one registry has recorded it, and it has heard from a majority of every earlier registered group. So it never proposes a different command for a slot that an earlier round chooses.
   - It may skip a group only if a registry machine has told it that a round between the two copied the log and retired that group. After a wipe, it's enough that such a round asked to retire it.
   - Only a wiped member of the registry takes an answer back, and never one that a leader registers its round with.
3. **Changing the registry forgets nothing.** What a member hands over includes all that it ever registers or retires for that registry, less any answer that it takes back. A new member answers only once it has records. Those include all that a majority of any earlier registry registers or retires, less the groups that have been retired.
4. **No future leader needs a disposable registry machine.** It's in neither the installed registry nor a later one, and no leader asks it to register, retire, freeze or install again. When it's declared disposable, a majority of the installed registry holds the earlier registries' records. Only a wipe takes them away.
5. **No future leader needs a disposable voter.** When old voters are declared disposable, the round that retired them has chosen again every command that was chosen before it. Each of those commands is then on the disks of a majority of that round's voters, and none of those voters is disposable. Only a later wipe takes the commands away. No higher round has to consult a disposable machine or asks it to vote, even a round that was opened before the disposal. New voters never include one.
6. **An erased vote is no copy.** A leader says that it has copied the log, or asks to retire groups, only while a majority of its voters has voted for each copied slot from the disks that they have now.
7. **A wiped machine keeps nothing.** It comes back with no votes and no records. It knows at most its role, and how far the leaders have got.
8. **A leader's own changes of voters or registry don't stop it proposing.** Once it's writing, it proposes each write that it's given at once, until it crashes or hears of a round higher than its own. No voter refuses a proposal of the round that it's writing in, unless another leader has consulted or proposed in a higher one. That the write reaches the leader, that the proposal goes to the voters, and how soon it's chosen are only tested. Writes do stop if the new voters lack a running majority.

src/guarantees.stet has these eight under the same numbers, each with its theorems or with where to find them.

### The run and its summary

These hold for any script that the program accepts, and any seed.

- **Only the client's writes and no-ops are chosen,** and the client makes no more writes than the script asks for. A no-op is an empty command, which a new leader puts in a slot that was left unfilled.
- **The summary shows the log as it is,** with nothing added or left out. Each row has the leader of a round that chose it. A write is marked as a repeat just when an earlier slot has it, and the mark names the first.
- **The summary shows the machines as they are.** Each machine that has been named as a voter has one row among the voters', and each registry machine has one among the registry's. It's "in use" just when it's in the latest list, and has a "disposable at" just when it has been declared so. Such a machine is marked as off, and never restarts.
- **A tick in a row is what the clock read at the time:** when the slot entered the log, when the list after the machine's last was asked for, or when the machine was declared disposable. It never changes afterward.
- **The count of chosen writes** is the number of different writes in the log.
- **"Settled" is true.** The client has made as many writes as the script asks for, with the text of every `write` line among them, and each is in the log. The log has no gap, the latest registry is installed, and every voter or registry machine outside the latest lists is disposable.

These proofs start after the script has been read, and stop before the rows are put into words. Of the script's commands, they cover only the writes. So "the latest" voters and registry are the last that the nodes were given, and it's only tested that they're the ones that the script named. The proofs are in src/simulator.stet, src/records.stet and src/report.stet. The compiler also checks that the program uses no real clock, real chance or tasks.

## What's only tested

Nothing here is proved, so a run that no test has tried could go against it.

- Once faults stop, every write is chosen, every change finishes and every old machine can go. The proofs alone don't say that anything is ever chosen or becomes disposable.
- With no faults and one change at a time, a write takes one round trip during a change, whether the delay is fixed or varies. When changes of voters overlap, each one that's asked for while a write waits may add another.
- A change of registry starts and takes its steps as described above, and none is skipped. A member that missed the handover catches up within 10 beats.
- A wiped voter gets the log back within 10 beats. A wiped registry member asks for its records at once, and counts again within 10 beats of the last fault, whatever rounds were abandoned.
- A run finishes when only a minority of each list has been wiped. Wiping a healthy cluster of three voters and three registry machines, one machine every 10 beats, loses nothing and slows no write.
- Scripts are read correctly, and each command other than a write does what it says. That includes which node `leader` names, and where an `until` stops.
- The simulated clock and network work as described, a machine that's off answers nobody, and a stream's writes have the right names and times.
- An outage's traffic grows no faster than the writes and the ticks. With a short log, a run's time grows no faster than the square of its unretired rounds.
- The rest of the report is right: the timeline, the wording and names in the summary, whether it has a third table, "Stalled", the ticks in the last line and the exit code.
- The program doesn't panic.

The tests have two checkers that are kept apart from the code that they check. A random adversary drives the nodes, with and without wipes, while a *referee* checks the rules on choosing, consulting, copying, freezing and disposal from the traffic. The referee's check of consulting is itself tried on forged traffic. For random scripts, an *auditor* works out the whole summary from the timeline's messages. It takes just each slot's command, when a leader froze a registry and a stall's last tick from the run.

To check everything, run `stet prove --thorough` and then `stet test --thorough --scripts`.

## Finding your way in the code

| To read | Start in src/ with |
|-|-|
| the rules that each node follows | leader.stet, voter.stet and registrar.stet |
| what the nodes say, and what they're told | messages.stet, wire.stet and bulletin.stet |
| when a machine is declared disposable | cluster.stet |
| how a script is read, run and reported | script.stet, simulator.stet and summary.stet |
| the proofs | guarantees.stet, which rests on safety.stet and on the laws in protocol.stet that each node is proved to keep |
| the tests of whole runs | cases/ for exact reports, and runs/ for what holds with any seed |

NOTES.md has the rules that must always hold, and the finer ones that this page leaves out.
