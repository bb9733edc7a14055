# Matchmakers for changing voters

A simulator of Matchmaker Paxos, in which each round may use different voters. A script changes the voters and the registry, crashes leaders and wipes disks, and the report says which commands were chosen and when each old machine became disposable.

A leader takes each round through five stages:

| Stage | What has happened |
|-|-|
| opened | It has sent the round's voters to the registry. |
| registered | A majority of the registry has recorded them, and named the earlier groups. |
| consulted | A majority of each of those groups has reported its votes. The round can now propose. Until then, the leader goes on writing in its previous round. |
| copied | The new voters have chosen the whole log again, and a majority has each slot on disk. |
| retired | A majority of the registry has dropped the earlier groups. Their machines are disposable, and the simulator switches them off for good. |

## Running it

    stet build
    tmp/main examples/crash-mid-change.txt
    tmp/main examples/storm.txt --seed 7 --show nothing
    printf 'voters a b c\nwrite x\n' | tmp/main --show messages

It prints a timeline and then a summary. `--show` sets what the timeline lists: `nothing`, `events` (the default) or every one of the `messages` too. It exits with 0 if the run settled, 1 if it stalled, 2 for a bad script or option, and 3 if output was lost.

The first example's script is:

    # Ann crashes halfway through replacing a, b and c. Bob finishes the job.
    voters a b c
    write x=1
    until settled
    voters d e f
    write y=2
    until consulted
    crash leader
    write z=3

Its report ends like this. A round such as `2.3/bob` is for the second list of voters, is the third attempt, and belongs to bob.

        17  ann has heard from a c, and starts writing in 2.2/ann, with 2 slots to copy
        17  > crash leader
        17  ann crashes
        17  > write z=3
        56  bob opens round 2.3/bob (d e f)
        59  bob has registered 2.3/bob with r1 r2, and must consult 1.1/ann (a b c), 2.2/ann (d e f)
        63  bob has heard from a c d e f, and starts writing in 2.3/bob, with 2 slots to copy
        66  bob has copied the log into 2.3/bob
        67  slot 2 is chosen: z=3
        70  bob has retired every group before 2.3/bob
        70  a is disposable, and is switched off
        70  b is disposable, and is switched off
        70  c is disposable, and is switched off

    slot  chosen at  by   command
       0          9  ann  x=1
       1         11  ann  y=2
       2         67  bob  z=3

    machine  replaced at  disposable at
    a                  9             70
    b                  9             70
    c                  9             70
    d                  -         in use
    e                  -         in use
    f                  -         in use

    Settled at tick 70. Writes chosen: 3 of 3, the slowest in 50 ticks.

## Replacing the registry

After the first `voters`, `registry NAME...` asks for a new registry, which may be of any size and share machines with the old. Registries are numbered from 1, and are installed one at a time, in the order asked. Whoever is leading starts at once, opens no round for it and goes on writing. There are two steps, each a round trip that's repeated every beat until it's answered:

| Step | What has happened |
|-|-|
| frozen | A majority of the old registry has handed over its records, and will never again register or retire anything for that registry. |
| installed | A majority of the new registry holds those records. The operator tells every leader, and their unfinished requests go to the new registry. Old members that neither it nor a later list names are disposable. |

A leader that takes over redoes an unfinished change. A new member that missed the handover counts toward no majority until it has fetched the records from another member, which it tries whenever it hears from a leader.

In examples/replace-registry.txt, ann crashes while replacing r1 with r4. Its timeline includes:

        12  ann has frozen registry 1 (r1 r2 r3)
        12  ann crashes
        49  bob opens round 1.2/bob (a b c)
        54  bob has frozen registry 1 (r1 r2 r3)
        57  bob has installed registry 2 (r2 r3 r4)
        57  r1 is disposable, and is switched off
        62  bob has registered 1.2/bob with r3 r4, and must consult 1.1/ann (a b c)

A run that changes the registry gets a third table:

    registry  replaced at  disposable at
    r1                  9             57
    r2                  -         in use
    r3                  -         in use
    r4                  -         in use

## Wiping a disk

`wipe NAME...` brings voters or registry machines back at once with empty disks, whether they were running or crashed. Each keeps its name, its row in the report and its side of any partition, and what it had sent still arrives. A wipe opens no round, and does nothing to a disposable machine.

An empty disk mustn't be taken to mean that nothing happened, or a chosen command could be overwritten. So the operator tells the machine how far the leaders have got, in rounds and counts of slots, and it goes back to work as far as that's safe:

| Machine | After a wipe |
|-|-|
| A voter | It votes at once, except in a round that some leader has closed. The leader that's writing gives it the whole log back, starting at the next beat. When it's consulted, it says which slots it may have lost. The leader goes on once it has found those with other voters or in its own proposals, or has heard from half of the group who lost nothing. |
| A registry machine | It asks the other members for their records at once, and then once a beat, whether or not anyone is leading. It counts toward no majority of that registry until it has every registered round that it could have recorded, which usually takes one round trip. If it may have answered another round that it can't find, it takes that answer back. |

A machine that had stored nothing isn't held back, and any wiped machine is a full member of later lists. To replace every disk of a healthy cluster, wipe the machines one at a time, 10 beats apart. A beat is twice the longest delay plus one tick, so with the default delay that's `wait 70`. `until settled` doesn't wait for that.

If new voters are wiped during a change, their erased votes don't count as copies. The old voters stay "not yet" disposable until a majority of the new ones has each copied slot again.

In examples/wipe.txt, only a and b have x=1 when a is wiped. Then b and ann crash. Bob hears from a and c, which are a majority, but waits for b:

        10  a restarts with an empty disk
        10  r1 restarts with an empty disk
        52  bob has registered 1.2/bob with r1 r3, and must consult 1.1/ann (a b c)
       110  b restarts
       114  bob has heard from a b c, and starts writing in 1.2/bob, with 1 slot to copy
       118  slot 1 is chosen: y=2

## Scripts

Each line is one command, and ends in LF, CRLF or a bare carriage return. A word that starts with `#` begins a comment. Time is in ticks, and passes only in `wait` and `until`. After the last line, the run goes on until it has settled.

| Command | What it does |
|-|-|
| `registry NAME...`, `leaders NAME...` | Name those nodes, before the first `voters`. The defaults are `r1 r2 r3` and `ann bob`. |
| `voters NAME...` | Asks for these voters. The first one starts the cluster, so only names and network settings can come before it. |
| `registry NAME...`, after the first `voters` | Asks for a new registry. No name can have two roles. |
| `write TEXT` | Makes a write, which is retried until it's chosen. |
| `stream COUNT every TICKS` | Makes writes in the background. |
| `wait TICKS` | Lets time pass. |
| `until STAGE` | Runs until the leader's round has reached that stage, and stops at that very moment. |
| `until frozen`, `until installed` | Run until any leader has completed that step for the latest change of registry. There has to be one. |
| `until settled` | Runs until the streams have ended, every write is chosen, the latest registry is installed and the latest voters have retired all earlier ones. |
| `crash NAME...`, `restart NAME...` | Stop and start nodes. `all` is every node, and `crash leader` stops whichever one is leading. |
| `wipe NAME...` | Brings these voters or registry machines back with empty disks. It doesn't take a leader's name, `leader` or `all`. |
| `isolate NAME...`, `heal` | Cut these nodes (or `leader`) off from the rest, and join them all again. |
| `campaign NAME` | Has that leader open a round now, even against another. |
| `delay TICKS`, `delay LOW to HIGH` | Set how long a message takes. The default is 1 to 3. |
| `loss N%`, `duplicate N%` | Set the share of messages that are lost, or arrive twice. |

## Limits

- A change of voters or registry needs a majority of both lists running, and writes may stop until it has them.
- Wiping half or more of a list, before the machines have got their votes or records back, can stall a run for good. That's so even if nothing was really lost, when the others can't show it. The log never changes to get around that. "Settled" says that the writes were chosen, and not that any disk still has them.
- A retried write can fill two slots.
- Very heavy loss can end in "Stalled".
- Numbers go up to a billion. Each new round copies the whole log, and so does each wipe of a voter, so a run's work grows with its writes times those. It also grows with the ticks, even idle ones: with the default delay, a billion take about a minute.
- Each round consults every unretired one, so while none can retire, the work grows with the square of their number. Two million ticks of an outage at 50% loss take about 2 seconds, and 5,000 changes of voters 5 ticks apart take about 7. The timeline lists those groups too, so use `--show nothing`. Each voter's answer also carries its votes, so a long log multiplies that work: 2,000 changes that each stop at `until consulted` and make a write take over 4 minutes.

## What's proved

### The nodes

These hold for any number of nodes, however messages are delayed, lost, repeated or reordered, whenever leaders crash or compete, and through any changes of registry and any wipes. They assume that a leader keeps its count of attempts through a crash, and that a wiped machine is told how far the leaders have got. They also assume that every running leader knows the latest voters, the installed registry, which machines have been wiped and which answers those have taken back. That no machine gets two roles is checked at each change.

A command is *chosen* once a majority of a group has voted for it, even if a wipe has since erased those votes. **That a disk still has a chosen command is proved only for the moment when old voters are declared disposable.** Wipes can lose one, though no other can take its slot.

- **Each log position keeps one chosen command forever.** No two majorities, of the same group or of different ones, vote for different commands in one slot. The cluster's log holds only commands that were chosen, and never changes a slot. A command enters the log only when a leader learns of the choice, so a stalled run's log may lack one that was chosen.
- **A leader consults first.** A round proposes nothing and retires nothing until it's registered, which means that a majority of one registry has recorded it, and hasn't taken that back. Only a wiped member takes an answer back, and never one that a leader registers its round with. The round must also have heard from a majority of the voters of every earlier registered round. It may skip one only if a registry node has told it that a round between the two copied the log and retired that group, or, after a wipe, asked to. No round proposes a different command for a slot that an earlier round chooses.
- **Changing the registry forgets nothing.** What a member hands over includes all that it ever registers or retires for that registry, less any answer that it takes back. A new member answers only once it has records, and those include all that a majority of any earlier registry registers or retires, less the groups that have been retired.
- **No future leader needs a disposable registry machine.** It's in neither the installed registry nor a later one, and no leader asks it to register, retire, freeze or install again. When it's declared disposable, a majority of the installed registry holds the earlier registries' records. Only a wipe takes them away.
- **No future leader needs a disposable voter.** The latest round that retired groups has had its own voters choose all that was chosen before it. At the moment that it retired them, each of those commands was on the present disks of a majority of its voters, none of them disposable. Only a later wipe takes them away. No higher round has to consult a disposable machine, or asks it to vote, even one that was opened before the disposal. New voters never include one.
- **An erased vote is no copy.** A leader says that it has copied the log, or asks to retire groups, only while a majority of its voters has voted for each copied slot from their present disks.
- **A wiped machine keeps nothing.** It comes back with no votes and no records. It knows at most its role, and how far the leaders have got.
- **A leader's own changes of voters or registry don't stop it proposing.** Once it's writing, it proposes each write that it's given at once, until it crashes or hears of a round higher than its own. No voter refuses a proposal of the round that it's writing in, unless another leader has consulted or proposed in a higher one. That the write reaches the leader, that the proposal goes to the voters, and how soon it's chosen are only tested. Writes do stop if the new voters lack a running majority.

The protocol's laws are in src/protocol.stet, and each node is proved to keep them whenever it sends. src/safety.stet and src/cluster.stet derive the rules above from them.

### The run and its summary

These hold for any parsed script and any seed. They're in src/simulator.stet, src/records.stet and src/report.stet.

- **Only the client's writes and no-ops are chosen,** and the client makes no more writes than the script asks for.
- **The log's rows are the cluster's log,** with nothing added or left out. Each has the leader of a round that chose it. A write is marked as a repeat just when an earlier slot has it, and the mark names the first.
- **The machines' rows are the cluster's.** Each machine that has been named as a voter has one row among the voters', and each registry machine has one among the registry's. It's "in use" just when it's in the latest list, and has a "disposable at" just when the cluster has declared it so. Such a machine is marked as off, and never restarts.
- **A tick in a row is what the clock read at the time:** when the slot entered the log, when the list after the machine's last was asked for, or when the machine was declared disposable. It never changes afterward.
- **The count of chosen writes** is the number of different writes in the log.
- **"Settled" is true.** The client has made as many writes as the script asks for, with the text of every `write` line among them, and each is in the log. The log has no gap, the latest registry is installed, and every voter or registry machine outside the latest lists is disposable.

These proofs start after the script is parsed, and stop before the rows are put into words. Of the script's commands, they cover only the writes. So the latest voters and registry are the last that the cluster was given, and that they're the ones the script named is only tested. The compiler also checks that the program uses no real clock, real chance or tasks.

## What's only tested

- That anything is ever chosen or becomes disposable: once faults stop, every write is chosen, every change finishes and every old machine can go.
- When a change of registry starts, that none is skipped, how long its steps take, and that a member that missed the handover catches up within 10 beats.
- That a wiped voter gets the log back within 10 beats. That a wiped registry member asks at once, and counts again within 10 beats of the last fault, whatever rounds were abandoned.
- That a run finishes when only a minority of each list has been wiped, and that wiping a healthy cluster of three and three, one machine every 10 beats, loses nothing and slows no write.
- How long a write takes during a change. With no faults and one change at a time, it takes one round trip, whether the delay is fixed or varies. When changes of voters overlap, each one that's asked for while a write waits may add another.
- That each command other than a write does what it says, including which node `leader` names and where an `until` stops.
- The simulated clock and network, that a machine that's off answers nobody, and the names and times of a stream's writes.
- That an outage's traffic grows no faster than the writes and the ticks, and, with a short log, a run's time no faster than the square of its unretired rounds.
- The rest of the report: the timeline, the wording and names in the summary, whether it has a third table, "Stalled", the verdict's ticks and the exit code. For random scripts, a separate auditor works out the whole summary from the timeline's messages, taking just each slot's command, when a leader froze a registry and a stall's last tick from the run.
- Reading scripts.
- That the program doesn't panic. The proofs say nothing of a run that does.

The tests also set a random adversary on the cluster, with and without wipes, while a separate referee checks the rules on choosing, consulting, copying, freezing and disposal from the traffic. The referee's check of consulting is itself tried on forged traffic.
