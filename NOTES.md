# Notes

## Open questions about the spec
None.

## Rules that must always hold
1. Each log position keeps one chosen command forever.
2. A leader hears from a majority of every unretired earlier group before it proposes or retires anything in a round, whichever registry recorded the group. Only a round between the two can have retired a group.
3. A machine is declared disposable only when no future leader can need it. For a voter, all that it helped to choose has been chosen by a later group, a majority of which has each copied slot on its present disks, and no later round consults it or asks it to vote. For a registry machine, a majority of a later registry holds the records, and no leader asks it anything again.
4. Only commands that the script wrote are chosen, apart from the no-ops that fill gaps.
5. Changing voters or the registry doesn't pause writes, as long as the leader stays up and messages arrive.
6. Once the faults stop, every write is chosen, every change finishes and every old machine becomes disposable. A wiped registry member counts again within 10 beats if a majority of its registry is running and has the records, whatever rounds were abandoned. The run may stall only if wipes have left half or more of a list without its votes or records at the same time.
7. The same script and seed always give the same report.
8. The summary's rows, ticks and count of writes are the cluster's. It says "Settled" only if every write that the script asks for is chosen, the log has no gap, the latest registry is installed and every old machine is disposable.
9. A machine that has handed over a registry's records never again registers or retires anything for that registry.
10. Answers given for different registries never add up to a majority, and a member that lacks a registry's records counts toward none.
11. A wiped machine keeps nothing from its old disk, and is held back wherever going straight to work would break a rule.
12. In a healthy cluster of three voters and three registry machines, wiping them one at a time, 10 beats apart, loses nothing and doesn't pause writes.
13. A leader never says that it has copied the log, or asks to retire groups, on votes that a wipe has erased.

## Other rules
- A quorum is a majority, in each registry and in each group.
- A new round never skips consulting. Its leader goes on writing in its previous round until the new one is ready.
- There are no replicas, so a leader has the whole log chosen again by its own voters before it retires earlier groups.
- A leader may skip a group once any registry node tells it that the group's log was copied. Its machines are only declared disposable when a majority of one registry has dropped it.
- A slower write isn't a pause, as long as the leader goes on proposing. A voter keeps only one earlier round open, and a leader counts votes for only its last two. So when changes of voters overlap, a write may take more than one round trip.
- A leader doesn't check that new voters are running. If most are down, writes stop, and a further `voters` line can't get around them until they restart.
- A write that's retried across leaders can fill two slots. The log marks the later one as a repeat.
- A registry node refuses to retire groups once it has seen a higher round. That round retires them instead, so changes in quick succession put off disposal.
- A machine that the script names again before it's disposable keeps its votes or records. After that, the name goes to a new, empty machine, with a row of its own in the report, and `restart` does nothing to the old one.
- A slot's "chosen at" is when a leader first learned of the choice.
- A stream's writes are called w1, w2 and so on, by their place among all writes.
- The client and the operator reach every running leader at once, even in a partition. Only the nodes' own messages cross the network.
- Leaders send heartbeats and repeat unanswered requests once a beat, which is twice the longest delay plus one tick. The first leader takes over after 4 quiet beats, and each later one waits 2 more.
- After 10 beats in which its round chose nothing, a leader repeats its proposals for only the 64 slots from the oldest open one, until one is chosen. So after an outage, the rest of a longer backlog waits one more beat.
- `leader` in a script is the running leader with the highest round, and `until STAGE` follows the same one. A leader whose round is unregistered, and who is cut off from the installed registry's majority, ranks below all others. If nobody is leading, the timeline says so and the script goes on.
- An `until`, or the end of the script, gives up when about 1,000 beats pass with no write chosen and no registry installed, unless it's only waiting for a stream's next write. The rest of the script is skipped. That holds even if the run might have finished later, as with very heavy loss.
- A stalled run's "Writes chosen: N of M" counts only the writes that were made before it gave up.
- A run isn't settled until the registry has retired the groups before a round of the latest voters, even if those are the first and there are none.
- Every node that thinks it leads works on a change of registry. It drops that work when it stands down or crashes, and keeps it when it opens another round of its own.
- A leader sends its requests to register and retire, in that order, before a request to freeze that it makes at the same moment.
- A frozen registry node still refuses a round that's been overtaken, and gives other requests to register or retire no answer.
- Competing leaders may hand over different records, each from a majority of the old registry. Either will do, and a new member keeps the first that it gets.
- A member that missed the handover asks the other members for it whenever a leader's request or heartbeat reaches it. It answers that request when it's next repeated.
- A `registry` line that names the same machines is a change like any other.
- A run that stalls before it gets to any change of registry has no third table.
- The operator tells a wiped machine how far the leaders have got: which rounds they've closed, how many slots the newest writing round has, which rounds the registry was asked about, and which are registered. That's no command and no group, and doesn't come from the old disk.
- A wiped voter votes at once, but refuses any round that a leader had closed before the wipe, whether or not it had promised to.
- At each beat, a leader that's writing proposes again every slot that a wiped voter of its round lacks, even if the wipe was before that round. While the voter is silent, it's sent only the first. A wiped voter that's only in an earlier list gets nothing.
- A leader that consults a wiped voter about a group from before the wipe goes on only if half of that group has its votes, or it has found a vote or a proposal of its own that's as new for every slot that may have been lost.
- A wiped registry member asks the others for their records at once, in the installed registry and the next, whether or not anyone is leading. It asks again at each heartbeat, or at each beat while nobody is leading. It answers for that registry once it has every registered round that it was asked about before the wipe.
- It takes back any answer that it gave to an unregistered round that it hasn't found. The operator tells the leaders, and a round that's still open has to ask it again. It also drops the groups that a leader had asked to retire, even if that request reached nobody.
- If a leader had asked to freeze the registry before the wipe, the member comes back frozen.
- What a machine sent before a wipe still counts, except its word that it has installed a registry, its vote as a copy of a slot, and an answer that it takes back. That vote still helps to choose the slot. It's asked for the first two again, and `--show messages` ends its new answers with "on disk 2".
- A leader says that it has copied the log only once, and its round stays at that stage. If a wipe then undoes the copy, the round retires nothing until the copy is made again.
- Wiping a machine that has never stored anything loses nothing, and it isn't held back. It's still given the log, or asks for a handover that it missed.
- `until settled` doesn't wait for a wiped machine to get anything back, unless a disposal needs it.
- A name that's twice in one `wipe` gets two lines.
