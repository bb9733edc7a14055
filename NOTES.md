# Notes

## Open questions about the spec
None.

## Rules that must always hold
1. Each log position keeps one chosen command forever.
2. Only commands that the script wrote are chosen, apart from the no-ops that fill gaps.
3. A leader hears from a majority of every unretired earlier group before it proposes or retires anything in a round, whichever registry recorded the group. Only a round between the two can have retired a group.
4. A machine is declared disposable only when no future leader can need it.
   - For a voter, a later group has chosen all that it helped to choose, and no later round consults it or asks it to vote. A majority of that group has each copied slot on its present disks whenever its leader says that it has copied the log, asks to retire groups or has them declared disposable. A vote that a wipe has erased is no copy.
   - For a registry machine, a majority of a later registry holds the records, and no leader asks it anything again.
5. A machine counts toward a registry's majority only while it has that registry's records, and only with answers that it gave for that registry. Once it has handed those records over, it never again registers or retires anything for that registry.
6. A wiped machine keeps nothing from its old disk, and is held back wherever going straight to work would break a rule.
7. As long as the leader stays up and messages arrive, changing voters or the registry doesn't pause writes. Nor does wiping a healthy cluster of three voters and three registry machines, one at a time and 10 beats apart, and that loses nothing. A slower write isn't a pause, as long as the leader goes on proposing.
8. Once the faults stop, every write is chosen, every change finishes and every old machine becomes disposable. A wiped registry member counts again within 10 beats if a majority of its registry is running and has the records, whatever rounds were abandoned. The run may stall only if wipes have left half or more of a list without its votes or records at the same time.
9. The same script and seed always give the same report.
10. The summary's rows, ticks and count of writes are the cluster's. It says "Settled" only if every write that the script asks for is chosen, the log has no gap, the latest registry is installed and every old machine is disposable.

## Other rules
These are the ones that neither SPEC.md nor README.md gives.

### Leaders and rounds
- The client and the operator reach every running leader at once, even in a partition. Only the nodes' own messages cross the network.
- The first leader takes over after 4 beats without a heartbeat, and each later one waits 2 more.
- A voter keeps only one earlier round open, and a leader counts votes for only its last two.
- A leader doesn't check that new voters are running. If most are down, a further `voters` line can't get around them until they restart.
- A registry node refuses to retire groups once it has seen a higher round. That round retires them instead, so changes in quick succession put off disposal.
- After 10 beats in which its round chose nothing, a leader repeats its proposals for only the 64 slots from the oldest open one, until one is chosen. So after an outage, the rest of a longer backlog waits one more beat.

### Changes of registry
- Every node that thinks it leads works on a change of registry. It drops that work when it stands down or crashes, and keeps it when it opens another round of its own.
- A leader sends its requests to register and retire, in that order, before a request to freeze that it makes at the same moment.
- A frozen registry node still refuses a round that's been overtaken, and gives other requests to register or retire no answer.
- Competing leaders may hand over different records, each from a majority of the old registry. Either will do, and a new member keeps the first that it gets.
- A member that missed the handover answers a leader's request only when it's repeated after the records have come.

### Wipes
- A leader that's writing gives the log back to a wiped voter of its round, even if the wipe was before that round. While the voter is silent, it's sent only the first slot that it lacks. A wiped voter that's only in an earlier list gets nothing.
- A leader says that it has copied the log only once. If a wipe then undoes the copy, its round stays at that stage.
- A wiped registry member asks for the records of the installed registry and the next. It drops the groups that a leader had asked to retire, even if that request reached nobody, and it comes back frozen if a leader had asked to freeze the registry.
- What a machine sent before a wipe still counts, except its word that it has installed a registry, its vote as a copy of a slot, and an answer that it takes back. A leader that still needs one of those asks again. `--show messages` ends the machine's new votes, and its word that it has installed a registry, with "on disk 2".
- A wiped machine that had stored nothing is still given the log, or asks for a handover that it missed.

### Scripts and reports
- A machine that the script names again before it's disposable keeps its votes or records. After that, the name goes to a new, empty machine, with a row of its own in the report, and `restart` does nothing to the old one.
- `leader` in a script is the running leader with the highest round, and `until STAGE` follows the same one. A leader whose round is unregistered, and who is cut off from the installed registry's majority, ranks below all others. If nobody is leading, the timeline says so and the script goes on.
- An `until`, or the end of the script, gives up when about 1,000 beats pass with no write chosen and no registry installed, unless it's only waiting for a stream's next write. It gives up even if the run might have finished later. The rest of the script is skipped, so the summary has only the writes and the changes that were made by then.
- A run isn't settled until the registry has retired the groups before a round of the latest voters, even if those are the first and there are none.
- A name that's twice in one `wipe` gets two lines.
