# Notes

## Open questions about the spec
- **How can writes go on while a leader consults?** The spec wants no pause, and also wants a leader to consult before it proposes anything new. The Matchmaker Paxos paper avoids the pause by skipping the consultation. Here a new round never skips it. Its leader goes on writing in its previous round, which has already consulted, until the new one is ready.
- **Where does the log live once a group has gone?** The spec has no replicas. So a leader has the whole log chosen again by its own voters before it retires earlier groups.
- **When is a group "retired"?** A leader may skip a group once any registry node tells it that the group's log was copied. Its machines are only declared disposable later, when a majority of the registry has dropped it.
- **Is a slower write a "pause"?** Here it isn't, as long as the leader goes on proposing. A voter keeps only one earlier round open, and a leader counts votes for only its last two. So if changes overlap and delays vary widely, a write may have to be chosen in the next round, and take more than one round trip.
- **Should a change to dead voters be able to stop writes?** Today it can. A leader leaves its working voters as soon as it has consulted them, and a round that's been registered may have to be consulted even if it never proposed. So if a majority of the new voters are down, writes stop, and a further `voters` line can't get around them until they restart. A leader could wait to hear from the new voters before it registers them. That would cost each change a round trip, and wouldn't help if they died just afterward.
- **Should a retried write be able to fill two slots?** Today it can, when it's retried across leaders. The log marks the later one as a repeat, which a database would have to skip.
- **How long should a run try before it says "Stalled"?** Today it's about 1,000 beats, so a run with 70% loss or more often ends that way, though it might have finished in time. An option could set the limit.

## Rules that must always hold
1. Each log position keeps one chosen command forever.
2. A leader hears from a majority of every unretired earlier group before it proposes or retires anything in a round. Only a round between the two can have retired a group.
3. A machine is declared disposable only when no future leader can need it: all that it helped to choose has been chosen by a later group, and no later round consults it or asks it to vote.
4. Only commands that the script wrote are chosen, apart from the no-ops that fill gaps.
5. Changing voters doesn't pause writes, as long as the leader stays up and messages arrive.
6. Once the faults stop, every write is chosen and every old machine becomes disposable.
7. The same script and seed always give the same report.
8. The summary's rows, ticks and count of writes are the cluster's. It says "Settled" only if every write that the script asks for is chosen, the log has no gap and every old machine is disposable.

## Other rules
- A quorum is a majority, in the registry and in each group. The registry's members never change.
- A registry node refuses to retire groups once it has seen a higher round. That round retires them instead, so changes in quick succession put off disposal.
- A machine that the script names again before it's disposable keeps its votes. After that, the name goes to a new, empty machine, with a row of its own in the report, and `restart` does nothing to the old one.
- A slot's "chosen at" is when a leader first learned of the choice.
- A stream's writes are called w1, w2 and so on, by their place among all writes.
- The client and the operator reach every running leader at once, even in a partition. Only the nodes' own messages cross the network.
- Leaders send heartbeats and repeat unanswered requests once a beat, which is twice the longest delay plus one tick. The first leader takes over after 4 quiet beats, and each later one waits 2 more.
- After 10 beats in which its round chose nothing, a leader repeats its proposals for only the 64 slots from the oldest open one, until one is chosen. So after an outage, the rest of a longer backlog waits one more beat.
- `leader` in a script is the running leader with the highest round, and `until STAGE` follows the same one. A leader whose round is unregistered, and who is cut off from the registry's majority, ranks below all others. If nobody is leading, the timeline says so and the script goes on.
- An `until`, or the end of the script, gives up when about 1,000 beats pass with no write chosen, unless it's only waiting for a stream's next write. The rest of the script is skipped.
- A stalled run's "Writes chosen: N of M" counts only the writes that were made before it gave up.
- A run isn't settled until the registry has retired the groups before a round of the latest voters, even if those are the first and there are none.
