# Notes

## Open questions about the spec
- **How can writes go on while a leader consults?** The spec wants no pause, and also wants a leader to consult before it proposes anything new. The Matchmaker Paxos paper avoids the pause by skipping the consultation. Here a new round never skips it. Its leader goes on writing in its previous round, which has already consulted, until the new one is ready.
- **Where does the log live once a group has gone?** The spec has no replicas. So a leader has the whole log chosen again by its own voters before it retires earlier groups.
- **When is a group "retired"?** A leader may skip a group once any registry node tells it that the group's log was copied. Its machines are only declared disposable later, when a majority of the registry has dropped it.
- **Is a slower write a "pause"?** Here it isn't, as long as the leader goes on proposing. A voter keeps only one earlier round open, and a leader counts votes for only its last two. So if changes overlap and delays vary widely, a write may have to be chosen in the next round, and take more than one round trip.

## Rules that must always hold
1. Each log position keeps one chosen command forever.
2. A leader hears from a majority of every unretired earlier group before it proposes or retires anything in a round. Only a round between the two can have retired a group.
3. A machine is declared disposable only when no future leader can need it: all that it helped to choose has been chosen by a later group, and no later round consults it or asks it to vote.
4. Only commands that the script wrote are chosen, apart from the no-ops that fill gaps.
5. Changing voters doesn't pause writes, as long as the leader stays up and messages arrive.
6. Once the faults stop, every write is chosen and every old machine becomes disposable.
7. The same script and seed always give the same report.
8. The summary's rows, ticks and count of writes are the cluster's. It says "Settled" only if every write that the script asks for is chosen, the log has no gap and every old machine is disposable.

## Other rules
- A quorum is a majority, in the registry and in each group. The registry's members never change.
- A round that's been registered may have to be consulted even if it never proposed. So if a majority of the voters that a script asks for are down, a further `voters` line can't get around them until they restart.
- A registry node refuses to retire groups once it has seen a higher round. That round retires them instead, so changes in quick succession put off disposal.
- A machine that the script names again before it's disposable keeps its votes. After that, the name goes to a new, empty machine, with a row of its own in the report, and `restart` does nothing to the old one.
- A write that's retried across leaders may be chosen in two slots. The log marks the later one as a repeat, which a database would skip.
- A slot's "chosen at" is when a leader first learned of the choice.
- A stream's writes are called w1, w2 and so on, by their place among all writes.
- The client and the operator reach every running leader at once, even in a partition. Only the nodes' own messages cross the network.
- Leaders send heartbeats and repeat unanswered requests once a beat, which is twice the longest delay plus one tick. The first leader takes over after 4 quiet beats, and each later one waits 2 more.
- After 10 beats in which its round chose nothing, a leader repeats its proposals for only the 64 slots from the oldest open one, until one is chosen. So after an outage, the rest of a longer backlog waits one more beat.
- `leader` in a script is the running leader with the highest round, and `until STAGE` follows the same one. A leader whose round is unregistered, and who is cut off from the registry's majority, ranks below all others. If nobody is leading, the timeline says so and the script goes on.
- An `until`, or the end of the script, gives up when about 1,000 beats pass with no write chosen, unless it's only waiting for a stream's next write. The rest of the script is skipped. Very heavy loss can end a run that way, though it might have finished in time.
