# Notes

## Open questions about the spec
- **How can writes go on while a leader consults?** The spec wants no pause, and also wants a leader to consult before it proposes anything new. The Matchmaker Paxos paper avoids the pause by skipping the consultation. Here a new round never skips it. Its leader goes on writing in its previous round, which has already consulted, until the new one is ready.
- **Where does the log live once a group has gone?** The spec has no replicas. So a leader has the whole log chosen again by its own voters before it retires earlier groups.
- **When is a group "retired"?** A leader may skip a group once any registry node tells it that the group's log was copied. Its machines are only declared disposable later, when a majority of the registry has dropped it.

## Rules that must always hold
1. Each log position keeps one chosen command forever.
2. A leader hears from a majority of every unretired earlier group before it proposes anything in a round.
3. A machine is declared disposable only when no future leader can need it: all that it helped to choose has been chosen by a later group, and no later round consults it or asks it to vote.
4. Only commands that the script wrote are chosen, apart from the no-ops that fill gaps.
5. Changing voters doesn't pause writes, as long as the leader stays up and messages arrive.
6. Once the faults stop, every write is chosen and every old machine becomes disposable.
7. The same script and seed always give the same report.
