# Only a and b have x=1 when a's disk dies. Bob waits for b, and then copies the log back to a.
voters a b c
crash c
write x=1
until settled
wipe a r1
crash b leader
restart c
write y=2
wait 100
restart b
