# Ann crashes halfway through replacing a, b and c. Bob finishes the job.
voters a b c
write x=1
until settled
voters d e f
write y=2
until consulted
crash leader
write z=3
