     0  > voters a b c
     0  ann opens round 1.1/ann (a b c)
     0  > write x=1
     0  > until settled
     5  ann has registered 1.1/ann with r1 r2, and has no group to consult
     5  ann starts writing in 1.1/ann, with 0 slots to copy
     5  ann has copied the log into 1.1/ann
     9  ann has retired every group before 1.1/ann
     9  slot 0 is chosen: x=1
     9  > voters d e f
     9  ann opens round 2.2/ann (d e f)
     9  > write y=2
     9  > until consulted
    11  slot 1 is chosen: y=2
    12  ann has registered 2.2/ann with r2 r3, and must consult 1.1/ann (a b c)
    17  ann has heard from a c, and starts writing in 2.2/ann, with 2 slots to copy
    17  > crash leader
    17  ann crashes
    17  > write z=3
    56  bob opens round 2.3/bob (d e f)
    59  bob has registered 2.3/bob with r1 r2, and must consult 1.1/ann (a b c), 2.2/ann (d e f)
    63  bob has heard from a c d e f, and starts writing in 2.3/bob, with 2 slots to copy
    66  bob has copied the log into 2.3/bob
    67  slot 2 is chosen: z=3
    70  bob has retired every group before 2.3/bob
    70  a is disposable, and is switched off
    70  b is disposable, and is switched off
    70  c is disposable, and is switched off

slot  chosen at  by   command
   0          9  ann  x=1
   1         11  ann  y=2
   2         67  bob  z=3

machine  replaced at  disposable at
a                  9             70
b                  9             70
c                  9             70
d                  -         in use
e                  -         in use
f                  -         in use

Settled at tick 70. Writes chosen: 3 of 3, the slowest in 50 ticks.
