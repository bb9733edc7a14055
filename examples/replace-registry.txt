# r1 wears out, and Ann crashes while replacing it. Bob redoes the change, and can then spare r2.
voters a b c
write x=1
until settled
crash r1
registry r2 r3 r4
write y=2
until frozen
crash leader
until installed
crash r2
write z=3
