#!/bin/sh
# Runs two scripts in which thousands of rounds go unretired. Each should take a few seconds, and
# the limit leaves room for a slow machine.
set -eu

cat > outage <<'END'
loss 50%
voters a b c
until settled
crash a b
wait 1500000
restart all
write x=1
END
cat > expected <<'END'
slot  chosen at  by   command
   0    1500061  ann  x=1

machine  replaced at  disposable at
a                  -         in use
b                  -         in use
c                  -         in use

Settled at tick 1500061. Writes chosen: 1 of 1, the slowest in 35 ticks.
END
timeout 15 "$PROGRAM" outage --show nothing > out
cmp expected out

for n in $(seq 5000); do
  printf 'voters a%s b%s c%s\nwait 5\n' "$n" "$n" "$n"
done > changes
timeout 40 "$PROGRAM" changes --show nothing > out
grep -qF 'Settled at tick 25009. Writes chosen: 0 of 0.' out
[ "$(cksum < out)" = '122596282 540113' ]
