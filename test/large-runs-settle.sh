#!/bin/sh
# Checks that the largest runs settle with the right counts. It doesn't time them.
set -eu

# A long log, through changes of voters and crashes on a lossy network.
cat > long <<'END'
loss 5%
voters a b c
stream 100000 every 1
wait 40000
voters d e f
until consulted
crash leader
wait 40000
restart all
voters g h i j k
until copied
crash leader
END
"$PROGRAM" long > out
grep -qF 'Writes chosen: 100000 of 100000' out
[ "$(grep -c 'is disposable' out)" = 6 ]

# Many changes of voters.
for n in $(seq 500); do
  printf 'voters a%s b%s c%s\nwrite x\nuntil retired\n' "$n" "$n" "$n"
done > many
"$PROGRAM" many > out
grep -qF 'Writes chosen: 500 of 500' out
[ "$(grep -c 'is disposable' out)" = 1497 ]

# Long outages.
cat > outages <<'END'
voters a b c
until retired
isolate leader
stream 100000 every 1
wait 20000
crash a b
wait 60000
restart all
END
"$PROGRAM" outages > out
grep -qF 'Writes chosen: 100000 of 100000' out

# Many changes of registry.
{
  printf 'loss 5%%\nvoters a b c\nstream 100000 every 1\n'
  for n in $(seq 5000); do
    printf 'registry r1 p%s q%s\n' "$n" "$n"
  done
  printf 'wait 20000\nvoters d e f\ncrash leader\n'
} > registries
"$PROGRAM" registries > out
grep -qF 'Writes chosen: 100000 of 100000' out
[ "$(grep -c 'has installed' out)" = 5000 ]
[ "$(grep -c 'is disposable' out)" = 10003 ]

# Many wipes under a long log.
{
  printf 'loss 5%%\nvoters a b c\nstream 100000 every 1\n'
  for n in $(seq 10000); do
    printf 'wait 10\nwipe r1\n'
    # Each of these costs a copy of the log.
    case $((n % 600)) in
      0) echo 'wipe a' ;;
      200) echo 'wipe b' ;;
      400) echo 'wipe c' ;;
    esac
  done
  printf 'wait 500\ncrash leader\nwrite last\n'
} > wipes
"$PROGRAM" wipes > out
grep -qF 'Writes chosen: 100001 of 100001' out
[ "$(grep -c 'with an empty disk' out)" = 10050 ]

# Many more wipes of a voter, under a short log.
{
  printf 'loss 5%%\nvoters a b c\nstream 100 every 1000\n'
  for _ in $(seq 10000); do
    printf 'wait 10\nwipe a r1\n'
  done
  printf 'crash leader\n'
} > wipes
"$PROGRAM" wipes > out
grep -qF 'Writes chosen: 100 of 100' out
[ "$(grep -c 'with an empty disk' out)" = 20000 ]
