#!/bin/bash
# However a script piles up unretired rounds, doubling it should at most quadruple its time. So four
# times the rounds may take 16 times as long. This allows 24 for noise, where a cube would take 64.
set -eu

# Each of these prints a script that opens about $1 rounds.
lossy_outage() { printf 'loss 50%%\ncrash a b\nwait %s\n' $(($1 * 275)); }
quick_changes() { for n in $(seq "$1"); do printf 'voters a%s\nwait 5\n' "$n"; done; }
rivals() {
  echo 'crash a b'
  for _ in $(seq $(($1 / 2))); do printf 'campaign bob\nwait 9\ncampaign ann\nwait 9\n'; done
}
new_registries() {
  echo 'crash a b'
  for _ in $(seq "$1"); do printf 'campaign ann\nregistry r1 r2 r3\nuntil installed\n'; done
}
wiped_members() {
  echo 'crash a b'
  for _ in $(seq "$1"); do printf 'campaign ann\nwait 6\nwipe r1\nwait 6\n'; done
}

# Prints the processor time of a run.
milliseconds() {
  { printf 'voters a b c\nuntil settled\n'; "$1" "$2"; printf 'restart all\nwrite x\n'; } > script
  TIMEFORMAT=%3U
  { time "$PROGRAM" script --show nothing > out; } 2> seconds
  grep -qF 'Settled' out && echo $((10#$(tr -dc 0-9 < seconds)))
}

code=0
for shape in lossy_outage quick_changes rivals new_registries wiped_members; do
  short=$(milliseconds $shape 800)
  long=$(milliseconds $shape 3200)
  echo "$shape: $short ms, and $long ms for four times the rounds"
  [ "$long" -le $((24 * short + 500)) ] || code=1
done
exit $code
