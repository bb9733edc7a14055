// What survives a wipe, and how soon the machine is back at work.
import random
import ../simulator { Run, Spread, run }

// Runs the lines once x has been chosen, and then writes y.
fn after_x(start: Str, lines: Str) -> Run {
  run("delay 1\nvoters a b c\nwait 10\n{start}\nwrite x\nwait 10\n{lines}\nwrite y")
}

fn Run.has_x_then_y(self) -> Bool {
  @ending == :settled and @simulator.cluster.log.values() == [:write(0), :write(1)]
}

// Machines of either kind.

test "wiping any one machine of a healthy cluster slows no write" (spread: Spread, seed: Int) {
  name = each("a", "b", "c", "r1", "r2", "r3")
  change = each("", "voters a b d", "voters a b c\nuntil registered", "registry r1 r2 r4")
  outcome = run(
    "delay 1 to {1 + spread}\nvoters a b c\nuntil retired\nstream 100 every 1\nwait 40\n"
      + "{change}\nwipe {name}",
    seed,
  )
  expect outcome.ending == :settled and outcome.chosen_count() == 100
  outcome.expect_waits(at_most: 2 * (1 + spread))
}

test "wiping machines ten beats apart loses nothing, slows no write and opens no round" (
  spread: Spread,
  seed: Int,
) {
  var rng = random.new(seed)
  (round_trip, ten_beats) = (2 * (1 + spread), 10 * (2 * (1 + spread) + 1))
  change = each("", "voters a b c\nuntil settled\n")
  var source = "delay 1 to {1 + spread}\nvoters a b c\nuntil retired\nstream 100 every 0\n"
  source.add("until settled\n{change}stream 100 every {ten_beats / 10}\n")
  for name in rng.sample(["a", "b", "c", "r1", "r2", "r3"].flat_map(name => [name, name]), 9) {
    source.add("wipe {name}\nwait {ten_beats}\n")
  }

  healthy = run(source, seed)
  ann = healthy.simulator.cluster.leader(healthy.id("ann"))
  expect ann.stage() == :retired
    and ann.highest.attempt == healthy.simulator.cluster.wire.bulletin.rosters.size
  healthy.expect_waits(at_most: round_trip)

  outcome = run("{source}until settled\ncrash leader\nwrite last", seed)
  expect outcome.ending == :settled and outcome.chosen_count() == 201
}

test "wiping machines that have stored nothing loses nothing" {
  expect run("voters a b c\nwipe a b c r1 r2 r3\nwrite x").ending == :settled
}

test "with every copy wiped, a run stalls and no slot changes" {
  outcome = after_x("", each("wipe a b c\ncrash ann", "wipe r1 r2 r3\nwait 100\ncrash ann"))
  expect outcome.ending == :stalled(none) and outcome.simulator.cluster.log.values() == [:write(0)]
}

// Voters.

test "a wiped voter goes back to voting" { expect after_x("", "wipe a\ncrash b").has_x_then_y() }

test "a wiped voter isn't taken to say that nothing was chosen" {
  lines = "wipe a\ncrash b ann\nrestart c"
  expect after_x("crash c", lines).ending == :stalled(none)
  expect after_x("crash c", "{lines}\nwait 200\nrestart b").has_x_then_y()
}

test "the log survives while one voter or the leader has it" {
  lines = each(
    "wipe a\ncrash b ann",
    "wipe a b\ncrash ann",
    "wipe a b c\nvoters a b c",
    "wipe a b c\nwait 100\ncrash ann",
  )
  expect after_x("", lines).has_x_then_y()
}

test "a wiped voter doesn't vote for a leader that it had left" {
  // Ann is cut off while a and b move on to Bob's round, and then reaches a and c.
  source =
    "delay 1\nvoters a b c\nwait 10\nisolate ann c\ndelay 20\nwrite x\ndelay 1\ncampaign bob\n"
  outcome = run(source + "until retired\nwipe a\nisolate ann a c\nwait 20\nheal", show: :messages)
  expect outcome.ending == :settled
  afterward = outcome.timeline_after("empty disk")
  expect afterward.contains("ann -> a: propose slot 0 in 1.1/ann\n")
  expect not afterward.contains("a -> ann: voted for slot 0 in 1.1/ann")
}

type LogSize = Int where 0 <= it <= 1000

// In the end the wiped voter has the only copy, so the last write needs it to have every slot.
test "a wiped voter has the whole log ten beats after a leader can reach it" (
  size: LogSize,
  seed: Int,
) {
  meanwhile = each(
    "wait 0",
    "wait 9\nwipe a",
    "crash a\nwrite x\nwait 300",
    "isolate a\nvoters a b c\nuntil settled",
    "crash a leader\nwrite x\nuntil settled",
    "crash b c\nstream 100 every 0\nwait 300\nwipe a",
    "loss 30%\nwait 30\nloss 0%\nuntil retired",
  )
  outcome = run(
    "leaders ann bob cy\nvoters a b c\nstream {size} every 0\nuntil settled\nwipe a\n{meanwhile}\n"
      + "heal\nrestart a\nwait 70\ncrash leader\nwipe b c\nwrite last",
    seed,
  )
  expect outcome.ending == :settled
}

// Members of the registry.

test "a wiped registry machine isn't taken to say that there was no earlier group" {
  registry = each("", "registry r1 r2 r3\nuntil installed\n")
  start = "{registry}crash r3\nvoters d e f\nuntil retired"
  lines = "crash r2 ann\nwipe r1\nrestart r3"
  expect after_x(start, lines).ending == :stalled(none)
  expect after_x(start, "{lines}\nwait 200\nrestart r2").has_x_then_y()
}

test "the registry's records survive while one member has them" {
  registry = each("", "registry r1 r2 r3\nuntil installed")
  lines = each("wipe r1\ncrash r2", "wipe r1 r2", "wipe r1\nwait 2\nwipe r2 r3")
  expect after_x(registry, "{lines}\ncrash ann").has_x_then_y()
}

// In the end the wiped member has the only copy of the records.
test "a wiped member has its records after one round trip, whatever its registry has been asked" (
  spread: Spread,
  seed: Int,
) {
  history = each(
    "wait 0",
    "registry r1 r2 r3",
    "registry r1 r2 r3\nuntil settled\nvoters b",
    "registry r4\nuntil settled\nregistry r1 r2 r3",
    "registry r4\nuntil settled\nregistry r1 r2 r3\ncrash r1",
  )
  leaders = each("crash ann bob", "isolate ann bob", "wait 0")
  round_trip = 2 * (1 + spread)
  outcome = run(
    "delay 1 to {1 + spread}\nvoters a\nwrite x\nuntil settled\n{history}\nuntil settled\n"
      + "wait {round_trip}\n{leaders}\nwipe r1\nwait {round_trip}\nwipe r2 r3\n"
      + "crash ann\nheal\nrestart all\nwrite y",
    seed,
  )
  expect outcome.has_x_then_y()
}

test "a member that's wiped while its registry is being installed asks at once too" {
  lines = "registry r4 r5 r6\nuntil frozen\nwait 1\nwipe r4\nuntil installed\ncrash ann\nwait 1"
  expect after_x("", "{lines}\nwipe r5 r6").has_x_then_y()
}

test "the old registry isn't disposable on the word of a disk that's gone" {
  source = "delay 1\nvoters a\nwait 10\nregistry r4\nuntil frozen\nwait 1\nwipe r4"
  outcome = run(source, show: :messages)
  expect outcome.ending == :settled and outcome.machine("r1").disposable_at == 17
  expect outcome.timeline().contains("14    r4 -> ann: installed registry 2\n")
  expect outcome.timeline().contains("17    r4 -> ann: installed registry 2 on disk 2\n")
}

const default_round_trip = 6

test "a wiped member counts again beside an abandoned round, and no write is slowed" (seed: Int) {
  rival = each("isolate bob", "isolate bob r1")

  // Bob's last requests are lost before the network heals, or Ann would rightly stand down.
  ending = each("crash bob\nwipe r1", "wipe r1\nwait 20\ncrash bob") + "\nwait 3\nheal"
  outcome = run(
    "voters a b c\nuntil retired\nstream 300 every 1\n{rival}\nwait 100\n{ending}\nwait 70\n"
      + "crash r2\n{each("voters d e f", "campaign ann\nuntil retired", "registry r4")}",
    seed,
  )
  expect outcome.ending == :settled
  outcome.expect_waits(at_most: default_round_trip)
}

test "a rival that stays cut off keeps no wiped member out, and can use it later" (seed: Int) {
  lines = "isolate bob\nwait 100\nwipe r1\nwait 70\ncrash r2"
  rest = each("voters d e f", "crash ann\nheal")
  expect run("voters a b c\nwrite x\nuntil settled\n{lines}\n{rest}\nwrite y", seed).has_x_then_y()
}
