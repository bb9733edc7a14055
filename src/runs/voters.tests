// Changes of voters, with any seed or delay.
import random
import ../leader { Stage }
import ../simulator { Spread, run }

test "with a steady network, every write takes one round trip, whenever the voters change" {
  delay = each(1..=3)
  pause = each(0..=14)
  next = each("d e f", "b c d", "a")
  outcome = run(
    "delay {delay}\nvoters a b c\nuntil retired\nstream 60 every 1\nwait 5\n"
      + "voters {next}\nwait {pause}\nvoters g h i"
  )
  expect outcome.ending == :settled and outcome.chosen_count() == 60
  outcome.expect_waits(at_most: 2 * delay, at_least: 2 * delay)
}

// A script that makes a write at every tick, while it replaces the voters six times.
fn busy_changes(delay: Str, seed: Int, between: Str) -> Text {
  var rng = random.new(seed)
  var source = "delay {delay}\nvoters a b c\nuntil retired\nstream 400 every 1\nwait 5\n"
  for _ in 0..6 {
    voters = rng.sample(["a", "b", "c", "d", "e"], 1 + rng.below(4)).join(" ")
    source.add("voters {voters}\n{between}\n")
  }

  source
}

fn check_no_write_is_slowed(low: Int, high: Int, seed: Int) {
  outcome = run(busy_changes("{low} to {high}", seed, "until retired"), seed)
  expect outcome.ending == :settled and outcome.chosen_count() == 400
  outcome.expect_waits(at_most: 2 * high, at_least: 2 * low)
}

test "with the default delay, a change costs a write nothing beyond its round trip" (seed: Int) {
  check_no_write_is_slowed(1, 3, seed)
}

test "with any delay, a change costs a write nothing beyond its round trip" (
  spread: Spread,
  seed: Int,
) {
  low = each(1, 4)
  check_no_write_is_slowed(low, low + spread, seed)
}

// A voter keeps only one earlier round open, so a slow proposal can be refused after two changes.
test "when changes overlap, each costs a waiting write at most one more round trip" (
  spread: Spread,
  seed: Int,
) {
  between = each("until registered", "until consulted", "wait 7")
  outcome = run(busy_changes("1 to {1 + spread}", seed, between), seed)
  expect outcome.ending == :settled and outcome.chosen_count() == 400
  for write in outcome.simulator.client.writes {
    chosen_at = write.chosen_at else panic("they've all been chosen")
    changes = outcome.simulator.roster_ticks.count(tick => write.made_at <= tick <= chosen_at)
    expect chosen_at - write.made_at <= 2 * (1 + spread) * (1 + changes)
  }
}

test "another leader finishes a change, at whatever stage the first one crashes" (seed: Int) {
  stage = each(Stage.all)
  outcome =
    run("voters a b c\nstream 30 every 2\nwait 30\nvoters d e f\nuntil {stage}\ncrash leader", seed)
  expect outcome.ending == :settled and outcome.chosen_count() == 30
  expect outcome.disposed() == "a b c"
}

test "without a majority of the old voters, nothing is written and nothing is disposable" {
  outcome = run("voters a b c\nuntil retired\ncrash a b\nvoters d e f\nwrite x")
  expect outcome.ending == :stalled(none) and outcome.chosen_count() == 0
  expect outcome.disposed() == ""
}

test "writes go on while the registry is down, and the change waits for it" {
  source = "voters a b c\nuntil retired\ncrash r1 r2\nvoters d e f\nwrite x\n"
  stuck = run(source + "until registered")
  expect stuck.ending is :stalled(some(line)) and line.number == 6
  expect stuck.chosen_count() == 1 and stuck.disposed() == ""
  expect run(source + "wait 50\nrestart r2").disposed() == "a b c"
}

test "a disposed machine stays off, and its name can go to a new one" {
  outcome = run("voters a\nwrite x\nuntil settled\nvoters b\nuntil settled\nrestart a\nvoters a")
  expect outcome.ending == :settled and outcome.disposed() == "a b"
  voters = outcome.simulator.machines.filter(machine => machine.name is "a" | "b")
  expect voters.map(machine => machine.is_up) == [false, false, true]
}

test "a disposed machine doesn't answer a leader that still writes to it" {
  source = "voters a\nuntil retired\nisolate ann\nwait 100\nvoters b\nuntil settled\n"
  outcome = run(source + "isolate ann a\nwrite x\nwait 20", show: :messages)
  expect outcome.ending == :settled
  afterward = outcome.timeline_after("a is disposable")
  expect afterward.contains("ann -> a: propose slot 0 in 1.1/ann (lost)")
  expect not afterward.contains(" a -> ")
}
