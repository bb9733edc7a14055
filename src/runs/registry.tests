// Changes of registry, with any seed or delay.
import ../simulator { Spread, run }

test "every write takes one round trip through changes of registry" (spread: Spread, seed: Int) {
  outcome = run(
    "delay 1 to {1 + spread}\nvoters a b c\nuntil retired\nstream 300 every 1\nwait 5\n"
      + "registry r3 r4 r5\nvoters d e f\nregistry r6\nuntil installed\nregistry r1 r6",
    seed,
  )
  expect outcome.ending == :settled and outcome.chosen_count() == 300
  outcome.expect_waits(at_most: 2 * (1 + spread))
}

test "another leader redoes a change of registry, wherever the first one stops" (seed: Int) {
  moment = each("wait 0", "wait 2", "until frozen", "until frozen\nwait 2", "until installed")
  fault = each("crash leader", "isolate leader", "campaign bob")
  start = "voters a b c\nstream 30 every 2\nwait 30\nvoters d e f\nregistry r4 r5 r6"
  outcome = run("{start}\n{moment}\n{fault}", seed)
  expect outcome.ending == :settled and outcome.chosen_count() == 30
  expect outcome.disposed() == "r1 r2 r3 a b c"
}

test "a run isn't settled while a change of registry lacks a majority, though writes go on" {
  outcome =
    run("voters a\nuntil retired\nregistry r4 r5\ncrash {each("r1 r2", "r5")}\nwait 50\nwrite x")
  expect outcome.ending == :stalled(none) and outcome.chosen_count() == 1
  expect outcome.disposed() == ""
}

test "an unfinished request to retire goes to the new registry at once" {
  outcome = run("delay 1\nvoters a\nwait 11\nvoters b\nuntil registered\nregistry r4")
  expect outcome.machine("r1").disposable_at == 17
  expect outcome.machine("a").disposable_at == 19
}

test "a rival's unfinished request to register goes to the new registry at once" {
  start = "delay 1\nvoters a\nwait 12\nregistry r4\nuntil frozen\ncampaign bob"
  outcome = run("{start}\nuntil registered", show: :events)
  expect outcome.ending == :settled
  expect outcome.timeline().contains("16  ann has installed registry 2 (r4)")
  expect outcome.timeline()
    .contains("18  bob has registered 1.2/bob with r4, and must consult 1.1/ann")
}

const r6_misses_handover =
  "voters a\nuntil retired\nregistry r4 r5 r6\ncrash r6\nuntil installed\nwait 9"

test "a member that missed the handover gets the records within ten beats" (seed: Int) {
  leader = each("", "crash ann\ncampaign bob")
  source = "{r6_misses_handover}\ncrash r4\n{leader}\nrestart r6\nwait 70\ncrash all"
  outcome = run(source, seed, show: :messages)
  expect outcome.timeline().contains("r5 -> r6: fetched registry 2, with 1 group\n")
}

test "a member that missed the handover can help to freeze its registry" (seed: Int) {
  outcome = run("{r6_misses_handover}\ncrash r4\nregistry r7\nwait 50\nrestart r6\nvoters b", seed)
  expect outcome.ending == :settled and outcome.disposed() == "r1 r2 r3 a r4 r5 r6"
}
