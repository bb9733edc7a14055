// How the simulator follows leaders, gives up and carries packets. The tests in runs/ use its
// helpers to try the protocol, by topic.

// How much longer than the shortest delay the longest is.
pub type Spread = Int where 0 <= it <= 30

pub data Run { simulator: Simulator, ending: Ending }

pub fn run(source: Str, seed: Int = 1, show: Detail = :nothing) -> Run {
  parsed = script.parse(source)
  var simulator = Simulator(parsed, seed, show)
  ending = simulator.run(parsed.lines)
  Run { simulator, ending }
}

pub fn Run.disposed(self) -> Text {
  gone = @simulator.machines.filter(machine => machine.disposable_at is not none)
  gone.map(machine => copy machine.name).join(" ")
}

pub fn Run.chosen_count(self) -> Int {
  @simulator.client.writes.count(write => write.chosen_at is not none)
}

// The newest node of that name.
pub fn Run.id(self, name: Str) -> NodeId { @simulator.ids[name] }

pub fn Run.machine(self, name: Str) -> read Machine { @simulator.machines[@id(name)] }

pub fn Run.running_leaders(self) -> Text {
  leaders = @simulator.leaders.map(id => copy @simulator.machines[id])
  leaders.filter(leader => leader.is_up).map(leader => copy leader.name).join(" ")
}

pub fn Run.current_leader(self) -> NodeId? { @simulator.current_leader() }

pub fn Run.timeline(self) -> Str { @simulator.timeline.text }

pub fn Run.timeline_after(self, text: Str) -> Str {
  @timeline().cut_text(text).1 else panic("the timeline doesn't have that text")
}

// Every write was chosen, and waited for this many ticks.
pub fn Run.expect_waits(self, at_most: Int, at_least: Int = 0) {
  for write in @simulator.client.writes {
    expect write.chosen_at is some(tick) and at_least <= tick - write.made_at <= at_most
  }
}

// The packets that are sent up to the script's last line.
pub fn traffic(source: Str, seed: Int = 1) -> Int {
  parsed = script.parse(source)
  var simulator = Simulator(parsed, seed, :nothing)
  for line in parsed.lines { expect simulator.perform(line.step) }
  simulator.cluster.wire.next_ticket()
}

// Which node `leader` names, and where an `until` stops.

test "a leader that's cut off is replaced, and only one leads when it's back" (seed: Int) {
  outcome = run(
    "voters a b c\nuntil retired\nisolate leader\nwrite x\nvoters d e f\nwait 200\nheal\nwait 30",
    seed,
  )
  expect outcome.ending == :settled and outcome.disposed() == "a b c"
  expect outcome.simulator.choices[0]?.round.leader == outcome.id("bob")
  expect outcome.simulator.active_leaders().size == 1
}

test "when two think that they lead, `leader` is the one with the higher round" {
  outcome = run("voters a\nuntil retired\nisolate ann\nwait 200\ncrash leader\nheal")
  expect outcome.running_leaders() == "ann"
}

test "`crash leader` stops the one that's writing, and not a standby that's cut off" {
  outcome = run("voters a\nuntil retired\nisolate bob\nwait 100\ncrash leader\nheal")
  expect outcome.running_leaders() == "bob"
}

test "a leader that's cut off is still `leader` while nobody else leads" {
  outcome = run("voters a\nuntil retired\nisolate leader\nvoters b\ncrash leader")
  expect outcome.running_leaders() == "bob"
}

test "a leader that's cut off after registering still outranks the one that it overtook" {
  outcome = run("voters a\nwait 20\ncampaign bob\nuntil registered\nisolate bob\ncrash leader")
  expect outcome.running_leaders() == "ann"
}

test "`until` follows the leader that takes over a change from one that's cut off" {
  outcome = run("voters a b c\nuntil retired\nisolate leader\nvoters d e f\nuntil retired")
  expect outcome.ending == :settled and outcome.disposed() == "a b c"
}

test "`until frozen` and `until installed` stop at that step of the latest change" {
  start = "delay 1\nvoters a\nwait 10\nregistry r4\nregistry r5"
  goals = ["frozen", "frozen", "installed", "frozen", "installed"]
  outcome = run(start + goals.map(goal => "\nuntil {goal}\nwrite x").join(""))
  expect outcome.simulator.client.writes.map(write => write.made_at) == [16, 16, 18, 18, 18]
}

// When a run gives up.

test "a wait for a leader is given up when they've all crashed" {
  expect run("voters a\nuntil settled\ncrash all\nuntil opened").ending is :stalled(some(_))
}

test "a slow stream isn't taken for a stall" {
  expect run("voters a\nstream 2 every 20000").ending == :settled
}

test "a busy stream isn't taken for a stall, though some write is always waiting" {
  outcome = run("delay 1\nvoters a\nstream 4000 every 1")
  expect outcome.ending == :settled and outcome.simulator.now > 3 * stall_beats
}

test "a long queue of registries isn't taken for a stall" {
  outcome = run("delay 1\nvoters a\n" + "registry r1\n".repeat(stall_beats))
  expect outcome.ending == :settled and outcome.simulator.now == 4 * stall_beats
}

// What goes over the network.

test "a duplicated packet arrives twice, and is then forgotten" {
  source = "delay 1\nduplicate 100%\nvoters a\nuntil retired\ncrash all\nwait 5"
  outcome = run(source, show: :messages)
  expect outcome.ending == :settled
  expect outcome.timeline().count("ann -> r1: register") == 2
  expect outcome.simulator.cluster.wire.in_flight.tickets().is_empty()
}

test "a leader that's cut off doesn't repeat its whole backlog at every beat" {
  source = "voters a b c\nuntil retired\nisolate leader\nstream 4000 every 1\nuntil settled"
  expect traffic(source) < 50 * 4000
}

test "a wiped voter that's down isn't sent the whole log at every beat" {
  start = "voters a b c\nstream 2000 every 0\nuntil settled\n"
  expect traffic("{start}wipe a\ncrash a\nwait 7000") <= traffic("{start}wait 7000") + 2000 + 1000
}
