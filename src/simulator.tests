import random
import ./leader { Stage }

pub data Run { simulator: Simulator, ending: Ending }

pub fn run(source: Str, seed: Int = 1, show: Detail = :nothing) -> Run {
  parsed = script.parse(source)
  var simulator = Simulator(parsed, seed, show)
  ending = simulator.run(parsed.lines)
  Run { simulator, ending }
}

pub fn Run.disposed(self) -> Text {
  gone = @simulator.machines.filter(machine => machine.disposable_at is not none)
  gone.map(machine => copy machine.name).join(" ")
}

pub fn Run.chosen_count(self) -> Int {
  @simulator.client.writes.count(write => write.chosen_at is not none)
}

// The newest node of that name.
pub fn Run.id(self, name: Str) -> NodeId { @simulator.ids[name] }

pub fn Run.machine(self, name: Str) -> read Machine { @simulator.machines[@id(name)] }

pub fn Run.running_leaders(self) -> Text {
  leaders = @simulator.leaders.map(id => copy @simulator.machines[id])
  leaders.filter(leader => leader.is_up).map(leader => copy leader.name).join(" ")
}

pub fn Run.timeline(self) -> Str { @simulator.timeline.text }

pub fn Run.timeline_after(self, text: Str) -> Str {
  @timeline().cut_text(text).1 else panic("the timeline doesn't have that text")
}

// Every write was chosen, and waited for this many ticks.
pub fn Run.expect_waits(self, at_most: Int, at_least: Int = 0) {
  for write in @simulator.client.writes {
    expect write.chosen_at is some(tick) and at_least <= tick - write.made_at <= at_most
  }
}

test "with a steady network, every write takes one round trip, whenever the voters change" {
  delay = each(1..=3)
  pause = each(0..=14)
  next = each("d e f", "b c d", "a")
  outcome = run(
    "delay {delay}\nvoters a b c\nuntil retired\nstream 60 every 1\nwait 5\n"
      + "voters {next}\nwait {pause}\nvoters g h i"
  )
  expect outcome.ending == :settled and outcome.chosen_count() == 60
  outcome.expect_waits(at_most: 2 * delay, at_least: 2 * delay)
}

type Spread = Int where 0 <= it <= 30

// A script that makes a write at every tick, while it replaces the voters six times.
fn busy_changes(delay: Str, seed: Int, between: Str) -> Text {
  var rng = random.new(seed)
  var source = "delay {delay}\nvoters a b c\nuntil retired\nstream 400 every 1\nwait 5\n"
  for _ in 0..6 {
    voters = rng.sample(["a", "b", "c", "d", "e"], 1 + rng.below(4)).join(" ")
    source.add("voters {voters}\n{between}\n")
  }

  source
}

fn check_no_write_is_slowed(low: Int, high: Int, seed: Int) {
  outcome = run(busy_changes("{low} to {high}", seed, "until retired"), seed)
  expect outcome.ending == :settled and outcome.chosen_count() == 400
  outcome.expect_waits(at_most: 2 * high, at_least: 2 * low)
}

test "with the default delay, a change costs a write nothing beyond its round trip" (seed: Int) {
  check_no_write_is_slowed(1, 3, seed)
}

test "with any delay, a change costs a write nothing beyond its round trip" (
  spread: Spread,
  seed: Int,
) {
  low = each(1, 4)
  check_no_write_is_slowed(low, low + spread, seed)
}

// A voter keeps only one earlier round open, so a slow proposal can be refused after two changes.
test "when changes overlap, each costs a waiting write at most one more round trip" (
  spread: Spread,
  seed: Int,
) {
  between = each("until registered", "until consulted", "wait 7")
  outcome = run(busy_changes("1 to {1 + spread}", seed, between), seed)
  expect outcome.ending == :settled and outcome.chosen_count() == 400
  for write in outcome.simulator.client.writes {
    chosen_at = write.chosen_at else panic("they've all been chosen")
    changes = outcome.simulator.roster_ticks.count(tick => write.made_at <= tick <= chosen_at)
    expect chosen_at - write.made_at <= 2 * (1 + spread) * (1 + changes)
  }
}

test "another leader finishes a change, at whatever stage the first one crashes" (seed: Int) {
  stage = each(Stage.all)
  outcome =
    run("voters a b c\nstream 30 every 2\nwait 30\nvoters d e f\nuntil {stage}\ncrash leader", seed)
  expect outcome.ending == :settled and outcome.chosen_count() == 30
  expect outcome.disposed() == "a b c"
}

test "without a majority of the old voters, nothing is written and nothing is disposable" {
  outcome = run("voters a b c\nuntil retired\ncrash a b\nvoters d e f\nwrite x")
  expect outcome.ending == :stalled(none) and outcome.chosen_count() == 0
  expect outcome.disposed() == ""
}

test "writes go on while the registry is down, and the change waits for it" {
  source = "voters a b c\nuntil retired\ncrash r1 r2\nvoters d e f\nwrite x\n"
  stuck = run(source + "until registered")
  expect stuck.ending is :stalled(some(line)) and line.number == 6
  expect stuck.chosen_count() == 1 and stuck.disposed() == ""
  expect run(source + "wait 50\nrestart r2").disposed() == "a b c"
}

test "a leader that's cut off is replaced, and only one leads when it's back" (seed: Int) {
  outcome = run(
    "voters a b c\nuntil retired\nisolate leader\nwrite x\nvoters d e f\nwait 200\nheal\nwait 30",
    seed,
  )
  expect outcome.ending == :settled and outcome.disposed() == "a b c"
  expect outcome.simulator.choices[0]?.round.leader == outcome.id("bob")
  expect outcome.simulator.active_leaders().size == 1
}

test "a disposed machine stays off, and its name can go to a new one" {
  outcome = run("voters a\nwrite x\nuntil settled\nvoters b\nuntil settled\nrestart a\nvoters a")
  expect outcome.ending == :settled and outcome.disposed() == "a b"
  voters = outcome.simulator.machines.filter(machine => machine.name is "a" | "b")
  expect voters.map(machine => machine.is_up) == [false, false, true]
}

test "a disposed machine doesn't answer a leader that still writes to it" {
  source = "voters a\nuntil retired\nisolate ann\nwait 100\nvoters b\nuntil settled\n"
  outcome = run(source + "isolate ann a\nwrite x\nwait 20", show: :messages)
  expect outcome.ending == :settled
  afterward = outcome.timeline_after("a is disposable")
  expect afterward.contains("ann -> a: propose slot 0 in 1.1/ann (lost)")
  expect not afterward.contains(" a -> ")
}

test "a wait for a leader is given up when they've all crashed" {
  expect run("voters a\nuntil settled\ncrash all\nuntil opened").ending is :stalled(some(_))
}

test "a slow stream isn't taken for a stall" {
  expect run("voters a\nstream 2 every 20000").ending == :settled
}

test "a busy stream isn't taken for a stall, though some write is always waiting" {
  outcome = run("delay 1\nvoters a\nstream 4000 every 1")
  expect outcome.ending == :settled and outcome.simulator.now > 3 * stall_beats
}

test "when two think that they lead, `leader` is the one with the higher round" {
  outcome = run("voters a\nuntil retired\nisolate ann\nwait 200\ncrash leader\nheal")
  expect outcome.running_leaders() == "ann"
}

test "`until` follows the leader that takes over a change from one that's cut off" {
  outcome = run("voters a b c\nuntil retired\nisolate leader\nvoters d e f\nuntil retired")
  expect outcome.ending == :settled and outcome.disposed() == "a b c"
}

test "`crash leader` stops the one that's writing, and not a standby that's cut off" {
  outcome = run("voters a\nuntil retired\nisolate bob\nwait 100\ncrash leader\nheal")
  expect outcome.running_leaders() == "bob"
}

test "a leader that's cut off is still `leader` while nobody else leads" {
  outcome = run("voters a\nuntil retired\nisolate leader\nvoters b\ncrash leader")
  expect outcome.running_leaders() == "bob"
}

test "a leader that's cut off after registering still outranks the one that it overtook" {
  outcome = run("voters a\nwait 20\ncampaign bob\nuntil registered\nisolate bob\ncrash leader")
  expect outcome.running_leaders() == "ann"
}

test "every write takes one round trip through changes of registry" (spread: Spread, seed: Int) {
  outcome = run(
    "delay 1 to {1 + spread}\nvoters a b c\nuntil retired\nstream 300 every 1\nwait 5\n"
      + "registry r3 r4 r5\nvoters d e f\nregistry r6\nuntil installed\nregistry r1 r6",
    seed,
  )
  expect outcome.ending == :settled and outcome.chosen_count() == 300
  outcome.expect_waits(at_most: 2 * (1 + spread))
}

test "another leader redoes a change of registry, wherever the first one stops" (seed: Int) {
  moment = each("wait 0", "wait 2", "until frozen", "until frozen\nwait 2", "until installed")
  fault = each("crash leader", "isolate leader", "campaign bob")
  start = "voters a b c\nstream 30 every 2\nwait 30\nvoters d e f\nregistry r4 r5 r6"
  outcome = run("{start}\n{moment}\n{fault}", seed)
  expect outcome.ending == :settled and outcome.chosen_count() == 30
  expect outcome.disposed() == "r1 r2 r3 a b c"
}

test "`until frozen` and `until installed` stop at that step of the latest change" {
  start = "delay 1\nvoters a\nwait 10\nregistry r4\nregistry r5"
  goals = ["frozen", "frozen", "installed", "frozen", "installed"]
  outcome = run(start + goals.map(goal => "\nuntil {goal}\nwrite x").join(""))
  expect outcome.simulator.client.writes.map(write => write.made_at) == [16, 16, 18, 18, 18]
}

test "an unfinished request to retire goes to the new registry at once" {
  outcome = run("delay 1\nvoters a\nwait 11\nvoters b\nuntil registered\nregistry r4")
  expect outcome.machine("r1").disposable_at == 17
  expect outcome.machine("a").disposable_at == 19
}

test "a rival's unfinished request to register goes to the new registry at once" {
  start = "delay 1\nvoters a\nwait 12\nregistry r4\nuntil frozen\ncampaign bob"
  outcome = run("{start}\nuntil registered", show: :events)
  expect outcome.ending == :settled
  expect outcome.timeline().contains("16  ann has installed registry 2 (r4)")
  expect outcome.timeline()
    .contains("18  bob has registered 1.2/bob with r4, and must consult 1.1/ann")
}

const r6_misses_handover =
  "voters a\nuntil retired\nregistry r4 r5 r6\ncrash r6\nuntil installed\nwait 9"

test "a member that missed the handover gets the records within ten beats" (seed: Int) {
  leader = each("", "crash ann\ncampaign bob")
  source = "{r6_misses_handover}\ncrash r4\n{leader}\nrestart r6\nwait 70\ncrash all"
  outcome = run(source, seed, show: :messages)
  expect outcome.timeline().contains("r5 -> r6: fetched registry 2, with 1 group\n")
}

test "a member that missed the handover can help to freeze its registry" (seed: Int) {
  outcome = run("{r6_misses_handover}\ncrash r4\nregistry r7\nwait 50\nrestart r6\nvoters b", seed)
  expect outcome.ending == :settled and outcome.disposed() == "r1 r2 r3 a r4 r5 r6"
}

test "a run isn't settled while a change of registry lacks a majority, though writes go on" {
  outcome =
    run("voters a\nuntil retired\nregistry r4 r5\ncrash {each("r1 r2", "r5")}\nwait 50\nwrite x")
  expect outcome.ending == :stalled(none) and outcome.chosen_count() == 1
  expect outcome.disposed() == ""
}

test "a long queue of registries isn't taken for a stall" {
  outcome = run("delay 1\nvoters a\n" + "registry r1\n".repeat(stall_beats))
  expect outcome.ending == :settled and outcome.simulator.now == 4 * stall_beats
}

test "wiping any one machine of a healthy cluster slows no write" (spread: Spread, seed: Int) {
  name = each("a", "b", "c", "r1", "r2", "r3")
  change = each("", "voters a b d", "voters a b c\nuntil registered", "registry r1 r2 r4")
  outcome = run(
    "delay 1 to {1 + spread}\nvoters a b c\nuntil retired\nstream 100 every 1\nwait 40\n"
      + "{change}\nwipe {name}",
    seed,
  )
  expect outcome.ending == :settled and outcome.chosen_count() == 100
  outcome.expect_waits(at_most: 2 * (1 + spread))
}

test "wiping machines ten beats apart loses nothing, slows no write and opens no round" (
  spread: Spread,
  seed: Int,
) {
  var rng = random.new(seed)
  (round_trip, ten_beats) = (2 * (1 + spread), 10 * (2 * (1 + spread) + 1))
  change = each("", "voters a b c\nuntil settled\n")
  var source = "delay 1 to {1 + spread}\nvoters a b c\nuntil retired\nstream 100 every 0\n"
  source.add("until settled\n{change}stream 100 every {ten_beats / 10}\n")
  for name in rng.sample(["a", "b", "c", "r1", "r2", "r3"].flat_map(name => [name, name]), 9) {
    source.add("wipe {name}\nwait {ten_beats}\n")
  }

  healthy = run(source, seed)
  ann = healthy.simulator.cluster.leader(healthy.id("ann"))
  expect ann.stage() == :retired and ann.highest.attempt == healthy.simulator.cluster.rosters.size
  healthy.expect_waits(at_most: round_trip)

  outcome = run("{source}until settled\ncrash leader\nwrite last", seed)
  expect outcome.ending == :settled and outcome.chosen_count() == 201
}

type LogSize = Int where 0 <= it <= 1000

// In the end the wiped voter has the only copy, so the last write needs it to have every slot.
test "a wiped voter has the whole log ten beats after a leader can reach it" (
  size: LogSize,
  seed: Int,
) {
  meanwhile = each(
    "wait 0",
    "wait 9\nwipe a",
    "crash a\nwrite x\nwait 300",
    "isolate a\nvoters a b c\nuntil settled",
    "crash a leader\nwrite x\nuntil settled",
    "crash b c\nstream 100 every 0\nwait 300\nwipe a",
    "loss 30%\nwait 30\nloss 0%\nuntil retired",
  )
  outcome = run(
    "leaders ann bob cy\nvoters a b c\nstream {size} every 0\nuntil settled\nwipe a\n{meanwhile}\n"
      + "heal\nrestart a\nwait 70\ncrash leader\nwipe b c\nwrite last",
    seed,
  )
  expect outcome.ending == :settled
}

test "a wiped voter that's down isn't sent the whole log at every beat" {
  start = "voters a b c\nstream 2000 every 0\nuntil settled\n"
  expect traffic("{start}wipe a\ncrash a\nwait 7000") <= traffic("{start}wait 7000") + 2000 + 1000
}

// Runs the lines once x has been chosen, and then writes y.
fn after_x(start: Str, lines: Str) -> Run {
  run("delay 1\nvoters a b c\nwait 10\n{start}\nwrite x\nwait 10\n{lines}\nwrite y")
}

fn Run.has_x_then_y(self) -> Bool {
  @ending == :settled and @simulator.cluster.log.values() == [:write(0), :write(1)]
}

test "a wiped voter isn't taken to say that nothing was chosen" {
  lines = "wipe a\ncrash b ann\nrestart c"
  expect after_x("crash c", lines).ending == :stalled(none)
  expect after_x("crash c", "{lines}\nwait 200\nrestart b").has_x_then_y()
}

test "the log survives while one voter or the leader has it" {
  lines = each(
    "wipe a\ncrash b ann",
    "wipe a b\ncrash ann",
    "wipe a b c\nvoters a b c",
    "wipe a b c\nwait 100\ncrash ann",
  )
  expect after_x("", lines).has_x_then_y()
}

test "a wiped voter goes back to voting" { expect after_x("", "wipe a\ncrash b").has_x_then_y() }

test "a wiped voter doesn't vote for a leader that it had left" {
  // Ann is cut off while a and b move on to Bob's round, and then reaches a and c.
  source =
    "delay 1\nvoters a b c\nwait 10\nisolate ann c\ndelay 20\nwrite x\ndelay 1\ncampaign bob\n"
  outcome = run(source + "until retired\nwipe a\nisolate ann a c\nwait 20\nheal", show: :messages)
  expect outcome.ending == :settled
  afterward = outcome.timeline_after("empty disk")
  expect afterward.contains("ann -> a: propose slot 0 in 1.1/ann\n")
  expect not afterward.contains("a -> ann: voted for slot 0 in 1.1/ann")
}

test "with every copy wiped, a run stalls and no slot changes" {
  outcome = after_x("", each("wipe a b c\ncrash ann", "wipe r1 r2 r3\nwait 100\ncrash ann"))
  expect outcome.ending == :stalled(none) and outcome.simulator.cluster.log.values() == [:write(0)]
}

test "a wiped registry machine isn't taken to say that there was no earlier group" {
  registry = each("", "registry r1 r2 r3\nuntil installed\n")
  start = "{registry}crash r3\nvoters d e f\nuntil retired"
  lines = "crash r2 ann\nwipe r1\nrestart r3"
  expect after_x(start, lines).ending == :stalled(none)
  expect after_x(start, "{lines}\nwait 200\nrestart r2").has_x_then_y()
}

test "the registry's records survive while one member has them" {
  registry = each("", "registry r1 r2 r3\nuntil installed")
  lines = each("wipe r1\ncrash r2", "wipe r1 r2", "wipe r1\nwait 2\nwipe r2 r3")
  expect after_x(registry, "{lines}\ncrash ann").has_x_then_y()
}

// In the end the wiped member has the only copy of the records.
test "a wiped member has its records after one round trip, whatever its registry has been asked" (
  spread: Spread,
  seed: Int,
) {
  history = each(
    "wait 0",
    "registry r1 r2 r3",
    "registry r1 r2 r3\nuntil settled\nvoters b",
    "registry r4\nuntil settled\nregistry r1 r2 r3",
    "registry r4\nuntil settled\nregistry r1 r2 r3\ncrash r1",
  )
  leaders = each("crash ann bob", "isolate ann bob", "wait 0")
  round_trip = 2 * (1 + spread)
  outcome = run(
    "delay 1 to {1 + spread}\nvoters a\nwrite x\nuntil settled\n{history}\nuntil settled\n"
      + "wait {round_trip}\n{leaders}\nwipe r1\nwait {round_trip}\nwipe r2 r3\n"
      + "crash ann\nheal\nrestart all\nwrite y",
    seed,
  )
  expect outcome.has_x_then_y()
}

test "a member that's wiped while its registry is being installed asks at once too" {
  lines = "registry r4 r5 r6\nuntil frozen\nwait 1\nwipe r4\nuntil installed\ncrash ann\nwait 1"
  expect after_x("", "{lines}\nwipe r5 r6").has_x_then_y()
}

test "the old registry isn't disposable on the word of a disk that's gone" {
  source = "delay 1\nvoters a\nwait 10\nregistry r4\nuntil frozen\nwait 1\nwipe r4"
  outcome = run(source, show: :messages)
  expect outcome.ending == :settled and outcome.machine("r1").disposable_at == 17
  expect outcome.timeline().contains("14    r4 -> ann: installed registry 2\n")
  expect outcome.timeline().contains("17    r4 -> ann: installed registry 2 on disk 2\n")
}

test "wiping machines that have stored nothing loses nothing" {
  expect run("voters a b c\nwipe a b c r1 r2 r3\nwrite x").ending == :settled
}

// The packets that are sent up to the script's last line.
fn traffic(source: Str, seed: Int = 1) -> Int {
  parsed = script.parse(source)
  var simulator = Simulator(parsed, seed, :nothing)
  for line in parsed.lines { expect simulator.perform(line.step) }
  simulator.cluster.wire.next_ticket()
}

test "a leader that's cut off doesn't repeat its whole backlog at every beat" {
  source = "voters a b c\nuntil retired\nisolate leader\nstream 4000 every 1\nuntil settled"
  expect traffic(source) < 50 * 4000
}

test "a duplicated packet arrives twice, and is then forgotten" {
  source = "delay 1\nduplicate 100%\nvoters a\nuntil retired\ncrash all\nwait 5"
  outcome = run(source, show: :messages)
  expect outcome.ending == :settled
  expect outcome.timeline().count("ann -> r1: register") == 2
  expect outcome.simulator.cluster.wire.in_flight.tickets().is_empty()
}

type Fault =
  | voters(u8)
  | registry(u8)
  | write
  | stream
  | wait(u8)
  | crash(Victim)
  | isolate(Victim)
  | campaign
  | repair
  | bad_network

table Victim | names: Str {
  leader     | "leader"
  standby    | "bob"
  registrar  | "r1"
  registry   | "r2 r3"
  voter      | "a"
  mixed      | "ann r1 r2 a b"
}

type Faults = List<Fault> where it.size <= 30

fn some_of(names: [Str], bits: u8) -> Text {
  mask = Int(bits) % 31 + 1
  [0, 1, 2, 3, 4].filter(at => (mask >> at) % 2 == 1).map(at => names[at]).join(" ")
}

fn Fault.lines(self) -> Text {
  match self {
    :voters(bits) => "voters " + some_of(["a", "b", "c", "d", "e"], bits)
    :registry(bits) => "registry " + some_of(["r1", "r2", "r3", "r4", "r5"], bits)
    :write => "write x"
    :stream => "stream 5 every 4"
    :wait(ticks) => "wait {ticks % 64}"
    :crash(victim) => "crash {victim.names}"
    :isolate(victim) => "isolate {victim.names}"
    :campaign => "campaign bob"
    :repair => "heal\nrestart all"
    :bad_network => "loss 25%\nduplicate 25%\ndelay 1 to 9"
  }
}

fn script_of(faults: [Fault]) -> Text {
  "voters a b c\n" + faults.map(fault => fault.lines()).join("\nwait 3\n")
}

test "once the faults stop, every write is chosen and every old machine can go" (
  faults: Faults,
  seed: Int,
) {
  outcome = run("{script_of(faults)}\nheal\nrestart all\nloss 0%\nvoters y z", seed)
  simulator = outcome.simulator
  expect outcome.ending == :settled
  writes = faults.count(fault => fault is :write) + 5 * faults.count(fault => fault is :stream)
  for number in 0..writes { expect simulator.cluster.log.values().has(:write(number)) }
  last_change = faults.last_where(fault => fault is :registry(_))?.lines() else "registry r1 r2 r3"
  kept = simulator.machines.filter(machine => machine.disposable_at is none)
  expect kept.map(machine => copy machine.name).sorted().join(" ")
    == "ann bob {last_change.trim_prefix("registry ")} y z"
}

// After the faults, only a minority is cut off, so the rest can do all that the script asks.
fn script_with_minority(faults: [Fault], minority: Str) -> Text {
  // The faults may have left a registry in which r1 isn't a minority.
  needs_three = minority.contains("r1") and faults.any(fault => fault is :registry(_))
  registry = if needs_three { "registry r1 r2 r3\nuntil installed\n" } else { "" }
  "{script_of(faults)}\nheal\nrestart all\nloss 0%\n{registry}isolate {minority}"
}

test "whichever leader is cut off, a change gets to every stage" (faults: Faults, seed: Int) {
  start = script_with_minority(faults, each("ann", "bob", "ann r1"))
  stages = Stage.all.map(stage => "until {stage}").join("\n")
  outcome = run("{start}\nwait {each(0, 300)}\nvoters y z\n{stages}", seed)
  expect outcome.ending == :settled
}

test "whichever leader is cut off, `leader` comes to name the one that gets writes chosen" (
  faults: Faults,
  seed: Int,
) {
  start = script_with_minority(faults, each("ann", "bob", "ann r1"))
  simulator = run("{start}\nwait 500\nwrite last", seed).simulator
  expect simulator.choices.last() is some(some(choice))
    and simulator.current_leader() == choice.round.leader
}

// Loss is turned off, since it causes new rounds, and each of those copies the log.
test "whatever is down or cut off, traffic grows no faster than the writes and the time" (
  faults: Faults,
  seed: Int,
) {
  outage = each("isolate leader", "crash a b c", "isolate a b c", "voters y z\ncrash z")
  start = "{script_of(faults)}\nloss 0%\nwait 300\n{outage}\nwait 300"
  short = traffic("{start}\nstream 500 every 1\nwait 500", seed)
  long = traffic("{start}\nstream 2000 every 1\nwait 2000", seed)
  expect long <= 5 * short
}

// Each of these leaves a request to register or to retire that few members or none have had.
const lost_requests: List<Text> = [
  "wait 0",
  "isolate bob\ncampaign bob\nwait 9",
  "isolate bob r1\ncampaign bob\nwait 9",
  "isolate ann\ncampaign ann\nwait 9",
  "voters a b c\nuntil copied\nisolate leader\nwait 9",
]

// It has to answer the last round while the others are down, and then make a majority with one.
test "whatever was abandoned, a wiped member counts ten beats after the faults stop" (
  faults: Faults,
  seed: Int,
) {
  start = script_of(faults.filter(fault => fault is not :registry(_)))
  repair = "heal\nloss 0%\ndelay 1 to 3"
  outcome = run(
    "{start}\n{repair}\nrestart all\n{each(lost_requests)}\nwipe r1\nwait {each(0, 9)}\n"
      + "crash ann bob\n{repair}\nwait 70\ncrash r2 r3\nrestart ann\nvoters y z\nwait 200\nrestart r3",
    seed,
    show: :messages,
  )
  expect outcome.ending == :settled
  ending = outcome.timeline_after("> voters y z")
  expect ending.cut_text("> restart r3").0.contains("r1 -> ann: registered")
}

const default_round_trip = 6

test "a wiped member counts again beside an abandoned round, and no write is slowed" (seed: Int) {
  rival = each("isolate bob", "isolate bob r1")

  // Bob's last requests are lost before the network heals, or Ann would rightly stand down.
  ending = each("crash bob\nwipe r1", "wipe r1\nwait 20\ncrash bob") + "\nwait 3\nheal"
  outcome = run(
    "voters a b c\nuntil retired\nstream 300 every 1\n{rival}\nwait 100\n{ending}\nwait 70\n"
      + "crash r2\n{each("voters d e f", "campaign ann\nuntil retired", "registry r4")}",
    seed,
  )
  expect outcome.ending == :settled
  outcome.expect_waits(at_most: default_round_trip)
}

test "a rival that stays cut off keeps no wiped member out, and can use it later" (seed: Int) {
  lines = "isolate bob\nwait 100\nwipe r1\nwait 70\ncrash r2"
  rest = each("voters d e f", "crash ann\nheal")
  expect run("voters a b c\nwrite x\nuntil settled\n{lines}\n{rest}\nwrite y", seed).has_x_then_y()
}
