// Scripts of random faults, and what has to happen once they stop.
import ../leader { Stage }
import ../simulator { run, traffic }

type Fault =
  | voters(u8)
  | registry(u8)
  | write
  | stream
  | wait(u8)
  | crash(Victim)
  | isolate(Victim)
  | campaign
  | repair
  | bad_network

table Victim | names: Str {
  leader     | "leader"
  standby    | "bob"
  registrar  | "r1"
  registry   | "r2 r3"
  voter      | "a"
  mixed      | "ann r1 r2 a b"
}

type Faults = List<Fault> where it.size <= 30

fn some_of(names: [Str], bits: u8) -> Text {
  mask = Int(bits) % 31 + 1
  [0, 1, 2, 3, 4].filter(at => (mask >> at) % 2 == 1).map(at => names[at]).join(" ")
}

fn Fault.lines(self) -> Text {
  match self {
    :voters(bits) => "voters " + some_of(["a", "b", "c", "d", "e"], bits)
    :registry(bits) => "registry " + some_of(["r1", "r2", "r3", "r4", "r5"], bits)
    :write => "write x"
    :stream => "stream 5 every 4"
    :wait(ticks) => "wait {ticks % 64}"
    :crash(victim) => "crash {victim.names}"
    :isolate(victim) => "isolate {victim.names}"
    :campaign => "campaign bob"
    :repair => "heal\nrestart all"
    :bad_network => "loss 25%\nduplicate 25%\ndelay 1 to 9"
  }
}

fn script_of(faults: [Fault]) -> Text {
  "voters a b c\n" + faults.map(fault => fault.lines()).join("\nwait 3\n")
}

test "once the faults stop, every write is chosen and every old machine can go" (
  faults: Faults,
  seed: Int,
) {
  outcome = run("{script_of(faults)}\nheal\nrestart all\nloss 0%\nvoters y z", seed)
  simulator = outcome.simulator
  expect outcome.ending == :settled
  writes = faults.count(fault => fault is :write) + 5 * faults.count(fault => fault is :stream)
  for number in 0..writes { expect simulator.cluster.log.values().has(:write(number)) }
  last_change = faults.last_where(fault => fault is :registry(_))?.lines() else "registry r1 r2 r3"
  kept = simulator.machines.filter(machine => machine.disposable_at is none)
  expect kept.map(machine => copy machine.name).sorted().join(" ")
    == "ann bob {last_change.trim_prefix("registry ")} y z"
}

// After the faults, only a minority is cut off, so the rest can do all that the script asks.
fn script_with_minority(faults: [Fault], minority: Str) -> Text {
  // The faults may have left a registry in which r1 isn't a minority.
  needs_three = minority.contains("r1") and faults.any(fault => fault is :registry(_))
  registry = if needs_three { "registry r1 r2 r3\nuntil installed\n" } else { "" }
  "{script_of(faults)}\nheal\nrestart all\nloss 0%\n{registry}isolate {minority}"
}

test "whichever leader is cut off, a change gets to every stage" (faults: Faults, seed: Int) {
  start = script_with_minority(faults, each("ann", "bob", "ann r1"))
  stages = Stage.all.map(stage => "until {stage}").join("\n")
  outcome = run("{start}\nwait {each(0, 300)}\nvoters y z\n{stages}", seed)
  expect outcome.ending == :settled
}

test "whichever leader is cut off, `leader` comes to name the one that gets writes chosen" (
  faults: Faults,
  seed: Int,
) {
  start = script_with_minority(faults, each("ann", "bob", "ann r1"))
  outcome = run("{start}\nwait 500\nwrite last", seed)
  expect outcome.simulator.choices.last() is some(some(choice))
    and outcome.current_leader() == choice.round.leader
}

// Loss is turned off, since it causes new rounds, and each of those copies the log.
test "whatever is down or cut off, traffic grows no faster than the writes and the time" (
  faults: Faults,
  seed: Int,
) {
  outage = each("isolate leader", "crash a b c", "isolate a b c", "voters y z\ncrash z")
  start = "{script_of(faults)}\nloss 0%\nwait 300\n{outage}\nwait 300"
  short = traffic("{start}\nstream 500 every 1\nwait 500", seed)
  long = traffic("{start}\nstream 2000 every 1\nwait 2000", seed)
  expect long <= 5 * short
}

// Each of these leaves a request to register or to retire that few members or none have had.
const lost_requests: List<Text> = [
  "wait 0",
  "isolate bob\ncampaign bob\nwait 9",
  "isolate bob r1\ncampaign bob\nwait 9",
  "isolate ann\ncampaign ann\nwait 9",
  "voters a b c\nuntil copied\nisolate leader\nwait 9",
]

// It has to answer the last round while the others are down, and then make a majority with one.
test "whatever was abandoned, a wiped member counts ten beats after the faults stop" (
  faults: Faults,
  seed: Int,
) {
  start = script_of(faults.filter(fault => fault is not :registry(_)))
  repair = "heal\nloss 0%\ndelay 1 to 3"
  outcome = run(
    "{start}\n{repair}\nrestart all\n{each(lost_requests)}\nwipe r1\nwait {each(0, 9)}\n"
      + "crash ann bob\n{repair}\nwait 70\ncrash r2 r3\nrestart ann\nvoters y z\nwait 200\nrestart r3",
    seed,
    show: :messages,
  )
  expect outcome.ending == :settled
  ending = outcome.timeline_after("> voters y z")
  expect ending.cut_text("> restart r3").0.contains("r1 -> ann: registered")
}
