// Compares the printed summary of a random script with what an auditor makes of its timeline.
import random
import ./auditor { Asked, Auditor }
import ./script

const troubles: List<Text> = [
  "crash leader",
  "crash leader\nrestart all",
  "crash r1",
  "crash a",
  "isolate leader",
  "isolate ann r1 r2 a b",
  "campaign bob",
  "heal\nrestart all",
  "loss 35%",
  "duplicate 30%",
  "delay 1 to 9",
  "delay 2",
]

// Some of these writes get through and some don't, which leads to gaps, no-ops and repeats.
const burst = "loss 40%\nstream 6 every 0\nwait 5"

const goals: List<Text> = ["opened", "registered", "consulted", "copied", "retired", "settled"]

fn random_lines(edit rng: random.Rng, index: Int) -> Text {
  match rng.below(11) {
    0..=1 => "voters " + rng.sample(["a", "b", "c", "d", "e"], 1 + rng.below(4)).join(" ")
    2 => "write x{index}"
    3 => "stream {rng.below(6)} every {rng.below(4)}"
    4..=5 => "wait {rng.below(12)}"
    6 => "heal\nrestart all\nuntil {goals[rng.below(goals.size)]}"
    7 => "heal\nrestart all\nuntil consulted\n{burst}\ncrash leader\nrestart all"
    else => copy troubles[rng.below(troubles.size)]
  }
}

fn random_registry_change(edit rng: random.Rng) -> Text {
  names = rng.sample(["r1", "r2", "r3", "r4", "r5", "r6"], 1 + rng.below(4)).join(" ")
  "registry {names}" + match rng.below(4) {
    0 => "\nheal\nrestart all\nuntil frozen"
    1 => "\nheal\nrestart all\nuntil installed"
    else => ""
  }
}

const wipes: List<Text> = ["wipe a", "wipe b c", "wipe r1", "wipe r2 a"]

// Most scripts end with a repair, and the others with a crash that may leave the run unfinished.
fn random_script(seed: Int, registry_size: Int, changes_registry: Bool, has_wipes: Bool) -> Text {
  var rng = random.new(seed)
  registry = ["r1", "r2", "r3", "r4"][..registry_size].join(" ")
  var source = "registry {registry}\nleaders ann bob cy\nvoters a b c\n"
  for index in 0..rng.below(40) {
    source.add(random_lines(edit rng, index) + "\n")
    if changes_registry and rng.below(5) == 0 {
      source.add(random_registry_change(edit rng) + "\n")
    }

    if has_wipes and rng.below(6) == 0 { source.add(wipes[rng.below(wipes.size)] + "\n") }
  }

  source + match rng.below(8) {
    0 => "{burst}\ncrash all"
    1 => "crash all\nuntil settled\nheal"
    else => "heal\nrestart all"
  }
}

fn without_padding(line: Str) -> Text { line.words().list().join(" ") }

// Returns the summary.
fn audit(seed: Int, changes_registry: Bool, has_wipes: Bool = false) -> Text {
  registry_size = 2 + seed.floor_mod(3)
  source = random_script(seed, registry_size, changes_registry, has_wipes)
  parsed = script.parse(source)
  var run = Simulator(parsed, seed, :messages)
  ending = run.run(parsed.lines)
  auditor = Auditor(registry_size, run.timeline.text)

  // The client's writes are the script's, at the ticks that it asked for.
  writes = run.client.writes
  made = List.filled_by(writes.size, number => {
    write = writes[number]
    Asked {
      tick: write.made_at,
      text: if write.text == "w{number + 1}" { none } else { write.text },
    }
  })

  due = auditor.writes_due(run.now)
  expect made.size == due.size
  for write in due {
    expect made.count(other => other == write) == due.count(other => other == write)
  }

  var log = Map<Size, Size?>(), waits = List<Int>()
  for slot, command in run.cluster.log {
    log[slot] = if command is :write(number) { number } else { none }
  }

  for number, write in writes {
    if auditor.chosen_at(log, number) is some(tick) { waits.push(tick - write.made_at) }
  }

  how = auditor.ending(source.lines().map(line => "{line}"), waits.size, run.now)
  slowest = if waits.max() is some(ticks) {
    ", the slowest in {ticks.with_commas()} ticks"
  } else {
    ""
  }

  var expected: List<Text> = ["slot chosen at by command"]
  expected.append(auditor.log_lines(log, writes.map(write => copy write.text)))
  expected.append(["", "machine replaced at disposable at"])
  expected.append(auditor.machine_lines())
  if auditor.registry_lines() is some(lines) {
    expected.append(["", "registry replaced at disposable at"])
    expected.append(lines)
  }

  expected.append(["", "{how} Writes chosen: {waits.size} of {due.size}{slowest}."])

  summary = summarize(run, ending)
  expect summary.lines().map(without_padding) == expected
  summary
}

test "the summary is what the timeline's messages bear out" (seed: Int) {
  _ = audit(seed, changes_registry: each(false, true), has_wipes: each(false, true))
}

test "a fixed run of audits meets every kind of row and ending" {
  set_time_limit(120s)
  changes_registry = each(false, true)
  summaries = List.filled_by(400, seed => audit(seed, changes_registry))
  for part in [
    "(no-op)", "(repeats", "(not known)", "not yet", "Settled", "Stalled,", "Stalled at",
  ] {
    expect summaries.any(summary => summary.contains(part))
  }
}

test "a fixed run of audits with wipes" {
  set_time_limit(120s)
  for seed in 0..400 { _ = audit(seed, changes_registry: true, has_wipes: true) }
}
