// Works out what the summary has to say, from the script lines and the messages in a printed
// timeline. It calls nothing of the simulator's own.

data Machine { name: Text, last_version: Size, disposable_at: Int? = none }
data Roster { tick: Int, names: List<Text> }

// The voters or the registry machines, and each list of them that the script has asked for.
data Fleet { lists: List<Roster> = [], machines: List<Machine> = [] }

data Choice { tick: Int, leader: Text }
pub data Asked { tick: Int, text: Text? }  // A stream's write has no text of its own.

type Topic = slot(Int) | retiring(registry: Int)

pub type Auditor {
  now: Int = 0,
  // When the next script line is due, unless it follows an `until`.
  next_line_at: Int? = 0,
  last_line: Text = "",
  line_count: Int = 0,
  voters: Fleet = Fleet {},
  registries: Fleet = Fleet {},
  // The latest registry that's been installed, counting from 0.
  installed: Int = 0,
  // For each leader that has frozen that one and still leads, who has installed the next for it.
  heirs: Map<Text, Set<Text>> = Map(),
  // How often each machine has been wiped.
  wipes: Map<Text, Int> = Map(),
  asked: List<Asked> = [],
  // The rounds that each leader has started writing in since it last crashed or stood down.
  terms: Map<Text, List<Text>> = Map(),
  // Who has answered each round, about a slot or about retiring groups.
  answers: Map<(Text, Topic), Set<Text>> = Map(),
  // The slots that each round has to copy, and who has voted for each on its present disk.
  copy_sizes: Map<Text, Int> = Map(),
  holders: Map<(Text, Int), Set<Text>> = Map(),
  choices: Map<Int, Choice> = Map(),
  // The latest list of voters that has retired the groups before it.
  floor_version: Int = -1,
  // The tick of the last script line, new choice, new floor or new registry.
  last_news: Int = 0,
}

fn number(word: Str) -> Int { word.to_int() else panic("not a number") }

// A round is written like 2.3/bob.
fn version_of(round: Str) -> Int { number(round.cut('.').0) - 1 }

pub fn Auditor.new(registry_size: Int, timeline: Str) -> Auditor {
  var auditor = Auditor {}
  auditor.registries.change(["r1", "r2", "r3", "r4"][..registry_size], 0)
  for line in timeline.lines() {
    words = line.words().list()
    tick = number(words[0])
    expect tick >= auditor.now
    auditor.now = tick
    auditor.read(words[1..])
  }

  auditor
}

fn Auditor.read(edit self, words: [Str]) {
  match words {
    [">", ..] => @read_command(words[1..])
    [from, "->", _, "voted", "for", "slot", slot, "in", round] =>
      @hear_vote(from, round, number(slot), disk: 1)
    [from, "->", _, "voted", "for", "slot", slot, "in", round, "on", "disk", disk] =>
      @hear_vote(from, round, number(slot), number(disk))
    [from, "->", _, "retired", "before", round] => @hear_retired(from, round, 0)
    [from, "->", _, "retired", "before", round, "in", "registry", registry] =>
      @hear_retired(from, round, number(registry) - 1)
    [leader, "has", "frozen", "registry", registry, ..] => {
      expect number(registry) - 1 == @installed
      @heirs[leader] = Set()
    }
    [from, "->", leader, "installed", "registry", registry] =>
      @hear_installed(from, leader.trim_suffix(":"), number(registry) - 1, disk: 1)
    [from, "->", leader, "installed", "registry", registry, "on", "disk", disk] =>
      @hear_installed(from, leader.trim_suffix(":"), number(registry) - 1, number(disk))
    [machine, "is", "disposable,", ..] => @wipes[machine] = 0
    [machine, "restarts", "with", "an", "empty", "disk"] => @hear_wipe(machine)
    [leader, "crashes"] | [leader, "stands", "down", ..] => {
      @terms[leader] = []
      _ = @heirs.swap_remove(leader)
    }
    else => if words.find("writing") is some(at) {
      round = words[at + 2].trim_suffix(",")
      @terms.get_or_insert(words[0], []).push(round)
      @copy_sizes[round] = number(words[at + 4])
    }
  }
}

fn Auditor.read_command(edit self, words: [Str]) {
  expect @next_line_at is none or @next_line_at == @now
  (@next_line_at, @last_news, @last_line) = (@now, @now, words.join(" "))
  @line_count += 1
  match words {
    ["wait", ticks] => @next_line_at = @now + number(ticks)
    ["until", _] => @next_line_at = none
    ["write", text] => @asked.push(Asked { tick: @now, text })
    ["stream", count, "every", gap] => for index in 0..number(count) {
      @asked.push(Asked { tick: @now + index * number(gap), text: none })
    }
    ["voters", ..] => @voters.change(words[1..], @now)
    ["registry", ..] => @registries.change(words[1..], @now)
    else => {}
  }
}

fn Fleet.change(edit self, names: [Str], now: Int) {
  for name in names {
    match @machines.find_where(machine => machine.name == name and machine.disposable_at is none) {
      some(row) => @machines[row].last_version = @lists.size
      none => @machines.push(Machine { name, last_version: @lists.size })
    }
  }

  @lists.push(Roster { tick: now, names: names.map(name => "{name}") })
}

// Returns how many have answered. A leader listens only to its last few terms.
fn Auditor.count(edit self, from: Str, round: Str, topic: Topic, term_count: Int) -> Int {
  (_, some(leader)) = round.cut('/') else panic("not a round")
  if not @terms.get_or_insert(leader, []).last_items(term_count).any(term => term == round) {
    return 0
  }

  edit answered = @answers.get_or_insert(("{round}", topic), Set())
  answered.add(from)
  answered.size
}

fn Auditor.hear_vote(edit self, from: Str, round: Str, slot: Int, disk: Int) {
  votes = @count(from, round, :slot(slot), term_count: 2)
  if votes == 0 { return }
  if disk > (@wipes.get(from) else 0) { @holders.get_or_insert(("{round}", slot), Set()).add(from) }
  @dispose_if_retired(round)
  if votes <= @voters.lists[version_of(round)].names.size / 2 or @choices.has(slot) { return }
  @choices[slot] = Choice { tick: @now, leader: round.cut('/').1 else "" }
  @last_news = @now
}

fn Auditor.hear_retired(edit self, from: Str, round: Str, registry: Int) {
  if registry != @installed { return }
  if @count(from, round, :retiring(registry), term_count: 1) > 0 { @dispose_if_retired(round) }
}

// That takes a majority of the registry, and a majority of the voters for each copied slot.
fn Auditor.dispose_if_retired(edit self, round: Str) {
  answers = @answers.get(("{round}", :retiring(@installed)))?.size else 0
  if answers <= @registries.lists[@installed].names.size / 2 { return }
  if version_of(round) <= @floor_version { return }
  for slot in 0..@copy_sizes[round] {
    holders = @holders.get(("{round}", slot))?.size else 0
    if holders <= @voters.lists[version_of(round)].names.size / 2 { return }
  }

  (@floor_version, @last_news) = (version_of(round), @now)
  @voters.dispose_before(@floor_version, @now)
}

fn Auditor.hear_installed(edit self, from: Str, leader: Str, registry: Int, disk: Int) {
  if registry != @installed + 1 or disk <= (@wipes.get(from) else 0) { return }
  edit heirs = @heirs.get(leader) else return
  heirs.add(from)
  if heirs.size <= @registries.lists[registry].names.size / 2 { return }
  (@installed, @last_news) = (registry, @now)
  @heirs.clear()
  @registries.dispose_before(registry, @now)
}

fn Auditor.hear_wipe(edit self, machine: Str) {
  @wipes.increment(machine)
  for _, edit heirs in @heirs { _ = heirs.swap_remove(machine) }
  for _, edit holders in @holders { _ = holders.swap_remove(machine) }
}

fn Fleet.dispose_before(edit self, version: Int, now: Int) {
  for edit machine in @machines {
    if machine.last_version < version and machine.disposable_at is none {
      machine.disposable_at = now
    }
  }
}

// The writes that the script had asked for by this tick.
pub fn Auditor.writes_due(self, tick: Int) -> List<Asked> {
  @asked.filter(write => write.tick <= tick)
}

// The messages don't show commands, so this takes each slot's write number and the client's writes.
pub fn Auditor.log_lines(self, log: Map<Size, Size?>, texts: [Text]) -> List<Text> {
  slot_count = (@choices.keys().max() else -1) + 1
  List.filled_by(slot_count, slot => {
    choice = @choices.get(slot) else return "{slot} - - (not known)"
    start = "{slot} {choice.tick} {choice.leader}"
    write = log[slot] else return "{start} (no-op)"
    first = log.keys().filter(other => log[other] == write).min() else slot
    "{start} {texts[write]}" + if first < slot { " (repeats slot {first})" } else { "" }
  })
}

pub fn Auditor.machine_lines(self) -> List<Text> { @voters.lines() }

pub fn Auditor.registry_lines(self) -> List<Text>? {
  if @registries.lists.size > 1 { @registries.lines() } else { none }
}

fn Fleet.lines(self) -> List<Text> {
  @machines.map(machine => {
    next = @lists.get(machine.last_version + 1) else return "{machine.name} - in use"
    tick = machine.disposable_at else return "{machine.name} {next.tick} not yet"
    "{machine.name} {next.tick} {tick}"
  })
}

// When a leader first learned that the write was chosen.
pub fn Auditor.chosen_at(self, log: Map<Size, Size?>, write: Size) -> Int? {
  @choices.filter_map((slot, choice) => if log[slot] == write { choice.tick } else { none }).min()
}

// The verdict's first sentence. The script has to begin with its two lines of names, and end with a
// line that takes no time.
pub fn Auditor.ending(self, script: [Text], chosen_count: Int, end: Int) -> Text {
  commands = script[2..]
  expect @last_line == commands[@line_count - 1] and @now <= end
  if @line_count < commands.size {
    expect @last_line.starts_with("until")
    line_number = @line_count + script.size - commands.size
    return "Stalled at line {line_number} (`{@last_line}`), and gave up at tick {end}."
  }

  has_gap = @choices.any((slot, _) => slot >= @choices.size)
  if chosen_count == @asked.size
      and not has_gap
      and @floor_version == @voters.lists.size - 1
      and @installed == @registries.lists.size - 1 {
    "Settled at tick {@last_news}."
  } else {
    "Stalled, and gave up at tick {end}."
  }
}
