// Reads a script, which README.md describes. Every mistake is found here, before anything runs.
import ./leader { Stage }

// A number of ticks or of writes. The limit keeps the clock far from overflow.
pub type Count = Int where 0 <= it <= 1_000_000_000
pub type Percent = Int where 0 <= it <= 100

pub data Delay { low: Count, high: Count } where 1 <= low <= high

pub type Target =
  | node(Text)
  | leader  // whichever one is leading at the time
  | all

pub type Goal = stage(Stage) | frozen | installed | settled

// By the word that follows `until`, in the order that an error lists them.
const goals: Map<Text, Goal> = Map.of_pairs(
  Stage.all.map(stage => ("{stage}", Goal.stage(stage)))
    + [("frozen", :frozen), ("installed", :installed), ("settled", :settled)]
)

pub type Step =
  | voters(List<Text>)
  | registry(List<Text>)
  | write(Text)
  | stream(count: Count, gap: Count)
  | wait(Count)
  | until(Goal)
  | crash(List<Target>)
  | restart(List<Target>)
  | wipe(List<Text>)
  | isolate(List<Target>)
  | heal
  | campaign(Text)
  | delay(Delay)
  | loss(Percent)
  | duplicate(Percent)

pub spec fn Step.write_count(self) -> Int {
  match self {
    :write(_) => 1
    :stream(count, _) => count
    else => 0
  }
}

pub data Line { number: Int, text: Text, step: Step }

pub data Script { registry: List<Text>, leaders: List<Text>, lines: List<Line> }

pub data Mistake { line_number: Int, message: Text }

type Problem { message: Text }

type Parser {
  script: Script,
  voters: Set<Text>,
  // Those that a change of registry has named.
  later_registrars: Set<Text>,
}

pub fn parse(source: Str) -> Script {
  script = Script { registry: ["r1", "r2", "r3"], leaders: ["ann", "bob"], lines: [] }
  var parser = Parser { script, voters: Set(), later_registrars: Set() }
  text = source.replace("\r\n", "\n").replace("\r", "\n")
  lines = text.lines()
  for index, line in lines {
    parser.read_line(index + 1, line) catch problem {
      fail Mistake { line_number: index + 1, message: problem.message }
    }
  }

  if parser.voters.is_empty() {
    fail Mistake { line_number: max(lines.size, 1), message: "the script names no voters" }
  }

  parser.script
}

fn Parser.read_line(edit self, number: Int, line: Str) {
  var words = line.words().list()
  if words.find_where(word => word.starts_with("#")) is some(comment) { words.truncate(comment) }
  if words.is_empty() { return }
  text = words.join(" ")
  if text.chars.any(char => char.is_unsafe_to_print()) {
    fail Problem { message: "the line has a control character" }
  }

  has_started = not @voters.is_empty()
  match words[0] {
    "leaders" if has_started => {
      fail Problem { message: "`leaders` has to come before the first `voters`" }
    }
    "registry" if not has_started => @script.registry = parse_names(words[1..])
    "leaders" => @script.leaders = parse_names(words[1..])
    else => {
      step = @parse_step(words[0], words[1..])
      if step is :voters(names) { @add_voters(names) }
      if step is :registry(names) { @add_registrars(names) }
      if @voters.is_empty() and step is not (:delay(_) | :loss(_) | :duplicate(_)) {
        fail Problem { message: "`{words[0]}` has to come after the first `voters`" }
      }

      @script.lines.push(Line { number, text, step })
    }
  }
}

fn Parser.add_voters(edit self, names: [Text]) {
  if @voters.is_empty() { check_distinct(@script.registry + @script.leaders) }
  for name in names {
    if @is_registrar(name) or @script.leaders.has(name) { fail second_role(name) }
    @voters.add(name)
  }
}

fn Parser.add_registrars(edit self, names: [Text]) {
  for name in names {
    if @voters.has(name) or @script.leaders.has(name) { fail second_role(name) }
    @later_registrars.add(name)
  }
}

fn second_role(name: Str) -> Problem { Problem { message: "`{name}` already has another role" } }

fn Parser.is_registrar(self, name: Text) -> Bool {
  @script.registry.has(name) or @later_registrars.has(name)
}

fn Parser.parse_step(self, verb: Str, words: [Str]) -> Step {
  match (verb, words) {
    ("voters", _) => :voters(parse_names(words))
    ("registry", _) => :registry(parse_names(words))
    ("write", [_, ..]) => :write(words.join(" "))
    ("stream", [count, "every", gap]) => :stream(parse_count(count), parse_count(gap))
    ("wait", [ticks]) => :wait(parse_count(ticks))
    ("until", _) => :until(@parse_goal(words))
    ("crash", [_, ..]) => :crash(@parse_targets(words))
    ("restart", [_, ..]) if not words.has("leader") => :restart(@parse_targets(words))
    ("wipe", [_, ..]) if not words.any(word => @may_be_leader(word)) =>
      :wipe(words.map(word => @parse_node(word)))
    ("isolate", [_, ..]) => :isolate(@parse_targets(words))
    ("heal", []) => :heal
    ("campaign", [name]) if @script.leaders.any(leader => leader == name) => :campaign(name)
    ("delay", [ticks]) => :delay(parse_delay(ticks, ticks))
    ("delay", [low, "to", high]) => :delay(parse_delay(low, high))
    ("loss", [share]) => :loss(parse_percent(share))
    ("duplicate", [share]) => :duplicate(parse_percent(share))
    else => {
      form = usage(verb) else fail Problem { message: "there's no command `{verb}`" }
      fail Problem { message: "expected {form}" }
    }
  }
}

table usage(verb: Str) -> Str? {
  "write"     => "`write TEXT`"
  "stream"    => "`stream COUNT every TICKS`"
  "wait"      => "`wait TICKS`"
  "crash"     => "`crash` and nodes' names, `leader` or `all`"
  "restart"   => "`restart` and nodes' names or `all`"
  "wipe"      => "`wipe` and the names of voters or registry machines"
  "isolate"   => "`isolate` and nodes' names or `leader`"
  "heal"      => "`heal` alone"
  "campaign"  => "`campaign` and a leader's name"
  "delay"     => "`delay TICKS` or `delay LOW to HIGH`"
  "loss"      => "`loss N%`"
  "duplicate" => "`duplicate N%`"
  else        => none
}

// The steps of a change of registry are goals only once the script has asked for one.
fn Parser.may_wait_for(self, goal: Goal) -> Bool {
  goal is not (:frozen | :installed) or not @later_registrars.is_empty()
}

fn Parser.parse_goal(self, words: [Str]) -> Goal {
  if words is [word] and goals.get(word) is some(goal) and @may_wait_for(goal) { return goal }

  var choices = goals.keys().filter(word => @may_wait_for(goals[word]))
  last = choices.pop() else panic("there's always a goal")
  fail Problem { message: "expected `until` and one of {choices.join(", ")} or {last}" }
}

fn parse_names(words: [Str]) -> List<Text> {
  if words.is_empty() { fail Problem { message: "expected at least one name" } }
  if words.first_where(word => word is "leader" | "all") is some(word) {
    fail Problem { message: "`{word}` can't be a node's name" }
  }

  names = words.map(word => "{word}")
  check_distinct(names)
  names
}

fn check_distinct(names: [Text]) {
  var seen = Set<Text>()
  for name in names {
    if not seen.add(name) { fail Problem { message: "two nodes are named `{name}`" } }
  }
}

fn Parser.parse_targets(self, words: [Str]) -> List<Target> {
  words.map(word => @parse_target(word))
}

fn Parser.parse_target(self, word: Str) -> Target {
  if word == "leader" { return :leader }
  if word == "all" { return :all }
  :node(@parse_node(word))
}

fn Parser.may_be_leader(self, word: Str) -> Bool {
  word is "leader" | "all" or @script.leaders.any(leader => leader == word)
}

fn Parser.parse_node(self, word: Str) -> Text {
  name = "{word}"
  if not (@voters.has(name) or @is_registrar(name) or @script.leaders.has(name)) {
    fail Problem { message: "no node is named `{name}` yet" }
  }

  name
}

fn parse_count(word: Str) -> Count {
  if word.parse_digits(10) is some(number) and Count.of(number) is some(count) { return count }
  fail Problem { message: "`{word}` isn't a number from 0 to 1000000000" }
}

fn parse_percent(word: Str) -> Percent {
  number = word.strip_suffix("%")?.parse_digits(10)
  if number is some(whole) and Percent.of(whole) is some(percent) { return percent }
  fail Problem { message: "`{word}` isn't a percentage from 0% to 100%" }
}

fn parse_delay(low_word: Str, high_word: Str) -> Delay {
  (low, high) = (parse_count(low_word), parse_count(high_word))
  if low < 1 { fail Problem { message: "a delay is at least 1 tick" } }
  if low > high {
    fail Problem { message: "the lower delay has to come first" }
  }

  Delay { low, high }
}
