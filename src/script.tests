fn step_of(line: Str) -> Step { parse("voters a b\n{line}").lines[1].step }

test step_of {
  "voters b c"              => :voters(["b", "c"])
  "  write  x=#1  y # note" => :write("x=#1 y")
  "registry r2 r4"          => :registry(["r2", "r4"])
  "stream 20 every 0"       => :stream(20, 0)
  "wait 1000000000"         => :wait(1_000_000_000)
  "until copied"            => :until(:stage(:copied))
  "until settled"           => :until(:settled)
  "crash leader r1"         => :crash([:leader, :node("r1")])
  "restart all"             => :restart([:all])
  "wipe r2 a"               => :wipe(["r2", "a"])
  "isolate a bob"           => :isolate([:node("a"), :node("bob")])
  "heal"                    => :heal
  "campaign bob"            => :campaign("bob")
  "delay 3"                 => :delay(Delay { low: 3, high: 3 })
  "delay 1 to 9"            => :delay(Delay { low: 1, high: 9 })
  "loss 100%"               => :loss(100)
  "duplicate 0%"            => :duplicate(0)
}

test "a script can name its own registry and leaders" {
  script = parse("# A comment\r\nleaders x\r\n\r\nloss 1%\r\nregistry ann\r\nvoters r1\r\n")
  expect script.registry == ["ann"] and script.leaders == ["x"]
  expect script.lines.map(line => line.number) == [4, 6]
}

test "any mix of line endings gives the same lines, with the same numbers" {
  endings = ["\n", "\r\n", "\r"]
  (first, second, third) = (each(endings), each(endings), each(endings))
  expect parse("voters a # note{first} {second}write x{third}heal{each("", "\r", "\r\r\n")}")
    == parse("voters a\n\nwrite x\nheal")
}

fn mistake_in(source: Str) -> Text {
  _ = parse(source) catch mistake { return "{mistake.line_number}: {mistake.message}" }
  "none"
}

test mistake_in {
  ""                          => "1: the script names no voters"
  "voters"                    => "1: expected at least one name"
  "voters a a"                => "1: two nodes are named `a`"
  "voters all"                => "1: `all` can't be a node's name"
  "voters ann"                => "1: `ann` already has another role"
  "leaders r1\nvoters a"      => "2: two nodes are named `r1`"
  "write x"                   => "1: `write` has to come after the first `voters`"
  "voters a\nleaders x"       => "2: `leaders` has to come before the first `voters`"
  "voters a\njump"            => "2: there's no command `jump`"
  "voters a\nwrite # nothing" => "2: expected `write TEXT`"
  "voters a\nwrite \u{1b}"    => "2: the line has a control character"
  "voters a\nwait -1"         => "2: `-1` isn't a number from 0 to 1000000000"
  "voters a\nwait 1000000001" => "2: `1000000001` isn't a number from 0 to 1000000000"
  "voters a\ncrash b"         => "2: no node is named `b` yet"
  "voters a\nrestart leader"  => "2: expected `restart` and nodes' names or `all`"
  "voters a\ncampaign a"      => "2: expected `campaign` and a leader's name"
  "loss 101%"                 => "1: `101%` isn't a percentage from 0% to 100%"
  "loss 5"                    => "1: `5` isn't a percentage from 0% to 100%"
  "delay 0"                   => "1: a delay is at least 1 tick"
  "delay 5 to 2"              => "1: the lower delay has to come first"
}

test "a name keeps its role through changes of registry" {
  (lines, name) =
    each(("registry a", "a"), ("registry ann", "ann"), ("voters r4", "r4"), ("voters r1", "r1"))
  expect mistake_in("voters a\nvoters b\nregistry r4\nregistry r5\n{lines}")
    == "5: `{name}` already has another role"
}

test "a registry machine can be a target once it's named" {
  expect mistake_in("voters a\ncrash r4\nregistry r4") == "2: no node is named `r4` yet"
  expect mistake_in("voters a\nregistry r4\ncrash r4 r1") == "none"
}

test "`until frozen` and `until installed` need a change of registry" {
  (name, goal) = each(("frozen", Goal.frozen), ("installed", Goal.installed))
  expect parse("voters a\nregistry r1\nuntil {name}").lines[2].step == :until(goal)
  start = "3: expected `until` and one of opened, registered, consulted, copied, retired"
  expect mistake_in("registry r4\nvoters a\nuntil {name}") == "{start} or settled"
  expect mistake_in("voters a\nregistry r4\nuntil") == "{start}, frozen, installed or settled"
}

test "`wipe` takes only the names of voters and registry machines, once there are any" {
  expect mistake_in("voters a\nwipe {each("", "a ann", "leader", "a all")}")
    == "2: expected `wipe` and the names of voters or registry machines"
  expect mistake_in("wipe r1\nvoters a") == "1: `wipe` has to come after the first `voters`"
  expect mistake_in("voters a\nwipe a b\nvoters b") == "2: no node is named `b` yet"
  expect mistake_in("voters a\nregistry r4\nwipe r4 r1 a") == "none"
}
