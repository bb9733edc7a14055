// An adversary drives a cluster: it reorders, loses and repeats packets, changes voters and the
// registry, wipes machines, crashes leaders and sets them against each other. A referee watches.
// Then the faults stop, and everything has to finish without the machines that were declared
// disposable.
import random
import ./cluster { Cluster }
import ./messages { Notice }
import ./node { Order, Role }
import ./packets { Ticket }
import ./referee { Referee }
import ./rounds { Command, NodeId }

type Game {
  rng: random.Rng,
  cluster: Cluster,
  referee: Referee,
  leaders: List<NodeId>,
  machines: List<NodeId> = [],
  registrars: List<NodeId>,
  // The nodes whose packets are being held back.
  slow: Set<NodeId> = Set(),
  // The machines that have been wiped since each list was asked for.
  wiped: Map<(Role, Size), Set<NodeId>> = Map(),
  writes: Size = 0,
  next_unseen: Ticket = 0,
}

fn Game.new(seed: Int, max_leaders: Int = 3) -> Game {
  var rng = random.new(seed)
  registrars = 1 + rng.below(4)
  leaders = List.filled_by(1 + rng.below(max_leaders), rank => NodeId(registrars + rank))
  cluster = Cluster(registrars, leaders.size)
  var game = Game {
    rng,
    registrars: cluster.wire.bulletin.registry(),
    cluster,
    referee: Referee(registrars),
    leaders,
  }

  game.change_voters()
  game
}

fn Game.watch(edit self, notices: [Notice]) {
  for notice in notices { @referee.see_notice(notice) }
  for ticket in @next_unseen..@cluster.wire.next_ticket() {
    packet = @cluster.wire.in_flight.at(ticket)
    @referee.see_sent(packet)
    if packet.message is :retire(_, round) { @referee.check_copy(round) }
    if packet.message is :register(_, _)
        | :retire(_, _)
        | :freeze(_, _)
        | :install(_)
        | :heartbeat(_, _) {
      expect not @cluster.disposable.has(packet.to)
    }
  }

  @next_unseen = @cluster.wire.next_ticket()
}

fn Game.order(edit self, leader: NodeId, order: Order) {
  notices = @cluster.order(leader, order)
  @watch(notices)
}

fn Game.deliver(edit self, ticket: Ticket) {
  packet = @cluster.wire.in_flight.at(ticket)
  if @cluster.disposable.has(packet.to) { return }
  @referee.see_delivered(packet)
  notices = @cluster.deliver(ticket)
  @watch(notices)
  if notices.any(notice => notice is :installed(_, _)) {
    @referee.see_installed(@cluster.wire.bulletin.installed)
    for leader in copy @leaders { @order(leader, :follow_registry) }
  }
}

fn Game.any_leader(edit self) -> NodeId { @leaders[@rng.below(@leaders.size)] }

fn Game.change_voters(edit self) {
  @machines.retain(machine => not @cluster.disposable.has(machine))
  while @machines.size < 6 { @machines.push(@cluster.add_machine(:voter)) }
  size = 1 + @rng.below(4)
  @cluster.set_voters(@rng.sample(@machines, size))
  @order(@any_leader(), :open_round)
}

fn Game.change_registry(edit self) {
  @registrars.retain(machine => not @cluster.disposable.has(machine))
  while @registrars.size < 6 { @registrars.push(@cluster.add_machine(:registrar)) }
  size = 1 + @rng.below(5)
  @cluster.add_registry(@rng.sample(@registrars, size))
  @referee.registries = @cluster.wire.bulletin.registries
  for leader in copy @leaders { @order(leader, :change_registry) }
}

fn Game.move_packet(edit self) {
  // Mostly a recent packet, so that rounds get far while old packets linger.
  tickets = @cluster.wire.in_flight.tickets()
    .filter(ticket => not @slow.has(@cluster.wire.in_flight.at(ticket).to))
  reach = if @rng.below(4) == 0 { tickets.size } else { 8 }
  ticket = @rng.choice(tickets.last_items(reach)) else {
    @order(@any_leader(), :beat)
    return
  }

  if @rng.below(12) != 0 { @deliver(ticket) }
  if @rng.below(12) != 0 { @cluster.discard(ticket) }
}

fn Game.move(edit self) {
  match @rng.below(200) {
    0..=1 => @change_voters()
    2 => @order(@any_leader(), :crash)
    3..=5 => @order(@any_leader(), :open_round)
    6..=9 => @order(@any_leader(), :beat)
    10..=12 => @slow = Set.of(@rng.sample(@machines + @leaders + [0], 2))
    13..=28 => {
      @order(@any_leader(), :submit(:write(@writes)))
      @writes += 1
    }
    else => @move_packet()
  }
}

fn Game.disturb_registry(edit self) {
  match @rng.below(100) {
    0 => @change_registry()
    1 => @slow = Set.of(@rng.sample(@registrars + @leaders, 2))
    else => {}
  }
}

// Which machines the adversary may wipe. Only a minority of each list is sure to be survived.
type Wipes = nobody | minority | anybody

fn Game.disturb_disks(edit self, wipes: Wipes) {
  if wipes == :nobody or @rng.below(20) != 0 { return }
  role: Role = if @rng.below(2) == 0 { :voter } else { :registrar }
  lists = copy @cluster.lists(role)
  machine = @rng.choice(lists.last_items(2).flat_map(members => members)) else return
  if @cluster.disposable.has(machine) { return }

  var wiped = copy @wiped
  for index, members in lists {
    edit lost = wiped.get_or_insert((role, index), Set())
    if members.has(machine) { lost.add(machine) }
    if wipes == :minority and lost.size * 2 >= members.size { return }
  }

  @wiped = wiped
  @referee.see_wipe(machine)
  @cluster.wipe(machine)
  @watch([])
}

// One leader is left, and every packet arrives.
fn Game.calm_down(edit self) {
  for leader in copy @leaders { @order(leader, :crash) }
  for _ in 0..20 {
    @order(@leaders[0], :beat)
    while @cluster.wire.in_flight.tickets().min() is some(ticket) {
      @deliver(ticket)
      @cluster.discard(ticket)
    }

    for write in 0..@writes { @order(@leaders[0], :submit(:write(write))) }
  }
}

fn Game.check_rules(self) {
  expect @referee.hasty_rounds() == []
  @referee.check_disposal(@cluster.floor, @cluster.disposable)
  for slot, command in @cluster.log { expect @referee.log.get(slot) == command }
  for _, command in @referee.log { expect not (command is :write(write) and write >= @writes) }
}

fn play(seed: Int, changes_registry: Bool, wipes: Wipes = :nobody) {
  var game = Game(seed)
  for _ in 0..20 {
    for _ in 0..40 {
      game.move()
      if changes_registry { game.disturb_registry() }
      game.disturb_disks(wipes)
    }

    game.check_rules()
  }

  game.calm_down()
  game.check_rules()
  if wipes == :anybody { return }

  log = game.cluster.log
  for slot in 0..log.size { expect log.has(slot) }
  expect Set.of(log.values().filter(command => command != :no_op)).size == game.writes
  expect game.cluster.disposable == replaced(game.cluster.wire.bulletin.rosters)
    .union(replaced(game.cluster.wire.bulletin.registries))
}

fn replaced(lists: [List<NodeId>]) -> Set<NodeId> {
  Set.of(lists.flat_map(members => members)).difference(Set.of(lists[lists.size - 1]))
}

test "the rules hold against an adversary" (seed: Int) { play(seed, changes_registry: false) }

test "the rules hold against an adversary that changes the registry" (seed: Int) {
  play(seed, changes_registry: true)
}

test "the rules hold in a fixed run of games" {
  set_time_limit(120s)
  changes_registry = each(false, true)
  for seed in 0..300 { play(seed, changes_registry) }
}

test "the rules hold against an adversary that wipes machines" (seed: Int) {
  play(seed, changes_registry: each(false, true), wipes: each(:minority, :anybody))
}

test "the rules hold in a fixed run of games with wipes" {
  set_time_limit(120s)
  (changes_registry, wipes) = (each(false, true), each(Wipes.minority, Wipes.anybody))
  for seed in 0..300 { play(seed, changes_registry, wipes) }
}

// Delivers the write's proposals and the votes for them, while every other packet is held back.
fn Game.write_in_one_round_trip(edit self) {
  write = Command.write(@writes)
  @writes += 1
  var ticket = @cluster.wire.next_ticket()
  @order(@leaders[0], :submit(write))
  for _ in 0..2 {
    end = @cluster.wire.next_ticket()
    for sent in ticket..end { @deliver(sent) }
    ticket = end
  }

  expect @cluster.log.values().has(write)
}

// This needs no clock, so it covers any delays.
test "a lone leader's write needs one round trip, wherever its changes have got to" (seed: Int) {
  changes_registry = each(false, true)
  var game = Game(seed, max_leaders: 1)
  game.calm_down()
  for _ in 0..200 {
    match game.rng.below(40) {
      0..=1 => game.change_voters()
      2 => game.order(game.leaders[0], :beat)
      3 if changes_registry => game.change_registry()
      else => game.move_packet()
    }

    var trial = copy game
    trial.write_in_one_round_trip()
    if game.rng.below(20) == 0 { game = trial }
  }

  game.check_rules()
}
