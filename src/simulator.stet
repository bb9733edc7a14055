// Runs a script on a cluster, with a clock, a network and a client.
import ./client { Client }
import ./cluster { Cluster }
import ./leader { patience }
import ./network { Arrival, Network }
import ./node { Order, Role }
import ./packets { Ticket }
import ./prefetch
import ./records { Choice, Machine }
import ./rounds { NodeId, Proposal, is_majority, no_round }
import ./safety
import ./script { Goal, Line, Script, Step, Target }
import ./timeline { Detail, Timeline }

// A wait is given up after this many beats with no progress, beyond those that an election takes.
const stall_beats = 1000

// What makes a node take a step.
type Event = order(leader: NodeId, order: Order) | arrival(Ticket) | wipe(NodeId) | catch_up(NodeId)

pub type Ending =
  | settled
  | stalled(Line?)  // at an `until`, or else after the last line

pub type Simulator {
  pub readonly cluster: Cluster,
  pub readonly client: Client,
  pub readonly timeline: Timeline,
  network: Network,
  // Every node, by id.
  pub readonly machines: List<Machine>,
  // The newest node of each name.
  ids: Map<Text, NodeId>,
  leaders: List<NodeId>,
  pub readonly now: Int = 0,
  // When each roster was asked for, by version.
  pub readonly roster_ticks: List<Int> = [],
  // When each registry was asked for, by id.
  pub readonly registry_ticks: List<Int> = [0],
  // By slot, up to the highest that's been chosen.
  pub readonly choices: List<Choice?> = [],
  last_beat: Int = 0,
  beats_without_progress: Int = 0,
}
  claim records.has_only_writes_of(@client, @cluster)
  claim records.choices_are_true(@choices, @client, @cluster)
  claim every slot, _ in @cluster.log { records.is_noted(@choices, slot) }
  claim records.are_switched_off(@machines, @cluster.disposable.keys())
  claim @machines.size == @cluster.node_count()
    and @roster_ticks.size == @cluster.wire.bulletin.rosters.size
  claim @registry_ticks.size == @cluster.wire.bulletin.registries.size
  claim every method {
    every number, write in old @client.writes {
      number < @client.writes.size and @client.writes[number].text == write.text
    }
  }
  // A tick that's been noted never changes.
  claim every method {
    (old @roster_ticks).is_prefix_of(@roster_ticks)
      and (old @registry_ticks).is_prefix_of(@registry_ticks)
      and (every slot, entry in old @choices {
        entry is none or (slot < @choices.size and @choices[slot] == entry)
      })
      and every id, machine in old @machines {
        id < @machines.size
          and (machine.disposable_at is none
            or @machines[id].disposable_at == machine.disposable_at)
      }
  }

// Whatever it has noted since `before` has the present tick.
spec fn Simulator.is_at_tick_of(self, before: Simulator) -> Bool {
  @now == before.now
    and @roster_ticks == before.roster_ticks
    and @registry_ticks == before.registry_ticks
    and @client.has_same_writes(before.client)
    and records.choices_are_stamped(@choices, before.choices, @now)
    and records.machines_are_stamped(@machines, before.machines, @now)
}

pub fn Simulator.new(script: Script, seed: Int, detail: Detail) -> Simulator {
  claim result.client.asked_count() == 0

  names = script.registry + script.leaders
  Simulator {
    cluster: Cluster(script.registry.size, script.leaders.size),
    client: Client(),
    timeline: Timeline(detail),
    network: Network(seed),
    machines: names.map(name => Machine { name }),
    ids: Map.of_pairs(List.filled_by(names.size, id => (copy names[id], NodeId(id)))),
    leaders: List.filled_by(script.leaders.size, rank => NodeId(script.registry.size + rank)),
  }
}

// When each of the cluster's lists was asked for.
pub fn Simulator.list_ticks(self, role: Role) -> [Int] {
  match role {
    :voter => @roster_ticks
    :registrar => @registry_ticks
  }
}

// What "Settled" promises, in the cluster's terms.
pub spec fn Simulator.is_settled(self) -> Bool {
  log = @cluster.log
  (every number in 0..@client.writes.size {
    any slot in 0..log.size { log.get(slot) == :write(number) }
  })
    and (every slot in 0..log.size { log.has(slot) })
    and @cluster.wire.bulletin.installed == @cluster.wire.bulletin.registries.size - 1
    and @needs_only_last(@cluster.wire.bulletin.rosters)
    and @needs_only_last(@cluster.wire.bulletin.registries)
}

spec fn Simulator.needs_only_last(self, lists: [List<NodeId>]) -> Bool {
  every members in lists {
    every id in members { @cluster.disposable.has(id) or lists[lists.size - 1].has(id) }
  }
}

// If the step is a write, the client has a write with its text.
pub spec fn Simulator.has_made(self, step: Step) -> Bool {
  if step is :write(text) {
    any write in @client.writes { write.text == text }
  }
}

pub fn Simulator.run(edit self, lines: [Line]) -> Ending {
  spec asked = (old @client).asked_count() + lines.sum(line => line.step.write_count())
  claim @client.writes.size <= asked
  claim if result is :settled {
    every line in lines { @has_made(line.step) }
  }

  claim if result is :settled { @is_settled() and @client.writes.size == asked }

  for done, line in lines {
    invariant @client.asked_count()
      == (old @client).asked_count() + lines[..done].sum(each => each.step.write_count())

    @timeline.add(@now, "> {line.text}")
    if not @perform(line.step) { return :stalled(line) }
  }

  if @run_until(:settled) { :settled } else { :stalled(none) }
}

// Returns false if it gave up waiting.
fn Simulator.perform(edit self, step: Step) -> Bool {
  claim @client.asked_count() == (old @client).asked_count() + step.write_count()
  claim @has_made(step)

  match step {
    :voters(names) => @change_voters(names)
    :registry(names) => @change_registry(names)
    :write(text) => @submit(@client.write(text, @now))
    :stream(count, gap) => @client.start_stream(count, gap, @now)
    :wait(ticks) => @run_for(ticks)
    :until(goal) => return @run_until(goal)
    :crash(targets) => for id in @resolve(targets) { @crash(id) }
    :restart(targets) => for id in @resolve(targets) { @restart(id) }
    :wipe(names) => for name in names { @wipe(@ids[name]) }
    :isolate(targets) => @network.isolate(@resolve(targets))
    :heal => @network.heal()
    :campaign(name) => @order(@ids[name], :open_round)
    :delay(delay) => @network.delay = delay
    :loss(share) => @network.loss = share
    :duplicate(share) => @network.duplicate = share
  }

  true
}

fn Simulator.change_voters(edit self, names: [Text]) {
  claim @roster_ticks == old @roster_ticks + [old @now]

  var voters = List<NodeId>()
  for name in names { voters.push(@machine_named(name, :voter)) }

  @cluster.set_voters(voters)
  @roster_ticks.push(@now)
  openers = if @roster_ticks.size == 1 { [@leaders[0]] } else { @active_leaders() }
  for leader in openers { @order(leader, :open_round) }
}

fn Simulator.change_registry(edit self, names: [Text]) {
  claim @registry_ticks == old @registry_ticks + [old @now]

  var members = List<NodeId>()
  for name in names { members.push(@machine_named(name, :registrar)) }

  @cluster.add_registry(members)
  @registry_ticks.push(@now)
  for leader in copy @leaders { @order(leader, :change_registry) }
}

// A machine that's been disposed of is gone for good, so its name goes to a new one.
fn Simulator.machine_named(edit self, name: Str, role: Role) -> NodeId {
  if @ids.get(name) is some(id) and not @cluster.disposable.has(id) { return id }
  id = @cluster.add_machine(role)
  @machines.push(Machine { name })
  @ids[name] = id
  id
}

fn Simulator.active_leaders(self) -> List<NodeId> {
  @leaders.filter(id => @cluster.leader(id).stage() is not none)
}

// Of those that think they lead, the one with the highest round. One that's stranded comes last,
// since the others can go on without outbidding it.
fn Simulator.current_leader(self) -> NodeId? {
  active = @active_leaders()
  active.max_by(id => (not @is_stranded(id), @cluster.leader(id).highest))
}

// It has yet to register its round, and is cut off from the majority that would record it.
fn Simulator.is_stranded(self, leader: NodeId) -> Bool {
  registry = @cluster.wire.bulletin.registry()
  @cluster.leader(leader).stage() == :opened
    and not is_majority(registry.filter(id => @network.connects(leader, id)), registry)
}

fn Simulator.resolve(edit self, targets: [Target]) -> List<NodeId> {
  var nodes = List<NodeId>()
  for target in targets {
    match target {
      :node(name) => nodes.push(@ids[name])
      :leader => match @current_leader() {
        some(id) => nodes.push(id)
        none => @timeline.add(@now, "nobody is leading")
      }
      :all => for id in 0..@machines.size { nodes.push(id) }
    }
  }

  nodes
}

fn Simulator.crash(edit self, id: NodeId) {
  if not @machines[id].is_up { return }
  if @leaders.has(id) { @order(id, :crash) }
  @machines[id].is_up = false
  @timeline.add(@now, "{@machines[id].name} crashes")
}

fn Simulator.restart(edit self, id: NodeId) {
  if @machines[id].is_up or @cluster.disposable.has(id) { return }
  @machines[id].is_up = true
  @timeline.add(@now, "{@machines[id].name} restarts")
}

fn Simulator.wipe(edit self, id: NodeId) {
  if @cluster.disposable.has(id) { return }
  @machines[id].is_up = true
  @timeline.add(@now, "{@machines[id].name} restarts with an empty disk")
  @step(:wipe(id))
}

fn Simulator.submit(edit self, write: Size) {
  proved require write < @client.writes.size

  for leader in copy @leaders { @order(leader, :submit(:write(write))) }
}

spec fn Simulator.may_give(self, order: Order) -> Bool {
  if order is :submit(command) { command is :write(number) and number < @client.writes.size }
}

fn Simulator.order(edit self, leader: NodeId, order: Order) {
  proved require @may_give(order)
  claim @is_at_tick_of(old self)

  if @machines[leader].is_up { @step(:order(leader, order)) }
}

fn Simulator.run_for(edit self, ticks: Int) {
  end = @now + ticks
  while @next_tick() <= end { @advance() }
  @now = end
}

// Stops at the very event that reaches the goal, so that the next line acts before anything else.
fn Simulator.run_until(edit self, goal: Goal) -> Bool {
  claim @client.asked_count() == (old @client).asked_count()
  claim if result and goal is :settled {
    @is_settled() and @client.writes.size == @client.asked_count()
  }

  @beats_without_progress = 0
  while not @has_reached(goal) {
    if @beats_without_progress >= stall_beats + patience(@leaders.size) { return false }
    @advance()
  }

  true
}

fn Simulator.has_reached(self, goal: Goal) -> Bool {
  match goal {
    :stage(wanted) => @current_leader() is some(id)
      and @cluster.leader(id).stage() is some(stage)
      and Int(stage) >= Int(wanted)
    :frozen => @cluster.frozen_count == @cluster.wire.bulletin.registries.size - 1
    :installed => not @cluster.wire.bulletin.is_changing_registry()
    :settled => @is_idle() and @client.next_tick() is none
  }
}

// Whether every write so far is chosen, with no gap, and the latest voters and registry are all
// that's needed.
fn Simulator.is_idle(self) -> Bool {
  claim if result { @is_settled() }

  prove @cluster.log.size != @choices.size
      or every slot in 0..@choices.size { @cluster.log.has(slot) } by {
    pigeonhole_in_range(@cluster.log.keys(), slot => slot, 0, @choices.size)
  }

  @client.waiting_count() == 0
    and @cluster.log.size == @choices.size
    and @cluster.floor != no_round
    and @cluster.floor.version == @cluster.wire.bulletin.rosters.size - 1
    and not @cluster.wire.bulletin.is_changing_registry()
}

fn Simulator.next_beat(self) -> Int { max(@last_beat + 2 * @network.delay.high + 1, @now) }

fn Simulator.next_tick(self) -> Int {
  var tick = @next_beat()
  if @network.next_tick() is some(arrival) { tick = min(tick, arrival) }
  if @client.next_tick() is some(write) { tick = min(tick, write) }
  tick
}

// Runs the next event. Within a tick, packets come first, then streams' writes, then the beat.
fn Simulator.advance(edit self) {
  claim @client.asked_count() == (old @client).asked_count()

  @now = @next_tick()
  if @network.next_tick() == @now {
    @deliver_next()
  } else if @client.next_tick() == @now {
    @submit(@client.write_from_stream())
  } else {
    @last_beat = @now
    is_between_writes = @is_idle() and @client.next_tick() is not none
    @beats_without_progress = if is_between_writes { 0 } else { @beats_without_progress + 1 }
    @catch_up_wiped_members()
    for leader in copy @leaders { @order(leader, :beat) }
  }
}

// While nobody is leading, there's no heartbeat to make them ask for their records again.
fn Simulator.catch_up_wiped_members(edit self) {
  claim @is_at_tick_of(old self)

  if @leaders.any(id => @cluster.leader(id).stage() is not none) { return }
  members = @cluster.wire.bulletin.registries[@cluster.wire.bulletin.installed]
  wiped = members.filter(id => @machines[id].is_up and @cluster.wire.bulletin.disk(id) > 0)
  for id in wiped { @step(:catch_up(id)) }
}

fn Simulator.deliver_next(edit self) {
  arrival = @network.pop_arrival() else panic("no packet is due")
  prefetch.load_ahead(arrival, @network, @cluster)
  packet = @cluster.wire.in_flight.at(arrival.ticket)
  is_heard = @machines[packet.to].is_up and @network.connects(packet.message.sender(), packet.to)
  @timeline.add_message(@now, packet.to, packet.message, @machines, is_lost: not is_heard)
  if is_heard { @step(:arrival(arrival.ticket)) }
  if arrival.is_last { @cluster.discard(arrival.ticket) }
}

// Has one node take a step, and deals with all that it sends and announces.
fn Simulator.step(edit self, event: Event) {
  proved require if event is :order(_, order) { @may_give(order) }
  claim @is_at_tick_of(old self)

  first_ticket = @cluster.wire.next_ticket()
  switched_off_count = @cluster.disposable.size
  notices = match event {
    :order(leader, order) => @cluster.order(leader, order)
    :arrival(ticket) => @cluster.deliver(ticket)
    :wipe(id) => {
      @cluster.wipe(id)
      []
    }
    :catch_up(id) => {
      @cluster.catch_up_after_wipe(id)
      []
    }
  }

  dispatch(first_ticket, @now, @machines, edit @cluster, edit @network, edit @timeline)
  if notices.is_empty() { return }

  waiting_count = @client.waiting_count()
  records.note_choices(
    notices,
    @cluster,
    @machines,
    @now,
    edit @choices,
    edit @client,
    edit @timeline,
  )
  if @client.waiting_count() < waiting_count { @beats_without_progress = 0 }
  records.switch_off(@cluster.disposable, switched_off_count, @now, edit @machines, edit @timeline)

  if notices.first_where(notice => notice is :consulted(_)) is some(notice) {
    for write in @client.waiting_writes() { @order(notice.sender(), :submit(:write(write))) }
  }

  if notices.any(notice => notice is :installed(_, _)) {
    @beats_without_progress = 0
    for leader in copy @leaders { @order(leader, :follow_registry) }
  }
}

// Gives the network every packet from this ticket on.
fn dispatch(
  first: Ticket,
  now: Int,
  machines: [Machine],
  edit cluster: Cluster,
  edit network: Network,
  edit timeline: Timeline,
) {
  claim cluster.has_only_lost_packets_since(old cluster)

  for ticket in first..cluster.wire.next_ticket() {
    if network.carry(ticket, now) { continue }
    packet = cluster.wire.in_flight.at(ticket)
    timeline.add_message(now, packet.to, packet.message, machines, is_lost: true)
    cluster.discard(ticket)
  }
}

// Whatever a majority of any group votes for is a no-op, or a write that the client has made.
pub proof fn only_writes_are_chosen(run: Simulator, chosen: Proposal) {
  require run.cluster.wire.past.is_chosen(chosen)
  claim if chosen.command is :write(number) { number < run.client.writes.size }

  // The cluster chooses only what it's given, and it's given only the client's writes.
  safety.only_requests_are_chosen(run.cluster.wire.past, chosen)
}
