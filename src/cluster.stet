// All the nodes, the wire between them, and the records that the operator keeps from their notices:
// the chosen log and which machines can go. No node reads those. What the operator tells the nodes
// is in bulletin.stet. The cluster's driver decides what happens next, so there's no time or chance
// here.
import ./leader { Leader }
import ./messages { Notice }
import ./node { Node, Order, Role, are_in_step, silence_keeps_all, step_keeps_all }
import ./packets { Ticket }
import ./protocol { Past, copies_last }
import ./registrar { Registrar }
import ./rounds { Command, NodeId, Proposal, RegistryId, Round, no_round }
import ./safety
import ./voter { Voter }
import ./wire { Wire }

pub type Cluster {
  // By id. The first registry comes first, then the leaders, then the rest as they're added.
  pub readonly nodes: List<Node>,
  pub readonly wire: Wire,
  pub readonly log: Map<Size, Command>,
  // The highest round that has retired the groups before it.
  pub readonly floor: Round = no_round,
  // How many of the registries some leader has frozen.
  pub readonly frozen_count: Size = 0,
  // In the order that they became so.
  pub readonly disposable: Set<NodeId>,
}
  // A slot of the log never changes, and a majority of some group has voted for what it holds.
  claim every method {
    every slot, command in old @log { @log.get(slot) == command }
  }
  claim every slot, command in @log {
    any round: Round {
      @wire.past.announced(:chosen(Proposal { round, slot, command }))
    }
  }
  // A disposable machine is in no roster but those whose groups have been retired.
  claim every method {
    @floor >= old @floor and every machine in old @disposable { @disposable.has(machine) }
  }
  claim @floor == no_round or @wire.past.announced(:retired(@floor))
  claim @floor == no_round or @floor.version < @wire.bulletin.rosters.size
  claim are_released(@wire.bulletin.rosters, @floor.version, @disposable)
  // The same goes for the registries, from the installed one onward.
  claim every method { @wire.bulletin.installed >= old @wire.bulletin.installed }
  claim @wire.bulletin.installed == 0 or any leader: NodeId {
    @wire.past.announced(:installed(leader, @wire.bulletin.installed))
  }
  claim are_released(@wire.bulletin.registries, @wire.bulletin.installed, @disposable)
  claim all_have_role(@wire.bulletin.rosters, :voter, @nodes)
    and all_have_role(@wire.bulletin.registries, :registrar, @nodes)
  claim are_in_step(@nodes, @wire.past)

// No list from `first_live` onward has a disposable machine. Every other machine of the earlier
// lists is disposable, so none is overlooked.
spec fn are_released(lists: [List<NodeId>], first_live: Size, disposable: Set<NodeId>) -> Bool {
  first_live <= lists.size
    and (every machine in disposable {
      every live in first_live..lists.size { not lists[live].has(machine) }
    })
    and every earlier in 0..first_live {
      every machine in lists[earlier] {
        disposable.has(machine) or any live in first_live..lists.size { lists[live].has(machine) }
      }
    }
}

spec fn all_have_role(lists: [List<NodeId>], role: Role, nodes: [Node]) -> Bool {
  every members in lists {
    every id in members { id < nodes.size and nodes[id].role() == role }
  }
}

pub spec fn Cluster.node_count(self) -> Int { @nodes.size }

pub spec fn Cluster.writing_round(self, leader: NodeId) -> Round? {
  if leader < @nodes.size { @nodes[leader].writing_round() } else { none }
}

// Each choice that the notices report has been made, and is in the log.
pub spec fn Cluster.bears_out(self, notices: [Notice]) -> Bool {
  every notice in notices {
    if notice is :chosen(chosen) {
      @wire.past.announced(notice) and @log.get(chosen.slot) == chosen.command
    }
  }
}

// These notices account for all that the log has gained, and any disposal, since `before`.
pub spec fn Cluster.reports(self, notices: [Notice], before: Cluster) -> Bool {
  (not notices.is_empty() or identical(@disposable, before.disposable))
    and @bears_out(notices)
    and every slot, _ in @log {
      before.log.has(slot)
        or any notice in notices { notice is :chosen(chosen) and chosen.slot == slot }
    }
}

// Nodes have acted since `before`, and the operator has asked for no change.
pub spec fn Cluster.has_run_on_from(self, before: Cluster) -> Bool {
  @wire.past.extends(before.wire.past)
    and @wire.past.asks_no_replaced_registry(before.wire.past)
    and @wire.bulletin.rosters == before.wire.bulletin.rosters
    and @wire.bulletin.registries == before.wire.bulletin.registries
    and @nodes.size == before.nodes.size
    and (@wire.bulletin.installed == before.wire.bulletin.installed
      or @wire.past.is_held(@wire.bulletin.installed))
    and (@floor == before.floor or @wire.past.has_stored_copy(@floor))
    and before.disposable.keys().is_prefix_of(@disposable.keys())
}

pub spec fn Cluster.has_only_lost_packets_since(self, before: Cluster) -> Bool {
  identical(self, Cluster { ..before, wire: @wire }) and identical(@wire.past, before.wire.past)
}

pub fn Cluster.new(registrars: Size, leaders: Size) -> Cluster {
  claim result.node_count() == registrars + leaders
  claim result.wire.bulletin.rosters.is_empty()
    and result.log.is_empty()
    and result.disposable.is_empty()
  claim every command: Command { not result.wire.past.requests.has(command) }

  registry = List.filled_by(registrars, id => NodeId(id))
  leader_ids = List.filled_by(leaders, rank => NodeId(registrars + rank))
  var nodes = List<Node>()
  for id in registry { nodes.push(:registrar(Registrar.founder(id))) }
  for id in leader_ids { nodes.push(:leader(Box.of(Leader(id, leader_ids)))) }
  Cluster { nodes, wire: Wire(registry), log: Map(), disposable: Set() }
}

pub fn Cluster.leader(self, id: NodeId) -> read Leader {
  :leader(leader) = @nodes[id] else panic("the node isn't a leader")
  leader
}

// The rosters or the registries, in the order that they were asked for.
pub fn Cluster.lists(self, role: Role) -> [List<NodeId>] {
  match role {
    :voter => @wire.bulletin.rosters
    :registrar => @wire.bulletin.registries
  }
}

// Adds a machine with an empty disk.
pub fn Cluster.add_machine(edit self, role: Role) -> NodeId {
  id = @nodes.size
  @nodes.push(match role {
    :voter => :voter(Voter(id))
    :registrar => :registrar(Registrar(id))
  })

  id
}

// Swaps a machine's disk for an empty one. If the old one was empty too, it has lost nothing.
pub fn Cluster.wipe(edit self, id: NodeId) {
  claim @has_run_on_from(old self) and identical(@log, old @log)
  claim identical(@wire.past.requests, old @wire.past.requests)

  // It's as good as new, or else made from nothing but its role and the leaders' progress.
  claim @nodes[id].is_empty()
  claim @nodes[id].is_blank()
    or ((old @nodes[id]).role() is some(role)
      and identical(@nodes[id], Node.wiped(id, role, old @wire.bulletin.progress)))

  role = @nodes[id].role() else panic("a leader can't be wiped")
  @wire.swap_disk(id)
  proof silence_keeps_all(@nodes, old @wire.past, @wire.past)
  prove @wire.past.has_new_disk(id)
  if not @nodes[id].is_blank() { @nodes[id] = Node.wiped(id, role, @wire.bulletin.progress) }
  @catch_up_after_wipe(id)
}

// Has a wiped registry node ask for the records that it lacks.
pub fn Cluster.catch_up_after_wipe(edit self, id: NodeId) {
  claim @has_run_on_from(old self) and identical(self, Cluster { ..old self, wire: @wire })
  claim identical(@wire.past.requests, old @wire.past.requests)

  if @nodes[id] is :registrar(registrar) { registrar.catch_up_after_wipe(edit @wire) }
  proof step_keeps_all(@nodes, id, @nodes[id], old @wire.past, @wire.past)
}

// Asks for a registry to follow the last that was asked for.
// allow(slow-guard): it copies the members anyway, so checking their role costs no more than that
pub fn Cluster.add_registry(edit self, members: [NodeId]) {
  require members.all(member => member < @nodes.size and @nodes[member].role() == :registrar)
  proved require every member in members { not @disposable.has(member) }

  @wire.add_registry(members)
  proof silence_keeps_all(@nodes, old @wire.past, @wire.past)
}

// Every round that's opened from now on has these voters.
// allow(slow-guard): it copies the voters anyway, so checking their role costs no more than that
pub fn Cluster.set_voters(edit self, voters: [NodeId]) {
  require voters.all(voter => voter < @nodes.size and @nodes[voter].role() == :voter)
  proved require every voter in voters { not @disposable.has(voter) }

  @wire.add_roster(voters)
  proof silence_keeps_all(@nodes, old @wire.past, @wire.past)
}

pub fn Cluster.order(edit self, id: NodeId, order: Order) -> List<Notice> {
  require @wire.bulletin.rosters.size > 0
  claim @has_run_on_from(old self) and @reports(result, old self)
  claim every command: Command {
    @wire.past.requests.has(command)
      == ((old @wire.past.requests).has(command) or order == :submit(command))
  }

  // A leader that's writing proposes each write at once, and no order but a crash stops it.
  claim if (old self).writing_round(id) is some(round) and order is not :crash {
    @writing_round(id) == round
      and if order is :submit(command) { @wire.past.has_proposed(round, command) }
  }

  if order is :submit(command) { @note_request(command) }
  spec before = @wire.past
  @nodes[id].obey(order, edit @wire, proof_only(id))
  proof step_keeps_all(old @nodes, id, @nodes[id], before, @wire.past)
  @read_notices()
}

fn Cluster.note_request(edit self, command: Command) {
  claim identical(self, Cluster { ..old self, wire: @wire })
  claim identical(@wire.past, (old @wire.past).with_request(command))

  @wire.note_request(command)
  proof silence_keeps_all(@nodes, old @wire.past, @wire.past)
}

// The packet stays in flight until it's discarded, so it can be delivered again.
pub fn Cluster.deliver(edit self, ticket: Ticket) -> List<Notice> {
  claim @has_run_on_from(old self) and @reports(result, old self)
  claim identical(@wire.past.requests, old @wire.past.requests)

  // A leader's own changes of voters never make a voter refuse its writes.
  claim if (old @wire.in_flight).get(ticket) is some(sent)
      and sent.message is :propose(proposal)
      and (old self).writing_round(proposal.round.leader) == proposal.round
      and not (old @wire.past).has_rival(proposal.round) {
    @wire.past.has_voted(sent.to, proposal)
  }

  packet = copy @wire.in_flight.at(ticket)
  proof if packet.message is :propose(proposal) { only_rivals_close(self, proposal.round) }
  id = packet.to
  @nodes[id].receive(packet.message, edit @wire, proof_only(id))
  proof step_keeps_all(old @nodes, id, @nodes[id], old @wire.past, @wire.past)
  @read_notices()
}

pub fn Cluster.discard(edit self, ticket: Ticket) { @wire.discard(ticket) }

fn Cluster.read_notices(edit self) -> List<Notice> {
  claim identical(@wire.past, Past { ..old @wire.past, installed: @wire.bulletin.installed })
  claim identical(@nodes, old @nodes)
  claim @has_run_on_from(old self) and @reports(result, old self)

  if @wire.notices.is_empty() { return [] }
  notices = @wire.take_notices()
  for done, notice in notices {
    invariant @has_run_on_from(old self) and @reports(notices[..done], old self)
    invariant every other in notices { @wire.past.announced(other) and @wire.past.is_timely(other) }

    spec before = @wire.past
    prove before.announced(notice) and before.is_timely(notice)
    if notice is :chosen(proposal) { @record(proposal) }
    if notice is :retired(round) and round > @floor { @raise_floor(round) }
    if notice is :frozen(legacy) { @frozen_count = max(@frozen_count, legacy.registry + 1) }
    if notice is :installed(leader, registry) and registry > @wire.bulletin.installed {
      prove before.announced(:installed(leader, registry))
      @install(registry)
    }

    proof copies_last(before, @wire.past)
  }

  notices
}

fn Cluster.record(edit self, chosen: Proposal) {
  proved require @wire.past.announced(:chosen(chosen))
  claim identical(self, Cluster { ..old self, log: @log })
  claim @log.get(chosen.slot) == chosen.command
  claim every slot, _ in @log { slot == chosen.slot or (old @log).has(slot) }

  prove every earlier: Proposal {
    if @wire.past.announced(:chosen(earlier)) and earlier.slot == chosen.slot {
      earlier.command == chosen.command
    }
  } by {
    safety.one_command_per_slot(@wire.past, earlier, chosen)
  }

  @log[chosen.slot] = chosen.command
}

// A machine can go once no roster from the floor's onward has it.
fn Cluster.raise_floor(edit self, round: Round) {
  proved require @wire.past.announced(:retired(round)), round > @floor
  claim identical(self, Cluster { ..old self, floor: round, disposable: @disposable })
  claim (old @disposable).keys().is_prefix_of(@disposable.keys())

  release(
    @wire.bulletin.rosters[@floor.version..round.version],
    @wire.bulletin.rosters[round.version..],
    edit @disposable,
  )
  @floor = round
}

// A machine can go once no registry from the installed one onward has it.
fn Cluster.install(edit self, registry: RegistryId) {
  proved require any leader: NodeId { @wire.past.announced(:installed(leader, registry)) }
  proved require registry > @wire.bulletin.installed, @wire.past.is_held(registry)
  claim identical(self, Cluster { ..old self, wire: @wire, disposable: @disposable })
  claim identical(@wire.past, Past { ..old @wire.past, installed: registry })
  claim (old @disposable).keys().is_prefix_of(@disposable.keys())

  release(
    @wire.bulletin.registries[@wire.bulletin.installed..registry],
    @wire.bulletin.registries[registry..],
    edit @disposable,
  )
  @wire.install(registry)
  proof silence_keeps_all(@nodes, old @wire.past, @wire.past)
}

fn release(retired: [List<NodeId>], live: [List<NodeId>], edit disposable: Set<NodeId>) {
  claim (old disposable).keys().is_prefix_of(disposable.keys())
  claim every machine: NodeId {
    disposable.has(machine)
      == ((old disposable).has(machine)
        or (retired.any(members => members.has(machine))
          and not live.any(members => members.has(machine))))
  }

  for members in retired {
    for member in members {
      if not live.any(needed => needed.has(member)) { disposable.add(member) }
    }
  }
}

proof fn only_rivals_close(cluster: Cluster, round: Round) {
  claim if cluster.writing_round(round.leader) == round and cluster.wire.past.is_closed(round) {
    cluster.wire.past.has_rival(round)
  }
}
