// All the nodes, the wire between them, and what the operator knows: the rosters, the chosen log
// and which machines can go. Its driver decides what happens next, so there's no time or chance
// here.
import ./leader { Leader }
import ./messages { Message, Notice }
import ./registrar { Registrar }
import ./rounds { Command, NodeId, Roster, Round, no_round }
import ./voter { Voter }
import ./wire { Ticket, Wire }

type Node = registrar(Registrar) | leader(Leader) | voter(Voter)

// What a leader can be made to do, apart from receiving a message.
pub type Order = beat | open_round | submit(Command) | crash

pub type Cluster {
  // By id. The registry comes first, then the leaders, then the voters.
  nodes: List<Node>,
  pub readonly wire: Wire,
  // The voters of each roster, by version.
  pub readonly rosters: List<List<NodeId>> = [],
  pub readonly log: Map<Size, Command>,
  // The highest round that has retired the groups before it.
  pub readonly floor: Round = no_round,
  // In the order that they became so.
  pub readonly disposable: Set<NodeId>,
}

pub fn Cluster.new(registrars: Size, leaders: Size) -> Cluster {
  registry = List.filled_by(registrars, id => NodeId(id))
  leader_ids = List.filled_by(leaders, rank => NodeId(registrars + rank))
  var nodes = List<Node>()
  for id in registry { nodes.push(:registrar(Registrar(id))) }
  for id in leader_ids { nodes.push(:leader(Leader(id, leader_ids))) }
  Cluster { nodes, wire: Wire(registry), log: Map(), disposable: Set() }
}

pub fn Cluster.leader(self, id: NodeId) -> read Leader {
  :leader(leader) = @nodes[id] else panic("the node isn't a leader")
  leader
}

// Adds a machine with an empty disk.
pub fn Cluster.add_voter(edit self) -> NodeId {
  id = @nodes.size
  @nodes.push(:voter(Voter(id)))
  id
}

// Every round that's opened from now on has these voters.
pub fn Cluster.set_voters(edit self, voters: [NodeId]) {
  require every voter in voters { not @disposable.has(voter) }

  @rosters.push(voters)
}

pub fn Cluster.order(edit self, id: NodeId, order: Order) -> List<Notice> {
  require @rosters.size > 0

  roster = Roster { version: @rosters.size - 1, voters: @rosters[@rosters.size - 1] }
  :leader(leader) = edit @nodes[id] else panic("the node isn't a leader")
  match order {
    :beat => leader.beat(roster, edit @wire)
    :open_round => leader.open_round(roster, edit @wire)
    :submit(command) => leader.submit(command, edit @wire)
    :crash => leader.crash()
  }

  @read_notices()
}

// The packet stays in flight until it's discarded, so it can be delivered again.
pub fn Cluster.deliver(edit self, ticket: Ticket) -> List<Notice> {
  packet = @wire.in_flight[ticket]
  @nodes[packet.to].receive(packet.message, edit @wire)
  @read_notices()
}

pub fn Cluster.discard(edit self, ticket: Ticket) { @wire.discard(ticket) }

fn Node.receive(edit self, message: Message, edit wire: Wire) {
  match edit self {
    :leader(leader) => leader.receive(message, edit wire)
    :registrar(registrar) => match message {
      :register(group) => registrar.register(group, edit wire)
      :retire(round) => registrar.retire(round, edit wire)
      :heartbeat(round) => registrar.hear_heartbeat(round, edit wire)
      else => panic("a registry node was sent a message for another role")
    }
    :voter(voter) => match message {
      :consult(asked) => voter.consult(asked, edit wire)
      :propose(proposal) => voter.vote(proposal, edit wire)
      else => panic("a voter was sent a message for another role")
    }
  }
}

fn Cluster.read_notices(edit self) -> List<Notice> {
  notices = @wire.take_notices()
  for notice in notices {
    if notice is :chosen(proposal) { @log[proposal.slot] = proposal.command }
    if notice is :retired(round) and round > @floor { @raise_floor(round) }
  }

  notices
}

// A machine can go once no roster from the floor's onward has it.
fn Cluster.raise_floor(edit self, round: Round) {
  for version in @floor.version..round.version {
    for voter in @rosters[version] {
      is_needed = @rosters[round.version..].any(voters => voters.has(voter))
      if not is_needed { @disposable.add(voter) }
    }
  }

  @floor = round
}
