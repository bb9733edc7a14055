// A node of any kind. It passes each order or message on to its leader, registry node or voter.
import ./leader { Leader, leader_still_fits }
import ./messages { Message, Notice }
import ./progress { Progress }
import ./protocol { Past }
import ./registrar { Registrar, registrar_still_fits }
import ./rounds { Command, NodeId, Round }
import ./voter { Voter }
import ./wire { Wire }

// There may be thousands of voters, and a leader is many times the size of one.
pub type Node = registrar(Registrar) | leader(Box<Leader>) | voter(Voter)

pub spec fn Node.fits(self, id: NodeId, past: Past) -> Bool {
  opaque

  match self {
    :registrar(registrar) => registrar.id == id and registrar.fits(past)
    :leader(leader) => leader.id == id and leader.fits(past)
    :voter(voter) => voter.id == id and voter.fits(past)
  }
}

pub spec fn Node.writing_round(self) -> Round? {
  if self is :leader(leader) { leader.writing_round() } else { none }
}

// The kinds of machine that can be replaced.
pub type Role = voter | registrar

pub fn Node.role(self) -> Role? {
  match self {
    :registrar(_) => :registrar
    :leader(_) => none
    :voter(_) => :voter
  }
}

pub spec fn Node.is_empty(self) -> Bool {
  match self {
    :registrar(registrar) => registrar.has_no_records()
    :leader(_) => false
    :voter(voter) => voter.has_no_votes()
  }
}

// A voter or a registry node that has stored nothing.
pub fn Node.is_blank(self) -> Bool {
  match self {
    :registrar(registrar) =>
      registrar == Registrar(registrar.id) or registrar == Registrar.founder(registrar.id)
    :leader(_) => false
    :voter(voter) => voter == Voter(voter.id)
  }
}

pub fn Node.wiped(id: NodeId, role: Role, progress: Progress) -> Node {
  claim result.role() == role and result.is_empty()
  claim every past: Past {
    if past.is_lawful() and progress.fits(past) and past.has_new_disk(id) { result.fits(id, past) }
  }

  match role {
    :voter => :voter(Voter.wiped(id, progress))
    :registrar => :registrar(Registrar.wiped(id, progress.requests))
  }
}

// What a leader can be made to do, apart from receiving a message.
pub type Order = beat | open_round | change_registry | follow_registry | submit(Command) | crash

pub fn Node.obey(edit self, order: Order, edit wire: Wire, id: ProofOnly<NodeId>) {
  proved require @fits(id, wire.past)
  proved require if order is :submit(command) { wire.past.is_genuine(command) }
  claim @fits(id, wire.past) and wire.past.is_step_of(id, old wire.past)
  claim @role() == (old self).role()
  claim if (old self).writing_round() is some(round) and order is not :crash {
    @writing_round() == round
      and if order is :submit(command) { wire.past.has_proposed(round, command) }
  }

  :leader(leader) = edit self else panic("the node isn't a leader")
  match order {
    :beat => leader.beat(edit wire)
    :open_round => leader.open_round(edit wire)
    :change_registry => leader.change_registry(edit wire)
    :follow_registry => leader.follow_registry(edit wire)
    :submit(command) => leader.submit(command, edit wire)
    :crash => leader.crash()
  }
}

pub fn Node.receive(edit self, message: Message, edit wire: Wire, id: ProofOnly<NodeId>) {
  proved require @fits(id, wire.past), wire.past.sent(message)
  claim @fits(id, wire.past) and wire.past.is_step_of(id, old wire.past)
  claim @role() == (old self).role()
  claim if message is :propose(proposal) and not (old wire.past).is_closed(proposal.round) {
    wire.past.has_voted(id, proposal)
  }

  match edit self {
    :leader(leader) => leader.receive(message, edit wire)
    :registrar(registrar) => match message {
      :register(registry, group) => registrar.register(registry, group, edit wire)
      :retire(registry, round) => registrar.retire(registry, round, edit wire)
      :heartbeat(registry, round) => registrar.hear_heartbeat(registry, round, edit wire)
      :freeze(leader, registry) => registrar.freeze(leader, registry, edit wire)
      :install(handover) => registrar.install(handover, edit wire)
      :fetch(member, registry) => registrar.send_missed_handover(member, registry, edit wire)
      :fetched(handover) => registrar.take_handover(handover)
      :recover(member, registry) => registrar.send_wiped_records(member, registry, edit wire)
      :recovered(handover, inherited) =>
        registrar.take_wiped_records(handover, inherited, edit wire)
      else => panic("a registry node was sent a message for another role")
    }
    :voter(voter) => match message {
      :consult(asked) => voter.consult(asked, edit wire)
      :propose(proposal) => voter.vote(proposal, edit wire)
      else => panic("a voter was sent a message for another role")
    }
  }
}

// Each node's state accounts for what it has said, and nobody else has said anything.
pub spec fn are_in_step(nodes: [Node], past: Past) -> Bool {
  opaque

  (every id, node in nodes { node.fits(id, past) })
    and (every message: Message {
      if past.sent(message) { message.sender() < nodes.size }
    })
    and (every notice: Notice {
      if past.announced(notice) { notice.sender() < nodes.size }
    })
}

// What one node says doesn't disturb the others.
pub proof fn step_keeps_all(
  nodes: [Node],
  actor: NodeId,
  changed: Node,
  before: Past,
  after: Past,
) {
  require actor < nodes.size, are_in_step(nodes, before), changed.fits(actor, after)
  require after.is_step_of(actor, before), after.is_lawful()
  claim are_in_step(nodes.with_item_at(actor, changed), after)

  prove every id, node in nodes {
    if id != actor { node.fits(id, after) }
  } by {
    node_still_fits(node, id, before, after)
  }
}

// Nor does anything that the operator does.
pub proof fn silence_keeps_all(nodes: [Node], before: Past, after: Past) {
  require are_in_step(nodes, before), after.extends(before), after.is_lawful()
  require identical(after.messages, before.messages), identical(after.notices, before.notices)
  claim are_in_step(nodes, after)

  prove every id, node in nodes { node.fits(id, after) } by {
    node_still_fits(node, id, before, after)
  }
}

proof fn node_still_fits(node: Node, id: NodeId, before: Past, after: Past) {
  require node.fits(id, before), after.is_without(id, before), after.is_lawful()
  claim node.fits(id, after)

  if node is :leader(leader) { leader_still_fits(leader, before, after) }
  if node is :registrar(registrar) { registrar_still_fits(registrar, before, after) }
}
