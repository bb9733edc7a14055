// The messages that are on their way. Whoever drives the nodes decides when each one arrives, and
// how often.
import ./messages { Message, Notice }
import ./rounds { NodeId }

// Packets are numbered in the order that they were sent.
pub type Ticket = Size

pub data Packet { to: NodeId, message: Message }

pub type Wire {
  // The registry's addresses, which every node knows and which never change.
  pub readonly registry: List<NodeId>,
  pub readonly in_flight: Map<Ticket, Packet>,
  pub readonly next_ticket: Ticket,
  // Those that the operator hasn't read yet.
  notices: List<Notice>,
}

pub fn Wire.new(registry: [NodeId]) -> Wire {
  Wire { registry, in_flight: Map(), next_ticket: 0, notices: [] }
}

pub fn Wire.send(edit self, recipients: [NodeId], message: Message) {
  for to in recipients {
    @in_flight[@next_ticket] = Packet { to, message }
    @next_ticket += 1
  }
}

pub fn Wire.discard(edit self, ticket: Ticket) { _ = @in_flight.swap_remove(ticket) }

pub fn Wire.announce(edit self, take notice: Notice) { @notices.push(notice) }

pub fn Wire.take_notices(edit self) -> List<Notice> { replace(edit @notices, []) }
