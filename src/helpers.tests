// Shorthand that the nodes' tests share.
import ./messages { Message }
import ./packets { Packet }
import ./rounds { Proposal, Round }
import ./wire { Wire }

// A round of leader 9.
pub fn round(attempt: Size) -> Round { Round { version: 0, attempt, leader: 9 } }

// Oldest first.
pub fn in_flight(wire: Wire) -> List<Packet> {
  wire.in_flight.tickets().map(ticket => copy wire.in_flight.at(ticket))
}

pub fn last_sent(wire: Wire) -> Message { wire.in_flight.at(wire.next_ticket() - 1).message }

pub fn proposal(attempt: Size, slot: Size, write: Size) -> Proposal {
  Proposal { round: round(attempt), slot, command: :write(write) }
}
