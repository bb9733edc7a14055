// The packets that are in flight, by ticket. A busy run sends a hundred million, and most go soon
// after they're sent, so they're kept in order and seldom hashed.
import ./messages { Message }
import ./rounds { NodeId }

// Packets are numbered in the order that they were sent.
pub type Ticket = Size

pub data Packet { to: NodeId, message: Message }

// `recent` may be this many times as long as the packets that it holds.
const max_spread = 16

pub type Packets {
  // Those from `first_recent` on, with a gap for each that has gone.
  recent: Deque<Packet?>,
  first_recent: Ticket = 0,
  recent_count: Size = 0,
  // Earlier ones, which would have kept a long run of gaps alive.
  stragglers: Map<Ticket, Packet>,
}
  claim every ticket, _ in @stragglers { ticket < @first_recent }

pub fn Packets.new() -> Packets {
  claim every ticket: Ticket { result.get(ticket) is none }

  Packets { recent: Deque(), stragglers: Map() }
}

pub fn Packets.next_ticket(self) -> Ticket { @first_recent + @recent.size }

pub inline fn Packets.get(self, ticket: Ticket) -> read Packet? {
  if ticket < @first_recent { return @stragglers.get(ticket) }
  if @recent.get(ticket - @first_recent) is some(some(packet)) { packet } else { none }
}

pub inline fn Packets.at(self, ticket: Ticket) -> read Packet {
  @get(ticket) else panic("the packet isn't in flight")
}

pub inline fn Packets.add(edit self, take packet: Packet) {
  claim every ticket: Ticket {
    @get(ticket) == old packet or @get(ticket) == (old self).get(ticket)
  }

  @recent.push_back(packet)
  @recent_count += 1
}

pub inline fn Packets.remove(edit self, ticket: Ticket) {
  claim every other: Ticket { @get(other) is none or @get(other) == (old self).get(other) }

  if ticket < @first_recent {
    @stragglers.swap_remove(ticket)
  } else if edit @recent.get(ticket - @first_recent) is some(place) and place is not none {
    place = none
    @recent_count -= 1
  }

  while @recent.first() is some(none) or @recent.size > max_spread * @recent_count {
    if @recent.pop_front() is some(some(packet)) {
      @stragglers[@first_recent] = packet
      @recent_count -= 1
    }

    @first_recent += 1
  }
}

// Oldest first.
pub fn Packets.tickets(self) -> List<Ticket> {
  recent = List.filled_by(@recent.size, index => Ticket(@first_recent + index))
  @stragglers.keys().sorted() + recent.filter(ticket => @get(ticket) is not none)
}
