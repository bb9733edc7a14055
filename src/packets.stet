// The packets that are in flight, by ticket. A busy run sends a hundred million, and most go soon
// after they're sent, so they're kept in order and seldom hashed.
import ./messages { Message }
import ./rounds { NodeId }

// Packets are numbered in the order that they were sent.
pub type Ticket = Size

// All the recipients of a message share it.
pub data Packet { to: NodeId, message: Frozen<Message> }

// `recent` is halved once it has more than `max_spread` places for each packet that it holds, plus
// `spare_places`. Without those, a nearly empty list would be halved at almost every removal.
const max_spread = 8
const spare_places = 64

pub type Packets {
  // Those from `first_recent` on, with a gap for each that has gone.
  recent: List<Packet?>,
  first_recent: Ticket = 0,
  recent_count: Size = 0,
  // Earlier ones, which would have kept a long run of gaps alive.
  stragglers: Map<Ticket, Packet>,
}
  claim every ticket, _ in @stragglers { ticket < @first_recent }

pub fn Packets.new() -> Packets {
  claim every ticket: Ticket { result.get(ticket) is none }

  Packets { recent: [], stragglers: Map() }
}

pub fn Packets.next_ticket(self) -> Ticket { @first_recent + @recent.size }

pub inline fn Packets.get(self, ticket: Ticket) -> read Packet? {
  if ticket < @first_recent { return @stragglers.get(ticket) }
  if @recent.get(ticket - @first_recent) is some(some(packet)) { packet } else { none }
}

pub inline fn Packets.at(self, ticket: Ticket) -> read Packet {
  @get(ticket) else panic("the packet isn't in flight")
}

pub inline fn Packets.add(edit self, take packet: Packet) {
  claim every ticket: Ticket {
    @get(ticket) == old packet or @get(ticket) == (old self).get(ticket)
  }

  @recent.push(packet)
  @recent_count += 1
}

pub inline fn Packets.remove(edit self, ticket: Ticket) {
  claim every other: Ticket { @get(other) is none or @get(other) == (old self).get(other) }

  if ticket < @first_recent {
    @stragglers.swap_remove(ticket)
  } else if edit @recent.get(ticket - @first_recent) is some(place) and place is not none {
    place = none
    @recent_count -= 1
  }

  if @recent.size > max_spread * @recent_count + spare_places { @drop_older_half() }
}

fn Packets.drop_older_half(edit self) {
  claim every ticket: Ticket { @get(ticket) == (old self).get(ticket) }

  half = @recent.size / 2
  var stragglers = replace(edit @stragglers, Map())
  for index in 0..half {
    packet = @recent[index] else continue
    stragglers[@first_recent + index] = packet
    @recent_count -= 1
  }

  @recent.remove_range(0, half)
  @first_recent += half
  @stragglers = stragglers
}

// For prefetch.stet, since only this module knows where a packet is kept.
pub inline fn Packets.prefetch(self, ticket: Ticket) { @recent.prefetch(ticket - @first_recent) }

// Oldest first.
pub fn Packets.tickets(self) -> List<Ticket> {
  recent = List.filled_by(@recent.size, index => Ticket(@first_recent + index))
  @stragglers.keys().sorted() + recent.filter(ticket => @get(ticket) is not none)
}
