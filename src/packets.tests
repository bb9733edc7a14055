import random

fn packet(to: NodeId) -> Packet { Packet { to, message: Frozen.of(Message.fetch(0, 0)) } }

test "it holds the same as a Map, however long a packet lingers" (seed: Int) {
  var rng = random.new(seed), packets = Packets(), model = Map<Ticket, Packet>()
  for next in 0..500 {
    expect packets.next_ticket() == next
    packets.add(packet(next))
    model[next] = packet(next)
    for ticket in [next - rng.below(2) * rng.below(2), next - 1, rng.below(next + 2)] {
      if ticket < 0 or rng.below(8) == 0 { continue }
      packets.remove(ticket)
      model.swap_remove(ticket)
    }

    expect packets.tickets() == model.keys().sorted()
  }

  for ticket in 0..=500 { expect packets.get(ticket) == model.get(ticket) }
}

test "a packet that lingers doesn't keep room for all that follow it" {
  var packets = Packets()
  for ticket in 0..1000 {
    packets.add(packet(ticket))
    if ticket > 0 { packets.remove(ticket) }
  }

  expect packets.recent.size < 100 and packets.at(0) == packet(0)
}
