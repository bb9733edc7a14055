// A node's only link to the world: the messages that are on their way, the notices that it gives
// the operator, and the operator's bulletin. Whoever drives the nodes decides when each message
// arrives, and how often. A node has to prove that the protocol allows whatever it sends or
// announces.
import ./bulletin { Bulletin }
import ./messages { Message, Notice }
import ./packets { Packet, Packets, Ticket }
import ./protocol { Past, copies_last, permissions_last }
import ./rounds { Command, NodeId, RegistryId, Round }

pub type Wire {
  pub readonly bulletin: Bulletin,
  pub readonly in_flight: Packets,
  // Those that the operator hasn't read yet.
  pub readonly notices: List<Notice>,
  pub readonly past: ProofOnly<Past>,
}
  claim @past.is_lawful() and @bulletin.fits(@past)
  claim every ticket: Ticket {
    if @in_flight.get(ticket) is some(packet) {
      @past.sent(packet.message) and @past.may_address(packet.to, packet.message)
    }
  }
  claim every notice in @notices { @past.announced(notice) and @past.is_timely(notice) }

pub fn Wire.new(registry: [NodeId]) -> Wire {
  claim result.past.rosters.is_empty()
  claim every command: Command { not result.past.requests.has(command) }
  claim every message: Message { not result.past.sent(message) }
  claim every notice: Notice { not result.past.announced(notice) }

  spec start = Past {
    registries: [registry],
    installed: 0,
    rosters: [],
    disks: Map(),
    requests: SpecSet<Command>(),
    messages: SpecSet<Message>(),
    notices: SpecSet<Notice>(),
  }

  Wire { bulletin: Bulletin(registry), in_flight: Packets(), notices: [], past: proof_only(start) }
}

pub fn Wire.next_ticket(self) -> Ticket { @in_flight.next_ticket() }

pub fn Wire.send(edit self, recipients: [NodeId], take message: Message) {
  proved require @past.allows(message), @past.with_message(message).is_consistent()
  proved require if message is :retire(_, round) { @past.has_stored_copy(round) }
  proved require every to in recipients { @past.may_address(to, message) }
  claim identical(@past, (old @past).with_message(old message))

  proof permissions_last(@past, @past.with_message(message))
  proof copies_last(@past, @past.with_message(message))
  @past = proof_only(@past.with_message(message))
  @bulletin.note_message(message)
  sent = Frozen.of(message)
  for to in recipients { @in_flight.add(Packet { to, message: sent }) }
}

pub fn Wire.discard(edit self, ticket: Ticket) {
  claim identical(@past, old @past)

  @in_flight.remove(ticket)
}

pub fn Wire.announce(edit self, take notice: Notice) {
  proved require @past.is_timely(notice)
  proved require @past.warrants(notice), @past.with_notice(notice).is_consistent()
  claim identical(@past, (old @past).with_notice(old notice))
  claim old notice is :registered(_) or every round: Round {
    @bulletin.is_registered(round) == (old @bulletin).is_registered(round)
  }

  proof permissions_last(@past, @past.with_notice(notice))
  proof copies_last(@past, @past.with_notice(notice))
  @past = proof_only(@past.with_notice(notice))
  @bulletin.note_notice(notice)
  @notices.push(notice)
}

pub fn Wire.take_notices(edit self) -> List<Notice> {
  claim identical(@past, old @past)
  claim every notice in result { @past.announced(notice) and @past.is_timely(notice) }

  replace(edit @notices, [])
}

pub fn Wire.add_roster(edit self, voters: [NodeId]) {
  claim identical(@past, Past { ..old @past, rosters: old @past.rosters + [voters] })

  @past = proof_only(Past { ..@past, rosters: @past.rosters + [voters] })
  @bulletin.add_roster(voters)
  proof copies_last(old @past, @past)
}

pub fn Wire.add_registry(edit self, members: [NodeId]) {
  claim identical(@past, Past { ..old @past, registries: old @past.registries + [members] })

  @past = proof_only(Past { ..@past, registries: @past.registries + [members] })
  @bulletin.add_registry(members)
  proof copies_last(old @past, @past)
}

pub fn Wire.install(edit self, registry: RegistryId) {
  proved require registry < @bulletin.registries.size
  claim identical(@past, Past { ..old @past, installed: registry })

  @past = proof_only(Past { ..@past, installed: registry })
  @bulletin.install(registry)
  proof copies_last(old @past, @past)
}

pub fn Wire.swap_disk(edit self, machine: NodeId) {
  require @notices.is_empty()
  claim identical(@past, Past { ..old @past, disks: @past.disks })
  claim every id: NodeId {
    @past.disk(id) == (old @past).disk(id) + if id == machine { 1 } else { 0 }
  }

  @bulletin.swap_disk(machine)
  @past = proof_only(Past { ..@past, disks: @bulletin.disks })
}

// Only proofs see this.
pub fn Wire.note_request(edit self, _command: Command) {
  claim identical(@past, (old @past).with_request(_command))

  @past = proof_only(@past.with_request(_command))
  proof copies_last(old @past, @past)
}
