// Judges a run by the spec's rules, from the traffic alone. It calls nothing of the nodes' own.
import ./messages { Message }
import ./rounds { Command, NodeId, Proposal, Round, no_round }
import ./wire { Packet }

pub type Referee {
  registry_size: Int,
  voters: Map<Round, List<NodeId>> = Map(),
  registered_by: Map<Round, Set<NodeId>> = Map(),
  // The voters whose promises have reached each round's leader.
  heard_from: Map<Round, Set<NodeId>> = Map(),
  // For each round that has proposed, the highest round that had asked to retire groups by then.
  retired_before: Map<Round, Round> = Map(),
  highest_retiring: Round = no_round,
  votes: Map<Proposal, Set<NodeId>> = Map(),
  chosen: Set<Proposal> = Set(),
  pub readonly log: Map<Size, Command> = Map(),
  // The highest round that has sent anything to each machine.
  last_needed: Map<NodeId, Round> = Map(),
}

pub fn Referee.new(registry_size: Int) -> Referee { Referee { registry_size } }

fn Referee.is_quorum(self, round: Round, heard: Set<NodeId>) -> Bool {
  group = @voters[round]
  heard.intersection(Set.of(group)).size > group.size / 2
}

pub fn Referee.see_sent(edit self, packet: Packet) {
  match packet.message {
    :register(group) => expect @voters.get_or_insert(group.round, group.voters) == group.voters
    :registered(history) => @registered_by.get_or_insert(history.round, Set()).add(history.from)
    :retire(round) => if round > @highest_retiring { @highest_retiring = round }
    :consult(asked) => @note_need(packet.to, asked.round)
    :propose(proposal) => {
      @note_need(packet.to, proposal.round)
      _ = @retired_before.get_or_insert(proposal.round, @highest_retiring)
    }
    :voted(from, proposal) => @count_vote(from, proposal)
    else => {}
  }
}

pub fn Referee.see_delivered(edit self, message: Message) {
  if message is :promised(promise) and not @retired_before.has(promise.asked.round) {
    @heard_from.get_or_insert(promise.asked.round, Set()).add(promise.from)
  }
}

fn Referee.note_need(edit self, machine: NodeId, round: Round) {
  edit last = @last_needed.get_or_insert(machine, round)
  if round > last { last = round }
}

// Each position keeps one chosen command, whether or not any leader learns of it.
fn Referee.count_vote(edit self, from: NodeId, proposal: Proposal) {
  @votes.get_or_insert(proposal, Set()).add(from)
  if not @is_quorum(proposal.round, @votes[proposal]) { return }
  @chosen.add(proposal)
  expect @log.get_or_insert(proposal.slot, proposal.command) == proposal.command
}

// Before a round proposed, it had heard from a quorum of every unretired earlier group.
pub fn Referee.check_consultations(self) {
  for round, floor in @retired_before {
    expect @registered_by[round].size > @registry_size / 2
    for earlier, registrars in @registered_by {
      if floor <= earlier < round and registrars.size > @registry_size / 2 {
        expect @heard_from.get(round) is some(heard) and @is_quorum(earlier, heard)
      }
    }
  }
}

// The round `floor` has chosen all that earlier ones did, and no later one has needed the machines.
pub fn Referee.check_disposal(self, floor: Round, machines: Set<NodeId>) {
  for proposal in @chosen {
    if proposal.round < floor { expect @chosen.has(Proposal { ..proposal, round: floor }) }
  }

  for machine in machines {
    expect not (@last_needed.get(machine) is some(round) and round > floor)
  }
}
