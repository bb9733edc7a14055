// What the simulator notes about its cluster: when each slot and each write was chosen, and when
// each machine became disposable.
import ./client { Client }
import ./cluster { Cluster }
import ./messages { Notice }
import ./rounds { Command, NodeId, Proposal, Round }
import ./safety
import ./timeline { Timeline }

pub data Machine { name: Text, is_up: Bool = true, disposable_at: Int? = none }

// When a slot was first reported chosen, and in which round.
pub data Choice { tick: Int, round: Round }

pub spec fn is_noted(choices: [Choice?], slot: Int) -> Bool {
  0 <= slot < choices.size and choices[slot] is not none
}

// The cluster has been given nothing but the client's writes.
pub spec fn has_only_writes_of(client: Client, cluster: Cluster) -> Bool {
  every command: Command {
    if cluster.wire.past.requests.has(command) {
      command is :write(number) and number < client.writes.size
    }
  }
}

// Each noted slot was chosen in the round that's noted. A write has a tick just when such a slot
// holds it, and that's the tick of one of them.
pub spec fn choices_are_true(choices: [Choice?], client: Client, cluster: Cluster) -> Bool {
  (choices.is_empty() or is_noted(choices, choices.size - 1))
    and (every slot, entry in choices {
      if entry is some(choice) {
        cluster.log.get(slot) is some(command)
          and cluster.wire.past.announced(:chosen(Proposal { round: choice.round, slot, command }))
          and if command is :write(number) {
            number < client.writes.size and client.writes[number].chosen_at is not none
          }
      }
    })
    and every number, write in client.writes {
      if write.chosen_at is some(tick) {
        any slot in 0..choices.size {
          choices[slot] is some(choice)
            and choice.tick == tick
            and cluster.log.get(slot) == :write(number)
        }
      }
    }
}

// No note has changed since `before`, and the new ones have this tick.
pub spec fn choices_are_stamped(choices: [Choice?], before: [Choice?], now: Int) -> Bool {
  before.size <= choices.size and every slot, entry in choices {
    if is_noted(before, slot) { entry == before[slot] } else { entry is none or entry?.tick == now }
  }
}

// Puts the notices in the timeline, and notes the slots that they report for the first time.
pub fn note_choices(
  notices: [Notice],
  cluster: Cluster,
  machines: [Machine],
  now: Int,
  edit choices: List<Choice?>,
  edit client: Client,
  edit timeline: Timeline,
) {
  proved require choices_are_true(choices, client, cluster), cluster.bears_out(notices)
  proved require has_only_writes_of(client, cluster)
  claim choices_are_true(choices, client, cluster)
    and choices_are_stamped(choices, old choices, now)
  claim client.has_same_writes(old client)
  claim every notice in notices {
    if notice is :chosen(chosen) { is_noted(choices, chosen.slot) }
  }

  for notice in notices {
    timeline.add_notice(now, notice, machines, cluster.wire.bulletin.registries)
    if notice is :chosen(chosen)
        and note_choice(chosen, proof_only(cluster), now, edit choices, edit client) {
      timeline.add(now, "slot {chosen.slot} is chosen: {client.describe(chosen.command)}")
    }
  }
}

// Returns false if the slot was noted already.
fn note_choice(
  chosen: Proposal,
  cluster: ProofOnly<Cluster>,
  now: Int,
  edit choices: List<Choice?>,
  edit client: Client,
) -> Bool {
  proved require choices_are_true(choices, client, cluster)
  proved require cluster.wire.past.announced(:chosen(chosen)),
    cluster.log.get(chosen.slot) == chosen.command
  proved require has_only_writes_of(client, cluster)
  claim choices_are_true(choices, client, cluster)
    and choices_are_stamped(choices, old choices, now)
  claim client.has_same_writes(old client) and is_noted(choices, chosen.slot)

  proof safety.only_requests_are_chosen(cluster.wire.past, chosen)
  choices.grow_to(chosen.slot + 1, none)
  if choices[chosen.slot] is not none { return false }
  choices[chosen.slot] = Choice { tick: now, round: chosen.round }
  if chosen.command is :write(number) { client.hear_chosen(number, now) }
  true
}

// A machine has a tick just when it's one of these, and then it's off.
pub spec fn are_switched_off(machines: [Machine], disposable: [NodeId]) -> Bool {
  (every id in disposable { id < machines.size and not machines[id].is_up })
    and every id, machine in machines { (machine.disposable_at is not none) == disposable.has(id) }
}

// No name or tick has changed since `before`, and the new ticks are this one.
pub spec fn machines_are_stamped(machines: [Machine], before: [Machine], now: Int) -> Bool {
  machines.size == before.size and every id, machine in machines {
    machine.name == before[id].name
      and (machine.disposable_at == before[id].disposable_at
        or (before[id].disposable_at is none and machine.disposable_at == now))
  }
}

// Switches off the disposable machines after the first `done`. The simulator takes the operator's
// word, so a run would stall if such a machine were needed.
pub fn switch_off(
  disposable: Set<NodeId>,
  done: Size,
  now: Int,
  edit machines: List<Machine>,
  edit timeline: Timeline,
) {
  proved require done <= disposable.size, are_switched_off(machines, disposable.keys()[..done])
  claim are_switched_off(machines, disposable.keys())
  claim machines_are_stamped(machines, old machines, now)

  for index in done..disposable.size {
    edit machine = machines[disposable.key_at(index)]
    machine.is_up = false
    machine.disposable_at = now
    timeline.add(now, "{machine.name} is disposable, and is switched off")
  }
}
