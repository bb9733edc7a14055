// How far the leaders have got, which they tell the operator. It outlasts any disk, so it bounds
// what a wiped machine can have promised or recorded. It has no commands or groups to refill one
// with.
import ./ledger { Ledger }
import ./messages { Consultation, Mandate, Message, Notice }
import ./protocol { Past }
import ./rounds { Extent, Group, NodeId, Proposal, RegistryId, Round, no_round }

// What leaders have asked of the latest registry that they've asked anything of.
pub data Requests {
  registry: RegistryId = 0,
  // The highest round that has asked to retire groups.
  floor: Round = no_round,
  // The rounds that have asked to register, less some that are below the floor.
  rounds: List<Round> = [],
  is_freezing: Bool = false,
}

// Each of these is true of every request to an earlier registry.
pub spec fn Requests.may_register(self, registry: RegistryId, round: Round) -> Bool {
  registry < @registry or (registry == @registry and (round < @floor or @rounds.has(round)))
}

pub spec fn Requests.may_retire(self, registry: RegistryId, round: Round) -> Bool {
  registry < @registry or (registry == @registry and round <= @floor)
}

pub spec fn Requests.may_freeze(self, registry: RegistryId) -> Bool {
  registry < @registry or (registry == @registry and @is_freezing)
}

// It leaves out no request, and makes up no floor.
pub spec fn Requests.fits(self, past: Past) -> Bool {
  (@floor == no_round or any registry: RegistryId {
    registry <= @registry and past.sent(:retire(registry, @floor))
  })
    and (every registry: RegistryId, group: Group {
      if past.sent(:register(registry, group)) { @may_register(registry, group.round) }
    })
    and (every registry: RegistryId, round: Round {
      if past.sent(:retire(registry, round)) { @may_retire(registry, round) }
    })
    and every leader: NodeId, registry: RegistryId {
      if past.sent(:freeze(leader, registry)) { @may_freeze(registry) }
    }
}

// The rounds that a member could have recorded in answer, and that the ledger lacks.
pub fn Requests.missing_from(self, ledger: Ledger) -> List<Round> {
  claim every round in @rounds {
    result.has(round) or round < ledger.floor or ledger.knows(round)
  }

  recorded = Set.of(ledger.groups.map(group => group.round))
  @rounds.filter(round => {
    round >= ledger.floor and not (round <= ledger.latest and recorded.has(round))
  })
}

pub data Progress {
  // Leaders have closed every round before this one, apart from `excepted`.
  promised: Round = no_round,
  excepted: Round? = none,
  // The highest round that has started writing.
  written: Extent? = none,
  requests: Requests = Requests {},
}

// It accounts for all that leaders have said, and closes no round that they haven't.
pub spec fn Progress.fits(self, past: Past) -> Bool {
  @requests.fits(past)
    and (every round: Round { @is_open(round) or past.is_closed(round) })
    and (every asked: Consultation {
      if past.sent(:consult(asked)) {
        asked.round <= @promised
          and if @excepted is some(round) { round >= asked.round or asked.continuing == round }
      }
    })
    and (if @written is some(extent) { past.has_written(extent) })
    and (every proposal: Proposal {
      if past.sent(:propose(proposal)) { @written is some(extent) and extent.reaches(proposal) }
    })
    and every mandate: Mandate {
      if past.announced(:consulted(mandate)) {
        @written is some(extent) and extent.round >= mandate.survey.round
      }
    }
}

pub fn Progress.note_message(edit self, message: Message) {
  claim every past: Past {
    if (old self).fits(past) and past.allows(message) { @fits(past.with_message(message)) }
  }

  match message {
    :consult(asked) => @close_before(asked.round, asked.continuing)
    :propose(proposal) => {
      @close_before(proposal.round, none)
      @reach(Extent { round: proposal.round, slots: proposal.slot + 1 })
    }
    :register(registry, group) => {
      @turn_to(registry)
      @requests.rounds.push_unique(group.round)
    }
    :retire(registry, round) => {
      @turn_to(registry)
      if round > @requests.floor { @requests.floor = round }
      @requests.rounds.retain(asked => asked >= round)
    }
    :freeze(_, registry) => {
      @turn_to(registry)
      @requests.is_freezing = true
    }
    else => {}
  }
}

pub fn Progress.note_notice(edit self, notice: Notice) {
  claim every past: Past {
    if (old self).fits(past) { @fits(past.with_notice(notice)) }
  }

  if notice is :consulted(mandate) {
    @reach(Extent { round: mandate.survey.round, slots: mandate.log.size })
  }
}

fn Progress.is_open(self, round: Round) -> Bool { round >= @promised or @excepted == round }

fn Progress.close_before(edit self, round: Round, continuing: Round?) {
  if round > @promised {
    @excepted = if continuing is some(own) and @is_open(own) { continuing } else { none }
    @promised = round
  } else if @excepted is some(open) and open < round and continuing != open {
    @excepted = none
  }
}

fn Progress.reach(edit self, extent: Extent) {
  if not (@written is some(known) and known >= extent) { @written = extent }
}

fn Progress.turn_to(edit self, registry: RegistryId) {
  if registry > @requests.registry { @requests = Requests { registry } }
}
