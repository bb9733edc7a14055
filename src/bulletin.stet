// All that the operator tells the nodes. A node reads it at once, with no message, even in a
// partition. The proofs assume just this knowledge, and a node has to learn all else from messages.
import ./messages { History, Message, Notice, Registration, Survey }
import ./progress { Progress }
import ./protocol { Past }
import ./rounds { DiskId, NodeId, RegistryId, Roster, Round }

pub type Bulletin {
  // Each list of voters that the operator has asked for, by version. Leaders read only the latest.
  pub readonly rosters: List<List<NodeId>> = [],
  // The members of each registry, by id, and the one that the leaders are to use.
  pub readonly registries: List<List<NodeId>>,
  pub readonly installed: RegistryId = 0,
  // The present disk of each machine that has been wiped. A machine puts its own in its answers,
  // and a leader uses these to tell which answers a wipe has erased.
  pub readonly disks: Map<NodeId, DiskId> = Map(),
  // For leaders: the first disk that counts, for each answer that a wiped member has taken back.
  withdrawals: Map<Registration, DiskId> = Map(),
  // For wiped members: the rounds whose leaders have heard from a majority of a registry.
  registered: Set<Round> = Set(),
  // A machine is given a copy of this when it's wiped, and never reads it again.
  pub readonly progress: Progress = Progress {},
}

// It's up to date with all that has happened.
pub spec fn Bulletin.fits(self, past: Past) -> Bool {
  past.rosters == @rosters
    and past.registries == @registries
    and past.installed == @installed
    and @installed < @registries.size
    and identical(past.disks, @disks)
    and @progress.fits(past)
    and (every survey: Survey {
      if past.announced(:registered(survey)) { @registered.has(survey.round) }
    })
    and every registration: Registration, disk: DiskId {
      if past.announced(:withdrawn(registration, disk)) {
        @withdrawals.get(registration) is some(first) and disk <= first
      }
    }
}

pub fn Bulletin.new(registry: [NodeId]) -> Bulletin { Bulletin { registries: [registry] } }

// The voters of any round that's opened now.
pub fn Bulletin.latest_roster(self) -> Roster {
  claim every past: Past {
    if @fits(past) {
      result.version == past.rosters.size - 1 and result.voters == past.rosters[result.version]
    }
  }

  version = @rosters.size - 1
  Roster { version, voters: @rosters[version] }
}

// The members of the installed registry.
pub fn Bulletin.registry(self) -> List<NodeId> { @registries[@installed] }

// Whether the operator has asked for a registry that isn't installed yet.
pub fn Bulletin.is_changing_registry(self) -> Bool { @installed + 1 < @registries.size }

pub fn Bulletin.disk(self, machine: NodeId) -> DiskId {
  claim every past: Past {
    if @fits(past) { result == past.disk(machine) }
  }

  @disks.get(machine) else 0
}

pub fn Bulletin.is_withdrawn(self, history: History) -> Bool {
  claim every past: Past {
    if @fits(past) and past.is_withdrawn(history) { result }
  }

  @withdrawals.get(history.registration()) is some(disk) and history.disk < disk
}

pub fn Bulletin.is_registered(self, round: Round) -> Bool { @registered.has(round) }

// The rest is how the operator keeps it up to date. Only the wire calls these.

pub fn Bulletin.add_roster(edit self, voters: [NodeId]) { @rosters.push(voters) }

pub fn Bulletin.add_registry(edit self, members: [NodeId]) { @registries.push(members) }

pub fn Bulletin.install(edit self, registry: RegistryId) { @installed = registry }

pub fn Bulletin.swap_disk(edit self, machine: NodeId) { @disks[machine] = @disk(machine) + 1 }

pub fn Bulletin.note_message(edit self, message: Message) { @progress.note_message(message) }

pub fn Bulletin.note_notice(edit self, notice: Notice) {
  @progress.note_notice(notice)
  if notice is :registered(survey) { @registered.add(survey.round) }
  if notice is :withdrawn(registration, disk) {
    edit first = @withdrawals.get_or_insert(registration, disk)
    first = max(first, disk)
  }
}
