// Nodes 0 to 2 are the registry, 3 and 4 lead, 5 to 10 vote, and 11 to 13 are spare registry nodes.
const ann = 3
const bob = 4

fn started() -> Cluster {
  var cluster = Cluster(3, 2)
  for _ in 0..6 { _ = cluster.add_machine(:voter) }
  for _ in 0..3 { _ = cluster.add_machine(:registrar) }
  cluster.change(ann, [5, 6, 7])
  cluster.drain()
  cluster.write(ann, 0)
  cluster.drain()
  cluster
}

fn Cluster.change(edit self, leader: NodeId, voters: [NodeId]) {
  @set_voters(voters)
  _ = @order(leader, :open_round)
}

fn Cluster.write(edit self, leader: NodeId, write: Size) {
  _ = @order(leader, :submit(:write(write)))
}

// Delivers packets in the order that they were sent, apart from those for the absent nodes.
fn Cluster.drain(edit self, absent: [NodeId] = []) {
  while @wire.in_flight.tickets().min() is some(ticket) {
    if not absent.has(@wire.in_flight.at(ticket).to) { _ = @deliver(ticket) }
    @discard(ticket)
  }
}

test "the log outlives the machines that chose it" {
  var cluster = started()
  cluster.change(ann, [7, 8, 9])
  cluster.drain()
  expect cluster.disposable.keys() == [5, 6]

  // The heartbeat tells Bob which round to outbid.
  _ = cluster.order(ann, :beat)
  cluster.drain()
  _ = cluster.order(ann, :crash)
  _ = cluster.order(bob, :open_round)
  cluster.drain(absent: [5, 6, 7])
  cluster.write(bob, 1)
  cluster.drain(absent: [5, 6, 7])
  expect cluster.log.entry_list().map(entry => (entry.key, entry.value))
    == [(0, :write(0)), (1, :write(1))]
}

test "nothing is disposable while the new voters lack the log" {
  var cluster = started()
  cluster.change(ann, [8, 9, 10])
  cluster.drain(absent: [9, 10])
  expect cluster.leader(ann).stage() == :consulted and cluster.disposable.is_empty()
}

test "a new leader writes nothing until a majority of the old voters answers" {
  var cluster = started()
  cluster.change(bob, [8, 9, 10])
  cluster.drain(absent: [5, 6])
  cluster.write(bob, 1)
  cluster.drain(absent: [5, 6])
  expect cluster.leader(bob).stage() == :registered and cluster.log.size == 1
}

test "a machine that a later roster names again isn't disposable" {
  var cluster = started()
  cluster.change(ann, [8, 9, 10])
  cluster.set_voters([5, 9, 10])
  cluster.drain()
  expect cluster.disposable.keys() == [6, 7]
}

test "a delayed registration of the old voters doesn't make them needed again" {
  var cluster = started()
  for _ in 0..3 { _ = cluster.order(bob, :open_round) }
  _ = cluster.order(bob, :crash)
  first_prompt = cluster.wire.next_ticket()
  cluster.change(ann, [8, 9, 10])
  while cluster.wire.in_flight.tickets().filter(ticket => ticket >= first_prompt).min()
      is some(ticket) {
    _ = cluster.deliver(ticket)
    cluster.discard(ticket)
  }

  expect cluster.disposable.keys() == [5, 6, 7]
  cluster.drain(absent: [5, 6, 7])
  _ = cluster.order(bob, :open_round)
  cluster.drain(absent: [5, 6, 7])
  expect cluster.leader(bob).stage() == :retired
}

fn Cluster.change_registry(edit self, leader: NodeId, members: [NodeId]) {
  @add_registry(members)
  _ = @order(leader, :change_registry)
}

test "the records outlive the registry that kept them" {
  var cluster = started()
  cluster.change_registry(ann, [2, 11, 12])
  cluster.drain()
  expect cluster.wire.bulletin.installed == 1 and cluster.disposable.keys() == [0, 1]

  cluster.change(bob, [8, 9, 10])
  cluster.drain(absent: [0, 1, 2])
  cluster.write(bob, 1)
  cluster.drain(absent: [0, 1, 2])
  expect cluster.log.values() == [:write(0), :write(1)]
}

test "no registry machine is disposable until a majority of both lists has answered" {
  (absent, frozen_count) = each(([0, 1], 0), ([11, 12], 1))
  var cluster = started()
  cluster.change_registry(ann, [11, 12, 13])
  cluster.drain(absent.map(id => NodeId(id)))
  expect cluster.frozen_count == frozen_count and cluster.disposable.is_empty()
  _ = cluster.order(ann, :beat)
  cluster.drain()
  expect cluster.disposable.keys() == [0, 1, 2]
}

test "a standby leaves a change of registry alone until it opens a round" {
  var cluster = started()
  cluster.change_registry(bob, [11])
  expect cluster.wire.in_flight.tickets().is_empty()
  _ = cluster.order(bob, :open_round)
  cluster.drain()
  expect cluster.wire.bulletin.installed == 1
}

test "registries are installed one at a time, and a machine that a later one names stays" {
  var cluster = started()
  cluster.change_registry(ann, [11])
  cluster.change_registry(ann, [0, 12])
  cluster.drain()
  expect cluster.wire.bulletin.installed == 1 and cluster.disposable.keys() == [1, 2]
  _ = cluster.order(ann, :follow_registry)
  cluster.drain()
  expect cluster.wire.bulletin.installed == 2 and cluster.disposable.keys() == [1, 2, 11]
}
