test "packets arrive in time order, within the delay, and one arrival of each is its last" (
  seed: Int,
) {
  var network = Network(seed)
  (network.delay, network.loss, network.duplicate) = (Delay { low: 2, high: 5 }, 30, 50)
  var waiting = Set<Ticket>(), now = 12
  for ticket in 0..50 {
    if network.carry(ticket, 10) { waiting.add(ticket) }
  }

  while network.pop_arrival() is some(arrival) {
    expect now <= arrival.tick <= 15 and waiting.has(arrival.ticket)
    now = arrival.tick
    if arrival.is_last { waiting.swap_remove(arrival.ticket) }
  }

  expect waiting.is_empty()
}

test "short and long delays arrive by tick, and then in the order sent" (seed: Int) {
  var network = Network(seed), arrived = List<Arrival>()
  (network.delay, network.duplicate) = (Delay { low: queue_count - 4, high: queue_count + 3 }, 50)
  for ticket in 0..400 {
    now = ticket / 4
    while network.next_tick() is some(tick) and tick <= now {
      arrived.push(network.pop_arrival() else panic("one is due"))
    }

    expect network.carry(ticket, now)
  }

  while network.pop_arrival() is some(arrival) { arrived.push(arrival) }
  expect arrived.is_sorted() and arrived.count(arrival => arrival.is_last) == 400
}

test "a share of 100% applies to every packet" {
  var network = Network(1)
  network.duplicate = 100
  expect network.carry(0, 0)
  expect [0, 1, 2].map(_ => network.pop_arrival()?.is_last) == [false, true, none]
  network.loss = 100
  for ticket in 1..500 { expect not network.carry(ticket, 0) }
}

test "isolated nodes reach only their own island" {
  var network = Network(1)
  network.isolate([1, 2])
  network.isolate([3])
  expect network.connects(1, 2) and network.connects(0, 4)
  expect not network.connects(0, 1) and not network.connects(2, 3)
  network.heal()
  expect network.connects(2, 3)
}
