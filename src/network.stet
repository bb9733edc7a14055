// Decides when each packet arrives, if it does, and which nodes can reach each other.
import random
import ./rounds { NodeId }
import ./script { Delay, Percent }
import ./wire { Ticket }

// A packet that's duplicated arrives twice, and only the second arrival is its last.
pub data Arrival { tick: Int, ticket: Ticket, is_last: Bool }

Arrival is Ordered

pub type Network {
  pub delay: Delay = Delay { low: 1, high: 3 },
  pub loss: Percent = 0,
  pub duplicate: Percent = 0,
  rng: random.Rng,
  arrivals: Heap<Arrival>,
  // The nodes that have been cut off, each with the number of its island.
  islands: Map<NodeId, Int>,
  island_count: Int = 0,
}

pub fn Network.new(seed: Int) -> Network {
  Network { rng: random.new(seed), arrivals: Heap(), islands: Map() }
}

// Returns false if the packet is lost.
pub fn Network.carry(edit self, ticket: Ticket, now: Int) -> Bool {
  if @rng.below(100) < @loss { return false }
  var ticks: List<Int> = [now + @rng.between(@delay.low, @delay.high)]
  if @rng.below(100) < @duplicate { ticks.push(now + @rng.between(@delay.low, @delay.high)) }
  ticks.sort()
  for index, tick in ticks {
    @arrivals.push(Arrival { tick, ticket, is_last: index == ticks.size - 1 }, (a, b) => a < b)
  }

  true
}

pub fn Network.next_tick(self) -> Int? { @arrivals.peek()?.tick }

pub fn Network.pop_arrival(edit self) -> Arrival? { @arrivals.pop((a, b) => a < b) }

// These nodes can then reach only each other.
pub fn Network.isolate(edit self, nodes: [NodeId]) {
  @island_count += 1
  for node in nodes { @islands[node] = @island_count }
}

pub fn Network.heal(edit self) { @islands.clear() }

pub fn Network.connects(self, a: NodeId, b: NodeId) -> Bool { @islands.get(a) == @islands.get(b) }
