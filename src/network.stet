// Decides when each packet arrives, if it does, and which nodes can reach each other.
import random
import ./packets { Ticket }
import ./rounds { NodeId }
import ./script { Count, Delay, Percent }

// A delay shorter than this has a queue of its own.
const queue_count = 64

// A packet that's duplicated arrives twice, and only the second arrival is its last.
pub data Arrival { tick: Int, ticket: Ticket, is_last: Bool, delay: Count }

Arrival is Ordered

pub type Network {
  pub delay: Delay = Delay { low: 1, high: 3 },
  pub loss: Percent = 0,
  pub duplicate: Percent = 0,
  rng: random.Rng,
  // Packets with the same delay arrive in the order sent, so only the first of each queue has to be
  // among the arrivals. That keeps the heap small when thousands are in flight.
  arrivals: Heap<Arrival>,
  queues: List<Deque<Arrival>>,
  // The nodes that have been cut off, each with the number of its island.
  islands: Map<NodeId, Int>,
  island_count: Int = 0,
}

pub fn Network.new(seed: Int) -> Network {
  queues = List.filled_by(queue_count, _ => Deque<Arrival>())
  Network { rng: random.new(seed), arrivals: Heap(), queues, islands: Map() }
}

// Returns false if the packet is lost. Packets have to be given in the order that they were sent.
pub fn Network.carry(edit self, ticket: Ticket, now: Int) -> Bool {
  if @rng.below(100) < @loss { return false }
  var delay = @rng.between(@delay.low, @delay.high)
  if @rng.below(100) < @duplicate {
    other = @rng.between(@delay.low, @delay.high)
    @schedule(ticket, now, min(delay, other), is_last: false)
    delay = max(delay, other)
  }

  @schedule(ticket, now, delay, is_last: true)
  true
}

inline fn Network.schedule(edit self, ticket: Ticket, now: Int, delay: Count, is_last: Bool) {
  arrival = Arrival { tick: now + delay, ticket, is_last, delay }
  if edit @queues.get(delay) is some(queue) {
    queue.push_back(arrival)
    if queue.size > 1 { return }
  }

  @arrivals.push(arrival, (a, b) => a < b)
}

pub fn Network.next_tick(self) -> Int? { @arrivals.peek()?.tick }

// The packet that's this far behind one that has just arrived, among those with the same delay.
pub fn Network.follower(self, arrival: Arrival, places: Size) -> Ticket? {
  queue = try @queues.get(arrival.delay)
  queue.get(places)?.ticket
}

pub fn Network.pop_arrival(edit self) -> Arrival? {
  delay = try @arrivals.peek()?.delay
  if edit @queues.get(delay) is some(queue) {
    queue.pop_front()
    if queue.first() is some(next) { return @arrivals.replace_first(next, (a, b) => a < b) }
  }

  @arrivals.pop((a, b) => a < b)
}

// These nodes can then reach only each other.
pub fn Network.isolate(edit self, nodes: [NodeId]) {
  @island_count += 1
  for node in nodes { @islands[node] = @island_count }
}

pub fn Network.heal(edit self) { @islands.clear() }

pub fn Network.connects(self, a: NodeId, b: NodeId) -> Bool { @islands.get(a) == @islands.get(b) }
