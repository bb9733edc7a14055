// The client's writes: those that streams have yet to make, those that wait, and those chosen.
import ./rounds { Command }
import ./script { Count }

pub data Write { text: Text, made_at: Int, chosen_at: Int? = none }

data Stream { next_tick: Int, gap: Count, left: Count }

Stream is Ordered

pub type Client {
  // By number.
  pub readonly writes: List<Write> = [],
  waiting: Set<Size>,
  streams: Heap<Stream>,
}
  claim every number in @waiting { number < @writes.size }
  claim every number, write in @writes { @waiting.has(number) == (write.chosen_at is none) }

// The writes that it has made, and those that its streams have yet to make.
pub spec fn Client.asked_count(self) -> Int {
  @writes.size + @streams.items().sum(stream => stream.left)
}

// It has made no write since `before`, though some may have been chosen.
pub spec fn Client.has_same_writes(self, before: Client) -> Bool {
  @writes.size == before.writes.size
    and identical(@streams, before.streams)
    and every number, write in @writes {
      write.text == before.writes[number].text and write.made_at == before.writes[number].made_at
    }
}

pub fn Client.new() -> Client { Client { waiting: Set(), streams: Heap() } }

// Returns the write's number.
pub fn Client.write(edit self, text: Str, now: Int) -> Size {
  number = @writes.size
  @writes.push(Write { text, made_at: now })
  @waiting.add(number)
  number
}

pub fn Client.start_stream(edit self, count: Count, gap: Count, first_tick: Int) {
  claim @asked_count() == (old self).asked_count() + count and @writes == old @writes

  if count == 0 { return }
  @streams.push(Stream { next_tick: first_tick, gap, left: count }, (a, b) => a < b)
}

pub fn Client.next_tick(self) -> Int? { @streams.peek()?.next_tick }

// Makes the write that's due at `next_tick`, and returns its number.
pub fn Client.write_from_stream(edit self) -> Size {
  claim @asked_count() == (old self).asked_count() and result == old @writes.size
  claim @writes.size == result + 1
    and (old @writes).is_prefix_of(@writes)
    and @writes[result].chosen_at is none

  stream = @streams.pop((a, b) => a < b) else panic("no stream is running")
  @start_stream(stream.left - 1, stream.gap, stream.next_tick + stream.gap)
  @write("w{@writes.size + 1}", stream.next_tick)
}

// A write keeps the tick at which it was first chosen.
pub fn Client.hear_chosen(edit self, number: Size, now: Int) {
  if @waiting.swap_remove(number) { @writes[number].chosen_at = now }
}

// How the timeline and the summary show a command.
pub fn Client.describe(self, command: Command) -> Str {
  match command {
    :write(number) => @writes[number].text
    :no_op => "(no-op)"
  }
}

// Oldest first.
pub fn Client.waiting_writes(self) -> List<Size> {
  claim every number in result { number < @writes.size }

  @waiting.keys().sorted()
}

pub fn Client.waiting_count(self) -> Size { @waiting.size }

test "streams interleave, and a write waits until it's first chosen" {
  var client = Client()
  client.start_stream(2, 5, 0)
  client.start_stream(1, 1, 3)
  client.start_stream(0, 1, 1)
  while client.next_tick() is not none { _ = client.write_from_stream() }
  expect client.writes.map(write => "{write.text}@{write.made_at}") == ["w1@0", "w2@3", "w3@5"]
  client.hear_chosen(0, 7)
  expect client.waiting_count() == 2
  client.hear_chosen(0, 8)
  expect client.writes[0].chosen_at == 7 and client.waiting_writes() == [1, 2]
}
