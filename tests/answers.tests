// Examples that give exact addresses, frames and texts, so that a change to any of them is noticed.

import device { Device }
import vram { Budget, Collector, Fence, Resource }
import ./helpers { Copier }

const graphics = 0
const transfer = 1
const budget = Budget { bytes: 100 }

fn create_each(edit heap: Collector, sizes: [Int]) -> List<Resource> {
  sizes.map(size => heap.create(:buffer, size, 1))
}

fn refusal_text<E: Shown>(call: fn() fails E) -> Text {
  call() catch refusal { return "{refusal}" }
  panic("the call wasn't refused")
}

test "moves end once no single one would help, though the free bytes aren't in one gap" {
  var heap = Collector.new(28, 2), copier = Copier { queue: transfer }
  resources = create_each(edit heap, [10, 4, 4, 1, 4, 1, 4])
  for at in [0, 3, 5] { heap.release(resources[at]) }
  _ = heap.collect()
  copier.end_frames(edit heap, budget, 1000)
  expect copier.moves.is_empty()
  expect heap.free_bytes() == 12 and heap.largest_gap() == 10
  expect heap.create(:buffer, 11, 1) fails :no_room(11)
}

test "a move goes around a stalled list in the 17th frame, and another follows once it finishes" {
  var heap = Collector.new(251, 2), copier = Copier { queue: transfer }
  [a, b, c] = create_each(edit heap, [1, 100, 100]) else panic("three")
  read = heap.submit(graphics, [a]).fence
  for dropped in [a, b] { heap.release(dropped) }
  _ = heap.collect()

  for frame in 1..=100 {
    copier.end_frame(edit heap, budget)
    expect copier.moves.size == if frame < 17 { 0 } else { 1 }
  }

  heap.signal(read)
  copier.end_frames(edit heap, budget, 100)
  expect copier.moves.map(move => (move.resource, move.from.offset, move.to.offset))
    == [(c, 101, 1), (c, 1, 151)]
  expect heap.largest_gap() == 151
}

test "a refusal's text gives the first thing that's wrong" {
  var heap = Collector.new(100, 2)
  [stale, live] = create_each(edit heap, [10, 10]) else panic("two")
  heap.release(stale)
  _ = heap.collect()

  expect refusal_text(() => { _ = heap.create(:buffer, 0, 3, [stale]) })
    == "a resource can't have 0 bytes"
  expect refusal_text(() => { _ = heap.create(:buffer, 101, 3, [stale]) })
    == "an alignment of 3 isn't a power of two up to 2^56"
  expect refusal_text(() => { _ = heap.create(:buffer, 101, 1, [stale]) })
    == "resource #0.0 has been retired"
  expect refusal_text(() => { _ = heap.create(:buffer, 101, 1) })
    == "no gap has room for 101 aligned bytes"
  expect refusal_text(() => { _ = heap.submit(2, [stale]) }) == "there's no queue 2"
  expect refusal_text(() => heap.signal(Fence { queue: graphics, value: 1 }))
    == "queue 0 hasn't been given a list 1"
  heap.release(live)
  expect refusal_text(() => heap.release(live)) == "the game doesn't hold resource #1.0"
}

test "a heap with no queues creates and collects, but has no lists or frames" {
  var heap = Collector.new(100, 0)
  buffer = heap.create(:buffer, 100, 1)
  expect heap.locate(buffer)?.offset == 0
  expect heap.submit(0) fails :unknown_queue(0)
  expect heap.end_frame(0, budget) fails :unknown_queue(0)
  heap.release(buffer)
  expect heap.collect() == [buffer] and heap.free_bytes() == 100
}

test "a list binds its writes, then its reads in order, and then what they reach" {
  var heap = Collector.new(100, 2)
  [t, u, v] = create_each(edit heap, [10, 10, 10]) else panic("three")
  m = heap.create(:material, 10, 1, [t])
  bindings = heap.submit(graphics, reads: [m, u], writes: [v]).bindings
  expect bindings.map(bound => (bound.resource, bound.span.offset, bound.is_written))
    == [(v, 20, true), (m, 30, false), (u, 10, false), (t, 0, false)]
}

test "each heap numbers its own lists, so a simulated device serves just one" {
  var textures = Collector.new(100, 2, id: 1), buffers = Collector.new(100, 2, id: 2)
  [first, second] = [textures.submit(graphics), buffers.submit(graphics)]
  expect first.fence == second.fence and first.fence == Fence { queue: graphics, value: 1 }

  var gpu = Device.new(2)
  expect gpu.submit(first) succeeds
  expect refusal_text(() => gpu.submit(second)) == "list 1 isn't the next for queue 0"
}
