// Examples of heaps in which a larger gap has to be opened, and soon.

import vram { Budget, Collector, Fence, Move, Resource }
import ./helpers { heap_of }

const kib = 1 << 10
const mib = 1 << 20
const graphics = 0
const transfer = 1

type Level {
  heap: Collector,
  kept: List<Resource> = [],
  budget: Budget = Budget { bytes: 8 * mib },
  moves: List<Move> = [],  // All that have been made.
}

fn Level.new(sizes: [Int], alignment: Int) -> Level {
  (heap, kept) = heap_of(sizes, alignment)
  Level { heap, kept }
}

// The copies are signaled at once.
fn Level.end_frames(edit self, count: Size) {
  for _ in 0..count {
    copies = @heap.end_frame(transfer, @budget).copies else continue
    @heap.signal(copies.fence)
    @moves += copies.moves
  }
}

// Each frame drops a new buffer that its list reads, and signals the list of `lag` frames ago.
fn Level.stream(edit self, size: Size, lag: Int, frames: Size) {
  for _ in 0..frames {
    buffer = @heap.create(:buffer, size, 64 * kib)
    read = @heap.submit(graphics, [buffer]).fence
    @heap.release(buffer)
    @heap.signal(Fence { queue: graphics, value: max(read.value - lag, 0) })
    @end_frames(1)
  }
}

test "a buffer in each frame doesn't hide the only gap that fits" {
  gaps = List.filled_by(40, at => if at == 0 { 4160 } else if at == 20 { 4224 } else { 4096 })
  sizes = gaps.flat_map(gap => [-gap, 16_384]) + [-4096, 4224, -4096]
  var level = Level.new(sizes.map(size => size * kib), 64 * kib)
  expect level.heap.capacity == 831_808 * kib
  level.stream(4160 * kib, lag: 0, frames: 600)
  expect level.heap.locate(level.kept[40])?.offset == 409_664 * kib
  expect level.heap.largest_gap() == 12_416 * kib
}

test "small neighbors cross a wide gap in a move or two each" {
  (below, above) = each((512 * mib, 256 * mib), (256 * mib, 512 * mib))
  count = each(2, 10)
  var level = Level.new([-below] + List.filled(count, 256) + [-above], 256)
  level.end_frames(60)
  expect level.heap.largest_gap() == 768 * mib and level.moves.size <= 2 * count
}

test "a level's materials are gathered in a few moves each" {
  pairs = List.filled_by(1000, at => [-(1 + 37 * at % 64) * 64 * kib, 256])
  var level = Level.new(pairs.flat_map(pair => pair), 256)
  expect level.heap.capacity == 2032 * mib + 256 * kib + 256_000
  level.end_frames(2000)
  count = level.moves.size
  expect count <= 10_000 and level.heap.largest_gap() >= 2000 * mib
  level.end_frames(500)
  expect level.moves.size == count
}

test "staging buffers in the one large gap don't stop the moves, at either end of the heap" {
  textures = List.filled(200, [4 * mib, -mib]).flat_map(pair => pair)
  var level = Level.new(each([-64 * mib] + textures, textures + [-64 * mib]), 64 * kib)
  level.stream(2 * mib, lag: each(2, 1, 3), frames: 600)
  expect level.heap.largest_gap() >= 250 * mib
  expect level.heap.create(:buffer, 100 * mib, 64 * kib) succeeds
}

test "a stalled list that reads a dropped resource doesn't stop the moves" {
  var level = Level.new([1, 100, 100, -50], 1)
  [a, b, _] = level.kept else panic("three")
  level.budget.bytes = 100
  _ = level.heap.submit(graphics, [a])
  for dropped in [a, b] { level.heap.release(dropped) }

  level.end_frames(500)
  count = level.moves.size
  level.end_frames(500)
  expect level.heap.largest_gap() == 150 and level.moves.size == count
  expect level.moves.all(move => move.from.offset > 0 and move.to.offset > 0)
}
