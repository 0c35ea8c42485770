// Examples of heaps in which a larger gap has to be opened, and soon.

import vram { Budget, Collector, Resource }
import ./helpers { Copier, Staging, heap_of }

const kib = 1 << 10
const mib = 1 << 20
const graphics = 0
const transfer = 1
const compute = 2

type Level {
  heap: Collector,
  kept: List<Resource>,
  budget: Budget = Budget { bytes: 8 * mib },
  copier: Copier = Copier { queue: transfer },
}

fn Level.new(sizes: [Int], alignment: Int = 1) -> Level {
  (heap, kept) = heap_of(sizes, alignment)
  Level { heap, kept }
}

fn Level.end_frames(edit self, count: Size) { @copier.end_frames(edit @heap, @budget, count) }

// Each frame drops a new buffer that its list reads, and signals the list of `lag` frames ago.
fn Level.stream(edit self, size: Size, lag: Int, frames: Size) {
  var staging = Staging { queue: graphics, sizes: [size], alignment: 64 * kib, lag }
  for _ in 0..frames {
    staging.submit(edit @heap)
    staging.signal(edit @heap)
    @end_frames(1)
  }
}

test "a buffer in each frame doesn't hide the only gap that fits" {
  gaps = List.filled_by(40, at => if at == 0 { 4160 } else if at == 20 { 4224 } else { 4096 })
  sizes = gaps.flat_map(gap => [-gap, 16_384]) + [-4096, 4224, -4096]
  var level = Level.new(sizes.map(size => size * kib), 64 * kib)
  expect level.heap.capacity == 831_808 * kib
  level.stream(4160 * kib, lag: 0, frames: 600)
  expect level.heap.locate(level.kept[40])?.offset == 409_664 * kib
  expect level.heap.largest_gap() == 12_416 * kib
}

test "small neighbors cross a wide gap in a move or two each" {
  (below, above) = each((512 * mib, 256 * mib), (256 * mib, 512 * mib))
  count = each(2, 10)
  var level = Level.new([-below] + List.filled(count, 256) + [-above], 256)
  level.end_frames(60)
  expect level.heap.largest_gap() == 768 * mib and level.copier.moves.size <= 2 * count
}

test "a level's materials are gathered in a few moves each" {
  pairs = List.filled_by(1000, at => [-(1 + 37 * at % 64) * 64 * kib, 256])
  var level = Level.new(pairs.flat_map(pair => pair), 256)
  expect level.heap.capacity == 2032 * mib + 256 * kib + 256_000
  level.end_frames(2000)
  count = level.copier.moves.size
  expect count <= 10_000 and level.heap.largest_gap() >= 2000 * mib
  level.end_frames(500)
  expect level.copier.moves.size == count
}

test "staging buffers in the one large gap don't stop the moves, at either end of the heap" {
  textures = List.filled(200, [4 * mib, -mib]).flat_map(pair => pair)
  var level = Level.new(each([-64 * mib] + textures, textures + [-64 * mib]), 64 * kib)
  level.stream(2 * mib, lag: each(2, 1, 3), frames: 600)
  expect level.heap.largest_gap() >= 250 * mib
  expect level.heap.create(:buffer, 100 * mib, 64 * kib) succeeds
}

test "a stalled list that reads a dropped resource doesn't stop the moves" {
  var level = Level.new([1, 100, 100, -50])
  [a, b, _] = level.kept else panic("three")
  level.budget.bytes = 100
  _ = level.heap.submit(graphics, [a])
  for dropped in [a, b] { level.heap.release(dropped) }

  level.end_frames(500)
  count = level.copier.moves.size
  level.end_frames(500)
  expect level.heap.largest_gap() == 150 and level.copier.moves.size == count
  expect level.copier.moves.all(move => move.from.offset > 0 and move.to.offset > 0)
}

test "small gaps are joined even if the largest ones can't be widened" {
  walled_in = List.filled(64, [-3 * mib, 32 * mib]).flat_map(pair => pair)
  checkerboard = List.filled(200, [mib, -mib]).flat_map(pair => pair)
  var level = Level.new(walled_in + checkerboard)
  level.end_frames(30)
  expect level.heap.largest_gap() >= 200 * mib
}

test "a move finds the only gap that fits among many that nearly do" {
  near_misses = List.filled(10, [-4 * mib, 32 * mib]).flat_map(pair => pair)
  size = 4 * mib + 65_536
  var level = Level.new(near_misses + [-size, 32 * mib] + near_misses + [-3 * mib, size, -3 * mib])
  level.end_frames(10)
  expect level.heap.largest_gap() == 6 * mib + size
}

test "a texture that's written in every frame doesn't keep the others from moving" {
  checkerboard = List.filled(50, [8 * mib, -8 * mib]).flat_map(pair => pair)
  var level = Level.new([-16 * mib, 8 * mib] + checkerboard)
  level.copier.lag = 1
  for _ in 0..100 {
    level.heap.signal(level.heap.submit(compute, writes: [level.kept[0]]).fence)
    level.end_frames(1)
  }

  expect level.heap.largest_gap() >= 350 * mib
}

test "buffers that are dropped before their copies finish don't keep the others from moving" {
  checkerboard = List.filled(400, [mib, -mib]).flat_map(pair => pair)
  var level = Level.new([-128 * mib] + checkerboard)
  var staging = Staging { queue: graphics, sizes: [8 * mib], lifetime: 2, lag: 1 }
  level.copier.lag = 1
  for _ in 0..200 {
    staging.signal(edit level.heap)
    staging.submit(edit level.heap)
    level.end_frames(1)
  }

  expect level.heap.largest_gap() >= 350 * mib
}
