// Examples of moves that are split into pieces.

import device { Device }
import vram { Budget, Collector, Copies, Fence, Frame, Move, Report, Resource, Span }
import ./helpers { heap_of, heap_of_thirds }

const budget = Budget { bytes: 40, unit: 16 }
const old_home = Span { offset: 100, size: 100 }
const new_home = Span { offset: 0, size: 100 }  // The gap at 200 would do as well.

fn next_copies(edit heap: Collector, spending: Budget = budget, queue: Int = 1) -> Copies {
  heap.end_frame(queue, spending).copies else panic("nothing moved")
}

fn expect_no_copies(edit heap: Collector, spending: Budget, frames: Int = 1) {
  for _ in 0..frames { expect heap.end_frame(1, spending).copies is none }
}

fn piece_of(resource: Resource, start: Size, size: Size, is_last: Bool = false) -> Move {
  from = Span { offset: old_home.offset + start, size }
  Move { resource, from, to: Span { offset: new_home.offset + start, size }, start, is_last }
}

test "a texture that's larger than the budget moves in pieces, and arrives with the last" {
  var (heap, texture) = heap_of_thirds()
  for (start, size, unscheduled) in [(0, 32, 68), (32, 32, 36)] {
    copies = next_copies(edit heap)
    expect copies.moves == [piece_of(texture, start, size)]
    heap.signal(copies.fence)
    report = heap.report()
    expect (report.live_bytes, report.arriving_bytes, report.free_bytes) == (100, 100, 100)
    expect report.unscheduled_bytes == unscheduled and heap.locate(texture) == old_home
    expect report.queues.all(queue => queue.holdings.is_empty() and queue.held_bytes == 0)
  }

  last = next_copies(edit heap)
  expect last.moves == [piece_of(texture, 64, 36, is_last: true)]
  expect heap.locate(texture) == old_home and heap.report().unscheduled_bytes == 0
  heap.signal(last.fence)
  expect heap.locate(texture) == new_home and heap.largest_gap() == 200
}

test "a summary shows the unscheduled bytes only while there are any" {
  var (heap, _) = heap_of_thirds()
  totals = "live 100 B, arriving 100 B, retired 0 B, free 100 B, largest gap 100 B"
  for ending in [", unscheduled 68 B", ", unscheduled 36 B", ""] {
    _ = next_copies(edit heap)
    expect heap.report().summary().lines()[0] == totals + ending
  }
}

test "nothing is split without a unit that fits, or if it fits the budget whole" {
  var (heap, texture) = heap_of_thirds()
  expect_no_copies(edit heap, Budget { bytes: 40 }, frames: 100)
  expect_no_copies(edit heap, Budget { bytes: 40, unit: 64 }, frames: 100)
  expect heap.free_bytes() == 200
  expect next_copies(edit heap, Budget { bytes: 100, unit: 16 }).moves
    == [piece_of(texture, 0, 100, is_last: true)]
}

test "a texture arrives once its pieces have finished on every queue" {
  var (heap, texture) = heap_of_thirds()
  for queue in [1, 2, 1] { _ = next_copies(edit heap, budget, queue) }
  for (queue, until) in [(1, 2), (2, 1)] {
    held = heap.report().queues[queue]
    expect held.held_bytes == 200
    expect held.holdings.map(h => (h.span, h.until)) == [(new_home, until), (old_home, until)]
  }

  heap.signal(Fence { queue: 1, value: 2 })
  read = heap.submit(0, [texture])
  expect heap.locate(texture) == old_home and read.bindings[0].span == old_home
  heap.signal(Fence { queue: 2, value: 1 })
  expect heap.locate(texture) == new_home and heap.free_bytes() == 100
  heap.signal(read.fence)
  expect heap.free_bytes() == 200
}

test "a write between pieces abandons the move, which begins again after 16 frames" {
  var (heap, texture) = heap_of_thirds()
  copied = next_copies(edit heap).fence
  has_finished = each(true, false)
  if has_finished { heap.signal(copied) }
  write = heap.submit(0, writes: [texture])
  expect write.bindings[0].span == old_home and heap.report().unscheduled_bytes == 0
  if not has_finished {
    expect heap.free_bytes() == 100
    expect heap.report().queues[1].holdings.map(h => (h.span, h.purpose))
      == [(new_home, :abandoned), (old_home, :live)]
    heap.signal(copied)
  }

  expect heap.free_bytes() == 200
  heap.signal(write.fence)
  expect_no_copies(edit heap, budget, frames: 16)
  later = List.filled_by(20, _ => heap.end_frame(1, budget).copies).filter_map(copies => copies)
  expect later[0].moves == [piece_of(texture, 0, 32)]
}

test "a write keeps a texture from being split for just 16 frames, but not from moving whole" {
  var (heap, texture) = heap_of_thirds()
  heap.signal(heap.submit(0, writes: [texture]).fence)
  (frames, bytes, size) = each((16, 40, 32), (0, 100, 100))
  expect_no_copies(edit heap, budget, frames)
  expect next_copies(edit heap, Budget { ..budget, bytes }).moves[0].to.size == size
}

test "a write after the last piece abandons the move until every queue has finished its own" {
  var (heap, texture) = heap_of_thirds()
  fences = [0, 1, 2].map(queue => next_copies(edit heap, budget, queue).fence)
  _ = heap.submit(0, writes: [texture])
  first = each(0..3)
  for at in 0..3 {
    expect heap.free_bytes() == 100
    heap.signal(fences[(first + at) % 3])
  }

  expect heap.free_bytes() == 200 and heap.locate(texture) == old_home
}

test "a texture that's dropped under a piece is passed once that has finished" {
  var (heap, texture) = heap_of_thirds()
  copied = next_copies(edit heap).fence
  heap.release(texture)
  expect heap.end_frame(1, budget) == Frame { retired: [texture], passed: [], copies: none }
  expect heap.free_bytes() == 100
  heap.signal(copied)
  expect heap.free_bytes() == 300
  expect heap.end_frame(1, budget) == Frame { retired: [], passed: [texture], copies: none }
}

test "a texture that's dropped between pieces is passed at once" {
  var (heap, texture) = heap_of_thirds()
  heap.signal(next_copies(edit heap).fence)
  heap.release(texture)
  expect heap.end_frame(1, budget) == Frame { retired: [texture], passed: [texture], copies: none }
  expect heap.free_bytes() == 300
}

test "the limit only holds back a first piece, and later ones keep their unit" {
  var (heap, texture) = heap_of_thirds()
  expect_no_copies(edit heap, Budget { ..budget, tied_up_bytes: 99 }, frames: 100)
  expect next_copies(edit heap, Budget { ..budget, tied_up_bytes: 100 }).moves
    == [piece_of(texture, 0, 32)]
  expect_no_copies(edit heap, Budget { bytes: 15, unit: each(16, 1) })
  expect_no_copies(edit heap, Budget { ..budget, moves: 0 })
  expect next_copies(edit heap, Budget { bytes: 20, tied_up_bytes: 0 }).moves
    == [piece_of(texture, 32, 16)]
  expect next_copies(edit heap, Budget { ..budget, bytes: 1000, gaps: each(64, 0) }).moves
    == [piece_of(texture, 48, 52, is_last: true)]
}

// Returns the resource, start and size of each of a frame's moves.
fn next_pieces(edit heap: Collector, spending: Budget) -> List<(Resource, Size, Size)> {
  next_copies(edit heap, spending).moves.map(move => (move.resource, move.start, move.to.size))
}

test "what a piece leaves goes to whole moves, and what the last leaves may begin another split" {
  var (heap, textures) = heap_of([-110, 100, -110, 500, -95, 90, -95, 500, -8, 8, -8])
  [first, _, second, _, small] = textures else panic("five")
  spending = Budget { bytes: 48, unit: 20 }
  expect next_pieces(edit heap, spending) == [(first, 0, 40), (small, 0, 8)]
  expect next_pieces(edit heap, Budget { ..spending, unit: 1 }) == [(first, 40, 40)]
  expect next_pieces(edit heap, spending) == [(first, 80, 20), (second, 0, 20)]
}

test "a waiting move doesn't keep others out of the gap beside it" {
  var (heap, textures) = heap_of([-200, 500, -60, 200, 10, -5])
  [_, large, small] = textures else panic("three")
  expect next_pieces(edit heap, Budget { bytes: 30, unit: 30 }) == [(large, 0, 30)]
  expect next_pieces(edit heap, Budget { bytes: 10 }) == [(small, 0, 10)]
}

test "a list finds a texture that moved in pieces, unless the device missed one" {
  var (heap, texture) = heap_of_thirds()
  var gpu = Device.new(3)
  gpu.submit(heap.submit(0, writes: [texture]))
  heap.signal(gpu.run(0))
  expect_no_copies(edit heap, budget, frames: 16)

  left_out = each(none, some(0), some(1), some(2))
  for frame in 0..3 {
    copies = next_copies(edit heap)
    gpu.submit_copies(if frame == left_out { Copies { ..copies, moves: [] } } else { copies })
    heap.signal(gpu.run(1))
  }

  read = heap.submit(0, [texture])
  expect read.bindings[0].span == new_home
  gpu.submit(read)
  if left_out is none { expect gpu.run(0) succeeds } else { expect gpu.run(0) fails :corrupt(_, _) }
}

fn create_thirds(edit heap: Collector, count: Size) -> List<Resource> {
  List.filled_by(count, _ => heap.create(:texture, 100, 1))
}

fn offset_of_new(edit heap: Collector, size: Size, alignment: Int = 1) -> Size? {
  resource = heap.create(:buffer, size, alignment)
  heap.locate(resource)?.offset
}

// The live, arriving, retired, free and unscheduled bytes.
fn totals_of(heap: Collector) -> (Size, Size, Size, Size, Size) {
  Report { live_bytes, arriving_bytes, retired_bytes, free_bytes, unscheduled_bytes, .. } =
    heap.report()
  (live_bytes, arriving_bytes, retired_bytes, free_bytes, unscheduled_bytes)
}

test "a new resource takes a split move's destination, once no gap fits" {
  var (heap, texture) = heap_of_thirds()
  heap.signal(next_copies(edit heap).fence)
  expect offset_of_new(edit heap, 100) == 200 and totals_of(heap) == (200, 100, 0, 0, 68)
  expect offset_of_new(edit heap, 100) == 0 and totals_of(heap) == (300, 0, 0, 0, 0)
  for _ in 0..100 {
    expect_no_copies(edit heap, budget)
    expect heap.locate(texture) == old_home
  }
}

test "a split move goes on when a new resource fits a gap" {
  var (heap, texture) = heap_of_thirds()
  heap.signal(next_copies(edit heap).fence)
  expect offset_of_new(edit heap, 100) == 200
  for piece in [piece_of(texture, 32, 32), piece_of(texture, 64, 36, is_last: true)] {
    copies = next_copies(edit heap)
    expect copies.moves == [piece]
    heap.signal(copies.fence)
  }

  expect heap.locate(texture) == new_home
}

test "what a new resource leaves of a destination is free" {
  var (heap, _) = heap_of_thirds()
  heap.signal(next_copies(edit heap).fence)
  expect offset_of_new(edit heap, 100) == 200
  expect offset_of_new(edit heap, 30) == 0 and totals_of(heap) == (230, 0, 0, 70, 0)
}

test "a resource that's refused gives no move up" {
  var heap = Collector.new(300, 3)
  [dropped, texture, last] = create_thirds(edit heap, 3) else panic("three")
  for resource in [dropped, last] { heap.release(resource) }
  expect_no_copies(edit heap, Budget { bytes: 0 })
  heap.signal(next_copies(edit heap).fence)

  expect offset_of_new(edit heap, 100) == 200
  expect heap.create(:buffer, 101, 1) fails :no_room(101)
  expect heap.create(:buffer, 100, 3) fails :bad_alignment(3)
  expect heap.create(:buffer, 100, 1, [dropped]) fails :stale(_)
  expect heap.report().unscheduled_bytes == 68
  expect next_copies(edit heap).moves == [piece_of(texture, 32, 32)]
}

test "a new resource has to fit, aligned, in a destination and the free memory beside it" {
  var (heap, _) = heap_of([-60, 100, -120])
  heap.signal(next_copies(edit heap).fence)
  expect heap.create(:buffer, 121, 1) fails :no_room(121)
  expect heap.create(:buffer, 89, 64) fails :no_room(89)
  expect heap.report().unscheduled_bytes == 68
  (size, alignment, offset, free) = each((88, 64, 192, 92), (120, 1, 160, 60))
  expect offset_of_new(edit heap, size, alignment) == offset and heap.free_bytes() == free
}

test "a move that was given up ties nothing up, and begins again from its first byte" {
  var (heap, texture) = heap_of_thirds()
  heap.signal(next_copies(edit heap).fence)
  for added in create_thirds(edit heap, 2) { heap.release(added) }

  limited = Budget { ..budget, tied_up_bytes: 100 }
  var pieces = List<(Size, Size)>()
  for frame in 0..18 {
    copies = heap.end_frame(1, limited).copies else continue
    expect frame < 16 or not pieces.is_empty()
    pieces += copies.moves.map(move => (move.start, move.to.size))
    heap.signal(copies.fence)
  }

  expect pieces == [(0, 32), (32, 32), (64, 36)]
  expect heap.locate(texture) != old_home and heap.largest_gap() == 200
}

test "a destination isn't taken until its pieces have finished on every queue" {
  var (heap, texture) = heap_of_thirds()
  fences = [1, 2].map(queue => next_copies(edit heap, budget, queue).fence)
  _ = heap.submit(0, [texture])  // A list that only reads the source doesn't matter.
  expect offset_of_new(edit heap, 100) == 200
  size = each(1, 100)
  for fence in each(fences, fences.reversed()) {
    expect heap.create(:buffer, size, 1) fails :no_room(_)
    expect totals_of(heap) == (200, 100, 0, 0, 36)
    heap.signal(fence)
  }

  expect offset_of_new(edit heap, size) == 0 and heap.locate(texture) == old_home
}

test "a move that's whole, or has had its last piece scheduled, isn't given up" {
  var (heap, texture) = heap_of_thirds()
  if each(false, true) { heap.signal(next_copies(edit heap).fence) }
  last = next_copies(edit heap, Budget { bytes: 100 })
  expect offset_of_new(edit heap, 100) == 200
  expect heap.create(:buffer, 1, 1) fails :no_room(1)
  heap.signal(last.fence)
  expect heap.locate(texture) == new_home
}

test "giving a move up doesn't collect, even if its texture has been released" {
  var (heap, texture) = heap_of_thirds()
  heap.signal(next_copies(edit heap).fence)
  heap.release(texture)
  expect heap.create(:buffer, 101, 1) fails :no_room(101)
  expect offset_of_new(edit heap, 100) == 200 and offset_of_new(edit heap, 100) == 0
  expect heap.locate(texture) == old_home
  expect heap.end_frame(1, budget) == Frame { retired: [texture], passed: [texture], copies: none }
}

test "a list finds a texture whose move was given up, and what took its destination" {
  var heap = Collector.new(300, 3), gpu = Device.new(3)
  [first, texture, last] = create_thirds(edit heap, 3) else panic("three")
  gpu.submit(heap.submit(0, writes: [texture]))
  heap.signal(gpu.run(0))
  for resource in [first, last] { heap.release(resource) }
  expect_no_copies(edit heap, budget, frames: 16)
  gpu.submit_copies(next_copies(edit heap))
  heap.signal(gpu.run(1))

  added = create_thirds(edit heap, 2)
  gpu.submit(heap.submit(0, writes: added))
  heap.signal(gpu.run(0))
  gpu.submit(heap.submit(0, added + [texture]))
  expect gpu.run(0) succeeds
}

// A level with 4K textures, of which a quarter have been dropped.
fn heap_of_level() -> Collector {
  var heap = Collector.new(2 << 30, 3)
  sizes = [384, 1408, 21_888, 5504, 32_768]
  textures = List.filled_by(33 * 5, at => heap.create(:texture, sizes[at % 5] << 10, 64 << 10))
  for at in 0..textures.size by 4 { heap.release(textures[at]) }
  _ = heap.collect()
  heap
}

// Returns the largest gap, in KiB, that 8 MiB a frame opens in that level.
fn largest_gap_in_level(unit: Size) -> Int {
  var heap = heap_of_level()
  for frame in 0..2000 {
    copies = heap.end_frame(1, Budget { bytes: 8 << 20, unit }).copies else continue
    expect copies.moves.sum(move => move.to.size) <= 8 << 20 and frame < 1000
    heap.signal(copies.fence)
  }

  heap.largest_gap() >> 10
}

test "a unit lets a level's 4K textures move" {
  expect largest_gap_in_level(unit: 64 << 10) >= 450 << 10
  expect 88 << 10 < largest_gap_in_level(unit: 0) < 89 << 10
}

test "a load isn't refused a texture that a waiting move has room for" {
  var heap = heap_of_level()
  for _ in 0..each(1..=60) {
    copies = heap.end_frame(1, Budget { bytes: 8 << 20, unit: 64 << 10 }).copies else continue
    heap.signal(copies.fence)
  }

  size = 21 << 20
  loop {
    expect_no_copies(edit heap, Budget { bytes: 0 })
    _ = heap.create(:texture, size, 64 << 10) catch :no_room(_) { break }
  }

  expect heap.report().arriving_bytes < size and heap.largest_gap() < size
}
