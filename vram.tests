import ./tests/helpers { Copier, heap_of, heap_of_thirds }

const graphics = 0
const compute = 1
const transfer = 2

// Ends a frame that has no budget for moves, and returns what it retired and what it passed.
fn Collector.end_idle_frame(edit self) -> (List<Resource>, List<Resource>) {
  Frame { retired, passed, .. } = @end_frame(0, Budget { bytes: 0 })
  (retired, passed)
}

test "a dropped texture's memory waits for every queue that uses it" {
  var heap = Collector.new(100, 2)
  texture = heap.create(:texture, 100, 1)
  fences = [heap.submit(graphics, [texture]).fence, heap.submit(compute, writes: [texture]).fence]
  heap.release(texture)
  expect heap.collect() == [texture] and heap.locate(texture) is none

  first = each(0, 1)
  heap.signal(fences[first])
  expect heap.create(:texture, 1, 1) fails :no_room(1)
  heap.signal(fences[1 - first])
  expect heap.create(:texture, 100, 1) succeeds
}

test "an idle resource doesn't wait for lists that don't use it" {
  var heap = Collector.new(100, 2)
  [busy, idle] = [heap.create(:buffer, 30, 1), heap.create(:buffer, 70, 1)]
  _ = heap.submit(graphics, [busy])
  heap.release(idle)
  expect heap.collect() == [idle] and heap.free_bytes() == 70
}

test "a list keeps the texture that its material had when it was submitted" {
  var heap = Collector.new(100, 2)
  [summer, winter] = [heap.create(:texture, 40, 1), heap.create(:texture, 40, 1)]
  material = heap.create(:material, 20, 1, [summer])
  heap.release(summer)
  expect heap.collect().is_empty()

  list = heap.submit(graphics, [material])
  expect list.bindings.map(binding => binding.resource) == [material, summer]
  heap.set_references(material, [winter])
  _ = heap.submit(graphics, [material])
  expect heap.collect() == [summer] and heap.free_bytes() == 0
  heap.signal(list.fence)
  expect heap.free_bytes() == 40
}

test "a list binds each resource once, and writes only to those that it says" {
  var heap = Collector.new(100, 2)
  texture = heap.create(:texture, 10, 1)
  table = heap.create(:buffer, 8, 16, [texture, texture])
  heap.set_references(texture, [table])
  expect heap.submit(compute, reads: [table], writes: [table, table]).bindings == [
    Binding { resource: table, span: Span { offset: 16, size: 8 }, is_written: true },
    Binding { resource: texture, span: Span { offset: 0, size: 10 }, is_written: false },
  ]
}

test "a released resource can be held again before the next collection" {
  var heap = Collector.new(100, 2)
  texture = heap.create(:texture, 10, 1)
  heap.release(texture)
  expect heap.release(texture) fails :not_held(_)
  heap.hold(texture)
  expect heap.collect().is_empty()
}

test "a call with a stale handle is refused, and changes nothing" {
  var heap = Collector.new(100, 2)
  [stale, live] = [heap.create(:texture, 10, 1), heap.create(:material, 10, 1)]
  heap.release(stale)
  _ = heap.collect()
  expect heap.hold(stale) fails :stale(_)
  expect heap.release(stale) fails :stale(_)
  expect heap.set_references(live, [stale]) fails :stale(_)
  expect heap.set_references(stale, [live]) fails :stale(_)
  expect heap.create(:material, 10, 1, [stale]) fails :stale(_)
  expect heap.submit(graphics, reads: [stale], writes: [live]) fails :stale(_)
  expect heap.submit(graphics, writes: [live, stale]) fails :stale(_)

  heap.release(live)
  expect heap.collect() == [live] and heap.free_bytes() == 100
  expect heap.submit(graphics).fence.value == 1
}

test "a handle from a heap with another id is refused, and changes nothing" {
  var textures = Collector.new(100, 2, id: 1), buffers = Collector.new(100, 2, id: 2)
  [texture, buffer] = [textures.create(:texture, 10, 1), buffers.create(:buffer, 10, 1)]
  expect texture != buffer
  expect buffers.hold(texture) fails Refusal.other_heap(texture)
  expect buffers.release(texture) fails :other_heap(_)
  expect buffers.set_references(texture, [buffer]) fails :other_heap(_)
  expect buffers.set_references(buffer, [texture]) fails :other_heap(_)
  expect buffers.create(:material, 10, 1, [buffer, texture]) fails :other_heap(_)
  expect buffers.submit(graphics, reads: [texture], writes: [buffer]) fails :other_heap(_)
  expect buffers.submit(graphics, writes: [buffer, texture]) fails :other_heap(_)
  expect buffers.locate(texture) is none

  expect textures.collect().is_empty() and buffers.collect().is_empty()
  expect buffers.submit(graphics).fence.value == 1 and buffers.free_bytes() == 90
}

test "a heap's id is 0 unless it's given one" {
  var heap = Collector.new(100, 1), other = Collector.new(100, 1, id: each(0, 1, 256, 65_535))
  [own, foreign] = [heap.create(:buffer, 1, 1), other.create(:buffer, 1, 1)]
  expect own.heap_id == 0 and (own == foreign) == (foreign.heap_id == 0)
}

test "a refusal says that a handle is another heap's, even if it's stale there" {
  var heap = Collector.new(100, 1), other = Collector.new(100, 1, id: 65_535)
  foreign = other.create(:buffer, 1, 1)
  other.release(foreign)
  _ = other.collect()
  expect other.hold(foreign) fails :stale(_)
  expect heap.hold(foreign) fails :other_heap(_)
  expect "{Refusal.other_heap(foreign)}" == "resource #0.0 is from another heap, with id 65535"
}

test "another heap's handle can't free a live resource's memory" {
  var heap = Collector.new(100, 1), other = Collector.new(100, 1)
  other.release(other.create(:buffer, 1, 1))
  _ = other.end_idle_frame()
  foreign = other.create(:buffer, 1, 1)

  // This leaves a vacant node, whose next handle would equal the foreign one.
  [first, second] = [heap.create(:buffer, 10, 1), heap.create(:buffer, 90, 1)]
  for dropped in [first, second] {
    heap.release(dropped)
    _ = heap.end_idle_frame()
  }

  expect heap.create(:texture, 100, 1).node != foreign.node and foreign.node == first.node
  expect heap.locate(foreign) is none
  expect heap.hold(foreign) fails :stale(_)
  expect heap.release(foreign) fails :stale(_)
  expect heap.collect().is_empty() and heap.free_bytes() == 0
}

test "numbers that are out of range are refused" {
  var heap = Collector.new(100, 2)
  expect heap.create(:buffer, each(0, -1, Int.min_value()), 1) fails :bad_size(_)
  expect heap.create(:buffer, each(101, Int.max_value()), 1) fails :no_room(_)
  expect heap.create(:buffer, 1, each(0, -4, 3, 1 << 57)) fails :bad_alignment(_)
  expect heap.submit(each(-1, 2)) fails :unknown_queue(_)
  expect heap.signal(Fence { queue: 2, value: 0 }) fails :unknown_queue(2)
  expect heap.signal(Fence { queue: graphics, value: 1 }) fails :not_submitted(_)
}

// The heap has a gap of 40, a texture of 20 and a gap of 30, so the texture is worth moving.
fn heap_with_one_move() -> (Collector, Resource) {
  (heap, textures) = heap_of([-40, 20, -30])
  (heap, textures[0])
}

fn Collector.copies_within(edit self, bytes: Size) -> Copies? {
  @end_frame(transfer, Budget { bytes }).copies
}

fn Collector.start_copy(edit self) -> Fence {
  @copies_within(20)?.fence else panic("nothing moved")
}

const old_home = Span { offset: 40, size: 20 }
const new_home = Span { offset: 70, size: 20 }

test "new work sees a move once it's copied, and the old home waits for its readers" {
  var (heap, texture) = heap_with_one_move()
  copied = Fence { queue: transfer, value: 1 }
  move = Move { resource: texture, from: old_home, to: new_home }
  expect heap.copies_within(20) == Copies { fence: copied, moves: [move] }

  during = heap.submit(graphics, [texture])
  expect during.bindings[0].span == old_home
  heap.signal(copied)
  expect heap.submit(graphics, [texture]).bindings[0].span == new_home
  expect heap.largest_gap() == 40
  heap.signal(during.fence)
  expect heap.largest_gap() == 70 and heap.copies_within(20) is none
}

test "a resource is moved while it's being read, but not while it's being written" {
  var (heap, texture) = heap_with_one_move()
  written = heap.submit(each(graphics, compute, transfer), writes: [texture]).fence
  _ = heap.submit(graphics, reads: [texture])
  expect heap.copies_within(20) is none
  heap.signal(written)
  expect heap.copies_within(20) is not none
}

test "a write during a move abandons it, even if the write finishes first" {
  var (heap, texture) = heap_with_one_move()
  copied = heap.start_copy()
  write = heap.submit(compute, writes: [texture])
  expect write.bindings[0].span == old_home
  heap.signal(write.fence)
  expect heap.free_bytes() == 50
  heap.signal(copied)
  expect heap.locate(texture) == old_home and heap.free_bytes() == 70
}

test "an abandoned copy isn't mistaken for the next one" {
  var (heap, texture) = heap_with_one_move()
  abandoned = heap.start_copy()
  heap.signal(heap.submit(compute, writes: [texture]).fence)
  copied = heap.start_copy()
  heap.signal(abandoned)
  expect heap.locate(texture) == old_home
  heap.signal(copied)
  expect heap.locate(texture) == Span { offset: 0, size: 20 } and heap.largest_gap() == 70
}

test "both ends of a dead resource's move wait for the copy" {
  var (heap, texture) = heap_with_one_move()
  copied = heap.start_copy()
  heap.release(texture)
  expect heap.collect() == [texture] and heap.free_bytes() == 50
  heap.signal(copied)
  expect heap.largest_gap() == 90
}

test "a frame that can't afford a move uses no fence" {
  var (heap, _) = heap_with_one_move()
  budget = each(Budget { bytes: 19 }, Budget { bytes: 20, moves: 0 }, Budget { bytes: 20, gaps: 0 })
  expect heap.end_frame(transfer, budget).copies is none
  expect heap.submit(transfer).fence.value == 1
}

test "a frame with an unknown copy queue collects nothing" {
  var (heap, texture) = heap_with_one_move()
  heap.release(texture)
  expect heap.end_frame(3, Budget { bytes: 20 }) fails :unknown_queue(3)
  expect heap.locate(texture) == old_home
}

test "a retired texture is passed once, after every queue that uses it" {
  var heap = Collector.new(100, 2)
  texture = heap.create(:texture, 10, 1)
  fences = [heap.submit(0, [texture]).fence, heap.submit(1, [texture]).fence]
  heap.release(texture)
  expect heap.end_idle_frame() == ([texture], [])
  expect heap.create(:texture, 10, 1).node != texture.node

  first = each(0, 1)
  heap.signal(fences[first])
  expect heap.end_idle_frame() == ([], [])
  heap.signal(fences[1 - first])
  expect heap.create(:texture, 10, 1).node != texture.node
  expect heap.end_idle_frame() == ([], [texture])
  expect heap.end_idle_frame() == ([], [])
  expect heap.create(:texture, 10, 1).node == texture.node
}

test "what `collect` retires gives up its memory at once, and its node in the next frame" {
  var heap = Collector.new(100, 2)
  first = heap.create(:texture, 100, 1)
  heap.release(first)
  expect heap.collect() == [first]
  second = heap.create(:texture, 100, 1)
  expect second.node != first.node
  heap.release(second)
  expect heap.end_frame(2, Budget { bytes: 0 }) fails :unknown_queue(2)
  expect heap.end_idle_frame() == ([second], [first, second])
}

test "a frame passes what it retires, if no list uses that" {
  var heap = Collector.new(300, 2)
  [low, _, high] = List.filled_by(3, _ => heap.create(:texture, 100, 1)) else panic("three")
  heap.release(low)
  heap.release(high)
  (retired, passed) = heap.end_idle_frame()
  expect retired.size == 2 and Set.of(retired) == Set.of([low, high]) and passed == retired
}

fn Collector.copies_tying_up(edit self, limit: Size?) -> Copies? {
  @end_frame(1, Budget { bytes: 100, tied_up_bytes: limit }).copies
}

test "a resource isn't passed while a list uses the place that it moved from" {
  var (heap, texture) = heap_of_thirds()
  read = heap.submit(0, [texture]).fence
  heap.signal(heap.copies_tying_up(none)?.fence else panic("nothing moved"))
  heap.release(texture)
  expect heap.end_idle_frame() == ([texture], []) and heap.free_bytes() == 200
  heap.signal(read)
  expect heap.end_idle_frame() == ([], [texture])
}

test "a resource isn't passed while an abandoned copy of it is unfinished" {
  var (heap, texture) = heap_of_thirds()
  for _ in 0..100 { expect heap.copies_tying_up(99) is none }
  copied = heap.copies_tying_up(100)?.fence else panic("nothing moved")
  heap.signal(heap.submit(0, writes: [texture]).fence)
  heap.release(texture)
  expect heap.end_idle_frame() == ([texture], [])
  heap.signal(copied)
  expect heap.end_idle_frame() == ([], [texture])
}

// Returns a heap of forty blocks of 100 bytes, every other one of which is free, and its textures.
fn checkerboard_of_forty() -> (Collector, List<Resource>) {
  heap_of(List.filled(20, [-100, 100]).flat_map(pair => pair), queue_count: 2)
}

test "moves stop at the limit behind a stalled copy queue, and resume when it catches up" {
  (limit, move_count) = each((some(300), 3), (some(399), 3), (none, 10))
  var (heap, _) = checkerboard_of_forty()
  frames = List.filled_by(100, _ => heap.copies_tying_up(limit)).filter_map(copies => copies)
  expect frames.sum(copies => copies.moves.size) == move_count
  expect heap.free_bytes() == 2000 - 100 * move_count
  for copies in frames { heap.signal(copies.fence) }
  if limit is not none { expect heap.copies_tying_up(limit) is not none }
}

test "moves stop at the limit behind a long list, and resume when it finishes" {
  var (heap, textures) = checkerboard_of_forty()
  read = heap.submit(0, textures).fence
  for _ in 0..100 {
    copies = heap.copies_tying_up(300)
    expect heap.free_bytes() >= 1700
    if copies is some(Copies { fence, .. }) { heap.signal(fence) }
  }

  expect heap.free_bytes() == 1700
  heap.signal(read)
  expect heap.copies_tying_up(300) is not none
}

test "a frame that's over its limit only collects, and moves under way carry on" {
  var (heap, textures) = checkerboard_of_forty()
  copies = heap.end_frame(1, Budget { bytes: 300 }).copies else panic("nothing moved")
  dropped = textures[10]
  heap.release(dropped)
  frame = heap.end_frame(1, Budget { bytes: 300, tied_up_bytes: each(0, 299, 300) })
  expect frame == Frame { retired: [dropped], passed: [dropped], copies: none }
  heap.signal(copies.fence)
  for move in copies.moves { expect heap.locate(move.resource) == move.to }
}

test "an abandoned destination counts against the limit, and dropped memory doesn't" {
  var (heap, textures) = checkerboard_of_forty()
  copies = heap.copies_tying_up(100) else panic("nothing moved")
  _ = heap.submit(0, textures)
  heap.release(copies.moves[0].resource)
  expect heap.copies_tying_up(199) is none
  heap.signal(copies.fence)
  expect heap.report().retired_bytes == 100 and heap.copies_tying_up(100) is not none
}

test "a checkerboard becomes one gap, however far behind the copies run" {
  var (heap, _) = heap_of(List.filled(100, [-10, 10]).flat_map(pair => pair))
  var copier = Copier { queue: transfer, lag: each(0, 3) }
  while heap.largest_gap() < 1000 {
    copier.end_frame(edit heap, Budget { bytes: 50 })
    expect copier.frame <= 16
  }
}

test "a report says what each queue holds, and what would be freed if it caught up" {
  var heap = Collector.new(1 << 20, 3)
  [sky, mesh, scratch] = [1, 2, 4].map(n => heap.create(:buffer, n << 10, 1024)) else panic("three")
  _ = heap.submit(graphics, [sky, mesh, scratch])
  _ = heap.submit(graphics, [sky])
  _ = heap.submit(compute, [mesh])
  heap.release(mesh)
  heap.release(scratch)
  _ = heap.collect()

  report = heap.report()
  span = Span { offset: 1024, size: 2048 }
  holding = Holding { resource: mesh, kind: :buffer, span, purpose: :dropped, until: 1 }
  expect report.queues[compute].holdings == [holding]
  expect report.summary(["graphics", "compute"]) == """
    live 1.0 KiB, arriving 0 B, retired 6.0 KiB, free 1017.0 KiB, largest gap 1017.0 KiB
    queue     finished  blocks     held  retired  freeable
    graphics       0/2       3  7.0 KiB  6.0 KiB   4.0 KiB
    compute        0/1       1  2.0 KiB  2.0 KiB       0 B
    2              0/0       0      0 B      0 B       0 B
    """
}

test "a frame can try every gap of a large heap in which nothing fits" {
  var heap = Collector.new(50_000 * 5, 3)
  pairs = List.filled_by(50_000, _ => (heap.create(:buffer, 1, 1), heap.create(:texture, 4, 1)))
  for (filler, _) in pairs { heap.release(filler) }
  expect heap.end_frame(transfer, Budget { bytes: 100, gaps: 50_000 }).copies is none
}
