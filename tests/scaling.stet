// Times jobs on heaps of about 100,000 blocks, and exits with 1 if one takes far longer than
// filling such a heap does. A job that's linear takes about as long, and one that's quadratic takes
// a hundred times longer. test/scaling.sh runs it, since it needs optimizing and a real clock.

import random
import vram { Budget, Collector, Resource }

const block_count = 100_000
const max_ratio = 10
const any_number_of_moves = Budget { bytes: 1 << 30, moves: block_count }

// How the kinds of resource follow each other.
type Order = grouped | in_turn | shuffled

type Judge { limit: Duration, has_failed: Bool = false }

// A job's name starts with that of its function, which sets up a heap and times only the work.
fn main() -> u8 {
  var judge = Judge { limit: best_of_three(fill) * max_ratio }
  judge.check("join_checkerboard", join_checkerboard)
  judge.check("widen_retired_run", () => widen_retired_run(is_walled_off: false))
  judge.check("widen_retired_run behind a wall", () => widen_retired_run(is_walled_off: true))
  judge.check("refill_gaps by size", () => refill_gaps([1024, 1056], size: 1056, alignment: 1))
  judge.check(
    "refill_gaps by alignment",
    () => refill_gaps([1022, 1022], size: 1022, alignment: 1024),
  )
  judge.check(
    "refill_gaps past smaller ones",
    () => refill_gaps([300, 721, 721], size: 300, alignment: 1024),
  )
  judge.check("refill_textures_and_buffers", refill_textures_and_buffers)
  judge.check("refill_kinds_in_any_order", refill_kinds_in_any_order)
  judge.check("pass_one_by_one", pass_one_by_one)
  judge.check("copy_in_pieces", copy_in_pieces)
  judge.check("give_up_moves", give_up_moves)
  if judge.has_failed { 1 } else { 0 }
}

fn Judge.check<E>(edit self, name: Str, job: fn() -> Duration fails E) {
  time = best_of_three(job)
  Console.print("{name} took {time}, and may take {@limit}")
  if time > @limit { @has_failed = true }
}

fn best_of_three<E>(job: fn() -> Duration fails E) -> Duration { min(job(), min(job(), job())) }

fn timed<E>(work: fn() fails E) -> Duration {
  start = Clock.monotonic()
  work()
  Clock.monotonic() - start
}

fn create_many(edit heap: Collector, count: Size, size: Size) -> List<Resource> {
  List.filled_by(count, _ => heap.create(:buffer, size, 1))
}

fn fill() -> Duration {
  var heap = Collector.new(block_count, 2)
  timed(() => { _ = create_many(edit heap, block_count, 1) })
}

fn time_busy_frame(edit heap: Collector) -> Duration {
  _ = heap.collect()
  timed(() => {
    copies = heap.end_frame(0, any_number_of_moves).copies
    if (copies?.moves.size else 0) < block_count / 10 { panic("the frame makes many moves") }
  })
}

fn join_checkerboard() -> Duration {
  var heap = Collector.new(block_count * 256, 2)
  buffers = create_many(edit heap, block_count, 256)
  for at in 0..block_count by 2 { heap.release(buffers[at]) }
  time_busy_frame(edit heap)
}

// Many retired blocks wait for a queue, below a checkerboard. The wall between them fits in no gap.
fn widen_retired_run(is_walled_off: Bool) -> Duration {
  half = block_count / 2
  var heap = Collector.new(half * 257 + 400 + 300, 2)
  retired = create_many(edit heap, half, 1)
  wall = heap.create(:buffer, 400, 1)
  _ = heap.submit(1, retired + [wall])
  heap.release(heap.create(:buffer, 300, 1))
  buffers = create_many(edit heap, half, 256)

  for resource in retired { heap.release(resource) }
  if not is_walled_off { heap.release(wall) }
  for at in 1..half by 2 { heap.release(buffers[at]) }
  time_busy_frame(edit heap)
}

// A full heap has these gaps over and over, a byte apart, and the last of them fits the new
// buffers.
fn refill_gaps(gap_sizes: [Size], size: Size, alignment: Int) -> Duration {
  stride = 4096
  count = block_count / (2 * gap_sizes.size)
  var heap = Collector.new(count * stride, 2)
  for _ in 0..count {
    for gap_size in gap_sizes {
      _ = heap.create(:buffer, 1, 1)
      heap.release(heap.create(:buffer, gap_size, 1))
    }

    _ = heap.create(:buffer, heap.free_bytes() % stride, 1)
  }

  _ = heap.collect()
  timed(() => {
    for _ in 0..count { _ = heap.create(:buffer, size, alignment) }
  })
}

// Half of the gaps fit only a texture, and the other half only a buffer of about the same size.
fn refill_textures_and_buffers() -> Duration {
  count = 40_000
  var heap = Collector.new(count * (256 << 10), 2)
  textures = List.filled_by(2 * count, _ => heap.create(:texture, 65_536, 65_536))
  for at in 0..textures.size by 2 { heap.release(textures[at]) }
  for _ in 0..count {
    heap.release([32_768, 66_560, 31_744].map(size => heap.create(:buffer, size, 256))[1])
  }

  _ = heap.collect()
  timed(() => {
    for _ in 0..count {
      _ = heap.create(:texture, 65_536, 65_536)
      _ = heap.create(:buffer, 66_560, 256)
    }

    if heap.free_bytes() > 0 { panic("the heap is full again") }
  })
}

// Returns the slowest order's time.
fn refill_kinds_in_any_order() -> Duration {
  var slowest = 0s
  for kind_count in [2, 3, 8] {
    for dropping in Order.all {
      for creating in Order.all {
        slowest = max(slowest, refill_kinds(kind_count, dropping, creating))
      }
    }
  }

  slowest
}

// Each kind is a byte larger than the one before, and half as aligned, so it fits only its own
// gaps.
fn refill_kinds(kind_count: Size, dropping: Order, creating: Order) -> Duration {
  stride = 16_384
  count = block_count / 4
  var heap = Collector.new(count * stride, 2), dropped = List<Resource>()
  for kind in kinds_in(dropping, kind_count, count) {
    _ = heap.create(:buffer, 4096 >> kind, 1)
    dropped.push(heap.create(:texture, 4096 + kind, 4096 >> kind))
    _ = heap.create(:buffer, heap.free_bytes() % stride, 1)
  }

  for resource in dropped { heap.release(resource) }
  _ = heap.collect()
  kinds = kinds_in(creating, kind_count, count)
  timed(() => {
    for kind in kinds { _ = heap.create(:texture, 4096 + kind, 4096 >> kind) }
  })
}

fn kinds_in(order: Order, kind_count: Size, count: Size) -> List<Int> {
  var kinds = List.filled_by(count, at => at % kind_count), rng = random.new(count)
  match order {
    :grouped => kinds.sort()
    :in_turn => {}
    :shuffled => rng.shuffle(edit kinds)
  }

  kinds
}

// Half of the heap is live, and the rest is retired and waits for a queue. Each frame passes one.
fn pass_one_by_one() -> Duration {
  var heap = Collector.new(block_count, 2)
  retired = create_many(edit heap, block_count / 2, 1)
  _ = create_many(edit heap, block_count / 2, 1)
  fences = retired.map(resource => heap.submit(1, [resource]).fence)
  for resource in retired { heap.release(resource) }
  _ = heap.collect()

  timed(() => {
    for fence in fences[..block_count / 10] {
      heap.signal(fence)
      if heap.end_frame(0, Budget { bytes: 0 }).passed.size != 1 { panic("each frame passes one") }
    }
  })
}

// A quarter of the largest heap moves in many pieces, and none is signaled until the last.
fn copy_in_pieces() -> Duration {
  size = 1 << 54
  var heap = Collector.new(4 * size, 2)
  heap.release(create_many(edit heap, 2, size)[0])
  piece_count = block_count / 10
  unit = size.ceil_div(piece_count)

  timed(() => {
    fences = List.filled_by(piece_count, frame => {
      copies = heap.end_frame(frame % 2, Budget { bytes: unit, unit }).copies
      copies?.fence else panic("each frame copies a piece")
    })

    for fence in fences { heap.signal(fence) }
    if heap.largest_gap() != 3 * size { panic("the move takes effect") }
  })
}

// The largest heap is full but for two gaps. Again and again, a quarter of it begins to move to one
// of them, and a new buffer takes that back.
fn give_up_moves() -> Duration {
  size = 1 << 54
  var heap = Collector.new(4 * size, 2)
  heap.release(create_many(edit heap, 2, size)[0])
  heap.release(heap.create(:buffer, 1, 1))
  _ = heap.create(:buffer, heap.free_bytes() - block_count, 1)
  _ = create_many(edit heap, block_count, 1)

  timed(() => {
    var given_up = 0
    for _ in 0..block_count / 10 {
      copies = heap.end_frame(0, Budget { bytes: 16, unit: 16 }).copies else continue
      heap.signal(copies.fence)
      heap.release(heap.create(:buffer, size, 1))
      given_up += 1
    }

    if given_up < block_count / 100 { panic("the move keeps beginning again") }
  })
}
