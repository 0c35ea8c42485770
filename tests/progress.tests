// Checks that the collector never stalls: while some move would open a larger gap, one gets made.

import random { Rng }
import vram { Budget, Collector, Fence, Move, Resource, Span }
import ./helpers { Copier, Staging }

const copy_queue = 0
const game_queue = 1
const stalled_queue = 2
const max_bytes = 40

// Far more frames than a move should ever take to be found.
const max_wait_frames = 30_000

// A part of a heap's first layout. If it's stalled, a list that never finishes reads it.
data Block { size: Size, alignment: Int = 1, is_dropped: Bool = false, is_stalled: Bool = false }

// The game writes to it once in each `period` frames, if it has one.
data Kept { resource: Resource, alignment: Int, period: Int? = none }

type Game {
  heap: Collector,
  kept: List<Kept> = [],
  copier: Copier = Copier { queue: copy_queue },
  max_size: Int = max_bytes,  // A resource that's larger than this needn't move.
  waiting: Move? = none,      // The first piece of a split move that never gets another.
  staging: Staging? = none,
}

// Lays the blocks out in a heap that has just enough room for them.
fn Game.new(blocks: [Block]) -> Game {
  var capacity = 0
  for block in blocks { capacity = capacity.round_up(block.alignment) + block.size }

  var game = Game { heap: Collector.new(capacity, 3) }
  for block in blocks {
    resource = game.heap.create(:buffer, block.size, block.alignment)
    if block.is_stalled { _ = game.heap.submit(stalled_queue, [resource]) }
    if block.is_dropped {
      game.heap.release(resource)
    } else {
      game.kept.push(Kept { resource, alignment: block.alignment })
    }
  }

  _ = game.heap.collect()
  game
}

fn Game.home(self, resource: Resource) -> Span { @heap.locate(resource) else panic("it's held") }

// This supposes that a waiting move takes effect.
fn Game.spans(self) -> List<Span> {
  @kept.map(kept => {
    var span = @home(kept.resource)
    if @waiting is some(first) and first.resource == kept.resource { span.offset = first.to.offset }
    span
  })
}

fn Game.overlaps_waiting_source(self, offset: Int, size: Int) -> Bool {
  source = @home(@waiting?.resource else return false)
  offset < source.end() and source.offset < offset + size
}

// What the game's unfinished lists use isn't free, however soon they may finish.
fn Game.gaps(self) -> List<Span> {
  held = @heap.report().queues[game_queue..].flat_map(queue => queue.holdings.map(h => h.span))
  var gaps = List<Span>(), at = 0
  for span in (@spans() + held).sorted_by(span => span.offset)
      + [Span { offset: @heap.capacity, size: 0 }] {
    if at < span.offset { gaps.push(Span { offset: at, size: span.offset - at }) }
    at = span.end()
  }

  gaps
}

// Whether moving a resource that's left alone would open a larger gap than each one that it joins
// or takes room from.
fn Game.has_useful_move(self) -> Bool {
  gaps = @gaps()
  for at, from in @spans() {
    if from.size > @max_size or @kept[at].period is not none { continue }
    alignment = @kept[at].alignment
    start = gaps.first_where(gap => gap.end() == from.offset)?.offset else from.offset
    end = from.end() + (gaps.first_where(gap => gap.offset == from.end())?.size else 0)
    for room in gaps {
      var to = room.offset.round_up(alignment)
      while to + from.size <= room.end() {
        low = if start <= to < from.offset { to + from.size } else { start }
        high = if from.offset < to < end { to } else { end }
        is_gain = high - low > max(room.size, max(from.offset - start, end - from.end()))
        if is_gain and not @overlaps_waiting_source(to, from.size) { return true }
        to += alignment
      }
    }
  }

  false
}

fn Game.expect_to_finish(edit self, budget: Budget) {
  while @has_useful_move() { expect @moves_soon(budget) }
}

// Beside unfinished lists, a move may be useful in just some frames, and then needn't be made.
fn Game.expect_to_keep_moving(edit self, budget: Budget) {
  for _ in 0..50 {
    before = @spans()
    deadline = @copier.frame + max_wait_frames
    while @spans() == before {
      for _ in 0..8 { @play_frame(budget) }
      if not @has_useful_move() { return }
      expect @copier.frame < deadline
    }
  }
}

// Begins the next few moves on a queue that never finishes them.
fn Game.stall_copies(edit self, budget: Budget) {
  copies = @heap.end_frame(stalled_queue, budget).copies else return
  @kept.retain(kept => not copies.moves.any(move => move.resource == kept.resource))
}

fn Game.moves_soon(edit self, budget: Budget) -> Bool {
  before = @spans()
  for _ in 0..max_wait_frames {
    if @play_frame(budget) and @spans() != before { return true }
  }

  false
}

// Returns whether any copies finished.
fn Game.play_frame(edit self, budget: Budget) -> ignorable Bool {
  frame = @copier.frame + 1
  for kept in @kept {
    if kept.period is some(period) and frame % period == 0 {
      @heap.signal(@heap.submit(game_queue, writes: [kept.resource]).fence)
    }
  }

  if edit @staging is some(staging) {
    staging.submit(edit @heap)
    staging.signal(edit @heap)
  }

  @copier.end_frame(edit @heap, budget)
}

// Some of these are too large to move.
fn random_block(edit rng: Rng) -> Block {
  Block { size: 1 + rng.below(60), alignment: 1 << rng.below(4), is_dropped: rng.chance(0.4) }
}

test "no useful move is left, however few gaps a frame may try" (seed: u32) {
  var rng = random.new(seed)
  var game = Game.new(List.filled_by(30, _ => random_block(edit rng)))
  game.expect_to_finish(Budget {
    bytes: max_bytes,
    moves: 1 + rng.below(4),
    gaps: 1 + rng.below(4),
  })
}

test "no useful move that's within a limit is left, however late the copies finish" (seed: u32) {
  var rng = random.new(seed)
  var game = Game.new(List.filled_by(30, _ => random_block(edit rng)))
  limit = 1 + rng.below(2 * max_bytes)
  game.copier.lag = rng.below(6)
  game.max_size = min(limit, max_bytes)
  game.expect_to_finish(Budget { bytes: max_bytes, gaps: 1 + rng.below(4), tied_up_bytes: limit })
}

test "no useful split move is left, whatever the limit and the lag" (seed: u32) {
  var rng = random.new(seed)
  var game = Game.new(List.filled_by(30, _ => random_block(edit rng)))
  tied_up_bytes = each(none, some(1 + rng.below(2 * max_bytes)))
  game.copier.lag = rng.below(6)
  game.max_size = tied_up_bytes else game.heap.capacity
  bytes = 1 + rng.below(max_bytes)
  game.expect_to_finish(Budget {
    bytes,
    moves: 1 + rng.below(4),
    gaps: 1 + rng.below(4),
    tied_up_bytes,
    unit: 1 + rng.below(bytes),
  })
}

test "no useful move is left while a split move waits" (seed: u32) {
  finish_beside_waiting_move(seed, block_count: each(10, 30))
}

test "a waiting move's source is widened, even with no gap beside it" {
  finish_beside_waiting_move(3_931_562_776, block_count: 30)
}

fn finish_beside_waiting_move(seed: u32, block_count: Size) {
  var rng = random.new(seed)
  var blocks = List.filled_by(block_count, _ => random_block(edit rng))

  // Neither a unit nor what's left after one fits the later budgets.
  splitting = Budget { bytes: max_bytes + 1, moves: 1, unit: max_bytes + 1 }
  for edit block in blocks {
    if block.size > max_bytes { block.size *= 2 }
  }

  var game = Game.new(blocks)
  while game.waiting is none and game.heap.end_frame(copy_queue, splitting).copies is some(copies) {
    game.heap.signal(copies.fence)
    if not copies.moves[0].is_last { game.waiting = copies.moves[0] }
  }

  game.expect_to_finish(Budget { bytes: max_bytes })
  expect (game.heap.report().unscheduled_bytes > 0) == (game.waiting is not none)
}

test "no useful move is left when most gaps are a little too small, or misaligned" (seed: u32) {
  var rng = random.new(seed), blocks = List<Block>()
  for _ in 0..24 {
    blocks.push(Block { size: if rng.chance(0.2) { 33 } else { 32 }, is_dropped: true })
    blocks.push(Block { size: max_bytes + 1 + rng.below(8) })
  }

  for _ in 0..3 {
    blocks.push(Block { size: 32 + rng.below(2), alignment: 1 << rng.below(4) })
    blocks.push(Block { size: 1 + rng.below(30), is_dropped: true })
  }

  var game = Game.new(blocks)
  game.expect_to_finish(Budget { bytes: max_bytes, gaps: each(2, 64) })
}

// The buffers keep taking gaps of about the size that the one useful move needs, and giving them
// back.
test "no useful move is left, whatever buffers come and go in each frame" (seed: u32) {
  var rng = random.new(seed)
  var sizes = List.filled_by(20 + rng.below(20), _ => if rng.chance(0.1) { 129 } else { 128 })
  sizes[rng.below(sizes.size)] = 130
  walled_in = sizes.flat_map(size => [Block { size, is_dropped: true }, Block { size: 200 }])
  gap = Block { size: 128, is_dropped: true }
  var game = Game.new(walled_in + [gap, Block { size: 130 }, gap])
  game.max_size = 130
  streamed = List.filled_by(each(1, 1 + rng.below(12)), _ => 128 + rng.below(3))
  game.staging = Staging { queue: game_queue, sizes: streamed, may_be_refused: true }
  game.expect_to_finish(Budget { bytes: 130 })
}

// With few gaps, and one that's much the largest, there's often just one useful move.
fn blocks_around_one_gap(edit rng: Rng) -> List<Block> {
  var blocks = List.filled_by(2 + rng.below(12), _ => random_block(edit rng))
  blocks.insert(rng.below(blocks.size + 1), Block { size: 100 + rng.below(200), is_dropped: true })
  blocks
}

test "useful moves go on, whatever is dropped under lists that are still running" (seed: u32) {
  var rng = random.new(seed)
  var game = Game.new(blocks_around_one_gap(edit rng))
  game.copier.lag = rng.below(4)
  lag = each(1 + rng.below(3), 4 + rng.below(30))
  sizes = List.filled_by(1 + rng.below(3), _ => 1 + rng.below(max_bytes))
  game.staging = Staging { queue: game_queue, sizes, lag, may_be_refused: true }
  game.expect_to_keep_moving(Budget { bytes: max_bytes, moves: 1 + rng.below(4) })
}

// The stalled queue holds memory that's dropped, that resources move from, or that's being copied.
test "no useful move is left, whatever a stalled queue holds" (seed: u32) {
  var rng = random.new(seed), blocks = blocks_around_one_gap(edit rng)
  for edit block in blocks { block.is_stalled = block.size < 100 and rng.chance(0.3) }
  var game = Game.new(blocks)
  game.copier.lag = rng.below(4)
  budget = Budget { bytes: max_bytes, moves: 1 + rng.below(4) }
  if each(false, true) { game.stall_copies(budget) }
  game.expect_to_finish(budget)
}

// A list that's late can't be told from one that has stalled, and that mustn't undo moves for ever.
test "the moves come to an end, however late the lists that read the resources are" (seed: u32) {
  var rng = random.new(seed), blocks = List.filled_by(30, _ => random_block(edit rng))
  for edit block in blocks { block.is_stalled = rng.chance(0.1) }
  var game = Game.new(blocks), last_busy = 0
  game.copier.lag = rng.below(30)
  read_lag = rng.below(60)
  while game.copier.frame < last_busy + 200 {
    read = game.heap.submit(game_queue, game.kept.map(kept => kept.resource)).fence
    game.heap.signal(Fence { ..read, value: max(read.value - read_lag, 0) })
    if game.play_frame(Budget { bytes: max_bytes }) { last_busy = game.copier.frame }
    expect game.copier.frame < 5000
  }
}

// The moves needn't come to an end here, since each is planned as if those under way will take
// effect.
test "useful moves take effect, however often the game spoils other copies" (seed: u32) {
  var rng = random.new(seed)
  var game = Game.new(List.filled_by(30, _ => random_block(edit rng)))
  game.copier.lag = 1 + rng.below(4)
  for edit kept in game.kept {
    if rng.chance(0.3) { kept.period = 1 + rng.below(4) }
  }

  tied_up_bytes = each(none, some(max_bytes))
  budget = Budget { bytes: max_bytes, moves: 1 + rng.below(4), tied_up_bytes }
  for _ in 0..50 {
    if not game.has_useful_move() { break }
    expect game.moves_soon(budget)
  }
}

// These are written seldom enough to be split, and too often for their moves to finish.
test "useful split moves take effect, however often the game spoils others" (seed: u32) {
  var rng = random.new(seed)
  var game = Game.new(List.filled_by(30, _ => random_block(edit rng)))
  game.copier.lag = rng.below(4)
  game.max_size = game.heap.capacity
  for edit kept in game.kept {
    if rng.chance(0.3) { kept.period = 17 + rng.below(16) }
  }

  for _ in 0..20 {
    if not game.has_useful_move() { break }
    expect game.moves_soon(Budget { bytes: 2, unit: 1 })
  }
}

test "gaps are joined beside a stream of buffers, however long each one lives" {
  var staging = Staging {
    queue: game_queue,
    sizes: [max_bytes],
    lifetime: each(1..=6),
    lag: each(0..=2),
  }

  tied_up_bytes = each(none, some(max_bytes))
  room = Block { size: each(16, 21) * max_bytes, is_dropped: true }
  checkerboard = List.filled_by(600, at => Block { size: 5, is_dropped: at % 2 == 1 })
  var game = Game.new([room] + checkerboard)
  game.copier.lag = each(0..=6)
  while game.heap.largest_gap() < 1500 {
    staging.signal(edit game.heap)
    staging.submit(edit game.heap)
    game.play_frame(Budget { bytes: max_bytes, tied_up_bytes })
    expect game.copier.frame < 1000
  }
}
