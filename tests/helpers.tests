// The heaps and the habits of a game that several files of tests share.

import vram { Budget, Collector, Fence, Move, Resource }

// Returns a full heap with a texture for each positive size and a gap for each negative one, and
// its textures. No frame has ended yet, so the first one gives the gaps' old resources as passed.
pub fn heap_of(
  sizes: [Int],
  alignment: Int = 1,
  queue_count: Size = 3,
) -> (Collector, List<Resource>) {
  var heap = Collector.new(sizes.sum(size => size.abs()), queue_count), textures = List<Resource>()
  for size in sizes {
    texture = heap.create(:texture, size.abs(), alignment)
    if size > 0 { textures.push(texture) } else { heap.release(texture) }
  }

  _ = heap.collect()
  (heap, textures)
}

// Returns a heap with a texture of 100 bytes between two gaps of that size, and the texture. One
// frame has ended, so that later ones give as passed only what the test itself drops.
pub fn heap_of_thirds() -> (Collector, Resource) {
  var (heap, textures) = heap_of([-100, 100, -100])
  _ = heap.end_frame(0, Budget { bytes: 0 })
  (heap, textures[0])
}

// Ends a game's frames, and signals each one's copies `lag` frames later. With 0, that's at once.
pub data Copier {
  queue: Int,
  lag: Int = 0,
  frame: Int = 0,                             // How many frames it has ended.
  moves: List<Move> = [],                     // All that those have scheduled.
  unfinished: Deque<(Int, Fence)> = Deque(),  // Each fence, with the frame in which it's reached.
}

// Returns whether any copies finished.
pub fn Copier.end_frame(edit self, edit heap: Collector, budget: Budget) -> ignorable Bool {
  @frame += 1
  if heap.end_frame(@queue, budget).copies is some(copies) {
    @unfinished.push_back((@frame + @lag, copies.fence))
    @moves += copies.moves
  }

  (due, fence) = @unfinished.first() else return false
  if due > @frame { return false }
  heap.signal(fence)
  _ = @unfinished.pop_front()
  true
}

pub fn Copier.end_frames(edit self, edit heap: Collector, budget: Budget, count: Size) {
  for _ in 0..count { @end_frame(edit heap, budget) }
}

// Staging buffers, which a game creates for one list to read and drops soon after. A test calls
// `submit` and `signal` in each frame. If it signals first, new buffers can reuse what that frees.
pub data Staging {
  queue: Int,
  sizes: List<Int>,
  alignment: Int = 1,
  lifetime: Int = 0,             // For how many more frames the game holds each buffer.
  lag: Int = 0,                  // How many of the newest lists `signal` leaves unfinished.
  may_be_refused: Bool = false,  // Whether to go on without a buffer that there's no room for.
  held: Deque<List<Resource>> = Deque(),
  last_list: Size = 0,
}

pub fn Staging.submit(edit self, edit heap: Collector) {
  var buffers = List<Resource>()
  for size in @sizes {
    buffer = heap.create(:buffer, size, @alignment) catch :no_room(_) {
      expect @may_be_refused
      continue
    }

    buffers.push(buffer)
  }

  @last_list = heap.submit(@queue, buffers).fence.value
  @held.push_back(buffers)
  if @held.size > @lifetime and @held.pop_front() is some(oldest) {
    for buffer in oldest { heap.release(buffer) }
  }
}

pub fn Staging.signal(self, edit heap: Collector) {
  heap.signal(Fence { queue: @queue, value: max(@last_list - @lag, 0) })
}
