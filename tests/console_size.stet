// Plays a game with about 100,000 resources in a full heap of 12 GiB, and panics if a rule is
// broken. The simulated device checks what each list finds, and this checks each address that's
// given out. test/console-size.sh runs it, since it's too slow without optimizing.

import device { Device }
import random
import sorted { SortedMap }
import vram { Budget, Collector, Fence, Resource, Span }

const capacity = 12 << 30
const queue_count = 4
const frame_count = 300

// Memory that was given to a resource, with the last list of each queue to use it and to write it.
data Region {
  size: Size,
  resource: Resource,
  alignment: Int,
  used: [Size; queue_count] = [0; queue_count],
  written: [Size; queue_count] = [0; queue_count],
}

// The game's own object for a resource, with the last list of each queue to use it anywhere.
data Descriptor { resource: Resource, used: [Size; queue_count] = [0; queue_count] }

type Game {
  budget: Budget,
  heap: Collector = Collector.new(capacity, queue_count),
  gpu: Device = Device.new(queue_count),
  rng: random.Rng = random.new(1),
  materials: List<Resource> = [],
  regions: SortedMap<Int, Region> = SortedMap.new(),  // By offset.
  table: Map<u32, Descriptor> = Map(),                // By node.
  signaled: [Size; queue_count] = [0; queue_count],
  move_count: Int = 0,
  split_count: Int = 0,  // The split moves that have had their last piece.
  reuse_count: Int = 0,
}

fn main() {
  _ = play(Budget { bytes: 4 << 20, moves: 32 })
  insist(play(Budget { bytes: 256 << 10, moves: 32, unit: 16 << 10 }) > 20, "textures are split")
}

// Returns how many split moves had their last piece.
fn play(budget: Budget) -> Int {
  var game = Game { budget }
  game.fill()
  for frame in 0..frame_count {
    game.play_frame(dropped: if frame == frame_count / 2 { game.materials.size / 2 } else { 50 })
  }

  game.submit(0, reads: copy game.materials, writes: [])
  for queue in 0..queue_count { game.signal(queue, lag: 0) }
  game.end_frame()
  insist(game.table.size == 2 * game.materials.size, "each retired resource is given as passed")
  Console.print(
    "{game.materials.size} materials, {game.move_count} moves, {game.split_count} splits, "
      + "{game.reuse_count} reuses"
  )
  insist(game.materials.size > 40_000, "the heap is full")
  insist(game.move_count > 1000 and game.reuse_count > 50_000, "the heap is busy")
  game.split_count
}

fn insist(holds: Bool, rule: Str) {
  if not holds { panic("it's false that {rule}") }
}

fn Game.play_frame(edit self, dropped: Int) {
  for _ in 0..dropped {
    @heap.release(@materials.swap_remove(@rng.below(@materials.size)))
  }

  @end_frame()
  for queue in 0..queue_count {
    @submit(queue, reads: @random_materials(500), writes: @random_materials(25))
    @signal(queue, lag: @rng.below(8))
  }

  if @rng.chance(0.3) { @fill() }
}

// Adds materials, each with a texture, until one doesn't fit, and uploads them.
fn Game.fill(edit self) {
  var added = List<Resource>()
  while @create(1 + @rng.below(480 << 10), []) is some(texture) {
    material = @create(256, [texture])
    @heap.release(texture)
    @materials.push(material else break)
    added.extend([texture, @materials[@materials.size - 1]])
  }

  @submit(@rng.below(queue_count), reads: [], writes: added)
}

fn Game.random_materials(edit self, count: Size) -> List<Resource> {
  List.filled_by(count, _ => @materials[@rng.below(@materials.size)])
}

fn Game.create(edit self, size: Size, references: [Resource]) -> Resource? {
  alignment = 1 << @rng.below(17)
  resource = @heap.create(:buffer, size, alignment, references) catch :no_room(_) { return none }
  span = @heap.locate(resource) else panic("a new resource has an address")
  @take_memory(span, Region { size, resource, alignment })
  insist(not @table.has(resource.node), "a node is reused only after it's given as passed")
  @table[resource.node] = Descriptor { resource }
  resource
}

fn Game.submit(edit self, queue: Int, reads: [Resource], writes: [Resource]) {
  list = @heap.submit(queue, reads, writes)
  for bound in list.bindings {
    @use(list.fence, bound.resource, bound.span, bound.is_written)
  }

  @gpu.submit(list)
}

fn Game.signal(edit self, queue: Size, lag: Size) {
  fence = @gpu.run(queue, lag)
  @signaled[queue] = fence.value
  @heap.signal(fence)
}

fn Game.end_frame(edit self) {
  frame = @heap.end_frame(@rng.below(queue_count), @budget)
  for resource in frame.passed {
    insist(@has_passed(@descriptor(resource).used), "no queue can touch a passed resource")
    _ = @table.swap_remove(resource.node)
  }

  copies = frame.copies else return
  insist(copies.moves.size <= @budget.moves, "a frame keeps to its number of moves")
  insist(copies.moves.sum(move => move.from.size) <= @budget.bytes, "a frame keeps to its bytes")
  for move in copies.moves {
    Region { size, alignment, written, .. } = @region(move.from.offset - move.start)
    from = Span { offset: move.from.offset - move.start, size }
    to = Span { offset: move.to.offset - move.start, size }
    insist(move.to.size == move.from.size and to.contains(move.to), "a copy fits its resource")
    insist(move.is_last == (move.to.end() == to.end()), "the last piece reaches the end")
    insist(@budget.unit > 0 or move.to == to, "a move is whole without a unit")
    insist(@has_passed(written), "a resource that's moved has no unfinished write")
    if move.start == 0 {
      @take_memory(to, Region { size, resource: move.resource, alignment })
    }

    if move.start > 0 and move.is_last { @split_count += 1 }
    @use(copies.fence, move.resource, from, is_written: false)
    @use(copies.fence, move.resource, to, is_written: true)
  }

  @move_count += copies.moves.size
  @gpu.submit_copies(copies)

  // Among so many resources, a random list would seldom use one that's being copied. Most
  // pieces are spared the writes, or no split move would finish.
  moved = copies.moves.map(move => move.resource)
  written_count = if @budget.unit == 0 or @rng.chance(0.2) { 2 } else { 0 }
  @submit(@rng.below(queue_count), reads: moved, writes: moved.first_items(written_count))
}

fn Game.region(self, offset: Int) -> edit Region {
  @regions.get(offset) else panic("memory is given out before it's used")
}

fn Game.descriptor(self, resource: Resource) -> edit Descriptor {
  edit entry = @table.get(resource.node) else panic("a resource isn't seen after it's passed")
  insist(entry.resource == resource, "a resource has its node to itself")
  entry
}

fn Game.use(edit self, fence: Fence, resource: Resource, span: Span, is_written: Bool) {
  @descriptor(resource).used[fence.queue] = fence.value
  edit region = @region(span.offset)
  insist(region.resource == resource and region.size == span.size, "a list uses its own memory")
  region.used[fence.queue] = fence.value
  if is_written { region.written[fence.queue] = fence.value }
}

fn Game.has_passed(self, lists: [Size; queue_count]) -> Bool {
  every queue in 0..queue_count { lists[queue] <= @signaled[queue] }
}

fn Game.take_memory(edit self, span: Span, region: Region) {
  insist(span.size == region.size and span.offset % region.alignment == 0, "memory is as asked for")
  insist(span.end() <= capacity, "memory lies in the heap")

  var start = span.offset
  for entry in @regions.iter().less_than(span.end()).descending() {
    earlier = Span { offset: entry.key, size: entry.value.size }
    if earlier.end() <= span.offset { break }
    insist(@has_passed(entry.value.used), "memory is reused only after every queue has passed it")
    insist(@heap.locate(entry.value.resource) != earlier, "no two resources share a byte")
    start = min(start, earlier.offset)
    @reuse_count += 1
  }

  @regions.remove_range(start, span.end())
  _ = @regions.put(span.offset, region)
}
