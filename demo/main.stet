// A game leaves half of a level behind, and then needs one large buffer for a cutscene. There are
// enough free bytes but no gap is large enough, until the collector has moved some textures.

import device { Device }
import random
import vram { Budget, Collector, Resource, Span }

const mib = 1 << 20
const capacity = 256 * mib
const cutscene_size = 80 * mib
const budget = Budget { bytes: 8 * mib, moves: 4 }
const texture_alignment = 64 << 10
const map_width = 64

// `lag` is how many lists a queue runs behind the game.
table Queue | lag: Size {
  graphics  | 2
  compute   | 4
  transfer  | 0
}

type Game {
  heap: Collector = Collector.new(capacity, Queue.all.size),
  gpu: Device = Device.new(Queue.all.size),
  materials: List<Resource> = [],
  alive: List<Resource> = [],  // Only the map needs this.
}

fn main() {
  var game = Game {}, rng = random.new(7)
  screen = game.load(:texture, 16 * mib)
  while game.heap.largest_gap() > 9 * mib { game.add_material(edit rng) }
  for _ in 0..5 { _ = game.play_frame(screen) }
  Console.print("The level is loaded.\n{game.report()}\n")

  for _ in 0..game.materials.size / 2 {
    game.heap.release(game.materials.swap_remove(rng.below(game.materials.size)))
  }

  Console.print("The game drops half of its materials, and waits for a gap of 80 MiB.")
  Console.print("# live   + being copied to   ~ waiting for a queue   . free\n")
  var frame = 0
  while game.heap.largest_gap() < cutscene_size {
    frame += 1
    copied = game.play_frame(screen)
    gap = game.heap.largest_gap()
    Console.print("{frame.zero_pad(2)} {game.map()} copied {copied / mib} MiB, gap {gap / mib} MiB")
    if frame == 3 { Console.print("\n{game.report()}\n") }
  }

  _ = game.load(:buffer, cutscene_size)
  Console.print("\nThe cutscene fits.\n{game.report()}")
}

// Creates a resource, and uploads its contents.
fn Game.load(edit self, kind: vram.Kind, size: Int, references: [Resource] = []) -> Resource {
  resource =
    @heap.create(kind, size, if kind == :texture { texture_alignment } else { 256 }, references)
  @gpu.submit(@heap.submit(Int(Queue.transfer), writes: [resource]))
  @alive.push(resource)
  resource
}

// The game holds only the material, which keeps its textures alive.
fn Game.add_material(edit self, edit rng: random.Rng) {
  textures = List.filled_by(2, _ => @load(:texture, (1 + rng.below(4)) * mib))
  @materials.push(@load(:material, texture_alignment, textures))
  for texture in textures { @heap.release(texture) }
}

// Returns how many bytes the frame copies.
fn Game.play_frame(edit self, screen: Resource) -> Int {
  for queue in Queue.all { @heap.signal(@gpu.run(Int(queue), queue.lag)) }
  @gpu.submit(@heap.submit(Int(Queue.graphics), reads: @materials, writes: [screen]))
  @gpu.submit(@heap.submit(Int(Queue.compute), reads: @materials.first_items(12)))

  frame = @heap.end_frame(Int(Queue.transfer), budget)
  @alive.retain(resource => not frame.retired.has(resource))
  copies = frame.copies else return 0
  @gpu.submit_copies(copies)
  copies.moves.sum(move => move.to.size)
}

fn Game.report(self) -> Text { @heap.report().summary(Queue.all.map(queue => queue.name)) }

// Each character shows what's at the middle of its part of the heap.
fn Game.map(self) -> Text {
  var cells = List.filled(map_width, u8('.'))
  for span in @alive.filter_map(resource => @heap.locate(resource)) { paint(edit cells, span, '#') }
  for holding in @heap.report().queues.flat_map(queue => queue.holdings) {
    if holding.purpose == :arriving { paint(edit cells, holding.span, '+') }
    if holding.purpose.is_retired { paint(edit cells, holding.span, '~') }
  }

  cells.utf8_lossy()
}

fn paint(edit cells: [u8], span: Span, mark: u8) {
  cell_size = capacity / map_width
  for at, edit cell in cells {
    if span.offset <= at * cell_size + cell_size / 2 < span.end() { cell = mark }
  }
}
