// Plays a long game whose size is steady, and exits with 1 if the process's memory grows.
// test/memory.sh runs it, since only a built program shows that.

import random
import unix { Process }
import vram { Budget, Collector, Fence, Resource }

const texture_count = 100_000
const texture_size = 64 << 10
const frame_count = 10_000

type Game {
  heap: Collector = Collector.new(12 << 30, 2),
  rng: random.Rng = random.new(1),
  textures: List<Resource> = [],
}

fn main() -> u8 {
  var game = Game {}
  for _ in 0..texture_count { game.add_texture() }
  game.play_frame()
  first = peak_memory()
  for _ in 1..frame_count { game.play_frame() }
  last = peak_memory()
  Console.print("the peak went from {first >> 20} MiB to {last >> 20}")
  if 2 * last > 3 * first { 1 } else { 0 }
}

fn peak_memory() -> Int {
  :ok(_, _, bytes) = Process.resource_usage() else panic("a process knows its own usage")
  bytes
}

fn Game.add_texture(edit self) {
  @textures.push(@heap.create(:texture, texture_size, texture_size))
}

fn Game.random_textures(edit self, count: Size) -> List<Resource> {
  List.filled_by(count, _ => @textures[@rng.below(@textures.size)])
}

fn Game.play_frame(edit self) {
  for _ in 0..50 {
    @heap.release(@textures.swap_remove(@rng.below(@textures.size)))
    @add_texture()
  }

  table = @heap.create(:material, 256, 256, @random_textures(8000))
  drawn = @heap.submit(0, [table]).fence
  @heap.release(table)

  @heap.signal(Fence { queue: 0, value: max(drawn.value - 2, 0) })
  if @heap.end_frame(1, Budget { bytes: 8 << 20 }).copies is some(copies) {
    @heap.signal(copies.fence)
  }
}
