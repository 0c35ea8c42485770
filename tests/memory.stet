// Plays a long game whose size is steady, and exits with 1 if the process's memory grows.
// test/memory.sh runs it once for each habit, since a process has just one peak.

import random
import unix { Process }
import vram { Budget, Collector, Fence, Resource }

const texture_count = 100_000
const texture_size = 64 << 10
const frame_count = 10_000

// Each habit keeps passing something large to another part of the collector.
table Habit     | capacity: Size {
  new_table     | 12 << 30  // A table of references is made, drawn and dropped.
  kept_table    | 12 << 30  // One table gets other references.
  passed_table  | 12 << 30  // Long-lived resources take turns at being the table.
  dropped_cycle | 12 << 30  // A new table refers to itself too.
  growing_gaps  | 1 << 50   // Many gaps come and go, and are larger each time.
}

type Game {
  habit: Habit,
  heap: Collector,
  rng: random.Rng = random.new(1),
  textures: List<Resource> = [],
  table: Resource? = none,
  frame: Int = 0,
}

fn main() -> u8 {
  [name] = Env.args() else {
    for habit in Habit.all { Console.print(habit.name) }
    return 0
  }

  habit = Habit.from_name(name) else panic("that isn't a habit")
  var game = Game { habit, heap: Collector.new(habit.capacity, 2) }
  for _ in 0..texture_count { game.add_texture() }
  game.play_frame()
  first = peak_memory()
  for _ in 1..frame_count { game.play_frame() }
  last = peak_memory()
  Console.print("with {habit.name}, the peak went from {first >> 20} MiB to {last >> 20}")
  if 2 * last > 3 * first { 1 } else { 0 }
}

fn peak_memory() -> Int {
  :ok(_, _, bytes) = Process.resource_usage() else panic("a process knows its own usage")
  bytes
}

fn Game.add_texture(edit self) {
  @textures.push(@heap.create(:texture, texture_size, texture_size))
}

fn Game.random_textures(edit self, count: Size) -> List<Resource> {
  List.filled_by(count, _ => @textures[@rng.below(@textures.size)])
}

fn Game.play_frame(edit self) {
  for _ in 0..50 {
    @heap.release(@textures.swap_remove(@rng.below(@textures.size)))
    @add_texture()
  }

  match @habit {
    :new_table => @draw_once(@new_table())
    :kept_table => @draw_with(@table else @new_table())
    :passed_table => @pass_table()
    :dropped_cycle => {
      table = @new_table()
      @heap.set_references(table, @random_textures(8000) + [table])
      @draw_once(table)
    }
    :growing_gaps => @leave_gaps()
  }

  @frame += 1
  @heap.signal(Fence { queue: 0, value: max(@frame - 2, 0) })
  if @heap.end_frame(1, Budget { bytes: 8 << 20 }).copies is some(copies) {
    @heap.signal(copies.fence)
  }
}

fn Game.new_table(edit self) -> Resource {
  @heap.create(:material, 256, 256, @random_textures(8000))
}

fn Game.draw_once(edit self, table: Resource) {
  _ = @heap.submit(0, [table])
  @heap.release(table)
}

fn Game.draw_with(edit self, table: Resource) {
  @table = table
  @heap.set_references(table, @random_textures(8000))
  _ = @heap.submit(0, [table])
}

// The last table is left with one reference or none.
fn Game.pass_table(edit self) {
  if @table is some(last) {
    @heap.set_references(last, @random_textures(@frame % 2))
    @heap.release(last)
  }

  table = @textures[@rng.below(@textures.size)]
  @heap.hold(table)
  @draw_with(table)
}

fn Game.leave_gaps(edit self) {
  _ = @heap.submit(0)
  if @frame % 25 != 0 { return }
  step = @frame / 25
  size = (16 + step % 16) << (step / 16)
  buffers = List.filled_by(40_000, _ => @heap.create(:buffer, size, 1))
  for first in 0..2 {
    for at in first..buffers.size by 2 { @heap.release(buffers[at]) }
    _ = @heap.collect()
  }
}
