// Times the collector on a console's heap of 12 GiB, with about 100,000 resources and four queues.
// Each frame replaces 50 materials and their textures, and draws 2,000.

import random
import vram { Budget, Collector, Fence, Resource }

const capacity = 12 << 30
const material_count = 25_000
const frame_count = 2000
const budget = Budget { bytes: 16 << 20 }

table Queue | lag: Int {
  graphics  | 3
  compute   | 2
  upload    | 1
  transfer  | 2
}

type Phase = signal | create | submit | end_frame

type Bench {
  heap: Collector = Collector.new(capacity, Queue.all.size),
  rng: random.Rng = random.new(1),
  materials: List<Resource> = [],
  unfinished: List<(Int, Fence)> = [],  // Each fence, with the frame in which it's reached.
  frame: Int = 0,
  timings: List<List<Duration>> = Phase.all.map(_ => List<Duration>()),
  binding_count: Int = 0,
  move_count: Int = 0,
}

fn main() {
  var bench = Bench {}
  for _ in 0..material_count { bench.add_material() }
  for _ in 0..frame_count { bench.play_frame(dropped: 50, added: 50) }
  bench.print_timings("Streaming")

  for frame in 0..frame_count {
    bench.play_frame(dropped: if frame == 0 { material_count / 2 } else { 0 }, added: 0)
  }

  bench.print_timings("After dropping half at once")

  for material in bench.materials { bench.heap.release(material) }
  _ = bench.heap.collect()
  for (_, fence) in bench.unfinished { bench.heap.signal(fence) }
  if bench.heap.largest_gap() != capacity { panic("an empty heap is one gap") }
}

// A material has a mesh and two textures, of 16 to 512 KiB.
fn Bench.add_material(edit self) {
  parts = [
    @heap.create(:buffer, 256 * (1 + @rng.below(256)), 256),
    @heap.create(:texture, 16 << (10 + @rng.below(6)), 4096),
    @heap.create(:texture, 65_536 * (1 + @rng.below(8)), 65_536),
  ]

  @materials.push(@heap.create(:material, 256, 256, parts))
  for part in parts { @heap.release(part) }
}

fn Bench.play_frame(edit self, dropped: Int, added: Int) {
  var start = Clock.monotonic()
  for (due, fence) in @unfinished {
    if due <= @frame { @heap.signal(fence) }
  }

  @unfinished.retain(((due, _)) => due > @frame)
  @end_phase(:signal, edit start)

  for _ in 0..dropped {
    @heap.release(@materials.swap_remove(@rng.below(@materials.size)))
  }

  for _ in 0..added { @add_material() }
  @end_phase(:create, edit start)

  @submit(:upload, reads: [], writes: copy @materials.last_items(added))
  @submit(:graphics, reads: @random_materials(1800), writes: [])
  @submit(:compute, reads: @random_materials(200), writes: @random_materials(20))
  @end_phase(:submit, edit start)

  if @heap.end_frame(Int(Queue.transfer), budget).copies is some(copies) {
    @unfinished.push((@frame + Queue.transfer.lag, copies.fence))
    @move_count += copies.moves.size
  }

  @end_phase(:end_frame, edit start)
  @frame += 1
}

fn Bench.random_materials(edit self, count: Size) -> List<Resource> {
  List.filled_by(count, _ => @materials[@rng.below(@materials.size)])
}

fn Bench.submit(edit self, queue: Queue, reads: [Resource], writes: [Resource]) {
  list = @heap.submit(Int(queue), reads, writes)
  @binding_count += list.bindings.size
  @unfinished.push((@frame + queue.lag, list.fence))
}

fn Bench.end_phase(edit self, phase: Phase, edit start: MonotonicTime) {
  now = Clock.monotonic()
  @timings[Int(phase)].push(now - start)
  start = now
}

// Prints what was counted since the last call.
fn Bench.print_timings(edit self, title: Str) {
  Console.print("{title}: {@binding_count / frame_count} bindings a frame, {@move_count} moves")
  for phase in Phase.all {
    micros = @timings[Int(phase)].map(time => time.micros()).sorted()
    median = micros[micros.size / 2]
    Console.print(
      "  {phase.name.pad_end(10)} median {median} us, worst {micros[micros.size - 1]} us"
    )
    @timings[Int(phase)].clear()
  }

  Console.print(
    "  free {@heap.free_bytes() >> 20} MiB, largest gap {@heap.largest_gap() >> 20} MiB"
  )
  @binding_count = 0
  @move_count = 0
}
