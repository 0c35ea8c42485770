// Runs a game on the simulated device, which faults if any list finds the wrong data.

import device { Device }
import random
import vram { Budget, Collector, Move, Resource }

const queue_count = 4

test "no list finds the wrong data, whichever queues lag" (seed: u32) {
  expect not play(seed, Budget { bytes: 100 }, most_writes: 3).is_empty()
}

test "no list finds the wrong data when moves are split" (seed: u32) {
  moves = play(seed, Budget { bytes: 16, unit: 3 }, most_writes: 1)
  expect moves.any(move => move.start > 0 and move.is_last)
}

// Returns all that was copied.
fn play(seed: u32, budget: Budget, most_writes: Size) -> List<Move> {
  var heap = Collector.new(2000, queue_count), gpu = Device.new(queue_count)
  var rng = random.new(seed), held = List<Resource>(), moves = List<Move>()
  for _ in 0..300 {
    // Keep the heap nearly full, so that memory is reused as soon as it's free.
    for _ in 0..2 {
      references = rng.sample(held, min(held.size, rng.below(2)))
      size = 1 + rng.below(60)
      resource = heap.create(:buffer, size, 1 << rng.below(4), references) catch :no_room(_) {
        if not held.is_empty() { heap.release(held.swap_remove(rng.below(held.size))) }
        continue
      }

      held.push(resource)
      gpu.submit(heap.submit(rng.below(queue_count), writes: [resource]))
    }

    reads = rng.sample(held, min(held.size, 8))
    writes = rng.sample(held, min(held.size, rng.below(most_writes + 1)))
    gpu.submit(heap.submit(rng.below(queue_count), reads, writes))
    if heap.end_frame(rng.below(queue_count), budget).copies is some(copies) {
      gpu.submit_copies(copies)
      moves += copies.moves
    }

    // The game doesn't always hear at once that a queue has moved on.
    reached = gpu.run(rng.below(queue_count), lag: rng.below(3))
    if rng.chance(0.8) { heap.signal(reached) }
  }

  for queue in 0..queue_count { heap.signal(gpu.run(queue)) }
  gpu.submit(heap.submit(0, held))
  expect gpu.run(0) succeeds
  moves
}
