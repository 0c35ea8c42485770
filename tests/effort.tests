// Checks that the number of moves follows the resources that are in the way. The gaps here are
// millions of times as wide as those, so any way of crawling across one is far over the limit.

import random
import vram { Budget, Collector }
import ./helpers { Copier, heap_of }

const width = 1 << 30
const material_size = 256

// Defragments a full heap with a resource for each positive size and a gap for each negative one,
// whose copies take `lag` frames. Returns the heap, once nothing has moved for a while.
fn settled(sizes: [Int], budget: Budget, lag: Int, max_moves: Int) -> Collector {
  var (heap, _) = heap_of(sizes, alignment: 256, queue_count: 1)
  var copier = Copier { queue: 0, lag }, last_busy = 0
  while copier.frame < last_busy + lag + 50 {
    move_count = copier.moves.size
    copier.end_frame(edit heap, budget)
    if copier.moves.size > move_count { last_busy = copier.frame }
    expect copier.moves.size <= max_moves
  }

  heap
}

test "resources move a few times each, whatever the gaps, the budget and the lag" (seed: u32) {
  var rng = random.new(seed), sizes = List<Int>()
  count = 2 + rng.below(20)
  widest = 2 << rng.below(6)
  for _ in 0..count {
    if rng.chance(0.6) { sizes.push(-(1 + rng.below(widest)) * width) }
    sizes.push(if rng.chance(0.03) { 1 << 25 } else { material_size << rng.below(3) })
  }

  budget = Budget { bytes: 1024 << rng.below(4), moves: 1 + rng.below(8) }
  _ = settled(sizes + [-(1 + rng.below(widest)) * width], budget, each(0, 3, 40), 15 * count)
}

type Slope = rising | falling | valley | peak | saw

// The smallest gap is always near, so what's been put there is soon in the way again.
test "materials move a few times each, when the gaps are in order of size" {
  count = 600
  slope = each(Slope.all)
  widths = List.filled_by(count, at => match slope {
    :rising => at
    :falling => count - at
    :valley => (count - 2 * at).abs()
    :peak => count - (count - 2 * at).abs()
    :saw => at % 100
  })

  sizes = widths.flat_map(gap => [-(1 + gap) * width, material_size])
  heap = settled(sizes, Budget { bytes: 8 << 20, moves: each(1, 8) }, each(0, 3), 6 * count)
  expect heap.largest_gap() == heap.free_bytes()
}
