// Searches the bins for a gap. A new block wants a small one, and a block that's moving wants one
// that's also far away.

part of space

// How many times as large each of `find_fit`'s samples is as the last. Each round goes through the
// small bins again, so there should be few, and with 16 the fifth covers half a million gaps. A
// much larger step would spend longer on a bin in which nothing fits, before trying the next.
const sample_growth = 16

// Tries the likely gaps of each bin that could hold the size, and then larger and larger samples,
// until it has tried them all. Only a heap that's nearly full needs more than the first round.
fn Space.find_fit(self, size: Size, alignment: Alignment) -> (BlockId, Span)? {
  proved require @is_valid() and size > 0
  claim if result is some((gap, part)) {
    @has_room(gap, part) and part.size == size and part.offset % alignment == 0
  } else {
    not @has_gap_for(size, alignment)
  }

  proof lower_bins_are_too_small(self, size, alignment)

  // Taking or freeing a block changes the free bytes, so calls in a row get different samples. A
  // generator kept in the Space would do that too, but then a refused call would change it.
  var probes = likely_probes, rng = random.new(@free_bytes)
  loop {
    var next_bin = bin_of(size), has_tried_all = true
    while @filled_bins.first_from(next_bin) is some(bin) {
      invariant not has_tried_all or @has_no_fit_below(next_bin, size, alignment)

      gaps = @bins[bin].gaps
      proof bin_has_gaps(self, bin)
      for probe in 0..min(probes, gaps.size) {
        invariant gaps.size > probes or every tried in gaps.size - probe..gaps.size {
          not @span(gaps[tried]).can_hold(size, alignment)
        }

        at = if gaps.size > probes {
          @bins[bin].likely_fit(probe, edit rng)
        } else {
          gaps.size - 1 - probe
        }

        gap = gaps[at]
        if @span(gap).lowest_fit(size, alignment) is some(part) { return (gap, part) }
      }

      if gaps.size > probes { has_tried_all = false }
      next_bin = bin + 1
    }

    if has_tried_all { return none }
    probes *= sample_growth
  }
}

// Goes through the bins for the sizes from `smallest` to `largest`, and offers a few gaps of each
// to `choose`, until that picks a part. It returns the farthest from `avoid` that was picked. Over
// the values of `phase`, which is less than `phase_count`, it gets to see every gap.
//
// If that gap `is_loose`, its size hardly matters, so it looks for a farther one in a few of the
// larger bins. Gaps of about one size may all be near each other.
pub fn Space.distant_fit(
  self,
  smallest: Size,
  largest: Size,
  avoid: Size,
  phase: Size,
  is_loose: fn(BlockId) -> Bool,
  choose: fn(BlockId) -> Span?,
) -> (BlockId, Span)? {
  proved require @is_valid()
  claim if result is some((gap, part)) { @is_gap_id(gap) and choose(gap) == part }

  var best: (BlockId, Span)? = none, next_bin = bin_of(smallest), stride = 1
  while @filled_bins.first_from(next_bin) is some(bin) and bin <= bin_of(largest) {
    gaps = @bins[bin].gaps
    proof bin_has_gaps(self, bin)
    for probe in 0..min(spread_probes, gaps.size) {
      invariant if best is some((found, part)) { @is_gap_id(found) and choose(found) == part }

      gap = gaps[@bins[bin].spread_out(probe, phase)]
      if best is some((found, _))
          and @max_distance(gap, avoid, smallest) <= @max_distance(found, avoid, smallest) {
        continue
      }

      if choose(gap) is some(part) { best = (gap, part) }
    }

    if best is some((gap, _)) {
      if not is_loose(gap) { break }

      // There may be hundreds of larger bins. Ever longer steps cross them in about ten visits.
      stride *= 2
    }

    next_bin = bin + stride
  }

  best
}

// The farthest that a block could be from an offset, if it were in this gap.
fn Space.max_distance(self, gap: BlockId, from: Size, size: Size) -> Int {
  max(from - @span(gap).offset, @span(gap).end() - size - from)
}
