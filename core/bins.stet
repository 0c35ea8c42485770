// Keeps the gaps in bins by size, as in a TLSF allocator.

part of space

// Each doubling of size has 2^4 bins, so the gaps in one bin differ by less than a sixteenth.
const bin_bits = 4
const bin_count = bin_of(1 << 56) + 1

// A bin with room for no more gaps than this never gives that memory back.
const small_bin = 64

// The gaps run roughly from the oldest to the newest, and have the slots from `first_slot` up.
type Bin {
  gaps: Deque<BlockId> = Deque(),
  first_slot: Size = 0,
  last_removed: Int = 0,  // A slot, which may no longer be in use.
  most: Size = 0,         // The most gaps that it has had since it last gave memory back.
}

// Returns the gap's slot.
fn Bin.push(edit self, gap: BlockId) -> Int {
  claim (old self).gap_in(result) is none
  claim every slot: Int {
    @gap_in(slot) == if slot == result { gap } else { (old self).gap_in(slot) }
  }

  @gaps.push_back(gap)
  @most = max(@most, @gaps.size)
  @first_slot + @gaps.size - 1
}

// Removes the gap in a slot, and returns the one from the nearer end, which takes its place. That's
// the same gap if it was at an end.
fn Bin.remove(edit self, slot: Int) -> BlockId {
  proved require @gap_in(slot) is not none
  claim @has_removed(slot, result, old self)

  @last_removed = slot
  at = slot - @first_slot
  is_older = at < @gaps.size / 2
  moved = @gaps[if is_older { 0 } else { @gaps.size - 1 }]
  @gaps[at] = moved
  if is_older {
    @gaps.pop_front()
    @first_slot += 1
  } else {
    @gaps.pop_back()
  }

  // In a long game, each bin may take a turn at having most of the gaps.
  if @most > max(4 * @gaps.size, small_bin) {
    @gaps.shrink_to_fit()
    @most = @gaps.size
  }

  moved
}

// How many of `likely_fit`'s positions are the newest gaps, and how many go on from the last
// removal.
const newest_probes = 4
const resumed_probes = 4
const likely_probes = newest_probes + resumed_probes

// The position that a search for a new block tries next. First come the newest gaps, and then those
// from the last removal back, since gaps that were freed together are often alike. The rest are
// random, because in any fixed order, each call might have to pass the same gaps that don't fit.
fn Bin.likely_fit(self, probe: Int, edit rng: Rng) -> Int {
  if probe >= likely_probes { return rng.below(@gaps.size) }
  resumed = @last_removed - @first_slot - (probe - newest_probes)
  if probe >= newest_probes and 0 <= resumed < @gaps.size {
    resumed
  } else {
    @gaps.size - 1 - probe
  }
}

// How many of `spread_out`'s positions are at a bin's two ends, and how many are spaced through it.
const end_probes = 4
const spaced_probes = 4
const spread_probes = end_probes + spaced_probes

// How finely the spaced positions can be placed. Four of them can then get to each of 2^30 gaps.
pub const phase_count = 1 << 28

// The position that a search for a distant gap tries next. First come both ends, since gaps that
// were freed together are often close together. In a large bin the rest are evenly spaced
// from a random `phase`, so that no gap stays hidden, whatever order the game leaves them in.
fn Bin.spread_out(self, probe: Size, phase: Size) -> Int {
  if probe >= end_probes and @gaps.size > spread_probes {
    return ((probe - end_probes) * phase_count + phase) * @gaps.size / (spaced_probes * phase_count)
  }

  if probe % 2 == 0 { @gaps.size - 1 - probe / 2 } else { probe / 2 }
}

fn bin_of(size: Size) -> Int {
  shift = max(u64(size).bit_width() - bin_bits - 1, 0)
  (shift << bin_bits) + (size >> shift)
}

fn Space.add_to_bin(edit self, gap: BlockId) {
  proved require @bins_agree() and edge < gap < @blocks.size and not @blocks[gap].is_gap
  claim @bins_agree() and @has_layout_of(old self, gap) and @blocks[gap].is_gap

  bin = bin_of(@span(gap).size)
  @blocks[gap].is_gap = true
  @blocks[gap].slot = @bins[bin].push(gap)
  @filled_bins.add(bin)
}

fn Space.remove_from_bin(edit self, gap: BlockId) {
  proved require @bins_agree() and gap < @blocks.size and @blocks[gap].is_gap
  claim @bins_agree() and @has_layout_of(old self, gap) and not @blocks[gap].is_gap

  Block { span, slot, .. } = @blocks[gap]
  bin = bin_of(span.size)
  @blocks[gap].is_gap = false
  moved = @bins[bin].remove(slot)
  @blocks[moved].slot = slot
  if @bins[bin].gaps.is_empty() { @filled_bins.remove(bin) }
  proof removal_keeps_bins(old self, self, gap, moved, bin)
}

pub fn Space.largest_gap(self) -> Size {
  bin = @filled_bins.last() else return 0
  var largest: Size = 0
  for gap in @bins[bin].gaps { largest = max(largest, @span(gap).size) }
  largest
}

// Returns up to `count` gaps, from the bin of the largest ones down.
pub fn Space.large_gaps(self, count: Size) -> List<BlockId> {
  var gaps = List<BlockId>()
  for bin in reverse @filled_bins.list() {
    for at in reverse 0..@bins[bin].gaps.size {
      if gaps.size == count { return gaps }
      gaps.push(@bins[bin].gaps[at])
    }
  }

  gaps
}
