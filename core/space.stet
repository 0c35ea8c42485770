// Divides a range of addresses into blocks, each of which is either taken or a gap.
//
// Blocks are linked in address order, so a freed one joins its neighbors in constant time. Gaps are
// also kept in bins by size, as in a TLSF allocator. None of this is stored in the memory that it
// describes, which the processor may not be able to read.

part proofs/space

import bitset { BitSet }
import random { Rng }

pub type BlockId = u32
pub type Alignment = Size where it.is_power_of_two()
pub type Side = below | above

// This block is empty and always taken. It closes the ring of blocks.
const edge: BlockId = 0

// Each doubling of size has 2^4 bins, so the gaps in one bin differ by less than a sixteenth.
const bin_bits = 4
const bin_count = bin_of(1 << 56) + 1

// How many gaps of a bin a quick search looks at.
const quick_probes = 8

// How finely a sample of a bin can be placed, which is enough to reach each of 2^30 gaps.
const phase_count = 1 << 28

// A bin with room for no more gaps than this never gives that memory back.
const small_bin = 64

// A range of addresses.
pub data Span { offset: Size, size: Size }

pub fn Span.end(self) -> Int { @offset + @size }

// Returns the lowest aligned part of this span that has the given size.
pub fn Span.lowest_fit(self, size: Size, alignment: Alignment) -> Span? {
  claim if result is some(part) {
    part.size == size and part.offset % alignment == 0 and @contains(part)
  } else {
    not @can_hold(size, alignment)
  }

  offset = (@offset + alignment - 1) & ~(alignment - 1)
  if offset + size <= @end() { Span { offset, size } } else { none }
}

// Returns the highest aligned part of this span that has the given size.
pub fn Span.highest_fit(self, size: Size, alignment: Alignment) -> Span? {
  claim if result is some(part) {
    part.size == size and part.offset % alignment == 0 and @contains(part)
  }

  if size > @size { return none }
  offset = (@end() - size) & ~(alignment - 1)
  if offset >= @offset { Span { offset, size } } else { none }
}

pub fn Span.contains(self, part: Span) -> Bool { @offset <= part.offset and part.end() <= @end() }

pub spec fn Span.can_hold(self, size: Int, alignment: Alignment) -> Bool {
  opaque
  any part: Span {
    part.size == size and part.offset % alignment == 0 and @contains(part)
  }
}

pub spec fn Span.overlaps(self, other: Span) -> Bool {
  @offset < other.offset + other.size and other.offset < @offset + @size
}

type Block {
  span: Span,  // It's empty if the block's id is spare.
  is_gap: Bool = false,
  below: BlockId = edge,
  above: BlockId = edge,
  slot: Int = 0,  // A gap's place in its bin.
}

// The gaps run roughly from the oldest to the newest, and have the slots from `first_slot` up.
type Bin {
  gaps: Deque<BlockId> = Deque(),
  first_slot: Size = 0,
  last_removed: Int = 0,  // A slot, which may no longer be in use.
  most: Size = 0,         // The most gaps that it has had since it last gave memory back.
}

// No two gaps are ever next to each other.
pub type Space {
  pub readonly capacity: Size,
  blocks: List<Block>,
  spare_ids: List<BlockId> = [],
  bins: List<Bin> = List.filled(bin_count, Bin {}),
  filled_bins: BitSet = BitSet.new(),
  pub readonly free_bytes: Size,
}

// A block's addresses, or none unless it's taken.
pub spec fn Space.taken_span(self, block: BlockId) -> Span? {
  if block < @blocks.size and not @blocks[block].is_gap and @blocks[block].span.size > 0 {
    @blocks[block].span
  } else {
    none
  }
}

// Whether a span lies in the heap, and shares no byte with a taken block.
pub spec fn Space.is_free(self, span: Span) -> Bool {
  span.offset + span.size <= @capacity and every block: BlockId {
    if @taken_span(block) is some(taken) { not taken.overlaps(span) }
  }
}

// Whether a block is a gap that a span could be carved from.
pub spec fn Space.has_room(self, gap: BlockId, part: Span) -> Bool {
  @blocks.get(gap) is some(block)
    and block.is_gap
    and block.span.offset
      <= part.offset
      < part.offset + part.size
      <= block.span.offset + block.span.size
}

pub spec fn Space.has_gap_for(self, size: Int, alignment: Alignment) -> Bool {
  any block in @blocks { block.is_gap and block.span.can_hold(size, alignment) }
}

// Whether all the other blocks are taken just as they were before.
pub spec fn Space.differs_only_at(self, block: BlockId, before: Space) -> Bool {
  @capacity == before.capacity and every other: BlockId {
    other == block or @taken_span(other) == before.taken_span(other)
  }
}

// Whether a block is now a gap, which has room for all that it and the gaps beside it had.
pub spec fn Space.has_freed(self, block: BlockId, before: Space) -> Bool {
  @differs_only_at(block, before) and @taken_span(block) is none and every part: Span {
    if before.would_have_room(block, part) { @has_room(block, part) }
  }
}

// Whether a span lies in a block together with the gaps on either side.
pub spec fn Space.would_have_room(self, block: BlockId, part: Span) -> Bool {
  opaque
  @blocks.get(block) is some(middle)
    and @blocks.get(middle.below) is some(below)
    and @blocks.get(middle.above) is some(above)
    and (if below.is_gap { below } else { middle }).span.offset
      <= part.offset
      < part.end()
      <= (if above.is_gap { above } else { middle }).span.end()
}

pub fn Space.new(capacity: Size) -> Space {
  claim result.is_valid() and result.capacity == capacity
  claim every block: BlockId { result.taken_span(block) is none }

  var space = Space { capacity, blocks: [Block { span: between(0, 0) }], free_bytes: capacity }
  if capacity > 0 {
    space.insert_gap(Span { offset: 0, size: capacity }, edge, edge)
  }

  space
}

// Each block's id is less than this. An id that's spare isn't a gap.
pub fn Space.id_count(self) -> Size { @blocks.size }

pub fn Space.span(self, block: BlockId) -> Span { @blocks[block].span }

pub fn Space.is_gap(self, block: BlockId) -> Bool { @blocks[block].is_gap }

// Returns the next block on one side, or none at the end of the heap.
pub fn Space.neighbor(self, block: BlockId, side: Side) -> BlockId? {
  next = if side == :below { @blocks[block].below } else { @blocks[block].above }
  if next == edge { none } else { next }
}

// Takes a block from one of the smallest gaps that can hold it. Returns none only if no gap can.
pub fn Space.allocate(edit self, size: Size, alignment: Alignment) -> BlockId? {
  require size > 0
  proved require @is_valid()
  claim @is_valid()
  claim if result is some(block) {
    @differs_only_at(block, old self)
      and (old self).taken_span(block) is none
      and @taken_span(block) is some(span)
      and span.size == size
      and span.offset % alignment == 0
      and (old self).is_free(span)
  } else {
    identical(self, old self) and not @has_gap_for(size, alignment)
  }

  (gap, part) = try @find_fit(size, alignment)
  @carve(gap, part)
}

// Tries a few gaps of each bin that could hold the size, and then larger and larger samples, until
// it has tried them all. Only a heap that's nearly full needs more than the first.
fn Space.find_fit(self, size: Size, alignment: Alignment) -> (BlockId, Span)? {
  proved require @is_valid() and size > 0
  claim if result is some((gap, part)) {
    @has_room(gap, part) and part.size == size and part.offset % alignment == 0
  } else {
    not @has_gap_for(size, alignment)
  }

  proof lower_bins_are_too_small(self, size, alignment)
  var probes = quick_probes, rng = random.new(@free_bytes)
  loop {
    var next_bin = bin_of(size), has_tried_all = true
    while @filled_bins.first_from(next_bin) is some(bin) {
      invariant not has_tried_all or @has_no_fit_below(next_bin, size, alignment)

      gaps = @bins[bin].gaps
      proof bin_has_gaps(self, bin)
      for probe in 0..min(probes, gaps.size) {
        invariant gaps.size > probes or every tried in gaps.size - probe..gaps.size {
          not @span(gaps[tried]).can_hold(size, alignment)
        }

        at = if gaps.size > probes {
          @bins[bin].likely_fit(probe, edit rng)
        } else {
          gaps.size - 1 - probe
        }

        gap = gaps[at]
        if @span(gap).lowest_fit(size, alignment) is some(part) { return (gap, part) }
      }

      if gaps.size > probes { has_tried_all = false }
      next_bin = bin + 1
    }

    if has_tried_all { return none }
    probes *= 16
  }
}

// Goes through the bins for the sizes from `smallest` to `largest`, and offers a few gaps of each
// to `choose`, until that picks a part. It returns the farthest from `avoid` that was picked. Over
// enough values of `seed`, it gets to see every gap.
//
// If the fit is loose, the gap's size hardly matters, so it looks for a farther one in a few of the
// larger bins. Gaps of about one size may all be near each other.
pub fn Space.distant_fit(
  self,
  smallest: Size,
  largest: Size,
  avoid: Size,
  seed: Int,
  choose: fn(BlockId) -> Span?,
) -> (BlockId, Span)? {
  proved require @is_valid()
  claim if result is some((gap, part)) { @is_gap_id(gap) and choose(gap) == part }

  var best: (BlockId, Span)? = none, rng = random.stream(seed, 2)
  phase = rng.below(phase_count)
  var next_bin = bin_of(smallest), stride = 1
  while @filled_bins.first_from(next_bin) is some(bin) and bin <= bin_of(largest) {
    gaps = @bins[bin].gaps
    proof bin_has_gaps(self, bin)
    for probe in 0..min(quick_probes, gaps.size) {
      invariant if best is some((found, part)) { @is_gap_id(found) and choose(found) == part }

      gap = gaps[@bins[bin].spread_out(probe, phase)]
      if best is some((found, _))
          and @max_distance(gap, avoid, smallest) <= @max_distance(found, avoid, smallest) {
        continue
      }

      if choose(gap) is some(part) { best = (gap, part) }
    }

    if best is some((gap, _)) {
      if not @is_loose_fit(gap, smallest) { break }
      stride *= 2
    }

    next_bin = bin + stride
  }

  best
}

// The farthest that a block could be from an offset, if it were in this gap.
fn Space.max_distance(self, gap: BlockId, from: Size, size: Size) -> Int {
  max(from - @span(gap).offset, @span(gap).end() - size - from)
}

// Whether a gap is so much larger than a block that it hardly shrinks by taking it.
pub fn Space.is_loose_fit(self, gap: BlockId, size: Size) -> Bool { @span(gap).size >= 16 * size }

// Takes a part of a gap, which keeps the gap's id. What's left on either side stays free.
pub fn Space.carve(edit self, gap: BlockId, part: Span) -> BlockId {
  proved require @is_valid() and @has_room(gap, part)
  claim @is_valid() and @differs_only_at(result, old self)
  claim (old self).taken_span(result) is none
    and @taken_span(result) == part
    and (old self).is_free(part)

  Block { span: whole, below, above, .. } = @blocks[gap]
  @remove_from_bin(gap)
  @blocks[gap].span = part
  @free_bytes -= part.size
  prove @is_sound()
  if whole.offset < part.offset { @insert_gap(between(whole.offset, part.offset), below, gap) }
  if part.end() < whole.end() { @insert_gap(between(part.end(), whole.end()), gap, above) }
  gap
}

// The gap that freeing a block would leave, which includes any on either side of it.
pub fn Space.span_if_freed(self, block: BlockId) -> Span {
  claim every part: Span {
    @would_have_room(block, part) == (part.size > 0 and result.contains(part))
  }

  Block { below, above, .. } = @blocks[block]
  lowest = if @is_gap(below) { below } else { block }
  highest = if @is_gap(above) { above } else { block }
  between(@span(lowest).offset, @span(highest).end())
}

// The gap that this leaves has the block's id.
pub fn Space.free(edit self, block: BlockId) {
  proved require @is_valid() and @taken_span(block) is not none
  claim @is_valid() and @has_freed(block, old self)

  Block { span, below, above, .. } = @blocks[block]
  start = if @blocks[below].is_gap { @remove_gap(below).offset } else { span.offset }
  end = if @blocks[above].is_gap { @remove_gap(above).end() } else { span.end() }
  @blocks[block].span = between(start, end)
  @free_bytes += span.size
  prove @is_sound()
  prove are_adjacent(@blocks)
  @add_to_bin(block)
}

// Visits the blocks between two others, in order of address. None stands for an end of the heap.
pub fn Space.each_between(self, below: BlockId?, above: BlockId?, visit: fn(BlockId)) {
  var block = @blocks[below else edge].above
  while block != (above else edge) {
    visit(block)
    block = @blocks[block].above
  }
}

pub fn Space.largest_gap(self) -> Size {
  bin = @filled_bins.last() else return 0
  var largest: Size = 0
  for gap in @bins[bin].gaps { largest = max(largest, @span(gap).size) }
  largest
}

// Returns up to `count` gaps, from the bin of the largest ones down.
pub fn Space.large_gaps(self, count: Size) -> List<BlockId> {
  var gaps = List<BlockId>()
  for bin in reverse @filled_bins.list() {
    for at in reverse 0..@bins[bin].gaps.size {
      if gaps.size == count { return gaps }
      gaps.push(@bins[bin].gaps[at])
    }
  }

  gaps
}

pub fn between(start: Int, end: Int) -> Span { Span { offset: start, size: end - start } }

fn bin_of(size: Size) -> Int {
  shift = max(u64(size).bit_width() - bin_bits - 1, 0)
  (shift << bin_bits) + (size >> shift)
}

fn Space.insert_gap(edit self, span: Span, below: BlockId, above: BlockId) {
  proved require @is_sound() and is_linked(@blocks, below) and @blocks[below].above == above
  proved require span.size > 0 and span.offset + span.size <= @capacity
  proved require every other in @blocks { other.span.size == 0 or not other.span.overlaps(span) }
  claim @is_sound() and @capacity == old @capacity
  claim has_extra_gap(@blocks, old @blocks, below, span)

  gap = @spare_ids.pop() else u32(@blocks.size)
  block = Block { span, below, above }
  if gap < @blocks.size { @blocks[gap] = block } else { @blocks.push(block) }
  @blocks[below].above = gap
  @blocks[above].below = gap
  @add_to_bin(gap)
}

// Unlinks a gap, and returns the addresses that it had.
fn Space.remove_gap(edit self, gap: BlockId) -> Span {
  proved require @is_sound()
    and gap < @blocks.size
    and @blocks[gap].is_gap
    and @blocks[gap].above != gap
  claim @is_sound() and @capacity == old @capacity and result == (old @blocks)[gap].span
  claim @blocks.size == old @blocks.size
  claim has_extra_gap(old @blocks, @blocks, (old @blocks)[gap].below, result)

  Block { span, below, above, .. } = @blocks[gap]
  @remove_from_bin(gap)
  @blocks[below].above = above
  @blocks[above].below = below
  @blocks[gap].span.size = 0
  @spare_ids.push(gap)
  span
}

fn Space.add_to_bin(edit self, gap: BlockId) {
  proved require @bins_agree() and edge < gap < @blocks.size and not @blocks[gap].is_gap
  claim @bins_agree() and @has_layout_of(old self, gap) and @blocks[gap].is_gap

  bin = bin_of(@span(gap).size)
  @blocks[gap].is_gap = true
  @blocks[gap].slot = @bins[bin].push(gap)
  @filled_bins.add(bin)
}

fn Space.remove_from_bin(edit self, gap: BlockId) {
  proved require @bins_agree() and gap < @blocks.size and @blocks[gap].is_gap
  claim @bins_agree() and @has_layout_of(old self, gap) and not @blocks[gap].is_gap

  Block { span, slot, .. } = @blocks[gap]
  bin = bin_of(span.size)
  @blocks[gap].is_gap = false
  moved = @bins[bin].remove(slot)
  @blocks[moved].slot = slot
  if @bins[bin].gaps.is_empty() { @filled_bins.remove(bin) }
  proof removal_keeps_bins(old self, self, gap, moved, bin)
}

// The position that a search for a new block tries next. First come the newest gaps, and then those
// from the last removal back, since gaps that were freed together are often alike. The rest are
// random, because in any fixed order, each call might have to pass the same gaps that don't fit.
fn Bin.likely_fit(self, probe: Int, edit rng: Rng) -> Int {
  if probe >= quick_probes { return rng.below(@gaps.size) }
  resumed = @last_removed - @first_slot + quick_probes / 2 - probe
  if probe >= quick_probes / 2 and 0 <= resumed < @gaps.size {
    resumed
  } else {
    @gaps.size - 1 - probe
  }
}

// The position that a search for a distant gap tries next. First come both ends, since gaps that
// were freed together are often close together. In a large bin the rest are evenly spaced
// from a random `phase`, so that no gap stays hidden, whatever order the game leaves them in.
fn Bin.spread_out(self, probe: Size, phase: Size) -> Int {
  half = quick_probes / 2
  if probe >= half and @gaps.size > quick_probes {
    return ((probe - half) * phase_count + phase) * @gaps.size / (half * phase_count)
  }

  if probe % 2 == 0 { @gaps.size - 1 - probe / 2 } else { probe / 2 }
}

// Returns the gap's slot.
fn Bin.push(edit self, gap: BlockId) -> Int {
  claim (old self).gap_in(result) is none
  claim every slot: Int {
    @gap_in(slot) == if slot == result { gap } else { (old self).gap_in(slot) }
  }

  @gaps.push_back(gap)
  @most = max(@most, @gaps.size)
  @first_slot + @gaps.size - 1
}

// Removes the gap in a slot, and returns the one from the nearer end, which takes its place. That's
// the same gap if it was at an end.
fn Bin.remove(edit self, slot: Int) -> BlockId {
  proved require @gap_in(slot) is not none
  claim @has_removed(slot, result, old self)

  @last_removed = slot
  at = slot - @first_slot
  is_older = at < @gaps.size / 2
  moved = @gaps[if is_older { 0 } else { @gaps.size - 1 }]
  @gaps[at] = moved
  if is_older {
    @gaps.pop_front()
    @first_slot += 1
  } else {
    @gaps.pop_back()
  }

  // In a long game, each bin may take a turn at having most of the gaps.
  if @most > max(4 * @gaps.size, small_bin) {
    @gaps.shrink_to_fit()
    @most = @gaps.size
  }

  moved
}
