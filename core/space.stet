// Divides a range of addresses into blocks, each of which is either taken or a gap.
//
// Blocks are linked in address order, so a freed one joins its neighbors in constant time. Gaps are
// also kept in bins by size, as in a TLSF allocator. None of this is stored in the memory that it
// describes, which the processor may not be able to read.

part proofs/space

import bitset { BitSet }

pub type BlockId = u32
pub type Alignment = Size where it.is_power_of_two()
pub type Side = below | above

// This block is empty and always taken. It closes the ring of blocks, and ends each bin's list.
const edge: BlockId = 0

// Each doubling of size has 2^4 bins, so the gaps in one bin differ by less than a sixteenth.
const bin_bits = 4
const bin_count = bin_of(1 << 56) + 1

// How many gaps a quick search looks at, from one end of a bin.
const quick_probes = 4

// How many `allocate` looks at next, before it resorts to all of them.
const deep_probes = 64

// A range of addresses.
pub data Span { offset: Size, size: Size }

pub fn Span.end(self) -> Int { @offset + @size }

// Returns the lowest aligned part of this span that has the given size.
pub fn Span.lowest_fit(self, size: Size, alignment: Alignment) -> Span? {
  claim if result is some(part) {
    part.size == size and part.offset % alignment == 0 and @contains(part)
  } else {
    not @can_hold(size, alignment)
  }

  offset = (@offset + alignment - 1) & ~(alignment - 1)
  if offset + size <= @end() { Span { offset, size } } else { none }
}

// Returns the highest aligned part of this span that has the given size.
pub fn Span.highest_fit(self, size: Size, alignment: Alignment) -> Span? {
  claim if result is some(part) {
    part.size == size and part.offset % alignment == 0 and @contains(part)
  }

  if size > @size { return none }
  offset = (@end() - size) & ~(alignment - 1)
  if offset >= @offset { Span { offset, size } } else { none }
}

pub fn Span.contains(self, part: Span) -> Bool { @offset <= part.offset and part.end() <= @end() }

pub spec fn Span.can_hold(self, size: Int, alignment: Alignment) -> Bool {
  opaque
  any part: Span {
    part.size == size and part.offset % alignment == 0 and @contains(part)
  }
}

pub spec fn Span.overlaps(self, other: Span) -> Bool {
  @offset < other.offset + other.size and other.offset < @offset + @size
}

type Block {
  span: Span,  // It's empty if the block's id is spare.
  is_gap: Bool = false,
  below: BlockId = edge,
  above: BlockId = edge,
  newer: BlockId = edge,  // A gap's neighbors in its bin.
  older: BlockId = edge,
}

type Bin { newest: BlockId = edge, oldest: BlockId = edge }

// No two gaps are ever next to each other.
pub type Space {
  pub readonly capacity: Size,
  blocks: List<Block>,
  spare_ids: List<BlockId> = [],
  bins: List<Bin> = List.filled(bin_count, Bin {}),
  filled_bins: BitSet = BitSet.new(),
  pub readonly free_bytes: Size,
  ages: ProofOnly<Ages> = proof_only(Ages { by_block: [] }),
}

// A block's addresses, or none unless it's taken.
pub spec fn Space.taken_span(self, block: BlockId) -> Span? {
  if block < @blocks.size and not @blocks[block].is_gap and @blocks[block].span.size > 0 {
    @blocks[block].span
  } else {
    none
  }
}

// Whether a span lies in the heap, and shares no byte with a taken block.
pub spec fn Space.is_free(self, span: Span) -> Bool {
  span.offset + span.size <= @capacity and every block: BlockId {
    if @taken_span(block) is some(taken) { not taken.overlaps(span) }
  }
}

// Whether a block is a gap that a span could be carved from.
pub spec fn Space.has_room(self, gap: BlockId, part: Span) -> Bool {
  @blocks.get(gap) is some(block)
    and block.is_gap
    and block.span.offset
      <= part.offset
      < part.offset + part.size
      <= block.span.offset + block.span.size
}

pub spec fn Space.has_gap_for(self, size: Int, alignment: Alignment) -> Bool {
  any block in @blocks { block.is_gap and block.span.can_hold(size, alignment) }
}

// Whether all the other blocks are taken just as they were before.
pub spec fn Space.differs_only_at(self, block: BlockId, before: Space) -> Bool {
  @capacity == before.capacity and every other: BlockId {
    other == block or @taken_span(other) == before.taken_span(other)
  }
}

// Whether a block is now a gap, which has room for all that it and the gaps beside it had.
pub spec fn Space.has_freed(self, block: BlockId, before: Space) -> Bool {
  @differs_only_at(block, before) and @taken_span(block) is none and every part: Span {
    if before.would_have_room(block, part) { @has_room(block, part) }
  }
}

// Whether a span lies in a block together with the gaps on either side.
pub spec fn Space.would_have_room(self, block: BlockId, part: Span) -> Bool {
  opaque
  @blocks.get(block) is some(middle)
    and @blocks.get(middle.below) is some(below)
    and @blocks.get(middle.above) is some(above)
    and (if below.is_gap { below } else { middle }).span.offset
      <= part.offset
      < part.end()
      <= (if above.is_gap { above } else { middle }).span.end()
}

pub fn Space.new(capacity: Size) -> Space {
  claim result.is_valid() and result.capacity == capacity
  claim every block: BlockId { result.taken_span(block) is none }

  var space = Space { capacity, blocks: [Block { span: between(0, 0) }], free_bytes: capacity }
  if capacity > 0 {
    space.insert_gap(Span { offset: 0, size: capacity }, edge, edge)
  }

  space
}

// Each block's id is less than this. An id that's spare isn't a gap.
pub fn Space.id_count(self) -> Size { @blocks.size }

pub fn Space.span(self, block: BlockId) -> Span { @blocks[block].span }

pub fn Space.is_gap(self, block: BlockId) -> Bool { @blocks[block].is_gap }

// Returns the next block on one side, or none at the end of the heap.
pub fn Space.neighbor(self, block: BlockId, side: Side) -> BlockId? {
  next = if side == :below { @blocks[block].below } else { @blocks[block].above }
  if next == edge { none } else { next }
}

// Takes a block from one of the smallest gaps that can hold it. Returns none only if no gap can.
pub fn Space.allocate(edit self, size: Size, alignment: Alignment) -> BlockId? {
  require size > 0
  proved require @is_valid()
  claim @is_valid()
  claim if result is some(block) {
    @differs_only_at(block, old self)
      and (old self).taken_span(block) is none
      and @taken_span(block) is some(span)
      and span.size == size
      and span.offset % alignment == 0
      and (old self).is_free(span)
  } else {
    identical(self, old self) and not @has_gap_for(size, alignment)
  }

  // Only a heap that's nearly full needs more than the first search.
  found = @first_fit(size, alignment, quick_probes)
    else @first_fit(size, alignment, deep_probes)
    else @first_fit(size, alignment, probes: none)
  (gap, part) = try found

  // Otherwise the next search would begin with the gaps that this one passed over.
  @turn_bin_to(gap)
  @carve(gap, part)
}

// Looks at up to `probes` gaps of each bin that could hold the size, or with none, at them all.
fn Space.first_fit(self, size: Size, alignment: Alignment, probes: Int?) -> (BlockId, Span)? {
  proved require @is_valid() and size > 0
  claim if result is some((gap, part)) {
    @has_room(gap, part) and part.size == size and part.offset % alignment == 0
  }

  claim if result is none and probes is none { not @has_gap_for(size, alignment) }

  proof lower_bins_are_too_small(self, size, alignment)
  var next_bin = bin_of(size)
  while @filled_bins.first_from(next_bin) is some(bin) {
    invariant probes is not none or @has_no_fit_below(next_bin, size, alignment)

    var gap = @bins[bin].newest, probed = 0
    proof ends_bound_ages(self, bin)
    while gap != edge and probed != probes {
      invariant gap == edge or @is_gap_for(bin, gap)
      invariant probes is not none or @has_no_fit_before(gap, bin, size, alignment)

      if @span(gap).lowest_fit(size, alignment) is some(part) { return (gap, part) }
      gap = @blocks[gap].older
      probed += 1
    }

    next_bin = bin + 1
  }

  none
}

// Goes through the bins for the sizes from `smallest` to `largest`, and offers a few gaps of each
// to `choose`. In the first bin where that picks any parts, it returns the farthest from `avoid`.
//
// Gaps that were freed together are often close together, so it tries both ends of each bin.
pub fn Space.distant_fit(
  self,
  smallest: Size,
  largest: Size,
  avoid: Size,
  choose: fn(BlockId) -> Span?,
) -> (BlockId, Span)? {
  proved require @is_valid()
  claim if result is some((gap, part)) { @is_gap_or_edge(gap) and choose(gap) == part }

  var best: (BlockId, Span)? = none, best_distance = -1
  for bin in @filled_bins.iter_from(bin_of(smallest)) {
    if best is not none or bin > bin_of(largest) { break }
    var Bin { newest, oldest } = @bins[bin]
    for probe in 0..2 * quick_probes {
      invariant @is_gap_or_edge(newest) and @is_gap_or_edge(oldest)
      invariant if best is some((found, part)) { @is_gap_or_edge(found) and choose(found) == part }

      gap = if probe % 2 == 0 { newest } else { oldest }
      if choose(gap) is some(part) and (part.offset - avoid).abs() > best_distance {
        best = (gap, part)
        best_distance = (part.offset - avoid).abs()
      }

      if newest == oldest { break }
      if gap == newest { newest = @blocks[gap].older } else { oldest = @blocks[gap].newer }
    }
  }

  best
}

// Brings other gaps to the ends of each bin. Over enough calls, `distant_fit` gets to see them all.
pub fn Space.turn_bins(edit self) {
  proved require @is_valid()
  claim @is_valid() and @capacity == old @capacity
  claim every block: BlockId { @taken_span(block) == (old self).taken_span(block) }

  for bin in @filled_bins.list() {
    for _ in 0..quick_probes { @turn_bin_to(@bins[bin].oldest) }
  }
}

// Takes a part of a gap. What's left on either side stays free.
pub fn Space.carve(edit self, gap: BlockId, part: Span) -> BlockId {
  proved require @is_valid() and @has_room(gap, part)
  claim @is_valid() and @differs_only_at(result, old self)
  claim (old self).taken_span(result) is none
    and @taken_span(result) == part
    and (old self).is_free(part)

  Block { span: whole, below, above, .. } = @blocks[gap]
  @remove_from_bin(gap)
  @blocks[gap].span = part
  @free_bytes -= part.size
  prove @is_sound()
  if whole.offset < part.offset { @insert_gap(between(whole.offset, part.offset), below, gap) }
  if part.end() < whole.end() { @insert_gap(between(part.end(), whole.end()), gap, above) }
  gap
}

// The gap that freeing a block would leave, which includes any on either side of it.
pub fn Space.span_if_freed(self, block: BlockId) -> Span {
  claim every part: Span {
    @would_have_room(block, part) == (part.size > 0 and result.contains(part))
  }

  Block { below, above, .. } = @blocks[block]
  lowest = if @is_gap(below) { below } else { block }
  highest = if @is_gap(above) { above } else { block }
  between(@span(lowest).offset, @span(highest).end())
}

// The gap that this leaves has the block's id.
pub fn Space.free(edit self, block: BlockId) {
  proved require @is_valid() and @taken_span(block) is not none
  claim @is_valid() and @has_freed(block, old self)

  Block { span, below, above, .. } = @blocks[block]
  start = if @blocks[below].is_gap { @remove_gap(below).offset } else { span.offset }
  end = if @blocks[above].is_gap { @remove_gap(above).end() } else { span.end() }
  @blocks[block].span = between(start, end)
  @free_bytes += span.size
  prove @lists_every_gap()
  prove @is_sound()
  prove are_adjacent(@blocks)
  @add_to_bin(block)
}

// Visits the blocks between two others, in order of address. None stands for an end of the heap.
pub fn Space.each_between(self, below: BlockId?, above: BlockId?, visit: fn(BlockId)) {
  var block = @blocks[below else edge].above
  while block != (above else edge) {
    visit(block)
    block = @blocks[block].above
  }
}

pub fn Space.largest_gap(self) -> Size {
  bin = @filled_bins.last() else return 0
  var largest: Size = 0, gap = @bins[bin].newest
  while gap != edge {
    largest = max(largest, @span(gap).size)
    gap = @blocks[gap].older
  }

  largest
}

// Returns up to `count` gaps, from the bin of the largest ones down.
pub fn Space.large_gaps(self, count: Size) -> List<BlockId> {
  var gaps = List<BlockId>()
  for bin in reverse @filled_bins.list() {
    var gap = @bins[bin].newest
    while gap != edge {
      if gaps.size == count { return gaps }
      gaps.push(gap)
      gap = @blocks[gap].older
    }
  }

  gaps
}

pub fn between(start: Int, end: Int) -> Span { Span { offset: start, size: end - start } }

fn bin_of(size: Size) -> Int {
  shift = max(u64(size).bit_width() - bin_bits - 1, 0)
  (shift << bin_bits) + (size >> shift)
}

fn Space.insert_gap(edit self, span: Span, below: BlockId, above: BlockId) {
  proved require @is_sound() and is_linked(@blocks, below) and @blocks[below].above == above
  proved require span.size > 0 and span.offset + span.size <= @capacity
  proved require every other in @blocks { other.span.size == 0 or not other.span.overlaps(span) }
  claim @is_sound() and @capacity == old @capacity
  claim has_extra_gap(@blocks, old @blocks, below, span)

  gap = @spare_ids.pop() else u32(@blocks.size)
  block = Block { span, below, above }
  if gap < @blocks.size { @blocks[gap] = block } else { @blocks.push(block) }
  @blocks[below].above = gap
  @blocks[above].below = gap
  @add_to_bin(gap)
}

// Unlinks a gap, and returns the addresses that it had.
fn Space.remove_gap(edit self, gap: BlockId) -> Span {
  proved require @is_sound()
    and gap < @blocks.size
    and @blocks[gap].is_gap
    and @blocks[gap].above != gap
  claim @is_sound() and @capacity == old @capacity and result == (old @blocks)[gap].span
  claim @blocks.size == old @blocks.size
  claim has_extra_gap(old @blocks, @blocks, (old @blocks)[gap].below, result)

  Block { span, below, above, .. } = @blocks[gap]
  @remove_from_bin(gap)
  @blocks[below].above = above
  @blocks[above].below = below
  @blocks[gap].span.size = 0
  @spare_ids.push(gap)
  span
}

// Makes a gap the newest in its bin. Those that were newer become the oldest.
fn Space.turn_bin_to(edit self, gap: BlockId) {
  proved require @bins_agree() and @is_gap_or_edge(gap)
  claim if (old self).lists_every_gap() { @lists_every_gap() }
  claim @bins_agree() and @has_layout_of(old self, edge)

  newer = @blocks[gap].newer
  if newer == edge { return }
  bin = bin_of(@span(gap).size)
  was = replace(edit @bins[bin], Bin { newest: gap, oldest: newer })
  @blocks[was.oldest].older = was.newest
  @blocks[was.newest].newer = was.oldest
  @blocks[gap].newer = edge
  @blocks[newer].older = edge
  spec lap = @ages.of(was.oldest) - @ages.of(was.newest) + 1
  @ages = proof_only(@ages.turned(old @blocks, bin, @ages.of(gap), lap))
  proof turning_keeps_order(old self, self, gap, bin)
}

fn Space.add_to_bin(edit self, gap: BlockId) {
  proved require @bins_agree() and edge < gap < @blocks.size and not @blocks[gap].is_gap
  claim if (old self).lists_every_gap() { @lists_every_gap() }
  claim @bins_agree() and @has_layout_of(old self, gap) and @blocks[gap].is_gap

  bin = bin_of(@span(gap).size)
  older = replace(edit @bins[bin].newest, gap)
  if older != edge {
    @blocks[older].newer = gap
  } else {
    @bins[bin].oldest = gap
    @filled_bins.add(bin)
  }

  edit block = @blocks[gap]
  block.is_gap = true
  block.newer = edge
  block.older = older
  @ages = proof_only(@ages.with_age(gap, @ages.of(older) - 1))
  proof adding_keeps_order(old self, self, gap, bin)
}

fn Space.remove_from_bin(edit self, gap: BlockId) {
  proved require @bins_agree() and gap < @blocks.size and @blocks[gap].is_gap
  claim if (old self).lists_every_gap() { @lists_every_gap() }
  claim @bins_agree() and @has_layout_of(old self, gap) and not @blocks[gap].is_gap

  Block { span, newer, older, .. } = @blocks[gap]
  bin = bin_of(span.size)
  @blocks[gap].is_gap = false
  if older == edge { @bins[bin].oldest = newer } else { @blocks[older].newer = newer }
  if newer == edge { @bins[bin].newest = older } else { @blocks[newer].older = older }
  if older == edge and newer == edge { @filled_bins.remove(bin) }
}
