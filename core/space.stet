// Divides a range of addresses into blocks, each of which is either taken or a gap.
//
// Blocks are linked in address order, so a freed one joins its neighbors in constant time. Gaps are
// also kept in bins by size, as in a TLSF allocator. None of this is stored in the memory that it
// describes, which the processor may not be able to read.

import bitset { BitSet }

pub type BlockId = u32
pub type Alignment = Size where it.is_power_of_two()
pub type Side = below | above

// This block is empty and always taken. It closes the ring of blocks, and ends each bin's list.
const edge: BlockId = 0

// Each doubling of size has 2^4 bins, so the gaps in one bin differ by less than a sixteenth.
const bin_bits = 4
const bin_count = bin_of(1 << 56) + 1

// How many gaps of each bin a quick search looks at.
pub const quick_probes = 4

// A range of addresses.
pub data Span { offset: Size, size: Size }

pub fn Span.end(self) -> Int { @offset + @size }

// Returns the lowest aligned part of this span that has the given size.
pub fn Span.lowest_fit(self, size: Size, alignment: Alignment) -> Span? {
  claim if result is some(part) {
    part.size == size and part.offset % alignment == 0 and @contains(part)
  }

  offset = (@offset + alignment - 1) & ~(alignment - 1)
  if offset + size <= @end() { Span { offset, size } } else { none }
}

// Returns the highest aligned part of this span that has the given size.
pub fn Span.highest_fit(self, size: Size, alignment: Alignment) -> Span? {
  claim if result is some(part) {
    part.size == size and part.offset % alignment == 0 and @contains(part)
  }

  if size > @size { return none }
  offset = (@end() - size) & ~(alignment - 1)
  if offset >= @offset { Span { offset, size } } else { none }
}

pub fn Span.contains(self, part: Span) -> Bool { @offset <= part.offset and part.end() <= @end() }

type Block {
  span: Span,
  is_gap: Bool = false,
  below: BlockId = edge,
  above: BlockId = edge,
  previous_in_bin: BlockId = edge,
  next_in_bin: BlockId = edge,
}

// No two gaps are ever next to each other.
pub type Space {
  blocks: List<Block>,
  spare_ids: List<BlockId> = [],
  first_in_bin: List<BlockId> = List.filled(bin_count, edge),
  filled_bins: BitSet = BitSet.new(),
  pub readonly free_bytes: Size,
}

pub fn Space.new(capacity: Size) -> Space {
  var space = Space { blocks: [Block { span: Span { offset: 0, size: 0 } }], free_bytes: capacity }
  if capacity > 0 {
    space.insert_gap(Span { offset: 0, size: capacity }, edge, edge)
  }

  space
}

pub fn Space.span(self, block: BlockId) -> Span { @blocks[block].span }

pub fn Space.is_gap(self, block: BlockId) -> Bool { @blocks[block].is_gap }

// Returns the next block on one side, or none at the end of the heap.
pub fn Space.neighbor(self, block: BlockId, side: Side) -> BlockId? {
  next = if side == :below { @blocks[block].below } else { @blocks[block].above }
  if next == edge { none } else { next }
}

// Takes a block from one of the smallest gaps that can hold it. Returns none only if no gap can.
pub fn Space.allocate(edit self, size: Size, alignment: Alignment) -> BlockId? {
  require size > 0

  // Only a heap that's nearly full needs the second search, which looks at every gap that might do.
  for probes in [quick_probes, Int.max_value()] {
    found = @find_gap(size, @free_bytes, probes, gap => @span(gap).lowest_fit(size, alignment))
    if found is some((gap, part)) { return @carve(gap, part) }
  }

  none
}

// Offers gaps to `choose` until it picks a part of one. It goes through the bins for the sizes from
// `smallest` to `largest`, and offers at most `probes` gaps of each.
pub fn Space.find_gap(
  self,
  smallest: Size,
  largest: Size,
  probes: Int,
  choose: fn(BlockId) -> Span?,
) -> (BlockId, Span)? {
  last_bin = bin_of(largest)
  var bin = try @filled_bins.first_from(bin_of(smallest))
  while bin <= last_bin {
    var gap = @first_in_bin[bin], probes_left = probes
    while gap != edge and probes_left > 0 {
      if choose(gap) is some(part) { return (gap, part) }
      gap = @blocks[gap].next_in_bin
      probes_left -= 1
    }

    bin = try @filled_bins.first_from(bin + 1)
  }

  none
}

// Takes a part of a gap. What's left on either side stays free.
pub fn Space.carve(edit self, gap: BlockId, part: Span) -> BlockId {
  require @blocks[gap].is_gap, @span(gap).contains(part), part.size > 0

  Block { span: whole, below, above, .. } = @blocks[gap]
  @remove_from_bin(gap)
  @blocks[gap].span = part
  @free_bytes -= part.size
  if whole.offset < part.offset { @insert_gap(between(whole.offset, part.offset), below, gap) }
  if part.end() < whole.end() { @insert_gap(between(part.end(), whole.end()), gap, above) }
  gap
}

pub fn Space.free(edit self, block: BlockId) {
  require block != edge, not @blocks[block].is_gap

  Block { span, below, above, .. } = @blocks[block]
  start = if @blocks[below].is_gap { @remove_gap(below).offset } else { span.offset }
  end = if @blocks[above].is_gap { @remove_gap(above).end() } else { span.end() }
  @blocks[block].span = between(start, end)
  @free_bytes += span.size
  @add_to_bin(block)
}

pub fn Space.largest_gap(self) -> Size {
  bin = @filled_bins.last() else return 0
  var largest: Size = 0, gap = @first_in_bin[bin]
  while gap != edge {
    largest = max(largest, @span(gap).size)
    gap = @blocks[gap].next_in_bin
  }

  largest
}

// Returns up to `count` gaps, from the bin of the largest ones down.
pub fn Space.large_gaps(self, count: Size) -> List<BlockId> {
  var gaps = List<BlockId>()
  for bin in reverse @filled_bins.list() {
    var gap = @first_in_bin[bin]
    while gap != edge {
      if gaps.size == count { return gaps }
      gaps.push(gap)
      gap = @blocks[gap].next_in_bin
    }
  }

  gaps
}

pub fn between(start: Int, end: Int) -> Span { Span { offset: start, size: end - start } }

fn bin_of(size: Size) -> Int {
  shift = max(u64(size).bit_width() - bin_bits - 1, 0)
  (shift << bin_bits) + (size >> shift)
}

fn Space.insert_gap(edit self, span: Span, below: BlockId, above: BlockId) {
  gap = @spare_ids.pop() else u32(@blocks.size)
  block = Block { span, below, above }
  if gap < @blocks.size { @blocks[gap] = block } else { @blocks.push(block) }
  @blocks[below].above = gap
  @blocks[above].below = gap
  @add_to_bin(gap)
}

// Unlinks a gap, and returns the addresses that it had.
fn Space.remove_gap(edit self, gap: BlockId) -> Span {
  Block { span, below, above, .. } = @blocks[gap]
  @remove_from_bin(gap)
  @blocks[below].above = above
  @blocks[above].below = below
  @spare_ids.push(gap)
  span
}

fn Space.add_to_bin(edit self, gap: BlockId) {
  bin = bin_of(@span(gap).size)
  next = replace(edit @first_in_bin[bin], gap)
  if next == edge { @filled_bins.add(bin) } else { @blocks[next].previous_in_bin = gap }
  edit block = @blocks[gap]
  block.is_gap = true
  block.previous_in_bin = edge
  block.next_in_bin = next
}

fn Space.remove_from_bin(edit self, gap: BlockId) {
  Block { span, previous_in_bin: previous, next_in_bin: next, .. } = @blocks[gap]
  @blocks[gap].is_gap = false
  if next != edge { @blocks[next].previous_in_bin = previous }
  if previous != edge {
    @blocks[previous].next_in_bin = next
  } else {
    bin = bin_of(span.size)
    @first_in_bin[bin] = next
    if next == edge { @filled_bins.remove(bin) }
  }
}
