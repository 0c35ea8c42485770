// Divides a range of addresses into blocks, each of which is either taken or a gap.
//
// Blocks are linked in a ring in address order, so a freed one joins its neighbors in constant
// time. bins.stet also keeps the gaps by size, and fits.stet searches those. None of this is stored
// in the memory that it describes, which the processor may not be able to read.

part bins, fits, proofs/space

import bitset { BitSet }
import random { Rng }
import ./span { Alignment, Span, between }

pub type BlockId = u32
pub type Side = below | above

// This block is empty and always taken. It closes the ring of blocks.
const edge: BlockId = 0

type Block {
  span: Span,  // It's empty if the block's id is spare.
  is_gap: Bool = false,
  below: BlockId = edge,
  above: BlockId = edge,
  slot: Int = 0,  // A gap's place in its bin.
}

// No two gaps are ever next to each other.
pub type Space {
  pub readonly capacity: Size,
  blocks: List<Block>,
  spare_ids: List<BlockId> = [],
  bins: List<Bin> = List.filled(bin_count, Bin {}),
  filled_bins: BitSet = BitSet.new(),
  pub readonly free_bytes: Size,
}

// A block's addresses, or none unless it's taken.
pub spec fn Space.taken_span(self, block: BlockId) -> Span? {
  if block < @blocks.size and not @blocks[block].is_gap and @blocks[block].span.size > 0 {
    @blocks[block].span
  } else {
    none
  }
}

// Whether a span lies in the heap, and shares no byte with a taken block.
pub spec fn Space.is_free(self, span: Span) -> Bool {
  span.offset + span.size <= @capacity and every block: BlockId {
    if @taken_span(block) is some(taken) { not taken.overlaps(span) }
  }
}

// Whether a block is a gap that a span could be carved from.
pub spec fn Space.has_room(self, gap: BlockId, part: Span) -> Bool {
  @blocks.get(gap) is some(block)
    and block.is_gap
    and block.span.offset
      <= part.offset
      < part.offset + part.size
      <= block.span.offset + block.span.size
}

pub spec fn Space.has_gap_for(self, size: Int, alignment: Alignment) -> Bool {
  any block in @blocks { block.is_gap and block.span.can_hold(size, alignment) }
}

// Whether all the other blocks are taken just as they were before.
pub spec fn Space.differs_only_at(self, block: BlockId, before: Space) -> Bool {
  @capacity == before.capacity and every other: BlockId {
    other == block or @taken_span(other) == before.taken_span(other)
  }
}

// Whether a block is now a gap, which has room for all that it and the gaps beside it had.
pub spec fn Space.has_freed(self, block: BlockId, before: Space) -> Bool {
  @differs_only_at(block, before) and @taken_span(block) is none and every part: Span {
    if before.would_have_room(block, part) { @has_room(block, part) }
  }
}

// Whether a span lies in a block together with the gaps on either side.
pub spec fn Space.would_have_room(self, block: BlockId, part: Span) -> Bool {
  opaque
  @blocks.get(block) is some(middle)
    and @blocks.get(middle.below) is some(below)
    and @blocks.get(middle.above) is some(above)
    and (if below.is_gap { below } else { middle }).span.offset
      <= part.offset
      < part.end()
      <= (if above.is_gap { above } else { middle }).span.end()
}

pub fn Space.new(capacity: Size) -> Space {
  claim result.is_valid() and result.capacity == capacity
  claim every block: BlockId { result.taken_span(block) is none }

  var space = Space { capacity, blocks: [Block { span: between(0, 0) }], free_bytes: capacity }
  if capacity > 0 {
    space.insert_gap(Span { offset: 0, size: capacity }, edge, edge)
  }

  space
}

// Each block's id is less than this. An id that's spare isn't a gap.
pub fn Space.id_count(self) -> Size { @blocks.size }

pub fn Space.span(self, block: BlockId) -> Span { @blocks[block].span }

pub fn Space.is_gap(self, block: BlockId) -> Bool { @blocks[block].is_gap }

// Returns the next block on one side, or none at the end of the heap.
pub fn Space.neighbor(self, block: BlockId, side: Side) -> BlockId? {
  next = if side == :below { @blocks[block].below } else { @blocks[block].above }
  if next == edge { none } else { next }
}

// Takes a block from one of the smallest gaps that can hold it. Returns none only if no gap can.
pub fn Space.allocate(edit self, size: Size, alignment: Alignment) -> BlockId? {
  require size > 0
  proved require @is_valid()
  claim @is_valid()
  claim if result is some(block) {
    @differs_only_at(block, old self)
      and (old self).taken_span(block) is none
      and @taken_span(block) is some(span)
      and span.size == size
      and span.offset % alignment == 0
      and (old self).is_free(span)
  } else {
    identical(self, old self) and not @has_gap_for(size, alignment)
  }

  (gap, part) = try @find_fit(size, alignment)
  @carve(gap, part)
}

// Takes a part of a gap, which keeps the gap's id. What's left on either side stays free.
pub fn Space.carve(edit self, gap: BlockId, part: Span) -> BlockId {
  proved require @is_valid() and @has_room(gap, part)
  claim @is_valid() and @differs_only_at(result, old self)
  claim (old self).taken_span(result) is none
    and @taken_span(result) == part
    and (old self).is_free(part)

  Block { span: whole, below, above, .. } = @blocks[gap]
  @remove_from_bin(gap)
  @blocks[gap].span = part
  @free_bytes -= part.size
  prove @is_sound()
  if whole.offset < part.offset { @insert_gap(between(whole.offset, part.offset), below, gap) }
  if part.end() < whole.end() { @insert_gap(between(part.end(), whole.end()), gap, above) }
  gap
}

// The gap that freeing a block would leave, which includes any on either side of it.
pub fn Space.span_if_freed(self, block: BlockId) -> Span {
  claim every part: Span {
    @would_have_room(block, part) == (part.size > 0 and result.contains(part))
  }

  Block { below, above, .. } = @blocks[block]
  lowest = if @is_gap(below) { below } else { block }
  highest = if @is_gap(above) { above } else { block }
  between(@span(lowest).offset, @span(highest).end())
}

// The gap that this leaves has the block's id.
pub fn Space.free(edit self, block: BlockId) {
  proved require @is_valid() and @taken_span(block) is not none
  claim @is_valid() and @has_freed(block, old self)

  Block { span, below, above, .. } = @blocks[block]
  start = if @blocks[below].is_gap { @remove_gap(below).offset } else { span.offset }
  end = if @blocks[above].is_gap { @remove_gap(above).end() } else { span.end() }
  @blocks[block].span = between(start, end)
  @free_bytes += span.size
  prove @is_sound()
  prove are_adjacent(@blocks)
  @add_to_bin(block)
}

// Visits the blocks between two others, in order of address. None stands for an end of the heap.
pub fn Space.each_between(self, below: BlockId?, above: BlockId?, visit: fn(BlockId)) {
  var block = @blocks[below else edge].above
  while block != (above else edge) {
    visit(block)
    block = @blocks[block].above
  }
}

fn Space.insert_gap(edit self, span: Span, below: BlockId, above: BlockId) {
  proved require @is_sound() and is_linked(@blocks, below) and @blocks[below].above == above
  proved require span.size > 0 and span.offset + span.size <= @capacity
  proved require every other in @blocks { other.span.size == 0 or not other.span.overlaps(span) }
  claim @is_sound() and @capacity == old @capacity
  claim has_extra_gap(@blocks, old @blocks, below, span)

  gap = @spare_ids.pop() else u32(@blocks.size)
  block = Block { span, below, above }
  if gap < @blocks.size { @blocks[gap] = block } else { @blocks.push(block) }
  @blocks[below].above = gap
  @blocks[above].below = gap
  @add_to_bin(gap)
}

// Unlinks a gap, and returns the addresses that it had.
fn Space.remove_gap(edit self, gap: BlockId) -> Span {
  proved require @is_sound()
    and gap < @blocks.size
    and @blocks[gap].is_gap
    and @blocks[gap].above != gap
  claim @is_sound() and @capacity == old @capacity and result == (old @blocks)[gap].span
  claim @blocks.size == old @blocks.size
  claim has_extra_gap(old @blocks, @blocks, (old @blocks)[gap].below, result)

  Block { span, below, above, .. } = @blocks[gap]
  @remove_from_bin(gap)
  @blocks[below].above = above
  @blocks[above].below = below
  @blocks[gap].span.size = 0
  @spare_ids.push(gap)
  span
}
