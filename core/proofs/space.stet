// What's always true of a Space, which its claims rest on.

part of space

pub spec fn Space.is_valid(self) -> Bool {
  opaque
  @is_sound() and are_adjacent(@blocks)
}

// This much also holds while a block is being split or joined.
spec fn Space.is_sound(self) -> Bool {
  is_ring(@blocks)
    and are_apart(@blocks, @capacity)
    and are_spare(@spare_ids, @blocks)
    and @bins_agree()
}

spec fn is_linked(blocks: [Block], block: Int) -> Bool {
  0 <= block < blocks.size and (block == edge or blocks[block].span.size > 0)
}

// Each block's neighbors link back to it.
spec fn is_ring(blocks: [Block]) -> Bool {
  blocks.size > 0 and blocks[edge].span.size == 0 and every id, block in blocks {
    if is_linked(blocks, id) {
      is_linked(blocks, block.above)
        and is_linked(blocks, block.below)
        and blocks[block.above].below == id
        and blocks[block.below].above == id
    }
  }
}

// Each block ends where the one above it starts.
spec fn are_adjacent(blocks: [Block]) -> Bool {
  every block in blocks {
    if block.span.size > 0 and edge < block.above < blocks.size {
      block.span.offset + block.span.size == blocks[block.above].span.offset
    }
  }
}

spec fn are_apart(blocks: [Block], capacity: Int) -> Bool {
  (every block in blocks {
    block.span.offset + block.span.size <= capacity and (block.span.size > 0 or not block.is_gap)
  })
    and every i, a in blocks {
      every j, b in blocks {
        if i != j and a.span.size > 0 and b.span.size > 0 { not a.span.overlaps(b.span) }
      }
    }
}

spec fn are_spare(ids: [BlockId], blocks: [Block]) -> Bool {
  (every id in ids { edge < id < blocks.size and blocks[id].span.size == 0 })
    and every j in 0..ids.size {
      every i in 0..j { ids[i] != ids[j] }
    }
}

// Each gap is at its slot in the bin for its size, and the bins have nothing else.
spec fn Space.bins_agree(self) -> Bool {
  @blocks.first() is some(Block { is_gap: false, .. })
    and (every id, block in @blocks {
      if block.is_gap { @is_in_bin(id, block) }
    })
    and every bin in 0..@bins.size {
      every slot: Int {
        if @bins[bin].gap_in(slot) is some(gap) {
          @is_gap_for(bin, gap) and @blocks[gap].slot == slot
        }
      }
    }
}

spec fn Space.is_in_bin(self, id: Int, gap: Block) -> Bool {
  bin = bin_for(gap.span.size)
  0 <= bin < @bins.size and @filled_bins.has(bin) and @bins[bin].gap_in(gap.slot) == id
}

spec fn Bin.gap_in(self, slot: Int) -> BlockId? {
  opaque
  at = slot - @first_slot
  if 0 <= at < @gaps.size { @gaps[at] } else { none }
}

// Whether one slot has gone out of use, and the gap that it had is in `slot`, unless that's the
// one.
spec fn Bin.has_removed(self, slot: Int, moved: BlockId, before: Bin) -> Bool {
  emptied = if @first_slot > before.first_slot {
    before.first_slot
  } else {
    @first_slot + @gaps.size
  }

  before.gap_in(emptied) == moved and every other: Int {
    @gap_in(other)
      == if other == emptied { none } else if other == slot { moved } else { before.gap_in(other) }
  }
}

spec fn Space.is_gap_for(self, bin: Int, id: BlockId) -> Bool {
  id < @blocks.size and @blocks[id].is_gap and bin_for(@blocks[id].span.size) == bin
}

// Proofs only need to know that the bins are in order of size.
spec fn bin_for(size: Size) -> Int {
  opaque
  bin_of(size)
}

proof fn bins_are_in_order(smaller: Size, larger: Size) {
  claim if smaller <= larger { bin_of(smaller) <= bin_of(larger) } by bits
}

proof fn bin_has_gaps(space: Space, bin: Int) {
  require space.bins_agree(), 0 <= bin < space.bins.size

  spec entry = space.bins[bin]

  claim every at in 0..entry.gaps.size { space.is_gap_for(bin, entry.gaps[at]) }
}

proof fn removal_keeps_bins(before: Space, after: Space, gap: BlockId, moved: BlockId, bin: Int) {
  require before.bins_agree(), before.is_gap_for(bin, gap), after.has_layout_of(before, gap)
  require 0 <= bin < before.bins.size == after.bins.size, not after.blocks[gap].is_gap

  spec slot = before.blocks[gap].slot

  require after.bins[bin].has_removed(slot, moved, before.bins[bin])
  require every id, block in after.blocks {
    block.slot == if id == moved { slot } else { before.blocks[id].slot }
  }

  require every other, entry in after.bins {
    if other == bin {
      entry.gaps.is_empty() or after.filled_bins.has(bin)
    } else {
      identical(entry, before.bins[other])
        and after.filled_bins.has(other) == before.filled_bins.has(other)
    }
  }

  claim after.bins_agree()

  prove before.is_gap_for(bin, moved)
  prove every id, block in after.blocks {
    if block.is_gap { after.is_in_bin(id, block) }
  }
}

spec fn Space.has_no_fit_below(self, bin: Int, size: Size, alignment: Alignment) -> Bool {
  every block in @blocks {
    if block.is_gap and bin_for(block.span.size) < bin { not block.span.can_hold(size, alignment) }
  }
}

proof fn lower_bins_are_too_small(space: Space, size: Size, alignment: Alignment) {
  claim space.has_no_fit_below(bin_of(size), size, alignment)

  prove every block in space.blocks {
    block.span.size < size or bin_of(size) <= bin_for(block.span.size)
  } by {
    bins_are_in_order(size, block.span.size)
  }
}

pub spec fn Space.is_gap_id(self, id: BlockId) -> Bool { id < @blocks.size and @blocks[id].is_gap }

// Whether `more` is `fewer` with one more gap, which is linked in above `below`.
spec fn has_extra_gap(more: [Block], fewer: [Block], below: BlockId, span: Span) -> Bool {
  if not below < fewer.size <= more.size { return false }
  gap = more[below].above
  gap < more.size
    and not is_linked(fewer, gap)
    and more[gap].is_gap
    and more[gap].span == span
    and more[gap].above == fewer[below].above
    and every id, block in more {
      id == gap
        or (id < fewer.size
          and block.span == fewer[id].span
          and block.is_gap == fewer[id].is_gap
          and (id == below or block.above == fewer[id].above))
    }
}

// Whether only the bins have changed, and whether one block is a gap.
spec fn Space.has_layout_of(self, before: Space, changed: BlockId) -> Bool {
  @capacity == before.capacity
    and @spare_ids == before.spare_ids
    and changed < @blocks.size
    and @blocks.size == before.blocks.size
    and every id, block in @blocks {
      was = before.blocks[id]
      block.span == was.span
        and block.below == was.below
        and block.above == was.above
        and (id == changed or block.is_gap == was.is_gap)
    }
}

// What fits around a block, but in no gap, overlaps that block and no other that's taken.
pub proof fn only_block_in_the_way(space: Space, block: BlockId, part: Span, alignment: Alignment) {
  require space.is_valid(), space.taken_span(block) is not none, space.would_have_room(block, part)
  require part.offset % alignment == 0, not space.has_gap_for(part.size, alignment)
  claim part.offset + part.size <= space.capacity
  claim every other: BlockId {
    if space.taken_span(other) is some(taken) { taken.overlaps(part) == (other == block) }
  }
}
