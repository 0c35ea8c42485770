// What's always true of a Space, which its claims rest on.

part of space

pub spec fn Space.is_valid(self) -> Bool {
  opaque
  @is_sound() and are_adjacent(@blocks)
}

// This much also holds while a block is being split or joined.
spec fn Space.is_sound(self) -> Bool {
  is_ring(@blocks)
    and are_apart(@blocks, @capacity)
    and are_spare(@spare_ids, @blocks)
    and @bins_agree()
}

spec fn is_linked(blocks: [Block], block: Int) -> Bool {
  0 <= block < blocks.size and (block == edge or blocks[block].span.size > 0)
}

// Each block's neighbors link back to it.
spec fn is_ring(blocks: [Block]) -> Bool {
  blocks.size > 0 and blocks[edge].span.size == 0 and every id, block in blocks {
    if is_linked(blocks, id) {
      is_linked(blocks, block.above)
        and is_linked(blocks, block.below)
        and blocks[block.above].below == id
        and blocks[block.below].above == id
    }
  }
}

// Each block ends where the one above it starts.
spec fn are_adjacent(blocks: [Block]) -> Bool {
  every block in blocks {
    if block.span.size > 0 and edge < block.above < blocks.size {
      block.span.offset + block.span.size == blocks[block.above].span.offset
    }
  }
}

spec fn are_apart(blocks: [Block], capacity: Int) -> Bool {
  (every block in blocks {
    block.span.offset + block.span.size <= capacity and (block.span.size > 0 or not block.is_gap)
  })
    and every i, a in blocks {
      every j, b in blocks {
        if i != j and a.span.size > 0 and b.span.size > 0 { not a.span.overlaps(b.span) }
      }
    }
}

spec fn are_spare(ids: [BlockId], blocks: [Block]) -> Bool {
  (every id in ids { edge < id < blocks.size and blocks[id].span.size == 0 })
    and every j in 0..ids.size {
      every i in 0..j { ids[i] != ids[j] }
    }
}

// The bins' lists are linked both ways, and have only gaps of the right sizes.
spec fn Space.bins_agree(self) -> Bool {
  @blocks.first() is some(Block { is_gap: false, newer: 0, older: 0, .. })
    and (every id, block in @blocks {
      if block.is_gap { @is_in_bin(id, block) }
    })
    and every bin, ends in @bins {
      (ends.newest == edge and ends.oldest == edge)
        or (@is_gap_for(bin, ends.newest)
          and @blocks[ends.newest].newer == edge
          and @is_gap_for(bin, ends.oldest)
          and @blocks[ends.oldest].older == edge)
    }
}

spec fn Space.is_in_bin(self, id: Int, gap: Block) -> Bool {
  bin = bin_for(gap.span.size)
  0 <= bin < @bins.size
    and (if gap.newer == edge {
      @bins[bin].newest == id
    } else {
      @is_gap_for(bin, gap.newer) and @blocks[gap.newer].older == id
    })
    and (if gap.older == edge {
      @bins[bin].oldest == id
    } else {
      @is_gap_for(bin, gap.older) and @blocks[gap.older].newer == id
    })
}

spec fn Space.is_gap_for(self, bin: Int, id: BlockId) -> Bool {
  id < @blocks.size and @blocks[id].is_gap and bin_for(@blocks[id].span.size) == bin
}

// No proof needs to know which bin a size has.
spec fn bin_for(size: Size) -> Int {
  opaque
  bin_of(size)
}

// A walk through a bin may end on the edge, in which nothing fits.
pub spec fn Space.is_gap_or_edge(self, id: BlockId) -> Bool {
  id < @blocks.size and (@blocks[id].is_gap or (id == edge and @blocks[id].span.size == 0))
}

// Whether `more` is `fewer` with one more gap, which is linked in above `below`.
spec fn has_extra_gap(more: [Block], fewer: [Block], below: BlockId, span: Span) -> Bool {
  if not below < fewer.size <= more.size { return false }
  gap = more[below].above
  gap < more.size
    and not is_linked(fewer, gap)
    and more[gap].is_gap
    and more[gap].span == span
    and more[gap].above == fewer[below].above
    and every id, block in more {
      id == gap
        or (id < fewer.size
          and block.span == fewer[id].span
          and block.is_gap == fewer[id].is_gap
          and (id == below or block.above == fewer[id].above))
    }
}

// Whether only the bins have changed, and whether one block is a gap.
spec fn Space.has_layout_of(self, before: Space, changed: BlockId) -> Bool {
  @capacity == before.capacity
    and @spare_ids == before.spare_ids
    and changed < @blocks.size
    and @blocks.size == before.blocks.size
    and every id, block in @blocks {
      was = before.blocks[id]
      block.span == was.span
        and block.below == was.below
        and block.above == was.above
        and (id == changed or block.is_gap == was.is_gap)
    }
}
