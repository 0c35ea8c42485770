// What's always true of a Space, which its claims rest on.

part of space

pub spec fn Space.is_valid(self) -> Bool {
  opaque
  @is_sound() and are_adjacent(@blocks)
}

// This much also holds while a block is being split or joined.
spec fn Space.is_sound(self) -> Bool {
  is_ring(@blocks)
    and are_apart(@blocks, @capacity)
    and are_spare(@spare_ids, @blocks)
    and @bins_agree()
    and @lists_every_gap()
}

spec fn is_linked(blocks: [Block], block: Int) -> Bool {
  0 <= block < blocks.size and (block == edge or blocks[block].span.size > 0)
}

// Each block's neighbors link back to it.
spec fn is_ring(blocks: [Block]) -> Bool {
  blocks.size > 0 and blocks[edge].span.size == 0 and every id, block in blocks {
    if is_linked(blocks, id) {
      is_linked(blocks, block.above)
        and is_linked(blocks, block.below)
        and blocks[block.above].below == id
        and blocks[block.below].above == id
    }
  }
}

// Each block ends where the one above it starts.
spec fn are_adjacent(blocks: [Block]) -> Bool {
  every block in blocks {
    if block.span.size > 0 and edge < block.above < blocks.size {
      block.span.offset + block.span.size == blocks[block.above].span.offset
    }
  }
}

spec fn are_apart(blocks: [Block], capacity: Int) -> Bool {
  (every block in blocks {
    block.span.offset + block.span.size <= capacity and (block.span.size > 0 or not block.is_gap)
  })
    and every i, a in blocks {
      every j, b in blocks {
        if i != j and a.span.size > 0 and b.span.size > 0 { not a.span.overlaps(b.span) }
      }
    }
}

spec fn are_spare(ids: [BlockId], blocks: [Block]) -> Bool {
  (every id in ids { edge < id < blocks.size and blocks[id].span.size == 0 })
    and every j in 0..ids.size {
      every i in 0..j { ids[i] != ids[j] }
    }
}

// The bins' lists are linked both ways, and have only gaps of the right sizes.
spec fn Space.bins_agree(self) -> Bool {
  @blocks.first() is some(Block { is_gap: false, newer: 0, older: 0, .. })
    and (every id, block in @blocks {
      if block.is_gap { @is_in_bin(id, block) }
    })
    and every bin, ends in @bins {
      (ends.newest == edge and ends.oldest == edge)
        or (@is_gap_for(bin, ends.newest)
          and @blocks[ends.newest].newer == edge
          and @is_gap_for(bin, ends.oldest)
          and @blocks[ends.oldest].older == edge)
    }
}

spec fn Space.is_in_bin(self, id: Int, gap: Block) -> Bool {
  bin = bin_for(gap.span.size)
  0 <= bin < @bins.size
    and (if gap.newer == edge {
      @bins[bin].newest == id
    } else {
      @is_gap_for(bin, gap.newer) and @blocks[gap.newer].older == id
    })
    and (if gap.older == edge {
      @bins[bin].oldest == id
    } else {
      @is_gap_for(bin, gap.older) and @blocks[gap.older].newer == id
    })
}

spec fn Space.is_gap_for(self, bin: Int, id: BlockId) -> Bool {
  id < @blocks.size and @blocks[id].is_gap and bin_for(@blocks[id].span.size) == bin
}

// Proofs only need to know that the bins are in order of size.
spec fn bin_for(size: Size) -> Int {
  opaque
  bin_of(size)
}

proof fn bins_are_in_order(smaller: Size, larger: Size) {
  claim if smaller <= larger { bin_of(smaller) <= bin_of(larger) } by bits
}

// A number for each gap, which grows from the newest in its bin to the oldest.
spec data Ages { by_block: List<Int> }

spec fn Ages.of(self, block: Int) -> Int { @by_block.get(block) else 0 }

spec fn Ages.with_age(self, gap: Int, age: Int) -> Ages {
  opaque

  claim result.by_block.size == max(@by_block.size, gap + 1)
  claim every id: Int {
    id < 0 or result.of(id) == if id == gap { age } else { @of(id) }
  }

  ids = range_list(0, max(@by_block.size, gap + 1))
  Ages { by_block: ids.map(id => if id == gap { age } else { @of(id) }) }
}

// Adds `lap` to the ages in one bin that are less than `least`.
spec fn Ages.turned(self, blocks: [Block], bin: Int, least: Int, lap: Int) -> Ages {
  opaque

  claim every id, block in blocks {
    result.of(id)
      == @of(id) + if bin_for(block.span.size) == bin and @of(id) < least { lap } else { 0 }
  }

  Ages {
    by_block: range_list(0, blocks.size).map(id => {
      @of(id)
        + if bin_for(blocks.get(id)?.span.size else 0) == bin and @of(id) < least { lap } else { 0 }
    }),
  }
}

// Whether a walk from the newest gap of each filled bin misses none.
spec fn Space.lists_every_gap(self) -> Bool {
  are_in_order(@blocks, @ages) and every block in @blocks {
    if block.is_gap { @is_filled(bin_for(block.span.size)) }
  }
}

spec fn Space.is_filled(self, bin: Int) -> Bool {
  @filled_bins.has(bin) and @bins.get(bin) is some(ends) and ends.newest != edge
}

spec fn are_in_order(blocks: [Block], ages: Ages) -> Bool {
  opaque
  every id, gap in blocks {
    every other_id, other in blocks {
      if share_bin(gap, other) {
        if ages.of(other_id) > ages.of(id) {
          gap.older != edge and ages.of(gap.older) <= ages.of(other_id)
        } else {
          gap.older != other_id
            and (other_id == id or (ages.of(other_id) < ages.of(id) and gap.newer != edge))
        }
      }
    }
  }
}

spec fn share_bin(a: Block, b: Block) -> Bool {
  a.is_gap and b.is_gap and bin_for(a.span.size) == bin_for(b.span.size)
}

proof fn adding_keeps_order(before: Space, after: Space, gap: BlockId, bin: Int) {
  require before.bins_agree(), after.has_layout_of(before, gap), gap != edge
  require not before.blocks[gap].is_gap,
    bin == bin_for(before.blocks[gap].span.size),
    0 <= bin < before.bins.size

  spec newest = before.bins[bin].newest

  require identical(after.ages, before.ages.with_age(gap, before.ages.of(newest) - 1))
  require every id, block in after.blocks {
    block.older == (if id == gap { newest } else { before.blocks[id].older })
      and (id == gap or block.newer == before.blocks[id].newer or id == newest)
      and (id != newest or id == edge or block.newer == gap)
  }

  claim if before.lists_every_gap() { are_in_order(after.blocks, after.ages) }
}

proof fn turning_keeps_order(before: Space, after: Space, gap: BlockId, bin: Int) {
  require before.bins_agree(), after.has_layout_of(before, edge), not after.blocks[edge].is_gap
  require before.is_gap_for(bin, gap), before.blocks[gap].newer != edge, 0 <= bin < before.bins.size

  spec was = before.bins[bin]
  spec lap = before.ages.of(was.oldest) - before.ages.of(was.newest) + 1

  require identical(after.ages, before.ages.turned(before.blocks, bin, before.ages.of(gap), lap))
  require every id, block in after.blocks {
    block.older
        == (if id == before.blocks[gap].newer {
          edge
        } else if id == was.oldest {
          was.newest
        } else {
          before.blocks[id].older
        })
      and block.newer
        == (if id == gap {
          edge
        } else if id == was.newest {
          was.oldest
        } else {
          before.blocks[id].newer
        })
  }

  claim if before.lists_every_gap() { are_in_order(after.blocks, after.ages) }

  ends_bound_ages(before, bin)
}

proof fn ends_bound_ages(space: Space, bin: Int) {
  require space.bins_agree(), 0 <= bin < space.bins.size
  claim every gap: BlockId {
    if space.lists_every_gap() and space.is_gap_for(bin, gap) {
      Bin { newest, oldest } = space.bins[bin]
      space.is_gap_for(bin, newest)
        and space.ages.of(newest) <= space.ages.of(gap) <= space.ages.of(oldest)
    }
  }
}

spec fn Space.has_no_fit_below(self, bin: Int, size: Size, alignment: Alignment) -> Bool {
  every block in @blocks {
    if block.is_gap and bin_for(block.span.size) < bin { not block.span.can_hold(size, alignment) }
  }
}

// Whether nothing fits in the gaps that a walk through a bin passes on its way to `gap`.
spec fn Space.has_no_fit_before(
  self,
  gap: BlockId,
  bin: Int,
  size: Size,
  alignment: Alignment,
) -> Bool {
  every other: BlockId {
    if @is_gap_for(bin, other) and (gap == edge or @ages.of(other) < @ages.of(gap)) {
      not @blocks[other].span.can_hold(size, alignment)
    }
  }
}

proof fn lower_bins_are_too_small(space: Space, size: Size, alignment: Alignment) {
  claim space.has_no_fit_below(bin_of(size), size, alignment)

  prove every block in space.blocks {
    block.span.size < size or bin_of(size) <= bin_for(block.span.size)
  } by {
    bins_are_in_order(size, block.span.size)
  }
}

// A walk through a bin may end on the edge, in which nothing fits.
pub spec fn Space.is_gap_or_edge(self, id: BlockId) -> Bool {
  id < @blocks.size and (@blocks[id].is_gap or (id == edge and @blocks[id].span.size == 0))
}

// Whether `more` is `fewer` with one more gap, which is linked in above `below`.
spec fn has_extra_gap(more: [Block], fewer: [Block], below: BlockId, span: Span) -> Bool {
  if not below < fewer.size <= more.size { return false }
  gap = more[below].above
  gap < more.size
    and not is_linked(fewer, gap)
    and more[gap].is_gap
    and more[gap].span == span
    and more[gap].above == fewer[below].above
    and every id, block in more {
      id == gap
        or (id < fewer.size
          and block.span == fewer[id].span
          and block.is_gap == fewer[id].is_gap
          and (id == below or block.above == fewer[id].above))
    }
}

// Whether only the bins have changed, and whether one block is a gap.
spec fn Space.has_layout_of(self, before: Space, changed: BlockId) -> Bool {
  @capacity == before.capacity
    and @spare_ids == before.spare_ids
    and changed < @blocks.size
    and @blocks.size == before.blocks.size
    and every id, block in @blocks {
      was = before.blocks[id]
      block.span == was.span
        and block.below == was.below
        and block.above == was.above
        and (id == changed or block.is_gap == was.is_gap)
    }
}

// What fits around a block, but in no gap, overlaps that block and no other that's taken.
pub proof fn only_block_in_the_way(space: Space, block: BlockId, part: Span, alignment: Alignment) {
  require space.is_valid(), space.taken_span(block) is not none, space.would_have_room(block, part)
  require part.offset % alignment == 0, not space.has_gap_for(part.size, alignment)
  claim part.offset + part.size <= space.capacity
  claim every other: BlockId {
    if space.taken_span(other) is some(taken) { taken.overlaps(part) == (other == block) }
  }
}
