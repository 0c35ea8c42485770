// Decides how much of a move a frame copies. A resource that's larger than the budget is split into
// pieces, and any other move is a single piece.

part of vram

// For how many frames after a write its resource isn't split. One that's written more often, such
// as a render target, would take the budget for moves that never finish.
const frames_after_write = 16

// A move that has bytes still to be scheduled. Only a split one stays that way between frames.
data Transfer { source: BlockId, destination: BlockId, unit: Size, scheduled: Size = 0 }

// All the rest if that fits, and otherwise as many whole units as do, which may be none.
fn piece_size(rest: Size, unit: Size, bytes_left: Size) -> Size {
  if rest <= bytes_left { rest } else { bytes_left - bytes_left % unit }
}

// Returns 0 if no move of this home can begin now. A move ties up its whole size from the start:
// first its destination, and then its source if it takes effect.
fn Placement.first_piece_size(self, home: BlockId, budget: Budget, bytes_left: Size) -> Size {
  size = @space.span(home).size
  if budget.tied_up_bytes is some(limit) and @tied_up_bytes + size > limit { return 0 }
  if size > bytes_left and not @can_split(home, budget) { return 0 }
  piece_size(size, budget.unit, bytes_left)
}

fn Placement.can_split(self, home: BlockId, budget: Budget) -> Bool {
  budget.unit > 0
    and @split is none
    and @space.span(home).size > budget.bytes
    and @frame > @tenant(home).unsplit_until
}

fn Placement.unscheduled_bytes(self) -> Size {
  split = @split else return 0
  @space.span(split.destination).size - split.scheduled
}

// Begins a list on the queue with the split move's next piece, if there's one that fits the budget.
fn Placement.continue_split(edit self, queue: Int, budget: Budget) -> Move? {
  proved require @is_valid()
  claim if result is some(piece) {
    @is_scheduling([piece], queue, old self)
      and piece.start > 0
      and piece.to.size <= budget.bytes
      and budget.moves > 0
      and @tied_up_bytes == old @tied_up_bytes
  } else {
    identical(self, old self)
  }

  split = try @split
  size = piece_size(@unscheduled_bytes(), split.unit, budget.bytes)
  if size == 0 or budget.moves == 0 { return none }

  _ = @timeline.begin_list(queue)
  @split = none
  @schedule_piece(queue, split, size)
}

// Adds a move's next bytes to the queue's newest list, which reads the source and writes the
// destination.
fn Placement.schedule_piece(edit self, queue: Int, transfer: Transfer, size: Size) -> Move {
  proved require @is_valid_but_for(none, transfer.destination) and @is_under_way(transfer)
  proved require @timeline.submitted(queue) > @timeline.completed(queue)
  proved require @space.taken_span(transfer.destination) is some(to)
    and @can_schedule(size, to.size - transfer.scheduled)
  claim @is_valid() and @has_only_taken(old self) and @timeline.has_progress_of(old @timeline)
  claim result.to.size == size and (old self).owner(transfer.source) == result.resource
  claim @differs_only_at(result.resource.node, old self) and @tied_up_bytes == old @tied_up_bytes
  claim (old self).standing(result.resource.node) is some(was)
    and (old self).arrival(transfer.destination) is some(earlier)
    and @has_advanced(result, queue, was, earlier)
    and @unscheduled() == (old self).unscheduled() + earlier.to.size - earlier.scheduled - size

  Transfer { source, destination, scheduled: start, .. } = transfer
  piece = Move {
    resource: @tenant(source).resource,
    from: Span { offset: @space.span(source).offset + start, size },
    to: Span { offset: @space.span(destination).offset + start, size },
    start,
    is_last: start + size == @space.span(destination).size,
  }

  @tenant(source).created_or_copied_in = @frame
  @tenant(destination).created_or_copied_in = @frame
  @tenant(destination).role = :arriving(proof_only(@with_piece(destination, queue, size)))
  @timeline.record_use(queue, source)
  @timeline.record_write(queue, destination)
  prove @is_valid_but_for(none, destination)
  if piece.is_last {
    @finish_move_when_copied(destination)
  } else {
    @split = Transfer { ..transfer, scheduled: start + size }
  }

  piece
}

// Gives up the split move, if that makes room for a new resource now, and takes a block for that.
fn Placement.take_from_split(edit self, size: Size, alignment: Alignment) -> BlockId? {
  proved require @is_valid() and size > 0 and not @space.has_gap_for(size, alignment)
  claim if result is some(block) {
    @is_valid_but_for(block, none)
      and @tenant_at(block) is none
      and @space.taken_span(block) is some(span)
      and span.size == size
      and span.offset % alignment == 0
      and @has_given_up_split_for(span, old self)
  } else {
    identical(self, old self)
  }

  Transfer { source, destination, .. } = try @split
  if @timeline.has_unfinished_use(destination) { return none }  // A piece may still write there.
  part = try @space.span_if_freed(destination).lowest_fit(size, alignment)
  proof space.only_block_in_the_way(@space, destination, part, alignment)

  @abandon_move(source)
  @space.carve(destination, part)
}
