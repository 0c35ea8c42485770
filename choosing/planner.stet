// Works out which move would widen a gap. search.stet says where to look, and what to count on.
//
// An opening is a run of gaps and of blocks that only wait for the queues, so it's the gap that
// there will be once they catch up. The planner widens one by moving the block at either end of it.
// A move has to leave an opening that's larger than each one that it joins or takes room from. So
// no move shrinks the largest opening, and the moves in a heap that's left alone come to an end. A
// block that the caller has given up waiting for is just one that can't be moved.

import ../core/space { BlockId, Side, Space }
import ../core/span { Alignment, Span, between }

// What the planner needs to know about a taken block. One that's lingering will clear too, but not
// until the game's budgets have let the rest of its pieces be copied.
pub type Status = fixed | movable(Alignment) | clearing | lingering

// Move `source` to `destination`, which is a part of `gap`, and there will be a gap at `opened`.
pub data Proposal { source: BlockId, gap: BlockId, destination: Span, opened: Span }

// A block that ends an opening. `cleared` is its span, and that of any opening behind it.
pub data Wall { block: BlockId, cleared: Span }

// It has no wall where the heap ends.
pub data Opening { span: Span, below: Wall?, above: Wall? }

// Whether the destination has the source's size, and lies in its gap.
pub spec fn fits(space: Space, proposal: Proposal) -> Bool {
  if space.taken_span(proposal.source) is some(from) {
    proposal.destination.size == from.size and space.has_room(proposal.gap, proposal.destination)
  }
}

// A gap that's this many times a block's size keeps nearly all of its own when it takes the block.
// With less, blocks would stray into gaps that larger ones need. With more, they'd stay near the
// opening more often, and be moved again when it grows over them.
const loose_ratio = 16

// Whether a gap is so much larger than a block that it hardly shrinks by taking it.
pub fn is_loose_fit(gap: Span, size: Size) -> Bool { gap.size >= loose_ratio * size }

// Returns the opening that a block is in, or would be in if it were moved.
pub fn opening_at(space: Space, block: BlockId, status: fn(BlockId) -> Status) -> Opening {
  below = wall_from(space, block, :below, status)
  opening_between(space, below, wall_from(space, block, :above, status))
}

// Returns what an opening has become, now that one of its walls is leaving. It keeps what's known
// of the other side, since walking the whole opening after each move would take quadratic time.
pub fn widened(
  space: Space,
  opening: Opening,
  begun: Proposal,
  status: fn(BlockId) -> Status,
) -> Opening {
  var Opening { below, above, .. } = opening
  for side in Side.all {
    edit wall = if side == :below { below } else { above }
    if wall?.block == begun.source {
      wall = wall_from(space, begun.source, side, status)
    } else if opening.span.contains(begun.destination) {
      wall = wall_at(space, begun.gap, side, status)  // The destination has its gap's id.
    } else if wall is some(Wall { block, cleared }) and cleared.contains(begun.destination) {
      wall = wall_at(space, block, side, status)
    }
  }

  opening_between(space, below, above)
}

// Of the moves that `may_move` allows, proposes the one that widens an opening the most. `phase`
// picks the gaps that it samples.
pub fn widen(
  space: Space,
  opening: Opening,
  phase: Size,
  may_move: fn(BlockId) -> Bool,
  status: fn(BlockId) -> Status,
) -> Proposal? {
  proved require space.is_valid()
  claim if result is some(proposal) {
    may_move(proposal.source) and fits(space, proposal) and status(proposal.source) is :movable(_)
  }

  var best: Proposal? = none
  for side in Side.all {
    Wall { block: source, cleared } =
      (if side == :below { opening.below } else { opening.above }) else continue
    if not may_move(source) { continue }
    :movable(alignment) = status(source) else continue

    joined = covering(opening.span, cleared)
    proposal =
      move_out_of(space, opening.span, joined, source, alignment, phase, status) else continue
    if proposal.opened.size > (best?.opened.size else 0) { best = proposal }
  }

  best
}

// Finds a small gap for `source`, whose leaving would widen `opening` to `joined`. A distant gap is
// better, since the opening may grow over a near one, and the block would have to move again.
fn move_out_of(
  space: Space,
  opening: Span,
  joined: Span,
  source: BlockId,
  alignment: Alignment,
  phase: Size,
  status: fn(BlockId) -> Status,
) -> Proposal? {
  proved require space.is_valid()
  claim if result is some(proposal) {
    proposal.source == source
      and proposal.destination.size == space.span(source).size
      and fits(space, proposal)
  }

  from = space.span(source)
  (gap, destination) = try space.distant_fit(
    from.size,
    joined.size,
    from.offset,
    phase,
    gap => is_loose_fit(space.span(gap), from.size),
    gap => {
      room = space.span(gap)
      lowest = try room.lowest_fit(from.size, alignment)

      // At a gap's near end, it could land just behind its neighbor, which would then hop over it.
      (to, ends_opening) = if room.offset > from.offset {
        (try room.highest_fit(from.size, alignment), room.end() == opening.end())
      } else {
        (lowest, room.offset == opening.offset)
      }

      // Sliding to the other end of the opening splits nothing, so it needn't wait for the queues.
      around = if ends_opening { opening } else { try settled_opening(space, gap, status) }
      if is_gain(joined, from, around, to) { to } else { none }
    },
  )

  Proposal { source, gap, destination, opened: left_open(joined, destination) }
}

// Returns the opening that a gap is in, unless part of that is clearing. A move would split such an
// opening, and can wait for the queues instead. It can't wait for a lingering block, which may stay
// for good.
fn settled_opening(space: Space, gap: BlockId, status: fn(BlockId) -> Status) -> Span? {
  var opening = space.span(gap)
  for side in Side.all {
    var last = gap
    while open_neighbor(space, last, side, status) is some(next) {
      if not space.is_gap(next) and status(next) is :clearing { return none }
      opening = covering(opening, space.span(next))
      last = next
    }
  }

  opening
}

// Whether a move leaves more room than was on either side of its source, or in the opening that it
// uses.
fn is_gain(joined: Span, from: Span, room: Span, to: Span) -> Bool {
  beside = max(from.offset - joined.offset, joined.end() - from.end())
  left_open(joined, to).size > max(beside, room.size)
}

// The largest part of an opening that a destination leaves free.
fn left_open(opening: Span, destination: Span) -> Span {
  if not opening.contains(destination) { return opening }
  lower = between(opening.offset, destination.offset)
  upper = between(destination.end(), opening.end())
  if lower.size > upper.size { lower } else { upper }
}

fn opening_between(space: Space, below: Wall?, above: Wall?) -> Opening {
  start = if below is some(wall) { space.span(wall.block).end() } else { 0 }
  end = if above is some(wall) { space.span(wall.block).offset } else { space.capacity }
  Opening { span: between(start, end), below, above }
}

// The first wall on one side of a block.
fn wall_from(space: Space, block: BlockId, side: Side, status: fn(BlockId) -> Status) -> Wall? {
  wall_at(space, try space.neighbor(last_open(space, block, side, status), side), side, status)
}

fn wall_at(space: Space, block: BlockId, side: Side, status: fn(BlockId) -> Status) -> Wall {
  Wall {
    block,
    cleared: covering(space.span(block), space.span(last_open(space, block, side, status))),
  }
}

fn covering(a: Span, b: Span) -> Span { between(min(a.offset, b.offset), max(a.end(), b.end())) }

fn last_open(space: Space, block: BlockId, side: Side, status: fn(BlockId) -> Status) -> BlockId {
  var last = block
  while open_neighbor(space, last, side, status) is some(next) { last = next }
  last
}

fn open_neighbor(
  space: Space,
  block: BlockId,
  side: Side,
  status: fn(BlockId) -> Status,
) -> BlockId? {
  next = try space.neighbor(block, side)
  if space.is_gap(next) or status(next) is :clearing | :lingering { next } else { none }
}
