// The harm that must never come to a game, whatever calls it makes and in whatever order.
//
// A Game notes only what the collector has returned and which fences have been signaled, so these
// claims don't depend on what the collector records. This file is only here for its proofs.

part proofs/game

import ./vram { Arrival, Budget, Collector, Copies, Fence, Kind, Move, Resource, Span }

// A list or a copy whose fence hasn't been signaled may touch this span of a resource's, or write
// to this resource.
data Use { fence: Fence, span: Span, resource: Resource }
data Write { fence: Fence, resource: Resource }

// A piece or a whole move that `end_frame` returned, whose resource hasn't been written to or
// changed its address since, and whose destination no new resource has been given any of.
data FreshCopy { fence: Fence, move: Move }

spec fn FreshCopy.covers(self, resource: Resource, byte: Int) -> Bool {
  @move.resource == resource and @move.start <= byte < @move.start + @move.to.size
}

// Whether these copies have each of a resource's first `size` bytes.
spec fn cover(copies: [FreshCopy], resource: Resource, size: Int) -> Bool {
  every byte in 0..size { have_byte(copies, resource, byte) }
}

spec fn have_byte(copies: [FreshCopy], resource: Resource, byte: Int) -> Bool {
  opaque
  any fresh in copies { fresh.covers(resource, byte) }
}

// Whether each of its bytes goes from its place in one span to the same place in another.
spec fn FreshCopy.goes(self, from: Span, to: Span) -> Bool {
  @move.from.offset == from.offset + @move.start
    and @move.to.offset == to.offset + @move.start
    and @move.from.size == @move.to.size
    and @move.start + @move.to.size <= to.size == from.size
}

pub type Game {
  heap: Collector,
  uses: List<Use> = [],
  writes: List<Write> = [],
  fresh_copies: List<FreshCopy> = [],
  unpassed: List<Resource> = [],  // All that `create` has returned, less what has been passed.
  passed: List<Resource> = [],
}
  claim every use in @uses { is_kept(@heap, use) }
  claim every use in @uses { @heap.can_touch(use.fence, use.resource) }
  claim every resource in @unpassed { @heap.owns_node(resource) }
  claim every resource in @passed {
    @heap.has_retired(resource) and not @heap.owns_node(resource)
  }
  // Once a resource has been given as passed, no list or copy ever touches it.
  claim every use in @uses { not @passed.has(use.resource) }
  claim every write in @writes {
    @heap.is_writing(write.fence, write.resource) or @heap.has_retired(write.resource)
  }
  claim make_up_moves(@fresh_copies, @heap)
  claim every resource: Resource {
    if @heap.arrival(resource) is some(arrival) { not @heap.has_copied(arrival) }
  }
  claim every fresh in @fresh_copies { is_under_way(@heap, fresh) }
  claim every use in @uses { spares_later_pieces(@heap, use.span) }
  // A resource with an unfinished write doesn't move, and nothing moves except in `signal`.
  claim every method {
    every write in old @writes { not @has_moved(write.resource, old self) }
  }
  claim every method except [signal] {
    every each: Resource { not @has_moved(each, old self) }
  }

spec fn Game.has_moved(self, resource: Resource, before: Game) -> Bool {
  before.heap.address(resource) is some(was) and @heap.address(resource) is some(now) and now != was
}

spec fn are_apart(a: Span, b: Span) -> Bool {
  a.offset + a.size <= b.offset or b.offset + b.size <= a.offset
}

// Whether `owner` could overwrite a span without harming another resource or one of these uses.
spec fn Game.can_give(self, span: Span, owner: Resource?, uses: [Use]) -> Bool {
  span.offset + span.size <= @heap.capacity
    and (every use in uses { are_apart(use.span, span) })
    and every other: Resource {
      if other != owner and @heap.address(other) is some(home) { are_apart(home, span) }
    }
}

pub fn Game.new(capacity: Size, queue_count: Size) -> Game {
  Game { heap: Collector.new(capacity, queue_count) }
}

pub fn Game.create(
  edit self,
  kind: Kind,
  size: Int,
  alignment: Int,
  references: [Resource],
) -> Resource {
  claim if succeeds {
    @heap.address(result) is some(span) and @can_give(span, result, @uses)
  }

  // The game's table has no entry at the new node.
  claim if succeeds {
    every other in old @unpassed { other.node != result.node }
  }

  resource = @heap.create(kind, size, alignment, references)
  proof vram.destinations_are_apart(@heap)
  @unpassed.push(resource)
  @fresh_copies.retain(fresh => not is_in_destination(@heap, resource, fresh.move))
  proof moves_keep_their_copies(old @heap, old @fresh_copies, @heap, @fresh_copies)
  resource
}

// Whether a resource has any of the place that a piece's whole move was going to.
fn is_in_destination(heap: Collector, resource: Resource, piece: Move) -> Bool {
  start = piece.to.offset - piece.start
  heap.locate(resource) is some(span)
    and heap.locate(piece.resource) is some(home)
    and span.offset < start + home.size
    and start < span.end()
}

pub fn Game.submit(edit self, queue: Int, reads: [Resource], writes: [Resource]) {
  list = @heap.submit(queue, reads, writes)
  proof vram.destinations_are_apart(@heap)
  @uses += list.bindings.map(bound => Use {
    fence: list.fence,
    span: bound.span,
    resource: bound.resource,
  })

  @writes += writes.map(resource => Write { fence: list.fence, resource })
  @fresh_copies.retain(fresh => not writes.has(fresh.move.resource))
  proof moves_keep_their_copies(old @heap, old @fresh_copies, @heap, @fresh_copies)
}

pub fn Game.end_frame(edit self, queue: Int, budget: Budget) -> Copies? {
  claim if succeeds and result is some(copies) {
    copies.moves.sum(move => move.from.size) <= budget.bytes
  }

  claim if succeeds and result is some(copies) {
    every move in copies.moves {
      @heap.address(move.resource) is some(home)
        and move.from.offset == home.offset + move.start
        and home.contains(move.from)
        and move.is_last == (move.from.end() == home.end())
        and @can_give(move.to, none, old @uses)
        and every write in @writes { write.resource != move.resource }
    }
  }

  // No byte is copied twice on the way to one address.
  claim if succeeds and result is some(copies) {
    every j, move in copies.moves {
      (every i in 0..j { copies.moves[i].resource != move.resource })
        and every fresh in old @fresh_copies {
          if fresh.move.resource == move.resource {
            fresh.move.start + fresh.move.to.size <= move.start
          }
        }
    }
  }

  // Nothing is given as passed twice.
  claim every j in old @passed.size..@passed.size {
    every i in 0..j { @passed[i] != @passed[j] }
  }

  frame = @heap.end_frame(queue, budget)
  proof vram.destinations_are_apart(@heap)
  @passed += frame.passed
  @unpassed.retain(resource => not frame.passed.has(resource))
  copies = try frame.copies
  Copies { fence, moves } = copies
  @uses += moves.map(move => Use { fence, span: move.from, resource: move.resource })
  @uses += moves.map(move => Use { fence, span: move.to, resource: move.resource })
  @fresh_copies += moves.map(move => FreshCopy { fence, move })
  proof pieces_add_up(old @heap, old @fresh_copies, @heap, @fresh_copies, copies)
  copies
}

pub fn Game.signal(edit self, fence: Fence) {
  // A resource only moves to where copies have put every byte of its latest contents, and only in
  // the signal after which none of those is unfinished.
  claim every resource: Resource {
    if (old @heap).address(resource) is some(was)
        and @heap.address(resource) is some(now)
        and now != was {
      cover(old @fresh_copies, resource, was.size)
        and (any fresh in old @fresh_copies {
          fresh.move.resource == resource and finishes(fence, fresh.fence)
        })
        and every fresh in old @fresh_copies {
          if fresh.move.resource == resource {
            fresh.goes(was, now) and every use in @uses { use.fence != fresh.fence }
          }
        }
    }
  }

  proof vram.destinations_are_apart(@heap)
  @heap.signal(fence)
  @uses.retain(use => not finishes(fence, use.fence))
  @writes.retain(write => not finishes(fence, write.fence))
  @fresh_copies.retain(fresh => is_from_home(@heap, fresh.move))
  proof moves_keep_their_copies(old @heap, old @fresh_copies, @heap, @fresh_copies)
}

fn is_from_home(heap: Collector, move: Move) -> Bool {
  heap.locate(move.resource) is some(home) and home.offset + move.start == move.from.offset
}

fn finishes(signaled: Fence, list: Fence) -> Bool {
  list.queue == signaled.queue and list.value <= signaled.value
}

// The calls that a game needn't note.
pub type Call =
  | hold(Resource)
  | release(Resource)
  | set_references(Resource, List<Resource>)
  | collect

pub fn Game.call(edit self, call: Call) {
  match call {
    :hold(resource) => @heap.hold(resource)
    :release(resource) => @heap.release(resource)
    :set_references(resource, references) => @heap.set_references(resource, references)
    :collect => _ = @heap.collect()
  }
}

// A collection spares whatever a chain of references leads to from a held resource.
pub proof fn a_chain_is_reached(heap: Collector, chain: [Resource]) {
  require chain.size > 0, heap.holds(chain[0]) > 0
  require every at in 1..chain.size { heap.refers(chain[at - 1], chain[at]) }
  claim heap.can_reach(chain[chain.size - 1])

  if chain.size > 1 { a_chain_is_reached(heap, chain[..chain.size - 1]) }
}
