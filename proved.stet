// The harm that must never come to a game, whatever calls it makes and in whatever order.
//
// A Game notes only what the collector has returned and which fences have been signaled, so these
// claims don't depend on what the collector records. This file is only here for its proofs.

import ./vram { Budget, Collector, Copies, Fence, Kind, Resource, Span }

// A list or a copy whose fence hasn't been signaled may touch this span of a resource's, or write
// to this resource.
data Use { fence: Fence, span: Span, resource: Resource }
data Write { fence: Fence, resource: Resource }

// A copy that `end_frame` returned, whose resource hasn't been written to since.
data FreshCopy { fence: Fence, resource: Resource, to: Span }

pub type Game {
  heap: Collector,
  uses: List<Use> = [],
  writes: List<Write> = [],
  fresh_copies: List<FreshCopy> = [],
  unpassed: List<Resource> = [],  // All that `create` has returned, less what has been passed.
  passed: List<Resource> = [],
}
  claim every use in @uses { @heap.is_using(use.fence, use.span) }
  claim every use in @uses { @heap.can_touch(use.fence, use.resource) }
  claim every resource in @unpassed { @heap.owns_node(resource) }
  claim every resource in @passed {
    @heap.has_retired(resource) and not @heap.owns_node(resource)
  }
  // Once a resource has been given as passed, no list or copy ever touches it.
  claim every use in @uses { not @passed.has(use.resource) }
  claim every write in @writes {
    @heap.is_writing(write.fence, write.resource) or @heap.has_retired(write.resource)
  }
  claim every resource: Resource {
    if @heap.arrival(resource) is some(arrival) {
      @fresh_copies.has(FreshCopy { fence: arrival.fence, resource, to: arrival.to })
        and not @heap.has_reached(arrival.fence)
    }
  }
  // A resource with an unfinished write doesn't move, and nothing moves except in `signal`.
  claim every method {
    every write in old @writes { not @has_moved(write.resource, old self) }
  }
  claim every method except [signal] {
    every each: Resource { not @has_moved(each, old self) }
  }

spec fn Game.has_moved(self, resource: Resource, before: Game) -> Bool {
  before.heap.address(resource) is some(was) and @heap.address(resource) is some(now) and now != was
}

spec fn are_apart(a: Span, b: Span) -> Bool {
  a.offset + a.size <= b.offset or b.offset + b.size <= a.offset
}

// Whether `owner` could overwrite a span without harming another resource or one of these uses.
spec fn Game.can_give(self, span: Span, owner: Resource?, uses: [Use]) -> Bool {
  span.offset + span.size <= @heap.capacity
    and (every use in uses { are_apart(use.span, span) })
    and every other: Resource {
      if other != owner and @heap.address(other) is some(home) { are_apart(home, span) }
    }
}

pub fn Game.new(capacity: Size, queue_count: Size) -> Game {
  Game { heap: Collector.new(capacity, queue_count) }
}

pub fn Game.create(
  edit self,
  kind: Kind,
  size: Int,
  alignment: Int,
  references: [Resource],
) -> Resource {
  claim if succeeds {
    @heap.address(result) is some(span) and @can_give(span, result, @uses)
  }

  // The game's table has no entry at the new node.
  claim if succeeds {
    every other in old @unpassed { other.node != result.node }
  }

  resource = @heap.create(kind, size, alignment, references)
  @unpassed.push(resource)
  resource
}

pub fn Game.submit(edit self, queue: Int, reads: [Resource], writes: [Resource]) {
  list = @heap.submit(queue, reads, writes)
  @uses += list.bindings.map(bound => Use {
    fence: list.fence,
    span: bound.span,
    resource: bound.resource,
  })

  @writes += writes.map(resource => Write { fence: list.fence, resource })
  @fresh_copies.retain(fresh => not writes.has(fresh.resource))
}

pub fn Game.end_frame(edit self, queue: Int, budget: Budget) -> Copies? {
  claim if succeeds and result is some(copies) {
    copies.moves.sum(move => move.from.size) <= budget.bytes
  }

  claim if succeeds and result is some(copies) {
    every move in copies.moves {
      @heap.address(move.resource) == move.from
        and @can_give(move.to, none, old @uses)
        and every write in @writes { write.resource != move.resource }
    }
  }

  // Nothing is given as passed twice.
  claim every j in old @passed.size..@passed.size {
    every i in 0..j { @passed[i] != @passed[j] }
  }

  frame = @heap.end_frame(queue, budget)
  @passed += frame.passed
  @unpassed.retain(resource => not frame.passed.has(resource))
  copies = try frame.copies
  Copies { fence, moves } = copies
  @uses += moves.map(move => Use { fence, span: move.from, resource: move.resource })
  @uses += moves.map(move => Use { fence, span: move.to, resource: move.resource })
  @fresh_copies += moves.map(move => FreshCopy { fence, resource: move.resource, to: move.to })
  copies
}

pub fn Game.signal(edit self, fence: Fence) {
  // A resource only moves to where a copy that has just finished put its latest contents.
  claim every resource: Resource {
    if @has_moved(resource, old self) {
      any fresh in old @fresh_copies {
        fresh.resource == resource
          and finishes(fence, fresh.fence)
          and @heap.address(resource) == fresh.to
      }
    }
  }

  @heap.signal(fence)
  @uses.retain(use => not finishes(fence, use.fence))
  @writes.retain(write => not finishes(fence, write.fence))
  @fresh_copies.retain(fresh => not finishes(fence, fresh.fence))
}

fn finishes(signaled: Fence, list: Fence) -> Bool {
  list.queue == signaled.queue and list.value <= signaled.value
}

// The calls that a game needn't note.
pub type Call =
  | hold(Resource)
  | release(Resource)
  | set_references(Resource, List<Resource>)
  | collect

pub fn Game.call(edit self, call: Call) {
  match call {
    :hold(resource) => @heap.hold(resource)
    :release(resource) => @heap.release(resource)
    :set_references(resource, references) => @heap.set_references(resource, references)
    :collect => _ = @heap.collect()
  }
}

// A collection spares whatever a chain of references leads to from a held resource.
pub proof fn a_chain_is_reached(heap: Collector, chain: [Resource]) {
  require chain.size > 0, heap.holds(chain[0]) > 0
  require every at in 1..chain.size { heap.refers(chain[at - 1], chain[at]) }
  claim heap.can_reach(chain[chain.size - 1])

  if chain.size > 1 { a_chain_is_reached(heap, chain[..chain.size - 1]) }
}
