// The words that the collector's claims use. proved.stet shows what they add up to for a game.

part of vram

// A move, with how many of its bytes have been scheduled, and the fences of those pieces.
pub spec data Arrival { to: Span, scheduled: Int, fences: SpecSet<Fence> }

pub spec fn reserved(to: Span) -> Arrival { Arrival { to, scheduled: 0, fences: SpecSet<Fence>() } }

// Whether a piece copies the next bytes of a resource at `home`, which takes its move from `was` to
// `now`.
pub spec fn Move.advances(self, home: Span, was: Arrival, now: Arrival, fence: Fence) -> Bool {
  now.to == was.to
    and now.to.size == home.size
    and now.fences == was.fences.with_key(fence)
    and @start == was.scheduled < now.scheduled <= home.size
    and @from.size == @to.size == now.scheduled - @start
    and @from.offset == home.offset + @start
    and @to.offset == now.to.offset + @start
    and @is_last == (now.scheduled == home.size)
}

// Whether all of a move's bytes have been scheduled, and each piece's fence has been signaled.
pub spec fn Collector.has_copied(self, arrival: Arrival) -> Bool { @placement.has_copied(arrival) }

pub spec fn Collector.id(self) -> HeapId { @graph.heap_id }

// What `locate` returns.
pub spec fn Collector.address(self, resource: Resource) -> Span? {
  if @graph.has(resource) { @placement.standing(resource.node)?.span } else { none }
}

// A resource's move, unless it has none, or that has finished or been abandoned.
pub spec fn Collector.arrival(self, resource: Resource) -> Arrival? {
  if @graph.has(resource) { (try @placement.standing(resource.node)).move } else { none }
}

pub spec fn Collector.has_retired(self, resource: Resource) -> Bool { @graph.has_retired(resource) }

// How many times the game holds a resource.
pub spec fn Collector.holds(self, resource: Resource) -> Int {
  if @graph.has(resource) { @graph.holds(resource.node) } else { 0 }
}

pub spec fn Collector.refers(self, resource: Resource, target: Resource) -> Bool {
  @graph.has(resource) and @graph.has(target) and @graph.targets(resource.node).has(target.node)
}

// Whether a chain of references leads to a resource from one that's held.
pub spec fn Collector.can_reach(self, resource: Resource) -> Bool {
  @graph.has(resource) and @graph.reaches(resource.node)
}

pub spec fn Collector.has_submitted(self, fence: Fence) -> Bool {
  @has_queue(fence.queue) and fence.value <= @placement.timeline.submitted(fence.queue)
}

// Whether a fence has been submitted since `before`, so that no earlier list shares it.
pub spec fn Collector.is_new_fence(self, fence: Fence, before: Collector) -> Bool {
  @has_submitted(fence) and not before.has_submitted(fence)
}

pub spec fn Collector.has_reached(self, fence: Fence) -> Bool {
  fence.value <= @placement.timeline.completed(fence.queue)
}

// Whether a span is being kept until a fence that hasn't been signaled.
pub spec fn Collector.is_using(self, fence: Fence, span: Span) -> Bool {
  not @has_reached(fence) and any block: BlockId {
    @placement.space.taken_span(block) == span
      and @placement.timeline.last_use(fence.queue, block) >= fence.value
  }
}

// Whether a resource is being kept in place until a fence that hasn't been signaled.
pub spec fn Collector.is_writing(self, fence: Fence, resource: Resource) -> Bool {
  not @has_reached(fence)
    and @graph.has(resource)
    and @placement.standing(resource.node) is some(standing)
    and @placement.timeline.last_write(fence.queue, standing.home) >= fence.value
}

// Whether any place that a resource has had is being kept until a fence that hasn't been signaled.
pub spec fn Collector.can_touch(self, fence: Fence, resource: Resource) -> Bool {
  not @has_reached(fence) and any block: BlockId {
    @placement.owner(block) == resource
      and @placement.timeline.last_use(fence.queue, block) >= fence.value
  }
}

pub spec fn Collector.is_in_use(self, resource: Resource) -> Bool {
  any fence: Fence { @can_touch(fence, resource) }
}

// Whether a resource has been created, and hasn't been given as passed.
pub spec fn Collector.owns_node(self, resource: Resource) -> Bool {
  @placement.owners.has(resource)
}

// Whether just these resources have given up their nodes, and each is listed once.
pub spec fn Collector.has_passed_just(self, passed: [Resource], before: Collector) -> Bool {
  are_distinct(passed)
    and (every resource in passed { before.owns_node(resource) })
    and every resource: Resource {
      @owns_node(resource) == (before.owns_node(resource) and not passed.has(resource))
    }
}

spec fn are_distinct(resources: [Resource]) -> Bool {
  every j in 0..resources.size {
    every i in 0..j { resources[i] != resources[j] }
  }
}

// Whether a span lies in the heap, and shares no byte with a resource.
pub spec fn Collector.is_clear_of_resources(self, span: Span) -> Bool {
  span.offset + span.size <= @capacity and every resource: Resource {
    if @address(resource) is some(home) { not home.overlaps(span) }
  }
}

// Whether a span shares no byte with what an unfinished list or copy uses.
pub spec fn Collector.is_clear_of_lists(self, span: Span) -> Bool {
  every fence: Fence {
    every used: Span {
      if @is_using(fence, used) { not used.overlaps(span) }
    }
  }
}

// Whether a use or a write has only ended by its fence, and no fence or handle can be reissued.
pub spec fn Collector.remembers(self, before: Collector) -> Bool {
  @capacity == before.capacity
    and @id() == before.id()
    and (every fence: Fence { @has_submitted(fence) or not before.has_submitted(fence) })
    and (every resource: Resource {
      if before.has_retired(resource) { @has_retired(resource) }
    })
    and every fence: Fence { @has_reached(fence) or @remembers_list(fence, before) }
}

spec fn Collector.remembers_list(self, fence: Fence, before: Collector) -> Bool {
  (every span: Span {
    if before.is_using(fence, span) { @is_using(fence, span) }
  })
    and (every resource: Resource {
      if before.can_touch(fence, resource) { @can_touch(fence, resource) }
    })
    and every resource: Resource {
      if before.is_writing(fence, resource) {
        @is_writing(fence, resource) or @has_retired(resource)
      }
    }
}

pub spec fn Collector.leaves_alone(self, resource: Resource, before: Collector) -> Bool {
  @address(resource) == before.address(resource) and @arrival(resource) == before.arrival(resource)
}

pub spec fn Collector.has_gap_for(self, size: Int, alignment: Int) -> Bool {
  Alignment.of(alignment) is some(aligned_to) and @placement.space.has_gap_for(size, aligned_to)
}

// Whether `taker` has some of the destination of a move that had unscheduled pieces, and the rest
// is no longer tied up. The resource that was being moved stays where it is.
pub spec fn Collector.has_given_up(
  self,
  moved: Resource,
  taker: Resource,
  before: Collector,
) -> Bool {
  before.arrival(moved) is some(arrival)
    and arrival.scheduled < arrival.to.size
    and @address(taker) is some(span)
    and span.overlaps(arrival.to)
    and @address(moved) == before.address(moved)
    and @arrival(moved) is none
    and @unscheduled_bytes() == 0
    and @tied_up_bytes() == before.tied_up_bytes() - arrival.to.size
}

// Whether just the resources that the game couldn't reach have been retired.
pub spec fn Collector.has_collected(self, retired: [Resource], before: Collector) -> Bool {
  every resource: Resource {
    if before.address(resource) is not none and not before.can_reach(resource) {
      retired.has(resource) and @has_retired(resource) and @address(resource) is none
    } else {
      not retired.has(resource) and @address(resource) == before.address(resource)
    }
  }
}

// Whether a move copies a resource's next bytes from its home to a destination that was unused
// before the first piece, and both places are kept until its fence. It has no unfinished write.
pub spec fn Collector.has_scheduled(self, move: Move, fence: Fence, before: Collector) -> Bool {
  @address(move.resource) is some(home)
    and @arrival(move.resource) is some(arrival)
    and move.advances(home, before.arrival(move.resource) else reserved(arrival.to), arrival, fence)
    and (move.start == 0) == (before.arrival(move.resource) is none)
    and @is_clear_of_resources(arrival.to)
    and (move.start > 0 or before.is_clear_of_lists(arrival.to))
    and @is_using(fence, home)
    and @is_using(fence, arrival.to)
    and @can_touch(fence, move.resource)
    and every write: Fence { not @is_writing(write, move.resource) }
}

spec fn begins_any(moves: [Move]) -> Bool {
  any move in moves { move.start == 0 }
}

spec fn splits_only_if_asked(moves: [Move], budget: Budget) -> Bool {
  budget.unit > 0 or every move in moves { move.start > 0 or move.is_last }
}

spec fn is_within(moves: [Move], budget: Budget) -> Bool {
  moves.size <= budget.moves and moves.sum(move => move.to.size) <= budget.bytes
}

// `tied_up_bytes_are_counted` shows that these are the arriving, vacated and abandoned bytes.
pub spec fn Collector.tied_up_bytes(self) -> Int { @placement.tied_up_bytes }

// The tied-up bytes that no piece has been scheduled for yet.
pub spec fn Collector.unscheduled_bytes(self) -> Int { @placement.unscheduled() }

pub spec fn Submission.binds(self, resource: Resource) -> Bool {
  any bound in @bindings { bound.resource == resource }
}

pub spec fn Collector.has_queue(self, queue: Int) -> Bool {
  0 <= queue < @placement.timeline.queue_count()
}

pub spec fn Collector.has_all(self, resources: [Resource]) -> Bool {
  every resource in resources { @address(resource) is not none }
}

pub spec fn Collector.refers_just_to(self, resource: Resource, targets: [Resource]) -> Bool {
  every target: Resource { @refers(resource, target) == targets.has(target) }
}

pub spec fn Collector.keeps_holds_of(self, before: Collector, changed: Resource?) -> Bool {
  every other: Resource { other == changed or @holds(other) == before.holds(other) }
}

pub spec fn Collector.keeps_references_of(self, before: Collector, changed: Resource?) -> Bool {
  every other: Resource {
    other == changed
      or @has_retired(other)
      or every target: Resource { @refers(other, target) == before.refers(other, target) }
  }
}

// Between calls, each taken block is a home, or has a recorded use that's unfinished, or is the
// destination of a move that has more pieces to come.
pub proof fn idle_memory_is_free(heap: Collector, block: BlockId) {
  claim if heap.placement.space.taken_span(block) is some(span) {
    (any resource: Resource { heap.address(resource) == span })
      or not heap.placement.timeline.has_passed(block)
      or any resource: Resource {
        heap.arrival(resource) is some(arrival)
          and arrival.to == span
          and arrival.scheduled < span.size
      }
  }

  // Any other block waits behind a queue, and `signal` leaves no wait that has come due.
  timeline.waiting_block_is_in_use(heap.placement.timeline, block)
}

// Each resource lies in the heap, and no two share a byte.
pub proof fn resources_are_apart(heap: Collector, first: Resource, second: Resource) {
  claim if heap.address(first) is some(a) and heap.address(second) is some(b) {
    a.offset + a.size <= heap.capacity and (first == second or not a.overlaps(b))
  }
}

// A move's destination has its resource's size, and shares no byte with a home or with another.
pub proof fn destinations_are_apart(heap: Collector) {
  claim every resource: Resource {
    if heap.arrival(resource) is some(arrival) {
      heap.address(resource)?.size == arrival.to.size
        and 0 < arrival.scheduled <= arrival.to.size
        and heap.is_clear_of_resources(arrival.to)
        and every other: Resource {
          if other != resource and heap.arrival(other) is some(next) {
            not next.to.overlaps(arrival.to)
          }
        }
    }
  }
}

// A handle from a heap with another id has no address and no holds, so each call refuses it.
pub proof fn other_heaps_handle_is_unknown(heap: Collector, resource: Resource) {
  require resource.heap_id != heap.id()
  claim heap.address(resource) is none and heap.holds(resource) == 0
}

// The running total is the size of the blocks that the report calls arriving, vacated or abandoned.
pub proof fn tied_up_bytes_are_counted(heap: Collector) {
  claim heap.tied_up_bytes()
    == range_list(0, heap.placement.tenants.size).sum(block => heap.placement.tied_up_at(block))

  add_up_blocks(heap.placement, heap.placement.tenants.size)
}
