// What's always true of a Placement, and words for what its methods change.

part of vram

// All that's recorded about where a live resource is.
spec data Standing { resource: Resource, home: BlockId, span: Span, move: Arrival? }

spec fn Placement.tenant_at(self, block: BlockId) -> Tenant? {
  if block < @tenants.size { @tenants[block] } else { none }
}

spec fn Placement.arrival(self, block: BlockId) -> Arrival? {
  :arriving(arrival) = (try @tenant_at(block)).role else return none
  arrival
}

spec fn Placement.has_copied(self, arrival: Arrival) -> Bool {
  arrival.scheduled == arrival.to.size and every fence: Fence {
    if arrival.fences.has(fence) { fence.value <= @timeline.completed(fence.queue) }
  }
}

spec fn Placement.unscheduled(self) -> Int {
  split = @split else return 0
  span = @space.taken_span(split.destination) else return 0
  span.size - split.scheduled
}

spec fn Placement.split_resource(self) -> Resource? { @owner((try @split).source) }

spec fn Placement.newest_fence(self, queue: Int) -> Fence {
  Fence { queue, value: @timeline.submitted(queue) }
}

spec fn Placement.standing(self, node: NodeId) -> Standing? {
  home = try @homes.get(node)
  Tenant { resource, role, .. } = try @tenant_at(home)
  span = try @space.taken_span(home)
  if resource.node != node { return none }
  match role {
    :home => Standing { resource, home, span, move: none }
    :leaving(destination) => Standing { resource, home, span, move: @arrival(destination) }
    else => none
  }
}

spec fn Placement.is_valid(self) -> Bool { @is_valid_but_for(none, none) }

// Partway through a change, one taken block may have no tenant yet, or may not be waiting yet.
spec fn Placement.is_valid_but_for(self, empty: BlockId?, unqueued: BlockId?) -> Bool {
  @space.is_valid()
    and @timeline.is_valid()
    and @is_counted()
    and @knows_owners()
    and @totals_tied_up()
    and (if @split is some(split) {
      @is_under_way(split) and split.scheduled > 0 and split.destination != unqueued
    })
    and every block: BlockId {
      if @tenant_at(block) is some(tenant) {
        @space.taken_span(block) is not none
          and @agrees_with(block, tenant)
          and (tenant.role is :home | :leaving(_)
            or block == unqueued
            or block == @split?.destination
            or (@timeline.is_waiting(block) and @is_all_scheduled(block)))
      } else {
        (block == empty or @space.taken_span(block) is none) and @timeline.has_passed(block)
      }
    }
}

spec fn Placement.is_all_scheduled(self, block: BlockId) -> Bool {
  if @arrival(block) is some(arrival) { arrival.scheduled == arrival.to.size }
}

// Until its last piece, a move's destination doesn't wait, so no signal can finish it.
spec fn Placement.is_under_way(self, transfer: Transfer) -> Bool {
  @tenant_at(transfer.source) is some(tenant)
    and tenant.role is :leaving(destination)
    and destination == transfer.destination
    and @arrival(destination) is some(arrival)
    and arrival.scheduled == transfer.scheduled < arrival.to.size
    and not @timeline.is_waiting(destination)
}

// The two ends of a move name each other. Nothing is writing to its source, and its pieces are the
// only unfinished uses of its destination.
spec fn Placement.agrees_with(self, block: BlockId, tenant: Tenant) -> Bool {
  home = @homes.get(tenant.resource.node)
  match tenant.role {
    :home => home == block
    :leaving(destination) => {
      home == block
        and @timeline.has_finished_writing(block)
        and @tenant_at(destination) is some(other)
        and other.resource == tenant.resource
        and other.role is :arriving(_)
        and @space.taken_span(destination)?.size == @space.taken_span(block)?.size
    }
    :arriving(arrival) => {
      home is some(source)
        and @tenant_at(source) is some(other)
        and other.resource == tenant.resource
        and other.role is :leaving(destination)
        and destination == block
        and @space.taken_span(block) == arrival.to
        and @are_only_uses(arrival.fences, block)
    }
    :dropped | :vacated | :abandoned => true
  }
}

spec fn Placement.are_only_uses(self, fences: SpecSet<Fence>, block: BlockId) -> Bool {
  (every fence: Fence {
    if fences.has(fence) { fence.value <= @timeline.last_use(fence.queue, block) }
  })
    and every queue: Int {
      used = @timeline.last_use(queue, block)
      used <= @timeline.completed(queue) or fences.has(Fence { queue, value: used })
    }
}

spec fn Placement.owner(self, block: BlockId) -> Resource? { @tenant_at(block)?.resource }

spec fn Placement.block_count(self, node: NodeId) -> Int { @block_counts.get(node) else 0 }

// Whether each node's count is how many blocks have a tenant with that node.
spec fn Placement.is_counted(self) -> Bool {
  @counted.size == @tenants.size <= 1 << 32
    and (every block, tenant in @tenants { @counted[block] == tenant?.resource })
    and counts_agree(@block_counts, @counted)
}

spec fn counts_agree(counts: [u32], counted: [Resource?]) -> Bool {
  opaque
  every node: NodeId { (counts.get(node) else 0) == tally(counted, node) }
}

spec fn tally(counted: [Resource?], node: NodeId) -> Int {
  opaque
  counted.count(owner => owner?.node == node)
}

spec fn owner_in(counted: [Resource?], block: Int) -> Resource? {
  if 0 <= block < counted.size { counted[block] } else { none }
}

proof fn tally_is_zero(counted: [Resource?], node: NodeId) {
  claim tally(counted, node) >= 0
  claim (tally(counted, node) == 0) == every owner in counted { owner?.node != node }
}

// What a change of one block's tenant does to the tallies.
proof fn recount(before: [Resource?], after: [Resource?], block: Int) {
  require 0 <= block < after.size, before.size <= after.size
  require every other, owner in after { other == block or owner == owner_in(before, other) }
  claim every node: NodeId {
    tally(after, node) - Int(after[block]?.node == node)
      == tally(before, node) - Int(owner_in(before, block)?.node == node)
  } by {
    // This is an induction on the blocks, for one node at a time.
    recount_node(before, after, block, node)
  }
}

proof fn recount_node(before: [Resource?], after: [Resource?], block: Int, node: NodeId) {
  require before.size <= after.size
  require every other, owner in after { other == block or owner == owner_in(before, other) }
  claim tally(after, node) - Int(owner_in(after, block)?.node == node)
    == tally(before, node) - Int(owner_in(before, block)?.node == node)

  if after.size > 0 {
    recount_node(before[..min(before.size, after.size - 1)], after[..after.size - 1], block, node)
  }
}

proof fn count_is_zero(placement: Placement, node: NodeId) {
  require placement.is_counted()
  claim (placement.block_count(node) == 0)
    == every block: BlockId { placement.owner(block)?.node != node }

  tally_is_zero(placement.counted, node)
}

// Each tenant is an owner, no two owners share a node, and those with no block are listed as
// passed.
spec fn Placement.knows_owners(self) -> Bool {
  (every block: BlockId {
    if @owner(block) is some(owner) { @owners.has(owner) }
  }) and lists_passed(@passed, @owners, @block_counts)
}

spec fn lists_passed(passed: [Resource], owners: SpecSet<Resource>, counts: [u32]) -> Bool {
  opaque
  are_distinct(passed)
    and (every resource: Resource {
      passed.has(resource) == (owners.has(resource) and (counts.get(resource.node) else 0) == 0)
    })
    and every a: Resource {
      every b: Resource {
        if owners.has(a) and owners.has(b) and a.node == b.node { a == b }
      }
    }
}

// Whether each owner's node is kept for it.
spec fn Placement.reserves_nodes_in(self, resources: Graph) -> Bool {
  every owner: Resource {
    if @owners.has(owner) {
      resources.is_taken(owner.node) and (resources.has(owner) or resources.has_retired(owner))
    }
  }
}

spec fn Placement.tied_up_at(self, block: Int) -> Int {
  id = BlockId.of(block) else return 0
  tenant = @tenant_at(id) else return 0
  span = @space.taken_span(id) else return 0
  if purpose_of(tenant.role) is :arriving | :vacated | :abandoned { span.size } else { 0 }
}

spec fn Placement.totals_tied_up(self) -> Bool {
  @tied_up_bytes == @tied_up.sum()
    and @tied_up.size <= @tenants.size
    and every block: BlockId { (@tied_up.get(block) else 0) == @tied_up_at(block) }
}

proof fn add_up_blocks(placement: Placement, count: Int) {
  require placement.totals_tied_up(), 0 <= count <= 1 << 32
  claim range_list(0, count).sum(block => placement.tied_up_at(block))
    == placement.tied_up[..min(count, placement.tied_up.size)].sum()

  if count > 0 { add_up_blocks(placement, count - 1) }
}

// This does nothing at run time.
inline fn Placement.note_tied_up(edit self, block: BlockId, bytes: ProofOnly<Size>) {
  claim @tied_up.sum() == (old @tied_up).sum() - ((old @tied_up).get(block) else 0) + bytes
  claim @tied_up.size == max(old @tied_up.size, Int(block) + 1)
  claim every other: BlockId {
    (@tied_up.get(other) else 0)
      == if other == block { bytes } else { (old @tied_up).get(other) else 0 }
  }

  @tied_up = proof_only(padded(@tied_up, Int(block) + 1).with_item_at(block, bytes))
}

spec fn padded(sizes: [Size], count: Int) -> [Size] {
  decreases count - sizes.size
  claim result.size == max(sizes.size, count) and result.sum() == sizes.sum()
  claim every at, size in result { size == (sizes.get(at) else 0) }

  if sizes.size >= count { sizes } else { padded(sizes + [0], count) }
}

// Whether nothing waits for a list that has finished.
spec fn Placement.is_drained(self) -> Bool {
  every queue: Int { @timeline.is_drained(queue) }
}

// Whether the resources that have a home are the graph's live ones.
spec fn Placement.houses(self, resources: Graph) -> Bool {
  every node: NodeId {
    if @standing(node) is some(standing) {
      resources.has(standing.resource)
    } else {
      not resources.is_live(node)
    }
  }
}

spec fn Placement.differs_only_at(self, node: NodeId?, before: Placement) -> Bool {
  every other: NodeId { other == node or @standing(other) == before.standing(other) }
}

// Whether no list or use has been forgotten, and each block with an unfinished one is where it was.
spec fn Placement.keeps_uses_of(self, before: Placement) -> Bool {
  @space.capacity == before.space.capacity
    and @timeline.queue_count() == before.timeline.queue_count()
    and every queue: Int {
      @timeline.submitted(queue) >= before.timeline.submitted(queue) and every block: BlockId {
        used = before.timeline.last_use(queue, block)
        @timeline.last_use(queue, block) >= used
          and @timeline.last_write(queue, block) >= before.timeline.last_write(queue, block)
          and (used <= @timeline.completed(queue)
            or (@space.taken_span(block) == before.space.taken_span(block)
              and @owner(block) == before.owner(block)))
      }
    }
}

// Whether nothing has been submitted, signaled or allocated.
spec fn Placement.has_only_freed(self, before: Placement) -> Bool {
  @space.capacity == before.space.capacity
    and @tied_up_bytes <= before.tied_up_bytes
    and @timeline.has_counts_of(before.timeline)
    and @timeline.stays_drained(before.timeline)
    and every block: BlockId {
      (@space.taken_span(block) is none
          or @space.taken_span(block) == before.space.taken_span(block))
        and (@owner(block) is none
          or before.owner(block) is none
          or @owner(block) == before.owner(block))
    }
}

// Whether the queue's newest list is recorded as using a node's home.
spec fn Placement.is_used(self, queue: Int, node: NodeId) -> Bool {
  @standing(node) is some(standing)
    and @timeline.last_use(queue, standing.home) == @timeline.submitted(queue)
}

spec fn Placement.are_used(self, queue: Int, nodes: [NodeId]) -> Bool {
  every node in nodes { @is_used(queue, node) }
}

// Whether these are all the nodes that the queue's newest list uses, each of them once.
spec fn Placement.uses_just(self, queue: Int, nodes: [NodeId]) -> Bool {
  @are_used(queue, nodes)
    and (every node: NodeId {
      if @is_used(queue, node) { nodes.has(node) }
    })
    and every j in 0..nodes.size {
      every i in 0..j { nodes[i] != nodes[j] }
    }
}

// Whether the only change is that the queue's newest list uses more nodes than those `found`
// before.
spec fn Placement.has_traced(
  self,
  queue: Int,
  nodes: [NodeId],
  found: [NodeId],
  before: Placement,
) -> Bool {
  @is_valid()
    and @uses_just(queue, nodes)
    and found.is_prefix_of(nodes)
    and @is_drained()
    and identical(self, Placement { ..before, timeline: @timeline })
    and @timeline.has_progress_of(before.timeline)
    and @keeps_uses_of(before)
}

// Whether the only change is that the queue's newest list writes to these nodes, which aren't
// moving.
spec fn Placement.has_written(self, queue: Int, nodes: [NodeId], before: Placement) -> Bool {
  @is_valid()
    and @is_drained()
    and @uses_just(queue, nodes)
    and @timeline.has_progress_of(before.timeline)
    and @keeps_uses_of(before)
    and @tied_up_bytes <= before.tied_up_bytes
    and every node: NodeId {
      if nodes.has(node) {
        before.standing(node) is some(was)
          and @standing(node) == Standing { ..was, move: none }
          and @timeline.last_write(queue, was.home) == @timeline.submitted(queue)
      } else {
        @standing(node) == before.standing(node)
      }
    }
}

// Whether nothing has been signaled or freed.
spec fn Placement.has_only_taken(self, before: Placement) -> Bool {
  @keeps_uses_of(before)
    and @passed == before.passed
    and @timeline.stays_drained(before.timeline)
    and (every queue: Int {
      @timeline.completed(queue) == before.timeline.completed(queue)
    })
    and every block: BlockId {
      if before.space.taken_span(block) is some(span) { @space.taken_span(block) == span }
    }
}

// Whether each resource is as it was, or else is where a finished copy has put it.
spec fn Placement.has_only_finished_moves(self, before: Placement) -> Bool {
  every node: NodeId {
    @standing(node) == before.standing(node)
      or (before.standing(node) is some(was)
        and was.move is some(move)
        and @has_copied(move)
        and @standing(node) is some(now)
        and now.resource == was.resource
        and now.span == move.to
        and now.move is none)
  }
}

// Whether the only change of place is that one node isn't moving.
spec fn Placement.has_abandoned(self, node: NodeId, before: Placement) -> Bool {
  @keeps_uses_of(before)
    and @homes == before.homes
    and @tied_up_bytes <= before.tied_up_bytes
    and @differs_only_at(node, before)
    and before.standing(node) is some(was)
    and @standing(node) == Standing { ..was, move: none }
}

// Whether a block has become a gap, and is no longer tied up.
spec fn Placement.has_freed(self, block: BlockId, before: Placement) -> Bool {
  @space.has_freed(block, before.space)
    and @tied_up_bytes == before.tied_up_bytes - before.tied_up_at(block)
}

// Whether the split move has ended, and a span that overlaps its destination is clear of the rest.
spec fn Placement.has_given_up_split_for(self, span: Span, before: Placement) -> Bool {
  before.split is some(split)
    and before.owner(split.source) is some(owner)
    and before.standing(owner.node) is some(was)
    and was.move is some(Arrival { to, scheduled, .. })
    and scheduled < to.size
    and span.overlaps(to)
    and before.timeline.has_passed(split.destination)
    and @has_abandoned(owner.node, before)
    and @timeline.has_counts_of(before.timeline)
    and @timeline.stays_drained(before.timeline)
    and @split is none
    and @tied_up_bytes == before.tied_up_bytes - to.size
    and span.offset + span.size <= before.space.capacity
    and every block: BlockId {
      if before.space.taken_span(block) is some(taken) {
        taken.overlaps(span) == (block == split.destination)
      }
    }
}

spec fn Placement.is_movable(self, block: BlockId) -> Bool {
  @tenant_at(block) is some(tenant)
    and tenant.role is :home
    and @timeline.has_finished_writing(block)
}

// Whether a queue's newest list copies the next bytes of a resource. If they're its first, it
// wasn't moving, and its whole destination was free.
spec fn Placement.is_new_piece(self, piece: Move, queue: Int, before: Placement) -> Bool {
  before.standing(piece.resource.node) is some(was)
    and @standing(piece.resource.node) is some(now)
    and now.move is some(arrival)
    and @has_advanced(piece, queue, was, was.move else reserved(arrival.to))
    and (piece.start == 0) == (was.move is none)
    and (piece.start > 0 or before.space.is_free(arrival.to))
}

spec fn Placement.has_advanced(
  self,
  piece: Move,
  queue: Int,
  was: Standing,
  earlier: Arrival,
) -> Bool {
  was.resource == piece.resource
    and @standing(piece.resource.node) is some(now)
    and now == Standing { ..was, move: now.move }
    and now.move is some(arrival)
    and piece.advances(was.span, earlier, arrival, @newest_fence(queue))
    and @timeline.last_use(queue, was.home) == @timeline.submitted(queue)
}

// A piece may leave some of the rest for later only if no other move has.
spec fn Placement.can_schedule(self, size: Int, rest: Int) -> Bool {
  0 < size <= rest and (size == rest or @split is none)
}

// What a destination's move becomes when the queue's newest list copies more of it.
spec fn Placement.with_piece(self, destination: BlockId, queue: Int, size: Int) -> Arrival {
  was = @arrival(destination) else reserved(Span { offset: 0, size: 0 })
  Arrival {
    ..was,
    scheduled: was.scheduled + size,
    fences: was.fences.with_key(@newest_fence(queue)),
  }
}

// Whether the tied-up bytes that have been scheduled have grown by this many.
spec fn Placement.has_scheduled_bytes(self, bytes: Int, before: Placement) -> Bool {
  @tied_up_bytes - @unscheduled() == before.tied_up_bytes - before.unscheduled() + bytes
}

// Whether the only change of place is that a home's resource has a move with no pieces yet.
spec fn Placement.has_reserved(self, home: BlockId, to: Span, before: Placement) -> Bool {
  @owner(home) is some(owner)
    and @differs_only_at(owner.node, before)
    and before.standing(owner.node) is some(was)
    and was.move is none
    and @standing(owner.node) == Standing { ..was, move: reserved(to) }
}

// What `reserve` does to the two blocks amounts to a new move, and disturbs nothing else.
proof fn linking_reserves(
  before: Placement,
  after: Placement,
  source: BlockId,
  destination: BlockId,
  to: Span,
) {
  require before.is_valid(), before.is_drained(), before.is_movable(source)
  require after.space.is_valid(), after.space.differs_only_at(destination, before.space)
  require before.space.taken_span(source)?.size == to.size
  require before.space.taken_span(destination) is none, after.space.taken_span(destination) == to
  require after.homes == before.homes, after.passed == before.passed, after.split == before.split
  require after.is_counted(), after.knows_owners(), after.totals_tied_up()
  require every block: BlockId {
    block == source
      or block == destination
      or identical(after.tenant_at(block), before.tenant_at(block))
  }

  require before.tenant_at(source) is some(tenant)
    and identical(after.tenant_at(source), some(Tenant { ..tenant, role: :leaving(destination) }))
    and after.owner(destination) == tenant.resource
    and identical(after.arrival(destination), some(reserved(to)))
  require after.timeline.is_valid(),
    after.timeline.has_counts_of(before.timeline),
    after.timeline.has_waits_of(before.timeline),
    after.timeline.adds_no_wait_but(none, before.timeline)
  claim after.is_valid_but_for(none, destination)
  claim after.has_only_taken(before)
  claim after.has_reserved(source, to, before)
  claim not after.timeline.is_waiting(destination)

  // Every queue has passed a free block, so no wait is left over from its last tenant.
  timeline.waiting_block_is_in_use(before.timeline, destination)
  prove before.tenant_at(destination) is none and before.timeline.has_passed(destination)
  prove every block: BlockId {
    if after.tenant_at(block) is some(tenant) { after.agrees_with(block, tenant) }
  }
}

spec fn Placement.keeps_to_limit(self, moves: [Move], budget: Budget, before: Placement) -> Bool {
  if begins_any(moves) {
    if budget.tied_up_bytes is some(limit) { @tied_up_bytes <= limit }
  } else {
    @tied_up_bytes == before.tied_up_bytes
  }
}

// Whether these are just the pieces that have been scheduled, each of a different resource.
spec fn Placement.has_scheduled_just(self, moves: [Move], queue: Int, before: Placement) -> Bool {
  (every move in moves { @is_new_piece(move, queue, before) })
    and (every j in 0..moves.size {
      every i in 0..j { moves[i].resource.node != moves[j].resource.node }
    })
    and every node: NodeId {
      @standing(node) == before.standing(node) or any move in moves { move.resource.node == node }
    }
}

// Whether each resource is where it was, though its move may have changed.
spec fn Placement.keeps_homes_of(self, before: Placement) -> Bool {
  every node: NodeId {
    now = @standing(node)
    was = before.standing(node)
    now?.resource == was?.resource and now?.home == was?.home and now?.span == was?.span
  }
}

proof fn pieces_change_no_home(before: Placement, after: Placement, moves: [Move], queue: Int) {
  require after.has_scheduled_just(moves, queue, before)
  claim after.keeps_homes_of(before)
}

// A move that begins isn't of a resource that already has a piece, so it leaves those as they were.
proof fn one_more_move(
  before: Placement,
  partway: Placement,
  after: Placement,
  moves: [Move],
  move: Move,
  queue: Int,
) {
  require partway.has_only_taken(before), partway.has_scheduled_just(moves, queue, before)
  require after.timeline.is_valid(),
    after.keeps_uses_of(partway),
    after.timeline.has_progress_of(partway.timeline)
  require after.differs_only_at(move.resource.node, partway)
  require after.is_new_piece(move, queue, partway), move.start == 0
  claim after.has_scheduled_just(moves + [move], queue, before)

  prove every earlier in moves { earlier.resource.node != move.resource.node }
  prove every earlier in moves { after.is_new_piece(earlier, queue, before) }
  prove after.is_new_piece(move, queue, before)
}

spec fn Placement.is_scheduling(self, moves: [Move], queue: Int, before: Placement) -> Bool {
  @is_valid()
    and @has_only_taken(before)
    and @has_scheduled_just(moves, queue, before)
    and @has_scheduled_bytes(moves.sum(move => move.to.size), before)
    and @timeline.submitted(queue) == before.timeline.submitted(queue) + Int(not moves.is_empty())
}

// Whether a batch has just what's been scheduled since `before`, and keeps to its budget.
spec fn Placement.is_filling(self, batch: Batch, before: Placement) -> Bool {
  Batch { queue, budget, bytes_left, moves } = batch
  before.is_valid()
    and before.is_drained()
    and @is_scheduling(moves, queue, before)
    and @keeps_to_limit(moves, budget, before)
    and splits_only_if_asked(moves, budget)
    and moves.size <= budget.moves
    and moves.sum(move => move.to.size) + bytes_left == budget.bytes
}

// Puts what `schedule_moves` claims of a piece in the collector's words.
proof fn new_piece_is_scheduled(
  before: Collector,
  collected: Collector,
  after: Collector,
  piece: Move,
  fence: Fence,
) {
  require collected.remembers(before),
    every each: Fence { collected.has_reached(each) == before.has_reached(each) }
  require collected.leaves_alone(piece.resource, before) or collected.has_retired(piece.resource)
  require after.placement.is_new_piece(piece, fence.queue, collected.placement)
  require fence == after.placement.newest_fence(fence.queue), not after.has_reached(fence)
  claim after.has_scheduled(piece, fence, before)

  prove after.graph.has(piece.resource) and collected.graph.has(piece.resource)
  prove after.has_scheduled(piece, fence, collected)
}

// A retired resource that isn't listed as passed still has a block, which waits for some queue.
proof fn retired_owners_are_in_use(heap: Collector) {
  require heap.placement.passed.is_empty()
  claim every resource: Resource {
    if heap.has_retired(resource) and heap.owns_node(resource) { heap.is_in_use(resource) }
  } by {
    count_is_zero(heap.placement, resource.node)
    prove every block: BlockId {
      if heap.placement.owner(block) == resource { heap.is_in_use(resource) }
    } by {
      retired_block_is_in_use(heap, resource, block)
    }
  }
}

proof fn retired_block_is_in_use(heap: Collector, resource: Resource, block: BlockId) {
  require heap.has_retired(resource), heap.placement.owner(block) == resource
  claim heap.is_in_use(resource)

  queues = heap.placement.timeline

  // The block isn't a home, so it waits behind a queue, whose last use of it gives the fence.
  timeline.waiting_block_is_in_use(queues, block)
  prove every queue: Int {
    used = queues.last_use(queue, block)
    if used > queues.completed(queue) { heap.can_touch(Fence { queue, value: used }, resource) }
  }
}
