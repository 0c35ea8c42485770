// Defragments the heap by copies that run on one of the device's queues.
//
// A move reserves a destination, and new work goes on using the source until all of the copy's
// pieces have finished. Then the resource's home changes, and the source waits for its readers like
// any other retired block.
//
// This file keeps the moves safe and within the budget. Which ones to make is up to choosing/.

part of vram

// What one frame may spend on defragmenting.
pub data Budget {
  bytes: Size,      // A resource that's larger than this stays where it is, unless there's a unit.
  moves: Size = 8,  // The most copies, of which each piece is one.
  // How many of the largest gaps to try to widen, and how many other blocks to look at after those.
  // This limits the processor's time.
  gaps: Size = 64,
  // The most bytes that all moves may tie up at once, which are those that the report lists as
  // arriving, vacated or abandoned. It keeps a stalled queue from using up the free memory.
  tied_up_bytes: Size? = none,
  // Lets a resource that's larger than `bytes` be copied over several frames, in pieces that are
  // multiples of this, apart from the last. With 0, no such move begins.
  unit: Size = 0,
}

// A copy of a whole resource, or of one piece. The two spans have the same size, and don't overlap.
pub data Move {
  resource: Resource,
  from: Span,
  to: Span,
  start: Size = 0,  // How far into the resource both spans start.
  is_last: Bool = true,
}

// A command list for the game to give to the device, in order with that queue's other lists.
pub data Copies { fence: Fence, moves: List<Move> }

pub data Frame {
  retired: List<Resource>,  // These have just gone stale, though lists may still be using them.
  // The retired resources that no queue can touch any more, so the game may destroy its own objects
  // for them. Each is given just once, and `create` may then reuse its `node`.
  passed: List<Resource>,
  copies: Copies?,  // It's none if the frame moves nothing.
}

// The list of copies that a frame is filling, and what's left of its budget's bytes.
type Batch { queue: Int, budget: Budget, bytes_left: Size, moves: List<Move> = [] }

// Collects, and then schedules this frame's moves on `copy_queue`. Call it once in each frame.
pub fn Collector.end_frame(edit self, copy_queue: Int, budget: Budget) -> Frame fails Refusal {
  claim succeeds == (old self).has_queue(copy_queue)
  claim if succeeds and result.copies is some(copies) { is_within(copies.moves, budget) }
  claim if succeeds and result.copies is some(copies) { splits_only_if_asked(copies.moves, budget) }
  claim if succeeds and result.copies is some(copies) {
    copies.fence.queue == copy_queue
      and @is_new_fence(copies.fence, old self)
      and every move in copies.moves { @has_scheduled(move, copies.fence, old self) }
  }

  claim if succeeds and result.copies is some(copies) {
    every j in 0..copies.moves.size {
      every i in 0..j {
        copies.moves[i].resource != copies.moves[j].resource
          and not copies.moves[i].to.overlaps(copies.moves[j].to)
      }
    }
  }

  // Only the moves that it begins add to the tied-up bytes, and never above the limit.
  claim if succeeds and result.copies is some(copies) and begins_any(copies.moves) {
    @tied_up_bytes() - @unscheduled_bytes()
        <= (old self).tied_up_bytes() + copies.moves.sum(move => move.to.size)
      and if budget.tied_up_bytes is some(limit) { @tied_up_bytes() <= limit }
  } else {
    @tied_up_bytes() <= (old self).tied_up_bytes()
  }

  claim if succeeds { @has_collected(result.retired, old self) }

  // A resource keeps its node until it's given as passed, and then no queue can touch it.
  claim if succeeds { @has_passed_just(result.passed, old self) }
  claim if succeeds {
    every resource in result.passed { @has_retired(resource) and not @is_in_use(resource) }
  }

  // No retired resource is left waiting for a later frame, unless a queue is using it.
  claim if succeeds {
    every resource: Resource {
      if @has_retired(resource) and @owns_node(resource) { @is_in_use(resource) }
    }
  }

  // It starts no move that it doesn't return.
  claim if succeeds {
    every resource: Resource {
      @leaves_alone(resource, old self)
        or @has_retired(resource)
        or (result.copies is some(copies)
          and any move in copies.moves { move.resource == resource })
    }
  }

  @check_queue(copy_queue)
  retired = @collect()
  passed = @recycle_passed()
  @placement.frame += 1
  spec collected = self
  prove @remembers(old self)
  prove every resource: Resource { @leaves_alone(resource, old self) or @has_retired(resource) }
  copies = @placement.schedule_moves(copy_queue, budget)
  prove @remembers(collected)
  prove every resource: Resource { @address(resource) == collected.address(resource) }
  prove if copies is some(list) {
    every move in list.moves { @has_scheduled(move, list.fence, old self) }
  } by {
    if copies is some(list) {
      prove every move in list.moves { @has_scheduled(move, list.fence, old self) } by {
        new_piece_is_scheduled(old self, collected, self, move, list.fence)
      }
    }
  }

  proof destinations_are_apart(self)
  proof retired_owners_are_in_use(self)
  Frame { retired, passed, copies }
}

// Returns the resources that have been passed since the last call, and lets their nodes be reused.
fn Collector.recycle_passed(edit self) -> List<Resource> {
  claim @has_passed_just(result, old self) and @placement.passed.is_empty()
  claim every resource in result { @has_retired(resource) }
  claim @graph.has_nodes_of(old @graph)
  claim identical(@placement, Placement {
    ..old @placement,
    passed: @placement.passed,
    owners: @placement.owners,
  })

  // A passed resource has no block, so it has no home either, and isn't live.
  prove every block: BlockId {
    if @placement.owner(block) is some(owner) { not @placement.passed.has(owner) }
  } by {
    if @placement.owner(block) is some(owner) { count_is_zero(@placement, owner.node) }
  }

  passed = replace(edit @placement.passed, [])
  @placement.owners = proof_only(@placement.owners.filter(owner => not passed.has(owner)))
  for at, resource in passed {
    invariant every i in at..passed.size { @graph.is_taken(passed[i].node) }

    @graph.recycle(resource)
  }

  passed
}

fn Placement.schedule_moves(edit self, queue: Int, budget: Budget) -> Copies? {
  proved require @is_valid() and @is_drained()
  claim @is_valid() and @is_drained() and @has_only_taken(old self) and @keeps_homes_of(old self)
  claim if result is some(copies) {
    is_within(copies.moves, budget)
      and splits_only_if_asked(copies.moves, budget)
      and @has_scheduled_bytes(copies.moves.sum(move => move.to.size), old self)
      and @keeps_to_limit(copies.moves, budget, old self)
      and @has_scheduled_just(copies.moves, queue, old self)
      and copies.fence.queue == queue
      and copies.fence.value == @timeline.submitted(queue) == (old @timeline).submitted(queue) + 1
  } else {
    @differs_only_at(none, old self) and @tied_up_bytes == old @tied_up_bytes
  }

  var batch = Batch { queue, budget, bytes_left: budget.bytes }
  if @continue_split(queue, budget) is some(piece) { batch.add(piece) }

  var search = Search.new(self, queue, budget.gaps)
  while @has_room_in(batch) {
    invariant batch.queue == queue and batch.budget == budget and @is_filling(batch, old self)

    proposal = search.next_move(self, block => @may_move(block, batch)) else break
    @add_move(edit batch, proposal, proof_only(old self))
  }

  @search_history = search.history
  proof pieces_change_no_home(old self, self, batch.moves, queue)
  if batch.moves.is_empty() { return none }
  Copies {
    fence: Fence { queue, value: @timeline.progress(queue).submitted },
    moves: take batch.moves,
  }
}

fn Batch.add(edit self, piece: Move) {
  @bytes_left -= piece.to.size
  @moves.push(piece)
}

fn Placement.has_room_in(self, batch: Batch) -> Bool {
  if batch.budget.tied_up_bytes is some(limit) and @tied_up_bytes >= limit { return false }
  batch.moves.size < batch.budget.moves and batch.bytes_left > 0
}

// Whether a taken block is a home that nothing is writing to, and the batch can afford to move it.
fn Placement.may_move(self, block: BlockId, batch: Batch) -> Bool {
  claim if result { @is_movable(block) }

  @first_piece_size(block, batch.budget, batch.bytes_left) > 0
    and @tenant(block).role is :home
    and not @timeline.has_unfinished_write(block)
}

// Begins a move in the batch, and the batch's list if this is its first.
fn Placement.add_move(
  edit self,
  edit batch: Batch,
  proposal: Proposal,
  before: ProofOnly<Placement>,
) {
  proved require @is_filling(batch, before) and batch.moves.size < batch.budget.moves
  proved require @may_move(proposal.source, batch) and planner.fits(@space, proposal)
  claim @is_filling(batch, before)
    and batch.queue == old batch.queue
    and batch.budget == old batch.budget

  size = @first_piece_size(proposal.source, batch.budget, batch.bytes_left)
  if batch.moves.is_empty() { _ = @timeline.begin_list(batch.queue) }

  spec partway = self
  move = @begin_move(batch.queue, proposal, size, batch.budget.unit)
  proof one_more_move(before, partway, self, batch.moves, move, batch.queue)
  batch.add(move)
}

// Reserves a move's whole destination, and adds its first `size` bytes to the queue's newest list.
fn Placement.begin_move(edit self, queue: Int, proposal: Proposal, size: Size, unit: Size) -> Move {
  proved require @is_valid() and @is_drained()
  proved require @timeline.submitted(queue) > @timeline.completed(queue)
  proved require @is_movable(proposal.source) and planner.fits(@space, proposal)
  proved require @can_schedule(size, proposal.destination.size)
  claim @is_valid() and @has_only_taken(old self) and @timeline.has_progress_of(old @timeline)
  claim result.start == 0 and result.to.size == size and @has_scheduled_bytes(size, old self)
  claim result.is_last == (size == proposal.destination.size)
  claim @tied_up_bytes == old @tied_up_bytes + proposal.destination.size
  claim @differs_only_at(result.resource.node, old self) and @is_new_piece(result, queue, old self)

  destination = @reserve(proposal)
  @schedule_piece(queue, Transfer { source: proposal.source, destination, unit }, size)
}

// Takes a move's destination, and links it to the source.
fn Placement.reserve(edit self, proposal: Proposal) -> BlockId {
  proved require @is_valid() and @is_drained()
  proved require @is_movable(proposal.source) and planner.fits(@space, proposal)
  claim @is_valid_but_for(none, result)
  claim @has_only_taken(old self) and @timeline.has_progress_of(old @timeline)
  claim @is_under_way(Transfer { source: proposal.source, destination: result, unit: 0 })
  claim @space.taken_span(result) == proposal.destination
  claim @tied_up_bytes == old @tied_up_bytes + proposal.destination.size
  claim @has_reserved(proposal.source, proposal.destination, old self)

  Proposal { source, gap, destination: to, .. } = proposal
  tenant = @tenant(source)
  proof count_is_zero(self, tenant.resource.node)
  destination = @space.carve(gap, to)
  @occupy(destination, Tenant {
    ..tenant,
    role: :arriving(proof_only(reserved(to))),
    move_count: tenant.move_count + 1,
  })

  prove lists_passed(@passed, @owners, @block_counts)
  @tenant(source).role = :leaving(destination)
  @tied_up_bytes += to.size
  @note_tied_up(destination, proof_only(to.size))
  proof linking_reserves(old self, self, source, destination, to)
  destination
}

// This is the only way that a move takes effect. It's first called with the last piece. The pieces
// are the destination's only uses, so until they've finished, it waits, and `signal` calls this
// again.
fn Placement.finish_move_when_copied(edit self, destination: BlockId) {
  proved require @is_valid_but_for(none, destination) and @arrival(destination) is not none
  proved require @is_all_scheduled(destination)
  claim @is_valid() and @has_only_freed(old self) and @has_only_finished_moves(old self)
  claim if not (old @timeline).has_passed(destination) {
    identical(self, Placement { ..old self, timeline: @timeline })
  }

  if not @timeline.is_idle_or_wait(destination) { return }
  edit tenant = @tenant(destination)
  tenant.role = :home
  source = replace(edit @homes[tenant.resource.node], destination)
  @note_tied_up(destination, proof_only(0))
  @note_tied_up(source, proof_only(@space.span(source).size))
  @retire(source, :vacated)
}

// If a home is being copied, this makes sure that the copy is never used. The device may still be
// writing to the destination, which is already waiting for that if its last piece is scheduled.
fn Placement.abandon_move(edit self, home: BlockId) {
  proved require @is_valid()
    and @tenant_at(home) is some(tenant)
    and tenant.role is :home | :leaving(_)
  claim @is_valid() and @has_only_freed(old self)
  claim (old self).tenant_at(home) is some(tenant)
    and @has_abandoned(tenant.resource.node, old self)
  claim if old @split is some(split)
      and split.source == home
      and (old @timeline).has_passed(split.destination) {
    @split is none and @has_freed(split.destination, old self)
  }

  if @tenant(home).role is :leaving(destination) {
    @tenant(destination).role = :abandoned
    @tenant(home).role = :home
    if @split?.destination == destination {
      @split = none
      @free_when_idle(destination)
    }
  }
}
