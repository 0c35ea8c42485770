// Defragments the heap by copies that run on one of the device's queues.
//
// A move reserves a destination, and new work goes on using the source until the copy's fence is
// signaled. Then the resource's home changes, and the source waits for its readers like any other
// retired block.

part of vram

// What one frame may spend on defragmenting.
pub data Budget {
  bytes: Size,  // A resource that's larger than this stays where it is.
  moves: Size = 8,
  // How many of the largest gaps to try to widen. This limits the processor's time.
  gaps: Size = 64,
}

// The two spans have the same size, and don't overlap.
pub data Move { resource: Resource, from: Span, to: Span }

// A command list for the game to give to the device, in order with that queue's other lists.
pub data Copies { fence: Fence, moves: List<Move> }

// `copies` is none if the frame moves nothing.
pub data Frame { retired: List<Resource>, copies: Copies? }

// Collects, and then schedules this frame's moves on `copy_queue`. Call it once in each frame.
pub fn Collector.end_frame(edit self, copy_queue: Int, budget: Budget) -> Frame fails Refusal {
  claim if succeeds and result.copies is some(copies) { is_within(copies.moves, budget) }

  @check_queue(copy_queue)
  retired = @collect()
  Frame { retired, copies: @placement.schedule_moves(copy_queue, budget) }
}

spec fn is_within(moves: [Move], budget: Budget) -> Bool {
  moves.size <= budget.moves and moves.sum(move => move.to.size) <= budget.bytes
}

fn Placement.schedule_moves(edit self, queue: Int, budget: Budget) -> Copies? {
  claim if result is some(copies) { is_within(copies.moves, budget) }

  var moves = List<Move>(), bytes_left = budget.bytes, tried = BitSet.new()
  for gap in @space.large_gaps(budget.gaps) {
    if moves.size == budget.moves or bytes_left == 0 { break }

    // An earlier move may have taken this gap, or it may be in an opening that has had its turn.
    if not @space.is_gap(gap) or tried.has(gap) { continue }

    var opening = @opening_at(gap)
    while moves.size < budget.moves {
      invariant moves.size <= budget.moves
        and moves.sum(m => m.to.size) + bytes_left == budget.bytes

      proposal = planner.widen(@space, opening, bytes_left, block => @status(block)) else break
      if moves.is_empty() { _ = @timeline.begin_list(queue) }

      // allow(slow-guard): the check looks at one counter for each queue, a few times in a frame.
      move = @begin_move(queue, proposal)
      bytes_left -= move.to.size
      moves.push(move)
      opening = @opening_at(proposal.source)
    }

    @space.each_between(opening.below, opening.above, block => { tried.add(block) })
  }

  if moves.is_empty() { return none }
  Copies { fence: Fence { queue, value: @timeline.progress(queue).submitted }, moves }
}

fn Placement.opening_at(self, block: BlockId) -> planner.Opening {
  planner.opening_at(@space, block, other => @status(other))
}

fn Placement.status(self, block: BlockId) -> planner.Status {
  tenant = @tenant(block)
  match tenant.role {
    :home => if @timeline.has_unfinished_write(block) { :fixed } else { :movable(tenant.alignment) }
    :arriving => :fixed
    :leaving(_) | :dropped | :vacated | :abandoned => :clearing
  }
}

// Adds a move to the queue's newest list, which reads the source and writes the destination.
fn Placement.begin_move(edit self, queue: Int, proposal: planner.Proposal) -> Move {
  require @tenant(proposal.source).role is :home,
    not @timeline.has_unfinished_write(proposal.source)

  source = proposal.source
  tenant = @tenant(source)
  move = Move { resource: tenant.resource, from: @space.span(source), to: proposal.destination }
  destination = @space.carve(proposal.gap, proposal.destination)
  @occupy(destination, Tenant { ..tenant, role: :arriving })
  @tenant(source).role = :leaving(destination)
  @timeline.record_use(queue, source)
  @timeline.record_write(queue, destination)
  @finish_move_when_copied(destination)
  move
}

// This is the only way that a move takes effect. The copy is the destination's only use, so until
// that has finished, the destination waits, and `signal` calls this again.
fn Placement.finish_move_when_copied(edit self, destination: BlockId) {
  claim if not (old @timeline).has_passed(destination) { @homes == old @homes }

  if not @timeline.is_idle_or_wait(destination) { return }
  edit tenant = @tenant(destination)
  tenant.role = :home
  source = replace(edit @homes[tenant.resource.node], destination)
  @retire(source, :vacated)
}

// If a home is being copied, this makes sure that the copy is never used. The device may still be
// writing to the destination, which is already waiting for that.
fn Placement.abandon_move(edit self, home: BlockId) {
  if @tenant(home).role is :leaving(destination) {
    @tenant(destination).role = :abandoned
    @tenant(home).role = :home
  }
}
