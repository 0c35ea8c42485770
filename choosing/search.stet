// Chooses a frame's moves: where to look for them, and which memory to count on getting back.
//
// All of this folder is safe to tune. It only reads the Placement, and moves.stet takes nothing
// from it but proposals that are proved to be allowed and to fit. A slip here can still panic,
// waste moves, stall them or misalign one, which the tests in tests/ look for.

part of vram

// For how many frames the search counts on memory that's waiting for the queues, and for how many a
// resource is new. These are one number: moving a new resource isn't progress, so the frames that
// pass over new resources are the ones that can end a stuck search.
const patience = 16

// A frame's random choices are seeded by its number, so the same calls give the same moves. Each
// has a stream of its own, so that it doesn't follow the others.
table Choice | stream: Int {
  candidates | 0
  min_age    | 1
  phase      | 2
}

fn Choice.rng(self, frame: Int) -> random.Rng { random.stream(frame, @stream) }

// What one frame's search leaves for the next.
data SearchHistory {
  // The last frame to move a resource that had been in its place for `patience` frames. Moves of
  // newer ones don't count, since the game may keep spoiling those.
  progressed_in: Int = 0,
  last_repeat: BlockId? = none,  // The source of the last move for which `is_repeat` held.
}

// One frame's search. It widens one opening for as long as it can, and then goes on to the next.
type Search {
  history: SearchHistory,
  copy_queue: Int,
  min_age: Int,
  phase: Size,
  is_stuck: Bool,  // Whether more than `patience` frames have gone by without progress.
  candidates: List<BlockId>,
  next_candidate: Size = 0,
  tried: BitSet = BitSet.new(),            // The blocks of the openings that have had their turn.
  last_move: (Opening, Proposal)? = none,  // The opening is as it was before that move.
}

fn Search.new(placement: Placement, copy_queue: Int, gap_count: Size) -> Search {
  var rng = Choice.phase.rng(placement.frame)
  Search {
    history: placement.search_history,
    copy_queue,
    min_age: min_age(placement.frame),
    phase: rng.below(space.phase_count),
    is_stuck: placement.frame - placement.search_history.progressed_in > patience,
    candidates: candidates(placement, gap_count),
  }
}

// Proposes a move of a block that `may_move` allows, or returns none if the frame has no more. The
// caller has to begin each one before it asks for the next.
fn Search.next_move(edit self, placement: Placement, may_move: fn(BlockId) -> Bool) -> Proposal? {
  proved require placement.space.is_valid()
  claim if result is some(proposal) {
    may_move(proposal.source) and planner.fits(placement.space, proposal)
  }

  var opening = try (@widened_opening(placement) else @next_opening(placement))
  loop {
    found =
      planner.widen(placement.space, opening, @phase, may_move, block => @status(placement, block))
    if found is some(proposal) and not @has_to_wait(placement, opening, proposal) {
      @note_move(placement, opening, proposal)
      return proposal
    }

    placement.space.each_between(opening.below?.block, opening.above?.block, block => {
      @tried.add(block)
    })

    opening = try @next_opening(placement)
  }
}

// What the last move has made of its opening, or none before the first move.
fn Search.widened_opening(self, placement: Placement) -> Opening? {
  (opening, begun) = try @last_move
  planner.widened(placement.space, opening, begun, block => @status(placement, block))
}

fn Search.next_opening(edit self, placement: Placement) -> Opening? {
  while @candidates.get(@next_candidate) is some(candidate) {
    @next_candidate += 1

    // This block may be taken, or in an opening that has had its turn.
    is_open = placement.space.is_gap(candidate) or candidate == placement.split?.source
    if is_open and not @tried.has(candidate) {
      return planner.opening_at(placement.space, candidate, block => @status(placement, block))
    }
  }

  none
}

fn Search.note_move(edit self, placement: Placement, opening: Opening, proposal: Proposal) {
  @last_move = (opening, proposal)
  if is_repeat(placement, proposal) { @history.last_repeat = proposal.source }
  age = placement.tenant(proposal.source).age(placement.frame)
  if age >= patience { @history.progressed_in = placement.frame }
}

fn Tenant.age(self, frame: Int) -> Int { frame - @created_or_copied_in }

// How many frames ago a block has to have been created, or last copied, for a frame to move it.
//
// The best moves may come to nothing again and again, as when the game keeps writing to a resource
// or replacing it. So that the others get a turn, half of all frames ask for at least `patience`, a
// quarter for twice that, and so on. They follow no pattern, since a game could fall into step with
// one.
fn min_age(frame: Int) -> Int {
  var rng = Choice.min_age.rng(frame), age = 0
  while rng.below(2) == 0 and max(2 * age, patience) <= frame { age = max(2 * age, patience) }
  age
}

// Returns the blocks at which a frame should look for openings. The largest gaps come first. They
// may all be stuck, so a different sample of the other blocks follows them in each frame.
fn candidates(placement: Placement, count: Size) -> List<BlockId> {
  var blocks = placement.space.large_gaps(count), rng = Choice.candidates.rng(placement.frame)
  if blocks.size == count {
    blocks += List.filled_by(count, _ => u32(rng.below(placement.space.id_count())))
  }

  // A split move's source is in an opening too, and there may be no gap in that while it waits.
  if placement.split is some(split) and count > 0 { blocks.push(split.source) }
  blocks
}

// Only one opening at a time makes repeated moves. Otherwise two could keep putting resources in
// each other's way, for as long as it takes to fill the gap between them.
fn Search.has_to_wait(self, placement: Placement, opening: Opening, proposal: Proposal) -> Bool {
  is_repeat(placement, proposal) and @is_repeating_outside(placement, opening.span)
}

// Whether a resource that has moved before would go to a gap that it hardly shrinks.
fn is_repeat(placement: Placement, proposal: Proposal) -> Bool {
  placement.tenant(proposal.source).move_count > 0
    and planner.is_loose_fit(placement.space.span(proposal.gap), proposal.destination.size)
}

// The source's id may have gone to another move's, which only delays a move until that has cleared.
fn Search.is_repeating_outside(self, placement: Placement, opening: Span) -> Bool {
  source = @history.last_repeat else return false
  placement.tenants[source] is some(Tenant { role: :leaving(_) | :vacated, .. })
    and @status(placement, source) is :clearing
    and not opening.contains(placement.space.span(source))
}

// How the planner should treat a taken block. A movable one still has to pass `may_move`.
fn Search.status(self, placement: Placement, block: BlockId) -> planner.Status {
  tenant = placement.tenant(block)
  is_recent = tenant.age(placement.frame) < @min_age

  // The first arm that matches wins, so their order matters. The first two for a source that's
  // leaving have to come before `is_overdue`, since they hold however long it has waited.
  match tenant.role {
    :home => if is_recent { :fixed } else { :movable(tenant.alignment) }
    :arriving(_) => :fixed
    // This comes before the next, since a split move may not clear even when its queue catches up.
    :leaving(_) if placement.split?.source == block => :lingering
    // However late that copy is, no new one on the same queue could finish sooner.
    :leaving(to) if placement.timeline.unfinished_use(@copy_queue, to) is not none => :clearing
    // It will clear, but the game may keep putting others there, as with staging buffers. Going
    // around them leaves a hole, so that's a last resort.
    :dropped | :abandoned if is_recent and @is_stuck => :fixed
    _ if tenant.is_overdue(placement.frame) => :fixed
    :leaving(_) | :dropped | :vacated | :abandoned => :clearing
  }
}

// Whether a block has waited so long that its queue may have stalled, and moves have to go around.
//
// If the queue was only slow, those moves may be undone when it clears, and then wait as long
// themselves. So each move that a resource has made earns it more time, and they come to an end.
fn Tenant.is_overdue(self, frame: Int) -> Bool {
  frame - max(@created_or_copied_in, @retired_in) > patience * (@move_count + 1)
}
