// Decides where a frame looks for moves, and which memory it counts on getting back.

part of vram

// For how many frames the search counts on memory that's waiting for the queues, and for how many a
// resource is new. These are one number: moving a new resource isn't progress, so the frames that
// pass over new resources are the ones that can end a stuck search.
const patience = 16

// A frame's random choices are seeded by its number, so the same calls give the same moves. Each
// has a stream of its own, so that it doesn't follow the others.
table Choice | stream: Int {
  candidates | 0
  min_age    | 1
  phase      | 2
}

fn Choice.rng(self, frame: Int) -> random.Rng { random.stream(frame, @stream) }

// What a frame's search for moves goes by. It's stuck if `patience` frames have gone by without
// moving anything that had been in its place for that long. Moves of newer resources don't count,
// since the game may keep spoiling those.
data Search { queue: Int, min_age: Int, phase: Size, is_stuck: Bool }

fn Search.new(placement: Placement, queue: Int) -> Search {
  var rng = Choice.phase.rng(placement.frame)
  Search {
    queue,
    min_age: min_age(placement.frame),
    phase: rng.below(space.phase_count),
    is_stuck: placement.frame - placement.progressed_in > patience,
  }
}

// How many frames ago a block has to have been created, or last copied, for a frame to move it.
//
// The best moves may come to nothing again and again, as when the game keeps writing to a resource
// or replacing it. So that the others get a turn, half of all frames ask for at least `patience`, a
// quarter for twice that, and so on. They follow no pattern, since a game could fall into step with
// one.
fn min_age(frame: Int) -> Int {
  var rng = Choice.min_age.rng(frame), age = 0
  while rng.below(2) == 0 and max(2 * age, patience) <= frame { age = max(2 * age, patience) }
  age
}

// Returns the blocks at which a frame should look for openings. The largest gaps come first. They
// may all be stuck, so a different sample of the other blocks follows them in each frame.
fn Placement.candidates(self, count: Size) -> List<BlockId> {
  var blocks = @space.large_gaps(count), rng = Choice.candidates.rng(@frame)
  if blocks.size == count {
    blocks += List.filled_by(count, _ => u32(rng.below(@space.id_count())))
  }

  // A split move's source is in an opening too, and there may be no gap in that while it waits.
  if @split is some(split) and count > 0 { blocks.push(split.source) }
  blocks
}

// Whether a resource that has moved before would go to a gap that it hardly shrinks. Only one
// opening at a time makes such moves. Otherwise two could keep putting resources in each other's
// way, for as long as it takes to fill the gap between them.
fn Placement.is_repeat(self, proposal: planner.Proposal) -> Bool {
  @tenant(proposal.source).move_count > 0
    and planner.is_loose_fit(@space.span(proposal.gap), proposal.destination.size)
}

// The source's id may have gone to another move's, which only delays a move until that has cleared.
fn Placement.is_repeating_outside(self, opening: Span, search: Search) -> Bool {
  source = @last_repeat else return false
  @tenants[source] is some(Tenant { role: :leaving(_) | :vacated, .. })
    and @status(source, search) is :clearing
    and not opening.contains(@space.span(source))
}

fn Placement.status(self, block: BlockId, search: Search) -> planner.Status {
  claim if result is :movable(_) { @is_movable(block) }

  tenant = @tenant(block)
  is_recent = @frame - tenant.created_or_copied_in < search.min_age

  // The first arm that matches wins, so their order matters. The first two for a source that's
  // leaving have to come before `is_overdue`, since they hold however long it has waited.
  match tenant.role {
    :home if is_recent => :fixed
    :home => if @timeline.has_unfinished_write(block) { :fixed } else { :movable(tenant.alignment) }
    :arriving(_) => :fixed
    // This comes before the next, since a split move may not clear even when its queue catches up.
    :leaving(_) if @split?.source == block => :lingering
    // However late that copy is, no new one on the same queue could finish sooner.
    :leaving(to) if @timeline.unfinished_use(search.queue, to) is not none => :clearing
    // It will clear, but the game may keep putting others there, as with staging buffers. Going
    // around them leaves a hole, so that's a last resort.
    :dropped | :abandoned if is_recent and search.is_stuck => :fixed
    _ if tenant.is_overdue(@frame) => :fixed
    :leaving(_) | :dropped | :vacated | :abandoned => :clearing
  }
}

// Whether a block has waited so long that its queue may have stalled, and moves have to go around.
//
// If the queue was only slow, those moves may be undone when it clears, and then wait as long
// themselves. So each move that a resource has made earns it more time, and they come to an end.
fn Tenant.is_overdue(self, frame: Int) -> Bool {
  frame - max(@created_or_copied_in, @retired_in) > patience * (@move_count + 1)
}
