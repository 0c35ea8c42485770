// Tracks which resources the game holds and which refer to which, and finds the unreachable ones.
//
// A resource can only become unreachable by losing a hold or a reference, or by being reached from
// one that did. So a trace starts from those suspects and not from every root, and its cost follows
// what the game has dropped and not the size of the heap. This is trial deletion, as in Bacon and
// Rajan's cycle collector.

part proofs/graph

pub type NodeId = u32
pub type HeapId = u16

// A handle to a material, a texture or a buffer. Once that's retired, the handle is stale for good.
// `node` is small, and no other resource of its heap has it until `end_frame` has given this one as
// passed, so it can index a table of the game's own.
pub type Resource { pub readonly node: NodeId, generation: u32, pub readonly heap_id: HeapId }

pub Resource is Equal

Resource is Shown {
  fn text(self) -> Text { "#{@node}.{@generation}" }
}

// A node that reaches this generation isn't used again, since starting over would revive handles.
const last_generation = u32.max_value()

type Node {
  generation: u32 = 0,
  is_live: Bool = false,
  is_suspect: Bool = false,
  holds: Size = 0,
  referrers: Size = 0,  // How many times it appears in other nodes' references, or its own.
  // This keeps no spare room, or in time every node would have enough for the longest list.
  references: List<NodeId> = [],
}

pub type Graph {
  pub readonly heap_id: HeapId,
  nodes: List<Node> = [],
  vacant: List<NodeId> = [],
  suspects: List<NodeId> = [],
  cleared: List<NodeId> = [],  // Scratch space for `collect`.
  // By node, the references that `referrers` counts. That's all of them, except during `collect`.
  counted: ProofOnly<List<List<NodeId>>> = proof_only([]),
}

pub spec fn Graph.is_live(self, node: Int) -> Bool {
  0 <= node < @nodes.size and @nodes[node].is_live
}

pub spec fn Graph.generation(self, node: Int) -> Int {
  if 0 <= node < @nodes.size { @nodes[node].generation } else { 0 }
}

pub spec fn Graph.holds(self, node: Int) -> Int {
  if 0 <= node < @nodes.size { @nodes[node].holds } else { 0 }
}

pub spec fn Graph.targets(self, node: Int) -> [NodeId] {
  if 0 <= node < @nodes.size { @nodes[node].references } else { [] }
}

// Whether `add` can't return a node, since it's live or hasn't been recycled.
pub spec fn Graph.is_taken(self, node: NodeId) -> Bool {
  @is_live(node) or (node < @nodes.size and not lists(@vacant, node))
}

// Whether a handle works.
pub spec fn Graph.has(self, resource: Resource) -> Bool {
  resource.heap_id == @heap_id
    and @is_live(resource.node)
    and resource.generation == @generation(resource.node)
}

pub spec fn Graph.has_retired(self, resource: Resource) -> Bool {
  resource.heap_id == @heap_id and resource.generation < @generation(resource.node)
}

// Whether a set has every held node, and all that its own nodes refer to.
pub spec fn Graph.is_closed(self, nodes: SpecSet<NodeId>) -> Bool {
  every node: NodeId {
    if nodes.has(node) {
      every target in @targets(node) { nodes.has(target) }
    } else {
      @holds(node) == 0
    }
  }
}

// Whether a chain of references leads to a node from a held one, so that no closed set is without
// it.
pub spec fn Graph.reaches(self, node: NodeId) -> Bool {
  every nodes: SpecSet<NodeId> {
    if @is_closed(nodes) { nodes.has(node) }
  }
}

// Whether no generation has changed, and nothing at all about the other nodes.
pub spec fn Graph.differs_only_at(self, node: NodeId?, before: Graph) -> Bool {
  every other: NodeId {
    @generation(other) == before.generation(other)
      and if other != node {
        @is_live(other) == before.is_live(other)
          and @is_taken(other) == before.is_taken(other)
          and @holds(other) == before.holds(other)
          and @targets(other) == before.targets(other)
      }
  }
}

// Whether the only change is to which nodes may be used again.
pub spec fn Graph.has_nodes_of(self, before: Graph) -> Bool {
  identical(self, Graph { ..before, vacant: @vacant })
}

// Whether just these resources have been retired, each of them once, and none was held.
pub spec fn Graph.has_lost(self, dead: [Resource], before: Graph) -> Bool {
  (every resource in dead { before.has(resource) and not @is_live(resource.node) })
    and (every j in 0..dead.size {
      every i in 0..j { dead[i].node != dead[j].node }
    })
    and every node: NodeId {
      @holds(node) == before.holds(node)
        and if @is_live(node) == before.is_live(node) {
          @generation(node) == before.generation(node) and @targets(node) == before.targets(node)
        } else {
          @generation(node) > before.generation(node)
            and any resource in dead { resource.node == node }
        }
    }
}

pub fn Graph.new(heap_id: HeapId = 0) -> Graph {
  claim result.is_valid() and every node: NodeId { not result.is_live(node) }

  Graph { heap_id }
}

// Adds a node that has one hold and no references.
pub fn Graph.add(edit self) -> NodeId {
  proved require @is_valid()
  claim @is_valid() and @differs_only_at(result, old self)
  claim @is_live(result) and not (old self).is_taken(result)
  claim @holds(result) == 1 and @targets(result).is_empty()

  if @vacant.pop() is some(node) {
    @nodes[node].is_live = true
    @nodes[node].holds = 1
    proof edit_hides_no_garbage(old self, self)
    return node
  }

  proof tally_is_zero(@counted, @nodes.size)
  @nodes.push(Node { is_live: true, holds: 1 })
  @counted = proof_only(@counted + [[]])
  node = u32(@nodes.size - 1)
  proof edit_hides_no_garbage(old self, self)
  node
}

pub fn Graph.resource(self, node: NodeId) -> Resource {
  Resource { node, generation: @nodes[node].generation, heap_id: @heap_id }
}

// Returns a handle's node, or none if the handle is stale or another heap's. One from a heap that
// shares this id may have a vacant node's generation.
pub fn Graph.find(self, resource: Resource) -> NodeId? {
  if resource.heap_id != @heap_id { return none }
  entry = try @nodes.get(resource.node)
  if entry.is_live and entry.generation == resource.generation { resource.node } else { none }
}

pub fn Graph.is_held(self, node: NodeId) -> Bool { @nodes[node].holds > 0 }

pub fn Graph.references(self, node: NodeId) -> [NodeId] { @nodes[node].references }

pub fn Graph.hold(edit self, node: NodeId) {
  proved require @is_valid() and @is_live(node)
  claim @is_valid() and @differs_only_at(node, old self) and @is_live(node)
  claim @holds(node) == (old self).holds(node) + 1 and @targets(node) == (old self).targets(node)

  @nodes[node].holds += 1
}

pub fn Graph.release(edit self, node: NodeId) {
  require @is_held(node)
  proved require @is_valid()
  claim @is_valid() and @differs_only_at(node, old self) and @is_live(node)
  claim @holds(node) == (old self).holds(node) - 1 and @targets(node) == (old self).targets(node)

  @nodes[node].holds -= 1
  @suspect(node)
  proof edit_hides_no_garbage(old self, self)
}

pub fn Graph.set_references(edit self, node: NodeId, targets: [Resource]) {
  proved require @is_valid()
    and @is_live(node)
    and every target in targets { @is_live(target.node) }
  claim @is_valid() and @differs_only_at(node, old self) and @is_live(node)
  claim @holds(node) == (old self).holds(node)
  claim @targets(node) == targets.map(target => target.node)

  @note_counted(node, proof_only([]))
  while @nodes[node].references.pop() is some(target) {
    invariant @is_relinking(node, old self)
    invariant every lost in (old self).targets(node) {
      lists(@targets(node), lost) or @is_held_or_suspect(lost)
    }

    @nodes[target].referrers -= 1
    @suspect(target)
  }

  @nodes[node].references = []
  @nodes[node].references.reserve_exact(targets.size)
  for at, target in targets {
    invariant @is_relinking(node, old self)

    // The node refers to just the targets that are done.
    invariant @targets(node) == targets[..at].map(each => each.node)

    @nodes[node].references.push(target.node)
    @nodes[target.node].referrers += 1
  }

  @note_counted(node, proof_only(@targets(node)))
  proof edit_hides_no_garbage(old self, self)
}

// Removes every node that can't be reached from a held one, and returns the handles that they had.
// Those nodes aren't used again until they're recycled.
pub fn Graph.collect(edit self) -> List<Resource> {
  proved require @is_valid()
  claim @is_valid() and @has_lost(result, old self)
  claim every node: NodeId { @is_live(node) == (old self).reaches(node) }
  claim every node: NodeId { @is_taken(node) == (old self).is_taken(node) }

  spec reached = @reached_nodes()
  @discount_suspects()
  proof garbage_is_suspect(old self, self, reached)
  @clear_reachable_suspects(proof_only(reached))
  prove every id, entry in @nodes {
    if entry.is_suspect {
      every targets in @counted { not lists(targets, id) }
    }
  } by {
    tally_is_zero(@counted, id)
  }

  prove every id, entry in @nodes {
    entry.is_suspect
      or (@counted[id] == entry.references
        and every target in entry.references { @is_live(target) and not @is_suspect(target) })
  }

  var dead = List<Resource>()
  spec traced = self
  while @suspects.pop() is some(node) {
    invariant @is_sweeping(traced) and @has_lost(dead, traced)

    if @nodes[node].is_suspect {
      dead.push(@resource(node))
      @remove(node)
    }
  }

  proof reachable_nodes_survive(old self, self, dead)
  proof survivors_stay_reachable(old self, self, dead)
  dead
}

// Lets `add` use the node of a resource that `collect` has returned.
pub fn Graph.recycle(edit self, resource: Resource) {
  proved require @is_valid() and @is_taken(resource.node) and not @is_live(resource.node)
  claim @is_valid() and @has_nodes_of(old self)
  claim every other: NodeId {
    other == resource.node or @is_taken(other) == (old self).is_taken(other)
  }

  if resource.generation < last_generation - 1 { @vacant.push(resource.node) }
}

fn Graph.suspect(edit self, node: NodeId) {
  claim if (old self).lists_suspects() and (old self).is_live(node) { @lists_suspects() }

  edit entry = @nodes[node]
  if entry.holds == 0 and not entry.is_suspect {
    entry.is_suspect = true
    @suspects.push(node)
  }
}

// Spreads suspicion along references, stopping at held nodes, and takes each suspect's references
// out of the counts. A suspect that still has a referrer is then reached from a live node.
fn Graph.discount_suspects(edit self) {
  proved require @is_valid()
  claim @has_shape_of(old self, none) and @has_discounted(@suspects.size) and @counts_agree([])
  claim @has_spread(@suspects.size, old self)

  var next = 0
  while @suspects.get(next) is some(node) {
    invariant @has_shape_of(old self, none) and @has_discounted(next) and @counts_agree([])
    invariant @has_spread(next, old self)

    @note_counted(node, proof_only([]))
    for at in 0..@references(node).size {
      invariant @has_shape_of(old self, none) and @has_discounted(next + 1)
      invariant at <= @targets(node).size and @counts_agree(@targets(node)[at..])
      invariant @has_spread(next, old self) and @suspects[next] == node
      invariant every i in 0..at { @is_held_or_suspect(@targets(node)[i]) }

      target = @references(node)[at]
      proof mentions_from(@targets(node), at, @nodes.size)
      @nodes[target].referrers -= 1
      @suspect(target)
    }

    next += 1
  }
}

// Clears the suspects that are held or reached, and all that they reach, and counts their
// references again.
fn Graph.clear_reachable_suspects(edit self, reached: ProofOnly<SpecSet<NodeId>>) {
  proved require @is_closed(reached) and @suspects_all_but(reached)
  proved require @is_well_formed() and @has_discounted(@suspects.size) and @counts_agree([])
  claim @has_shape_of(old self, none) and @suspects == old @suspects and @cleared.is_empty()
  claim @is_clearing(old self, none) and @counts_agree([]) and @suspects_are_unreferenced()
  claim @suspects_all_but(reached)

  prove every node in @suspects { @is_unreferenced(node) or reached.has(node) } by {
    tally_is_zero(@counted, node)
  }

  for at, node in @suspects {
    invariant every i in at..@suspects.size { @is_suspect(@suspects[i]) }

    edit entry = @nodes[node]
    if entry.holds > 0 or entry.referrers > 0 {
      entry.is_suspect = false
      @cleared.push(node)
    }
  }

  while @cleared.pop() is some(node) {
    invariant @is_clearing(old self, none) and @counts_agree([]) and @suspects_are_unreferenced()

    for at in 0..@references(node).size {
      invariant @is_clearing(old self, node) and @suspects_are_unreferenced()
      invariant at <= @targets(node).size and @counts_agree(@targets(node)[..at])
      invariant @suspects_all_but(reached)

      target = @references(node)[at]
      edit entry = @nodes[target]
      entry.referrers += 1
      if replace(edit entry.is_suspect, false) { @cleared.push(target) }
    }

    @note_counted(node, proof_only(@targets(node)))
  }
}

// The node's references have already been taken out of the counts.
fn Graph.remove(edit self, node: NodeId) {
  edit entry = @nodes[node]
  entry.is_live = false
  entry.is_suspect = false
  entry.references = []
  entry.generation += 1
}
