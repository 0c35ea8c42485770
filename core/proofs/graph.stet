// What's always true of a Graph, and what's true partway through its loops.

part of graph

pub spec fn Graph.is_valid(self) -> Bool {
  opaque
  @is_well_formed()
    and @hides_no_garbage()
    and @lists_suspects()
    and @cleared.is_empty()
    and @counts_agree([])
    and every id, entry in @nodes { @counted[id] == entry.references }
}

// Only live nodes are held, refer to others or are referred to.
spec fn Graph.is_well_formed(self) -> Bool {
  @counted.size == @nodes.size <= 1 << 32
    and @lists_vacant()
    and (every entry in @nodes {
      entry.is_live or (entry.holds == 0 and entry.references.is_empty())
    })
    and every entry in @nodes {
      every target in entry.references { @is_live(target) }
    }
}

spec fn Graph.lists_vacant(self) -> Bool {
  are_distinct(@vacant)
    and every node in @vacant { node < @nodes.size and not @nodes[node].is_live }
}

spec fn Graph.is_suspect(self, node: Int) -> Bool {
  0 <= node < @nodes.size and @nodes[node].is_suspect
}

spec fn Graph.lists_suspects(self) -> Bool {
  are_distinct(@suspects)
    and (every node in @suspects { @is_suspect(node) and @is_live(node) })
    and every id, entry in @nodes {
      if entry.is_suspect { lists(@suspects, id) }
    }
}

spec fn lists(nodes: [NodeId], node: Int) -> Bool {
  any listed in nodes { listed == node }
}

spec fn are_distinct(nodes: [NodeId]) -> Bool {
  every j in 0..nodes.size {
    every i in 0..j { nodes[i] != nodes[j] }
  }
}

// Whether each node's `referrers` is how often it's in `counted` and in one more list.
spec fn Graph.counts_agree(self, extra: [NodeId]) -> Bool {
  every id, entry in @nodes { entry.referrers == tally(@counted, id) + mentions(extra, id) }
}

spec fn mentions(targets: [NodeId], node: Int) -> Int { targets.count(target => target == node) }

proof fn mentions_from(targets: [NodeId], at: Int, node_count: Int) {
  require 0 <= at < targets.size
  claim every id in 0..node_count {
    mentions(targets[at..], id) == Int(targets[at] == id) + mentions(targets[at + 1..], id)
  }
}

spec fn tally(counted: [List<NodeId>], node: Int) -> Int {
  opaque
  counted.sum(targets => mentions(targets, node))
}

proof fn tally_is_zero(counted: [List<NodeId>], node: Int) {
  claim tally(counted, node) >= 0
  claim (tally(counted, node) == 0) == every targets in counted { not lists(targets, node) }

  if counted.size > 0 { tally_is_zero(counted[..counted.size - 1], node) }
}

// This does nothing at run time.
inline fn Graph.note_counted(edit self, node: NodeId, targets: ProofOnly<List<NodeId>>) {
  proved require node < @counted.size
  claim @counted == (old @counted).with_item_at(node, targets)
  claim every id in 0..@nodes.size {
    tally(@counted, id) - mentions(targets, id)
      == tally(old @counted, id) - mentions((old @counted)[node], id)
  }

  @counted = proof_only(@counted.with_item_at(node, targets))
}

// Whether only the counts and the suspects have changed, and the references of `relinked`.
spec fn Graph.has_shape_of(self, before: Graph, relinked: NodeId?) -> Bool {
  @vacant == before.vacant
    and @counted.size == @nodes.size == before.nodes.size
    and every id, entry in @nodes {
      was = before.nodes[id]
      entry.is_live == was.is_live
        and entry.generation == was.generation
        and entry.holds == was.holds
        and ((relinked is some(node) and node == id) or entry.references == was.references)
    }
}

// While a node's references are replaced, they're counted as the extra list.
spec fn Graph.is_relinking(self, node: NodeId, before: Graph) -> Bool {
  @has_shape_of(before, node)
    and @keeps_suspects_of(before)
    and @lists_suspects()
    and @cleared.is_empty()
    and (every target in @targets(node) { @is_live(target) })
    and @counts_agree(@targets(node))
    and every id, entry in @nodes {
      if id == node { @counted[id].is_empty() } else { @counted[id] == entry.references }
    }
}

// Whether the references that aren't counted are those of the first few suspects.
spec fn Graph.has_discounted(self, count: Int) -> Bool {
  @counted.size == @nodes.size
    and @lists_suspects()
    and @cleared.is_empty()
    and 0 <= count <= @suspects.size
    and (every id, entry in @nodes { entry.is_suspect or @counted[id] == entry.references })
    and every at, node in @suspects {
      if at < count { @counted[node].is_empty() } else { @counted[node] == @nodes[node].references }
    }
}

// The references that aren't counted are those of the remaining suspects, of the nodes that wait in
// `cleared`, and of the one that's being counted again.
spec fn Graph.is_clearing(self, before: Graph, current: NodeId?) -> Bool {
  @has_shape_of(before, none)
    and @suspects == before.suspects
    and are_distinct(@cleared)
    and not (current is some(node) and @is_suspect(node))
    and (every node in @cleared {
      node < @nodes.size and node != current and not @is_suspect(node) and @counted[node].is_empty()
    })
    and every id, entry in @nodes {
      if entry.is_suspect {
        before.is_suspect(id) and @counted[id].is_empty()
      } else if current is some(node) and node == id {
        @counted[id].is_empty()
      } else {
        @counted[id] == entry.references or lists(@cleared, id)
      }
    }
}

spec fn Graph.is_unreferenced(self, node: Int) -> Bool {
  0 <= node < @nodes.size and @nodes[node].holds == 0 and @nodes[node].referrers == 0
}

spec fn Graph.suspects_are_unreferenced(self) -> Bool {
  every id, entry in @nodes {
    if entry.is_suspect { @is_unreferenced(id) }
  }
}

// Each node that was still a suspect after the trace has been removed, or is listed for that.
spec fn Graph.is_sweeping(self, traced: Graph) -> Bool {
  @nodes.size == traced.nodes.size and @lists_vacant() and every id, entry in @nodes {
    was = traced.nodes[id]
    entry.referrers == was.referrers
      and entry.holds == was.holds
      and (not entry.is_suspect or lists(@suspects, id))
      and if entry.is_suspect or not was.is_suspect {
        identical(entry, was)
      } else {
        not entry.is_live and entry.references.is_empty()
      }
  }
}

spec fn Graph.live_nodes(self) -> SpecSet<NodeId> {
  opaque

  claim every node: NodeId { result.has(node) == @is_live(node) }

  var nodes = SpecSet<NodeId>()
  for id in 0..min(@nodes.size, 1 << 32) {
    invariant every node: NodeId { nodes.has(node) == (node < id and @is_live(node)) }

    if @is_live(id) { nodes = nodes.with_key(u32(id)) }
  }

  nodes
}

proof fn reachable_nodes_survive(before: Graph, after: Graph, dead: [Resource]) {
  require after.is_well_formed(), after.has_lost(dead, before)
  claim every node: NodeId {
    if before.reaches(node) { after.is_live(node) }
  }

  prove before.is_closed(after.live_nodes())
}

spec fn Graph.is_held_or_suspect(self, node: Int) -> Bool { @holds(node) > 0 or @is_suspect(node) }

spec fn Graph.keeps_suspects_of(self, before: Graph) -> Bool {
  every node: NodeId {
    if before.is_suspect(node) { @is_suspect(node) }
  }
}

spec fn Graph.is_closed_with_suspects(self, nodes: SpecSet<NodeId>) -> Bool {
  @is_closed(nodes) and every node: NodeId {
    if @is_suspect(node) { nodes.has(node) }
  }
}

// Every live node can be reached from a held one or from a suspect, so a trace finds all garbage.
spec fn Graph.hides_no_garbage(self) -> Bool {
  opaque
  every nodes: SpecSet<NodeId> {
    if @is_closed_with_suspects(nodes) { @lives_within(nodes) }
  }
}

spec fn Graph.lives_within(self, nodes: SpecSet<NodeId>) -> Bool {
  every node: NodeId {
    if @is_live(node) { nodes.has(node) }
  }
}

// An edit hides none if whatever loses a hold or a reference is still held, or becomes a suspect.
proof fn edit_hides_no_garbage(before: Graph, after: Graph) {
  require before.hides_no_garbage()
  require every node: NodeId {
    if before.is_held_or_suspect(node) or (after.is_live(node) and not before.is_live(node)) {
      after.is_held_or_suspect(node)
    }
  }

  require every node: NodeId {
    every target in before.targets(node) {
      lists(after.targets(node), target) or after.is_held_or_suspect(target)
    }
  }

  claim after.hides_no_garbage()
}

// Whether suspicion has spread along the references of the first few suspects.
spec fn Graph.has_spread(self, count: Int, before: Graph) -> Bool {
  @keeps_suspects_of(before) and every at, node in @suspects {
    if at < count {
      every target in before.targets(node) { @is_held_or_suspect(target) }
    }
  }
}

spec fn Graph.suspects_all_but(self, reached: SpecSet<NodeId>) -> Bool {
  every node: NodeId {
    if @is_live(node) { @is_suspect(node) or reached.has(node) }
  }
}

spec fn Graph.reached_nodes(self) -> SpecSet<NodeId> {
  opaque

  require @is_well_formed()
  claim @is_closed(result) and every node: NodeId {
    if result.has(node) { @reaches(node) }
  }

  @live_nodes().filter(node => @reaches(node))
}

proof fn garbage_is_suspect(before: Graph, after: Graph, reached: SpecSet<NodeId>) {
  require before.hides_no_garbage(), before.is_closed(reached)
  require after.has_shape_of(before, none),
    after.lists_suspects(),
    after.has_spread(after.suspects.size, before)
  claim after.suspects_all_but(reached) and after.is_closed(reached)

  both = reached.union(after.live_nodes().filter(node => after.is_suspect(node)))
  prove before.is_closed_with_suspects(both)
}

proof fn survivors_stay_reachable(before: Graph, after: Graph, dead: [Resource]) {
  require after.is_well_formed(), after.has_lost(dead, before)
  require every node: NodeId {
    if after.is_live(node) { before.reaches(node) }
  }

  claim after.hides_no_garbage()

  prove every nodes: SpecSet<NodeId> {
    if after.is_closed_with_suspects(nodes) { after.lives_within(nodes) }
  } by {
    live = nodes.intersection(after.live_nodes())
    prove before.is_closed(live)
    prove after.lives_within(live)
  }
}
