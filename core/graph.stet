// Tracks which resources the game holds and which refer to which, and finds the unreachable ones.
//
// A resource can only become unreachable by losing a hold or a reference, or by being reached from
// one that did. So a trace starts from those suspects and not from every root, and its cost follows
// what the game has dropped and not the size of the heap. This is trial deletion, as in Bacon and
// Rajan's cycle collector.

pub type NodeId = u32

// A handle to a material, a texture or a buffer. Once that's retired, the handle is stale for good.
// Nothing ties it to one collector, so use it only with the one that it came from.
// `node` is small, and no two live resources share it, so it can index a table of the game's own.
pub type Resource { pub readonly node: NodeId, generation: u32 }

pub Resource is Equal

Resource is Shown {
  fn text(self) -> Text { "#{@node}.{@generation}" }
}

// A node that reaches this generation isn't used again, since starting over would revive handles.
const last_generation = u32.max_value()

type Node {
  generation: u32 = 0,
  is_live: Bool = false,
  is_suspect: Bool = false,
  holds: Size = 0,
  referrers: Size = 0,  // How many times it appears in other nodes' references, or its own.
  references: List<NodeId> = [],
}

pub type Graph {
  nodes: List<Node> = [],
  vacant: List<NodeId> = [],
  suspects: List<NodeId> = [],
  cleared: List<NodeId> = [],  // Scratch space for `collect`.
}

pub fn Graph.new() -> Graph { Graph {} }

// Adds a node that has one hold and no references.
pub fn Graph.add(edit self) -> NodeId {
  if @vacant.pop() is some(node) {
    @nodes[node].is_live = true
    @nodes[node].holds = 1
    return node
  }

  @nodes.push(Node { is_live: true, holds: 1 })
  u32(@nodes.size - 1)
}

pub fn Graph.resource(self, node: NodeId) -> Resource {
  Resource { node, generation: @nodes[node].generation }
}

// Returns a handle's node, or none if the handle is stale. Another graph's handle may have a vacant
// node's generation.
pub fn Graph.find(self, resource: Resource) -> NodeId? {
  entry = try @nodes.get(resource.node)
  if entry.is_live and entry.generation == resource.generation { resource.node } else { none }
}

pub fn Graph.is_held(self, node: NodeId) -> Bool { @nodes[node].holds > 0 }

pub fn Graph.references(self, node: NodeId) -> [NodeId] { @nodes[node].references }

pub fn Graph.hold(edit self, node: NodeId) { @nodes[node].holds += 1 }

pub fn Graph.release(edit self, node: NodeId) {
  require @is_held(node)

  @nodes[node].holds -= 1
  @suspect(node)
}

// The targets can't be stale.
pub fn Graph.set_references(edit self, node: NodeId, targets: [Resource]) {
  while @nodes[node].references.pop() is some(target) {
    @nodes[target].referrers -= 1
    @suspect(target)
  }

  for target in targets {
    @nodes[node].references.push(target.node)
    @nodes[target.node].referrers += 1
  }
}

// Removes every node that can't be reached from a held one, and returns the handles that they had.
pub fn Graph.collect(edit self) -> List<Resource> {
  @discount_suspects()
  @clear_reachable_suspects()

  var dead = List<Resource>()
  while @suspects.pop() is some(node) {
    if @nodes[node].is_suspect {
      dead.push(@resource(node))
      @remove(node)
    }
  }

  dead
}

fn Graph.suspect(edit self, node: NodeId) {
  edit entry = @nodes[node]
  if entry.holds == 0 and not entry.is_suspect {
    entry.is_suspect = true
    @suspects.push(node)
  }
}

// Spreads suspicion along references, stopping at held nodes, and takes each suspect's references
// out of the counts. A suspect that still has a referrer is then reached from a live node.
fn Graph.discount_suspects(edit self) {
  var next = 0
  while @suspects.get(next) is some(node) {
    for at in 0..@references(node).size {
      target = @references(node)[at]
      @nodes[target].referrers -= 1
      @suspect(target)
    }

    next += 1
  }
}

// Clears the suspects that are held or reached, and all that they reach, and counts their
// references again.
fn Graph.clear_reachable_suspects(edit self) {
  for node in @suspects {
    edit entry = @nodes[node]
    if entry.holds > 0 or entry.referrers > 0 {
      entry.is_suspect = false
      @cleared.push(node)
    }
  }

  while @cleared.pop() is some(node) {
    for at in 0..@references(node).size {
      target = @references(node)[at]
      edit entry = @nodes[target]
      entry.referrers += 1
      if replace(edit entry.is_suspect, false) { @cleared.push(target) }
    }
  }
}

// The node's references have already been taken out of the counts.
fn Graph.remove(edit self, node: NodeId) {
  edit entry = @nodes[node]
  entry.is_live = false
  entry.is_suspect = false
  entry.references.clear()
  entry.generation += 1
  if entry.generation < last_generation { @vacant.push(node) }
}
