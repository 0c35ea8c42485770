fn Graph.link(edit self, node: NodeId, targets: [NodeId]) {
  @set_references(node, targets.map(target => @resource(target)))
}

fn Graph.dead_nodes(edit self) -> List<NodeId> {
  dead = @collect()
  for resource in dead { @recycle(resource) }
  dead.map(resource => resource.node).sorted()
}

test "a cycle lives while something refers to it, and dies as a whole" {
  var graph = Graph.new()
  [root, a, b] = [graph.add(), graph.add(), graph.add()]
  graph.link(root, [a])
  graph.link(a, [b, b])
  graph.link(b, [a, b])
  graph.release(a)
  graph.release(b)
  expect graph.dead_nodes().is_empty()
  graph.link(root, [])
  expect graph.dead_nodes() == [a, b]
}

test "a chain too long for any stack is traced" {
  var graph = Graph.new(), head = graph.add()
  for _ in 1..100_000 {
    node = graph.add()
    graph.link(node, [head])
    graph.release(head)
    head = node
  }

  expect graph.collect().is_empty()
  graph.release(head)
  expect graph.collect().size == 100_000
}

test "a stale handle doesn't find the node's next resource" {
  var graph = Graph.new()
  node = graph.add()
  stale = graph.resource(node)
  graph.release(node)
  expect graph.collect() == [stale]
  expect graph.add() != node
  graph.recycle(stale)
  expect graph.add() == node and graph.find(stale) is none
}

test "a node is given up before its generation can wrap around" {
  var graph = Graph { heap_id: 0, nodes: [Node { generation: last_generation - 1 }], vacant: [0] }
  graph.release(graph.add())
  expect graph.dead_nodes() == [0]
  expect graph.add() == 1
}

// A number picks one of the nodes that are alive.
type Step = add | hold(u8) | release(u8) | link(u8, List<u8>) | collect
data PlainNode { holds: Int = 1, references: List<NodeId> = [] }

// Marks from every root, until nothing changes.
fn unreachable(nodes: Map<NodeId, PlainNode>) -> List<NodeId> {
  var marked = Set.of(nodes.filter((_, node) => node.holds > 0).keys())
  for _ in 0..nodes.size {
    for id, node in nodes {
      if marked.has(id) { marked.extend(node.references) }
    }
  }

  nodes.keys().filter(id => not marked.has(id)).sorted()
}

test "it finds just what marking from every root would" (steps: List<Step>) {
  var graph = Graph.new(), plain = Map<NodeId, PlainNode>()
  for step in steps + [:collect] {
    while plain.size < 4 { plain[graph.add()] = PlainNode {} }
    alive = plain.keys()
    match step {
      :add => plain[graph.add()] = PlainNode {}
      :hold(pick) => {
        node = alive[Int(pick) % alive.size]
        graph.hold(node)
        plain.get_or_insert(node, PlainNode {}).holds += 1
      }
      :release(pick) => {
        node = alive[Int(pick) % alive.size]
        edit entry = plain.get_or_insert(node, PlainNode {})
        expect graph.is_held(node) == (entry.holds > 0)
        if entry.holds > 0 {
          graph.release(node)
          entry.holds -= 1
        }
      }
      :link(pick, picks) => {
        node = alive[Int(pick) % alive.size]
        targets = picks.first_items(3).map(target => alive[Int(target) % alive.size])
        graph.link(node, targets)
        plain.get_or_insert(node, PlainNode {}).references = targets
      }
      :collect => {
        dead = unreachable(plain)
        expect graph.dead_nodes() == dead
        plain.retain((node, _) => not dead.has(node))
      }
    }
  }
}
