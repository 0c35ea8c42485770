// A collector for graphics memory, whose device runs several frames behind the game.
//
// It deals only in offsets and counters, and never touches the memory or the device. The game tells
// it what each command list uses and how far each queue has got.

pub module

part placement, moves, pieces, report, rules, choosing/search, proofs/placement

import bitset { BitSet }
import printf
import random
import unicode
import ./core/graph { Graph, NodeId }
import ./choosing/planner { Opening, Proposal }
import ./core/space { BlockId, Space }
import ./core/span
import ./core/timeline { Timeline }

claim never uses Space.free except [Placement.free_when_idle]

pub type Alignment = span.Alignment
pub type HeapId = graph.HeapId
pub type Resource = graph.Resource
pub type Span = span.Span
pub type Kind = material | texture | buffer

// A point in a queue's progress. Queues are numbered from 0, and each one's lists from 1.
pub data Fence { queue: Int, value: Size }

// Where one command list finds a resource.
pub data Binding { resource: Resource, span: Span, is_written: Bool }

// A command list, which may touch its bindings until its fence has been signaled.
pub data Submission { fence: Fence, bindings: List<Binding> }

// Why a call failed. A call that fails changes nothing.
pub type Refusal =
  | no_room(Int)
  | bad_size(Int)
  | bad_alignment(Int)
  | stale(Resource)
  | other_heap(Resource)
  | not_held(Resource)
  | unknown_queue(Int)
  | not_submitted(Fence)

Refusal is Shown {
  fn text(self) -> Text {
    match self {
      :no_room(size) => "no gap has room for {size} aligned bytes"
      :bad_size(size) => "a resource can't have {size} bytes"
      :bad_alignment(alignment) => "an alignment of {alignment} isn't a power of two up to 2^56"
      :stale(resource) => "resource {resource} has been retired"
      :other_heap(resource) =>
        "resource {resource} is from another heap, with id {resource.heap_id}"
      :not_held(resource) => "the game doesn't hold resource {resource}"
      :unknown_queue(queue) => "there's no queue {queue}"
      :not_submitted(fence) => "queue {fence.queue} hasn't been given a list {fence.value}"
    }
  }
}

// Manages one heap. A copy would hand out the same memory twice, so it's unique.
pub unique type Collector { pub readonly capacity: Size, graph: Graph, placement: Placement }
  claim @graph.is_valid() and @placement.is_valid() and @placement.is_drained()
  claim @placement.space.capacity == @capacity and @placement.houses(@graph)
  claim @placement.reserves_nodes_in(@graph)
  // Memory and written resources stay put until the fences of the lists that use them.
  claim every pub method { @remembers(old self) }
  // A call that's refused changes nothing.
  claim every pub method except [collect] {
    if fails { identical(self, old self) }
  }
  // Only `signal` finishes a list, or gives a resource another address.
  claim every pub method except [signal] {
    (every fence: Fence { @has_reached(fence) == (old self).has_reached(fence) })
      and every each: Resource {
        if (old self).address(each) is some(span) { @address(each) == span or @has_retired(each) }
      }
  }
  // A hold, or a live resource's references, only change when the game asks.
  claim every pub method except [create, hold, release] { @keeps_holds_of(old self, none) }
  claim every pub method except [create, set_references] { @keeps_references_of(old self, none) }
  // A resource has its node from `create` until `end_frame` gives it as passed.
  claim every pub method except [create, end_frame] {
    every each: Resource { @owns_node(each) == (old self).owns_node(each) }
  }
  // Only a frame's moves tie up more memory.
  claim every pub method except [end_frame] { @tied_up_bytes() <= (old self).tied_up_bytes() }
  // No other call starts, finishes or abandons a move, or retires a resource.
  claim every pub method except [create, submit, signal, collect, end_frame] {
    every each: Resource {
      if (old self).address(each) is not none {
        @leaves_alone(each, old self)
      } else {
        @arrival(each) is none
      }
    }
  }

// The heap has the offsets from 0 up to `capacity`. Give each of a game's heaps its own id, since
// those that share one can't tell their handles apart.
pub fn Collector.new(capacity: Size, queue_count: Size, id: HeapId = 0) -> Collector {
  claim result.id() == id
  claim result.capacity == capacity
    and every resource: Resource { result.address(resource) is none }
  claim every resource: Resource { not result.owns_node(resource) }
  claim every queue: Int { result.has_queue(queue) == (0 <= queue < queue_count) }

  placement = Placement { space: Space.new(capacity), timeline: Timeline.new(queue_count) }
  Collector { capacity, graph: Graph.new(id), placement }
}

// Creates a resource, which the game holds once. It keeps its references alive, and a list that
// uses it can read them.
//
// If no gap fits, it gives up a split move whose destination would make room, so long as that has
// unscheduled pieces and no unfinished ones.
pub fn Collector.create(
  edit self,
  kind: Kind,
  size: Int,
  alignment: Int,
  references: [Resource] = [],
) -> Resource fails Refusal {
  claim if succeeds {
    @address(result) is some(span)
      and span.size == size
      and span.offset % alignment == 0
      and (old self).is_clear_of_resources(span)
      and (old self).is_clear_of_lists(span)
  }

  claim if succeeds {
    (old self).address(result) is none and @arrival(result) is none
  }

  // It gives a move up only if no gap fitted, and changes no other.
  claim if succeeds {
    every other: Resource {
      other == result
        or @leaves_alone(other, old self)
        or (@has_given_up(other, result, old self) and not (old self).has_gap_for(size, alignment))
    }
  }

  claim if succeeds {
    @holds(result) == 1
      and @keeps_holds_of(old self, result)
      and @refers_just_to(result, references)
      and @keeps_references_of(old self, result)
  }

  claim if succeeds { result.heap_id == @id() and (old self).has_all(references) }

  // No resource that has yet to be given as passed has its node.
  claim if succeeds {
    @owns_node(result) and every other: Resource {
      if (old self).owns_node(other) {
        other.node != result.node and @owns_node(other)
      } else {
        other == result or not @owns_node(other)
      }
    }
  }

  if size < 1 { fail :bad_size(size) }
  aligned_to = Alignment.of(alignment) else fail :bad_alignment(alignment)
  @check_all(references)
  if size > @capacity { fail :no_room(size) }
  block = @placement.space.allocate(size, aligned_to)
    else @placement.take_from_split(size, aligned_to)
    else fail :no_room(size)
  spec allocated = @placement
  prove allocated.keeps_homes_of(old @placement)
  prove allocated.houses(@graph)

  node = @graph.add()
  resource = @graph.resource(node)
  @graph.set_references(node, references)
  tenant = Tenant {
    resource,
    kind,
    alignment: aligned_to,
    role: :home,
    created_or_copied_in: @placement.frame,
  }

  @placement.move_in(block, tenant)
  prove @placement.keeps_uses_of(old @placement)
  prove @address(resource) == allocated.space.taken_span(block)
  prove every other: Resource {
    other == resource or @graph.has(other) == (old @graph).has(other)
  }

  prove every other: Resource {
    other == resource or @address(other) == (old self).address(other)
  }

  spec moved = (old @placement).split_resource()
  prove every other: Resource {
    other == resource or other == moved or @leaves_alone(other, old self)
  }

  resource
}

// Makes a resource a root until a matching `release`.
pub fn Collector.hold(edit self, resource: Resource) fails Refusal {
  claim succeeds == ((old self).address(resource) is not none)
  claim if succeeds { @holds(resource) == (old self).holds(resource) + 1 }
  claim @keeps_holds_of(old self, resource)

  @graph.hold(@node(resource))
}

// Gives up one hold. The handle still works until a collection finds it unreachable.
pub fn Collector.release(edit self, resource: Resource) fails Refusal {
  claim succeeds == ((old self).holds(resource) > 0)
  claim if succeeds { @holds(resource) == (old self).holds(resource) - 1 }
  claim @keeps_holds_of(old self, resource)

  node = @node(resource)
  if not @graph.is_held(node) { fail :not_held(resource) }
  @graph.release(node)
}

// Replaces a resource's references. Lists that were already submitted keep the old ones.
pub fn Collector.set_references(edit self, resource: Resource, references: [Resource])
    fails Refusal {
  claim succeeds == ((old self).address(resource) is not none and (old self).has_all(references))
  claim if succeeds { @refers_just_to(resource, references) }
  claim @keeps_references_of(old self, resource)

  node = @node(resource)
  @check_all(references)
  @graph.set_references(node, references)
}

// Returns where a list would find a resource if it were submitted now, or none if it's retired or
// another heap's. The answer holds until the next `signal`.
pub fn Collector.locate(self, resource: Resource) -> Span? {
  claim result == @address(resource)

  @placement.span_of(try @graph.find(resource))
}

// Makes a command list a root until its fence is signaled. It may read all that it names and all
// that those refer to, and write only to `writes`. Give the device each queue's lists in the order
// of their fences.
//
// Each resource is bound once. The writes come first, then the reads, and then what they reach.
pub fn Collector.submit(
  edit self,
  queue: Int,
  reads: [Resource] = [],
  writes: [Resource] = [],
) -> Submission fails Refusal {
  claim succeeds
    == ((old self).has_queue(queue) and (old self).has_all(reads) and (old self).has_all(writes))
  claim if succeeds { @is_new_fence(result.fence, old self) }

  // Each binding has its resource's address, and is recorded until the list's fence.
  claim if succeeds {
    result.fence.queue == queue and every bound in result.bindings {
      @address(bound.resource) == bound.span
        and @is_using(result.fence, bound.span)
        and @can_touch(result.fence, bound.resource)
        and bound.is_written == writes.has(bound.resource)
        and if bound.is_written { @is_writing(result.fence, bound.resource) }
    }
  }

  // All that the list names is bound, and so is all that a bound resource refers to.
  claim if succeeds {
    (every resource in reads { result.binds(resource) })
      and every resource in writes { result.binds(resource) }
  }

  claim if succeeds {
    every bound in result.bindings {
      every target: Resource {
        if @refers(bound.resource, target) { result.binds(target) }
      }
    }
  }

  // A write abandons its resource's move, and no other.
  claim if succeeds {
    every resource: Resource {
      if writes.has(resource) {
        @arrival(resource) is none
      } else {
        @leaves_alone(resource, old self)
      }
    }
  }

  @check_queue(queue)
  @check_all(writes)
  @check_all(reads)

  fence = Fence { queue, value: @placement.timeline.begin_list(queue) }
  var nodes = List<NodeId>()
  spec begun = @placement
  for at, resource in writes {
    invariant @placement.has_written(queue, nodes, begun)

    // Each write that's done is listed,
    invariant every i in 0..at { nodes.has(writes[i].node) }

    // and nothing but a write is.
    invariant every node in nodes {
      any written in writes { written.node == node }
    }

    if @placement.record_write(queue, resource.node) { nodes.push(resource.node) }
  }

  prove every resource: Resource {
    writes.has(resource) == (@graph.has(resource) and nodes.has(resource.node))
  }

  written_count = nodes.size
  @trace_reads(queue, reads, edit nodes)
  bindings = List.filled_by(nodes.size, at => @binding(nodes[at], is_written: at < written_count))
  prove every node in nodes {
    any bound in bindings { bound.resource == @graph.resource(node) }
  }

  Submission { fence, bindings }
}

// Records that a queue has finished every list up to a fence, and finishes the moves and frees the
// memory that were waiting for that. It's fine to skip fences, or to repeat an old one.
pub fn Collector.signal(edit self, fence: Fence) fails Refusal {
  claim succeeds == (old self).has_submitted(fence)
  claim if succeeds {
    every other: Fence {
      @has_reached(other)
        == ((old self).has_reached(other)
          or (other.queue == fence.queue and other.value <= fence.value))
    }
  }

  // A move takes effect when all of its pieces have finished, and not before.
  claim every resource: Resource {
    if (old self).arrival(resource) is some(arrival) and @has_copied(arrival) {
      @address(resource) == arrival.to and @arrival(resource) is none
    } else {
      @leaves_alone(resource, old self)
    }
  }

  @check_queue(fence.queue)
  if fence.value > @placement.timeline.progress(fence.queue).submitted {
    fail :not_submitted(fence)
  }

  @placement.advance_to(fence)
}

// Retires every resource that the game can't reach, and returns their handles, which are now stale.
// Each one's memory is free as soon as no unfinished list uses it. Its `node` is kept until
// `end_frame` gives it as passed.
pub fn Collector.collect(edit self) -> List<Resource> {
  claim @has_collected(result, old self)
  claim every resource: Resource { @leaves_alone(resource, old self) or @has_retired(resource) }

  dead = @graph.collect()
  for at, resource in dead {
    invariant @placement.is_valid() and @placement.has_only_freed(old @placement)
    invariant every i, each in dead { (@placement.standing(each.node) is none) == (i < at) }
    invariant every node: NodeId {
      @placement.standing(node) == (old @placement).standing(node)
        or (@placement.standing(node) is none and not @graph.is_live(node))
    }

    @placement.drop(resource.node)
  }

  dead
}

// The bytes that `create` could use without giving up a move, and the most that are in one gap.
pub fn Collector.free_bytes(self) -> Size { @placement.space.free_bytes }
pub fn Collector.largest_gap(self) -> Size { @placement.space.largest_gap() }

fn Collector.node(self, resource: Resource) -> NodeId fails Refusal {
  if resource.heap_id != @graph.heap_id { fail :other_heap(resource) }
  @graph.find(resource) else fail :stale(resource)
}

fn Collector.check_all(self, resources: [Resource]) fails Refusal {
  claim succeeds == every resource in resources { @graph.has(resource) }

  for resource in resources { _ = @node(resource) }
}

fn Collector.check_queue(self, queue: Int) fails Refusal {
  if not 0 <= queue < @placement.timeline.queue_count() { fail :unknown_queue(queue) }
}

// Records that the queue's newest list uses `reads`, and all that they and `nodes` reach, and adds
// those to `nodes`. A list is traced once and not at each collection, since references may change
// while it runs.
fn Collector.trace_reads(edit self, queue: Int, reads: [Resource], edit nodes: List<NodeId>) {
  proved require @placement.uses_just(queue, nodes)
  proved require every resource in reads { @graph.has(resource) }
  claim @placement.has_traced(queue, nodes, old nodes, old @placement)
  claim every resource in reads { @placement.is_used(queue, resource.node) }
  claim every node in nodes { @placement.are_used(queue, @graph.targets(node)) }

  for resource in reads {
    if @placement.record_use(queue, resource.node) { nodes.push(resource.node) }
  }

  var traced = 0
  while nodes.get(traced) is some(node) {
    invariant @placement.has_traced(queue, nodes, old nodes, old @placement)
    invariant 0 <= traced <= nodes.size
      and every i in 0..traced { @placement.are_used(queue, @graph.targets(nodes[i])) }

    spec found = nodes
    spec recorded = @placement
    for at, target in @graph.references(node) {
      invariant @placement.has_traced(queue, nodes, found, recorded)
      invariant every i in 0..at { @placement.is_used(queue, @graph.targets(node)[i]) }

      if @placement.record_use(queue, target) { nodes.push(target) }
    }

    traced += 1
  }
}

fn Collector.binding(self, node: NodeId, is_written: Bool) -> Binding {
  Binding { resource: @graph.resource(node), span: @placement.span_of(node), is_written }
}
