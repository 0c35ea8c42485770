// A simulated graphics processor, for trying a game's use of the collector without a console.
//
// Each queue runs its lists in order, and only when it's told to, so any queue can be made to lag.
// The device remembers whose data each piece of memory holds, and faults if a list finds something
// other than what was written. It takes nothing on trust from the collector.

pub module

import sorted { SortedMap }
import ./vram { Binding, Copies, Fence, Move, Resource, Span, Submission }

pub type Fault = out_of_order(Fence) | corrupt(Fence, Resource)

Fault is Shown {
  fn text(self) -> Text {
    match self {
      :out_of_order(fence) => "list {fence.value} isn't the next for queue {fence.queue}"
      :corrupt(fence, resource) => {
        "list {fence.value} of queue {fence.queue} didn't find resource {resource} as it was written"
      }
    }
  }
}

// A version counts the writes to a resource that have finished.
data Contents { size: Size, resource: Resource, version: Int }

// A list has to see every write that had finished when it was submitted.
data Access { binding: Binding, least_version: Int }

type Work = accesses(List<Access>) | moves(List<Move>)
type Queue { completed: Size = 0, backlog: Deque<Work> = Deque() }

// `versions` has an entry for each resource that was ever written to, so it only grows.
pub type Device {
  queues: List<Queue>,
  memory: SortedMap<Int, Contents> = SortedMap.new(),  // By offset.
  versions: Map<Resource, Int> = Map(),
}

pub fn Device.new(queue_count: Size) -> Device {
  Device { queues: List.filled_by(queue_count, _ => Queue {}) }
}

pub fn Device.submit(edit self, list: Submission) fails Fault {
  accesses = list.bindings.map(binding => {
    Access { binding, least_version: @versions.get(binding.resource) else 0 }
  })

  @enqueue(list.fence, :accesses(accesses))
}

pub fn Device.submit_copies(edit self, copies: Copies) fails Fault {
  @enqueue(copies.fence, :moves(copies.moves))
}

// Runs a queue's oldest lists until at most `lag` are left, and returns the fence that it has
// reached. A list that faults still counts as finished.
pub fn Device.run(edit self, queue: Size, lag: Size = 0) -> Fence fails Fault {
  require queue < @queues.size

  while @queues[queue].backlog.size > lag and @queues[queue].backlog.pop_front() is some(work) {
    @queues[queue].completed += 1
    match work {
      :accesses(accesses) => for access in accesses { @perform(access, @reached(queue)) }
      :moves(moves) => for move in moves { @transfer(move) }
    }
  }

  @reached(queue)
}

fn Device.reached(self, queue: Size) -> Fence { Fence { queue, value: @queues[queue].completed } }

fn Device.enqueue(edit self, fence: Fence, take work: Work) fails Fault {
  edit queue = @queues.get(fence.queue) else fail :out_of_order(fence)
  if fence.value != queue.completed + queue.backlog.size + 1 { fail :out_of_order(fence) }
  queue.backlog.push_back(work)
}

// A write may change only a part of a resource, so it needs the earlier contents too.
fn Device.perform(edit self, access: Access, fence: Fence) fails Fault {
  Binding { resource, span, is_written } = access.binding
  found = @contents_of(span)
  version = if found is some(contents) and contents.resource == resource {
    contents.version
  } else {
    0
  }

  if version < access.least_version { fail :corrupt(fence, resource) }
  if is_written {
    edit latest = @versions.get_or_insert(resource, 0)
    latest += 1
    @store(span, Contents { size: span.size, resource, version: latest })
  }
}

fn Device.transfer(edit self, move: Move) { @store(move.to, @contents_of(move.from)) }

fn Device.contents_of(self, span: Span) -> Contents? {
  contents = try @memory.get(span.offset)
  if contents.size == span.size { contents } else { none }
}

// Whatever the span overlaps is lost as a whole.
fn Device.store(edit self, span: Span, contents: Contents?) {
  var start = span.offset
  for entry in @memory.iter().less_than(span.offset).descending() {
    if entry.key + entry.value.size > span.offset { start = entry.key }
    break
  }

  @memory.remove_range(start, span.end())
  if contents is some(stored) { _ = @memory.put(span.offset, stored) }
}
