// A simulated graphics processor, for trying a game's use of the collector without a console.
//
// Each queue runs its lists in order, and only when it's told to, so any queue can be made to lag.
// The device remembers whose data each piece of memory holds, and faults if a list doesn't find
// a write that was submitted before it and has finished. It takes nothing on trust from the
// collector.

pub module

import sorted { SortedMap }
import ./vram { Binding, Copies, Fence, Move, Resource, Span, Submission }

pub type Fault = out_of_order(Fence) | corrupt(Fence, Resource)

Fault is Shown {
  fn text(self) -> Text {
    match self {
      :out_of_order(fence) => "list {fence.value} isn't the next for queue {fence.queue}"
      :corrupt(fence, resource) => {
        "list {fence.value} of queue {fence.queue} didn't find resource {resource} as it was written"
      }
    }
  }
}

// For each queue, a count of its writes to one resource. A queue makes them in order, so the count
// says which they are.
type Writes = List<Int>

data History { submitted: Writes, finished: Writes }
data Contents { size: Size, resource: Resource, writes: Writes }
data Access { binding: Binding, submitted_before: Writes }

type Work = accesses(List<Access>) | moves(List<Move>)
type Queue { completed: Size = 0, backlog: Deque<Work> = Deque() }

// `histories` has an entry for each resource that was ever bound, so it only grows.
pub type Device {
  queues: List<Queue>,
  memory: SortedMap<Int, Contents> = SortedMap.new(),  // By offset.
  histories: Map<Resource, History> = Map(),
}

pub fn Device.new(queue_count: Size) -> Device {
  Device { queues: List.filled_by(queue_count, _ => Queue {}) }
}

pub fn Device.submit(edit self, list: Submission) fails Fault {
  @check_order(list.fence)

  var accesses = List<Access>()
  unwritten = History { submitted: @no_writes(), finished: @no_writes() }
  for binding in list.bindings {
    edit history = @histories.get_or_insert(binding.resource, unwritten)
    accesses.push(Access { binding, submitted_before: history.submitted })
    if binding.is_written { history.submitted[list.fence.queue] += 1 }
  }

  @queues[list.fence.queue].backlog.push_back(:accesses(accesses))
}

pub fn Device.submit_copies(edit self, copies: Copies) fails Fault {
  @check_order(copies.fence)
  @queues[copies.fence.queue].backlog.push_back(:moves(copies.moves))
}

// Runs a queue's oldest lists until at most `lag` are left, and returns the fence that it has
// reached. A list that faults still counts as finished.
pub fn Device.run(edit self, queue: Size, lag: Size = 0) -> Fence fails Fault {
  require queue < @queues.size

  while @queues[queue].backlog.size > lag and @queues[queue].backlog.pop_front() is some(work) {
    @queues[queue].completed += 1
    match work {
      :accesses(accesses) => for access in accesses { @perform(access, @reached(queue)) }
      :moves(moves) => for move in moves { @transfer(move) }
    }
  }

  @reached(queue)
}

fn Device.reached(self, queue: Size) -> Fence { Fence { queue, value: @queues[queue].completed } }

fn Device.check_order(self, fence: Fence) fails Fault {
  queue = @queues.get(fence.queue) else fail :out_of_order(fence)
  if fence.value != queue.completed + queue.backlog.size + 1 { fail :out_of_order(fence) }
}

fn Device.no_writes(self) -> Writes { List.filled(@queues.size, 0) }

// A write may change only a part of a resource, so it needs the earlier contents too.
fn Device.perform(edit self, access: Access, fence: Fence) fails Fault {
  Binding { resource, span, is_written } = access.binding
  var found = if @contents_of(span) is some(contents) and contents.resource == resource {
    contents.writes
  } else {
    @no_writes()
  }

  edit history = @histories.get(resource) else panic("a bound resource has a history")
  for queue, count in found {
    if count < min(access.submitted_before[queue], history.finished[queue]) {
      fail :corrupt(fence, resource)
    }
  }

  if is_written {
    history.finished[fence.queue] = access.submitted_before[fence.queue] + 1
    found[fence.queue] = history.finished[fence.queue]
    @store(span, Contents { size: span.size, resource, writes: found })
  }
}

fn Device.transfer(edit self, move: Move) { @store(move.to, @contents_of(move.from)) }

fn Device.contents_of(self, span: Span) -> Contents? {
  contents = try @memory.get(span.offset)
  if contents.size == span.size { contents } else { none }
}

// Whatever the span overlaps is lost as a whole.
fn Device.store(edit self, span: Span, contents: Contents?) {
  var start = span.offset
  for entry in @memory.iter().less_than(span.offset).descending() {
    if entry.key + entry.value.size > span.offset { start = entry.key }
    break
  }

  @memory.remove_range(start, span.end())
  if contents is some(stored) { _ = @memory.put(span.offset, stored) }
}
