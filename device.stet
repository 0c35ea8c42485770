// A simulated graphics processor, for trying a game's use of the collector without a console.
//
// Each queue runs its lists in order, and only when it's told to, so any queue can be made to lag.
// The device remembers whose data each piece of memory holds, and faults if a list doesn't find
// a write that was submitted before it and has finished. It takes nothing on trust from the
// collector.

pub module

import sorted { SortedMap }
import ./vram { Binding, Copies, Fence, Move, Resource, Span, Submission }

pub type Fault = out_of_order(Fence) | corrupt(Fence, Resource)

Fault is Shown {
  fn text(self) -> Text {
    match self {
      :out_of_order(fence) => "list {fence.value} isn't the next for queue {fence.queue}"
      :corrupt(fence, resource) => {
        "list {fence.value} of queue {fence.queue} didn't find resource {resource} as it was written"
      }
    }
  }
}

// For each queue, a count of its writes to one resource. A queue makes them in order, so the count
// says which they are.
type Writes = List<Int>

data History { submitted: Writes, finished: Writes }
data Access { binding: Binding, submitted_before: Writes }

// The bytes at `part` of a resource that has `whole_size` in all.
data Contents { resource: Resource, whole_size: Size, part: Span, writes: Writes }

type Work = accesses(List<Access>) | moves(List<Move>)
type Queue { completed: Size = 0, backlog: Deque<Work> = Deque() }

// `histories` has an entry for each resource that was ever bound, so it only grows.
pub type Device {
  queues: List<Queue>,
  memory: SortedMap<Int, Contents> = SortedMap.new(),  // By offset.
  histories: Map<Resource, History> = Map(),
}

pub fn Device.new(queue_count: Size) -> Device {
  Device { queues: List.filled_by(queue_count, _ => Queue {}) }
}

pub fn Device.submit(edit self, list: Submission) fails Fault {
  @check_order(list.fence)

  var accesses = List<Access>()
  unwritten = History { submitted: @no_writes(), finished: @no_writes() }
  for binding in list.bindings {
    edit history = @histories.get_or_insert(binding.resource, unwritten)
    accesses.push(Access { binding, submitted_before: history.submitted })
    if binding.is_written { history.submitted[list.fence.queue] += 1 }
  }

  @queues[list.fence.queue].backlog.push_back(:accesses(accesses))
}

pub fn Device.submit_copies(edit self, copies: Copies) fails Fault {
  @check_order(copies.fence)
  @queues[copies.fence.queue].backlog.push_back(:moves(copies.moves))
}

// Runs a queue's oldest lists until at most `lag` are left, and returns the fence that it has
// reached. A list that faults still counts as finished.
pub fn Device.run(edit self, queue: Size, lag: Size = 0) -> Fence fails Fault {
  require queue < @queues.size

  while @queues[queue].backlog.size > lag and @queues[queue].backlog.pop_front() is some(work) {
    @queues[queue].completed += 1
    match work {
      :accesses(accesses) => for access in accesses { @perform(access, @reached(queue)) }
      :moves(moves) => for move in moves { @transfer(move) }
    }
  }

  @reached(queue)
}

fn Device.reached(self, queue: Size) -> Fence { Fence { queue, value: @queues[queue].completed } }

fn Device.check_order(self, fence: Fence) fails Fault {
  queue = @queues.get(fence.queue) else fail :out_of_order(fence)
  if fence.value != queue.completed + queue.backlog.size + 1 { fail :out_of_order(fence) }
}

fn Device.no_writes(self) -> Writes { List.filled(@queues.size, 0) }

// A write may change only a part of a resource, so it needs the earlier contents too.
fn Device.perform(edit self, access: Access, fence: Fence) fails Fault {
  Binding { resource, span, is_written } = access.binding
  var found = @writes_found(resource, span) else @no_writes()
  edit history = @histories.get(resource) else panic("a bound resource has a history")
  for queue, count in found {
    if count < min(access.submitted_before[queue], history.finished[queue]) {
      fail :corrupt(fence, resource)
    }
  }

  if is_written {
    history.finished[fence.queue] = access.submitted_before[fence.queue] + 1
    found[fence.queue] = history.finished[fence.queue]
    part = Span { offset: 0, size: span.size }
    @erase(span)
    _ = @memory.put(span.offset, Contents { resource, whole_size: span.size, part, writes: found })
  }
}

// Returns the writes that all of a span's bytes have, or none unless each byte of the resource is
// in its place there.
fn Device.writes_found(self, resource: Resource, span: Span) -> Writes? {
  var found = List.filled(@queues.size, Int.max_value()), at = 0
  loop {
    contents = try @memory.get(span.offset + at)
    if contents.resource != resource or contents.whole_size != span.size { return none }
    if contents.part.offset != at { return none }
    for queue, edit count in found { count = min(count, contents.writes[queue]) }
    at += contents.part.size
    if at == span.size { return found }
  }
}

// This copies whatever is at the source, and doesn't go by which piece the move says that it is.
fn Device.transfer(edit self, move: Move) {
  Move { from, to, .. } = move
  var copied = List<(Int, Contents)>()
  for entry in @memory.iter().at_least(@start_of_contents(from.offset)).less_than(from.end()) {
    start = max(entry.key, from.offset)
    end = min(entry.key + entry.value.part.size, from.end())
    if start == end { continue }
    part = Span { offset: entry.value.part.offset + start - entry.key, size: end - start }
    copied.push((to.offset + start - from.offset, Contents { ..entry.value, part }))
  }

  @erase(to)
  for (offset, contents) in take copied { _ = @memory.put(offset, contents) }
}

// Whatever the span overlaps is lost as a whole.
fn Device.erase(edit self, span: Span) {
  @memory.remove_range(@start_of_contents(span.offset), span.end())
}

// Returns where the contents that cover an offset start, or that offset if none do.
fn Device.start_of_contents(self, offset: Size) -> Int {
  for entry in @memory.iter().less_than(offset).descending() {
    if entry.key + entry.value.part.size > offset { return entry.key }
    break
  }

  offset
}
