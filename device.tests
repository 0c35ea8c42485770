import random
import ./vram { Budget, Collector }

const graphics = 0
const transfer = 1

// The heap has a gap of 40, a texture of 20 that has been uploaded, and a gap of 30.
fn uploaded_texture() -> (Collector, Device, Resource) {
  var heap = Collector.new(90, 2), device = Device.new(2)
  [filler, texture] = [heap.create(:buffer, 40, 1), heap.create(:texture, 20, 1)]
  heap.release(filler)
  _ = heap.collect()
  device.submit(heap.submit(transfer, writes: [texture]))
  heap.signal(device.run(transfer))
  (heap, device, texture)
}

fn planned_copies(edit heap: Collector) -> Copies {
  heap.end_frame(transfer, Budget { bytes: 20 }).copies else panic("nothing moved")
}

test "a queue stays as far behind as it's told to" {
  var (heap, device, texture) = uploaded_texture()
  for _ in 0..5 { device.submit(heap.submit(graphics, [texture])) }
  expect device.run(graphics, lag: 9).value == 0
  expect device.run(graphics, lag: 2).value == 3
  expect device.run(graphics).value == 5
}

test "a list that's skipped or meant for no queue is a fault" {
  var (heap, device, _) = uploaded_texture()
  _ = heap.submit(graphics)
  expect device.submit(heap.submit(graphics)) fails :out_of_order(_)
  stray = Submission { fence: Fence { queue: 2, value: 1 }, bindings: [] }
  expect device.submit(stray) fails :out_of_order(_)
}

// In the tests below, the dishonest game signals a fence that the device hasn't reached.

test "it faults if memory is reused under a reader" {
  is_honest = each(true, false)
  var (heap, device, texture) = uploaded_texture()
  draw = heap.submit(graphics, [texture])
  device.submit(draw)
  heap.release(texture)
  _ = heap.collect()
  if not is_honest { heap.signal(draw.fence) }

  buffers = [heap.create(:buffer, 25, 1), heap.create(:buffer, 25, 1)]
  device.submit(heap.submit(transfer, writes: buffers))
  _ = device.run(transfer)
  if is_honest {
    expect device.run(graphics) succeeds
  } else {
    expect device.run(graphics) fails :corrupt(_, _)
  }
}

test "it faults if a list sees a move before its copy" {
  is_honest = each(true, false)
  var (heap, device, texture) = uploaded_texture()
  copies = planned_copies(edit heap)
  device.submit_copies(copies)
  heap.signal(if is_honest { device.run(transfer) } else { copies.fence })
  device.submit(heap.submit(graphics, [texture]))
  if is_honest {
    expect device.run(graphics) succeeds
  } else {
    expect device.run(graphics) fails :corrupt(_, _)
  }
}

test "it faults if a move leaves a write behind" {
  var (heap, device, texture) = uploaded_texture()
  write = heap.submit(graphics, writes: [texture])
  device.submit(write)
  heap.signal(write.fence)
  device.submit_copies(planned_copies(edit heap))
  heap.signal(device.run(transfer))
  _ = device.run(graphics)
  device.submit(heap.submit(graphics, [texture]))
  expect device.run(graphics) fails :corrupt(_, _)
}

test "it faults if memory is reused under a draw that was submitted behind its upload" {
  var heap = Collector.new(10, 2), device = Device.new(2)
  texture = heap.create(:texture, 10, 1)
  device.submit(heap.submit(graphics, writes: [texture]))
  draw = heap.submit(graphics, [texture])
  device.submit(draw)
  _ = device.run(graphics, lag: 1)
  heap.signal(draw.fence)
  heap.release(texture)
  _ = heap.collect()

  buffer = heap.create(:buffer, 10, 1)
  device.submit(heap.submit(transfer, writes: [buffer]))
  _ = device.run(transfer)
  expect device.run(graphics) fails :corrupt(_, _)
}

// The model remembers every write. Lists are numbered in the order in which they were submitted.
type Job = access(Binding) | move(Move)
data Stored { span: Span, writes: List<Int> }
type Model { memory: List<Stored> = [], finished_writes: List<(Int, Resource)> = [] }

fn Model.writes_at(self, span: Span) -> List<Int> {
  @memory.filter(stored => stored.span == span).flat_map(stored => stored.writes)
}

fn Model.store(edit self, span: Span, take writes: List<Int>) {
  @memory.retain(other => other.span.end() <= span.offset or span.end() <= other.span.offset)
  @memory.push(Stored { span, writes })
}

// Returns whether the list found each write to its resource that an earlier list has made.
fn Model.perform(edit self, list: Int, job: Job) -> Bool {
  match job {
    :move(move) => @store(move.to, @writes_at(move.from))
    :access(Binding { resource, span, is_written }) => {
      found = @writes_at(span)
      for (write, written) in @finished_writes {
        if written == resource and write < list and not found.has(write) { return false }
      }

      if is_written {
        @finished_writes.push((list, resource))
        @store(span, (found + [list]).filter(write => @finished_writes.has((write, resource))))
      }
    }
  }

  true
}

test "it faults just when a list misses an earlier write, whatever addresses it's given" (
  seed: u32,
) {
  var heap = Collector.new(2, 0), device = Device.new(2), model = Model {}, rng = random.new(seed)
  resources = [heap.create(:buffer, 1, 1), heap.create(:buffer, 1, 1)]
  var homes = [Span { offset: 0, size: 2 }, Span { offset: 4, size: 2 }]
  var backlogs = [Deque<(Int, Job)>(), Deque<(Int, Job)>()], submitted = [0, 0]
  for list in 0..40 {
    queue = rng.below(2)
    submitted[queue] += 1
    fence = Fence { queue, value: submitted[queue] }
    at = rng.below(2)
    if rng.chance(0.2) {
      move = Move {
        resource: resources[at],
        from: homes[at],
        to: Span { offset: rng.below(8), size: 2 },
      }

      homes[at] = move.to
      device.submit_copies(Copies { fence, moves: [move] })
      backlogs[queue].push_back((list, :move(move)))
    } else {
      binding = Binding { resource: resources[at], span: homes[at], is_written: rng.chance(0.5) }
      device.submit(Submission { fence, bindings: [binding] })
      backlogs[queue].push_back((list, :access(binding)))
    }

    running = rng.below(2)
    while rng.chance(0.6) and backlogs[running].pop_front() is some((oldest, job)) {
      if not model.perform(oldest, job) {
        expect device.run(running, lag: backlogs[running].size) fails :corrupt(_, _)
        return
      }

      expect device.run(running, lag: backlogs[running].size) succeeds
    }
  }
}
