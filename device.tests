import random
import ./vram { Budget, Collector }

const graphics = 0
const transfer = 1

// The heap has a gap of 40, a texture of 20 that has been uploaded, and a gap of 30.
fn uploaded_texture() -> (Collector, Device, Resource) {
  var heap = Collector.new(90, 2), device = Device.new(2)
  [filler, texture] = [heap.create(:buffer, 40, 1), heap.create(:texture, 20, 1)]
  heap.release(filler)
  _ = heap.collect()
  device.submit(heap.submit(transfer, writes: [texture]))
  heap.signal(device.run(transfer))
  (heap, device, texture)
}

fn planned_copies(edit heap: Collector) -> Copies {
  heap.end_frame(transfer, Budget { bytes: 20 }).copies else panic("nothing moved")
}

test "a queue stays as far behind as it's told to" {
  var (heap, device, texture) = uploaded_texture()
  for _ in 0..5 { device.submit(heap.submit(graphics, [texture])) }
  expect device.run(graphics, lag: 9).value == 0
  expect device.run(graphics, lag: 2).value == 3
  expect device.run(graphics).value == 5
}

test "a list that's skipped or meant for no queue is a fault" {
  var (heap, device, _) = uploaded_texture()
  _ = heap.submit(graphics)
  expect device.submit(heap.submit(graphics)) fails :out_of_order(_)
  stray = Submission { fence: Fence { queue: 2, value: 1 }, bindings: [] }
  expect device.submit(stray) fails :out_of_order(_)
}

// In the tests below, the dishonest game signals a fence that the device hasn't reached.

test "it faults if memory is reused under a reader" {
  is_honest = each(true, false)
  var (heap, device, texture) = uploaded_texture()
  draw = heap.submit(graphics, [texture])
  device.submit(draw)
  heap.release(texture)
  _ = heap.collect()
  if not is_honest { heap.signal(draw.fence) }

  buffers = [heap.create(:buffer, 25, 1), heap.create(:buffer, 25, 1)]
  device.submit(heap.submit(transfer, writes: buffers))
  _ = device.run(transfer)
  if is_honest {
    expect device.run(graphics) succeeds
  } else {
    expect device.run(graphics) fails :corrupt(_, _)
  }
}

test "it faults if a list sees a move before its copy" {
  is_honest = each(true, false)
  var (heap, device, texture) = uploaded_texture()
  copies = planned_copies(edit heap)
  device.submit_copies(copies)
  heap.signal(if is_honest { device.run(transfer) } else { copies.fence })
  device.submit(heap.submit(graphics, [texture]))
  if is_honest {
    expect device.run(graphics) succeeds
  } else {
    expect device.run(graphics) fails :corrupt(_, _)
  }
}

test "it faults if a move leaves a write behind" {
  var (heap, device, texture) = uploaded_texture()
  write = heap.submit(graphics, writes: [texture])
  device.submit(write)
  heap.signal(write.fence)
  device.submit_copies(planned_copies(edit heap))
  heap.signal(device.run(transfer))
  _ = device.run(graphics)
  device.submit(heap.submit(graphics, [texture]))
  expect device.run(graphics) fails :corrupt(_, _)
}

test "it faults if memory is reused under a draw that was submitted behind its upload" {
  var heap = Collector.new(10, 2), device = Device.new(2)
  texture = heap.create(:texture, 10, 1)
  device.submit(heap.submit(graphics, writes: [texture]))
  draw = heap.submit(graphics, [texture])
  device.submit(draw)
  _ = device.run(graphics, lag: 1)
  heap.signal(draw.fence)
  heap.release(texture)
  _ = heap.collect()

  buffer = heap.create(:buffer, 10, 1)
  device.submit(heap.submit(transfer, writes: [buffer]))
  _ = device.run(transfer)
  expect device.run(graphics) fails :corrupt(_, _)
}

// These two give the device a list that no collector made, and run it at once.
fn Device.access_now(edit self, resource: Resource, offset: Size, is_written: Bool = false) {
  binding = Binding { resource, span: Span { offset, size: 10 }, is_written }
  @submit(Submission { fence: @next_fence(), bindings: [binding] })
  _ = @run(0)
}

fn Device.copy_now(edit self, resource: Resource, from: Size, to: Size, size: Size) {
  move = Move { resource, from: Span { offset: from, size }, to: Span { offset: to, size } }
  @submit_copies(Copies { fence: @next_fence(), moves: [move] })
  _ = @run(0)
}

fn Device.next_fence(self) -> Fence { Fence { queue: 0, value: @reached(0).value + 1 } }

// A texture of 10 bytes has been written at 0, and its first 4 have been copied to 20.
fn partly_copied_texture() -> (Device, Resource) {
  var heap = Collector.new(10, 0), device = Device.new(1)
  texture = heap.create(:texture, 10, 1)
  device.access_now(texture, 0, is_written: true)
  device.copy_now(texture, from: 0, to: 20, size: 4)
  (device, texture)
}

test "what arrived in pieces can move again, whole or in other pieces" {
  var (device, texture) = partly_copied_texture()
  device.copy_now(texture, from: 4, to: 24, size: 6)
  expect device.access_now(texture, 20) succeeds
  cut = each(0..10)
  device.copy_now(texture, from: 20 + cut, to: 40 + cut, size: 10 - cut)
  device.copy_now(texture, from: 20, to: 40, size: cut)
  expect device.access_now(texture, 40) succeeds
}

test "it faults if a piece is short, or comes from the wrong place" {
  var (device, texture) = partly_copied_texture()
  (from, to, size) = each((4, 24, 5), (5, 25, 5), (0, 24, 6))
  device.copy_now(texture, from, to, size)
  expect device.access_now(texture, 20, is_written: each(true, false)) fails :corrupt(_, _)
}

test "it faults if a piece is out of date" {
  var (device, texture) = partly_copied_texture()
  device.copy_now(texture, from: 4, to: 24, size: 6)
  device.access_now(texture, 0, is_written: true)
  (start, size) = each((0, 4), (4, 6))
  device.copy_now(texture, from: start, to: 20 + start, size: size)
  expect device.access_now(texture, 20) fails :corrupt(_, _)
}

// The model remembers every write to each byte. Lists are numbered in the order in which they were
// submitted. Bytes that have been through the same lists were stored together.
type Job = access(Binding) | move(Move)
data Stored { position: Int, writes: List<Int>, through: List<Int> }
type Model { memory: Map<Int, Stored> = Map(), finished_writes: List<(Int, Resource)> = [] }

fn Model.writes_at(self, span: Span) -> List<Int> {
  @finished_writes.map(((write, _)) => write).filter(write => every at in 0..span.size {
    @memory.get(span.offset + at) is some(byte) and byte.position == at and byte.writes.has(write)
  })
}

fn Model.bytes_at(self, span: Span) -> List<Stored?> {
  List.filled_by(span.size, at => copy @memory.get(span.offset + at))
}

fn Model.store(edit self, list: Int, span: Span, bytes: [Stored?]) {
  lost = @bytes_at(span).filter_map(byte => copy byte?.through)
  @memory.retain((_, byte) => not lost.has(byte.through))
  for at, byte in bytes {
    stored = byte else continue
    @memory[span.offset + at] = Stored { ..stored, through: stored.through + [list] }
  }
}

// Returns whether the list found each write to its resource that an earlier list has made.
fn Model.perform(edit self, list: Int, job: Job) -> Bool {
  match job {
    :move(move) => @store(list, move.to, @bytes_at(move.from))
    :access(Binding { resource, span, is_written }) => {
      found = @writes_at(span)
      for (write, written) in @finished_writes {
        if written == resource and write < list and not found.has(write) { return false }
      }

      if is_written {
        @finished_writes.push((list, resource))
        writes = (found + [list]).filter(write => @finished_writes.has((write, resource)))
        bytes = List.filled_by(span.size, at => some(Stored { position: at, writes, through: [] }))
        @store(list, span, bytes)
      }
    }
  }

  true
}

fn one_byte_of(whole: Move, start: Size) -> Move {
  from = Span { offset: whole.from.offset + start, size: 1 }
  to = Span { offset: whole.to.offset + start, size: 1 }
  Move { ..whole, from, to, start, is_last: to.end() == whole.to.end() }
}

test "it faults just when a list misses an earlier write, whatever addresses it's given" (
  seed: u32,
) {
  has_pieces = each(false, true)
  var heap = Collector.new(2, 0), device = Device.new(2), model = Model {}, rng = random.new(seed)
  resources = [heap.create(:buffer, 1, 1), heap.create(:buffer, 1, 1)]
  var homes = [Span { offset: 0, size: 2 }, Span { offset: 4, size: 2 }]
  var backlogs = [Deque<(Int, Job)>(), Deque<(Int, Job)>()], submitted = [0, 0]
  var last_pieces: [Move?; 2] = [none, none]
  for list in 0..40 {
    queue = rng.below(2)
    submitted[queue] += 1
    fence = Fence { queue, value: submitted[queue] }
    at = rng.below(2)
    if rng.chance(if last_pieces[at] is none { 0.2 } else { 0.6 }) {
      to = Span { offset: rng.below(8), size: 2 }
      var move = last_pieces[at].take() else Move { resource: resources[at], from: homes[at], to }
      if has_pieces and move.start == 0 and rng.chance(0.5) {
        last_pieces[at] = one_byte_of(move, 1)
        move = one_byte_of(move, 0)
      }

      if move.is_last { homes[at].offset = move.to.offset - move.start }
      device.submit_copies(Copies { fence, moves: [move] })
      backlogs[queue].push_back((list, :move(move)))
    } else {
      binding = Binding { resource: resources[at], span: homes[at], is_written: rng.chance(0.5) }
      device.submit(Submission { fence, bindings: [binding] })
      backlogs[queue].push_back((list, :access(binding)))
    }

    running = rng.below(2)
    while rng.chance(0.6) and backlogs[running].pop_front() is some((oldest, job)) {
      if not model.perform(oldest, job) {
        expect device.run(running, lag: backlogs[running].size) fails :corrupt(_, _)
        return
      }

      expect device.run(running, lag: backlogs[running].size) succeeds
    }
  }
}
