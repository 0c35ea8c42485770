const graphics = 0
const compute = 1

test "a dropped texture's memory waits for every queue that uses it" {
  var heap = Collector.new(100, 2)
  texture = heap.create(:texture, 100, 1)
  fences = [heap.submit(graphics, [texture]).fence, heap.submit(compute, writes: [texture]).fence]
  heap.release(texture)
  expect heap.collect() == [texture] and heap.locate(texture) is none

  first = each(0, 1)
  heap.signal(fences[first])
  expect heap.create(:texture, 1, 1) fails :no_room(1)
  heap.signal(fences[1 - first])
  expect heap.create(:texture, 100, 1) succeeds
}

test "an idle resource doesn't wait for lists that don't use it" {
  var heap = Collector.new(100, 2)
  [busy, idle] = [heap.create(:buffer, 30, 1), heap.create(:buffer, 70, 1)]
  _ = heap.submit(graphics, [busy])
  heap.release(idle)
  expect heap.collect() == [idle] and heap.free_bytes() == 70
}

test "a list keeps the texture that its material had when it was submitted" {
  var heap = Collector.new(100, 2)
  [summer, winter] = [heap.create(:texture, 40, 1), heap.create(:texture, 40, 1)]
  material = heap.create(:material, 20, 1, [summer])
  heap.release(summer)
  expect heap.collect().is_empty()

  list = heap.submit(graphics, [material])
  expect list.bindings.map(binding => binding.resource) == [material, summer]
  heap.set_references(material, [winter])
  _ = heap.submit(graphics, [material])
  expect heap.collect() == [summer] and heap.free_bytes() == 0
  heap.signal(list.fence)
  expect heap.free_bytes() == 40
}

test "a list binds each resource once, and writes only to those that it says" {
  var heap = Collector.new(100, 2)
  texture = heap.create(:texture, 10, 1)
  table = heap.create(:buffer, 8, 16, [texture, texture])
  heap.set_references(texture, [table])
  expect heap.submit(compute, reads: [table], writes: [table, table]).bindings == [
    Binding { resource: table, span: Span { offset: 16, size: 8 }, is_written: true },
    Binding { resource: texture, span: Span { offset: 0, size: 10 }, is_written: false },
  ]
}

test "a released resource can be held again before the next collection" {
  var heap = Collector.new(100, 2)
  texture = heap.create(:texture, 10, 1)
  heap.release(texture)
  expect heap.release(texture) fails :not_held(_)
  heap.hold(texture)
  expect heap.collect().is_empty()
}

test "a call with a stale handle is refused, and changes nothing" {
  var heap = Collector.new(100, 2)
  [stale, live] = [heap.create(:texture, 10, 1), heap.create(:material, 10, 1)]
  heap.release(stale)
  _ = heap.collect()
  expect heap.hold(stale) fails :stale(_)
  expect heap.release(stale) fails :stale(_)
  expect heap.set_references(live, [stale]) fails :stale(_)
  expect heap.set_references(stale, [live]) fails :stale(_)
  expect heap.create(:material, 10, 1, [stale]) fails :stale(_)
  expect heap.submit(graphics, reads: [stale], writes: [live]) fails :stale(_)
  expect heap.submit(graphics, writes: [live, stale]) fails :stale(_)

  heap.release(live)
  expect heap.collect() == [live] and heap.free_bytes() == 100
  expect heap.submit(graphics).fence.value == 1
}

test "numbers that are out of range are refused" {
  var heap = Collector.new(100, 2)
  expect heap.create(:buffer, each(0, -1, Int.min_value()), 1) fails :bad_size(_)
  expect heap.create(:buffer, each(101, Int.max_value()), 1) fails :no_room(_)
  expect heap.create(:buffer, 1, each(0, -4, 3, 1 << 57)) fails :bad_alignment(_)
  expect heap.submit(each(-1, 2)) fails :unknown_queue(_)
  expect heap.signal(Fence { queue: 2, value: 0 }) fails :unknown_queue(2)
  expect heap.signal(Fence { queue: graphics, value: 1 }) fails :not_submitted(_)
}
