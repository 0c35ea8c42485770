import ./vram { Budget, Collector }

const graphics = 0
const transfer = 1

// The heap has a gap of 40, a texture of 20 that has been uploaded, and a gap of 30.
fn uploaded_texture() -> (Collector, Device, Resource) {
  var heap = Collector.new(90, 2), device = Device.new(2)
  [filler, texture] = [heap.create(:buffer, 40, 1), heap.create(:texture, 20, 1)]
  heap.release(filler)
  _ = heap.collect()
  device.submit(heap.submit(transfer, writes: [texture]))
  heap.signal(device.run(transfer))
  (heap, device, texture)
}

fn planned_copies(edit heap: Collector) -> Copies {
  heap.end_frame(transfer, Budget { bytes: 20 }).copies else panic("nothing moved")
}

test "a queue stays as far behind as it's told to" {
  var (heap, device, texture) = uploaded_texture()
  for _ in 0..5 { device.submit(heap.submit(graphics, [texture])) }
  expect device.run(graphics, lag: 9).value == 0
  expect device.run(graphics, lag: 2).value == 3
  expect device.run(graphics).value == 5
}

test "a list that's skipped or meant for no queue is a fault" {
  var (heap, device, _) = uploaded_texture()
  _ = heap.submit(graphics)
  expect device.submit(heap.submit(graphics)) fails :out_of_order(_)
  stray = Submission { fence: Fence { queue: 2, value: 1 }, bindings: [] }
  expect device.submit(stray) fails :out_of_order(_)
}

// In the tests below, the dishonest game signals a fence that the device hasn't reached.

test "it faults if memory is reused under a reader" {
  is_honest = each(true, false)
  var (heap, device, texture) = uploaded_texture()
  draw = heap.submit(graphics, [texture])
  device.submit(draw)
  heap.release(texture)
  _ = heap.collect()
  if not is_honest { heap.signal(draw.fence) }

  buffers = [heap.create(:buffer, 25, 1), heap.create(:buffer, 25, 1)]
  device.submit(heap.submit(transfer, writes: buffers))
  _ = device.run(transfer)
  if is_honest {
    expect device.run(graphics) succeeds
  } else {
    expect device.run(graphics) fails :corrupt(_, _)
  }
}

test "it faults if a list sees a move before its copy" {
  is_honest = each(true, false)
  var (heap, device, texture) = uploaded_texture()
  copies = planned_copies(edit heap)
  device.submit_copies(copies)
  heap.signal(if is_honest { device.run(transfer) } else { copies.fence })
  device.submit(heap.submit(graphics, [texture]))
  if is_honest {
    expect device.run(graphics) succeeds
  } else {
    expect device.run(graphics) fails :corrupt(_, _)
  }
}

test "it faults if a move leaves a write behind" {
  var (heap, device, texture) = uploaded_texture()
  write = heap.submit(graphics, writes: [texture])
  device.submit(write)
  heap.signal(write.fence)
  device.submit_copies(planned_copies(edit heap))
  heap.signal(device.run(transfer))
  _ = device.run(graphics)
  device.submit(heap.submit(graphics, [texture]))
  expect device.run(graphics) fails :corrupt(_, _)
}

test "it faults if memory is reused under a draw that was submitted behind its upload" {
  var heap = Collector.new(10, 2), device = Device.new(2)
  texture = heap.create(:texture, 10, 1)
  device.submit(heap.submit(graphics, writes: [texture]))
  draw = heap.submit(graphics, [texture])
  device.submit(draw)
  _ = device.run(graphics, lag: 1)
  heap.signal(draw.fence)
  heap.release(texture)
  _ = heap.collect()

  buffer = heap.create(:buffer, 10, 1)
  device.submit(heap.submit(transfer, writes: [buffer]))
  _ = device.run(transfer)
  expect device.run(graphics) fails :corrupt(_, _)
}
