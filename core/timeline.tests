fn timeline_of_three_blocks() -> Timeline {
  var timeline = Timeline.new(2)
  timeline.track(2)
  timeline
}

fn Timeline.submit_read(edit self, queue: Int, block: BlockId) {
  _ = @begin_list(queue)
  @record_use(queue, block)
}

test "a block is idle only once both queues have passed it, in either order" {
  var timeline = timeline_of_three_blocks()
  timeline.submit_read(0, 1)
  timeline.submit_read(1, 1)
  expect not timeline.is_idle_or_wait(1)

  first = each(0, 1)
  for queue in [first, 1 - first] {
    timeline.complete(queue, 1)
    is_idle = timeline.next_passed(queue) == 1 and timeline.is_idle_or_wait(1)
    expect is_idle == (queue != first)
  }
}

test "a block doesn't wait behind one that was retired earlier but used later" {
  var timeline = timeline_of_three_blocks()
  timeline.submit_read(0, 1)
  timeline.submit_read(0, 2)
  expect not timeline.is_idle_or_wait(2) and not timeline.is_idle_or_wait(1)
  timeline.complete(0, 1)
  expect timeline.next_passed(0) == 1
  expect timeline.next_passed(0) is none
}

test "a write is finished when its own list is, whatever reads follow" {
  var timeline = timeline_of_three_blocks()
  _ = timeline.begin_list(1)
  expect timeline.record_write(1, 2) and not timeline.record_use(1, 2)
  timeline.submit_read(1, 2)
  expect timeline.has_unfinished_write(2) and not timeline.has_unfinished_write(1)
  timeline.complete(1, 1)
  expect not timeline.has_unfinished_write(2) and timeline.unfinished_use(1, 2) == 2
}

test "an old reading of a counter changes nothing" {
  var timeline = timeline_of_three_blocks()
  for _ in 0..3 { timeline.submit_read(0, 1) }
  timeline.complete(0, 2)
  timeline.complete(0, 1)
  expect timeline.progress(0) == Progress { submitted: 3, completed: 2 }
}
