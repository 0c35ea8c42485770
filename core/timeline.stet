// Tracks each queue's progress, and the last list on each queue that uses each block.
//
// A queue numbers its lists from 1, and finishes them in that order. So a queue has passed a use
// once its count of completed lists has reached that list's number.

part proofs/timeline

import ./space { BlockId }

pub data Progress { submitted: Size = 0, completed: Size = 0 }

data Wait { list: Size, block: BlockId }

// `last_use` and `last_write` have a list's number for each block. They needn't be cleared when a
// block's id is reused, since the queue has passed those numbers. Each queue has its own, so that
// submitting a list touches as few cache lines as it can.
type Queue {
  progress: Progress = Progress {},
  last_use: List<Size> = [],
  last_write: List<Size> = [],
  waits: Heap<Wait> = Heap(),
}

pub type Timeline { queues: List<Queue> }

// These four are 0 for a queue or a block that it doesn't know.
pub spec fn Timeline.submitted(self, queue: Int) -> Int {
  if 0 <= queue < @queues.size { @queues[queue].progress.submitted } else { 0 }
}

pub spec fn Timeline.completed(self, queue: Int) -> Int {
  if 0 <= queue < @queues.size { @queues[queue].progress.completed } else { 0 }
}

pub spec fn Timeline.last_use(self, queue: Int, block: BlockId) -> Int {
  if 0 <= queue < @queues.size { @queues[queue].last_use.get(block) else 0 } else { 0 }
}

pub spec fn Timeline.last_write(self, queue: Int, block: BlockId) -> Int {
  if 0 <= queue < @queues.size { @queues[queue].last_write.get(block) else 0 } else { 0 }
}

pub fn Timeline.new(queue_count: Size) -> Timeline {
  claim result.is_valid() and result.queue_count() == queue_count
  claim every queue: Int { result.submitted(queue) == 0 and result.is_drained(queue) }

  Timeline { queues: List.filled_by(queue_count, _ => Queue {}) }
}

pub fn Timeline.queue_count(self) -> Size { @queues.size }

pub fn Timeline.progress(self, queue: Int) -> Progress { @queues[queue].progress }

// Makes room for a block's uses. Call it before passing that block to any other method.
pub fn Timeline.track(edit self, block: BlockId) {
  proved require @is_valid()
  claim @is_valid() and @has_counts_of(old self) and @has_waits_of(old self)
  claim @adds_no_wait_but(none, old self)

  for edit state in @queues {
    state.last_use.grow_to(Int(block) + 1, 0)
    state.last_write.grow_to(Int(block) + 1, 0)
  }
}

// Counts another list as submitted, and returns its number.
pub fn Timeline.begin_list(edit self, queue: Int) -> Size {
  proved require @is_valid()
  claim @is_valid() and @has_uses_of(old self) and @has_waits_of(old self)
  claim @adds_no_wait_but(none, old self)
  claim result == @submitted(queue)
  claim every other: Int {
    @submitted(other) == (old self).submitted(other) + Int(other == queue)
      and @completed(other) == (old self).completed(other)
  }

  @queues[queue].progress.submitted += 1
  @queues[queue].progress.submitted
}

// Records that the queue's newest list uses a block. Returns false if that was already known.
pub fn Timeline.record_use(edit self, queue: Int, block: BlockId) -> ignorable Bool {
  proved require @is_valid()
  claim @is_valid() and @has_recorded(queue, block, false, old self)
  claim @adds_no_wait_but(none, old self)
  claim result == ((old self).last_use(queue, block) != @submitted(queue))

  list = @progress(queue).submitted
  replace(edit @queues[queue].last_use[block], list) != list
}

// Records that the queue's newest list writes to a block, which is also a use.
pub fn Timeline.record_write(edit self, queue: Int, block: BlockId) -> ignorable Bool {
  proved require @is_valid()
  claim @is_valid() and @has_recorded(queue, block, true, old self)
  claim @adds_no_wait_but(none, old self)
  claim result == ((old self).last_use(queue, block) != @submitted(queue))

  @queues[queue].last_write[block] = @progress(queue).submitted
  @record_use(queue, block)
}

// Records that a queue has finished its lists up to this one. An old reading changes nothing.
pub fn Timeline.complete(edit self, queue: Int, list: Size) {
  require list <= @progress(queue).submitted
  proved require @is_valid()
  claim @is_valid() and @has_uses_of(old self) and @keeps_waiting(none, old self)
  claim @adds_no_wait_but(none, old self)
  claim @completed(queue) == max((old self).completed(queue), list)
  claim every other: Int {
    @submitted(other) == (old self).submitted(other)
      and if other != queue {
        @completed(other) == (old self).completed(other)
          and @is_drained(other) == (old self).is_drained(other)
      }
  }

  edit progress = @queues[queue].progress
  progress.completed = max(progress.completed, list)
}

// Returns the last list on a queue that uses a block, unless the queue has passed it.
pub fn Timeline.unfinished_use(self, queue: Int, block: BlockId) -> Size? {
  list = @queues[queue].last_use[block]
  if list > @progress(queue).completed { list } else { none }
}

pub fn Timeline.has_unfinished_use(self, block: BlockId) -> Bool {
  claim result != @has_passed(block)

  @queues.any(state => state.last_use[block] > state.progress.completed)
}

pub fn Timeline.has_unfinished_write(self, block: BlockId) -> Bool {
  claim result != @has_finished_writing(block)

  @queues.any(state => state.last_write[block] > state.progress.completed)
}

// Whether every queue has finished the last list that was recorded as using a block.
pub spec fn Timeline.has_passed(self, block: BlockId) -> Bool {
  every queue in 0..@queues.size { @last_use(queue, block) <= @completed(queue) }
}

pub spec fn Timeline.has_finished_writing(self, block: BlockId) -> Bool {
  every queue in 0..@queues.size { @last_write(queue, block) <= @completed(queue) }
}

// Returns true if every queue has passed its last use of a block. Otherwise the block waits behind
// one queue that hasn't, and `next_passed` returns it once that queue has. Others may still be
// using it then, so ask again.
pub fn Timeline.is_idle_or_wait(edit self, block: BlockId) -> Bool {
  proved require @is_valid()
  claim result == (old self).has_passed(block)
  claim (result or @is_waiting(block)) and @adds_no_wait_but(block, old self)
  claim @is_valid() and @has_counts_of(old self) and @has_waits_of(old self)

  for queue in 0..@queues.size {
    if @unfinished_use(queue, block) is some(list) {
      @queues[queue].waits.push(Wait { list, block }, is_sooner)
      return false
    }
  }

  true
}

// Removes and returns a block that was waiting behind this queue, and that the queue has passed.
pub fn Timeline.next_passed(edit self, queue: Int) -> BlockId? {
  proved require @is_valid()
  claim result is not none or @is_drained(queue)
  claim @is_valid() and @has_counts_of(old self)
  claim @keeps_waiting(result, old self) and @stays_drained(old self)
  claim @adds_no_wait_but(none, old self)
  claim if result is some(block) { (old self).is_waiting(block) }

  edit state = @queues[queue]
  if (try state.waits.peek()).list > state.progress.completed { return none }
  state.waits.pop(is_sooner)?.block
}

fn is_sooner(a: Wait, b: Wait) -> Bool { a.list < b.list }
