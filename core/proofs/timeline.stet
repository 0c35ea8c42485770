// What's always true of a Timeline, and words for what its methods leave alone.

part of timeline

pub spec fn Timeline.is_valid(self) -> Bool {
  every state in @queues {
    state.progress.completed <= state.progress.submitted
      and (every list in state.last_use { list <= state.progress.submitted })
      and (every list in state.last_write { list <= state.progress.submitted })
      and is_heap(state.waits.items(), is_sooner)
      and every wait in state.waits.items() { wait.list <= (state.last_use.get(wait.block) else 0) }
  }
}

// Whether `next_passed` will return a block, once some queue gets far enough.
pub spec fn Timeline.is_waiting(self, block: BlockId) -> Bool {
  any state in @queues {
    any wait in state.waits.items() { wait.block == block }
  }
}

// Whether no block waits for a list that this queue has finished.
pub spec fn Timeline.is_drained(self, queue: Int) -> Bool {
  if 0 <= queue < @queues.size {
    every wait in @queues[queue].waits.items() { wait.list > @completed(queue) }
  }
}

pub proof fn waiting_block_is_in_use(timeline: Timeline, block: BlockId) {
  require timeline.is_valid(), every queue: Int { timeline.is_drained(queue) }
  claim if timeline.is_waiting(block) { not timeline.has_passed(block) }
}

pub spec fn Timeline.keeps_waiting(self, returned: BlockId?, before: Timeline) -> Bool {
  every block: BlockId {
    if before.is_waiting(block) { block == returned or @is_waiting(block) }
  }
}

pub spec fn Timeline.adds_no_wait_but(self, added: BlockId?, before: Timeline) -> Bool {
  before.keeps_waiting(added, self)
}

pub spec fn Timeline.stays_drained(self, before: Timeline) -> Bool {
  every queue: Int {
    if before.is_drained(queue) { @is_drained(queue) }
  }
}

// Whether no wait has been lost, or has come due.
pub spec fn Timeline.has_waits_of(self, before: Timeline) -> Bool {
  @keeps_waiting(none, before) and @stays_drained(before)
}

pub spec fn Timeline.has_progress_of(self, before: Timeline) -> Bool {
  @queues.size == before.queues.size and every queue: Int {
    @submitted(queue) == before.submitted(queue) and @completed(queue) == before.completed(queue)
  }
}

pub spec fn Timeline.has_uses_of(self, before: Timeline) -> Bool {
  @queues.size == before.queues.size and every queue: Int {
    every block: BlockId {
      @last_use(queue, block) == before.last_use(queue, block)
        and @last_write(queue, block) == before.last_write(queue, block)
    }
  }
}

pub spec fn Timeline.has_counts_of(self, before: Timeline) -> Bool {
  @has_progress_of(before) and @has_uses_of(before)
}

// Whether the only change is that a queue's newest list uses a block.
pub spec fn Timeline.has_recorded(
  self,
  user: Int,
  used: BlockId,
  is_write: Bool,
  before: Timeline,
) -> Bool {
  @has_progress_of(before) and @has_waits_of(before) and every queue: Int {
    every block: BlockId {
      is_new = queue == user and block == used
      @last_use(queue, block)
          == (if is_new { @submitted(queue) } else { before.last_use(queue, block) })
        and @last_write(queue, block)
          == if is_new and is_write { @submitted(queue) } else { before.last_write(queue, block) }
    }
  }
}
