// Reports where the heap's bytes are, and what each queue is holding.

part of vram

// What a piece of memory is to the resource that it was taken for.
pub table Purpose | is_retired: Bool {
  live            | false  // New work finds the resource here.
  arriving        | false  // The resource is being copied here.
  dropped         | true   // The game can't reach the resource any more.
  vacated         | true   // The resource has moved away.
  abandoned       | true   // The resource was written to or dropped while it was being copied here.
}

// Memory that a queue uses until it has finished the list numbered `until`.
pub data Holding { resource: Resource, kind: Kind, span: Span, purpose: Purpose, until: Size }

pub data QueueReport {
  submitted: Size,
  completed: Size,
  holdings: List<Holding> = [],  // In order of address.
  held_bytes: Size = 0,
  retired_bytes: Size = 0,   // The held bytes that only wait for the queues.
  freeable_bytes: Size = 0,  // The retired bytes that only wait for this queue.
}

// Each byte of the heap is live, arriving, retired or free. Several queues may hold the same byte.
pub data Report {
  live_bytes: Size = 0,
  arriving_bytes: Size = 0,
  retired_bytes: Size = 0,
  free_bytes: Size,
  largest_gap: Size,
  unscheduled_bytes: Size = 0,  // The arriving bytes that no piece has been scheduled for yet.
  queues: List<QueueReport>,
}

// This looks at every block of the heap, so it's for an overlay or a log, and not for each frame.
pub fn Collector.report(self) -> Report {
  queues = List.filled_by(@placement.timeline.queue_count(), queue => {
    progress = @placement.timeline.progress(queue)
    QueueReport { submitted: progress.submitted, completed: progress.completed }
  })

  var report = Report {
    free_bytes: @free_bytes(),
    largest_gap: @largest_gap(),
    unscheduled_bytes: @placement.unscheduled_bytes(),
    queues,
  }

  @placement.space.each_between(none, none, block => {
    if not @placement.space.is_gap(block) { @placement.add_to_report(block, edit report) }
  })

  report
}

fn Placement.add_to_report(self, block: BlockId, edit report: Report) {
  Tenant { resource, kind, role, .. } = @tenant(block)
  span = @space.span(block)
  purpose = purpose_of(role)
  match purpose {
    :live => report.live_bytes += span.size
    :arriving => report.arriving_bytes += span.size
    :dropped | :vacated | :abandoned => report.retired_bytes += span.size
  }

  var holders = 0, last_holder = 0
  for queue, edit entry in report.queues {
    until = @timeline.unfinished_use(queue, block) else continue
    entry.holdings.push(Holding { resource, kind, span, purpose, until })
    entry.held_bytes += span.size
    if purpose.is_retired { entry.retired_bytes += span.size }
    holders += 1
    last_holder = queue
  }

  if purpose.is_retired and holders == 1 { report.queues[last_holder].freeable_bytes += span.size }
}

table purpose_of(role: Role) -> Purpose {
  :home or :leaving(_) => :live
  :arriving(_)         => :arriving
  :dropped             => :dropped
  :vacated             => :vacated
  :abandoned           => :abandoned
}

// Returns the totals, and a table with a row for each queue. A queue with no name gets its number.
pub fn Report.summary(self, queue_names: [Str] = []) -> Text {
  var rows: List<List<Text>> = [["queue", "finished", "blocks", "held", "retired", "freeable"]]
  for queue, entry in @queues {
    rows.push([
      if queue_names.get(queue) is some(name) { "{name}" } else { "{queue}" },
      "{entry.completed}/{entry.submitted}",
      "{entry.holdings.size}",
      size_text(entry.held_bytes),
      size_text(entry.retired_bytes),
      size_text(entry.freeable_bytes),
    ])
  }

  unscheduled = if @unscheduled_bytes > 0 {
    ", unscheduled {size_text(@unscheduled_bytes)}"
  } else {
    ""
  }

  "live {size_text(@live_bytes)}, arriving {size_text(@arriving_bytes)}, "
    + "retired {size_text(@retired_bytes)}, free {size_text(@free_bytes)}, "
    + "largest gap {size_text(@largest_gap)}{unscheduled}\n"
    + unicode.format_table(rows, [:left, :right, :right, :right, :right, :right]).trim_end()
}

fn size_text(bytes: Size) -> Text { printf.format_size(bytes, :binary) }
