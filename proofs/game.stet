// How a Game's notes agree with what its collector records.

part of proved

spec fn is_kept(heap: Collector, use: Use) -> Bool {
  any place: Span { heap.is_using(use.fence, place) and place.contains(use.span) }
}

spec fn make_up_moves(copies: [FreshCopy], heap: Collector) -> Bool {
  every resource: Resource {
    if heap.arrival(resource) is some(arrival) { make_up(copies, resource, arrival) }
  }
}

// Whether these copies have each of a move's fences, and each byte that it has scheduled.
spec fn make_up(copies: [FreshCopy], resource: Resource, arrival: Arrival) -> Bool {
  cover(copies, resource, arrival.scheduled) and every fence: Fence {
    if arrival.fences.has(fence) {
      any fresh in copies { fresh.move.resource == resource and fresh.fence == fence }
    }
  }
}

// Whether a copy is a part of its resource's present move, unless the resource is retired.
spec fn is_under_way(heap: Collector, fresh: FreshCopy) -> Bool {
  heap.has_retired(fresh.move.resource)
    or (heap.address(fresh.move.resource) is some(home)
      and heap.arrival(fresh.move.resource) is some(arrival)
      and fresh.goes(home, arrival.to)
      and fresh.move.start + fresh.move.to.size <= arrival.scheduled
      and arrival.fences.has(fresh.fence))
}

// Whether a span shares no byte with the part of a destination that has yet to be scheduled.
spec fn spares_later_pieces(heap: Collector, span: Span) -> Bool {
  every resource: Resource {
    if heap.arrival(resource) is some(arrival) and arrival.scheduled < arrival.to.size {
      span.offset + span.size <= arrival.to.offset + arrival.scheduled
        or arrival.to.offset + arrival.to.size <= span.offset
    }
  }
}

proof fn moves_keep_their_copies(
  before: Collector,
  earlier: [FreshCopy],
  after: Collector,
  kept: [FreshCopy],
) {
  require make_up_moves(earlier, before)
  require every each: Resource {
    after.arrival(each) is none or after.arrival(each) == before.arrival(each)
  }

  require every fresh in earlier {
    after.arrival(fresh.move.resource) is none or kept.has(fresh)
  }

  claim make_up_moves(kept, after)

  prove every resource: Resource {
    if after.arrival(resource) is some(arrival) { make_up(kept, resource, arrival) }
  } by {
    if after.arrival(resource) is some(arrival) {
      move_keeps_its_copies(earlier, kept, resource, arrival)
    }
  }
}

proof fn move_keeps_its_copies(
  earlier: [FreshCopy],
  kept: [FreshCopy],
  resource: Resource,
  arrival: Arrival,
) {
  require make_up(earlier, resource, arrival)
  require every fresh in earlier { fresh.move.resource != resource or kept.has(fresh) }
  claim make_up(kept, resource, arrival)
}

proof fn pieces_add_up(
  before: Collector,
  earlier: [FreshCopy],
  after: Collector,
  all: [FreshCopy],
  added: Copies,
) {
  require make_up_moves(earlier, before), every fresh in earlier { all.has(fresh) }
  require every move in added.moves {
    after.has_scheduled(move, added.fence, before)
      and all.has(FreshCopy { fence: added.fence, move })
  }

  require every each: Resource {
    after.arrival(each) is none
      or after.arrival(each) == before.arrival(each)
      or any move in added.moves { move.resource == each }
  }

  claim make_up_moves(all, after)

  prove every resource: Resource {
    if before.arrival(resource) is some(arrival) { make_up(all, resource, arrival) }
  } by {
    if before.arrival(resource) is some(arrival) {
      move_keeps_its_copies(earlier, all, resource, arrival)
    }
  }

  prove every move in added.moves {
    if after.arrival(move.resource) is some(now) { make_up(all, move.resource, now) }
  } by {
    if after.arrival(move.resource) is some(now) and after.address(move.resource) is some(home) {
      was = before.arrival(move.resource) else vram.reserved(now.to)
      piece_adds_up(all, FreshCopy { fence: added.fence, move }, home, was, now)
    }
  }
}

proof fn piece_adds_up(all: [FreshCopy], piece: FreshCopy, home: Span, was: Arrival, now: Arrival) {
  require all.has(piece), piece.move.advances(home, was, now, piece.fence)
  require make_up(all, piece.move.resource, was)
  claim make_up(all, piece.move.resource, now)
}
