// Ranges of addresses, and where an aligned block fits in one.

pub type Alignment = Size where it.is_power_of_two()
pub data Span { offset: Size, size: Size }

pub fn between(start: Int, end: Int) -> Span { Span { offset: start, size: end - start } }

pub fn Span.end(self) -> Int { @offset + @size }

// Returns the lowest aligned part of this span that has the given size.
pub fn Span.lowest_fit(self, size: Size, alignment: Alignment) -> Span? {
  claim if result is some(part) {
    part.size == size and part.offset % alignment == 0 and @contains(part)
  } else {
    not @can_hold(size, alignment)
  }

  offset = (@offset + alignment - 1) & ~(alignment - 1)
  if offset + size <= @end() { Span { offset, size } } else { none }
}

// Returns the highest aligned part of this span that has the given size.
pub fn Span.highest_fit(self, size: Size, alignment: Alignment) -> Span? {
  claim if result is some(part) {
    part.size == size and part.offset % alignment == 0 and @contains(part)
  }

  if size > @size { return none }
  offset = (@end() - size) & ~(alignment - 1)
  if offset >= @offset { Span { offset, size } } else { none }
}

pub fn Span.contains(self, part: Span) -> Bool { @offset <= part.offset and part.end() <= @end() }

pub spec fn Span.can_hold(self, size: Int, alignment: Alignment) -> Bool {
  opaque
  any part: Span {
    part.size == size and part.offset % alignment == 0 and @contains(part)
  }
}

pub spec fn Span.overlaps(self, other: Span) -> Bool {
  @offset < other.offset + other.size and other.offset < @offset + @size
}
