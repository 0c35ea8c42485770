fn Space.offset_for(edit self, size: Size, alignment: Alignment = 1) -> Int? {
  @span(try @allocate(size, alignment)).offset
}

fn Space.taken(edit self, size: Size) -> BlockId { @allocate(size, 1) else panic("there's room") }

test "a freed block joins the gaps on both sides" {
  var space = Space.new(30)
  blocks = [space.taken(10), space.taken(10), space.taken(10)]
  space.free(blocks[0])
  space.free(blocks[2])
  expect space.largest_gap() == 10 and space.offset_for(11) is none
  expect space.span_if_freed(blocks[1]) == between(0, 30)
  space.free(blocks[1])
  expect space.offset_for(30) == 0
}

test "the padding before an aligned block stays free" {
  var space = Space.new(128)
  expect space.offset_for(1) == 0
  expect space.offset_for(64, 64) == 64
  expect space.offset_for(63) == 1
}

test "the only gap that fits is found behind many that nearly do" {
  var space = Space.new(100_000), blocks = List<BlockId>()
  for size in [1001] + List.filled(20, 1000) {
    blocks.push(space.taken(size))
    _ = space.taken(1)
  }

  _ = space.taken(space.free_bytes)
  for block in blocks { space.free(block) }
  expect space.largest_gap() == 1001
  expect space.offset_for(1001) == 0
}

test "the only gap that fits is found wherever it is in a large bin" {
  count = each(9, 129, 3000)
  fitting = each(0, count / 3, count - 5)
  var space = Space.new(count * 1001 + 1), blocks = List<BlockId>()
  for at in 0..count {
    blocks.push(space.taken(if at == fitting { 1001 } else { 1000 }))
    _ = space.taken(1)
  }

  for block in blocks { space.free(block) }
  expect space.offset_for(1001) == fitting * 1001 and space.offset_for(1001) is none
  for _ in 1..count { expect space.offset_for(1000) is not none }
  expect space.free_bytes == 0
}

test "the smallest and the largest heap can be filled" {
  var empty = Space.new(0), vast = Space.new(1 << 56)
  expect empty.offset_for(1) is none
  expect vast.offset_for(1) == 0
  expect vast.offset_for(1, 1 << 56) is none
  expect vast.offset_for((1 << 56) - 1) == 1
}

type SmallSize = Int where 1 <= it <= 70
type Shift = Int where 0 <= it <= 6
type Step = allocate(SmallSize, Shift) | free(u8)

test "it agrees with a flag for each byte" (steps: List<Step>) {
  var space = Space.new(200), is_taken = [false; 200], blocks = List<BlockId>()
  for step in steps {
    match step {
      :allocate(size, shift) => if space.allocate(size, 1 << shift) is some(block) {
        span = space.span(block)
        expect span.size == size and span.offset % (1 << shift) == 0
        expect not is_taken[span.offset..span.end()].has(true)
        is_taken[span.offset..span.end()].fill(true)
        blocks.push(block)
      } else {
        for at in 0..=200 - size by 1 << shift { expect is_taken[at..at + size].has(true) }
      }
      :free(pick) => if not blocks.is_empty() {
        block = blocks.swap_remove(Int(pick) % blocks.size)
        span = space.span(block)
        is_taken[span.offset..span.end()].fill(false)
        foreseen = space.span_if_freed(block)
        space.free(block)
        expect space.is_gap(block) and space.span(block) == foreseen
      }
    }

    var run = 0, longest = 0
    for taken in is_taken {
      run = if taken { 0 } else { run + 1 }
      longest = max(longest, run)
    }

    expect space.largest_gap() == longest
    expect space.free_bytes == is_taken.count(taken => not taken)
  }
}
