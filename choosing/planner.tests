import random

// A picture has a letter for each byte, and a run of one letter is a block. A dot is free, an x is
// clearing, an l is lingering, a capital is fixed, and an e can only move to an even offset.
fn space_of(picture: Str) -> Space {
  var space = Space.new(picture.size), gaps = List<BlockId>()
  for run in picture.bytes.chunks_by(letter => letter) {
    block = space.allocate(run.size, 1) else panic("the picture fits")
    if run[0] == '.' { gaps.push(block) }
  }

  for gap in gaps { space.free(gap) }
  space
}

// Widens the largest gap once, and returns the picture with the source as x.
fn after_one_move(picture: Str, max_bytes: Int = 100) -> Text? {
  space = space_of(picture)
  opening = opening_at(space, space.large_gaps(1)[0], block => status_in(picture, space, block))
  proposal = try widen(
    space,
    opening,
    0,
    block => space.span(block).size <= max_bytes,
    block => status_in(picture, space, block),
  )
  redrawn(picture, space, proposal)
}

fn redrawn(picture: Str, space: Space, proposal: Proposal) -> Text {
  var after = copy picture.bytes
  from = space.span(proposal.source)
  after[proposal.destination.offset..proposal.destination.end()].fill(picture[from.offset])
  after[from.offset..from.end()].fill('x')
  after.utf8_lossy()
}

fn status_in(picture: Str, space: Space, block: BlockId) -> Status {
  match picture[space.span(block).offset] {
    'x' => :clearing
    'l' => :lingering
    'A'..='Z' => :fixed
    'e' => :movable(2)
    else => :movable(1)
  }
}

test "a block between gaps goes to the smallest gap that fits" {
  expect after_one_move(".....aa.A...B..C") == ".....xx.A...BaaC"
}

test "of the two ends, it takes the one that opens more" {
  expect after_one_move("Aa....b...B.C") == "Aa....x...BbC"
}

test "a block slides to the far end of the gap beside it" {
  expect after_one_move(".....aa.") == "aa...xx."
  expect after_one_move(".aa.....") == ".xx...aa"
  expect after_one_move("xxee.......") == "xxxx....ee."
}

test "a block goes to the far end of any other gap too" {
  expect after_one_move(".....ab...") == ".....xb..a"
  expect after_one_move("...ab.....") == "b..ax....."
}

test "blocks that are clearing count as open, and nothing is put among them" {
  expect after_one_move("...xx.xaA.B") == "...xx.xxAaB"
  expect after_one_move("...aA.xB") is none
}

test "a block slides past those that are clearing, if the far end is free" {
  expect after_one_move(".aaxx.....") == ".xxxx...aa"
  expect after_one_move(".....xxaa.") == "aa...xxxx."
  expect after_one_move(".aa.....xx") is none
}

test "a gap beside a lingering block is used, but only to open more than they would together" {
  expect after_one_move("...aA.llB") == "...xAallB"
  expect after_one_move("...aA.ll.B") is none
  expect after_one_move(".aalll...") == ".xxlll.aa"
  expect after_one_move(".....aA.lxB") is none
}

test "nothing moves if it can't, or if that would open nothing" {
  expect after_one_move("...AA..") is none
  expect after_one_move("...aa..", max_bytes: 1) is none
  expect after_one_move("..aaa..") is none
  expect after_one_move("....aa") is none
  expect after_one_move("A...eeB..C") is none
}

test "of equal gaps, a block goes to the farthest" {
  expect after_one_move("...aA.B.C.D") == "...xA.B.CaD"
  expect after_one_move("D.C.B.Aa...") == "DaC.B.Ax..."
}

test "a block that fits loosely goes to a larger gap, if that's farther" {
  (opening, far) = (".".repeat(40), ".".repeat(30))
  expect after_one_move("{opening}aA{".".repeat(15)}B{far}C")?.find('a') == 56
  expect after_one_move("{opening}aA{".".repeat(16)}B{far}C")?.find('a') == 88
}

test "a widened opening is just what a fresh walk finds" (seed: u32) {
  var rng = random.new(seed), picture = "."
  letters = each("...xabeA", "...labeA")
  for _ in 0..20 {
    picture.add("{Char(letters[rng.below(8)])}".repeat(1 + rng.below(4)))
  }

  var space = space_of(picture)
  var opening = opening_at(space, space.large_gaps(1)[0], block => status_in(picture, space, block))
  while widen(space, opening, 0, _ => true, block => status_in(picture, space, block))
      is some(proposal) {
    picture = redrawn(picture, space, proposal)
    _ = space.carve(proposal.gap, proposal.destination)
    opening = widened(space, opening, proposal, block => status_in(picture, space, block))
    expect opening == opening_at(space, proposal.source, block => status_in(picture, space, block))
    expect opening.span == proposal.opened
  }
}
