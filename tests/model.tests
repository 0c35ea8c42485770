// Plays a game against both the collector and a plain model of SPEC.md, and compares them after
// each step. The model keeps every unfinished list whole, and works everything out from scratch. It
// leaves the choice of addresses to the collector, and judges each one.

import random
import vram { Binding, Budget, Collector, Fence, Holding, Kind, Move, Resource, Span, Submission }

const small_capacity = 400
const queue_count = 3

data Alive {
  kind: Kind,
  span: Span,
  alignment: Int,
  holds: Int,
  references: List<Resource>,
  created_or_copied_in: Int,  // The frame in which it was created, or last had a piece scheduled.
  move_count: Int = 0,
}

// A move, with the whole of both places. It's spoiled if its resource has been written to or
// retired since its first piece.
data Copying {
  resource: Resource,
  from: Span,
  to: Span,
  unit: Size,
  scheduled: Size = 0,
  unfinished: List<Fence> = [],
  is_spoiled: Bool = false,
}

fn Copying.unscheduled(self) -> Int {
  if @is_spoiled { 0 } else { @to.size - @scheduled }
}

fn Copying.is_over(self) -> Bool { @unscheduled() == 0 and @unfinished.is_empty() }

// Moves count on a place being cleared until the frame `due`. If it was dropped or abandoned, they
// may also go around it for having been filled lately.
data Wait { due: Int, filled_in: Int? = none }

type Model {
  capacity: Size,
  alive: Map<Resource, Alive> = Map(),
  retired: Map<Resource, Kind> = Map(),
  unpassed: List<Resource> = [],  // These are retired, and no frame has given them as passed.
  unfinished: List<Submission> = [],
  copying: List<Copying> = [],
  vacated: List<(Resource, Span)> = [],  // Where resources have moved from, while lists use it.
  frame: Int = 0,
  progressed_in: Int = 0,  // The last frame to move a resource that had been in place for 16.
  waits: Map<Span, Wait> = Map(),
  frames_since_write: Map<Resource, Int> = Map(),
  submitted: [Int; queue_count] = [0; queue_count],
  completed: [Int; queue_count] = [0; queue_count],
}

fn patience(move_count: Int) -> Int { 16 + 16 * move_count }

fn overlap(a: Span, b: Span) -> Bool {
  a.offset < b.offset + b.size and b.offset < a.offset + a.size
}

fn Model.entry(self, resource: Resource) -> edit Alive {
  @alive.get(resource) else panic("{resource} isn't alive")
}

fn Model.reached_from(self, roots: [Resource]) -> Set<Resource> {
  var reached = Set.of(roots), size_before = 0
  while reached.size > size_before {
    size_before = reached.size
    for resource in reached.keys() { reached.extend(@entry(resource).references) }
  }

  reached
}

// All the memory that the game or a queue could touch.
fn Model.spans_in_use(self) -> List<Span> {
  @alive.map((_, entry) => entry.span)
    + @unfinished.flat_map(list => list.bindings.map(binding => binding.span))
    + @copying.flat_map(job => [job.from, job.to])
}

fn Model.gaps(self) -> List<Span> { @gaps_between(@spans_in_use()) }

fn Model.gaps_between(self, spans: [Span]) -> List<Span> {
  var gaps = List<Span>(), at = 0
  for span in (spans + [Span { offset: @capacity, size: 0 }]).sorted_by(s => s.offset) {
    if at < span.offset { gaps.push(Span { offset: at, size: span.offset - at }) }
    at = max(at, span.offset + span.size)
  }

  gaps
}

fn Model.has_room(self, size: Int, alignment: Int) -> Bool {
  @gaps().any(gap => gap.offset.round_up(alignment) + size <= gap.offset + gap.size)
}

// Forgets a move that has unscheduled pieces and no unfinished ones, if there's room without it.
fn Model.give_up_move_for(edit self, size: Int, alignment: Int) -> Bool {
  copying = @copying.filter(job => job.unscheduled() == 0 or not job.unfinished.is_empty())
  without = Model { ..self, copying }
  if not without.has_room(size, alignment) { return false }
  @copying = copying
  true
}

fn Model.can_place(self, span: Span, size: Int, alignment: Int) -> Bool {
  span.size == size
    and span.offset % alignment == 0
    and span.offset + size <= @capacity
    and not @spans_in_use().any(other => overlap(span, other))
}

fn Model.next_fence(edit self, queue: Int) -> Fence {
  @submitted[queue] += 1
  Fence { queue, value: @submitted[queue] }
}

fn Model.pick(self, number: u8) -> Resource? {
  if @alive.is_empty() { none } else { @alive.keys()[Int(number) % @alive.size] }
}

fn Model.picks(self, numbers: [u8]) -> List<Resource> {
  numbers.first_items(3).filter_map(number => @pick(number))
}

type Game { heap: Collector, model: Model }

fn Game.new(capacity: Size) -> Game {
  Game { heap: Collector.new(capacity, queue_count, id: 7), model: Model { capacity } }
}

fn Game.create(edit self, kind: Kind, size: Int, alignment: Int, references: [Resource]) {
  if not @model.has_room(size, alignment) and not @model.give_up_move_for(size, alignment) {
    expect @heap.create(kind, size, alignment, references) fails :no_room(_)
    return
  }

  resource = @heap.create(kind, size, alignment, references)
  span = @heap.locate(resource) else panic("a new resource has an address")
  expect not @model.retired.has(resource)
  expect (@model.alive.keys() + @model.unpassed).all(other => other.node != resource.node)
  expect @model.can_place(span, size, alignment)
  @model.alive[resource] = Alive {
    kind,
    span,
    alignment,
    holds: 1,
    references: copy references,
    created_or_copied_in: @model.frame,
  }
}

fn Game.release(edit self, resource: Resource) {
  if @model.entry(resource).holds == 0 {
    expect @heap.release(resource) fails :not_held(_)
  } else {
    @heap.release(resource)
    @model.entry(resource).holds -= 1
  }
}

// The other heap's handles have the same nodes and generations as this one's first few.
fn Game.offer_foreign(edit self, number: u8) {
  var other = Collector.new(small_capacity, queue_count, id: 8)
  for _ in 0..number % 8 { _ = other.create(:buffer, 1, 1) }
  foreign = other.create(:buffer, 1, 1)
  own = @model.picks([number])
  expect not @model.alive.has(foreign) and @heap.locate(foreign) is none
  expect @heap.hold(foreign) fails :other_heap(_)
  expect @heap.release(foreign) fails :other_heap(_)
  expect @heap.set_references(foreign, own) fails :other_heap(_)
  for resource in own {
    expect @heap.set_references(resource, [foreign]) fails :other_heap(_)
  }

  expect @heap.create(:material, 1, 1, own + [foreign]) fails :other_heap(_)
  expect @heap.submit(0, reads: [foreign], writes: own) fails :other_heap(_)
  expect @heap.submit(0, writes: own + [foreign]) fails :other_heap(_)
}

fn Game.submit(edit self, queue: Int, reads: [Resource], writes: [Resource]) {
  bindings = @model.reached_from(reads + writes).map(resource => {
    Binding { resource, span: @model.entry(resource).span, is_written: writes.has(resource) }
  })

  list = @heap.submit(queue, reads, writes)
  expect list.fence == @model.next_fence(queue)
  expect list.bindings.size == bindings.size and Set.of(list.bindings) == Set.of(bindings)
  @model.unfinished.push(list)
  @model.spoil_moves_of(writes)
  for resource in writes { @model.frames_since_write[resource] = 0 }
}

fn Model.spoil_moves_of(edit self, resources: [Resource]) {
  for edit job in @copying {
    if resources.has(job.resource) { job.is_spoiled = true }
  }

  @copying.retain(job => not job.is_over())
}

fn Game.signal(edit self, fence: Fence) {
  @heap.signal(fence)
  @model.completed[fence.queue] = max(@model.completed[fence.queue], fence.value)
  @model.unfinished.retain(list => not is_passed(list.fence, fence))
  for edit job in @model.copying { job.unfinished.retain(piece => not is_passed(piece, fence)) }
  for job in @model.copying.filter(job => job.is_over() and not job.is_spoiled) {
    edit entry = @model.alive.get(job.resource) else continue
    @model.waits[job.from] = Wait { due: @model.frame + patience(entry.move_count) }
    entry.span = job.to
    entry.move_count += 1
    @model.vacated.push((job.resource, job.from))
  }

  @model.copying.retain(job => not job.is_over())
  used = @model.spans_in_use()
  @model.vacated.retain(((_, span)) => used.has(span))
}

// A move's destination is arriving or abandoned until the move is over.
fn Model.tied_up_bytes(self) -> Int {
  @copying.sum(job => job.to.size) + @vacated.sum(((_, span)) => span.size)
}

// Returns whether the frame moved anything.
fn Game.end_frame(edit self, queue: Int, budget: Budget) -> ignorable Bool {
  frame = @heap.end_frame(queue, budget)
  @model.expect_retired(frame.retired)
  @model.expect_passed(frame.passed)
  @model.frame += 1
  ages = @model.ages_to_go_around()
  for _, edit frames in @model.frames_since_write { frames += 1 }

  // A split move's next piece comes first, if any of it fits.
  due = @model.copying.find_where(job => budget.moves > 0 and job.next_size(budget.bytes) > 0)
  if due is not none { expect frame.copies is not none }
  copies = frame.copies else return false
  expect copies.fence == @model.next_fence(queue)
  expect 1 <= copies.moves.size <= budget.moves
  expect copies.moves.sum(move => move.to.size) <= budget.bytes
  var bytes_left = budget.bytes
  for at, move in copies.moves {
    job = if at == 0 and due is some(split) {
      split
    } else {
      @model.expect_to_begin(move, queue, ages, budget)
    }

    @model.copying[job].expect_piece(move, copies.fence, bytes_left)
    @model.note_piece(job)
    bytes_left -= move.to.size
  }

  true
}

// Judges the move that a first piece begins, and returns its position in `copying`.
fn Model.expect_to_begin(edit self, first: Move, queue: Int, ages: [Int], budget: Budget) -> Size {
  resource = first.resource
  Alive { span: from, alignment, created_or_copied_in, .. } = @entry(resource)
  to = Span { offset: first.to.offset, size: from.size }
  expect @can_place(to, from.size, alignment) and not @is_being_written(resource)
  expect not @copying.any(job => job.resource == resource and not job.is_spoiled)
  if first.to != to {
    expect budget.unit > 0 and from.size > budget.bytes
    expect @copying.all(job => job.unscheduled() == 0)
    if @frames_since_write.get(resource) is some(frames) { expect frames > 16 }
  }

  views = ages.map(age => @spans_to_go_around(queue, age))
  before = views.map(walls => @eventual_gaps(walls))
  @copying.push(Copying { resource, from, to, unit: budget.unit })
  expect any at, walls in views { @eventual_gaps(walls) > before[at] }
  if @frame - created_or_copied_in >= 16 { @progressed_in = @frame }
  if budget.tied_up_bytes is some(limit) { expect @tied_up_bytes() <= limit }
  @copying.size - 1
}

fn Model.note_piece(edit self, job: Size) {
  Copying { resource, from, to, .. } = @copying[job]
  move_count = @entry(resource).move_count
  @entry(resource).created_or_copied_in = @frame
  @waits[from] = Wait { due: @frame + patience(move_count) }
  @waits[to] = Wait { due: @frame + patience(move_count + 1), filled_in: @frame }
}

fn Copying.next_size(self, bytes_left: Size) -> Int {
  if @unscheduled() <= bytes_left { @unscheduled() } else { bytes_left / @unit * @unit }
}

fn Copying.expect_piece(edit self, piece: Move, fence: Fence, bytes_left: Size) {
  size = @next_size(bytes_left)
  expect size > 0 and piece.resource == @resource and piece.start == @scheduled
  expect piece.from == Span { offset: @from.offset + @scheduled, size }
  expect piece.to == Span { offset: @to.offset + @scheduled, size }
  expect piece.is_last == (size == @unscheduled())
  @scheduled += size
  @unfinished.push(fence)
}

fn Model.is_being_written(self, resource: Resource) -> Bool {
  @unfinished.any(
    list => list.bindings.any(bound => bound.resource == resource and bound.is_written)
  )
}

// Where the live resources will be once the moves under way take effect.
fn Model.eventual_spans(self) -> List<Span> {
  @alive.map((resource, entry) => {
    pending = @copying.first_where(job => job.resource == resource and not job.is_spoiled)
    pending?.to else entry.span
  })
}

// The sizes of the gaps that there will be once the queues have cleared all but `walls`, from the
// largest down.
fn Model.eventual_gaps(self, walls: [Span]) -> List<Size> {
  @gaps_between(@eventual_spans() + walls).map(gap => gap.size).sorted().reversed()
}

// How lately memory may have been filled for this frame to go around it. The collector picks one.
fn Model.ages_to_go_around(self) -> List<Int> {
  var ages: List<Int> = [0], age = 16
  while @frame - @progressed_in > 16 and age <= @frame {
    ages.push(age)
    age *= 2
  }

  ages
}

// The memory that a frame with this copy queue doesn't count on getting back.
fn Model.spans_to_go_around(self, queue: Int, age: Int) -> List<Span> {
  exempt = @eventual_spans() + @copying.filter(job => job.is_awaited_by(queue)).map(job => job.from)
  @spans_in_use().filter(span => {
    not exempt.has(span)
      and @waits.get(span) is some(wait)
      and (@frame > wait.due or (wait.filled_in is some(filled) and @frame - filled < age))
  })
}

fn Copying.is_awaited_by(self, queue: Int) -> Bool {
  not @is_spoiled and (@unscheduled() > 0 or @unfinished.any(fence => fence.queue == queue))
}

fn is_passed(fence: Fence, signaled: Fence) -> Bool {
  fence.queue == signaled.queue and fence.value <= signaled.value
}

fn Model.expect_retired(edit self, retired: [Resource]) {
  reached = @reached_from(@alive.filter((_, entry) => entry.holds > 0).keys())
  dead = @alive.keys().filter(resource => not reached.has(resource))
  expect retired.size == dead.size and Set.of(retired) == Set.of(dead)
  for resource in dead {
    Alive { kind, span, created_or_copied_in, move_count, .. } = @entry(resource)
    @retired[resource] = kind
    @waits[span] = Wait { due: @frame + patience(move_count), filled_in: created_or_copied_in }
  }

  @alive.retain((resource, _) => reached.has(resource))
  @unpassed.extend(dead)
  @spoil_moves_of(dead)
}

fn Model.is_in_use(self, resource: Resource) -> Bool {
  @unfinished.any(list => list.bindings.any(bound => bound.resource == resource))
    or @copying.any(job => job.resource == resource)
}

fn Model.expect_passed(edit self, passed: [Resource]) {
  idle = @unpassed.filter(resource => not @is_in_use(resource))
  expect passed.size == idle.size and Set.of(passed) == Set.of(idle)
  @unpassed.retain(resource => not idle.has(resource))
}

fn Game.compare(self) {
  gaps = @model.gaps().map(gap => gap.size)
  expect @heap.free_bytes() == gaps.sum() and @heap.largest_gap() == (gaps.max() else 0)
  for resource, entry in @model.alive { expect @heap.locate(resource) == entry.span }
  for resource, _ in @model.retired { expect @heap.locate(resource) is none }
  @compare_report()
}

// Each span that a queue's unfinished lists touch, with its resource and the last of those lists.
fn Model.held_by(self, queue: Int) -> Map<Span, (Resource, Size)> {
  var uses = List<(Size, Span, Resource)>()
  for list in @unfinished.filter(list => list.fence.queue == queue) {
    for bound in list.bindings { uses.push((list.fence.value, bound.span, bound.resource)) }
  }

  for job in @copying {
    for fence in job.unfinished.filter(fence => fence.queue == queue) {
      for span in [job.from, job.to] { uses.push((fence.value, span, job.resource)) }
    }
  }

  Map.of(uses.sorted_by(use => use.0), ((list, span, resource)) => (span, (resource, list)))
}

fn Model.expect_purpose(self, holding: Holding) {
  entry = @alive.get(holding.resource)
  expect (holding.purpose == :vacated) == @vacated.has((holding.resource, holding.span))
  expect holding.kind == (entry?.kind else @retired.get(holding.resource))
  if @copying.first_where(job => job.to == holding.span) is some(job) {
    expect holding.purpose == if job.is_spoiled or entry is none { :abandoned } else { :arriving }
  } else if entry is some(alive) {
    expect holding.purpose == if alive.span == holding.span { :live } else { :vacated }
  } else {
    expect holding.purpose is :dropped | :vacated
  }
}

fn Game.compare_report(self) {
  report = @heap.report()
  arriving = @model.copying.filter(job => not job.is_spoiled)
  expect report.live_bytes == @model.alive.values().sum(entry => entry.span.size)
  expect report.arriving_bytes == arriving.sum(job => job.to.size)
  expect report.unscheduled_bytes == arriving.sum(job => job.unscheduled())
  expect report.free_bytes == @heap.free_bytes() and report.largest_gap == @heap.largest_gap()
  expect report.live_bytes + report.arriving_bytes + report.retired_bytes + report.free_bytes
    == @model.capacity

  held = List.filled_by(queue_count, queue => @model.held_by(queue))
  for queue, entry in report.queues {
    expect entry.submitted == @model.submitted[queue] and entry.completed == @model.completed[queue]
    expect entry.holdings.map(h => h.span) == held[queue].keys().sorted_by(span => span.offset)
    for holding in entry.holdings {
      expect held[queue].get(holding.span) == (holding.resource, holding.until)
      @model.expect_purpose(holding)
    }

    retired = entry.holdings.filter(h => h.purpose is :dropped | :vacated | :abandoned)
    freeable = retired.filter(h => held.count(spans => spans.has(h.span)) == 1)
    expect entry.held_bytes == entry.holdings.sum(h => h.span.size)
    expect entry.retired_bytes == retired.sum(h => h.span.size)
    expect entry.freeable_bytes == freeable.sum(h => h.span.size)
  }
}

type Queue = Int where 0 <= it < queue_count
type Bytes = Int where 1 <= it <= 60
type Shift = Int where 0 <= it <= 4
type MoveCount = Int where 0 <= it <= 4
type Unit = Int where 0 <= it <= 20
type Lag = Int where 0 <= it <= 3

// Each u8 picks one of the resources that are alive.
type Step =
  | create(Kind, Bytes, Shift, List<u8>)
  | hold(u8)
  | release(u8)
  | set_references(u8, List<u8>)
  | submit(Queue, List<u8>, List<u8>)
  | signal(Queue, Lag)
  | offer_foreign(u8)
  | collect
  | end_frame(Queue, u8, MoveCount, u8?, Unit)

fn Game.play(edit self, step: Step) {
  match step {
    :create(kind, size, shift, targets) => @create(kind, size, 1 << shift, @model.picks(targets))
    :hold(number) => if @model.pick(number) is some(resource) {
      @heap.hold(resource)
      @model.entry(resource).holds += 1
    }
    :release(number) => if @model.pick(number) is some(resource) { @release(resource) }
    :set_references(number, targets) => if @model.pick(number) is some(resource) {
      references = @model.picks(targets)
      @heap.set_references(resource, references)
      @model.entry(resource).references = references
    }
    :submit(queue, reads, writes) => @submit(queue, @model.picks(reads), @model.picks(writes))
    :signal(queue, lag) => @signal(Fence { queue, value: max(@model.submitted[queue] - lag, 0) })
    :offer_foreign(number) => @offer_foreign(number)
    :collect => @model.expect_retired(@heap.collect())
    :end_frame(queue, bytes, moves, limit, unit) => {
      @end_frame(queue, Budget { bytes, moves, tied_up_bytes: limit.map(most => Int(most)), unit })
    }
  }

  @compare()
}

// Once the game has dropped everything and the queues have caught up, the heap is one gap again,
// and everything has been passed.
fn Game.wind_down(edit self) {
  for resource, entry in copy @model.alive {
    for _ in 0..entry.holds { @release(resource) }
  }

  @play(:collect)
  for queue in 0..queue_count { @play(:signal(queue, 0)) }
  expect @heap.largest_gap() == @model.capacity
  @play(:end_frame(0, 0, 0, none, 0))
  expect @model.unpassed.is_empty()
}

test "it agrees with the model" (steps: List<Step>) {
  var game = Game.new(small_capacity)
  for step in steps { game.play(step) }
  game.wind_down()
}

fn random_picks(edit rng: random.Rng, most: Int) -> List<u8> { rng.bytes(rng.below(most + 1)) }

// Generated lists of steps are short, and seldom fill the heap. This mix keeps it busy. With
// units, the budgets are smaller than many of the resources.
fn random_step(edit rng: random.Rng, has_units: Bool) -> Step {
  queue = rng.below(queue_count)
  number = u8(rng.below(256))
  match rng.below(22) {
    0..=3 => {
      targets = random_picks(edit rng, 1)
      :create(Kind.all[rng.below(3)], 1 + rng.below(40), rng.below(4), targets)
    }
    4 => if rng.chance(0.3) { :hold(number) } else { :release(number) }
    5..=8 => :release(number)
    9 => :set_references(number, random_picks(edit rng, 2))
    10..=12 => :submit(queue, random_picks(edit rng, 3), random_picks(edit rng, 1))
    13..=16 => :signal(queue, rng.below(3))
    17 => :collect
    18 => :offer_foreign(number)
    choice => {
      bytes = u8(rng.below(if has_units { 25 } else { 100 }))
      limit = if choice == 19 { some(number / 4) } else { none }
      :end_frame(queue, bytes, rng.below(5), limit, if has_units { rng.below(9) } else { 0 })
    }
  }
}

test "it agrees with the model through a long game" (seed: u32) {
  var game = Game.new(small_capacity), rng = random.new(seed)
  has_units = each(false, true)
  for _ in 0..400 { game.play(random_step(edit rng, has_units)) }
  game.wind_down()
}

test "the same calls give the same frames" (seed: u32) {
  var games = [Game.new(small_capacity), Game.new(small_capacity)], rng = random.new(seed)
  has_units = each(false, true)
  for _ in 0..100 {
    step = random_step(edit rng, has_units)
    for edit game in games { game.play(step) }
  }

  budget = Budget { bytes: 60 }
  expect games[0].heap.end_frame(0, budget) == games[1].heap.end_frame(0, budget)
}

// The sizes, alignments and budgets grow with the heap, up to the largest that there can be.
test "it agrees with the model in a large heap" (seed: u32) {
  capacity = each((1 << 32) + 1, 12 << 30, 1 << 56)
  bits = u64(capacity).bit_width()
  var game = Game.new(capacity), rng = random.new(seed)
  has_units = each(false, true)
  for _ in 0..300 {
    match random_step(edit rng, has_units) {
      :create(kind, _, _, targets) => {
        size = 1 + rng.below(capacity >> if rng.chance(0.7) { 3 } else { rng.below(bits) })
        game.create(kind, size, 1 << rng.below(bits), game.model.picks(targets))
        game.compare()
      }
      :end_frame(queue, _, moves, limit, small_unit) => {
        tied_up_bytes = limit.map(_ => rng.below(capacity / 8))
        bytes = rng.below(capacity / if has_units { 16 } else { 4 })
        unit = if small_unit > 0 { 1 + rng.below(capacity >> (3 + small_unit)) } else { 0 }
        game.end_frame(queue, Budget { bytes, moves, tied_up_bytes, unit })
        game.compare()
      }
      step => game.play(step)
    }
  }

  game.wind_down()
}

test "the moves in a heap that's left alone come to an end" (seed: u32) {
  var game = Game.new(small_capacity), rng = random.new(seed), frames = 0
  for _ in 0..100 { game.play(random_step(edit rng, has_units: false)) }
  for _ in 0..200 {
    if not game.end_frame(0, Budget { bytes: 60 }) { continue }
    for queue in 0..queue_count { game.play(:signal(queue, 1)) }
    frames += 1
    expect frames < 50
  }
}

test "the split moves in a heap that's left alone come to an end" (seed: u32) {
  var game = Game.new(small_capacity), rng = random.new(seed)
  for _ in 0..100 { game.play(random_step(edit rng, has_units: true)) }
  for frame in 0..600 {
    if not game.end_frame(frame % queue_count, Budget { bytes: 10, unit: 4 }) { continue }
    for queue in 0..queue_count { game.play(:signal(queue, rng.below(2))) }
    expect frame < 300
  }

  expect game.heap.report().unscheduled_bytes == 0
}
