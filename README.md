# vram
This package manages a heap of graphics memory for a game. The graphics processor, or *device*, runs several frames behind the game, so a texture that the game has dropped may still be in use. The collector finds the resources that the game can't reach any more, and reuses their memory once the device is done with them. In each frame it also schedules a few copies, which join small gaps of free memory into larger ones.

It deals only in offsets and counters, and never touches the memory or the device, so it works with any graphics API. It comes with a simulated device, on which you can try it.

## The words that it uses
- A *resource* is a material, a texture or a buffer. The game names it by a *handle*, since its address may change. It stays alive while the game *holds* it, or while a live resource refers to it.
- The device has several *queues*, and each runs its command *lists* in order. A list's *bindings* are the addresses of the resources that it uses.
- A *fence* is a list's queue and its number on that queue. The game *signals* a fence to tell the collector that the queue has got that far. Until then, the list is *unfinished*.
- A collection *retires* the resources that aren't alive, and their handles become *stale*. A retired resource is *passed* once no unfinished list or copy uses it. Only then may a new resource get its `node`, the number in its handle that a game can use as a descriptor's slot.
- A *move* copies a resource to a gap, so that its old place joins the gaps beside it. A *split* move copies a large resource in *pieces*, over several frames.
- Memory that waits for the queues is *dropped* if its resource was retired, or *vacated* if that moved away. A move's destination is *arriving*, or *abandoned* if the move was called off.

## Using it
Add this folder to a program with `stet add DIR gfx/vram`. Put this in its src/main.stet, and run it with `stet run src/main.stet`. A wall is in the middle of the heap, and has to move before a level of 48 MiB fits.

```stet
import gfx/vram { Budget, Collector }
import gfx/vram/device { Device }

const graphics = 0
const transfer = 1
const mib = 1 << 20

fn main() {
  var heap = Collector.new(capacity: 64 * mib, queue_count: 2), gpu = Device.new(2)
  menu = heap.create(:texture, size: 32 * mib, alignment: 65_536)
  bricks = heap.create(:texture, size: 4 * mib, alignment: 65_536)
  wall = heap.create(:material, size: 256, alignment: 256, references: [bricks])
  heap.release(bricks)  // The material keeps it alive.

  // Upload all three. A submission has the list's fence and its bindings.
  gpu.submit(heap.submit(transfer, writes: [menu, bricks, wall]))
  heap.signal(gpu.run(transfer))

  // Draw the menu once, and drop it while that list is still unfinished.
  gpu.submit(heap.submit(graphics, reads: [menu]))
  heap.release(menu)

  for frame in 1..=5 {
    // Tell the collector how far each queue has got. A real game reads these from its fences.
    heap.signal(gpu.run(transfer))
    heap.signal(gpu.run(graphics, lag: 1))
    gpu.submit(heap.submit(graphics, reads: [wall]))

    ended = heap.end_frame(transfer, Budget { bytes: 8 * mib })
    Console.print("frame {frame}: the largest gap is {heap.largest_gap() / mib} MiB")
    if ended.copies is some(copies) {
      gpu.submit_copies(copies)
      for move in copies.moves {
        Console.print("  copy {move.to.size} bytes from {move.from.offset} to {move.to.offset}")
      }
    }

    // No queue can touch these any more, so a real game destroys their descriptors here.
    for resource in ended.passed { Console.print("  slot {resource.node} is free") }
  }

  _ = heap.create(:buffer, size: 48 * mib, alignment: 256)
  Console.print(heap.report().summary(["graphics", "transfer"]))
}
```
It prints this:
```text
frame 1: the largest gap is 27 MiB
frame 2: the largest gap is 31 MiB
  copy 4194304 bytes from 33554432 to 62914560
  copy 256 bytes from 37748736 to 0
  slot 0 is free
frame 3: the largest gap is 31 MiB
frame 4: the largest gap is 59 MiB
frame 5: the largest gap is 59 MiB
live 52.0 MiB, arriving 0 B, retired 0 B, free 12.0 MiB, largest gap 12.0 MiB
queue     finished  blocks     held  retired  freeable
graphics       4/6       2  4.0 MiB      0 B       0 B
transfer       2/2       0      0 B      0 B       0 B
```
The menu's memory comes back in frame 2, once its draw has finished, and that frame schedules two moves. The copies have finished by frame 3, but a draw still uses the wall's old place. The gap opens in frame 4, when that has finished too.

| Call | What it does |
|-|-|
| `Collector.new(capacity, queue_count, id)` | It makes a heap. The id is from 0 to 65,535, and is 0 if you leave it out. |
| `create(kind, size, alignment, references)` | It makes a resource that the game holds once. It fails with `:no_room` only if no gap fits, and no split move can be given up to make room. |
| `hold(resource)`, `release(resource)` | They add and remove one hold. |
| `set_references(resource, references)` | It changes what a resource keeps alive. Cycles are fine. |
| `submit(queue, reads, writes)` | It returns a list's fence and bindings, and keeps that memory until the fence is signaled. |
| `signal(fence)` | It records a queue's progress, which finishes moves and frees memory. |
| `end_frame(copy_queue, budget)` | It collects, and returns the retired handles, the passed ones and this frame's copies. Each call is one *frame*. |
| `collect()` | It only collects, as you might after `:no_room`. |
| `locate(resource)`, `free_bytes()`, `largest_gap()` | They say where things are now. |
| `report()` | It lists what each queue is holding, why, and until which fence, and the bytes still to be scheduled. |

A `Budget` says what one frame may spend on moves. Only `bytes` has to be given.

| Field | Default | What it means |
|-|-|-|
| `bytes` | | The frame copies at most this many bytes. |
| `moves` | 8 | The frame schedules at most this many copies. A piece counts as one. |
| `gaps` | 64 | The frame tries to widen this many of the largest gaps, and then looks for more among as many random blocks. It limits the time that `end_frame` takes, and with 0 no move begins. |
| `unit` | 0 | A resource that's larger than `bytes` may be split into multiples of this. See "Moving large resources in pieces". |
| `tied_up_bytes` | none | Unfinished moves may keep at most this much memory from the game. See "Choosing a limit for moves". |

The collector relies on the game for these:
- Give the device every submission and every frame's copies, in the order of each queue's fences, and signal a fence only once the device has reached it.
- Take a list's addresses from its own bindings, and name everything that it writes to. A list only reads what its written resources refer to, unless it names those too.
- If the CPU touches the memory too, give it a queue of its own, and submit and signal its accesses.
- Order its own lists across queues, such as an upload before a draw, and call `submit` in that order too. Otherwise the resource may move in between, and the two get different addresses. The collector's copies need no such waits.
- If it has several heaps, number them, as in `Collector.new(64 << 20, 2, id: 1)`. A handle from a heap with another id is refused with `:other_heap`, even if it's stale there, and never equals one of this heap's. Heaps that share an id can't be told apart, so one may take the other's handle for a resource of its own.
- Keep its own objects for a retired resource, such as a descriptor, until `end_frame` gives it as passed. That happens once, in the first frame at which no unfinished list or copy uses any place that it has had, even if it was `collect` that retired it. No new resource gets its `node` before then, so a game that only ever calls `collect` never reuses one.

## Limits
- **Each heap numbers its own lists,** even if the heaps have different ids. A heap takes another's fence for its own, which would free memory early, so signal each fence only to the heap that gave it. A simulated device serves just one heap.
- **A collection's cost covers what the dropped resources refer to, even where that stays alive.** If many materials share a large table that only they keep alive, each collection that retires one goes through the whole table. Holding the table avoids that.
- **A frame that moves nothing can cost several times the typical figure** that's given under "Speed". With 1,000 resources whose padding left small gaps that nothing fitted, `end_frame` took 0.3 to 0.5 ms.
- **Moves end once no single one would help,** which can leave much of the free memory in small gaps. Say that a heap has a gap of 10 bytes, two resources of 4, and then twice a gap of 1 and a resource of 4. Nothing moves, and 11 bytes are refused though 12 are free.

## Moving large resources in pieces
A resource that's larger than a budget's `bytes` stays where it is, unless the budget gives a `unit`, such as a 64 KiB tile. Then it may be split. With `Budget { bytes: 8 << 20, unit: 64 << 10 }`, a 32 MiB texture moves in four or five frames. In a 2 GiB level with 568 MiB free, that unit took the largest gap from 89 MiB to 535.
- Each piece is a `Move`, to be copied like any other. Its `from` and `to` are just that piece's bytes, `start` is how far into the resource they are, and `is_last` ends the move. A whole move starts at 0 and is the last.
- One move at a time has unscheduled pieces, and its next one comes first in each frame. That's all the rest if it fits, and otherwise as many units as do. Each piece goes on its own frame's copy queue.
- The address changes in the signal after which every piece has finished. Until then, new work gets the old one.
- Writing to the resource or retiring it abandons the move. A resource isn't split in the 16 frames that end after a write to it is submitted.

**A waiting move keeps its whole destination until a new resource needs it.** It's reserved with the first piece, and the move keeps the unit that it began with. If later budgets have room for neither that unit nor the rest, or allow no moves, it waits, and no other resource is split. That lasts until a budget has room, the resource is written to or retired, or `create` gives the move up. The report counts the destination as arriving, even when no queue holds it, and its `unscheduled_bytes` says how much is left. `free_bytes` and `largest_gap` leave it out.
- If no gap fits a new resource, but the destination does with the free memory on either side, `create` gives the move up and puts the resource there. The rest is free. The moved resource stays where it was, and a later frame may begin again from its first byte, without the 16 frames' wait.
- **The pieces so far have to have finished,** or one could overwrite the new resource. Until they're signaled, `create` fails with `:no_room` and keeps the move. So when a load begins, give a budget of 0, and signal the last copies before you take `:no_room` as final.
- A whole move is never given up, and nor is one whose last piece has been scheduled.

## Choosing a limit for moves
A move ties up its resource's whole size from its first piece, until its copy and the lists that use the old place have finished. So behind a stalled queue, moves can use up the free memory. A budget's `tied_up_bytes` limits that, and there's no limit if you leave it out. It counts what the report lists as arriving, vacated or abandoned, but not dropped memory. Moves may reach it exactly, and resume as the queues catch up. A frame that's above it already begins no move, and those under way carry on.
- Start with the budget's `bytes`, times the frames that a copy takes plus the frames that your slowest queue runs behind. At 8 MiB a frame, with copies that take 2 frames and draws that run 3 behind, that's 40 MiB. Much less than that slows defragmenting even when nothing stalls.
- With a unit, add the size of the largest resource that should move. For 32 MiB textures, that makes 72 MiB. A split move begins only if all of it is within the limit, and its later pieces go on whatever the limit is.
- Keep it within the free memory that `create` can do without during a stall. Each frame may give its own limit.
- A resource that's larger than the limit stays where it is, even with a unit.

## The demo
`stet build demo/main.stet -o tmp/demo && tmp/demo` drops half of a level, and draws the heap in each frame until an 80 MiB buffer fits. These are some of its frames:
```text
# live   + being copied to   ~ waiting for a queue   . free
01 #######~~#~~~~~####~#####~#~~##~~~####~##~~~~####~~###~~~#~~##.. copied 0 MiB, gap 7 MiB
03 #######~~#~~~~~####+#####+#..##...####.##....####..###...#..##.. copied 8 MiB, gap 16 MiB
07 #######..~.....~###########++##...####~........~#..###...#####.# copied 8 MiB, gap 33 MiB
11 #######.........##############~...~~...............~~########### copied 0 MiB, gap 60 MiB
15 #######.........##############.......................########### copied 0 MiB, gap 89 MiB
```

## Speed
bench/main.stet streams through a heap of 12 GiB with about 100,000 resources and four queues. In a typical frame on our test machine, submitting lists with 8,000 bindings took 170 µs, replacing 200 resources 20 µs, `end_frame` 40 µs and the signals 6 µs. Collecting 50,000 resources at once took about 8 ms.

A collection's cost follows what was dropped, what that refers to and what's passed, and not the size of the heap. `create` takes constant time on average, in any order of calls, unless so few gaps fit that it has to search most of them. `largest_gap` looks at every gap of about the largest size, which took 1 ms for 50,000.

The collector's own memory follows the most resources and references that the game has had at once. With 100,000 textures and a new table of 8,000 references in each frame, the process stayed at 21 MiB.

## What's proved and what's tested
These are proved for any heap, any number of queues and any order of calls.
- **Reuse.** The memory that `create` or a move is given lies in the heap. It shares no byte with a live resource, or with anything that an unfinished list or copy uses. A piece counts as using the whole of its resource's old and new places. No two lists get the same fence.
- **Bindings.** A list gets the current address of all that it names, and of all that those reach.
- **Moves.** A resource's address changes only in the `signal` after which all of its move's pieces have finished, and then it becomes their destination. By then, each of its bytes has been in exactly one piece, from its old place to its new one.
- **Giving up.** `create` gives a move up only if that move has unscheduled pieces, no gap fits, and the new resource then gets some of the destination. The resource that was being moved keeps its address, and the new one shares no byte with it. The destination is no longer tied up, and nothing is left to schedule.
- **Writes.** While a write is unfinished, no copy of its resource is scheduled, and its address doesn't change. A write after a move's first piece keeps that move from ever taking effect.
- **The budget.** No frame's copies exceed it, in bytes or in number, and each destination has its source's size. A budget with no unit begins no split move.
- **The limit.** A frame that begins a move leaves the arriving, vacated and abandoned bytes within its budget's `tied_up_bytes`. Only beginning a move adds to them.
- **Collection.** It retires exactly the resources that no chain of references reaches from a held one, and their handles never work again.
- **Freeing.** Dropped, vacated and abandoned memory is freed once the lists and copies that are recorded as using it have finished.
- **Passing.** A resource is given as passed at most once, and only if it's retired and no unfinished list or copy uses any place that it has had. It's in no later list or copy. Until it's passed, no new resource gets its `node`. A retired resource is passed in the first frame at which the lists and copies that are recorded as using it have finished.
- **Heap ids.** Each handle that `create` returns has its heap's id. One with another id has no address, and every call that's given it is refused.
- **Refusals.** A refused call changes nothing. Apart from `create`, a call is refused only for a stale handle, another heap's handle, a release without a hold, an unknown queue or a fence that wasn't submitted.

The claims are on `Collector` and its methods, in the words of rules.stet. proved.stet states the main ones again for a game that knows only what it was given and what it has signaled.

The proofs stop here:
- They're about calls that return or are refused. It isn't proved that a call ends, or that it doesn't panic, and many indexes and sums are still checked at run time.
- They believe the game's signals, and know nothing of the device or of what the memory holds. See what the collector relies on the game for, above.

These are only tested:
- Memory comes back in full and on time: no free byte is lost, and no list or copy is recorded as using more than it does. So an abandoned destination is free as soon as its pieces have finished, and no resource is passed late.
- `create` finds room whenever a gap fits, and freed blocks join their neighbors.
- `create` does give a move up whenever the rules above allow it, what it leaves of the destination is free, and the move can begin again without the 16 frames.
- Moves keep their resources aligned, open larger gaps, and come to an end in a heap that's left alone.
- Moves go on while any within the budget and its limit would help, whatever else is created and dropped in each frame, and whatever lists are unfinished.
- Each resource in the way is moved only a few times, however wide the gaps are.
- The collector's own memory doesn't grow in a steady game, and `create` stays quick with several kinds of resource in turn.
- Which resources are split, how large each piece is, that it comes first in its frame, and the 16 frames after a write.
- The same calls give the passed resources in the same order, and their nodes are reused.
- Each refusal gives the right reason, such as `:other_heap` and not `:stale`.
- A list binds nothing but what it reaches, and each resource once.
- `free_bytes`, `largest_gap`, the reports and the simulated device.

## Where the tests are
`stet prove` checks the proofs, and `stet test --scripts` runs the tests. The first five here run both with and without a unit.

| File | What it does |
|-|-|
| tests/model.tests | It plays random games against a plain model of the rules, in heaps of 400 bytes up to 2^56. It compares every address, binding, piece, collection, passed resource and report. |
| tests/contents.tests | It runs a crowded heap on the simulated device, which faults if a list doesn't find what earlier lists wrote. |
| tests/console_size.stet | It does the same with 100,000 resources in 12 GiB, and judges each address and node that's given out. |
| tests/progress.tests | It searches random heaps for a useful move that's never made. |
| tests/scaling.stet | It times large jobs. |
| tests/effort.tests | It counts the moves across very wide gaps. |
| tests/memory.stet | It measures the process's memory through long games. |
| vram.tests | It has examples of each call. |
| tests/pieces.tests | It has examples of split moves, and of giving them up. |
| tests/defragmenting.tests | It has examples of heaps that are hard to defragment. |
| tests/answers.tests | It has examples that give exact addresses, frames and refusals' texts. |
| test/readme.sh | It runs the example above, and compares what that prints. |

tests/helpers.tests has the heaps, late copies and staging buffers that these share. To change which moves are made, start at choosing/search.stet.
