# Reviews

## 2027-01-08, at commit 81b8b59
I found two bugs: one stops defragmenting, and one slows `create`. I found no breach of SPEC.md's safety rules, no lost contents and no panic.

### Bugs
**1. A staging buffer in each frame can stop all moves for good.**
- Input: `Collector.new(1064 << 20, 2)`, with everything aligned to 64 KiB. Create a buffer of 64 MiB, and then, 200 times, a texture of 4 MiB and a buffer of 1 MiB. Release the buffers, and collect. In each frame, create a buffer of 2 MiB, submit a list on queue 0 that reads it, release it, and signal queue 0's list of two frames ago. Then call `end_frame(1, Budget { bytes: 8 << 20 })`, and signal any copies at once.
- Right answer: the textures move, by rule 7 in NOTES.md. The staging buffers never leave the first 6 MiB, so the gap from 6 to 64 MiB is always free, and moving the first texture to its start opens a larger one. If one held buffer has those 6 MiB instead, 200 frames open a gap of 258 MiB.
- What it did: no move in 100,000 frames. A buffer of 100 MiB was then refused with `:no_room`, with 260 MiB free and a largest gap of 58. Nothing moved with a lag of 1 or 3 either, or with the README's budget, a budget of 2^40 bytes, or the large gap at the top of the heap.
- A small case, with one stalled list: in `Collector.new(251, 2)`, create A of 1 byte, B of 100 and C of 100, with alignments of 1. A list on queue 0 reads just A, and isn't signaled. Release A and B. Moving C to 1 would take the largest gap from 100 to 150, and NOTES.md says "With no limit, moves go on behind a stalled queue." But 10,000 frames with a budget of 100 bytes moved nothing. C moved once the list was signaled.

**2. Refilling a heap with two kinds of resource in turn takes quadratic time.**
- Input: a heap of n × 256 KiB. Create 2n textures of 65,536 bytes, aligned to that, and release every other one, starting with the first. Then, n times, create buffers of 32,768, 66,560 and 31,744 bytes, aligned to 256, and release the middle one. Collect. Now create such a texture and then a buffer of 66,560 bytes, n times over.
- Right answer: a few milliseconds. README.md says that "`create` takes constant time, unless so few gaps fit that it has to search them all", and here at least half of the gaps fit each call.
- What it did: 0.35 s for n = 10,000, 1.7 s for 20,000, and 7 to 9.5 s for 40,000, which is a heap of under 10 GiB. The same 80,000 calls took under 5 ms with all of the textures first.

### For the owner to decide
README.md or NOTES.md names each of these gaps. I tried them, and they could hurt a game.
- **An unfinished piece keeps `create` from a split move's whole destination.** This is NOTES.md's open question, and the ticket has no such exception. In the ticket's case 1 with the piece not yet signaled, the second resource is refused. So is one of 1 byte, though no piece writes 68 of those bytes. The refusal is the same `:no_room` as a full heap's.
- **A split move can be begun again without end.** In the ticket's heap, a game that created and released resources of 100 bytes and 1 byte in each frame had 159,008 bytes copied in 10,000 frames, and B never moved. With a budget and a unit of 4, and a write to B in every 40th frame, 59% of the budget was wasted.
- Earlier tickets chose these three, and none gives a warning. With two heaps of the default id, releasing one's handle in the other retired an unrelated resource. A draw that was submitted before its upload got address 100, and the upload got 0. A game that only called `collect` was at `node` 1,001 with one live resource.

### What I tried, and found right
- 20,000 random games of 1,500 steps, in heaps of up to 512 bytes and scaled up to 2^56, with one to four queues and a different budget in each frame. They ran on the simulated device and on my own model of the memory's contents. I checked refusals, alignments, pieces, budgets, the 16 frames, retired and passed resources, nodes and the report's totals. They had 117,645 split moves, of which 8,538 were given up.
- 3,000 heaps that were left alone, with late copies and readers, and a quarter of them with all sizes equal. The moves ended in each.
- The README's 2 GiB level, with a unit and a staging buffer of up to 24 MiB in each frame. That level has many large gaps, and reached one of at least 485 MiB despite bug 1.
- Heaps of 0, 1 and 2^56 bytes with no queues, the extremes of size and alignment, a cycle of a million resources with repeated references, the README's example and the demo.

### What's called proved
README.md said that unused memory is proved to come back. In a scratch copy, each of these slips still met all the claims of the function that it was in, so README.md now calls that part tested. The committed code has neither.
- `Space.carve` loses the rest of a gap at the top of the heap.
- `Collector.trace_reads` records each new list as using an abandoned destination, which keeps it after its pieces have finished.
