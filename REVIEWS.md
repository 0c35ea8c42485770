# Reviews

## 2027-01-08, at commit 81b8b59
I found two bugs: one stops defragmenting, and one slows `create`. I found no breach of SPEC.md's safety rules, no lost contents and no panic.

### Bugs
**1. A staging buffer in each frame can stop all moves for good.**
- Input: `Collector.new(1064 << 20, 2)`, with everything aligned to 64 KiB. Create a buffer of 64 MiB, and then, 200 times, a texture of 4 MiB and a buffer of 1 MiB. Release the buffers, and collect. In each frame, create a buffer of 2 MiB, submit a list on queue 0 that reads it, release it, and signal queue 0's list of two frames ago. Then call `end_frame(1, Budget { bytes: 8 << 20 })`, and signal any copies at once.
- Right answer: the textures move, by rule 7 in NOTES.md. The staging buffers never leave the first 6 MiB, so the gap from 6 to 64 MiB is always free, and moving the first texture to its start opens a larger one. If one held buffer has those 6 MiB instead, 200 frames open a gap of 258 MiB.
- What it did: no move in 100,000 frames. A buffer of 100 MiB was then refused with `:no_room`, with 260 MiB free and a largest gap of 58. Nothing moved with a lag of 1 or 3 either, or with the README's budget, a budget of 2^40 bytes, or the large gap at the top of the heap.
- A small case, with one stalled list: in `Collector.new(251, 2)`, create A of 1 byte, B of 100 and C of 100, with alignments of 1. A list on queue 0 reads just A, and isn't signaled. Release A and B. Moving C to 1 would take the largest gap from 100 to 150, and NOTES.md says "With no limit, moves go on behind a stalled queue." But 10,000 frames with a budget of 100 bytes moved nothing. C moved once the list was signaled.

**2. Refilling a heap with two kinds of resource in turn takes quadratic time.**
- Input: a heap of n × 256 KiB. Create 2n textures of 65,536 bytes, aligned to that, and release every other one, starting with the first. Then, n times, create buffers of 32,768, 66,560 and 31,744 bytes, aligned to 256, and release the middle one. Collect. Now create such a texture and then a buffer of 66,560 bytes, n times over.
- Right answer: a few milliseconds. README.md says that "`create` takes constant time, unless so few gaps fit that it has to search them all", and here at least half of the gaps fit each call.
- What it did: 0.35 s for n = 10,000, 1.7 s for 20,000, and 7 to 9.5 s for 40,000, which is a heap of under 10 GiB. The same 80,000 calls took under 5 ms with all of the textures first.

### For the owner to decide
README.md or NOTES.md names each of these gaps. I tried them, and they could hurt a game.
- **An unfinished piece keeps `create` from a split move's whole destination.** This is NOTES.md's open question, and the ticket has no such exception. In the ticket's case 1 with the piece not yet signaled, the second resource is refused. So is one of 1 byte, though no piece writes 68 of those bytes. The refusal is the same `:no_room` as a full heap's.
- **A split move can be begun again without end.** In the ticket's heap, a game that created and released resources of 100 bytes and 1 byte in each frame had 159,008 bytes copied in 10,000 frames, and B never moved. With a budget and a unit of 4, and a write to B in every 40th frame, 59% of the budget was wasted.
- Earlier tickets chose these three, and none gives a warning. With two heaps of the default id, releasing one's handle in the other retired an unrelated resource. A draw that was submitted before its upload got address 100, and the upload got 0. A game that only called `collect` was at `node` 1,001 with one live resource.

### What I tried, and found right
- 20,000 random games of 1,500 steps, in heaps of up to 512 bytes and scaled up to 2^56, with one to four queues and a different budget in each frame. They ran on the simulated device and on my own model of the memory's contents. I checked refusals, alignments, pieces, budgets, the 16 frames, retired and passed resources, nodes and the report's totals. They had 117,645 split moves, of which 8,538 were given up.
- 3,000 heaps that were left alone, with late copies and readers, and a quarter of them with all sizes equal. The moves ended in each.
- The README's 2 GiB level, with a unit and a staging buffer of up to 24 MiB in each frame. That level has many large gaps, and reached one of at least 485 MiB despite bug 1.
- Heaps of 0, 1 and 2^56 bytes with no queues, the extremes of size and alignment, a cycle of a million resources with repeated references, the README's example and the demo.

### What's called proved
README.md said that unused memory is proved to come back. In a scratch copy, each of these slips still met all the claims of the function that it was in, so README.md now calls that part tested. The committed code has neither.
- `Space.carve` loses the rest of a gap at the top of the heap.
- `Collector.trace_reads` records each new list as using an abandoned destination, which keeps it after its pieces have finished.

## 2027-01-08, a second review, at commit 71920fd
I looked where the first review didn't: how many copies it takes to open a gap, the collector's own memory in a long game, and how `create` affects the search for moves. I found three more bugs. None breaks SPEC.md's safety rules. Game times below are at 60 frames a second.

### Bugs
**1. Two small neighbors take hours to cross a gap, where one frame would do.**
- Input: `Collector.new((768 << 20) + 512, 2)`, with everything aligned to 256. Create a buffer of 512 MiB, two materials of 256 bytes and a buffer of 256 MiB. Release the buffers, and collect. In each frame, call `end_frame(1, Budget { bytes: 8 << 20 })`, and signal any copies at once.
- Right answer: two moves, to the top of the heap, open a gap of 768 MiB. Each opens a larger gap, and both fit one frame's budget. With the buffers' sizes swapped, or with just one material, it does take one frame.
- What it did: the materials hopped over each other, 512 bytes at a time, for 1,048,576 moves in 1,048,127 frames, or nearly 5 hours. After a minute the largest gap was 513 MiB, with 768 free, and it reached 700 MiB only after 3.5 hours. The README's budget did the same. So did one of 2^40 bytes and 2^20 moves, with which a buffer of 700 MiB was refused with `:no_room` after that minute. Copies that finish two frames late doubled the time.
- Ordinary heaps end up this way too. I created 1,000 buffers of random multiples of 64 KiB up to 4 MiB, each followed by such a material, and released the buffers. In six runs, the 1,000 materials took from 6,737 to 406,571 moves, though 90% of the free memory was in one gap within 350 frames.

**2. The collector's own memory grows to gigabytes in a game whose size is steady.**
- Input: `Collector.new(12 << 30, 2)`, with 100,000 held textures of 64 KiB, aligned to that. In each frame, replace 50 at random. Create a material of 256 bytes that refers to 8,000 of the textures, as a frame's descriptor table would. Submit a list on queue 0 that reads it, release it, and signal queue 0's list of two frames ago. Then call `end_frame(1, Budget { bytes: 8 << 20 })`, and signal any copies at once.
- Right answer: about 22 MiB throughout. Each table is retired and passed within three frames, and no texture's `node` is above 100,068. The same game stayed at 22 MiB for 10 minutes when it kept one table and called `set_references` in each frame.
- What it did: the process's peak memory was 21 MiB after one frame, 97 MiB after a minute, 693 MiB after 10 minutes and 2.4 GiB after an hour. It also grew with a budget of 0. With 10,000 textures, 10 replaced in each frame and tables of 2,000, it was 74 MiB after 10 minutes, against 2.4 MiB.

**3. A buffer that's created in each frame can hide a useful move for good, even if no list is unfinished.**
- Input: `Collector.new(831_808 << 10, 2)`, with everything aligned to 64 KiB. Forty times, create a buffer and then a texture of 16 MiB. The first buffer has 4,160 KiB, the 21st has 4,224, and the rest have 4,096. Then create a buffer of 4,096 KiB, a texture T of 4,224 and another buffer of 4,096. Release all of the buffers, and collect. In each frame, create a buffer of 4,160 KiB, submit a list on queue 0 that reads it, release it and signal the list. Then call `end_frame(1, Budget { bytes: 8 << 20 })`.
- Right answer: T moves to the 21st gap, by rule 7 in NOTES.md, and the largest gap goes from 4,224 KiB to 12,416. That happened in the sixth frame without the buffer in each frame, and also with one held buffer in its place.
- What it did: no move in 100,000 frames, and 12 MiB was then refused with `:no_room`, with 168 MiB free. The buffer was always at 0, far from T and from that gap. It was the same with lists that finish 1 to 3 frames late, and a gap of 4,160 KiB for each buffer in flight.
- This isn't the first review's bug 1, which needs an unfinished list. It's also rarer: it showed in 1 of 1,000 random heaps whose gaps nearly all had one size, and in none of 4,000 with mixed sizes.

### For the owner to decide
- **Heaps can't tell their fences apart, even with different ids.** Each heap numbers a queue's lists from 1, and README.md's advice for several heaps doesn't say so. With ids 1 and 2, I submitted a list to each, released heap 2's texture, and gave heap 2 the fence of heap 1's list. That was accepted, and the texture was freed and passed under its unfinished list. One simulated device can't serve both heaps either, since it faults on the second list as out of order.
- **Collecting after each release can take quadratic time.** README.md says that the cost includes what the dropped resources refer to, and that turns out to cover what stays alive. With n materials that share an unheld table of n textures, releasing and collecting them one at a time took 1.6 s for n = 10,000 and 24 s for 40,000. With the table held, it took under 3 ms.
- **A frame can cost far more than the README's typical 40 µs, even when it moves nothing.** With 1,000 resources of random sizes up to 64 KiB, aligned to 64 KiB, and one gap of 1 MiB, `end_frame` averaged 0.4 ms over 3,000 frames with no move. With 11,000 of mixed sizes and alignments, it averaged about 0.75 ms.

### What I tried, and found right
I called the package from a separate program, which had it by `stet add`. Nothing panicked.
- Twelve layouts at three sizes, of up to 80,000 live resources, such as checkerboards, equal gaps and rising or falling sizes. The moves ended in each, though bug 1 drew some out.
- 5,000 random heaps with a quarter of the resources written in every frame, and late copies. In all but three at most, copies went on in no more than 65% of the frames, near NOTES.md's "about half".
- Handles of two heaps as a Map's keys, and summaries with sizes at the edges of each unit, and with empty, wide, multi-line and surplus queue names.
- I read the simulated device and the report for false faults and wrong totals, and found none. I didn't repeat the first review's games, or its check of what's called proved.
