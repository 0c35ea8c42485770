# Notes

## Rules that always hold
1. No two resources share a byte, and memory is reused only after every queue that could touch it has passed its last use. A piece of a split move uses the whole of both places.
2. The next collection retires just what the game can't reach. That memory comes back as soon as the queues have passed it, and so does an abandoned destination.
3. New work sees a moved resource only once its copy has finished. If it's split, every byte has been copied exactly once by then, with no write since the first piece.
4. A resource with unfinished writes is never moved, so no write is lost.
5. No frame exceeds its copy budget, however large a resource is, or begins a move that takes the tied-up bytes above its limit. A later piece ties up nothing more.
6. While some move, whole or split, within the budget and its limit would open a larger gap, moves go on being made, whatever else the game creates and drops in each frame, and whatever lists are unfinished.
7. Creating gives up only a split move that has unscheduled pieces and no unfinished ones, and only for a resource that no gap fitted and that's then created. The resource that was being moved keeps its address and its contents.
8. Once the game is told that a resource is passed, no queue can touch it, and until then no other resource has its `node`.
9. A heap never takes a handle from a heap with another id for one of its own.
10. The collector's own memory follows the most resources and references that the game has had at once, and not how long it has played. A retired resource counts until it's passed.

## Other rules
### Resources and lists
- Sizes aren't rounded up, and the padding before an aligned resource stays free. A heap has at most 2^56 bytes.
- A handle that the game can't reach goes stale at the next collection, even if a list is still using the memory. Until then it can be held or submitted again. `create` never collects.
- A command list is a root only once it's submitted, so a game that records across a collection has to hold what it records.
- A material refers to its textures by handle, so a move patches no memory.
- Signaling an old fence does nothing.

### Budgets
- A frame's unused budget isn't carried over, and an abandoned copy still counts against it.
- A write to a resource that's being copied goes ahead at the old address, and the move is tried again. So a resource that's always being written or replaced can waste the budget in about half of all frames. Split moves that keep being abandoned can waste more, since their pieces come first.

### Split moves
- A resource that fits a budget's bytes, but not what's left of them, waits to be copied whole. One that was written too lately to be split may still be copied whole.
- A split move begins only in a frame that has room for a unit, which may be the one with another's last piece. A unit needn't be a power of two, and is counted from the resource's first byte.
- A split move's later pieces go on whatever the budget's `gaps` is. While it waits, whole moves go on.
- A resource that takes a split move's destination goes at the lowest aligned address of that and the free memory on either side. The pieces that were copied are wasted, so a game that keeps needing the memory may keep that move from ever finishing.

### Which moves are made
- A move has to open a larger gap than each one that it joins or takes room from, supposing that the moves under way take effect and that retired memory comes back.
- Moves count on memory that's waiting for the queues for 16 frames, and 16 more for each move that its resource has made. After that they go around it, as if it were staying. They always count on a copy that's on the frame's own copy queue, since no later one could finish first.
- Once 16 frames have gone by without moving anything that had been in place that long, about half of the frames also go around dropped or abandoned memory that was filled lately, such as staging buffers. That may split a gap that's about to open, and so cost another move.
- A resource that has moved before may wait for the moves around another gap to finish.
- A frame that moves nothing doesn't mean that the next won't. Frames look at different gaps, and about half of them pass over what was created or copied lately. The same calls always give the same moves.
