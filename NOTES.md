# Notes

## Rules that always hold
1. Memory is reused only after every queue that could touch it has passed its last use. A piece of a split move uses the whole of both places.
2. Nothing that the game can still reach is retired, and no two resources share a byte.
3. New work sees a moved resource only once its copy has finished. If it's split, every byte has been copied exactly once by then, with no write since the first piece.
4. A resource with unfinished writes is never moved, so no write is lost.
5. No frame exceeds its copy budget, however large a resource is.
6. What the game can't reach is retired by the next collection, and its memory comes back as soon as the queues have passed it. So does an abandoned destination.
7. While some move, whole or split, within the budget, including its limit on tied-up bytes, would open a larger gap, moves go on being made, whatever else the game creates and drops in each frame, and whatever lists are unfinished.
8. A heap never takes a handle from a heap with another id for one of its own.
9. Once the game is told that a resource is passed, no queue can touch it, and until then no other resource has its `node`.
10. No move is begun that takes the tied-up bytes above that frame's limit. A later piece ties up nothing more.
11. Creating gives a move up only for a resource that no gap fitted, and that's then created. It's never a whole move, or one whose last piece has been scheduled.
12. A resource whose move is given up keeps its address and its contents.
13. While any piece of a split move is unfinished, no new resource gets any of its destination.
14. The collector's own memory follows the most resources and references that the game has had at once, and not how long it has played. A retired resource counts until it's passed.

## Other rules
- A frame is one call of `end_frame`. Its unused budget isn't carried over, and an abandoned copy still counts against it.
- A handle that the game can't reach goes stale at the next collection, even if a list is still using the memory. Until then it can be held or submitted again. `create` never collects.
- A retired resource is passed once no unfinished list or copy uses any place that it has had: its last address, one that it moved from, or an abandoned destination. The first `end_frame` at which that's so gives it, just once, even if `collect` retired it. The same calls give the same order.
- A handle from a heap with another id is refused as that wherever a stale one would be, even if its own heap has retired it. Handles from such heaps are never equal.
- A command list is a root only once it's submitted. It's recorded with handles, and gets its addresses on submission. A game that records across a collection has to hold what it records.
- A material refers to its textures by handle, and each list is given the address of everything that it can reach. So a move patches no memory.
- An upload is submitted before the draw that waits for it. Otherwise the resource may move in between, and the two get different addresses.
- A list only reads what its written resources refer to. To write to one of those, it has to name it.
- A write to a resource that's being copied goes ahead at the old address, and abandons the move. It's tried again, so a resource that's always being written or replaced can waste the budget in about half of all frames. Split moves that keep being abandoned can waste more, since their pieces come first.
- Only a resource that's larger than the whole of a budget's bytes is split, and only if that budget gives a unit. One that's just larger than what's left of them waits to be copied whole.
- A split move begins only in a frame that has room for a unit, which may be the one with another's last piece. A unit needn't be a power of two, and is counted from the resource's first byte.
- A split move's later pieces go on whatever the budget's `gaps` is. While it waits, whole moves go on, and no other split move begins.
- A resource that takes a split move's destination goes at the lowest aligned address of that and the free memory on either side. The pieces that were copied are wasted, so a game that keeps needing the memory may keep that move from ever finishing.
- The 16 frames in which a written resource isn't split count from the list's submission, even for an upload. It may still be copied whole in them.
- The tied-up bytes are those that the report lists as arriving, vacated or abandoned, on all queues, and not the dropped ones. A frame's moves may reach its limit exactly. If they're above it already, the frame only collects, and moves under way carry on. With no limit, moves go on behind a stalled queue.
- A move has to open a larger gap than each one that it joins or takes room from, supposing that the moves under way take effect and that retired memory comes back. So the moves in a heap that's left alone come to an end, though they may leave more than one gap.
- Moves count on memory that's waiting for the queues for 16 frames, and 16 more for each move that its resource has made. After that they go around it, as if it were staying. They always count on a copy that's on the frame's own copy queue, since no later one could finish first.
- Once 16 frames have gone by without moving anything that had been in place that long, about half of the frames also go around dropped or abandoned memory that was filled lately, such as staging buffers. That may split a gap that's about to open, and so cost another move.
- The number of moves follows the resources that are in the way, and not the width of the gaps. To keep it so, a resource that has moved before may wait for the moves around another gap to finish.
- A frame that moves nothing doesn't mean that the next won't. Frames look at different gaps, and about half of them pass over what was created or copied lately. The same calls always give the same moves.
- A resource takes up both its old and its new place until its copy, and the lists that use the old place, have finished.
- Sizes aren't rounded up, and the padding before an aligned resource stays free. A heap has at most 2^56 bytes.
- A call that's refused changes nothing. Signaling an old fence does nothing, and signaling one that wasn't submitted is refused.
