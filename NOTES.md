# Notes

## Open questions
SPEC.md leaves these open. Each has the answer that the package gives today.

- **What if the game writes to a resource while it's being copied?** The write goes ahead at the old address, and the move is abandoned. The game never waits for the collector, and the copy's bytes are wasted.
- **Is a command list a root while it's still being recorded?** No, only from when it's submitted. It's recorded with handles, and gets its addresses on submission. A game that records across a collection has to hold what it records.
- **What about a resource that's larger than a frame's budget?** It stays where it is. A copy is never split across frames.
- **Does a material store its textures' addresses?** No, it refers to them by handle, and each list is given the address of everything that it can reach. So a move patches no memory.

## Rules that always hold
1. Memory is reused only after every queue that could touch it has passed its last use.
2. Nothing that the game can still reach is retired, and no two resources share a byte.
3. New work sees a moved resource only once its copy has finished.
4. A resource with unfinished writes is never moved, so no write is lost.
5. No frame exceeds its copy budget.
6. What the game can't reach is retired by the next collection, and its memory comes back as soon as the queues have passed it.

## Other rules
- A frame is one call of `end_frame`. Its unused budget isn't carried over, and an abandoned copy still counts against it.
- A handle that the game can't reach goes stale at the next collection, even if a list is still using the memory. Until then it can be held or submitted again. `create` never collects.
- A handle isn't tied to its collector. One from another heap is refused as stale, unless it equals a live local handle, and then it means that resource.
- A list only reads what its written resources refer to. To write to one of those, it has to name it.
- A list doesn't have to see a write that was submitted after it, even if it runs later, since the resource may have moved in between.
- A move has to open a larger gap than each one that it joins or takes room from. So the moves in a heap that's left alone come to an end, though they may leave more than one gap.
- A resource takes up both its old and its new place until its copy, and the lists that use the old place, have finished.
- Sizes aren't rounded up, and the padding before an aligned resource stays free. A heap has at most 2^56 bytes.
- A call that's refused changes nothing. Signaling an old fence does nothing, and signaling one that wasn't submitted is refused.
