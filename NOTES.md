# Notes

## Open questions
SPEC.md leaves these open. Each has the answer that the package gives today.

- **What if the game writes to a resource while it's being copied?** The write goes ahead at the old address, and the move is abandoned. The game never waits for the collector, and the copy's bytes are wasted. It's tried again, so a resource that's always being written or replaced can waste the budget in about half of all frames. The alternative is to let the game mark it as not to be moved.
- **Is a command list a root while it's still being recorded?** No, only from when it's submitted. It's recorded with handles, and gets its addresses on submission. A game that records across a collection has to hold what it records.
- **What about a resource that's larger than a frame's budget?** It stays where it is. A copy is never split across frames, so a few such resources keep the heap in pieces.
- **Does a material store its textures' addresses?** No, it refers to them by handle, and each list is given the address of everything that it can reach. So a move patches no memory.
- **Should a handle be tied to its heap?** It isn't. One from another heap is refused as stale, unless it equals a live local handle, and then it means that resource. That's likely, since every heap numbers its handles alike. The alternative is for the game to give each heap an id.
- **Should the game be told when the queues have passed a retired resource?** It's only told of the retirement, when lists may still be using the resource.
- **Does a list see a write that's submitted after it, but runs first?** Not always, since the resource may have moved in between. So a draw can't be submitted before an upload that it waits for.
- **Should moves stop while a queue is stalled?** They don't. Each one then keeps both its places, so `create` has less room until that queue catches up. The game can pass a budget of 0.

## Rules that always hold
1. Memory is reused only after every queue that could touch it has passed its last use.
2. Nothing that the game can still reach is retired, and no two resources share a byte.
3. New work sees a moved resource only once its copy has finished.
4. A resource with unfinished writes is never moved, so no write is lost.
5. No frame exceeds its copy budget.
6. What the game can't reach is retired by the next collection, and its memory comes back as soon as the queues have passed it.
7. While some move within the budget would open a larger gap, moves go on being made.

## Other rules
- A frame is one call of `end_frame`. Its unused budget isn't carried over, and an abandoned copy still counts against it.
- A handle that the game can't reach goes stale at the next collection, even if a list is still using the memory. Until then it can be held or submitted again. `create` never collects.
- A list only reads what its written resources refer to. To write to one of those, it has to name it.
- A move has to open a larger gap than each one that it joins or takes room from, supposing that the moves under way take effect. So the moves in a heap that's left alone come to an end, though they may leave more than one gap.
- A frame that moves nothing doesn't mean that the next won't. Frames look at different gaps, and about half of them pass over what was created or copied lately. The same calls always give the same moves.
- A resource takes up both its old and its new place until its copy, and the lists that use the old place, have finished.
- Sizes aren't rounded up, and the padding before an aligned resource stays free. A heap has at most 2^56 bytes.
- A call that's refused changes nothing. Signaling an old fence does nothing, and signaling one that wasn't submitted is refused.
