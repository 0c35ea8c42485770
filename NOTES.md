# Notes

## Open questions
SPEC.md leaves these open. Each has the answer that the package gives today.

- **What if the game writes to a resource while it's being copied?** The write goes ahead at the old address, and the move is abandoned. The game never waits for the collector, and the copy's bytes are wasted.
- **Is a command list a root while it's still being recorded?** No, only from when it's submitted. It's recorded with handles, and gets its addresses on submission. A game that records across a collection has to hold what it records.
- **Does a material store its textures' addresses?** No, it refers to them by handle, and each list is given the address of everything that it can reach. So a move patches no memory.

## Rules that always hold
1. Memory is reused only after every queue that could touch it has passed its last use.
2. Nothing that the game can still reach is retired, and no two resources share a byte.
3. New work sees a moved resource only once its copy has finished.
4. A resource with unfinished writes is never moved, so no write is lost.
5. No frame exceeds its copy budget.
6. What the game can't reach is retired by the next collection, and its memory comes back as soon as the queues have passed it.
