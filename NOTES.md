# Notes

## Open questions
- **May a push call the allocator?** The spec bounds copying, and speaks of allocating and releasing blocks, so a push at the start of a block asks for one. How long that takes is up to the allocator and the system. There's no `reserve`, since room set aside in advance would break the limit on spare space.
- **Which of two empty blocks is released?** The spec doesn't say. It's the later one, since the next push needs the earlier.

## What must always hold
1. I get back what I put in: every item is at the position where I pushed it, and pops come in reverse order.
2. No push or pop makes me wait for a copy. Each handles at most a few directory entries, however long the vector is.
3. An item stays in its block until I pop it.
4. The unused space stays near the square root of the size, as the vector shrinks as well as when it grows.
5. An empty block is released only when a second one empties, so pushing and popping at a boundary doesn't keep allocating.
6. Walking the chunks shows me every item once, in order.
7. The counters tell me the truth about the work done and the slots unused.
