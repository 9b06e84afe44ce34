# Notes

## Open questions
- **May a push call the allocator?** The spec bounds copying, and speaks of allocating and releasing blocks, so a push at the start of a block asks for one. How long that takes, or releasing one, is up to the allocator and the system, and README.md has measurements. There's no `reserve`, since room set aside in advance would break the limit on spare space.
- **May a large vector's counters change, for a shorter pause as it's emptied?** The directory sits above the released blocks in the heap, so the allocator gives those back late and all at once. In a trial, rebuilding a large directory whenever it had lost 1/32 of its blocks cut the recorder's slowest callback while erasing from 2.2 ms to 1.2 ms. That changes what `work()` and `unused()` report, and tuning was to keep every answer, so it isn't done.
- **Does the bound on copying have to hold in JavaScript?** It doesn't today, since a JavaScript build can't reserve room in most lists, and the engine may copy a block or the directory as it grows. The alternative is to fill each one with placeholders when it's made, which is a pause of its own, or to build for Wasm.
- **Should a program be able to use the package under `must not panic`?** It can't today, even to read. The counters would have to wrap, and the guards would have to be proved without the type's claims.
- **Which of two empty blocks is released?** The spec doesn't say. It's the later one, since the next push needs the earlier.

## What must always hold
1. I get back what I put in: every item is at the position where I pushed it, and pops come in reverse order. Editing one item changes no other.
2. No push or pop makes me wait for a copy. Each handles at most a few directory entries, however long the vector is.
3. An item stays in its block until I pop it.
4. The unused space stays near the square root of the size, as the vector shrinks as well as when it grows.
5. An empty block is released only when a second one empties, so pushing and popping at a boundary doesn't keep allocating, or keep rebuilding the directory.
6. Walking the chunks shows me every item once, in order.
7. The counters tell me the truth about the work done and the slots unused.
8. A valid call never panics. If I give a bad index, the error or the panic names my line, and not one in the package.

## Other rules
- The first 256 items are in blocks of 16. After that, the size of a block doubles each time the index quadruples, so a chunk has at most 32 items up to index 1,023, and 64 up to 4,095.
- An emptied vector keeps its first block.
- The directory shrinks as well as grows. A rebuild only advances on a push or a pop, so a vector that's left alone partway through one keeps both directories, and counts both as unused slots.
- A new vector's counters show its first block as allocated, and no rebuild. A clone's counters are those of a new vector that was pushed the same items.
- `entries_moved` counts only a rebuild's moves, and not the one entry that's added or removed when a push or a pop crosses into another block.
