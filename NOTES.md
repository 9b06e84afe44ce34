# Notes

## What must always hold
1. I get back what I put in: every item is at the position where I pushed it, and pops come in reverse order. Editing one item changes no other.
2. No call makes me wait for a copy of the vector, unless I ask for a clone. Its work grows with the items that it handles and never with the vector's length, so a push or a pop handles at most a few directory entries. It asks for no memory but the blocks and rebuilds that the counters show, and what copies of the items own.
3. An item stays in its block until I remove it.
4. The unused space stays near the square root of the size, as the vector shrinks as well as when it grows.
5. An empty block is released only when a second one empties, so pushing and popping at a boundary doesn't keep allocating, or keep rebuilding the directory.
6. Walking the chunks, or walking or editing a range, shows me each of its items once, in order, and no other.
7. The counters tell me the truth about the work done and the slots unused.
8. A valid call never panics, and a push never gives up while there's memory and the vector is below its limit of 2^56 slots. If I give a bad index, the error or the panic names my line, and not one in the package.
9. Erasing a vector gives its own blocks and directory back a little at a time, and not in a lump that grows with what it held. Wider items make larger lumps, up to README.md's limit, and memory that the items own isn't covered. A program with tasks may keep freed memory for reuse, and there I can erase tracks in any order. Without tasks, the rule holds for one vector, or for up to 8 tracks of samples that are recorded and erased in step, if I keep nothing else that was allocated meanwhile.
10. A cut, or a call with a buffer, does just what the same calls would do an item at a time, down to the counters and the unused slots. So the rules above hold for each item that it adds or removes. It touches nothing outside its range, in the vector or in the buffer, and a cut never removes or changes an item before the length that I give.
11. However long my recording, a cut does no more than 65,536 pops would, and its count is exactly how much the size fell. It stops short of the length only when it has removed that many, so a loop that cuts again ends.

There's one exception. The runtime copies a vector that's passed through a shared or locked port, into or out of an isolated task. The copy breaks rules 2, 3 and 7, until it's restored as README.md says.

## Other rules
- The first 256 items are in blocks of 16. After that, the size of a block doubles each time the index quadruples, so a chunk has at most 32 items up to index 1,023, and 64 up to 4,095.
- There's no `reserve`, since room set aside in advance would break the limit on spare space.
- Of two empty blocks, the later one is released. An emptied vector keeps its first block.
- The directory shrinks as well as grows. It's also rebuilt when a pop crosses into an earlier block, if the vector is then at least 65,536 items shorter than when the last rebuild began.
- A rebuild only advances as items are added or removed. So a vector that's left alone partway through one keeps both directories, and counts both as unused slots.
- A new vector's counters show its first block as allocated, and no rebuild. A clone's counters are those of a new vector that was pushed the same items.
- `entries_moved` counts only a rebuild's moves, and not the one entry that's added or removed when a push or a pop crosses into another block.
- A bad start or end, or a negative length for a cut, is refused before anything is changed.
- If the closure that edits a range fails, the editing stops there and passes the failure on. What it had changed stays changed.
