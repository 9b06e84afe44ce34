# Reviews

## 2027-01-07, at 4d7f6c8
One bug was found, in pauses. No wrong item, count or counter was found, and no panic on a valid call.

### Bug: clearing tracks one after another makes one pop give back hundreds of MB
**Input.** Record several tracks side by side, and then empty each in turn, 64 samples in a callback. This is the body of `main` in a program that imports only the package, built by `stet build` on Linux x86-64:

```stet
var tracks = List.filled_by(8, _ => ChunkedVector<i32>.new()), slowest = 0ms
for _ in 0..10 * 60 * 750 {  // Ten minutes at 48 kHz.
  for edit track in tracks { track.append([i32(1); 64]) }
}

for edit track in tracks {
  while track.size > 0 {
    start = Clock.monotonic()
    for _ in 0..64 { track.pop() }
    slowest = max(slowest, Clock.monotonic() - start)
  }
}

Console.print("{slowest}")
```

**Right answer.** The slowest callback doesn't depend on the recording's length. Rule 9 in NOTES.md says that emptying a vector gives its memory back "a little at a time, and not in a lump that grows with what it held". README.md says about 16 MB at a time, or up to 96 MB, "however long the recording is". These callbacks have 1.33 ms.

**What it did.** Both the lump and the pause grow with the length. The lump is the fall in resident memory across a single `pop`, from a separate run.

| 8 tracks of | Largest lump | Slowest callback, best of three runs | The same tracks erased together |
|-|-:|-:|-:|
| 1 minute | 31 MB | 1.7 ms | 0.4 ms |
| 10 minutes | 384 MB | 18 ms | 1.6 ms |
| 20 minutes | 632 MB | 36 ms | 0.5 ms |
| 40 minutes | 1,498 MB | 56 ms | 0.7 ms |

It isn't noise: for ten minutes, it was in `tracks[4]`, at a size of 23,027,712, in every run. Cutting 64 at a time with `truncate` pauses at the same place, so README.md's advice to cut in pieces doesn't avoid it. Four tracks of 10 minutes pause for 13 ms, and a stereo pair of 20 minutes for 10 to 17 ms.

README.md does say that other allocations can hold blocks back. But rule 9 makes no such exception, the program holds nothing but these vectors, and the lump comes in a pop while later tracks are still full. test/erasing.sh only erases its tracks together.

### Known gaps, for the owner to decide
- **A long cut outlasts a callback,** as NOTES.md asks about, and its time grows faster than its length. Clearing one track in one call took 0.7 ms for a minute, 15 ms for ten, 0.12 s for an hour and 1.2 s for three hours. That's 0.25 ns a sample rising to 2.2 ns, though README.md says that a cut takes time in proportion to its items.
- **Recording a buffer and undoing it can keep allocating while a vector is short.** At 1,000 samples, appending 256 and cutting them off 1,000 times allocated 3,001 blocks. At 48,000 it allocated one. That follows from keeping one empty block, as SPEC.md asks.

### What was tried
All of it was from a separate project that imports the package.
- Random mixes of pushes, pops, cuts and the calls on buffers and ranges, against a List for the items and against single pushes and pops for the counters. They went up to 13 million items, with 13 item types, including empty records, optionals, Texts, Maps and wide records. Smaller runs passed in JavaScript.
- Items with cleanups, at every size up to 2,200: each was dropped once. Also vectors of vectors, arguments read from the same vector, and a closure that fails partway through a range.
- 4.6 billion bytes, read on both sides of 2^31 and 2^32, and cut to nothing.
- Bad indexes, starts and lengths, out to the ends of Int. Each was blamed on the caller's line.
- Slips in a copy of the code, to see what the proofs notice. Accepting a negative length was caught. Three weren't, so README.md no longer calls these proved: emptying the vector when `edit_chunks_in`'s closure fails (a test catches that), and reserving an extra list in `append`, or in the loop that `truncate` and `take_into` share.
