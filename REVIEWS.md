# Reviews

## 2027-01-07, at 4d7f6c8
One bug was found, in pauses. No wrong item, count or counter was found, and no panic on a valid call.

### Bug: clearing tracks one after another makes one pop give back hundreds of MB
**Input.** Record several tracks side by side, and then empty each in turn, 64 samples in a callback. This is the body of `main` in a program that imports only the package, built by `stet build` on Linux x86-64:

```stet
var tracks = List.filled_by(8, _ => ChunkedVector<i32>.new()), slowest = 0ms
for _ in 0..10 * 60 * 750 {  // Ten minutes at 48 kHz.
  for edit track in tracks { track.append([i32(1); 64]) }
}

for edit track in tracks {
  while track.size > 0 {
    start = Clock.monotonic()
    for _ in 0..64 { track.pop() }
    slowest = max(slowest, Clock.monotonic() - start)
  }
}

Console.print("{slowest}")
```

**Right answer.** The slowest callback doesn't depend on the recording's length. Rule 9 in NOTES.md says that emptying a vector gives its memory back "a little at a time, and not in a lump that grows with what it held". README.md says about 16 MB at a time, or up to 96 MB, "however long the recording is". These callbacks have 1.33 ms.

**What it did.** Both the lump and the pause grow with the length. The lump is the fall in resident memory across a single `pop`, from a separate run.

| 8 tracks of | Largest lump | Slowest callback, best of three runs | The same tracks erased together |
|-|-:|-:|-:|
| 1 minute | 31 MB | 1.7 ms | 0.4 ms |
| 10 minutes | 384 MB | 18 ms | 1.6 ms |
| 20 minutes | 632 MB | 36 ms | 0.5 ms |
| 40 minutes | 1,498 MB | 56 ms | 0.7 ms |

It isn't noise: for ten minutes, it was in `tracks[4]`, at a size of 23,027,712, in every run. Cutting 64 at a time with `truncate` pauses at the same place, so README.md's advice to cut in pieces doesn't avoid it. Four tracks of 10 minutes pause for 13 ms, and a stereo pair of 20 minutes for 10 to 17 ms.

README.md does say that other allocations can hold blocks back. But rule 9 makes no such exception, the program holds nothing but these vectors, and the lump comes in a pop while later tracks are still full. test/erasing.sh only erases its tracks together.

### Known gaps, for the owner to decide
- **A long cut outlasts a callback,** as NOTES.md asks about, and its time grows faster than its length. Clearing one track in one call took 0.7 ms for a minute, 15 ms for ten, 0.12 s for an hour and 1.2 s for three hours. That's 0.25 ns a sample rising to 2.2 ns, though README.md says that a cut takes time in proportion to its items.
- **Recording a buffer and undoing it can keep allocating while a vector is short.** At 1,000 samples, appending 256 and cutting them off 1,000 times allocated 3,001 blocks. At 48,000 it allocated one. That follows from keeping one empty block, as SPEC.md asks.

### What was tried
All of it was from a separate project that imports the package.
- Random mixes of pushes, pops, cuts and the calls on buffers and ranges, against a List for the items and against single pushes and pops for the counters. They went up to 13 million items, with 13 item types, including empty records, optionals, Texts, Maps and wide records. Smaller runs passed in JavaScript.
- Items with cleanups, at every size up to 2,200: each was dropped once. Also vectors of vectors, arguments read from the same vector, and a closure that fails partway through a range.
- 4.6 billion bytes, read on both sides of 2^31 and 2^32, and cut to nothing.
- Bad indexes, starts and lengths, out to the ends of Int. Each was blamed on the caller's line.
- Slips in a copy of the code, to see what the proofs notice. Accepting a negative length was caught. Three weren't, so README.md no longer calls these proved: emptying the vector when `edit_chunks_in`'s closure fails (a test catches that), and reserving an extra list in `append`, or in the loop that `truncate` and `take_into` share.

## 2027-01-07, at 76197a4
A second review of the same code, in places that the first didn't look. Three bugs were found, all in copying and pauses, and none in the items. The bug above is still open. Each program here was built by `stet build` on Linux x86-64.

### Bug: a vector that's handed to an isolated task is copied, and its pushes then reallocate
**Input.** Pass a ten-minute track through a shared port to a `tasks.isolated` call, and go on recording there.

```stet
import audio/chunked_vector { ChunkedVector }
import runtime
import tasks

shared port Shelf = Slot { get }
type Slot { track: ChunkedVector<i32>? }
fn Slot.get(edit self) -> ChunkedVector<i32>? { @track.take() }

fn bytes_left() -> Int { runtime.read(:memory_left) else panic("it has a limit") }

fn main() {
  var loaded = ChunkedVector<i32>.new()
  for _ in 0..10 * 60 * 48_000 { loaded.push(1) }
  with Shelf = Slot { track: loaded } {
    tasks.isolated(limits: tasks.Limits { memory: 1 << 30 }, () => {
      var track = Shelf.get() else panic("it's there")
      for _ in 0..4000 {
        before = bytes_left()
        track.push(1)
        bytes = before - bytes_left()
        if bytes > 0 { Console.print("{track.size} {bytes} {track.work()}") }
      }
    })
  }
}
```

**Right answer.** One line, with 32,800 bytes for the new block at size 28,803,073. That's what it prints if the task records the track itself. Rule 10 says that a push asks for memory only when the counters show a new block or a rebuild. SPEC.md says that no push copies the contents, and README.md that a vector is "never copied unless you ask".

**What it did.** It printed two lines. Before them, the counters had 7,604 blocks and 18 rebuilds.

| Size after the push | Bytes asked for | What the counters show |
|-:|-:|-|
| 28,800,001 | 20,480 | Nothing, and `unused()` had reported 3,072 free item slots |
| 28,803,073 | 215,272 | One block, no rebuild and no entries moved |

- The 182,472 extra bytes are the size of all 7,603 directory entries, where rule 2 allows a push a few. For an hour of Ints they were 449,552. The two pushes still took under 0.1 ms.
- `Shelf.get()` itself took 77 ms. Handing a vector of Ints the other way, out of an isolated task, took 60 ms for ten minutes and 402 ms for an hour, and its later pushes reallocated too.
- If the vector has an empty block when it's handed over, that block is then reallocated again and again as it fills, and no counter changes.

The language allows this copy even of a `unique` value (its SPEC.md, "Shared state"), but the package gives no warning of it. There was no copy from `tasks.map`, through a shared port within one task, between plain cores, or when the vector stayed in the port and the task called its methods.

### Bug: if items own memory, one pop of a single vector gives back half of all it held
**Input.** Keep one track as a List for each callback's buffer, and then empty it. This is the body of `main`:

```stet
var track = ChunkedVector<List<i32>>.new(), slowest = 0ms
for _ in 0..60 * 60 * 48_000 / 512 { track.push(List.filled(512, i32(1))) }  // An hour.

while track.size > 0 {
  start = Clock.monotonic()
  track.pop()
  slowest = max(slowest, Clock.monotonic() - start)
}

Console.print("{slowest}")
```

**Right answer.** The slowest pop doesn't depend on the length, by rule 9. README.md says about 16 MB at a time, or up to 96 MB, "however long the recording is".

**What it did.** The lump and the pause both grow with the length. The lump is the fall in resident memory, from a separate run.

| Recording | Held | Largest lump | Slowest pop, best of three runs |
|-|-:|-:|-:|
| 10 minutes | 114 MB | 71 MB | 1.9 ms |
| 30 minutes | 339 MB | 180 MB | 3.2 ms |
| 1 hour | 679 MB | 345 MB | 6.2 ms |
| 4 hours | 2,712 MB | 1,334 MB | 22 ms |

For an hour, it was at a size of 160,516 in every run. `truncate(size - 1)` pauses at the same place. So do Texts: 30 million of 44 bytes gave back 705 MB at once, in 14 ms.

Unlike the first review's bug, this needs only one vector, so a cure for that one may not reach it. A plain List of these buffers pauses just as long, so the owner may prefer to narrow rule 9. Today neither it nor README.md leaves out such items, and test/erasing.sh only has plain ones.

### Bug: wide plain items give back more at once than README.md says
**Input.** The same pushes and pops, with items of `[i32; 512]` or `[i32; 1024]` in place of Lists.

**Right answer.** At most 96 MB at a time, as above.

**What it did.** With 225,000 items, the largest lumps were 139 MB and 262 MB. They stop growing there: 900,000 of the wider ones gave 260 MB, and a slowest pop of 3.2 ms. So rule 9 holds, but README.md's figure is only true of small items.

### Known gap, for the owner to decide
- **A program that uses `tasks` may get nothing back when a vector is emptied.** README.md says that its allocator "may keep the memory for longer". Straight after the last pop, all 692 MB of an hour's Lists were still resident, and so were all 113 MB of ten minutes of `i32`. There was no long pause.

### What else was tried
All of it was from separate projects that import the package, and none of it found a fault.
- `stet release` of a program that makes every call, for 18 item types. They included floats, arrays, tuples, optionals, variants, recursive types, `Frozen`, and types with a `where` or a claim. Each took about half a minute or less.
- Four tasks appending and cutting one vector through a shared port, and tasks reading a `Frozen` one.
- Handing a vector to an isolated task and back after each of 5,000 pushes and 5,000 pops. Its items and counters matched those of one that stayed put.
- Recording again after some of 8 tracks were erased, cut or dropped, and repeated takes and undos, at up to 30 minutes. The slowest callback was 2 ms.
- Items of 1 MB, the iterator's own methods, and `next` after the end.
- Misuse, which the compiler refused: keeping a chunk across a cut, appending a vector's own chunk, editing two items at once, and items that borrow or must be finished.

JavaScript and WebAssembly builds weren't tried, and README.md's list of what's proved wasn't checked again.
