# chunked_vector
A growable vector for code that can't wait while a list doubles and copies itself, such as an audio callback or a control loop. Items live in blocks that grow with the square root of the size, and never move. The directory of blocks is rebuilt a few entries at a time, before it fills up.

Add it to a project with `stet add PATH_TO_THIS_FOLDER audio/chunked_vector`, and then:

```stet
import audio/chunked_vector { ChunkedVector }

fn main() {
  var samples = ChunkedVector<Int>.new()
  for n in 0..1000 { samples.push(n) }
  samples.at(3) += 100
  last = samples.pop() else panic("it has 1,000 items")

  var total = 0
  for chunk in samples.chunks() { total += chunk.sum() }

  Console.print("{last} {total}")             // 999 498601
  Console.print("{samples.unused()}")         // Unused { item_slots: 25, directory_slots: 25 }
  Console.print("{samples.work().rebuilds}")  // 5

  var buffer = [-1, -2, -3, -4]
  start = samples.size
  samples.append(buffer)
  samples.edit_chunks_in(start, start + 2, (_, edit chunk) => chunk.fill(0))
  count = samples.read_into(start + 1, edit buffer)
  Console.print("{samples.size} {count} {buffer}")  // 1003 3 [0, -3, -4, -4]

  var removed = 0
  while samples.size > 900 { removed += samples.truncate(900) }  // A long cut takes several calls.
  Console.print("{samples.size} {removed}")  // 900 103
}
```

| Call | What it does |
|-|-|
| `ChunkedVector<T>.new()` | Makes an empty vector, and allocates its first block of 16 slots. |
| `size`, `is_empty()` | Say how many items it has. |
| `push(item)` | Adds an item at the end. |
| `pop()` | Removes the last item and returns it, or none. |
| `truncate(length)` | Cuts the vector back toward a length. It drops at most 65,536 items from the end, and returns how many. A length at or above the size changes nothing, and a negative one panics as `at` does. |
| `at(index)` | Returns an item, which you can change in place. It panics if there's none. |
| `get(index)`, `last()` | The same, but return none if there's none. |
| `chunks()` | Goes through the items in order, as a slice for each block. |
| `chunk_from(index)` | Returns the slice from an index to the end of its block, which you can change in place. It panics as `at` does. |
| `append(buffer)` | Adds a copy of each of a buffer's items at the end. |
| `take_into(edit buffer)` | Removes as many items from the end as the buffer holds, or all if there are fewer, and returns how many. It copies them to the buffer's front in the vector's order, so appending them puts them back. |
| `read_into(start, edit buffer)` | Copies items from `start` on to the buffer's front, until that's full or the vector ends, and returns how many. |
| `overwrite(start, buffer)` | Stores a buffer's items from `start` on, and appends those that run past the end. |
| `chunks_in(start, end)` | Goes through the items from `start` up to `end`, as a slice for each block, cut to the range. |
| `edit_chunks_in(start, end, (index, edit chunk) => …)` | Gives a closure the same slices to change in place, each with the index of its first item. |
| `work()` | Counts the blocks allocated and released, the directory's rebuilds, and the entries that those moved and cleared. |
| `unused()` | Counts the item slots and directory slots that are allocated and empty. |
| `clone()` | Copies the vector. It's a unique type, so it's never copied unless you ask, or pass it to or from an isolated task (see "Sharing with an isolated task"). |

A buffer is any slice, such as an array, a List or a part of one, and may be empty. The four calls that take one need items that can be copied. `take_into` and `read_into` leave the rest of the buffer as it was. A start may be from 0 to the size, and an end from the start to the size. Anything else panics as `at` does, even with an empty buffer.

A long cut stops short of its length, so that it doesn't give all its memory back at once. To finish it, cut to the same length in each callback until `size <= length`. Outside a callback, use a loop as the example does, which `must terminate` accepts. The compiler refuses a cut whose count is silently dropped, so write `_ = track.truncate(length)` if you go by the size. `truncate` works for any item, and copies none. If items have cleanups, it runs them in no promised order.

A cut, or a call on a buffer or a range, takes time in proportion to its items. The others take constant time, apart from `clone`, walking all the chunks, and dropping the vector. demo/main.stet records, plays and punches in some sound by buffers, and cuts it back. Build it with `stet build demo/main.stet -o tmp/demo`.

## What's proved
Of the items:
- A push adds its item at the end, a pop returns the last one, and neither changes any other item. A clone has the same items.
- `get` and `last` return what `at` does, and return none just when there's no such item. `at` never returns an item for an index that's outside the vector.
- Storing an item through `at`, `get`, `last` or `chunk_from` changes that item and no other, and leaves the size and the counters alone.
- The chunks hold every item once, in order, and none is empty. A `for` over them ends. `chunk_from` gives the items from its index to the end of that block.
- No push, pop or read panics, unless you give `at` or `chunk_from` a bad index.
- A push or a pop always ends. A push onto 2^56 items stops the program as if memory had run out, and no other push or pop does that while there's memory.

Of the work and the space:
- A push or a pop moves or clears at most 8 directory entries, and `work()` counts them, and each rebuild. Whatever the order of calls, a rebuild finishes before the directory runs out of room.
- An index always has the same block and offset. No block or directory holds more than the room that's recorded for it.
- A push or a pop reserves room just as often as `work()` counts a new block or a rebuild. With n items, it reserves at most 3√n + 16 slots at a time.
- With n items, `unused()` reports at most max(32, 4√n) item slots and 11√n + 8 directory slots, whether the vector is growing or shrinking. That its count of directory slots isn't too low is only tested.
- There's at most one empty block, and one is released only when a second empties. While the size stays between some n and n + 16, at most one block is allocated, and at most one rebuild begins.
- A shrinking vector rebuilds its directory at least once for every 65,536 items and one block that it loses. That's meant to let the allocator give memory back, but it isn't proved to.
- In a native build, `at`, `get`, `last`, `chunk_from`, `chunks`, `work` and `unused` never allocate or free. Nor do `read_into`, `chunks_in` and `edit_chunks_in`, for Ints.

Of buffers, ranges and cuts:
- `append`, `take_into` and `truncate` leave the vector just as the same pushes or pops would, with the same items, counters and unused slots.
- `truncate` never removes or changes an item before the length that you give, and its count is exactly how much the size fell. It removes 65,536 items, or fewer if that reaches the length. A length at or above the size changes nothing at all.
- `take_into` and `read_into` return the right count, put just those items at the front of the buffer in order, and leave the rest of it alone.
- `overwrite` puts each of the buffer's items at its index, changes no other, and grows the vector by just what runs past the end. If nothing does, the counters stay as they were. That they otherwise match single pushes is only tested.
- The slices of `chunks_in` hold each item of the range once, in order, and no other. None is empty, and each runs to the end of its block or of the range.
- If its closure doesn't fail, `edit_chunks_in` shows it each item of the range once, in order, under its own index, and keeps what it stores. It changes no item outside the range, and leaves the size and the counters alone. What it leaves when the closure fails is only tested, and so is that its slices are those of `chunks_in`.
- None of these calls returns for a bad start or end, or a negative length. Otherwise each one ends and doesn't panic, unless your closure does or you go past 2^56 items.

Where the proofs stop:
- They don't see real memory or time, or the copy that's made in a handover to an isolated task. That a push or a pop allocates nothing but the room that it counts is only tested. So is all that `append`, `overwrite`, `take_into` and `truncate` allocate and copy on their way to the right result. Your own `claim never allocates` will refuse `overwrite` even within the size, since it may append.
- They assume that memory doesn't run out, and that no counter passes 2^63.
- They're checked for the item types and closures that this folder uses. The rules on `get`, `last`, edits, ranges, panics, ending and staying between n and n + 16 are proved for Ints, and the one on allocating in single reads for Texts. Your program proves the vector's invariants again for its own item types, which takes several seconds for each.
- Your program doesn't repeat the proof that calls don't panic. So `stet add` and a release's report still count the package's guards, and its one call of `panic`, which no call reaches. `stet needs` lists one opt-out, `out_of_memory`, for the limit of 2^56.
- You can use the package under `must only panic explicitly` and `must terminate`, and rely there on the size after each call, and on the counts that `take_into`, `read_into` and `truncate` return. But `must not panic` refuses `push`, `pop` and even reads such as `get`.

## What's only tested
- **That the counters match real memory, and that no block is reallocated.** test/heap.stet compares the heap with the counters after every call, in an optimized native build. It goes to 20 million Ints and back, and wanders up and down with bytes, wide records and items that own memory. It also grows clones, drops vectors, and grows 4,000 small ones side by side. A JavaScript build gives no such promise, and the bound on copying doesn't hold there. It can't reserve room in the directory or in a block of Ints, so the engine may copy one as it grows.
- **That a push or a pop of Ints asks for no memory but what the counters show.** tests/allocations.tests counts the bytes that each call asks for, up to 30 million items and back, even if it frees as many.
- **That emptying a vector gives its memory back a little at a time,** within the limits under "Giving memory back". On Linux, test/erasing.sh reads the resident memory as it erases up to 8 tracks together, in recordings of up to 20 minutes and drawn sessions of up to 1 GB. What's still to be given back has to stay under a limit that doesn't depend on the length, and a callback that cuts every track may give back 96 MB at most. It also checks the limit for plain items, at sizes from 1 byte to 1 MB, and the one for items that own memory, on up to two hours of Lists.
- **That with `tasks`, tracks can be cleared in any order.** test/erasing_with_tasks.sh empties 2 and 8 tracks of up to 20 minutes in turn, and drawn numbers of tracks in drawn orders, by pops and by cuts. The resident memory may fall by 96 MB at most, and a second recording has to reuse what was kept. No test reads the clock.
- **That a push or a pop does no other work that grows with the size.** By the runtime's own count of steps, the slowest is the same up to 300,000 items as up to 5,000.
- **That a call on a buffer or a range asks for no other memory, and does no work that grows with the size.** In tests/allocations.tests it asks for the same bytes as single pushes or pops, and at most one copy of each item that owns memory. test/heap.stet and test/erasing.sh run buffers too. By the count of steps, each item costs at most twice the slowest push or pop, up to 300,000 items.
- **That a cut drops each removed item once, frees what it owned and copies none.** tests/cuts.tests records the items' cleanups, and test/heap.stet reads the heap. In tests/allocations.tests a cut asks for the same bytes as single pops. By the count of steps, each item costs at most twice the slowest pop, up to 300,000 items, and cutting Ints costs no more than taking them by buffers. No cut takes more steps than 65,536 pops, up to 10 million items.
- **That a vector in a shared port isn't copied, and that a copied one can be restored.** tests/handover.tests counts the bytes for the ways under "Sharing with an isolated task", and test/heap.stet checks each of 4,000 pushes from such a task.
- That any mix of cuts and calls on buffers and ranges gives the same items and counters as single calls, for Ints and Texts, in tests/same_as_single.tests. test/long_recording.stet compares appending, taking and cutting over 28.8 million samples.
- That `new` and `clone` don't reach the package's one `panic`. Their guards are proved. test/importer.sh checks that there's no second `panic`.
- That the items, chunks and counters are exactly those of the plain, untuned vector in tests/plain_vector.tests, and that a clone's counters are a new vector's.
- What an importer sees, by test/importer.sh. A bad index is blamed on the caller's own line, `stet check` of the first example reports no guard in the package and no loop that may not end, and a program that makes every call, or loops until a vector is full, empty or cut to a length, can be released. One that silently drops a cut's count is refused.

The index that you give `at` or `chunk_from`, like a start, an end or a cut's length, is checked at run time, unless the compiler proves it. `stet check` refuses one that's certain to be bad, such as `samples.at(samples.size)`.

## Speed, and the pauses that remain
These are from bench/main.stet, with 10 million Ints on one shared Linux x86-64 machine, where times vary by a third between runs.

| | ChunkedVector | List |
|-|-:|-:|
| Push | 3.3 ns | 2.5 ns |
| Pop | 2.2 ns | 1.4 ns |
| Index, in order | 2.7 ns | 0.8 ns |
| Index, at random | 22 ns | 11 ns |
| Walk, for each item | 0.9 ns | 0.8 ns |

So use buffers or chunks in a hot loop, and not `at`. That matters more in a JavaScript build, where `at` takes about 100 ns.

bench/buffers.stet times buffers of 256 32-bit samples, and cuts of as many, in nanoseconds for each sample. These are the best of six runs. The List keeps its memory from one round to the next, and is copied by `extend` and `copy_from`.

| Recording | | Append | Read | Overwrite | Take | Cut |
|-|-|-:|-:|-:|-:|-:|
| 1 second | By buffers | 0.27 | 0.06 | 0.10 | 0.19 | 0.12 |
| | A List | 0.08 | 0.04 | 0.06 | 0.04 | 0.00 |
| | A sample at a time | 0.29 | 1.0 | 1.0 | 1.1 | 0.81 |
| 1 minute | By buffers | 0.20 | 0.14 | 0.17 | 0.20 | 0.09 |
| | A List | 0.18 | 0.14 | 0.17 | 0.12 | 0.00 |
| | A sample at a time | 0.21 | 1.0 | 1.1 | 1.4 | 0.81 |
| 10 minutes | By buffers | 0.47 | 0.25 | 0.38 | 0.58 | 0.30 |
| | A List | 0.30 | 0.18 | 0.26 | 0.17 | 0.00 |
| | A sample at a time | 0.47 | 1.2 | 1.2 | 1.7 | 1.1 |

Appending, taking and cutting also allocate or release each block, and rebuild the directory, as single calls do. That shows most in a short recording, whose blocks are no longer than a buffer. It's also why appending gains the least over single calls.

A cut of 65,536 samples takes 0.02 to 0.05 ms on average, and more when the allocator gives memory back. If each callback cuts 8 tracks to 0, ten minutes are gone after 440 callbacks.

Two more benchmarks time whole programs. bench/recorder.stet records, plays, edits and erases 8 tracks of ten minutes, which are 922 MB of samples. bench/control.stet runs 10 million ticks on up to 100,000 records, which are 3.2 MB.

| | Whole run | Peak memory | Slowest callback or tick, in a typical run |
|-|-:|-:|-|
| Recorder | 3 to 5 s | 931 MB | 0.9 ms while recording, and 0.9 ms while erasing |
| Control loop | 0.6 to 0.8 s | 3.3 MB | 0.1 ms |

Those slowest times include the machine's noise. `sh bench/callbacks.sh` leaves it out, by taking each callback's least time over five runs. It records 8 tracks of 32-bit samples at 48 kHz, 64 samples to each in a callback, which has 1.33 ms. Then it erases them.

| Slowest callback | 1 minute | 10 minutes | 20 minutes | 20 minutes, with `tasks` |
|-|-:|-:|-:|-:|
| Recording | 0.1 ms | 0.3 ms | 0.3 to 0.7 ms | 0.3 ms |
| Erasing together, by 64 pops from each | 0.2 ms | 0.7 ms | 0.2 ms | 0.1 ms |
| Erasing together, by cutting each to 0 | 1.6 ms | 0.6 ms | 0.8 ms | 0.6 ms |
| Erasing in turn, by 64 pops | 1.6 ms | 18 ms | 29 ms | 0.05 ms |

The package bounds its own work, but not the allocator's or the system's. A push or a pop may allocate or free one block and one directory, and a cut or a call with a buffer does what all of its pushes or pops would. Most of the recorder's callbacks take 1 or 2 µs. The slowest wait for the system to supply a fresh 2 MB page, or for the allocator to give memory back, and in some runs they take over 2 ms.

A List that grows waits for pages too, so measure on your own target. If your deadline allows no allocation at all, use a fixed buffer.

## Giving memory back
The vector releases each block on time, but the allocator decides when the system gets that memory, and a large lump is a long pause. These figures are for Linux.

**One vector of n plain items gives back at most 96 MB in a call, plus the size of 65,536 + 4√n items, plus those that the call removes.** That's for any size of item, if you keep nothing else that was allocated as it grew. Released blocks wait below the directory until it moves, which it does for every 65,536 items. So with 225,000 items, the limit for a pop is 228 MB if they're 2 KB each, and 360 MB if they're 4 KB.

**Up to 8 tracks of 32-bit samples that are recorded and erased in step** give back about 16 MB at a time, and at most 96 MB, however long the recording is. That's slowest near the end of an erasing, since the heap's first 32 MB are in small pages. With more tracks or wider items, there's no such figure: 16 tracks of 64-byte items gave back 681 MB at once.

**Tracks that are cleared one after another pause, unless the program uses `tasks`.** The allocator only gives back the top of its heap as it goes. Memory that's freed below something still in use waits until there's about as much of it as there is in use, and then it goes in one call. So a single pop or cut can give back about half of all that the program held: 631 MB for 8 tracks of twenty minutes. Anything else that you allocate during a recording, and keep, holds back the blocks below it in the same way.

No package can prevent that and keep the other promises here. Plain Lists of the blocks' size do the same, with no vector or directory among them. Blocks would have to be about 16 MB to go back singly, and closing the gaps would move items. A package could force the other allocator on your whole program, but without your own tasks that one gave nothing back at all.

**To clear tracks in any order, use `tasks`.** An import alone isn't enough. If your program starts no tasks, add `import tasks`, and begin `main` with `_ = tasks.yield_now()`. The program then has another allocator, which may keep freed memory for reuse, and gives it back from another thread a few seconds later. While that thread is busy, a cut of 65,536 took up to 1.3 ms for tracks of ten minutes, and 3 ms for an hour. So if your deadline is as short, remove at most 256 items in a callback, which took under 0.6 ms even for an hour.

**Memory that items own isn't covered.** Those limits are for the vector's own blocks and directory. If the items are Lists or Texts, one pop may give back half of all the memory that they and the vector take up, plus the 96 MB, just as with a plain List. An hour of sound in Lists of 512 samples gave back 345 MB in 5 ms. So use plain items in a callback: keep the samples themselves in the vector, and move them with `append` and `take_into`.

## Sharing with an isolated task
**Don't pass a vector through a shared or locked port, into or out of `tasks.isolated`.** That task has its own heap, so the runtime copies the vector, unique or not, which takes about 60 ms for ten minutes of samples. The copy has the right items, but has lost the room that was reserved in its lists. So a later push or append may reallocate the last block, and so move its items, or copy the whole directory. It then asks for memory that no counter shows, and `unused()` reports room that isn't there. The proofs don't see that. The package can't detect the copy, and could only refuse it by keeping vectors out of every port.

**Leave the vector in the port, and call its methods.** Then only their arguments and results are copied. A panic in such a method ends the program, so test an index there, or use `get`. A task that only reads can just capture the vector.

```stet
import audio/chunked_vector { ChunkedVector }
import tasks

shared port Recorder = Deck { push, eject }
type Deck { track: ChunkedVector<i32> }
fn Deck.push(edit self, sample: i32) { @track.push(sample) }
fn Deck.eject(edit self) -> ChunkedVector<i32> { replace(edit @track, ChunkedVector.new()) }

fn main() {
  var track = ChunkedVector<i32>.new()
  for _ in 0..48_000 { track.push(0) }
  with Recorder = Deck { track } {
    tasks.isolated(() => for _ in 0..4000 { Recorder.push(1) })
    track = Recorder.eject()  // This is outside the isolated task, so it makes no copy.
  }

  Console.print("{track.size}")  // 52000
}
```

**To restore a vector that was copied,** write `track = track.clone()`, in the task that will use it. That takes about 0.2 s for ten minutes, so do it outside a callback. Its counters start again. If the items can't be copied, pop them all onto a List, and then pop them from there into a new vector.
