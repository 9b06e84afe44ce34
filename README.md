# chunked_vector
This package is a growable vector for code that can't wait while a list doubles and copies itself, such as an audio callback or a control loop. Its items live in blocks that grow with the square root of the size, and they never move. Its directory of blocks is rebuilt a few entries at a time, before it fills up.

Add it to a project with `stet add PATH_TO_THIS_FOLDER audio/chunked_vector`. Then put this in src/main.stet, and run it with `stet run`.

```stet
import audio/chunked_vector { ChunkedVector }

fn main() {
  var samples = ChunkedVector<Int>.new()
  for n in 0..1000 { samples.push(n) }
  samples.at(3) += 100
  last = samples.pop() else panic("it has 1,000 items")

  var total = 0
  for chunk in samples.chunks() { total += chunk.sum() }

  Console.print("{last} {total}")             // 999 498601
  Console.print("{samples.unused()}")         // Unused { item_slots: 25, directory_slots: 25 }
  Console.print("{samples.work().rebuilds}")  // 5

  var buffer = [-1, -2, -3, -4]
  start = samples.size
  samples.append(buffer)
  samples.edit_chunks_in(start, start + 2, (_, edit chunk) => chunk.fill(0))
  count = samples.read_into(start + 1, edit buffer)
  Console.print("{samples.size} {count} {buffer}")  // 1003 3 [0, -3, -4, -4]

  var removed = 0
  while samples.size > 900 { removed += samples.truncate(900) }  // A long cut takes several calls.
  Console.print("{samples.size} {removed}")  // 900 103
}
```

## Staying clear of pauses
1. **Use plain items.** If the items own memory, as Lists and Texts do, one pop may return half of all that memory to the system, which is a long pause. So keep the samples themselves in the vector, and move them with `append` and `take_into`.
2. **Finish a long cut over several callbacks.** `truncate` removes at most 65,536 items, so cut to the same length in each callback until `size <= length`. Outside a callback, use a loop as the example does.
3. **Use `tasks` to erase tracks out of step.** Otherwise, erasing one track after another can give back half of the program's memory in one call, which took 29 ms for 8 tracks of twenty minutes. An import alone isn't enough. If your program starts no tasks, add `import tasks`, and begin `main` with `_ = tasks.yield_now()`.
4. **Don't hand a vector to an isolated task, or back from one,** through a shared or locked port. The runtime would copy it. Leave it in the port, as "Sharing with an isolated task" shows.

The package bounds its own work, but not the allocator's or the system's. A push or a pop may allocate or free one block and one directory, and in some runs the slowest callback takes over 2 ms. So measure on your own target, and use a fixed buffer if your deadline allows no allocation at all. A JavaScript build has no bound on copying, since it can't reserve room.

## The calls
| Call | What it does |
|-|-|
| `ChunkedVector<T>.new()` | Makes an empty vector, and allocates its first block of 16 slots. |
| `push(item)` | Adds an item at the end. |
| `pop()` | Removes the last item and returns it, or none. |
| `truncate(length)` | Cuts the vector back toward a length by at most 65,536 items, and returns how many it removed. A length at or above the size changes nothing. |
| `size`, `is_empty()` | Say how many items it has. |
| `at(index)` | Returns an item, which you can change in place. |
| `get(index)`, `last()` | Do the same, but return none if there's no such item. |
| `chunks()`, `chunks_in(start, end)` | Go through all the items, or those from `start` up to `end`, as a slice for each block. |
| `edit_chunks_in(start, end, (index, edit chunk) => …)` | Gives a closure the same slices to change in place, each with the index of its first item. |
| `chunk_from(index)` | Returns the slice from an index to the end of its block, which you can change in place. |
| `append(buffer)` | Adds a copy of each of a buffer's items at the end. |
| `take_into(edit buffer)` | Removes as many items from the end as the buffer holds, or all if there are fewer, and returns how many. They go to the buffer's front in the vector's order. |
| `read_into(start, edit buffer)` | Copies items from `start` on to the buffer's front, until that's full or the vector ends, and returns how many. |
| `overwrite(start, buffer)` | Stores a buffer's items from `start` on, and appends those that run past the end. |
| `work()` | Counts the blocks allocated and released, the directory's rebuilds, and the entries that those moved and cleared. |
| `unused()` | Counts the item slots and directory slots that are allocated and empty. |
| `clone()` | Copies the vector. It's a unique type, so assigning it never does. |

A buffer is any slice of items that can be copied, and it may be empty. A start may be from 0 to the size, and an end from the start to the size. Any other start or end panics on your own line, as does a negative length or a bad index for `at` or `chunk_from`. `stet check` refuses one that's certain to be bad.

`truncate` works for any item, and runs their cleanups in no promised order. The compiler refuses a cut whose count is silently dropped, so write `_ = track.truncate(length)` if you go by the size.

A cut, or a call on a buffer or a range, takes time in proportion to its items. So does cloning, walking or dropping a whole vector. The other calls take constant time.

You can use the package under `must only panic explicitly` and `must terminate`, and rely there on the size after each call and on the counts that calls return. But `must not panic` refuses even `get`, and `claim never allocates` refuses `overwrite`, since it may append.

## Giving memory back
The vector releases each block on time, but the allocator decides when the system gets that memory, and a large lump is a long pause. These limits are for Linux. The first two only hold if you keep nothing else that was allocated while the vectors grew.

- **One vector of n plain items** gives back at most 96 MB in a call, plus the size of 65,536 + 4√n items, plus those that the call removes. For 225,000 items of 4 KB, that's 360 MB.
- **Up to 8 tracks of 32-bit samples that are recorded and erased in step** give back about 16 MB at a time, and at most 96 MB, however long they are. There's no such limit for more tracks or wider items.
- **If the items own memory,** one pop may give back half of all that they and the vector take up, plus the 96 MB.
- **With `tasks`,** tracks can be erased in any order. The allocator may keep freed memory for reuse, and gives it back from another thread. Meanwhile a full cut took up to 1.3 ms for tracks of ten minutes, and 3 ms for an hour. If your deadline is as short, remove at most 256 items in a callback, which took under 0.6 ms.

## Sharing with an isolated task
`tasks.isolated` has its own heap, so a vector that's passed into or out of it through a shared or locked port is copied. That takes about 60 ms for ten minutes of samples. The copy has the right items, but it has lost its reserved room. So a later push may move the last block's items or copy the whole directory, it asks for memory that no counter shows, and `unused()` reports room that isn't there.

Instead, leave the vector in the port and call its methods. A panic in such a method ends the program, so test an index there, or use `get`. A task that only reads can just capture the vector.

```stet
import audio/chunked_vector { ChunkedVector }
import tasks

shared port Recorder = Deck { push, eject }
type Deck { track: ChunkedVector<i32> }
fn Deck.push(edit self, sample: i32) { @track.push(sample) }
fn Deck.eject(edit self) -> ChunkedVector<i32> { replace(edit @track, ChunkedVector.new()) }

fn main() {
  var track = ChunkedVector<i32>.new()
  for _ in 0..48_000 { track.push(0) }
  with Recorder = Deck { track } {
    tasks.isolated(() => for _ in 0..4000 { Recorder.push(1) })
    track = Recorder.eject()  // This is outside the isolated task, so it makes no copy.
  }

  Console.print("{track.size}")  // 52000
}
```

To restore a vector that was copied, write `track = track.clone()` in the task that will use it. That takes about 0.2 s for ten minutes, so do it outside a callback, and its counters start again. If the items can't be copied, pop them all onto a List, and from there into a new vector.

## Speed
These are nanoseconds for each item, on a shared Linux x86-64 machine where times vary by a third. The first table is for 10 million Ints, and the second for a minute of 32-bit samples.

| bench/main.stet | Push | Pop | Index in order | Index at random | Walk |
|-|-:|-:|-:|-:|-:|
| ChunkedVector | 3.3 | 2.2 | 2.7 | 22 | 0.9 |
| List | 2.5 | 1.4 | 0.8 | 11 | 0.8 |

| bench/buffers.stet | Append | Read | Overwrite | Take | Cut |
|-|-:|-:|-:|-:|-:|
| By buffers of 256 | 0.20 | 0.14 | 0.17 | 0.20 | 0.09 |
| A sample at a time | 0.21 | 1.0 | 1.1 | 1.4 | 0.81 |

So use buffers or chunks in a hot loop, and not `at`. That matters more in JavaScript, where `at` takes about 100 ns.

`sh bench/callbacks.sh` finds the slowest callback for 8 tracks at 48 kHz. A callback of 64 samples has 1.33 ms.

| Slowest callback | 1 minute | 10 minutes | 20 minutes | 20 minutes, with `tasks` |
|-|-:|-:|-:|-:|
| Recording | 0.1 ms | 0.3 ms | 0.3 to 0.7 ms | 0.3 ms |
| Erasing together, by 64 pops from each | 0.2 ms | 0.7 ms | 0.2 ms | 0.1 ms |
| Erasing together, by cutting each to 0 | 1.6 ms | 0.6 ms | 0.8 ms | 0.6 ms |
| Erasing in turn, by 64 pops | 1.6 ms | 18 ms | 29 ms | 0.05 ms |

## What's proved
- **You get back what you put in.** A push adds its item at the end, a pop returns the last one, and neither changes another. A clone has the same items. `get` and `last` return what `at` does, or none just when there's no such item. Storing an item in place changes no other, nor the size or the counters.
- **A walk gives each item of its range once, in order, and no other.** Each slice runs to the end of its block or of the range, and none is empty. `chunk_from` gives the rest of a block. If its closure doesn't fail, `edit_chunks_in` shows it the same items under their own indexes, keeps what it stores, and changes nothing else.
- **`append`, `take_into` and `truncate` leave the vector just as single pushes or pops would,** down to the counters. A cut removes 65,536 items, or fewer if that reaches the length. It never touches an item before the length, and its count is how much the size fell.
- **`take_into`, `read_into` and `overwrite` copy the right items,** and change no others in the buffer or the vector. An `overwrite` that stays within the size leaves the counters alone.
- **A push or a pop moves or clears at most 8 directory entries,** and `work()` counts them. It reserves room only when `work()` counts a block or a rebuild, and at most 3√n + 16 slots at a time for n items. An index always has the same block and offset, and no block or directory outgrows its recorded room.
- **`unused()` reports at most max(32, 4√n) item slots and 11√n + 8 directory slots.** A shrinking vector rebuilds its directory at least once for every 65,536 items and one block that it loses.
- **An empty block is released only when a second one empties.** While the size stays between some n and n + 16, at most one block is allocated, and at most one rebuild begins.
- **Reading never allocates or frees,** in a native build. That covers `at`, `get`, `last`, `chunk_from`, `chunks` and the counters, and for Ints also `read_into`, `chunks_in` and `edit_chunks_in`.
- **A valid push, pop, cut, read, edit or call on a buffer ends and doesn't panic,** unless your closure does. Going past 2^56 items stops the program as if memory had run out. `at` never returns for a bad index, and nor does any call for a bad start, end or length.

The proofs don't see real memory or time, or a handover's copy. They assume that memory doesn't run out, and that no counter passes 2^63. They cover the item types and closures that this folder uses, and those on `get`, `last`, edits, ranges, panics, ending, allocating and staying between n and n + 16 cover only Ints or Texts.

Your program may prove the vector's invariants again for its own item types, which takes several seconds for each. It doesn't repeat the proof that calls don't panic, so `stet add` still counts the package's guards and its one `panic`. `stet needs` lists one opt-out, `out_of_memory`, for the limit of 2^56.

## What's only tested
- The counters match the real heap, no block is reallocated, and `unused()` leaves out no directory slots (test/heap.stet).
- A call asks for no memory but what the counters show, and at most one copy of each item that owns memory (tests/allocations.tests).
- A call does no other work that grows with the size, by the runtime's count of steps (tests/steps.tests).
- Memory goes back within the limits above (test/erasing.sh and test/erasing_with_tasks.sh). No test reads the clock.
- A cut copies no item, and each item is dropped once (tests/allocations.tests and tests/cleanups.tests).
- An `overwrite` that appends has the counters of single pushes, and `edit_chunks_in` has the slices of `chunks_in` (tests/same_as_single.tests). What it leaves when its closure fails is in tests/buffers.tests.
- The exact counters are those of a plain, untuned vector (tests/same_as_plain.tests), and a clone's are a new vector's (tests/costs.tests). `new` and `clone` don't reach the package's `panic`.
- A vector that stays in a port isn't copied, and a copied one can be restored (tests/handover.tests).
- A bad argument is blamed on your line, the examples here run as shown, and a program that makes every call can be released (test/importer.sh).

## Where things are
| Path | What it holds |
|-|-|
| chunked_vector.stet | The vector and its main calls. Its parts chunks.stet and buffers.stet have the calls on chunks and on buffers. |
| layout.stet, directory.stet, slot_limit.stet | Where an index lives, the directory of blocks, and the stop at 2^56 slots. |
| proved.stet, proofs/ | The laws that callers rely on, and the lemmas, slow models and saved searches behind the claims. `stet prove --thorough` proves them. |
| tests/, and each .tests file | The tests that `stet test` runs, and their helpers. |
| test/ | Scripts that check built programs and real memory. `stet test --scripts` runs them too. |
| demo/, bench/ | A small recorder and the benchmarks. Build one with `stet build demo/main.stet -o tmp/demo`. |
