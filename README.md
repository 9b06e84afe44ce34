# chunked_vector
A growable vector for code that can't wait while a list doubles and copies itself, such as an audio callback or a control loop. Items live in blocks that grow with the square root of the size, and never move. The directory of blocks is rebuilt a few entries at a time, before it fills up.

Add it to a project with `stet add PATH_TO_THIS_FOLDER audio/chunked_vector`, and then:

```stet
import audio/chunked_vector { ChunkedVector }

fn main() {
  var samples = ChunkedVector<Int>.new()
  for n in 0..1000 { samples.push(n) }
  samples.at(3) += 100
  last = samples.pop() else panic("it has 1,000 items")

  var total = 0
  for chunk in samples.chunks() { total += chunk.sum() }

  Console.print("{last} {total}")             // 999 498601
  Console.print("{samples.unused()}")         // Unused { item_slots: 25, directory_slots: 25 }
  Console.print("{samples.work().rebuilds}")  // 5
}
```

| Call | What it does |
|-|-|
| `ChunkedVector<T>.new()` | Makes an empty vector, and allocates its first block of 16 slots. |
| `size`, `is_empty()` | Say how many items it has. |
| `push(item)` | Adds an item at the end. |
| `pop()` | Removes the last item and returns it, or none. |
| `at(index)` | Returns an item, which you can change in place. It panics if there's none. |
| `get(index)`, `last()` | The same, but return none if there's none. |
| `chunks()` | Goes through the items in order, as a slice for each block. |
| `chunk_from(index)` | Returns the slice from an index to the end of its block, which you can change in place. It panics as `at` does. |
| `work()` | Counts the blocks allocated and released, the directory's rebuilds, and the entries that those moved and cleared. |
| `unused()` | Counts the item slots and directory slots that are allocated and empty. |
| `clone()` | Copies the vector. It's a unique type, so it's never copied unless you ask. |

Each call takes constant time, apart from `clone`, walking all the chunks, and dropping the vector. demo/main.stet records and edits some sound. Build it with `stet build demo/main.stet -o tmp/demo`.

## What's proved
- A push adds its item at the end, a pop returns the last one, and neither changes any other item. A clone has the same items.
- `at` never returns an item for an index that's outside the vector.
- The chunks hold every item once, in order, and none is empty.
- A push or a pop moves or clears at most 8 directory entries, as its counters count them. Whatever the order of calls, that's enough to finish each rebuild before the directory runs out of room.
- An index always has the same block and offset, and no block or directory ever holds more than the capacity that's recorded for it.
- With n items, `unused()` reports at most max(32, 4√n) item slots and 11√n + 8 directory slots, whether the vector is growing or shrinking.
- There's at most one empty block, and one is released only when a second empties. While the size stays between some n and n + 16, at most one block is allocated.

The proofs are checked for the item types that this folder uses, such as Int. A program that imports the package proves its invariants again for its own types, which takes a few seconds.

## What's only tested
- **That the counters match real memory, and that no block is reallocated.** A proof can't see a List's capacity. So test/heap.stet takes an optimized native build to 20 million items and back, and compares the heap with the counters after every call. A JavaScript build manages capacity in its own way, and isn't checked.
- `get`, `last`, and edits made in place, by comparing the vector with a List.
- That the items, chunks and counters are exactly those of the plain, untuned vector in tests/plain_vector.tests.
- That calls don't panic, and that going back and forth doesn't keep rebuilding the directory.

Indexes and arithmetic are also checked at run time.

## Speed, and the pauses that remain
These are from bench/main.stet, with 10 million Ints on one shared Linux x86-64 machine, where times vary by a third between runs.

| | ChunkedVector | List |
|-|-:|-:|
| Push | 3.3 ns | 2.5 ns |
| Pop | 2.2 ns | 1.4 ns |
| Index, in order | 2.7 ns | 0.8 ns |
| Index, at random | 22 ns | 11 ns |
| Walk, for each item | 0.9 ns | 0.8 ns |

So use `chunks()` or `chunk_from` in a hot loop, and not `at`. That matters more in a JavaScript build, where `at` takes over 100 ns.

Two more benchmarks time whole programs. bench/recorder.stet records, plays, edits and erases 8 tracks of ten minutes, which are 922 MB of samples. bench/control.stet runs 10 million ticks on up to 100,000 records, which are 3.2 MB.

| | Whole run | Peak memory | Slowest callback or tick, in a typical run |
|-|-:|-:|-|
| Recorder | 4 to 5 s | 931 MB | 1.2 ms while recording, and 2.1 ms while erasing |
| Control loop | 0.6 to 0.8 s | 3.3 MB | 0.1 ms |

The package bounds its own work, but not the allocator's or the system's. A push or a pop may allocate or free one block and one directory. Most of the recorder's callbacks take 1 or 2 µs. The slowest wait for the system to supply a fresh 2 MB page, or for the allocator to give back hundreds of megabytes at once, and in some runs they take over 3 ms. A List that grows waits for pages too, so measure on your own target. If your deadline allows no allocation at all, use a fixed buffer.
