# chunked_vector
A growable vector for code that can't wait while a list doubles and copies itself, such as an audio callback or a control loop. Items live in blocks that grow with the square root of the size, and never move. The directory of blocks is rebuilt a few entries at a time, before it fills up.

Add it to a project with `stet add PATH_TO_THIS_FOLDER audio/chunked_vector`, and then:

```stet
import audio/chunked_vector { ChunkedVector }

fn main() {
  var samples = ChunkedVector<Int>.new()
  for n in 0..1000 { samples.push(n) }
  samples.at(3) += 100
  last = samples.pop() else panic("it has 1,000 items")

  var total = 0
  for chunk in samples.chunks() { total += chunk.sum() }

  Console.print("{last} {total}")             // 999 498601
  Console.print("{samples.unused()}")         // Unused { item_slots: 25, directory_slots: 25 }
  Console.print("{samples.work().rebuilds}")  // 5
}
```

| Call | What it does |
|-|-|
| `ChunkedVector<T>.new()` | Makes an empty vector, and allocates its first block of 16 slots. |
| `size`, `is_empty()` | Say how many items it has. |
| `push(item)` | Adds an item at the end. |
| `pop()` | Removes the last item and returns it, or none. |
| `at(index)` | Returns an item, which you can change in place. It panics if there's none. |
| `get(index)`, `last()` | The same, but return none if there's none. |
| `chunks()` | Goes through the items in order, as a slice for each block. |
| `chunk_from(index)` | Returns the slice from an index to the end of its block, which you can change in place. It panics as `at` does. |
| `work()` | Counts the blocks allocated and released, the directory's rebuilds, and the entries that those moved and cleared. |
| `unused()` | Counts the item slots and directory slots that are allocated and empty. |
| `clone()` | Copies the vector. It's a unique type, so it's never copied unless you ask. |

Each call takes constant time, apart from `clone`, walking all the chunks, and dropping the vector. demo/main.stet records and edits some sound. Build it with `stet build demo/main.stet -o tmp/demo`.

## What's proved
- A push adds its item at the end, a pop returns the last one, and neither changes any other item. A clone has the same items.
- The chunks hold every item once, in order, and none is empty.
- A push or a pop moves or clears at most 8 directory entries, as its counters count them. Whatever the order of calls, that's enough to finish each rebuild before the directory runs out of room.
- An index always has the same block and offset, and no block or directory ever holds more than the capacity that's recorded for it.
- With n items, `unused()` reports at most max(32, 4√n) item slots and 11√n + 8 directory slots, whether the vector is growing or shrinking.
- There's at most one empty block, and one is released only when a second empties. While the size stays between some n and n + 16, at most one block is allocated.

The proofs are checked for the item types that this folder uses, such as Int. A program that imports the package proves its invariants again for its own types, which takes a few seconds.

## What's only tested
- **That the counters match real memory, and that no block is reallocated.** A proof can't see a List's capacity. So test/heap.stet takes an optimized native build to 20 million items and back, and compares the heap with the counters after every call. A JavaScript build manages capacity in its own way, and isn't checked.
- `get`, `last`, and edits made in place, by comparing the vector with a List.
- That calls don't panic, and that going back and forth doesn't keep rebuilding the directory.

Indexes and arithmetic are also checked at run time.

## Speed, and the pauses that remain
These are from bench/main.stet, with 10 million Ints on one Linux x86-64 machine.

| | ChunkedVector | List |
|-|-:|-:|
| Push | 2 to 7 ns | 2 to 8 ns |
| Pop | 3 ns | 0.7 ns |
| Index, in order | 4 ns | 0.5 ns |
| Index, at random | 29 ns | 11 ns |
| Walk, for each item | 0.6 ns | 0.5 ns |

So use `chunks()` or `chunk_from` in a hot loop, and not `at`.

The package bounds its own work, but not the allocator's or the system's. A push or a pop may allocate or free one block and one directory. On that machine, the slowest push of a run usually took about 0.3 ms, mostly waiting for fresh pages, and in some runs a few ms. While emptying 800 MB, a few pops took up to 3 ms, as the allocator gave memory back. A List's slowest push was no worse there, so measure on your own target. If your deadline allows no allocation at all, use a fixed buffer.
