// Compares the counters with the real heap, in an optimized build. The counters only record what
// the vector asked for, so they'd miss a List that outgrew its room and copied itself.
import chunked_vector { ChunkedVector }
import runtime
import tasks

const peak_size = 20_000_000
const item_bytes = 8
const entry_bytes = 24

// The allocator adds a header to each allocation. It takes those of up to 1 KB from batches, and
// may keep them once they're freed. Those are the blocks of the first 16,384 items.
const header_bytes = 32
const batched_items = 16_384
const batch_bytes = 32 << 10

data Reading { heap_bytes: Int, counted_bytes: Int, allocations: Int }

fn Reading.excess(self) -> Int { @heap_bytes - @counted_bytes }

fn bytes_left() -> Int {
  runtime.read(:memory_left) else panic("the task has a memory limit")
}

fn read(vector: ChunkedVector<Int>, left_at_start: Int) -> Reading {
  work = vector.work()
  unused = vector.unused()
  blocks = work.blocks_allocated - work.blocks_released
  Reading {
    heap_bytes: left_at_start - bytes_left(),
    counted_bytes: (vector.size + unused.item_slots) * item_bytes
      + blocks * (entry_bytes + header_bytes)
      + unused.directory_slots * entry_bytes,
    allocations: work.blocks_allocated + work.rebuilds,
  }
}

fn compare(before: Reading, after: Reading, size: Int) {
  if after.heap_bytes > before.heap_bytes and after.allocations == before.allocations {
    panic("at size {size}, an allocation wasn't counted: {before} became {after}")
  }

  if not (-batch_bytes <= after.excess() <= batched_items * item_bytes + batch_bytes) {
    panic("at size {size}, the heap isn't what the counters say: {after}")
  }

  // Past the batches, a call can only be off by a header, and by the entry of a block that's held
  // outside the directory.
  if size > batched_items and (after.excess() - before.excess()).abs() > 2 * header_bytes {
    panic("at size {size}, the heap didn't change as the counters did: {before} became {after}")
  }
}

fn grow_and_shrink() {
  left_at_start = bytes_left()
  var vector = ChunkedVector<Int>.new(), before = read(vector, left_at_start)
  for target in [peak_size, 1000, 100_000, 0] {
    while vector.size != target {
      if vector.size < target {
        vector.push(vector.size)
      } else if vector.pop() != vector.size {
        panic("the wrong item was popped at size {vector.size}")
      }

      after = read(vector, left_at_start)
      compare(before, after, vector.size)
      before = after
    }

    for index in 0..vector.size {
      if vector.at(index) != index { panic("the wrong item is at {index}") }
    }
  }
}

// The runtime only counts a task's memory if it has a limit.
fn main() {
  tasks.isolated(limits: tasks.Limits { memory: 1 << 30 }, () => grow_and_shrink())
}
