// Counts the bytes that calls ask the heap for. A call that frees one list and allocates another
// leaves the heap's size as it was, so test/heap.stet wouldn't see it.
import chunked_vector { ChunkedVector, Unused, Work }
import sim
import ./helpers { SmallSize, counting_to, counts_to, numbers, vector_of }

const item_bytes = 8
const entry_bytes = 24

fn pop_two_and_push_two(edit vector: ChunkedVector<Int>) {
  for _ in 0..2 { vector.pop() }
  for n in 0..2 { vector.push(n) }
}

test "popping and pushing at a boundary asks for no memory" {
  (size, blocks, item_slots) = each((33, 3, 15), (1025, 41, 63), (1_048_577, 1529, 2047))
  var vector = counting_to(size)
  pop_two_and_push_two(edit vector)

  rebuilds = vector.work().rebuilds
  bytes = sim.bytes_allocated(() => {
    for _ in 0..1000 { pop_two_and_push_two(edit vector) }
  })

  expect bytes == 0 and vector.work().rebuilds == rebuilds
  expect vector.size == size and vector.unused().item_slots == item_slots
  expect vector.work().blocks_allocated == blocks and vector.work().blocks_released == 0
}

data Counters { size: Int, work: Work, unused: Unused }

fn counters_of(vector: ChunkedVector<Int>) -> Counters {
  Counters { size: vector.size, work: vector.work(), unused: vector.unused() }
}

// The size of the block and the directory that the counters say one call allocated. Such a call
// crosses a boundary, so it also fills or empties one slot of each.
fn counted_bytes(before: Counters, after: Counters) -> Int {
  filled = after.size - before.size
  item_slots = after.unused.item_slots - before.unused.item_slots + filled
  directory_slots = after.unused.directory_slots - before.unused.directory_slots + filled
  blocks = after.work.blocks_allocated - before.work.blocks_allocated
  rebuilds = after.work.rebuilds - before.work.rebuilds
  blocks * item_slots * item_bytes + rebuilds * directory_slots * entry_bytes
}

// Pushes if the vector is below this size, and otherwise pops.
fn check_call(edit vector: ChunkedVector<Int>, size: Int) {
  before = counters_of(vector)
  bytes = sim.bytes_allocated(() => if vector.size < size { vector.push(0) } else { vector.pop() })
  expect bytes == counted_bytes(before, counters_of(vector))
}

fn resize(edit vector: ChunkedVector<Int>, size: Int) {
  while vector.size != size { check_call(edit vector, size) }
  if vector.is_empty() { check_call(edit vector, 0) }
}

test "each call asks for just what it counts, however the size wanders" (sizes: List<SmallSize>) {
  var vector = ChunkedVector<Int>.new()
  for size in sizes { resize(edit vector, size) }
}

test "each call asks for just what it counts, if the vector turns around at every size" {
  swing = each(2, 40)
  var vector = ChunkedVector<Int>.new()
  for distance in -5000..=5000 {
    size = 5000 - distance.abs()
    resize(edit vector, size + swing)
    resize(edit vector, size)
  }
}

test "each call asks for just what it counts, in a long vector" {
  set_time_limit(300s)
  var vector = ChunkedVector<Int>.new()
  for size in [30_000_000, 29_000_000, 29_500_000, 0] { resize(edit vector, size) }
}

test "taking 16 items at a boundary and appending them again asks for no memory" {
  var vector = ChunkedVector<Int>.new(), buffer = [0; 16]
  vector.append(numbers(0, 1_048_577))
  bytes = sim.bytes_allocated(() => {
    for _ in 0..1000 { vector.append(buffer[..vector.take_into(edit buffer)]) }
  })

  expect bytes == 0 and counts_to(vector, 1_048_577)
  expect vector.work().blocks_allocated == 1529 and vector.work().blocks_released == 0
  expect vector.work().rebuilds == 14 and vector.unused().item_slots == 2047
}

// The tests above compare single pushes and pops with the counters.
fn resize_both(edit whole: ChunkedVector<Int>, edit single: ChunkedVector<Int>, size: Int) {
  var buffer = List.filled((size - single.size).abs(), 0)
  expect sim.bytes_allocated(() => {
    if whole.size < size { whole.append(buffer) } else { _ = whole.take_into(edit buffer) }
  })
    == sim.bytes_allocated(() => {
      while single.size < size { single.push(0) }
      while single.size > size { single.pop() }
    })
}

test "a buffer asks for just what its items would, however the size wanders" (
  sizes: List<SmallSize>,
) {
  var whole = counting_to(0), single = counting_to(0)
  for size in sizes { resize_both(edit whole, edit single, size) }
}

test "a buffer asks for just what its items would, in a long vector" {
  var whole = counting_to(0), single = counting_to(0)
  for size in [1_000_000, 900_000, 950_000, 0] { resize_both(edit whole, edit single, size) }
}

test "calls that stay inside the vector ask for no memory, even during a rebuild" {
  var vector = counting_to(0), buffer = List.filled(1200, 0)
  for _ in 0..1200 {
    vector.push(0)
    expect sim.bytes_allocated(() => {
      vector.overwrite(0, buffer[..vector.read_into(0, edit buffer)])
      for chunk in vector.chunks_in(1, vector.size) { buffer[0] = chunk[0] }
      vector.edit_chunks_in(1, vector.size, (index, edit chunk) => chunk.fill(index))
    }) == 0
  }
}

test "items that own memory are copied at most once" {
  owned_bytes = 100 * item_bytes
  var buffer = List.filled(1000, List.filled(100, 0))
  var whole = ChunkedVector<List<Int>>.new(), single = ChunkedVector<List<Int>>.new()
  for_pushes = sim.bytes_allocated(() => for item in buffer { single.push(item) })
  for_pops = sim.bytes_allocated(() => for _ in buffer { single.pop() })
  for_copies = buffer.size * owned_bytes

  expect sim.bytes_allocated(() => whole.append(buffer)) == for_pushes
  expect sim.bytes_allocated(() => whole.overwrite(0, buffer)) <= for_copies
  expect sim.bytes_allocated(() => { _ = whole.read_into(0, edit buffer) }) <= for_copies
  expect sim.bytes_allocated(() => { _ = whole.take_into(edit buffer) }) <= for_pops + for_copies
}

test "cutting back across a boundary and pushing again asks for no memory" {
  var vector = counting_to(1025), removed = List.filled(1000, 0)
  bytes = sim.bytes_allocated(() => {
    for edit count in removed {
      count = vector.truncate(1000)
      for n in 0..25 { vector.push(n) }
    }
  })

  expect bytes == 0 and removed.all(count => count == 25)
  expect vector.work().blocks_allocated == 41 and vector.work().blocks_released == 0
}

fn voice_name(n: Int) -> Text { "the name of voice number {n}" }

test "a cut asks for just what its pops would, so it copies no item" {
  var whole = vector_of(100_000, voice_name), single = vector_of(100_000, voice_name)
  for length in [100_001, 99_999, 30_000, 1000, 250, 0] {
    for_pops = sim.bytes_allocated(() => while single.size > length { single.pop() })
    for_cuts = sim.bytes_allocated(() => while whole.truncate(length) > 0 {})
    expect for_cuts == for_pops and whole.size == single.size
  }
}
