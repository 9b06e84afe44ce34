// Measures calls by the runtime's own count of steps, which owes nothing to the vector's counters.
// It counts calls, loops and copies, so it sees work that leaves the lists as they were. It doesn't
// count a List's reallocation, which test/heap.stet looks for.
import chunked_vector { ChunkedVector }
import runtime

fn steps_so_far() -> Int {
  runtime.read(:test_steps) else panic("a native test counts its steps")
}

fn steps_in(call: fn()) -> Int {
  start = steps_so_far()
  call()
  steps_so_far() - start
}

data MostSteps { push: Int = 0, pop: Int = 0 }

// Fills a vector and empties it, and returns the most steps that any one call took.
fn most_steps(peak: Size) -> MostSteps {
  var vector = ChunkedVector<Int>.new(), most = MostSteps {}
  for n in 0..peak { most.push = max(most.push, steps_in(() => vector.push(n))) }
  for _ in 0..peak {
    most.pop = max(most.pop, steps_in(() => { vector.pop() }))
  }

  most
}

test "the count of steps sees a copy" {
  list = List.filled(1000, 0)
  var copies = List<List<Int>>()
  expect steps_in(() => copies.push(copy list)) >= 1000 and copies.size == 1
}

// The shorter one is long enough for a push and a pop to cross a boundary during a rebuild.
test "the slowest push and pop take as many steps in a long vector as in a short one" {
  expect most_steps(300_000) == most_steps(5000)
}

// Fills a vector and empties it by buffers, and makes every call on a range at each size. Returns
// the most steps that any one call took.
fn most_steps_by_buffers(peak: Size, count: Size) -> Int {
  var vector = ChunkedVector<Int>.new(), buffer = List.filled(count, 0), most = 0
  while vector.size < peak {
    most = max(most, steps_in(() => vector.append(buffer)))
    most = max(most, most_steps_on_range(edit vector, edit buffer))
  }

  while vector.size > count {
    most = max(most, steps_in(() => { _ = vector.take_into(edit buffer) }))
    most = max(most, most_steps_on_range(edit vector, edit buffer))
  }

  most
}

fn most_steps_on_range(edit vector: ChunkedVector<Int>, edit buffer: [Int]) -> Int {
  start = (vector.size - buffer.size) / 2
  end = start + buffer.size
  steps = [
    steps_in(() => { _ = vector.read_into(start, edit buffer) }),
    steps_in(() => vector.overwrite(start, buffer)),
    steps_in(() => { _ = vector.chunks_in(start, end).count() }),
    steps_in(() => vector.edit_chunks_in(start, end, (_, edit _chunk) => {})),
  ]

  steps.max() else never
}

// Each item may cost a push or a pop in a rebuild, and as much again for its copy and the loop.
test "a call with a buffer takes steps for its items, and none for the vector's length" {
  count = each(1, 16, 441)
  single = most_steps(5000)
  expect most_steps_by_buffers(300_000, count) <= 2 * count * max(single.push, single.pop)
}

// Empties a vector by cuts of this many items, and returns the most steps that any one took.
fn most_steps_by_cuts(peak: Size, count: Size) -> Int {
  var vector = ChunkedVector<Int>.new(), most = 0
  vector.append(List.filled(peak, 0))
  while vector.size >= count {
    most = max(most, steps_in(() => { _ = vector.truncate(vector.size - count) }))
  }

  most
}

test "a cut takes steps for its items, and none for the vector's length" {
  count = each(1, 16, 441)
  expect most_steps_by_cuts(300_000, count) <= 2 * count * most_steps(5000).pop
}

test "however long the vector is, a cut takes no more steps than 65,536 pops" {
  size = each(65_536, 200_000, 10_000_000)
  var whole = ChunkedVector<u8>.new(), single = ChunkedVector<u8>.new()
  whole.append(List.filled(size, u8(0)))
  single.append(List.filled(size, u8(0)))
  while not whole.is_empty() {
    for_pops = steps_in(() => for _ in 0..65_536 { single.pop() })
    expect steps_in(() => { _ = whole.truncate(0) }) <= for_pops
  }
}

fn steps_to_empty(size: Size, remove_some: fn(edit ChunkedVector<Int>)) -> Int {
  var vector = ChunkedVector<Int>.new()
  vector.append(List.filled(size, 0))
  steps_in(() => while not vector.is_empty() { remove_some(edit vector) })
}

test "cutting numbers takes no more steps than taking them by buffers" {
  size = each(1000, 300_000)
  var buffer = List.filled(each(1, 64, 4096), 0)
  expect steps_to_empty(size, (edit vector) => {
    _ = vector.truncate(max(vector.size - buffer.size, 0))
  }) <= steps_to_empty(size, (edit vector) => { _ = vector.take_into(edit buffer) })
}
