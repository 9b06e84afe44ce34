// This file is only here for its proofs. A law about several calls is a function that makes them.
import ./chunked_vector { ChunkedVector, Work }

pub type Call = push | pop

// Whatever the size, a caller sees at most 8 entries handled by a call, and at most one block
// allocated or released.
pub fn make_call(edit vector: ChunkedVector<Int>, call: Call) {
  spec before = (old vector).work()

  claim 0 <= entries_handled(vector.work()) - entries_handled(before) <= 8
  claim 0 <= blocks_handled(vector.work()) - blocks_handled(before) <= 1
  claim 0 <= vector.work().rebuilds - before.rebuilds <= 1

  match call {
    :push => vector.push(0)
    :pop => vector.pop()
  }
}

spec fn entries_handled(work: Work) -> Int { work.entries_moved + work.entries_cleared }
spec fn blocks_handled(work: Work) -> Int { work.blocks_allocated + work.blocks_released }

// However long a vector hovers within 16 items above some size, it allocates one block at most.
pub fn hover(edit vector: ChunkedVector<Int>, low: Size, calls: [Call]) {
  require low <= vector.size <= low + 16
  claim vector.work().blocks_allocated <= (old vector).work().blocks_allocated + 1

  spec allocated = vector.work().blocks_allocated
  for call in calls {
    invariant low <= vector.size <= low + 16
    invariant vector.work().blocks_allocated == allocated
      or (vector.work().blocks_allocated == allocated + 1 and vector.slots() >= low + 16)

    match call {
      :push => if vector.size < low + 16 { vector.push(0) }
      :pop => if vector.size > low { vector.pop() }
    }
  }
}

// `at` never returns for an index that's outside the vector.
pub fn is_zero_at(vector: ChunkedVector<Int>, index: Int) -> Bool {
  claim 0 <= index < vector.size

  vector.at(index) == 0
}
