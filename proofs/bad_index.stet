// These laws are kept out of proved.stet, which forbids a call that may panic.
import chunked_vector { ChunkedVector }

// `at` never returns for an index that's outside the vector.
pub fn is_zero_at(vector: ChunkedVector<Int>, index: Int) -> Bool {
  claim 0 <= index < vector.size

  vector.at(index) == 0
}

// So an item that's been popped can't be read again, though its slot is still allocated.
pub fn is_zero_after_pop(edit vector: ChunkedVector<Int>, index: Int) -> Bool {
  claim index < old vector.size - 1

  vector.pop()
  vector.at(index) == 0
}

// No call on a range returns if the range is bad, whatever the size of its buffer.
pub fn walk(vector: ChunkedVector<Int>, start: Int, end: Int) {
  claim 0 <= start <= end <= vector.size

  _ = vector.chunks_in(start, end)
}

pub fn silence(edit vector: ChunkedVector<Int>, start: Int, end: Int) {
  claim 0 <= start <= end <= old vector.size

  vector.edit_chunks_in(start, end, (_, edit chunk) => chunk.fill(0))
}

pub fn play(vector: ChunkedVector<Int>, start: Int, edit buffer: [Int]) {
  claim 0 <= start <= vector.size

  _ = vector.read_into(start, edit buffer)
}

pub fn punch_in(edit vector: ChunkedVector<Int>, start: Int, buffer: [Int]) {
  claim 0 <= start <= old vector.size

  vector.overwrite(start, buffer)
}

// Nor does a cut return for a negative length, whatever the vector's size.
pub fn undo(edit vector: ChunkedVector<Int>, length: Int) {
  claim length >= 0

  _ = vector.truncate(length)
}
