// These laws are kept out of proved.stet, which forbids a call that may panic.
import chunked_vector { ChunkedVector }

// `at` never returns for an index that's outside the vector.
pub fn is_zero_at(vector: ChunkedVector<Int>, index: Int) -> Bool {
  claim 0 <= index < vector.size

  vector.at(index) == 0
}

// So an item that's been popped can't be read again, though its slot is still allocated.
pub fn is_zero_after_pop(edit vector: ChunkedVector<Int>, index: Int) -> Bool {
  claim index < old vector.size - 1

  vector.pop()
  vector.at(index) == 0
}
