// The lemmas that the vector's proofs use, and the definitions that only their steps need.

part of chunked_vector

// Whether a vector is just like another, apart from having these items in its tail.
spec fn ChunkedVector.only_changed_tail(self, before: ChunkedVector<T>, tail: [T]) -> Bool {
  identical(@tail[..], tail)
    and @thresholds == before.thresholds
    and @tail_start == before.tail_start
    and @tail_end == before.tail_end
    and identical(@directory, before.directory)
    and identical(@spare, before.spare)
    and @blocks_allocated == before.blocks_allocated
    and @blocks_released == before.blocks_released
}

// Items that were kept through one change, and then through another, are as they were at first.
proof fn still_has_items<T: Owned>(
  first: ChunkedVector<T>,
  second: ChunkedVector<T>,
  third: ChunkedVector<T>,
) {
  require second.has_items_of(first, first.size), third.has_items_of(second, second.size)
  claim third.has_items_of(first, first.size)
}

// A chunk and `at` agree because each gives what's stored. Comparing them directly is a long
// search, which fails for some types of item.
internal proof fn chunk_has_next_items<T: Owned>(vector: ChunkedVector<T>, index: Size) {
  require index < vector.size

  spec chunk = vector.chunk_from(index)

  claim chunk.size > 0 and index + chunk.size <= vector.size
  claim every offset, item in chunk { identical(item, vector.at(index + offset)) }

  chunk_is_stored(vector, index)
  prove every offset in 0..chunk.size { identical(chunk[offset], vector.at(index + offset)) } by {
    item_is_stored(vector, index + offset)
  }
}

// The block that holds an index.
spec fn ChunkedVector.block_of(self, index: Size) -> List<T> {
  require index < @size

  if index >= @tail_start { @tail } else { @directory.block(layout.locate(index).block) }
}

spec fn ChunkedVector.stored(self, index: Size) -> T {
  opaque

  require index < @size

  @block_of(index)[layout.locate(index).offset]
}

proof fn item_is_stored<T: Owned>(vector: ChunkedVector<T>, index: Size) {
  require index < vector.size
  claim identical(vector.at(index), vector.stored(index))
}

proof fn chunk_is_stored<T: Owned>(vector: ChunkedVector<T>, index: Size) {
  require index < vector.size

  spec chunk = vector.chunk_from(index)

  claim chunk.size > 0 and index + chunk.size <= vector.size
  claim every offset in 0..chunk.size { identical(chunk[offset], vector.stored(index + offset)) }

  rest_of_block(vector, index)
}

proof fn rest_of_block<T: Owned>(vector: ChunkedVector<T>, index: Size) {
  require index < vector.size

  spec rest = vector.block_of(index)[layout.locate(index).offset..]

  claim rest.size > 0 and index + rest.size <= vector.size
  claim every offset in 0..rest.size { identical(rest[offset], vector.stored(index + offset)) }

  if index < vector.tail_start { layout.later_index(index, vector.tail_start) }
  prove every offset in 0..rest.size { identical(rest[offset], vector.stored(index + offset)) } by {
    layout.later_index(index, index + offset)
  }
}
