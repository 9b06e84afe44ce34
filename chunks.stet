// The calls that give a vector's items in place, as a slice for each block.

part of chunked_vector

// Goes through the items in order, as one slice for each block. No slice is empty.
pub fn ChunkedVector.chunks(self) -> Chunks<T> {
  claim result.index == 0 and result.end == @size and identical(result.vector, self)

  Chunks { vector: self, index: 0, end: @size }
}

// Like `chunks`, but for the items from `start` up to `end`, so its first and last slices may be
// cut short. It panics unless that range is inside the vector.
pub fn ChunkedVector.chunks_in(self, start: Int, end: Int) -> Chunks<T> {
  require 0 <= start <= end <= @size
  claim result.index == start and result.end == end and identical(result.vector, self)

  Chunks { vector: self, index: start, end }
}

// Returns the items from an index to the end of its block, which can be read or changed in place.
// There's at least one. It panics if there's no item at that index.
pub fn ChunkedVector.chunk_from(self, index: Int) -> edit [T] {
  require 0 <= index < @size

  @find_chunk(index) else lost()
}

// Calls `change` with each slice that `chunks_in` would give, which it can change in place, and
// with the index of that slice's first item. If `change` fails, the rest of the range is left
// alone.
pub fn ChunkedVector.edit_chunks_in<T: Owned, E>(
  edit self,
  start: Int,
  end: Int,
  change: fn(Int, edit [T]) fails E,
) fails E {
  require 0 <= start <= end <= @size
  claim @size == old @size
  claim @work() == (old self).work() and @unused() == (old self).unused()
  claim @has_items_outside(old self, start, end)

  var index = start
  while index < end {
    invariant start <= index <= end and @size == old @size
    invariant @work() == (old self).work() and @unused() == (old self).unused()
    invariant @has_items_outside(old self, start, index)

    proof chunk_has_next_items(self, index)
    proof layout.rest_has_its_own_slots(index)
    edit chunk = @chunk_from(index).first_items(end - index)
    change(index, edit chunk)
    proof chunk_has_next_items(self, index)
    index += chunk.size
  }
}

pub type Chunks<T: Owned> { vector: read ChunkedVector<T>, index: Size, end: Size }
  claim @index <= @end <= @vector.size

pub Chunks<T> is Iterator {
  fn next(edit self) -> [T]? {
    // Each chunk carries on where the last one ended, and they stop only at the range's end.
    claim (result is none) == (old @index == @end)
    claim @end == old @end and identical(@vector, old @vector)
    claim if result is some(items) {
      items.size > 0
        and @index == old @index + items.size
        and every offset, item in items { identical(item, @vector.at(old @index + offset)) }
    }

    // It runs to the end of its block, unless the range ends first.
    claim if result is some(items) {
      items.size == min(@vector.chunk_from(old @index).size, @end - old @index)
    }

    // From this, an importer's `stet check` sees that a `for` ends. It doesn't read the type's
    // claims, so it needs the test for an empty chunk, though that's proved never to find one.
    claim result is none or old @index < @index <= @end

    if @index == @end { return none }
    proof chunk_has_next_items(@vector, @index)
    chunk = @vector.chunk_from(@index)

    // With a branch here, and not a `min`, the next chunk's index is ready sooner.
    if chunk.size > @end - @index {
      last = chunk[..@end - @index]
      @index = @end
      return last
    }

    if chunk.is_empty() { never }
    @index += chunk.size
    chunk
  }
}

// Like `find`, but for the rest of the block. It runs once for a whole chunk, so it does without
// the shortcuts that `find` takes for speed.
fn ChunkedVector.find_chunk(self, index: Size) -> edit [T]? {
  position = layout.locate(index)
  edit block = if index >= @tail_start { @tail } else { try @directory.get(position.block) }
  if position.offset < block.size { block[position.offset..] } else { none }
}
