// What the calls on many items are proved to do, by single pushes and pops. No program runs these.

part of chunked_vector

// The model of `append`.
fn ChunkedVector.push_each<T: Owned + Copy>(edit self, items: [T]) {
  for item in items { @push(item) }
}

// The model of what `take_into` does to the vector, which is one pop for each slot of the buffer.
// It doesn't fill the buffer, since take_into's own claims say what goes there.
fn ChunkedVector.pop_each<T: Owned + Copy>(edit self, edit buffer: [T]) -> Size {
  @pop_to(max(@size - buffer.size, 0))
}

// The model of `drop_from`, and so of a cut.
internal fn ChunkedVector.pop_to(edit self, length: Size) -> Size {
  count = max(@size - length, 0)
  for _ in 0..count { _ = @pop() }
  count
}
