// The calls that copy items between a vector and a buffer.

part of chunked_vector

// Adds a copy of each item at the end, just as pushing them one at a time would.
pub fn ChunkedVector.append<T: Owned + Copy>(edit self, items: [T]) {
  claim @size == old @size + items.size
  claim @has_items_of(old self, old @size)
  claim every offset, item in items { identical(@at(old @size + offset), item) }
  claim same as ChunkedVector.push_each

  // Without this and push's own, the same law in proved.stet takes a minute to prove.
  claim if old @size + items.size <= 1 << 56 { slot_limit.give_up never called }

  var done = 0
  while done < items.size {
    invariant 0 <= done <= items.size and @size == old @size + done
    invariant @has_items_of(old self, old @size)
    invariant every offset in 0..done { identical(@at(old @size + offset), items[offset]) }
    invariant identical(self, ChunkedVector<T>.push_each.after(done).self)

    spec before = self

    // The pushes below the threshold would only add to the tail, so they're done together.
    count = min(items.size - done, @thresholds.push_below - @size)
    if count > 0 {
      prove every pushes in done..done + count + 1 {
        ChunkedVector<T>.push_each.after(pushes).self
          .only_changed_tail(self, @tail + items[done..pushes])
      }

      push_items(items[done..done + count], edit @tail)
      @size += count
      done += count
    } else {
      @push(items[done])
      done += 1
    }

    proof still_has_items(old self, before, self)
  }
}

// Removes as many items from the end as a buffer holds, or all of them if there are fewer, and
// returns how many. They go to the front of the buffer in the vector's order, so appending them
// puts them back. The vector is left just as that many pops would leave it.
pub fn ChunkedVector.take_into<T: Owned + Copy>(edit self, edit buffer: [T]) -> Size {
  claim result == min(buffer.size, old @size) and @size == old @size - result
  claim @has_items_of(old self, @size)
  claim every offset in 0..result { identical(buffer[offset], (old self).at(@size + offset)) }
  claim every offset in result..buffer.size { identical(buffer[offset], (old buffer)[offset]) }
  claim same as ChunkedVector.pop_each except [buffer]

  start = max(@size - buffer.size, 0)
  _ = @read_into(start, edit buffer)
  @drop_from(start)
}

// Copies items from `start` on to the front of a buffer, until that's full or the vector ends, and
// returns how many. It panics unless `start` is from 0 to the size.
pub fn ChunkedVector.read_into<T: Owned + Copy>(self, start: Int, edit buffer: [T]) -> Size {
  require 0 <= start <= @size
  claim result == min(buffer.size, @size - start)
  claim every offset in 0..result { identical(buffer[offset], @at(start + offset)) }
  claim every offset in result..buffer.size { identical(buffer[offset], (old buffer)[offset]) }

  count = min(buffer.size, @size - start)
  var done = 0
  for chunk in @chunks_in(start, start + count) {
    invariant _rest.index == start + done and _rest.end == start + count and 0 <= done <= count
    invariant identical(_rest.vector, self)
    invariant every offset in 0..done { identical(buffer[offset], @at(start + offset)) }
    invariant every offset in done..buffer.size { identical(buffer[offset], (old buffer)[offset]) }

    copy_items(chunk, edit buffer[done..done + chunk.size])
    done += chunk.size
  }

  count
}

// Stores a copy of each item from `start` on, and appends those that run past the end. It panics
// unless `start` is from 0 to the size.
pub fn ChunkedVector.overwrite<T: Owned + Copy>(edit self, start: Int, items: [T]) {
  require 0 <= start <= @size
  claim @size == max(old @size, start + items.size)
  claim every offset, item in items { identical(@at(start + offset), item) }
  claim @has_items_outside(old self, start, start + items.size)
  claim if @size == old @size {
    @work() == (old self).work() and @unused() == (old self).unused()
  }

  // This doesn't use edit_chunks_in, since an importer's `stet check` would report the range of
  // `items` in its closure as unproved.
  inside = min(items.size, @size - start)
  var done = 0
  while done < inside {
    invariant 0 <= done <= inside and @size == old @size
    invariant @work() == (old self).work() and @unused() == (old self).unused()
    invariant @has_items_outside(old self, start, start + done)
    invariant every offset in 0..done { identical(@at(start + offset), items[offset]) }

    proof chunk_has_next_items(self, start + done)
    proof layout.rest_has_its_own_slots(start + done)
    edit chunk = @chunk_from(start + done).first_items(inside - done)
    copy_items(items[done..done + chunk.size], edit chunk)
    proof chunk_has_next_items(self, start + done)
    done += chunk.size
  }

  @append(items[inside..])
}

// A List's own `extend` allocates a temporary list, if the items own memory.
fn push_items<T: Owned + Copy>(items: [T], edit list: List<T>) {
  claim list.size == old list.size + items.size
  claim identical(list, old list + items)

  for item in items { list.push(item) }
}

// A slice's own `copy_from` only takes plain items.
fn copy_items<T: Owned + Copy>(source: [T], edit target: [T]) {
  require source.size == target.size
  claim identical(target, source)

  for offset, item in source { target[offset] = item }
}
