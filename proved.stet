// This file is only here for its proofs. A law about several calls is a function that makes them.
// So is a law about `at`, `get`, `last` or `chunk_from`, since a place function can't have claims.

// This proves every guard in the package, apart from a counter's. It mustn't move to
// chunked_vector.stet, where an importer's release would have to prove them again, and couldn't.
must only panic explicitly

import ./chunked_vector { ChunkedVector, Work, chunk_has_next_items, lost }
import ./directory { list_with_room }
import ./layout
import ./slot_limit

pub type Call = push | pop

// Whatever the size, a caller sees at most 8 entries handled by a call, and at most one block
// allocated or released.
pub fn make_call(edit vector: ChunkedVector<Int>, call: Call) {
  spec before = (old vector).work()

  claim 0 <= entries_handled(vector.work()) - entries_handled(before) <= 8
  claim 0 <= blocks_handled(vector.work()) - blocks_handled(before) <= 1
  claim 0 <= vector.work().rebuilds - before.rebuilds <= 1

  // The `must` line covers the guards, and this covers the package's one `panic`.
  claim lost never called

  // Only a push at the limit of 2^56 slots gives up. No call hangs, or reserves far too much.
  claim if call is :pop or old vector.size < 1 << 56 { slot_limit.give_up never called }
  claim terminates
  claim before list_with_room(capacity) { capacity <= 3 * (old vector.size).isqrt() + 16 }

  proof layout.near_square_root(vector.size)
  match call {
    :push => vector.push(0)
    :pop => vector.pop()
  }
}

spec fn entries_handled(work: Work) -> Int { work.entries_moved + work.entries_cleared }
spec fn blocks_handled(work: Work) -> Int { work.blocks_allocated + work.blocks_released }

// However long a vector hovers within 16 items above some size, it allocates one block at most, and
// begins one rebuild at most.
pub fn hover(edit vector: ChunkedVector<Int>, low: Size, calls: [Call]) {
  require low <= vector.size <= low + 16
  claim vector.work().blocks_allocated <= (old vector).work().blocks_allocated + 1
  claim vector.work().rebuilds <= (old vector).work().rebuilds + 1

  spec allocated = vector.work().blocks_allocated
  spec rebuilds = vector.work().rebuilds
  for call in calls {
    invariant low <= vector.size <= low + 16
    invariant vector.work().blocks_allocated == allocated
      or (vector.work().blocks_allocated == allocated + 1 and vector.slots() >= low + 16)
    invariant vector.work().rebuilds == rebuilds
      or (vector.work().rebuilds == rebuilds + 1 and vector.is_steady(low))

    match call {
      :push => if vector.size < low + 16 { vector.push(0) }
      :pop => if vector.size > low { vector.pop() }
    }
  }
}

pub fn read_by_get(vector: ChunkedVector<Int>, index: Int) -> Int? {
  claim never panics
  claim if 0 <= index < vector.size { result == vector.at(index) } else { result is none }

  vector.get(index)
}

pub fn read_by_last(vector: ChunkedVector<Int>) -> Int? {
  claim never panics
  claim if vector.size > 0 { result == vector.at(vector.size - 1) } else { result is none }

  vector.last()
}

// A chunk has the items from its index to the end of that block, or else to the end of the vector.
pub fn read_by_chunk(vector: ChunkedVector<Int>, start: Size) -> [Int] {
  require start < vector.size

  spec left_in_block = layout.block_size_at(start) - layout.locate(start).offset

  claim never panics
  claim result.size == min(left_in_block, vector.size - start)
  claim every offset, item in result { item == vector.at(start + offset) }

  proof chunk_has_next_items(vector, start)
  vector.chunk_from(start)
}

pub fn write_by_at(edit vector: ChunkedVector<Int>, index: Size, item: Int) {
  require index < vector.size
  claim never panics
  claim changed_one_item(old vector, vector, index, item)

  proof layout.has_its_own_slot(index)
  vector.at(index) = item
}

pub fn write_by_get(edit vector: ChunkedVector<Int>, index: Size, item: Int) {
  require index < vector.size
  claim never panics
  claim changed_one_item(old vector, vector, index, item)

  proof layout.has_its_own_slot(index)
  if edit vector.get(index) is some(place) { place = item }
}

pub fn write_by_last(edit vector: ChunkedVector<Int>, item: Int) {
  require vector.size > 0
  claim never panics
  claim changed_one_item(old vector, vector, old vector.size - 1, item)

  proof layout.has_its_own_slot(vector.size - 1)
  if edit vector.last() is some(place) { place = item }
}

pub fn write_by_chunk(edit vector: ChunkedVector<Int>, start: Size, offset: Size, item: Int) {
  require start < vector.size
  proved require offset < vector.chunk_from(start).size
  claim never panics
  claim changed_one_item(old vector, vector, start + offset, item)

  proof chunk_has_next_items(vector, start)
  proof layout.later_index(start, start + offset)
  proof layout.has_its_own_slot(start + offset)
  vector.chunk_from(start)[offset] = item
}

// Reading never touches the heap. So no read makes a hidden copy of a block, even of items that own
// memory, which would be a pause in a callback.
pub fn read_every_way(vector: ChunkedVector<Text>, index: Int) -> Int {
  claim never allocates
  claim never frees
  claim never panics
  claim terminates

  var total = vector.work().rebuilds +% vector.unused().item_slots
  if 0 <= index < vector.size { total +%= vector.at(index).size }
  if 0 <= index < vector.size { total +%= vector.chunk_from(index).size }
  if vector.get(index) is some(item) { total +%= item.size }
  if vector.last() is some(item) { total +%= item.size }
  for chunk in vector.chunks() { total +%= chunk.size }
  total
}

// The slices of a range, one after another, are its items and no others.
pub fn walk_range(vector: ChunkedVector<Int>, start: Size, end: Size) -> List<Int> {
  require start <= end <= vector.size
  claim result.size == end - start
  claim every offset, item in result { item == vector.at(start + offset) }

  var seen = List<Int>()
  for chunk in vector.chunks_in(start, end) { seen.extend(chunk) }

  seen
}

// An edit is shown those items too, each once and under its own index, and what it stores is kept.
pub fn edit_range(
  edit vector: ChunkedVector<Int>,
  start: Size,
  end: Size,
  items: [Int],
) -> List<Int> {
  require start <= end <= vector.size and items.size == vector.size
  claim result.size == end - start
  claim every offset, item in result { item == (old vector).at(start + offset) }
  claim every index in start..end { vector.at(index) == items[index] }

  var seen = List<Int>()
  vector.edit_chunks_in(start, end, (index, edit chunk) => {
    invariant index == start + seen.size
    invariant every done in start..index { vector.at(done) == items[done] }

    prove chunk.size > 0
    seen.extend(chunk)
    chunk.copy_from(items[index..index + chunk.size])
  })

  seen
}

// Like a push or a pop, these end, don't reach the package's `panic`, and only give up at the
// limit.
pub fn append_buffer(edit vector: ChunkedVector<Int>, buffer: [Int]) {
  claim lost never called
  claim if old vector.size + buffer.size <= 1 << 56 { slot_limit.give_up never called }
  claim terminates

  vector.append(buffer)
}

pub fn overwrite_from(edit vector: ChunkedVector<Int>, start: Size, buffer: [Int]) {
  require start <= vector.size
  claim lost never called
  claim if start + buffer.size <= 1 << 56 { slot_limit.give_up never called }
  claim terminates

  vector.overwrite(start, buffer)
}

pub fn take_buffer(edit vector: ChunkedVector<Int>, edit buffer: [Int]) -> Size {
  claim lost never called
  claim slot_limit.give_up never called
  claim terminates

  vector.take_into(edit buffer)
}

// So does a cut, which never gives up. It keeps every item before the length, whatever that is.
pub fn cut(edit vector: ChunkedVector<Int>, length: Int) -> Size {
  require length >= 0
  claim lost never called
  claim slot_limit.give_up never called
  claim terminates
  claim every index in 0..min(length, old vector.size) {
    vector.get(index) == (old vector).at(index)
  }

  claim if length >= old vector.size { result == 0 and identical(vector, old vector) }

  // However long the vector is, little of its room is released, so no cut is a long pause.
  claim (old vector).slots() - vector.slots() <= 65_536 + (old vector).unused().item_slots

  vector.truncate(length)
}

// Its count, and all that it leaves, are those of at most 65,536 single pops.
pub fn cut_like_pops(edit vector: ChunkedVector<Int>, length: Int) -> Size {
  proved require length >= 0
  claim same as cut_by_pops

  vector.truncate(length)
}

fn cut_by_pops(edit vector: ChunkedVector<Int>, length: Int) -> Size {
  proved require length >= 0

  vector.pop_to(vector.size - (vector.size - length).clamp(0, 65_536))
}

// With plain numbers, reading, walking and editing never touch the heap.
pub fn use_in_place(
  edit vector: ChunkedVector<Int>,
  start: Size,
  end: Size,
  edit buffer: [Int],
) -> Int {
  require start <= end <= vector.size
  claim never allocates
  claim never frees
  claim never panics
  claim terminates

  var total = Int(vector.read_into(start, edit buffer))
  for chunk in vector.chunks_in(start, end) { total +%= chunk.size }
  vector.edit_chunks_in(start, end, (index, edit chunk) => chunk.fill(index))
  total
}

// Whether one index has a new item, and all else that a caller can see is as it was.
spec fn changed_one_item(
  before: ChunkedVector<Int>,
  after: ChunkedVector<Int>,
  index: Int,
  item: Int,
) -> Bool {
  0 <= index < before.size
    and after.size == before.size
    and after.at(index) == item
    and (every other in 0..before.size { other == index or after.at(other) == before.at(other) })
    and after.work() == before.work()
    and after.unused() == before.unused()
}
