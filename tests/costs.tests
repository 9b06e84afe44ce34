// Checks what the counters say, as a user of the package would. test/heap.stet compares them with
// what's really allocated.
import chunked_vector { ChunkedVector, Unused, Work }
import ./helpers { SmallSize, counting_to, entries_handled, numbers, vector_of }

// The blocks that a vector should hold, worked out from the rules alone.
type Model { size: Int = 0, block_sizes: List<Int> = [16], slots: Int = 16, released: Int = 0 }

fn Model.push(edit self) {
  if @size == @slots {
    var block_size = 16
    while block_size * block_size <= @slots { block_size *= 2 }
    @block_sizes.push(block_size)
    @slots += block_size
  }

  @size += 1
}

fn Model.pop(edit self) {
  if @size > 0 { @size -= 1 }
  if @block_sizes is [.., second_last, last] and @size <= @slots - last - second_last {
    @slots -= last
    @block_sizes.pop()
    @released += 1
  }
}

type VectorAndModel { vector: ChunkedVector<u8> = ChunkedVector.new(), model: Model = Model {} }

// Pushes or pops until the vector has this size, and checks the counters after every call.
fn VectorAndModel.resize(edit self, size: Int) {
  while @vector.size != size {
    before = @vector.work()
    if @vector.size < size {
      @vector.push(0)
      @model.push()
    } else {
      @vector.pop()
      @model.pop()
    }

    after = @vector.work()
    expect entries_handled(after) - entries_handled(before) <= 8
    expect after.rebuilds - before.rebuilds <= 1
    expect after.blocks_released == @model.released
    expect after.blocks_allocated == @model.released + @model.block_sizes.size

    unused = @vector.unused()
    root = @vector.size.isqrt() + 1
    expect unused.item_slots == @model.slots - @model.size
    expect unused.item_slots <= max(32, 4 * root)
    expect unused.directory_slots <= 11 * root + 8
  }
}

test "a new vector has one block and a small directory" {
  vector = ChunkedVector<u8>.new()
  expect vector.unused() == Unused { item_slots: 16, directory_slots: 8 }
  expect vector.work() == Work {
    blocks_allocated: 1,
    blocks_released: 0,
    rebuilds: 0,
    entries_moved: 0,
    entries_cleared: 0,
  }
}

test "the counters agree with a model, however the size wanders" (sizes: List<SmallSize>) {
  var pair = VectorAndModel {}
  for size in sizes { pair.resize(size) }
}

test "a long vector gives its space back as it's emptied" {
  var pair = VectorAndModel {}
  pair.resize(300_000)
  pair.resize(0)
  expect pair.vector.unused() == Unused { item_slots: 16, directory_slots: 8 }

  // Every entry that a rebuild moved has left an empty one to clear.
  work = pair.vector.work()
  expect work.entries_moved > 0 and work.entries_cleared == work.entries_moved
}

test "an empty block is released when the one before it empties, and not sooner" {
  var pair = VectorAndModel {}
  pair.resize(33)
  pair.resize(17)
  expect pair.vector.work().blocks_released == 0 and pair.vector.unused().item_slots == 31
  pair.resize(16)
  expect pair.vector.work().blocks_released == 1 and pair.vector.unused().item_slots == 16
}

test "a clone's counters are those of a new vector that was pushed the same items" {
  size = each(0, 16, 97, 225, 1000)
  var used = VectorAndModel {}, fresh = VectorAndModel {}
  used.resize(3000)
  used.resize(size)
  fresh.resize(size)

  other = used.vector.clone()
  expect other.work() == fresh.vector.work() and other.unused() == fresh.vector.unused()
}

test "going back and forth stops allocating after the first time, at any size" {
  swing = each(1, 2, 16)
  is_growing = each(true, false)
  var pair = VectorAndModel {}
  for n in 0..1100 {
    low = if is_growing { n } else { 1100 - n }
    pair.resize(low)
    pair.resize(low + swing)
    pair.resize(low)

    before = pair.vector.work()
    for _ in 0..3 {
      pair.resize(low + swing)
      pair.resize(low)
    }

    after = pair.vector.work()
    expect after.blocks_allocated == before.blocks_allocated and after.rebuilds == before.rebuilds
  }
}

type NoFields {}

test "items that take no room are counted just as Ints are" {
  var vector = vector_of(1000, _ => NoFields {})
  expect vector.chunks().count() == 40
  expect vector.work().blocks_allocated == 40 and vector.work().rebuilds == 5
  expect vector.unused() == Unused { item_slots: 24, directory_slots: 25 }
  expect vector.work() == counting_to(1000).work()
  expect vector.truncate(0) == 1000 and vector.work().blocks_released == 39
}

// The entries that were moved, those that were cleared, and the directory slots that are unused.
fn rebuild_progress(vector: ChunkedVector<Int>) -> (Int, Int, Int) {
  (vector.work().entries_moved, vector.work().entries_cleared, vector.unused().directory_slots)
}

test "a rebuild advances with each push, and not with a call that leaves the size alone" {
  var vector = counting_to(225), buffer = [0; 10]
  expect vector.work().rebuilds == 3 and rebuild_progress(vector) == (15, 15, 32)

  expect vector.read_into(0, edit buffer) == 10
  vector.overwrite(100, numbers(0, 10))
  vector.append([])
  expect vector.truncate(225) == 0
  expect vector.work().rebuilds == 3 and rebuild_progress(vector) == (15, 15, 32)

  for expected in [(23, 15, 32), (29, 17, 32), (29, 25, 32), (29, 29, 14)] {
    vector.push(0)
    expect rebuild_progress(vector) == expected
  }
}
