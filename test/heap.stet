// Compares the counters with the real heap, in an optimized build. The counters only record what
// the vector asked for, so they'd miss a List that outgrew its room and copied itself.
import chunked_vector { ChunkedVector }
import random
import runtime
import tasks

const entry_bytes = 24

// The allocator adds a header to each allocation. It takes those of up to 1 KB from batches, and
// may keep them once they're freed.
const header_bytes = 32
const batch_bytes = 32 << 10

// A kind of item takes `slot_bytes` in a block, and owns `owned_bytes` elsewhere. Once a vector has
// more than `batched_items` of them, neither its new blocks nor its directory come from batches.
data Kind<T> { slot_bytes: Int, owned_bytes: Int = 0, batched_items: Int, make: fn(Int) -> T }

fn make_int(n: Int) -> Int { n }
fn make_byte(n: Int) -> u8 { u8.wrap(n) }
fn make_frame(n: Int) -> [Int; 16] { [n; 16] }
fn make_buffer(n: Int) -> List<Int> { List.filled(256, n) }

fn ints() -> Kind<Int> {
  Kind { slot_bytes: 8, batched_items: 16_384, make: make_int }
}

fn bytes() -> Kind<u8> {
  Kind { slot_bytes: 1, batched_items: 1 << 20, make: make_byte }
}

fn frames() -> Kind<[Int; 16]> {
  Kind { slot_bytes: 128, batched_items: 1024, make: make_frame }
}

fn buffers() -> Kind<List<Int>> {
  Kind { slot_bytes: 24, owned_bytes: 2048 + header_bytes, batched_items: 1024, make: make_buffer }
}

data Reading { heap_bytes: Int, counted_bytes: Int, allocations: Int }

fn Reading.excess(self) -> Int { @heap_bytes - @counted_bytes }

// The runtime only counts a task's memory if it has a limit.
fn with_limit(limit: Int, run: fn() fails tasks.StopReport) {
  tasks.isolated(limits: tasks.Limits { memory: limit }, () => run())
}

fn bytes_left() -> Int {
  runtime.read(:memory_left) else panic("the task has a memory limit")
}

fn counted_bytes<T: Owned>(vector: ChunkedVector<T>, slot_bytes: Int) -> Int {
  unused = vector.unused()
  blocks = vector.work().blocks_allocated - vector.work().blocks_released
  (vector.size + unused.item_slots) * slot_bytes
    + blocks * (entry_bytes + header_bytes)
    + unused.directory_slots * entry_bytes
}

// A vector that's compared with the heap after each call.
type Watched<T: Owned> { vector: ChunkedVector<T>, kind: Kind<T>, left_at_start: Int }

fn Watched.new(kind: Kind<T>, make: fn() -> ChunkedVector<T>) -> Watched<T> {
  left_at_start = bytes_left()
  Watched { vector: make(), kind, left_at_start }
}

fn Watched.read(self) -> Reading {
  Reading {
    heap_bytes: @left_at_start - bytes_left() - @vector.size * @kind.owned_bytes,
    counted_bytes: counted_bytes(@vector, @kind.slot_bytes),
    allocations: @vector.work().blocks_allocated + @vector.work().rebuilds,
  }
}

fn Watched.compare(self, before: Reading, after: Reading) {
  size = @vector.size
  if after.heap_bytes > before.heap_bytes and after.allocations == before.allocations {
    panic("at size {size}, an allocation wasn't counted: {before} became {after}")
  }

  if not (-batch_bytes <= after.excess() <= @kind.most_kept()) {
    panic("at size {size}, the heap isn't what the counters say: {after}")
  }

  // Past the batches, a call can only be off by a header, and by the entry of a block that's held
  // outside the directory.
  if size > @kind.batched_items and (after.excess() - before.excess()).abs() > 2 * header_bytes {
    panic("at size {size}, the heap didn't change as the counters did: {before} became {after}")
  }
}

// The most that the allocator may keep of what a vector has freed.
fn Kind.most_kept(self) -> Int { @batched_items * @slot_bytes + batch_bytes }

fn Watched.resize<T: Owned + Equal>(edit self, target: Int) {
  var before = @read()
  while @vector.size != target {
    if @vector.size < target {
      @vector.push(@kind.make(@vector.size))
    } else if @vector.pop() != @kind.make(@vector.size) {
      panic("the wrong item was popped at size {@vector.size}")
    }

    after = @read()
    @compare(before, after)
    before = after
  }
}

// Goes to a size by buffers, and after each one makes the calls that stay inside the vector.
fn Watched.resize_by_buffers<T: Owned + Copy>(edit self, target: Int, edit buffer: [T]) {
  while @vector.size != target {
    before = @read()
    edit part = buffer.first_items((target - @vector.size).abs())
    if @vector.size < target {
      for offset, edit item in part { item = @kind.make(@vector.size + offset) }
      @vector.append(part)
    } else {
      _ = @vector.take_into(edit part)
    }

    after = @read()
    @compare(before, after)

    start = @vector.size / 2
    count = @vector.read_into(start, edit buffer)
    @vector.overwrite(start, buffer[..count])
    if @read() != after {
      panic("at size {@vector.size}, reading or overwriting used the heap")
    }
  }
}

// Goes down to a size by cuts. Each has to free what its items owned.
fn Watched.cut_to(edit self, target: Int, count: Int) {
  while @vector.size > target {
    before = @read()
    _ = @vector.truncate(max(@vector.size - count, target))
    @compare(before, @read())
  }
}

fn Watched.check_items<T: Owned + Equal>(self) {
  for index in 0..@vector.size {
    if @vector.at(index) != @kind.make(index) { panic("the wrong item is at {index}") }
  }
}

// Goes toward a size in short runs, which turn around at boundaries and during rebuilds.
fn Watched.wander_to<T: Owned + Equal>(edit self, target: Int, edit rng: random.Rng) {
  while @vector.size != target {
    away = (@vector.size - target).sign()
    @resize(max(@vector.size + away * rng.below(20), 0))

    run = 1 + rng.below(40)
    @resize(target.clamp(@vector.size - run, @vector.size + run))
  }

  @check_items()
}

fn grow_and_shrink() {
  var watched = Watched.new(ints(), () => ChunkedVector.new())
  for target in [20_000_000, 1000, 100_000, 0] {
    watched.resize(target)
    watched.check_items()
  }
}

fn grow_and_shrink_by_buffers<T: Owned + Equal + Copy>(kind: Kind<T>, peak: Int, count: Int) {
  var buffer = List.filled(count, kind.make(0))
  var watched = Watched.new(kind, () => ChunkedVector.new())
  for target in [peak, peak / 5, peak / 2, 0] {
    watched.resize_by_buffers(target, edit buffer)
    watched.check_items()
  }
}

fn grow_and_cut<T: Owned + Equal>(kind: Kind<T>, peak: Int, count: Int) {
  var watched = Watched.new(kind, () => ChunkedVector.new())
  for length in [peak / 5, 0] {
    watched.resize(peak)
    watched.cut_to(length, count)
    watched.check_items()
  }
}

unique type Voice { name: Text }

// Each name has so much room that it doesn't come from a batch, so the heap shows when it's freed.
fn cut_voices() {
  name_bytes = 64 << 10
  var voices = ChunkedVector<Voice>.new()
  for n in 0..100 {
    var name = "v{n}"
    name.reserve(name_bytes)
    voices.push(Voice { name })
  }

  left = bytes_left()
  _ = voices.truncate(40)
  freed = (bytes_left() - left) / name_bytes
  if freed != 60 { panic("cutting 60 voices freed {freed} names") }

  // Without a later use, the whole vector would be dropped before the heap is read.
  if voices.last()?.name != "v39" { panic("the wrong voice is last") }
}

// Takes a vector up and down, and clones it at each stop. Dropping it has to free what it held.
fn wander<T: Owned + Equal + Copy>(kind: Kind<T>, peak: Int) {
  left_at_start = bytes_left()
  var watched = Watched.new(kind, () => ChunkedVector.new()), rng = random.new(peak)
  for target in [peak, peak / 5, peak / 2, 0, peak] {
    watched.wander_to(target, edit rng)
    with_limit(512 << 20, () => use_clone(watched.vector, kind))
  }

  watched.vector = ChunkedVector.new()
  kept = left_at_start - bytes_left()
  if kept > kind.most_kept() { panic("a dropped vector left {kept} bytes behind") }
}

// A clone's lists need their room too, or its next pushes would copy them.
fn use_clone<T: Owned + Equal + Copy>(original: ChunkedVector<T>, kind: Kind<T>) {
  var watched = Watched.new(kind, () => original.clone())
  watched.check_items()
  watched.resize(2 * original.size + 100)
  watched.resize(0)
}

// A batch can hide one small list's reallocation, but not the same one in thousands of vectors.
fn grow_in_a_crowd() {
  var crowd = List.filled_by(4000, _ => ChunkedVector<u8>.new())
  for size in 0..5000 {
    left = bytes_left()
    before = counted_bytes(crowd[0], 1)
    for edit vector in crowd { vector.push(0) }
    counted = max(counted_bytes(crowd[0], 1) - before, 0)
    taken = (left - bytes_left()).ceil_div(crowd.size)

    // A batch rounds each allocation up, by a quarter at most.
    if taken > counted + counted / 4 {
      panic("at size {size}, each vector took {taken} bytes and counted {counted}")
    }
  }
}

shared port Track = ChunkedVector<i32> { push }

// A vector that stays in a shared port is in the heap of the task that provides it, which an
// isolated task's readings include. A copy would have no room for the first push.
fn record_from_an_isolated_task() {
  var track = ChunkedVector<i32>.new()
  for _ in 0..28_800_000 { track.push(1) }
  with Track = track {
    tasks.isolated(() => {
      for size in 28_800_001..=28_804_000 {
        left = bytes_left()
        Track.push(1)
        taken = left - bytes_left()
        expected = if size == 28_803_073 { 32_768 + header_bytes } else { 0 }
        if taken != expected { panic("the push to size {size} took {taken} bytes") }
      }
    })
  }
}

fn main() {
  with_limit(1 << 30, () => grow_and_shrink())
  with_limit(1 << 30, () => wander(ints(), 200_000))
  with_limit(1 << 30, () => wander(bytes(), 2_000_000))
  with_limit(1 << 30, () => wander(frames(), 50_000))
  with_limit(1 << 30, () => wander(buffers(), 20_000))
  with_limit(1 << 30, () => grow_and_shrink_by_buffers(ints(), 20_000_000, 441))
  with_limit(1 << 30, () => grow_and_shrink_by_buffers(bytes(), 5_000_000, 256))
  with_limit(1 << 30, () => grow_and_shrink_by_buffers(frames(), 50_000, 37))
  with_limit(1 << 30, () => grow_and_cut(ints(), 2_000_000, 441))
  with_limit(1 << 30, () => grow_and_cut(buffers(), 20_000, 37))
  with_limit(1 << 30, () => cut_voices())
  with_limit(1 << 30, () => grow_in_a_crowd())
  with_limit(1 << 30, () => record_from_an_isolated_task())
}
