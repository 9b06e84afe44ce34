// Checks that a cut, or a call with a buffer or a range, does what calls on single items do.
import chunked_vector { ChunkedVector }

// One vector is given whole buffers, and the other single items. Each item that's made is new, so
// one that's in the wrong place is noticed.
type WholeAndSingle<T: Owned> {
  whole: ChunkedVector<T>,
  single: ChunkedVector<T>,
  make: fn(Int) -> T,
  made: Int = 0,
}

fn make_int(n: Int) -> Int { n }
fn make_text(n: Int) -> Text { "item {n}" }

fn WholeAndSingle.new(take make: fn(Int) -> T) -> WholeAndSingle<T> {
  WholeAndSingle { whole: ChunkedVector.new(), single: ChunkedVector.new(), make }
}

fn WholeAndSingle.new_items(edit self, count: Int) -> List<T> {
  @made += count
  List.filled_by(count, n => @make(@made - n))
}

fn WholeAndSingle.compare_counters(self) {
  expect @whole.size == @single.size
  expect @whole.work() == @single.work() and @whole.unused() == @single.unused()
}

fn WholeAndSingle.compare_items<T: Owned + Equal>(self) {
  for index in 0..@single.size { expect @whole.at(index) == @single.at(index) }
}

fn WholeAndSingle.append<T: Owned + Copy>(edit self, count: Int) {
  items = @new_items(count)
  @whole.append(items)
  for item in items { @single.push(item) }
  @compare_counters()
}

fn WholeAndSingle.take_end<T: Owned + Copy + Equal>(edit self, count: Int) {
  var buffer = @new_items(count)
  var expected = copy buffer
  found = min(count, @single.size)
  for offset in reverse 0..found { expected[offset] = @single.pop() else never }
  expect @whole.take_into(edit buffer) == found and buffer == expected
  @compare_counters()
}

fn WholeAndSingle.cut(edit self, length: Int) {
  var pops = 0
  while @single.size > length and pops < 65_536 {
    _ = @single.pop()
    pops += 1
  }

  expect @whole.truncate(length) == pops
  @compare_counters()
}

fn WholeAndSingle.read<T: Owned + Copy + Equal>(edit self, start: Int, count: Int) {
  var buffer = @new_items(count)
  var expected = copy buffer, found = 0
  for offset in 0..count {
    expected[offset] = @single.get(start + offset) else break
    found += 1
  }

  expect @whole.read_into(start, edit buffer) == found and buffer == expected
  @compare_counters()
}

fn WholeAndSingle.overwrite<T: Owned + Copy>(edit self, start: Int, count: Int) {
  items = @new_items(count)
  @whole.overwrite(start, items)
  for offset, item in items {
    if edit @single.get(start + offset) is some(place) { place = item } else { @single.push(item) }
  }

  @compare_counters()
}

// Walks a range, and then replaces its items. Both have to give the same slices.
fn WholeAndSingle.walk_and_edit<T: Owned + Copy + Equal>(edit self, start: Int, end: Int) {
  var expected = List<(Int, List<T>)>(), at = start
  while at < end {
    chunk = @single.chunk_from(at).first_items(end - at)
    expected.push((at, copy chunk))
    at += chunk.size
  }

  expect @whole.chunks_in(start, end).map(chunk => copy chunk) == expected.map(seen => seen.1)

  items = @new_items(end - start)
  var edited = List<(Int, List<T>)>()
  @whole.edit_chunks_in(start, end, (index, edit chunk) => {
    edited.push((index, copy chunk))
    for offset, edit item in chunk { item = items[index + offset - start] }
  })

  for offset, item in items { @single.at(start + offset) = item }
  expect edited == expected
  @compare_counters()
}

// A count can span many blocks. A start is taken modulo the number of valid ones. A cut's length
// may be above the size.
type Count = Int where 0 <= it <= 600

type Step =
  | append(Count)
  | take_end(Count)
  | cut(Count)
  | pop(Count)
  | read(u16, Count)
  | overwrite(u16, Count)
  | range(u16, Count)

fn WholeAndSingle.run<T: Owned + Copy + Equal>(edit self, step: Step) {
  size = @single.size
  match step {
    :append(count) => @append(count)
    :take_end(count) => @take_end(count)
    :cut(length) => @cut(length)
    :pop(count) => for _ in 0..count { expect @whole.pop() == @single.pop() }
    :read(start, count) => @read(start % (size + 1), count)
    :overwrite(start, count) => @overwrite(start % (size + 1), count)
    :range(seed, count) => {
      start = seed % (size + 1)
      @walk_and_edit(start, min(start + count, size))
    }
  }

  @compare_items()
}

test "they agree on numbers, whatever the calls" (steps: List<Step>) {
  var pair = WholeAndSingle.new(make_int)
  for step in steps { pair.run(step) }
}

test "they agree on items that own memory, whatever the calls" (steps: List<Step>) {
  var pair = WholeAndSingle.new(make_text)
  for step in steps { pair.run(step) }
}

test "they agree at each moment of a rebuild" {
  var pair = WholeAndSingle.new(make_int)
  for distance in -1200..=1200 {
    if distance <= 0 { pair.append(1) } else { pair.take_end(1) }
    size = pair.single.size
    pair.read(0, size + 1)
    pair.overwrite(size / 4, size / 2)
    pair.walk_and_edit(size / 3, size)
  }
}

test "they agree if the vector turns around at every size" {
  swing = each(2, 17, 100)
  var pair = WholeAndSingle.new(make_int)
  for distance in -2500..=2500 {
    pair.append(swing + Int(distance <= 0))
    pair.take_end(swing + Int(distance > 0))
  }
}

test "they agree on a vector that's long enough to be rebuilt for the items that it loses" {
  count = each(441, 70_000)
  var pair = WholeAndSingle.new(make_int)
  for size in [300_000, 150_000, 200_000, 0] {
    while pair.single.size < size { pair.append(count) }
    while pair.single.size > size { pair.take_end(count) }
    pair.compare_items()
  }
}

test "they agree on a cut from every size, which may begin or end during a rebuild" {
  count = each(0, 1, 17, 100)
  var pair = WholeAndSingle.new(make_int)
  for distance in -2500..=2500 {
    pair.append(count + Int(distance <= 0))
    pair.cut(pair.single.size - count - Int(distance > 0))
  }

  pair.compare_items()
}

test "they agree on runs of cuts that rebuild the directory several times" {
  var pair = WholeAndSingle.new(make_int)
  for length in [299_999, 150_000, 65_536, 0] {
    pair.append(300_000 - pair.single.size)
    while pair.single.size > length { pair.cut(length) }
    pair.compare_items()
  }
}

// The size is a multiple of 65,536 above the length, or a little more or less.
type Multiple = Int where 1 <= it <= 3

test "they agree on a long cut, wherever it stops" (length: Count, multiple: Multiple, extra: i8) {
  var pair = WholeAndSingle.new(make_int)
  pair.append(length + multiple * 65_536 + extra)
  for _ in 0..=multiple { pair.cut(length) }
  expect pair.whole.size == length
  pair.compare_items()
}
