// Checks that the tuned vector gives the plain one's items, chunks and counters.
import chunked_vector { ChunkedVector }
import random
import ./helpers { SmallSize }
import ./plain_vector { PlainVector }

type TunedAndPlain {
  vector: ChunkedVector<Int> = ChunkedVector.new(),
  plain: PlainVector = PlainVector.new(),
  rng: random.Rng = random.new(1),
}

// Pushes or pops until the vectors have this size, and compares them after every call.
fn TunedAndPlain.resize(edit self, size: Int) {
  while @plain.size != size {
    if @plain.size < size {
      item = @rng.below(1 << 32)
      @vector.push(item)
      @plain.push(item)
    } else {
      expect @vector.pop() == @plain.pop()
    }

    if @plain.size == 0 { expect @vector.pop() == @plain.pop() }
    expect @vector.size == @plain.size and @vector.last() == @plain.get(@plain.size - 1)
    expect @vector.work() == @plain.work() and @vector.unused() == @plain.unused()

    index = @rng.below(@plain.size + 2) - 1
    expect @vector.get(index) == @plain.get(index)
    if @plain.get(index) is some(item) { expect @vector.at(index) == item }
  }
}

fn TunedAndPlain.compare_chunks(self) {
  var index = 0
  for chunk in @vector.chunks() {
    expect chunk == @plain.chunk_from(index)
    middle = index + chunk.size / 2
    expect @vector.chunk_from(middle) == @plain.chunk_from(middle)
    index += chunk.size
  }

  expect index == @plain.size
}

test "they agree however the size wanders" (sizes: List<SmallSize>) {
  var pair = TunedAndPlain {}
  for size in sizes {
    pair.resize(size)
    pair.compare_chunks()
  }
}

test "they agree on a recording whose end is taken again" {
  var pair = TunedAndPlain {}
  for size in [70_000, 60_000, 70_000, 60_000, 70_000, 0] {
    pair.resize(size)
    pair.compare_chunks()
  }
}

test "they agree in a control loop, which turns around during rebuilds and at boundaries" {
  var pair = TunedAndPlain {}, rng = random.new(each(1..4))
  for target in [5000, 0] {
    while pair.plain.size != target {
      toward = (target - pair.plain.size).sign()
      direction = if rng.below(5) < 3 { toward } else { -toward }
      pair.resize((pair.plain.size + direction * (1 + rng.below(20))).clamp(0, 5000))
    }

    pair.compare_chunks()
  }
}

test "they agree on a vector that's long enough to be rebuilt for the items that it loses" {
  var pair = TunedAndPlain {}
  for size in [300_000, 150_000, 200_000, 0] {
    pair.resize(size)
    pair.compare_chunks()
  }
}
