// How the cases record tracks, and how they erase one at a time.
import chunked_vector { ChunkedVector }
import ./resident { Gauge }

pub const sample_rate = 48_000

pub fn samples_in(minutes: Int) -> Int { minutes * 60 * sample_rate }

// Vectors that are recorded side by side, by 64 items each in a callback.
pub data Tracks<T: Owned> { vectors: List<ChunkedVector<T>>, item: T, item_bytes: Int }

pub fn Tracks.new(count: Int, take item: T, item_bytes: Int) -> Tracks<T> {
  Tracks { vectors: List.filled_by(count, _ => ChunkedVector<T>.new()), item, item_bytes }
}

pub fn Tracks.bytes(self) -> Int { @vectors.sum(vector => vector.size) * @item_bytes }

// `append` gets each new block by a push, so this stands for recording by pushes too.
pub fn Tracks.record_to<T: Plain>(edit self, bytes: Int) {
  while @bytes() < bytes {
    for edit vector in @vectors { vector.append([@item; 64]) }
  }
}

pub fn record_samples(count: Int, minutes: Int) -> Tracks<i32> {
  var tracks = Tracks.new(count, i32(1), item_bytes: 4)
  tracks.record_to(count * samples_in(minutes) * tracks.item_bytes)
  tracks
}

// A step is some pops, a cut of some items, or a cut that asks for the final length.
pub type Step = pops(Int) | cut(Int) | long_cut

// Erases a vector down to a length, and checks how much memory each step gives back. `limit` is
// given the size before the step, and the number of items that it removed.
pub fn erase_in_steps<T: Owned>(
  edit vector: ChunkedVector<T>,
  length: Int,
  step: Step,
  limit: fn(Int, Int) -> Int,
) {
  var gauge = Gauge.new()
  while vector.size > length {
    size = vector.size
    before = room(vector)
    match step {
      :pops(count) => for _ in 0..min(count, size - length) { _ = vector.pop() }
      :cut(count) => _ = vector.truncate(max(size - count, length))
      :long_cut => _ = vector.truncate(length)
    }

    if room(vector) != before { gauge.check_fall(limit(size, size - vector.size)) }
  }
}

// With plain items, only a step that releases a block or a directory can give anything back.
fn room<T: Owned>(vector: ChunkedVector<T>) -> (Int, Int) {
  (vector.size + vector.unused().item_slots, vector.unused().directory_slots)
}
