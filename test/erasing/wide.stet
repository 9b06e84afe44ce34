// Checks README.md's limit on what one call gives back, for plain items of many sizes. Like
// main.stet, it mustn't use tasks.
import chunked_vector { ChunkedVector }
import random
import ./resident { Gauge, largest_lump }

// The limit for a call that removes this many items from a vector of this size.
fn limit(size: Int, removed: Int, item_bytes: Int) -> Int {
  largest_lump + (65_536 + 4 * size.isqrt() + removed) * item_bytes
}

// Only a call that releases a block or a directory can give anything back.
fn room<T: Owned>(vector: ChunkedVector<T>) -> (Int, Int) {
  (vector.size + vector.unused().item_slots, vector.unused().directory_slots)
}

// Pops if the step is 1, and otherwise cuts by it.
fn shorten<T: Owned>(edit vector: ChunkedVector<T>, length: Int, step: Int, item_bytes: Int) {
  var gauge = Gauge.new()
  while vector.size > length {
    size = vector.size
    before = room(vector)
    if step == 1 { _ = vector.pop() } else { _ = vector.truncate(max(size - step, length)) }
    if room(vector) != before {
      gauge.check_fall(limit(size, size - vector.size, item_bytes))
    }
  }
}

fn push_and_pop<n>(item: [u8; n], count: Int) {
  var vector = ChunkedVector<[u8; n]>.new()
  for _ in 0..count { vector.push(item) }
  shorten(edit vector, length: 0, step: 1, item.size)
}

// Draws two takes of up to 2 GB, how much of the first is erased, and how each is.
fn erase_a_session<n>(item: [u8; n], edit rng: random.Rng) {
  var vector = ChunkedVector<[u8; n]>.new()
  for is_last in [false, true] {
    count = rng.below(min((2 << 30) / item.size, 10_000_000))
    while vector.size < count { vector.push(item) }
    step = rng.choice([1, 1, 441, 65_536]) else never
    shorten(edit vector, length: if is_last { 0 } else { rng.below(count + 1) }, step, item.size)
  }
}

fn erase_sessions(seed: Int) {
  var rng = random.new(seed)
  erase_a_session([u8(1); 1], edit rng)
  erase_a_session([u8(1); 200], edit rng)
  erase_a_session([u8(1); 1024], edit rng)
  erase_a_session([u8(1); 3000], edit rng)
  erase_a_session([u8(1); 16_384], edit rng)
  erase_a_session([u8(1); 1 << 20], edit rng)
}

fn main() {
  if Env.args() is [seed] {
    erase_sessions(seed.to_int() else panic("the seed has to be a number"))
  } else {
    push_and_pop([u8(1); 2048], count: 225_000)
    push_and_pop([u8(1); 4096], count: 225_000)
    push_and_pop([u8(1); 4096], count: 450_000)
  }
}
