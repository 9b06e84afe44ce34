// Checks README.md's limit on what one call gives back, for plain items of many sizes. Like
// main.stet, it mustn't use tasks.
import chunked_vector { ChunkedVector }
import ./resident { Gauge, largest_lump }

// Only a call that releases a block or a directory can give anything back.
fn room<T: Owned>(vector: ChunkedVector<T>) -> (Int, Int) {
  (vector.size + vector.unused().item_slots, vector.unused().directory_slots)
}

fn push_and_pop<T: Owned + Copy>(item: T, count: Int) {
  var vector = ChunkedVector<T>.new()
  for _ in 0..count { vector.push(item) }

  var gauge = Gauge.new()
  while not vector.is_empty() {
    before = room(vector)
    vector.pop()
    if room(vector) != before { gauge.check_fall(largest_lump) }
  }
}

fn main() {
  push_and_pop([u8(1); 2048], count: 225_000)
  push_and_pop([u8(1); 4096], count: 225_000)
  push_and_pop([u8(1); 4096], count: 450_000)
}
