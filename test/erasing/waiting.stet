// Measures the memory that tracks have freed and the system hasn't got back yet, as they're erased
// together. That memory goes in one lump later, which is a long pause.
//
// It mustn't call `tasks`. A program that does has another allocator, which may keep all of it.
import chunked_vector { ChunkedVector }
import random
import ./arguments { number }
import ./resident { resident_bytes }
import ./tracks { Tracks, record_samples, sample_rate }

// This covers the 16 MB that the allocator gives back at a time, and what it always keeps.
const most_waiting = 64 << 20

// Once any program's heap has shrunk and grown again, the allocator lets 96 MB wait, and not 16.
const most_waiting_after_retake = most_waiting + (80 << 20)

// Tracks that are out of step may each hold back five seconds of samples, however long they are.
const items_held_back = 5 * sample_rate

// Erases some of every track in each callback, until they hold at most this many bytes. It checks
// the waiting memory for each megabyte.
fn erase_together<T: Owned>(
  edit tracks: Tracks<T>,
  bytes: Int,
  limit: Int,
  erase_some: fn(edit ChunkedVector<T>),
) {
  var next_check = tracks.bytes()
  while tracks.bytes() > bytes {
    for edit vector in tracks.vectors { erase_some(edit vector) }
    if tracks.bytes() <= next_check {
      check_waiting(tracks, limit)
      next_check -= 1 << 20
    }
  }

  check_waiting(tracks, limit)
}

fn check_waiting<T: Owned>(tracks: Tracks<T>, limit: Int) {
  waiting = resident_bytes() - tracks.bytes()
  if waiting > limit {
    Log.line("the tracks hold {tracks.bytes() >> 20} MB, and {waiting >> 20} MB is waiting")
    panic("too much memory hasn't been given back")
  }
}

fn pop_64<T: Owned>(edit vector: ChunkedVector<T>) {
  for _ in 0..64 { _ = vector.pop() }
}

fn take_256(edit track: ChunkedVector<i32>) {
  var buffer = [i32(0); 256]
  _ = track.take_into(edit buffer)
}

fn cut_a_second(edit track: ChunkedVector<i32>) { _ = track.truncate(track.size - sample_rate) }

fn erase_a_recording(minutes: Int, erase_some: fn(edit ChunkedVector<i32>)) {
  var tracks = record_samples(8, minutes)
  erase_together(edit tracks, 0, most_waiting, erase_some)
}

// Draws the number of tracks, a head start for each, and three takes of up to 1 GB. Part of each
// take is erased before the next, and at last everything is.
fn erase_retakes<T: Plain>(item: T, item_bytes: Int, edit rng: random.Rng) {
  var tracks = Tracks.new(1 + rng.below(8), item, item_bytes)
  for edit vector in tracks.vectors {
    for _ in 0..rng.below(100_000) { vector.push(item) }
  }

  limit = most_waiting_after_retake + tracks.vectors.size * items_held_back * item_bytes
  for _ in 0..3 {
    tracks.record_to(rng.below(1 << 30))
    kept = rng.below(tracks.bytes() + 1)
    erase_together(edit tracks, kept, limit, pop_64)
  }

  erase_together(edit tracks, 0, limit, pop_64)
}

fn erase_retakes_of_each_width(seed: Int) {
  var rng = random.new(seed)
  erase_retakes(i32(1), item_bytes: 4, edit rng)
  erase_retakes(1, item_bytes: 8, edit rng)
  erase_retakes([1; 4], item_bytes: 32, edit rng)
}

fn main() {
  match Env.args()[..] {
    ["pops", minutes] => erase_a_recording(number(minutes), pop_64)
    ["buffers", minutes] => erase_a_recording(number(minutes), take_256)
    ["cuts", minutes] => erase_a_recording(number(minutes), cut_a_second)
    ["retakes", seed] => erase_retakes_of_each_width(number(seed))
    else => panic("there's no such case")
  }
}
