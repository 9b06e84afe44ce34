// Checks that the system gets a vector's memory back as it's emptied, in an optimized build. Memory
// that the allocator can't give back yet goes in one lump later, and that's a long pause. So this
// measures the memory that's waiting, which doesn't depend on the clock.
//
// It mustn't import runtime or tasks. A program that does has another allocator, which may keep
// all of it.
import chunked_vector { ChunkedVector }
import random
import ./resident { Gauge, largest_lump, resident_bytes }

// This covers the 16 MB that the allocator gives back at a time, and what it always keeps.
const most_waiting = 64 << 20

// Once any program's heap has shrunk and grown again, the allocator lets 96 MB wait, and not 16.
const most_waiting_after_retake = most_waiting + (80 << 20)

// Tracks that are out of step may each hold back five seconds of samples, however long they are.
const items_held_back = 5 * 48_000

// Vectors that grow and shrink side by side, by 64 items each in a callback.
type Tracks<T: Owned> { vectors: List<ChunkedVector<T>>, item: T, item_bytes: Int }

fn Tracks.new(count: Int, take item: T, item_bytes: Int) -> Tracks<T> {
  Tracks { vectors: List.filled_by(count, _ => ChunkedVector<T>.new()), item, item_bytes }
}

fn Tracks.bytes(self) -> Int { @vectors.sum(vector => vector.size) * @item_bytes }

fn Tracks.record_to<T: Owned + Copy>(edit self, bytes: Int) {
  while @bytes() < bytes {
    for edit vector in @vectors {
      for _ in 0..64 { vector.push(@item) }
    }
  }
}

fn Tracks.erase_to(edit self, bytes: Int, limit: Int) {
  var next_check = @bytes()
  while @bytes() > bytes {
    for edit vector in @vectors {
      for _ in 0..64 { _ = vector.pop() }
    }

    if @bytes() <= next_check {
      @check_waiting(limit)
      next_check -= 1 << 20
    }
  }
}

fn Tracks.check_waiting(self, limit: Int) {
  waiting = resident_bytes() - @bytes()
  if waiting > limit {
    Log.line("{@vectors.size} tracks hold {@bytes() >> 20} MB, and {waiting >> 20} MB is waiting")
    panic("too much memory hasn't been given back")
  }
}

fn erase_a_recording(minutes: Int) {
  var tracks = Tracks.new(8, i32(1), item_bytes: 4)
  tracks.record_to(minutes * 60 * 48_000 * 8 * 4)
  tracks.erase_to(0, most_waiting)
}

fn erase_by_buffers(minutes: Int) {
  var tracks = Tracks.new(8, i32(1), item_bytes: 4), buffer = [i32(1); 256]
  while tracks.vectors[0].size < minutes * 60 * 48_000 {
    for edit vector in tracks.vectors { vector.append(buffer) }
  }

  while tracks.bytes() > 0 {
    for edit vector in tracks.vectors { _ = vector.take_into(edit buffer) }
    if tracks.bytes() % (1 << 20) == 0 { tracks.check_waiting(most_waiting) }
  }
}

fn erase_by_cuts(minutes: Int) {
  var tracks = Tracks.new(8, i32(1), item_bytes: 4)
  tracks.record_to(minutes * 60 * 48_000 * 8 * 4)
  for seconds in reverse 0..minutes * 60 {
    for edit vector in tracks.vectors { _ = vector.truncate(seconds * 48_000) }
    tracks.check_waiting(most_waiting)
  }
}

// Cuts each track to 0 once in every callback.
fn clear_by_cuts(minutes: Int, callbacks: Int, last_count: Int) {
  var tracks = Tracks.new(8, i32(1), item_bytes: 4)
  tracks.record_to(minutes * 60 * 48_000 * 8 * 4)

  var gauge = Gauge.new()
  for callback in 1..=callbacks {
    counts = List.filled_by(8, n => tracks.vectors[n].truncate(0))
    gauge.check_fall(largest_lump)
    expected = if callback < callbacks { 65_536 } else { last_count }
    if counts.any(count => count != expected) { panic("callback {callback} removed {counts}") }
  }

  if tracks.bytes() > 0 { panic("the tracks aren't empty") }
}

// Keeps a recording as a List for each 512 samples. Half of the heap may go back at once.
fn erase_lists(minutes: Int) {
  var track = ChunkedVector<List<i32>>.new()
  for _ in 0..minutes * 60 * 48_000 / 512 { track.push(List.filled(512, i32(1))) }

  limit = largest_lump + resident_bytes() / 2
  var gauge = Gauge.new()
  while track.pop() is not none {
    if track.size % 64 == 0 { gauge.check_fall(limit) }
  }
}

// Keeps the same recording as plain samples, which README.md recommends.
fn erase_plain_samples(minutes: Int) {
  var track = ChunkedVector<i32>.new(), buffer = [i32(1); 512]
  for _ in 0..minutes * 60 * 48_000 / 512 { track.append(buffer) }

  var gauge = Gauge.new()
  while track.take_into(edit buffer) > 0 {
    if track.size % (64 * 512) == 0 { gauge.check_fall(largest_lump) }
  }
}

// Draws the number of tracks, a head start for each, and three takes of up to 1 GB. Part of each
// take is erased before the next, and at last everything is.
fn erase_a_session<T: Owned + Copy>(item: T, item_bytes: Int, edit rng: random.Rng) {
  var tracks = Tracks.new(1 + rng.below(8), item, item_bytes)
  for edit vector in tracks.vectors {
    for _ in 0..rng.below(100_000) { vector.push(item) }
  }

  limit = most_waiting_after_retake + tracks.vectors.size * items_held_back * item_bytes
  for _ in 0..3 {
    tracks.record_to(rng.below(1 << 30))
    tracks.erase_to(rng.below(tracks.bytes() + 1), limit)
  }

  tracks.erase_to(0, limit)
}

fn erase_sessions(seed: Int) {
  var rng = random.new(seed)
  erase_a_session(i32(1), item_bytes: 4, edit rng)
  erase_a_session(1, item_bytes: 8, edit rng)
  erase_a_session([1; 4], item_bytes: 32, edit rng)
}

fn main() {
  [job, argument] = Env.args() else panic("give a job and a number N")
  number = argument.to_int() else panic("N has to be a number")
  match job {
    "minutes" => erase_a_recording(number)
    "buffers" => erase_by_buffers(number)
    "cuts" => erase_by_cuts(number)
    "clear" if number == 10 => clear_by_cuts(10, callbacks: 440, last_count: 29_696)
    "clear" if number == 20 => clear_by_cuts(20, callbacks: 879, last_count: 59_392)
    "lists" => erase_lists(number)
    "samples" => erase_plain_samples(number)
    "seed" => erase_sessions(number)
    else => panic("there's no such job")
  }
}
