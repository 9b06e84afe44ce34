// Measures how far the resident memory falls at once, against the limits that README.md gives.
//
// It mustn't call `tasks`. A program that does has another allocator, which may keep all of it.
import chunked_vector { ChunkedVector }
import random
import ./arguments { number }
import ./resident { Gauge, largest_lump, resident_bytes }
import ./tracks { Step, erase_in_steps, record_samples, samples_in }

// Cuts each of 8 tracks to 0 once in every callback. Each cut but the last has to remove 65,536.
fn erase_by_long_cuts(minutes: Int) {
  var tracks = record_samples(8, minutes), gauge = Gauge.new(), left = samples_in(minutes)
  while left > 0 {
    counts = List.filled_by(8, n => tracks.vectors[n].truncate(0))
    gauge.check_fall(largest_lump)
    expected = min(left, 65_536)
    if counts.any(count => count != expected) { panic("with {left} left, cuts removed {counts}") }
    left -= expected
  }

  if tracks.bytes() > 0 { panic("the tracks aren't empty") }
}

// Keeps a recording as a List for each 512 samples. Half of the heap may go back at once.
fn erase_lists(minutes: Int) {
  var track = ChunkedVector<List<i32>>.new()
  for _ in 0..samples_in(minutes) / 512 { track.push(List.filled(512, i32(1))) }

  limit = largest_lump + resident_bytes() / 2
  var gauge = Gauge.new()
  while track.pop() is not none {
    if track.size % 64 == 0 { gauge.check_fall(limit) }
  }
}

// Keeps the same recording as plain samples, which README.md recommends.
fn erase_plain_samples(minutes: Int) {
  var tracks = record_samples(1, minutes), buffer = [i32(0); 512], gauge = Gauge.new()
  edit track = tracks.vectors[0]
  while track.take_into(edit buffer) > 0 {
    if track.size % (64 * 512) == 0 { gauge.check_fall(largest_lump) }
  }
}

// Grows a vector of plain items to one size and erases it to another, within README.md's limit.
fn grow_and_erase<n>(edit vector: ChunkedVector<[u8; n]>, peak: Int, length: Int, step: Step) {
  item = [u8(1); n]
  while vector.size < peak { vector.push(item) }
  erase_in_steps(edit vector, length, step, (size, removed) => {
    largest_lump + (65_536 + 4 * size.isqrt() + removed) * n
  })
}

fn pop_wide_items<n>(count: Int) {
  var vector = ChunkedVector<[u8; n]>.new()
  grow_and_erase(edit vector, peak: count, length: 0, :pops(1))
}

fn erase_wide_items() {
  pop_wide_items<2048>(225_000)
  pop_wide_items<4096>(225_000)
  pop_wide_items<4096>(450_000)
}

// Draws two takes of up to 2 GB in items of n bytes, how much of the first is erased, and how each
// is.
fn erase_two_takes<n>(edit rng: random.Rng) {
  var vector = ChunkedVector<[u8; n]>.new()
  for is_last in [false, true] {
    peak = rng.below(min((2 << 30) / n, 10_000_000))
    step = rng.choice([Step.pops(1), :pops(1), :cut(441), :cut(65_536)]) else never
    length = if is_last { 0 } else { rng.below(peak + 1) }
    grow_and_erase(edit vector, peak, length, step)
  }
}

fn erase_items_of_any_width(seed: Int) {
  var rng = random.new(seed)
  erase_two_takes<1>(edit rng)
  erase_two_takes<200>(edit rng)
  erase_two_takes<1024>(edit rng)
  erase_two_takes<3000>(edit rng)
  erase_two_takes<16_384>(edit rng)
  erase_two_takes<1_048_576>(edit rng)
}

fn main() {
  match Env.args()[..] {
    ["long_cuts", minutes] => erase_by_long_cuts(number(minutes))
    ["lists", minutes] => erase_lists(number(minutes))
    ["samples", minutes] => erase_plain_samples(number(minutes))
    ["wide"] => erase_wide_items()
    ["any_width", seed] => erase_items_of_any_width(number(seed))
    else => panic("there's no such case")
  }
}
