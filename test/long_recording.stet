// Checks the items and counters of vectors that are too long for an ordinary test.
import chunked_vector { ChunkedVector, Unused }
import /tests/helpers { counting_to, entries_handled, ten_minutes, track_counting_to }

fn check(is_true: Bool, rule: Literal) {
  if not is_true { panic("expected that {rule}") }
}

fn push_thirty_million() {
  vector = counting_to(30_000_000)
  check(vector.size == 30_000_000, "every push succeeds")
  check(vector.at(25_000_000) == 25_000_000 and vector.last() == 29_999_999, "the items are there")
  check(vector.work().blocks_allocated == 7751, "7,751 blocks were allocated")
  check(vector.unused().item_slots == 7296, "7,296 item slots are unused")
}

fn erase_to(edit track: ChunkedVector<i32>, size: Int) {
  for n in reverse size..track.size {
    handled = entries_handled(track.work())
    check(track.pop() == i32(n), "samples come back in reverse order")
    check(entries_handled(track.work()) - handled <= 8, "a pop handles at most 8 entries")
    check(track.unused().item_slots <= max(32, 4 * n.isqrt()), "few item slots are unused")
    check(track.unused().directory_slots <= 11 * n.isqrt() + 8, "few directory slots are unused")
  }
}

fn erase_everything() {
  var track = track_counting_to(ten_minutes)
  erase_to(edit track, 0)
  check(track.work().blocks_allocated == 7604, "7,604 blocks were allocated")
  check(track.work().blocks_released == 7603, "7,603 blocks were released")
  check(
    track.unused() == Unused { item_slots: 16, directory_slots: 8 },
    "it's as small as when new",
  )
}

fn hover_partway() {
  var track = track_counting_to(ten_minutes)
  erase_to(edit track, 8_716_352)
  before = track.work()
  for _ in 0..1000 {
    for _ in 0..16 { track.push(0) }
    for _ in 0..16 { track.pop() }
  }

  check(track.work().blocks_allocated <= before.blocks_allocated + 1, "one block is enough")
  check(track.work().rebuilds <= before.rebuilds + 1, "one rebuild is enough")
}

fn check_same_counters(whole: ChunkedVector<i32>, single: ChunkedVector<i32>) {
  check(whole.size == single.size, "the size is the same as by single items")
  check(whole.work() == single.work(), "the work is the same as by single items")
  check(whole.unused() == single.unused(), "the same slots are unused as by single items")
}

fn record_and_erase_by_buffers() {
  var whole = ChunkedVector<i32>.new(), single = ChunkedVector<i32>.new()
  for start in 0..ten_minutes by 441 {
    samples = List.filled_by(min(441, ten_minutes - start), n => i32(start + n))
    whole.append(samples)
    for sample in samples { single.push(sample) }
    check_same_counters(whole, single)
  }

  var buffer = List.filled(1000, i32(-1))
  while not whole.is_empty() {
    check(whole.take_into(edit buffer) == 1000, "each buffer is filled")
    for offset, sample in buffer {
      check(sample == whole.size + offset, "it's in recorded order")
    }

    for _ in buffer { single.pop() }
    check_same_counters(whole, single)
  }

  check(whole.work().blocks_allocated == 7604, "7,604 blocks were allocated")
  check(whole.work().blocks_released == 7603, "7,603 blocks were released")
}

fn use_one_long_buffer() {
  var track = ChunkedVector<i32>.new(), buffer = List.filled_by(ten_minutes, n => i32(n))
  track.append(buffer[..1000])
  track.overwrite(0, buffer)
  track.edit_chunks_in(1, ten_minutes, (index, edit chunk) => {
    for offset, edit sample in chunk { sample += i32(index + offset) }
  })

  check(track.chunks_in(1, ten_minutes).count() == 7604, "there's a slice for each block")
  check(track.read_into(1, edit buffer) == ten_minutes - 1, "all but the first are read")
  for n in 1..ten_minutes { check(buffer[n - 1] == 2 * n, "the edited samples are read") }
  check(track.take_into(edit buffer) == ten_minutes and track.is_empty(), "all are taken")
  for n, sample in buffer { check(sample == 2 * n, "the edited samples are taken") }
}

fn cut_a_long_way() {
  var whole = track_counting_to(ten_minutes), single = track_counting_to(ten_minutes)
  for length in [ten_minutes - 441, 8_716_352, 48_000, 0] {
    while whole.size > length {
      count = min(single.size - length, 65_536)
      erase_to(edit single, single.size - count)
      check(whole.truncate(length) == count, "a cut says how many it removed")
      check_same_counters(whole, single)
    }

    for n in 0..length { check(whole.at(n) == n, "the samples before a cut are kept") }
  }
}

fn main() {
  push_thirty_million()
  erase_everything()
  hover_partway()
  record_and_erase_by_buffers()
  use_one_long_buffer()
  cut_a_long_way()
}
