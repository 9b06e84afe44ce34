// Checks the items and counters of vectors that are too long for an ordinary test.
import chunked_vector { ChunkedVector, Unused }

const ten_minutes = 28_800_000

fn check(is_true: Bool, rule: Literal) {
  if not is_true { panic("expected that {rule}") }
}

fn push_thirty_million() {
  var vector = ChunkedVector<Int>.new()
  for n in 0..30_000_000 { vector.push(n) }
  check(vector.size == 30_000_000, "every push succeeds")
  check(vector.at(25_000_000) == 25_000_000 and vector.last() == 29_999_999, "the items are there")
  check(vector.work().blocks_allocated == 7751, "7,751 blocks were allocated")
  check(vector.unused().item_slots == 7296, "7,296 item slots are unused")
}

fn record_ten_minutes() -> ChunkedVector<i32> {
  var track = ChunkedVector<i32>.new()
  for n in 0..ten_minutes { track.push(i32(n)) }
  track
}

fn entries_handled(track: ChunkedVector<i32>) -> Int {
  track.work().entries_moved + track.work().entries_cleared
}

fn erase_to(edit track: ChunkedVector<i32>, size: Int) {
  for n in reverse size..track.size {
    handled = entries_handled(track)
    check(track.pop() == i32(n), "samples come back in reverse order")
    check(entries_handled(track) - handled <= 8, "a pop handles at most 8 entries")
    check(track.unused().item_slots <= max(32, 4 * n.isqrt()), "few item slots are unused")
    check(track.unused().directory_slots <= 11 * n.isqrt() + 8, "few directory slots are unused")
  }
}

fn erase_everything() {
  var track = record_ten_minutes()
  erase_to(edit track, 0)
  check(track.work().blocks_allocated == 7604, "7,604 blocks were allocated")
  check(track.work().blocks_released == 7603, "7,603 blocks were released")
  check(
    track.unused() == Unused { item_slots: 16, directory_slots: 8 },
    "it's as small as when new",
  )
}

fn hover_partway() {
  var track = record_ten_minutes()
  erase_to(edit track, 8_716_352)
  before = track.work()
  for _ in 0..1000 {
    for _ in 0..16 { track.push(0) }
    for _ in 0..16 { track.pop() }
  }

  check(track.work().blocks_allocated <= before.blocks_allocated + 1, "one block is enough")
  check(track.work().rebuilds <= before.rebuilds + 1, "one rebuild is enough")
}

fn main() {
  push_thirty_million()
  erase_everything()
  hover_partway()
}
