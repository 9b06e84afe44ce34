// Records tracks side by side, and empties them out of step. That leaves the memory that's freed
// among blocks that are still in use. So this uses tasks, as README.md says to, and without them
// it would give back hundreds of MB at once.
import chunked_vector { ChunkedVector }
import random
import tasks
import ./resident { Gauge, largest_lump, resident_bytes }

type Track = ChunkedVector<i32>
type Way = pops | cuts

fn record(count: Int, minutes: Int) -> List<Track> {
  var tracks = List.filled_by(count, _ => Track.new())
  for _ in 0..minutes * 60 * 750 {
    for edit track in tracks { track.append([i32(1); 64]) }
  }

  tracks
}

// A reading takes far longer than 64 pops, so those are checked a megabyte at a time.
fn shorten(edit track: Track, length: Int, way: Way, edit gauge: Gauge) {
  while track.size > length {
    match way {
      :pops => for _ in 0..min(track.size - length, 1 << 18) { track.pop() }
      :cuts => _ = track.truncate(length)
    }

    gauge.check_fall(largest_lump)
  }
}

fn empty_in_turn(count: Int, minutes: Int, is_reversed: Bool, way: Way) {
  var tracks = record(count, minutes), gauge = Gauge.new()
  peak = resident_bytes()
  if is_reversed { tracks.reverse() }
  for edit track in tracks { shorten(edit track, 0, way, edit gauge) }

  // What the allocator has kept has to serve the next recording.
  tracks = record(count, minutes)
  if resident_bytes() > peak + largest_lump { panic("freed memory wasn't reused") }

  // Without a later use, the tracks would be dropped before the memory is read.
  if tracks.any(track => track.size != minutes * 60 * 48_000) { panic("samples are missing") }
}

// Draws the number of tracks and their length. Then it shortens one drawn track at a time, by a
// drawn amount, until all are empty.
fn empty_in_any_order(seed: Int) {
  var rng = random.new(seed)
  var tracks = record(count: 2 + rng.below(11), minutes: 5 + rng.below(10)), gauge = Gauge.new()
  longest = tracks[0].size
  while tracks.any(track => not track.is_empty()) {
    edit track = tracks[rng.below(tracks.size)]
    way = rng.choice(Way.all) else never
    shorten(edit track, max(track.size - rng.below(longest), 0), way, edit gauge)
  }
}

fn number(word: Str) -> Int { word.to_int() else panic("that isn't a number") }

fn main() {
  _ = tasks.yield_now()
  match Env.args()[..] {
    [seed] => empty_in_any_order(number(seed))
    [count, minutes, order, way] => {
      chosen = Way.from_name(way) else panic("the way is pops or cuts")
      empty_in_turn(number(count), number(minutes), is_reversed: order == "reverse", chosen)
    }
    else => panic("give SEED, or TRACKS MINUTES ORDER WAY")
  }
}
