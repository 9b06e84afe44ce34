// Records tracks side by side, and empties them out of step. That leaves the memory that's freed
// among blocks that are still in use.
import chunked_vector { ChunkedVector }
import ./resident { Gauge, largest_lump }

type Track = ChunkedVector<i32>
type Way = pops | cuts

fn record(count: Int, minutes: Int) -> List<Track> {
  var tracks = List.filled_by(count, _ => Track.new())
  for _ in 0..minutes * 60 * 750 {
    for edit track in tracks { track.append([i32(1); 64]) }
  }

  tracks
}

// A reading takes far longer than 64 pops, so those are checked a megabyte at a time.
fn shorten(edit track: Track, length: Int, way: Way, edit gauge: Gauge) {
  while track.size > length {
    match way {
      :pops => for _ in 0..min(track.size - length, 1 << 18) { track.pop() }
      :cuts => _ = track.truncate(length)
    }

    gauge.check_fall(largest_lump)
  }
}

fn empty_in_turn(count: Int, minutes: Int, is_reversed: Bool, way: Way) {
  var tracks = record(count, minutes), gauge = Gauge.new()
  if is_reversed { tracks.reverse() }
  for edit track in tracks { shorten(edit track, 0, way, edit gauge) }
}

fn number(word: Str) -> Int { word.to_int() else panic("that isn't a number") }

fn main() {
  [count, minutes, order, way] = Env.args() else panic("give TRACKS MINUTES ORDER WAY")
  chosen = Way.from_name(way) else panic("the way is pops or cuts")
  empty_in_turn(number(count), number(minutes), is_reversed: order == "reverse", chosen)
}
