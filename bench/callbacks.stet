// Times each callback as 8 tracks are recorded and then erased, for callbacks.sh. Its arguments are
// the recording's length in minutes, and the way to erase it. It prints a line for each callback
// that wasn't quick.
import chunked_vector { ChunkedVector }

const track_count = 8
const samples_per_callback = 64
const callbacks_per_minute = 60 * 48_000 / samples_per_callback

type Track = ChunkedVector<i32>
type Way = together | by_cuts | in_turn

fn time_callback(phase: Literal, edit tracks: [Track], callback: fn(edit [Track])) {
  start = Clock.monotonic()
  callback(edit tracks)

  // Keeping the times in a list would change the heap that's being measured.
  time = Clock.monotonic() - start
  if time > 20us {
    Console.print("{phase} {tracks.sum(track => track.size)} {time.micros()}")
  }
}

fn record_some(edit tracks: [Track], sample: i32) {
  for edit track in tracks {
    for _ in 0..samples_per_callback { track.push(sample) }
  }
}

fn erase_some(edit tracks: [Track], way: Way) {
  for edit track in tracks {
    if track.is_empty() { continue }
    if way is :by_cuts {
      _ = track.truncate(0)
    } else {
      for _ in 0..samples_per_callback { track.pop() }
    }

    if way is :in_turn { return }
  }
}

pub fn record_and_erase() {
  [length, name] = Env.args() else panic("give the length in minutes, and the way to erase")
  minutes = length.to_int() else panic("the length has to be a number")
  way = Way.from_name(name) else panic("the way is together, by_cuts or in_turn")

  var tracks = List.filled_by(track_count, _ => Track.new())
  for n in 0..minutes * callbacks_per_minute {
    time_callback("recording", edit tracks, (edit all) => record_some(edit all, i32.wrap(n)))
  }

  while tracks.any(track => not track.is_empty()) {
    time_callback("erasing", edit tracks, (edit all) => erase_some(edit all, way))
  }
}

fn main() { record_and_erase() }
