// Times each callback as 8 tracks are recorded and then erased, for callbacks.sh. Its argument is
// the recording's length in minutes. It prints a line for each callback that wasn't quick.
import chunked_vector { ChunkedVector }

const track_count = 8
const samples_per_callback = 64
const callbacks_per_minute = 60 * 48_000 / samples_per_callback

fn time_callback(
  phase: Literal,
  edit tracks: [ChunkedVector<i32>],
  call: fn(edit ChunkedVector<i32>),
) {
  start = Clock.monotonic()
  for edit track in tracks {
    for _ in 0..samples_per_callback { call(edit track) }
  }

  // Keeping the times in a list would change the heap that's being measured.
  time = Clock.monotonic() - start
  if time > 20us { Console.print("{phase} {tracks[0].size} {time.micros()}") }
}

fn main() {
  minutes = Env.args().first()?.to_int() else panic("give the length in minutes")
  callbacks = minutes * callbacks_per_minute
  var tracks = List.filled_by(track_count, _ => ChunkedVector<i32>.new())
  for n in 0..callbacks {
    time_callback("recording", edit tracks, (edit track) => track.push(i32.wrap(n)))
  }

  for _ in 0..callbacks {
    time_callback("erasing", edit tracks, (edit track) => { track.pop() })
  }
}
