// Checks that the system gets a vector's memory back as it's emptied, in an optimized build. Memory
// that the allocator can't give back yet goes in one lump later, and that's a long pause. So this
// measures the memory that's waiting, which doesn't depend on the clock.
//
// It mustn't import runtime or tasks. A program that does has another allocator, which would keep
// all of it.
import chunked_vector { ChunkedVector }
import io
import settings

// This covers the 16 MB that the allocator gives back at a time, and what it always keeps.
const most_waiting = 64 << 20

const status_file = "/proc/self/status"

fn resident_bytes() -> Int {
  status = io.read_text(status_file)
  kilobytes = status.cut_text("VmRSS:").1?.words().first()?.to_int() else panic("it has no VmRSS")
  kilobytes << 10
}

fn erase_a_recording(minutes: Int) {
  var tracks = List.filled_by(8, _ => ChunkedVector<i32>.new())
  callbacks = minutes * 60 * 48_000 / 64
  for _ in 0..callbacks {
    for edit track in tracks {
      for _ in 0..64 { track.push(1) }
    }
  }

  for callback in 0..callbacks {
    for edit track in tracks {
      for _ in 0..64 { track.pop() }
    }

    if callback % 256 == 0 {
      waiting = resident_bytes() - 8 * 4 * tracks[0].size
      if waiting > most_waiting {
        panic(
          "with {tracks[0].size} samples of {minutes} minutes left, {waiting >> 20} MB is waiting"
        )
      }
    }
  }
}

fn main() {
  if not io.exists(status_file) {
    skip_file = settings.path("SKIP_FILE") else panic("stet test sets it")
    io.save(skip_file, "only Linux reports resident memory in this way")
    return
  }

  for minutes in [1, 10, 20] { erase_a_recording(minutes) }
}
