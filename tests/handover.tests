// Checks the ways that README.md gives to share a vector with an isolated task.
import chunked_vector { ChunkedVector }
import sim
import tasks
import ./helpers { SmallSize, counts_to, ten_minutes, track_counting_to }

// Pushes 4,000 samples, and lists the size after each push that asked for memory, with its bytes.
fn requests_while_recording(edit track: ChunkedVector<i32>) -> List<(Int, Int)> {
  var requests = List<(Int, Int)>()
  for _ in 0..4000 {
    bytes = sim.bytes_allocated(() => track.push(i32(track.size)))
    if bytes > 0 { requests.push((track.size, bytes)) }
  }

  requests
}

shared port Recorder = Deck { record_next, eject }
type Deck { track: ChunkedVector<i32> }
fn Deck.record_next(edit self) { @track.push(i32(@track.size)) }
fn Deck.eject(edit self) -> ChunkedVector<i32> { replace(edit @track, ChunkedVector.new()) }

// The test runner allocates a little for each call of a port. test/heap.stet has the exact bytes.
const far_less_than_a_copy = ten_minutes * 4 / 100

test "a track that stays in a port isn't copied, and nor is it when its owner takes it back" {
  with Recorder = Deck { track: track_counting_to(ten_minutes) } {
    var track = track_counting_to(0)
    bytes = sim.bytes_allocated(() => {
      tasks.isolated(() => for _ in 0..4000 { Recorder.record_next() })
      track = Recorder.eject()
    })

    expect bytes < far_less_than_a_copy and counts_to(track, ten_minutes + 4000)
    expect track.work().blocks_allocated == 7605 and requests_while_recording(edit track) == []
  }
}

test "several isolated tasks can record to one track at the same time" {
  with Recorder = Deck { track: track_counting_to(0) } {
    tasks.each_index(4, _ => tasks.isolated(() => {
      for _ in 0..500 {
        Recorder.record_next()
        _ = tasks.sleep(1ms)
      }
    }))

    track = Recorder.eject()
    expect counts_to(track, 2000) and track.work() == track_counting_to(2000).work()
  }
}

test "an isolated task can read a track that it captures, with no copy" {
  track = track_counting_to(ten_minutes)
  bytes = sim.bytes_allocated(() => { expect tasks.isolated(() => counts_to(track, ten_minutes)) })

  expect bytes < far_less_than_a_copy
}

test "a clone restores a track that a handover copied" {
  with Recorder = Deck { track: track_counting_to(ten_minutes) } {
    requests = tasks.isolated(() => {
      var track = Recorder.eject().clone()
      expect counts_to(track, ten_minutes)
      requests_while_recording(edit track)
    })

    expect requests == [(28_803_073, 32_768)]
  }
}

// This works for items that can't be copied.
fn refilled<T: Owned>(take copied: ChunkedVector<T>) -> ChunkedVector<T> {
  var items = List<T>(), fresh = ChunkedVector<T>.new()
  while copied.pop() is some(item) { items.push(item) }
  while items.pop() is some(item) { fresh.push(item) }
  fresh
}

// A track that's been cut may have an empty block, or be partway through a rebuild.
test "either way restores a copied track, whatever its state" (peak: SmallSize, length: SmallSize) {
  by_clone = each(true, false)
  size = min(peak, length)
  var original = track_counting_to(peak), fresh = track_counting_to(size)
  _ = original.truncate(length)
  expected = requests_while_recording(edit fresh)
  with Recorder = Deck { track: original } {
    tasks.isolated(() => {
      var track = if by_clone { Recorder.eject().clone() } else { refilled(Recorder.eject()) }
      expect requests_while_recording(edit track) == expected and counts_to(track, size + 4000)
      expect track.work() == fresh.work() and track.unused() == fresh.unused()
    })
  }
}
