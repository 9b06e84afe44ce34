// Checks the ways that README.md gives to share a vector with an isolated task.
import chunked_vector { ChunkedVector }
import sim
import tasks

const ten_minutes = 28_800_000

fn record(size: Size) -> ChunkedVector<i32> {
  var track = ChunkedVector<i32>.new()
  for n in 0..size { track.push(i32(n)) }
  track
}

// Pushes 4,000 samples, and lists the size after each push that asked for memory, with its bytes.
fn requests_while_recording(edit track: ChunkedVector<i32>) -> List<(Int, Int)> {
  var requests = List<(Int, Int)>()
  for _ in 0..4000 {
    bytes = sim.bytes_allocated(() => track.push(i32(track.size)))
    if bytes > 0 { requests.push((track.size, bytes)) }
  }

  requests
}

shared port Shelf = Slot { get }
type Slot { track: ChunkedVector<i32>? }
fn Slot.get(edit self) -> ChunkedVector<i32>? { @track.take() }

test "after a handover, recording asks for just one block" {
  with Shelf = Slot { track: record(ten_minutes) } {
    requests = tasks.isolated(() => {
      var track = Shelf.get() else never
      requests_while_recording(edit track)
    })

    expect requests == [(28_803_073, 32_768)]
  }
}
