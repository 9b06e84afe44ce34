// Examples of the calls that work on a buffer or a range.
import chunked_vector { ChunkedVector }
import sim
import tasks

fn numbers(start: Int, end: Int) -> List<Int> { List.filled_by(end - start, n => start + n) }

fn thousand() -> ChunkedVector<Int> {
  var vector = ChunkedVector<Int>.new()
  for n in 0..1000 { vector.push(n) }
  vector
}

fn expect_bad_index(call: fn(edit ChunkedVector<Int>)) {
  sim.allow_panics(1)
  expect tasks.isolated(() => {
    var vector = thousand()
    call(edit vector)
  }) fails tasks.StopReport(_)
}

fn bad_range() -> (Int, Int) {
  each((5, 4), (0, 1001), (-1, 3), (-1, -1), (1001, 1001), (Int.min_value(), Int.max_value()))
}

test "walking a range gives a slice for each block, cut to the range" {
  vector = thousand()
  expect vector.chunks_in(250, 330).map(chunk => copy chunk)
    == [numbers(250, 256), numbers(256, 288), numbers(288, 320), numbers(320, 330)]
  expect vector.chunks_in(260, 262).map(chunk => copy chunk) == [numbers(260, 262)]
  expect vector.chunks_in(256, 288).map(chunk => copy chunk) == [numbers(256, 288)]
  expect vector.chunks_in(0, 1000).list() == vector.chunks().list()
}

test "an empty range has no slice" {
  index = each(0, 256, 300, 1000)
  vector = thousand()
  expect vector.chunks_in(index, index).count() == 0
}

test "a range outside the vector can't be walked" {
  (start, end) = bad_range()
  expect_bad_index((edit vector) => { _ = vector.chunks_in(start, end) })
}
