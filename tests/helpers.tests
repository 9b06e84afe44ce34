import sim
import tasks

// Expects a call to panic, on a vector that counts to this size.
pub fn expect_bad_index(size: Size, call: fn(edit ChunkedVector<Int>)) {
  sim.allow_panics(1)
  expect tasks.isolated(() => {
    var vector = counting_to(size)
    call(edit vector)
  }) fails tasks.StopReport(_)
}
