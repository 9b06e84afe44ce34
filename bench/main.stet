// Times a ChunkedVector beside a List. Its argument is the number of items.
import chunked_vector { ChunkedVector }

const lookups = 20_000_000

// Prints the mean time of some calls. The checksum keeps the compiler from dropping them.
fn time_mean(title: Str, calls: Int, run: fn() -> Int) {
  start = Clock.monotonic()
  checksum = run()
  nanoseconds = (Clock.monotonic() - start).float_seconds() * 1e9 / F64(calls)
  Console.print("{title.pad_end(24)} {nanoseconds.to_fixed(2)} ns each (checksum {checksum})")
}

// Prints the time of the slowest run of 64 calls, which is about what an audio callback makes.
fn time_slowest(title: Str, calls: Int, call: fn(Int)) {
  var slowest = 0s, start = Clock.monotonic()
  for first in 0..calls by 64 {
    for n in first..min(first + 64, calls) { call(n) }
    end = Clock.monotonic()
    slowest = max(slowest, end - start)
    start = end
  }

  Console.print("{title.pad_end(24)} {slowest} for the slowest 64")
}

fn sum_in_order(size: Int, item_at: fn(Int) -> Int) -> Int {
  var total = 0
  for index in 0..size { total +%= item_at(index) }
  total
}

fn sum_at_random(size: Int, item_at: fn(Int) -> Int) -> Int {
  var total = 0
  for n in 0..lookups {
    total +%= item_at(Int((u64(n) *% 0x9e37_79b9_7f4a_7c15).mul_high(u64(size))))
  }

  total
}

fn wrapping_sum(items: [Int]) -> Int {
  var total = 0
  for item in items { total +%= item }
  total
}

fn time_vector(size: Int) {
  var vector = ChunkedVector<Int>.new()
  time_mean("vector push", size, () => {
    for n in 0..size { vector.push(n) }
    vector.size
  })

  Console.print("{vector.unused()}")
  time_mean("vector index in order", size, () => sum_in_order(size, index => vector.at(index)))
  time_mean("vector index at random", lookups, () => sum_at_random(size, index => vector.at(index)))
  time_mean("vector walk", size, () => {
    var total = 0
    for chunk in vector.chunks() { total +%= wrapping_sum(chunk) }
    total
  })

  time_mean("vector pop", size, () => {
    var total = 0
    while vector.pop() is some(item) { total +%= item }
    total
  })

  time_slowest("vector push", size, n => vector.push(n))
  time_slowest("vector pop", size, _ => { vector.pop() })
}

fn time_list(size: Int) {
  var list = List<Int>()
  time_mean("list push", size, () => {
    for n in 0..size { list.push(n) }
    list.size
  })

  time_mean("list index in order", size, () => sum_in_order(size, index => list[index]))
  time_mean("list index at random", lookups, () => sum_at_random(size, index => list[index]))
  time_mean("list walk", size, () => wrapping_sum(list))
  time_mean("list pop", size, () => {
    var total = 0
    while list.pop() is some(item) { total +%= item }
    total
  })

  list = []
  time_slowest("list push", size, n => list.push(n))
  Console.print("the list has {list.size} items")
}

fn main() -> u8 {
  if Env.args() is [argument] and argument.to_int() is some(size) and size > 0 {
    time_vector(size)
    time_list(size)
    return 0
  }

  Log.line("usage: bench ITEMS")
  2
}
