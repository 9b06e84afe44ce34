import ./tests/helpers { Ticket, counting_to, expect_bad_index, vector_of }

test "an empty vector has nothing to get or pop" {
  var vector = ChunkedVector<Text>.new()
  expect vector.is_empty() and vector.get(0) is none and vector.last() is none
  expect vector.pop() is none and vector.size == 0
}

test "get finds nothing outside the vector" {
  vector = counting_to(each(1, 16, 17, 300))
  expect vector.get(each(Int.min_value(), -1, vector.size, Int.max_value())) is none
}

test "at panics outside the vector, near or far, and during a rebuild" {
  size = each(0, 16, 20, 225, 300)
  index = each(Int.min_value(), -(1 << 32), -16, -1, size, size + 16, 1 << 56, Int.max_value())
  expect_bad_index(size, (edit vector) => { _ = vector.at(index) })
}

test "an item can be changed in place" {
  var vector = counting_to(40)
  vector.at(3) += 100
  if edit vector.get(20) is some(item) { item = -1 }
  if edit vector.last() is some(item) { item *= 2 }
  expect vector.at(3) == 103 and vector.at(20) == -1 and vector.pop() == 78
}

test "it holds items that can't be copied" {
  var vector = vector_of(500, number => Ticket { number })
  for number in reverse 0..500 { expect vector.pop()?.number == number }
}

test "an item that is none isn't mistaken for no item" {
  var vector = ChunkedVector<Int?>.new()
  items: List<Int?> = [none, 5, none]
  for item in items { vector.push(item) }
  expect vector.size == 3 and vector.get(3) is none
  expect vector.get(0) is some(none) and vector.last() is some(none)
  expect vector.pop() is some(none)
  expect vector.pop() is some(some(5))
  expect vector.pop() is some(none)
  expect vector.pop() is none
}

// Runs of pushes and pops are long enough to cross several blocks, and to rebuild the directory.
type Step = push(u8) | pop(u8) | overwrite(u16)

test "it behaves like a List" (steps: List<Step>) {
  var vector = ChunkedVector<Text>.new(), model = List<Text>()
  for number, step in steps {
    match step {
      :push(count) => for n in 0..count {
        vector.push("{number}.{n}")
        model.push("{number}.{n}")
      }
      :pop(count) => for _ in 0..count { expect vector.pop() == model.pop() }
      :overwrite(index) => {
        if edit vector.get(index) is some(item) { item = "{number}" }
        if edit model.get(index) is some(item) { item = "{number}" }
      }
    }

    expect vector.size == model.size and vector.last() == model.last()
    for index, item in model { expect vector.at(index) == item }
    expect vector.chunks().map(chunk => copy chunk).flatten() == model
    expect vector.chunks().all(chunk => not chunk.is_empty())
  }
}

test "every item can be found at each moment of a rebuild" {
  var vector = ChunkedVector<Int>.new()
  for n in 0..3000 {
    vector.push(n)
    for index in 0..vector.size by 16 { expect vector.at(index) == index }
  }

  while vector.pop() is some(n) {
    expect n == vector.size
    for index in 0..vector.size by 16 { expect vector.at(index) == index }
  }
}

fn chunk_sizes(vector: ChunkedVector<Int>) -> List<Int> { vector.chunks().map(chunk => chunk.size) }

test "there's a chunk for each block that has items" {
  expect chunk_sizes(counting_to(0)) == []
  expect chunk_sizes(counting_to(300)) == List.filled(16, 16) + [32, 12]

  var vector = counting_to(33)
  vector.pop()
  expect chunk_sizes(vector) == [16, 16]
}

test "a chunk can start partway through a block, and be changed in place" {
  var vector = counting_to(20)
  expect vector.chunk_from(13) == [13, 14, 15] and vector.chunk_from(18) == [18, 19]
  vector.chunk_from(14).fill(0)
  vector.chunk_from(19).fill(-1)
  expect vector.chunk_from(13) == [13, 0, 0] and vector.chunk_from(16) == [16, 17, 18, -1]
}

test "chunk_from panics outside the vector" {
  index = each(-1, 20)
  expect_bad_index(20, (edit vector) => { _ = vector.chunk_from(index) })
}

test "a chunk keeps its items as the vector grows past it and shrinks back" {
  var vector = counting_to(288)
  before = vector.chunks().map(chunk => copy chunk)
  for n in 0..5000 { vector.push(n) }
  expect vector.chunks().map(chunk => copy chunk).starts_with(before)
  for _ in 0..5000 { vector.pop() }
  expect vector.chunks().map(chunk => copy chunk) == before
}

test "a clone has the same items, and goes its own way" {
  var vector = counting_to(300)
  var other = vector.clone()
  expect other.chunks().list() == vector.chunks().list()
  other.at(0) = -1
  other.push(300)
  vector.pop()
  expect vector.at(0) == 0 and vector.size == 299 and other.size == 301
}
