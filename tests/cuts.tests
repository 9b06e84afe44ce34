// Examples of cutting a vector back to a length.
import chunked_vector { Unused }
import ./helpers { counting_to, counts_to, expect_bad_index, items_of, vector_of }

test "a cut removes the items from its length on, and says how many" {
  var vector = counting_to(1000)
  expect vector.truncate(900) == 100 and counts_to(vector, 900) and vector.last() == 899
  expect vector.work().blocks_allocated == 40 and vector.work().blocks_released == 2
  expect vector.unused() == Unused { item_slots: 60, directory_slots: 28 }
}

test "a cut releases an empty block only when a second one empties" {
  var vector = counting_to(1000)
  expect vector.truncate(897) == 103
  expect vector.work().blocks_released == 2 and vector.unused().item_slots == 63
  expect vector.truncate(896) == 1
  expect vector.work().blocks_released == 3 and vector.unused().item_slots == 32
}

test "a cut at or above the size changes nothing" {
  var vector = counting_to(1000)
  work = vector.work()
  unused = vector.unused()
  expect vector.truncate(each(1000, 1001, Int.max_value())) == 0 and counts_to(vector, 1000)
  expect vector.work() == work and vector.unused() == unused
}

test "a negative length is a bad index, even for an empty vector" {
  size = each(0, 1000, 65_537)
  length = each(-1, Int.min_value())
  expect_bad_index(size, (edit vector) => { _ = vector.truncate(length) })
}

test "a push after a cut goes where the cut ended" {
  var vector = counting_to(1000)
  expect vector.truncate(250) == 750 and vector.work().blocks_released == 23
  expect vector.unused() == Unused { item_slots: 38, directory_slots: 17 }
  vector.push(-1)
  expect vector.size == 251 and vector.at(249) == 249 and vector.at(250) == -1
}

test "a cut to nothing leaves the vector as small as when new" {
  var vector = counting_to(1000)
  expect vector.truncate(0) == 1000 and vector.is_empty() and vector.work().blocks_released == 39
  expect vector.unused() == Unused { item_slots: 16, directory_slots: 8 }
  expect vector.truncate(0) == 0
}

test "a long cut removes 65,536 items at a time, just as that many pops would" {
  var vector = counting_to(200_000), twin = counting_to(200_000)
  for (count, size) in [(65_536, 134_464), (65_536, 68_928), (65_536, 3392), (3392, 0), (0, 0)] {
    expect vector.truncate(0) == count and counts_to(vector, size)
    for _ in 0..count { twin.pop() }
    expect vector.work() == twin.work() and vector.unused() == twin.unused()
  }
}

test "a cut of 65,536 items reaches its length, and one of 65,537 stops short" {
  length = each(1, 0)
  var vector = counting_to(65_537)
  expect vector.truncate(length) == 65_536 and counts_to(vector, 1)
  expect vector.truncate(length) == 1 - length and counts_to(vector, length)
}

test "a cut's count can be dropped on purpose" {
  var vector = counting_to(20)
  _ = vector.truncate(3)
  expect counts_to(vector, 3)
}

test "an item that is a vector can be pushed to in place, and outlasts a cut of the others" {
  var outer = vector_of(20, counting_to)
  work = outer.work()
  unused = outer.unused()
  outer.at(3).push(99)
  expect items_of(outer.at(3)) == [0, 1, 2, 99]
  expect outer.work() == work and outer.unused() == unused
  expect outer.pop()?.size == 19
  expect outer.truncate(4) == 15 and items_of(outer.at(3)) == [0, 1, 2, 99]
}
