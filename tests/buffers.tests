// Examples of the calls that work on a buffer or a range.
import chunked_vector { ChunkedVector, Unused, Work }
import ./helpers { Ticket, counting_to, expect_bad_index, items_of, numbers, vector_of }

// Whether the counters are still those of `counting_to(1000)`.
fn has_first_counters(vector: ChunkedVector<Int>) -> Bool {
  work = Work {
    blocks_allocated: 40,
    blocks_released: 0,
    rebuilds: 5,
    entries_moved: 82,
    entries_cleared: 82,
  }

  vector.work() == work and vector.unused() == Unused { item_slots: 24, directory_slots: 25 }
}

fn bad_range() -> (Int, Int) {
  each((5, 4), (0, 1001), (-1, 3), (-1, -1), (1001, 1001), (Int.min_value(), Int.max_value()))
}

test "walking a range gives a slice for each block, cut to the range" {
  vector = counting_to(1000)
  expect vector.chunks_in(250, 330).map(chunk => copy chunk)
    == [numbers(250, 256), numbers(256, 288), numbers(288, 320), numbers(320, 330)]
  expect vector.chunks_in(260, 262).map(chunk => copy chunk) == [numbers(260, 262)]
  expect vector.chunks_in(256, 288).map(chunk => copy chunk) == [numbers(256, 288)]
  expect vector.chunks_in(0, 1000).list() == vector.chunks().list()
}

test "a walk can be stepped by hand, and gives nothing more once it has ended" {
  vector = counting_to(20)
  var walk = vector.chunks_in(14, 18)
  expect walk.next() is some([14, 15])
  expect walk.next() is some([16, 17])
  expect walk.next() is none
  expect walk.next() is none
}

test "an empty range has no slice" {
  index = each(0, 256, 300, 1000)
  var vector = counting_to(1000), slices = 0
  vector.edit_chunks_in(index, index, (_, edit _chunk) => slices += 1)
  expect vector.chunks_in(index, index).count() == 0 and slices == 0
}

test "a range outside the vector can't be walked" {
  (start, end) = bad_range()
  expect_bad_index(1000, (edit vector) => { _ = vector.chunks_in(start, end) })
}

test "a range outside the vector can't be edited" {
  (start, end) = bad_range()
  expect_bad_index(1000, (edit vector) => vector.edit_chunks_in(start, end, (_, edit _chunk) => {}))
}

test "editing a range gives each slice with its index, and changes nothing else" {
  var vector = counting_to(1000), indexes = List<Int>()
  vector.edit_chunks_in(250, 330, (index, edit chunk) => {
    indexes.push(index)
    for edit item in chunk { item *= 2 }
  })

  expect indexes == [250, 256, 288, 320] and has_first_counters(vector)
  expect items_of(vector)
    == numbers(0, 250) + numbers(250, 330).map(n => 2 * n) + numbers(330, 1000)
}

type Clipped { index: Int }

test "editing stops at the slice that fails" {
  var vector = counting_to(1000)
  expect vector.edit_chunks_in(250, 330, (index, edit chunk) => {
    if index > 256 { fail Clipped { index } }
    chunk.fill(0)
  }) fails Clipped { index: 288 }

  expect items_of(vector) == numbers(0, 250) + List.filled(38, 0) + numbers(288, 1000)
}

test "items that can't be copied can be walked and edited" {
  var vector = vector_of(40, number => Ticket { number })
  vector.edit_chunks_in(15, 17, (_, edit chunk) => chunk[0] = Ticket { number: -1 })
  expect vector.chunks_in(14, 18).map(chunk => chunk.map(ticket => ticket.number))
    == [[14, -1], [-1, 17]]
}

test "reading fills a buffer, or as much of its front as the vector has items for" {
  vector = counting_to(1000)
  var ten = List.filled(10, -1), eight = List.filled(8, -1)
  expect vector.read_into(250, edit ten) == 10 and ten == numbers(250, 260)
  expect vector.read_into(995, edit eight) == 5 and eight == [995, 996, 997, 998, 999, -1, -1, -1]
  expect vector.read_into(1000, edit ten) == 0 and ten == numbers(250, 260)
}

test "a buffer can be an array, or part of a list" {
  vector = counting_to(1000)
  var array = [0; 3], list = List.filled(5, -1)
  expect vector.read_into(15, edit array) == 3 and array == [15, 16, 17]
  expect vector.read_into(15, edit list[1..3]) == 2 and list == [-1, 15, 16, -1, -1]
}

fn bad_start() -> Int { each(Int.min_value(), -1, 1001, Int.max_value()) }

test "reading can't start outside the vector, even into an empty buffer" {
  start = bad_start()
  size = each(0, 8)
  expect_bad_index(1000, (edit vector) => {
    var buffer = List.filled(size, -1)
    _ = vector.read_into(start, edit buffer)
  })
}

test "appending a buffer adds its items in order, and appending an empty one changes nothing" {
  var vector = ChunkedVector<Int>.new()
  vector.append(numbers(0, 1000))
  expect items_of(vector) == numbers(0, 1000) and has_first_counters(vector)
  vector.append([])
  expect items_of(vector) == numbers(0, 1000) and has_first_counters(vector)
}

test "taking gives the last items in order, or all of them if there are too few" {
  var vector = counting_to(1000), small = List.filled(100, -1), large = List.filled(1000, -1)
  expect vector.take_into(edit small) == 100 and small == numbers(900, 1000)
  expect items_of(vector) == numbers(0, 900)
  expect vector.work().blocks_released == 2 and vector.unused().item_slots == 60

  expect vector.take_into(edit large) == 900 and large == numbers(0, 900) + List.filled(100, -1)
  expect vector.is_empty() and vector.work().blocks_released == 39
  expect vector.unused() == Unused { item_slots: 16, directory_slots: 8 }
  expect vector.take_into(edit small) == 0 and small == numbers(900, 1000)
}

test "taking or reading into an empty buffer changes nothing" {
  var vector = counting_to(1000), empty = List<Int>()
  expect vector.take_into(edit empty) == 0 and vector.read_into(each(0, 250, 1000), edit empty) == 0
  expect items_of(vector) == numbers(0, 1000) and has_first_counters(vector)
}

test "overwriting stores a buffer's items, and appends what runs past the end" {
  var vector = counting_to(1000)
  vector.overwrite(14, [-1, -2, -3, -4])
  punched = numbers(0, 14) + [-1, -2, -3, -4] + numbers(18, 1000)
  expect items_of(vector) == punched and has_first_counters(vector)

  vector.overwrite(990, numbers(5000, 5100))
  expect vector.size == 1090 and items_of(vector) == punched[..990] + numbers(5000, 5100)
  expect vector.work().blocks_allocated == 42 and vector.unused().item_slots == 62
}

test "overwriting with an empty buffer changes nothing" {
  var vector = counting_to(1000)
  vector.overwrite(each(0, 250, 1000), [])
  expect items_of(vector) == numbers(0, 1000) and has_first_counters(vector)
}

test "overwriting can't start outside the vector, even with an empty buffer" {
  start = bad_start()
  size = each(0, 8)
  expect_bad_index(1000, (edit vector) => vector.overwrite(start, numbers(0, size)))
}

test "overwriting can't start past the end that an earlier overwrite left" {
  expect_bad_index(1000, (edit vector) => {
    vector.overwrite(990, numbers(5000, 5100))
    vector.overwrite(1091, [0])
  })
}
