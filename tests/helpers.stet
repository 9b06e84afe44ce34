// What the tests share with test/long_recording.stet. A script can't import a .tests file, so only
// the helpers that need a test's powers are in helpers.tests.
import chunked_vector { ChunkedVector, Work }

pub const ten_minutes = 28_800_000

// Enough items for dozens of blocks and several rebuilds.
pub type SmallSize = Int where 0 <= it <= 1500

// An item that can't be copied.
pub unique type Ticket { pub number: Int }

// Pushes the item that `make` gives for each index.
pub fn vector_of<T: Owned>(size: Size, make: fn(Int) -> T) -> ChunkedVector<T> {
  var vector = ChunkedVector<T>.new()
  for index in 0..size { vector.push(make(index)) }
  vector
}

pub fn counting_to(size: Size) -> ChunkedVector<Int> { vector_of(size, n => n) }
pub fn track_counting_to(size: Size) -> ChunkedVector<i32> { vector_of(size, n => i32(n)) }

// Whether a vector or a track has this size, and each item equals its index.
pub fn counts_to<T: Number>(vector: ChunkedVector<T>, size: Int) -> Bool {
  for index in 0..vector.size {
    // F64 is the one conversion that every kind of number has, and it's exact for these indexes.
    if F64(vector.at(index)) != F64(index) { return false }
  }

  vector.size == size
}

pub fn items_of(vector: ChunkedVector<Int>) -> List<Int> {
  List.filled_by(vector.size, index => vector.at(index))
}

pub fn numbers(start: Int, end: Int) -> List<Int> { List.filled_by(end - start, n => start + n) }

pub fn entries_handled(work: Work) -> Int { work.entries_moved + work.entries_cleared }
