// A stack of blocks, whose own storage grows and shrinks a few entries at a time. An entry is only
// the handle of a block, so moving one leaves the block's items where they are.
//
// When the storage is three quarters full, or down to a quarter, a rebuild begins with new storage
// that's twice the size needed. Each step moves some entries over, from the front:
//
//   entries    A B C . . . . . . . . .
//   previous   - - - D E F . .
//
// When all have moved, the steps go on to clear the emptied entries, shown as dashes. Dropping them
// all at once would visit each one, and that's a pause too.

import hint

// The most entries that one step moves or clears. A rebuild of n entries has 2n of those to do, and
// each push adds two. It must be over within n / 2 pushes or pops, when the next one may be due.
pub const entries_per_step = 8

const smallest_capacity = 8

pub type Directory<T: Owned> {
  pub readonly size: Size = 0,

  // A List doesn't tell its capacity, so these record what was reserved. Neither list is ever
  // pushed past that, since it would then copy itself.
  entries: List<List<T>>,
  capacity: Size,
  previous: List<List<T>> = [],
  previous_capacity: Size = 0,

  pub readonly rebuilds: Int = 0,
  pub readonly entries_moved: Int = 0,
  pub readonly entries_cleared: Int = 0,
}

pub fn Directory.new() -> Directory<T> {
  Directory { entries: list_with_room(smallest_capacity), capacity: smallest_capacity }
}

// Outside a rebuild, the test is just the bounds check that any lookup has.
pub fn Directory.block(self, number: Int) -> edit List<T> {
  if 0 <= number < @entries.size { @entries[number] } else { @previous[number] }
}

// Adds a block, and takes one step.
pub fn Directory.push(edit self, take block: List<T>) {
  if @entries.size < @size { @previous.push(block) } else { @entries.push(block) }
  @size += 1
  @step()
  if 4 * @size >= 3 * @capacity { @begin_rebuild() }
}

// Removes the last block, and takes one step.
pub fn Directory.pop(edit self) -> List<T> {
  require @size > 0

  edit holder = if @entries.size < @size { @previous } else { @entries }
  block = holder.remove(@size - 1)
  @size -= 1
  @step()
  if 4 * @size <= @capacity and @capacity > smallest_capacity { @begin_rebuild() }
  block
}

// Does a little of the rebuild, if there is one. The steps in push and pop are enough to finish in
// time, and further ones give back the previous storage sooner.
pub inline fn Directory.step(edit self) {
  if @is_rebuilding() { @continue_rebuild() }
}

// The slots that are allocated and hold no block, including those of the previous storage.
pub fn Directory.unused_slots(self) -> Int { @capacity + @previous_capacity - @size }

fn Directory.is_rebuilding(self) -> Bool { @previous_capacity > 0 }

fn Directory.begin_rebuild(edit self) {
  require not @is_rebuilding()

  @previous_capacity = @capacity
  @capacity = max(2 * @size, smallest_capacity)
  @previous = replace(edit @entries, list_with_room(@capacity))
  @rebuilds += 1
}

fn Directory.continue_rebuild(edit self) {
  hint.no_inline()
  moves = min(entries_per_step, @size - @entries.size)
  for _ in 0..moves { @entries.push(@previous[@entries.size].take()) }
  @entries_moved += moves

  clears = min(entries_per_step - moves, @previous.size)
  @previous.truncate(@previous.size - clears)
  @entries_cleared += clears

  if @previous.is_empty() {
    @previous = []  // This frees the storage.
    @previous_capacity = 0
  }
}

// Allocates an empty list without writing to its slots.
pub fn list_with_room<T>(capacity: Size) -> List<T> {
  var list = List<T>()
  list.reserve_exact(capacity)
  list
}
