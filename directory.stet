// A stack of blocks, whose own storage grows and shrinks a few entries at a time. An entry is only
// the handle of a block, so moving one leaves the block's items where they are.
//
// When the storage is three quarters full, or down to a quarter, a rebuild begins with new storage
// that's twice the size needed. Each step moves some entries over, from the front:
//
//   entries    A B C . . . . . . . . .
//   previous   - - - D E F . .
//
// When all have moved, the steps go on to clear the emptied entries, shown as dashes. Dropping them
// all at once would visit each one, and that's a pause too.
//
// A rebuild also begins once the vector has lost `items_per_rebuild` items since the last one. The
// allocator gives memory back from the top of its heap, so released blocks that lie below the
// storage have to wait for it to move, and then all go in one call.

// The most entries that one step moves or clears. A rebuild of n entries has 2n of those to do, and
// each push adds two. It must be over within n / 2 pushes or pops, when the next one may be due.
pub const entries_per_step = 8

const smallest_capacity = 8

// Half as many made erasing a quarter slower, and the allocator's pauses were no shorter. It only
// happens to equal the vector's `most_items_per_cut`.
const items_per_rebuild = 65_536

pub type Directory<T: Owned> {
  pub readonly size: Size = 0,

  // A List doesn't tell its capacity, so these record what was reserved. Neither list is ever
  // pushed past that, since it would then copy itself.
  entries: List<List<T>>,
  pub readonly capacity: Size,
  previous: List<List<T>> = [],
  previous_capacity: Size = 0,

  // How many items the vector had when the current storage was allocated.
  pub readonly built_at: Size = 0,

  pub readonly rebuilds: Int = 0,
  pub readonly entries_moved: Int = 0,
  pub readonly entries_cleared: Int = 0,
}
  claim @entries.size <= @size <= @capacity and @capacity >= smallest_capacity
  claim @previous.size <= @previous_capacity and (@entries.size == @size or @previous.size == @size)

pub fn Directory.new() -> Directory<T> {
  claim result.size == 0 and result.is_on_schedule()

  Directory { entries: list_with_room(smallest_capacity), capacity: smallest_capacity }
}

// Whether a block's entry is in the current storage, as they all are outside a rebuild.
pub inline fn Directory.is_settled(self, number: Int) -> Bool { number < @entries.size }

// Outside a rebuild, the test is just the bounds check that any lookup has.
pub fn Directory.get(self, number: Int) -> edit List<T>? {
  if @is_settled(number) { @entries.get(number) } else { @previous.get(number) }
}

// This is quicker than `get` and then an index, which would test twice where the entry is.
pub fn Directory.item(self, number: Size, offset: Size) -> edit T? {
  if @is_settled(number) { return @entries[number].get(offset) }
  if number < @previous.size { @previous[number].get(offset) } else { none }
}

// Adds a block, and takes one step. Here and below, `item_count` is the vector's size.
pub fn Directory.push(edit self, take block: List<T>, item_count: Size) {
  proved require @is_on_schedule()
  claim @is_on_schedule() and @took_one_step(old self)
  claim @size == old @size + 1 and @has_blocks_of(old self, old @size)
  claim identical(@block(old @size), block)
  claim @rebuilds == old @rebuilds + Int((old self).grows_on_push()) and not @shrinks_on_pop()
  claim @dates_its_rebuild(old self, item_count)
  claim @rebuilds > old @rebuilds or @work_left() <= (old self).work_left()

  if @entries.size < @size { @previous.push(block) } else { @entries.push(block) }
  @size += 1
  @step()
  if 4 * @size >= 3 * @capacity { @begin_rebuild(item_count) }
}

// Removes the last block, and takes one step.
pub fn Directory.pop(edit self, item_count: Size) -> List<T> {
  require @size > 0
  proved require @is_on_schedule()
  proved require if @is_stranded(item_count) { @is_ready_to_shrink() }
  claim @is_on_schedule() and @took_one_step(old self)
  claim @size == old @size - 1 and @has_blocks_of(old self, @size)
  claim identical(result, (old self).block(@size))
  claim @rebuilds
    == old @rebuilds + Int((old self).shrinks_on_pop() or (old self).is_stranded(item_count))
  claim not @grows_on_push()
  claim @dates_its_rebuild(old self, item_count)
  claim @rebuilds > old @rebuilds or @work_left() <= (old self).work_left()

  edit holder = if @entries.size < @size { @previous } else { @entries }
  block = holder.pop() else never
  @size -= 1
  @step()
  is_sparse = 4 * @size <= @capacity and @capacity > smallest_capacity
  if is_sparse or @is_stranded(item_count) { @begin_rebuild(item_count) }
  block
}

// Does a little of the rebuild, if there is one. The steps in push and pop are enough to finish in
// time, and further ones give back the previous storage sooner.
pub inline fn Directory.step(edit self) {
  claim if (old self).is_on_schedule() { @is_on_schedule() }
  claim @took_one_step(old self) and @rebuilds == old @rebuilds
  claim @size == old @size and @has_blocks_of(old self, @size)
  claim @work_left() == max((old self).work_left() - entries_per_step, 0)

  if @is_rebuilding() { @continue_rebuild() }
}

// The slots that are allocated and hold no block, including those of the previous storage.
pub fn Directory.unused_slots(self) -> Int {
  claim if @is_on_schedule() { 0 < result <= 7 * @size + 8 }

  @capacity + @previous_capacity - @size
}

pub fn Directory.is_rebuilding(self) -> Bool { @previous_capacity > 0 }

// Whether so many blocks may have been released below the storage that it's time to move it.
pub fn Directory.is_stranded(self, item_count: Size) -> Bool {
  @built_at - item_count >= items_per_rebuild
}

fn Directory.begin_rebuild(edit self, item_count: Size) {
  proved require not @is_rebuilding()

  @previous_capacity = @capacity
  @capacity = max(2 * @size, smallest_capacity)
  @previous = replace(edit @entries, list_with_room(@capacity))
  @built_at = item_count
  @rebuilds += 1
}

fn Directory.continue_rebuild(edit self) {
  claim @size == old @size and @has_blocks_of(old self, @size)
  claim @took_one_step(old self)
  claim @work_left() == max((old self).work_left() - entries_per_step, 0)
  claim @entries.size == min(old @entries.size + entries_per_step, @size)
  claim @capacity == old @capacity
  claim @previous_capacity == if @work_left() == 0 { 0 } else { old @previous_capacity }

  moves = min(entries_per_step, @size - @entries.size)
  for _ in 0..moves { @move_entry() }

  clears = min(entries_per_step - moves, @previous.size)
  for _ in 0..clears {
    _ = @previous.pop()
    @entries_cleared += 1
  }

  if @previous.is_empty() {
    @previous = []  // This frees the storage.
    @previous_capacity = 0
  }
}

// This is kept out of the loop above. An importer's `must terminate` checks each function that has
// a loop again, and would report this index as unproved.
fn Directory.move_entry(edit self) {
  proved require @entries.size < @size

  @entries.push(@previous[@entries.size].take())
  @entries_moved += 1
}

// Allocates an empty list without writing to its slots.
pub fn list_with_room<T>(capacity: Size) -> List<T> {
  claim result.size == 0

  var list = List<T>()
  list.reserve_exact(capacity)
  list
}

// The claims above are written in terms of these definitions.

pub spec fn Directory.block(self, number: Int) -> List<T> {
  require 0 <= number < @size

  if number < @entries.size { @entries[number] } else { @previous[number] }
}

// Whether the first `count` blocks are the same in both directories.
pub spec fn Directory.has_blocks_of(self, before: Directory<T>, count: Int) -> Bool {
  count <= @size
    and count <= before.size
    and every number in 0..count { identical(@block(number), before.block(number)) }
}

// Whether at most 8 entries have been moved or cleared, which is the limit that users are promised,
// and the counters say how many.
pub spec fn Directory.took_one_step(self, before: Directory<T>) -> Bool {
  moved = @entries_moved - before.entries_moved
  cleared = @entries_cleared - before.entries_cleared
  moved >= 0 and cleared >= 0 and moved + cleared <= 8 and @counts_its_work(before)
}

// Whether the counters went up by just what happened to the lists. The current one gained an entry
// for each move, and the previous one lost an entry for each clear. The capacity changed only if a
// rebuild was counted.
spec fn Directory.counts_its_work(self, before: Directory<T>) -> Bool {
  // The block that a push adds, or a pop removes, isn't a rebuild's work.
  added = @size - before.size
  added_to_previous = if before.entries.size < before.size { added } else { 0 }

  moved = @entries_moved - before.entries_moved
  cleared = @entries_cleared - before.entries_cleared
  in_current = before.entries.size + moved + added - added_to_previous
  in_previous = before.previous.size - cleared + added_to_previous

  if @rebuilds == before.rebuilds {
    @entries.size == in_current and @previous.size == in_previous and @capacity == before.capacity
  } else {
    // The storage that was current has become the previous, and the one before it had been emptied.
    @rebuilds == before.rebuilds + 1
      and @entries.size == 0
      and @previous.size == in_current
      and in_previous == 0
      and @previous_capacity == before.capacity
      and @capacity != before.capacity
  }
}

// Whether `built_at` is the vector's size when the latest rebuild began.
pub spec fn Directory.dates_its_rebuild(self, before: Directory<T>, item_count: Size) -> Bool {
  @built_at == if @rebuilds == before.rebuilds { before.built_at } else { item_count }
}

// Whether the next push would leave the storage too full, and the next pop would leave it too
// empty.
pub spec fn Directory.grows_on_push(self) -> Bool { 4 * (@size + 1) >= 3 * @capacity }

pub spec fn Directory.shrinks_on_pop(self) -> Bool {
  4 * (@size - 1) <= @capacity and @capacity > smallest_capacity
}

// Whether the next pop could begin a rebuild, and that would make the storage smaller.
spec fn Directory.is_ready_to_shrink(self) -> Bool {
  not @is_rebuilding() and @capacity > max(2 * (@size - 1), smallest_capacity)
}

// The entries that are still to be moved, and those that are still to be cleared.
pub spec fn Directory.work_left(self) -> Int { @size - @entries.size + @previous.size }

// No rebuild is overdue, and one that's under way will keep its deadlines whatever calls come next.
pub spec fn Directory.is_on_schedule(self) -> Bool {
  can_shrink = @capacity > smallest_capacity

  // These count quarters of a push or a pop.
  until_growing = 3 * @capacity - 4 * @size
  until_shrinking = 4 * @size - @capacity

  // A push adds an entry to move, which is then one to clear too.
  moves_in_time = @size - @entries.size <= (entries_per_step - 1) * (@previous_capacity - @size)
  ends_before_growing = 4 * @work_left() <= (entries_per_step - 2) * until_growing
  ends_before_shrinking = 4 * @work_left() <= entries_per_step * until_shrinking

  until_growing > 0
    and ends_before_growing
    and (not can_shrink or (until_shrinking > 0 and ends_before_shrinking))
    and (@entries.size == @size or moves_in_time)
    and (@previous_capacity > 0) == (@work_left() > 0)
    and @capacity + @previous_capacity + @work_left() <= 8 * @size + 8
}
