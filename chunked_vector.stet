// A growable vector that never stops to copy itself.
//
// Its items live in blocks that grow with the square root of its size, and stay where they were
// pushed. A push or a pop handles one item and a few entries of the directory of blocks.
//
// This file has the calls on single items, the cut and the counters. The calls on chunks and ranges
// are in chunks.stet, and those that take a buffer are in buffers.stet.

pub module

part buffers, chunks, proofs/lemmas, proofs/slow_models

import ./directory { Directory, list_with_room }
import ./layout
import ./slot_limit

// It's unique so that it's never copied implicitly. That would be a long pause, and the copy's
// lists would lose the room that was reserved in them. `clone` makes a copy on request.
pub unique type ChunkedVector<T: Owned> {
  pub readonly size: Size = 0,

  thresholds: Thresholds,

  // The block that pushes and pops work on. It may be empty or full. It's kept out of the directory
  // so that most of those calls need no lookup. Its slots are for the indexes tail_start..tail_end.
  tail: List<T>,
  tail_start: Size = 0,
  tail_end: Size,

  // The blocks before the tail, which are all full.
  directory: Directory<T>,

  // The block after the tail, if it has been emptied and the tail hasn't.
  spare: List<T>? = none,

  blocks_allocated: Int = 1,
  blocks_released: Int = 0,
}
  // A pop above its threshold finds an item in the tail. Importers can use a `where`, but not a
  // claim.
  where size == tail_start + tail.size and tail_start <= thresholds.pop_above
  claim @directory.is_on_schedule()

  // Each block is where the layout says, and none has outgrown the room that was reserved for it.
  claim layout.locate(@tail_start).block == @directory.size
    and layout.locate(@tail_start).offset == 0
  claim @tail_end == @tail_start + layout.block_size_at(@tail_start)
  claim @size <= @tail_end
  claim every index in 0..@tail_start { is_in_full_block(@directory, index) }
  claim every index in @tail_start..@tail_end {
    layout.locate(index).block == @directory.size
      and layout.locate(index).offset == index - @tail_start
  }

  // There's at most one empty block, and the counters account for every block.
  claim if @spare is some(block) { block.is_empty() and not @tail.is_empty() }
  claim @blocks_allocated - @blocks_released == @directory.size + 1 + Int(@spare is not none)

  // The directory follows a shrinking vector down the heap, so few released blocks lie below it.
  // The number is spelled out as a check on directory.stet's `items_per_rebuild`.
  claim @directory.built_at < @tail_end + 65_536

  // Such a rebuild never has to wait for another, and it makes the directory smaller.
  claim @rebuild_ends_within(@tail.size)
  claim if @directory.built_at > 0 {
    @directory.capacity >= 2 * layout.locate(@directory.built_at - 1).block
  }

  // The thresholds are never stale.
  claim @thresholds == @current_thresholds()

// Makes an empty vector, and allocates its first block and its directory.
pub fn ChunkedVector.new() -> ChunkedVector<T> {
  claim result.size == 0

  tail_end = layout.block_size_at(0)
  thresholds = Thresholds { push_below: tail_end, pop_above: 0 }
  ChunkedVector { thresholds, tail: list_with_room(tail_end), tail_end, directory: Directory.new() }
}

// Adds an item at the end.
pub inline fn ChunkedVector.push(edit self, take item: T) {
  // Each call gives the size a claim to itself, since an importer's guards only use short ones.
  claim @size == old @size + 1
  claim @has_items_of(old self, old @size)
  claim identical(@at(old @size), item)
  claim @directory.took_one_step(old @directory)
  claim if old @size < 1 << 56 { slot_limit.give_up never called }

  // A block is allocated only if there's no unused slot, and none is released.
  claim @blocks_allocated == old @blocks_allocated + Int(old @size == (old self).slots())
  claim list_with_room.calls.size == @allocations() - (old self).allocations()
  claim @blocks_released == old @blocks_released
  claim if old @size < (old self).slots() {
    @slots() == (old self).slots()
  } else {
    @slots() >= old @size + 16
  }

  // With one store of the size, at the end, a caller's loop can keep it in a register.
  new_size: Size = if @size < @thresholds.push_below { @size + 1 } else { @prepare_push() }
  @tail.push(item)
  @size = new_size
}

// Removes the last item and returns it, or returns none if the vector is empty.
pub inline fn ChunkedVector.pop(edit self) -> ignorable T? {
  claim (result is none) == (old @size == 0)
  claim if result is some(item) { identical(item, (old self).at(@size)) }
  claim @size == max(old @size - 1, 0)
  claim @has_items_of(old self, @size)
  claim @directory.took_one_step(old @directory)

  // A block is released only if this call emptied one when another was empty already.
  claim list_with_room.calls.size == @allocations() - (old self).allocations()
  claim @blocks_allocated == old @blocks_allocated
  claim @blocks_released
    == old @blocks_released + Int(old @tail.size == 1 and old @spare is not none)
  claim if @blocks_released == old @blocks_released {
    @slots() == (old self).slots()
  } else {
    @slots() >= @size + 16
  }

  @size = if @size > @thresholds.pop_above {
    @size - 1
  } else {
    // An importer's guards can't use the type's claims, so both answers have to be plain from here.
    if @size == 0 { return none }
    new_size = @prepare_pop()
    if @tail.is_empty() { lost() }
    new_size
  }

  @tail.pop()
}

// Drops items from the end until there are only `length`, but at most 65,536 of them, and returns
// how many. To finish a longer cut, call it again. The vector is left just as that many pops would
// leave it, though the items may be dropped in another order. It panics if `length` is negative.
pub fn ChunkedVector.truncate(edit self, length: Int) -> Size {
  require length >= 0

  // The number is spelled out as a check on `most_items_per_cut`.
  claim @size == max(min(length, old @size), old @size - 65_536) and result == old @size - @size
  claim @has_items_of(old self, @size)

  @drop_from(max(min(length, @size), @size - most_items_per_cut))
}

// Returns the item itself and not a copy, so `vector.at(i) += 1` changes it in place. It panics if
// there's no item at that index.
pub fn ChunkedVector.at(self, index: Int) -> edit T {
  // This has to be here and not in a helper, or a caller's mistake would be blamed on this file.
  require 0 <= index < @size

  @find(index) else lost()
}

// Like `at`, but returns none if there's no item at that index.
pub fn ChunkedVector.get(self, index: Int) -> edit T? {
  if 0 <= index < @size { @at(index) } else { none }
}

pub fn ChunkedVector.last(self) -> edit T? {
  if @tail.is_empty() { @get(@size - 1) } else { @tail.last() }
}

pub fn ChunkedVector.is_empty(self) -> Bool {
  claim result == (@get(0) is none)

  @size == 0
}

// Copies every item into a new vector, which has its own counters. It takes time in proportion to
// the size.
pub fn ChunkedVector.clone<T: Owned + Copy>(self) -> ChunkedVector<T> {
  claim result.size == @size
  claim result.has_items_of(self, @size)

  var other = ChunkedVector<T>.new()
  for index in 0..@size { other.push(@at(index)) }
  other
}

pub fn ChunkedVector.work(self) -> Work {
  // The claims on push and pop are about these counters, so they hold of what a caller reads too.
  claim result.blocks_allocated == @blocks_allocated and result.blocks_released == @blocks_released
  claim result.rebuilds == @directory.rebuilds
  claim result.entries_moved == @directory.entries_moved
  claim result.entries_cleared == @directory.entries_cleared

  Work {
    blocks_allocated: @blocks_allocated,
    blocks_released: @blocks_released,
    rebuilds: @directory.rebuilds,
    entries_moved: @directory.entries_moved,
    entries_cleared: @directory.entries_cleared,
  }
}

// Totals since a vector was made. Subtract two readings to see what some calls cost. There's no
// count of items copied, since none ever is.
pub data Work {
  blocks_allocated: Int,
  blocks_released: Int,

  // How often the directory has been given new storage, to grow or to shrink.
  rebuilds: Int,

  // Directory entries that were moved to new storage, and that were then cleared from the old. A
  // push or a pop adds at most 8 to these two together.
  entries_moved: Int,
  entries_cleared: Int,
}

pub fn ChunkedVector.unused(self) -> Unused {
  claim result.item_slots == @slots() - @size
  claim 0 <= result.item_slots <= max(32, 4 * @size.isqrt())
  claim 0 <= result.directory_slots <= 11 * @size.isqrt() + 8

  proof layout.near_square_root(@tail_start)
  spare_slots = if @spare is none { 0 } else { layout.block_size_at(@tail_end) }
  Unused { item_slots: @tail_end - @size + spare_slots, directory_slots: @directory.unused_slots() }
}

// The slots that a vector has allocated and isn't using. An item slot is as large as an item, and a
// directory slot is as large as an empty List.
pub data Unused { item_slots: Int, directory_slots: Int }

// The public calls end here. These are their private helpers.

// Does all of a push but adding its item to the tail, and returns what the size will be.
//
// This and prepare_pop are `simd` only because that keeps them from being inlined, which would
// crowd the registers of every loop that pushes or pops.
simd fn ChunkedVector.prepare_push(edit self) -> Size {
  claim result == @size + 1 and @size == old @size
  claim @has_items_of(old self, @size)
  claim @size < @tail_end and @directory.took_one_step(old @directory)
  claim @directory.dates_its_rebuild(old @directory, @size)
  claim @blocks_allocated == old @blocks_allocated + Int(@size == (old self).slots())
  claim @slots() == max((old self).slots(), @tail_end)
  claim @tail_end == old @tail_end or @tail_start == @size
  claim @blocks_released == old @blocks_released

  if @size == @tail_end {
    proof layout.whole_block(@tail_start, @tail_end)

    block_size = layout.block_size_at(@size)
    new_end = Size.of(@size + block_size) else slot_limit.give_up()
    next = @spare.take() else {
      @blocks_allocated += 1
      list_with_room<T>(block_size)
    }

    @directory.push(replace(edit @tail, next), @size)
    @tail_start = @size
    @tail_end = new_end
    proof layout.whole_block(@tail_start, @tail_end)
  } else {
    @directory.step()
  }

  @thresholds = Thresholds(@directory, @tail_start, @tail_end, @spare)
  @size + 1
}

// Does all of a pop but taking its item from the tail, and returns what the size will be.
simd fn ChunkedVector.prepare_pop(edit self) -> Size {
  proved require @size > 0
  claim result == @size - 1 and @size == old @size
  claim @has_items_of(old self, @size)
  claim @tail.size > Int(@spare is not none) and @rebuild_ends_within(@tail.size - 1)
  claim @directory.took_one_step(old @directory) and @blocks_allocated == old @blocks_allocated
  claim @directory.dates_its_rebuild(old @directory, @size)
  claim @blocks_released
    == old @blocks_released + Int(old @tail.size == 1 and old @spare is not none)
  claim if @blocks_released == old @blocks_released {
    @slots() == (old self).slots()
  } else {
    @slots() >= result + 16
  }

  if @tail.is_empty() {
    spec start = @size - layout.block_size_at(@size - 1)
    proof layout.block_before(start, @size)
    proof layout.whole_block(start, @size)
    prove is_in_full_block(@directory, @size - 1)
    proof layout.blocks_before(@size, @directory.built_at)

    @spare = replace(edit @tail, @directory.pop(@size))
    @tail_end = @tail_start
    @tail_start -= @tail.size
  } else {
    @directory.step()

    // One empty block is kept, or a caller at a boundary would allocate and release it endlessly.
    if @tail.size == 1 and @spare is not none {
      @spare = none
      @blocks_released += 1
    }
  }

  @thresholds = Thresholds(@directory, @tail_start, @tail_end, @spare)
  @size - 1
}

// The sizes at which a call can take the quick path. A push below one, or a pop above the other,
// has nothing to do but move its item. So a single comparison rules out a change of block, a
// release and a rebuild.
data Thresholds { push_below: Size, pop_above: Size }

// This takes the vector's fields, since a vector with stale thresholds can't be passed to a call.
fn Thresholds.new<T: Owned>(
  directory: Directory<T>,
  start: Size,
  end: Size,
  spare: List<T>?,
) -> Thresholds {
  proved require start < end

  // During a rebuild, every call has a step of it to take.
  if directory.is_rebuilding() {
    return Thresholds { push_below: 0, pop_above: Size.largest() }
  }

  // If there's a spare block, the pop that empties the tail has to release it.
  Thresholds { push_below: end, pop_above: start + Int(spare is not none) }
}

// A cut releases its blocks before it returns, so a longer one could outlast a callback. This
// needn't equal directory.stet's `items_per_rebuild`, since a cut begins a rebuild wherever its
// pops would.
const most_items_per_cut = 65_536

// This is apart from `truncate` because a `same as` there would make each importer prove that its
// length isn't negative. proved.stet has that claim for `truncate` itself.
fn ChunkedVector.drop_from(edit self, length: Size) -> Size {
  claim @size == min(length, old @size) and result == old @size - @size
  claim @has_items_of(old self, @size)
  claim same as ChunkedVector.pop_to

  count = max(@size - length, 0)
  while @size > length {
    invariant min(length, old @size) <= @size <= old @size and @has_items_of(old self, @size)
    invariant identical(self, ChunkedVector<T>.pop_to.after(old @size - @size).self)

    // The pops above the threshold would only shorten the tail, so they're done together.
    if @size > @thresholds.pop_above {
      new_size = max(length, @thresholds.pop_above)
      prove every pops in old @size - @size..old @size - new_size + 1 {
        ChunkedVector<T>.pop_to.after(pops).self
          .only_changed_tail(self, @tail[..old @size - pops - @tail_start])
      }

      @tail.truncate(new_size - @tail_start)
      @size = new_size
    } else {
      _ = @pop()
    }
  }

  count
}

// Looks where the layout puts an index, and returns none if nothing is there.
fn ChunkedVector.find(self, index: Size) -> edit T? {
  position = layout.locate_by_table(index)

  // The first test is only for speed, since the tail is never a settled block. `item` makes the
  // same test, so the two become one, and most lookups skip the comparison with `tail_start`.
  if not @directory.is_settled(position.block) and index >= @tail_start {
    return @tail.get(position.offset)
  }

  @directory.item(position.block, position.offset)
}

// proved.stet shows that no call gets here. A plain index in `at` or `chunk_from` would do the same
// job, but its guard would be copied to each call, and reported to importers as unproved.
internal fn lost() -> never { panic("an item isn't where the layout says") }

// The running code ends here. The claims are written in terms of these definitions.

// Whether both vectors have the same item at each of the first `count` indexes.
pub spec fn ChunkedVector.has_items_of(self, before: ChunkedVector<T>, count: Int) -> Bool {
  count <= @size
    and count <= before.size
    and every index in 0..count { identical(@at(index), before.at(index)) }
}

// Whether a vector still has all of another's items, apart from those from `start` up to `end`.
pub spec fn ChunkedVector.has_items_outside(
  self,
  before: ChunkedVector<T>,
  start: Int,
  end: Int,
) -> Bool {
  before.size <= @size and every index in 0..before.size {
    start <= index < end or identical(@at(index), before.at(index))
  }
}

// The number of items that fit in the blocks that a vector holds.
pub spec fn ChunkedVector.slots(self) -> Int {
  if @spare is none { @tail_end } else { @tail_end + layout.block_size_at(@tail_end) }
}

spec fn ChunkedVector.allocations(self) -> Int { @blocks_allocated + @directory.rebuilds }

// The quick path is closed during a rebuild, and otherwise open to just the calls that stay in the
// tail and release nothing.
spec fn ChunkedVector.current_thresholds(self) -> Thresholds {
  if @directory.is_rebuilding() {
    Thresholds { push_below: 0, pop_above: Size.largest() }
  } else {
    Thresholds { push_below: @tail_end, pop_above: @tail_start + Int(@spare is not none) }
  }
}

// Whether no rebuild can begin while the size stays between `low` and `low + 16`.
internal spec fn ChunkedVector.is_steady(self, low: Size) -> Bool {
  (@tail_end >= low + 16 or not @directory.grows_on_push())
    and (@tail_start <= low or not @directory.shrinks_on_pop())
    and not @directory.is_stranded(low)
}

// Whether a rebuild is over by the time that a whole block has been popped, if the tail has this
// many pops left. So it never delays the next one.
spec fn ChunkedVector.rebuild_ends_within(self, pops: Int) -> Bool {
  not @directory.is_rebuilding()
    or @directory.built_at <= @tail_start
    or (@directory.built_at <= @tail_end and @directory.work_left() <= 8 * pops)
}

spec fn is_in_full_block<T: Owned>(directory: Directory<T>, index: Size) -> Bool {
  number = layout.locate(index).block
  number < directory.size and directory.block(number).size == layout.block_size_at(index)
}
