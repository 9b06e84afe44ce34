// The vector as it was before it was tuned, without its proofs. It shares no logic with the real
// one, which same_as_plain.tests compares it with.
import chunked_vector { Unused, Work }

pub type PlainVector {
  pub readonly size: Size = 0,
  directory: Directory = Directory {},
  tail: List<Int> = [],
  tail_start: Size = 0,
  tail_end: Size = 16,
  has_spare: Bool = false,
  size_at_rebuild: Size = 0,
  blocks_allocated: Int = 1,
  blocks_released: Int = 0,
}

pub fn PlainVector.new() -> PlainVector { PlainVector {} }

pub fn PlainVector.get(self, index: Int) -> Int? {
  if 0 <= index < @size { @chunk_from(index)[0] } else { none }
}

pub fn PlainVector.chunk_from(self, index: Size) -> edit [Int] {
  if index >= @tail_start { return @tail[index - @tail_start..] }
  size = block_size_at(index)
  @directory.block(index / size + size / 2 - 8)[index % size..]
}

pub fn PlainVector.push(edit self, item: Int) {
  if @size == @tail_end {
    if not @has_spare { @blocks_allocated += 1 }
    @has_spare = false
    @directory.push(@tail.take())
    if 4 * @directory.size >= 3 * @directory.capacity { @begin_rebuild() }
    @tail_start = @size
    @tail_end = @size + block_size_at(@size)
  } else {
    @directory.step()
  }

  @tail.push(item)
  @size += 1
}

pub fn PlainVector.pop(edit self) -> Int? {
  if @size == 0 { return none }
  if @tail.is_empty() {
    @has_spare = true
    @tail = @directory.pop()
    is_sparse = 4 * @directory.size <= @directory.capacity and @directory.capacity > 8
    if is_sparse or @size + 65_536 <= @size_at_rebuild { @begin_rebuild() }
    @tail_end = @tail_start
    @tail_start -= @tail.size
  } else {
    @directory.step()
  }

  item = @tail.pop()
  @size -= 1
  if @tail.is_empty() and @has_spare {
    @has_spare = false
    @blocks_released += 1
  }

  item
}

fn PlainVector.begin_rebuild(edit self) {
  @directory.begin_rebuild()
  @size_at_rebuild = @size
}

pub fn PlainVector.work(self) -> Work {
  Work {
    blocks_allocated: @blocks_allocated,
    blocks_released: @blocks_released,
    rebuilds: @directory.rebuilds,
    entries_moved: @directory.entries_moved,
    entries_cleared: @directory.entries_cleared,
  }
}

pub fn PlainVector.unused(self) -> Unused {
  spare_slots = if @has_spare { block_size_at(@tail_end) } else { 0 }
  Unused {
    item_slots: @tail_end - @size + spare_slots,
    directory_slots: @directory.capacity + @directory.previous_capacity - @directory.size,
  }
}

fn block_size_at(index: Size) -> Int { 1 << (((index | 255).bit_width() + 1) / 2) }

type Directory {
  size: Size = 0,
  entries: List<List<Int>> = [],
  capacity: Size = 8,
  previous: List<List<Int>> = [],
  previous_capacity: Size = 0,
  rebuilds: Int = 0,
  entries_moved: Int = 0,
  entries_cleared: Int = 0,
}

fn Directory.block(self, number: Int) -> edit List<Int> {
  if number < @entries.size { @entries[number] } else { @previous[number] }
}

fn Directory.push(edit self, take block: List<Int>) {
  if @entries.size < @size { @previous.push(block) } else { @entries.push(block) }
  @size += 1
  @step()
}

fn Directory.pop(edit self) -> List<Int> {
  edit holder = if @entries.size < @size { @previous } else { @entries }
  block = holder.remove(@size - 1)
  @size -= 1
  @step()
  block
}

fn Directory.begin_rebuild(edit self) {
  @previous_capacity = @capacity
  @capacity = max(2 * @size, 8)
  @previous = @entries.take()
  @rebuilds += 1
}

fn Directory.step(edit self) {
  moves = min(8, @size - @entries.size)
  for _ in 0..moves { @entries.push(@previous[@entries.size].take()) }
  @entries_moved += moves

  clears = min(8 - moves, @previous.size)
  @previous.truncate(@previous.size - clears)
  @entries_cleared += clears
  if @previous.is_empty() { @previous_capacity = 0 }
}
