// Says where each index lives. A block's size is a power of two, which doubles each time the index
// quadruples, so a block that starts at index n has between √n and 2√n slots.
//
//   Indexes           Blocks         Slots in each
//       0 to    255     0 to  15      16
//     256 to  1,023    16 to  39      32
//   1,024 to  4,095    40 to  87      64
//   4,096 to 16,383    88 to 183     128
//
// So the low half of an index's bits is its offset in a block, and the high half picks the block.

// Smaller blocks would save little memory, and cost an allocation every few pushes.
const smallest_shift = 4
const smallest_size = 1 << smallest_shift

pub data Position { block: Int, offset: Int }

pub fn locate(index: Size) -> Position {
  claim result.block >= 0 and 0 <= result.offset <= index and result.offset < block_size_at(index)

  size = block_size_at(index)

  // If all blocks were of this size, the index would be in block `index >> shift`. The earlier ones
  // are smaller, so there are more of them, by 8 + 16 + … + size / 4.
  extra_blocks = (size >> 1) - smallest_size / 2
  Position { block: (index >> shift_at(index)) + extra_blocks, offset: index & (size - 1) }
}

// The number of slots in the block that holds an index.
pub fn block_size_at(index: Size) -> Int { 1 << shift_at(index) }

// Half the width of the index in bits, rounded up, but at least smallest_shift.
fn shift_at(index: Size) -> Int {
  claim smallest_shift <= result <= 29 and index < 1 << (2 * result)
  claim result == smallest_shift or index >= 1 << (2 * result - 2)

  ((index | (smallest_size * smallest_size - 1)).bit_width() + 1) >> 1
}

// A faster locate, which looks up what depends only on the width of the index.
pub inline fn locate_by_table(index: Size) -> Position {
  claim result == locate(index)

  bits = u64(index)
  zeros = bits.leading_zeros()
  shift = by_leading_zeros.shifts[zeros]
  Position {
    block: Int(bits >> shift) + by_leading_zeros.extra_blocks[zeros],
    offset: index & ((1 << shift) - 1),
  }
}

// The tables have a row for each count of leading zeros that a u64 can have. No index is wide
// enough to use the first seven rows, but they're filled in like the rest, so a shift goes up to 32
// here and only to 29 in shift_at.
type Shift = Int where smallest_shift <= it <= 32

data Tables { shifts: [Shift; 65], extra_blocks: [Size; 65] }

const by_leading_zeros = make_tables()

// This doesn't call shift_at, which only takes an index. The claim on locate_by_table checks that
// the two agree.
fn make_tables() -> Tables {
  var tables = Tables { shifts: [smallest_shift; 65], extra_blocks: [0; 65] }
  for zeros in 0..=64 {
    width = 64 - zeros
    shift = max(width.ceil_div(2), smallest_shift)
    tables.shifts[zeros] = shift
    tables.extra_blocks[zeros] = ((1 << shift) - smallest_size) / 2
  }

  tables
}

// The running code ends here. The rest are lemmas about the layout.

// Blocks are filled one after another, with no gap and no overlap.
proof fn next_index(index: Size, next: Size) {
  require next == index + 1

  spec here = locate(index)

  claim locate(next)
    == if here.offset + 1 < block_size_at(index) {
      Position { block: here.block, offset: here.offset + 1 }
    } else {
      Position { block: here.block + 1, offset: 0 }
    }

  without_bits(index)
  without_bits(next)
  sizes_double(index, next)
  later_index(index, next)
  prove if block_size_at(next) > block_size_at(index) {
    next == block_size_at(index) * block_size_at(index)
      and block_size_at(next) == 2 * block_size_at(index)
  }
}

// A later index is further along the same block, or else it's in a later block.
pub proof fn later_index(index: Size, later: Size) {
  require index <= later

  spec here = locate(index)
  spec offset = here.offset + later - index

  claim if offset < block_size_at(index) {
    locate(later).block == here.block
      and locate(later).offset == offset
      and block_size_at(later) == block_size_at(index)
  } else {
    locate(later).block > here.block
  }

  without_bits(index)
  without_bits(later)
  sizes_double(index, later)

  prove if offset < block_size_at(index) { block_size_at(later) == block_size_at(index) }
}

// No other index has the same block and offset.
pub proof fn has_its_own_slot(index: Size) {
  claim every other: Size { other == index or locate(other) != locate(index) } by {
    if other < index { later_index(other, index) } else { later_index(index, other) }
  }
}

// Nor has any index the slot of one that's further along this one's block.
pub proof fn rest_has_its_own_slots(index: Size) {
  spec here = locate(index)

  claim every other: Size {
    locate(other).block != here.block or locate(other).offset - here.offset == other - index
  } by {
    if other < index { later_index(other, index) } else { later_index(index, other) }
  }
}

// A block holds exactly the indexes start..end, in order, and the next block starts at end.
pub proof fn whole_block(start: Size, end: Size) {
  require locate(start).offset == 0 and end == start + block_size_at(start)

  spec block = locate(start).block

  claim every index in 0..start { locate(index).block < block } by { later_index(index, start) }
  claim every index in start..end {
    locate(index).block == block
      and locate(index).offset == index - start
      and block_size_at(index) == end - start
  } by {
    later_index(start, index)
  }

  claim locate(end).block == block + 1 and locate(end).offset == 0

  next_index(end - 1, end)
}

// Going back from the start of a block, by the size of the one before, leads to that one's start.
pub proof fn block_before(start: Size, end: Size) {
  require end > 0 and locate(end).offset == 0 and start == end - block_size_at(end - 1)
  claim locate(start).offset == 0 and block_size_at(start) == end - start

  next_index(end - 1, end)
  without_bits(end - 1)
  without_bits(start)
  prove block_size_at(start) == block_size_at(end - 1)
}

// Both the size of a block and the number of blocks stay near the square root.
pub proof fn near_square_root(index: Size) {
  claim index.isqrt() < block_size_at(index) <= max(16, 2 * index.isqrt()) by {
    cases shift_at(index)
  }

  claim 2 * locate(index).block <= 3 * index.isqrt()
}

// The blocks before an index are few next to the size of the last of them, and a longer vector has
// at least as many.
pub proof fn blocks_before(end: Size, longer: Size) {
  require end > 0
  claim 2 * locate(end).block <= 3 * block_size_at(end - 1)
  claim if longer > max(end, 256) { locate(longer - 1).block >= max(locate(end).block, 16) }

  next_index(end - 1, end)
  without_bits(end - 1)
  if longer > max(end, 256) { later_index(end, longer - 1) }
}

// What locate works out, in ordinary arithmetic, and the range of block numbers that have each
// size.
proof fn without_bits(index: Size) {
  spec size = block_size_at(index)
  spec here = locate(index)

  claim index == (here.block + 8 - size / 2) * size + here.offset
  claim 2 * (here.block + 8) < 3 * size
  claim size == 16 or 4 * (here.block + 8) >= 3 * size
  claim size >= 16 and size % 16 == 0
}

// A later block is the same size, or at least twice as large.
proof fn sizes_double(index: Size, later: Size) {
  require index <= later
  claim block_size_at(later) == block_size_at(index)
    or block_size_at(later) >= 2 * block_size_at(index)
}
