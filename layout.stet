// Says where each index lives. A block's size is a power of two, which doubles each time the index
// quadruples, so a block that starts at index n has between √n and 2√n slots.
//
//   Indexes           Blocks         Slots in each
//       0 to    255     0 to  15      16
//     256 to  1,023    16 to  39      32
//   1,024 to  4,095    40 to  87      64
//   4,096 to 16,383    88 to 183     128
//
// So the low half of an index's bits is its offset in a block, and the high half picks the block.

// Smaller blocks would save little memory, and cost an allocation every few pushes.
const smallest_shift = 4
const smallest_size = 1 << smallest_shift

pub data Position { block: Int, offset: Int }

pub fn locate(index: Size) -> Position {
  size = block_size_at(index)

  // If all blocks were of this size, the index would be in block `index >> shift`. The earlier ones
  // are smaller, so there are more of them, by 8 + 16 + … + size / 4.
  extra_blocks = (size >> 1) - smallest_size / 2
  Position { block: (index >> shift_at(index)) + extra_blocks, offset: index & (size - 1) }
}

// The number of slots in the block that holds an index.
pub fn block_size_at(index: Size) -> Int { 1 << shift_at(index) }

// Half the width of the index in bits, rounded up, but at least smallest_shift.
fn shift_at(index: Size) -> Int {
  ((index | (smallest_size * smallest_size - 1)).bit_width() + 1) >> 1
}
