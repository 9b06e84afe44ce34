test locate {
  0      => Position { block: 0, offset: 0 }
  15     => Position { block: 0, offset: 15 }
  16     => Position { block: 1, offset: 0 }
  255    => Position { block: 15, offset: 15 }
  256    => Position { block: 16, offset: 0 }
  1023   => Position { block: 39, offset: 31 }
  1024   => Position { block: 40, offset: 0 }
  4096   => Position { block: 88, offset: 0 }
  16_383 => Position { block: 183, offset: 127 }
}

test "the arithmetic agrees with laying blocks end to end" {
  var start = 0, size = 16
  for block in 0..20_000 {
    if start == size * size { size *= 2 }
    for offset in [0, 1, size / 2, size - 1] {
      expect locate(start + offset) == Position { block, offset }
      expect block_size_at(start + offset) == size
    }

    start += size
  }
}

test "no block number is skipped where the size doubles, up to the largest index" {
  size = 1 << each(4..=28)
  last = locate(size * size - 1)
  expect last.offset == size - 1
  expect locate(size * size) == Position { block: last.block + 1, offset: 0 }
  expect block_size_at(size * size) == 2 * size
}
