import codec

// Chips in the field hold this format.
test "a record is its count, its blocks and then zeros" {
  expect codec.hex(encode([2, 0x0102_0304], 56)) == "020000000200000004030201" + "00".repeat(44)
}

test "a record decodes as it was encoded" {
  all: List<u32> = [7, 0, 255, 256, 65_536, 3, 0x7fff_fff0, 1]
  blocks = all[..each(0..=8)]
  expect decode(encode(blocks, each(36, 56, 512)), 0x7fff_fff1, 8) == blocks
}

test "an impossible record names no blocks" {
  expect decode(encode([0, 4], 56), 5, 2) == [0, 4]
  expect decode(encode([0, 4], 56), 4, 2).is_empty()  // The block doesn't exist.
  expect decode(encode([0, 4], 56), 5, 1).is_empty()  // It's over the limit.
  expect decode(List.filled(56, u8(0xff)), 5, 8).is_empty()
}
