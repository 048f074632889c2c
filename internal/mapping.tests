fn all_places(mapping: Mapping) -> List<Int> {
  List.filled_by(mapping.block_count(), block => Int(mapping.find(block)))
}

fn bytes_of(numbers: [u32]) -> List<u8> {
  var bytes = List<u8>()
  for number in numbers { bytes.put_le32(number) }
  bytes
}

test "blocks start at home, and move to the spares in order" {
  var mapping = Mapping.new(3, 3)
  expect all_places(mapping) == [8, 9, 10] and mapping.next_spare() == 11
  mapping.move_to_spare(1)
  expect all_places(mapping) == [8, 11, 10]
  mapping.discard_spare()
  mapping.move_to_spare(1)
  expect all_places(mapping) == [8, 13, 10] and mapping.next_spare() is none
}

test "a mapping is encoded as its counts and its spares' owners" {
  var mapping = Mapping.new(3, 2), bytes = List.filled(20, u8(0))
  mapping.discard_spare()
  mapping.move_to_spare(2)
  mapping.encode(edit bytes)
  expect bytes == bytes_of([3, 2, 2, 0xffff_ffff, 2])
}

type Block = Int where 0 <= it < 4

// A none discards a spare.
test "a mapping decodes as it was encoded" (moves: List<Block?>) {
  var mapping = Mapping.new(4, moves.size + 1), bytes = List.filled(16 + 4 * moves.size, u8(0))
  for move in moves {
    if move is some(block) { mapping.move_to_spare(block) } else { mapping.discard_spare() }
  }

  mapping.encode(edit bytes)
  expect decode(bytes, 8 + 4 + moves.size + 1) == mapping
}

test "counts and owners too large for 16 bits decode as they were encoded" {
  var mapping = Mapping.new(70_000, 66_000), bytes = List.filled(12 + 4 * 66_000, u8(0))
  for spare in 0..65_900 { mapping.move_to_spare(69_999 - spare) }
  mapping.encode(edit bytes)
  expect decode(bytes, 8 + 70_000 + 66_000) == mapping
}

test "an impossible mapping is refused" {
  expect decode(bytes_of([3, 1, 1, 2]), 12) is not none
  expect decode(bytes_of([3, 1, 1, 2]), 13) is none     // It's for another chip.
  expect decode(bytes_of([3, 1, 1, 3]), 12) is none     // The owner doesn't exist.
  expect decode(bytes_of([3, 1, 2, 0, 0]), 12) is none  // It uses more spares than there are.
  expect decode(bytes_of([2, 2, 0, 0]), 12) is none     // It would outgrow its room.
  expect decode(bytes_of([3, 1]), 12) is none
}

test "the update limit is encoded above the count of spares" {
  mapping = Mapping.new(10, 1, update_limit: 8)
  var bytes = List.filled(16, u8(0))
  mapping.encode(edit bytes)
  expect bytes == bytes_of([10, 0x8000_0001, 0, 0]) and decode(bytes, 19) == mapping
  expect decode(bytes_of([10, 0x9000_0001, 0, 0]), 19) is none  // The limit is too high.
  expect decode(bytes_of([8, 0x8000_0001, 0, 0]), 17) is none   // The journal doesn't fit.
}
