// The format of the journal's record, which names the blocks of an update:
//
//   4 bytes   how many blocks there are, or 0 if no update is under way
//   4 bytes   for each, its number, in the order of their slots
//   the rest  zeros
//
// A cut erase turns zeros to ones, so with that padding it can't just mend a damaged record.

import ./mapping { UpdateLimit, highest_update_limit }

// The smallest block has more room than this.
pub const record_size = 4 + 4 * highest_update_limit

pub fn encode(blocks: [u32], size: Size) -> List<u8> {
  require blocks.size <= highest_update_limit, size >= record_size

  var bytes = List.filled(size, u8(0))
  bytes.store_le32(0, u32(blocks.size))
  for slot, block in blocks { bytes.store_le32(4 + 4 * slot, block) }
  bytes
}

// Returns no blocks unless the bytes describe an update that this volume could have made.
pub fn decode(bytes: [u8], block_count: Size, limit: UpdateLimit) -> List<u32> {
  require bytes.size >= record_size

  count = Int(bytes.load_le32(0))
  if count > limit { return [] }
  blocks = List.filled_by(count, slot => bytes.load_le32(4 + 4 * slot))
  if blocks.all(block => block < block_count) { blocks } else { [] }
}
