// Lets claims speak of what a chip holds. Nothing here runs.

import ../flash { Flash }
import ./blocks { table_label }
import ./mapping { Mapping, table_block_count }

// The bytes of each physical block, and the blocks that the factory marked.
pub data Snapshot { contents: List<List<u8>>, marked: List<Int> } where contents.size <= 1 << 31

pub spec fn Snapshot.at(self, block: Int) -> [u8] { @contents.get(block) else [] }

// Every answer that the chip has given agrees with this snapshot. That can only be expected of a
// call that doesn't erase or program.
pub spec fn Snapshot.was_read(self) -> Bool {
  @has_its_marks() and every Flash.read(block, image) returned _ { image == @at(block) }
}

spec fn Snapshot.has_its_marks(self) -> Bool {
  (every Flash.is_marked_bad(block) returned is_marked { is_marked == @marked.has(block) })
    and every Flash.geometry() returned geometry { geometry.block_count == @contents.size }
}

// These two restate the format of a copy of the table, which mirror.stet describes.
pub spec fn number_of(image: [u8]) -> Int { image.le64(0) else 0 }

pub spec fn mapping_in(image: [u8], chip_blocks: Int) -> Mapping? {
  if image.size < 20 or not 0 <= chip_blocks <= 1 << 31 { return none }
  if not blocks.has_seal(image, table_label) { return none }
  mapping.decode(image[12..image.size - 8], chip_blocks)
}

// The mapping in this block, if it's a table block with a sound copy.
pub spec fn Snapshot.copy_at(self, block: Int) -> Mapping? {
  if not 0 <= block < table_block_count or @marked.has(block) { return none }
  mapping_in(@at(block), @contents.size)
}

pub spec fn Snapshot.is_sound(self, block: Int) -> Bool { @copy_at(block) is not none }

pub spec fn Snapshot.number_at(self, block: Int) -> Int { number_of(@at(block)) }

pub spec fn Snapshot.has_table(self) -> Bool {
  any block in 0..table_block_count { @is_sound(block) }
}

// This block has a sound copy, and no sound copy has a higher number.
pub spec fn Snapshot.is_newest(self, block: Int) -> Bool {
  @is_sound(block) and every other in 0..table_block_count {
    if @is_sound(other) { @number_at(other) <= @number_at(block) }
  }
}
