// Lets claims speak of what a chip holds. Nothing here runs.

import ../flash { Flash }
import ./blocks { table_label }
import ./mapping { Mapping, table_block_count }
import ./mirror { has_found_decay }

// The bytes of each physical block, and the blocks that the factory marked.
pub data Snapshot { contents: List<List<u8>>, marked: List<Int> } where contents.size <= 1 << 31

pub spec fn Snapshot.at(self, block: Int) -> [u8] { @contents.get(block) else [] }

// Every answer that the chip has given agrees with this snapshot. That can only be expected of a
// call that doesn't erase or program.
pub spec fn Snapshot.was_read(self) -> Bool {
  @has_its_size()
    and @has_its_marks()
    and every Flash.read(block, image) returned _ { image == @at(block) }
}

// What's assumed of the chip: the erases and programs so far, even if they went wrong or were cut
// short, may have turned this snapshot into that one. Nothing decays, so a copy of the table that
// was sound is still sealed when a save reads it again.
pub spec fn Snapshot.may_become(self, later: Snapshot) -> Bool {
  @has_its_marks()
    and not has_found_decay()
    and later.marked == @marked
    and later.contents.size == @contents.size
    and every block in 0..@contents.size { may_leave(block, @at(block), later.at(block)) }
}

pub spec fn may_leave(block: Int, earlier: [u8], later: [u8]) -> Bool {
  // A block changes only if it's erased or programmed,
  (later == earlier or Flash.erase(block) called or Flash.program(block) called)
    // it holds what was read back from it,
    and (if last blocks.write(block, image, _) returned true and blocks.erase(block) never called {
      later == image
    })
    // and damage doesn't get past a checksum.
    and (later == earlier or not blocks.has_any_seal(later) or Flash.program(block, later) called)
}

spec fn Snapshot.has_its_marks(self) -> Bool {
  every Flash.is_marked_bad(block) returned is_marked { is_marked == @marked.has(block) }
}

pub spec fn Snapshot.has_its_size(self) -> Bool {
  every Flash.geometry() returned geometry { geometry.block_count == @contents.size }
}

// These four restate the format of a copy of the table, which mirror.stet describes.
pub spec fn number_of(image: [u8]) -> Int {
  opaque
  if image.size < 12 { return 0 }
  if image[9] != 0 or image[10] != 0 or image[11] != 0 { return image.load_le64(0) }
  (1 << 64) + (1 << 32) - 2 - max(image.load_le32(0), image.load_le32(4))
}

spec fn has_erased_number(image: [u8]) -> Bool { number_of(image) == (1 << 64) - 1 }

pub spec fn mapping_in(image: [u8], chip_blocks: Int) -> Mapping? {
  opaque
  if image.size < 20 or not 0 <= chip_blocks <= 1 << 31 { return none }
  if not blocks.has_seal(image, table_label) or has_erased_number(image) { return none }
  mapping.decode(image[12..image.size - 8], chip_blocks)
}

pub spec fn is_copy_of(image: [u8], saved: Mapping) -> Bool {
  opaque
  mapping_in(image, saved.chip_blocks()) == saved
}

// The mapping in this block, if it's a table block with a sound copy.
pub spec fn Snapshot.copy_at(self, block: Int) -> Mapping? {
  if not 0 <= block < table_block_count or @marked.has(block) { return none }
  mapping_in(@at(block), @contents.size)
}

pub spec fn Snapshot.is_sound(self, block: Int) -> Bool { @copy_at(block) is not none }

pub spec fn Snapshot.number_at(self, block: Int) -> Int { number_of(@at(block)) }

// The number of the copy that one bit's decay would make of this spoiled table block, or else 0.
pub spec fn Snapshot.dormant_number_at(self, block: Int) -> Int {
  if @marked.has(block) { 0 } else { dormant_number_of(@at(block)) }
}

pub spec fn dormant_number_of(image: [u8]) -> Int {
  opaque
  if blocks.has_seal(image, table_label) { return 0 }
  mended = blocks.after_mending(image, table_label) else return 0
  if has_erased_number(mended) { 0 } else { number_of(mended) }
}

pub spec fn Snapshot.has_table(self) -> Bool {
  any block in 0..table_block_count { @is_sound(block) }
}

// This block has a sound copy, and no sound copy has a higher number.
pub spec fn Snapshot.is_newest(self, block: Int) -> Bool {
  @is_sound(block) and every other in 0..table_block_count {
    if @is_sound(other) { @number_at(other) <= @number_at(block) }
  }
}

// It has a table, and copies with the same number have the same mapping.
pub spec fn Snapshot.is_formatted(self) -> Bool {
  @has_table() and every a in 0..table_block_count {
    every b in 0..table_block_count {
      if @is_sound(a) and @is_sound(b) and @number_at(a) == @number_at(b) {
        @copy_at(a) == @copy_at(b)
      }
    }
  }
}

// Some unmarked block beyond the table's has a finished, undamaged write in it.
pub spec fn Snapshot.holds_data(self) -> Bool {
  any block in table_block_count..@contents.size { @has_data_at(block) }
}

pub spec fn Snapshot.has_data_at(self, block: Int) -> Bool {
  not @marked.has(block) and blocks.has_data_seal(@at(block))
}

pub spec fn Snapshot.is_new(self) -> Bool { not @has_table() and not @holds_data() }

// Where this mapping puts a logical block, the chip has these bytes, sealed as that block's.
pub spec fn Snapshot.leads_to(self, by_way_of: Mapping, block: Int, bytes: [u8]) -> Bool {
  by_way_of.place_of(block) is some(place) and blocks.holds(@at(place), block, bytes)
}

// Each of the newest copies leads to these bytes.
pub spec fn Snapshot.stores(self, block: Int, bytes: [u8]) -> Bool {
  @is_formatted() and every at in 0..table_block_count {
    if @is_newest(at) {
      @copy_at(at) is some(saved) and @leads_to(saved, block, bytes)
    }
  }
}
