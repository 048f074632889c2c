// Keeps two copies of the mapping in the chip's table blocks. A copy is one block:
//
//   8 bytes   its number, which is the same in both copies and higher for each save
//   1 byte    a bit for each table block that has been retired
//   3 bytes   which kind of number that is (numbering.stet)
//   the rest  the mapping, padded with ones, and then the seal
//
// A copy that's wrong in just one bit is *dormant*. It isn't used, but decay could mend it, and its
// block may never erase. So the table isn't complete until it has a higher number.

part survey

import ../flash { BlockCount, BlockSize, Flash, PowerCut, erased_byte }
import ./blocks { seal_size, table_label }
import ./mapping { Mapping, table_block_count }
import ./numbering { Number }
import ./snapshot { Snapshot, dormant_number_of, is_copy_of, number_of }

const retired_at = 8
const mapping_at = 12

pub type TableBlock = Int where 0 <= it < table_block_count

pub type Mirror {
  // The highest number that may be on the chip. A write that was reported to fail can still leave a
  // sound copy, so a number is never used for a second attempt.
  pub readonly number: Number,

  // The block with the latest copy that's known to be sound. A save never erases it.
  pub readonly newest: TableBlock?,

  retired: u8,

  // Whether the last save got as far as two copies, and no dormant copy has as high a number.
  pub readonly is_complete: Bool,
}

// For a chip whose table blocks are blank.
pub fn Mirror.new() -> Mirror {
  Mirror { number: 0, newest: none, retired: 0, is_complete: false }
}

// Goes on from what's on the chip. Its next save outranks every copy there, even a dormant one.
pub fn Mirror.after(found: Survey) -> Mirror {
  claim if found.chosen is none { result.newest is none and not result.is_complete }
  claim every chip: Snapshot {
    if found.describes(chip) {
      covers_dormant_copies(result.number, chip, table_block_count)
        and if found.chosen is some(chosen) { result.has_chosen(chosen.mapping, chip) }
    }
  }

  // It goes on from no higher a number than one of those copies has.
  claim every chip: Snapshot {
    if found.has_numbers_from(chip) { is_within_copies(result.number, chip) }
  }

  chosen = found.chosen else return Mirror { ..Mirror.new(), number: found.highest_dormant }
  Mirror {
    number: max(chosen.number, found.highest_dormant),
    newest: chosen.block,
    retired: chosen.retired,
    is_complete: chosen.has_twin and chosen.number > found.highest_dormant,
  }
}

// The largest pool that a table in a block of this size can describe.
pub fn most_spares(block_size: BlockSize) -> Int {
  mapping.most_spares(block_size - mapping_at - seal_size)
}

// A table in a block of this size can describe this mapping, even when every spare has been used.
pub spec fn has_room(block_size: Int, current: Mapping) -> Bool {
  32 + 4 * current.spare_count <= block_size
}

pub fn Mirror.blocks_left(self) -> Int { table_block_count - @retired.count_ones() }

// Fewer than two table blocks are left, or no numbers are.
pub spec fn Mirror.is_worn_out(self) -> Bool { @blocks_left() < 2 or @number == numbering.highest }

// Writes two copies, one after the other, and returns false if it runs out of table blocks. Until
// it returns true, a restart may find either this mapping or an earlier one.
pub fn Mirror.save(edit self, current: Mapping, edit image: [u8], edit read_back: [u8]) -> Bool
    fails PowerCut {
  proved require has_room(image.size, current), read_back.size == image.size
  claim never uses Flash except [Mirror.write_copy, Flash.is_marked_bad, Flash.read]
  claim @is_complete == (succeeds and result)
  claim if succeeds and not result { @is_worn_out() }
  claim if fails {
    blocks.write failed PowerCut
      or Flash.is_marked_bad failed PowerCut
      or Flash.read failed PowerCut
  }

  claim terminates
  claim if @is_complete {
    any blocks.write(first, one, _) returned true {
      any blocks.write(second, other, _) returned true { first != second and one == other }
    }
  }

  // It only touches table blocks.
  claim before Flash.erase(target) { target < table_block_count }
  claim before Flash.program(target, _) { target < table_block_count }
  claim every target: Int {
    if blocks.write(target) called { target < table_block_count }
  }

  claim every target: Int {
    if blocks.was_touched(target) { target < table_block_count }
  }

  // It never programs over what's left of another copy.
  claim before Flash.program(target, _) { blocks.is_seen_blank(target) }

  // Before it erases anything, it reads the copy that it relies on, and that's the only one that it
  // can find to have decayed.
  claim before has_decayed(block, _) { old @newest == block and Flash.erase never called }
  claim before Flash.erase(_) {
    if (old self).newest is some(newest) { has_decayed(newest, _) returned _ }
  }

  // All that it writes is copies of this mapping, numbered above any that came before.
  claim @number >= old @number and has_written_copies(current, old @number, @number)

  claim @has_kept_a_copy(old self)
  claim if @is_complete { @has_checked_newest() and @number > old @number }

  @is_complete = false
  @check_newest(current.chip_blocks(), edit image)

  // Retiring a table block changes the table, so both copies are then written again.
  while not @is_complete {
    decreases numbering.highest - @number
    invariant @number >= old @number and has_written_copies(current, old @number, @number)
    invariant @has_kept_a_copy(old self)
    invariant if @is_complete { @has_checked_newest() and @number > old @number }
    invariant every target: Int {
      if blocks.was_touched(target) { target < table_block_count }
    }

    @number = numbering.next_after(@number) else return false
    @encode(current, edit image)

    first = @next_block() else return false
    if not @write_copy(first, image, edit read_back) { continue }
    second = @next_block() else return false
    @is_complete = @write_copy(second, image, edit read_back)
  }

  true
}

// The newest copy may have decayed since it was last read. Sparing that one would let a save erase
// the last sound copy, so the one that a restart would take is spared in its place.
fn Mirror.check_newest(edit self, chip_blocks: BlockCount, edit image: [u8]) {
  require image.size >= mapping_at + seal_size
  claim has_found_decay() or @newest == old @newest
  claim every chip: Snapshot {
    if succeeds and has_found_decay() and chip.was_read() and chip.contents.size == chip_blocks {
      if @newest is some(spared) { chip.is_newest(spared) } else { not chip.has_table() }
    }
  }

  newest = @newest else return
  if not has_decayed(newest, edit image) { return }
  @newest = survey(chip_blocks, edit image).chosen?.block
}

// Reads a block that was given a copy of the table, and returns whether its seal has broken.
fn has_decayed(block: TableBlock, edit image: [u8]) -> Bool fails PowerCut {
  require image.size >= seal_size
  claim if succeeds { Flash.read returned _ }
  claim every Flash.read(target, seen) returned _ {
    target == block and succeeds and result == not blocks.has_seal(seen, table_label)
  }

  Flash.read(block, edit image)
  not blocks.is_sealed(image, table_label)
}

pub spec fn has_found_decay() -> Bool { has_decayed returned true }

// Each program was of a sound copy of this mapping, in a table block, with a number in this range.
pub spec fn has_written_copies(current: Mapping, above: Int, highest: Int) -> Bool {
  every target: Int, image: List<u8> {
    if Flash.program(target, image) called {
      target < table_block_count
        and is_copy_of(image, current)
        and above < number_of(image) <= highest
    }
  }
}

// Unless a copy has decayed, the block that it takes for the newest has been left alone since
// `earlier`, or has been given a checked copy. If it's complete, that copy has its highest number.
pub spec fn Mirror.has_kept_a_copy(self, earlier: Mirror) -> Bool {
  has_found_decay() or @has_left_newest_alone(earlier) or @has_checked_newest()
}

spec fn Mirror.has_left_newest_alone(self, earlier: Mirror) -> Bool {
  @newest == earlier.newest
    and (if @newest is some(newest) { not blocks.was_touched(newest) })
    and if @is_complete { earlier.is_complete and @number == earlier.number }
}

pub spec fn Mirror.has_checked_newest(self) -> Bool {
  @newest is some(newest)
    and Flash.is_marked_bad(newest) returned false
    and last blocks.write(newest, image, _) returned true
    and Flash.program(newest, image) called
    and if @is_complete { number_of(image) == @number }
}

fn Mirror.encode(self, current: Mapping, edit image: [u8]) {
  proved require has_room(image.size, current), @number != numbering.erased
  claim is_copy_of(image, current)
  claim number_of(image) == @number and image.get(8) == @retired

  // Whatever a cut leaves of it, sound or dormant, uses up none of the reserve.
  claim every left: List<u8> {
    if numbering.is_left_of(left, image, -1) {
      max(number_of(left), dormant_number_of(left)) <= max(@number, numbering.erased)
    }
  } by {
    if numbering.is_left_of(left, image, -1) { leaves_the_reserve(left, image) }
  }

  image.fill(erased_byte)
  numbering.store(edit image, @number)
  image[retired_at] = @retired
  current.encode(edit image[mapping_at..image.size - seal_size])
  blocks.seal(edit image, table_label)
}

proof fn leaves_the_reserve(left: [u8], whole: [u8]) {
  require numbering.is_stored_in(whole), numbering.is_left_of(left, whole, -1)
  claim max(number_of(left), dormant_number_of(left)) <= max(number_of(whole), numbering.erased)

  numbering.a_cut_spares_the_reserve(left, whole, -1)
  if blocks.after_mending(left, table_label) is some(mended) {
    prove every wrong: Int {
      if numbering.is_left_of(mended, whole, wrong) {
        number_of(mended) <= max(number_of(whole), numbering.erased)
      }
    }
  }
}

fn Mirror.next_block(self) -> TableBlock? {
  claim if result is some(block) { @newest != block } else { @blocks_left() < 2 }

  for block in 0..table_block_count {
    if @newest != block and (@retired & bit(block)) == 0 { return block }
  }

  none
}

// Retires the block if the copy can't be written there.
fn Mirror.write_copy(edit self, block: TableBlock, image: [u8], edit read_back: [u8]) -> Bool {
  proved require @newest != block, read_back.size == image.size
  claim before Flash.erase(target) { target == block }
  claim @newest == if succeeds and result { some(block) } else { old @newest }
  claim if succeeds { result == (blocks.write(block) returned true) }
  claim if succeeds and not result {
    Flash.is_marked_bad(block) returned true or blocks.write(block) returned false
  }

  claim @retired
    == if succeeds and not result { old @retired | (u8(1) << block) } else { old @retired }

  // Copies are much alike. So if an erase was ignored, a cut program could mend a spoiled one, and
  // a restart would take it.
  is_written = not Flash.is_marked_bad(block)
    and blocks.write(block, image, edit read_back, checks_erase: true)
  if is_written { @newest = block } else { @retired |= bit(block) }
  is_written
}

fn bit(block: TableBlock) -> u8 { u8(1) << block }

// It has taken this mapping from a sound copy with the highest number. It's complete just if
// another has that number too, and no dormant copy has one as high.
pub spec fn Mirror.has_chosen(self, found: Mapping, chip: Snapshot) -> Bool {
  @newest is some(newest)
    and chip.is_newest(newest)
    and chip.copy_at(newest) == found
    and chip.at(newest).get(8) == @retired
    and chip.number_at(newest) <= @number
    and (if @is_complete { chip.number_at(newest) == @number })
    and @is_complete
      == (has_twin(chip, newest, table_block_count) and every block in 0..table_block_count {
        chip.dormant_number_at(block) < chip.number_at(newest)
      })
}

// What it knows is true of the chip: no copy is numbered higher than it knows, the newest
// block is sound, and if it's complete, that block has the highest number and agrees with
// `current`.
pub spec fn Mirror.is_in_step(self, chip: Snapshot, current: Mapping) -> Bool {
  @newest is some(newest)
    and chip.is_formatted()
    and chip.contents.size == current.chip_blocks()
    and (every block in 0..table_block_count {
      if chip.is_sound(block) { chip.number_at(block) <= @number }
    })
    and chip.copy_at(newest) is some(saved)
    and if @is_complete {
      chip.number_at(newest) == @number and saved.agrees_with(current)
    }
}

// The mapping in this block, if some restart could take it. Since a later save may erase any copy
// but the one that it takes for the newest, that's so of each sound copy that isn't older.
pub spec fn Mirror.candidate_at(self, chip: Snapshot, at: Int) -> Mapping? {
  if @newest is some(newest) and chip.number_at(at) >= chip.number_at(newest) {
    chip.copy_at(at)
  } else {
    none
  }
}
