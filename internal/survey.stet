// Reads the table blocks, to find the copy that startup takes and any that are dormant.

part of mirror

pub data Survey {
  chosen: Chosen?,          // This is none if no copy is sound.
  highest_dormant: Number,  // This is 0 if no copy is dormant.
}

// A sound copy with the highest number.
pub data Chosen {
  block: TableBlock,
  number: Number,
  retired: u8,
  mapping: Mapping,
  has_twin: Bool = false,  // Whether another sound copy has the same number.
}

// Reads each table block that the factory hasn't marked, just once.
pub fn survey(chip_blocks: BlockCount, edit image: [u8]) -> Survey fails PowerCut {
  require image.size >= mapping_at + seal_size
  claim never uses Flash except [Flash.is_marked_bad, Flash.read]
  claim if succeeds and result.chosen is some(chosen) { has_room(image.size, chosen.mapping) }
  claim every chip: Snapshot {
    if succeeds and chip.was_read() and chip.contents.size == chip_blocks { result.describes(chip) }
  }

  claim every chip: Snapshot {
    if succeeds and chip.was_read() { result.has_numbers_from(chip) }
  }

  var chosen: Chosen? = none, highest_dormant: Number = 0
  for block in 0..min(table_block_count, chip_blocks) {
    invariant if chosen is some(best) { has_room(image.size, best.mapping) }
    invariant every chip: Snapshot {
      if chip.was_read() and chip.contents.size == chip_blocks { is_choice(chosen, chip, block) }
    }

    invariant every chip: Snapshot {
      if chip.was_read() { is_highest_dormant(highest_dormant, chip, block) }
    }

    invariant every chip: Snapshot {
      if chip.was_read() and chosen is some(best) { best.number == chip.number_at(best.block) }
    }

    if Flash.is_marked_bad(block) { continue }
    Flash.read(block, edit image)
    if blocks.is_sealed(image, table_label) {
      consider(edit chosen, block, image, chip_blocks)
    } else if dormant_number(image) is some(number) {
      highest_dormant = max(highest_dormant, number)
    }
  }

  Survey { chosen, highest_dormant }
}

// Chooses this sealed copy, if it's sound and has a higher number than any before it.
fn consider(edit chosen: Chosen?, block: TableBlock, image: [u8], chip_blocks: BlockCount) {
  require image.size >= mapping_at + seal_size

  number = numbering.load(image) else return
  stored = mapping.decode(image[mapping_at..image.size - seal_size], chip_blocks) else return
  if edit chosen is some(best) and best.number >= number {
    if best.number == number { best.has_twin = true }
  } else {
    chosen = Chosen { block, number, retired: image[retired_at], mapping: stored }
  }
}

// The number that a copy with no seal would have, if one bit's decay could mend it.
fn dormant_number(image: [u8]) -> Number? {
  require image.size >= mapping_at + seal_size

  numbering.load(try blocks.if_mended(image, table_label))
}

spec fn Survey.describes(self, chip: Snapshot) -> Bool {
  is_choice(@chosen, chip, table_block_count)
    and is_highest_dormant(@highest_dormant, chip, table_block_count)
}

spec fn Survey.has_numbers_from(self, chip: Snapshot) -> Bool {
  is_within_copies(@highest_dormant, chip)
    and if @chosen is some(chosen) { is_within_copies(chosen.number, chip) }
}

// It's the copy to take from the chip's first `seen` blocks, or none if none of those is sound.
spec fn is_choice(chosen: Chosen?, chip: Snapshot, seen: Int) -> Bool {
  best = chosen else return every block in 0..seen { not chip.is_sound(block) }
  best.block < seen
    and chip.copy_at(best.block) == best.mapping
    and chip.number_at(best.block) == best.number
    and chip.at(best.block).get(8) == best.retired
    and best.has_twin == has_twin(chip, best.block, seen)
    and every block in 0..seen {
      if chip.is_sound(block) { chip.number_at(block) <= best.number }
    }
}

spec fn has_twin(chip: Snapshot, newest: Int, seen: Int) -> Bool {
  any block in 0..seen {
    block != newest and chip.is_sound(block) and chip.number_at(block) == chip.number_at(newest)
  }
}

spec fn is_highest_dormant(number: Int, chip: Snapshot, seen: Int) -> Bool {
  covers_dormant_copies(number, chip, seen)
    and (number == 0 or any block in 0..seen { chip.dormant_number_at(block) == number })
}

// No dormant copy in the chip's first `seen` blocks has a higher number than this.
pub spec fn covers_dormant_copies(number: Int, chip: Snapshot, seen: Int) -> Bool {
  every block in 0..seen { chip.dormant_number_at(block) <= number }
}

spec fn is_within_copies(number: Int, chip: Snapshot) -> Bool {
  number == 0 or any block in 0..table_block_count {
    number == chip.number_at(block) or number == chip.dormant_number_at(block)
  }
}
