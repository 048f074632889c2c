// Makes a volume, by formatting a new chip or mounting one that has a table.

part of badblocks

// Opens a formatted chip, using the newest sound copy of its table. It only reads.
pub fn mount() -> Volume fails Problem | PowerCut uses flash.Flash {
  claim Flash.erase never called and Flash.program never called

  // If the chip has a sound copy, it takes the newest. If not, it says whether there's data.
  claim every chip: Snapshot {
    if chip.was_read() and not fails PowerCut(_) {
      if chip.has_table() {
        succeeds
          and result.mirror.has_chosen(result.mapping, chip)
          and mirror.covers_dormant_copies(result.mirror.number, chip, table_block_count)
      } else if chip.holds_data() {
        fails Problem.table_lost
      } else {
        fails Problem.no_table
      }
    }
  }

  // It picks up the journal, and so shows what any earlier volume's claims said a restart would.
  claim every history: History, previous: Volume, earlier: History {
    if succeeds
        and is_following(history)
        and previous.knows_journal(earlier)
        and previous.has_shape_of(result)
        and previous.now(earlier) == result.now(history) {
      result.knows_journal(history)
        and result.view(history).is_same_as(previous.restart_view(earlier))
        and result.restart_view(history).is_same_as(previous.restart_view(earlier))
    }
  }

  claim every history: History {
    if succeeds and is_following(history) { result.has_loaded_record(history) }
  }

  // It searches for data only if there's no table.
  claim before holds_data(_, _) { has_found_no_table() }

  claim (fails PowerCut) == (Flash.read failed PowerCut or Flash.is_marked_bad failed PowerCut)
  claim if succeeds {
    any Flash.geometry() returned geometry { result.block_size() == geometry.block_size - 8 }
  }

  geometry = Flash.geometry()
  var image = new_buffer(geometry.block_size)
  found = mirror.survey(geometry.block_count, edit image)
  copies = Mirror.after(found)
  chosen = take found.chosen else {
    fail if holds_data(geometry.block_count, edit image) { Problem.table_lost } else { :no_table }
  }

  var volume = Volume.of(take chosen.mapping, copies, image)
  volume.load_record()
  volume
}

// Makes an empty volume on a new chip, with this many blocks set aside as spares. Blocks that have
// arrived bad take theirs at once. If the power is cut, `mount` finds either the empty volume or no
// table. It refuses a chip that has a sound table or holds data.
//
// `update_limit` is the most blocks in one update, up to 8. A limit above 0 costs the volume that
// many blocks, and one more.
pub fn format(spares: Size, update_limit: Size = 0) -> Volume fails Problem | PowerCut
    uses flash.Flash {
  // It changes nothing until its reads have ruled out every chip that has a table or holds data.
  claim before Flash.erase(_) { has_seen_new_chip() }
  claim before Flash.program(_, _) { has_seen_new_chip() }

  make_volume(spares, update_limit, :keep)
}

// Like `format`, but it gives up the data on a chip that has lost its table. Once it has begun
// erasing, no volume returns that data, even if it fails or is cut short.
pub fn reformat(spares: Size, update_limit: Size = 0) -> Volume fails Problem | PowerCut
    uses flash.Flash {
  claim never fails Problem.table_lost
  claim before Flash.erase(_) { has_found_no_table() }

  // It programs nothing beyond the table's blocks, and never a block that won't erase.
  claim before Flash.program(target, _) { has_found_no_table() and target < table_block_count }
  claim before Flash.program(target, _) { blocks.is_seen_blank(target) }

  make_volume(spares, update_limit, :give_up)
}

// What to do about data that no table leads to.
internal type OldData = keep | give_up

fn make_volume(spares: Size, update_limit: Size, old_data: OldData) -> Volume
    fails Problem | PowerCut {
  // It changes nothing unless it has looked for a table and found none.
  claim before Flash.erase(_) { has_found_no_table() }
  claim before Flash.program(_, _) { has_found_no_table() }

  // Nor unless what it has read shows that there's no data to keep.
  claim before Flash.erase(_) { old_data is :give_up or has_seen_new_chip() }
  claim before Flash.program(_, _) { old_data is :give_up or has_seen_new_chip() }
  claim if fails Problem.table_lost { old_data is :keep and holds_data returned true }

  // No table is saved until every block that it leads to has been erased, and read back blank.
  claim before Mirror.save(_, saved, _, _) { has_erased(saved, saved.block_count()) }
  claim before Flash.program(target, _) { target < table_block_count }

  // Its table is numbered on from any dormant copy that it found, so no old one can outrank it.
  claim before Mirror.save(copies, _, _, _) {
    any mirror.survey(_, _) returned found {
      found.chosen is none and copies == Mirror.after(found)
    }
  }

  // From the rest, durability.stet proves what the chip then holds.
  claim never uses Flash except [
    blocks.write,
    blocks.erase,
    Flash.is_marked_bad,
    Flash.geometry,
    Flash.read,
  ]
  claim every target in 0..table_block_count { blocks.erase(target) never called }
  claim if fails {
    Flash.program never called
      or (any Mirror.save(left, saved, _, _) returned _ { has_written_first_table(saved, left) })
      or any Mirror.save(left, saved, _, _) failed _ { has_written_first_table(saved, left) }
  }

  claim (fails Problem.too_many_blocks) == (update_limit > 8)
  claim if succeeds {
    set_aside = if update_limit == 0 { 0 } else { update_limit + 1 }
    result.update_limit() == update_limit
      and result.mirror.is_complete
      and result.mirror.has_checked_newest()
      and has_written_first_table(result.mapping, result.mirror)
      and any Flash.geometry() returned geometry {
        result.block_count() + set_aside == geometry.block_count - 8 - spares
          and result.block_size() == geometry.block_size - 8
      }
  }

  limit = UpdateLimit.of(update_limit) else fail :too_many_blocks
  geometry = Flash.geometry()
  block_count = geometry.block_count - table_block_count - spares
  if block_count <= journal_size(limit) or spares > mirror.most_spares(geometry.block_size) {
    fail :pool_too_large
  }

  // A second format would destroy the data, and forget which blocks have been retired.
  var image = new_buffer(geometry.block_size)
  found = mirror.survey(geometry.block_count, edit image)
  if found.chosen is not none { fail :already_formatted }
  match old_data {
    :keep => if holds_data(geometry.block_count, edit image) { fail :table_lost }
    :give_up => clear_pool(table_block_count + block_count, geometry.block_count, edit image)
  }

  var volume = Volume.of(Mapping.new(block_count, spares, limit), Mirror.after(found), image)
  for block in 0..block_count {
    invariant Flash.program never called
    invariant has_erased(volume.mapping, block)

    if not volume.try_block(volume.mapping.find(block), :nothing) { volume.move(block, :nothing) }
  }

  // The table goes last, so that it never leads to a block that still has old data.
  volume.save_table()
  volume
}

// Erases the spares that aren't blank. The new table won't lead to them, but an old one would, and
// a cut erase can mend a copy that has decayed. A spare that fails here is tried again when needed.
fn clear_pool(first_spare: Size, chip_blocks: BlockCount, edit image: [u8]) {
  for place in first_spare..chip_blocks {
    if Flash.is_marked_bad(place) { continue }
    Flash.read(place, edit image)
    if not blocks.is_erased(image) { _ = blocks.erase(place, edit image) }
  }
}

spec fn has_found_no_table() -> Bool {
  any mirror.survey(_, _) returned found { found.chosen is none }
}

spec fn has_seen_new_chip() -> Bool {
  every chip: Snapshot {
    if chip.was_read() { chip.is_new() }
  }
}

// Where this mapping has each of its first `count` blocks, an erase has been checked.
spec fn has_erased(current: Mapping, count: Int) -> Bool {
  every block in 0..count {
    current.place_of(block) is some(place) and blocks.erase(place) returned true
  }
}

// All that has been programmed is copies of this mapping, which fills the chip.
spec fn has_written_first_table(saved: Mapping, copies: Mirror) -> Bool {
  mirror.has_written_copies(saved, 0, copies.number)
    and any Flash.geometry() returned geometry { saved.chip_blocks() == geometry.block_count }
}

// With no table to say which blocks are in use, this has to try them all.
fn holds_data(chip_blocks: BlockCount, edit image: [u8]) -> Bool {
  require image.size >= seal_size
  claim never uses Flash except [Flash.is_marked_bad, Flash.read]
  claim (fails PowerCut) == (Flash.read failed PowerCut or Flash.is_marked_bad failed PowerCut)
  claim every chip: Snapshot {
    if succeeds and chip.was_read() and chip.contents.size == chip_blocks {
      result == chip.holds_data()
    }
  }

  for place in table_block_count..chip_blocks {
    invariant every chip: Snapshot {
      if chip.was_read() {
        every seen in table_block_count..place { not chip.has_data_at(seen) }
      }
    }

    if Flash.is_marked_bad(place) { continue }
    Flash.read(place, edit image)
    if blocks.is_data(image) { return true }
  }

  false
}

fn new_buffer(size: BlockSize) -> List<u8> { List.filled(size, u8(0)) }
