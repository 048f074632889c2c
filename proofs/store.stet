// The steps from the calls that `store` makes to what durability.stet claims of the chip.

part of badblocks

// Outside the table's blocks, it has touched only this block's place and unused spares, and has
// programmed only these bytes. If the block has moved, they've been checked in its new place.
spec fn Volume.has_written_only(self, was: Volume, block: Int, label: Int, bytes: [u8]) -> Bool {
  (every target: Int {
    if blocks.was_touched(target) {
      target < table_block_count or was.mapping.is_free_for(block, target)
    }
  })
    and (every target: Int, image: List<u8> {
      if Flash.program(target, image) called {
        target < table_block_count or blocks.holds(image, label, bytes)
      }
    })
    and if @mapping.place_of(block) is some(moved) and was.mapping.place_of(block) != moved {
      has_checked(moved, label, bytes)
    }
}

// It has kept a copy of the table, and has numbered any new ones in order. If the table wasn't
// complete, it has touched no data until a new copy was checked.
spec fn Volume.has_kept_table_safe(self, was: Volume) -> Bool {
  @mirror.has_kept_a_copy(was.mirror)
    and @has_written_tables(was, @midway_number())
    and (was.mirror.is_complete
      or has_found_decay()
      or @mirror.has_checked_newest()
      or every target: Int { target < table_block_count or not blocks.was_touched(target) })
}

// A store saves the table at most twice: the old mapping before its data, and the new one after.
// This is the highest number that the first of those used.
spec fn Volume.midway_number(self) -> Int {
  if last Volume.write_data(midway, _, _, _, _) returned _ {
    midway.mirror.number
  } else {
    @mirror.number
  }
}

// Since `was`, it has only programmed table blocks with copies that this allows.
spec fn Volume.has_written_tables(self, was: Volume, midway: Int) -> Bool {
  @has_numbers_in_order(was, midway) and every target in 0..table_block_count, image: List<u8> {
    if Flash.program(target, image) called { @may_write_table(was, midway, image) }
  }
}

spec fn Volume.has_numbers_in_order(self, was: Volume, midway: Int) -> Bool {
  was.mirror.number <= midway <= @mirror.number
    and if @mirror.is_complete and midway == @mirror.number { was.mapping.agrees_with(@mapping) }
}

spec fn Volume.may_write_table(self, was: Volume, midway: Int, image: [u8]) -> Bool {
  was.mirror.number < number_of(image) <= @mirror.number
    and if number_of(image) <= midway {
      is_copy_of(image, was.mapping)
    } else {
      is_copy_of(image, @mapping)
    }
}

// The same, and that it has kept a newest copy, in terms of the chip and not of calls.
spec fn Volume.has_changed_tables(
  self,
  was: Volume,
  earlier: Snapshot,
  later: Snapshot,
  midway: Int,
) -> Bool {
  opaque
  later.marked == earlier.marked
    and later.contents.size == earlier.contents.size
    and @mapping.chip_blocks() == was.mapping.chip_blocks()
    and @has_numbers_in_order(was, midway)
    and (every at in 0..table_block_count {
      if later.is_sound(at) {
        later.at(at) == earlier.at(at) or @may_write_table(was, midway, later.at(at))
      }
    })
    and @mirror.newest is some(newest)
    and ((@has_same_newest(was) and later.at(newest) == earlier.at(newest))
      or (not later.marked.has(newest)
        and @may_write_table(was, midway, later.at(newest))
        and if @mirror.is_complete { later.number_at(newest) == @mirror.number }))
}

spec fn Volume.has_same_newest(self, was: Volume) -> Bool {
  @mirror.newest == was.mirror.newest
    and if @mirror.is_complete {
      was.mirror.is_complete and @mirror.number == was.mirror.number
    }
}

// Each data block is as it was, has no seal or has these bytes, and a block moves only to those.
spec fn Volume.has_changed_data(
  self,
  was: Volume,
  earlier: Snapshot,
  later: Snapshot,
  block: Int,
  bytes: [u8],
) -> Bool {
  opaque
  (every place in table_block_count..later.contents.size {
    later.at(place) == earlier.at(place)
      or not blocks.has_any_seal(later.at(place))
      or blocks.holds(later.at(place), block, bytes)
  })
    and every other: Int {
      @mapping.place_of(other) == was.mapping.place_of(other)
        or (other == block and later.leads_to(@mapping, block, bytes))
    }
}

// The snapshots are of this volume's chip, before and after the calls so far.
spec fn Volume.is_between(self, earlier: Snapshot, later: Snapshot) -> Bool {
  @mirror.newest is not none
    and earlier.contents.size == @mapping.chip_blocks()
    and earlier.may_become(later)
}

// Restates Volume.store's claims about its calls as claims about the chip.
fn store_between(
  edit volume: Volume,
  block: Size,
  label: BlockCount,
  bytes: [u8],
  checks_erase: Bool,
  earlier: Snapshot,
  later: Snapshot,
) fails Problem | PowerCut uses flash.Flash {
  spec was = old volume
  require block < volume.mapping.block_count(), bytes.size == volume.block_size()

  claim if was.is_between(earlier, later) {
    volume.has_changed_tables(was, earlier, later, volume.midway_number())
  } by {
    prove every at in 0..table_block_count {
      if later.is_sound(at) {
        later.at(at) == earlier.at(at) or Flash.program(at, later.at(at)) called
      }
    }

    prove every at in 0..table_block_count {
      if Flash.program(at, later.at(at)) called {
        volume.may_write_table(was, volume.midway_number(), later.at(at))
      }
    }

    // The newest block was either left alone, or holds the copy that was last read back from it.
    if volume.mirror.newest is some(at) {
      prove may_leave(at, earlier.at(at), later.at(at))
      if volume.mirror.has_checked_newest() {
        prove last blocks.write(at, image, _) returned true and image == later.at(at)
      }
    }
  }

  claim every other: Int {
    if was.is_between(earlier, later)
        and other != block
        and was.mapping.place_of(other) is some(place) {
      volume.mapping.place_of(other) == place and later.at(place) == earlier.at(place)
    }
  } by {
    if other != block and was.mapping.place_of(other) is some(place) {
      prove not was.mapping.is_free_for(block, place)
    }
  }

  claim if was.is_between(earlier, later)
      and (succeeds or volume.mapping.place_of(block) != was.mapping.place_of(block)) {
    blocks.holds(later.at(volume.mapping.find(block)), label, bytes)
  }

  claim if succeeds { volume.mirror.is_complete }
  claim volume.mapping.has_layout_of(was.mapping)
  claim if was.is_between(earlier, later) and label == block {
    volume.has_changed_data(was, earlier, later, block, bytes)
  }

  // By the old mapping or the new one, it's one write.
  claim if was.is_between(earlier, later) {
    Write { block, label, bytes, is_acknowledged: succeeds }.leads(
      earlier, was.mapping, later, volume.mapping,
    )
  }

  claim if was.is_between(earlier, later) {
    Write { block, label, bytes, is_acknowledged: false }.leads(
      earlier, was.mapping, later, was.mapping,
    )
  } by {
    place = was.mapping.find(block)
    prove if Flash.program(place, later.at(place)) called {
      blocks.holds(later.at(place), label, bytes)
    }
  }

  // It changes no data until the old copies of an unfinished table have been outranked.
  claim if was.is_between(earlier, later) {
    was.mirror.is_complete
      or (volume.mirror.newest is some(at) and later.number_at(at) > was.mirror.number)
      or every place in table_block_count..later.contents.size {
        later.at(place) == earlier.at(place)
      }
  }

  volume.store(block, label, bytes, checks_erase)
}

// The same for a save of the table by itself.
fn save_table_between(edit volume: Volume, earlier: Snapshot, later: Snapshot)
    fails Problem | PowerCut uses flash.Flash {
  spec was = old volume
  claim volume.mapping == was.mapping
  claim if succeeds { volume.mirror.is_complete }
  claim if was.is_between(earlier, later) {
    every place in table_block_count..later.contents.size { later.at(place) == earlier.at(place) }
  }

  claim if was.is_between(earlier, later) {
    volume.has_changed_tables(was, earlier, later, volume.mirror.number)
  } by {
    prove every at in 0..table_block_count {
      if later.is_sound(at) {
        later.at(at) == earlier.at(at) or Flash.program(at, later.at(at)) called
      }
    }

    prove every at in 0..table_block_count {
      if Flash.program(at, later.at(at)) called {
        volume.may_write_table(was, volume.mirror.number, later.at(at))
      }
    }

    if volume.mirror.newest is some(at) { prove may_leave(at, earlier.at(at), later.at(at)) }
  }

  volume.save_table()
}

proof fn stays_in_step(
  was: Volume,
  volume: Volume,
  earlier: Snapshot,
  later: Snapshot,
  midway: Int,
) {
  require was.is_in_step(earlier), volume.has_changed_tables(was, earlier, later, midway)
  claim volume.is_in_step(later)
}

proof fn keeps_other_block(
  was: Volume,
  volume: Volume,
  earlier: Snapshot,
  later: Snapshot,
  midway: Int,
  other: Int,
  kept: [u8],
) {
  require was.keeps(earlier, other, kept), volume.has_changed_tables(was, earlier, later, midway)
  require was.mapping.place_of(other) is some(place)
    and volume.mapping.place_of(other) == place
    and later.at(place) == earlier.at(place)
  claim volume.keeps(later, other, kept)

  stays_in_step(was, volume, earlier, later, midway)
}

proof fn adds_no_garbage(
  was: Volume,
  volume: Volume,
  earlier: Snapshot,
  later: Snapshot,
  midway: Int,
  block: Int,
  bytes: [u8],
) {
  require was.is_in_step(earlier), volume.has_changed_tables(was, earlier, later, midway)
  require volume.has_changed_data(was, earlier, later, block, bytes)
  claim every other: Int, found: List<u8> {
    if volume.may_return(later, other, found) {
      was.may_return(earlier, other, found) or (other == block and found == bytes)
    }
  } by {
    was_there_or_is_new(was, volume, earlier, later, midway, block, bytes, other, found)
  }
}

proof fn was_there_or_is_new(
  was: Volume,
  volume: Volume,
  earlier: Snapshot,
  later: Snapshot,
  midway: Int,
  block: Int,
  bytes: [u8],
  other: Int,
  found: [u8],
) {
  require was.is_in_step(earlier), volume.has_changed_tables(was, earlier, later, midway)
  require volume.has_changed_data(was, earlier, later, block, bytes)
  require volume.may_return(later, other, found)
  claim was.may_return(earlier, other, found) or (other == block and found == bytes)

  if other == block and found == bytes { return }
  prove every saved: Mapping {
    if saved.chip_blocks() == later.contents.size and later.leads_to(saved, other, found) {
      earlier.leads_to(saved, other, found)
    }
  }

  // The volume's own mapping leads to nothing new.
  prove if later.leads_to(volume.mapping, other, found) {
    earlier.leads_to(was.mapping, other, found)
  }

  // Any table that a restart could take is one that this store saved, or one that it could have
  // taken before.
  prove every at in 0..table_block_count {
    if volume.mirror.candidate_at(later, at) is some(saved) {
      saved.chip_blocks() == later.contents.size
        and (saved == was.mapping
          or saved == volume.mapping
          or was.mirror.candidate_at(earlier, at) == saved)
    }
  }
}

proof fn is_one_write(
  was: Volume,
  volume: Volume,
  earlier: Snapshot,
  later: Snapshot,
  midway: Int,
  write: Write,
  used: Mapping,
) {
  require was.is_in_step(earlier), volume.has_changed_tables(was, earlier, later, midway)
  require volume.is_in_step(later), volume.may_use(later, used)
  require write.leads(earlier, was.mapping, later, volume.mapping)
  require if write.is_acknowledged {
    volume.mirror.is_complete
  } else {
    write.leads(earlier, was.mapping, later, was.mapping)
  }

  require was.mirror.is_complete
    or (volume.mirror.newest is some(at) and later.number_at(at) > was.mirror.number)
    or every place in table_block_count..later.contents.size {
      later.at(place) == earlier.at(place)
    }

  claim write.leads(earlier, was.mapping, later, used)
    or (was.may_use(earlier, used) and write.leads(earlier, used, later, used))

  if used.agrees_with(volume.mapping) { return }
  if used.agrees_with(was.mapping) { return }

  // It's a table from before, which this store hasn't outranked, so it has changed no data.
  prove every at in 0..table_block_count {
    if volume.mirror.candidate_at(later, at) == used {
      later.at(at) == earlier.at(at) and was.mirror.candidate_at(earlier, at) == used
    }
  }
}
