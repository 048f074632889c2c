// Proves that acknowledged data survives, one call at a time. A `store` that succeeds makes the
// volume keep its bytes, and no later one of another block, and no restart, ends that. A `write` is
// just one `store`, unless it first has an update to finish.
//
// Nothing calls these functions. Each makes a real call, and its claims hold for any snapshots, so
// they hold for what the chip really had. A power cut is a call that fails.

part of badblocks

// What the volume knows about its table is true of the chip.
spec fn Volume.is_in_step(self, chip: Snapshot) -> Bool { @mirror.is_in_step(chip, @mapping) }

// The bytes are where the volume looks for this block, and where any restart would.
spec fn Volume.keeps(self, chip: Snapshot, block: Int, bytes: [u8]) -> Bool {
  @is_in_step(chip)
    and @mapping.place_of(block) is some(place)
    and blocks.holds(chip.at(place), block, bytes)
    and every at in 0..table_block_count {
      if @mirror.candidate_at(chip, at) is some(saved) { saved.place_of(block) == place }
    }
}

// Reading this block could return these bytes, now or after a restart.
spec fn Volume.may_return(self, chip: Snapshot, block: Int, bytes: [u8]) -> Bool {
  opaque
  chip.leads_to(@mapping, block, bytes) or any at in 0..table_block_count {
    @mirror.candidate_at(chip, at) is some(saved) and chip.leads_to(saved, block, bytes)
  }
}

// The chip had no table, and the calls so far may have brought it to `later`.
spec fn began_new(earlier: Snapshot, later: Snapshot) -> Bool {
  not earlier.has_table() and earlier.has_its_size() and earlier.may_become(later)
}

internal fn a_format_leaves_a_table(
  spares: Size,
  update_limit: Size,
  old_data: OldData,
  earlier: Snapshot,
  later: Snapshot,
) -> Volume fails Problem | PowerCut uses flash.Flash {
  claim if succeeds and began_new(earlier, later) { result.is_in_step(later) } by {
    // Every sound copy is one of the format's own, and the last of those was read back.
    prove every at in 0..table_block_count {
      if later.is_sound(at) { Flash.program(at, later.at(at)) called }
    }

    prove result.mirror.newest is some(at) and Flash.program(at, later.at(at)) called
    starts_in_step(result, later)
  }

  make_volume(spares, update_limit, old_data)
}

proof fn starts_in_step(volume: Volume, chip: Snapshot) {
  require volume.mapping.chip_blocks() == chip.contents.size
  require every at in 0..table_block_count {
    if chip.is_sound(at) {
      is_copy_of(chip.at(at), volume.mapping) and chip.number_at(at) <= volume.mirror.number
    }
  }

  require volume.mirror.newest is some(at)
    and not chip.marked.has(at)
    and is_copy_of(chip.at(at), volume.mapping)
    and chip.number_at(at) == volume.mirror.number
  claim volume.is_in_step(chip)
}

// If a format fails or is cut short, any table that it leaves is one that a restart can go on from.
internal fn a_failed_format_is_harmless(
  spares: Size,
  update_limit: Size,
  old_data: OldData,
  earlier: Snapshot,
  later: Snapshot,
) -> Volume fails Problem | PowerCut uses flash.Flash {
  claim if fails and began_new(earlier, later) and later.has_table() { later.is_formatted() } by {
    prove every at in 0..table_block_count {
      if later.is_sound(at) { Flash.program(at, later.at(at)) called }
    }

    prove every saved: Mapping, copies: Mirror {
      if has_written_first_table(saved, copies) {
        every at in 0..table_block_count {
          if later.is_sound(at) { later.copy_at(at) == saved }
        }
      }
    }
  }

  make_volume(spares, update_limit, old_data)
}

// This is README.md's startup line. It erases and programs nothing until its reads have ruled out
// every chip that has a table or holds data.
internal fn startup_erases_no_data(spares: Size, update_limit: Size, chip: Snapshot) -> Volume
    fails Problem | PowerCut uses flash.Flash {
  claim before Flash.erase(_) {
    if chip.was_read() { chip.is_new() }
  }

  claim before Flash.program(_, _) {
    if chip.was_read() { chip.is_new() }
  }

  mount() catch Problem.no_table { format(spares, update_limit) }
}

internal fn a_store_keeps_data(
  edit volume: Volume,
  block: Size,
  bytes: [u8],
  checks_erase: Bool,
  earlier: Snapshot,
  later: Snapshot,
) fails Problem | PowerCut uses flash.Flash {
  require block < volume.mapping.block_count(), bytes.size == volume.block_size()

  // However it ends, the chip still has a table, and the volume is still in step with it.
  claim if (old volume).is_in_step(earlier) and earlier.may_become(later) {
    volume.is_in_step(later)
  } by {
    stays_in_step(old volume, volume, earlier, later, volume.midway_number())
  }

  // What it acknowledges is kept.
  claim if succeeds and (old volume).is_in_step(earlier) and earlier.may_become(later) {
    volume.keeps(later, block, bytes)
  }

  // However it ends, so is whatever any other block had.
  claim every other: Int, kept: List<u8> {
    if other != block and (old volume).keeps(earlier, other, kept) and earlier.may_become(later) {
      volume.keeps(later, other, kept)
    }
  } by {
    keeps_other_block(old volume, volume, earlier, later, volume.midway_number(), other, kept)
  }

  // However it ends, the only new thing that a block may return is these bytes, from this block.
  claim if (old volume).is_in_step(earlier) and earlier.may_become(later) {
    every other: Int, found: List<u8> {
      if volume.may_return(later, other, found) {
        (old volume).may_return(earlier, other, found) or (other == block and found == bytes)
      }
    }
  } by {
    adds_no_garbage(old volume, volume, earlier, later, volume.midway_number(), block, bytes)
  }

  store_between(edit volume, block, block, bytes, checks_erase, earlier, later)
}

// The volume has its blocks where this mapping does, or some restart could.
spec fn Volume.may_use(self, chip: Snapshot, used: Mapping) -> Bool {
  used == @mapping or any at in 0..table_block_count { @mirror.candidate_at(chip, at) == used }
}

// This is the step that atomicity.stet's histories are made of. Whichever mapping is used
// afterward, its blocks are one write on from those of a mapping that could be used before.
internal fn a_store_is_one_write(
  edit volume: Volume,
  block: Size,
  label: BlockCount,
  bytes: [u8],
  checks_erase: Bool,
  earlier: Snapshot,
  later: Snapshot,
) fails Problem | PowerCut uses flash.Flash {
  spec was = old volume
  require block < volume.mapping.block_count(), bytes.size == volume.block_size()
  claim if was.is_in_step(earlier) and earlier.may_become(later) { volume.is_in_step(later) } by {
    stays_in_step(was, volume, earlier, later, volume.midway_number())
  }

  claim every used: Mapping {
    write = Write { block, label, bytes, is_acknowledged: succeeds }
    if was.is_in_step(earlier) and earlier.may_become(later) and volume.may_use(later, used) {
      write.leads(earlier, was.mapping, later, used)
        or (was.may_use(earlier, used) and write.leads(earlier, used, later, used))
    }
  } by {
    write = Write { block, label, bytes, is_acknowledged: succeeds }
    if was.is_in_step(earlier) and earlier.may_become(later) and volume.may_use(later, used) {
      is_one_write(was, volume, earlier, later, volume.midway_number(), write, used)
    }
  }

  store_between(edit volume, block, label, bytes, checks_erase, earlier, later)
}

// An unchanged `write_if_changed` may save the table outside any `store`. However that ends, it
// changes no other block, and once it succeeds, a restart has every block where the volume does.
internal fn a_table_save_keeps_data(edit volume: Volume, earlier: Snapshot, later: Snapshot)
    fails Problem | PowerCut uses flash.Flash {
  spec was = old volume
  claim if was.is_in_step(earlier) and earlier.may_become(later) { volume.is_in_step(later) } by {
    stays_in_step(was, volume, earlier, later, volume.mirror.number)
  }

  claim every block: Int, kept: List<u8> {
    if was.is_in_step(earlier) and earlier.may_become(later) and was.keeps(earlier, block, kept) {
      volume.keeps(later, block, kept)
    }
  } by {
    keeps_other_block(was, volume, earlier, later, volume.mirror.number, block, kept)
  }

  claim every block: Int, bytes: List<u8> {
    if was.is_in_step(earlier)
        and earlier.may_become(later)
        and succeeds
        and earlier.leads_to(was.mapping, block, bytes) {
      volume.keeps(later, block, bytes)
    }
  }

  save_table_between(edit volume, earlier, later)
}

internal proof fn what_is_kept_is_stored(volume: Volume, chip: Snapshot, block: Int, bytes: [u8]) {
  claim if volume.is_in_step(chip) { chip.is_formatted() }
  claim if volume.keeps(chip, block, bytes) { chip.stores(block, bytes) }
  claim every found: List<u8> {
    if volume.keeps(chip, block, bytes) and volume.may_return(chip, block, found) { found == bytes }
  }
}

internal fn a_restart_keeps_data(chip: Snapshot) -> Volume fails Problem | PowerCut
    uses flash.Flash {
  claim if chip.is_formatted() and chip.was_read() {
    fails PowerCut(_) or (succeeds and result.is_in_step(chip))
  }

  claim every block: Int, bytes: List<u8> {
    if succeeds and chip.stores(block, bytes) and chip.was_read() {
      result.keeps(chip, block, bytes)
    }
  }

  // It brings back nothing that the volume before it couldn't have returned.
  claim every previous: Volume, block: Int, bytes: List<u8> {
    if succeeds
        and previous.is_in_step(chip)
        and chip.was_read()
        and result.may_return(chip, block, bytes) {
      previous.may_return(chip, block, bytes)
    }
  }

  mount()
}

internal fn a_read_returns_what_is_kept(volume: Volume, block: Int, chip: Snapshot) -> List<u8>
    fails Problem | PowerCut uses flash.Flash {
  spec is_in_place = 0 <= block < volume.block_count() and not volume.is_unfinished(block)

  claim every kept: List<u8> {
    if is_in_place and volume.keeps(chip, block, kept) and chip.was_read() {
      fails PowerCut(_) or (succeeds and result == kept)
    }
  }

  claim if is_in_place and succeeds and chip.was_read() { volume.may_return(chip, block, result) }

  volume.read(block)
}
