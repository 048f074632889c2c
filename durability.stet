// Proves that acknowledged data survives, one call at a time. A write that succeeds makes the
// volume keep its bytes, and no later write to another block, and no restart, ends that.
//
// Nothing calls these functions. Each makes a real call, and its claims hold for any snapshots, so
// they hold for what the chip really had. A power cut is a call that fails.

part of badblocks

// What the volume has recorded about its table is true of the chip.
spec fn Volume.is_in_step(self, chip: Snapshot) -> Bool { @mirror.is_in_step(chip, @mapping) }

// The bytes are where the volume looks for this block, and where any restart would.
spec fn Volume.keeps(self, chip: Snapshot, block: Int, bytes: [u8]) -> Bool {
  @is_in_step(chip)
    and @mapping.place_of(block) is some(place)
    and blocks.holds(chip.at(place), block, bytes)
    and @mirror.leads_to(chip, block, place)
}

internal fn a_format_leaves_a_table(spares: Size, earlier: Snapshot, later: Snapshot) -> Volume
    fails Problem | PowerCut uses flash.Flash {
  claim if succeeds
      and not earlier.has_table()
      and earlier.has_its_size()
      and earlier.may_become(later) {
    result.is_in_step(later)
  } by {
    prove every at in 0..table_block_count {
      if later.is_sound(at) {
        not earlier.is_sound(at) and Flash.program(at, later.at(at)) called
      }
    }

    prove every at in 0..table_block_count {
      if later.is_sound(at) {
        later.copy_at(at) == result.mapping and later.number_at(at) <= result.mirror.number
      }
    }

    prove result.mirror.newest is some(at)
      and Flash.program(at, later.at(at)) called
      and later.is_sound(at)
  }

  format(spares)
}

internal fn a_write_keeps_data(
  edit volume: Volume,
  block: Int,
  bytes: [u8],
  earlier: Snapshot,
  later: Snapshot,
) fails Problem | PowerCut uses flash.Flash {
  // However it ends, the chip still has a table, and the volume is still in step with it.
  claim if (old volume).is_in_step(earlier) and earlier.may_become(later) {
    volume.is_in_step(later)
  } by {
    stays_in_step(old volume, volume, earlier, later, volume.midway_number())
  }

  // What it acknowledges is kept.
  claim if succeeds and (old volume).is_in_step(earlier) and earlier.may_become(later) {
    volume.keeps(later, block, bytes)
  }

  // However it ends, so is whatever any other block had.
  claim every other: Int, kept: List<u8> {
    if other != block and (old volume).keeps(earlier, other, kept) and earlier.may_become(later) {
      volume.keeps(later, other, kept)
    }
  } by {
    keeps_other_block(old volume, volume, earlier, later, volume.midway_number(), other, kept)
  }

  write_between(edit volume, block, bytes, earlier, later)
}

internal proof fn what_is_kept_is_stored(volume: Volume, chip: Snapshot, block: Int, bytes: [u8]) {
  claim if volume.is_in_step(chip) { chip.is_formatted() }
  claim if volume.keeps(chip, block, bytes) { chip.stores(block, bytes) }
}

internal fn a_restart_keeps_data(chip: Snapshot) -> Volume fails Problem | PowerCut
    uses flash.Flash {
  claim if chip.is_formatted() and chip.was_read() {
    fails PowerCut(_) or (succeeds and result.is_in_step(chip))
  }

  claim every block: Int, bytes: List<u8> {
    if succeeds and chip.stores(block, bytes) and chip.was_read() {
      result.keeps(chip, block, bytes)
    }
  }

  mount()
}

internal fn a_read_returns_what_is_kept(volume: Volume, block: Int, chip: Snapshot) -> List<u8>
    fails Problem | PowerCut uses flash.Flash {
  claim every kept: List<u8> {
    if volume.keeps(chip, block, kept) and chip.was_read() {
      fails PowerCut(_) or (succeeds and result == kept)
    }
  }

  volume.read(block)
}
