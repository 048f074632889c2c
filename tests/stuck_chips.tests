// What a cut erase leaves of a table mustn't stop a chip from being written or formatted. The chips
// here have sizes at which such a leftover happens to be one bit from a good checksum.

import badblocks { Change, Problem, Volume, format, mount, reformat }
import badblocks/flash { Flash, Geometry, erased_byte }
import badblocks/simulated { Chip, Defect }
import ./helpers { Cuts, expect_ordinary_costs, filled, flip_bit, overwrite, reading }

data Layout { geometry: Geometry, spares: Size, limit: Size }

fn layout(block_count: Size, block_size: Size, spares: Size, limit: Size) -> Layout {
  Layout { geometry: Geometry { block_count, block_size }, spares, limit }
}

const usual = layout(304, 4096, spares: 88, limit: 7)

// Formats the chip, and writes block 0 with 1s.
fn start(shape: Layout) -> Volume {
  var volume = format(shape.spares, shape.limit)
  volume.write(0, filled(1))
  volume
}

fn restart_and_write(value: u8) {
  var volume = mount()
  volume.write(0, filled(value))
}

fn erase_first(count: Size, place: Size) { overwrite(place, List.filled(count, erased_byte)) }

test "a chip can be written and updated after a cut at any point in a remapping" {
  set_time_limit(120s)
  shape = each(usual, layout(2295, 520, 95, 4), layout(27, 131_072, 3, 2))
  seed = each(0..20)
  var cuts = Cuts {}
  while not cuts.is_finished {
    var chip = Chip.new(shape.geometry, seed: seed)
    var volume = with Flash = edit chip { start(shape) }
    chip.set_defect(9, :erase_fails)
    cuts.cut_next(edit chip, (edit cut) => with Flash = edit cut { volume.write(1, filled(1)) })
    with Flash = edit chip {
      volume = mount()
      volume.write(0, filled(2))
      volume.update([2, 3].map(block => Change { block, bytes: filled(3) }))

      volume = mount()
      for (block, value) in [(0, 2), (2, 3), (3, 3)] {
        expect reading(volume, block) == :all(u8(value))
      }

      expect volume.table_blocks_left() == 8
    }
  }
}

test "a chip can be formatted after a cut reformat" {
  set_time_limit(120s)
  var lost = Chip.new(usual.geometry, seed: each(0..20))
  with Flash = edit lost { _ = start(usual) }
  for place in [0, 1] { lost.decay(place) }

  var cuts = Cuts { next: 500 }
  while not cuts.is_finished {
    var chip = copy lost
    cuts.cut_next(edit chip, (edit cut) => with Flash = edit cut {
      _ = reformat(usual.spares, usual.limit)
    })

    with Flash = edit chip {
      var volume = mount() catch e {
        match e {
          Problem(:no_table) => format(usual.spares, usual.limit)
          Problem(:table_lost) => reformat(usual.spares, usual.limit)
          else => fail e
        }
      }

      for block in [0, 199] { expect reading(volume, block) == :blank }
      volume.write(0, filled(2))
      expect reading(mount(), 0) == :all(2)
    }
  }
}

// All but the seal of one copy is erased, and block 0 is then found unchanged and given 2s.
fn after_half_erase(place: Size, defect: Defect?) -> Chip {
  var chip = Chip.new(usual.geometry)
  with Flash = edit chip {
    _ = start(usual)
    erase_first(4096 - 8, place)
  }

  chip.set_defect(place, defect)
  with Flash = edit chip {
    var volume = mount()
    expect reading(volume, 0) == :all(1)
    expect volume.write_if_changed(0, filled(1)) == :unchanged
    volume.write(0, filled(2))
  }

  chip
}

test "a half-erased copy of the table is replaced, even if it won't erase" {
  var chip = after_half_erase(each(0, 1), each(none, some(Defect.erase_fails)))
  chip.decay(each(0..8))
  with Flash = edit chip { expect reading(mount(), 0) == :all(2) }
}

test "once a half-erased copy has been replaced, later calls cost no more than usual" {
  with Flash = after_half_erase(0, :erase_fails) { expect_ordinary_costs(block: 0, value: 2) }
}

// Flips a bit of physical block 0, which otherwise won't erase.
fn flip_in_bad_copy(edit chip: Chip, bit: Size) {
  chip.set_defect(0, none)
  with Flash = edit chip { flip_bit(0, bit) }
  chip.set_defect(0, :erase_fails)
}

test "a decayed bit in a half-erased copy neither undoes a write nor stops write_if_changed" {
  set_time_limit(120s)
  var chip = after_half_erase(0, :erase_fails)
  first = each(0..32) * 1024
  for bit in first..first + 1024 {
    flip_in_bad_copy(edit chip, bit)
    with Flash = edit chip {
      var volume = mount()
      expect reading(volume, 0) == :all(2)
      expect volume.write_if_changed(0, filled(2)) == :unchanged
    }

    flip_in_bad_copy(edit chip, bit)
  }
}

test "a chip can be written after an erase that reached only a copy's first bytes" {
  set_time_limit(120s)
  shape = layout(20, 32_768, spares: 8, limit: 0)
  count = each(1..=24)
  var chip = Chip.new(shape.geometry)
  with Flash = edit chip { _ = start(shape) }
  for _ in 0..300 {
    chip.decay(1)
    with Flash = edit chip { restart_and_write(1) }
    with Flash = copy chip {
      erase_first(count, 0)
      restart_and_write(2)
      expect reading(mount(), 0) == :all(2)
    }
  }
}
