// Tells a chip that has lost its table from a new one.

import badblocks { Problem, Volume, format, mount, reformat }
import random
import badblocks/flash { Flash, Geometry, PowerCut }
import badblocks/simulated { Chip, Defect, Faults }
import ./helpers { chip_contents, meter_chip, overwrite, pattern, stored_at }

with Flash = Chip.new(meter_chip)

// A format reads every block, erases and reads each home, and writes two copies of the table.
const format_operations = 64 + 46 * 2 + 2 * 4

// A reformat doesn't read the homes before it erases them.
const reformat_operations = format_operations - 46

// As README.md shows.
fn start_up() -> Volume {
  mount() catch Problem.no_table { format(10) }
}

// Block 7 holds pattern(7), and both copies of the table have decayed.
fn chip_with_lost_table(seed: Int = 0) -> Chip {
  var chip = Chip.new(meter_chip, seed: seed)
  with Flash = edit chip {
    var volume = format(10)
    volume.write(7, pattern(7))
  }

  for block in [0, 1] { chip.decay(block) }
  chip
}

fn expect_blank(volume: Volume) {
  expect volume.block_count() == 46
  for block in 0..46 { expect volume.read(block) fails :blank }
}

test "startup leaves a chip alone if it has data and no table" with Flash = chip_with_lost_table() {
  earlier = chip_contents()
  expect start_up() fails :table_lost
  expect mount() fails :table_lost
  expect format(10) fails :table_lost
  expect format(200) fails :pool_too_large
  expect chip_contents() == earlier
}

test "data that's only in a spare counts" {
  var volume = format(10)
  Flash.set_defect(15, :erase_fails)
  volume.write(7, pattern(7))
  expect volume.physical_block(7) == 54
  for block in [0, 1] { Flash.decay(block) }
  expect mount() fails :table_lost
}

test "data that's only in a retired block counts" {
  var volume = format(10)
  volume.write(7, pattern(1))
  Flash.set_defect(15, :erase_fails)
  volume.write(7, pattern(2))
  for block in [0, 1, 54] { Flash.decay(block) }
  expect mount() fails :table_lost
}

test "a write counts in any block beyond the table's, unless it's marked or damaged" {
  var volume = format(10)
  block = each(0, 45)
  volume.write(block, List.filled(512, u8(each(0, 0xff))))
  image = stored_at(volume.physical_block(block))
  for place in 0..64 {
    var chip = Chip.new(meter_chip, seed: place)
    with Flash = edit chip {
      expect Flash.program(place, image)
      if place < 8 { expect mount() fails :no_table } else { expect mount() fails :table_lost }
    }

    var marked = copy chip
    marked.mark_bad(place)
    with Flash = edit marked { expect mount() fails :no_table }
    chip.decay(place)
    with Flash = edit chip { expect mount() fails :no_table }
  }
}

test "a chip that loses its table before any write counts as new" {
  _ = format(10)
  for block in [0, 1] { Flash.decay(block) }
  expect mount() fails :no_table
  expect_blank(format(10))
}

test "noise isn't data, and nor is a stray copy of a table" (seed: u8) {
  var rng = random.new(seed)
  table = with Flash = Chip.new(meter_chip) {
    _ = format(10)
    stored_at(0)
  }

  expect Flash.program(20, each(rng.bytes(520), List.filled(520, u8(0)), table))
  expect mount() fails :no_table
  expect_blank(format(10))
}

test "with a sound table, mount reads only the table's blocks" {
  _ = format(10)
  Flash.cut_power_after(8)
  _ = mount()
}

test "a cut in the search for data isn't taken for a new chip" with Flash = chip_with_lost_table() {
  earlier = chip_contents()
  for cut in 0..16 {
    Flash.cut_power_after(cut)
    expect start_up() fails PowerCut {}
    Flash.cut_power_after(cut)
    expect format(10) fails PowerCut {}
  }

  Flash.restore_power()
  expect chip_contents() == earlier
}

test "startup gives blank blocks, wherever a first format was cut" {
  seed = each(0..8)
  for cut in 0..=format_operations {
    with Flash = Chip.new(meter_chip, seed: seed * 1000 + cut) {
      Flash.cut_power_after(cut)
      if cut < format_operations { expect format(10) fails PowerCut {} } else { _ = format(10) }
      Flash.restore_power()
      expect_blank(start_up())
    }
  }
}

test "a first format that fails never leads to table_lost" (seed: u32) {
  with Flash = Chip.new(meter_chip, Faults { arrives_bad: 0.1, glitches: 0.2 }, seed) {
    _ = format(10) catch Problem(problem) { expect problem is :out_of_spares | :table_not_saved }
    _ = mount() catch Problem(problem) { expect problem == :no_table }
  }
}

test "reformat gives up the data, but only once" with Flash = chip_with_lost_table() {
  expect reformat(200) fails :pool_too_large
  expect mount() fails :table_lost
  var volume = reformat(10)
  expect_blank(volume)
  expect volume.spares_left() == 10

  volume = mount()
  volume.write(7, pattern(8))
  expect reformat(10) fails :already_formatted
  expect volume.read(7) == pattern(8) and mount().read(7) == pattern(8)
}

test "reformat works on a new chip too" { expect_blank(reformat(10)) }

test "a reformat that's cut at any point leaves blank blocks, or can be done again" {
  seed = each(0..8)
  for cut in 0..=reformat_operations {
    with Flash = chip_with_lost_table(seed * 1000 + cut) {
      Flash.cut_power_after(cut)
      if cut < reformat_operations {
        expect reformat(10) fails PowerCut {}
      } else {
        _ = reformat(10)
      }

      Flash.restore_power()
      volume = mount() catch Problem(problem) {
        expect problem is :table_lost | :no_table
        reformat(10)
      }

      expect_blank(volume)
    }
  }
}

// The old data is in homes, spares and retired blocks, and the new pool may have another size.
test "no volume returns the old data, however a reformat ends" (seed: u32) {
  var rng = random.new(seed)
  with Flash = Chip.new(Geometry { block_count: 24, block_size: 64 }, seed: seed) {
    var volume = format(8)
    for value in 0..24 {
      if rng.below(6) == 0 { Flash.set_defect(rng.between(8, 23), rng.choice(Defect.all)) }
      volume.write(value % 8, pattern(value)) catch :out_of_spares {}
    }

    for block in [0, 1] { Flash.decay(block) }
    for block in 0..rng.below(9) { Flash.set_defect(block, rng.choice(Defect.all)) }
    for _ in 0..4 {
      Flash.cut_power_after(rng.below(80))
      _ = reformat(rng.below(9)) catch _ {}
      Flash.restore_power()
      volume = mount() catch Problem(problem) {
        expect problem is :table_lost | :no_table
        continue
      }

      for block in 0..volume.block_count() { expect volume.read(block) fails :blank }
    }
  }
}

// A cut erase may leave any part of its work done, even just the bit that had decayed.
test "an old table that a cut reformat happens to mend leads to no data" {
  var volume = format(10), stray = [u8(0xff); 520]
  volume.write(3, pattern(3))
  for place in [15, 54] { Flash.set_defect(place, :erase_fails) }
  volume.write(7, pattern(7))
  expect volume.physical_block(7) == 55
  for place in [15, 54] { Flash.set_defect(place, none) }
  table = stored_at(0)
  stray[500] = 0xfe
  expect Flash.program(0, stray) and Flash.program(1, stray)

  erases = Flash.erase_count(0)
  var cut = 0
  while Flash.erase_count(0) == erases {
    Flash.cut_power_after(cut)
    expect reformat(10) fails PowerCut {}
    cut += 1
  }

  Flash.restore_power()
  overwrite(0, table)
  expect_blank(mount())
}

test "data that was given up in the pool doesn't count later" {
  var volume = format(10)
  Flash.set_defect(15, :erase_fails)
  Flash.mark_bad(54)
  volume.write(7, pattern(7))
  Flash.set_defect(15, none)
  for block in [0, 1] { Flash.decay(block) }
  expect reformat(10).spares_left() == 10
  for block in [0, 1] { Flash.decay(block) }
  expect mount() fails :no_table
}

test "reformat never programs a block that won't erase" with Flash = chip_with_lost_table() {
  earlier = chip_contents()
  Flash.set_defect(0, each(Defect.erase_fails, :erase_ignored))
  Flash.set_defect(15, each(Defect.erase_fails, :erase_ignored))
  expect_blank(reformat(10))
  expect stored_at(0) == earlier[0] and stored_at(15) == earlier[15]
}
