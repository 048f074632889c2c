import badblocks { Volume, format, mount, reformat }
import badblocks/flash { Flash, Geometry }
import badblocks/simulated { Chip, Defect }
import ./helpers { overwrite, pattern, small_chip, stored_at, table_erases }

with Flash = Chip.new(small_chip)

// Block n holds pattern(n).
fn filled_volume(spares: Size = 4) -> Volume {
  var volume = format(spares)
  for block in 0..volume.block_count() { volume.write(block, pattern(block)) }
  volume
}

fn expect_others_intact(edit volume: Volume, changed: Int) {
  for block in 0..volume.block_count() {
    if block != changed { expect volume.read(block) == pattern(block) }
  }
}

// An ignored erase does no harm to a block that's still blank.
fn soil(blocks: [Size]) {
  for block in blocks { _ = Flash.program(block, [u8(0); 64]) }
}

test "what's written reads back, before and after a restart" {
  var volume = format(4)
  expect volume.block_count() == 4 and volume.block_size() == 56
  expect volume.read(2) fails :blank
  volume.write(2, pattern(1))
  volume.write(2, pattern(2))
  expect volume.read(2) == pattern(2)

  volume = mount()
  expect volume.read(2) == pattern(2)
  expect volume.read(3) fails :blank
}

test "a read can fill the caller's buffer, which a failure leaves alone" {
  var volume = format(4), bytes = [u8(0); 56], short = [u8(0); 55]
  volume.write(2, pattern(2))
  volume.read_into(2, edit bytes)
  expect volume.read_into(3, edit bytes) fails :blank
  expect volume.read_into(2, edit short) fails :wrong_size
  expect bytes[..] == pattern(2)
}

test "a bad block number or size is refused, and changes nothing" {
  var volume = filled_volume()
  block = each(-1, 4, Int.max_value())
  expect volume.read(block) fails :no_such_block
  expect volume.write(block, pattern(9)) fails :no_such_block
  expect volume.write(0, List.filled(each(0, 55, 57), u8(1))) fails :wrong_size
  expect_others_intact(edit volume, -1)
}

test "a chip is formatted before it's mounted, and only once" {
  expect mount() fails :no_table
  _ = filled_volume()
  expect format(2) fails :already_formatted
  var volume = mount()
  expect_others_intact(edit volume, -1)
}

test "a pool has to leave a block for data, and fit in the table" {
  expect format(8) fails :pool_too_large
  expect format(7).block_count() == 1
  with Flash = Chip.new(Geometry { block_count: 100, block_size: 64 }) {
    expect format(9) fails :pool_too_large
    expect format(8).block_count() == 84
  }

  with Flash = Chip.new(Geometry { block_count: each(0, 3, 8), block_size: 64 }) {
    expect format(0) fails :pool_too_large
    expect mount() fails :no_table
  }
}

test "blocks that arrive bad are replaced, and never touched" {
  for block in [0, 9, 12] { Flash.mark_bad(block) }
  Flash.set_defect(11, :erase_fails)
  _ = filled_volume()
  var volume = mount()
  expect volume.physical_block(1) == 13 and volume.physical_block(3) == 14
  expect volume.spares_left() == 1 and volume.table_blocks_left() == 7
  expect_others_intact(edit volume, -1)
}

test "a chip with more bad blocks than spares isn't formatted" {
  for block in [8, 9] { Flash.mark_bad(block) }
  expect format(1) fails :out_of_spares
  expect mount() fails :no_table
  expect format(2).spares_left() == 0
}

test "formatting clears whatever noise the chip held" {
  soil([8, 9, 10, 11])
  Flash.set_defect(8, :erase_ignored)
  var volume = format(4)
  expect volume.read(each(0..4)) fails :blank
}

test "reformatting clears whatever the chip held" {
  _ = filled_volume()
  for block in [0, 1] { _ = Flash.erase(block) }
  Flash.set_defect(8, :erase_ignored)
  var volume = reformat(4)
  expect volume.read(each(0..4)) fails :blank
}

test "a block that fails is retired for good, and its contents go to a spare" {
  var volume = filled_volume()
  Flash.set_defect(9, each(Defect.all))
  volume.write(1, pattern(20))
  expect volume.read(1) == pattern(20) and volume.physical_block(1) == 12

  erases = Flash.erase_count(9)
  volume = mount()
  expect volume.read(1) == pattern(20)
  volume.write(1, pattern(21))
  expect Flash.erase_count(9) == erases
  expect_others_intact(edit volume, 1)
}

test "a spare that fails is replaced too, whether at once or later" {
  var volume = filled_volume()
  for block in [9, 12] { Flash.set_defect(block, :flipped_bit) }
  volume.write(1, pattern(20))
  Flash.set_defect(13, :program_tears)
  volume.write(1, pattern(21))
  volume = mount()
  expect volume.read(1) == pattern(21) and volume.physical_block(1) == 14
}

test "the table is rewritten only when a mapping changes" {
  _ = filled_volume()
  var volume = mount()
  for value in 0..50 { volume.write(value % 4, pattern(value)) }
  expect table_erases() == 2

  // Passing over a bad spare costs no save of its own.
  for block in [8, 12] { Flash.set_defect(block, :erase_fails) }
  for value in 0..50 { volume.write(value % 4, pattern(value)) }
  expect table_erases() == 4
}

test "a lost copy of the table is replaced by the next write, and not at startup" {
  _ = filled_volume()
  Flash.decay(each(0, 1))
  var volume = mount()
  expect table_erases() == 2
  for _ in 0..2 { volume.write(0, pattern(0)) }
  expect table_erases() == 4
}

test "with no good spare, a write fails openly, and other blocks still work" {
  var volume = filled_volume()
  soil([12, 13, 14, 15])
  defect = each(Defect.all)
  for block in [9, 12, 13, 14, 15] { Flash.set_defect(block, defect) }
  expect volume.write(1, pattern(20)) fails :out_of_spares
  expect volume.write(1, pattern(21)) fails :out_of_spares
  expect volume.spares_left() == 0 and table_erases() == 2
  volume.write(2, pattern(2))
  expect_others_intact(edit volume, 1)
  volume = mount()
  expect_others_intact(edit volume, 1)
}

test "if the table can't be saved, writes fail openly, and other blocks stay readable" {
  var volume = filled_volume()
  soil([2, 3, 4, 5, 6, 7])
  defect = each(Defect.all)
  for block in [1, 2, 3, 4, 5, 6, 7, 9] { Flash.set_defect(block, defect) }
  expect volume.write(1, pattern(20)) fails :table_not_saved
  expect volume.write(2, pattern(21)) fails :table_not_saved
  expect volume.table_blocks_left() == 1
  expect_others_intact(edit volume, 1)
  volume = mount()
  expect_others_intact(edit volume, 1)
}

// The table blocks keep the new mapping though they report failure. So a second write to the old
// block, which has recovered, would be lost at the next restart.
test "a save that only seemed to fail can't hide a later write" {
  var volume = filled_volume()
  for block in [0, 1, 2, 3, 4, 5, 6, 7, 9] { Flash.set_defect(block, :false_alarm) }
  expect volume.write(1, pattern(20)) fails :table_not_saved
  Flash.set_defect(9, none)
  expect volume.write(1, pattern(21)) fails :table_not_saved
  volume = mount()
  expect volume.read(1) == pattern(20)
}

test "decayed data is reported, and can be written over" {
  var volume = filled_volume()
  Flash.decay(volume.physical_block(2))
  expect volume.read(2) fails :damaged
  volume.write(2, pattern(2))
  expect_others_intact(edit volume, -1)
}

test "a block that holds another block's data is reported" {
  var volume = filled_volume()
  overwrite(9, stored_at(each(0, 8)))
  expect volume.read(1) fails :damaged
}

test "a chip with room for just one copy of the table isn't formatted" {
  for block in 1..8 { Flash.mark_bad(block) }
  expect format(4) fails :table_not_saved
}
