// Formats a chip with room for updates.

import badblocks { format, mount, reformat }
import codec
import badblocks/flash { Flash }
import badblocks/simulated { Chip }
import ./helpers { chip_contents, meter_chip, pattern }

with Flash = Chip.new(meter_chip)

test "a limit costs that many blocks and one more, and survives a restart" {
  limit = each(1..=8)
  formatted = if each(true, false) { format(10, limit) } else { reformat(10, limit) }
  expect formatted.update_limit() == limit and formatted.block_count() == 45 - limit

  var volume = mount()
  expect volume.update_limit() == limit and volume.block_count() == 45 - limit
  expect volume.spares_left() == 10
  expect volume.read(45 - limit) fails :no_such_block
  expect volume.write(45 - limit, pattern(1)) fails :no_such_block
}

test "a limit above 8 is refused before anything else" {
  limit = each(9, 1 << 40)
  expect format(each(10, 200), limit) fails :too_many_blocks
  expect mount() fails :no_table
  _ = format(10)
  expect format(10, limit) fails :too_many_blocks
  expect reformat(200, limit) fails :too_many_blocks
}

test "a limit has to leave a block for data" {
  expect format(52, update_limit: 3) fails :pool_too_large
  expect format(51, update_limit: 3).block_count() == 1
}

// The version before updates wrote these bytes.
test "with no limit, the chip holds what it did before there were updates" {
  expect format(10).block_count() == 46 and mount().update_limit() == 0
  table = "0100000000000000" + "00ffffff" + "2e0000000a00000000000000" + "ff".repeat(488)
  for place, image in chip_contents() {
    expect codec.hex(image) == if place < 2 { table + "b17adbba8c3b9c0b" } else { "ff".repeat(520) }
  }
}
