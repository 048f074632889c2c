// Tries what the small chip can't show: large blocks, large block numbers and large pools.

import badblocks { Change, format, mount, reformat }
import sim
import badblocks/flash { Flash, Geometry, PowerCut }
import badblocks/simulated { Chip }
import ./helpers { pattern, stored_at }

const large_blocks = Geometry { block_count: 16, block_size: 520 }
const many_blocks = Geometry { block_count: 66_000, block_size: 64 }

test "a block of any size reads back whole, by either call" {
  block_size = each(65, 520, 4096, 70_001)
  with Flash = Chip.new(Geometry { block_count: 16, block_size }) {
    written = pattern(7)
    var volume = format(4), bytes = List.filled(written.size, u8(0))
    volume.write(2, written)

    volume = mount()
    volume.read_into(2, edit bytes)
    expect volume.read(2) == written and bytes == written
  }
}

test "write_if_changed compares the whole of a block of any size, at any number" {
  (block_count, block_size) = each((66_000, 64), (16, 65), (16, 70_001))
  with Flash = Chip.new(Geometry { block_count, block_size }) {
    var volume = format(4), bytes = pattern(7)
    last = volume.block_count() - 1
    for _ in 0..2 {
      expect volume.write_if_changed(last, bytes) == :changed
      expect volume.write_if_changed(last, bytes) == :unchanged
      expect mount().read(last) == bytes
      bytes[bytes.size - 1] ^= 1
    }
  }
}

// The test runner allocates for each call of the chip, so the count can't be 0.
test "write_if_changed allocates no more than the read and the write that it stands for" {
  with Flash = Chip.new(large_blocks) {
    var volume = format(4), buffer = pattern(0)
    (first, second) = (pattern(1), pattern(2))
    writing = sim.bytes_allocated(() => volume.write(2, first))
    reading = sim.bytes_allocated(() => volume.read_into(2, edit buffer))
    expect sim.bytes_allocated(() => { _ = volume.write_if_changed(2, first) }) <= reading
    expect sim.bytes_allocated(() => { _ = volume.write_if_changed(2, second) })
      <= reading + writing
  }
}

test "a large block that's wrong in any one byte is reported" with Flash = Chip.new(large_blocks) {
  var volume = format(4)
  for at in 0..volume.block_size() {
    volume.write(2, List.filled(512, u8(0xff)))
    var stray = List.filled(520, u8(0xff))
    stray[at] = 0xef
    expect Flash.program(volume.physical_block(2), stray)
    expect volume.read(2) fails :damaged
  }
}

test "a block past 65,535 keeps its spare after a restart" with Flash = Chip.new(many_blocks) {
  var volume = format(4)
  volume.write(5, pattern(1))
  Flash.set_defect(volume.physical_block(65_536 + 5), :erase_fails)
  volume.write(65_536 + 5, pattern(2))

  volume = mount()
  expect volume.read(5) == pattern(1) and volume.read(65_536 + 5) == pattern(2)
}

test "a block past 65,535 isn't mistaken for a lower one" with Flash = Chip.new(many_blocks) {
  var volume = format(4)
  volume.write(5, pattern(1))
  image = stored_at(volume.physical_block(5))
  expect Flash.program(volume.physical_block(65_536 + 5), image)
  expect volume.read(65_536 + 5) fails :damaged
}

test "formatting reaches the last block of a large chip" with Flash = Chip.new(many_blocks) {
  last_home = 66_000 - 4 - 1
  Flash.mark_bad(last_home)
  expect Flash.program(last_home - 1, [u8(0); 64])

  volume = format(4)
  expect volume.physical_block(volume.block_count() - 1) == last_home + 1
  expect volume.read(volume.block_count() - 2) fails :blank
}

test "data in the last block of a large chip is found, and can be given up" {
  with Flash = Chip.new(many_blocks) {
    var volume = format(0)
    last = volume.block_count() - 1
    volume.write(last, pattern(1))
    for block in [0, 1] { Flash.decay(block) }
    expect mount() fails :table_lost
    expect reformat(each(0, 4)).block_count() > 65_536
    for block in [0, 1] { Flash.decay(block) }
    expect mount() fails :no_table
  }
}

test "a restart picks up the largest update, whatever the size of the blocks or their numbers" {
  (block_count, block_size) = each((66_000, 64), (30, 65), (30, 70_001))
  with Flash = Chip.new(Geometry { block_count, block_size }) {
    var volume = format(4, update_limit: 8)
    last = volume.block_count() - 1
    changes = List.filled_by(8, at => Change { block: last - at, bytes: pattern(at) })

    // The cut comes as the first block is erased.
    Flash.cut_power_after(8 * 3 + 4 + 1)
    expect volume.update(changes) fails PowerCut {}
    Flash.restore_power()
    volume = mount()
    for change in changes { expect volume.read(change.block) == change.bytes }
    volume.update([Change { ..changes[0], block: 0 }])
    for change in changes { expect volume.read(change.block) == change.bytes }
  }
}

test "a limit doesn't shrink the largest pool" {
  with Flash = Chip.new(Geometry { block_count: 8 + 1 + 9 + 122, block_size: 520 }) {
    _ = format(122, update_limit: 8)
    expect mount().spares_left() == 122 and mount().update_limit() == 8
  }
}

// The sizes are those that the README gives.
test "the largest pool can be used to its last spare" {
  (block_size, spares) = each((520, 122), (4096, 1016))
  with Flash = Chip.new(Geometry { block_count: 8 + 3 + spares, block_size }) {
    expect format(spares + 1) fails :pool_too_large
    var volume = format(spares)
    for value in 0..spares {
      Flash.set_defect(volume.physical_block(value % 3), :erase_fails)
      volume.write(value % 3, pattern(value))
    }

    volume = mount()
    expect volume.spares_left() == 0
    for value in spares - 3..spares { expect volume.read(value % 3) == pattern(value) }
  }
}
