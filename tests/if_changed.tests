// What `write_if_changed` answers and costs, when no earlier call has failed.

import badblocks { Change, Volume, format, mount }
import badblocks/flash { Flash, PowerCut }
import badblocks/simulated { Chip }
import ./helpers { Cost, cost_since, cost_so_far, filled, flip_bit, meter_chip, reading, stored_at }

with Flash = Chip.new(meter_chip)

// Block 0, at physical block 8, has 1s, and the rest are blank.
fn meter_volume(spares: Size = 10, update_limit: Size = 3) -> Volume {
  var volume = format(spares, update_limit)
  volume.write(0, filled(1))
  volume
}

test "the same contents take one read, and an ordinary write still rewrites them" {
  var volume = meter_volume(update_limit: each(3, 0))
  erases = Flash.erase_count(8)
  for done in 0..1000 {
    if done == 500 { volume = mount() }
    earlier = cost_so_far()
    expect volume.write_if_changed(0, filled(1)) == :unchanged
    expect cost_since(earlier) == Cost { reads: 1 }
  }

  volume.write(0, filled(1))
  expect Flash.erase_count(8) == erases + 1
}

test "new contents take a write and one more read" {
  var volume = meter_volume()
  earlier = cost_so_far()
  expect volume.write_if_changed(0, filled(2)) == :changed
  expect cost_since(earlier) == Cost { erases: 1, programs: 1, reads: 2 }
  expect volume.read(0) == filled(2)
  volume = mount()
  expect volume.read(0) == filled(2)
  expect volume.write_if_changed(0, filled(2)) == :unchanged
}

test "a change to any one byte is written" {
  var volume = meter_volume()
  for at in reverse 0..512 {
    volume.write(0, filled(2))
    var bytes = filled(2)
    bytes[at] = 3
    expect volume.write_if_changed(0, bytes) == :changed
    expect volume.read(0) == bytes
  }
}

test "contents with the same checksum aren't taken for the same" {
  var volume = meter_volume(), bytes = filled(0)
  volume.write(0, bytes)
  seal = copy stored_at(8)[512..]
  bytes[..5].copy_from([107, 72, 10, 234, 1])
  expect volume.write_if_changed(0, bytes) == :changed
  expect volume.read(0) == bytes and stored_at(8)[512..] == seal
}

test "a blank block counts as changed, even by the bytes of an erased one" {
  var volume = meter_volume()
  expect volume.write_if_changed(2, filled(255)) == :changed
  expect volume.read(2) == filled(255)
}

test "a damaged block counts as changed, even if only its seal is wrong" {
  var volume = meter_volume()
  flip_bit(8, 8 * each(512..520))
  expect volume.read(0) fails :damaged
  expect volume.write_if_changed(0, filled(1)) == :changed
  expect volume.read(0) == filled(1)
}

test "a block that won't erase is replaced only when it changes" {
  var volume = meter_volume()
  Flash.set_defect(8, :erase_fails)
  expect volume.write_if_changed(0, filled(1)) == :unchanged and volume.spares_left() == 10
  expect volume.write_if_changed(0, filled(2)) == :changed and volume.spares_left() == 9
  volume = mount()
  expect volume.physical_block(0) == 54 and volume.read(0) == filled(2)
  expect volume.write_if_changed(0, filled(2)) == :unchanged
}

test "with no spare, a block that won't erase fails only when it changes" {
  var volume = meter_volume(spares: 0)
  Flash.set_defect(8, :erase_fails)
  expect volume.write_if_changed(0, filled(1)) == :unchanged
  expect volume.write_if_changed(0, filled(2)) fails :out_of_spares
}

test "a power cut can spoil a block only if it has changed" {
  (value, points) = each((1, 1), (2, 4))
  with Flash = Chip.new(meter_chip, seed: each(0..20)) {
    var volume = meter_volume()
    Flash.cut_power_after(each(0..points))
    expect volume.write_if_changed(0, filled(value)) fails PowerCut {}
    Flash.restore_power()
    volume = mount()
    found = reading(volume, 0)
    expect found == :all(1) or (value == 2 and found is :all(2) | :blank | :damaged)
    for block in 1..42 { expect reading(volume, block) == :blank }
  }
}

test "a block that an update wrote is compared like any other" {
  var volume = meter_volume()
  volume.update([Change { block: 0, bytes: filled(11) }, Change { block: 1, bytes: filled(12) }])
  earlier = cost_so_far()
  expect volume.write_if_changed(1, filled(12)) == :unchanged
  expect cost_since(earlier) == Cost { reads: 1 }
  expect volume.write_if_changed(0, filled(1)) == :changed
  volume = mount()
  expect volume.read(0) == filled(1) and volume.read(1) == filled(12)
}

test "a bad block number or size is refused in that order, and touches nothing" {
  var volume = meter_volume()
  earlier = cost_so_far()
  short = List.filled(511, u8(1))
  for block in [42, -1] {
    expect volume.write_if_changed(block, short) fails :no_such_block
  }

  expect volume.write_if_changed(0, short) fails :wrong_size
  expect volume.write_if_changed(0, List.filled(513, u8(1))) fails :wrong_size
  expect cost_since(earlier) == Cost {}
}
