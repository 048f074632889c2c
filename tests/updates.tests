// What an update does, costs and refuses while the power stays on. update_cuts.tests cuts it.

import badblocks { Change, format, mount }
import badblocks/flash { Flash }
import badblocks/simulated { Chip, Defect }
import ./helpers {
  Reading, chip_contents, cost_since, cost_so_far, filled, meter_chip, reading, readings,
  table_erases,
}
import ./payment { all_new, all_old, outcome, the_update, written_volume }

with Flash = Chip.new(meter_chip)

test "an update takes 2k + 2 erases, and uses no spare and no table block" {
  var volume = written_volume()
  earlier = cost_so_far()
  volume.update(the_update())
  expect cost_since(earlier).erases <= 8
  expect outcome(volume) == all_new() and outcome(mount()) == all_new()
  expect mount().update_limit() == 3

  for _ in 0..1000 { volume.update(the_update()) }
  expect volume.spares_left() == 10 and table_erases() == 2
}

test "an update of any size costs that, before or after a restart" {
  count = each(1..=8)
  var volume = format(10, update_limit: 8)
  for round in 0..3 {
    earlier = cost_so_far()
    volume.update(List.filled_by(count, block => Change { block, bytes: filled(round + block) }))
    expect cost_since(earlier).erases <= 2 * count + 2
    if round == 1 { volume = mount() }
    for block in 0..count { expect volume.read(block) == filled(round + block) }
  }
}

test "after an update, a write and a read cost no more than usual" {
  var volume = written_volume()
  volume.update(the_update())
  if each(false, true) { Flash.decay(50) }
  if each(true, false) { volume = mount() }
  Flash.cut_power_after(3 + 1)
  volume.write(0, filled(21))
  expect volume.read(0) == filled(21)
}

test "after an update, one decayed block harms at most one of its blocks" {
  var volume = written_volume()
  volume.update(the_update())
  earlier = readings(volume)
  expect earlier.all(found => found is not :mixed(_))
  decayed = each(0..64)
  Flash.decay(decayed)
  volume = mount()
  for block, was in earlier {
    expected: Reading = if volume.physical_block(block) == decayed { :damaged } else { was }
    expect reading(volume, block) == expected
  }
}

test "an update replaces any block that fails" {
  var volume = written_volume()
  Flash.set_defect(each(0..64), each(Defect.all))
  for _ in 0..2 {
    volume.update(the_update())
    expect outcome(volume) == all_new() and outcome(mount()) == all_new()
  }
}

test "the journal's blocks are replaced if they arrive bad" {
  for place in 50..54 { Flash.mark_bad(place) }
  var volume = written_volume()
  volume.update(the_update())
  expect outcome(mount()) == all_new() and mount().spares_left() == 6
}

test "with no spare, an update fails whole, and other blocks can be written" {
  var volume = written_volume(spares: 0)
  Flash.set_defect(volume.physical_block(1), :program_tears)
  expect volume.update(the_update()) fails :out_of_spares
  for value in 6..8 {
    expect outcome(volume) == all_new()
    volume.write(5, filled(value))
    expect volume.write(0, filled(21)) fails :out_of_spares
    expect volume.update([Change { block: 5, bytes: filled(9) }]) fails :out_of_spares
    volume = mount()
    expect outcome(volume) == all_new() and volume.read(5) == filled(value)
  }
}

test "an update fails whole if the table can't be saved" {
  var volume = written_volume()
  Flash.set_defect(volume.physical_block(1), :program_tears)
  for place in 1..8 { Flash.set_defect(place, :erase_fails) }
  expect volume.update(the_update()) fails :table_not_saved
  expect outcome(volume) == all_new() and outcome(mount()) == all_new()
}

test "an update is refused for the first reason that applies, and touches nothing" {
  var volume = written_volume()
  earlier = chip_contents()
  whole = Change { block: 0, bytes: filled(9) }
  short = Change { block: 0, bytes: List.filled(511, u8(9)) }
  missing = Change { ..whole, block: each(99, 42, -1, 1 << 32) }

  // Any erase, program or read would fail.
  Flash.cut_power_after(0)
  expect volume.update([
    whole,
    Change { ..whole, block: 1 },
    Change { ..whole, block: 2 },
    missing,
  ]) fails :too_many_blocks
  expect volume.update([short, missing]) fails :no_such_block
  expect volume.update([whole, whole]) fails :repeated_block
  expect volume.update([whole, Change { ..whole, block: 1 }, whole]) fails :repeated_block
  expect volume.update([whole, short]) fails :wrong_size
  volume.update([])
  Flash.restore_power()
  expect chip_contents() == earlier and outcome(volume) == all_old()
}

test "with no limit, only an empty update succeeds" {
  var volume = format(10)
  expect volume.update([Change { block: 0, bytes: filled(9) }]) fails :too_many_blocks
  volume.update([])
}
