// Gives `write_if_changed` the bytes that a block already reads as, after a call that failed.
// "Unchanged" is an acknowledgment, so a restart has to show them too.

import badblocks { Change, mount }
import badblocks/flash { Flash, PowerCut }
import badblocks/simulated { Chip }
import ./helpers { cost_since, cost_so_far, filled, meter_chip }
import ./payment { all_new, all_old, outcome, the_update, written_volume }

with Flash = Chip.new(meter_chip)

// The write fails at home, fills the spare at 54 in three operations, and saves the table in nine.
test "unchanged bytes in a spare are acknowledged only once the table leads to them" {
  with Flash = Chip.new(meter_chip, seed: each(0..20)) {
    var volume = written_volume()
    Flash.set_defect(8, :erase_fails)
    Flash.cut_power_after(each(4..13))
    expect volume.write(0, filled(21)) fails PowerCut {}
    Flash.restore_power()

    expect volume.write_if_changed(0, filled(21)) == :unchanged
    expect Flash.erase_count(54) == 1
    Flash.decay(each(0, 1))
    expect mount().read(0) == filled(21)
  }
}

test "unchanged bytes aren't acknowledged while the table can't be saved" {
  var volume = written_volume()
  for place in 0..=8 { Flash.set_defect(place, :erase_fails) }
  expect volume.write(0, filled(21)) fails :table_not_saved
  expect volume.read(0) == filled(21) and mount().read(0) == filled(1)

  earlier = cost_so_far()
  expect volume.write_if_changed(0, filled(21)) fails :table_not_saved
  expect cost_since(earlier).is_read_only()
}

test "a missing copy of the table is replaced just once, even for unchanged bytes" {
  _ = written_volume()
  Flash.decay(each(0, 1))
  var volume = mount()
  erases = Flash.erase_count(8)
  expect volume.write_if_changed(0, filled(1)) == :unchanged
  Flash.decay(each(0, 1))

  earlier = cost_so_far()
  expect volume.write_if_changed(0, filled(1)) == :unchanged
  expect cost_since(earlier).is_read_only() and Flash.erase_count(8) == erases
  expect mount().read(0) == filled(1)
}

test "after an update that's cut at any point, bytes are compared with what the volume shows" {
  with Flash = Chip.new(meter_chip, seed: each(0..20)) {
    var volume = written_volume()
    Flash.cut_power_after(each(0..29))
    expect volume.update(the_update()) fails PowerCut {}
    Flash.restore_power()
    if each(true, false) { volume = mount() }
    shown = outcome(volume)
    erases = Flash.erase_count(8)

    value = each(1, 11)
    is_same = shown[0] == :all(u8(value))
    expect volume.write_if_changed(0, filled(value)) == if is_same { :unchanged } else { :changed }
    if is_same { expect Flash.erase_count(8) == erases }
    expect outcome(mount()) == [:all(u8(value)), shown[1], shown[2]]

    earlier = cost_so_far()
    expect volume.write_if_changed(0, filled(value)) == :unchanged
    expect cost_since(earlier).is_read_only()

    // Finishing the update doesn't undo it either.
    volume = mount()
    volume.update([Change { block: 5, bytes: filled(6) }])
    expect outcome(mount()) == [:all(u8(value)), shown[1], shown[2]]
  }
}

// The update is cut as its record is read back, so only a restart would show it as new.
test "a cut as write_if_changed calls an update off leaves that update whole" {
  with Flash = Chip.new(meter_chip, seed: each(0..20)) {
    var volume = written_volume()
    Flash.cut_power_after(3 * 3 + 3)
    expect volume.update(the_update()) fails PowerCut {}
    Flash.cut_power_after(each(0..5))
    expect volume.write_if_changed(0, filled(1)) fails PowerCut {}
    Flash.restore_power()
    expect outcome(volume) == all_old() and [all_old(), all_new()].has(outcome(mount()))
  }
}

test "unchanged bytes aren't acknowledged while a record that won't erase would undo them" {
  var volume = written_volume(spares: 0)
  Flash.set_defect(60, :false_alarm)
  expect volume.update(the_update()) fails :out_of_spares
  Flash.set_defect(60, :erase_fails)
  expect outcome(volume) == all_old() and outcome(mount()) == all_new()
  expect volume.write_if_changed(0, filled(1)) fails :out_of_spares
  expect volume.write_if_changed(5, filled(5)) == :unchanged
}

test "what a stuck update shows counts as unchanged, and wears nothing" {
  var volume = written_volume(spares: 0)
  Flash.set_defect(volume.physical_block(1), :program_tears)
  expect volume.update(the_update()) fails :out_of_spares
  earlier = cost_so_far()
  for _ in 0..2 {
    for change in the_update() {
      expect volume.write_if_changed(change.block, change.bytes) == :unchanged
    }

    volume = mount()
  }

  expect cost_since(earlier).is_read_only() and outcome(volume) == all_new()
  expect volume.write_if_changed(0, filled(1)) fails :out_of_spares
}
