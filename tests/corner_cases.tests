// Pins just what happens where the spares, the table's blocks, its copies or its numbers run out,
// and what it costs to finish an update.

import badblocks { Change, Volume, format, mount }
import codec
import badblocks/flash { Flash, PowerCut }
import badblocks/simulated { Chip }
import ../internal/blocks
import ./helpers {
  cost_since, cost_so_far, filled, meter_chip, overwrite, reading, readings, stored_at,
}

// Blocks 0 and 1 have 1s, at physical blocks 8 and 9. With ten spares, the record is at 50, its
// slots follow, and the first spare is 54.
fn start(spares: Size = 10) -> Volume {
  var volume = format(spares, update_limit: 3)
  for block in [0, 1] { volume.write(block, filled(1)) }
  volume
}

fn both(value: Int) -> List<Change> { [0, 1].map(block => Change { block, bytes: filled(value) }) }

test "bad blocks that no table has noted are tried again after a restart" {
  with Flash = Chip.new(meter_chip, seed: each(0..20)) {
    var volume = start(spares: 2)
    for place in [8, 62, 63] { Flash.set_defect(place, :erase_fails) }
    expect volume.write(0, filled(2)) fails :out_of_spares
    expect volume.spares_left() == 0

    volume = mount()
    expect volume.spares_left() == 2 and reading(volume, 0) == :all(1)
    Flash.set_defect(8, none)
    volume.write(0, filled(2))
    expect volume.physical_block(0) == 8 and volume.spares_left() == 2
  }
}

test "a format that saves just one copy leaves an empty volume, which needs a second to write" {
  with Flash = Chip.new(meter_chip, seed: each(0..20)) {
    for place in 1..=7 { Flash.set_defect(place, :erase_fails) }
    expect format(10, update_limit: 3) fails :table_not_saved

    var volume = mount()
    expect reading(volume, 0) == :blank
    expect volume.write(0, filled(1)) fails :table_not_saved
    Flash.set_defect(1, none)
    expect volume.write(0, filled(1)) fails :table_not_saved

    volume = mount()
    volume.write(0, filled(1))
    expect reading(mount(), 0) == :all(1)
  }
}

// README.md gives this as a limit.
test "with every current copy lost, an old table in a retired block leads to old contents" {
  with Flash = Chip.new(meter_chip, seed: each(0..20)) {
    var volume = start()
    for place in [0, 8] { Flash.set_defect(place, :erase_fails) }
    volume.write(0, filled(2))
    expect volume.physical_block(0) == 54

    for place in [1, 2] { Flash.decay(place) }
    volume = mount()
    expect volume.physical_block(0) == 8 and reading(volume, 0) == :all(1)
  }
}

test "a committed update is finished by a write to its block, and not by unchanged bytes" {
  with Flash = Chip.new(meter_chip, seed: each(0..20)) {
    var volume = start()
    Flash.cut_power_after(10)
    expect volume.update(both(2)) fails PowerCut {}
    Flash.restore_power()

    volume = mount()
    expect readings(volume)[..2] == [:all(2), :all(2)]
    expect volume.physical_block(0) == 8 and volume.physical_block(1) == 9

    earlier = cost_so_far()
    expect volume.write_if_changed(0, filled(2)) == :unchanged
    expect cost_since(earlier).is_read_only()

    volume.write(0, filled(3))
    erased = Flash.erase.calls[earlier.erases..].map(call => Int(call.args.block))
    expect erased == [8, 9, 50, 8]
    expect readings(mount())[..2] == [:all(3), :all(2)]
  }
}

test "what a finished update left in its slots counts as data" {
  with Flash = Chip.new(meter_chip, seed: each(0..20)) {
    var volume = start()
    volume.update(both(2))
    for place in [0, 1, 8, 9, 50] { Flash.decay(place) }
    expect mount() fails :table_lost
    for place in [51, 52] { Flash.decay(place) }
    expect mount() fails :no_table
  }
}

test "an update takes the table from the last ordinary number to the first of the reserve" {
  with Flash = Chip.new(meter_chip, seed: each(0..20)) {
    _ = start()
    for place in [0, 1] {
      var image = stored_at(place)
      image.store_le64(0, 0xffff_ffff_ffff_fffe)
      blocks.seal(edit image, blocks.table_label)
      overwrite(place, image)
    }

    var volume = mount()
    Flash.set_defect(8, :erase_fails)
    volume.update(both(2))
    for place in [0, 1] {
      expect codec.hex(stored_at(place)[..12]) == "fefffffffeffffff00000000"
    }

    expect readings(mount())[..2] == [:all(2), :all(2)]
  }
}
