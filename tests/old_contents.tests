// A second fault mustn't bring back old contents, by mending a block that a first one spoiled.
// Each test sets up one way in which that could happen, and most cut a call at every point.

import badblocks { Change, Problem, Volume, format, mount, reformat }
import badblocks/flash { Flash, Geometry, PowerCut }
import badblocks/simulated { Chip }
import ./helpers {
  Cuts, Reading, expect_ordinary_costs, filled, finishes, flipped, overwrite, reading, stored_at,
}

// With eight spares, its homes are 8 to 11. With five and a limit of 2, its record is at 12.
const geometry = Geometry { block_count: 20, block_size: 64 }

fn both(value: u8) -> List<Change> { [0, 1].map(block => Change { block, bytes: filled(value) }) }

// How these blocks read after a restart.
fn shown(take chip: Chip, blocks: [Int]) -> List<Reading> {
  with Flash = edit chip {
    volume = mount()
    blocks.map(block => reading(volume, block))
  }
}

// How a restart shows an update of blocks 0 and 1 from 1s to 2s, which has to be old or new.
fn whole_outcome(chip: Chip) -> List<Reading> {
  found = shown(chip, [0, 1])
  expect found == [:all(1), :all(1)] or found == [:all(2), :all(2)]
  found
}

// Whichever one bit of this physical block is flipped, a restart shows the same.
fn expect_after_any_flip(take chip: Chip, place: Size, blocks: [Int], expected: [Reading]) {
  chip.set_defect(place, none)
  stored = with Flash = edit chip { stored_at(place) }
  for bit in 0..512 {
    with Flash = edit chip { overwrite(place, flipped(stored, [bit])) }
    expect shown(chip, blocks) == expected
  }
}

// What a cut at each point leaves, of a write to this chip after a restart.
fn after_each_write_cut(chip: Chip, block: Int, value: u8) -> List<Chip> {
  var chips = List<Chip>(), cuts = Cuts {}
  while not cuts.is_finished {
    var left = copy chip, volume = with Flash = edit left { mount() }
    cuts.cut_next(edit left, (edit cut) => with Flash = edit cut {
      volume.write(block, filled(value))
    })

    chips.push(left)
  }

  chips
}

// The same of an update of blocks 0 and 1 with 2s, on the volume that `prepare` leaves.
fn after_each_update_cut(
  seed: Int,
  prepare: fn(edit Chip) -> Volume fails Problem | PowerCut,
) -> List<Chip> {
  var chips = List<Chip>(), cuts = Cuts {}
  while not cuts.is_finished {
    var chip = Chip.new(geometry, seed: seed), volume = prepare(edit chip)
    cuts.cut_next(edit chip, (edit cut) => with Flash = edit cut {
      volume.update(both(2)) catch :out_of_spares { expect volume.spares_left() == 0 }
    })

    chips.push(chip)
  }

  chips
}

// Block 1 was moving to a spare, and its table may be at physical block 2, with one bit wrong.
fn after_cut_moves(seed: Int) -> List<Chip> {
  var chip = Chip.new(geometry, seed: seed)
  var volume = with Flash = edit chip { format(8) }
  with Flash = edit chip { volume.write(2, filled(1)) }
  for place in 8..=11 { chip.set_defect(place, :erase_fails) }
  with Flash = edit chip { volume.write(0, filled(1)) }

  chip.set_defect(1, :erase_fails)
  chip.set_defect(2, :flipped_bit)
  after_each_write_cut(chip, 1, 1)
}

fn write(edit chip: Chip, block: Int, value: u8) {
  with Flash = edit chip {
    var volume = mount()
    volume.write(block, filled(value))
  }
}

test "a cut write doesn't undo an acknowledged one" {
  set_time_limit(120s)
  var chips = after_cut_moves(seed: each(0..200))
  for edit chip in chips {
    chip.set_defect(1, none)
    write(edit chip, 2, 2)

    chip.set_defect(1, :erase_fails)
    chip.set_defect(2, :erase_ignored)
    for left in after_each_write_cut(chip, 3, 1) {
      expect shown(left, [0, 2]) == [:all(1), :all(2)]
    }
  }
}

test "a decayed bit in a cut write's table doesn't undo a later write" {
  set_time_limit(120s)
  var chips = after_cut_moves(seed: each(0..20))
  block = each(2, 1)
  for edit chip in chips {
    chip.set_defect(1, none)
    if block == 1 { chip.set_defect(9, none) }
    write(edit chip, block, 2)
    expect_after_any_flip(chip, 2, [0, block], [:all(1), :all(2)])
  }
}

test "once a write has followed a cut one, later calls cost no more than usual" {
  var chips = after_cut_moves(seed: each(0..20))
  for edit chip in chips {
    chip.set_defect(1, none)
    write(edit chip, 2, 2)
    with Flash = edit chip { expect_ordinary_costs(block: 2, value: 2) }
  }
}

test "a decayed bit in a table that was given up doesn't undo a write" {
  var chip = Chip.new(geometry, seed: each(0..20))
  var volume = with Flash = edit chip { format(8) }
  with Flash = edit chip { volume.write(0, filled(1)) }
  chip.set_defect(9, :erase_fails)
  with Flash = edit chip { volume.write(1, filled(1)) }
  for place in [0, 1] { chip.decay(place) }

  for place in [0, 8] { chip.set_defect(place, :erase_fails) }
  with Flash = edit chip {
    volume = reformat(8)
    volume.write(0, filled(2))
  }

  expect_after_any_flip(chip, 0, [0, 1], [:all(2), :blank])
}

// Blocks 0 and 1 have been updated with 1s, and the next record will have one bit wrong.
fn before_spoiled_record(edit chip: Chip, spares: Size) -> Volume {
  var volume = with Flash = edit chip { format(spares, update_limit: 2) }
  with Flash = edit chip { volume.update(both(1)) }
  chip.set_defect(17 - spares, :flipped_bit)
  volume
}

test "a decayed bit in an abandoned update's record doesn't undo later writes" {
  set_time_limit(120s)
  var chips = after_each_update_cut(each(0..20), (edit chip) => before_spoiled_record(edit chip, 5))
  for edit chip in chips {
    with Flash = edit chip {
      var volume = mount()
      for block in [0, 1] { volume.write(block, filled(3)) }
    }

    expect_after_any_flip(chip, 12, [0, 1], [:all(3), :all(3)])
  }
}

test "a decayed bit in an abandoned update's record doesn't undo what was found unchanged" {
  set_time_limit(120s)
  var chips = after_each_update_cut(each(0..20), (edit chip) => before_spoiled_record(edit chip, 5))
  for edit chip in chips {
    if whole_outcome(chip) != [:all(1), :all(1)] { continue }
    with Flash = edit chip {
      var volume = mount()
      for block in [0, 1] {
        expect volume.write_if_changed(block, filled(1)) == :unchanged
      }
    }

    expect_after_any_flip(chip, 12, [0, 1], [:all(1), :all(1)])
  }
}

test "a spoiled record that won't erase can refuse only writes to its own blocks" {
  set_time_limit(120s)
  var chips = after_each_update_cut(each(0..20), (edit chip) => before_spoiled_record(edit chip, 0))
  for edit chip in chips {
    chip.set_defect(17, :erase_fails)
    write(edit chip, 3, 3)
    expect shown(chip, [3]) == [:all(3)]

    write(edit chip, 0, 3) catch :out_of_spares { continue }
    expect_after_any_flip(chip, 17, [0, 3], [:all(3), :all(3)])
  }
}

fn before_record_moves(edit chip: Chip) -> Volume {
  var volume = with Flash = edit chip { format(5, update_limit: 2) }
  with Flash = edit chip {
    for block in [0, 1] { volume.write(block, filled(1)) }
  }

  chip.set_defect(12, :erase_fails)
  chip.set_defect(0, :flipped_bit)
  volume
}

test "the outcome of an update that a restart showed stays through a cut write" {
  set_time_limit(120s)
  var chips = after_each_update_cut(each(0..200), before_record_moves)
  for edit chip in chips {
    noted = whole_outcome(chip)
    chip.set_defect(0, :erase_ignored)
    for left in after_each_write_cut(chip, 3, 1) { expect shown(left, [0, 1]) == noted }
  }
}

test "data that a cut reformat gave up doesn't return" {
  var lost = Chip.new(geometry, seed: each(0..200))
  earlier = with Flash = edit lost {
    var volume = format(8)
    volume.write(0, filled(1))
    stored_at(8)
  }

  for place in [0, 1] { lost.decay(place) }
  lost.set_defect(8, :erase_fails)
  lost.set_defect(0, :erase_ignored)

  var cuts = Cuts {}
  while not cuts.is_finished {
    var chip = copy lost
    cuts.cut_next(edit chip, (edit cut) => with Flash = edit cut { _ = reformat(8) })
    with Flash = edit chip {
      image = stored_at(8)
      volume = mount() catch Problem(problem) {
        expect not cuts.is_finished
        expect problem == if image == earlier { :table_lost } else { :no_table }
        continue
      }

      expect volume.block_count() == 4
      for block in 0..4 { expect volume.read(block) fails :blank }
    }
  }
}

// A copy of the table begins with its number, and the erase may stop just after that.
test "a cut erase doesn't mend the table of an update that a restart showed as old" {
  var chip = Chip.new(geometry)
  with Flash = edit chip { _ = format(5, update_limit: 2) }
  for block in [0, 1] { write(edit chip, block, 1) }
  for _ in 0..each(252..=254) {
    chip.decay(1)
    write(edit chip, 3, 1)
  }

  // The record moves to a spare. The cut comes as the first copy of the table is read back.
  var volume = with Flash = edit chip { mount() }, stray = [u8(0xff); 64]
  chip.set_defect(12, :erase_fails)
  chip.cut_power_after(14)
  with Flash = edit chip { expect volume.update(both(2)) fails PowerCut {} }
  chip.restore_power()

  // That copy has one bit wrong, as `flipped_bit` might have left it.
  stray[0] = 0xfb
  with Flash = edit chip { expect Flash.program(1, stray) }
  noted = whole_outcome(chip)
  for _ in 0..2000 {
    chip.decay(19)  // This spare is unused, so it only changes how the erase is torn.
    var left = copy chip
    volume = with Flash = edit left { mount() }
    _ = finishes(edit left, 1, (edit cut) => with Flash = edit cut { volume.write(3, filled(2)) })
    expect shown(left, [0, 1]) == noted
  }
}
