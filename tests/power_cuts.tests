// Compares a volume with a plain list of blocks, while blocks fail and the power is cut.

import badblocks { Problem, Volume, format, mount }
import random
import badblocks/flash { Flash, Geometry, PowerCut }
import badblocks/simulated { Chip, Defect, Faults }
import ../internal/blocks
import ./helpers { pattern, small_chip, stored_at }

// What the spec lets one block hold: its acknowledged value, or after writes that didn't finish,
// any of theirs, or nothing readable.
data Expected { acknowledged: Int? = none, unfinished: List<Int> = [] }

type Outcome = acknowledged | refused(Problem) | cut

fn write_both(edit volume: Volume, edit model: [Expected], block: Size, value: Int) -> Outcome {
  model[block].unfinished.push(value)
  volume.write(block, pattern(value)) catch e {
    match e {
      PowerCut(_) => return :cut
      Problem(problem) => return :refused(problem)
    }
  }

  model[block] = Expected { acknowledged: value }
  :acknowledged
}

fn expect_agreement(volume: Volume, model: [Expected]) {
  places = List.filled_by(model.size, block => Int(volume.physical_block(block)))
  expect Set.of(places).size == model.size and places.all(place => place >= 8)

  for block, expected in model {
    bytes = volume.read(block) catch Problem(problem) {
      if expected.unfinished.is_empty() {
        expect problem == :blank and expected.acknowledged is none
      } else {
        expect problem is :blank | :damaged
      }

      continue
    }

    expect (expected.acknowledged is some(value) and bytes == pattern(value))
      or expected.unfinished.any(attempt => bytes == pattern(attempt))
  }
}

fn fill(edit volume: Volume) -> List<Expected> {
  var model = List.filled(volume.block_count(), Expected {})
  for block in 0..model.size {
    expect write_both(edit volume, edit model, block, block) == :acknowledged
  }

  model
}

// The write meets a bad home block, a bad spare and a bad table block. Wherever the first cut
// falls, the next write is acknowledged, and has to survive a cut at every point of a third.
test "two power cuts, at every pair of points, lose nothing that was acknowledged" {
  set_time_limit(120s)
  defect = each(Defect.all)
  bad_table_block = each(0, 1)
  restarts = each(true, false)
  for first_cut in 0..28 {
    for second_cut in 0..22 {
      with Flash = Chip.new(small_chip, seed: first_cut * 22 + second_cut) {
        var volume = format(4), model = fill(edit volume)
        for block in [9, 12, bad_table_block] { Flash.set_defect(block, defect) }

        Flash.cut_power_after(first_cut)
        outcome = write_both(edit volume, edit model, 1, 20)
        expect outcome == :acknowledged or (outcome == :cut and first_cut < 27)
        Flash.restore_power()
        if restarts { volume = mount() }
        expect_agreement(volume, model)
        expect write_both(edit volume, edit model, 1, 21) == :acknowledged

        Flash.set_defect(10, defect)
        Flash.cut_power_after(second_cut)
        outcome_again = write_both(edit volume, edit model, 2, 22)
        expect outcome_again == :acknowledged or (outcome_again == :cut and second_cut < 21)
        Flash.restore_power()
        expect_agreement(mount(), model)
      }
    }
  }
}

test "a format that's cut short leaves an empty volume, or a chip that can be formatted" (
  seed: u8,
) {
  for cut in 0..40 {
    with Flash = Chip.new(small_chip, seed: seed) {
      Flash.set_defect(9, :erase_fails)
      Flash.cut_power_after(cut)
      _ = format(4) catch PowerCut(_) {}
      Flash.restore_power()

      var volume = mount() catch :no_table { format(4) }
      expect_agreement(volume, List.filled(4, Expected {}))
      model = fill(edit volume)
      expect_agreement(mount(), model)
    }
  }
}

// The table blocks that hold a sound copy with the highest number.
fn current_copies() -> List<Size> {
  var found = List<Size>(), highest: u64 = 0
  for block in 0..8 {
    image = stored_at(block)
    if not blocks.is_sealed(image, blocks.table_label) { continue }

    number = image.load_le64(0)
    if number > highest {
      highest = number
      found.clear()
    }

    if number == highest { found.push(block) }
  }

  found
}

// The chip is small and its faults are frequent, so a run usually ends with the spares or the table
// blocks used up. Whenever it has two current copies of the table, either may decay.
test "a chip's whole life agrees with a plain list of blocks" (seed: u32) {
  var rng = random.new(seed)
  geometry = Geometry { block_count: 20, block_size: each(64, 131) }
  do_copies_decay = each(false, true)
  glitches = [0.0, 0.01, 0.1][rng.below(3)]
  with Flash = Chip.new(geometry, Faults { glitches }, rng.below(1 << 32)) {
    var volume = format(8), model = List.filled(4, Expected {})
    for value in 0..200 {
      // Blocks break, and sometimes recover, which tempts a stale table to lead back to them.
      if rng.below(5) == 0 {
        defect = rng.choice(Defect.all)
        Flash.set_defect(rng.below(20), if rng.below(3) == 0 { none } else { defect })
      }

      if do_copies_decay and rng.below(3) == 0 and current_copies() is [one, other] {
        Flash.decay(if rng.below(2) == 0 { one } else { other })
      }

      if rng.below(3) == 0 { Flash.cut_power_after(rng.below(16)) }
      outcome = write_both(edit volume, edit model, rng.below(4), value)
      Flash.restore_power()
      match outcome {
        :refused(:out_of_spares) => expect volume.spares_left() == 0
        :refused(problem) => expect problem == :table_not_saved and volume.table_blocks_left() < 2
        :acknowledged | :cut => {}
      }

      expect_agreement(volume, model)
      expect_agreement(mount(), model)
      if rng.below(4) == 0 { volume = mount() }
    }
  }
}

test "acknowledged data survives the decay of any one table block" {
  decayed = each(0..8)
  for cut in 0..14 {
    with Flash = Chip.new(small_chip, seed: cut) {
      var volume = format(4), model = fill(edit volume)
      Flash.set_defect(9, :erase_fails)
      Flash.cut_power_after(cut)
      _ = write_both(edit volume, edit model, 1, 20)
      Flash.restore_power()

      volume = mount()
      expect write_both(edit volume, edit model, 1, 21) == :acknowledged
      Flash.decay(decayed)
      expect_agreement(mount(), model)
    }
  }
}

test "a save that's cut short doesn't cost the only copy that hasn't decayed" {
  decayed = each(0, 1)
  for cut in 0..14 {
    with Flash = Chip.new(small_chip, seed: cut) {
      var volume = format(4), model = fill(edit volume)
      Flash.decay(decayed)
      Flash.set_defect(9, :erase_fails)
      Flash.cut_power_after(cut)
      _ = write_both(edit volume, edit model, 1, 20)
      Flash.restore_power()
      expect_agreement(mount(), model)
    }
  }
}
