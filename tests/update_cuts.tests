// Cuts the power at every point of an update, and of what comes after it.

import badblocks { Change, Volume, format, mount, reformat }
import badblocks/flash { Flash, PowerCut }
import badblocks/simulated { Chip, Defect }
import ./helpers {
  Cuts, Reading, cost_since, cost_so_far, filled, finishes, flip_bit, meter_chip, overwrite,
  reading,
}
import ./payment { all_new, all_old, outcome, the_update, written_volume }

with Flash = Chip.new(meter_chip)

// It makes eight writes of three operations each, reads three slots, and checks both erases of the
// record.
const update_points = 8 * 3 + 3 + 2

// The record is on the chip once three slots have been written, and it's been erased and
// programmed.
const committed_at = 3 * 3 + 3

// Returns whether the update got to its end.
fn cut_update(edit chip: Chip, edit volume: Volume, point: Size) -> Bool {
  finishes(edit chip, point, (edit cut) => with Flash = edit cut { volume.update(the_update()) })
}

fn after_cut(cut: Size, seed: Int) -> (Chip, Volume) {
  var chip = Chip.new(meter_chip, seed: seed)
  var volume = with Flash = edit chip { written_volume() }
  expect cut_update(edit chip, edit volume, cut) == (cut == update_points)
  (chip, volume)
}

fn expect_whole(volume: Volume) {
  expect [all_old(), all_new()].has(outcome(volume)) and volume.read(5) == filled(5)
}

test "an update that's cut at any point is old or new, and nothing is written to show that" {
  var (chip, volume) = after_cut(each(0..=update_points), seed: each(0..20))
  with Flash = edit chip {
    earlier = cost_so_far()
    expect_whole(volume)
    expect_whole(mount())
    expect cost_since(earlier).is_read_only()
  }
}

test "a block that was damaged counts as old by staying so" {
  var chip = Chip.new(meter_chip, seed: each(0..20))
  var volume = with Flash = edit chip { written_volume() }
  chip.decay(volume.physical_block(1))
  _ = cut_update(edit chip, edit volume, each(0..update_points))
  allowed: List<List<Reading>> = [[:all(1), :damaged, :blank], all_new()]
  with Flash = edit chip {
    expect allowed.has(outcome(volume)) and allowed.has(outcome(mount()))
  }
}

test "read_into shows what read does" {
  var (chip, volume) = after_cut(each(0..update_points), seed: 0)
  var bytes = filled(0)
  with Flash = edit chip {
    if each(true, false) { volume = mount() }
    volume.read_into(0, edit bytes)
    expect bytes == volume.read(0)
  }
}

test "what a restart shows stays through a cut write of another block, and a write of its own" {
  var (chip, _) = after_cut(each(0..update_points), seed: each(0..20))
  with Flash = edit chip {
    var volume = mount()
    noted = outcome(volume)
    Flash.cut_power_after(each(0..3))
    expect volume.write(5, filled(6)) fails PowerCut {}
    Flash.restore_power()
    volume = mount()
    expect outcome(volume) == noted

    volume.write(0, filled(21))
    expect outcome(mount()) == [:all(21), noted[1], noted[2]]
  }
}

// An update of block 5 has to finish the first one, and then reuses its slots.
test "what a restart shows stays through cuts at every point of finishing it" {
  cut = each(0..update_points)
  var (chip, _) = after_cut(cut, seed: cut)
  with Flash = edit chip {
    var volume = mount()
    noted = outcome(volume)
    restarts = each(true, false)
    for next_cut in [each(0..32), each(0, 1, 2, 5, 13)] {
      Flash.cut_power_after(next_cut)
      volume.update([Change { block: 5, bytes: filled(6) }]) catch PowerCut(_) {}
      Flash.restore_power()
      expect outcome(volume) == noted and outcome(mount()) == noted
      if restarts { volume = mount() }
    }
  }
}

test "a write on the same volume isn't undone by an update that was cut" {
  var (chip, volume) = after_cut(each(0..update_points), seed: each(0..20))
  with Flash = edit chip {
    shown = outcome(volume)
    volume.write(0, filled(21))
    expect [all_old(), all_new()].has(shown)
    expect outcome(mount()) == [:all(21), shown[1], shown[2]]
  }
}

test "an update that meets any defect is old or new, wherever it's cut" {
  set_time_limit(120s)
  seed = each(0..20)
  defect = each(Defect.all)
  var written = Chip.new(meter_chip, seed: seed)
  with Flash = edit written { _ = written_volume() }
  for place in 0..64 {
    var cuts = Cuts {}
    while not cuts.is_finished {
      var chip = copy written
      var volume = with Flash = edit chip { mount() }
      chip.set_defect(place, defect)
      cuts.cut_next(edit chip, (edit cut) => with Flash = edit cut { volume.update(the_update()) })
      with Flash = edit chip {
        expect_whole(volume)
        expect_whole(mount())
        if cuts.is_finished { expect outcome(mount()) == all_new() }
      }
    }
  }
}

// If the cut falls as the record moves to a spare, it's the next write that saves the table.
test "a write that saves the table for a cut update leaves that update whole" {
  var chip = Chip.new(meter_chip, seed: each(0..4))
  var volume = with Flash = edit chip { written_volume() }
  chip.set_defect(50, each(Defect.all))
  _ = cut_update(edit chip, edit volume, each(9..27))
  with Flash = edit chip {
    restarts = each(true, false)
    if restarts { volume = mount() }
    shown = outcome(volume)
    volume.write(5, filled(5))
    expect outcome(volume) == shown
    expect_whole(mount())
    if restarts { expect outcome(mount()) == shown }

    volume.write(0, filled(21))
    expect outcome(mount()) == [:all(21), shown[1], shown[2]]
  }
}

// Both records begin with the same bytes, so programming those could mend the first.
test "an ignored erase and a cut don't bring back a record that was half erased" {
  var (chip, _) = after_cut(update_points - 5, seed: each(0..500))
  with Flash = edit chip {
    overwrite(50, [0xff])

    var volume = mount()
    volume.write(1, filled(22))
    Flash.set_defect(50, :erase_ignored)
    Flash.cut_power_after(3 * 3 + each(1, 2))
    expect volume.update([2, 0, 5].map(block => Change {
      block,
      bytes: filled(30),
    })) fails PowerCut {}

    Flash.restore_power()
    expect outcome(mount()) == [:all(11), :all(22), :all(13)] and mount().read(5) == filled(5)
  }
}

test "a record that's wrong in any one bit is emptied just once, by a call that names its block" {
  var (chip, _) = after_cut(committed_at, seed: 0)
  with Flash = edit chip {
    bit = each(0..8 * 520)
    flip_bit(50, bit)

    var volume = mount()
    erases = Flash.erase_count(50)
    volume.write(5, filled(6))
    expect outcome(volume) == all_old() and Flash.erase_count(50) == erases

    volume.write(bit % 3, filled(21))
    expect Flash.erase_count(50) == erases + 1

    volume = mount()
    for block in 0..3 { volume.write(block, filled(22)) }
    expect Flash.erase_count(50) == erases + 1
  }
}

test "a slot that decays before its update is finished leaves its block damaged" {
  var (chip, _) = after_cut(committed_at, seed: 0)
  chip.decay(53)
  with Flash = edit chip {
    var volume = mount()
    expect outcome(volume) == [:all(11), :damaged, :all(13)]
    volume.write(0, filled(21))
    expect outcome(mount()) == [:all(21), :damaged, :all(13)]
    volume.update(the_update())
    expect outcome(mount()) == all_new()
  }
}

test "a journal that was never used isn't data" {
  _ = format(10, update_limit: 3)
  for place in [0, 1] { Flash.decay(place) }
  expect mount() fails :no_table
}

test "an unfinished update is data, which reformat gives up" {
  var chip = Chip.new(meter_chip, seed: each(0..20))
  var volume = with Flash = edit chip { format(10, update_limit: 3) }
  cut = each(0..update_points)
  expect not cut_update(edit chip, edit volume, cut)
  with Flash = edit chip {
    if outcome(mount()) != all_new() {
      expect cut < committed_at
      return
    }

    for place in [0, 1] { Flash.decay(place) }
    expect mount() fails :table_lost
    for fresh in [reformat(10, update_limit: 3), mount()] {
      for block in 0..fresh.block_count() { expect reading(fresh, block) == :blank }
    }
  }
}
