// Tells a chip that has lost its table from a new one.

import badblocks { Problem, Volume, format, mount }
import badblocks/flash { Flash }
import badblocks/simulated { Chip }
import ./helpers { meter_chip, record }

// As README.md shows.
fn start_up() -> Volume {
  mount() catch Problem.no_table { format(10) }
}

// Block 7 holds record(7), and both copies of the table have decayed.
fn chip_with_lost_table(seed: Int = 0) -> Chip {
  var chip = Chip.new(meter_chip, seed: seed)
  with Flash = edit chip {
    var volume = format(10)
    volume.write(7, record(7, 512))
  }

  for block in [0, 1] { chip.decay(block) }
  chip
}

fn chip_contents() -> List<List<u8>> {
  var contents = List.filled(Flash.geometry().block_count, List.filled(520, u8(0)))
  for place in 0..contents.size { Flash.read(place, edit contents[place]) }
  contents
}

test "startup leaves a chip alone if it has data and no table" with Flash = chip_with_lost_table() {
  earlier = chip_contents()
  _ = start_up() catch Problem(_) {}
  expect chip_contents() == earlier
}
