// The volume that the tests of updates start from, and the update of three blocks that they make.

import badblocks { Change, Volume, format }
import ./helpers { Reading, filled, reading }

// On the meter's chip with ten spares, its record is at physical block 50, and its slots follow.
pub fn written_volume(spares: Size = 10) -> Volume {
  var volume = format(spares, update_limit: 3)
  for (block, value) in [(0, 1), (1, 2), (5, 5)] { volume.write(block, filled(value)) }
  volume
}

pub fn the_update() -> List<Change> {
  [
    Change { block: 2, bytes: filled(13) },
    Change { block: 0, bytes: filled(11) },
    Change { block: 1, bytes: filled(12) },
  ]
}

pub fn all_old() -> List<Reading> { [:all(1), :all(2), :blank] }
pub fn all_new() -> List<Reading> { [:all(11), :all(12), :all(13)] }

// How the update's blocks read.
pub fn outcome(volume: Volume) -> List<Reading> {
  shown = [0, 1, 2].map(block => reading(volume, block))
  expect shown.all(found => found is not :mixed(_))
  shown
}
