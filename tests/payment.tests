// The volume and the update that the tests of updates start from.

import badblocks { Change, Problem, Volume, format }

// With :all, every byte of the block has that value.
pub type Reading = all(u8) | blank | damaged

pub fn filled(value: Int) -> List<u8> { List.filled(512, u8(value)) }

// On the meter's chip with ten spares, its record is at physical block 50, and its slots follow.
pub fn written_volume(spares: Size = 10) -> Volume {
  var volume = format(spares, update_limit: 3)
  for (block, value) in [(0, 1), (1, 2), (5, 5)] { volume.write(block, filled(value)) }
  volume
}

pub fn the_update() -> List<Change> {
  [
    Change { block: 2, bytes: filled(13) },
    Change { block: 0, bytes: filled(11) },
    Change { block: 1, bytes: filled(12) },
  ]
}

pub fn all_old() -> List<Reading> { [:all(1), :all(2), :blank] }
pub fn all_new() -> List<Reading> { [:all(11), :all(12), :all(13)] }

pub fn reading(volume: Volume, block: Int) -> Reading {
  bytes = volume.read(block) catch Problem(problem) {
    expect problem is :blank | :damaged
    return if problem is :blank { :blank } else { :damaged }
  }

  expect bytes == List.filled(volume.block_size(), bytes[0])
  :all(bytes[0])
}

// How the update's blocks read.
pub fn outcome(volume: Volume) -> List<Reading> {
  [reading(volume, 0), reading(volume, 1), reading(volume, 2)]
}
