// What any test of a volume may need. Each function works on the chip that its caller provides.

import badblocks { Problem, Volume }
import badblocks/flash { Flash, Geometry }

// With four spares, it has table blocks 0 to 7, home blocks 8 to 11 and spares 12 to 15.
pub const small_chip = Geometry { block_count: 16, block_size: 64 }

// With ten spares, it has table blocks 0 to 7, home blocks 8 to 53 and spares 54 to 63.
pub const meter_chip = Geometry { block_count: 64, block_size: 520 }

// A block's worth of data, with this value in every byte.
pub fn filled(value: Int) -> List<u8> { List.filled(Flash.geometry().block_size - 8, u8(value)) }

// A block's worth of data that varies from byte to byte, and differs for each value below 256.
pub fn pattern(value: Int) -> List<u8> {
  List.filled_by(Flash.geometry().block_size - 8, at => u8.wrap(value * 37 + at * 11))
}

// How a block reads. With :all, every byte has that value, and with :mixed, they aren't all alike.
pub type Reading = all(u8) | mixed(List<u8>) | blank | damaged

pub fn Reading.of(bytes: [u8]) -> Reading {
  if bytes == List.filled(bytes.size, bytes[0]) { :all(bytes[0]) } else { :mixed(bytes) }
}

pub fn reading(volume: Volume, block: Int) -> Reading {
  bytes = volume.read(block) catch Problem(problem) {
    expect problem is :blank | :damaged
    return if problem is :blank { :blank } else { :damaged }
  }

  expect bytes.size == volume.block_size()
  Reading.of(bytes)
}

// How each of the volume's blocks reads.
pub fn readings(volume: Volume) -> List<Reading> {
  List.filled_by(volume.block_count(), block => reading(volume, block))
}

pub fn chip_contents() -> List<List<u8>> {
  geometry = Flash.geometry()
  var contents = List.filled(geometry.block_count, List.filled(geometry.block_size, u8(0)))
  for place in 0..contents.size { Flash.read(place, edit contents[place]) }
  contents
}
