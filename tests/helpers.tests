import badblocks/flash { Flash, Geometry }

// With four spares, it has table blocks 0 to 7, home blocks 8 to 11 and spares 12 to 15.
pub const small_chip = Geometry { block_count: 16, block_size: 64 }

// A block's worth of data, by default for the small chip, which differs for each value below 256.
pub fn record(value: Int, size: Size = 56) -> List<u8> {
  List.filled_by(size, at => u8.wrap(value * 37 + at * 11))
}

// With ten spares, it has table blocks 0 to 7, home blocks 8 to 53 and spares 54 to 63.
pub const meter_chip = Geometry { block_count: 64, block_size: 520 }

pub fn chip_contents() -> List<List<u8>> {
  geometry = Flash.geometry()
  var contents = List.filled(geometry.block_count, List.filled(geometry.block_size, u8(0)))
  for place in 0..contents.size { Flash.read(place, edit contents[place]) }
  contents
}
