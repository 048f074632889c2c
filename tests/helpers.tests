// What any test may need. A function that isn't passed a chip uses the one in its caller's `with`.

import badblocks { Problem, Volume, mount }
import badblocks/flash { Flash, Geometry, PowerCut }
import badblocks/simulated { Chip }

// With four spares, it has table blocks 0 to 7, home blocks 8 to 11 and spares 12 to 15.
pub const small_chip = Geometry { block_count: 16, block_size: 64 }

// With ten spares, it has table blocks 0 to 7, home blocks 8 to 53 and spares 54 to 63.
pub const meter_chip = Geometry { block_count: 64, block_size: 520 }

// A block's worth of data, with this value in every byte.
pub fn filled(value: Int) -> List<u8> { List.filled(Flash.geometry().block_size - 8, u8(value)) }

// A block's worth of data that varies from byte to byte, and differs for each value below 256.
pub fn pattern(value: Int) -> List<u8> {
  List.filled_by(Flash.geometry().block_size - 8, at => u8.wrap(value * 37 + at * 11))
}

// How a block reads. With :all, every byte has that value, and with :mixed, they aren't all alike.
pub type Reading = all(u8) | mixed(List<u8>) | blank | damaged

pub fn Reading.of(bytes: [u8]) -> Reading {
  if bytes == List.filled(bytes.size, bytes[0]) { :all(bytes[0]) } else { :mixed(bytes) }
}

pub fn reading(volume: Volume, block: Int) -> Reading {
  bytes = volume.read(block) catch Problem(problem) {
    expect problem is :blank | :damaged
    return if problem is :blank { :blank } else { :damaged }
  }

  expect bytes.size == volume.block_size()
  Reading.of(bytes)
}

// How each of the volume's blocks reads.
pub fn readings(volume: Volume) -> List<Reading> {
  List.filled_by(volume.block_count(), block => reading(volume, block))
}

// What a physical block holds, with its seal.
pub fn stored_at(place: Size) -> List<u8> {
  var image = List.filled(Flash.geometry().block_size, u8(0))
  Flash.read(place, edit image)
  image
}

pub fn chip_contents() -> List<List<u8>> {
  List.filled_by(Flash.geometry().block_count, place => stored_at(place))
}

// Changes a physical block from this offset on, without the layer. The block has to be sound.
pub fn overwrite(place: Size, bytes: [u8], at: Size = 0) {
  var image = stored_at(place)
  image[at..at + bytes.size].copy_from(bytes)
  expect Flash.erase(place) and Flash.program(place, image)
}

// Bits are counted from the lowest of the first byte.
pub fn flipped(image: [u8], bits: [Size]) -> List<u8> {
  var result = copy image
  for bit in bits { result[bit / 8] ^= u8(1 << (bit % 8)) }
  result
}

// Decays a chosen bit, where `Chip.decay` picks one at random.
pub fn flip_bit(place: Size, bit: Size) { overwrite(place, flipped(stored_at(place), [bit])) }

// A count of the chip's operations.
pub data Cost { erases: Int = 0, programs: Int = 0, reads: Int = 0 }

pub fn Cost.is_read_only(self) -> Bool { @erases == 0 and @programs == 0 }

pub fn cost_so_far() -> Cost {
  Cost {
    erases: Flash.erase.calls.size,
    programs: Flash.program.calls.size,
    reads: Flash.read.calls.size,
  }
}

pub fn cost_since(earlier: Cost) -> Cost {
  now = cost_so_far()
  Cost {
    erases: now.erases - earlier.erases,
    programs: now.programs - earlier.programs,
    reads: now.reads - earlier.reads,
  }
}

// How many erases the table's blocks have had, in all.
pub fn table_erases() -> Int { Flash.erase.calls.count(call => call.args.block < 8) }

// The block has this value in every byte, and nothing is left for a call to put right first.
pub fn expect_ordinary_costs(block: Int, value: Int) {
  at_first = cost_so_far()
  for _ in 0..100 {
    var volume = mount()
    earlier = cost_so_far()
    expect volume.write_if_changed(block, filled(value)) == :unchanged
    expect cost_since(earlier) == Cost { reads: 1 }
  }

  var volume = mount()
  expect cost_since(at_first).is_read_only()
  earlier = cost_so_far()
  volume.write(block, filled(value + 1))
  expect cost_since(earlier) == Cost { erases: 1, programs: 1, reads: 1 }
}

// Makes a call with the power cut after this many operations, and then restores the power. Returns
// whether the call got to its end. It's handed the chip, since a `with` here wouldn't reach it.
pub fn finishes(edit chip: Chip, cut: Size, call: fn(edit Chip) fails Problem | PowerCut) -> Bool {
  var is_finished = true
  chip.cut_power_after(cut)
  call(edit chip) catch PowerCut(_) { is_finished = false }
  chip.restore_power()
  is_finished
}

// Cuts a call at each point in turn. Call `cut_next` on a fresh chip until `is_finished`.
pub data Cuts { next: Size = 0, is_finished: Bool = false }

pub fn Cuts.cut_next(edit self, edit chip: Chip, call: fn(edit Chip) fails Problem | PowerCut) {
  @is_finished = finishes(edit chip, @next, call)
  @next += 1
}
