// Data that carries checksums of its own has to be as safe as any other.

import badblocks { Problem, format, mount }
import crc
import badblocks/flash { Flash, PowerCut }
import badblocks/simulated { Chip }
import ./helpers { meter_chip }

with Flash = Chip.new(meter_chip)

// 64 amounts in a row, each followed by its checksum. Eight erased bytes are such an entry too.
fn amounts(first: u32, is_gzip: Bool = false, is_big_endian: Bool = false) -> List<u8> {
  var bytes = List<u8>()
  for at in 0..64 {
    amount = (first + u32(at)).le_bytes()
    sum = if is_gzip { crc.crc32(0, amount) } else { crc.crc32c(0, amount) }
    bytes.extend(amount)
    if is_big_endian { bytes.put_be32(sum) } else { bytes.put_le32(sum) }
  }

  bytes
}

// Changes a physical block from this offset on, and leaves its seal alone.
fn overwrite(place: Size, at: Size, bytes: [u8]) {
  var image = [u8(0); 520]
  Flash.read(place, edit image)
  image[at..at + bytes.size].copy_from(bytes)
  expect Flash.erase(place) and Flash.program(place, image)
}

test "a cut in the erase or the program never leaves erased entries among the amounts" {
  set_time_limit(120s)
  cut = each(0, 1)
  for seed in 0..2000 {
    with Flash = Chip.new(meter_chip, seed: seed) {
      var volume = format(10)
      volume.write(0, amounts(1))
      Flash.cut_power_after(cut)
      expect volume.write(0, amounts(101)) fails PowerCut {}
      Flash.restore_power()

      volume = mount()
      found = volume.read(0) catch Problem(problem) {
        expect problem is :blank | :damaged
        continue
      }

      expect found == amounts(1) or found == amounts(101)
    }
  }
}

test "a block whose first entries are erased is damaged" {
  written = amounts(1, is_gzip: each(false, true), is_big_endian: each(false, true))
  var volume = format(10)
  for entries in 1..=64 {
    volume.write(0, written)
    overwrite(volume.physical_block(0), 0, List.filled(8 * entries, u8(0xff)))
    expect volume.read(0) fails :damaged
  }
}
