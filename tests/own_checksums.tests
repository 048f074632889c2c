// Data that carries checksums of its own has to be as safe as any other.

import badblocks { Problem, format, mount }
import crc
import fnv
import random
import xxh
import badblocks/flash { Flash, PowerCut }
import badblocks/simulated { Chip }
import ./helpers { meter_chip, overwrite }

with Flash = Chip.new(meter_chip)

// 64 amounts in a row, each followed by its checksum. Eight erased bytes are such an entry too.
fn amounts(first: u32, is_gzip: Bool = false, is_big_endian: Bool = false) -> List<u8> {
  var bytes = List<u8>()
  for at in 0..64 {
    amount = (first + u32(at)).le_bytes()
    sum = if is_gzip { crc.crc32(0, amount) } else { crc.crc32c(0, amount) }
    bytes.extend(amount)
    if is_big_endian { bytes.put_be32(sum) } else { bytes.put_le32(sum) }
  }

  bytes
}

test "a cut in the erase or the program never leaves erased entries among the amounts" {
  set_time_limit(120s)
  cut = each(0, 1)
  for seed in 0..2000 {
    with Flash = Chip.new(meter_chip, seed: seed) {
      var volume = format(10)
      volume.write(0, amounts(1))
      Flash.cut_power_after(cut)
      expect volume.write(0, amounts(101)) fails PowerCut {}
      Flash.restore_power()

      volume = mount()
      found = volume.read(0) catch Problem(problem) {
        expect problem is :blank | :damaged
        continue
      }

      expect found == amounts(1) or found == amounts(101)
    }
  }
}

test "a block whose first entries are erased is damaged" {
  written = amounts(1, is_gzip: each(false, true), is_big_endian: each(false, true))
  var volume = format(10)
  for entries in 1..=64 {
    volume.write(0, written)
    overwrite(volume.physical_block(0), List.filled(8 * entries, u8(0xff)))
    expect volume.read(0) fails :damaged
  }
}

// A CRC's polynomial decides which changes it misses, so one CRC stands for all that share it.
// These are the polynomials of the catalog's 32-bit CRCs, and the usual ones of other widths.
type Checksum = low_bit_first(u64, Size) | high_bit_first(u32, Size) | sum | xor | fnv | xxh

const common_checksums: List<Checksum> = [
  :low_bit_first(0x82f6_3b78, 4),            // CRC-32C
  :low_bit_first(0xedb8_8320, 4),            // gzip
  :low_bit_first(0xd419_cc15, 4),            // CRC-32D
  :low_bit_first(0xeb31_d82e, 4),            // CRC-32K
  :low_bit_first(0xc8df_352f, 4),            // AUTOSAR
  :low_bit_first(0xd801_8001, 4),            // CD-ROM
  :low_bit_first(0x8c, 1),                   // 1-Wire
  :low_bit_first(0xa001, 2),                 // Modbus
  :low_bit_first(0x8408, 2),                 // X.25
  :low_bit_first(0xc96c_5795_d787_0f42, 8),  // xz
  :low_bit_first(0x9a6c_9329_ac4b_c9b5, 8),  // NVMe
  :high_bit_first(0x04c1_1db7, 4),           // bzip2
  :high_bit_first(0x8141_41ab, 4),           // CRC-32Q
  :high_bit_first(0xaf, 4),                  // XFER
  :high_bit_first(0x07, 1),                  // SMBus
  :high_bit_first(0x1021, 2),                // XMODEM
  :sum,
  :xor,
  :fnv,
  :xxh,
]

// The checksum of these bytes, with its low byte first.
fn Checksum.of(self, bytes: [u8]) -> List<u8> {
  (number, size): (u64, Size) = match self {
    :low_bit_first(poly, width) => (crc.Crc64.of(poly).update_raw(0, bytes), width)
    :high_bit_first(poly, width) => (crc.HighCrc.of(poly, 8 * width).update_raw(0, bytes), width)
    :sum => (u64(bytes.sum(byte => Int(byte))), 4)
    :xor => {
      var parity: u64 = 0
      for byte in bytes { parity ^= u64(byte) }
      (parity, 1)
    }

    :fnv => (fnv.hash_32(bytes), 4)
    :xxh => (xxh.xxh32(bytes), 4)
  }

  copy number.le_bytes()[..size]
}

// An erased entry is just one that an entry could turn into, and this tries any.
test "an entry that turns into another valid one is noticed, with any checksum and at any offset" (
  seed: u32,
) {
  var rng = random.new(seed), volume = format(10)
  for checksum in common_checksums {
    for is_big_endian in [false, true] {
      value = rng.bytes(rng.between(1, if rng.below(2) == 0 { 8 } else { 504 }))
      other = if rng.below(2) == 0 { rng.bytes(value.size) } else { value.map(_ => u8(0xff)) }
      if other == value { continue }
      entries = [value, other].map(bytes => {
        sum = checksum.of(bytes)
        bytes + if is_big_endian { sum.reversed() } else { sum }
      })

      var written = rng.bytes(512)
      at = rng.between(0, 512 - entries[0].size)
      written[at..at + entries[0].size].copy_from(entries[0])
      volume.write(0, written)
      overwrite(volume.physical_block(0), entries[1], at)
      expect volume.read(0) fails :damaged
    }
  }
}
