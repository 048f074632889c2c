// The checksum in a seal. It's a 32-bit CRC, with a polynomial that no standard uses.
//
// A CRC can't see one entry turn into another if each ends with a CRC of the same polynomial,
// whatever their starting values. So the layer mustn't share one with its users' data. This one was
// drawn at random from the primitive ones, so it has no factor in common with a standard one, and a
// change that repeats along a block doesn't cancel out.

import crc { Crc }

// It's 0xac24a0af, with its bits reversed.
const polynomial: u32 = 0xf505_2435
const tables = Crc.of(polynomial)

// The same sum, a bit at a time.
pub spec fn by_definition(bytes: [u8]) -> u32 {
  ~Crc.register_after(0xffff_ffff, polynomial, bytes, bytes.size)
}

pub fn of(bytes: [u8]) -> u32 {
  claim result == by_definition(bytes)

  ~tables.update_raw(0xffff_ffff, bytes)
}

// Given bytes that end with a checksum of the rest, finds a bit whose flip would make that right.
// Bits are counted from the lowest of the first byte. In up to 512 MiB, only one can do that.
pub fn wrong_bit(bytes: [u8]) -> Size? {
  require bytes.size >= 4
  claim if result is some(bit) { bit < 8 * bytes.size }

  stored_at = bytes.size - 4
  difference = of(bytes[..stored_at]) ^ bytes.load_le32(stored_at)

  // A flip makes the same difference as a flip of the next bit, shifted once more.
  var effect: u32 = 1 << 31
  for bit in reverse 0..8 * bytes.size {
    if effect == difference { return bit }
    effect = (effect >> 1) ^ (polynomial * (effect & 1))
  }

  none
}

pub proof fn shows_a_wrong_byte(bytes: [u8], at: Size, byte: u8) {
  require at < bytes.size, byte != bytes[at]
  claim by_definition(bytes.with_item_at(at, byte)) != by_definition(bytes)

  registers_part_at(bytes, at, byte, bytes.size)
}

// The registers agree up to the wrong byte, and never again.
proof fn registers_part_at(bytes: [u8], at: Size, byte: u8, count: Int) {
  require at < bytes.size, byte != bytes[at], 0 <= count <= bytes.size
  decreases count
  claim (count <= at)
    == (Crc.register_after(0xffff_ffff, polynomial, bytes.with_item_at(at, byte), count)
      == Crc.register_after(0xffff_ffff, polynomial, bytes, count))

  if count == 0 { return }
  registers_part_at(bytes, at, byte, count - 1)
  wrong = bytes.with_item_at(at, byte)
  a_step_keeps_a_difference(
    Crc.register_after(0xffff_ffff, polynomial, wrong, count - 1),
    Crc.register_after(0xffff_ffff, polynomial, bytes, count - 1),
    wrong[count - 1],
    bytes[count - 1],
  )
}

proof fn a_step_keeps_a_difference(one: u32, other: u32, one_byte: u8, other_byte: u8) {
  claim if (one == other) != (one_byte == other_byte) {
    Crc.shift_bits(one ^ u32(one_byte), polynomial, 8)
      != Crc.shift_bits(other ^ u32(other_byte), polynomial, 8)
  }

  shifts_keep_a_difference(one ^ u32(one_byte), other ^ u32(other_byte), 8)
}

proof fn shifts_keep_a_difference(one: u32, other: u32, count: Int) {
  decreases count
  claim if one != other {
    Crc.shift_bits(one, polynomial, count) != Crc.shift_bits(other, polynomial, count)
  }

  if count <= 0 { return }
  shifts_keep_a_difference(one, other, count - 1)
  a_shift_keeps_a_difference(
    Crc.shift_bits(one, polynomial, count - 1),
    Crc.shift_bits(other, polynomial, count - 1),
  )
}

proof fn a_shift_keeps_a_difference(one: u32, other: u32) {
  claim if one != other {
    Crc.shift_one_bit(one, polynomial) != Crc.shift_one_bit(other, polynomial)
  } by bits
}
