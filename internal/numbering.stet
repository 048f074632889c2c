// Numbers the copies of the table, and keeps a number in a copy's first 12 bytes.
//
// A cut erase or program leaves ones where there should be zeros. So it can make an ordinary number
// look as high as any, and that may have to be outranked. Above those is a *reserve* of numbers,
// which no cut can raise, since they're stored as a count of how many are left:
//
//   bytes     an ordinary number   a reserve number
//   0 to 7    itself               that count, twice, in case a bit of one is wrong
//   9 to 11   all ones             zeros

import ./snapshot { number_of }

// What either kind reads as once it has been erased. No save uses it, and the reserve is above it.
pub const erased: i128 = 0xffff_ffff_ffff_ffff
pub const highest: i128 = erased + 0xffff_ffff

pub type Number = i128 where 0 <= it <= highest

// The next number that a save may use, or none if the reserve has run out.
pub fn next_after(number: Number) -> Number? {
  claim if result is some(next) {
    next > number and next != erased and next % 256 != 0xff
  } else {
    number == highest
  }

  Number.of(if is_usable(number + 1) { number + 1 } else { number + 2 })
}

fn is_usable(number: i128) -> Bool {
  // Startup would pass over the copy.
  if number == erased { return false }

  // A copy's first byte is never all ones, for either kind of number. So an erase that's cut just
  // after it spoils the copy, and can't mend a bit that was wrong there.
  number % 256 != 0xff
}

// The image has a number of either kind, just as the table above shows.
pub spec fn is_stored_in(image: [u8]) -> Bool {
  image.size >= 12
    and image[9] == image[10] == image[11]
    and (image[9] == 0xff or (image[9] == 0 and image.load_le32(0) == image.load_le32(4)))
}

// Apart from one byte, `left` has a one wherever `whole` does, as after a cut erase or program.
pub spec fn is_left_of(left: [u8], whole: [u8], wrong: Int) -> Bool {
  left.size == whole.size and every at, byte in whole { at == wrong or (left[at] & byte) == byte }
}

pub proof fn a_cut_spares_the_reserve(left: [u8], whole: [u8], wrong: Int) {
  require is_stored_in(whole), is_left_of(left, whole, wrong)
  claim number_of(left) <= max(number_of(whole), erased)
}

pub fn store(edit image: [u8], number: Number) {
  require image.size >= 12
  claim number_of(image) == number and is_stored_in(image)

  if number <= erased {
    image.store_le64(0, u64(number))
    image[9..12].fill(0xff)
  } else {
    image.store_le32(0, u32(highest - number))
    image.store_le32(4, u32(highest - number))
    image[9..12].fill(0)
  }
}

// Returns none if it has been erased. Such a copy is no copy at all, whatever its checksum says.
pub fn load(image: [u8]) -> Number? {
  require image.size >= 12
  claim if result is some(number) { number == number_of(image) }
  claim (result is none) == (number_of(image) == erased)

  number: Number = if image[9] == 0 and image[10] == 0 and image[11] == 0 {
    highest - max(image.load_le32(0), image.load_le32(4))
  } else {
    image.load_le64(0)
  }

  if number == erased { none } else { number }
}
