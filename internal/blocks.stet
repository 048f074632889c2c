// Writes single physical blocks so that they can be trusted.
//
// Every block that the layer writes ends with a seal, which shows later that the write finished:
//
//   4 bytes  a label that says what the block holds
//   4 bytes  the checksum of everything before it
//
// All numbers on the chip are little-endian.

import ../flash { Flash, PowerCut, erased_byte }
import ./checksum

pub const seal_size = 8

// A data block's label is its logical number, which is always less than this. So no data can pass
// for a table, and an erased block can't pass for either.
pub const table_label: u32 = 0xbadb_7ab1

// The format above, for claims to compare the code with.
pub spec fn has_seal(image: [u8], label: Int) -> Bool {
  opaque
  image.size >= 8
    and image.load_le32(image.size - 8) == label
    and image.load_le32(image.size - 4) == checksum.by_definition(image[..image.size - 4])
}

pub spec fn has_any_seal(image: [u8]) -> Bool {
  image.size >= 8 and has_seal(image, image.load_le32(image.size - 8))
}

// A write of some logical block finished here, and is undamaged.
pub spec fn has_data_seal(image: [u8]) -> Bool {
  has_any_seal(image) and image.load_le32(image.size - 8) < table_label
}

// The image is these bytes, and then a seal with this label.
pub spec fn holds(image: [u8], label: Int, bytes: [u8]) -> Bool {
  opaque
  image.size >= 8 and has_seal(image, label) and image[..image.size - 8] == bytes
}

// A block that's wrong in one byte is never taken for sound, wherever that byte is.
pub proof fn a_wrong_byte_breaks_a_seal(image: [u8], label: u32, at: Size, byte: u8, other: u32) {
  require has_seal(image, label), at < image.size, byte != image[at]
  claim not has_seal(image.with_item_at(at, byte), other)

  if at < image.size - 4 {
    checksum.shows_a_wrong_byte(image[..image.size - 4], at, byte)
  }
}

// A label and some bytes can be sealed in only one way.
pub proof fn seals_agree(one: [u8], other: [u8], label: Int) {
  require one.size >= 8, has_seal(one, label), holds(other, label, one[..one.size - 8])
  claim one == other
}

pub fn seal(edit image: [u8], label: u32) {
  require image.size >= seal_size
  claim holds(image, label, (old image)[..image.size - seal_size])

  checksum_at = image.size - 4
  image.store_le32(image.size - seal_size, label)
  image.store_le32(checksum_at, checksum.of(image[..checksum_at]))
}

pub fn is_sealed(image: [u8], label: u32) -> Bool {
  require image.size >= seal_size
  claim result == has_seal(image, label)

  checksum_at = image.size - 4
  image.load_le32(image.size - seal_size) == label
    and image.load_le32(checksum_at) == checksum.of(image[..checksum_at])
}

// What a spoiled block would hold if the decay of one bit gave it a seal with this label. Nothing
// is ever read from that, but it has to be made harmless before a write is acknowledged.
pub fn if_mended(image: [u8], label: u32) -> List<u8>? {
  require image.size >= seal_size
  claim if result is some(mended) { mended.size == image.size and has_seal(mended, label) }
  claim if result is some(mended) {
    any wrong in 0..image.size { mended == image.with_item_at(wrong, mended[wrong]) }
  }

  // This spares every mount a search of the blocks that are blank.
  if (image.load_le32(image.size - seal_size) ^ label).count_ones() > 1 { return none }

  bit = try checksum.wrong_bit(image)
  var mended = copy image
  mended[bit / 8] ^= u8(1) << (bit % 8)
  if is_sealed(mended, label) { mended } else { none }
}

// The same, for claims. Their lists may have any size, but Stet lets them pass code one of at most
// 2^48 items. No block comes near that.
pub spec fn after_mending(image: [u8], label: u32) -> List<u8>? {
  if seal_size <= image.size <= 1 << 48 { if_mended(image, label) } else { none }
}

pub fn is_data(image: [u8]) -> Bool {
  require image.size >= seal_size
  claim result == has_data_seal(image)

  label = image.load_le32(image.size - seal_size)
  label < table_label and is_sealed(image, label)
}

pub spec fn is_blank(image: [u8]) -> Bool {
  every byte in image { byte == 0xff }
}

pub fn is_erased(image: [u8]) -> Bool {
  claim result == is_blank(image)

  image.all(byte => byte == erased_byte)
}

// An erased block can't pass for data or for a table.
pub proof fn a_blank_block_has_no_seal(image: [u8], label: u32) {
  require is_blank(image), label <= table_label
  claim not has_seal(image, label)
}

// The calls so far may have changed this block.
pub spec fn was_touched(block: Int) -> Bool {
  Flash.erase(block) called or Flash.program(block) called or write(block) called
}

// Replaces a block's contents. Returns false if the chip reports a failure, or if the block doesn't
// read back as `image`. With `checks_erase`, it also has to read back blank before it's programmed.
pub fn write(block: Size, image: [u8], edit read_back: [u8], checks_erase: Bool = false) -> Bool
    fails PowerCut {
  require read_back.size == image.size
  claim if succeeds and result {
    Flash.program(block, image) returned true and read_back == image
  }

  claim if succeeds and result {
    after Flash.program(_, _) returned _ { Flash.read(block, _) returned _ }
  }

  claim if fails {
    Flash.erase failed PowerCut or Flash.program failed PowerCut or Flash.read failed PowerCut
  }

  claim before Flash.erase(target) { target == block and Flash.program never called }
  claim before Flash.program(target, bytes) {
    target == block
      and bytes == image
      and Flash.erase returned true
      and if checks_erase { is_seen_blank(block) } else { Flash.read never called }
  }

  // The chip's answers decide the result, so a good block is never refused.
  claim every Flash.read(target, seen) returned _ {
    target == block and (checks_erase or (succeeds and result == (seen == image)))
  }

  claim if checks_erase and succeeds and not result {
    Flash.erase returned false
      or Flash.program returned false
      or last Flash.read(block, seen) returned _
        and if Flash.program called { seen != image } else { not is_blank(seen) }
  }

  claim if succeeds and result { last Flash.read(block, seen) returned _ and seen == image }

  claim if succeeds {
    Flash.read returned _ or Flash.erase returned false or Flash.program returned false
  }

  if not Flash.erase(block) { return false }
  if checks_erase {
    Flash.read(block, edit read_back)
    if not is_erased(read_back) { return false }
  }

  if not Flash.program(block, image) { return false }
  Flash.read(block, edit read_back)
  read_back == image
}

pub spec fn is_seen_blank(block: Int) -> Bool {
  last Flash.read(block, seen) returned _ and is_blank(seen)
}

// Empties a block. Returns false if the chip reports a failure, or if anything is left in it.
pub fn erase(block: Size, edit read_back: [u8]) -> Bool fails PowerCut {
  claim before Flash.erase(target) { target == block and Flash.read never called }
  claim Flash.program never called
  claim every Flash.read(target, seen) returned _ {
    target == block and succeeds and result == is_blank(seen)
  }

  claim if succeeds {
    if result {
      Flash.erase returned true and Flash.read returned _
    } else {
      Flash.erase returned false or Flash.read returned _
    }
  }

  if not Flash.erase(block) { return false }
  Flash.read(block, edit read_back)
  is_erased(read_back)
}
