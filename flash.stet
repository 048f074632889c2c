// What the layer needs from a flash chip. Provide this port for your own chip, or use the one in
// simulated.stet.

pub module

// The table stores block numbers in 32 bits, and keeps the top of that range for markers.
pub type BlockCount = Int where 0 <= it <= 1 << 31

// The smallest block has room for a table with a few spares.
pub type BlockSize = Int where 64 <= it <= 1 << 30

// A block is the unit of erasing, programming and reading. Its size is in bytes.
pub data Geometry { block_count: BlockCount, block_size: BlockSize }

// Every byte of an erased block has this value. Programming can only clear bits.
pub const erased_byte: u8 = 0xff

// The chip has no power. An erase or a program that fails with this may have done any part of its
// work.
pub data PowerCut {}

PowerCut is Shown {
  fn text(self) -> Text { "the flash lost power" }
}

// A block's contents must change only when that block is erased or programmed.
pub port Flash {
  geometry() -> Geometry

  // Whether the factory marked this block as bad. Such a block is never erased or programmed.
  is_marked_bad(block: Size) -> Bool fails PowerCut

  // These return false if the chip reports a failure. They may also go wrong and return true.
  erase(block: Size) -> Bool fails PowerCut
  program(block: Size, bytes: [u8]) -> Bool fails PowerCut

  read(block: Size, edit bytes: [u8]) fails PowerCut
}
