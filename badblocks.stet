// Makes a cheap flash chip look like an unbroken run of good blocks.
//
//     var volume = badblocks.mount() catch Problem.no_table { badblocks.format(spares: 20) }
//     volume.write(7, bytes)
//     stored = volume.read(7)
//
// Every call reaches the chip through the Flash port, and fails with PowerCut if the chip does.
// This file has the volume, its problems and what it reports. The other calls are in its parts:
//
//   startup.stet  mount, format and reformat
//   reads.stet    read and read_into
//   writes.stet   write and write_if_changed
//   updates.stet  update
//
// store.stet has the step that the last two share. durability.stet, atomicity.stet and proofs/ only
// state and prove claims.

pub module

// Nothing that a caller passes or a chip holds may crash the meter. `must not panic` would also
// ask that of the user's driver.
must only panic explicitly

part startup, reads, writes, updates, store, durability, atomicity, proofs/store

import ./flash { BlockCount, BlockSize, Flash, PowerCut }
import ./internal/blocks { seal_size }
import ./internal/history { History, Images, View, Write, dormant_record_in, record_in }
import ./internal/journal
import ./internal/mapping { Mapping, UpdateLimit, journal_size, table_block_count }
import ./internal/mirror { Mirror, has_found_decay, has_room }
import ./internal/snapshot { Snapshot, is_copy_of, may_leave, number_of }

pub type Problem =
  | no_table    // The chip has no sound table, and holds no data either.
  | table_lost  // The chip has no sound table, but holds data that might be recovered.
  | already_formatted
  | pool_too_large
  | no_such_block
  | wrong_size
  | blank    // The block was never written, or a write stopped just after erasing it.
  | damaged  // A write to the block didn't finish, or its contents have decayed.
  | out_of_spares
  | table_not_saved
  | too_many_blocks  // An update is over the volume's limit, or a format asks for a limit above 8.
  | repeated_block

Problem is Shown {
  fn text(self) -> Text {
    match self {
      :no_table => "the chip has no sound remapping table"
      :table_lost => "the chip holds data, but has lost its remapping table"
      :already_formatted => "the chip is already formatted"
      :pool_too_large => "that many spares don't fit in this chip or its table"
      :no_such_block => "the volume has no such block"
      :wrong_size => "the data isn't the size of a block"
      :blank => "the block is blank"
      :damaged => "the block is unfinished or damaged"
      :out_of_spares => "a block failed, and no good spare is left"
      :table_not_saved => "the remapping table can't be saved in two copies"
      :too_many_blocks => "that's more blocks than an update can have"
      :repeated_block => "the update names a block twice"
    }
  }
}

// Keep just one for a chip at a time, since two would hand out the same spares.
pub unique type Volume {
  mapping: Mapping,
  mirror: Mirror,
  unfinished: Unfinished = :nothing,

  // How many times `store` has been called, which is its place in a history (atomicity.stet).
  stores: ProofOnly<Count> = proof_only(Count { value: 0 }),

  // Each of these is the size of a physical block.
  image: List<u8>,
  read_back: List<u8>,
} where image.size >= journal.record_size + seal_size, read_back.size == image.size
  claim has_room(@image.size, @mapping)
  claim @unfinished.named().size <= @mapping.update_limit
  claim every block in @unfinished.named() { block < @mapping.user_blocks() }

fn Volume.of(take mapping: Mapping, take mirror: Mirror, take image: List<u8>) -> Volume {
  require image.size >= journal.record_size + seal_size
  proved require has_room(image.size, mapping)

  Volume { mapping, mirror, read_back: copy image, image }
}

// Blocks are numbered from 0. Neither their count nor their size ever changes.
pub fn Volume.block_count(self) -> Size { @mapping.user_blocks() }
pub fn Volume.block_size(self) -> Size { @image.size - seal_size }

// The most blocks in one update, as it was formatted.
pub fn Volume.update_limit(self) -> Size { @mapping.update_limit }

// The spares that haven't been tried. Some may turn out to be bad.
pub fn Volume.spares_left(self) -> Size { @mapping.spares_left() }

// The table blocks that haven't been found bad. Saving the table takes two.
pub fn Volume.table_blocks_left(self) -> Int { @mirror.blocks_left() }

// Where a block is on the chip just now, for diagnostics and for aiming faults in tests.
pub fn Volume.physical_block(self, block: Int) -> Size fails Problem {
  if not 0 <= block < @block_count() { fail :no_such_block }
  @mapping.find(block)
}
