// Says which physical block holds each logical one. The chip is laid out in three areas:
//
//   table blocks  where the copies of this mapping are kept
//   home blocks   one for each logical block, in order
//   spares        handed out in order, and never taken back
//
// With an update limit, the last logical blocks are the journal's, and the rest are the user's.
//
// Only the spares' owners are saved, and a logical block lives in the last spare that it owns. A
// spare has one owner, so no saved table can make two logical blocks share a physical one.

import ../flash { BlockCount }

// Two of these hold the table at any time, and the rest take over as they fail.
pub const table_block_count = 8

// The owner of a spare that turned out to be bad before it held anything.
const nobody: u32 = 0xffff_ffff

// An encoded mapping is three counts, of the logical blocks, the spares and the spares used, and
// then the owner of each used spare. Each is 4 bytes.
const counts_size = 12

// No table has room for this many spares, so the bits above their count hold the update limit. A
// version that knows nothing of updates then refuses the table, and doesn't ignore the journal.
const limit_unit = 1 << 28

pub const highest_update_limit = 8

pub type UpdateLimit = Int where 0 <= it <= highest_update_limit
pub type SpareCount = Int where 0 <= it < limit_unit

// The journal has a slot for each block of an update, and one block for its record.
pub fn journal_size(limit: UpdateLimit) -> Size {
  if limit == 0 { 0 } else { limit + 1 }
}

pub type Mapping {
  pub readonly spare_count: SpareCount,
  pub readonly update_limit: UpdateLimit,
  owners: List<u32>,  // For each spare that's been used.
  places: List<u32>,  // For each logical block, its physical one.
}
  where owners.size <= spare_count,
    table_block_count + places.size + spare_count <= 1 << 31,
    journal_size(update_limit) <= places.size
  // Each block is at home, or in a spare that it owns.
  claim every block, place in @places {
    spare = place - table_block_count - @places.size
    place == table_block_count + block or (0 <= spare < @owners.size and @owners[spare] == block)
  }

  // It's in the last spare that it owns, so the owners alone say where every block is.
  claim owns_no_later_spare(@places, @owners)

spec fn owns_no_later_spare(places: [u32], owners: [u32]) -> Bool {
  opaque
  every spare, owner in owners {
    owner == nobody
      or (owner < places.size and places[owner] >= table_block_count + places.size + spare)
  }
}

// In any mapping, two logical blocks are in different physical ones, which are on the chip, outside
// the table's blocks and before any spare that's still to be handed out.
pub proof fn blocks_are_never_shared(mapping: Mapping, a: Size, b: Size) {
  require a < mapping.block_count(), b < mapping.block_count(), a != b
  claim mapping.find(a) != mapping.find(b)
  claim table_block_count
    <= mapping.find(a)
    < table_block_count + mapping.block_count() + mapping.spare_count
  claim if mapping.next_spare() is some(spare) { mapping.find(a) < spare }
}

pub fn Mapping.new(
  block_count: BlockCount,
  spare_count: SpareCount,
  update_limit: UpdateLimit = 0,
) -> Mapping {
  require table_block_count + block_count + spare_count <= 1 << 31
  require journal_size(update_limit) <= block_count

  places = List.filled_by(block_count, block => u32(table_block_count + block))
  Mapping { spare_count, update_limit, owners: [], places }
}

pub fn Mapping.block_count(self) -> Size { @places.size }

pub fn Mapping.user_blocks(self) -> Size { @places.size - journal_size(@update_limit) }

// The journal's blocks come after the user's.
pub fn Mapping.record_block(self) -> Size { @user_blocks() }
pub fn Mapping.slot_block(self, slot: UpdateLimit) -> Size { @user_blocks() + 1 + slot }

pub fn Mapping.spares_left(self) -> Size { @spare_count - @owners.size }

pub fn Mapping.find(self, block: Size) -> Size {
  require block < @block_count()

  @places[block]
}

pub spec fn Mapping.place_of(self, block: Int) -> Int? {
  if 0 <= block < @places.size { some(Int(@places[block])) } else { none }
}

// The physical block is this logical block's own, or a spare that hasn't been handed out.
pub spec fn Mapping.is_free_for(self, block: Int, place: Int) -> Bool {
  @place_of(block) == place or place >= table_block_count + @places.size + @owners.size
}

pub spec fn Mapping.has_layout_of(self, other: Mapping) -> Bool {
  @places.size == other.places.size
    and @spare_count == other.spare_count
    and @update_limit == other.update_limit
}

// Both have every block in the same place, though one may have discarded more spares.
pub spec fn Mapping.agrees_with(self, other: Mapping) -> Bool { @places == other.places }

// The physical block that the next call of `move_to_spare` or `discard_spare` uses up.
pub fn Mapping.next_spare(self) -> Size? {
  if @spares_left() == 0 { none } else { table_block_count + @places.size + @owners.size }
}

// Gives a logical block the next spare. Nothing leads to its old physical block again.
pub fn Mapping.move_to_spare(edit self, block: Size) {
  require block < @block_count(), @spares_left() > 0
  claim (old self).next_spare() == @find(block)
  claim every other in 0..@block_count() {
    other == block or @find(other) == (old self).find(other)
  }

  @places[block] = u32(table_block_count + @places.size + @owners.size)
  @owners.push(u32(block))
}

pub fn Mapping.discard_spare(edit self) {
  require @spares_left() > 0

  @owners.push(nobody)
}

// The largest pool whose mapping still fits in this many bytes when every spare has been used.
pub fn most_spares(room: Size) -> Int { (room - counts_size).floor_div(4) }

// The size of the chip that this mapping fills.
pub fn Mapping.chip_blocks(self) -> BlockCount { table_block_count + @places.size + @spare_count }

// The bytes start with this mapping's encoding, and have room for it to use all of its spares.
pub spec fn Mapping.is_encoded_in(self, bytes: [u8]) -> Bool {
  bytes.size >= 12 + 4 * @spare_count
    and bytes.load_le32(0) == @places.size
    and bytes.load_le32(4) == @spare_count + (1 << 28) * @update_limit
    and bytes.load_le32(8) == @owners.size
    and every spare, owner in @owners { bytes.load_le32(12 + 4 * spare) == owner }
}

// No bytes are the encoding of two mappings.
pub proof fn encodings_differ(a: Mapping, b: Mapping, bytes: [u8]) {
  require a.is_encoded_in(bytes), b.is_encoded_in(bytes)
  claim a == b
}

// Leaves the bytes after the mapping as they were.
pub fn Mapping.encode(self, edit bytes: [u8]) {
  require @spare_count <= most_spares(bytes.size)
  claim @is_encoded_in(bytes)

  bytes.store_le32(0, u32(@places.size))
  bytes.store_le32(4, u32(@spare_count + limit_unit * @update_limit))
  bytes.store_le32(8, u32(@owners.size))
  for spare, owner in @owners {
    invariant bytes.load_le32(0) == @places.size
    invariant bytes.load_le32(4) == @spare_count + limit_unit * @update_limit
    invariant bytes.load_le32(8) == @owners.size
    invariant every done in 0..spare { bytes.load_le32(12 + 4 * done) == @owners[done] }

    bytes.store_le32(counts_size + 4 * spare, owner)
  }
}

// Returns none unless the bytes describe a mapping that fills a chip of this many blocks.
pub fn decode(bytes: [u8], chip_blocks: BlockCount) -> Mapping? {
  claim never panics
  claim if result is some(found) {
    found.is_encoded_in(bytes) and found.chip_blocks() == chip_blocks
  }

  // Whatever was encoded for this chip comes back.
  claim every saved: Mapping {
    if saved.is_encoded_in(bytes) and saved.chip_blocks() == chip_blocks { result == saved }
  }

  block_count = Int(try bytes.le32(0))
  spares_and_limit = Int(try bytes.le32(4))
  spare_count = spares_and_limit % limit_unit
  update_limit = try UpdateLimit.of(spares_and_limit / limit_unit)
  used = Int(try bytes.le32(8))
  if table_block_count + block_count + spare_count != chip_blocks { return none }
  if used > spare_count or spare_count > most_spares(bytes.size) { return none }
  if journal_size(update_limit) > block_count { return none }

  var mapping = Mapping.new(block_count, spare_count, update_limit)
  for spare in 0..used {
    invariant mapping.owners.size == spare

    owner = bytes.load_le32(counts_size + 4 * spare)
    if owner == nobody {
      mapping.discard_spare()
    } else if owner < block_count {
      mapping.move_to_spare(owner)
    } else {
      return none
    }
  }

  mapping
}
