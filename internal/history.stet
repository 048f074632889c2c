// Lets claims speak of what the mapping's blocks hold, from one write to the next. Nothing here
// runs.

import ./blocks
import ./journal
import ./mapping { Mapping }
import ./snapshot { Snapshot }

// What each of the mapping's blocks holds, with its seal, wherever it is on the chip.
pub spec data Images { all: List<List<u8>> }

pub spec fn Images.at(self, block: Int) -> [u8] {
  opaque
  @all.get(block) else []
}

// The contents after each number of writes.
pub spec data History { states: List<Images> }

pub spec fn History.at(self, writes: Int) -> Images {
  opaque
  @states.get(writes) else Images { all: [] }
}

// One write of a block, as it turned out.
pub spec data Write { block: Int, label: Int, bytes: List<u8>, is_acknowledged: Bool }

// It changes only its own block. Unless it's acknowledged, it may leave that as it was, or
// unsealed.
pub spec fn Write.may_leave(self, block: Int, earlier: [u8], later: [u8]) -> Bool {
  if block != @block {
    later == earlier
  } else {
    blocks.holds(later, @label, @bytes)
      or (not @is_acknowledged and (later == earlier or not blocks.has_any_seal(later)))
  }
}

// The same of every block, as one mapping found it on the chip, and as another then finds it.
pub spec fn Write.leads(
  self,
  earlier: Snapshot,
  from: Mapping,
  later: Snapshot,
  to: Mapping,
) -> Bool {
  opaque
  from.block_count() == to.block_count() and every block in 0..to.block_count() {
    @may_leave(block, earlier.at(from.find(block)), later.at(to.find(block)))
  }
}

pub spec fn History.has_write(self, number: Int, write: Write) -> Bool {
  every block: Int {
    write.may_leave(block, @at(number - 1).at(block), @at(number).at(block))
  }
}

// The blocks that this image names, as the record of a volume with this many blocks.
pub spec fn record_in(image: [u8], block_count: Int, limit: Int) -> [u32] {
  opaque
  if limit > 0 and image.size >= 8 and blocks.has_seal(image, block_count) {
    journal.named_in(image[..image.size - 8], block_count, limit)
  } else {
    []
  }
}

// The blocks that it would name, if it's spoiled and one bit's decay mended it.
pub spec fn dormant_record_in(image: [u8], block_count: Int, limit: Int) -> [u32] {
  if not 0 <= block_count <= 1 << 31 { return [] }
  mended = blocks.after_mending(image, u32(block_count)) else return []
  record_in(mended, block_count, limit)
}

// The user's blocks, as a volume reads them. It reads those in `redirected` from their slots.
pub spec data View { images: Images, block_count: Int, redirected: List<u32> }

pub spec fn View.source_of(self, block: Int) -> Int {
  if @redirected.find_where(named => named == block) is some(slot) {
    @block_count + 1 + slot
  } else {
    block
  }
}

pub spec fn View.at(self, block: Int) -> [u8] { @images.at(@source_of(block)) }

// Reading this block returns these bytes.
pub spec fn View.has(self, block: Int, bytes: [u8]) -> Bool {
  blocks.holds(@at(block), block, bytes)
}

// Every block reads the same in both, even one that's blank or damaged.
pub spec fn View.is_same_as(self, other: View) -> Bool {
  every block in 0..@block_count { @at(block) == other.at(block) }
}

pub spec fn View.differs_only_at(self, other: View, written: Int) -> Bool {
  every block in 0..@block_count { block == written or @at(block) == other.at(block) }
}
