// A chip with the simulated one's faults, and the worst of luck. What goes wrong is often wrong by
// just one bit, a spoiled block seldom erases, and a program that's torn mends whatever it can.

import random
import badblocks/flash { Flash, Geometry, PowerCut, erased_byte }
import badblocks/simulated { Defect }

const block_size = 64

data Block {
  bytes: List<u8>,
  meant: List<List<u8>> = [],  // All that it has been told to hold.
}

fn Block.is_blank(self) -> Bool { @bytes.all(byte => byte == erased_byte) }
fn Block.is_sound(self) -> Bool { @meant.has(@bytes) }

// It chooses its own defects and power cuts, and the power comes straight back.
pub type Spiteful { blocks: List<Block>, rng: random.Rng }

pub fn Spiteful.new(block_count: Size, seed: Int) -> Spiteful {
  blank = Block { bytes: List.filled(block_size, erased_byte) }
  Spiteful { blocks: List.filled(block_count, blank), rng: random.new(seed) }
}

// Flips a bit in the block, if it's sound.
pub fn Spiteful.spoil(edit self, block: Size) {
  if @blocks[block].is_sound() { @blocks[block].flip_a_bit(edit @rng) }
}

// The chip after one bit's decay has mended this block, if that's all that it takes.
pub fn Spiteful.after_mending(self, block: Size) -> Spiteful? {
  target = @blocks[block]
  meant = try target.meant.first_where(meant => bits_apart(meant, target.bytes) == 1)
  var chip = copy self
  chip.blocks[block].bytes = copy meant
  chip
}

fn bits_apart(one: [u8], other: [u8]) -> Int {
  var count = 0
  for at, byte in one { count += (byte ^ other[at]).count_ones() }
  count
}

// A cut may come during an operation, or between it and the read that would check it.
type Cut = never_comes | during | after

fn Spiteful.choose_cut(edit self, block: Size) -> Cut {
  if @rng.below(if block < 8 { 5 } else { 16 }) > 0 { return :never_comes }
  if @rng.below(3) > 0 { :during } else { :after }
}

fn Spiteful.choose_defect(edit self) -> Defect? {
  if @rng.below(12) == 0 { @rng.choice(Defect.all) } else { none }
}

pub Spiteful is Flash {
  fn geometry(self) -> Geometry { Geometry { block_count: @blocks.size, block_size } }
  fn is_marked_bad(self, _block: Size) -> Bool fails PowerCut { false }

  fn erase(edit self, block: Size) -> Bool fails PowerCut {
    cut = @choose_cut(block)
    var defect = @choose_defect()
    edit target = @blocks[block]
    if not target.is_blank() and not target.is_sound() {
      defect = [defect, :erase_fails, :erase_ignored][@rng.below(3)]
    }

    if cut is :during or defect == :erase_tears {
      target.tear_erase(edit @rng)
    } else if defect is not some(:erase_fails | :erase_ignored) {
      target.bytes.fill(erased_byte)
    }

    if cut is not :never_comes { fail PowerCut {} }
    defect is not some(:erase_fails | :erase_tears)
  }

  fn program(edit self, block: Size, bytes: [u8]) -> Bool fails PowerCut {
    cut = @choose_cut(block)
    defect = @choose_defect()
    edit target = @blocks[block]
    finished = List.filled_by(block_size, at => target.bytes[at] & bytes[at])
    if cut is :during or defect == :program_tears {
      target.tear_program(finished, edit @rng)
    } else {
      target.bytes = finished
      if defect == :flipped_bit { target.flip_a_bit(edit @rng) }
    }

    _ = target.meant.push_unique(copy bytes)
    if cut is not :never_comes { fail PowerCut {} }
    defect is not some(:program_tears | :false_alarm)
  }

  fn read(self, block: Size, edit bytes: [u8]) fails PowerCut {
    bytes.copy_from(@blocks[block].bytes)
  }
}

fn Block.flip_a_bit(edit self, edit rng: random.Rng) {
  @bytes[rng.below(block_size)] ^= u8(1 << rng.below(8))
}

// It gets through none, some or all of the bytes, or sets one bit of a sound block.
fn Block.tear_erase(edit self, edit rng: random.Rng) {
  if @is_sound() and rng.below(2) == 0 {
    @bytes[rng.below(block_size)] |= u8(1 << rng.below(8))
  } else {
    @bytes[..[0, 1, block_size][rng.below(3)]].fill(erased_byte)
  }
}

// It mends a spoiled block if it can. Otherwise it does nothing, or everything, or all but one bit.
fn Block.tear_program(edit self, finished: [u8], edit rng: random.Rng) {
  mended = @meant.find_last_where(meant => is_within(finished, meant) and is_within(meant, @bytes))
  if not @is_blank() and mended is some(at) {
    @bytes = copy @meant[at]
  } else if rng.below(4) > 0 {
    at = rng.below(block_size)
    missed = @bytes[at] & u8(1 << rng.below(8))
    @bytes = copy finished
    @bytes[at] |= missed
  }
}

// Whether programming could turn `more` into `fewer`.
fn is_within(fewer: [u8], more: [u8]) -> Bool {
  for at, byte in fewer {
    if (byte & ~more[at]) != 0 { return false }
  }

  true
}
