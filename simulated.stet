// A cheap flash chip in memory. Its blocks arrive bad or go bad, by chance or on demand, and its
// power can be cut in the middle of an operation. The same seed gives the same run.
//
// It panics if its driver erases or programs a block that the factory marked, or passes a block
// number or a buffer that doesn't fit the chip.

pub module

import random
import ./flash { Flash, Geometry, PowerCut, erased_byte }

// The ways in which a block can go wrong.
pub type Defect =
  | erase_fails    // An erase reports failure, and changes nothing.
  | erase_tears    // An erase reports failure, and leaves any part of its work done.
  | erase_ignored  // An erase reports success, and changes nothing.
  | program_tears  // A program reports failure, and leaves any part of its work done.
  | false_alarm    // A program reports failure, though all of its bytes arrived.
  | flipped_bit    // A program reports success, with one bit wrong.

const erase_defects: List<Defect> = [:erase_fails, :erase_tears, :erase_ignored]
const program_defects: List<Defect> = [:program_tears, :false_alarm, :flipped_bit]

pub type Chance = F64 where 0.0 <= it <= 1.0

pub data Faults {
  arrives_bad: Chance = 0.0,  // For each block, that the factory marked it.
  wears_out: Chance = 0.0,    // For each erase, that its block gets a lasting defect.
  glitches: Chance = 0.0,     // For each erase or program, that it shows a defect just this once.
}

type Block { bytes: List<u8>, is_marked: Bool, defect: Defect? = none, erase_count: Size = 0 }

// With :failing, this many more operations finish, and the power goes during the next one.
type Power = on | failing(Size) | off

pub type Chip {
  shape: Geometry,
  blocks: List<Block>,
  faults: Faults,
  power: Power,
  rng: random.Rng,
}

// Makes a chip whose good blocks are erased, and whose marked blocks hold noise.
pub fn Chip.new(geometry: Geometry, faults: Faults = Faults {}, seed: Int = 0) -> Chip {
  var rng = random.new(seed), blocks = List<Block>()
  for _ in 0..geometry.block_count {
    is_marked = rng.chance(faults.arrives_bad)
    size = geometry.block_size
    bytes = if is_marked { rng.bytes(size) } else { List.filled(size, erased_byte) }
    blocks.push(Block { bytes, is_marked })
  }

  Chip { shape: geometry, blocks, faults, power: :on, rng }
}

// Marks a block as the factory would have.
pub fn Chip.mark_bad(edit self, block: Size) { @blocks[block].is_marked = true }

// Gives a block a lasting defect, or with none, cures it. Its contents stay as they are.
pub fn Chip.set_defect(edit self, block: Size, defect: Defect?) { @blocks[block].defect = defect }

// Flips one stored bit, as age might.
pub fn Chip.decay(edit self, block: Size) { flip_a_bit(edit @blocks[block].bytes, edit @rng) }

// Lets this many more erases, programs and reads finish, and cuts the power during the next.
pub fn Chip.cut_power_after(edit self, operations: Size) { @power = :failing(operations) }

// Turns the power on, and calls off any cut that's still to come.
pub fn Chip.restore_power(edit self) { @power = :on }

// How many erases of this block have been started.
pub fn Chip.erase_count(self, block: Size) -> Size { @blocks[block].erase_count }

pub Chip is Flash {
  fn geometry(self) -> Geometry { @shape }

  fn is_marked_bad(self, block: Size) -> Bool fails PowerCut {
    if @power is :off { fail PowerCut {} }
    @blocks[block].is_marked
  }

  fn erase(edit self, block: Size) -> Bool fails PowerCut {
    if @blocks[block].is_marked { panic("erased a block that the factory marked as bad") }
    is_cut = @start_operation()
    if @rng.chance(@faults.wears_out) { @blocks[block].defect = @rng.choice(Defect.all) }
    defect = @defect_now(block, erase_defects)

    edit target = @blocks[block]
    target.erase_count += 1
    if is_cut or defect == :erase_tears {
      tear(edit target.bytes, edit @rng, (_, _) => erased_byte)
    } else if defect is not some(:erase_fails | :erase_ignored) {
      target.bytes.fill(erased_byte)
    }

    if is_cut { fail PowerCut {} }
    defect is not some(:erase_fails | :erase_tears)
  }

  fn program(edit self, block: Size, bytes: [u8]) -> Bool fails PowerCut {
    if @blocks[block].is_marked { panic("programmed a block that the factory marked as bad") }
    if bytes.size != @shape.block_size { panic("programmed something other than a whole block") }
    is_cut = @start_operation()
    defect = @defect_now(block, program_defects)

    edit target = @blocks[block]
    if is_cut or defect == :program_tears {
      tear(edit target.bytes, edit @rng, (at, stored) => stored & bytes[at])
    } else {
      clear_bits(edit target.bytes, bytes)
      if defect == :flipped_bit { flip_a_bit(edit target.bytes, edit @rng) }
    }

    if is_cut { fail PowerCut {} }
    defect is not some(:program_tears | :false_alarm)
  }

  fn read(edit self, block: Size, edit bytes: [u8]) fails PowerCut {
    if @start_operation() { fail PowerCut {} }
    bytes.copy_from(@blocks[block].bytes)
  }
}

// Returns whether the power goes during this operation, and fails if it has already gone.
fn Chip.start_operation(edit self) -> Bool {
  match @power {
    :on => {}
    :failing(left) => @power = if left == 0 { :off } else { :failing(left - 1) }
    :off => fail PowerCut {}
  }

  @power is :off
}

// Which defect an operation shows, of those that it can: its block's lasting one, or a glitch.
fn Chip.defect_now(edit self, block: Size, possible: [Defect]) -> Defect? {
  glitch = if @rng.chance(@faults.glitches) { @rng.choice(possible) } else { none }
  if @blocks[block].defect is some(lasting) and possible.has(lasting) { lasting } else { glitch }
}

simd fn clear_bits(edit stored: [u8], bytes: [u8]) {
  require stored.size == bytes.size

  for at in 0..stored.size { stored[at] &= bytes[at] }
}

fn flip_a_bit(edit bytes: [u8], edit rng: random.Rng) {
  at = rng.below(bytes.size)
  bytes[at] ^= u8(1 << rng.below(8))
}

type Progress = nothing | everything | first_bytes | scattered_bits

// Does part of an operation that would have changed each byte to `finished(at, byte)`.
fn tear(edit bytes: [u8], edit rng: random.Rng, finished: fn(Int, u8) -> u8) {
  progress = Progress.all[rng.below(Progress.all.size)]
  reached = rng.below(bytes.size)
  for at in 0..bytes.size {
    done: u8 = match progress {
      :nothing => 0
      :everything => 0xff
      :first_bytes => if at < reached { 0xff } else { 0 }
      :scattered_bits => u8.wrap(rng.next())
    }

    bytes[at] = (finished(at, bytes[at]) & done) | (bytes[at] & ~done)
  }
}
