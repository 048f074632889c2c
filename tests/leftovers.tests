// Whatever a cut leaves of a table, the chip can still be written and reformatted. A leftover is
// seldom one bit from a good checksum, so these are built to be, as any is in the largest blocks.

import badblocks { Volume, format, mount, reformat }
import random
import badblocks/flash { Flash, Geometry, erased_byte }
import badblocks/simulated { Chip }
import ../internal/checksum
import ./helpers { flipped, overwrite, pattern, stored_at }

const spares = 8
const geometry = Geometry { block_count: 20, block_size: 64 }

// Where a copy's parts start, in bits. Its number comes first.
const retired_at = 8 * 8
const mapping_at = 8 * 12
const label_at = 8 * 56
const checksum_at = 8 * 60
const bit_count = 8 * 64

fn is_set(image: [u8], bit: Size) -> Bool { ((image[bit / 8] >> (bit % 8)) & 1) == 1 }

// The bits in which the stored checksum is wrong.
fn error_in(image: [u8]) -> u32 { checksum.of(image[..60]) ^ image.load_le32(60) }

// Some bits to flip, and what that does to the checksum's error.
data Flips { bits: Set<Size>, effect: u32 }

// Combines it with each of the others that makes its effect smaller.
fn Flips.reduce(edit self, others: [Flips]) {
  for other in others {
    if (@effect ^ other.effect) < @effect {
      @bits = @bits.difference(other.bits).union(other.bits.difference(@bits))
      @effect ^= other.effect
    }
  }
}

// Flips some of these bits so that the checksum is good, preferring those that come first.
fn with_good_checksum(image: [u8], bits: [Size]) -> List<u8>? {
  var basis = List<Flips>(), wanted = Flips { bits: Set(), effect: error_in(image) }
  for bit in bits {
    effect = error_in(flipped(image, [bit])) ^ error_in(image)
    var flips = Flips { bits: Set.of([bit]), effect }
    flips.reduce(basis)
    if flips.effect == 0 { continue }
    basis.push(flips)
    wanted.reduce(basis)
    if wanted.effect == 0 { return flipped(image, wanted.bits.keys()) }
  }

  none
}

// A cut erase or program leaves a copy with ones where it should have zeros. This has them in a run
// of its number's bits, and in as few others as leave it just `wrong_bit` from a good checksum.
fn leftover(sound: [u8], wrong_bit: Size, edit rng: random.Rng) -> List<u8>? {
  zeros = List.filled_by(bit_count, bit => Size(bit)).filter(bit => not is_set(sound, bit))
  from = [0, rng.below(8), rng.below(64)][rng.below(3)]
  until = [retired_at, rng.below(mapping_at)][rng.below(2)]
  mended = flipped(flipped(sound, zeros.filter(bit => from <= bit < until)), [wrong_bit])

  // Its mapping is spoiled only if nothing else will do.
  var unfinished =
    zeros.filter(bit => not from <= bit < until and not label_at <= bit < checksum_at)
  unfinished.retain(bit => bit != wrong_bit)
  rng.shuffle(edit unfinished)
  unfinished.sort_by(bit => mapping_at <= bit < label_at)
  flipped(try with_good_checksum(mended, unfinished), [wrong_bit])
}

// Spoils the copy in this block, and returns what the decay of its wrong bit would make of it.
fn spoil_a_copy(place: Size, edit rng: random.Rng) -> List<u8> {
  sound = stored_at(place)
  loop {
    wrong_bit = rng.below([mapping_at, bit_count][rng.below(2)])
    left = leftover(sound, wrong_bit, edit rng) else continue
    overwrite(place, left)
    return flipped(left, [wrong_bit])
  }
}

// Every second write moves its block, while there are spares.
fn write(edit chip: Chip, edit volume: Volume, value: Int) {
  if value % 2 == 1 and volume.spares_left() > 0 {
    chip.set_defect(volume.physical_block(0), :erase_fails)
  }

  with Flash = edit chip { volume.write(0, pattern(value)) }
}

test "no run of cut tables stops a write, or lets one bit's decay undo it" {
  set_time_limit(120s)
  seed = each(0..40)
  var rng = random.new(seed), chip = Chip.new(geometry, seed: seed)
  with Flash = edit chip { _ = format(spares) }
  for value in 0..100 {
    mended = with Flash = edit chip { spoil_a_copy(rng.below(2), edit rng) }
    var volume = with Flash = edit chip { mount() }
    write(edit chip, edit volume, value)
    expect volume.table_blocks_left() == 8

    // It might have been in a block that won't erase, and decay there.
    with Flash = copy chip {
      overwrite(7, mended)
      expect mount().read(0) == pattern(value)
    }
  }
}

// Whether the checksum stays good depends on the number that was erased, so this just makes it so.
test "an erase of a copy's first bytes doesn't stop a write, even if its checksum stays good" {
  count = each(5..=12)
  with Flash = Chip.new(geometry) {
    var volume = format(spares)
    volume.write(0, pattern(1))
    var image = stored_at(0)
    image[..count].fill(erased_byte)
    image.store_le32(60, checksum.of(image[..60]))
    overwrite(0, image)

    volume = mount()
    expect volume.read(0) == pattern(1)
    volume.write(0, pattern(2))
    expect mount().read(0) == pattern(2) and mount().table_blocks_left() == 8
  }
}

test "no run of cut tables stops a reformat, or lets one bit's decay undo it" {
  set_time_limit(120s)
  seed = each(0..40)
  var rng = random.new(seed), chip = Chip.new(geometry, seed: seed)
  with Flash = edit chip { _ = format(spares) }
  for round in 0..25 {
    for place in 8..20 { chip.set_defect(place, none) }
    mended = with Flash = edit chip { [spoil_a_copy(0, edit rng), spoil_a_copy(1, edit rng)] }

    var volume = with Flash = edit chip { reformat(spares) }
    for value in 0..=round % 4 { write(edit chip, edit volume, value) }
    for image in mended {
      with Flash = copy chip {
        overwrite(7, image)
        expect mount().read(0) == pattern(round % 4)
      }
    }
  }
}
