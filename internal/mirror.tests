import codec
import ../flash { Geometry }
import ../simulated { Chip, Defect }
import ../tests/helpers { flipped, overwrite, stored_at }

// After the table blocks, it has four home blocks and four spares.
const geometry = Geometry { block_count: 16, block_size: 64 }

with Flash = Chip.new(geometry)

fn after_moves(moves: [Size]) -> Mapping {
  var result = Mapping.new(4, 4)
  for block in moves { result.move_to_spare(block) }
  result
}

fn Mirror.save_moves(edit self, moves: [Size]) -> Bool {
  var image = [u8(0); 64], read_back = [u8(0); 64]
  @save(after_moves(moves), edit image, edit read_back)
}

fn find_table() -> (Mirror, Mapping)? {
  var image = [u8(0); 64]
  found = survey(16, edit image)
  (Mirror.after(found), try found.chosen?.mapping)
}

fn restart() -> (Mirror, Mapping) { find_table() else panic("no sound copy") }

test "a new chip has no table" { expect find_table() is none }

// Chips in the field hold this format. The checksum was worked out by another program.
test "a copy is its number, the retired table blocks, the mapping and a seal" {
  var current = Mapping.new(4, 4), image = [u8(0); 64]
  current.discard_spare()
  current.move_to_spare(1)
  Mirror { ..Mirror.new(), number: 3, retired: 1 }.encode(current, edit image)
  expect codec.hex(image)
    == [
      "0300000000000000",
      "01ffffff",
      "040000000400000002000000ffffffff01000000",
      "ff".repeat(24),
      "b17adbba46d0a510",
    ].join("")
}

test "a reserve number is stored as how many are left, twice, and marked by zeros" {
  var image = [u8(0); 64]
  Mirror { ..Mirror.new(), number: (1 << 64) + 3, retired: 1 }.encode(after_moves([]), edit image)
  expect codec.hex(image[..12]) == "fbfffffffbffffff01000000"
}

fn sound_copy(number: Number, saved: Mapping) -> List<u8> {
  var image = List.filled(64, u8(0))
  Mirror { ..Mirror.new(), number }.encode(saved, edit image)
  image
}

// Puts a sound copy in a table block, whatever the others hold.
fn plant(block: Size, number: Number, moves: [Size]) {
  overwrite(block, sound_copy(number, after_moves(moves)))
}

test "the copy with the highest number is taken, wherever it is" {
  older = each(0..8)
  newer = each(0..8)
  number: Number = each(1, 1 << 8, 1 << 32, 1 << 63, 1 << 64, (1 << 64) + 1, numbering.highest)
  plant(older, if number - 1 == numbering.erased { number - 2 } else { number - 1 }, [])
  plant(newer, number, [2])
  (mirror, found) = restart()
  expect found == after_moves([2]) and mirror.newest == newer and not mirror.is_complete
}

test "two copies of an older table don't make the newest one complete" {
  newer = each(0..3)
  for block in 0..3 { plant(block, 1, []) }
  plant(newer, 2, [2])
  expect restart().1 == after_moves([2]) and not restart().0.is_complete
}

test "a copy that's wrong in any one bit is outranked before the table counts as complete" {
  number: Number = each(4, 5, 6, 1 << 40, (1 << 64) + 5)
  for bit in 0..512 {
    overwrite(7, flipped(sound_copy(number, after_moves([3])), [bit]))
    for block in [0, 1] { plant(block, 5, [2]) }

    var (mirror, found) = restart()
    expect found == after_moves([2]) and mirror.is_complete == (number < 5)
    expect mirror.save_moves([2]) and mirror.number == max(number, 5) + 1
    expect restart().0.is_complete
  }
}

// Its number may read as all ones, and going on from that would leave none.
test "a copy that's half erased doesn't use up numbers" {
  plant(7, 6, [3])
  overwrite(7, List.filled(each(1..64), erased_byte))
  for block in [0, 1] { plant(block, 5, [2]) }
  expect restart().0.is_complete and restart().0.number == 5
}

// If the erase got one byte further, the copy says that every table block is retired.
test "a copy whose number has been erased is passed over, however good its checksum" {
  number: Number = each(6, (1 << 64) + 6)
  wrong_byte = each(none, some(8), some(12), some(40), some(63))
  for count in 8..=56 {
    var image = sound_copy(number, after_moves([3]))
    image[..count].fill(erased_byte)
    blocks.seal(edit image, table_label)
    if wrong_byte is some(at) { image[at] ^= 1 }
    overwrite(7, image)
    for block in [0, 1] { plant(block, 5, [2]) }

    var (mirror, found) = restart()
    expect found == after_moves([2]) and mirror.is_complete and mirror.blocks_left() == 8
    expect mirror.save_moves([2, 1]) and mirror.number == 6
  }
}

test "a sealed copy of an impossible mapping doesn't hide a sound one" {
  impossible = each(0, 1)
  overwrite(impossible, sound_copy(9, Mapping.new(5, 4)))
  plant(1 - impossible, 1, [2])
  expect restart().1 == after_moves([2])
}

// A marked block can never be erased, so a table there would outrank the real ones for good.
test "a block that the factory marked isn't believed, even if it looks like a newer table" {
  marked = each(0..8)
  plant(marked, 99, [3])
  Flash.mark_bad(marked)
  expect find_table() is none

  var mirror = Mirror.new()
  expect mirror.save_moves([1])
  expect restart().1 == after_moves([1])
}

test "the last mapping that was saved is found, even if either copy decays" {
  var mirror = Mirror.new()
  expect mirror.save_moves([]) and mirror.save_moves([2])
  expect restart().1 == after_moves([2]) and restart().0.is_complete

  Flash.decay(each(0, 1))
  expect restart().1 == after_moves([2]) and not restart().0.is_complete
}

test "a save spares an older copy, if the only newer one has decayed" {
  older = each(0, 1)
  plant(older, 1, [])
  plant(1 - older, 2, [2])
  var (mirror, _) = restart()
  Flash.decay(1 - older)
  Flash.cut_power_after(each(0..16))
  expect mirror.save_moves([2, 3]) fails PowerCut {}
  Flash.restore_power()
  expect [after_moves([]), after_moves([2, 3])].has(restart().1)
}

test "a save replaces both copies, if both have decayed" {
  var mirror = Mirror.new()
  expect mirror.save_moves([])
  for block in [0, 1] { Flash.decay(block) }
  expect mirror.save_moves([2])
  expect restart().1 == after_moves([2]) and restart().0.is_complete
}

test "a table block that fails is replaced, and stays retired after a restart" {
  var mirror = Mirror.new()
  expect mirror.save_moves([])
  failing = each(0, 1)
  Flash.set_defect(failing, each(Defect.all))
  expect mirror.save_moves([1])

  var (reloaded, found) = restart()
  expect found == after_moves([1]) and reloaded.is_complete and reloaded.blocks_left() == 7
  erases = Flash.erase_count(failing)
  expect reloaded.save_moves([1, 3])
  expect restart().1 == after_moves([1, 3]) and Flash.erase_count(failing) == erases
}

test "table blocks that arrive bad are passed over" {
  for block in [0, 1, 2, 4, 5, 6] { Flash.mark_bad(block) }
  var mirror = Mirror.new()
  expect mirror.save_moves([0])
  expect restart().1 == after_moves([0]) and restart().0.is_complete
}

test "the last sound copy is kept when every other table block fails" {
  // An ignored erase does no harm to a block that's still blank.
  for block in 0..8 { _ = Flash.program(block, [u8(0); 64]) }

  var mirror = Mirror.new()
  expect mirror.save_moves([])
  survivor = each(0..8)
  defect = each(Defect.all)
  for block in 0..8 {
    if block != survivor { Flash.set_defect(block, defect) }
  }

  expect not mirror.save_moves([3]) and not mirror.is_complete
  expect not mirror.save_moves([3])
  expect [after_moves([]), after_moves([3])].has(restart().1)
}

// The first cut can leave one copy behind the other. If the second save then began with the newer
// one, a second cut would bring back a mapping that had already been replaced.
test "power cuts in two saves running never lose the mapping that startup last found" {
  for first_cut in 0..9 {
    for second_cut in 0..9 {
      for seed in 0..4 {
        with Flash = Chip.new(geometry, seed: seed) {
          var mirror = Mirror.new(), moves = List<Size>()
          expect mirror.save_moves(moves)
          for block, cut in [first_cut, second_cut] {
            Flash.cut_power_after(cut)
            expect mirror.save_moves(moves + [block]) fails PowerCut {}
            Flash.restore_power()

            (reloaded, found) = restart()
            if found != after_moves(moves) { moves.push(block) }
            expect found == after_moves(moves)
            mirror = copy reloaded
          }
        }
      }
    }
  }
}

test "an erase that gets through a copy's first bytes leaves no seal, whatever was wrong in them" {
  number: Number = each(0, (1 << 16) - 300, (1 << 32) - 300, (1 << 64) - 300)
  var mirror = Mirror { ..Mirror.new(), number }
  for _ in 0..600 {
    expect mirror.save_moves([2])
    var image = stored_at(0)
    for at in 0..64 {
      image[at] = erased_byte
      expect not blocks.is_sealed(image, table_label)
    }
  }
}

// The version before the reserve could get there, by outranking what a cut had left.
test "saves go on from the last ordinary numbers, through a cut at any point" {
  number: Number = (1 << 64) - each(2..=4)
  for block in [0, 1, 7] { plant(block, number, [1]) }
  var (mirror, found) = restart()
  expect found == after_moves([1])

  Flash.cut_power_after(each(0..9))
  expect mirror.save_moves([1, 2]) fails PowerCut {}
  Flash.restore_power()
  expect [after_moves([1]), after_moves([1, 2])].has(restart().1)
  for block in 0..4 {
    mirror = restart().0
    expect mirror.save_moves([block])
    expect restart().1 == after_moves([block]) and restart().0.is_complete
  }
}

test "a copy's number never wraps around" {
  var mirror = Mirror { ..Mirror.new(), number: numbering.highest - 1 }
  expect mirror.save_moves([0]) and not mirror.save_moves([0, 1])
  expect restart().1 == after_moves([0])
}
