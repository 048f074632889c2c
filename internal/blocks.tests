import ../flash { Geometry }
import ../simulated { Chip, Defect }
import ../tests/helpers { flipped }

with Flash = Chip.new(Geometry { block_count: 1, block_size: 64 })

fn sealed(byte: u8, label: u32, size: Size = 64) -> List<u8> {
  var image = List.filled(size, byte)
  seal(edit image, label)
  image
}

test "a seal is good only for its own label" {
  expect is_sealed(sealed(9, 3), 3)
  expect not is_sealed(sealed(9, 3), 4) and not is_sealed(sealed(9, 3), table_label)
}

// Chips in the field hold this format. The checksum was worked out by another program.
test "a seal is the label, and then the checksum of all that's before it" {
  expect sealed(9, 0x0102_0304, 520).last_items(8) == [4, 3, 2, 1, 0xd3, 0x2e, 0x35, 0xd7]
}

test "any flipped bit breaks a seal" {
  size = each(64, 67, 520, 4096)
  intact = sealed(9, 3, size)
  expect is_sealed(intact, 3)
  for bit in 0..size * 8 { expect not is_sealed(flipped(intact, [bit]), 3) }
}

test "a block that's wrong in any one bit could be mended, under its own label alone" {
  size = each(64, 67, 520, 4096)
  intact = sealed(9, 3, size)
  expect if_mended(intact, 3) is none
  for bit in 0..size * 8 {
    image = flipped(intact, [bit])
    expect if_mended(image, 3) == intact and if_mended(image, 2) is none
  }
}

test "a block that's blank, or wrong in any two bits, couldn't be mended" {
  expect if_mended(List.filled(64, u8(0xff)), each(table_label, 0x7fff_ffff)) is none
  for second in 0..512 {
    for first in 0..second {
      expect if_mended(flipped(sealed(9, 3), [first, second]), 3) is none
    }
  }
}

test "data that's all ones isn't taken for an erased block" {
  expect not is_erased(sealed(0xff, 0))
  expect is_erased(List.filled(64, u8(0xff)))
}

test "a write succeeds on a sound block, and fails with any defect" {
  var read_back = [u8(0); 64]
  expect write(0, sealed(1, 0), edit read_back) and write(0, sealed(2, 0), edit read_back)
  Flash.set_defect(0, each(Defect.all))
  expect not write(0, sealed(4, 0), edit read_back)
}

test "a write that checks its erase never programs over what's left" {
  var read_back = [u8(0); 64]
  expect write(0, sealed(1, 0), edit read_back, checks_erase: true)
  Flash.set_defect(0, :erase_ignored)
  expect not write(0, sealed(2, 0), edit read_back, checks_erase: true)
  expect Flash.program.calls.size == 1
}

test "an erase fails unless the block ends up empty" {
  var read_back = [u8(0); 64]
  expect write(0, sealed(1, 0), edit read_back)
  Flash.set_defect(0, each(Defect.erase_fails, :erase_tears, :erase_ignored))
  expect not erase(0, edit read_back)
  Flash.set_defect(0, none)
  expect erase(0, edit read_back)
}
