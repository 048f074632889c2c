const small = Geometry { block_count: 4, block_size: 64 }

fn filled(byte: u8) -> List<u8> { List.filled(64, byte) }

fn contents(block: Size) -> List<u8> {
  var bytes = filled(0)
  Flash.read(block, edit bytes)
  bytes
}

test "programming clears bits, and erasing sets them" with Flash = Chip.new(small) {
  expect contents(1) == filled(0xff)
  expect Flash.program(1, filled(0x3c)) and Flash.program(1, filled(0x0f))
  expect contents(1) == filled(0x0c) and contents(2) == filled(0xff)
  expect Flash.erase(1)
  expect contents(1) == filled(0xff) and Flash.erase_count(1) == 1
}

test "each defect reports and stores what it says" with Flash = Chip.new(small) {
  defect = each(Defect.all)
  _ = Flash.program(0, filled(0x0f))
  Flash.set_defect(0, defect)
  reports = (Flash.erase(0), Flash.program(0, filled(0xf0)))
  stored = contents(0)
  match defect {
    :erase_fails => expect reports == (false, true) and stored == filled(0)
    :erase_tears => expect reports == (false, true)
    :erase_ignored => expect reports == (true, true) and stored == filled(0)
    :program_tears => expect reports == (true, false)
    :false_alarm => expect reports == (true, false) and stored == filled(0xf0)
    :flipped_bit => expect reports == (true, true) and stored.count(byte => byte != 0xf0) == 1
  }
}

test "nothing works between a power cut and its end" with Flash = Chip.new(small) {
  Flash.cut_power_after(1)
  expect Flash.program(0, filled(7))
  expect Flash.erase(1) fails PowerCut {}
  expect Flash.erase(0) fails PowerCut {}
  expect contents(0) fails PowerCut {}
  Flash.restore_power()
  expect contents(0) == filled(7)
}

test "a power cut leaves a program undone, done or torn" {
  var outcomes = Set<Text>()
  for seed in 0..40 {
    var chip = Chip.new(small, seed: seed)
    chip.cut_power_after(0)
    with Flash = edit chip { expect Flash.program(0, filled(0)) fails PowerCut {} }
    stored = chip.blocks[0].bytes
    outcomes.add(
      if stored == filled(0xff) { "undone" } else if stored == filled(0) { "done" } else { "torn" }
    )
  }

  expect outcomes.size == 3
}

test "faults come about as often as asked" {
  geometry = Geometry { block_count: 1000, block_size: 64 }
  var chip = Chip.new(geometry, Faults { arrives_bad: 0.1, wears_out: 0.2 })
  expect 60 < chip.blocks.count(block => block.is_marked) < 140
  with Flash = edit chip {
    for block in 0..1000 {
      if not Flash.is_marked_bad(block) { _ = Flash.erase(block) }
    }
  }

  expect 130 < chip.blocks.count(block => block.defect is not none) < 230
}

test "an erase that's sure to glitch always goes wrong" {
  with Flash = Chip.new(small, Faults { glitches: 1.0 }) {
    for _ in 0..20 {
      Flash.blocks[0].bytes.fill(0)
      expect not (Flash.erase(0) and contents(0) == filled(0xff))
    }
  }
}

// Of 1,000 erases and 1,000 programs of block 0, how many of each report failure or store the wrong
// bytes.
fn count_faults(edit chip: Chip) -> (Int, Int) {
  var erases = 0, programs = 0
  for _ in 0..1000 {
    chip.blocks[0].bytes.fill(0)
    is_erased = with Flash = edit chip { Flash.erase(0) and contents(0) == filled(0xff) }
    if not is_erased { erases += 1 }

    chip.blocks[0].bytes.fill(0xff)
    is_stored = with Flash = edit chip { Flash.program(0, filled(0)) and contents(0) == filled(0) }
    if not is_stored { programs += 1 }
  }

  (erases, programs)
}

test "each operation glitches as often as asked, and always shows its block's lasting defect" {
  (glitches, fewest, most) = each((0.0, 0, 0), (0.1, 60, 140), (0.5, 430, 570), (1.0, 1000, 1000))
  defect = each(Defect.all)
  var chip = Chip.new(small, Faults { glitches })
  (erases, programs) = count_faults(edit chip)
  expect fewest <= erases <= most and fewest <= programs <= most

  chip.set_defect(0, defect)
  (bad_erases, bad_programs) = count_faults(edit chip)
  if defect is :erase_fails | :erase_tears | :erase_ignored {
    expect bad_erases == 1000 and fewest <= bad_programs <= most
  } else {
    expect bad_programs == 1000 and fewest <= bad_erases <= most
  }
}
