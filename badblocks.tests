// The proofs in durability.stet would say nothing if no real run met their conditions. So these
// tests check that the simulated chip does what they assume, through all of its faults.

import random
import ./flash { Geometry }
import ./simulated { Chip, Defect }

const block_count = 16
const geometry = Geometry { block_count, block_size: 64 }

// Restores the power and looks at the chip, without adding to the calls that a claim sees.
port Probe {
  look() -> Snapshot fails PowerCut
}

type Bench { chip: Chip }

Bench is Flash {
  fn geometry(self) -> Geometry { geometry }

  fn is_marked_bad(edit self, block: Size) -> Bool fails PowerCut {
    with Flash = edit @chip { Flash.is_marked_bad(block) }
  }

  fn erase(edit self, block: Size) -> Bool fails PowerCut {
    with Flash = edit @chip { Flash.erase(block) }
  }

  fn program(edit self, block: Size, bytes: [u8]) -> Bool fails PowerCut {
    with Flash = edit @chip { Flash.program(block, bytes) }
  }

  fn read(edit self, block: Size, edit bytes: [u8]) fails PowerCut {
    with Flash = edit @chip { Flash.read(block, edit bytes) }
  }
}

Bench is Probe {
  fn look(edit self) -> Snapshot fails PowerCut {
    @chip.restore_power()
    var seen = Snapshot { contents: [], marked: [] }
    for block in 0..block_count {
      var image = List.filled(64, u8(0))
      @read(block, edit image)
      seen.contents.push(image)
      if @is_marked_bad(block) { seen.marked.push(block) }
    }

    seen
  }
}

// These claims are tried only on the calls below, since an Rng can't be generated.
fn format_at_random(earlier: Snapshot, edit rng: random.Rng) -> (Volume, Snapshot) {
  tested claim succeeds and began_new(earlier, result.1)

  (format(3 + rng.below(3)), Probe.look())
}

fn write_at_random(edit volume: Volume, earlier: Snapshot, edit rng: random.Rng) -> Snapshot {
  tested claim succeeds and earlier.may_become(result) and volume.is_in_step(result)
  tested claim every Volume.write(_, block, bytes) returned _ {
    succeeds and volume.keeps(result, block, bytes)
  }

  volume.write(rng.below(3), rng.bytes(56)) catch _ {}
  Probe.look()
}

fn read_at_random(edit volume: Volume, chip: Snapshot, edit rng: random.Rng) {
  tested claim succeeds and chip.was_read() and volume.is_in_step(chip)

  if rng.below(4) == 0 { volume = mount() }
  _ = volume.read(rng.below(3)) catch Problem(_) {}
}

test "the simulated chip does what the proofs assume" (seed: u32) {
  var rng = random.new(seed)
  with Flash, Probe = Bench { chip: Chip.new(geometry, seed: seed) } {
    // With few table blocks left, some saves fail.
    for block in 0..rng.below(7) { Flash.chip.mark_bad(block) }
    Flash.chip.mark_bad(8 + rng.below(8))

    var (volume, chip) = format_at_random(Probe.look(), edit rng)
    for _ in 0..20 {
      if rng.below(2) == 0 {
        Flash.chip.set_defect(rng.below(block_count), rng.choice(Defect.all))
      }

      if rng.below(2) == 0 { Flash.chip.cut_power_after(rng.below(16)) }
      chip = write_at_random(edit volume, chip, edit rng)
      read_at_random(edit volume, chip, edit rng)
    }
  }
}
