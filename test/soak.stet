// Makes 500,000 writes to a chip whose blocks arrive bad, wear out and glitch, and cuts the power
// about once in 250 writes. After each restart, it checks every acknowledged block.
import badblocks { Volume }
import random
import badblocks/flash { Flash, Geometry, PowerCut }
import badblocks/simulated { Chip, Faults }

const write_count = 500_000
const geometry = Geometry { block_count: 2048, block_size: 4096 }
const faults = Faults { arrives_bad: 0.02, wears_out: 0.0005, glitches: 0.0002 }
const spares = 800

type Workload {
  rng: random.Rng,

  // Write n's data is the stretch of this noise that starts at n.
  noise: List<u8>,

  // For each block, the write that it must hold, or none if it's blank or unfinished.
  latest: List<Size?>,
  acknowledged: Size = 0,
}

fn Workload.run(edit self, edit volume: Volume) {
  while @acknowledged < write_count {
    block = @rng.below(@latest.size)
    @latest[block] = none
    volume.write(block, @noise[@acknowledged..@acknowledged + volume.block_size()])
    @latest[block] = @acknowledged
    @acknowledged += 1
  }
}

fn Workload.check(self, edit volume: Volume) {
  var bytes = List.filled(volume.block_size(), u8(0))
  var is_used = List.filled(geometry.block_count, false)
  for block, entry in @latest {
    place = volume.physical_block(block)
    if is_used[place] { panic("physical block {place} is shared") }
    is_used[place] = true

    write = entry else continue
    volume.read_into(block, edit bytes)
    if bytes != @noise[write..write + bytes.size] { panic("block {block} has lost write {write}") }
  }
}

fn main() {
  var rng = random.new(7), chip = Chip.new(geometry, faults, seed: 7)
  var volume = with Flash = edit chip { badblocks.format(spares) }
  noise = rng.bytes(write_count + geometry.block_size)
  var work = Workload { rng, noise, latest: List<Size?>.filled(volume.block_count(), none) }

  var cuts = 0, writing = 0s
  while work.acknowledged < write_count {
    started = Clock.monotonic()
    chip.cut_power_after(work.rng.below(1500))
    with Flash = edit chip {
      work.run(edit volume) catch PowerCut(_) { cuts += 1 }
    }

    chip.restore_power()
    volume = with Flash = edit chip { badblocks.mount() }
    writing += Clock.monotonic() - started

    with Flash = edit chip { work.check(edit volume) }
  }

  used = spares - volume.spares_left()
  Console.print("{write_count} writes and {cuts} restarts took {writing}, and used {used} spares")
  if cuts < 1000 or used < 300 { panic("too few faults were injected") }
}
