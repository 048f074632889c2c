// Makes 200,000 updates of up to eight blocks, on a chip whose blocks arrive bad, wear out and
// glitch, and cuts the power about once in 100. After each restart, it checks every block.
import badblocks { Change, Problem, Volume }
import random
import badblocks/flash { Flash, Geometry, PowerCut }
import badblocks/simulated { Chip, Faults }

const update_count = 200_000
const update_limit = 8
const geometry = Geometry { block_count: 320, block_size: 1024 }
const faults = Faults { arrives_bad: 0.02, wears_out: 0.00004, glitches: 0.00002 }
const spares = 240

type Workload {
  rng: random.Rng,

  // Update n gives block b the stretch of this noise that starts at n + b.
  noise: List<u8>,

  // For each block, the update that it must hold, or none if it's blank.
  latest: List<Size?>,

  // The blocks of the update that's under way.
  named: List<Size> = [],
  started: Size = 0,
}

fn Workload.contents(self, update: Size, block: Size) -> [u8] {
  @noise[update + block..update + block + geometry.block_size - 8]
}

fn Workload.run(edit self, edit volume: Volume) {
  while @started < update_count {
    @started += 1
    for _ in 0..=@rng.below(update_limit) { _ = @named.push_unique(@rng.below(@latest.size)) }
    volume.update(@named.map(block => Change { block, bytes: @contents(@started, block) }))
    @accept()
  }
}

fn Workload.accept(edit self) {
  for block in @named { @latest[block] = @started }
  @named.clear()
}

fn Workload.has(self, volume: Volume, block: Size, update: Size?) -> Bool {
  bytes = volume.read(block) catch Problem.blank { return update is none }
  update is some(number) and bytes == @contents(number, block)
}

// The first block of an update that was cut says how all of them have to read.
fn Workload.check(edit self, volume: Volume) {
  if @named.first() is some(block) and @has(volume, block, @started) { @accept() }
  @named.clear()
  for block, update in @latest {
    if not @has(volume, block, update) { panic("block {block} is wrong after update {@started}") }
  }
}

fn main() {
  var rng = random.new(7), chip = Chip.new(geometry, faults, seed: 7)
  var volume = with Flash = edit chip { badblocks.format(spares, update_limit) }
  noise = rng.bytes(update_count + geometry.block_count + geometry.block_size)
  var work = Workload { rng, noise, latest: List<Size?>.filled(volume.block_count(), none) }

  var cuts = 0, updating = 0s
  while work.started < update_count {
    started = Clock.monotonic()
    chip.cut_power_after(work.rng.below(7500))
    with Flash = edit chip {
      work.run(edit volume) catch PowerCut(_) { cuts += 1 }
    }

    chip.restore_power()
    volume = with Flash = edit chip { badblocks.mount() }
    updating += Clock.monotonic() - started

    with Flash = edit chip { work.check(volume) }
  }

  used = spares - volume.spares_left()
  Console.print(
    "{update_count} updates and {cuts} restarts took {updating}, and used {used} spares"
  )
  if cuts < 1000 or used < 100 { panic("too few faults were injected") }
}
