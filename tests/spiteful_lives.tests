// Old contents never come back, over random lives of a chip whose faults mend one another.

import badblocks { Change, Volume, mount, reformat }
import random
import badblocks/flash { Flash }
import ./helpers { Reading, pattern, reading, readings }
import ./spiteful { Spiteful }

// After the table's blocks come three homes, the record, two slots and the spares.
const block_count = 3
const update_limit = 2
const spares = 8
const chip_blocks = 8 + block_count + 1 + update_limit + spares

fn after_restart(take chip: Spiteful) -> List<Reading> {
  with Flash = edit chip { readings(mount()) }
}

// What a restart may show of one block.
data Expected {
  // What was last acknowledged, and then what has been tried since.
  allowed: List<Reading> = [:blank],

  // Whether a write has failed, which leaves even a restart's answer open.
  is_spoiled: Bool = false,

  // Of those that are allowed, the ones that a restart has ruled out, unless a bit decays.
  ruled_out: List<Reading> = [],
}

fn Expected.attempt(edit self, bytes: [u8]) { @allowed.push(Reading.of(bytes)) }
fn Expected.acknowledge(edit self, bytes: [u8]) { self = Expected { allowed: [Reading.of(bytes)] } }

fn Expected.risk(edit self) {
  @allowed.extend([:blank, :damaged])
  @ruled_out.retain(other => other is not (:blank | :damaged))
  @is_spoiled = true
}

fn Expected.show(edit self, shown: Reading) {
  if not @is_spoiled { @ruled_out = @allowed.filter(other => other != shown) }
}

// Writes a block, gives `write_if_changed` what it already holds, or updates one block or two.
fn call(edit volume: Volume, edit model: [Expected], value: Int, edit rng: random.Rng) {
  block = rng.below(block_count)
  var changes: List<Change> = [Change { block, bytes: pattern(value) }]
  match rng.below(4) {
    0 => {
      model[block].attempt(changes[0].bytes)
      model[block].risk()
      volume.write(block, changes[0].bytes)
    }
    1 => {
      :mixed(bytes) = reading(volume, block) else return
      changes[0].bytes = copy bytes
      answer = volume.write_if_changed(block, bytes)
      expect answer == :unchanged
    }
    else => {
      other = rng.below(block_count)
      if other != block {
        changes.push(Change { block: other, bytes: pattern(value + 128) })
      }

      for change in changes { model[change.block].attempt(change.bytes) }
      volume.update(changes)
    }
  }

  for change in changes { model[change.block].acknowledge(change.bytes) }
}

// Loses every table, and reformats until the chip mounts. Returns none if it never does.
fn start_again(edit chip: Spiteful) -> Volume? {
  for place in 0..8 { chip.spoil(place) }
  with Flash = edit chip {
    for _ in 0..20 {
      _ = reformat(spares, update_limit) catch _ {}
      return mount() catch :table_lost | :no_table { continue }
    }
  }

  none
}

fn check(chip: Spiteful, model: [Expected]) {
  for block, shown in after_restart(chip) {
    expect model[block].allowed.has(shown) and not model[block].ruled_out.has(shown)
  }

  for place in 0..chip_blocks {
    decayed = chip.after_mending(place) else continue
    for block, shown in after_restart(decayed) { expect model[block].allowed.has(shown) }
  }
}

// Makes a call with each value, on a volume that starts blank.
fn use(edit chip: Spiteful, take first: Volume, values: [Int], edit rng: random.Rng) {
  var volume = first, model = List.filled(block_count, Expected {})
  check(chip, model)
  for value in values {
    with Flash = edit chip {
      call(edit volume, edit model, value, edit rng) catch _ {}
    }

    check(chip, model)

    // Sometimes the decay stays, and the volume that's mounted goes on.
    if chip.after_mending(rng.below(chip_blocks)) is some(decayed) {
      chip = decayed
      for edit expected in model { expected.ruled_out.clear() }
    }

    if rng.below(3) > 0 {
      volume = with Flash = edit chip { mount() }
      for block, shown in after_restart(chip) { model[block].show(shown) }
    }
  }
}

test "no fault brings back what was replaced or given up, or changes what a restart showed" {
  set_time_limit(120s)
  seed = each(0..3000)
  var rng = random.new(~seed), chip = Spiteful.new(chip_blocks, seed)
  for round in 0..3 {
    volume = start_again(edit chip) else return
    use(edit chip, volume, List.filled_by(20, step => 20 * round + step), edit rng)
  }
}
