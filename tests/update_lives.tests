// Compares a volume with a plain list of blocks, over random updates, writes, faults and restarts.

import badblocks { Change, Problem, Volume, format, mount }
import random
import badblocks/flash { Flash, Geometry, PowerCut }
import badblocks/simulated { Chip, Defect, Faults }
import ./helpers { Reading, pattern, readings }

const block_count = 5

// How each block reads.
type View = List<Reading>

fn after_changes(take view: View, changes: [Change]) -> View {
  for change in changes { view[change.block] = Reading.of(change.bytes) }
  view
}

type Model {
  shown: View,      // By the volume that's in use.
  restarted: View,  // By a volume that's mounted now.

  // A write that failed may have moved its block for the volume, and not yet for a restart.
  unsure: Set<Int> = Set(),

  // The blocks of the updates that have failed since one succeeded.
  stuck: Set<Int> = Set(),

  // The updates that have failed on this volume, whose outcome no real restart has shown yet.
  undecided: List<List<Change>> = [],
}

// A restart shows what it did before, or one of these, or the first with an undecided update done.
fn Model.expect_restart(edit self, take allowed: List<View>) {
  for changes in @undecided { allowed.push(after_changes(allowed[0], changes)) }
  now = readings(mount())
  sure = List.filled_by(block_count, block => block).filter(block => not @unsure.has(block))
  expect ([copy @restarted] + allowed).any(view => sure.all(block => now[block] == view[block]))
  @restarted = now
}

type Ending = acknowledged | refused(Problem) | cut

type Call = update | write | write_if_changed

// Updates the blocks, or writes just the first.
fn attempt(edit volume: Volume, changes: [Change], call: Call, shown: View) -> Ending {
  (block, bytes) = (changes[0].block, changes[0].bytes)
  match call {
    :update => volume.update(changes)
    :write => volume.write(block, bytes)
    :write_if_changed => {
      is_unchanged = volume.write_if_changed(block, bytes) == :unchanged
      expect is_unchanged == (shown[block] == Reading.of(bytes))
    }
  } catch e {
    Problem(problem) = e else return :cut
    expect (problem == :out_of_spares and volume.spares_left() == 0)
      or (problem == :table_not_saved and volume.table_blocks_left() < 2)
    return :refused(problem)
  }

  :acknowledged
}

fn Model.check_update(edit self, volume: Volume, changes: [Change], ending: Ending) {
  (earlier, updated) = (copy @shown, after_changes(@shown, changes))
  @shown = readings(volume)
  expect @shown == earlier or @shown == updated
  @expect_restart([earlier, updated])
  for change in changes { _ = @stuck.add(change.block) }
  @undecided.push(changes)
  if ending is :acknowledged {
    expect @shown == updated and @restarted == updated
    (@unsure, @stuck, @undecided) = (Set(), Set(), [])
  }
}

fn Model.check_write(edit self, volume: Volume, change: Change, ending: Ending) {
  block = change.block
  now = readings(volume)
  expect now[block] is :blank | :damaged
    or now[block] == @shown[block]
    or now[block] == Reading.of(change.bytes)
  @shown[block] = now[block]
  expect now == @shown

  _ = @unsure.add(block)
  if ending is :acknowledged {
    @undecided.retain(changes => changes.all(other => other.block != block))
  }

  @expect_restart([now])
  if ending is :acknowledged {
    expect now[block] == Reading.of(change.bytes) and @restarted[block] == now[block]
    @unsure = Set()
  }
}

// A `write_if_changed` of what the volume shows spoils nothing, however it ends.
fn Model.check_unchanged(edit self, volume: Volume, change: Change, ending: Ending) {
  expect readings(volume) == @shown
  @expect_restart([copy @shown])
  if ending is :acknowledged {
    expect @restarted[change.block] == Reading.of(change.bytes)
    @undecided.retain(changes => changes.all(other => other.block != change.block))
    @unsure = Set()
  }
}

// The chip is small and its faults are frequent, so a run usually ends with the spares or the table
// blocks used up. Blocks sometimes recover, which lets a stuck update go on.
test "a chip's whole life of updates and writes agrees with a plain list of blocks" (seed: u32) {
  set_time_limit(120s)
  var rng = random.new(seed)
  limit = each(1, 3, 5)
  writing: Call = each(:write, :write_if_changed)
  spares = [0, 2, 8][rng.below(3)]
  glitches = [0.0, 0.0, 0.02][rng.below(3)]
  chip_blocks = 8 + block_count + limit + 1 + spares
  geometry = Geometry { block_count: chip_blocks, block_size: 64 }
  with Flash = Chip.new(geometry, Faults { glitches }, rng.below(1 << 32)) {
    var volume = format(spares, limit) catch :out_of_spares { return }
    var model = Model { shown: readings(volume), restarted: readings(volume) }
    var is_sound = List.filled(chip_blocks, glitches == 0.0)
    for step in 0..100 {
      if rng.below(4) == 0 {
        place = rng.below(chip_blocks)
        defect = if rng.below(2) == 0 { rng.choice(Defect.all) } else { none }
        Flash.set_defect(place, defect)
        is_sound[place] = defect is none and glitches == 0.0
      }

      var order = List.filled_by(block_count, block => block)
      rng.shuffle(edit order)
      order.truncate(1 + rng.below(limit))
      changes = order.map(block => Change { block, bytes: pattern(step * block_count + block) })
      is_write = rng.below(2) == 0
      is_free = is_sound[volume.physical_block(order[0])] and not model.stuck.has(order[0])
      if rng.below(2) == 0 { Flash.cut_power_after(rng.below(12 + 10 * limit)) }
      ending = attempt(edit volume, changes, if is_write { writing } else { :update }, model.shown)
      Flash.restore_power()
      if is_write {
        if is_free { expect ending != :refused(:out_of_spares) }
        model.check_write(volume, changes[0], ending)
      } else {
        model.check_update(volume, changes, ending)
      }

      if writing is :write_if_changed and rng.below(2) == 0 {
        block = rng.below(block_count)
        if copy model.shown[block] is :mixed(bytes) {
          if rng.below(2) == 0 { Flash.cut_power_after(rng.below(12)) }
          same = Change { block, bytes }
          erases = Flash.erase_count(volume.physical_block(block))
          same_ending = attempt(edit volume, [same], :write_if_changed, model.shown)
          Flash.restore_power()
          expect Flash.erase_count(volume.physical_block(block)) == erases
          model.check_unchanged(volume, same, same_ending)
        }
      }

      if rng.below(3) == 0 {
        volume = mount()
        (model.shown, model.unsure, model.undecided) = (copy model.restarted, Set(), [])
      }
    }
  }
}
