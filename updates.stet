// Updates several blocks, all or nothing, by way of a journal. That's the mapping's last blocks:
// one for a record, and then a slot for each block of an update. They're verified and replaced as
// any others are. An update:
//
//   1. writes each block's new contents to a slot, sealed as that block's
//   2. writes a record that names the blocks, which commits it
//   3. copies each slot to its block
//   4. writes an empty record
//
// While it's committed, its blocks are read from their slots, so a restart has nothing to write.
// Until step 4 is acknowledged, nothing else may be written to those blocks or to the slots.

part of badblocks

// One block of an update, and its new contents.
pub data Change { block: Int, bytes: List<u8> }

// What a volume knows of an update that hasn't finished.
type Unfinished =
  | nothing
  | in_doubt(Named)   // The record may name these, now or after decay. They're read in place.
  | committed(Named)  // The record is known to name these, so they're read from their slots.

// An update's blocks, in the order of their slots.
type Named = List<u32> where not it.is_empty()

// Replaces the contents of up to `update_limit()` blocks. If it fails or is cut short, they read as
// all old or all new, on this volume and after a restart, though those two may differ.
pub fn Volume.update(edit self, changes: [Change]) fails Problem | PowerCut uses flash.Flash {
  spec was = old self

  // However it ends, the volume's blocks are all old or all new, and it has harmed no others.
  claim every history: History {
    if was.began(history) {
      @knows_journal(history)
        and (@view(history).is_same_as(was.view(history))
          or is_updated(@view(history), was.view(history), changes))
    }
  }

  // So they are after a restart, unless that shows just what it would have before.
  claim every history: History {
    if was.began(history) {
      @restart_view(history).is_same_as(was.view(history))
        or is_updated(@restart_view(history), was.view(history), changes)
        or @restart_view(history).is_same_as(was.restart_view(history))
    }
  }

  // What it acknowledges is in the blocks themselves, and the journal is no longer needed.
  claim every history: History {
    if was.began(history) and succeeds and not changes.is_empty() {
      is_updated(@view(history), was.view(history), changes)
        and @unfinished is :nothing
        and @recorded(history).is_empty()
    }
  }

  // Only `store` moves a block, so what's proved of that is all that happens to the mapping.
  claim never uses Mapping.move_to_spare except [Volume.store]
  claim @has_shape_of(was)

  // One that's empty or refused doesn't reach the chip, and any other fails only for a cause.
  claim never uses Flash except [Volume.store, Volume.fetch]
  claim before Volume.store(_, _, _, _, _) { was.can_update(changes) and not changes.is_empty() }
  claim before Volume.fetch(_, _) { was.can_update(changes) and not changes.is_empty() }
  claim if not was.can_update(changes) {
    fails Problem(problem) and was.refusal(changes) == problem
  }

  claim if fails PowerCut(_) { has_lost_power() }
  claim if was.can_update(changes) and fails Problem(problem) { @has_cause_for(problem) }

  if @refusal(changes) is some(problem) { fail problem }
  if changes.is_empty() { return }

  @finish_update()
  @commit(changes)
  @finish_update()
}

fn Volume.refusal(self, changes: [Change]) -> Problem? {
  claim (result is none) == @can_update(changes)
  claim if result is some(problem) {
    problem
      == if changes.size > @update_limit() {
        Problem.too_many_blocks
      } else if any change in changes { change.block < 0 or change.block >= @block_count() } {
        :no_such_block
      } else if any change in changes { change.bytes.size != @block_size() } {
        :wrong_size
      } else {
        :repeated_block
      }
  }

  if changes.size > @update_limit() { return :too_many_blocks }
  if changes.any(change => not 0 <= change.block < @block_count()) { return :no_such_block }
  if changes.any(change => change.bytes.size != @block_size()) { return :wrong_size }
  for at, change in changes {
    if changes[..at].any(earlier => earlier.block == change.block) { return :repeated_block }
  }

  none
}

spec fn Volume.can_update(self, changes: [Change]) -> Bool {
  changes.size <= @update_limit()
    and (every change in changes {
      0 <= change.block < @block_count() and change.bytes.size == @block_size()
    })
    and not repeats_a_block(changes)
}

spec fn repeats_a_block(changes: [Change]) -> Bool {
  any at in 0..changes.size {
    any earlier in 0..at { changes[earlier].block == changes[at].block }
  }
}

// Steps 1 and 2.
fn Volume.commit(edit self, changes: [Change]) {
  proved require @can_update(changes), not changes.is_empty(), @unfinished is :nothing
  spec was = old self
  claim @has_shape_of(was)
  claim if fails PowerCut(_) { has_lost_power() }
  claim if fails Problem(problem) { @has_cause_for(problem) }
  claim every history: History {
    if was.began(history) {
      @knows_journal(history)
        and if succeeds {
          is_updated(@view(history), was.view(history), changes) and @unfinished is :committed(_)
        } else {
          @view(history).is_same_as(was.view(history))
            and (@restart_view(history).is_same_as(was.view(history))
              or is_updated(@restart_view(history), was.view(history), changes))
        }
    }
  }

  for slot, change in changes {
    invariant every history: History {
      if was.began(history) { @has_staged(was, history, changes[..slot]) }
    }

    @store(@mapping.slot_block(slot), change.block, change.bytes)
  }

  // Even a write that fails may leave the record on the chip.
  named = changes.map(change => u32(change.block))
  @unfinished = :in_doubt(named)
  @store_record(named)
  @unfinished = :committed(named)
}

// Steps 3 and 4. An update that's in doubt needs no copying, and emptying the record calls it off
// if its blocks are still old.
fn Volume.finish_update(edit self) {
  spec was = old self
  claim @has_shape_of(was)
  claim if succeeds { @unfinished is :nothing }
  claim if fails PowerCut(_) { has_lost_power() }
  claim if fails Problem(problem) { @has_cause_for(problem) }

  // The volume reads as it did. A restart does too, or comes to agree with the volume.
  claim every history: History {
    if was.began(history) {
      @knows_journal(history)
        and @view(history).is_same_as(was.view(history))
        and (@restart_view(history).is_same_as(was.view(history))
          or @restart_view(history).is_same_as(was.restart_view(history)))
    }
  }

  // It leaves no spoiled record for decay to mend.
  claim every history: History {
    if is_following(history) and succeeds and was.unfinished is not :nothing {
      @has_sound_record(history)
    }
  }

  // Calling one off writes nothing but the record.
  claim before Volume.store(_, target, _, _, _) {
    was.unfinished is :committed(_) or target == was.block_count()
  }

  if @unfinished is :nothing { return }
  if copy @unfinished is :committed(named) {
    @copy_from_slots(named)

    // From here on the record may be gone, so a second try mustn't erase the blocks again.
    @unfinished = :in_doubt(named)
  }

  @store_record([])
  @unfinished = :nothing
}

// Step 3.
fn Volume.copy_from_slots(edit self, named: [u32]) {
  proved require @unfinished is :committed(committed) and committed == named
  spec was = old self
  claim @has_shape_of(was) and @unfinished == was.unfinished
  claim if fails PowerCut(_) { has_lost_power() }
  claim if fails Problem(problem) { @has_cause_for(problem) }

  for slot, block in named {
    invariant @has_shape_of(was) and @unfinished == was.unfinished
    invariant every history: History {
      if was.began(history) { @has_copied(was, history, slot) }
    }

    @copy_from_slot(block)
  }
}

fn Volume.copy_from_slot(edit self, block: Size) {
  require block < @block_count()
  spec was = old self
  claim @has_shape_of(was)
  claim if fails PowerCut(_) { has_lost_power() }
  claim if fails Problem(problem) { @has_cause_for(problem) }
  claim every history: History {
    if is_following(history) and blocks.has_seal(was.view(history).at(block), block) {
      (every other: Int {
        other == block or @now(history).at(other) == was.now(history).at(other)
      }) and if succeeds { @now(history).at(block) == was.view(history).at(block) }
    }
  }

  slot = @source_of(block)
  image = @fetch(slot)

  // A slot that has decayed goes under a wrong label, so that the block still reads as damaged.
  label = if blocks.is_sealed(image, u32(block)) { block } else { slot }
  @store(block, label, image[..@block_size()])

  // Without this, the search only just finds the proof.
  prove every copied: List<u8> {
    if blocks.has_seal(image, block) and blocks.holds(copied, block, image[..image.size - 8]) {
      copied == image
    }
  } by {
    blocks.seals_agree(image, copied, block)
  }
}

fn Unfinished.named(self) -> [u32] {
  match self {
    :nothing => []
    :in_doubt(named) | :committed(named) => named
  }
}

fn Volume.is_unfinished(self, block: Int) -> Bool {
  claim result == any named in @unfinished.named() { named == block }

  @unfinished.named().any(named => named == block)
}

// Whether a restart might take this block from a slot, though this volume doesn't.
fn Volume.is_in_doubt(self, block: Int) -> Bool {
  @unfinished is :in_doubt(_) and @is_unfinished(block)
}

// The block of the mapping that has this block's contents, which is itself or a slot.
fn Volume.source_of(self, block: Size) -> Size {
  require block < @block_count()
  claim every history: History { result == @view(history).source_of(block) }

  if @unfinished is :committed(named) and named.find(u32(block)) is some(slot) {
    @mapping.slot_block(slot)
  } else {
    block
  }
}

fn Volume.store_record(edit self, named: [u32]) {
  require 0 < @update_limit(), named.size <= @update_limit()
  proved require journal.fits(named, @block_count(), @update_limit())
  spec was = old self
  claim @has_shape_of(was)
  claim if fails PowerCut(_) { has_lost_power() }
  claim if fails Problem(problem) { @has_cause_for(problem) }
  claim every history: History {
    if is_following(history) {
      (every other: Int {
        other == @block_count() or @now(history).at(other) == was.now(history).at(other)
      })
        and (@recorded(history) == named
          or (fails
            and (@recorded(history).is_empty() or @recorded(history) == was.recorded(history))))
        and if succeeds { @has_sound_record(history) }
    }
  }

  // Records begin alike. So if an erase was ignored, a cut program could mend an old record that a
  // cut erase had spoiled, and a restart would take it for a new one.
  record = @mapping.record_block()
  @store(record, record, journal.encode(named, @block_size()), checks_erase: true)
}

// Picks up an update that was committed before a restart. A record that's blank or damaged was
// never finished, or was being emptied, so either way the blocks themselves are right. But if one
// bit's decay could mend it, its update still has to be called off before those are written.
fn Volume.load_record(edit self) {
  proved require @unfinished is :nothing
  claim (fails PowerCut) == (Flash.read failed PowerCut)
  claim every history: History {
    if succeeds and is_following(history) { @has_loaded_record(history) }
  }

  if @update_limit() == 0 { return }
  record = @mapping.record_block()
  image = @fetch(record)
  if blocks.is_sealed(image, u32(record)) {
    if @named_by(image) is some(named) { @unfinished = :committed(named) }
  } else if blocks.if_mended(image, u32(record)) is some(mended) {
    if @named_by(mended) is some(named) { @unfinished = :in_doubt(named) }
  }
}

// The blocks that a sealed record names, or none if it's empty.
fn Volume.named_by(self, record: [u8]) -> Named? {
  require record.size == @image.size

  Named.of(journal.decode(record[..@block_size()], @block_count(), @mapping.update_limit))
}

// Reads any of the mapping's blocks, with its seal.
fn Volume.fetch(self, block: Size) -> List<u8> {
  require block < @mapping.block_count()
  claim if succeeds { result.size == @image.size }
  claim every Flash.read(place, image) returned _ {
    place == @mapping.find(block) and succeeds and result == image
  }

  claim succeeds == (Flash.read returned _)

  var image = List.filled(@image.size, u8(0))
  Flash.read(@mapping.find(block), edit image)
  image
}
