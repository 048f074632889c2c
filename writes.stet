// Writes one of the user's blocks, always or only if it has changed.

part of badblocks

// Replaces a block's contents. Once this returns, they survive any power cut. If it fails, other
// blocks are untouched, and this one may hold its old contents, hold the new ones, or fail to read.
// If an unfinished update names this block, it finishes that first.
pub fn Volume.write(edit self, block: Int, bytes: [u8]) fails Problem | PowerCut uses flash.Flash {
  claim never uses Flash except [Volume.store, Volume.fetch]
  claim never uses Mapping.move_to_spare except [Volume.store]
  claim @has_shape_of(old self)

  // With nothing to finish, no other block is moved, erased or programmed.
  spec is_ordinary = not (old self).is_unfinished(block)

  claim every other in 0..(old self).mapping.block_count() {
    not is_ordinary or other == block or @mapping.find(other) == (old self).mapping.find(other)
  }

  claim before Flash.erase(target) {
    not is_ordinary or not (old self).holds_other_block(target, block)
  }

  claim before Flash.program(target, _) {
    not is_ordinary or not (old self).holds_other_block(target, block)
  }

  // It's acknowledged only once the table is saved.
  claim if succeeds { @mirror.is_complete }

  // A bad block number or size is refused, and with nothing to finish, the rest is one `store`.
  claim (fails Problem.no_such_block) == not 0 <= block < @block_count()
  claim (fails Problem.wrong_size) == (0 <= block < @block_count() and bytes.size != @block_size())
  claim before Volume.store(_, target, label, stored, checks_erase) {
    not is_ordinary
      or (target == block
        and label == block
        and stored == bytes
        and not checks_erase
        and Volume.store never called)
  }

  claim if is_ordinary { succeeds == (Volume.store returned _) }

  claim if fails PowerCut(_) { has_lost_power() }
  claim if fails Problem(problem) {
    problem is :no_such_block | :wrong_size or @has_cause_for(problem)
  }

  // However it ends, the volume's other blocks read as they did. After a restart, they're all as
  // the volume or a restart would have shown them before. Both show what it acknowledges.
  claim every history: History {
    if (old self).began(history) {
      @knows_journal(history)
        and @view(history).differs_only_at((old self).view(history), block)
        and (@restart_view(history).differs_only_at((old self).view(history), block)
          or @restart_view(history).differs_only_at((old self).restart_view(history), block))
        and if succeeds {
          @view(history).has(block, bytes) and @restart_view(history).has(block, bytes)
        }
    }
  }

  // If a spoiled record might have named the block, a sound one has taken its place.
  claim every history: History {
    if is_following(history) and succeeds and not is_ordinary { @has_sound_record(history) }
  }

  if not 0 <= block < @block_count() { fail :no_such_block }
  if bytes.size != @block_size() { fail :wrong_size }

  // Otherwise a restart could replace these bytes with the update's.
  if @is_unfinished(block) { @finish_update() }
  @store(block, block, bytes)
}

// What `write_if_changed` found.
pub type Comparison = changed | unchanged

// Like `write`, but if the block already reads as these bytes, it isn't rewritten. Either way, once
// this returns, they survive any power cut.
pub fn Volume.write_if_changed(edit self, block: Int, bytes: [u8]) -> Comparison
    fails Problem | PowerCut uses flash.Flash {
  spec was = old self
  spec is_valid = 0 <= block < was.block_count() and bytes.size == was.block_size()
  claim never uses Flash except [
    Volume.reads_as,
    Volume.write,
    Volume.finish_update,
    Volume.save_table,
  ]

  // It's refused as a write is, without reaching the chip, and otherwise fails only for a cause.
  claim (fails Problem.no_such_block) == not 0 <= block < was.block_count()
  claim (fails Problem.wrong_size) == (0 <= block < was.block_count() and not is_valid)
  claim is_valid or (Flash.read never called and has_changed_nothing())
  claim if fails PowerCut(_) { has_lost_power() }
  claim if is_valid and fails Problem(problem) { @has_cause_for(problem) }

  // It compares these bytes with this block, and writes them just if they differ.
  claim before Volume.reads_as(volume, target, compared) {
    identical(volume, was) and target == block and compared == bytes
  }

  claim if succeeds { (result is :unchanged) == (Volume.reads_as returned true) }
  claim if succeeds { (result is :changed) == (Volume.write returned _) }
  claim before Volume.write(_, target, written) {
    Volume.reads_as returned false and target == block and written == bytes
  }

  // If they don't, it writes no block but the record, and in ordinary use it only makes one read.
  claim before Volume.store(_, target, _, _, _) {
    Volume.reads_as returned false or target == was.block_count()
  }

  claim if Volume.reads_as returned true and was.is_settled(block) {
    succeeds and has_changed_nothing() and Flash.read.calls.size == 1
  }

  // Either answer is an acknowledgment, as a write's is.
  claim if succeeds { @mirror.is_complete }
  claim every history: History {
    if was.began(history) and has_compared(history) {
      @knows_journal(history)
        and @view(history).differs_only_at(was.view(history), block)
        and (@restart_view(history).differs_only_at(was.view(history), block)
          or @restart_view(history).differs_only_at(was.restart_view(history), block))
        and if succeeds {
          @view(history).has(block, bytes) and @restart_view(history).has(block, bytes)
        }
    }
  }

  claim every history: History {
    if is_following(history)
        and succeeds
        and was.is_unfinished(block)
        and was.unfinished is :in_doubt(_) {
      @has_sound_record(history)
    }
  }

  // However it ends, passing it what a block already holds spoils nothing.
  claim every history: History {
    if was.began(history) and has_compared(history) and was.view(history).has(block, bytes) {
      @view(history).is_same_as(was.view(history))
        and (@restart_view(history).is_same_as(was.view(history))
          or @restart_view(history).is_same_as(was.restart_view(history)))
    }
  }

  if not 0 <= block < @block_count() { fail :no_such_block }
  if bytes.size != @block_size() { fail :wrong_size }
  if not @reads_as(block, bytes) {
    @write(block, bytes)
    return :changed
  }

  // After a call that failed, a restart might read something else. It might find the record of an
  // update that this volume shows as old, or look for the block where it used to be.
  if @is_in_doubt(block) { @finish_update() }
  if not @mirror.is_complete { @save_table() }
  :unchanged
}

// Its table is saved, and it isn't in doubt about an update of this block.
spec fn Volume.is_settled(self, block: Int) -> Bool {
  @mirror.is_complete and (@unfinished is :committed(_) or not @is_unfinished(block))
}

spec fn has_changed_nothing() -> Bool { Flash.erase never called and Flash.program never called }

// Whether `read` would return these bytes.
fn Volume.reads_as(edit self, block: Size, bytes: [u8]) -> Bool {
  require block < @block_count(), bytes.size == @block_size()
  claim every history: History, chip: Snapshot {
    if succeeds and chip.was_read() and @is_at(history, chip) {
      result == @view(history).has(block, bytes)
    }
  }

  Flash.read(@mapping.find(@source_of(block)), edit @image)
  @image[..bytes.size] == bytes and blocks.is_sealed(@image, u32(block))
}
