// The terms in which `update`, `write` and `mount` claim that an update is all or nothing.
//
// Those claims hold for any history that the calls of `store` and `fetch` agree with. A write that
// fails may leave a block in one place for its volume and in another for a restart, so there's a
// history for each, and the claims hold for both.

part of badblocks

spec data Count { value: Int }

// What's assumed of the layer below: each `store` did what `a_store_is_one_write` proves of one,
// and each `fetch` returned what its block then held.
spec fn is_following(history: History) -> Bool {
  (every Volume.store(volume, block, label, bytes, _) returned _ {
    history.has_write(volume.stores.value, Write { block, label, bytes, is_acknowledged: true })
  })
    and (every Volume.store(volume, block, label, bytes, _) failed _ {
      history.has_write(volume.stores.value, Write { block, label, bytes, is_acknowledged: false })
    })
    and every Volume.fetch(volume, block) returned image { image == volume.now(history).at(block) }
}

// Each comparison gave the answer that `reads_as` proves of one.
spec fn has_compared(history: History) -> Bool {
  every Volume.reads_as(volume, block, bytes) returned is_same {
    is_same == volume.view(history).has(block, bytes)
  }
}

spec fn Volume.now(self, history: History) -> Images { history.at(@stores.value) }

// The blocks that the record on the chip names.
spec fn Volume.recorded(self, history: History) -> [u32] {
  record_in(@now(history).at(@block_count()), @block_count(), @update_limit())
}

spec fn Volume.has_sound_record(self, history: History) -> Bool {
  blocks.has_seal(@now(history).at(@block_count()), @block_count())
}

// Its unfinished update is the one that's recorded, or that would be if one bit's decay mended the
// record. Only the first is committed.
spec fn Volume.has_loaded_record(self, history: History) -> Bool {
  if @has_sound_record(history) {
    @unfinished is not :in_doubt(_) and @unfinished.named() == @recorded(history)
  } else {
    @unfinished is not :committed(_)
      and @unfinished.named()
        == dormant_record_in(@now(history).at(@block_count()), @block_count(), @update_limit())
  }
}

// What this volume reads.
spec fn Volume.view(self, history: History) -> View {
  redirected = if @unfinished is :committed(named) { named[..] } else { [] }
  View { images: @now(history), block_count: @block_count(), redirected }
}

// What a volume that was mounted now would read.
spec fn Volume.restart_view(self, history: History) -> View {
  View { images: @now(history), block_count: @block_count(), redirected: @recorded(history) }
}

// The volume knows of any update that's recorded, and that update's slots are sound.
spec fn Volume.knows_journal(self, history: History) -> Bool {
  (@recorded(history) == @unfinished.named()
      or (@unfinished is :in_doubt(_) and @recorded(history).is_empty()))
    and every slot, block in @recorded(history) {
      blocks.has_seal(@now(history).at(@block_count() + 1 + slot), block)
    }
}

// The calls so far began with this volume, and have followed this history.
spec fn Volume.began(self, history: History) -> Bool {
  @knows_journal(history) and is_following(history)
}

// Each block that's named has its new contents, and every other reads as it did.
spec fn is_updated(view: View, earlier: View, changes: [Change]) -> Bool {
  (every change in changes { view.has(change.block, change.bytes) })
    and every block in 0..view.block_count {
      changes.any(change => change.block == block) or view.at(block) == earlier.at(block)
    }
}

// It has changed only slots, and the first of those hold these changes.
spec fn Volume.has_staged(self, was: Volume, history: History, staged: [Change]) -> Bool {
  (every block in 0..=@block_count() { @now(history).at(block) == was.now(history).at(block) })
    and every slot, change in staged {
      blocks.holds(@now(history).at(@block_count() + 1 + slot), change.block, change.bytes)
    }
}

// It has changed only the first `count` blocks of the update, and has copied those from their
// slots.
spec fn Volume.has_copied(self, was: Volume, history: History, count: Int) -> Bool {
  every block: Int {
    @now(history).at(block)
      == if any slot in 0..count {
        was.unfinished.named().get(slot) is some(named) and named == block
      } {
        was.view(history).at(block)
      } else {
        was.now(history).at(block)
      }
  }
}

// `read` returns what the volume's view has, and nothing else.
internal fn a_read_follows_the_view(volume: Volume, block: Size, chip: Snapshot) -> List<u8>
    fails Problem | PowerCut uses flash.Flash {
  require block < volume.block_count()
  claim every history: History, bytes: List<u8> {
    if chip.was_read() and volume.is_at(history, chip) and not fails PowerCut(_) {
      (succeeds and result == bytes) == volume.view(history).has(block, bytes)
    }
  }

  volume.read(block)
}

// The history has got to what the chip holds, where this volume has its blocks.
spec fn Volume.is_at(self, history: History, chip: Snapshot) -> Bool {
  every block in 0..@mapping.block_count() {
    @now(history).at(block) == chip.at(@mapping.find(block))
  }
}
