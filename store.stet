// The step that every write and update is made of. It writes one block and reads it back, moves it
// to a spare if that fails, and keeps the table saved.

part of badblocks

// Writes any of the mapping's blocks, whether the user's or the journal's. The label is the number
// of the block whose contents these are. With `checks_erase`, the block's own place is programmed
// only once it has read back blank.
fn Volume.store(edit self, block: Size, label: BlockCount, bytes: [u8], checks_erase: Bool = false)
    fails Problem | PowerCut {
  require block < @mapping.block_count(), bytes.size == @block_size()
  spec was = old self

  // Whether it succeeds, fails or is cut short, no other block is moved, erased or programmed.
  claim @has_moved_only(was, block)
  claim before Flash.erase(target) { not was.holds_other_block(target, block) }
  claim before Flash.program(target, _) { not was.holds_other_block(target, block) }

  // It's acknowledged only once these bytes have been checked where the block now is, and the table
  // is saved.
  claim if succeeds {
    has_checked(@mapping.find(block), label, bytes) and @mirror.is_complete
  }

  claim if @mirror.is_complete { @has_saved_its_mapping(was) }

  // A complete table is left alone unless the block has moved.
  claim if was.mirror.is_complete {
    Mirror.save never called or @mapping.find(block) != was.mapping.find(block)
  }

  // It fails only for a cause, and says which.
  claim if fails PowerCut(_) { has_lost_power() }
  claim if fails Problem(problem) { @has_cause_for(problem) }

  // The rest are only for proofs/store.stet and atomicity.stet to build on.
  claim never uses Flash except [blocks.write, blocks.erase, Flash.is_marked_bad, Flash.read]
  claim blocks.erase never called
  claim @has_written_only(was, block, label, bytes) and @has_kept_table_safe(was)
  claim @stores.value == was.stores.value + 1

  @stores = proof_only(Count { value: @stores.value + 1 })

  // After an unfinished save, a restart might look for this block somewhere else.
  if not @mirror.is_complete { @save_table() }

  // The data goes first, so that no table ever leads to a spare that doesn't have it yet.
  place = @mapping.find(block)
  @write_data(block, label, bytes, checks_erase)
  prove @mirror.has_kept_a_copy(was.mirror)
  prove every target in 0..table_block_count, image: List<u8> {
    if Flash.program(target, image) called {
      was.mirror.number < number_of(image) <= @mirror.number and is_copy_of(image, was.mapping)
    }
  }

  prove has_checked(@mapping.find(block), label, bytes)
  if @mapping.find(block) != place { @save_table() }
}

spec fn Volume.has_moved_only(self, was: Volume, block: Int) -> Bool {
  @mapping.has_layout_of(was.mapping) and every other in 0..@mapping.block_count() {
    other == block or @mapping.find(other) == was.mapping.find(other)
  }
}

spec fn Volume.holds_other_block(self, place: Int, block: Int) -> Bool {
  any other in 0..@mapping.block_count() { other != block and @mapping.find(other) == place }
}

// The last write to this place was of these bytes, sealed as `read` expects, and they read back.
spec fn has_checked(place: Int, label: Int, bytes: [u8]) -> Bool {
  last blocks.write(place, image, _) returned true and blocks.holds(image, label, bytes)
}

// The last table that was saved has every block where it is.
spec fn Volume.has_saved_its_mapping(self, was: Volume) -> Bool {
  (last Mirror.save(_, saved, _, _) returned true and saved.agrees_with(@mapping))
    or (Mirror.save never called and was.mirror.is_complete and was.mapping.agrees_with(@mapping))
}

spec fn Volume.has_shape_of(self, other: Volume) -> Bool {
  @mapping.has_layout_of(other.mapping) and @image.size == other.image.size
}

// The call failed for one of the causes that a write has.
spec fn Volume.has_cause_for(self, problem: Problem) -> Bool {
  match problem {
    :out_of_spares => @spares_left() == 0 and blocks.write returned false
    :table_not_saved => @mirror.is_worn_out()
    else => false
  }
}

spec fn has_lost_power() -> Bool {
  blocks.write failed PowerCut or Flash.is_marked_bad failed PowerCut or Flash.read failed PowerCut
}

// Writes a block where it is, or if that fails, moves it to a spare.
fn Volume.write_data(edit self, block: Size, label: BlockCount, bytes: [u8], checks_erase: Bool) {
  require block < @mapping.block_count(), bytes.size == @block_size()

  // It leaves the table alone, and moves no block but this one.
  claim identical(@mirror, old @mirror)
  claim if @mirror.newest is some(newest) { not blocks.was_touched(newest) }
  claim @has_moved_only(old self, block)
  claim if fails or @mapping.find(block) == (old self).mapping.find(block) {
    @mapping.agrees_with((old self).mapping)
  }

  // It writes nothing but these bytes, in the block's own place or in unused spares.
  claim before Flash.erase(target) { (old self).mapping.is_free_for(block, target) }
  claim before Flash.program(target, _) { (old self).mapping.is_free_for(block, target) }
  claim every target: Int {
    if blocks.was_touched(target) {
      target >= table_block_count and (old self).mapping.is_free_for(block, target)
    }
  }

  claim every target: Int, image: List<u8> {
    if Flash.program(target, image) called {
      target >= table_block_count and blocks.holds(image, label, bytes)
    }
  }

  claim @mapping.find(block) >= table_block_count
  claim if succeeds { has_checked(@mapping.find(block), label, bytes) }

  // It uses spares only if the block's own place has failed.
  claim before Volume.move(_, _, _) { blocks.write((old self).mapping.find(block)) returned false }
  claim if fails PowerCut(_) {
    blocks.write failed PowerCut or Flash.is_marked_bad failed PowerCut
  }

  claim if fails Problem(problem) {
    problem is :out_of_spares and @spares_left() == 0 and blocks.write returned false
  }

  @image[..bytes.size].copy_from(bytes)
  blocks.seal(edit @image, u32(label))
  if not blocks.write(@mapping.find(block), @image, edit @read_back, checks_erase) {
    @move(block, :image)
  }
}

// What a block's new place has to hold.
type Contents = nothing | image

// Moves a block to the first spare that takes its contents, and discards the spares that don't.
fn Volume.move(edit self, block: Size, contents: Contents) {
  require block < @mapping.block_count()
  claim terminates
  claim before Mapping.discard_spare(_) { last Volume.try_block(_, _, _) returned false }
  claim (old self).has_only_tried_spares()
  claim if contents is :nothing { Flash.program never called }
  claim every target in 0..table_block_count { blocks.erase(target) never called }

  loop {
    decreases @mapping.spares_left()
    invariant @mapping.spares_left() <= (old self).mapping.spares_left()
    invariant (old self).has_only_tried_spares()

    spare = @mapping.next_spare() else fail Problem.out_of_spares
    if @try_block(spare, contents) { break }
    @mapping.discard_spare()
  }

  @mapping.move_to_spare(block)
}

// It has touched only this volume's unused spares, and has programmed them only with its image.
spec fn Volume.has_only_tried_spares(self) -> Bool {
  (every target: Int {
    if blocks.was_touched(target) { @mapping.next_spare() is some(first) and target >= first }
  })
    and every target: Int, image: List<u8> {
      if Flash.program(target, image) called { image == @image }
    }
}

// Puts the contents in a physical block that isn't in use yet, and returns whether it's good.
fn Volume.try_block(edit self, place: Size, contents: Contents) -> Bool {
  if Flash.is_marked_bad(place) { return false }
  match contents {
    :nothing => blocks.erase(place, edit @read_back)
    :image => blocks.write(place, @image, edit @read_back)
  }
}

fn Volume.save_table(edit self) {
  if not @mirror.save(@mapping, edit @image, edit @read_back) { fail Problem.table_not_saved }
}
