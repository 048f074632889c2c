// Makes a cheap flash chip look like an unbroken run of good blocks.
//
//     var volume = badblocks.mount() catch Problem.no_table { badblocks.format(spares: 20) }
//     volume.write(7, bytes)
//     stored = volume.read(7)
//
// Every call reaches the chip through the Flash port, and fails with PowerCut if the chip does.

pub module

// Nothing that a caller passes or a chip holds may crash the meter. `must not panic` would also
// ask that of the user's driver.
must only panic explicitly

part updates, durability, atomicity, proofs/write

import ./flash { BlockCount, BlockSize, Flash, PowerCut }
import ./internal/blocks { seal_size }
import ./internal/history { History, Images, View, Write, dormant_record_in, record_in }
import ./internal/journal
import ./internal/mapping { Mapping, UpdateLimit, journal_size, table_block_count }
import ./internal/mirror { Mirror, has_found_decay, has_room }
import ./internal/snapshot { Snapshot, is_copy_of, may_leave, number_of }

pub type Problem =
  | no_table    // The chip has no sound table, and holds no data either.
  | table_lost  // The chip has no sound table, but holds data that might be recovered.
  | already_formatted
  | pool_too_large
  | no_such_block
  | wrong_size
  | blank    // The block was never written, or a write stopped just after erasing it.
  | damaged  // A write to the block didn't finish, or its contents have decayed.
  | out_of_spares
  | table_not_saved
  | too_many_blocks  // An update is over the volume's limit, or a format asks for a limit above 8.
  | repeated_block

Problem is Shown {
  fn text(self) -> Text {
    match self {
      :no_table => "the chip has no sound remapping table"
      :table_lost => "the chip holds data, but has lost its remapping table"
      :already_formatted => "the chip is already formatted"
      :pool_too_large => "that many spares don't fit in this chip or its table"
      :no_such_block => "the volume has no such block"
      :wrong_size => "the data isn't the size of a block"
      :blank => "the block is blank"
      :damaged => "the block is unfinished or damaged"
      :out_of_spares => "a block failed, and no good spare is left"
      :table_not_saved => "the remapping table can't be saved in two copies"
      :too_many_blocks => "that's more blocks than an update can have"
      :repeated_block => "the update names a block twice"
    }
  }
}

// Keep just one for a chip at a time, since two would hand out the same spares.
pub unique type Volume {
  mapping: Mapping,
  mirror: Mirror,

  // The blocks of an unfinished update, which the journal's record may name, now or after decay.
  unfinished: List<u32> = [],

  // Whether the record is known to name them. If so, they're read from their slots.
  is_committed: Bool = false,

  // How many times `store` has been called, which is its place in a history (atomicity.stet).
  stores: ProofOnly<Count> = proof_only(Count { value: 0 }),

  // Each of these is the size of a physical block.
  image: List<u8>,
  read_back: List<u8>,
} where image.size >= journal.record_size + seal_size, read_back.size == image.size
  claim has_room(@image.size, @mapping)
  claim @unfinished.size <= @mapping.update_limit
  claim every block in @unfinished { block < @mapping.user_blocks() }

// Makes an empty volume on a new chip, with this many blocks set aside as spares. Blocks that have
// arrived bad take theirs at once. If the power is cut, `mount` finds either the empty volume or no
// table. It refuses a chip that has a sound table or holds data.
//
// `update_limit` is the most blocks in one update, up to 8. A limit above 0 costs the volume that
// many blocks, and one more.
pub fn format(spares: Size, update_limit: Size = 0) -> Volume fails Problem | PowerCut
    uses flash.Flash {
  // It changes nothing until its reads have ruled out every chip that has a table or holds data.
  claim before Flash.erase(_) { has_seen_new_chip() }
  claim before Flash.program(_, _) { has_seen_new_chip() }

  make_volume(spares, update_limit, :keep)
}

// Like `format`, but it gives up the data on a chip that has lost its table. Once it has begun
// erasing, no volume returns that data, even if it fails or is cut short.
pub fn reformat(spares: Size, update_limit: Size = 0) -> Volume fails Problem | PowerCut
    uses flash.Flash {
  claim never fails Problem.table_lost
  claim before Flash.erase(_) { has_found_no_table() }

  // It programs nothing beyond the table's blocks, and never a block that won't erase.
  claim before Flash.program(target, _) { has_found_no_table() and target < table_block_count }
  claim before Flash.program(target, _) { blocks.is_seen_blank(target) }

  make_volume(spares, update_limit, :give_up)
}

// What to do about data that no table leads to.
internal type OldData = keep | give_up

fn make_volume(spares: Size, update_limit: Size, old_data: OldData) -> Volume
    fails Problem | PowerCut {
  // It changes nothing unless it has looked for a table and found none.
  claim before Flash.erase(_) { has_found_no_table() }
  claim before Flash.program(_, _) { has_found_no_table() }

  // Nor unless what it has read shows that there's no data to keep.
  claim before Flash.erase(_) { old_data is :give_up or has_seen_new_chip() }
  claim before Flash.program(_, _) { old_data is :give_up or has_seen_new_chip() }
  claim if fails Problem.table_lost { old_data is :keep and holds_data returned true }

  // No table is saved until every block that it leads to has been erased, and read back blank.
  claim before Mirror.save(_, saved, _, _) { has_erased(saved, saved.block_count()) }
  claim before Flash.program(target, _) { target < table_block_count }

  // Its table is numbered on from any dormant copy that it found, so no old one can outrank it.
  claim before Mirror.save(copies, _, _, _) { mirror.load returned (copies, none) }

  // From the rest, durability.stet proves what the chip then holds.
  claim never uses Flash except [
    blocks.write,
    blocks.erase,
    Flash.is_marked_bad,
    Flash.geometry,
    Flash.read,
  ]
  claim every target in 0..table_block_count { blocks.erase(target) never called }
  claim if fails {
    Flash.program never called
      or (any Mirror.save(left, saved, _, _) returned _ { has_written_first_table(saved, left) })
      or any Mirror.save(left, saved, _, _) failed _ { has_written_first_table(saved, left) }
  }

  claim (fails Problem.too_many_blocks) == (update_limit > 8)
  claim if succeeds {
    set_aside = if update_limit == 0 { 0 } else { update_limit + 1 }
    result.update_limit() == update_limit
      and result.mirror.is_complete
      and result.mirror.has_checked_newest()
      and has_written_first_table(result.mapping, result.mirror)
      and any Flash.geometry() returned geometry {
        result.block_count() + set_aside == geometry.block_count - 8 - spares
          and result.block_size() == geometry.block_size - 8
      }
  }

  limit = UpdateLimit.of(update_limit) else fail :too_many_blocks
  geometry = Flash.geometry()
  block_count = geometry.block_count - table_block_count - spares
  if block_count <= journal_size(limit) or spares > mirror.most_spares(geometry.block_size) {
    fail :pool_too_large
  }

  // A second format would destroy the data, and forget which blocks have been retired.
  var image = new_buffer(geometry.block_size)
  (copies, found) = mirror.load(geometry.block_count, edit image)
  if found is not none { fail :already_formatted }
  match old_data {
    :keep => if holds_data(geometry.block_count, edit image) { fail :table_lost }
    :give_up => clear_pool(table_block_count + block_count, geometry.block_count, edit image)
  }

  var volume = Volume.of(Mapping.new(block_count, spares, limit), copies, image)
  for block in 0..block_count {
    invariant Flash.program never called
    invariant has_erased(volume.mapping, block)

    if not volume.try_block(volume.mapping.find(block), :nothing) { volume.move(block, :nothing) }
  }

  // The table goes last, so that it never leads to a block that still has old data.
  volume.save_table()
  volume
}

// Erases the spares that aren't blank. The new table won't lead to them, but an old one would, and
// a cut erase can mend a copy that has decayed. A spare that fails here is tried again when needed.
fn clear_pool(first_spare: Size, chip_blocks: BlockCount, edit image: [u8]) {
  for place in first_spare..chip_blocks {
    if Flash.is_marked_bad(place) { continue }
    Flash.read(place, edit image)
    if not blocks.is_erased(image) { _ = blocks.erase(place, edit image) }
  }
}

spec fn has_found_no_table() -> Bool { mirror.load returned (_, none) }

spec fn has_seen_new_chip() -> Bool {
  every chip: Snapshot {
    if chip.was_read() { chip.is_new() }
  }
}

// Where this mapping has each of its first `count` blocks, an erase has been checked.
spec fn has_erased(current: Mapping, count: Int) -> Bool {
  every block in 0..count {
    current.place_of(block) is some(place) and blocks.erase(place) returned true
  }
}

// All that has been programmed is copies of this mapping, which fills the chip.
spec fn has_written_first_table(saved: Mapping, copies: Mirror) -> Bool {
  mirror.has_written_copies(saved, 0, copies.number)
    and any Flash.geometry() returned geometry { saved.chip_blocks() == geometry.block_count }
}

// Opens a formatted chip, using the newest sound copy of its table. It only reads.
pub fn mount() -> Volume fails Problem | PowerCut uses flash.Flash {
  claim Flash.erase never called and Flash.program never called

  // If the chip has a sound copy, it takes the newest. If not, it says whether there's data.
  claim every chip: Snapshot {
    if chip.was_read() and not fails PowerCut(_) {
      if chip.has_table() {
        succeeds
          and result.mirror.has_chosen(result.mapping, chip)
          and mirror.covers_dormant_copies(result.mirror.number, chip, table_block_count)
      } else if chip.holds_data() {
        fails Problem.table_lost
      } else {
        fails Problem.no_table
      }
    }
  }

  // It picks up the journal, and so shows what any earlier volume's claims said a restart would.
  claim every history: History, previous: Volume, earlier: History {
    if succeeds
        and is_following(history)
        and previous.knows_journal(earlier)
        and previous.has_shape_of(result)
        and previous.now(earlier) == result.now(history) {
      result.knows_journal(history)
        and result.view(history).is_same_as(previous.restart_view(earlier))
        and result.restart_view(history).is_same_as(previous.restart_view(earlier))
    }
  }

  claim every history: History {
    if succeeds and is_following(history) { result.has_loaded_record(history) }
  }

  // It searches for data only if there's no table.
  claim before holds_data(_, _) { has_found_no_table() }

  claim (fails PowerCut) == (Flash.read failed PowerCut or Flash.is_marked_bad failed PowerCut)
  claim if succeeds {
    any Flash.geometry() returned geometry { result.block_size() == geometry.block_size - 8 }
  }

  geometry = Flash.geometry()
  var image = new_buffer(geometry.block_size)
  (copies, some(found)) = mirror.load(geometry.block_count, edit image) else {
    fail if holds_data(geometry.block_count, edit image) { Problem.table_lost } else { :no_table }
  }

  var volume = Volume.of(found, copies, image)
  volume.load_record()
  volume
}

// With no table to say which blocks are in use, this has to try them all.
fn holds_data(chip_blocks: BlockCount, edit image: [u8]) -> Bool {
  require image.size >= seal_size
  claim never uses Flash except [Flash.is_marked_bad, Flash.read]
  claim (fails PowerCut) == (Flash.read failed PowerCut or Flash.is_marked_bad failed PowerCut)
  claim every chip: Snapshot {
    if succeeds and chip.was_read() and chip.contents.size == chip_blocks {
      result == chip.holds_data()
    }
  }

  for place in table_block_count..chip_blocks {
    invariant every chip: Snapshot {
      if chip.was_read() {
        every seen in table_block_count..place { not chip.has_data_at(seen) }
      }
    }

    if Flash.is_marked_bad(place) { continue }
    Flash.read(place, edit image)
    if blocks.is_data(image) { return true }
  }

  false
}

fn new_buffer(size: BlockSize) -> List<u8> { List.filled(size, u8(0)) }

fn Volume.of(take mapping: Mapping, take mirror: Mirror, take image: List<u8>) -> Volume {
  require image.size >= journal.record_size + seal_size
  proved require has_room(image.size, mapping)

  Volume { mapping, mirror, read_back: copy image, image }
}

// Blocks are numbered from 0. Neither their count nor their size ever changes.
pub fn Volume.block_count(self) -> Size { @mapping.user_blocks() }
pub fn Volume.block_size(self) -> Size { @image.size - seal_size }

// The most blocks in one update, as it was formatted.
pub fn Volume.update_limit(self) -> Size { @mapping.update_limit }

// The spares that haven't been tried. Some may turn out to be bad.
pub fn Volume.spares_left(self) -> Size { @mapping.spares_left() }

// The table blocks that haven't been found bad. Saving the table takes two.
pub fn Volume.table_blocks_left(self) -> Int { @mirror.blocks_left() }

// Where a block is on the chip just now, for diagnostics and for aiming faults in tests.
pub fn Volume.physical_block(self, block: Int) -> Size fails Problem {
  if not 0 <= block < @block_count() { fail :no_such_block }
  @mapping.find(block)
}

// Returns a block's contents.
pub fn Volume.read(self, block: Int) -> List<u8> fails Problem | PowerCut uses flash.Flash {
  claim never uses Flash except [Flash.read]
  claim if 0 <= block < @block_count() {
    Flash.read(@mapping.find(@source_of(block))) called and Flash.read.calls.size == 1
  } else {
    fails Problem.no_such_block
  }

  // It returns whatever is sealed with this block's own number, and nothing else.
  claim (fails PowerCut) == (Flash.read failed PowerCut)
  claim every Flash.read(_, image) returned _ {
    if blocks.has_seal(image, block) {
      succeeds and blocks.holds(image, block, result)
    } else {
      fails Problem(problem) and problem == problem_with(image)
    }
  }

  claim if succeeds { result.size == @block_size() }

  var image = List.filled(@image.size, u8(0))
  read_sealed(@place_to_read(block), block, edit image)
  image.truncate(@block_size())
  image
}

// Like `read`, but it doesn't allocate. If it fails, `bytes` is left as it was.
pub fn Volume.read_into(edit self, block: Int, edit bytes: [u8]) fails Problem | PowerCut
    uses flash.Flash {
  claim never uses Flash except [Flash.read]
  claim if 0 <= block < @block_count() and bytes.size == @block_size() {
    Flash.read(@mapping.find(@source_of(block))) called and Flash.read.calls.size == 1
  } else {
    fails Problem.no_such_block or fails Problem.wrong_size
  }

  claim (fails PowerCut) == (Flash.read failed PowerCut)
  claim every Flash.read(_, image) returned _ {
    if blocks.has_seal(image, block) {
      succeeds and blocks.holds(image, block, bytes)
    } else {
      fails Problem(problem) and problem == problem_with(image)
    }
  }

  claim if fails { bytes == old bytes }
  claim @mapping == old @mapping and @mirror == old @mirror

  place = @place_to_read(block)
  if bytes.size != @block_size() { fail :wrong_size }
  read_sealed(place, block, edit @image)
  bytes.copy_from(@image[..bytes.size])
}

fn Volume.place_to_read(self, block: Int) -> Size fails Problem {
  if not 0 <= block < @block_count() { fail :no_such_block }
  @mapping.find(@source_of(block))
}

spec fn problem_with(unsealed: [u8]) -> Problem {
  if blocks.is_blank(unsealed) { :blank } else { :damaged }
}

fn read_sealed(place: Size, block: Size, edit image: [u8]) {
  require image.size >= seal_size, block < 1 << 31

  Flash.read(place, edit image)
  if blocks.is_sealed(image, u32(block)) { return }
  fail if blocks.is_erased(image) { Problem.blank } else { Problem.damaged }
}

// Replaces a block's contents. Once this returns, they survive any power cut. If it fails, other
// blocks are untouched, and this one may hold its old contents, hold the new ones, or fail to read.
// If an unfinished update names this block, it finishes that first.
pub fn Volume.write(edit self, block: Int, bytes: [u8]) fails Problem | PowerCut uses flash.Flash {
  claim never uses Flash except [Volume.store, Volume.fetch]
  claim never uses Mapping.move_to_spare except [Volume.store]
  claim @has_shape_of(old self)

  // With nothing to finish, no other block is moved, erased or programmed.
  spec is_ordinary = not (old self).is_unfinished(block)

  claim every other in 0..(old self).mapping.block_count() {
    not is_ordinary or other == block or @mapping.find(other) == (old self).mapping.find(other)
  }

  claim before Flash.erase(target) {
    not is_ordinary or not (old self).holds_other_block(target, block)
  }

  claim before Flash.program(target, _) {
    not is_ordinary or not (old self).holds_other_block(target, block)
  }

  // It's acknowledged only once the table is saved.
  claim if succeeds { @mirror.is_complete }

  // A bad block number or size is refused, and with nothing to finish, the rest is one `store`.
  claim (fails Problem.no_such_block) == not 0 <= block < @block_count()
  claim (fails Problem.wrong_size) == (0 <= block < @block_count() and bytes.size != @block_size())
  claim before Volume.store(_, target, label, stored) {
    not is_ordinary
      or (target == block and label == block and stored == bytes and Volume.store never called)
  }

  claim if is_ordinary { succeeds == (Volume.store returned _) }

  claim if fails PowerCut(_) { has_lost_power() }
  claim if fails Problem(problem) {
    problem is :no_such_block | :wrong_size or @has_cause_for(problem)
  }

  // However it ends, the volume's other blocks read as they did. After a restart, they're all as
  // the volume or a restart would have shown them before. Both show what it acknowledges.
  claim every history: History {
    if (old self).began(history) {
      @knows_journal(history)
        and @view(history).differs_only_at((old self).view(history), block)
        and (@restart_view(history).differs_only_at((old self).view(history), block)
          or @restart_view(history).differs_only_at((old self).restart_view(history), block))
        and if succeeds {
          @view(history).has(block, bytes) and @restart_view(history).has(block, bytes)
        }
    }
  }

  // If a spoiled record might have named the block, a sound one has taken its place.
  claim every history: History {
    if is_following(history) and succeeds and not is_ordinary { @has_sound_record(history) }
  }

  if not 0 <= block < @block_count() { fail :no_such_block }
  if bytes.size != @block_size() { fail :wrong_size }

  // Otherwise a restart could replace these bytes with the update's.
  if @is_unfinished(block) { @finish_update() }
  @store(block, block, bytes)
}

// What `write_if_changed` found.
pub type Comparison = changed | unchanged

// Like `write`, but if the block already reads as these bytes, it isn't rewritten. Either way, once
// this returns, they survive any power cut.
pub fn Volume.write_if_changed(edit self, block: Int, bytes: [u8]) -> Comparison
    fails Problem | PowerCut uses flash.Flash {
  spec was = old self
  spec is_valid = 0 <= block < was.block_count() and bytes.size == was.block_size()
  claim never uses Flash except [
    Volume.reads_as,
    Volume.write,
    Volume.finish_update,
    Volume.save_table,
  ]

  // It's refused as a write is, without reaching the chip, and otherwise fails only for a cause.
  claim (fails Problem.no_such_block) == not 0 <= block < was.block_count()
  claim (fails Problem.wrong_size) == (0 <= block < was.block_count() and not is_valid)
  claim is_valid or (Flash.read never called and has_changed_nothing())
  claim if fails PowerCut(_) { has_lost_power() }
  claim if is_valid and fails Problem(problem) { @has_cause_for(problem) }

  // It compares these bytes with this block, and writes them just if they differ.
  claim before Volume.reads_as(volume, target, compared) {
    identical(volume, was) and target == block and compared == bytes
  }

  claim if succeeds { (result is :unchanged) == (Volume.reads_as returned true) }
  claim if succeeds { (result is :changed) == (Volume.write returned _) }
  claim before Volume.write(_, target, written) {
    Volume.reads_as returned false and target == block and written == bytes
  }

  // If they don't, it writes no block but the record, and in ordinary use it only makes one read.
  claim before Volume.store(_, target, _, _) {
    Volume.reads_as returned false or target == was.block_count()
  }

  claim if Volume.reads_as returned true and was.is_settled(block) {
    succeeds and has_changed_nothing() and Flash.read.calls.size == 1
  }

  // Either answer is an acknowledgment, as a write's is.
  claim if succeeds { @mirror.is_complete }
  claim every history: History {
    if was.began(history) and has_compared(history) {
      @knows_journal(history)
        and @view(history).differs_only_at(was.view(history), block)
        and (@restart_view(history).differs_only_at(was.view(history), block)
          or @restart_view(history).differs_only_at(was.restart_view(history), block))
        and if succeeds {
          @view(history).has(block, bytes) and @restart_view(history).has(block, bytes)
        }
    }
  }

  claim every history: History {
    if is_following(history) and succeeds and was.is_unfinished(block) and not was.is_committed {
      @has_sound_record(history)
    }
  }

  // However it ends, passing it what a block already holds spoils nothing.
  claim every history: History {
    if was.began(history) and has_compared(history) and was.view(history).has(block, bytes) {
      @view(history).is_same_as(was.view(history))
        and (@restart_view(history).is_same_as(was.view(history))
          or @restart_view(history).is_same_as(was.restart_view(history)))
    }
  }

  if not 0 <= block < @block_count() { fail :no_such_block }
  if bytes.size != @block_size() { fail :wrong_size }
  if not @reads_as(block, bytes) {
    @write(block, bytes)
    return :changed
  }

  // After a call that failed, a restart might read something else. It might find the record of an
  // update that this volume shows as old, or look for the block where it used to be.
  if @is_unfinished(block) and not @is_committed { @finish_update() }
  if not @mirror.is_complete { @save_table() }
  :unchanged
}

// Its table is saved, and it isn't in doubt about an update of this block.
spec fn Volume.is_settled(self, block: Int) -> Bool {
  @mirror.is_complete and (@is_committed or not @is_unfinished(block))
}

spec fn has_changed_nothing() -> Bool { Flash.erase never called and Flash.program never called }

// Whether `read` would return these bytes.
fn Volume.reads_as(edit self, block: Size, bytes: [u8]) -> Bool {
  require block < @block_count(), bytes.size == @block_size()
  claim every history: History, chip: Snapshot {
    if succeeds and chip.was_read() and @is_at(history, chip) {
      result == @view(history).has(block, bytes)
    }
  }

  Flash.read(@mapping.find(@source_of(block)), edit @image)
  @image[..bytes.size] == bytes and blocks.is_sealed(@image, u32(block))
}

// Writes any of the mapping's blocks, whether the user's or the journal's. The label is the number
// of the block whose contents these are.
fn Volume.store(edit self, block: Size, label: BlockCount, bytes: [u8]) fails Problem | PowerCut {
  require block < @mapping.block_count(), bytes.size == @block_size()

  // Whether it succeeds, fails or is cut short, no other block is moved, erased or programmed.
  claim @mapping.has_layout_of((old self).mapping)
  claim every other in 0..@mapping.block_count() {
    other == block or @mapping.find(other) == (old self).mapping.find(other)
  }

  claim before Flash.erase(target) { not (old self).holds_other_block(target, block) }
  claim before Flash.program(target, _) { not (old self).holds_other_block(target, block) }

  // It's acknowledged only once these bytes, sealed as `read` expects, have been checked where the
  // block now is, and the table is saved.
  claim if succeeds {
    last blocks.write(@mapping.find(block), image, _) returned true
      and blocks.holds(image, label, bytes)
  }

  claim if succeeds { @mirror.is_complete }

  // The table counts as saved only while the last one that was saved has every block where it is.
  claim if @mirror.is_complete {
    (last Mirror.save(_, saved, _, _) returned true and saved.agrees_with(@mapping))
      or (Mirror.save never called
        and (old self).mirror.is_complete
        and (old self).mapping.agrees_with(@mapping))
  }

  // A complete table is left alone unless the block has moved.
  claim if (old self).mirror.is_complete {
    Mirror.save never called or @mapping.find(block) != (old self).mapping.find(block)
  }

  // It fails only for a cause, and says which.
  claim if fails PowerCut(_) { has_lost_power() }
  claim if fails Problem(problem) { @has_cause_for(problem) }

  // From the rest, durability.stet proves what the chip then holds.
  claim never uses Flash except [blocks.write, blocks.erase, Flash.is_marked_bad, Flash.read]
  claim blocks.erase never called
  claim @stores.value == (old self).stores.value + 1
  claim @mirror.has_kept_a_copy((old self).mirror)
  claim every target: Int {
    if blocks.was_touched(target) {
      target < table_block_count or (old self).mapping.is_free_for(block, target)
    }
  }

  claim every target: Int, image: List<u8> {
    if Flash.program(target, image) called {
      target < table_block_count or blocks.holds(image, label, bytes)
    }
  }

  claim @has_written_tables(old self, @midway_number())
  claim (old self).mirror.is_complete
    or has_found_decay()
    or @mirror.has_checked_newest()
    or every target: Int { target < table_block_count or not blocks.was_touched(target) }
  claim if @mapping.place_of(block) is some(moved) and (old self).mapping.place_of(block) != moved {
    last blocks.write(moved, image, _) returned true and blocks.holds(image, label, bytes)
  }

  @stores = proof_only(Count { value: @stores.value + 1 })

  // After an unfinished save, a restart might look for this block somewhere else.
  if not @mirror.is_complete { @save_table() }

  // The data goes first, so that no table ever leads to a spare that doesn't have it yet.
  place = @mapping.find(block)
  @write_data(block, label, bytes)
  prove @mirror.has_kept_a_copy((old self).mirror)
  prove every target in 0..table_block_count, image: List<u8> {
    if Flash.program(target, image) called {
      (old self).mirror.number < number_of(image) <= @mirror.number
        and is_copy_of(image, (old self).mapping)
    }
  }

  prove last blocks.write(@mapping.find(block), image, _) returned true
    and blocks.holds(image, label, bytes)
  if @mapping.find(block) != place { @save_table() }
}

// Writes a block where it is, or if that fails, moves it to a spare.
fn Volume.write_data(edit self, block: Size, label: BlockCount, bytes: [u8]) {
  require block < @mapping.block_count(), bytes.size == @block_size()

  // It leaves the table alone, and moves no block but this one.
  claim identical(@mirror, old @mirror)
  claim if @mirror.newest is some(newest) { not blocks.was_touched(newest) }
  claim @mapping.has_layout_of((old self).mapping)
  claim every other in 0..@mapping.block_count() {
    other == block or @mapping.find(other) == (old self).mapping.find(other)
  }

  claim if fails or @mapping.find(block) == (old self).mapping.find(block) {
    @mapping.agrees_with((old self).mapping)
  }

  // It writes nothing but these bytes, in the block's own place or in unused spares.
  claim before Flash.erase(target) { (old self).mapping.is_free_for(block, target) }
  claim before Flash.program(target, _) { (old self).mapping.is_free_for(block, target) }
  claim every target: Int {
    if blocks.was_touched(target) {
      target >= table_block_count and (old self).mapping.is_free_for(block, target)
    }
  }

  claim every target: Int, image: List<u8> {
    if Flash.program(target, image) called {
      target >= table_block_count and blocks.holds(image, label, bytes)
    }
  }

  claim @mapping.find(block) >= table_block_count
  claim if succeeds {
    last blocks.write(@mapping.find(block), image, _) returned true
      and blocks.holds(image, label, bytes)
  }

  // It uses spares only if the block's own place has failed.
  claim before Volume.move(_, _, _) { blocks.write((old self).mapping.find(block)) returned false }
  claim if fails PowerCut(_) {
    blocks.write failed PowerCut or Flash.is_marked_bad failed PowerCut
  }

  claim if fails Problem(problem) {
    problem is :out_of_spares and @spares_left() == 0 and blocks.write returned false
  }

  @image[..bytes.size].copy_from(bytes)
  blocks.seal(edit @image, u32(label))

  // Records begin alike. So if an erase was ignored, a cut program could mend an old record that a
  // cut erase had spoiled, and a restart would take it for a new one.
  is_record = block == @mapping.record_block()
  if not blocks.write(@mapping.find(block), @image, edit @read_back, checks_erase: is_record) {
    @move(block, :image)
  }
}

spec fn Volume.holds_other_block(self, place: Int, block: Int) -> Bool {
  any other in 0..@mapping.block_count() { other != block and @mapping.find(other) == place }
}

// What a block's new place has to hold.
type Contents = nothing | image

// Moves a block to the first spare that takes its contents, and discards the spares that don't.
fn Volume.move(edit self, block: Size, contents: Contents) {
  require block < @mapping.block_count()
  claim terminates
  claim before Mapping.discard_spare(_) { last Volume.try_block(_, _, _) returned false }
  claim (old self).has_only_tried_spares()
  claim if contents is :nothing { Flash.program never called }
  claim every target in 0..table_block_count { blocks.erase(target) never called }

  loop {
    decreases @mapping.spares_left()
    invariant @mapping.spares_left() <= (old self).mapping.spares_left()
    invariant (old self).has_only_tried_spares()

    spare = @mapping.next_spare() else fail Problem.out_of_spares
    if @try_block(spare, contents) { break }
    @mapping.discard_spare()
  }

  @mapping.move_to_spare(block)
}

// It has touched only this volume's unused spares, and has programmed them only with its image.
spec fn Volume.has_only_tried_spares(self) -> Bool {
  (every target: Int {
    if blocks.was_touched(target) { @mapping.next_spare() is some(first) and target >= first }
  })
    and every target: Int, image: List<u8> {
      if Flash.program(target, image) called { image == @image }
    }
}

// Puts the contents in a physical block that isn't in use yet, and returns whether it's good.
fn Volume.try_block(edit self, place: Size, contents: Contents) -> Bool {
  if Flash.is_marked_bad(place) { return false }
  match contents {
    :nothing => blocks.erase(place, edit @read_back)
    :image => blocks.write(place, @image, edit @read_back)
  }
}

fn Volume.save_table(edit self) {
  if not @mirror.save(@mapping, edit @image, edit @read_back) { fail Problem.table_not_saved }
}
