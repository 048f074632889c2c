# badblocks
Makes a cheap flash chip look like an unbroken run of good blocks. Every write is read back, and a
block that fails is retired and replaced by a spare. The remapping table is kept in two checksummed,
numbered copies, so acknowledged data survives a power cut at any moment. Several blocks can be
updated together, all or nothing.

Add it with `stet add PATH meter/badblocks`, and provide the `Flash` port, with your own chip's
driver or the simulated one:

```stet
import meter/badblocks { Problem }
import meter/badblocks/flash { Flash, Geometry }
import meter/badblocks/simulated { Chip, Faults }

fn main() {
  geometry = Geometry { block_count: 256, block_size: 520 }
  with Flash = Chip.new(geometry, Faults { arrives_bad: 0.02, wears_out: 0.001 }) {
    var volume = badblocks.mount() catch Problem.no_table { badblocks.format(spares: 20) }
    volume.write(7, List.filled(volume.block_size(), u8(42)))
    Console.print("block 7 starts with {volume.read(7)[0]}")
  }
}
```

That startup line never erases a chip that *holds data*, which means that some unmarked block beyond
the table's has a finished, undamaged write in it, whether in a home, the journal, a spare or a
retired block. If such a chip has no sound table, `mount` and `format` both fail with `table_lost`
and change nothing, so that the data can be recovered on a bench. To give it up and use the chip
again, call `reformat`. Once that has begun erasing, no volume returns the old data, even if it
fails or is cut short. It never programs a block that won't erase, so data in such a block stays on
the chip. No table leads to it again, within the limits under "The chip".

| Call | What it does | Fails with |
|-|-|-|
| `format(spares, update_limit = 0)` | Makes an empty volume on a new chip | `too_many_blocks`, `pool_too_large`, `already_formatted`, `table_lost`, `out_of_spares`, `table_not_saved` |
| `reformat(spares, update_limit = 0)` | The same, even on a chip that holds data and has lost its table | Those, except `table_lost` |
| `mount()` | Opens a chip at startup, from the newest sound table | `no_table`, `table_lost` |
| `volume.write(block, bytes)` | Replaces one whole block | `no_such_block`, `wrong_size`, `out_of_spares`, `table_not_saved` |
| `volume.write_if_changed(block, bytes)` | The same, unless it already holds those bytes. Returns `:changed` or `:unchanged` | The same |
| `volume.update(changes)` | Replaces several blocks, all or nothing | `too_many_blocks`, `no_such_block`, `wrong_size`, `repeated_block`, `out_of_spares`, `table_not_saved` |
| `volume.read(block)` | Returns one block | `no_such_block`, `blank`, `damaged` |
| `volume.read_into(block, edit bytes)` | The same, without allocating | Those, and `wrong_size` |

Each also fails with `PowerCut` if the chip does. A volume reports its `block_count()`,
`block_size()`, `update_limit()`, `spares_left()`, `table_blocks_left()` and
`physical_block(block)`. Use one volume for a chip at a time.

**A write that fails or is cut short may spoil its own block,** since blocks are rewritten in place.
Until it's written again, that block reads as its old contents or its new ones, or fails as `blank`
or `damaged`. A `damaged` block may return to an earlier write of its own, if a later fault happens
to mend it. If you can't lose the old value, use an update, even for one block.

## Writing only what has changed
Choose `write_if_changed` for data that you save often and that seldom changes, such as a tariff or
settings. If the block already reads as exactly those bytes, it isn't rewritten, so it's neither
worn nor put at risk. Choose `write` for data that nearly always changes, or to refresh old data,
since `write` and `update` rewrite every block that they're given.

```stet
if volume.write_if_changed(tariff_block, tariff) == :changed { Log.line("the tariff has changed") }
```

- **A changed block is written as by `write`,** so a failure or a power cut may spoil it. One that's
  `blank` or `damaged` always counts as changed.
- **Either answer means that the bytes survive any power cut.** So after a call that failed, or if a
  copy of the table is missing or spoiled, even an unchanged save may first have to save the table
  or empty the journal's record. It fails as a write would if it can't.
- **The answer is about what the block reads as now.** A call that failed may still have written its
  bytes, and trying it again then says `:unchanged`.

## Updates
A payment changes the meter's total and its log together. Format with an `update_limit`, which is
the most blocks in one update, from 0 to 8, and give each block its new contents:

```stet
import meter/badblocks { Change, Problem }

var volume = badblocks.mount() catch Problem.no_table {
  badblocks.format(spares: 10, update_limit: 2)
}

volume.update([Change { block: total_block, bytes: total }, Change { block: ticket, bytes: entry }])
```

demo/main.stet is a parking meter that does that, and meets a bad block and two power cuts.
`stet run demo/main.stet` builds and runs it, and it ends:

```text
The power is cut in mid-payment
After a restart, the total is 200 cents, and the log has
  block 1, at physical block 9: 150 cents
  block 2, at physical block 56: 50 cents
The power is cut in mid-payment
After a restart, the total is 400 cents, and the log has
  block 1, at physical block 9: 150 cents
  block 2, at physical block 56: 50 cents
  block 3, at physical block 11: 200 cents
```

- **An update that fails or is cut short reads as all old or all new,** so read before you try it
  again. A block that was `blank` or `damaged` counts as old by staying so. The same volume and a
  restart may differ, and whichever a restart shows then stays until you change those blocks.
- **There's no call to recover.** Mounting and reading never erase or program. The next update, or a
  write to one of its blocks, first finishes the earlier one.
- **A refused update touches nothing,** and nor does an empty one. The first four problems in the
  table are tested in that order.
- **A bad block and an empty pool can leave an update stuck.** Later updates, and writes to its
  blocks, then fail with `out_of_spares`. Reads, and writes to other sound blocks, still work. So
  does an unchanged `write_if_changed`, unless it has to empty a record whose block is the bad one.
- **An unfinished update doesn't survive decay of the journal.** If a slot decays, its block reads
  as `damaged`. If the record does, or a table that was being saved to lead to it, the update may be
  left half done, or turn from old to new. Once an update is acknowledged, the journal no longer
  matters. An unchanged `write_if_changed` doesn't copy an update out of the journal, so those bytes
  needn't survive decay. Use `write` for that.

## The chip
| Blocks | Use |
|-|-|
| The first 8 | The table. Two hold its copies, and the rest take over as those fail |
| The middle | One home for each logical block |
| The next `update_limit + 1`, if the limit is above 0 | The journal: a record that names an update's blocks, and a slot for each one's new contents |
| The last `spares` | The pool |

A chip has up to 2^31 blocks, of 64 bytes to 1 GiB each. The layer keeps the last 8 bytes of each
for a label and a checksum, so a 520-byte block holds 512. A table has to fit in one block, which
allows `(block_size - 32) / 4` spares: 122 with 520-byte blocks, or 1,016 with 4,096.

The checksum is computed as CRC-32 is, but with a polynomial of the layer's own, 0xac24a0af, so that
of `123456789` is 0x57ee5744. **A chip from an earlier version, which used CRC-32C, counts as new,**
and the startup line above erases it. One from the last version before updates opens with a limit of
0. That version finds no sound table on a chip whose limit is higher, and a chip that it then
reformatted may open as the volume that was given up.

The faults that it's built for are those of simulated.stet:
- A block arrives bad, with or without the factory's mark.
- An erase or a program goes wrong, once or for good, whether or not the chip reports it.
- The power goes during any operation, and leaves any part of it done.

Reads are taken to be faithful, and there's no wear leveling or error correction. If stored bits
decay anyway, a data block reads as `damaged`, and the loss of either table copy is survived.

A second fault could also mend what a first one spoiled, and so bring back an old table or record.
So neither is programmed where a restart would look until that block has read back blank, and
startup looks for any that's wrong in just one bit. Such a table is outranked by a new save before
the next write is acknowledged, and such a record is emptied before any of its blocks is written. If
that can't be done, the write fails.

What a cut leaves of a table can look like that too, with a number as high as any. That never stops
a write or a format, since above the 64-bit numbers is a *reserve* of about four billion more, which
are stored so that no cut can raise them. An earlier version needn't open a chip that has reached
the reserve.

What's acknowledged never gives way to older contents, through any power cut or one decayed bit.
Whichever outcome of an update a restart shows stays until you change those blocks, and data that a
`reformat` gave up never comes back. Apart from the `damaged` block and the earlier version above,
these are the limits, where a read can return wrong data without failing:
- **Decay while an update is unfinished,** as described under "Updates".
- **Several decayed bits,** or decay after a `reformat` that didn't finish.
- **Losing every current copy of the table.** There may be just one from a save that's cut short
  until the next write, or once the table can't be saved. `mount` then fails, unless a retired
  table block still has an old table. It takes that one, and blocks that have moved since may return
  their old contents. If the journal's blocks have moved, an old update can seem unfinished, and its
  blocks may then read as an update left them, or as `damaged`.
- **Damage that gets past the checksum.** It has 32 bits, so damage to more than one byte passes by
  chance about once in 2^32 times. That's the same for records that carry a common checksum of their
  own, wherever they start. Data that's built to fool it can do so every time, as can records that
  you check with the layer's own polynomial. It's no defense against tampering. A cut erase could
  also, by a like chance, undo just the damage in a spoiled table or record. If that's in a
  `reformat`, the old table leads to blank blocks, apart from any that wouldn't erase. It counts as
  such damage too if a cut erase spoils several bytes of a table, and a later decayed bit happens to
  give that a good checksum and contents that make sense. Damage that gets past the checksum can
  also stop a sound chip from being written or formatted.

## Speed
Finding a block is one array lookup, after a look at the eight blocks, at most, of any unfinished
update. An ordinary write is one erase, one program and one read, and allocates nothing.
test/soak.stet makes 500,000 writes to 4 KiB blocks, with about 2,000 power cuts and 550 spares
used. In an optimized build, those writes and restarts took 0.5 s.

In ordinary use, `write_if_changed` makes one read, and then an ordinary write if the block has
changed. It allocates nothing either.

An update of k blocks takes 2k + 2 erases. Two of those are of the record, so that block wears
fastest. It allocates a block's worth of memory at a time. test/update_soak.stet makes 200,000
updates of up to eight 1 KiB blocks, with about 2,000 power cuts. In an optimized build, they took
about a second or less.

## What's proved
The proofs about what the chip holds suppose that one volume uses it at a time, and that it behaves
as internal/snapshot.stet says:
- Its reads are faithful, and its size and factory marks don't change.
- A block changes only when it's erased or programmed. So decay isn't covered.
- A write that goes wrong leaves its block as it was, as it was meant to be, or without a good
  *seal*, which is its label and checksum. So damage that gets past the checksum isn't covered.

**The last of those isn't always true of a data block, even on the simulated chip.** A second fault
can happen to mend a `damaged` one, and the proofs don't cover that.

Below, a table or record is *dormant* if the layer finds that one flipped bit would give it a good
seal. A table whose number has been erased to all ones is neither sound nor dormant. The table
*counts as saved* when the volume has written two copies of its current mapping, or found two with a
higher number than any dormant one.

**Data survives.** durability.stet proves these of `store`, the step that writes one block. That's
all that a write does unless an unfinished update names its block. Each step leaves what the next
one needs, so they hold over any run of writes, power cuts and restarts, for blocks that no update
is changing:
- Once a write is acknowledged, `read` returns its bytes until that block is written again, unless
  the power goes during the read. No write to another block changes that, however it ends, and nor
  does a restart.
- After a write that fails or is cut short, the only new thing that its block can return is that
  write's bytes. A value that an acknowledged write has replaced never comes back.
- A format that succeeds leaves a sound table, and no write ever leaves the chip without one. If a
  format fails, any table that it leaves is one that `mount` can go on from.

**An update is all or nothing.** These are proved of `update`, `write` and `mount`. What a volume
*shows* is what `read` returns, and that's proved too (atomicity.stet):
- However an update ends, its blocks are all as the volume showed them, even if blank or damaged, or
  all new, and every other block is as it was. After a restart, the same is true, or else the
  restart shows just what it would have before the call.
- Once an update of one block or more is acknowledged, its blocks themselves hold the new contents,
  and the record is empty.
- No update or write, however it ends, changes a block that it doesn't name, if the volume and a
  restart agree on that block. They agree on what was acknowledged, and on everything just after a
  mount. So an unfinished update never undoes a later write, and what a restart shows stays.
- An update that's empty or refused doesn't reach the chip. It's refused for the first problem that
  applies, and otherwise fails only for a power cut, or for a write's two causes.
- A record decodes as it was encoded.

Those proofs suppose that each `store` changes only its own block, and that if it fails, it leaves
that block as it was, as it was meant to be, or without a seal. `a_store_is_one_write` proves that
of one `store`, on a chip that does as above, wherever the volume or a restart then looks. The
prover doesn't join the two, and that a new volume's record is blank is only tested.

**Writing only what has changed.** These are claims of `write_if_changed`:
- When it succeeds, it says `:unchanged` just if the block read as those very bytes. Otherwise it
  has passed them to `write`.
- An unchanged save makes one read and no erase or program, and succeeds unless the power goes in
  that read. There are two exceptions: when the table doesn't count as saved, and when this volume
  has failed to write or empty the record for an update of that block, or found it dormant. Even
  then, it writes only the table and the record.
- However an unchanged save ends, the volume reads as it did, and a restart shows either the same or
  what it would have before.
- After either answer, the table counts as saved, and both the volume and a restart show the bytes.
- It's refused as a write is, without reading or changing the chip, and otherwise fails only for a
  write's causes.

Those suppose what the proofs of updates do. Two more steps are proved separately, of the chip: that
the comparison agrees with what the volume shows, and that saving the table loses no data and leaves
a restart looking where the volume does. The prover doesn't join those either.

**Spoiled tables and records.** These steps are proved. That together they keep old contents from
coming back is only tested, and so is finding the wrong bit.
- A table block is programmed only once it has read back blank, so `reformat` never programs a block
  that won't erase.
- `mount`, `format` and `reformat` go on from a number as high as any dormant table's, and each save
  uses a higher one.
- `mount` takes a dormant record's blocks for an unfinished update that reads as old. A write or a
  save of one of them succeeds only once the record is sound again.

**A cut doesn't use up the table's numbers.** These steps are proved, for blocks of any size. That
together they keep a chip fit to write and format is only tested.
- Whichever of a copy's bits a cut leaves as ones, its number, sound or dormant, is below the
  reserve or no higher than it was.
- Startup and formatting go on from no higher a number than one that they find in a table block.
- A save fails for want of a number only once it has reached the last one in the reserve.

**The format on the chip.**
- A seal covers its whole block. A block that's wrong in any one byte, or is blank, never passes.
- A mapping of any size decodes as it was encoded.
- `mount` takes a sound copy with the highest number, from a block that the factory hasn't marked.
  It counts the table as saved just when a second sound copy has that number, and no dormant one has
  as high a number. If no copy is sound, it fails with `table_lost` if the chip holds data, and
  otherwise with `no_table`. It never erases or programs.
- `read` and `read_into` return what's sealed with the block's own number, where the block is or in
  its slot, and otherwise fail as `blank` or `damaged`. They make one read, and never erase or
  program. A `read_into` that fails leaves its buffer alone.

**Blocks and the table.** The journal's blocks count as logical blocks here. What's said of a write
is true of one that has no update to finish, and of each single write that an update makes.
- No two logical blocks share a physical one, and none is in a table block or an unused spare. That
  covers any table that startup loads.
- A write never moves, erases or programs another logical block, even if it fails or is cut short.
- A write is acknowledged only if its bytes were programmed where the block now is, and read back
  the same.
- A write is acknowledged only while the table counts as saved, and the saved table then has every
  block where it is. Saving the table succeeds only once the same copy has been written to two
  different blocks and read back.
- Before a save of the table erases anything, it reads the copy that it means to keep.
- While the table counts as saved, a write saves it again only if its block has moved.
- `format`, and the startup line above, erase and program nothing unless the chip has no sound table
  and holds no data.
- `reformat` erases and programs nothing unless it has looked for a table and found none, and never
  fails with `table_lost`.
- Neither call saves a table until every block that it leads to has been erased and read back blank.
  They program nothing but that table.

**Failures.**
- A write fails only for a bad block number or size, for a power cut, with `out_of_spares` when a
  block has failed and no spare is left, or with `table_not_saved` when fewer than two table blocks
  are left or its numbers have run out.
- A format fails with `too_many_blocks` just when its limit is above 8.
- A write uses spares only if the block's own place has failed. The search for a spare and the
  saving of the table always end, if the driver's calls do.
- No index, size or conversion in the layer can fail, whatever the chip holds, for any arguments
  that fit their types. That doesn't cover your driver, or the simulated chip, whose misuse is
  checked at run time.

## What's only tested
- That either of the table's two copies may decay, even if its next save is then cut short, and
  that decayed data reads as `damaged` when more than one byte is wrong.
- That a half-erased block reads as `damaged` when its records carry checksums of their own, of 20
  common kinds.
- That a format succeeds on a chip that's good enough, and replaces the blocks that arrived bad, and
  that `table_lost` is the problem that it gives for a chip with data.
- That its blocks are still blank when a volume reads them, so that old data never comes back after
  a `reformat`, and that a first format that fails never leads to `table_lost`.
- That an update takes at most 2k + 2 erases and no spare, that a write to another block still works
  while one is stuck, and that the limit which a format is given survives restarts.
- That an acknowledged update survives the decay of any one block, that a decayed slot reads as
  `damaged`, and that an unfinished update counts for `table_lost` and is given up by `reformat`.
- That a changed `write_if_changed` takes just one read more than a write, and that once an
  unchanged one has saved the table or emptied the record, the next has nothing to write.
- That no cut erase or program mends a spoiled table or record. The proofs suppose that.
- That every table or record that's wrong in one bit is found to be dormant, in blocks of up to
  4 KiB, and that its decay then undoes nothing that's acknowledged, even after a `reformat`.
- That once one has been outranked or emptied, later calls cost what they did before.
- That a marked block is never erased or programmed, that a spare is passed over only if it's bad,
  and that a retired table block stays retired after a restart.
- That the simulated chip does what the proofs suppose, in short runs of random writes
  (badblocks.tests). Those miss a `damaged` block that's mended. Nothing checks it of your own chip.
- Long runs, in test/soak.stet and test/update_soak.stet. They print their times but set no limit on
  them, and nothing checks that finding a block takes constant time, or that an ordinary write
  allocates nothing. `write_if_changed` is tested to allocate no more than a read and a write do.

The tests also compare a volume with a plain list of blocks, with two power cuts at every pair of
points in two remappings, and over random lives of a chip that run until its spares or table blocks
are gone. They cut an update at every point, with each defect in each block, and mix updates and
`write_if_changed` into such lives. More lives run on a chip whose faults mend one another whenever
they can (tests/spiteful.tests), and on one whose cut tables are always one bit from a good checksum
(tests/leftovers.tests). Others pin the bytes on the chip, and try large blocks, large pools and
chips of more than 65,536 blocks.
