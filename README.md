# badblocks
This package makes a cheap flash chip look like an unbroken run of good blocks, called a *volume*.
It reads every write back, and replaces a block that fails with a spare. A *table* on the chip says
which blocks have moved, and it's saved in two copies. Once a write has succeeded, its data survives
a power cut at any moment. You can also update several blocks together, all or nothing.

## Getting started
Add the package with `stet add PATH meter/badblocks`. This program runs on the simulated chip:

```stet
import meter/badblocks { Change, Problem }
import meter/badblocks/flash { Flash, Geometry }
import meter/badblocks/simulated { Chip }

fn main() {
  with Flash = Chip.new(Geometry { block_count: 256, block_size: 520 }) {
    // Start up. Only a new chip is formatted.
    var volume = badblocks.mount() catch Problem.no_table {
      badblocks.format(spares: 20, update_limit: 2)
    }

    // Write a whole block, and read it back.
    tariff = List.filled(volume.block_size(), u8(42))
    volume.write(0, tariff)
    Console.print("The tariff is {volume.read(0)[0]}")

    // This leaves the block alone, since it already holds these bytes.
    Console.print("The tariff is {volume.write_if_changed(0, tariff)}")

    // Change a total and a log together.
    total = List.filled(volume.block_size(), u8(150))
    entry = List.filled(volume.block_size(), u8(50))
    volume.update([Change { block: 1, bytes: total }, Change { block: 2, bytes: entry }])

    // A restart finds both.
    volume = badblocks.mount()
    Console.print("The total is {volume.read(1)[0]}, and the last payment was {volume.read(2)[0]}")
  }
}
```

It prints:

```text
The tariff is 42
The tariff is unchanged
The total is 150, and the last payment was 50
```

`stet run demo/main.stet` runs a longer example, which meets a bad block and two power cuts.

For a real chip, write a driver that provides the `Flash` port in flash.stet. **A driver can't use
calls that wait,** such as reading standard input, and the compiler refuses one that does. Use only
one volume for a chip at a time.

## The calls
| Call | What it does | Fails with |
|-|-|-|
| `mount()` | Opens a chip at startup | `no_table`, `table_lost` |
| `format(spares, update_limit = 0)` | Makes an empty volume on a new chip | `too_many_blocks`, `pool_too_large`, `already_formatted`, `table_lost`, `out_of_spares`, `table_not_saved` |
| `reformat(spares, update_limit = 0)` | The same, even on a chip that holds data and has lost its table | Those, except `table_lost` |
| `volume.read(block)` | Returns one block | `no_such_block`, `blank`, `damaged` |
| `volume.read_into(block, edit bytes)` | The same, without allocating. A failure leaves `bytes` alone | Those, and `wrong_size` |
| `volume.write(block, bytes)` | Replaces one whole block | `no_such_block`, `wrong_size`, `out_of_spares`, `table_not_saved` |
| `volume.write_if_changed(block, bytes)` | The same, unless it already holds those bytes. Returns `:changed` or `:unchanged` | The same |
| `volume.update(changes)` | Replaces several blocks, all or nothing | `too_many_blocks`, `no_such_block`, `wrong_size`, `repeated_block`, `out_of_spares`, `table_not_saved` |

Each also fails with `PowerCut` if the chip does. A volume reports its `block_count()`,
`block_size()`, `update_limit()`, `spares_left()`, `table_blocks_left()` and
`physical_block(block)`.

### Starting up
Start up as the example does, which never erases a chip that holds data. If such a chip has lost its
table, `mount` and `format` fail with `table_lost` and change nothing, so that the data can be
recovered on a bench. To give the data up, call `reformat`. Once that has begun erasing, no volume
returns the old data, though a block that won't erase still physically holds it. A chip with a sound
table can't be formatted again, so its spares and its update limit are fixed.

### Writing
**A write that fails or is cut short may spoil its own block,** since blocks are rewritten in place.
Until you write it again, the block reads as its old contents or its new ones, or fails as `blank`
or `damaged`. If you can't lose the old contents, use an update, even for one block.

Use `write_if_changed` for data that seldom changes, such as a tariff. An unchanged block is neither
worn nor put at risk, and any other is written as by `write`. Either answer means that the bytes
survive a power cut, so after an earlier fault even an unchanged block may need some repair first,
and the call can fail as a write would. A call that failed may still have written its bytes, and
trying again then says `:unchanged`. To refresh old data, use `write`.

### Updating
An update changes up to `update_limit` blocks, and that limit can be from 0 to 8. The new contents
go first to a *journal*, which has a slot for each block and a *record* that names them.

- **An update that fails or is cut short reads as all old or all new,** so read before you try it
  again. The same volume and a restart may differ, and whichever a restart shows then stays until
  you change those blocks. A block that was `blank` or `damaged` counts as old by staying so.
- **There's no call to recover.** The next update, or a write to one of its blocks, first finishes
  the earlier one.
- **A bad block with no spare left can leave an update stuck.** Later updates, and writes to its
  blocks, then fail with `out_of_spares`. Reads, and writes to other sound blocks, still work.

## The chip
| Blocks | Use |
|-|-|
| The first 8 | The table. Two hold its copies, and the rest take over as those fail |
| The middle | One home for each of your blocks |
| The next `update_limit + 1`, if the limit is above 0 | The journal |
| The last `spares` | The spares |

A chip can have up to 2^31 blocks, of 64 bytes to 1 GiB each. The last 8 bytes of each hold a label
and a checksum, so a 520-byte block holds 512 of yours. The table has to fit in one block, which
allows 122 spares with 520-byte blocks, or 1,016 with 4,096. For a physical block of any size, it's
`(size - 32) / 4`. The checksum is computed as CRC-32 is, but with the polynomial 0xac24a0af, so
that of `123456789` is 0x57ee5744.

The package is built for the faults that simulated.stet can make:
- A block arrives bad, with or without the factory's mark.
- An erase or a program goes wrong, once or for good, whether or not the chip reports it.
- The power goes during any operation, and leaves any part of it done.

It trusts what it reads, and has no wear leveling or error correction. If a stored bit decays, that
block reads as `damaged`, and the loss of either copy of the table is survived.

Finding a block takes constant time. An ordinary write takes one erase, one program and one read,
and allocates nothing. `write_if_changed` takes one read, and then a write if it needs one. An
update of k blocks takes 2k + 2 erases. Two are of the record, so that block wears fastest. In an
optimized build, 500,000 writes or 200,000 updates take about a second or less on the simulated
chip, with faults injected.

## Limits
No power cut, and no one decayed bit, brings back data that you replaced or gave up, or changes the
outcome of an update that a restart has shown. But in these cases a read can return wrong data
without failing:
- **A later fault happens to mend a `damaged` block,** which then returns an earlier write of its
  own.
- **The journal decays while an update is unfinished.** If the record decays, or a table that was
  being saved to lead to it, the update may be left half done, or turn from old to new. If a slot
  does, its block reads as `damaged`. An unchanged `write_if_changed` doesn't end that risk, but
  a `write` does. Once an update has succeeded, the journal no longer matters.
- **Several bits decay,** or one does after a `reformat` that didn't finish.
- **Every current copy of the table is lost.** There may be just one between a cut save and the next
  write, or once the table can't be saved. `mount` then fails, unless a retired block still has an
  old table, which it takes. Blocks that have moved since may return their old contents, and an old
  update can seem unfinished, so that its blocks read as an update left them, or as `damaged`.
- **Damage gets past the checksum.** Damage to more than one byte does so about once in 2^32 times,
  even if your data carries a common checksum of its own. By a like chance, a cut erase can mend a
  spoiled table or record, or spoil a table so that one decayed bit later makes it look sound. Data
  that you check with the package's own polynomial can fool it every time, and so can tampering.

Damage that gets past the checksum can also stop a sound chip from being written or formatted, which
nothing else that a cut leaves can do.

Take care when a chip moves between versions of this package:
- **A chip from the first versions, which used CRC-32C, counts as new,** and starting up erases it.
- A chip from the version just before updates opens with an update limit of 0. That version finds no
  table on a chip with a higher limit, and if it reformats one, this version may later open the
  volume that was given up.
- Each save of the table has a higher number, and a *reserve* of numbers takes over if a cut seems
  to have used up the ordinary ones. An earlier version needn't open a chip that has reached the
  reserve, so don't roll such a chip back.

## What's proved
The proofs assume that one volume uses the chip at a time, and that the chip behaves like this:
- Its calls return, its reads are faithful, and its size and factory marks don't change.
- A block changes only when it's erased or programmed. So the proofs don't cover decay.
- An erase or a program that goes wrong leaves its block as it was, as it was meant to be, or with a
  bad checksum. So they don't cover damage that gets past the checksum, or a fault that mends an
  earlier one, which even the simulated chip can do to a `damaged` block.

On those assumptions, these are proved, wherever the power is cut and whichever blocks fail:
- **Data survives.** Once a write has succeeded, its block reads back as written until you change
  it, through any restart and any write to another block. A write that fails never makes its block
  return garbage, or contents that a successful write replaced.
- **Blocks stay apart.** No two share a physical block, and none shares one with the table.
- **An update is all or nothing.** Its blocks read as all old or all new, and the others as they
  did. The same is true after a restart, unless that shows just what it would have without the call.
  An unfinished update never undoes a later write that succeeded.
- **`write_if_changed` says `:unchanged` only for the very same bytes,** and always does for those
  if it succeeds. It then spoils nothing, and a restart shows those bytes too.
- **Starting up is safe.** `mount` takes the newest sound copy of the table. Mounting and reading
  never erase or program, and `format` never erases a chip that has a table or holds data. A
  successful format leaves a sound table, and no write leaves the chip without one.
- **A block that's wrong in one byte is never returned as data.**
- **A write or an update fails only for a cause.** That's a bad argument, a power cut, a failed
  block with no spare left, or a table that has run out of good blocks or of numbers.
- **Nothing that you pass or that the chip holds makes an index, a size or a conversion fail.** That
  doesn't cover your driver, or misuse of the simulated chip.

The proofs take one call at a time, and "data survives" is proved of blocks that no update is
changing. Those of updates and `write_if_changed` build on what's proved separately of writing one
block, comparing one and saving the table, and the prover doesn't check that the two levels join.
durability.stet, atomicity.stet and the claims on each call have the exact statements.

## What's only tested
- Either copy of the table may decay, and one decayed bit doesn't bring back old contents. Nor does
  a cut that might mend a spoiled table or record. Only steps toward those are proved.
- Nothing that a cut leaves of a table stops a chip from being written or formatted. Only steps
  toward that are proved, too.
- A format succeeds on a chip that's good enough, and leaves every block and the record blank. Data
  that `reformat` gave up never comes back.
- A block that's wrong in more than one byte reads as `damaged`, even if its data carries any of 20
  common checksums.
- A finished update survives the decay of any other block, and other blocks can be written while an
  update is stuck.
- A block that the factory marked is never erased or programmed, a spare is passed over only if it's
  bad, and a retired table block stays retired.
- Writes and updates take no more erases, programs and reads than are given above.
- The simulated chip does what the proofs assume, in short random runs.

The tests also compare a volume with a plain list of blocks, over random lives of a chip with faults
and power cuts. Nothing checks that your own chip meets the assumptions, that finding a block takes
constant time, that a write allocates nothing, or how long the long runs in test/ take.
