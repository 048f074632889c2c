# badblocks
Makes a cheap flash chip look like an unbroken run of good blocks. Every write is read back, and a
block that fails is retired and replaced by a spare. The remapping table is kept in two checksummed,
numbered copies, so acknowledged data survives a power cut at any moment.

Add it with `stet add PATH meter/badblocks`, and provide the `Flash` port, with your own chip's
driver or the simulated one:

```stet
import meter/badblocks { Problem }
import meter/badblocks/flash { Flash, Geometry }
import meter/badblocks/simulated { Chip, Faults }

fn main() {
  geometry = Geometry { block_count: 256, block_size: 520 }
  with Flash = Chip.new(geometry, Faults { arrives_bad: 0.02, wears_out: 0.001 }) {
    var volume = badblocks.mount() catch Problem.no_table { badblocks.format(spares: 20) }
    volume.write(7, List.filled(volume.block_size(), u8(42)))
    Console.print("block 7 starts with {volume.read(7)[0]}")
  }
}
```

demo/main.stet is a parking meter that meets a bad block and a power cut. `stet run demo/main.stet`
builds and runs it.

| Call | What it does | Fails with |
|-|-|-|
| `format(spares)` | Makes an empty volume on a new chip | `already_formatted`, `pool_too_large`, `out_of_spares`, `table_not_saved` |
| `mount()` | Opens a chip at startup, from the newest sound table | `no_table` |
| `volume.write(block, bytes)` | Replaces one whole block | `no_such_block`, `wrong_size`, `out_of_spares`, `table_not_saved` |
| `volume.read(block)` | Returns one block | `no_such_block`, `blank`, `damaged` |
| `volume.read_into(block, edit bytes)` | The same, without allocating | Those, and `wrong_size` |

Each also fails with `PowerCut` if the chip does. A volume reports its `block_count()`,
`block_size()`, `spares_left()`, `table_blocks_left()` and `physical_block(block)`. Use one volume
for a chip at a time.

**A write that fails or is cut short may spoil its own block,** since blocks are rewritten in place.
Until it's written again, that block reads as its old contents or its new ones, or fails as `blank`
or `damaged`. If you can't lose the old value, write the new one to another block, as the demo does.

## The chip
| Blocks | Use |
|-|-|
| The first 8 | The table. Two hold its copies, and the rest take over as those fail |
| The middle | One home for each logical block |
| The last `spares` | The pool |

A chip has up to 2^31 blocks, of 64 bytes to 1 GiB each. The layer keeps the last 8 bytes of each
for a label and a CRC-32C, so a 520-byte block holds 512. A table has to fit in one block, which
allows `(block_size - 32) / 4` spares: 122 with 520-byte blocks, or 1,016 with 4,096.

The faults that it's built for are those of simulated.stet:
- A block arrives bad, with or without the factory's mark.
- An erase or a program goes wrong, once or for good, whether or not the chip reports it.
- The power goes during any operation, and leaves any part of it done.

Reads are taken to be faithful. If stored bits decay anyway, a data block reads as `damaged`, and
the loss of either table copy is survived, but not of both. Damage gets past a checksum about once
in 2^32 times. There's no wear leveling or error correction.

## Speed
Finding a block is one array lookup. An ordinary write is one erase, one program and one read, and
allocates nothing. test/soak.stet makes 500,000 writes to 4 KiB blocks, with about 2,000 power cuts
and 400 spares used. In an optimized build, those writes and restarts took 0.25 s.

## What's proved
- No two logical blocks share a physical one, and none is in a table block or an unused spare. That
  covers any table that startup loads.
- A write never moves, erases or programs another logical block, even if it fails or is cut short.
- A write is acknowledged only if its bytes were programmed where the block now is and read back
  the same, and the table is marked as saved. A save sets that mark only after the same copy has been
  written to two different blocks and read back.
- A save never erases the block that it has recorded as holding the newest copy.
- While the table is marked as saved, a write saves it again only if its block has moved.
- A write fails with `out_of_spares` only when none is left, and `mount` never erases or programs.

## What's only tested
That data survives a restart isn't proved: the table's encoding, startup's choice of the newest copy
and its count of the copies, and reading are only tested. So are formatting, and that a write
succeeds while there are good blocks for it. The tests compare a volume with a plain list of blocks,
with two power cuts at every pair of points in two remappings, and over random lives of a chip that
run until its spares or table blocks are gone. Indexes and sizes that aren't proved safe are checked
at run time.
