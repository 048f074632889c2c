# Notes

## Open questions about the spec
- **Should `reformat` program zeros over data that won't erase?** Taken as no, since the layer never
  programs a block that it couldn't erase. That data can come back, against rule 8, only if a cut
  erase also restores just the decayed bits of an old table, which is taken as a checksum fooled by
  chance.

## Rules that must always hold
1. What I was told is written reads back as I wrote it, whenever the power is cut, until I write
   that block again.
2. A write that fails or is cut short harms no other block, and its own block never passes off
   garbage as my data, even if my records carry a common checksum of their own.
3. No two of my blocks ever share a physical block, and none shares one with the table.
4. When the spares run out or the table can't be saved, my write fails and says why, and my other
   blocks stay readable.
5. Once a chip is formatted, it always has a sound table for startup to find.
6. The table is rewritten only for a change of mapping, or to replace a copy that's missing.
7. Starting up as README.md shows never erases a chip that holds my data.
8. Once `reformat` has begun erasing, no volume that later mounts returns the data that I gave up.

## Other rules that a user would notice
- When every current copy of the table is lost, startup takes the newest sound one, even an old one
  in a retired block.
- One saved copy isn't a saved table. A write is acknowledged only while both copies hold the
  current mapping. A volume that can't get back to two refuses every write, and can still be read.
- Startup never replaces a missing copy. If it finds just one current copy, as after a power cut in
  mid-save, the next write saves the table first, though no mapping has changed.
- A write that fails may spoil its own block, like one that a power cut interrupts.
- One failed erase, program or read-back retires a block, even if the fault would have passed.
- With no spare left, a failing block stays mapped, and each later write tries it again. Writes to
  sound blocks still work.
- A bad block is remembered across a restart only once a table that records it has been saved.
  Otherwise it's tried again, so `spares_left` and `table_blocks_left` can rise after a restart.
- `spares_left` and `table_blocks_left` count blocks that haven't been tried, including any that
  arrived bad.
- The table's blocks can run out before the pool does, if faults are frequent, since the pool never
  stands in for them.
- A copy of the table that decays while a volume is mounted is replaced only by the next save, or by
  the first write after a restart.
- A chip with a sound table can't be formatted or reformatted, since that would forget its retired
  blocks.
- `reformat` also erases the spares that aren't blank. Data in a block that won't erase stays on the
  chip, and still leads to `table_lost` if the new table is lost too.
- `reformat` forgets which blocks were retired, and tries them again.
- A first format that fails or is cut short never leads to `table_lost`.
- Without a sound table, `mount` and `format` may each read the whole chip. With one, they read only
  the table's blocks.
- `pool_too_large` comes before `already_formatted` and `table_lost`.
- A format that fails with `table_not_saved` may leave one copy. The chip then mounts as an empty
  volume, whose writes fail until a second copy can be saved.
