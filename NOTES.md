# Notes

## Rules that must always hold
1. What I was told is written reads back as I wrote it, whenever the power is cut, until I write
   or update that block again. Nor does one decayed bit make it give way to older contents.
2. A write that fails or is cut short harms no other block, and its own block never passes off
   garbage as my data, even if my records carry a common checksum of their own.
3. No two of my blocks ever share a physical block, and none shares one with the table.
4. When the spares run out or the table can't be saved, my write fails and says why, and my other
   blocks stay readable.
5. Once a chip is formatted, it always has a sound table for startup to find.
6. The table is rewritten only for a change of mapping, to replace a copy that's missing, or to
   outrank a spoiled one that a bit's decay could mend.
7. Starting up as README.md shows never erases a chip that holds my data.
8. Once `reformat` has begun erasing, no volume that later mounts returns the data that I gave up,
   including an unfinished update's.
9. `reformat` never programs a block that won't erase.
10. Whenever the power is cut and whichever blocks fail, an update is never seen half done, and
    never spoils a block. One that fails or is cut short needn't survive decay as well.
11. Whichever outcome of an update a restart shows then stays, until I change those blocks.
12. What I was told is written, by a write or an update, is never undone by an earlier update that
    didn't finish.
13. An update harms no block that it doesn't name.
14. Mounting and reading never erase or program.
15. Saving the same contents over and over with `write_if_changed` neither wears a block nor puts it
    at risk.
16. Contents that differ in any byte are never taken for the same.
17. While a chip has enough sound table blocks and spares, nothing that a cut erase or program
    leaves stops me from writing to it, whatever the size of its blocks.
18. Nor does it stop me from formatting or reformatting a chip that I otherwise could.

In these rules a `write_if_changed` is a write, and "unchanged" tells me that its bytes are written.
Rules 1, 8, 11 and 12 hold within the limits that README.md gives under "The chip".
Damage that gets past the checksum is a limit on rules 17 and 18 too.

## Other rules that a user would notice
- When every current copy of the table is lost, startup takes the newest sound one, even an old one
  in a retired block.
- One saved copy isn't a saved table. A write is acknowledged only while both copies hold the
  current mapping. A volume that can't get back to two refuses every write, and can still be read.
- Startup never replaces a missing copy. If it finds just one current copy, as after a power cut in
  mid-save, the next write saves the table first, though no mapping has changed. So it does if a
  copy is wrong in just one bit, and would have as high a number if that bit decayed. One save
  settles that, even if the spoiled copy's block won't erase.
- A copy of the table whose number reads as all ones has been erased. Startup neither takes it nor
  outranks it, even if its checksum is good.
- In a block of over 512 MiB, the checksum can't always tell which one bit is wrong, so the layer
  may misjudge what such a table or record would say.
- `format` and `reformat` number their table above any copy that's wrong in just one bit.
- A write that fails may spoil its own block, like one that a power cut interrupts.
- One failed erase, program or read-back retires a block, even if the fault would have passed.
- With no spare left, a failing block stays mapped, and each later write tries it again. Writes to
  sound blocks still work.
- A bad block is remembered across a restart only once a table that records it has been saved.
  Otherwise it's tried again, so `spares_left` and `table_blocks_left` can rise after a restart.
- `spares_left` and `table_blocks_left` count blocks that haven't been tried, including any that
  arrived bad.
- The table's blocks can run out before the pool does, if faults are frequent, since the pool never
  stands in for them.
- A copy of the table that decays while a volume is mounted is replaced only by the next save, or by
  the first write after a restart.
- A chip with a sound table can't be formatted or reformatted, since that would forget its retired
  blocks.
- `reformat` also erases the spares that aren't blank. Data in a block that won't erase stays on the
  chip, and still leads to `table_lost` if the new table is lost too.
- A table block is programmed only once it has read back blank. If it doesn't, it's retired.
- `reformat` forgets which blocks were retired, and tries them again.
- A first format that fails or is cut short never leads to `table_lost`.
- Without a sound table, `mount` and `format` may each read the whole chip. With one, they read only
  the table's blocks, and `mount` reads one more if the update limit is above 0.
- `too_many_blocks` comes first, then `pool_too_large`, and then `already_formatted` and
  `table_lost`.
- A format that fails with `table_not_saved` may leave one copy. The chip then mounts as an empty
  volume, whose writes fail until a second copy can be saved.
- An unfinished update is finished by the next update that isn't empty or refused, or by a write to
  one of its blocks. Other writes leave it alone.
- An unchanged `write_if_changed` first makes sure that a restart would show its bytes too. It saves
  the table if that isn't in two copies, and empties the record if an update that names its block
  failed on this volume while the record was being written, or startup found its record wrong in
  just one bit. If it can't, it fails as a write would. It leaves any other unfinished update alone.
- A record that's wrong in just one bit reads as no update, but its update counts as unfinished. So
  it's emptied before one of its blocks is written, and if it can't be, that write fails. Writes
  to other blocks don't empty it.
- If a volume shows an unfinished update as old, finishing it keeps it old, even if a restart would
  have shown it as new.
- Only a real restart fixes a failed update's outcome. A second volume that's mounted just to look
  doesn't, since the first may go on to call the update off, or to save the table that leads to it.
- An update is acknowledged only once nothing is left to finish. So one that fails may read as new.
- `physical_block` gives a block's own place, even while an unfinished update has its contents.
- The contents of a finished update stay in the blocks set aside until later updates replace them,
  and count as data for `table_lost`.
