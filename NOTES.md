# Notes

## Rules that must always hold
1. What I was told is written, by a write or an update, reads back as I wrote it until I change that
   block again. No power cut, no one decayed bit and no earlier update that didn't finish brings
   back older contents.
2. A write or an update, however it ends, harms no block that it doesn't name. No block passes off
   garbage as my data, even if my data carries a common checksum of its own.
3. No two of my blocks ever share a physical block, and none shares one with the table.
4. When the spares run out or the table can't be saved, my write fails and says why, and my other
   blocks stay readable.
5. Once a chip is formatted, it always has a sound table for startup to find.
6. The table is saved only for a change of mapping, to replace a copy that's missing, or to outrank
   a spoiled one that a bit's decay could mend.
7. Mounting and reading never erase or program, and starting up as README.md shows never erases a
   chip that holds my data.
8. Once `reformat` has begun erasing, no volume that later mounts returns the data that I gave up,
   including an unfinished update's. It never programs a block that won't erase.
9. Whenever the power is cut and whichever blocks fail, an update is never seen half done, and never
   spoils a block. Whichever outcome a restart shows then stays, until I change those blocks. One
   that fails or is cut short needn't survive decay as well.
10. `write_if_changed` never takes contents that differ in any byte for the same. Giving it the same
    contents over and over neither wears a block nor puts it at risk.
11. While a chip has enough sound table blocks and spares, nothing that a cut erase or program
    leaves stops me from writing to it, whatever the size of its blocks. Nor does it stop me from
    formatting or reformatting a chip that I otherwise could.

In these rules a `write_if_changed` is a write, and "unchanged" tells me that its bytes are written.
Rules 1, 8 and 9 hold within README.md's "Limits". Damage that gets past the checksum is a limit on
rule 11 too.

## Other rules that a user would notice

### Formatting and mounting
- A chip *holds data* if some unmarked block beyond the table's has a finished, undamaged write in
  it. That includes a spare, a retired block, a block that `reformat` couldn't erase, and a slot,
  which keeps a finished update's contents until a later one replaces them.
- A format fails with `too_many_blocks` first, then `pool_too_large`, and then `already_formatted`
  and `table_lost`.
- A first format that fails or is cut short never leads to `table_lost`. One that fails with
  `table_not_saved` may leave one copy, and the chip then mounts as an empty volume.
- `reformat` also erases the spares that aren't blank. So an old table that a cut erase mends leads
  to blank blocks, apart from any that wouldn't erase.
- `reformat` forgets which blocks were retired, and tries them again.
- Without a sound table, `mount` and `format` may each read the whole chip. With one, they read only
  the table's blocks, and `mount` reads the record too if the update limit is above 0.

### Bad blocks
- One failed erase, program or read-back retires a block, even if the fault would have passed. A
  table block, or the one that has the record, is also retired unless it reads back blank when it's
  erased.
- With no spare left, a failing block stays mapped, and each later write tries it again. Writes to
  sound blocks still work.
- A bad block is remembered across a restart only once a table that notes it has been saved.
  Otherwise it's tried again, so `spares_left` and `table_blocks_left` can rise after a restart.
  Both count blocks that haven't been tried, including any that arrived bad.
- The spares never stand in for the table's blocks, so those can run out first.

### The table
- A write succeeds only while two copies hold the current mapping. A volume that can't get back to
  two refuses every write, and can still be read.
- If startup finds just one current copy, the next write saves the table first. So it does if a copy
  is wrong in just one bit, and would have as high a number if that bit decayed. One save settles
  that, even if the spoiled copy's block won't erase. A format numbers its table above such a copy.
- A copy that decays while a volume is mounted is replaced only by the next save, or by the first
  write after a restart.
- A copy whose number reads as all ones has been erased. Startup neither takes it nor outranks it,
  even if its checksum is good.
- In a block of over 512 MiB, the checksum can't always tell which one bit is wrong, so the layer
  may misjudge what such a table or record would say.

### Updates and `write_if_changed`
- An update is refused for `too_many_blocks` first, then `no_such_block`, `wrong_size` and
  `repeated_block`. One that's refused or empty touches nothing, and doesn't finish an earlier one.
  Nor does a write to a block that the earlier one doesn't name.
- An update succeeds only once nothing is left to finish. So one that fails may read as new.
- If a volume shows an unfinished update as old, finishing it keeps it old, even if a restart would
  have shown it as new. So only a real restart fixes the outcome, and a second volume that's mounted
  just to look doesn't.
- A record that's wrong in just one bit reads as no update, but its update counts as unfinished. So
  it's emptied before one of its blocks is written, and if it can't be, that write fails.
- `physical_block` gives a block's own place, even while an unfinished update has its contents.
- A `blank` or `damaged` block always counts as changed. `write` and `update` rewrite every block
  that they're given.
- An unchanged `write_if_changed` first saves the table if a write would. It also empties the record
  if an update of its block failed on this volume while the record was being written, or startup
  found that record wrong in just one bit. It finishes no other update, so it works on a stuck one
  unless it has to empty a record whose block is the bad one.
