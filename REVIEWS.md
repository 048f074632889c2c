# Reviews
Bugs 1, 2, 3, 5 and 6 have since been fixed, and tests/old_contents.tests has their cases. The owner
accepted bugs 4 and 7 as limits, which README.md gives.

## 2027-01-06, at ee9a3fd
I tried the library through callers that use only its public calls and the simulated chip:
- 200,000 random lives of up to 80 writes, saves and updates, with few distinct values, defects,
  power cuts and restarts, against a model of my own. 44 met bug 4, and the rest agreed.
- Scripted runs in which one block goes wrong twice, which found bugs 1 to 3.
- The gaps that are listed last, the demo, extreme block numbers, chips of 0 to 11 blocks, and
  500,000 saves on a chip of 2,000,000 blocks, which took 0.6 s.

### Bugs
All four are rare, since each needs several faults, but they're faults that README.md says the layer
is built for. The counts are of seeds, with the faults scripted as shown. They're far above the
"once in 2^32" that README.md allows.

Each starts with `Chip.new(Geometry { block_count: 20, block_size: 64 }, Faults {}, seed)`. "1s" is
a block whose bytes are all 1. Defects go to physical blocks, by `set_defect`. "Cut after n" is
`cut_power_after(n)` before the call, and `restore_power()` and a new `mount()` after it.

**1. An acknowledged write is silently undone by a cut write to another block.** Nothing decays.
1. `format(8)`. Write block 2 with 1s. Give 8 to 11 `erase_fails`. Write block 0 with 1s, and mount.
2. Give 1 `erase_fails` and 2 `flipped_bit`. Write block 1 with 1s, cut after 8.
3. Cure 1. Write block 2 with 2s. That succeeds, and a second mount, just to look, reads 2s.
4. Give 1 `erase_fails` and 2 `erase_ignored`. Write block 3 with 1s, cut after 7. Read block 2.

It should have 2s: "Acknowledged data reads back as written after any power cut" (SPEC.md, and rules
1 and 2 in NOTES.md). With seed 13, it returns **1s**, and doesn't fail. So do 2,116 seeds in
100,000, or 20 with 520-byte blocks, where the first is 5318.

**2. Data that `reformat` gave up comes back.**
1. `format(8)`. Write block 0 with 1s. `decay(0)` and `decay(1)`, so `mount` fails with `table_lost`.
2. Give 8 `erase_fails` and 0 `erase_ignored`. `reformat(8)`, cut after 26. Read block 0.

The mount should fail, or the block be `blank` (rule 8). README.md's one exception is for a cut
erase, and this cut is in a program. With seed 191, the chip mounts and block 0 returns **1s**. So
do 1,515 seeds in 100,000, or 32 with 520-byte blocks, where the first is 3200.

**3. An update that a restart showed as old later turns new.** A payment could appear after the
meter had found that it wasn't made. Nothing decays.
1. `format(5, 2)`. Write blocks 0 and 1 with 1s. Give 12 `erase_fails` and 0 `flipped_bit`.
2. Update blocks 0 and 1 with 2s, cut after 13. Both read as 1s.
3. Give 0 `erase_ignored`. Write block 3 with 1s, cut after 2. Read blocks 0 and 1.

They should still have 1s (rule 11). With seed 10, both have **2s**. So do 1,049 seeds in 100,000,
or 25 with 520-byte blocks, where the first is 1066.

**4. A cut write leaves contents that are neither its old ones nor its new ones.** This does the
least harm: in every case that I saw, they were 255s from an earlier call that hadn't finished.
1. `format(8)`. Write block 0 with 1s. Give 8 `flipped_bit`.
2. Write block 0 with 255s, cut after 2. It reads as `damaged`.
3. Write block 0 with 2s, cut after 0. Read it.

It should have 2s, or be `blank` or `damaged`: "the only new thing that its block can return is that
write's bytes" (README.md). With seed 3, it returns **255s**. So do 89 seeds in 1,000, or 115 with
520-byte blocks.

### Known gaps, for the owner to decide
README.md or NOTES.md names each of these. I saw each on a chip of 64 blocks of 520 bytes, with an
update limit of 3 where there's an update.
- **"Unchanged" bytes can revert after one bit decays** (the open question in NOTES.md). With 10
  spares, update blocks 0 and 1 from 1s to 2s, cut after 14. Saving block 1 with 2s says unchanged.
  After `decay(50)` and a mount, they have 2s and 1s, with no failure. A meter that only saves
  unchanged data stays open to that indefinitely.
- **A decayed slot hides a good block.** After that cut, `decay(51)` makes block 0 `damaged`, though
  its 2s were already in its own place.
- **An unchanged save can fail every time, though its bytes are safe.** With 0 spares, make that cut,
  and give 60 `erase_fails`. An update of block 2 fails. Then 1,000 saves of block 0 with the 2s that
  it holds all fail with `out_of_spares`, and try 1,000 erases of the record. After a mount it still
  has 2s, and the same save says unchanged. The ticket asks that such a save succeed.
- **A change of tariff can go unlogged.** A changed save that's cut after 3 has written its bytes, so
  the retry says unchanged, and no call ever says changed.
- **One bad block and no spare stop all updates.** With 0 spares and `erase_fails` on 9, update
  blocks 0 and 1. A write to the sound block 0 then fails, and so does an update of blocks 2 and 3.
- **Losing both copies of the table can return old data silently.** Write block 0 with 1s, give 0 and
  8 `erase_fails`, and write 2s. After `decay(1)`, `decay(2)` and a mount, it has 1s.
- **Seven bad table blocks stop every write,** even an unchanged save of a block that never moved,
  with 9 of 10 spares unused.

## 2027-01-06, second review, at 2b4fc4d
I looked where the first review didn't, from a separate project that added the library by `stet add`:
- 300,000 random lives against a model of my own, with decay, factory marks, glitches, wear and odd
  block sizes. Each lost its table up to three times, and was reformatted with a new pool and limit.
  In 50, decay of a table block that was already unsound changed the data, as in bug 5. In one, a
  cut write gave a `damaged` block its last acknowledged bytes back, which is like bug 4. The rest
  agreed, though 37,621 ended early, on a chip that they failed to format.
- Chips that two earlier versions had written, which found bug 7, and the gaps that are listed last.
- A driver that keeps the chip in a file. 500 kills of its process left every update whole, and lost
  none that was acknowledged.
- A driver with 2^27 blocks, which formats in 5 s and mounts in 0.2 s. I didn't try 2^31.
- Finding a block, which takes 6 ns whether none or 1,000 have moved, and README.md's first program.

### Bugs
The numbers go on from the first review's, and the words mean the same. Each starts with
`Chip.new(Geometry { block_count: 64, block_size: 520 }, Faults {}, seed)`. In each, a read returns
wrong data and doesn't fail. Bugs 5 and 6 are rare, since one particular bit has to decay, but
neither is among the three ways to get wrong data that README.md lists.

**5. After a `reformat` that succeeded, one decayed bit undoes an acknowledged write, and brings
back data that was given up.** There's no power cut, and both current copies of the table are sound.
1. `format(10)`. Write block 0 with 1s. Give 9 `erase_fails`, and write block 1 with 1s.
2. `decay(0)` and `decay(1)`, so `mount` fails with `table_lost`.
3. Give 0 and 8 `erase_fails`. `reformat(10)`, and write block 0 with 2s. A mount reads 2s.
4. `decay(0)`, mount, and read block 0.

It should have 2s (rules 1 and 8 in NOTES.md). With seed 9640, it returns **1s**. So do 21 seeds in
100,000.

**6. An update that never took effect later replaces acknowledged writes.**
1. `format(10, 3)`. Update blocks 0 and 1 with 1s. Give 50 `flipped_bit`.
2. Update them with 2s, cut after 9. Both read as 1s.
3. Write block 0 with 3s, and then block 1. Both writes succeed.
4. `decay(50)`, mount, and read them.

They should have 3s: what's acknowledged "is never undone by an earlier update that didn't finish"
(rule 12). Rule 10 lets decay harm the cut update, but not the writes that came after it. With seed
2665, both return **2s**. So do 26 seeds in 100,000.

**7. A chip that the previous version reformatted opens as the volume that was given up.** This
takes a rollback of the meter's software and one passing fault, but no luck with the seed.
1. Give 0 `erase_fails`, `format(10, 3)`, and cure 0. Write block 0 with 1s.
2. Go back to the last version before updates, 9bc0262. Its `mount` fails with `table_lost`, as
   README.md leads one to expect.
3. Give 8 `erase_fails`. With that version, `reformat(10)`, and write blocks 0 and 45 with 2s. It
   mounts with 46 blocks, and reads both as 2s.
4. Mount with today's version, and read blocks 0 and 45.

It should open "with a limit of 0" (README.md), as it does without the fault in step 1, and both
should have 2s (rule 1). With seed 0, it opens with **a limit of 3** and 42 blocks. Block 0 returns
**1s**, and block 45 fails with `no_such_block`.

### More known gaps, for the owner to decide
README.md or NOTES.md names each of these, and I saw each on that chip.
- **An update that failed, and read as old, can be new after a restart.** With `format(0, 3)` and
  `false_alarm` on 60, an update from 1s to 2s fails with `out_of_spares`, and the volume reads 1s.
  A mount reads 2s. So a meter that reads, and gives the coin back, later counts that payment.
- **Writes are acknowledged while the chip has no table.** After `decay(0)`, 1,000 writes don't
  replace that copy. After `decay(1)` too, a write still succeeds, and the next mount fails with
  `table_lost`. A meter that seldom restarts gets no warning.
- **A changed save often loses both tariffs if it's cut.** Of 1,000 cuts in its erase or program,
  739 left the block `blank` or `damaged`. With no spare, a write that meets `flipped_bit` leaves it
  `damaged` without any cut.
- **Passing faults use up the pool for good.** With `glitches: 0.001` and no lasting defect, 6,027
  writes took all 10 spares. `reformat` then fails with `already_formatted`.
- **A failed first format can leave a sound chip useless.** Give 0 to 6 `erase_fails`, so that
  `format(10)` fails with `table_not_saved`, and then cure them all. The chip mounts, but a write
  fails with `table_not_saved`, and `reformat` with `already_formatted`.
- **A chip with a limit of 0 can't be given updates.** README.md's startup line with a limit of 2
  mounts it without complaint. Updates then fail with `too_many_blocks`, and `reformat` is refused.
- **The startup line erases a chip from the CRC-32C version** (8f68165), and gives no warning.
- **Records that use the layer's own checksum can be read half erased.** I filled a block with 64
  amounts of 4 bytes, each followed by that checksum. After 45 of 1,000 cut erases, `read` returned
  bytes that were never written.
- **`reformat` succeeds with old data still on the chip,** if its block won't erase, and doesn't say
  so. That's the data that bugs 2, 5 and 7 return.
