# Reviews

## 2027-01-06, at ee9a3fd
I tried the library through callers that use only its public calls and the simulated chip:
- 200,000 random lives of up to 80 writes, saves and updates, with few distinct values, defects,
  power cuts and restarts, against a model of my own. 44 met bug 4, and the rest agreed.
- Scripted runs in which one block goes wrong twice, which found bugs 1 to 3.
- The gaps that are listed last, the demo, extreme block numbers, chips of 0 to 11 blocks, and
  500,000 saves on a chip of 2,000,000 blocks, which took 0.6 s.

### Bugs
All four are rare, since each needs several faults, but they're faults that README.md says the layer
is built for. The counts are of seeds, with the faults scripted as shown. They're far above the
"once in 2^32" that README.md allows.

Each starts with `Chip.new(Geometry { block_count: 20, block_size: 64 }, Faults {}, seed)`. "1s" is
a block whose bytes are all 1. Defects go to physical blocks, by `set_defect`. "Cut after n" is
`cut_power_after(n)` before the call, and `restore_power()` and a new `mount()` after it.

**1. An acknowledged write is silently undone by a cut write to another block.** Nothing decays.
1. `format(8)`. Write block 2 with 1s. Give 8 to 11 `erase_fails`. Write block 0 with 1s, and mount.
2. Give 1 `erase_fails` and 2 `flipped_bit`. Write block 1 with 1s, cut after 8.
3. Cure 1. Write block 2 with 2s. That succeeds, and a second mount, just to look, reads 2s.
4. Give 1 `erase_fails` and 2 `erase_ignored`. Write block 3 with 1s, cut after 7. Read block 2.

It should have 2s: "Acknowledged data reads back as written after any power cut" (SPEC.md, and rules
1 and 2 in NOTES.md). With seed 13, it returns **1s**, and doesn't fail. So do 2,116 seeds in
100,000, or 20 with 520-byte blocks, where the first is 5318.

**2. Data that `reformat` gave up comes back.**
1. `format(8)`. Write block 0 with 1s. `decay(0)` and `decay(1)`, so `mount` fails with `table_lost`.
2. Give 8 `erase_fails` and 0 `erase_ignored`. `reformat(8)`, cut after 26. Read block 0.

The mount should fail, or the block be `blank` (rule 8). README.md's one exception is for a cut
erase, and this cut is in a program. With seed 191, the chip mounts and block 0 returns **1s**. So
do 1,515 seeds in 100,000, or 32 with 520-byte blocks, where the first is 3200.

**3. An update that a restart showed as old later turns new.** A payment could appear after the
meter had found that it wasn't made. Nothing decays.
1. `format(5, 2)`. Write blocks 0 and 1 with 1s. Give 12 `erase_fails` and 0 `flipped_bit`.
2. Update blocks 0 and 1 with 2s, cut after 13. Both read as 1s.
3. Give 0 `erase_ignored`. Write block 3 with 1s, cut after 2. Read blocks 0 and 1.

They should still have 1s (rule 11). With seed 10, both have **2s**. So do 1,049 seeds in 100,000,
or 25 with 520-byte blocks, where the first is 1066.

**4. A cut write leaves contents that are neither its old ones nor its new ones.** This does the
least harm: in every case that I saw, they were 255s from an earlier call that hadn't finished.
1. `format(8)`. Write block 0 with 1s. Give 8 `flipped_bit`.
2. Write block 0 with 255s, cut after 2. It reads as `damaged`.
3. Write block 0 with 2s, cut after 0. Read it.

It should have 2s, or be `blank` or `damaged`: "the only new thing that its block can return is that
write's bytes" (README.md). With seed 3, it returns **255s**. So do 89 seeds in 1,000, or 115 with
520-byte blocks.

### Known gaps, for the owner to decide
README.md or NOTES.md names each of these. I saw each on a chip of 64 blocks of 520 bytes, with an
update limit of 3 where there's an update.
- **"Unchanged" bytes can revert after one bit decays** (the open question in NOTES.md). With 10
  spares, update blocks 0 and 1 from 1s to 2s, cut after 14. Saving block 1 with 2s says unchanged.
  After `decay(50)` and a mount, they have 2s and 1s, with no failure. A meter that only saves
  unchanged data stays open to that indefinitely.
- **A decayed slot hides a good block.** After that cut, `decay(51)` makes block 0 `damaged`, though
  its 2s were already in its own place.
- **An unchanged save can fail every time, though its bytes are safe.** With 0 spares, make that cut,
  and give 60 `erase_fails`. An update of block 2 fails. Then 1,000 saves of block 0 with the 2s that
  it holds all fail with `out_of_spares`, and try 1,000 erases of the record. After a mount it still
  has 2s, and the same save says unchanged. The ticket asks that such a save succeed.
- **A change of tariff can go unlogged.** A changed save that's cut after 3 has written its bytes, so
  the retry says unchanged, and no call ever says changed.
- **One bad block and no spare stop all updates.** With 0 spares and `erase_fails` on 9, update
  blocks 0 and 1. A write to the sound block 0 then fails, and so does an update of blocks 2 and 3.
- **Losing both copies of the table can return old data silently.** Write block 0 with 1s, give 0 and
  8 `erase_fails`, and write 2s. After `decay(1)`, `decay(2)` and a mount, it has 1s.
- **Seven bad table blocks stop every write,** even an unchanged save of a block that never moved,
  with 9 of 10 spares unused.
