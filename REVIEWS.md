# Reviews

## 2027-01-07, at 8b30686
**No bug found.**

### What I tried
All of it was from a separate program that added the package with `stet add`.
- Both of README.md's examples, and demo/parlour.stet. They print what it says.
- 30,000 random runs beside a plain list, with 18.6 million reports and 2.8 million cuts. They mixed appends, single deliveries, batches and erasing ahead, on erased and random chips with 2 to 7 sectors of 32 to 65,536 bytes. Reports were empty, of the largest size, all 00, all ff, or copies of the chip's own headers and records. Some tears spared a sector's header and set its status bits again. No report was lost, changed, reordered or brought back, no sector with an owed report was erased, and no append erased straight after `erase_ahead`.
- Ids inside a record, negative and at both ends of Int, and the largest batch limits.
- A full 1 GiB chip of 22.8 million reports, which opens in 0.5 s.

### Known gaps, for the owner to decide
README.md or NOTES.md allows each of these, and each could hurt a user. Unless it says otherwise, a case starts from 3 sectors of 64 bytes, with reports of 10, 10, 20, 0 and 10 bytes appended as 21, 36, 85, 110 and 149.

1. **Erasing ahead lets the wrong geometry go unnoticed, with no power cut.** Acknowledge 21 to 36, and open the image as 2 sectors of 96 bytes: that fails with `:other_geometry`. Call `erase_ahead` first, and it opens as an empty queue, though three reports are owed. One more `erase_ahead` there destroys some of them, and the right geometry then fails with `:damaged_at(64)`. The owner left geometry to the caller, but that was before this call existed.
2. **A sector that's freed after `erase_ahead` is still erased by an append.** Call `erase_ahead` (false), acknowledge 21 to 36, and append 38 bytes: the append erases sector 0. Must-hold 1 is kept, since the append isn't straight after the call, but a parlour that's clearing a backlog can still erase during milking.
3. **An idle `erase_ahead` reads the whole next sector every time.** With a call before each of 300,000 reports of 42 bytes, a run takes 0.7 s with 4 KiB sectors and 12 s with 64 KiB ones. On a real chip, each call is a read of that size.
4. **Small batches are slow in large sectors,** since each reads its sector from the start to find `after`. Reading a backlog one report at a time, from 64 KiB sectors, takes 4 s for 356,608 reports of 42 bytes, and 20 s for 209,648 empty ones.

The owner has already settled these two, which behave as README.md warns:

5. **One bit that changes by itself can lose or alter reports without a word.** The chip opens after each of these. Bit 0 of byte 26 changes report 21's bytes. Bit 0 of byte 25 loses 21, and bit 1 of byte 40 loses 36. Bit 0 of byte 148 releases sector 0, which loses 21 and 36. Bit 1 of byte 128 loses 149, and the next report gets that id, so a receiver that had kept the first would drop it as a repeat.
6. **Two open queues write over each other.** On an erased chip, one accepts "Daisy" and the other "Bella", both as 21. Only "Bella" is there on reopening.

### What's called proved
README.md said more than the claims do about `acknowledge`. The program is right in both cases.
- It said that the queue's next free place is the chip's after any call that isn't cut. No claim says that of `acknowledge`. In a scratch copy, I had it move that place back to the start of the sector once nothing is owed, so that new reports overwrite old ones and reuse their ids. `stet prove` still passed, and tests/outages.tests caught it.
- It said that a cut acknowledgment leaves no earlier report owed "with any driver". The claims only say that it marks the report that the queue remembers as oldest. With a driver that silently drops one program, acknowledging 21 to 85 returns 3, and 21 is owed on reopening.

## 2027-01-07, a second review, at 5fb6ae0
**No bug found.** I looked where the first review didn't, and didn't go over what's called proved again.

### What I tried
All of it was from a separate program that added the package with `stet add`.
- README.md's sender and receiver, with `erase_ahead` mixed in, on a link that can repeat any packet that was ever sent. Through 670,000 cuts, all 5.1 million accepted reports were kept in order, and the queue always emptied once the link was back.
- A driver of my own that keeps the chip in a file and writes a byte at a time, with the process killed 3,000 times. All 781,117 accepted reports arrived intact and in order, and none came back once it was acknowledged.
- Wear under 6 million cuts, each within eight operations of a restart. No blank sector was erased, and none was erased again before a record had been written in it, unless the first erase was cut.
- The ticket's cases 1 to 3, and its promise that a program that never erases ahead is unchanged. Over 3,000 runs with cuts, every answer, image and erase count was the same as at 354ed2f.
- The last lap, on the smallest and the largest chip. It ends in `:worn_out`, ids grow to nearly 2^62, and what's owed can still be read and acknowledged.
- A million damaged images, with runs of 00 or ff, flipped bits, and bytes or sectors copied over others. Each was opened afresh, and was also put under an open queue. Nothing panicked or hung, and each of the 448,091 that opened went on working and opened again.
- An image that's cut short, which is refused, and `stet release` and `stet prove deps` in the calling program, which pass.

### More gaps, for the owner to decide
None of these breaks SPEC.md, README.md or NOTES.md, but each could hurt a user. The first four lose a report without a word. Unless it says otherwise, the chip has 3 sectors of 64 bytes, and the sender and receiver are README.md's.

1. **An older saved image reuses ids, and the receiver drops the new reports.** Append "Daisy" (21), save `chip.image`, append "Bella" (31), and deliver both. Start again from the saved image, as after a crash or from a backup, and append "Molly": it's 31 too. The receiver acknowledges it as a repeat, so nothing is owed and Molly's report was never kept. README.md offers the image "to keep between runs", and only warns that ids start again if the whole chip is erased.
2. **After the whole chip is erased, a late acknowledgment delivers a report that was never sent.** Append "Daisy" (21) and deliver it. Erase every sector, open the queue, and have the receiver forget its last id, as README.md says. Append "Bella" (21). A repeat of the acknowledgment of 21 to 21 now marks it delivered. If the receiver isn't told to forget, it acknowledges Bella's report without keeping it.
3. **A queue that stays open while its chip is erased or replaced accepts reports that it then loses.** Append reports of 10, 10, 20, 0 and 10 bytes (21, 36, 85, 110 and 149), acknowledge 21 to 36, open the queue, and put an erased chip in its place. `oldest` offers 20 bytes of ff, and `append` accepts a report as 164. On reopening, nothing is owed. README.md says that the proofs assume nothing else writes to the chip, but where it speaks of erasing the whole chip, it doesn't say to open the queue again.
4. **The advice to "erase just the sectors that hold only zeros" can hide a loss.** Append the same five reports, and program sector 2 to zeros, which no cut could do. Opening fails with `:damaged_at(128)`. Erase that sector as advised, and the queue opens without 149, and gives that id to the next report.
5. **A driver is given an address that's one past the chip's end.** Append reports of 38, 38, 33 and 0 bytes. The last makes a program of no bytes at address 192, and reading it back makes a read of no bytes there. `Chip` allows that, but flash.stet doesn't say that a driver must, and README.md says that the queue never gives an address that's off the chip.
6. **A driver can't wait.** One whose `erase` calls `Timer.sleep`, or whose `read` calls `File.read_at`, doesn't compile, since the `Flash` port has no `within`. Calls that block do work, so a slow erase would hold up the other tasks on its core.
7. **Cuts alone can fill the queue.** On 16 sectors of 4,096 bytes, with one report owed, cut every append of 42 bytes partway. After 1,885 cuts, new reports are refused as `:full`, though only that one is owed.
