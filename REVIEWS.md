# Reviews

## 2027-01-07, at 8b30686
**No bug found.**

### What I tried
All of it was from a separate program that added the package with `stet add`.
- Both of README.md's examples, and demo/parlour.stet. They print what it says.
- 30,000 random runs beside a plain list, with 18.6 million reports and 2.8 million cuts. They mixed appends, single deliveries, batches and erasing ahead, on erased and random chips with 2 to 7 sectors of 32 to 65,536 bytes. Reports were empty, of the largest size, all 00, all ff, or copies of the chip's own headers and records. Some tears spared a sector's header and set its status bits again. No report was lost, changed, reordered or brought back, no sector with an owed report was erased, and no append erased straight after `erase_ahead`.
- Ids inside a record, negative and at both ends of Int, and the largest batch limits.
- A full 1 GiB chip of 22.8 million reports, which opens in 0.5 s.

### Known gaps, for the owner to decide
README.md or NOTES.md allows each of these, and each could hurt a user. Unless it says otherwise, a case starts from 3 sectors of 64 bytes, with reports of 10, 10, 20, 0 and 10 bytes appended as 21, 36, 85, 110 and 149.

1. **Erasing ahead lets the wrong geometry go unnoticed, with no power cut.** Acknowledge 21 to 36, and open the image as 2 sectors of 96 bytes: that fails with `:other_geometry`. Call `erase_ahead` first, and it opens as an empty queue, though three reports are owed. One more `erase_ahead` there destroys some of them, and the right geometry then fails with `:damaged_at(64)`. The owner left geometry to the caller, but that was before this call existed.
2. **A sector that's freed after `erase_ahead` is still erased by an append.** Call `erase_ahead` (false), acknowledge 21 to 36, and append 38 bytes: the append erases sector 0. Must-hold 1 is kept, since the append isn't straight after the call, but a parlour that's clearing a backlog can still erase during milking.
3. **An idle `erase_ahead` reads the whole next sector every time.** With a call before each of 300,000 reports of 42 bytes, a run takes 0.7 s with 4 KiB sectors and 12 s with 64 KiB ones. On a real chip, each call is a read of that size.
4. **Small batches are slow in large sectors,** since each reads its sector from the start to find `after`. Reading a backlog one report at a time, from 64 KiB sectors, takes 4 s for 356,608 reports of 42 bytes, and 20 s for 209,648 empty ones.

The owner has already settled these two, which behave as README.md warns:

5. **One bit that changes by itself can lose or alter reports without a word.** The chip opens after each of these. Bit 0 of byte 26 changes report 21's bytes. Bit 0 of byte 25 loses 21, and bit 1 of byte 40 loses 36. Bit 0 of byte 148 releases sector 0, which loses 21 and 36. Bit 1 of byte 128 loses 149, and the next report gets that id, so a receiver that had kept the first would drop it as a repeat.
6. **Two open queues write over each other.** On an erased chip, one accepts "Daisy" and the other "Bella", both as 21. Only "Bella" is there on reopening.

### What's called proved
README.md said more than the claims do about `acknowledge`. The program is right in both cases.
- It said that the queue's next free place is the chip's after any call that isn't cut. No claim says that of `acknowledge`. In a scratch copy, I had it move that place back to the start of the sector once nothing is owed, so that new reports overwrite old ones and reuse their ids. `stet prove` still passed, and tests/outages.tests caught it.
- It said that a cut acknowledgment leaves no earlier report owed "with any driver". The claims only say that it marks the report that the queue remembers as oldest. With a driver that silently drops one program, acknowledging 21 to 85 returns 3, and 21 is owed on reopening.
