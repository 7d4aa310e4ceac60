# Notes

## Rules that must always hold
1. A report that was accepted is never lost, changed or overtaken before I mark it delivered, wherever the power is cut. It may be offered twice, but once I've marked it delivered it never comes back.
2. I'm never handed a half-written report.
3. No sector is erased while it holds a report that's still owed. A full queue refuses the new report instead.
4. The chip isn't worn out for nothing. A sector is erased only when its space is needed, or when it's the next one and I call `erase_ahead`. Either way that's once for each trip around the ring, also across restarts, unless a cut spoils the erase. So without cuts, however often I call `erase_ahead`, the chip has had at most one more erase in all than if I'd never called it.
5. An append that comes straight after `erase_ahead` has returned never erases.
6. The simulated chip behaves like flash: programming only clears bits, and only erasing a whole sector sets them.
7. A report keeps its id, and each later report gets a larger one, unless I erase the chip or start from an older image.
8. An acknowledgment never marks a report outside its batch, or leaves an earlier one owed, wherever the power is cut.
9. Reading batch after batch gives exactly the reports that taking them singly would, intact and in order.
10. With the sender and receiver that README.md shows, every accepted report is kept once and in order, however batches and acknowledgments are lost, repeated or reordered, and wherever the parlour's power is cut, provided that the link comes back. That starts afresh if I erase the chip or start from an older image, and then take README.md's steps.
11. The receiver never acknowledges a report unless it has kept that id with those bytes.
12. Every address that a driver is given is that of a byte on the chip.
13. A chip that holds a queue, which means that it opens with its own geometry, never opens with another of the same size, unless a report imitates a header.

## Other rules
- Once one of a queue's calls has reported damage, or a cut has interrupted `append`, `mark_delivered`, `acknowledge` or `erase_ahead`, even while it was only reading, each call that uses the chip fails with `MustReopen` until the queue is opened again. After a cut in `oldest` or `read_batch`, the same queue goes on working.
- A report never spans two sectors, so a nearly full queue may refuse a large report and still accept a small one. Space comes back a sector at a time, once all of that sector's reports are delivered. Until then, a half-written record takes up the space that it was given.
- A report may be empty. Appending one takes two programs and not three, and `oldest` offers it without a read.
- A chip on which the scan finds no sector header opens as an empty queue, unless setting bits could make a header at the start of some sector, or another geometry of the same size has a whole header of its own in its last sector. Looking for that takes one more read for each such geometry. Any other data on it is erased a sector at a time, by `append` or `erase_ahead`.
- Opening fails with `:other_geometry` if it finds a header that was written for another sector size or count, and with `:damaged_at` if a sector's header has a 0 that no power cut could have left, if an older sector's header is missing, or if one of the queue's sectors holds anything but records and then erased bytes. If the first header that the scan meets is a damaged one, another geometry's queue is looked for before damage is reported. It's found even while its sector 0 is erased or torn.
- `mark_delivered` fails with `:damaged_at` if, having marked its report, it meets damage on the way to the next, or finds that the reports end sooner or later than `owed` says. So does either batch call, for any damage that it meets.
- An id is *old* if it's at least 0, and less than the oldest owed report's or, with nothing owed, the next free place's.
- An acknowledgment is refused for the first of these that applies: its ids are reversed, one is neither owed nor old, or an earlier report is owed. So only an acknowledgment that's otherwise good asks for sending again.
- The receiver's `IdsReused` names the batch's first such report. A batch whose own ids don't grow, which no queue gives, fails the same way. A batch that only came early is ignored, with no failure and no acknowledgment.
- `erase_ahead` erases the sector after the newest, or sector 0 if none has been started, and doesn't start it. Reports go on filling the newest one, and a second new sector with no call before it is erased by its append. A call with nothing to do reads at most that one sector, and returns false.
- After the ring's last trip, `erase_ahead` writes nothing and returns false, and the reports that are owed can still be delivered.
- An erase that's cut short counts in `erase_counts`. A chip that's made from an image starts counting at 0.
