# Notes

## Open questions
- **Can the chip forget a bit by itself?** The spec only speaks of power cuts, so the answer taken here is no, and records have no checksum. A real chip that wears or decays would need one, and a second mark of which sector is the newest: one bit that turns to 1 in that sector's header silently loses its reports. Both would change the layout.
- **What does a power cut do to a write?** It's taken to change any subset of the bits that the program or the erase would have changed, and no others. Each bit then reads the same every time.
- **May a chip of zeros be refused?** It's taken that it may. A torn erase could turn zeros into any header, and so lose accepted reports. The queue could instead erase such sectors before its first report, but a cut in that erase could still leave false reports to offer.
- **Should one damaged spot hold up every report?** It does: the chip won't open, even if the spot is only a stray 0 in a sector's unused end. There's no call that salvages the rest.
- **Should a second open queue on one chip be caught?** It's left to the caller. If two append, both get the same id and one garbled report is offered. Catching it would take reads before each write.
- **Should a chip with other data on it open at all?** It does, if it's safe to erase. So an image that's opened with the wrong geometry can look empty and be overwritten. Refusing every chip that isn't erased would stop that.

## Rules that must always hold
1. A report that was accepted is never lost, changed or overtaken before I mark it delivered, wherever the power is cut.
2. I'm never handed a half-written report.
3. No sector is erased while it holds a report that's still owed. A full queue refuses the new report instead.
4. A report may be offered twice, but once I've marked it delivered it never comes back.
5. The chip isn't worn out for nothing: a sector is erased only when its space is needed, once for each trip around the ring, unless a cut spoils the erase.
6. The simulated chip behaves like flash: programming only clears bits, and only erasing a whole sector sets them.
7. A report keeps its id, and each later report gets a larger one, so I can spot a repeat.

## Other rules
- A report never spans two sectors. So a nearly full queue may refuse a large report and still accept a small one.
- Space comes back a sector at a time, once all of that sector's reports are delivered. Until then, a half-written record takes up the space that it was given.
- A report may be empty.
- A chip on which the scan finds no sector header opens as an empty queue, unless setting bits could make a header at the start of some sector. Any other data on it is erased as its sectors are needed.
- Opening fails with `:other_geometry` if it finds a header that was written for another sector size or count, and with `:damaged_at` if a sector's header has a 0 that no power cut could have left, if an older sector's header is missing, or if one of the queue's sectors holds anything but records and then erased bytes. Nothing is repaired or erased.
- `mark_delivered` fails with `:damaged_at` if, having marked its report, it meets damage on the way to the next, or finds that the reports end sooner or later than `owed` says. The queue then has to be opened again.
- After 2^32 trips around the ring, new reports are refused as `:worn_out`. Those that are owed can still be delivered.
- An erase that's cut short counts in `erase_counts`. A chip that's made from an image starts counting at 0.
