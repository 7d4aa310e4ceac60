# Notes

## Open questions
- **Can the chip forget a bit by itself?** The spec only speaks of power cuts, so the answer taken here is no, and records have no checksum. A real chip that wears or decays would need one.
- **What does a power cut do to a write?** It's taken to change any subset of the bits that the program or the erase would have changed, and no others. Each bit then reads the same every time.

## Rules that must always hold
1. A report that was accepted is never lost, changed or overtaken before I mark it delivered, wherever the power is cut.
2. I'm never handed a half-written report.
3. No sector is erased while it holds a report that's still owed. A full queue refuses the new report instead.
4. A report may be offered twice, but once I've marked it delivered it never comes back.
5. The chip isn't worn out for nothing: a sector is erased only when its space is needed, once for each trip around the ring.
6. The simulated chip behaves like flash: programming only clears bits, and only erasing a whole sector sets them.
