# Reviews

## 2027-01-08, at 403dffc
**No bug was found.**

### What was tried
These ran in an optimized build of a separate program that had added the package, so they used only its public calls.
- 50 million writes and discards against a plain list, on 180,000 chips of up to 41 blocks of 40 pages. Over a third were at their largest capacity, and timings ran from 1us to a minute, with many ties. Cuts stopped 3 million of the calls and 1 million reopenings, and were often on the edge of an operation. Every page, time and bound was right.
- Reopening with another capacity when the chip was blank, written, or had every page discarded.
- Plans for the largest geometries, with the slowest timings, and negative, exact and huge deadlines.
- Full chips of 67 million pages, of 4 million one-page blocks, and of two blocks of 4 million pages. Each kept its delay and its pages through a reopening. Taking and reopening peaked at about 43 more bytes a page, or 75 with one page in a block.
- Running the clock until it stopped, and then discarding, cutting and reopening.
- Taking a chip twice, reopening it twice, and geometries and a capacity out of range. Each panics at the caller's line, as README.md says.

README.md's two examples and its table are right. The demo, test/constant_time.py and a caller's `stet prove deps` pass.

### Gaps for the owner to decide
README.md or NOTES.md gives the rule behind each of these, so none is counted as a bug.
1. **A discard that fails can still empty its page.** Make TICKET.md's eight writes, ask for a cut after 300us, and discard page 4. That fails with `PowerLost`, and page 4 is empty after reopening. So a gauge can't take that failure to mean that the readings are still there.
2. **A refused reopening can offer a capacity that the chip won't take.** Write a page of TICKET.md's chip at capacity 8, and reopen it with a deadline of 2.2ms. It says "the largest capacity that works is 6", and 6 is then refused with "the chip was written with a capacity of 8". Nothing is lost, but a caller who retries with the offer, as the demo does for a new layer, can't reopen. Only a longer deadline helps.
3. **A chip that's too large for memory ends the program.** 65,536 blocks of 256 pages of 16 KiB, at a capacity of 1,000, stopped with "The program ran out of memory" while the layer was being made. It isn't refused.
4. **A discard leaves the old bytes on the chip** until their block is cleaned. No public call returned them, so this only matters if readings are secret and the design moves to a real chip.

The owner has already accepted that wear isn't spread, that half-programmed pages aren't simulated, and that finding the pages to copy needn't take constant time.
