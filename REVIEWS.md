# Reviews

## 2027-01-08, second review, at e6de015
**One bug was found: a program that imports the package can't be released.** No wrong page, time or bound was found.

### The bug
**Input.** Make a program outside this folder, and add the package as README.md says, with DIR as this folder:
```sh
stet new gauge tool && cd gauge
stet add DIR local/steadyflash
# Replace src/main.stet with either of README.md's examples, and delete the starter's tests.
stet check --fix && stet accept && stet release
```

**The right answer** is a release in out/main. SPEC.md asks for "a package that other programs import", and `stet release` is how such a program ships. The examples have no claim or `must` line of their own.

**What it did.** After 30 to 40 seconds, it built nothing. For the second example, it said:
```
release: FAILED: 2 claims aren't proved (deps/local.steadyflash/layer/chip.stet:125, deps/local.steadyflash/layer/plan.stet:78).
```
The first example names page_log.stet:74 in place of chip.stet:125. Both say that the search reached its limit in `Plan.new`, at plan.stet:78 and plan.stet:131.
- It also fails with `--fresh`, on a second try, and after `stet prove deps` has passed. The caller's `stet prove` and `stet prove --thorough` fail on the same claims.
- A program that only makes a `Flash`, writes a page and reads it fails too, and did so with the package at b52b127 and 04c5c84. One that only calls `Plan` releases.
- The caller's `stet build` works. Inside this folder, `stet prove --thorough`, `stet release` and `stet release demo/main.stet` pass, so the gate doesn't show it.

### What else was tried
These ran in a separate program that had added the package.
- **Earlier versions, side by side.** The last two tickets say that plans and times stay as they were. They do: 40,000 plans or refusals and 12 million writes matched 04c5c84 and b52b127, and another 12 million writes with cuts, and their reopenings, matched b52b127.
- **The worst case on README.md's chip.** At the largest capacity for each `v` from 0 to 63, emptying the blocks evenly reached `max_delay` exactly and never passed it, with and without reopenings.
- **Copies of a layer or a chip** that then go their own ways, with pages of 1 to 528 bytes, including all zeros and all ones. 900,000 calls with 53,000 reopenings matched a plain list, and gave the same clocks in optimized, development, JavaScript and Wasm builds.
- **Memory** on a full chip of 512 MiB. 500 rounds of cut, refused and successful reopenings added under 4 MiB, so the pages aren't copied and nothing leaks.
- Eight tasks that share a layer, a geometry and a capacity read from JSON, and the deadline in a refusal's text, which is exact to the microsecond.
- Reaching the chip, changing a plan or importing a private module from outside. None compiles.

### A gap for the owner to decide
It's within the guaranteed delay, so it isn't counted as a bug. The four gaps in the review below are still open.
1. **The largest capacity is 65 times slower on average, even for pages that are used in order.** On README.md's chip, write every page in order, discard every page in order, and do that five times. A call averages 0.228ms at a capacity of 65,409, and 14.757ms at 65,472, which is what a refusal offers when there's no deadline. The difference is all copying and erasing, which would wear a real chip.

## 2027-01-08, at 403dffc
**No bug was found.**

### What was tried
These ran in an optimized build of a separate program that had added the package, so they used only its public calls.
- 50 million writes and discards against a plain list, on 180,000 chips of up to 41 blocks of 40 pages. Over a third were at their largest capacity, and timings ran from 1us to a minute, with many ties. Cuts stopped 3 million of the calls and 1 million reopenings, and were often on the edge of an operation. Every page, time and bound was right.
- Reopening with another capacity when the chip was blank, written, or had every page discarded.
- Plans for the largest geometries, with the slowest timings, and negative, exact and huge deadlines.
- Full chips of 67 million pages, of 4 million one-page blocks, and of two blocks of 4 million pages. Each kept its delay and its pages through a reopening. Taking and reopening peaked at about 43 more bytes a page, or 75 with one page in a block.
- Running the clock until it stopped, and then discarding, cutting and reopening.
- Taking a chip twice, reopening it twice, and geometries and a capacity out of range. Each panics at the caller's line, as README.md says.

README.md's two examples and its table are right. The demo, test/constant_time.py and a caller's `stet prove deps` pass.

### Gaps for the owner to decide
README.md or NOTES.md gives the rule behind each of these, so none is counted as a bug.
1. **A discard that fails can still empty its page.** Make TICKET.md's eight writes, ask for a cut after 300us, and discard page 4. That fails with `PowerLost`, and page 4 is empty after reopening. So a gauge can't take that failure to mean that the readings are still there.
2. **A refused reopening can offer a capacity that the chip won't take.** Write a page of TICKET.md's chip at capacity 8, and reopen it with a deadline of 2.2ms. It says "the largest capacity that works is 6", and 6 is then refused with "the chip was written with a capacity of 8". Nothing is lost, but a caller who retries with the offer, as the demo does for a new layer, can't reopen. Only a longer deadline helps.
3. **A chip that's too large for memory ends the program.** 65,536 blocks of 256 pages of 16 KiB, at a capacity of 1,000, stopped with "The program ran out of memory" while the layer was being made. It isn't refused.
4. **A discard leaves the old bytes on the chip** until their block is cleaned. No public call returned them, so this only matters if readings are secret and the design moves to a real chip.

The owner has already accepted that wear isn't spread, that half-programmed pages aren't simulated, and that finding the pages to copy needn't take constant time.
