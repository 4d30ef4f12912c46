# steadyflash
A flash layer whose writes and discards have a guaranteed delay, on a simulated NAND chip. After a power cut, it finds every page again in a guaranteed time.

Flash has to copy a block's live pages elsewhere before it can erase the block. Doing that all at once stalls a write, so this package gives each write a small share. From the chip and the capacity that you ask for, it works out how large that share has to be, and so the longest that any write can take.

## Using it
Add it to your program with `stet add DIR local/steadyflash`, where DIR is this folder. `stet release` then needs no other step, and no proof from you.

```stet
import local/steadyflash { Flash, Geometry, Timings }

fn main() {
  geometry = Geometry { blocks: 1024, pages_per_block: 64, page_size: 2048 }
  timings = Timings { read: 25us, program: 200us, erase: 2ms }
  var flash = Flash(geometry, timings, 58_000, deadline: 2500us)
  Console.print("No write will take over {flash.plan().max_delay}")  // 2.2ms

  reading = List.filled(flash.page_size(), u8(42))
  delay = flash.write(7, reading)
  Console.print("That one took {delay}")  // 0.2ms
  Console.print("It reads back: {flash.read(7) == reading}")  // true

  cost = flash.discard(7)
  Console.print("Discarding it took {cost}")  // 0.2ms
  Console.print("Now it's empty: {flash.read(7) is none}")  // true
}
```

| Call | What it does |
|-|-|
| `Flash(geometry, timings, capacity, deadline)` | Makes a layer of `capacity` pages on a blank chip. The deadline is optional. |
| `Plan(geometry, timings, capacity, deadline)` | Works out `max_delay`, `max_reopening` and `copies_per_write` without making a chip. |
| `flash.plan()` | Returns the layer's plan. |
| `flash.write(page, contents)` | Writes a whole page, and returns the simulated time that it took. |
| `flash.discard(page)` | Empties a page, and returns the simulated time that it took. |
| `flash.read(page)` | Returns the page, or none if it was never written or has been discarded. |
| `flash.read_into(page, edit buffer)` | Does the same without allocating, and returns whether there was a page. |
| `flash.elapsed()` | Returns the chip's clock. |

The first two fail with `:too_little_spare(largest)`, which holds the largest capacity that works, or with `:deadline_too_short(shortest)` if none does. Reads and writes fail with `:no_such_page` or `:wrong_size`, or else with `PowerLost` after a cut. So does a discard, which has no size to get wrong.

A chip has at least two blocks, fewer than 2^32 pages and at most 2^48 bytes, and all of it is held in memory. Each timing is from 1us to a minute, and a capacity is at least 1. A value outside those ranges panics where it's made.

demo/main.stet is a rain gauge that asks for too much, settles for what the refusal offers, and lives through a power cut. Run it with `stet run demo/main.stet`.

## What a discard costs
A discard costs what a write does: one program and a share of the cleaning, in at most `max_delay`. If the page holds nothing already, it takes no time and changes nothing. A discarded page reads as one that was never written, in no time, until you write it again.

The program is of a *tombstone*, a page on the chip that says that yours was discarded. Without it, a reopening could find the old value and bring it back. Cleaning copies a tombstone like any live page until you write that page again, so discarding gives no extra capacity and doesn't make later writes quicker. It isn't a secure erase either: the old bytes stay on the chip until their block is cleaned.

## Cutting the power, and reopening
```stet
import local/steadyflash { Flash, Geometry, PowerLost, Timings }

fn main() {
  geometry = Geometry { blocks: 3, pages_per_block: 4, page_size: 4 }
  timings = Timings { read: 25us, program: 200us, erase: 2ms }
  var flash = Flash(geometry, timings, 6)
  flash.cut_power(after: 200us)
  flash.write(0, "rain")
  _ = flash.write(0, "hail") catch PowerLost(_) { Console.print("The power went") }

  var chip = flash.take_chip()
  flash = Flash.reopen(edit chip, 6)
  Console.print("Reopening took at most {flash.plan().max_reopening}")  // 2.5ms
  Console.print("The page is still there: {flash.read(0) == "rain".bytes}")  // true
}
```

| Call | What it does |
|-|-|
| `flash.cut_power(after)` | Cuts the power after that much more simulated time, or now if you leave it out. It replaces a cut that's still waiting. |
| `flash.take_chip()` | Cuts the power if it's still on, and returns the chip. |
| `chip.elapsed()` | Returns the chip's clock. |
| `Flash.reopen(edit chip, capacity, deadline, cut_after)` | Makes a layer with the chip's pages, and the plan that a new one would have. The last two are optional. |

No chip operation begins at or after a cut. A read, program or copy that has begun is finished, so **half-programmed pages aren't simulated**. An erase stops at the cut, and spoils its block until it's erased again in full. A call that finishes all its work succeeds. One that's cut short fails with `PowerLost`, as does every later read, write or discard on that layer. A write that fails that way may still have stored its page, and a discard may still have emptied it.

A reopening is refused for the first of these that applies:
1. Your capacity leaves less than one block spare. It's refused just as a new layer would be. The chip hasn't been read by then, so **the capacity that's offered may not be the chip's own**.
2. Your deadline is shorter than your capacity's guaranteed delay. `:deadline_too_short` holds that delay, whether the chip is blank or written.
3. The chip was written with another capacity, which `OtherCapacity { capacity }` holds.

The first two take no time, change nothing and come before any cut. If you try again with the capacity or deadline that each refusal names, and keep the other as it was, then with no cut the chip reopens after four refusals at most.

A reopening fails with `PowerLost` if `cut_after` cuts it short. If it finishes first, that cut is still waiting in the new layer. After any failure you still have the chip, and can try again.

A reopening that succeeds moves the chip into the new layer. Reopening it again without taking it back panics, and so does taking a layer's chip twice. `chip.is_present()` and `flash.has_chip()` say where it is.

## How the delay is derived
Take `B` blocks of `P` pages, and a capacity of `C`. Just after the first write to a new block, the other blocks hold at most `C - 1` live pages, so one of them has at most `v = (C - 1) / (B - 1)`. Copying those into the new block leaves room for `P - v` writes, and they share the `v` copies and the erase as evenly as the timings allow. The delay is one program plus the largest share.

Any block with at most `v` live pages will do, so nothing searches for the emptiest. A block joins a queue when it gets that low, and the one at the front is cleaned next.

On the chip above:

| Capacity | Full | Most copies in a write | Guaranteed delay |
|-:|-:|-:|-:|
| 32,768 | 50% | 2 | 2.2 ms |
| 58,311 | 89% | 8 | 2.2 ms |
| 62,403 | 95% | 17 | 4.225 ms |
| 65,472 | 99.9% | 63 | 16.375 ms |
| 65,473 | | | refused |

In real time, a random write to that chip at 80% full took about 370 ns, cleaning included (bench/main.stet).

## How the reopening bound is derived
Each page's spare bytes hold its number, the capacity, a sequence number and whether it's a tombstone, in 17 of the 32 that it may have. So one look at each page of the chip finds every page's latest value. A cut leaves cleaning at most one write's share behind, and the reopening does that share. `max_reopening` is one read for each page, plus `max_delay`. On the chip above at a capacity of 58,000, that's 1,640.6 ms.

Taking and reopening a chip doesn't copy its pages' bytes. It does need about 40 more bytes of memory for each page, until the old layer and the emptied chip are dropped.

## What's proved
These hold for every chip, every accepted capacity and every order of calls, if there's memory for the chip and it sees fewer than 2^62 programs in its life. They hold for a reopened layer as for a new one, from its first write.

**Writes and discards**
- None takes longer in simulated time than `max_delay`, which is within your deadline if you gave one.
- Each one finishes, and none runs out of room, breaks a rule of the chip or allocates.
- One that isn't refused succeeds, unless a cut is due in less than `max_delay`.
- Discarding a page that holds nothing takes no time and changes nothing.
- Any other write or discard that succeeds is one program, at most `copies_per_write` copies and at most one erase. The time that it returns is exactly the sum of those.

**Reads**
- A read returns what was last written to the page, unless it has been discarded since. Cleaning never loses a page, or revives the old value of one that was overwritten midway.
- A discarded page reads as never written until it's written again, through any other writes, discards, cuts and reopenings. Discarding it changes no other page.
- A read that isn't refused succeeds. It takes exactly one chip read, or no time if the page holds nothing, and does no cleaning.

**Refused reads, writes and discards**
- A call is refused if its page is outside the capacity, its buffer isn't the size of a page, or the power is already off. It then changes nothing.
- Its failure names what's really wrong, and only blames the power if the page and the size are good.

**Cuts and reopenings**
- A write or discard that's cut short may still have taken effect. Its page is whole, either as it was or as you asked, and no other page changes.
- Taking the chip and reopening it changes no page, however many reopenings are refused or cut on the way. So no page is lost or made up, no older value comes back, and a later cut doesn't change what a reopening found.
- No reopening takes longer in simulated time than `max_reopening`, which is one read for each page of the chip plus `max_delay`. Your deadline doesn't limit it.
- A reopening whose capacity leaves less than one block spare is refused just as a new layer would be. Any other whose deadline is shorter than its capacity's delay is refused with `:deadline_too_short`, which holds that delay. Neither refusal takes any time or changes anything, whatever is on the chip and whatever cut you ask for.
- A reopening's only other refusal is for a chip that was written with another capacity, which it names. Such a chip never reopens with the wrong capacity, though that's only tested for one whose pages are all discarded.
- A refused reopening programs and erases nothing. Any other succeeds, with a new layer's plan, unless you ask for a cut in less than `max_reopening`.
- With no cut, following each refusal as above reopens the chip with all its pages after four refusals at most, whatever capacity and deadline you start from.
- Making a layer doesn't panic, and nor does taking or reopening a chip that's there.

**Capacities and deadlines for a plan or a new layer**
- The capacity in `:too_little_spare` is the largest that's accepted with the same deadline, and every smaller one is accepted too. With no deadline, it's all but one block.
- The deadline in `:deadline_too_short` is one program and one erase. No capacity is accepted with less. It's enough for a capacity of 1, but yours may need longer.
- A deadline never changes the plan. It refuses a plan whose delay is longer, and no other.
- No other number of copies per write would shorten the delay that's derived above, or make a refused capacity fit.
- Whenever a block has to be chosen for cleaning, the queue has one at its front that's empty enough.

**The simulated chip**
- A block's pages are programmed one at a time and in order, and keep their bytes and spare bytes until the whole block is erased. A spoiled block has no pages and gains none, and no block changes without power.
- No program or erase is free. Each changes at most one block, and takes at least its stated time, unless it's an erase that a cut spoils.

## Where the proofs stop
- They're about the simulated chip. Half-programmed pages, wear and bad blocks aren't simulated.
- Only the chip's work counts as simulated time. Nothing is proved about real time. A write that copies may look through a whole block's entries in memory to find a live page, so its real time can grow with the pages in a block.
- The chip's clock stops after about 36,000 simulated years. From then on nothing adds to `elapsed()`. All else still holds: a write or discard still returns its own time, and a cut still comes when it's due.
- No claim says that a reopening learns only by reading. That rests on the chip's contents being private to layer/nand.stet.
- The ranges of a geometry, a timing and a capacity are checked at run time, where your code makes them.
- A chip that's too large for the machine's memory isn't refused. The program runs out of memory.

## What's only tested
- A write's choice of a block to clean takes constant time, and so does keeping the queue. test/constant_time.py counts the instructions in every write of a few workloads, and fails if the slowest has even one more with 512 blocks than with 16, or with 128 pages in a block than with 4 when there's nothing to copy. It makes the first of those comparisons for discards too, on a full chip. It counts a development build. It needs valgrind, and is skipped without it. Real time does grow once the tables outgrow the cache: the benchmark times a write of tiny pages at about 35 ns with 64 blocks, 45 ns with 4,096 and 250 ns with 262,144.
- The delay isn't padded. On tiny chips, trying every write in every reachable state finds one that takes exactly `max_delay`.
- Where a cut is due within a write's, a discard's or a reopening's bound, the call succeeds if it finishes all its work first. The tests try cuts on each side of that line.
- A chip still counts as written with its capacity once every page is discarded.
- A reopening's cut comes when you asked, and is still waiting if the reopening finishes first.
- A program that adds the package can be released. Its release proves some of the package's claims again, by a search of its own, so the tests fail if any of those searches is long. test/release_readme_examples.py releases the two examples above. test/release_demo.py releases the demo, and test/release_all_calls.py a gauge that reads its chip from its input and makes every call. slow/release_each_call.py tries the calls one at a time, and has to be run by hand.
- The wording of the failures, and the demo.
