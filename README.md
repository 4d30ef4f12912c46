# steadyflash
steadyflash is a Stet package that stores pages on a simulated NAND flash chip, and guarantees how long a write can take. It's for programs that can't wait, such as a rain gauge in a cloudburst.

Flash has to copy a block's live pages elsewhere before it can erase the block. Doing that cleaning all at once stalls a write, so this package gives each write a small share of it. These are its main promises, and all of them are proved:

- **No write or discard takes longer than `max_delay`** in simulated time. You learn that delay before your first write.
- **Once your capacity is accepted, no write runs out of room.** If you ask a new layer for too much, you're told the largest capacity that works.
- **A page reads as you last wrote it,** or as empty if you've discarded it since. Cleaning never loses a page or brings back an old value.
- **A power cut loses no finished write or discard.** Reopening the chip finds every page within `max_reopening`.

## Writing and reading
Make a program and add the package, with this folder's path in place of DIR:

```sh
stet new gauge tool empty
cd gauge
stet add DIR local/steadyflash
```

Put this in src/main.stet, and run it with `stet run src/main.stet`. To ship it, run `stet release`, which needs no proof from you.

```stet
import local/steadyflash { Flash, Geometry, Timings }

fn main() {
  geometry = Geometry { blocks: 1024, pages_per_block: 64, page_size: 2048 }
  timings = Timings { read: 25us, program: 200us, erase: 2ms }
  var flash = Flash(geometry, timings, 58_000, deadline: 2500us)
  Console.print("No write will take over {flash.plan().max_delay}")  // 2.2ms

  reading = List.filled(flash.page_size(), u8(42))
  delay = flash.write(7, reading)
  Console.print("That one took {delay}")  // 0.2ms
  Console.print("It reads back: {flash.read(7) == reading}")  // true

  cost = flash.discard(7)
  Console.print("Discarding it took {cost}")  // 0.2ms
  Console.print("Now it's empty: {flash.read(7) is none}")  // true
}
```

| Call | What it does |
|-|-|
| `Flash(geometry, timings, capacity, deadline)` | It makes a layer of `capacity` pages on a blank chip. There's no deadline unless you give one. |
| `Plan(geometry, timings, capacity, deadline)` | It works out `max_delay`, `max_reopening` and `copies_per_write` without making a chip. `flash.plan()` returns a layer's plan. |
| `flash.write(page, contents)` | It writes a whole page, and returns the simulated time that it took. |
| `flash.discard(page)` | It empties a page, and returns the simulated time that it took. |
| `flash.read(page)` | It returns the page, or none if the page is empty. |
| `flash.read_into(page, edit buffer)` | It reads without allocating, and returns false if the page is empty. |
| `flash.elapsed()` | It returns the chip's clock. |

A discard costs what a write does, since it programs a marker that cleaning copies like any other page. So it gives no extra capacity, and doesn't make later writes quicker. It isn't a secure erase either, as the old bytes stay until their block is cleaned.

For a whole rain gauge, run `stet run demo/main.stet` in this folder.

## Choosing a capacity
The fuller the chip, the more cleaning a write may have to carry. layer/plan.stet explains how that's worked out. These are the figures for the chip above:

| Capacity | Full | Most copies in a write | Guaranteed delay |
|-:|-:|-:|-:|
| 32,768 | 50% | 2 | 2.2ms |
| 58,311 | 89% | 8 | 2.2ms |
| 62,403 | 95% | 17 | 4.225ms |
| 65,472 | 99.9% | 63 | 16.375ms |

**The capacity that you're offered with no deadline can be far slower on average.** On this chip, that capacity is 65,472. Writing every page in order and then discarding each, five times over, averages 14.757ms a call there, and 0.228ms at a capacity of 65,409, though both have the same guaranteed delay. So give a deadline, or time your own workload before you take the offer.

## Cutting the power, and reopening
```stet
import local/steadyflash { Flash, Geometry, PowerLost, Timings }

fn main() {
  geometry = Geometry { blocks: 3, pages_per_block: 4, page_size: 4 }
  timings = Timings { read: 25us, program: 200us, erase: 2ms }
  var flash = Flash(geometry, timings, 6)
  flash.cut_power(after: 200us)
  flash.write(0, "rain")
  _ = flash.write(0, "hail") catch PowerLost(_) { Console.print("The power went") }

  var chip = flash.take_chip()
  flash = Flash.reopen(edit chip, 6)
  Console.print("Reopening took at most {flash.plan().max_reopening}")  // 2.5ms
  Console.print("The page is still there: {flash.read(0) == "rain".bytes}")  // true
}
```

| Call | What it does |
|-|-|
| `flash.cut_power(after)` | It cuts the power after that much simulated time, or now if you give none. It replaces a cut that's still waiting. |
| `flash.take_chip()` | It cuts the power if it's still on, and returns the chip, whose clock is `chip.elapsed()`. |
| `Flash.reopen(edit chip, capacity, deadline, cut_after)` | It moves the chip into a new layer. The last two are optional. The deadline is for writes, and doesn't limit the reopening. |

No chip operation begins at or after a cut. A read, program or copy that has begun is finished, but an erase stops, and spoils its block until it's erased again. A call that's cut short fails with `PowerLost`, though **a write or discard that fails that way may still have taken effect**.

If a reopening finishes before `cut_after`, that cut is waiting in the new layer. If it fails, you still have the chip and can try again. Taking or reopening a chip that has already moved panics, and `flash.has_chip()` and `chip.is_present()` say where it is.

## Refusals
**A plan or a new layer** is refused if its capacity leaves less than one block spare, or needs a longer delay than your deadline. `:too_little_spare(largest)` holds the largest capacity that works, and every smaller one works too. If none does, `:deadline_too_short(shortest)` holds the time for one program and one erase. That's enough for a capacity of 1, but yours may need longer.

**A read, write or discard** is refused with `:no_such_page` for a page outside the capacity, then with `:wrong_size` for a buffer that isn't the size of a page, and then with `PowerLost` if the power is off. It changes nothing.

**A reopening** is refused for the first of these that applies:
1. Your capacity leaves less than one block spare, which is refused just as for a new layer. The capacity that's offered may not be the chip's own.
2. Your deadline is shorter than your capacity's delay, which `:deadline_too_short` holds.
3. The chip was written with another capacity, which `OtherCapacity { capacity }` holds. That applies even if all its pages have been discarded.

None of those programs or erases anything. The first two take no time, change nothing and come before any cut. If you try again with the capacity or deadline that each refusal names, and keep the other as it was, then with no cut the chip reopens after four refusals at most.

## What's proved
The proofs cover every chip, every accepted capacity and every order of calls, on new and reopened layers alike. They assume that the chip fits in memory, and sees fewer than 2^62 programs in its life. Beside the four promises at the top, they show the following.

- A successful write is one program, at most `copies_per_write` copies and at most one erase, and returns exactly their time. The same goes for discarding a page that isn't empty. Neither call allocates.
- A read takes one chip read, and does no cleaning. Reading or discarding an empty page takes no time and changes nothing.
- A call that isn't refused succeeds, unless a cut is due within its bound, or it takes or reopens a chip that has already moved. A write or discard that's cut short leaves its page as it was or as you asked, and changes no other.
- A reopening changes no page, however often it's refused or cut, and gives the plan that a new layer would have. Its bound is one read for each page of the chip, plus `max_delay`.
- The refusals are as described above, apart from two details that are only tested.
- A deadline never changes the plan, and no other number of copies per write would give a plan with a shorter delay.
- The chip programs a block's pages in order, and keeps them until the block is erased. No program or erase is free.

## What's only tested
- Choosing a block to clean takes constant time. test/constant_time.py checks that the slowest write or discard runs no more instructions with 512 blocks than with 16. It's skipped without valgrind.
- The delay isn't padded. On tiny chips, trying every write in every state finds one that takes exactly `max_delay`.
- A call that finishes all its work succeeds, even if a cut was due within its bound. A reopening's cut comes when you asked, or is still waiting afterward.
- Of the refusals, it's only tested that a bad page is named before a bad size, and that a chip whose pages are all discarded keeps its capacity.
- A program that adds the package can be released, with no long search for a proof. The scripts in test/ release both examples above, the demo, and a gauge that makes every call.
- The wording of the failures and the demo's output are tested too.

To check all of this, run `stet prove --thorough` and `stet test --thorough --scripts`. slow/release_each_call.py releases the calls one at a time, and has to be run by hand.

## Limits
- Half-programmed pages, wear and bad blocks aren't simulated. A page may have 32 spare bytes, and the layer uses 17.
- Only the chip's work counts as simulated time. Real time can grow with the pages in a block, and once the tables outgrow the cache. bench/main.stet measures it.
- A chip has at least two blocks, fewer than 2^32 pages and at most 2^48 bytes. Each timing is from 1us to a minute, and a capacity is at least 1. A value outside those ranges panics where it's made.
- The whole chip is held in memory, and one that's too large ends the program. Taking and reopening it doesn't copy its pages, but needs about 40 more bytes for each until the old layer and chip are dropped.
- The chip's clock stops after about 36,000 simulated years. Calls still return their own time after that, and cuts still come when they're due.
- No claim says that a reopening learns about the chip only by reading it. That rests on the chip's contents being private to layer/nand.stet.
