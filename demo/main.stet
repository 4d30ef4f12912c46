// A rain gauge keeps one page for each of its counters, and updates one every 2.5 ms during a
// cloudburst. A write that took any longer would cost it a reading. Halfway through, the storm cuts
// its power.

import random
import steadyflash { Flash, Geometry, PowerLost, Timings }

const geometry = Geometry { blocks: 128, pages_per_block: 64, page_size: 512 }
const timings = Timings { read: 25us, program: 200us, erase: 2ms }
const deadline = 2500us
const readings = 50_000

// Asks for the whole chip, and settles for as much of it as can meet the deadline.
fn largest_flash() -> Flash {
  Flash(geometry, timings, geometry.pages(), deadline) catch :too_little_spare(largest) {
    Console.print("{geometry.pages()} pages were refused, but {largest} work")
    Flash(geometry, timings, largest, deadline)
  }
}

// Reopens the chip once the power is back.
fn recover(edit flash: Flash) {
  capacity = flash.plan().capacity
  var chip = flash.take_chip()
  start = chip.elapsed()
  flash = Flash.reopen(edit chip, capacity, deadline)
  Console.print("Reopening took {flash.elapsed() - start}, of at most {flash.plan().max_reopening}")
}

fn main() {
  var flash = largest_flash()
  plan = flash.plan()
  Console.print(
    "A write copies up to {plan.copies_per_write} pages, and takes up to {plan.max_delay}"
  )

  var rng = random.new(1), contents = List.filled(geometry.page_size, u8(0))
  var slowest = 0s, total = 0s

  // This is only kept to check the chip against, at the end.
  var latest = Map<Int, u32>()
  for reading in 0..readings {
    if reading == readings / 2 { flash.cut_power(after: 10ms) }

    page = rng.below(plan.capacity)
    contents.store_le32(0, u32(reading))
    delay = flash.write(page, contents) catch PowerLost(_) {
      Console.print("The power went during reading {reading}")
      recover(edit flash)

      // The page may still have its old value, so it's written again.
      flash.write(page, contents)
    }

    latest[page] = u32(reading)
    slowest = max(slowest, delay)
    total += delay
  }

  Console.print(
    "The slowest of {readings} writes took {slowest}, and the mean was {total / readings}"
  )

  var intact = 0
  for page, reading in latest {
    if flash.read(page) is some(stored) and stored.le32(0) == reading { intact += 1 }
  }

  Console.print("{intact} of {latest.size} counters hold their latest reading")
}
