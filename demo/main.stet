// A rain gauge keeps one page for each of its counters, and updates one every 2.5 ms during a
// cloudburst. A write that took any longer would cost it a reading.

import random
import steadyflash { Flash, Geometry, Timings }

const geometry = Geometry { blocks: 128, pages_per_block: 64, page_size: 512 }
const timings = Timings { read: 25us, program: 200us, erase: 2ms }
const deadline = 2500us
const readings = 50_000

// Asks for the whole chip, and settles for as much of it as can meet the deadline.
fn largest_flash() -> Flash {
  Flash(geometry, timings, geometry.pages(), deadline) catch :too_little_spare(largest) {
    Console.print("{geometry.pages()} pages were refused, but {largest} work")
    Flash(geometry, timings, largest, deadline)
  }
}

fn main() {
  var flash = largest_flash()
  plan = flash.plan()
  Console.print(
    "A write copies up to {plan.copies_per_write} pages, and takes up to {plan.max_delay}"
  )

  var rng = random.new(1), contents = List.filled(geometry.page_size, u8(0)), slowest = 0s
  for reading in 0..readings {
    contents.store_le32(0, u32(reading))
    slowest = max(slowest, flash.write(rng.below(plan.capacity), contents))
  }

  Console.print(
    "The slowest of {readings} writes took {slowest}, and the mean was {flash.elapsed() / readings}"
  )
}
