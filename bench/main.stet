// Times random writes on chips of several sizes, and checks each one against its stated delay.

import random
import steadyflash { Flash, Geometry, Timings }

const timings = Timings { read: 25us, program: 200us, erase: 2ms }
const writes = 2_000_000

fn measure(geometry: Geometry, percent_full: Int) {
  capacity = geometry.pages() * percent_full / 100
  var flash = Flash(geometry, timings, capacity)
  contents = List.filled(geometry.page_size, u8(1))
  for page in 0..capacity { flash.write(page, contents) }

  // The blank blocks have to be used up before there's any cleaning to time.
  var rng = random.new(1), slowest = 0s
  for _ in 0..capacity {
    slowest = max(slowest, flash.write(rng.below(capacity), contents))
  }

  simulated_start = flash.elapsed()
  start = Clock.monotonic()
  for _ in 0..writes {
    slowest = max(slowest, flash.write(rng.below(capacity), contents))
  }

  nanoseconds = (Clock.monotonic() - start).micros() * 1000 / writes
  mean = (flash.elapsed() - simulated_start) / writes
  if slowest > flash.plan().max_delay { panic("a write took longer than its stated delay") }

  Console.print("{geometry.blocks} blocks of {geometry.page_size}-byte pages, {percent_full}% full")
  Console.print("  simulated: mean {mean}, slowest {slowest}, bound {flash.plan().max_delay}")
  Console.print("  real: {nanoseconds} ns a write")
}

fn main() {
  gigabit = Geometry { blocks: 1024, pages_per_block: 64, page_size: 2048 }
  for percent_full in [50, 80, 95] { measure(gigabit, percent_full) }

  // With tiny pages, the time goes on the layer's tables and not on copying bytes.
  for blocks in [64, 4096, 262_144] { measure(Geometry { ..gigabit, blocks, page_size: 4 }, 80) }
}
