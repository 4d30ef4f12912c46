// Makes a fixed series of writes, so that test/constant_time.py can count each one's instructions.

import random
import steadyflash { Flash, Geometry, Timings }

const timings = Timings { read: 25us, program: 200us, erase: 2ms }

// The last of these is scattered too, and discards each page just after it's written.
type Order = in_order | scattered | discarding

data BadArguments {}

fn number(argument: Str) -> Int { argument.to_int() else fail BadArguments {} }

fn main() {
  [blocks, pages_per_block, capacity, writes, order_name] = Env.args() else fail BadArguments {}
  order = Order.from_name(order_name) else fail BadArguments {}
  geometry = Geometry {
    blocks: number(blocks),
    pages_per_block: number(pages_per_block),
    page_size: 1,
  }

  var flash = Flash(geometry, timings, number(capacity)), rng = random.new(1)
  pages = flash.plan().capacity
  for turn in 0..number(writes) {
    // Every page is written once first, so that the chip is as full as its capacity allows.
    page = if turn < pages or order is :in_order { turn % pages } else { rng.below(pages) }
    flash.write(page, "x")
    if order is :discarding { flash.discard(page) }
  }
}
