// What the tests of the public calls share.

import steadyflash { Flash }
import /layer/fixtures { tiny, typical }

// Its pages hold 7, 8, 3, 4, 5 and 6. Two blocks are full, so the next write starts the cleaning.
pub fn after_eight_writes() -> Flash {
  var flash = Flash(tiny, typical, 6)
  for turn in 0..8 { flash.write(turn % 6, [u8(turn + 1)]) }
  expect flash.elapsed() == 1600us
  flash
}

// Reads the first byte of every page.
pub fn values(edit flash: Flash) -> List<Int?> {
  var found = List<Int?>()
  for page in 0..flash.plan().capacity { found.push(flash.read(page).map(bytes => Int(bytes[0]))) }
  found
}

// Takes the chip and reopens it, which has to be within the bound, and to give the same plan.
pub fn restart(edit flash: Flash) {
  plan = flash.plan()
  start = flash.elapsed()
  var taken = flash.take_chip()
  expect taken.elapsed() == start
  flash = Flash.reopen(edit taken, plan.capacity)
  expect flash.plan() == plan and flash.elapsed() - start <= plan.max_reopening
}
