// Discarding a page, with the power on and through cuts.

import steadyflash { Flash, Geometry, PowerLost }
import /layer/fixtures { tiny, typical }
import ./helpers { after_eight_writes, restart, values }

test "a discarded page reads as one that was never written" {
  var flash = after_eight_writes(), buffer = [u8(9)]
  delay = flash.discard(4)
  expect delay <= 2200us and flash.elapsed() == 1600us + delay
  expect flash.read(4) is none and not flash.read_into(4, edit buffer)
  expect buffer == [9] and flash.elapsed() == 1600us + delay
  expect values(edit flash) == [7, 8, 3, 4, none, 6]
}

test "a discarded page can be discarded again, and written with any value" {
  var flash = after_eight_writes()
  flash.discard(4)
  start = flash.elapsed()
  expect flash.discard(4) == 0s and flash.elapsed() == start
  flash.write(4, [0])
  expect flash.read(4) == [0]
  flash.discard(4)
  flash.write(4, [255])
  expect flash.read(4) == [255]
}

test "discarding a page that was never written changes nothing" {
  var flash = Flash(tiny, typical, 6)
  expect flash.discard(3) == 0s and flash.elapsed() == 0s
  for turn in 0..8 { expect flash.write(turn % 6, [u8(turn + 1)]) == 200us }
}

test "a page that's discarded midway through cleaning stays empty" {
  var flash = after_eight_writes()
  expect flash.write(4, [9]) == 650us
  expect flash.discard(2) <= 2200us
  expect values(edit flash)[2..] == [none, 4, 9, 6]
  for turn in 0..1000 {
    expect flash.write(turn % 2, [u8(turn % 256)]) <= 2200us
    expect values(edit flash)[2..] == [none, 4, 9, 6]
  }
}

test "a full chip keeps its delay through writes and discards" {
  var flash = Flash(tiny, typical, 8)
  for page in 0..8 { expect flash.write(page, [1]) <= 2875us }
  for turn in 1..=1000 {
    expect flash.discard(turn % 8) <= 2875us
    expect flash.write((turn + 5) % 8, [u8(turn % 256)]) <= 2875us
  }

  expect values(edit flash) == [none, 228, 229, 230, 231, 232, none, none]
}

test "a discard is refused for a bad page, and then for a lack of power" {
  var flash = after_eight_writes()
  page = each(6, -1, Int.max_value())
  expect flash.discard(page) fails :no_such_page(page)
  flash.cut_power()
  expect flash.discard(0) fails PowerLost {}
  expect flash.discard(page) fails :no_such_page(page)
  expect flash.elapsed() == 1600us
  restart(edit flash)
  expect values(edit flash) == [7, 8, 3, 4, 5, 6]
}

test "after a cut, a discard fails even if its page holds nothing" {
  var flash = Flash(tiny, typical, 6)
  flash.cut_power()
  expect flash.discard(0) fails PowerLost {}
}

test "a discard succeeds if its last copy begins before the cut" {
  var flash = after_eight_writes()
  flash.cut_power(426us)
  expect flash.discard(4) == 650us
}

test "a discard that's cut short fails, and has still emptied its page" {
  var flash = after_eight_writes()
  flash.cut_power(each(1us, 200us, 425us))
  expect flash.discard(4) fails PowerLost {}
  expect flash.discard(4) fails PowerLost {}
  restart(edit flash)
  expect values(edit flash) == [7, 8, 3, 4, none, 6]
}

test "a discard whose erase is spoiled fails, and has still emptied its page" {
  var flash = after_eight_writes()
  flash.write(4, [9])
  flash.cut_power(1ms)
  expect flash.discard(2) fails PowerLost {}
  expect flash.elapsed() == 3250us
  restart(edit flash)
  expect flash.elapsed() == 5550us
  expect values(edit flash) == [7, 8, none, 4, 9, 6]
}

test "a discard lives through cuts, whether or not the old value is still on the chip" {
  var flash = after_eight_writes()
  flash.discard(4)
  for _ in 0..each(0..12) { flash.write(0, [7]) }
  for _ in 0..2 {
    restart(edit flash)
    start = flash.elapsed()
    expect flash.read(4) is none and flash.discard(4) == 0s and flash.elapsed() == start
    expect values(edit flash) == [7, 8, 3, 4, none, 6]
  }

  flash.write(4, [0])
  restart(edit flash)
  expect values(edit flash) == [7, 8, 3, 4, 0, 6]
}

test "the smallest chip has one page, which can be overwritten, discarded and reopened" {
  geometry = Geometry { blocks: 2, pages_per_block: 1, page_size: 1 }
  expect Flash(geometry, typical, 2) fails :too_little_spare(1)
  var flash = Flash(geometry, typical, 1)
  plan = flash.plan()
  expect plan.max_delay == 2200us and plan.copies_per_write == 0 and plan.max_reopening == 2250us

  expect flash.write(0, [1]) == 200us
  expect flash.write(0, [2]) == 2200us
  expect flash.discard(0) == 2200us
  expect flash.discard(0) == 0s

  start = flash.elapsed()
  restart(edit flash)
  expect flash.elapsed() - start == 50us and flash.read(0) is none
}
