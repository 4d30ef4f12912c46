// Taking the chip and reopening it, wherever the cut fell.

import steadyflash { Flash, Geometry, PowerLost }
import /layer/fixtures { gigabit, tiny, typical }
import ./helpers { after_eight_writes, restart, values }

fn with_spoiled_block() -> Flash {
  var flash = after_eight_writes()
  expect flash.write(4, [9]) == 650us
  flash.cut_power(1ms)
  expect flash.write(2, [10]) fails PowerLost {}
  expect flash.elapsed() == 3250us
  flash
}

test "a reopened chip has its pages" {
  var flash = after_eight_writes()
  flash.cut_power(each(0s, 1us))
  restart(edit flash)
  expect flash.elapsed() == 1600us + 25us * 12
  expect values(edit flash) == [7, 8, 3, 4, 5, 6]
}

test "taking the chip cuts the power, and reopening moves the chip into the new layer" {
  var flash = after_eight_writes()
  var taken = flash.take_chip()
  flash.cut_power(1h)
  expect flash.write(0, [9]) fails PowerLost {}
  expect flash.read(0) fails PowerLost {}
  expect flash.elapsed() == 1600us and not flash.has_chip() and taken.is_present()

  var reopened = Flash.reopen(edit taken, 6)
  expect reopened.has_chip() and not taken.is_present()
  expect values(edit reopened) == [7, 8, 3, 4, 5, 6]
}

test "the deadline doesn't apply to the reopening itself" {
  geometry = Geometry { ..gigabit, page_size: 1 }
  var flash = Flash(geometry, typical, 58_000, deadline: 2500us)
  flash.write(57_999, [1])
  var taken = flash.take_chip()
  flash = Flash.reopen(edit taken, 58_000, deadline: 2500us)
  expect flash.elapsed() == 200us + 1_638_400us and flash.read(57_999) == [1]
}

test "a write that's cut between its copies stays as the first reopening found it" {
  var flash = after_eight_writes()
  flash.cut_power(300us)
  expect flash.write(4, [9]) fails PowerLost {}
  expect flash.elapsed() == 2025us
  for _ in 0..2 {
    restart(edit flash)
    expect values(edit flash) == [7, 8, 3, 4, 9, 6]
  }
}

test "a layer keeps its delay after a spoiled erase" {
  var flash = with_spoiled_block()
  restart(edit flash)
  expect values(edit flash) == [7, 8, 10, 4, 9, 6]
  for turn in 0..1000 { expect flash.write(turn * turn % 7 % 6, [0]) <= 2200us }
}

test "a write whose erase ends at the cut succeeds" {
  var flash = after_eight_writes()
  flash.write(4, [9])
  flash.cut_power(2200us)
  expect flash.write(2, [10]) == 2200us
  expect flash.read(2) fails PowerLost {}
  restart(edit flash)
  expect values(edit flash) == [7, 8, 10, 4, 9, 6]
}

test "a full chip lives through a cut at any point of a write" {
  var flash = Flash(tiny, typical, 8)
  for page in 0..8 { flash.write(page, [0]) }
  expect flash.plan().max_delay == 2875us and flash.plan().max_reopening == 3175us

  var expected = values(edit flash)
  stride = each(0, 1, 3)
  for turn in 1..=200 {
    page = turn * stride % 8
    flash.cut_power(15us * turn)
    if 15us * turn < 2875us {
      expect flash.write(page, [u8(turn)]) fails PowerLost {}
    } else {
      expect flash.write(page, [u8(turn)]) == 2875us
    }

    // Its program began before the cut, so the page has its new value either way.
    expected[page] = turn
    restart(edit flash)
    expect values(edit flash) == expected
  }
}

test "a reopening can be cut any number of times" {
  var flash = with_spoiled_block()
  var taken = flash.take_chip()

  // It needs twelve reads and an erase. Each of these cuts falls between two reads, or in the
  // erase.
  for tries in 0..23 {
    start = taken.elapsed()
    expect Flash.reopen(edit taken, 6, cut_after: 100us * tries) fails PowerLost {}
    expect taken.elapsed() == start + 100us * tries
  }

  flash = Flash.reopen(edit taken, 6, cut_after: 2300us)
  restart(edit flash)
  expect values(edit flash) == [7, 8, 10, 4, 9, 6]
}

test "a cut that a reopening outruns is still waiting afterward" {
  var flash = after_eight_writes()
  var taken = flash.take_chip()
  flash = Flash.reopen(edit taken, 6, cut_after: 25us * 13)
  expect flash.read(0) == [7]
  expect flash.read(0) fails PowerLost {}
}
