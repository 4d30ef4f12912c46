// Making a layer, and reading and writing with the power on. The tests of a stopped clock are here
// too, since they set a private field. The other tests of the public calls are in test/.

import ./layer/fixtures { quick_erase, small, tiny, typical }
import ./test/helpers { after_eight_writes }

expect Flash(small, quick_erase, 17) fails :too_little_spare(16)
expect Flash(small, quick_erase, 9, deadline: 7us) fails :too_little_spare(8)
expect Flash(small, quick_erase, 8, deadline: 7us).plan().max_delay == 7us

test "a plan or a new layer is offered a smaller capacity, if any meets its deadline" {
  expect Plan(tiny, typical, 8, 2200us) fails :too_little_spare(6)
  expect Flash(tiny, typical, 8, 2200us) fails :too_little_spare(6)
  expect Plan(tiny, typical, 8, 1ms) fails :deadline_too_short(2200us)
  expect Flash(tiny, typical, 8, 1ms) fails :deadline_too_short(2200us)
}

test "a page holds what was last written to it" {
  var flash = Flash(small, quick_erase, 8)
  expect flash.read(7) is none
  flash.write(7, "rain")
  flash.write(0, "hail")
  flash.write(7, "snow")
  expect flash.read(7) == "snow".bytes
  expect flash.read(0) == "hail".bytes
  expect flash.elapsed() == 11us
}

test "a write returns its own time, with the cleaning that it carried" {
  var flash = Flash(small, quick_erase, 16)
  for page in 0..16 { expect flash.write(page, "rain") == 3us }

  // The chip is as full as it can be, so this write has to copy seven pages and erase their block.
  expect flash.write(0, "hail") == 35us
  expect flash.plan().max_delay == 35us and flash.elapsed() == 83us
}

test "reading an unwritten page leaves the buffer alone" {
  var flash = Flash(small, quick_erase, 8), buffer = [u8(9); 4]
  expect not flash.read_into(0, edit buffer)
  expect buffer == [9; 4]
}

test "a read takes one chip read or no time, even midway through cleaning" {
  var flash = Flash(small, quick_erase, 8), buffer = [u8(0); 4]
  for page in 0..3 { flash.write(page, "rain") }
  for _ in 0..13 { flash.write(7, "fill") }

  // This write copies the first of three live pages, and leaves the others for later.
  expect flash.write(7, "fill") == 7us
  start = flash.elapsed()
  expect flash.read(5) is none and not flash.read_into(5, edit buffer)
  expect flash.elapsed() == start
  expect flash.read(1) == "rain".bytes and flash.read_into(2, edit buffer)
  expect flash.elapsed() == start + 2us

  // The two copies and the erase are still to do.
  for delay in [7us, 7us, 7us, 3us] { expect flash.write(7, "fill") == delay }
}

test "a bad request changes nothing and takes no time" {
  var flash = Flash(small, quick_erase, 8), buffer = [u8(0); 5]
  flash.write(0, "rain")
  page = each(-1, 8, Int.max_value())
  expect flash.write(page, "hail") fails :no_such_page(page)
  expect flash.read(page) fails :no_such_page(page)
  expect flash.read_into(page, edit buffer[..4]) fails :no_such_page(page)
  expect flash.write(0, "") fails :wrong_size(0)
  expect flash.write(0, "sleet") fails :wrong_size(5)
  expect flash.read_into(0, edit buffer) fails :wrong_size(5)
  expect flash.elapsed() == 3us
  expect flash.read(0) == "rain".bytes
}

test "a bad page is named before a bad size" {
  var flash = after_eight_writes(), empty = List<u8>()
  expect flash.write(6, [9, 9]) fails :no_such_page(6)
  expect flash.read_into(-1, edit empty) fails :no_such_page(-1)
  expect flash.elapsed() == 1600us
}

expect "{BadRequest.no_such_page(8)}" == "page 8 is outside the capacity"
expect "{BadRequest.wrong_size(5)}" == "a buffer of 5 bytes isn't the size of a page"

test "a write returns its own time as the clock stops, and after that" {
  var flash = Flash(small, quick_erase, 16)
  page_log.set_clock(edit flash.log, nand.clock_limit - each(0us, 1us, 60us))
  for page in 0..16 { expect flash.write(page, "rain") == 3us }
  expect flash.write(0, "hail") == 35us
  expect flash.elapsed() == nand.clock_limit
}

test "a discard returns its own time once the clock has stopped" {
  var flash = after_eight_writes()
  page_log.set_clock(edit flash.log, nand.clock_limit)
  expect flash.discard(4) == 650us and flash.elapsed() == nand.clock_limit
}

test "a cut comes on time even once the clock has stopped" {
  var flash = Flash(tiny, typical, 6)
  page_log.set_clock(edit flash.log, nand.clock_limit - each(0us, 100us))
  flash.cut_power(400us)
  flash.write(0, [1])
  flash.write(0, [2])
  expect flash.write(0, [3]) fails PowerLost {}
}
