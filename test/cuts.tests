// When a cut comes, and what reads and writes do about it.

import steadyflash { Flash, PowerLost }
import /layer/fixtures { tiny, typical }
import ./helpers { after_eight_writes }

test "after a cut, reads and writes fail, but a bad request is named first" {
  var flash = after_eight_writes(), buffer = [u8(9); 2]
  flash.cut_power(each(0s, -1s))
  expect flash.read(0) fails PowerLost {}
  expect flash.read_into(0, edit buffer[..1]) fails PowerLost {}
  expect flash.write(0, [9]) fails PowerLost {}
  expect flash.write(6, [9]) fails :no_such_page(6)
  expect flash.read(6) fails :no_such_page(6)
  expect flash.write(0, buffer) fails :wrong_size(2)
  expect flash.read_into(0, edit buffer) fails :wrong_size(2)
  expect flash.elapsed() == 1600us and buffer == [9, 9]
}

test "after a cut, a read fails even if its page holds nothing" {
  var flash = Flash(tiny, typical, 6)
  flash.cut_power()
  expect flash.read(0) fails PowerLost {}
}

test "a write succeeds if its last copy begins before the cut" {
  var flash = after_eight_writes()
  flash.cut_power(426us)
  expect flash.write(4, [9]) == 650us
  expect flash.read(4) fails PowerLost {}
}

test "a write fails if one of its copies would begin at or after the cut" {
  var flash = after_eight_writes()
  (after, clock) = each((1us, 1800us), (200us, 1800us), (201us, 2025us), (425us, 2025us))
  flash.cut_power(after)
  expect flash.write(4, [9]) fails PowerLost {}
  expect flash.elapsed() == clock
}

test "a call on a page that holds nothing brings a waiting cut no nearer" {
  var flash = Flash(tiny, typical, 6)
  flash.write(0, [1])
  flash.cut_power(1us)
  expect flash.read(5) is none and flash.discard(5) == 0s
  expect flash.read(0) == [1] and flash.elapsed() == 225us
  expect flash.read(5) fails PowerLost {}
  expect flash.discard(5) fails PowerLost {}
}

test "a later cut replaces one that's waiting, but not one that has come" {
  var flash = Flash(tiny, typical, 6)
  flash.cut_power(each(1us, 1h))
  flash.cut_power(400us)
  flash.write(0, [1])
  flash.write(0, [2])
  flash.cut_power(1h)
  expect flash.write(0, [3]) fails PowerLost {}
}

expect "{PowerLost {}}" == "power was lost"
