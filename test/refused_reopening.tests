// Which capacities and deadlines a reopening refuses, and where following its refusals leads.

import steadyflash { Capacity, Chip, Flash, Geometry, OtherCapacity, Plan, PowerLost }
import /layer/fixtures { gigabit, tiny, typical }
import ./helpers { after_eight_writes, values }

// Returns the chip from a new layer that has had 1 written to page 0.
fn written_chip(geometry: Geometry, capacity: Capacity) -> Chip {
  var flash = Flash(geometry, typical, capacity)
  flash.write(0, [1])
  flash.take_chip()
}

test "a reopening is refused if a new layer would be, and then for another capacity" {
  var flash = after_eight_writes()
  var taken = flash.take_chip()
  expect Flash.reopen(edit taken, 9, cut_after: 0s) fails :too_little_spare(8)
  expect Flash.reopen(edit taken, each(5, 6), deadline: 2ms) fails :deadline_too_short(2200us)
  expect taken.elapsed() == 1600us
  expect Flash.reopen(edit taken, each(5, 7), cut_after: 50us) fails OtherCapacity { capacity: 6 }
  expect taken.elapsed() == 1625us
  flash = Flash.reopen(edit taken, 6)
  expect values(edit flash) == [7, 8, 3, 4, 5, 6]
}

test "a reopening with too short a deadline is told its capacity's delay, before any cut" {
  var taken = written_chip(tiny, 8)
  for deadline in [2200us, 2874us, 1ms, 0s, -1s] {
    expect Flash.reopen(edit taken, 8, deadline) fails :deadline_too_short(2875us)
  }

  expect Flash.reopen(edit taken, 8, 2200us, cut_after: 0s) fails :deadline_too_short(2875us)
  expect taken.elapsed() == 200us
  var flash = Flash.reopen(edit taken, 8, 2875us)
  expect flash.read(0) == [1]
}

test "a reopening is refused for its deadline even if the chip is blank" {
  var flash = Flash(tiny, typical, 8)
  var taken = flash.take_chip()
  expect Flash.reopen(edit taken, 7, 2200us) fails :deadline_too_short(2875us)
  expect Flash.reopen(edit taken, 6, 2200us).plan().capacity == 6
}

test "a large chip reopens with the deadline that its refusal names" {
  var taken = written_chip(Geometry { ..gigabit, page_size: 1 }, 62_403)
  expect Flash.reopen(edit taken, 62_403, 2500us) fails :deadline_too_short(4225us)
  var flash = Flash.reopen(edit taken, 62_403, 4225us)
  expect flash.read(0) == [1]
}

test "a deadline is refused before another capacity is" {
  var taken = written_chip(tiny, 6)
  expect Flash.reopen(edit taken, 8, 2200us) fails :deadline_too_short(2875us)
  expect taken.elapsed() == 200us
  expect Flash.reopen(edit taken, 8, 2875us) fails OtherCapacity { capacity: 6 }
}

test "a cut that comes before another capacity is found is reported as lost power" {
  var flash = after_eight_writes()
  flash.write(4, [9])
  flash.write(2, [10])
  var taken = flash.take_chip()
  expect taken.elapsed() == 4450us

  // The first block is blank, so it's the fifth read that finds the capacity.
  expect Flash.reopen(edit taken, 5, cut_after: 100us) fails PowerLost {}
  expect taken.elapsed() == 4550us
  expect Flash.reopen(edit taken, 5, cut_after: 101us) fails OtherCapacity { capacity: 6 }
  expect taken.elapsed() == 4675us
  flash = Flash.reopen(edit taken, 6)
  expect flash.elapsed() == 4975us
  expect values(edit flash) == [7, 8, 10, 4, 9, 6]
}

test "a chip that was never written takes any capacity" {
  var flash = Flash(tiny, typical, 6)
  flash.cut_power()
  expect flash.write(0, [1]) fails PowerLost {}
  expect flash.elapsed() == 0s
  var taken = flash.take_chip()
  flash = Flash.reopen(edit taken, 8)
  expect flash.plan() == Plan(tiny, typical, 8)
  expect values(edit flash) == [none; 8]

  // Reopening it didn't write it either.
  taken = flash.take_chip()
  expect Flash.reopen(edit taken, 1).plan().capacity == 1
}

test "a chip keeps its capacity once every page is discarded, but a discard doesn't give it one" {
  var flash = Flash(tiny, typical, 6)
  flash.discard(0)
  var taken = flash.take_chip()
  flash = Flash.reopen(edit taken, 8)
  for _ in 0..each(1, 20) {
    flash.write(0, [1])
    flash.discard(0)
  }

  taken = flash.take_chip()
  expect Flash.reopen(edit taken, 6) fails OtherCapacity { capacity: 8 }
  flash = Flash.reopen(edit taken, 8)
  expect values(edit flash) == [none; 8]
}

test "the longest run of refusals ends with the chip's pages" {
  var taken = written_chip(tiny, 8)
  expect Flash.reopen(edit taken, 9, 1ms) fails :deadline_too_short(2200us)
  expect Flash.reopen(edit taken, 9, 2200us) fails :too_little_spare(6)
  expect Flash.reopen(edit taken, 6, 2200us) fails OtherCapacity { capacity: 8 }
  expect Flash.reopen(edit taken, 8, 2200us) fails :deadline_too_short(2875us)
  var flash = Flash.reopen(edit taken, 8, 2875us)
  expect flash.read(0) == [1]
}
