import random
import ./layer/fixtures { quick_erase, small, tiny, typical }
import ./test/helpers { after_eight_writes, restart, values }

test "a page holds what was last written to it" {
  var flash = Flash(small, quick_erase, 8)
  expect flash.read(7) is none
  flash.write(7, "rain")
  flash.write(0, "hail")
  flash.write(7, "snow")
  expect flash.read(7) == "snow".bytes
  expect flash.read(0) == "hail".bytes
  expect flash.elapsed() == 11us
}

test "reading an unwritten page leaves the buffer alone" {
  var flash = Flash(small, quick_erase, 8), buffer = [u8(9); 4]
  expect not flash.read_into(0, edit buffer)
  expect buffer == [9; 4]
}

test "a read takes one chip read or no time, even midway through cleaning" {
  var flash = Flash(small, quick_erase, 8), buffer = [u8(0); 4]
  for page in 0..3 { flash.write(page, "rain") }
  for _ in 0..13 { flash.write(7, "fill") }

  // This write copies the first of three live pages, and leaves the others for later.
  expect flash.write(7, "fill") == 7us
  start = flash.elapsed()
  expect flash.read(5) is none and not flash.read_into(5, edit buffer)
  expect flash.elapsed() == start
  expect flash.read(1) == "rain".bytes and flash.read_into(2, edit buffer)
  expect flash.elapsed() == start + 2us

  // The two copies and the erase are still to do.
  for delay in [7us, 7us, 7us, 3us] { expect flash.write(7, "fill") == delay }
}

test "a bad request changes nothing and takes no time" {
  var flash = Flash(small, quick_erase, 8), buffer = [u8(0); 5]
  flash.write(0, "rain")
  page = each(-1, 8, Int.max_value())
  expect flash.write(page, "hail") fails :no_such_page(page)
  expect flash.read(page) fails :no_such_page(page)
  expect flash.read_into(page, edit buffer[..4]) fails :no_such_page(page)
  expect flash.write(0, "") fails :wrong_size(0)
  expect flash.write(0, "sleet") fails :wrong_size(5)
  expect flash.read_into(0, edit buffer) fails :wrong_size(5)
  expect flash.elapsed() == 3us
  expect flash.read(0) == "rain".bytes
}

expect "{BadRequest.no_such_page(8)}" == "page 8 is outside the capacity"
expect "{BadRequest.wrong_size(5)}" == "a buffer of 5 bytes isn't the size of a page"
expect Flash(small, quick_erase, 17) fails :too_little_spare(16)
expect Flash(small, quick_erase, 9, deadline: 7us) fails :too_little_spare(8)
expect Flash(small, quick_erase, 8, deadline: 7us).plan().max_delay == 7us

test "a write returns its own time, with the cleaning that it carried" {
  var flash = Flash(small, quick_erase, 16)
  for page in 0..16 { expect flash.write(page, "rain") == 3us }

  // The chip is as full as it can be, so this write has to copy seven pages and erase their block.
  expect flash.write(0, "hail") == 35us
  expect flash.plan().max_delay == 35us and flash.elapsed() == 83us
}

test "a write returns its own time as the clock stops, and after that" {
  var flash = Flash(small, quick_erase, 16)
  page_log.set_clock(edit flash.log, chip.clock_limit - each(0us, 1us, 60us))
  for page in 0..16 { expect flash.write(page, "rain") == 3us }
  expect flash.write(0, "hail") == 35us
  expect flash.elapsed() == chip.clock_limit
}

test "a cut comes on time even once the clock has stopped" {
  var flash = Flash(tiny, typical, 6)
  page_log.set_clock(edit flash.log, chip.clock_limit - each(0us, 100us))
  flash.cut_power(400us)
  flash.write(0, [1])
  flash.write(0, [2])
  expect flash.write(0, [3]) fails PowerLost {}
}

test "a plan or a new layer is offered a smaller capacity, if any meets its deadline" {
  expect Plan(tiny, typical, 8, 2200us) fails :too_little_spare(6)
  expect Flash(tiny, typical, 8, 2200us) fails :too_little_spare(6)
  expect Plan(tiny, typical, 8, 1ms) fails :deadline_too_short(2200us)
  expect Flash(tiny, typical, 8, 1ms) fails :deadline_too_short(2200us)
}

test "a discard returns its own time once the clock has stopped" {
  var flash = after_eight_writes()
  page_log.set_clock(edit flash.log, chip.clock_limit)
  expect flash.discard(4) == 650us and flash.elapsed() == chip.clock_limit
}

type Side = Int where 2 <= it <= 12

// Half the time there's no cut. Otherwise it comes at any time up to just after the limit.
fn some_cut(edit rng: random.Rng, limit: Duration) -> Duration? {
  if rng.below(2) == 0 { none } else { 1us * rng.below(limit.micros() + 2) }
}

test "any chip agrees with a plain list, through cuts in writes, discards and reopenings" (
  blocks: Side,
  pages_per_block: Side,
  timings: Timings,
  spare: u8,
  seed: u64,
) {
  geometry = Geometry { blocks, pages_per_block, page_size: 1 }
  largest = geometry.pages() - pages_per_block
  var flash = Flash(geometry, timings, largest - Int(spare) % largest), rng = random.new(seed)
  plan = flash.plan()
  var model = List<Int?>.filled(plan.capacity, none)
  percent_discarded = each(0, 40)
  for turn in 0..4 * geometry.pages() {
    page = rng.below(plan.capacity)
    value: Int? = if rng.below(100) < percent_discarded { none } else { turn % 256 }
    if rng.below(4) == 0 {
      flash.cut_power(1us * rng.below(plan.max_delay.micros() + 2))
    }

    start = flash.elapsed()
    is_done = {
      delay = if value is some(byte) { flash.write(page, [u8(byte)]) } else { flash.discard(page) }
      expect delay == flash.elapsed() - start
      expect (delay == 0s) == (value is none and model[page] is none)
      true
    } catch PowerLost(_) {
      false
    }

    expect flash.elapsed() - start <= plan.max_delay
    if is_done {
      model[page] = value
      continue
    }

    var taken = flash.take_chip()
    while taken.is_present() {
      reopening_start = taken.elapsed()
      cut_after = some_cut(edit rng, plan.max_reopening)
      flash = Flash.reopen(edit taken, plan.capacity, cut_after: cut_after) catch PowerLost(_) {
        continue
      }

      expect flash.elapsed() - reopening_start <= plan.max_reopening
    }

    // The call that was cut short may leave either value, and from now on the page has to keep it.
    var reader = copy flash
    restart(edit reader)
    found = values(edit reader)
    if found[page] == value { model[page] = value }
    expect found == model
  }

  restart(edit flash)
  expect values(edit flash) == model
}

test "any chip reopens with its pages after at most four refusals are followed" (
  blocks: Side,
  pages_per_block: Side,
  timings: Timings,
  seed: u64,
) {
  geometry = Geometry { blocks, pages_per_block, page_size: 1 }
  largest = geometry.pages() - pages_per_block
  var rng = random.new(seed)
  var flash = Flash(geometry, timings, 1 + rng.below(largest))
  for page in 0..flash.plan().capacity { flash.write(page, [u8(page)]) }
  expected = values(edit flash)

  // The deadlines that matter are on each side of some capacity's delay.
  delay = Plan(geometry, timings, 1 + rng.below(largest)).max_delay
  var deadline: Duration? = each(none, 0s, delay - 1us, delay)
  var capacity = each(1 + rng.below(largest), largest + 1)
  var taken = flash.take_chip(), refusals = 0
  while taken.is_present() {
    expect refusals <= 4
    flash = Flash.reopen(edit taken, capacity, deadline) catch failure {
      match failure {
        Refusal(:too_little_spare(offer)) => capacity = offer
        Refusal(:deadline_too_short(needed)) => deadline = needed
        OtherCapacity(other) => capacity = other.capacity
        PowerLost(cut) => fail cut
      }

      refusals += 1
      continue
    }
  }

  expect values(edit flash) == expected
}
