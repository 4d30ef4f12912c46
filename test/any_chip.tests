// Tries the public calls on generated chips, with generated timings.

import random
import steadyflash { Flash, Geometry, OtherCapacity, Plan, PowerLost, Refusal, Timings }
import ./helpers { restart, values }

type Side = Int where 2 <= it <= 12

// Half the time there's no cut. Otherwise it comes at any time up to just after the limit.
fn some_cut(edit rng: random.Rng, limit: Duration) -> Duration? {
  if rng.below(2) == 0 { none } else { 1us * rng.below(limit.micros() + 2) }
}

test "any chip agrees with a plain list, through cuts in writes, discards and reopenings" (
  blocks: Side,
  pages_per_block: Side,
  timings: Timings,
  spare: u8,
  seed: u64,
) {
  geometry = Geometry { blocks, pages_per_block, page_size: 1 }
  largest = geometry.pages() - pages_per_block
  var flash = Flash(geometry, timings, largest - Int(spare) % largest), rng = random.new(seed)
  plan = flash.plan()
  var model = List<Int?>.filled(plan.capacity, none)
  percent_discarded = each(0, 40)
  for turn in 0..4 * geometry.pages() {
    page = rng.below(plan.capacity)
    value: Int? = if rng.below(100) < percent_discarded { none } else { turn % 256 }
    if rng.below(4) == 0 {
      flash.cut_power(1us * rng.below(plan.max_delay.micros() + 2))
    }

    start = flash.elapsed()
    is_done = {
      delay = if value is some(byte) { flash.write(page, [u8(byte)]) } else { flash.discard(page) }
      expect delay == flash.elapsed() - start
      expect (delay == 0s) == (value is none and model[page] is none)
      true
    } catch PowerLost(_) {
      false
    }

    expect flash.elapsed() - start <= plan.max_delay
    if is_done {
      model[page] = value
      continue
    }

    var taken = flash.take_chip()
    while taken.is_present() {
      reopening_start = taken.elapsed()
      cut_after = some_cut(edit rng, plan.max_reopening)
      flash = Flash.reopen(edit taken, plan.capacity, cut_after: cut_after) catch PowerLost(_) {
        continue
      }

      expect flash.elapsed() - reopening_start <= plan.max_reopening
    }

    // The call that was cut short may leave either value, and from now on the page has to keep it.
    var reader = copy flash
    restart(edit reader)
    found = values(edit reader)
    if found[page] == value { model[page] = value }
    expect found == model
  }

  restart(edit flash)
  expect values(edit flash) == model
}

test "any chip reopens with its pages after at most four refusals are followed" (
  blocks: Side,
  pages_per_block: Side,
  timings: Timings,
  seed: u64,
) {
  geometry = Geometry { blocks, pages_per_block, page_size: 1 }
  largest = geometry.pages() - pages_per_block
  var rng = random.new(seed)
  var flash = Flash(geometry, timings, 1 + rng.below(largest))
  for page in 0..flash.plan().capacity { flash.write(page, [u8(page)]) }
  expected = values(edit flash)

  // The deadlines that matter are on each side of some capacity's delay.
  delay = Plan(geometry, timings, 1 + rng.below(largest)).max_delay
  var deadline: Duration? = each(none, 0s, delay - 1us, delay)
  var capacity = each(1 + rng.below(largest), largest + 1)
  var taken = flash.take_chip(), refusals = 0
  while taken.is_present() {
    expect refusals <= 4
    flash = Flash.reopen(edit taken, capacity, deadline) catch failure {
      match failure {
        Refusal(:too_little_spare(offer)) => capacity = offer
        Refusal(:deadline_too_short(needed)) => deadline = needed
        OtherCapacity(other) => capacity = other.capacity
        PowerLost(cut) => fail cut
      }

      refusals += 1
      continue
    }
  }

  expect values(edit flash) == expected
}
