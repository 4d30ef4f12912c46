import ./fixtures { gigabit, quick_erase, tiny, typical }

fn pace_on_gigabit(capacity: Capacity) -> (Int, Int, Int, Duration) {
  plan = Plan(gigabit, typical, capacity)
  (plan.max_live, plan.copies_per_write, plan.copies_with_erase, plan.max_delay)
}

test pace_on_gigabit {
  1      => (0, 0, 0, 2200us)
  32_768 => (32, 2, 0, 2200us)
  57_288 => (55, 7, 0, 2200us)
  58_311 => (56, 8, 0, 2200us)
  58_312 => (57, 10, 0, 2450us)
  62_403 => (60, 17, 9, 4225us)
  65_472 => (63, 63, 63, 16_375us)
}

test "the reopening bound is a read of each page and one write's delay" {
  expect Plan(tiny, typical, 6).max_reopening == 2500us
  expect Plan(tiny, typical, 8).max_reopening == 3175us

  // The deadline is only for writes.
  expect Plan(gigabit, typical, 58_000, deadline: 2500us).max_reopening == 1_640_600us
}

test "a capacity that leaves less than a block spare is refused" {
  capacity = each(65_473, 65_536, Int.max_value())
  expect Plan(gigabit, typical, capacity) fails :too_little_spare(65_472)
}

expect "{Refusal.too_little_spare(12)}"
  == "too little spare room: the largest capacity that works is 12"

expect "{Refusal.deadline_too_short(2200us)}" == "the deadline is too short: a write may need 2.2ms"

test "a deadline has to allow for a program and an erase" {
  deadline = each(2199us, 0s, -1s)
  expect Plan(gigabit, typical, 1, deadline) fails :deadline_too_short(2200us)
}

test "a distant deadline still needs a spare block" {
  expect Plan(gigabit, typical, 65_473, 1us * (1 << 60)) fails :too_little_spare(65_472)
}

test "the delay is exact on the largest and slowest chip" {
  geometry = Geometry { blocks: 2, pages_per_block: 0x7fff_ffff, page_size: 1 }
  plan = Plan(geometry, Timings { read: 1m, program: 1m, erase: 1m }, 0x7fff_ffff)
  expect plan.max_delay.seconds() == 60 + 0x7fff_fffe * 120 + 60
  expect (plan.max_reopening - plan.max_delay).seconds() == 0xffff_fffe * 60
}

// Deals the pages to the blocks in turn, and then deals the emptiest block's copies one at a time,
// each to the write that has least to do.
fn delay_by_dealing(geometry: Geometry, timings: Timings, capacity: Capacity) -> Duration? {
  var live = List.filled(geometry.blocks - 1, 0)
  for page in 0..capacity - 1 { live[page % live.size] += 1 }
  copies = try live.min()

  var delays = List.filled(geometry.pages_per_block - copies, 0s)
  delays[0] += timings.erase
  for _ in 0..copies {
    delays[try delays.find_min_by(delay => delay)] += timings.read + timings.program
  }

  timings.program + (try delays.max())
}

fn each_small_geometry() -> Geometry {
  Geometry { blocks: each(2, 3, 5), pages_per_block: each(1, 2, 3, 7, 16), page_size: 1 }
}

// An erase may take less time than a copy, or a whole number of copies, or something in between.
fn each_timings() -> Timings {
  Timings { ..quick_erase, erase: each(1us, 4us, 7us, 8us, 13us, 100us) }
}

test "the delay is the shortest that any sharing of the work gives" {
  geometry = each_small_geometry()
  timings = each_timings()
  for capacity in 1..=geometry.pages() - geometry.pages_per_block {
    expect Plan(geometry, timings, capacity).max_delay
      == delay_by_dealing(geometry, timings, capacity)
  }
}

test "a refusal names the last capacity whose delay meets the deadline" {
  geometry = each_small_geometry()
  timings = each_timings()
  delays = List.filled_by(
    geometry.pages() - geometry.pages_per_block,
    at => Plan(geometry, timings, at + 1).max_delay,
  )
  for slack in 0..=64 {
    deadline = timings.program + timings.erase + 1us * slack
    largest = (try delays.find_last_where(delay => delay <= deadline)) + 1
    for capacity in 1..=largest {
      expect Plan(geometry, timings, capacity, deadline).max_delay <= deadline
    }

    expect Plan(geometry, timings, largest + 1, deadline) fails :too_little_spare(largest)
  }
}
