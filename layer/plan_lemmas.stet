// The arithmetic behind the plan's claims. None of it is compiled.

part of plan

// How many copies a write can fit into the deadline, beside other work that takes `other_micros`.
spec fn copies_within(
  geometry: Geometry,
  timings: Timings,
  deadline: Duration?,
  other_micros: Int,
) -> Int {
  limit = deadline else return geometry.pages_per_block
  time = limit.micros() - timings.program.micros() - other_micros
  min(time / timings.copy_time().micros(), geometry.pages_per_block)
}

// The most live pages that a victim can have if every write does all that the deadline allows.
spec fn most_live(geometry: Geometry, timings: Timings, deadline: Duration?) -> Int {
  per_write = max(copies_within(geometry, timings, deadline, 0), 0)
  with_erase = copies_within(geometry, timings, deadline, timings.erase.micros())
  ((geometry.pages_per_block - 1) * per_write + with_erase) / (per_write + 1)
}

// Says why `largest_capacity` divides as it does: cleaning keeps up just as far as that quotient.
proof fn live_limit(room: Int, per_write: Int, with_erase: Int, live: Int) {
  require room >= 1, 0 <= with_erase <= per_write, live >= 0

  spec most = ((room - 1) * per_write + with_erase) / (per_write + 1)
  claim 0 <= most < room
  claim keeps_up(room, live, per_write, with_erase) == (live <= most)
}

proof fn deadline_pace_works(geometry: Geometry, timings: Timings, deadline: Duration?, live: Int) {
  require if deadline is some(limit) { limit >= timings.program + timings.erase }
  require 0 <= live <= most_live(geometry, timings, deadline)

  spec per_write = copies_within(geometry, timings, deadline, 0)
  spec with_erase = copies_within(geometry, timings, deadline, timings.erase.micros())
  claim keeps_up(geometry.pages_per_block, live, per_write, with_erase)
  claim if deadline is some(limit) {
    delay_micros(timings, per_write, with_erase) <= limit.micros()
  }
}

// Whether no other numbers of copies would keep up with a shorter delay.
spec fn is_quickest(
  timings: Timings,
  room: Int,
  live: Int,
  per_write: Int,
  with_erase: Int,
) -> Bool {
  every other_per_write: Int, other_with_erase: Int {
    if keeps_up(room, live, other_per_write, other_with_erase) {
      delay_micros(timings, per_write, with_erase)
        <= delay_micros(timings, other_per_write, other_with_erase)
    }
  }
}

// It's enough that no write has more than an even share, and the erasing one has just what's left.
proof fn even_sharing_is_best(
  timings: Timings,
  live: Int,
  writes: Int,
  share: Int,
  per_write: Int,
  with_erase: Int,
) {
  spec erase_copies = timings.erase / timings.copy_time()

  require (share - 1) * writes < live + erase_copies <= share * writes
  require per_write <= share, with_erase == max(live - (writes - 1) * share, 0)

  claim is_quickest(timings, live + writes, live, per_write, with_erase)

  copy_time = timings.copy_time().micros()
  prove every other_per_write: Int, other_with_erase: Int {
    if keeps_up(live + writes, live, other_per_write, other_with_erase) {
      delay_micros(timings, per_write, with_erase)
        <= delay_micros(timings, other_per_write, other_with_erase)
    }
  } by {
    other_share = max(other_per_write, other_with_erase + erase_copies)

    // However the work is shared, the busiest write has at least an even share.
    prove share <= other_share
    mul_monotonic(per_write, other_share, copy_time)
    if with_erase > other_with_erase {
      mul_monotonic(with_erase + erase_copies + 1, other_per_write, copy_time)
    }
  }
}

// No plan that meets a deadline has more capacity than `largest_capacity` returns.
proof fn is_within_largest(geometry: Geometry, timings: Timings, deadline: Duration?, plan: Plan) {
  require plan.suits(geometry, timings)

  spec is_in_time = if deadline is some(limit) { plan.max_delay <= limit }
  claim plan.max_delay >= timings.program + timings.erase
  claim if is_in_time {
    plan.capacity <= (geometry.blocks - 1) * (most_live(geometry, timings, deadline) + 1)
  }

  copy_time = timings.copy_time().micros()
  if not is_in_time { return }
  pages = geometry.pages_per_block
  per_write = copies_within(geometry, timings, deadline, 0)
  with_erase = copies_within(geometry, timings, deadline, timings.erase.micros())
  if deadline is some(limit) {
    time = limit.micros() - timings.program.micros()

    // Each kind of write fits in the deadline, so it has no more copies than the deadline allows.
    quotient_bound(time, copy_time, plan.copies_per_write)
    quotient_bound(time - timings.erase.micros(), copy_time, plan.copies_with_erase)
  }

  prove keeps_up(pages, plan.max_live, per_write, with_erase)
}

// A plan may allow for fuller victims than its capacity needs. It keeps up with emptier ones too.
proof fn pace_suits_emptier_victim(geometry: Geometry, timings: Timings, plan: Plan, live: Int) {
  require plan.suits(geometry, timings), 0 <= live, live * (geometry.blocks - 1) < plan.capacity
  claim keeps_up(geometry.pages_per_block, live, plan.copies_per_write, plan.copies_with_erase)
}

// Whatever deadline a plan was accepted with, its capacity alone gives the same one.
pub proof fn deadline_leaves_plan_alone(
  geometry: Geometry,
  timings: Timings,
  capacity: Capacity,
  deadline: Duration?,
) {
  claim if Plan(geometry, timings, capacity, deadline) returns accepted {
    follows_from_capacity(accepted, geometry, timings)
  }
}
