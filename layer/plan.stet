// Works out how much cleaning each write has to carry, and so how long a write can take.
//
// The first write to a block starts the cleaning of another, the victim, whose live pages are
// copied in beside the incoming writes. The victim has to be erased by the time that the block
// fills, since it's the next one to be written. So a victim with `v` live pages leaves
// `pages_per_block - v` writes to share `v` copies and one erase.

part plan_lemmas

import ./nand { Geometry, Timings, max_pages }

// A number of pages that the caller can store.
pub type Capacity = Int where it >= 1

pub type Plan {
  pub readonly capacity: Capacity,
  // A block is cleaned only if it has at most this many live pages. There's always such a block.
  pub readonly max_live: Size,
  // The most pages that one write copies.
  pub readonly copies_per_write: Size,
  // The most pages that a write copies if it also erases a block.
  pub readonly copies_with_erase: Size,
  // No write takes longer than this.
  pub readonly max_delay: Duration,
  // No reopening takes longer than this.
  pub readonly max_reopening: Duration,
}

pub type Refusal =
  // Holds the largest capacity that works on this chip, with this deadline.
  | too_little_spare(Capacity)
  // Holds the shortest deadline that this chip can meet, with any capacity. For a reopening that
  // leaves a block spare, it's the shortest with the capacity that was asked for.
  | deadline_too_short(Duration)

Refusal is Shown {
  fn text(self) -> Text {
    match self {
      :too_little_spare(largest) =>
        "too little spare room: the largest capacity that works is {largest}"
      :deadline_too_short(shortest) => "the deadline is too short: a write may need {shortest}"
    }
  }
}

// Returns the most pages that a chip can offer with no write taking longer than the deadline.
fn largest_capacity(geometry: Geometry, timings: Timings, deadline: Duration?) -> Capacity {
  claim never panics
  claim fails == (deadline is some(given) and given < timings.program + timings.erase)
  claim if succeeds {
    result == (geometry.blocks - 1) * (most_live(geometry, timings, deadline) + 1)
  }

  limit = deadline else return (geometry.blocks - 1) * geometry.pages_per_block
  shortest = timings.program + timings.erase
  if limit < shortest { fail Refusal.deadline_too_short(shortest) }

  pages = geometry.pages_per_block
  copies_per_write = min((limit - timings.program) / timings.copy_time(), pages)
  copies_with_erase = min((limit - shortest) / timings.copy_time(), pages)

  // This is the largest `v` with `v <= (pages - v - 1) * copies_per_write + copies_with_erase`.
  max_live = ((pages - 1) * copies_per_write + copies_with_erase) / (copies_per_write + 1)

  // The lemma shows why that quotient is the limit.
  proof live_limit(pages, copies_per_write, copies_with_erase, 0)
  (geometry.blocks - 1) * (max_live + 1)
}

// Returns the plan with the shortest delay. A deadline only decides whether it's accepted.
pub fn Plan.new(
  geometry: Geometry,
  timings: Timings,
  capacity: Capacity,
  deadline: Duration? = none,
) -> Plan fails Refusal {
  claim never panics
  claim terminates
  claim if succeeds {
    result.capacity == capacity and result.suits(geometry, timings)
  }

  claim if succeeds { result.max_delay >= timings.program + timings.erase }
  claim if succeeds and deadline is some(limit) { result.max_delay <= limit }
  claim if succeeds {
    result.max_reopening.micros()
      == geometry.pages() * timings.read.micros() + result.max_delay.micros()
  }

  // No other plan would have worked where this refuses, or been quicker where it doesn't.
  claim every other: Plan {
    if other.capacity == capacity and other.suits(geometry, timings) {
      if succeeds {
        result.max_delay <= other.max_delay
      } else {
        deadline is some(limit) and other.max_delay > limit
      }
    }
  } by {
    if succeeds and other.capacity == capacity and other.suits(geometry, timings) {
      pace_suits_emptier_victim(geometry, timings, other, result.max_live)
    }
  }

  largest = largest_capacity(geometry, timings, deadline)
  prove every other: Plan {
    if other.suits(geometry, timings) and other.capacity > largest {
      deadline is some(limit) and other.max_delay > limit
    }
  } by {
    is_within_largest(geometry, timings, deadline, other)
  }

  if capacity > largest { fail :too_little_spare(largest) }

  // The page that was just written is in the new block. The other blocks share the rest, and can't
  // all have more than the average.
  max_live = (capacity - 1) / (geometry.blocks - 1)
  proof deadline_pace_works(geometry, timings, deadline, max_live)
  (copies_per_write, copies_with_erase) =
    share_cleaning(timings, geometry.pages_per_block, max_live)
  max_delay = write_delay(timings, copies_per_write, copies_with_erase)

  // A reopening looks at every page, and then finishes the write that the cut may have stopped.
  max_reopening = timings.read * geometry.pages() + max_delay
  Plan { capacity, max_live, copies_per_write, copies_with_erase, max_delay, max_reopening }
}

// Like `Plan.new`, but blames the deadline whenever a longer one would do. A chip that has been
// written only reopens with its own capacity, so offering a smaller one wouldn't help.
pub fn plan_reopening(
  geometry: Geometry,
  timings: Timings,
  capacity: Capacity,
  deadline: Duration?,
) -> Plan fails Refusal {
  claim never panics
  claim terminates
  claim succeeds == (Plan(geometry, timings, capacity, deadline) succeeds)
  claim if succeeds { result == Plan(geometry, timings, capacity, deadline) }
  claim if fails Refusal(reason) {
    is_reopening_refusal(reason, geometry, timings, capacity, deadline)
  }

  Plan(geometry, timings, capacity, deadline) catch refusal {
    unhurried = Plan(geometry, timings, capacity) catch _ { fail refusal }
    fail :deadline_too_short(unhurried.max_delay)
  }
}

// Shares the cleaning of a victim with `live` pages among the writes that fill the rest of `room`.
// Returns the most copies in any write, and the most in the one that erases.
fn share_cleaning(timings: Timings, room: Size, live: Size) -> (Size, Size) {
  proved require live < room
  claim never panics
  claim keeps_up(room, live, result.0, result.1) and result.0 <= live
  claim is_quickest(timings, room, live, result.0, result.1)

  // Count the erase as the copies that would fit in its time, and share the work evenly. The write
  // that erases then gets only the copies that the earlier ones have no time for.
  writes = room - live
  share = (live + timings.erase / timings.copy_time()).ceil_div(writes)
  with_erase = max(live - (writes - 1) * share, 0)
  per_write = if writes == 1 { live } else { (live - with_erase).ceil_div(writes - 1) }
  proof even_sharing_is_best(timings, live, writes, share, per_write, with_erase)
  (per_write, with_erase)
}

// Returns the time for one program, and the longer of the two kinds of cleaning.
fn write_delay(timings: Timings, per_write: Size, with_erase: Size) -> Duration {
  proved require with_erase <= per_write <= max_pages
  claim result.micros() == delay_micros(timings, per_write, with_erase)

  copying = timings.copy_time() * per_write
  erasing = timings.copy_time() * with_erase + timings.erase
  timings.program + max(copying, erasing)
}

// Whether a plan's numbers are enough for its capacity on a chip, and its delay is what they cost.
pub spec fn Plan.suits(self, geometry: Geometry, timings: Timings) -> Bool {
  @capacity <= (geometry.blocks - 1) * (@max_live + 1)
    and keeps_up(geometry.pages_per_block, @max_live, @copies_per_write, @copies_with_erase)
    and @max_delay.micros() == delay_micros(timings, @copies_per_write, @copies_with_erase)
}

// Whether this is the plan that its capacity gets with no deadline. It's opaque to keep the plan's
// arithmetic out of the proofs that only pass a plan along.
pub spec fn follows_from_capacity(plan: Plan, geometry: Geometry, timings: Timings) -> Bool {
  opaque

  Plan(geometry, timings, plan.capacity) returns unhurried and unhurried == plan
}

// Whether this is the right reason to refuse a reopening. If the capacity works with no deadline,
// that names its delay, and otherwise it's a new layer's.
pub spec fn is_reopening_refusal(
  reason: Refusal,
  geometry: Geometry,
  timings: Timings,
  capacity: Capacity,
  deadline: Duration?,
) -> Bool {
  if Plan(geometry, timings, capacity) returns unhurried {
    deadline is some(limit)
      and limit < unhurried.max_delay
      and reason == :deadline_too_short(unhurried.max_delay)
  } else {
    Plan(geometry, timings, capacity, deadline) fails Refusal(same) and same == reason
  }
}

// Whether a victim with `live` pages is erased before its copies and the writes overfill `room`.
pub spec fn keeps_up(room: Int, live: Int, per_write: Int, with_erase: Int) -> Bool {
  0 <= with_erase <= per_write
    and 0 <= live < room
    and live <= (room - live - 1) * per_write + with_erase
}

pub spec fn delay_micros(timings: Timings, per_write: Int, with_erase: Int) -> Int {
  copy_time = timings.read.micros() + timings.program.micros()
  timings.program.micros()
    + max(per_write * copy_time, with_erase * copy_time + timings.erase.micros())
}
