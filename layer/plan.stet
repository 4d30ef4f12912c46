// Works out how much cleaning each write has to carry, and so how long a write can take.
//
// The first write to a block starts the cleaning of another, the victim, whose live pages are
// copied in beside the incoming writes. The victim has to be erased by the time that the block
// fills, since it's the next one to be written. So a victim with `v` live pages leaves
// `pages_per_block - v` writes to share `v` copies and one erase.

import ./chip { Geometry, Timings }

// A number of pages that the caller can store.
pub type Capacity = Int where it >= 1

pub type Plan {
  pub readonly capacity: Capacity,
  // A block is cleaned only if it has at most this many live pages. There's always such a block.
  pub readonly max_live: Size,
  // The most pages that one write copies.
  pub readonly copies_per_write: Size,
  // The most pages that a write copies if it also erases a block.
  pub readonly copies_with_erase: Size,
  // No write takes longer than this.
  pub readonly max_delay: Duration,
}

pub type Refusal =
  // Holds the largest capacity that works on this chip, with this deadline.
  | too_little_spare(Capacity)
  // No capacity works. Holds the shortest deadline that this chip can meet.
  | deadline_too_short(Duration)

Refusal is Shown {
  fn text(self) -> Text {
    match self {
      :too_little_spare(largest) =>
        "too little spare room: the largest capacity that works is {largest}"
      :deadline_too_short(shortest) => "the deadline is too short: a write may need {shortest}"
    }
  }
}

// Returns the most pages that a chip can offer with no write taking longer than the deadline.
fn largest_capacity(geometry: Geometry, timings: Timings, deadline: Duration?) -> Capacity {
  limit = deadline else return (geometry.blocks - 1) * geometry.pages_per_block
  shortest = timings.program + timings.erase
  if limit < shortest { fail Refusal.deadline_too_short(shortest) }

  pages = geometry.pages_per_block
  copies_per_write = min((limit - timings.program) / timings.copy_time(), pages)
  copies_with_erase = min((limit - shortest) / timings.copy_time(), pages)

  // This is the largest `v` with `v <= (pages - v - 1) * copies_per_write + copies_with_erase`.
  max_live = ((pages - 1) * copies_per_write + copies_with_erase) / (copies_per_write + 1)
  (geometry.blocks - 1) * (max_live + 1)
}

// Returns the plan with the shortest delay, and the fewest copies that achieve it. A deadline only
// decides whether that plan is accepted.
pub fn Plan.new(
  geometry: Geometry,
  timings: Timings,
  capacity: Capacity,
  deadline: Duration? = none,
) -> Plan fails Refusal {
  largest = largest_capacity(geometry, timings, deadline)
  if capacity > largest { fail :too_little_spare(largest) }

  // The page that was just written is in the new block. The other blocks share the rest, and can't
  // all have more than the average.
  max_live = (capacity - 1) / (geometry.blocks - 1)
  writes = geometry.pages_per_block - max_live

  // Count the erase as the copies that would fit in its time, and share the work evenly. The write
  // that erases then gets only the copies that the earlier ones have no time for.
  share = (max_live + timings.erase / timings.copy_time()).ceil_div(writes)
  copies_with_erase = max(max_live - (writes - 1) * share, 0)
  copies_per_write = if writes == 1 {
    max_live
  } else {
    (max_live - copies_with_erase).ceil_div(writes - 1)
  }

  copying = timings.copy_time() * copies_per_write
  erasing = timings.copy_time() * copies_with_erase + timings.erase
  max_delay = timings.program + max(copying, erasing)
  Plan { capacity, max_live, copies_per_write, copies_with_erase, max_delay }
}
