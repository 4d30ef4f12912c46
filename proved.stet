// Laws about several calls. This file is only here for its proofs, and users can't import it.

import ./steadyflash { Capacity, Geometry, Plan, Refusal, Timings }

fn refusal(
  geometry: Geometry,
  timings: Timings,
  capacity: Capacity,
  deadline: Duration?,
) -> Refusal? {
  _ = Plan(geometry, timings, capacity, deadline) catch reason { return reason }
  none
}

// The capacity that a refusal names works, and so do all smaller ones, but no larger one does.
pub proof fn refusal_names_the_largest(
  geometry: Geometry,
  timings: Timings,
  deadline: Duration?,
  asked: Capacity,
  retried: Capacity,
) {
  claim if refusal(geometry, timings, asked, deadline) is some(:too_little_spare(largest)) {
    (refusal(geometry, timings, retried, deadline) is none) == (retried <= largest)
  }
}
