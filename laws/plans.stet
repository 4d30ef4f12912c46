// Laws about which capacities and deadlines are accepted, and what a refusal names.

part of proved

fn refusal(
  geometry: Geometry,
  timings: Timings,
  capacity: Capacity,
  deadline: Duration?,
) -> Refusal? {
  _ = Plan(geometry, timings, capacity, deadline) catch reason { return reason }
  none
}

// The capacity that a refusal names works, and so do all smaller ones, but no larger one does.
pub proof fn refusal_names_the_largest(
  geometry: Geometry,
  timings: Timings,
  deadline: Duration?,
  asked: Capacity,
  retried: Capacity,
) {
  claim if refusal(geometry, timings, asked, deadline) is some(:too_little_spare(largest)) {
    (refusal(geometry, timings, retried, deadline) is none) == (retried <= largest)
  }
}

// A refusal blames the deadline only if no capacity would work with it. The one that it names is
// the shortest: any less is refused whatever the capacity, and that or any more works for a single
// page. It's the time for one program and one erase.
pub proof fn refusal_names_the_shortest(
  geometry: Geometry,
  timings: Timings,
  deadline: Duration?,
  asked: Capacity,
  retried: Capacity,
  retried_deadline: Duration,
) {
  claim if refusal(geometry, timings, asked, deadline) is some(:deadline_too_short(shortest)) {
    refusal(geometry, timings, retried, deadline) is not none
      and shortest == timings.program + timings.erase
      and if retried_deadline < shortest {
        refusal(geometry, timings, retried, retried_deadline) == :deadline_too_short(shortest)
      } else {
        refusal(geometry, timings, 1, retried_deadline) is none
      }
  }
}

// A deadline never changes the plan, and only refuses one whose delay is longer.
pub proof fn deadline_only_decides_acceptance(
  geometry: Geometry,
  timings: Timings,
  capacity: Capacity,
  deadline: Duration,
) {
  claim (Plan(geometry, timings, capacity, deadline) succeeds)
    == (Plan(geometry, timings, capacity) returns unhurried and unhurried.max_delay <= deadline)
  claim if Plan(geometry, timings, capacity, deadline) returns accepted {
    accepted == Plan(geometry, timings, capacity)
  }
}

// With no deadline, one spare block is both needed and enough.
pub proof fn one_spare_block_works(geometry: Geometry, timings: Timings, capacity: Capacity) {
  claim (refusal(geometry, timings, capacity, none) is none)
    == (geometry.pages() - capacity >= geometry.pages_per_block)
}

// A layer is refused exactly as its plan is.
pub fn refusal_of_flash(
  geometry: Geometry,
  timings: Timings,
  capacity: Capacity,
  deadline: Duration?,
) -> Refusal? {
  claim result == refusal(geometry, timings, capacity, deadline)

  _ = Flash(geometry, timings, capacity, deadline) catch reason { return reason }
  none
}
