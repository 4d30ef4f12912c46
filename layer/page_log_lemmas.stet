// What the log's proofs need to know about its queue and about reopening. None of it is compiled.

part of page_log

// Whether a queue has just the blocks that could be cleaned next, once each.
spec fn are_candidates(queued: [Int], live: [u32], max_live: Int, open: Int, victim: Int) -> Bool {
  (every block in queued { 0 <= block < live.size })
    and queued.all_distinct(block => block)
    and every block in 0..live.size {
      queued.has(block) == (block != open and block != victim and live[block] <= max_live)
    }
}

// The open block is never queued, which leaves a slot free.
proof fn queue_has_room(log: PageLog) {
  claim log.candidates.size < log.candidates.capacity()

  pigeonhole_in_range(log.candidates.items(), block => block, 0, log.chip.geometry.blocks)
}

// A survey finds the map that the log had when its power was cut.
proof fn survey_finds_same_pages(last: PageLog, chip: Chip, found: Survey, capacity: Int) {
  require chip.has_same_cells(last.chip), found.describes(chip, capacity)
  claim if capacity == last.plan.capacity {
    found.map.live == last.map.live
      and every page in 0..capacity { found.map.address_of(page) == last.map.address_of(page) }
  } else {
    (every page in 0..capacity { found.map.address_of(page) is none })
      and (every page in 0..last.plan.capacity { last.map.address_of(page) is none })
      and every count in found.map.live { count == 0 }
  }

  prove every address in 0..chip.geometry.pages() {
    chip.spare_at(address) == last.chip.spare_at(address)
  }

  if capacity == last.plan.capacity {
    addresses_decide_counts(found.map, last.map)
  } else {
    prove every block in 0..chip.geometry.blocks { found.map.live[block] == 0 } by {
      count_finds_pages(found.map, block)
    }
  }
}
