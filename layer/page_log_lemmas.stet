// What the log's proofs need to know about its queue and about reopening. None of it is compiled.

part of page_log

// Whether a queue has just the blocks that could be cleaned next, once each.
spec fn are_candidates(queued: [Int], live: [u32], max_live: Int, open: Int, victim: Int) -> Bool {
  (every block in queued { 0 <= block < live.size })
    and queued.all_distinct(block => block)
    and every block in 0..live.size {
      queued.has(block) == (block != open and block != victim and live[block] <= max_live)
    }
}

// The open block is never queued, which leaves a slot free.
proof fn queue_has_room(log: PageLog) {
  claim log.candidates.size < log.candidates.capacity()

  pigeonhole_in_range(log.candidates.items(), block => block, 0, log.nand.geometry.blocks)
}

// A survey finds the map that the log had when its power was cut.
proof fn survey_finds_same_pages(last: PageLog, nand: Nand, found: Tables, capacity: Int) {
  require nand.has_same_cells(last.nand), is_survey_of(found, nand, capacity)
  claim found.map.live == last.tables.map.live
  claim if capacity == last.plan.capacity {
    every page in 0..capacity {
      found.map.address_of(page) == last.tables.map.address_of(page)
    }
  } else {
    (every page in 0..capacity { found.map.address_of(page) is none })
      and (every page in 0..last.plan.capacity { last.tables.map.address_of(page) is none })
      and every count in found.map.live { count == 0 }
  }

  prove every address in 0..nand.geometry.pages() {
    nand.spare_at(address) == last.nand.spare_at(address)
  }

  if capacity == last.plan.capacity {
    addresses_decide_counts(found.map, last.tables.map)
  } else {
    prove every block in 0..nand.geometry.blocks {
      found.map.live[block] == 0 and last.tables.map.live[block] == 0
    } by {
      count_finds_pages(found.map, block)
      count_finds_pages(last.tables.map, block)
    }
  }
}

// Whether no block ranks below the first of these, or above the last.
spec fn are_ends(geometry: Geometry, rooms: [u32], live: [u32], first: Int, last: Int) -> Bool {
  rooms.size == live.size
    and 0 <= first < live.size
    and 0 <= last < live.size
    and every block in 0..live.size {
      rank(geometry, rooms[first], live[first])
        <= rank(geometry, rooms[block], live[block])
        <= rank(geometry, rooms[last], live[last])
    }
}

// The blocks that a reopening chooses are as good as those that the cut interrupted.
proof fn ends_are_within_a_step(last: PageLog, victim: Size, open: Size) {
  spec plan = last.plan
  spec live = last.tables.map.live

  require last.is_recoverable(), are_ends(last.nand.geometry, last.tables.rooms, live, victim, open)

  claim live[victim] <= plan.max_live
  claim keeps_up(
    last.tables.rooms[open] + 1,
    live[victim],
    plan.copies_per_write,
    plan.copies_with_erase,
  )
  claim every block, room in last.tables.rooms {
    block == open or room == 0 or last.is_blank(block)
  }

  if last.is_blank(victim) {
    count_finds_pages(last.tables.map, victim)
  } else {
    // No block is blank, so the old victim is among those that are ranked by their live pages.
    prove last.tables.rooms[last.victim] == 0 and live[victim] <= live[last.victim]

    // Only the old open block can have any room, and then it's ranked last.
    prove last.tables.rooms[open] == last.room()
  }
}
