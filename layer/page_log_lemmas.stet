// What the log's proofs need to know about its queue. None of it is compiled.

part of page_log

// Whether a queue has just the blocks that could be cleaned next, once each.
spec fn are_candidates(queued: [Int], live: [u32], max_live: Int, open: Int, victim: Int) -> Bool {
  (every block in queued { 0 <= block < live.size })
    and queued.all_distinct(block => block)
    and every block in 0..live.size {
      queued.has(block) == (block != open and block != victim and live[block] <= max_live)
    }
}

// The open block is never queued, which leaves a slot free.
proof fn queue_has_room(log: PageLog) {
  claim log.candidates.size < log.candidates.capacity()

  pigeonhole_in_range(log.candidates.items(), block => block, 0, log.chip.geometry.blocks)
}
