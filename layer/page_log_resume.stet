// Rebuilds a log after a cut, from what a survey found on the chip.
//
// A cut can leave the cleaning one step behind, and no more, since a copy that's made is never
// lost. So a reopening catches up by taking one step.

part of page_log

// Returns the log for a chip that has just been surveyed. Its cleaning has to advance before any
// write. `last` is the log that the cut ended, which only the proofs can see.
pub fn PageLog.resume(
  take nand: Nand,
  plan: Plan,
  take tables: Tables,
  last: ProofOnly<PageLog>,
) -> PageLog {
  proved require nand.has_same_cells(last.nand), last.is_recoverable()
  proved require plan.suits(nand.geometry, nand.timings), is_survey_of(tables, nand, plan.capacity)
  proved require if plan.capacity == last.plan.capacity { plan == last.plan }
  claim never panics
  claim result.plan == plan and identical(result.nand, nand) and result.is_within_a_step()
  claim every page: Int { result.contents(page) == last.contents(page) }
  claim result.is_written() == last.is_written()
  claim if last.is_written() { result.plan == last.plan }

  proof survey_finds_same_pages(last, nand, tables, plan.capacity)
  geometry = nand.geometry

  // The emptiest block is at least as quick to clean as the victim that the cut interrupted. Only
  // the open block can be partly filled, and if none is, a full one can stand in for it.
  blocks = ranked_blocks(geometry, tables.rooms, tables.map.live)
  victim = blocks[0]
  open = blocks[blocks.size - 1]
  prove tables.rooms == last.tables.rooms and tables.map.live == last.tables.map.live
  proof ends_are_within_a_step(last, victim, open)

  var candidates = BlockQueue(u32(geometry.blocks))
  for at in 1..blocks.size - 1 {
    invariant candidates.capacity() == geometry.blocks and candidates.size < at
    invariant candidates.items().all_distinct(block => block)
    invariant every block in candidates.items() { 0 <= block < geometry.blocks }
    invariant every place, block in blocks {
      candidates.items().has(block) == (0 < place < at and tables.map.live[block] <= plan.max_live)
    }

    if tables.map.live[blocks[at]] <= plan.max_live { candidates.push(blocks[at]) }
  }

  cursor = victim * geometry.pages_per_block
  PageLog { plan, nand, tables, open, victim, cursor, candidates }
}

fn ranked_blocks(geometry: Geometry, rooms: [u32], live: [u32]) -> List<Int> {
  proved require rooms.size == geometry.blocks, live.size == geometry.blocks
  claim never panics
  claim result.size == geometry.blocks and result.all_distinct(block => block)
  claim every block in result { 0 <= block < geometry.blocks }
  claim every block in 0..geometry.blocks { result.has(block) }
  claim are_ends(geometry, rooms, live, result[0], result[result.size - 1])

  var blocks = List<Int>.filled_by(geometry.blocks, block => block)
  blocks.sort_by_int(block => rank(geometry, rooms[block], live[block]))
  blocks
}

// Blank blocks come first, then full or spoiled ones from the emptiest, then a partly filled one.
fn rank(geometry: Geometry, room: u32, live: u32) -> Int {
  if room == geometry.pages_per_block { -1 } else if room == 0 { live } else { Int.max_value() }
}
