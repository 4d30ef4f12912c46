// Appends pages to the chip, and cleans up behind them.
//
// Each write goes to the next page of the open block, and then does a small step of cleaning
// another block, the victim. The plan makes those steps just large enough for the victim to be
// erased by the time that the open block is full.

import ./block_queue { BlockQueue }
import ./chip { Chip, Geometry, Timings }
import ./page_map { PageMap }
import ./plan { Plan }

pub type PageLog {
  pub readonly plan: Plan,
  pub readonly chip: Chip,
  map: PageMap,
  // The block that writes and copies go to.
  open: Size,
  // The block to open next. It's chosen after the first write to `open`, and equals it until then.
  victim: Size,
  // The victim has no live page before this address.
  cursor: Size = 0,
  // All the other blocks with at most `plan.max_live` live pages. The plan allows for any of them,
  // so there's no need to search for the emptiest.
  candidates: BlockQueue,
}

pub fn PageLog.new(geometry: Geometry, timings: Timings, plan: Plan) -> PageLog {
  var candidates = BlockQueue.of_all(u32(geometry.blocks))
  open = candidates.pop()
  PageLog {
    plan,
    chip: Chip(geometry, timings),
    map: PageMap(geometry, plan.capacity),
    open,
    victim: open,
    candidates,
  }
}

// Returns false if the page has never been written.
pub fn PageLog.read(edit self, page: Size, edit buffer: [u8]) -> Bool {
  address = @map.address_of(page) else return false
  @chip.read(address, edit buffer)
  true
}

pub fn PageLog.write(edit self, page: Size, contents: [u8]) {
  @store(page, contents)

  // This has to follow the store. On a full chip, the page that it replaced is the only stale one.
  if @victim == @open { @choose_victim() }
  if not @chip.is_blank(@victim) { @clean_step() }
  if @chip.is_full(@open) { @open_next_block() }
}

fn PageLog.store(edit self, page: Size, contents: [u8]) {
  address = @chip.program(@open, contents)
  previous = @map.place(page, address) else return

  // A full block's count only falls, so it reaches the limit just once.
  if previous != @open and @map.live[previous] == @plan.max_live { @candidates.push(previous) }
}

// Takes the block that has waited longest, and so has had the most time for its pages to go stale.
fn PageLog.choose_victim(edit self) {
  @victim = @candidates.pop()
  @cursor = @victim * @chip.geometry.pages_per_block
}

fn PageLog.clean_step(edit self) {
  remaining = Int(@map.live[@victim])
  for _ in 0..min(remaining, @plan.copies_per_write) { @copy_next_live_page() }
  if remaining <= @plan.copies_with_erase { @chip.erase(@victim) }
}

// The map is asked at the moment of copying, and not when the victim is chosen. That's what keeps a
// page that was overwritten in between from getting its old value back.
fn PageLog.copy_next_live_page(edit self) {
  loop {
    source = @cursor
    @cursor += 1
    page = @map.page_at(source) else continue
    _ = @map.place(page, @chip.copy_page(source, @open))
    return
  }
}

fn PageLog.open_next_block(edit self) {
  require @chip.is_blank(@victim)

  if @map.live[@open] <= @plan.max_live { @candidates.push(@open) }
  @open = @victim
}
