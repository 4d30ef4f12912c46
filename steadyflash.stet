// A flash layer whose writes have a guaranteed delay.
//
// Each write goes to the next page of the open block, and then does a small step of cleaning
// another block, the victim. The plan makes those steps just large enough for the victim to be
// erased by the time that the open block is full.

pub module

import ./layer/block_queue { BlockQueue }
import ./layer/chip { Chip }
import ./layer/page_map { PageMap }
import ./layer/plan

pub type Geometry = chip.Geometry
pub type Timings = chip.Timings
pub type OperationTime = chip.OperationTime
pub type Capacity = plan.Capacity
pub type Plan = plan.Plan
pub type Refusal = plan.Refusal

pub type BadRequest = no_such_page(Int) | wrong_size(Size)

BadRequest is Shown {
  fn text(self) -> Text {
    match self {
      :no_such_page(page) => "page {page} is outside the capacity"
      :wrong_size(size) => "a buffer of {size.with_noun("byte", "bytes")} isn't the size of a page"
    }
  }
}

pub type Flash {
  pub readonly plan: Plan,
  chip: Chip,
  map: PageMap,
  // The block that writes and copies go to.
  open: Size,
  // The block to open next. It's chosen after the first write to `open`, and equals it until then.
  victim: Size,
  // The victim has no live page before this address.
  cursor: Size = 0,
  // All the other blocks with at most `plan.max_live` live pages. The plan allows for any of them,
  // so there's no need to search for the emptiest.
  candidates: BlockQueue,
}

// Makes a layer on a new, blank chip. Its pages are numbered from 0 to `capacity - 1`.
pub fn Flash.new(
  geometry: Geometry,
  timings: Timings,
  capacity: Capacity,
  deadline: Duration? = none,
) -> Flash fails Refusal {
  accepted = Plan(geometry, timings, capacity, deadline)
  var candidates = BlockQueue.of_all(u32(geometry.blocks))
  open = candidates.pop()
  Flash {
    plan: accepted,
    chip: Chip(geometry, timings),
    map: PageMap(geometry, capacity),
    open,
    victim: open,
    candidates,
  }
}

// The simulated time that all reads and writes so far have taken.
pub fn Flash.elapsed(self) -> Duration { @chip.elapsed }

// Returns what was last written to a page, or none if nothing has been.
pub fn Flash.read(edit self, page: Int) -> List<u8>? fails BadRequest {
  var contents = List.filled(@chip.geometry.page_size, u8(0))
  if @read_into(page, edit contents) { contents } else { none }
}

// Like `read`, without allocating. If nothing has been written to the page, it returns false and
// leaves the buffer alone.
pub fn Flash.read_into(edit self, page: Int, edit buffer: [u8]) -> Bool fails BadRequest {
  @check_request(page, buffer.size)
  address = @map.address_of(page) else return false
  @chip.read(address, edit buffer)
  true
}

// Writes a whole page. Returns the simulated time that it took, at most `plan.max_delay`.
pub fn Flash.write(edit self, page: Int, contents: [u8]) -> ignorable Duration fails BadRequest {
  @check_request(page, contents.size)
  start = @chip.elapsed

  @store(page, contents)

  // This has to follow the store. On a full chip, the page that it replaced is the only stale one.
  if @victim == @open { @choose_victim() }
  if not @chip.is_blank(@victim) { @clean_step() }
  if @chip.is_full(@open) { @open_next_block() }

  @chip.elapsed - start
}

fn Flash.check_request(self, page: Int, size: Size) fails BadRequest {
  if not 0 <= page < @plan.capacity { fail :no_such_page(page) }
  if size != @chip.geometry.page_size { fail :wrong_size(size) }
}

fn Flash.store(edit self, page: Size, contents: [u8]) {
  address = @chip.program(@open, contents)
  previous = @map.place(page, address) else return

  // A full block's count only falls, so it reaches the limit just once.
  if previous != @open and @map.live[previous] == @plan.max_live { @candidates.push(previous) }
}

// Takes the block that has waited longest, and so has had the most time for its pages to go stale.
fn Flash.choose_victim(edit self) {
  @victim = @candidates.pop()
  @cursor = @victim * @chip.geometry.pages_per_block
}

fn Flash.clean_step(edit self) {
  remaining = Int(@map.live[@victim])
  for _ in 0..min(remaining, @plan.copies_per_write) { @copy_next_live_page() }
  if remaining <= @plan.copies_with_erase { @chip.erase(@victim) }
}

// The map is asked at the moment of copying, and not when the victim is chosen. That's what keeps a
// page that was overwritten in between from getting its old value back.
fn Flash.copy_next_live_page(edit self) {
  loop {
    source = @cursor
    @cursor += 1
    page = @map.page_at(source) else continue
    _ = @map.place(page, @chip.copy_page(source, @open))
    return
  }
}

fn Flash.open_next_block(edit self) {
  require @chip.is_blank(@victim)

  if @map.live[@open] <= @plan.max_live { @candidates.push(@open) }
  @open = @victim
}
