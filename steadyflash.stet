// A flash layer on a simulated chip. It spreads cleaning over the incoming writes, so that each one
// has a guaranteed delay.

pub module

import ./layer/chip
import ./layer/page_log { PageLog }
import ./layer/plan

pub type Geometry = chip.Geometry
pub type Timings = chip.Timings
pub type OperationTime = chip.OperationTime
pub type Capacity = plan.Capacity
pub type Plan = plan.Plan
pub type Refusal = plan.Refusal

pub type BadRequest = no_such_page(Int) | wrong_size(Size)

BadRequest is Shown {
  fn text(self) -> Text {
    match self {
      :no_such_page(page) => "page {page} is outside the capacity"
      :wrong_size(size) => "a buffer of {size.with_noun("byte", "bytes")} isn't the size of a page"
    }
  }
}

pub type Flash { log: PageLog }

// Makes a layer on a new, blank chip. Its pages are numbered from 0 to `capacity - 1`.
pub fn Flash.new(
  geometry: Geometry,
  timings: Timings,
  capacity: Capacity,
  deadline: Duration? = none,
) -> Flash fails Refusal {
  accepted = Plan(geometry, timings, capacity, deadline)
  Flash { log: PageLog(geometry, timings, accepted) }
}

// The capacity, the copies that a write carries and the guaranteed delay. They never change.
pub fn Flash.plan(self) -> Plan { @log.plan }

// The simulated time that all reads and writes so far have taken.
pub fn Flash.elapsed(self) -> Duration { @log.chip.elapsed }

// Returns what was last written to a page, or none if nothing has been.
pub fn Flash.read(edit self, page: Int) -> List<u8>? fails BadRequest {
  var contents = List.filled(@log.chip.geometry.page_size, u8(0))
  if @read_into(page, edit contents) { contents } else { none }
}

// Like `read`, without allocating. If nothing has been written to the page, it returns false and
// leaves the buffer alone.
pub fn Flash.read_into(edit self, page: Int, edit buffer: [u8]) -> Bool fails BadRequest {
  @check_request(page, buffer.size)
  @log.read(page, edit buffer)
}

// Writes a whole page. Returns the simulated time that it took, at most `plan().max_delay`.
pub fn Flash.write(edit self, page: Int, contents: [u8]) -> ignorable Duration fails BadRequest {
  @check_request(page, contents.size)
  start = @log.chip.elapsed
  @log.write(page, contents)
  @log.chip.elapsed - start
}

fn Flash.check_request(self, page: Int, size: Size) fails BadRequest {
  if not 0 <= page < @log.plan.capacity { fail :no_such_page(page) }
  if size != @log.chip.geometry.page_size { fail :wrong_size(size) }
}
