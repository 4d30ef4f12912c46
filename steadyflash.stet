// A flash layer on a simulated chip. It spreads cleaning over the incoming writes, so that each one
// has a guaranteed delay.

pub module

import ./layer/nand { Nand, micros_of_work }
import ./layer/page_log { PageLog, has_copied_within, numbers_ran_out }
import ./layer/plan { deadline_leaves_plan_alone, is_reopening_refusal, plan_reopening }
import ./layer/survey { survey_chip }

pub type Geometry = nand.Geometry
pub type Timings = nand.Timings
pub type OperationTime = nand.OperationTime
pub type PowerLost = nand.PowerLost
pub type Capacity = plan.Capacity
pub type Plan = plan.Plan
pub type Refusal = plan.Refusal
pub type OtherCapacity = survey.OtherCapacity

pub type BadRequest = no_such_page(Int) | wrong_size(Size)

BadRequest is Shown {
  fn text(self) -> Text {
    match self {
      :no_such_page(page) => "page {page} is outside the capacity"
      :wrong_size(size) => "a buffer of {size.with_noun("byte", "bytes")} isn't the size of a page"
    }
  }
}

// A chip that has been taken from its layer. It's all that survives a cut. It keeps the Nand's
// operations out of a caller's reach.
pub type Chip {
  nand: Nand,
  // The layer's state when the chip was taken. It's never built, and only the proofs can see it.
  last: ProofOnly<PageLog>,
}
  claim if @nand.is_present() { @nand.has_same_cells(@last.nand) }
  claim @last.can_reopen()

// The chip's clock.
pub fn Chip.elapsed(self) -> Duration { @nand.elapsed }

// Whether the chip is still here, and hasn't gone into a reopened layer.
pub fn Chip.is_present(self) -> Bool { @nand.is_present() }

pub type Flash { log: PageLog }
  claim if @has_power() { @log.is_ready() }
  claim @log.can_reopen()
  claim every pub method { @log.has_same_setup(old @log) }
  claim every pub method except [take_chip] { @has_chip() == (old self).has_chip() }

// Makes a layer on a new, blank chip. Its pages are numbered from 0 to `capacity - 1`.
pub fn Flash.new(
  geometry: Geometry,
  timings: Timings,
  capacity: Capacity,
  deadline: Duration? = none,
) -> Flash fails Refusal {
  claim never panics
  claim terminates
  claim succeeds == (Plan(geometry, timings, capacity, deadline) succeeds)
  claim if succeeds { result.plan() == Plan(geometry, timings, capacity, deadline) }
  claim if succeeds {
    result.log.nand.geometry == geometry and result.log.nand.timings == timings
  }

  claim if succeeds {
    result.page_size() == geometry.page_size
      and result.elapsed() == 0s
      and result.power_left() is none
  }

  claim if succeeds {
    every page: Int { result.contents(page) is none }
  }

  accepted = Plan(geometry, timings, capacity, deadline)
  proof deadline_leaves_plan_alone(geometry, timings, capacity, deadline)
  Flash { log: PageLog(geometry, timings, accepted) }
}

// Makes a layer with the pages that are on a chip, in at most `plan().max_reopening`. If it
// succeeds, the chip moves into the layer. Otherwise it stays with the caller, who can try again.
pub fn Flash.reopen(
  edit from: Chip,
  capacity: Capacity,
  deadline: Duration? = none,
  cut_after: Duration? = none,
) -> Flash fails Refusal | OtherCapacity | PowerLost {
  spec geometry = (old from).nand.geometry
  spec timings = (old from).nand.timings
  spec start = (old from).elapsed()

  require from.is_present()
  claim never panics except [numbers_ran_out]
  claim terminates

  // It's refused if a new layer would be, then for another capacity. Otherwise only a cut stops it.
  claim (fails Refusal(_)) == (not Plan(geometry, timings, capacity, deadline) succeeds)
  claim if fails Refusal(reason) {
    is_reopening_refusal(reason, geometry, timings, capacity, deadline)
      and identical(from, old from)
  }

  claim if fails OtherCapacity(other) {
    other.capacity != capacity
      and other.capacity == (old from).written_capacity()
      and from.nand.has_same_cells(old from.nand)
  }

  claim if succeeds { ((old from).written_capacity() else capacity) == capacity }
  claim if fails PowerLost(_) {
    cut_after is some(after) and after < Plan(geometry, timings, capacity, deadline).max_reopening
  }

  // However it ends, every page is as it was.
  claim from.is_present() == fails
  claim if succeeds {
    every page: Int { result.contents(page) == (old from).contents(page) }
  }

  claim if fails {
    every page: Int { from.contents(page) == (old from).contents(page) }
  }

  claim if fails { from.written_capacity() == (old from).written_capacity() }
  claim if succeeds {
    result.plan() == Plan(geometry, timings, capacity, deadline)
      and result.has_chip()
      and result.log.nand.geometry == geometry
      and result.log.nand.timings == timings
  }

  claim from.nand.geometry == geometry and from.nand.timings == timings
  claim if succeeds and cut_after is none { result.power_left() is none }

  // It's within its bound by the clock, and by its work, in case the clock has stopped.
  claim if Plan(geometry, timings, capacity, deadline) returns accepted {
    start
      <= (if succeeds { result.elapsed() } else { from.elapsed() })
      <= start + accepted.max_reopening
  }

  claim if Plan(geometry, timings, capacity, deadline) returns accepted {
    has_copied_within(accepted)
  }

  claim Nand.look.calls.size <= geometry.pages() and Nand.erase.calls.size <= 1
  claim Nand.read never called and Nand.program never called

  accepted = plan_reopening(from.nand.geometry, from.nand.timings, capacity, deadline)
  proof deadline_leaves_plan_alone(from.nand.geometry, from.nand.timings, capacity, deadline)
  from.nand.restore_power(cut_after)
  found = survey_chip(edit from.nand, capacity)
  var log = PageLog.resume(from.nand.take_out(), accepted, found, from.last)
  _ = log.advance_cleaning() catch cut {
    from = Chip { last: proof_only(log), nand: log.take_nand() }
    fail cut
  }

  Flash { log }
}

// The capacity, the copies that a write carries and the guaranteed delay. They never change.
pub fn Flash.plan(self) -> Plan { @log.plan }

pub fn Flash.page_size(self) -> Size { @log.nand.geometry.page_size }

// The chip's clock, which is the simulated time that all its work so far has taken. It stops at
// about 36,000 years.
pub fn Flash.elapsed(self) -> Duration { @log.nand.elapsed }

// Cuts the power now, or after this much more time on the chip's clock. It replaces any cut that's
// still waiting.
pub fn Flash.cut_power(edit self, after: Duration = 0s) {
  claim never panics
  claim @power_left() == if (old self).has_power() { max(after, 0s) } else { 0s }
  claim @elapsed() == (old self).elapsed()
  claim every page: Int { @contents(page) == (old self).contents(page) }

  @log.cut_power(after)
}

// Cuts the power if it's still on, and hands over the chip. That can only be done once.
pub fn Flash.take_chip(edit self) -> Chip {
  require @has_chip()
  claim never panics
  claim not @has_power() and result.is_present()
  claim result.elapsed() == (old self).elapsed() and @elapsed() == (old self).elapsed()
  claim result.nand.has_same_cells(old @log.nand)
  claim every page: Int { result.contents(page) == (old self).contents(page) }
  claim result.accepts(@plan().capacity)

  Chip { last: proof_only(@log), nand: @log.take_nand() }
}

pub fn Flash.has_chip(self) -> Bool { @log.nand.is_present() }

// Returns what was last written to a page, or none if nothing has been or it was discarded since.
pub fn Flash.read(edit self, page: Int) -> List<u8>? fails BadRequest | PowerLost {
  claim never panics
  claim terminates
  claim succeeds == (0 <= page < @plan().capacity and (old self).has_power())
  claim (fails BadRequest(_)) == (not 0 <= page < @plan().capacity)
  claim if fails BadRequest(reason) { reason == :no_such_page(page) }
  claim if fails { identical(self, old self) }
  claim if succeeds { result == @contents(page) and @has_only_read(old self, page) }
  claim every other: Int { @contents(other) == (old self).contents(other) }

  var contents = List.filled(@page_size(), u8(0))
  if @read_into(page, edit contents) { contents } else { none }
}

// Like `read`, without allocating. If the page holds nothing, it returns false and leaves the
// buffer alone.
pub fn Flash.read_into(edit self, page: Int, edit buffer: [u8]) -> Bool
    fails BadRequest | PowerLost {
  claim never panics
  claim never allocates
  claim terminates
  claim succeeds == (@is_good_request(page, buffer.size) and (old self).has_power())
  claim (fails BadRequest(_)) == (not @is_good_request(page, buffer.size))
  claim if fails BadRequest(reason) { @is_true_reason(reason, page, buffer.size) }
  claim if fails { identical(self, old self) }
  claim if succeeds {
    result == (@contents(page) is not none) and @has_only_read(old self, page)
  }

  claim if succeeds and result { @contents(page) == buffer } else { buffer == old buffer }
  claim every other: Int { @contents(other) == (old self).contents(other) }

  @check_request(page, buffer.size)
  @log.read(page, edit buffer)
}

// Writes a whole page. Returns the simulated time that it took, at most `plan().max_delay`.
pub fn Flash.write(edit self, page: Int, contents: [u8]) -> ignorable Duration
    fails BadRequest | PowerLost {
  spec is_begun = (old self).is_good_request(page, contents.size) and (old self).has_power()

  // Only a cut can stop a good request, so the chip never runs out of room or has a rule broken.
  claim never panics except [numbers_ran_out]
  claim never allocates
  claim terminates
  claim (fails BadRequest(_)) == (not @is_good_request(page, contents.size))
  claim if fails BadRequest(reason) { @is_true_reason(reason, page, contents.size) }
  claim if not is_begun { fails and identical(self, old self) }
  claim if is_begun and fails { @was_cut_within_delay(old self) }

  claim if succeeds {
    @has_kept_delay(old self, result) and result >= @log.nand.timings.program
  }

  claim is_work_of_one_write(@plan(), is_begun)

  // Whatever cleaning it does, no other page is lost or goes back to an older value.
  claim if is_begun { @contents(page) == contents }
  claim every other: Int {
    other == page or @contents(other) == (old self).contents(other)
  }

  @check_request(page, contents.size)
  @log.write(page, contents)
}

// Empties a page, which then reads as if it was never written, even after a cut. Returns the
// simulated time that it took, at most `plan().max_delay`, and 0s if the page held nothing.
pub fn Flash.discard(edit self, page: Int) -> ignorable Duration fails BadRequest | PowerLost {
  spec is_allowed = 0 <= page < (old self).plan().capacity and (old self).has_power()
  spec is_begun = is_allowed and (old self).contents(page) is not none

  // Only a cut can stop a good request, so the chip never runs out of room or has a rule broken.
  claim never panics except [numbers_ran_out]
  claim never allocates
  claim terminates
  claim (fails BadRequest(_)) == (not 0 <= page < @plan().capacity)
  claim if fails BadRequest(reason) { reason == :no_such_page(page) }
  claim if not is_allowed { fails }
  claim if is_allowed and not is_begun { succeeds and result == 0s }
  claim if not is_begun { identical(self, old self) }
  claim if is_begun and fails { @was_cut_within_delay(old self) }

  claim if succeeds { @has_kept_delay(old self, result) }
  claim is_work_of_one_write(@plan(), is_begun)

  claim if is_allowed { @contents(page) is none }
  claim every other: Int {
    other == page or @contents(other) == (old self).contents(other)
  }

  @check_page(page)
  @check_power()
  if @log.address_of_contents(page) is none { return 0s }
  @log.write(page, none)
}

fn Flash.check_request(self, page: Int, size: Size) fails BadRequest | PowerLost {
  @check_page(page)
  if size != @page_size() { fail :wrong_size(size) }
  @check_power()
}

fn Flash.check_page(self, page: Int) fails BadRequest {
  if not 0 <= page < @log.plan.capacity { fail :no_such_page(page) }
}

fn Flash.check_power(self) fails PowerLost {
  if not @log.nand.has_power() { fail PowerLost {} }
}

// What `read` would return, for use in claims.
pub spec fn Flash.contents(self, page: Int) -> [u8]? { @log.contents(page) }

// What a reopened layer will hold.
pub spec fn Chip.contents(self, page: Int) -> [u8]? { @last.contents(page) }

// With the timings below, this lets a claim name the plan that a reopening would get.
pub spec fn Chip.geometry(self) -> Geometry { @nand.geometry }

pub spec fn Chip.timings(self) -> Timings { @nand.timings }

// The capacity that the chip was written with, or none if it never was.
pub spec fn Chip.written_capacity(self) -> Int? {
  if @last.is_written() { @last.plan.capacity } else { none }
}

// Whether a reopening with this capacity, and no deadline, won't be refused.
pub spec fn Chip.accepts(self, capacity: Capacity) -> Bool {
  Plan(@nand.geometry, @nand.timings, capacity) succeeds
    and (@written_capacity() else capacity) == capacity
}

// The time until a cut, if one is waiting, and 0s once it has come.
pub spec fn Flash.power_left(self) -> Duration? { @log.nand.power_left }

pub spec fn Flash.has_power(self) -> Bool { @log.nand.has_power() }

pub spec fn Flash.is_good_request(self, page: Int, size: Int) -> Bool {
  0 <= page < @plan().capacity and size == @page_size()
}

// Whether a failure names something that's really wrong with the request.
pub spec fn Flash.is_true_reason(self, reason: BadRequest, page: Int, size: Int) -> Bool {
  match reason {
    :no_such_page(named) => named == page and not 0 <= page < @plan().capacity
    :wrong_size(named) => named == size and size != @page_size()
  }
}

// Whether one chip read has gone by, or no time if the page holds nothing, and nothing but the
// clock has changed. That leaves no room for any cleaning.
pub spec fn Flash.has_only_read(self, before: Flash, page: Int) -> Bool {
  time = if before.contents(page) is none { 0s } else { @log.nand.timings.read }
  @elapsed() == before.elapsed() + time and @log.has_only_aged(before.log, time)
}

// The rest say what a write and a discard both promise about their time and their work.

// Whether a call took this time, within the delay. It can't look quicker than it was, since the
// time is both how far the clock has moved and all of the chip's work.
spec fn Flash.has_kept_delay(self, before: Flash, time: Duration) -> Bool {
  time <= @plan().max_delay
    and @elapsed() == before.elapsed() + time
    and @log.nand.has_taken(before.log.nand, time.micros())
    and time.micros() == micros_of_work(@log.nand.timings)
}

spec fn Flash.was_cut_within_delay(self, before: Flash) -> Bool {
  @log.nand.was_cut_within(before.log.nand, @plan().max_delay.micros())
}

// Whether a call's work is one program if it has begun, and no more cleaning than the plan says.
spec fn is_work_of_one_write(accepted: Plan, is_begun: Bool) -> Bool {
  Nand.program.calls.size == Int(is_begun)
    and Nand.erase.calls.size <= 1
    and has_copied_within(accepted)
    and Nand.read never called
    and Nand.look never called
}
