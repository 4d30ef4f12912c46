// Appends pages to the chip, and cleans up behind them.
//
// Each write goes to the next page of the open block, and then does a small step of cleaning
// another block, the victim. The plan makes those steps just large enough for the victim to be
// erased by the time that the open block is full.
//
// A discard is a write of a tombstone. That stays live, and is copied like any other value, until
// its page is written again. An older value may still be on the chip, and without the tombstone a
// reopening would bring it back.

part page_log_lemmas, page_log_resume

import ./block_queue { BlockQueue }
import ./nand { Geometry, Nand, PowerLost, Spare, Tally, Timings, micros_of_work }
import ./page_map { PageMap, addresses_decide_counts, count_finds_pages, some_block_is_sparse }
import ./plan { Plan, follows_from_capacity, keeps_up }
import ./survey { is_survey_of }
import ./tables { Tables }

pub type PageLog {
  pub readonly plan: Plan,
  pub readonly nand: Nand,
  tables: Tables,
  // The block that writes and copies go to.
  open: Size,
  // The block to open next. It's chosen after the first write to `open`, and equals it until then.
  victim: Size,
  // The victim has no live page before this address.
  cursor: Size = 0,
  // All the other blocks with at most `plan.max_live` live pages. The plan allows for any of them,
  // so there's no need to search for the emptiest.
  candidates: BlockQueue,
}
  claim @plan.suits(@nand.geometry, @nand.timings)
  claim @tables.map.geometry == @nand.geometry and @tables.map.capacity() == @plan.capacity
  claim @tables.rooms.size == @nand.geometry.blocks
    and @tables.tombstones.size == @nand.geometry.pages()
  claim every block, room in @tables.rooms { room == @nand.room(block) }
  claim every block, room in @tables.rooms {
    block == @open or room == 0 or room == @nand.geometry.pages_per_block
  }
  claim @open < @nand.geometry.blocks and @victim < @nand.geometry.blocks
  claim @candidates.capacity() == @nand.geometry.blocks
  claim @victim == @open or @tables.map.live[@victim] <= @plan.max_live
  claim @victim == @open or @victim * @nand.geometry.pages_per_block <= @cursor
  claim are_candidates(@candidates.items(), @tables.map.live, @plan.max_live, @open, @victim)
  claim every page in 0..@plan.capacity {
    if @tables.map.address_of(page) is some(address) {
      @nand.spare_at(address) is some(spare)
        and spare.page == page
        and if @victim != @open and @tables.map.is_in_block(page, @victim) { @cursor <= address }
    }
  }
  // The chip alone says which value of each page is the latest.
  claim 0 <= @tables.sequence <= @nand.programs.count
  claim every address in 0..@nand.geometry.pages() {
    if @nand.spare_at(address) is some(spare) {
      spare.capacity == @plan.capacity
        and spare.is_tombstone == @tables.tombstones[address]
        and spare.sequence < @tables.sequence
        and @tables.map.address_of(spare.page) is some(latest)
        and (latest == address or spare.sequence < @nand.sequence_at(latest))
    }
  }

pub fn PageLog.new(geometry: Geometry, timings: Timings, plan: Plan) -> PageLog {
  proved require plan.suits(geometry, timings)
  claim result.plan == plan and result.nand.geometry == geometry and result.nand.timings == timings
  claim result.is_ready() and result.nand.power_left is none and result.nand.elapsed == 0s
  claim every page in 0..plan.capacity { result.contents(page) is none }

  var candidates = BlockQueue.of_all(u32(geometry.blocks))
  open = candidates.pop()
  tables = Tables {
    map: PageMap(geometry, plan.capacity),
    rooms: List.filled(geometry.blocks, u32(geometry.pages_per_block)),
    tombstones: List.filled(geometry.pages(), false),
    sequence: 0,
  }

  PageLog { plan, nand: Nand(geometry, timings), tables, open, victim: open, candidates }
}

// Returns none if the page was never written, or has been discarded.
pub fn PageLog.address_of_contents(self, page: Size) -> Size? {
  proved require page < @plan.capacity
  claim never panics

  address = try @tables.map.address_of(page)
  if @tables.tombstones[address] { none } else { address }
}

// Returns false if the page holds nothing.
pub fn PageLog.read(edit self, page: Size, edit buffer: [u8]) -> Bool fails PowerLost {
  require page < @plan.capacity, buffer.size == @nand.geometry.page_size
  proved require @is_ready(), @nand.has_power()
  claim never panics
  claim succeeds
    and if @contents(page) is some(stored) {
      result and buffer == stored
    } else {
      not result and buffer == old buffer
    }

  claim @is_ready() and @has_same_pages(old self)
  claim succeeds and @has_only_aged(old self, if result { @nand.timings.read } else { 0s })

  address = @address_of_contents(page) else return false
  @nand.read(address, edit buffer)
  true
}

// Writes a page, or a tombstone if there are no contents. Returns the time that it took. That's
// added up here, since the chip's clock may have stopped.
pub fn PageLog.write(edit self, page: Size, contents: [u8]?) -> ignorable Duration fails PowerLost {
  require page < @plan.capacity
  require if contents is some(bytes) { bytes.size == @nand.geometry.page_size }
  proved require @is_ready(), @nand.has_power()
  claim never panics except [numbers_ran_out]
  claim @has_written(old self, page, contents) and @is_recoverable()
  claim if fails { @nand.was_cut_within(old @nand, @plan.max_delay.micros()) }
  claim if succeeds { @is_ready() and result <= @plan.max_delay }
  claim if succeeds {
    result.micros() == micros_of_work(@nand.timings) and @has_taken(old self, result.micros())
  }

  claim Nand.program.calls.size == 1 and Nand.erase.calls.size <= 1 and has_copied_within(@plan)

  @store(page, contents)

  // This has to follow the store. On a full chip, the page that it replaced is the only stale one.
  if @victim == @open { @choose_victim() }
  @nand.timings.program + @advance_cleaning()
}

fn PageLog.store(edit self, page: Size, contents: [u8]?) fails PowerLost {
  proved require page < @plan.capacity, @room() > 0, @nand.has_power()
  proved require if contents is some(bytes) { bytes.size == @nand.geometry.page_size }
  claim never panics except [numbers_ran_out]
  claim succeeds and @has_written(old self, page, contents)
  claim @has_taken(old self, @nand.timings.program.micros()) and Nand.program.calls.size == 1
  claim @open == old @open and @victim == old @victim
  claim @room() == (old self).room() - 1 and @tables.map.live[@open] > 0
  claim if @victim != @open {
    @tables.map.live[@victim] <= old @tables.map.live[@victim]
      and @nand.room(@victim) == (old @nand).room(@victim)
  }

  proof queue_has_room(self)
  spare = @spare_for(page, is_tombstone: contents is none)
  address = @nand.program(@open, contents, spare)
  previous = @tables.record(page, @open, address, spare.is_tombstone) else return

  // A full block's count only falls, so it reaches the limit just once.
  if previous != @open and @tables.map.live[previous] == @plan.max_live {
    @candidates.push(previous)
  }
}

// Takes the block that has waited longest, and so has had the most time for its pages to go stale.
// This has to take constant time, so it mustn't search. test/constant_time.py checks that.
fn PageLog.choose_victim(edit self) {
  proved require @victim == @open, @tables.map.live[@open] > 0
  claim never panics
  claim @victim != @open and @tables.map.live[@victim] <= @plan.max_live
  claim identical(self, PageLog {
    ..old self,
    victim: @victim,
    cursor: @cursor,
    candidates: @candidates,
  })

  proof some_block_is_sparse(@tables.map, @open, @plan.max_live)
  @victim = @candidates.pop()
  proof scaling_keeps_order(@victim, @nand.geometry.blocks, @nand.geometry.pages_per_block)
  @cursor = @victim * @nand.geometry.pages_per_block
}

// Takes a step of cleaning if there's any to do, and opens the next block if this one is full.
// Every write ends with this, and so does a reopening. Returns the time that it took.
pub fn PageLog.advance_cleaning(edit self) -> ignorable Duration fails PowerLost {
  proved require @is_within_a_step()
  claim never panics except [numbers_ran_out]
  claim @has_same_pages(old self)
    and @is_recoverable()
    and @nand.is_present() == (old @nand).is_present()
  claim if fails { @nand.was_cut_within(old @nand, @cleaning_micros()) }
  claim if succeeds { @is_ready() and 0 <= result.micros() <= @cleaning_micros() }
  claim if succeeds {
    result.micros() == micros_of_work(@nand.timings) and @has_taken(old self, result.micros())
  }

  claim Nand.erase.calls.size <= 1 and has_copied_within(@plan)

  proof count_finds_pages(@tables.map, @victim)
  cleaning = if @is_blank(@victim) { 0s } else { @clean_step() }
  if @tables.rooms[@open] == 0 { @open_next_block() }
  cleaning
}

// Copies one write's share of the victim's live pages, and erases it if that fits in the share too.
// Returns the time that it took.
fn PageLog.clean_step(edit self) -> Duration fails PowerLost {
  proved require @is_within_a_step(), not @is_blank(@victim)
  claim never panics except [numbers_ran_out]
  claim @has_same_pages(old self) and @open == old @open and @victim == old @victim
  claim if fails { @nand.was_cut_within(old @nand, @cleaning_micros()) }
  claim @is_within_a_step()
  claim if succeeds {
    (@is_blank(@victim) and @tables.map.live[@victim] == 0) or @can_finish_in(@room())
  }

  claim if succeeds { 0 <= result.micros() <= @cleaning_micros() }
  claim if succeeds {
    result.micros() == micros_of_work(@nand.timings) and @has_taken(old self, result.micros())
  }

  claim Nand.erase.calls.size <= 1 and has_copied_within(@plan)

  remaining = Int(@tables.map.live[@victim])
  copies = min(remaining, @plan.copies_per_write)
  spec copy_micros = @nand.timings.copy_time().micros()
  for copied in 0..copies {
    invariant @tables.map.live[@victim] == remaining - copied
      and @room() == (old self).room() - copied
    invariant @has_taken(old self, copied * copy_micros) and Nand.copy_page.calls.size == copied

    proof mul_monotonic(copied + 1, @plan.copies_per_write, copy_micros)
    @copy_next_live_page()
  }

  proof mul_monotonic(copies, @plan.copies_per_write, copy_micros)
  proof scaling_keeps_order(remaining, @plan.copies_with_erase, copy_micros)
  copying = @nand.timings.copy_time() * copies
  if remaining > @plan.copies_with_erase { return copying }

  @erase_victim()
  copying + @nand.timings.erase
}

fn PageLog.erase_victim(edit self) fails PowerLost {
  proved require @victim != @open, @tables.map.live[@victim] == 0, not @is_blank(@victim)
  claim never panics
  claim @has_same_pages(old self)
  claim identical(self, PageLog { ..old self, nand: @nand, tables: @tables })
  claim identical(@tables, Tables { ..old @tables, rooms: @tables.rooms })
  claim @room() == (old self).room() and Nand.erase.calls.size == 1
  claim if succeeds {
    @is_blank(@victim) and @has_taken(old self, @nand.timings.erase.micros())
  }

  claim if fails {
    @nand.was_cut_within(old @nand, @nand.timings.erase.micros())
  }

  proof count_finds_pages(@tables.map, @victim)
  @nand.erase(@victim)
  @tables.rooms[@victim] = u32(@nand.geometry.pages_per_block)
}

// The map is asked at the moment of copying, and not when the victim is chosen. That's what keeps a
// page that was overwritten in between from getting its old value back.
fn PageLog.copy_next_live_page(edit self) fails PowerLost {
  proved require @victim != @open, @tables.map.live[@victim] > 0, @room() > 0
  claim never panics except [numbers_ran_out]
  claim @has_same_pages(old self) and @open == old @open and @victim == old @victim
  claim @tables.map.live[@victim] == old @tables.map.live[@victim] - Int(succeeds)
  claim @room() == (old self).room() - Int(succeeds) and Nand.copy_page.calls.size == 1
  claim succeeds == (old @nand).has_power() and @tables.rooms[@victim] == old @tables.rooms[@victim]
  claim @has_taken(old self, if succeeds { @nand.timings.copy_time().micros() } else { 0 })

  page = @seek_live_page()
  spare = @spare_for(page, is_tombstone: @tables.tombstones[@cursor])
  address = @nand.copy_page(@cursor, @open, spare)
  _ = @tables.record(page, @open, address, spare.is_tombstone)
  @cursor += 1
}

// Moves the cursor on to the victim's next live page, and returns which page that is.
fn PageLog.seek_live_page(edit self) -> Size {
  proved require @victim != @open, @tables.map.live[@victim] > 0
  claim never panics
  claim @tables.map.is_in_block(result, @victim) and @tables.map.address_of(result) == @cursor
  claim identical(self, PageLog { ..old self, cursor: @cursor })

  proof count_finds_pages(@tables.map, @victim)
  loop {
    decreases @nand.geometry.pages() - @cursor

    if @tables.map.page_at(@cursor) is some(page) { return page }
    @cursor += 1
  }
}

// A copy gets a new number too. Otherwise a reopening might prefer the original, and lose the
// cleaning that had been done.
fn PageLog.spare_for(self, page: Size, is_tombstone: Bool) -> Spare {
  proved require page < @plan.capacity

  // The numbers only run out at the largest Int, 2^63 - 1. Each has been used for a program, so by
  // then the chip is well past the 2^62 programs that the promises cover.
  if @tables.sequence == Int.max_value() { numbers_ran_out(proof_only(@nand.programs)) }
  Spare { page: u32(page), capacity: u32(@plan.capacity), sequence: @tables.sequence, is_tombstone }
}

// This is the one panic that the claims allow. A chip is taken to see fewer than 2^62 programs in
// its life, so it never happens. The chip's tally is only passed in so that a caller has to prove
// that the chip has outlived that, and can't use the exception to panic any sooner.
pub fn numbers_ran_out(programs: ProofOnly<Tally>) -> never {
  proved require programs.count >= 1 << 62

  panic("the chip has outlived its sequence numbers")
}

fn PageLog.open_next_block(edit self) {
  proved require @victim != @open, @nand.is_blank(@victim), @room() == 0
  claim never panics
  claim @is_ready() and @has_same_pages(old self) and @has_taken(old self, 0)

  proof queue_has_room(self)
  if @tables.map.live[@open] <= @plan.max_live { @candidates.push(@open) }
  @open = @victim
}

fn PageLog.is_blank(self, block: Size) -> Bool {
  proved require block < @tables.rooms.size
  claim never panics

  @tables.rooms[block] == @nand.geometry.pages_per_block
}

pub fn PageLog.cut_power(edit self, after: Duration) { @nand.cut_power(after) }

pub fn PageLog.take_nand(edit self) -> Nand {
  claim never panics
  claim identical(result, old @nand)

  @nand.take_out()
}

// The claims above are written in terms of these definitions, which are never compiled.

// The bytes that the chip holds for one of the caller's pages.
pub spec fn PageLog.contents(self, page: Int) -> [u8]? {
  if not 0 <= page < @tables.map.capacity() { return none }
  address = try @tables.map.address_of(page)
  if @nand.spare_at(address) is some(spare) and spare.is_tombstone { return none }
  @nand.page_bytes(address)
}

// Whether any page was ever written, even if it has been discarded since.
pub spec fn PageLog.is_written(self) -> Bool {
  any page in 0..@plan.capacity { @tables.map.address_of(page) is not none }
}

// What holds between writes: either the open block is new, or cleaning is on schedule.
pub spec fn PageLog.is_ready(self) -> Bool {
  if @victim == @open { @is_blank(@open) } else { @can_finish_in(@room()) }
}

// What holds wherever a cut falls.
pub spec fn PageLog.is_recoverable(self) -> Bool {
  if @victim == @open { @is_blank(@open) } else { @is_within_a_step() }
}

// Whether a reopening could carry on from here. It has to work the plan out from the capacity.
pub spec fn PageLog.can_reopen(self) -> Bool {
  @is_recoverable() and follows_from_capacity(@plan, @nand.geometry, @nand.timings)
}

// Whether cleaning is at most one step behind.
pub spec fn PageLog.is_within_a_step(self) -> Bool {
  @victim != @open and @can_finish_in(@room() + 1)
}

spec fn PageLog.room(self) -> Int { @nand.room(@open) }

spec fn PageLog.can_finish_in(self, room: Int) -> Bool {
  keeps_up(room, @tables.map.live[@victim], @plan.copies_per_write, @plan.copies_with_erase)
}

// Whether the copies that a function has asked for so far are no more than the plan gives one
// write, with or without an erase.
pub spec fn has_copied_within(plan: Plan) -> Bool {
  Nand.copy_page.calls.size
    <= if Nand.erase called { plan.copies_with_erase } else { plan.copies_per_write }
}

// The most time that a write has for cleaning.
pub spec fn PageLog.cleaning_micros(self) -> Int {
  @plan.max_delay.micros() - @nand.timings.program.micros()
}

spec fn PageLog.has_taken(self, before: PageLog, micros: Int) -> Bool {
  @nand.has_taken(before.nand, micros)
}

pub spec fn PageLog.has_same_setup(self, before: PageLog) -> Bool {
  @plan == before.plan
    and @nand.geometry == before.nand.geometry
    and @nand.timings == before.nand.timings
}

// Whether the chip's clock has moved on by this much, and nothing else has changed.
pub spec fn PageLog.has_only_aged(self, before: PageLog, time: Duration) -> Bool {
  @nand.has_only_aged(before.nand, time) and identical(self, PageLog { ..before, nand: @nand })
}

pub spec fn PageLog.has_same_pages(self, before: PageLog) -> Bool {
  @has_same_setup(before)
    and @is_written() == before.is_written()
    and every page in 0..@plan.capacity { @contents(page) == before.contents(page) }
}

pub spec fn PageLog.has_written(self, before: PageLog, page: Int, contents: [u8]?) -> Bool {
  @has_same_setup(before) and @contents(page) == contents and every other in 0..@plan.capacity {
    other == page or @contents(other) == before.contents(other)
  }
}
