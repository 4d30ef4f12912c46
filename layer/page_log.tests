import random
import ./fixtures { gigabit, quick_erase, small, typical }
import ./survey { survey_chip }

fn new_log(geometry: Geometry, timings: Timings, capacity: Int) -> PageLog {
  PageLog(geometry, timings, Plan(geometry, timings, capacity))
}

pub fn set_clock(edit log: PageLog, elapsed: Duration) { nand.set_clock(edit log.nand, elapsed) }

fn PageLog.contents_of(edit self, page: Size) -> List<u8> {
  var buffer = List.filled(@nand.geometry.page_size, u8(0))
  expect @read(page, edit buffer)
  buffer
}

fn PageLog.timed_write(edit self, page: Size, contents: [u8]) -> Duration {
  start = @nand.elapsed
  delay = @write(page, contents)
  expect delay == @nand.elapsed - start
  delay
}

test "overwriting a page midway through cleaning doesn't revive its old value" {
  var log = new_log(small, quick_erase, 8)
  for page in 0..3 { log.write(page, "old{page}") }
  for _ in 0..14 { log.write(7, "fill") }

  // Page 0 has been copied, page 1 is next, and page 2 comes after it.
  expect log.victim == 0 and log.tables.map.live[0] == 2 and log.cursor == 1
  overwritten = each(0..3)
  log.write(overwritten, "new!")

  for _ in 0..50 {
    for page in 0..3 {
      expected = if page == overwritten { "new!" } else { "old{page}" }
      expect log.contents_of(page) == expected.bytes
    }

    log.write(7, "fill")
  }
}

test "a tombstone hides its page, however often it's copied, until the page is written again" {
  var log = new_log(Geometry { ..small, blocks: 2, pages_per_block: 2 }, quick_erase, 2)
  var buffer = [u8(9); 4]
  log.write(0, "rain")
  log.write(1, "hail")
  log.write(1, none)
  for _ in 0..each(0..4) { log.write(0, "snow") }
  if each(false, true) { log = log.reopened(none) }

  start = log.nand.elapsed
  expect not log.read(1, edit buffer) and buffer == [9; 4] and log.nand.elapsed == start
  log.write(1, "mist")
  for _ in 0..4 {
    expect log.contents_of(1) == "mist".bytes
    log.write(0, "snow")
  }
}

test "writes and copies are numbered in one sequence, beside their page and the capacity" {
  var log = new_log(Geometry { ..small, blocks: 2, pages_per_block: 2 }, quick_erase, 2)
  for page in [0, 1, 0] { log.write(page, "rain") }
  expect log.nand.look(2) == :programmed(Spare { page: 0, capacity: 2, sequence: 2 })
  expect log.nand.look(3) == :programmed(Spare { page: 1, capacity: 2, sequence: 3 })
}

type Workload = in_order | scattered | one_page | fullest_block

fn PageLog.next_page(self, workload: Workload, turn: Int, edit rng: random.Rng) -> Int {
  match workload {
    :in_order => turn % @plan.capacity
    :scattered => rng.below(@plan.capacity)
    :one_page => 0
    :fullest_block => @page_in_fullest_block()
  }
}

// Overwriting this page keeps the blocks evenly filled, which is what makes cleaning hardest.
fn PageLog.page_in_fullest_block(self) -> Int {
  fullness = List.filled_by(@plan.capacity, page => {
    address = @tables.map.address_of(page) else panic("every page has been written")
    block = address / @nand.geometry.pages_per_block
    if block == @open or block == @victim { 0 } else { Int(@tables.map.live[block]) }
  })

  fullness.find_max_by(live => live) else panic("a capacity is at least 1")
}

// Fills the layer and then runs a workload, beside a plain list of each page's latest value.
fn compare_with_list(edit log: PageLog, workload: Workload, seed: u64) {
  var rng = random.new(seed), latest = List.filled(log.plan.capacity, u32(0))
  for turn in 0..8 * log.nand.geometry.pages() {
    page = if turn < latest.size { turn } else { log.next_page(workload, turn, edit rng) }
    if turn >= latest.size { expect log.contents_of(page).le32(0) == latest[page] }

    latest[page] = u32(turn)
    expect log.timed_write(page, latest[page].le_bytes()) <= log.plan.max_delay
  }

  for page, value in latest { expect log.contents_of(page).le32(0) == value }
}

test "every capacity keeps its delay and its data" {
  geometry = Geometry { blocks: each(2, 3, 6), pages_per_block: each(1, 2, 5, 12), page_size: 4 }
  timings = Timings { ..quick_erase, erase: each(1us, 4us, 13us) }
  workload = each(Workload.all)
  for capacity in 1..=geometry.pages() - geometry.pages_per_block {
    var log = new_log(geometry, timings, capacity)
    compare_with_list(edit log, workload, u64(capacity))
  }
}

test "a chip with a real one's blocks and timings keeps its delay and its data" {
  var log = new_log(Geometry { ..gigabit, page_size: 4 }, typical, 58_311)
  compare_with_list(edit log, :scattered, 1)
}

type Side = Int where 2 <= it <= 20

test "any chip keeps its delay and its data" (
  blocks: Side,
  pages_per_block: Side,
  timings: Timings,
  spare: u8,
  seed: u64,
) {
  geometry = Geometry { blocks, pages_per_block, page_size: 4 }
  largest = geometry.pages() - pages_per_block
  var log = new_log(geometry, timings, largest - Int(spare) % largest)
  compare_with_list(edit log, :scattered, seed)
}

// All that decides what later writes will do, which is everything but the clock and the bytes.
fn PageLog.state(self) -> List<Int> {
  var state: List<Int> = [@open, @victim, @cursor]
  for room in @tables.rooms { state.push(room) }

  // Pages are interchangeable, so it doesn't matter which one is at a live address.
  for address in 0..@nand.geometry.pages() {
    state.push(
      if @tables.map.page_at(address) is none { -1 } else { Int(@tables.tombstones[address]) }
    )
  }

  var waiting = copy @candidates
  while waiting.size > 0 { state.push(waiting.pop()) }
  state
}

// Tries every write in every state that any sequence of writes can reach.
fn slowest_possible_write(take start: PageLog) -> Duration {
  var slowest = 0s, seen = Set<List<Int>>(), pending: List<PageLog> = [start]
  while pending.pop() is some(log) {
    for page in 0..log.plan.capacity {
      var next = log
      slowest = max(slowest, next.timed_write(page, "x"))
      if seen.add(next.state()) { pending.push(next) }
    }
  }

  slowest
}

test "on a tiny chip, the slowest possible write takes exactly the stated delay" {
  (blocks, pages_per_block) = each((2, 1), (5, 1), (2, 6), (3, 4), (4, 2))
  geometry = Geometry { blocks, pages_per_block, page_size: 1 }
  timings = Timings { ..quick_erase, erase: each(1us, 4us, 9us) }
  for capacity in 1..=geometry.pages() - pages_per_block {
    log = new_log(geometry, timings, capacity)
    expect slowest_possible_write(log) == log.plan.max_delay
  }
}

// Reopens the log's chip. If that's cut, the log that's returned is only good for its chip.
fn PageLog.reopened(take self, cut_after: Duration?) -> PageLog {
  spec last = self
  var log = self
  var taken = log.take_nand()
  start = taken.elapsed
  taken.restore_power(cut_after)
  found = survey_chip(edit taken, log.plan.capacity)
  log = PageLog.resume(taken, log.plan, found, proof_only(last))
  _ = log.advance_cleaning() catch _ { 0s }
  expect log.nand.elapsed - start <= log.plan.max_reopening
  log
}

fn PageLog.addressed_values(self) -> List<u8?> {
  var nand = copy @nand, values = List<u8?>(), buffer = [u8(0)]
  nand.restore_power(none)
  for page in 0..@plan.capacity {
    values.push(none)
    nand.read(@address_of_contents(page) else continue, edit buffer)
    values[page] = buffer[0]
  }

  values
}

// Every operation takes at least this long, so cuts that are this far apart reach all of them.
const between_cuts = 3us

// The times for a cut, from 0s to just past the delay.
fn PageLog.cuts_to_try(self) -> List<Duration> {
  List.filled_by(@plan.max_delay / between_cuts + 2, steps => between_cuts * steps)
}

// Checks that a reopening keeps every page, wherever its cleaning is cut. Returns each outcome.
fn PageLog.check_every_reopening(self) -> List<PageLog> {
  var outcomes = List<PageLog>()
  values = @addressed_values()
  for cut in @cuts_to_try() {
    next = (copy self).reopened(@nand.timings.read * @nand.geometry.pages() + cut)
    expect next.addressed_values() == values
    outcomes.push(next)
  }

  outcomes
}

// Checks that a write or a discard keeps the delay, and changes just its own page, wherever it's
// cut once it has begun. Returns each outcome.
fn PageLog.check_every_write(self, has_discards: Bool) -> List<PageLog> {
  var outcomes = List<PageLog>()
  values = @addressed_values()
  cuts = @cuts_to_try()
  for page in 0..@plan.capacity {
    var choices: List<u8?> = [(values[page] else 0) +% 1]
    if has_discards and values[page] is not none { choices.push(none) }
    for value in choices {
      var expected = copy values
      expected[page] = value
      for cut in cuts[1..] {
        var next = copy self
        next.cut_power(cut)
        _ = {
          if value is some(byte) { next.write(page, [byte]) } else { next.write(page, none) }
        } catch _ {
          0s
        }

        expect next.nand.elapsed - @nand.elapsed <= @plan.max_delay
        expect next.addressed_values() == expected
        outcomes.push(next)
      }
    }
  }

  outcomes
}

// Makes those checks in every state that a chip can reach, at each capacity.
fn check_every_series(blocks: Size, pages_per_block: Size, erase: Duration, has_discards: Bool) {
  geometry = Geometry { blocks, pages_per_block, page_size: 1 }
  timings = Timings { ..quick_erase, erase }
  for capacity in 1..=geometry.pages() - pages_per_block {
    var seen = Set<(Bool, List<Int>)>()
    var pending: List<PageLog> = [new_log(geometry, timings, capacity)]
    while pending.pop() is some(log) {
      outcomes = if log.nand.has_power() {
        log.check_every_write(has_discards)
      } else {
        log.check_every_reopening()
      }

      for next in take outcomes {
        var running = next
        if running.nand.has_power() { running.nand.restore_power(none) }
        if seen.add((running.nand.has_power(), running.state())) { pending.push(running) }
      }
    }
  }
}

test "on a tiny chip, no series of writes, cuts and reopenings loses a page or breaks a bound" {
  (blocks, pages_per_block) = each((2, 1), (4, 1), (2, 5), (3, 3), (4, 2))
  check_every_series(blocks, pages_per_block, each(4us, 9us), has_discards: false)
}

// Each live page may be a tombstone or not, so there are far more states for a chip's size.
test "on a tiny chip, no series with discards loses a page, brings one back or breaks a bound" {
  (blocks, pages_per_block) = each((2, 1), (4, 1), (2, 4), (3, 2))
  check_every_series(blocks, pages_per_block, each(4us, 9us), has_discards: true)
}
