import random

// An erase takes as long as one copy, so cleaning is spread over as many writes as it can be.
const quick_erase = Timings { read: 1us, program: 3us, erase: 4us }
const small = Geometry { blocks: 3, pages_per_block: 8, page_size: 4 }

test "a page holds what was last written to it" {
  var flash = Flash(small, quick_erase, 8)
  expect flash.read(7) is none
  flash.write(7, "rain")
  flash.write(0, "hail")
  flash.write(7, "snow")
  expect flash.read(7) == "snow".bytes
  expect flash.read(0) == "hail".bytes
  expect flash.elapsed() == 11us
}

test "reading an unwritten page leaves the buffer alone" {
  var flash = Flash(small, quick_erase, 8), buffer = [u8(9); 4]
  expect not flash.read_into(0, edit buffer)
  expect buffer == [9; 4]
}

test "a bad request changes nothing and takes no time" {
  var flash = Flash(small, quick_erase, 8), buffer = [u8(0); 5]
  flash.write(0, "rain")
  page = each(-1, 8, Int.max_value())
  expect flash.write(page, "hail") fails :no_such_page(_)
  expect flash.read(page) fails :no_such_page(_)
  expect flash.write(0, "") fails :wrong_size(0)
  expect flash.write(0, "sleet") fails :wrong_size(5)
  expect flash.read_into(0, edit buffer) fails :wrong_size(5)
  expect flash.elapsed() == 3us
  expect flash.read(0) == "rain".bytes
}

expect "{BadRequest.no_such_page(8)}" == "page 8 is outside the capacity"
expect "{BadRequest.wrong_size(5)}" == "a buffer of 5 bytes isn't the size of a page"
expect Flash(small, quick_erase, 17) fails :too_little_spare(16)
expect Flash(small, quick_erase, 9, deadline: 7us) fails :too_little_spare(8)
expect Flash(small, quick_erase, 8, deadline: 7us).plan.max_delay == 7us

test "overwriting a page midway through cleaning doesn't revive its old value" {
  var flash = Flash(small, quick_erase, 8)
  for page in 0..3 { flash.write(page, "old{page}") }
  for _ in 0..14 { flash.write(7, "fill") }

  // Page 0 has been copied, page 1 is next, and page 2 comes after it.
  expect flash.victim == 0 and flash.map.live[0] == 2 and flash.cursor == 1
  overwritten = each(0..3)
  flash.write(overwritten, "new!")

  for _ in 0..50 {
    for page in 0..3 {
      expected = if page == overwritten { "new!" } else { "old{page}" }
      expect flash.read(page) == expected.bytes
    }

    flash.write(7, "fill")
  }
}

type Workload = in_order | scattered | one_page | fullest_block

fn Flash.next_page(self, workload: Workload, turn: Int, edit rng: random.Rng) -> Int {
  match workload {
    :in_order => turn % @plan.capacity
    :scattered => rng.below(@plan.capacity)
    :one_page => 0
    :fullest_block => @page_in_fullest_block()
  }
}

// Overwriting this page keeps the blocks evenly filled, which is what makes cleaning hardest.
fn Flash.page_in_fullest_block(self) -> Int {
  fullness = List.filled_by(@plan.capacity, page => {
    address = @map.address_of(page) else panic("every page has been written")
    block = address / @chip.geometry.pages_per_block
    if block == @open or block == @victim { 0 } else { Int(@map.live[block]) }
  })

  fullness.find_max_by(live => live) else panic("a capacity is at least 1")
}

// Fills the layer and then runs a workload, beside a plain list of each page's latest value.
fn compare_with_list(edit flash: Flash, workload: Workload, seed: u64) {
  var rng = random.new(seed), latest = List.filled(flash.plan.capacity, u32(0))
  for turn in 0..8 * flash.chip.geometry.pages() {
    page = if turn < latest.size { turn } else { flash.next_page(workload, turn, edit rng) }
    if turn >= latest.size { expect flash.read(page)?.le32(0) == latest[page] }

    latest[page] = u32(turn)
    start = flash.elapsed()
    delay = flash.write(page, latest[page].le_bytes())
    expect delay == flash.elapsed() - start and delay <= flash.plan.max_delay
  }

  for page, value in latest { expect flash.read(page)?.le32(0) == value }
}

test "every capacity keeps its delay and its data" {
  geometry = Geometry { blocks: each(2, 3, 6), pages_per_block: each(1, 2, 5, 12), page_size: 4 }
  timings = Timings { ..quick_erase, erase: each(1us, 4us, 13us) }
  workload = each(Workload.all)
  for capacity in 1..=geometry.pages() - geometry.pages_per_block {
    var flash = Flash(geometry, timings, capacity)
    compare_with_list(edit flash, workload, u64(capacity))
  }
}

test "so does a chip with a real one's blocks and timings" {
  geometry = Geometry { blocks: 1024, pages_per_block: 64, page_size: 4 }
  var flash = Flash(geometry, Timings { read: 25us, program: 200us, erase: 2ms }, 58_311)
  compare_with_list(edit flash, :scattered, 1)
}

type Side = Int where 2 <= it <= 20

test "so does any chip" (
  blocks: Side,
  pages_per_block: Side,
  timings: Timings,
  spare: u8,
  seed: u64,
) {
  geometry = Geometry { blocks, pages_per_block, page_size: 4 }
  largest = geometry.pages() - pages_per_block
  var flash = Flash(geometry, timings, largest - Int(spare) % largest)
  compare_with_list(edit flash, :scattered, seed)
}

// All that decides what later writes will do, which is everything but the clock and the bytes.
fn Flash.state(self) -> List<Int> {
  var state: List<Int> = [@open, @victim, @cursor]
  for used in @chip.used { state.push(used) }

  // Pages are interchangeable, so it doesn't matter which one is at a live address.
  for address in 0..@chip.geometry.pages() { state.push(Int(@map.page_at(address) is none)) }

  var waiting = copy @candidates
  while waiting.size > 0 { state.push(waiting.pop()) }
  state
}

// Tries every write in every state that any sequence of writes can reach.
fn slowest_possible_write(take start: Flash) -> Duration {
  var slowest = 0s, seen = Set<List<Int>>(), pending: List<Flash> = [start]
  while pending.pop() is some(flash) {
    for page in 0..flash.plan.capacity {
      var next = flash
      slowest = max(slowest, next.write(page, "x"))
      if seen.add(next.state()) { pending.push(next) }
    }
  }

  slowest
}

test "on a tiny chip, the slowest possible write takes exactly the stated delay" {
  (blocks, pages_per_block) = each((2, 1), (5, 1), (2, 6), (3, 4), (4, 2))
  geometry = Geometry { blocks, pages_per_block, page_size: 1 }
  timings = Timings { ..quick_erase, erase: each(1us, 4us, 9us) }
  for capacity in 1..=geometry.pages() - pages_per_block {
    flash = Flash(geometry, timings, capacity)
    expect slowest_possible_write(flash) == flash.plan.max_delay
  }
}
