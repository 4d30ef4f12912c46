import sim
import tasks
import ./fixtures { typical }

const first = Spare { page: 1, capacity: 4, sequence: 0 }
const second = Spare { ..first, sequence: 1 }

fn blank_nand() -> Nand {
  Nand(Geometry { blocks: 3, pages_per_block: 2, page_size: 4 }, typical)
}

// Saves a test from making the billions of copies that it takes to run the clock out.
pub fn set_clock(edit nand: Nand, elapsed: Duration) { nand.elapsed = elapsed }

fn Nand.is_erased(self, block: Size) -> Bool { @used[block] == 0 and not @spoiled[block] }

fn Nand.read_text(edit self, address: Size) -> Text {
  var buffer = [u8(0); 4]
  @read(address, edit buffer)
  buffer.utf8_lossy()
}

test "a block's pages are programmed in order until it's full" {
  var nand = blank_nand()
  expect nand.is_erased(1)
  expect nand.program(1, "rain", first) == 2
  expect not nand.is_erased(1) and not nand.is_full(1) and not nand.is_programmed(3)
  expect nand.program(1, "hail", first) == 3
  expect nand.is_full(1)
  expect nand.read_text(2) == "rain"
  expect nand.read_text(3) == "hail"
}

test "a copy outlives the erase of its source" {
  var nand = blank_nand()
  source = nand.program(0, "rain", first)
  expect nand.copy_page(source, 2, second) == 4
  nand.erase(0)
  expect nand.is_erased(0) and not nand.is_programmed(source)
  expect nand.program(0, "snow", first) == source
  expect nand.read_text(4) == "rain"
}

test "each operation moves the clock by its own time" {
  var nand = blank_nand()
  _ = nand.program(0, "rain", first)
  expect nand.elapsed == 200us
  _ = nand.read_text(0)
  expect nand.elapsed == 225us
  _ = nand.copy_page(0, 1, second)
  expect nand.elapsed == 450us
  nand.erase(0)
  expect nand.elapsed == 2450us
}

test "a page's spare bytes are programmed with it, and a look takes one read whatever it finds" {
  var nand = blank_nand()
  source = nand.program(0, "rain", first)
  copied = nand.copy_page(source, 1, second)
  expect nand.look(source) == :programmed(first) and nand.look(copied) == :programmed(second)
  expect nand.look(copied + 1) == :blank
  expect nand.elapsed == 425us + 75us
  nand.erase(0)
  expect nand.look(source) == :blank
}

test "programming only the spare bytes takes a whole page, and a whole program's time" {
  var nand = blank_nand()
  tombstone = Spare { ..first, is_tombstone: true }
  expect nand.program(1, none, tombstone) == 2 and nand.elapsed == 200us
  expect nand.program(1, "rain", second) == 3 and nand.is_full(1)
  expect nand.look(2) == :programmed(tombstone)
}

test "the clock stops at its limit, and the chip goes on working" {
  var nand = blank_nand()
  nand.elapsed = clock_limit - 1us
  _ = nand.program(0, "rain", first)
  expect nand.elapsed == clock_limit
  expect nand.read_text(0) == "rain"
  expect nand.elapsed == clock_limit
}

// A geometry that's out of range panics as it's made.
fn is_geometry(blocks: Size, pages_per_block: Size, page_size: Size) -> Bool {
  sim.allow_panics(1)
  _ = tasks.isolated(() => Geometry { blocks, pages_per_block, page_size }) catch _ { return false }
  true
}

test "a geometry can't have more bytes than a list can hold" {
  expect is_geometry(1024, 64, 1 << 32)
  expect not is_geometry(1024, 64, each(1 << 56, (1 << 32) + 1))
}

test "a read, program or copy that has begun is finished, and nothing begins after it" {
  var nand = blank_nand()
  source = nand.program(0, "rain", first)
  nand.cut_power(1us)
  match each(0..3) {
    0 => expect nand.read_text(source) == "rain" and nand.elapsed == 225us
    1 => expect nand.program(1, "hail", first) == 2 and nand.elapsed == 400us
    else => expect nand.copy_page(source, 1, second) == 2 and nand.elapsed == 425us
  }

  before = copy nand
  expect nand.read_text(source) fails PowerLost {}
  expect nand.program(2, "snow", first) fails PowerLost {}
  expect nand.copy_page(source, 2, second) fails PowerLost {}
  expect nand.erase(0) fails PowerLost {}
  expect nand.look(source) fails PowerLost {}
  expect nand.elapsed == before.elapsed and nand.power_left == 0s
  expect nand.used == before.used and nand.spoiled == before.spoiled
  expect nand.bytes == before.bytes and nand.spares == before.spares
}

test "an erase that would end after the cut stops there, and spoils its block" {
  var nand = blank_nand()
  source = nand.program(0, "rain", first)
  after = each(1us, 1999us)
  nand.cut_power(after)
  expect nand.erase(0) fails PowerLost {}
  expect nand.elapsed == 200us + after
  expect not nand.is_programmed(source) and nand.is_full(0)

  // What was done of the erase counts for nothing.
  nand.restore_power(1999us)
  expect nand.erase(0) fails PowerLost {}
  nand.restore_power(none)
  expect nand.look(source) == :spoiled and nand.look(source + 1) == :spoiled
  nand.erase(0)
  expect nand.look(source) == :blank and nand.program(0, "hail", second) == source
}

test "an erase that ends at the cut is whole" {
  var nand = blank_nand()
  _ = nand.program(0, "rain", first)
  nand.cut_power(2ms)
  nand.erase(0)
  expect nand.is_erased(0) and not nand.has_power()
}
