import sim
import tasks
import ./fixtures { typical }

const first = Spare { page: 1, capacity: 4, sequence: 0 }
const second = Spare { ..first, sequence: 1 }

fn blank_chip() -> Chip {
  Chip(Geometry { blocks: 3, pages_per_block: 2, page_size: 4 }, typical)
}

// Saves a test from making the billions of copies that it takes to run the clock out.
pub fn set_clock(edit chip: Chip, elapsed: Duration) { chip.elapsed = elapsed }

fn Chip.is_erased(self, block: Size) -> Bool { @used[block] == 0 and not @spoiled[block] }

fn Chip.read_text(edit self, address: Size) -> Text {
  var buffer = [u8(0); 4]
  @read(address, edit buffer)
  buffer.utf8_lossy()
}

test "a block's pages are programmed in order until it's full" {
  var chip = blank_chip()
  expect chip.is_erased(1)
  expect chip.program(1, "rain", first) == 2
  expect not chip.is_erased(1) and not chip.is_full(1) and not chip.is_programmed(3)
  expect chip.program(1, "hail", first) == 3
  expect chip.is_full(1)
  expect chip.read_text(2) == "rain"
  expect chip.read_text(3) == "hail"
}

test "a copy outlives the erase of its source" {
  var chip = blank_chip()
  source = chip.program(0, "rain", first)
  expect chip.copy_page(source, 2, second) == 4
  chip.erase(0)
  expect chip.is_erased(0) and not chip.is_programmed(source)
  expect chip.program(0, "snow", first) == source
  expect chip.read_text(4) == "rain"
}

test "each operation moves the clock by its own time" {
  var chip = blank_chip()
  _ = chip.program(0, "rain", first)
  expect chip.elapsed == 200us
  _ = chip.read_text(0)
  expect chip.elapsed == 225us
  _ = chip.copy_page(0, 1, second)
  expect chip.elapsed == 450us
  chip.erase(0)
  expect chip.elapsed == 2450us
}

test "a page's spare bytes are programmed with it, and a look takes one read whatever it finds" {
  var chip = blank_chip()
  source = chip.program(0, "rain", first)
  copied = chip.copy_page(source, 1, second)
  expect chip.look(source) == :programmed(first) and chip.look(copied) == :programmed(second)
  expect chip.look(copied + 1) == :blank
  expect chip.elapsed == 425us + 75us
  chip.erase(0)
  expect chip.look(source) == :blank
}

test "programming only the spare bytes takes a whole page, and a whole program's time" {
  var chip = blank_chip()
  tombstone = Spare { ..first, is_tombstone: true }
  expect chip.program(1, none, tombstone) == 2 and chip.elapsed == 200us
  expect chip.program(1, "rain", second) == 3 and chip.is_full(1)
  expect chip.look(2) == :programmed(tombstone)
}

test "the clock stops at its limit, and the chip goes on working" {
  var chip = blank_chip()
  chip.elapsed = clock_limit - 1us
  _ = chip.program(0, "rain", first)
  expect chip.elapsed == clock_limit
  expect chip.read_text(0) == "rain"
  expect chip.elapsed == clock_limit
}

// A geometry that's out of range panics as it's made.
fn is_geometry(blocks: Size, pages_per_block: Size, page_size: Size) -> Bool {
  sim.allow_panics(1)
  _ = tasks.isolated(() => Geometry { blocks, pages_per_block, page_size }) catch _ { return false }
  true
}

test "a geometry can't have more bytes than a list can hold" {
  expect is_geometry(1024, 64, 1 << 32)
  expect not is_geometry(1024, 64, each(1 << 56, (1 << 32) + 1))
}

test "a read, program or copy that has begun is finished, and nothing begins after it" {
  var chip = blank_chip()
  source = chip.program(0, "rain", first)
  chip.cut_power(1us)
  match each(0..3) {
    0 => expect chip.read_text(source) == "rain" and chip.elapsed == 225us
    1 => expect chip.program(1, "hail", first) == 2 and chip.elapsed == 400us
    else => expect chip.copy_page(source, 1, second) == 2 and chip.elapsed == 425us
  }

  before = copy chip
  expect chip.read_text(source) fails PowerLost {}
  expect chip.program(2, "snow", first) fails PowerLost {}
  expect chip.copy_page(source, 2, second) fails PowerLost {}
  expect chip.erase(0) fails PowerLost {}
  expect chip.look(source) fails PowerLost {}
  expect chip.elapsed == before.elapsed and chip.power_left == 0s
  expect chip.used == before.used and chip.spoiled == before.spoiled
  expect chip.bytes == before.bytes and chip.spares == before.spares
}

test "an erase that would end after the cut stops there, and spoils its block" {
  var chip = blank_chip()
  source = chip.program(0, "rain", first)
  after = each(1us, 1999us)
  chip.cut_power(after)
  expect chip.erase(0) fails PowerLost {}
  expect chip.elapsed == 200us + after
  expect not chip.is_programmed(source) and chip.is_full(0)

  // What was done of the erase counts for nothing.
  chip.restore_power(1999us)
  expect chip.erase(0) fails PowerLost {}
  chip.restore_power(none)
  expect chip.look(source) == :spoiled and chip.look(source + 1) == :spoiled
  chip.erase(0)
  expect chip.look(source) == :blank and chip.program(0, "hail", second) == source
}

test "an erase that ends at the cut is whole" {
  var chip = blank_chip()
  _ = chip.program(0, "rain", first)
  chip.cut_power(2ms)
  chip.erase(0)
  expect chip.is_erased(0) and not chip.has_power()
}
