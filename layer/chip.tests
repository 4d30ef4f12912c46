import sim
import tasks

fn small_chip() -> Chip {
  Chip(
    Geometry { blocks: 3, pages_per_block: 2, page_size: 4 },
    Timings { read: 25us, program: 200us, erase: 2ms },
  )
}

// Saves a test from making the billions of copies that it takes to run the clock out.
pub fn set_clock(edit chip: Chip, elapsed: Duration) { chip.elapsed = elapsed }

fn Chip.read_text(edit self, address: Size) -> Text {
  var buffer = [u8(0); 4]
  @read(address, edit buffer)
  buffer.utf8_lossy()
}

test "a block's pages are programmed in order until it's full" {
  var chip = small_chip()
  expect chip.is_blank(1)
  expect chip.program(1, "rain") == 2
  expect not chip.is_blank(1) and not chip.is_full(1) and not chip.is_programmed(3)
  expect chip.program(1, "hail") == 3
  expect chip.is_full(1)
  expect chip.read_text(2) == "rain"
  expect chip.read_text(3) == "hail"
}

test "a copy outlives the erase of its source" {
  var chip = small_chip()
  source = chip.program(0, "rain")
  expect chip.copy_page(source, 2) == 4
  chip.erase(0)
  expect chip.is_blank(0) and not chip.is_programmed(source)
  expect chip.program(0, "snow") == source
  expect chip.read_text(4) == "rain"
}

test "each operation moves the clock by its own time" {
  var chip = small_chip()
  _ = chip.program(0, "rain")
  expect chip.elapsed == 200us
  _ = chip.read_text(0)
  expect chip.elapsed == 225us
  _ = chip.copy_page(0, 1)
  expect chip.elapsed == 450us
  chip.erase(0)
  expect chip.elapsed == 2450us
}

test "the clock stops at its limit, and the chip goes on working" {
  var chip = small_chip()
  chip.elapsed = clock_limit - 1us
  _ = chip.program(0, "rain")
  expect chip.elapsed == clock_limit
  expect chip.read_text(0) == "rain"
  expect chip.elapsed == clock_limit
}

// A geometry that's out of range panics as it's made.
fn is_geometry(blocks: Size, pages_per_block: Size, page_size: Size) -> Bool {
  sim.allow_panics(1)
  _ = tasks.isolated(() => Geometry { blocks, pages_per_block, page_size }) catch _ { return false }
  true
}

test "a geometry can't have more bytes than a list can hold" {
  expect is_geometry(1024, 64, 1 << 32)
  expect not is_geometry(1024, 64, each(1 << 56, (1 << 32) + 1))
}
