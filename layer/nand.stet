// A simulated NAND chip with a clock of its own. Breaking one of the chip's rules is a panic.

// Pages are numbered in 32 bits, and one number is kept to mean "no page".
pub const max_pages = 0xffff_ffff

// Cleaning copies from one block to another, so there have to be two. The page size is in bytes.
pub data Geometry { blocks: Size, pages_per_block: Size, page_size: Size }
  where blocks >= 2
    and pages_per_block >= 1
    and page_size >= 1
    and blocks * pages_per_block <= max_pages
    and blocks * pages_per_block * page_size <= Size.max_items()  // One list holds all the bytes.

pub fn Geometry.pages(self) -> Size { @blocks * @pages_per_block }

// The upper limit keeps the time to clean the largest possible block within a Duration's range.
pub type OperationTime = Duration where 1us <= it <= 1m

// The longest that it takes to read a page, to program a page and to erase a block.
pub data Timings { read: OperationTime, program: OperationTime, erase: OperationTime }

pub fn Timings.copy_time(self) -> Duration { @read + @program }

// The longest Duration, which is about 36,000 years. The chip still works once its clock is here.
pub const clock_limit = 1us * (1 << 60)

// A page's spare bytes, which are programmed and read with it. The layer uses 17 of the 32.
pub data Spare {
  // Which of the caller's pages this is a value of.
  page: u32,
  // The capacity that it was written under.
  capacity: u32,
  // How many pages were programmed before it. Of a page's values, the latest has the highest.
  sequence: Int,
  // Whether this is a tombstone, which says that the page was discarded and has no contents.
  is_tombstone: Bool = false,
} where page < capacity and 0 <= sequence < Int.max_value()

// A count that only the proofs keep. Unlike a plain Int, it has no upper limit, so counting one
// more program can't overflow.
pub spec data Tally { count: Int }

// What a look at a page finds.
pub type Sight = blank | spoiled | programmed(Spare)

pub data PowerLost {}

PowerLost is Shown {
  fn text(self) -> Text { "power was lost" }
}

// A page's address is its block times `pages_per_block`, plus its position in that block. Code can
// only learn what's on the chip by reading it.
pub type Nand {
  pub readonly geometry: Geometry,
  pub readonly timings: Timings,
  pub readonly elapsed: Duration = 0s,
  // The time until a cut, if one is waiting, and 0s once it has come. It's counted down, and isn't
  // a time on the clock, since that may have stopped.
  pub readonly power_left: Duration? = none,
  // How many pages of each block have been programmed since it was erased.
  used: List<u32>,
  // Whether each block's last erase was cut short. Such a block has no pages, and takes none.
  spoiled: List<Bool>,
  bytes: List<u8>,
  spares: List<Spare>,
  // How many pages have been programmed in the chip's life.
  pub readonly programs: ProofOnly<Tally> = proof_only(Tally { count: 0 }),
}
  claim @used.size == @geometry.blocks
  claim if @is_present() {
    @bytes.size == @geometry.pages() * @geometry.page_size
  } else {
    not @has_power()
  }
  claim every count in @used { count <= @geometry.pages_per_block }
  claim @spoiled.size == @geometry.blocks and @spares.size == @geometry.pages()
  claim every block in 0..@geometry.blocks {
    if @spoiled[block] { @used[block] == 0 }
  }
  claim if @power_left is some(left) { left >= 0s }
  claim every pub method except [take_out] {
    @has_kept_rules(old self) and @has_timed_its_work(old self)
  }

// Returns a chip with every block erased.
pub fn Nand.new(geometry: Geometry, timings: Timings) -> Nand {
  claim result.geometry == geometry and result.timings == timings and result.elapsed == 0s
  claim result.power_left is none and every block in 0..geometry.blocks { result.is_blank(block) }
  claim result.is_present() and result.programs.count == 0
  claim every address in 0..geometry.pages() { result.spare_at(address) is none }

  Nand {
    geometry,
    timings,
    used: List.filled(geometry.blocks, u32(0)),
    spoiled: List.filled(geometry.blocks, false),
    bytes: List.filled(geometry.pages() * geometry.page_size, u8(0)),
    spares: List.filled(geometry.pages(), Spare { page: 0, capacity: 1, sequence: 0 }),
  }
}

fn Nand.is_full(self, block: Size) -> Bool {
  @spoiled[block] or @used[block] == @geometry.pages_per_block
}

fn Nand.is_programmed(self, address: Size) -> Bool {
  require address < @geometry.pages()
  claim never panics

  // An erase leaves the bytes, so this is all that tells a page from one that was lost.
  claim result
    == any block, count in @used { 0 <= address - block * @geometry.pages_per_block < count }

  address % @geometry.pages_per_block < @used[address / @geometry.pages_per_block]
}

pub fn Nand.has_power(self) -> Bool { @power_left != 0s }

// Replaces any cut that's still waiting. One that has come can't be taken back.
pub fn Nand.cut_power(edit self, after: Duration) {
  if @has_power() { @power_left = max(after, 0s) }
}

// Turns the power on, with a new cut waiting if one is given.
pub fn Nand.restore_power(edit self, cut_after: Duration?) {
  proved require @is_present()
  claim never panics
  claim @has_same_cells(old self) and @elapsed == old @elapsed
  claim if cut_after is some(after) { @power_left == max(after, 0s) } else { @power_left is none }

  @power_left = cut_after.map(after => max(after, 0s))
}

// Hands the chip over without copying its bytes. What's left behind never has power again.
pub fn Nand.take_out(edit self) -> Nand {
  claim never panics
  claim identical(result, old self) and not @is_present()
  claim identical(self, Nand { ..old self, power_left: 0s, bytes: @bytes })

  bytes = replace(edit @bytes, [])
  power_left = replace(edit @power_left, 0s)
  Nand { ..self, power_left, bytes }
}

pub fn Nand.is_present(self) -> Bool { not @bytes.is_empty() }

pub fn Nand.read(edit self, address: Size, edit buffer: [u8]) fails PowerLost {
  require address < @geometry.pages(), @is_programmed(address), buffer.size == @geometry.page_size
  claim never panics
  claim succeeds == (old self).has_power()
  claim if fails { identical(self, old self) and buffer == old buffer }
  claim if succeeds {
    buffer == @page_bytes(address) and @has_only_aged(old self, @timings.read)
  }

  @spend(@timings.read)
  start = address * @geometry.page_size
  buffer.copy_from(@bytes[start..start + buffer.size])
}

// Reads a page for its spare bytes. That takes a read's time, whatever it finds.
pub fn Nand.look(edit self, address: Size) -> Sight fails PowerLost {
  require address < @geometry.pages()
  claim never panics
  claim succeeds == (old self).has_power()
  claim if fails { identical(self, old self) }
  claim if succeeds { @has_only_aged(old self, @timings.read) }
  claim if succeeds {
    @spare_at(address) == if result is :programmed(spare) { spare } else { none }
  }

  claim if succeeds {
    (result is :blank)
      == (@geometry.pages_per_block - address % @geometry.pages_per_block
        <= @room(address / @geometry.pages_per_block))
  }

  @spend(@timings.read)
  if @is_programmed(address) { return :programmed(@spares[address]) }
  if @spoiled[address / @geometry.pages_per_block] { :spoiled } else { :blank }
}

// Programs the next page of a block, and returns its address. There's no way to name another page,
// so none can be programmed twice or out of order. With no contents, it programs only the spare
// bytes, which takes just as long and still uses up the page.
pub fn Nand.program(edit self, block: Size, contents: [u8]?, spare: Spare) -> Size fails PowerLost {
  require block < @geometry.blocks, not @is_full(block)
  require if contents is some(bytes) { bytes.size == @geometry.page_size }
  claim never panics
  claim succeeds == (old self).has_power()
  claim if fails { identical(self, old self) }
  claim if succeeds { @has_appended(old self, block, result, contents, spare) }
  claim if succeeds { @has_taken(old self, @timings.program.micros()) }

  @spend(@timings.program)
  address = @use_next_page(block, spare)
  start = address * @geometry.page_size
  if contents is some(bytes) { @bytes[start..start + bytes.size].copy_from(bytes) }
  proof other_pages_are_kept(old @bytes, @bytes, @geometry, address)
  address
}

// Reads a page, programs it as the next page of a block with new spare bytes, and returns its
// address.
pub fn Nand.copy_page(edit self, source: Size, block: Size, spare: Spare) -> Size fails PowerLost {
  require source < @geometry.pages(), @is_programmed(source)
  require block < @geometry.blocks, not @is_full(block)
  claim never panics
  claim succeeds == (old self).has_power()
  claim if fails { identical(self, old self) }
  claim if succeeds {
    @has_appended(old self, block, result, (old self).page_bytes(source), spare)
  }

  claim if succeeds {
    @has_taken(old self, @timings.read.micros() + @timings.program.micros())
  }

  @spend(@timings.copy_time())
  address = @use_next_page(block, spare)
  size = @geometry.page_size
  @bytes.copy_items(source * size, address * size, size)
  proof other_pages_are_kept(old @bytes, @bytes, @geometry, address)
  address
}

// An erase that would end after a cut stops there, and spoils its block. Either way the bytes are
// left as they are, since no page can be read until it's programmed again.
pub fn Nand.erase(edit self, block: Size) fails PowerLost {
  require block < @geometry.blocks
  claim never panics
  claim succeeds == (old self).has_power_for(@timings.erase)
  claim if succeeds {
    @is_blank(block) and @has_taken(old self, @timings.erase.micros())
  }

  claim if not (old self).has_power() { identical(self, old self) }
  claim if fails and old @power_left is some(left) and left > 0s {
    @spoiled[block] and @has_taken(old self, left.micros())
  }

  claim every other in 0..@geometry.blocks { other == block or @has_same_block(old self, other) }
  claim every address in 0..@geometry.pages() {
    @spare_at(address)
      == if address / @geometry.pages_per_block == block and (old self).has_power() {
        none
      } else {
        (old self).spare_at(address)
      }
  }

  time = min(@timings.erase, @power_left else @timings.erase)
  @spend(time)
  @used[block] = 0
  @spoiled[block] = time < @timings.erase
  if @spoiled[block] { fail PowerLost {} }
}

// Begins an operation, unless the power is off. The board holds enough charge to finish it.
fn Nand.spend(edit self, time: Duration) fails PowerLost {
  if not @has_power() { fail PowerLost {} }
  @elapsed += time
  if @power_left is some(left) { @power_left = max(left - time, 0s) }
}

fn Nand.use_next_page(edit self, block: Size, spare: Spare) -> Size {
  require block < @geometry.blocks, not @is_full(block)

  address = block * @geometry.pages_per_block + @used[block]
  @used[block] += 1
  @spares[address] = spare
  @programs = proof_only(Tally { count: @programs.count + 1 })
  address
}

// The claims above are written in terms of these definitions, which are never compiled.

pub spec fn Nand.page_bytes(self, address: Int) -> [u8] {
  page_in(@bytes, @geometry.page_size, address)
}

// How many more pages a block can take before it has to be erased.
pub spec fn Nand.room(self, block: Int) -> Int {
  require 0 <= block < @geometry.blocks

  if @spoiled[block] { 0 } else { @geometry.pages_per_block - @used[block] }
}

pub spec fn Nand.is_blank(self, block: Int) -> Bool {
  require 0 <= block < @geometry.blocks

  @room(block) == @geometry.pages_per_block
}

// A page's spare bytes, if it's programmed.
pub spec fn Nand.spare_at(self, address: Int) -> Spare? {
  if 0 <= address < @geometry.pages() and @is_programmed(address) { @spares[address] } else { none }
}

pub spec fn Nand.sequence_at(self, address: Int) -> Int {
  if @spare_at(address) is some(spare) { spare.sequence } else { -1 }
}

spec fn page_in(bytes: [u8], size: Int, address: Int) -> [u8] {
  opaque

  start = address * size
  if 0 <= start <= start + size <= bytes.size { bytes[start..start + size] } else { [] }
}

// The rules for any operation, including one that's added later. A block is either erased whole or
// gains at most its next page, and a page that stays programmed keeps its bytes. A spoiled block
// gains none, and nothing happens without power.
spec fn Nand.has_kept_rules(self, before: Nand) -> Bool {
  @geometry == before.geometry
    and (every block in 0..@geometry.blocks {
      @used[block] == 0
        or (0 <= @used[block] - before.used[block] <= 1 and not before.spoiled[block])
    })
    and (before.has_power() or identical(self, Nand { ..before, power_left: @power_left }))
    and every address in 0..@geometry.pages() {
      if before.is_programmed(address) and @is_programmed(address) {
        @page_bytes(address) == before.page_bytes(address)
          and @spares[address] == before.spares[address]
      }
    }
}

// No operation is free, or a write could hide work in it. Each changes at most one block, and the
// clock moves on by at least the time to program a page or to erase, if that's what it did. Only an
// erase that spoils its block can be shorter, and then the power is off.
spec fn Nand.has_timed_its_work(self, before: Nand) -> Bool {
  @geometry == before.geometry
    and @timings == before.timings
    and @elapsed >= before.elapsed
    and every block in 0..@geometry.blocks {
      if not @has_same_block(before, block) {
        time = if @used[block] == 0 { @timings.erase } else { @timings.program }
        (if @spoiled[block] { not @has_power() } else { @elapsed >= before.elapsed + time })
          and every other in 0..@geometry.blocks {
            other == block or @has_same_block(before, other)
          }
      }
    }
}

spec fn Nand.has_same_block(self, before: Nand, block: Int) -> Bool {
  require 0 <= block < @geometry.blocks, @geometry == before.geometry

  @used[block] == before.used[block] and @spoiled[block] == before.spoiled[block]
}

// The time for all the programs, copies and erases that a function has asked for so far.
pub spec fn micros_of_work(timings: Timings) -> Int {
  Nand.program.calls.size * timings.program.micros()
    + Nand.copy_page.calls.size * (timings.read.micros() + timings.program.micros())
    + Nand.erase.calls.size * timings.erase.micros()
}

pub spec fn Nand.has_power_for(self, time: Duration) -> Bool {
  if @power_left is some(left) { left >= time }
}

// Whether the clock has moved on by exactly this much, or else as far as it can go, and any cut is
// that much nearer.
pub spec fn Nand.has_taken(self, before: Nand, micros: Int) -> Bool {
  @elapsed.micros() == min(before.elapsed.micros() + micros, clock_limit.micros())
    and if before.power_left is some(had) {
      @power_left is some(left) and left.micros() == max(had.micros() - micros, 0)
    } else {
      @power_left is none
    }
}

// Whether the power has gone, at a cut that was due in less than this time, and the clock has moved
// on by no more than that.
pub spec fn Nand.was_cut_within(self, before: Nand, micros: Int) -> Bool {
  not @has_power()
    and (before.power_left is some(had) and had.micros() < micros)
    and 0 <= @elapsed.micros() - before.elapsed.micros() <= micros
}

// Whether nothing has changed but the clock and the power.
pub spec fn Nand.has_same_cells(self, before: Nand) -> Bool {
  identical(self, Nand { ..before, elapsed: @elapsed, power_left: @power_left })
}

// Whether this much time has gone by, and nothing else has changed.
pub spec fn Nand.has_only_aged(self, before: Nand, time: Duration) -> Bool {
  @has_same_cells(before) and @has_taken(before, time.micros())
}

// Whether a block has gained one page, at this address and with any contents that are given, and
// no other page has changed.
pub spec fn Nand.has_appended(
  self,
  before: Nand,
  block: Size,
  address: Size,
  contents: [u8]?,
  spare: Spare,
) -> Bool {
  @geometry == before.geometry
    and @timings == before.timings
    and @spoiled == before.spoiled
    and block < @geometry.blocks
    and address < @geometry.pages()
    and address / @geometry.pages_per_block == block
    and address % @geometry.pages_per_block == before.used[block]
    and (every other in 0..@geometry.blocks {
      @used[other] == before.used[other] + Int(other == block)
    })
    and (contents is none or @page_bytes(address) == contents)
    and @programs.count == before.programs.count + 1
    and before.spare_at(address) is none
    and @spare_at(address) == spare
    and every other in 0..@geometry.pages() {
      other == address
        or (@page_bytes(other) == before.page_bytes(other)
          and @spare_at(other) == before.spare_at(other))
    }
}

proof fn other_pages_are_kept(before: [u8], after: [u8], geometry: Geometry, address: Int) {
  spec size = geometry.page_size

  require after.size == before.size
  require every at in 0..after.size {
    address * size <= at < address * size + size or after[at] == before[at]
  }

  claim every other in 0..geometry.pages() {
    other == address or page_in(after, size, other) == page_in(before, size, other)
  }
}
