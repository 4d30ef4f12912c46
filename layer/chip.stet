// A simulated NAND chip with a clock of its own. Breaking one of the chip's rules is a panic.

// Pages are numbered in 32 bits, and one number is kept to mean "no page".
pub const max_pages = 0xffff_ffff

// Cleaning copies from one block to another, so there have to be two. The page size is in bytes.
pub data Geometry { blocks: Size, pages_per_block: Size, page_size: Size }
  where blocks >= 2
    and pages_per_block >= 1
    and page_size >= 1
    and blocks * pages_per_block <= max_pages
    and blocks * pages_per_block * page_size <= Size.max_items()  // One list holds all the bytes.

pub fn Geometry.pages(self) -> Size { @blocks * @pages_per_block }

// The upper limit keeps the time to clean the largest possible block within a Duration's range.
pub type OperationTime = Duration where 1us <= it <= 1m

// The longest that it takes to read a page, to program a page and to erase a block.
pub data Timings { read: OperationTime, program: OperationTime, erase: OperationTime }

pub fn Timings.copy_time(self) -> Duration { @read + @program }

// The longest Duration, which is about 36,000 years. The chip still works once its clock is here.
pub const clock_limit = 1us * (1 << 60)

// A page's address is its block times `pages_per_block`, plus its position in that block.
pub type Chip {
  pub readonly geometry: Geometry,
  pub readonly timings: Timings,
  pub readonly elapsed: Duration = 0s,
  // How many pages of each block have been programmed since it was erased.
  pub readonly used: List<u32>,
  bytes: List<u8>,
}
  claim @used.size == @geometry.blocks and @bytes.size == @geometry.pages() * @geometry.page_size
  claim every count in @used { count <= @geometry.pages_per_block }
  claim every pub method { @has_kept_rules(old self) and @has_timed_its_work(old self) }

// Returns a chip with every block erased.
pub fn Chip.new(geometry: Geometry, timings: Timings) -> Chip {
  claim result.geometry == geometry and result.timings == timings and result.elapsed == 0s
  claim every count in result.used { count == 0 }

  Chip {
    geometry,
    timings,
    used: List.filled(geometry.blocks, u32(0)),
    bytes: List.filled(geometry.pages() * geometry.page_size, u8(0)),
  }
}

pub fn Chip.is_blank(self, block: Size) -> Bool {
  proved require block < @geometry.blocks
  claim never panics

  @used[block] == 0
}

pub fn Chip.is_full(self, block: Size) -> Bool { @used[block] == @geometry.pages_per_block }

pub fn Chip.is_programmed(self, address: Size) -> Bool {
  require address < @geometry.pages()
  claim never panics

  // An erase leaves the bytes, so this is all that tells a page from one that was lost.
  claim result
    == any block, count in @used { 0 <= address - block * @geometry.pages_per_block < count }

  address % @geometry.pages_per_block < @used[address / @geometry.pages_per_block]
}

pub fn Chip.read(edit self, address: Size, edit buffer: [u8]) {
  require address < @geometry.pages(), @is_programmed(address), buffer.size == @geometry.page_size
  claim never panics
  claim buffer == @page_bytes(address)
  claim @has_only_aged(old self, @timings.read)

  start = address * @geometry.page_size
  buffer.copy_from(@bytes[start..start + buffer.size])
  @elapsed += @timings.read
}

// Programs the next page of a block, and returns its address. There's no way to name another page,
// so none can be programmed twice or out of order.
pub fn Chip.program(edit self, block: Size, contents: [u8]) -> Size {
  require block < @geometry.blocks, not @is_full(block), contents.size == @geometry.page_size
  claim never panics
  claim @has_appended(old self, block, result, contents)
  claim @elapsed == old @elapsed + @timings.program

  address = @use_next_page(block)
  start = address * @geometry.page_size
  @bytes[start..start + contents.size].copy_from(contents)
  proof other_pages_are_kept(old @bytes, @bytes, @geometry, address)
  @elapsed += @timings.program
  address
}

// Reads a page, programs it as the next page of a block, and returns its new address.
pub fn Chip.copy_page(edit self, source: Size, block: Size) -> Size {
  require source < @geometry.pages(), @is_programmed(source)
  require block < @geometry.blocks, not @is_full(block)
  claim never panics
  claim @has_appended(old self, block, result, (old self).page_bytes(source))
  claim @elapsed == old @elapsed + @timings.read + @timings.program

  address = @use_next_page(block)
  size = @geometry.page_size
  @bytes.copy_items(source * size, address * size, size)
  proof other_pages_are_kept(old @bytes, @bytes, @geometry, address)
  @elapsed += @timings.copy_time()
  address
}

// The bytes are left as they are, since no page can be read until it's programmed again.
pub fn Chip.erase(edit self, block: Size) {
  require block < @geometry.blocks
  claim never panics
  claim @is_blank(block) and @elapsed == old @elapsed + @timings.erase
  claim every other in 0..@geometry.blocks { other == block or @used[other] == old @used[other] }

  @used[block] = 0
  @elapsed += @timings.erase
}

fn Chip.use_next_page(edit self, block: Size) -> Size {
  require block < @geometry.blocks, not @is_full(block)

  address = block * @geometry.pages_per_block + @used[block]
  @used[block] += 1
  address
}

// The claims above are written in terms of these definitions, which are never compiled.

pub spec fn Chip.page_bytes(self, address: Int) -> [u8] {
  page_in(@bytes, @geometry.page_size, address)
}

spec fn page_in(bytes: [u8], size: Int, address: Int) -> [u8] {
  opaque

  start = address * size
  if 0 <= start <= start + size <= bytes.size { bytes[start..start + size] } else { [] }
}

// The rules for any operation, including one that's added later. A block is either erased whole or
// gains at most its next page, and a page that stays programmed keeps its bytes.
spec fn Chip.has_kept_rules(self, before: Chip) -> Bool {
  @geometry == before.geometry
    and (every block in 0..@geometry.blocks {
      @used[block] == 0 or 0 <= @used[block] - before.used[block] <= 1
    })
    and every address in 0..@geometry.pages() {
      if before.is_programmed(address) and @is_programmed(address) {
        @page_bytes(address) == before.page_bytes(address)
      }
    }
}

// No operation is free, or a write could hide work in it. Each changes at most one block, and the
// clock moves on by at least the time to program a page or to erase, if that's what it did.
spec fn Chip.has_timed_its_work(self, before: Chip) -> Bool {
  @timings == before.timings and @elapsed >= before.elapsed and every block in 0..@geometry.blocks {
    if @used[block] != before.used[block] {
      time = if @used[block] == 0 { @timings.erase } else { @timings.program }
      @elapsed >= before.elapsed + time and every other in 0..@geometry.blocks {
        other == block or @used[other] == before.used[other]
      }
    }
  }
}

// The time for all the programs, copies and erases that a function has asked for so far.
pub spec fn micros_of_work(timings: Timings) -> Int {
  Chip.program.calls.size * timings.program.micros()
    + Chip.copy_page.calls.size * (timings.read.micros() + timings.program.micros())
    + Chip.erase.calls.size * timings.erase.micros()
}

// Whether the clock has moved on by this much, and nothing else has changed.
pub spec fn Chip.has_only_aged(self, before: Chip, time: Duration) -> Bool {
  identical(self, Chip { ..before, elapsed: before.elapsed + time })
}

// Whether a block has gained one page, at this address and with these contents, and no other page
// has changed.
pub spec fn Chip.has_appended(
  self,
  before: Chip,
  block: Size,
  address: Size,
  contents: [u8],
) -> Bool {
  @geometry == before.geometry
    and @timings == before.timings
    and block < @geometry.blocks
    and address < @geometry.pages()
    and address / @geometry.pages_per_block == block
    and address % @geometry.pages_per_block == before.used[block]
    and (every other in 0..@geometry.blocks {
      @used[other] == before.used[other] + Int(other == block)
    })
    and @page_bytes(address) == contents
    and every other in 0..@geometry.pages() {
      other == address or @page_bytes(other) == before.page_bytes(other)
    }
}

proof fn other_pages_are_kept(before: [u8], after: [u8], geometry: Geometry, address: Int) {
  spec size = geometry.page_size

  require after.size == before.size
  require every at in 0..after.size {
    address * size <= at < address * size + size or after[at] == before[at]
  }

  claim every other in 0..geometry.pages() {
    other == address or page_in(after, size, other) == page_in(before, size, other)
  }
}
