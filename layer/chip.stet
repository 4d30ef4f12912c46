// A simulated NAND chip with a clock of its own. Breaking one of the chip's rules is a panic.

// Pages are numbered in 32 bits, and one number is kept to mean "no page".
pub const max_pages = 0xffff_ffff

// Cleaning copies from one block to another, so there have to be two. The page size is in bytes.
pub data Geometry { blocks: Size, pages_per_block: Size, page_size: Size }
  where blocks >= 2
    and pages_per_block >= 1
    and page_size >= 1
    and blocks * pages_per_block <= max_pages

pub fn Geometry.pages(self) -> Size { @blocks * @pages_per_block }

// The upper limit keeps the time to clean the largest possible block within a Duration's range.
pub type OperationTime = Duration where 1us <= it <= 1m

// The longest that it takes to read a page, to program a page and to erase a block.
pub data Timings { read: OperationTime, program: OperationTime, erase: OperationTime }

pub fn Timings.copy_time(self) -> Duration { @read + @program }

// A page's address is its block times `pages_per_block`, plus its position in that block.
pub type Chip {
  pub readonly geometry: Geometry,
  pub readonly timings: Timings,
  pub readonly elapsed: Duration = 0s,
  // How many pages of each block have been programmed since it was erased.
  pub readonly used: List<u32>,
  bytes: List<u8>,
}

// Returns a chip with every block erased.
pub fn Chip.new(geometry: Geometry, timings: Timings) -> Chip {
  Chip {
    geometry,
    timings,
    used: List.filled(geometry.blocks, u32(0)),
    bytes: List.filled(geometry.pages() * geometry.page_size, u8(0)),
  }
}

pub fn Chip.is_blank(self, block: Size) -> Bool { @used[block] == 0 }

pub fn Chip.is_full(self, block: Size) -> Bool { @used[block] == @geometry.pages_per_block }

pub fn Chip.is_programmed(self, address: Size) -> Bool {
  address % @geometry.pages_per_block < @used[address / @geometry.pages_per_block]
}

pub fn Chip.read(edit self, address: Size, edit buffer: [u8]) {
  require @is_programmed(address), buffer.size == @geometry.page_size

  start = address * @geometry.page_size
  buffer.copy_from(@bytes[start..start + buffer.size])
  @elapsed += @timings.read
}

// Programs the next page of a block, and returns its address. There's no way to name another page,
// so none can be programmed twice or out of order.
pub fn Chip.program(edit self, block: Size, contents: [u8]) -> Size {
  require not @is_full(block), contents.size == @geometry.page_size

  address = @use_next_page(block)
  start = address * @geometry.page_size
  @bytes[start..start + contents.size].copy_from(contents)
  @elapsed += @timings.program
  address
}

// Reads a page, programs it as the next page of a block, and returns its new address.
pub fn Chip.copy_page(edit self, source: Size, block: Size) -> Size {
  require @is_programmed(source), not @is_full(block)

  address = @use_next_page(block)
  size = @geometry.page_size
  @bytes.copy_items(source * size, address * size, size)
  @elapsed += @timings.copy_time()
  address
}

// The bytes are left as they are, since no page can be read until it's programmed again.
pub fn Chip.erase(edit self, block: Size) {
  @used[block] = 0
  @elapsed += @timings.erase
}

fn Chip.use_next_page(edit self, block: Size) -> Size {
  address = block * @geometry.pages_per_block + @used[block]
  @used[block] += 1
  address
}
