// Says where each of the caller's pages is on the chip, and which of the chip's pages are live.

import ./chip { Geometry, max_pages }

// Marks an empty entry, which keeps the tables half the size that optionals would make them.
const vacant: u32 = max_pages

pub type PageMap {
  pages_per_block: Size,
  // For each of the caller's pages, the address of its latest value.
  addresses: List<u32>,
  // For each address, the page whose latest value is there.
  owners: List<u32>,
  // For each block, how many of its addresses have an owner.
  pub readonly live: List<u32>,
}

pub fn PageMap.new(geometry: Geometry, capacity: Size) -> PageMap {
  require capacity <= geometry.pages()

  PageMap {
    pages_per_block: geometry.pages_per_block,
    addresses: List.filled(capacity, vacant),
    owners: List.filled(geometry.pages(), vacant),
    live: List.filled(geometry.blocks, u32(0)),
  }
}

pub fn PageMap.address_of(self, page: Size) -> Size? {
  if @addresses[page] == vacant { none } else { Int(@addresses[page]) }
}

pub fn PageMap.page_at(self, address: Size) -> Size? {
  if @owners[address] == vacant { none } else { Int(@owners[address]) }
}

// Records where a page's latest value now is. Returns the block that held it before, if any did.
pub fn PageMap.place(edit self, page: Size, address: Size) -> Size? {
  require @page_at(address) is none

  previous = @address_of(page)
  @addresses[page] = u32(address)
  @owners[address] = u32(page)
  @live[address / @pages_per_block] += 1

  // With no owner, the old value is passed over by a cleaning that has yet to reach it.
  stale = try previous
  @owners[stale] = vacant
  block = stale / @pages_per_block
  @live[block] -= 1
  block
}
