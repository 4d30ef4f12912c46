// Says where each of the caller's pages is on the chip, and which of the chip's pages are live.

import ./nand { Geometry, max_pages }

// Marks an empty entry, which keeps the tables half the size that optionals would make them.
const vacant: u32 = max_pages

pub type PageMap {
  pub readonly geometry: Geometry,
  // For each of the caller's pages, the address of its latest value.
  addresses: List<u32>,
  // For each address, the page whose latest value is there.
  owners: List<u32>,
  // For each block, how many of its addresses have an owner.
  pub readonly live: List<u32>,
}
  claim @addresses.size < @owners.size
    and @owners.size == @geometry.pages()
    and @live.size == @geometry.blocks
  claim every page, address in @addresses {
    address == vacant or (address < @owners.size and @owners[address] == page)
  }
  claim every address, page in @owners {
    page == vacant or (page < @addresses.size and @addresses[page] == address)
  }
  claim every block, count in @live { count == count_in_block(@addresses, @geometry, block) }
  claim @live.sum() == @addresses.count(address => address != vacant)

pub fn PageMap.new(geometry: Geometry, capacity: Size) -> PageMap {
  require capacity < geometry.pages()
  claim result.geometry == geometry and result.capacity() == capacity
  claim every page in 0..capacity { result.address_of(page) is none }
  claim every count in result.live { count == 0 }

  PageMap {
    geometry,
    addresses: List.filled(capacity, vacant),
    owners: List.filled(geometry.pages(), vacant),
    live: List.filled(geometry.blocks, u32(0)),
  }
}

pub fn PageMap.address_of(self, page: Size) -> Size? {
  proved require page < @addresses.size
  claim never panics
  claim every address, owner in @owners { (owner == page) == (result == address) }

  if @addresses[page] == vacant { none } else { Int(@addresses[page]) }
}

pub fn PageMap.page_at(self, address: Size) -> Size? {
  if @owners[address] == vacant { none } else { Int(@owners[address]) }
}

// Records where a page's latest value now is. Returns the block that held it before, if any did.
pub fn PageMap.place(edit self, page: Size, address: Size) -> Size? {
  require page < @addresses.size, address < @owners.size, @page_at(address) is none
  claim never panics
  claim @has_placed(old self, page, address, result)

  previous = @address_of(page)
  @addresses[page] = u32(address)
  @owners[address] = u32(page)
  @live[address / @geometry.pages_per_block] += 1

  // With no owner, the old value is passed over by a cleaning that has yet to reach it.
  stale = try previous
  @owners[stale] = vacant
  block = stale / @geometry.pages_per_block
  @live[block] -= 1
  block
}

// The rest of this file is for proofs, and is never compiled.

pub spec fn PageMap.capacity(self) -> Int { @addresses.size }

pub spec fn PageMap.is_in_block(self, page: Int, block: Int) -> Bool {
  0 <= page < @addresses.size and lies_in(@addresses[page], @geometry, block)
}

// Whether just this page has moved, to this address from the block `previous`, or from nowhere.
pub spec fn PageMap.has_placed(
  self,
  before: PageMap,
  page: Size,
  address: Size,
  previous: Size?,
) -> Bool {
  @geometry == before.geometry
    and @capacity() == before.capacity()
    and page < @capacity()
    and previous == before.address_of(page).map(stale => stale / @geometry.pages_per_block)
    and @address_of(page) == address
    and (every other in 0..@capacity() {
      other == page or @address_of(other) == before.address_of(other)
    })
    and every block in 0..@geometry.blocks {
      @live[block]
        == before.live[block]
          + Int(block == address / @geometry.pages_per_block)
          - Int(previous == block)
    }
}

spec fn lies_in(address: u32, geometry: Geometry, block: Int) -> Bool {
  address != vacant and Int(address) / geometry.pages_per_block == block
}

spec fn count_in_block(addresses: [u32], geometry: Geometry, block: Int) -> Int {
  addresses.count(address => lies_in(address, geometry, block))
}

pub proof fn count_finds_pages(map: PageMap, block: Size) {
  require block < map.geometry.blocks
  claim (map.live[block] > 0) == any page in 0..map.capacity() { map.is_in_block(page, block) }
}

// If one block has a live page, the others can't all have more than their share of the rest.
pub proof fn some_block_is_sparse(map: PageMap, open: Size, max_live: Size) {
  require open < map.geometry.blocks, map.live[open] > 0
  require map.capacity() <= (map.geometry.blocks - 1) * (max_live + 1)
  claim any block in 0..map.geometry.blocks { block != open and map.live[block] <= max_live }

  if every block in 0..map.geometry.blocks { block == open or map.live[block] > max_live } {
    sum_bounds(map.live.without(open), count => Int(count), max_live + 1, max_pages)
  }
}

// Maps that agree on every page have the same counts.
pub proof fn addresses_decide_counts(map: PageMap, other: PageMap) {
  require map.geometry == other.geometry, map.capacity() == other.capacity()
  require every page in 0..map.capacity() { map.address_of(page) == other.address_of(page) }
  claim map.live == other.live

  prove map.addresses == other.addresses
}
