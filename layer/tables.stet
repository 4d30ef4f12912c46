// What the layer keeps in memory about the chip's pages. A survey can rebuild all of it.

import ./page_map { PageMap }

pub data Tables {
  map: PageMap,
  // How many more pages each block can take. The chip could only tell us by reading them.
  rooms: List<u32>,
  // Whether each programmed address holds a tombstone, so that a read needn't ask the chip.
  tombstones: List<Bool>,
  // The sequence number for the next page that's programmed, which is above all those on the chip.
  sequence: Int,
}

// Records a write or a copy that has just been programmed, at an address in this block. Returns the
// block that held the page before, if any did.
pub fn Tables.record(
  edit self,
  page: Size,
  block: Size,
  address: Size,
  is_tombstone: Bool,
) -> Size? {
  claim @tombstones == (old @tombstones).with_item_at(address, is_tombstone)
  claim @rooms == (old @rooms).with_item_at(block, old @rooms[block] - 1)
  claim @sequence == old @sequence + 1
  claim @map.has_placed(old @map, page, address, result)

  @tombstones[address] = is_tombstone
  @rooms[block] -= 1
  previous = @map.place(page, address)
  @sequence += 1
  previous
}
