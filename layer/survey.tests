import ./nand { Geometry, Spare }
import ./fixtures { typical }

fn Nand.put(edit self, block: Size, page: u32, sequence: Int) {
  _ = @program(block, "x", Spare { page, capacity: 3, sequence })
}

// Block 0 is full, 1 is spoiled, 2 has one page and 3 is blank.
fn used_nand() -> Nand {
  geometry = Geometry { blocks: 4, pages_per_block: 3, page_size: 1 }
  var used = Nand(geometry, typical)
  used.put(2, page: 0, sequence: 5)
  used.put(0, page: 0, sequence: 6)
  used.put(0, page: 1, sequence: 7)
  used.put(0, page: 1, sequence: 8)
  used.put(1, page: 2, sequence: 9)
  used.cut_power(1ms)
  expect used.erase(1) fails PowerLost {}
  used.restore_power(none)
  used
}

test "a survey finds each page's latest value and each block's room, in one read for each page" {
  var used = used_nand()
  start = used.elapsed
  found = survey_chip(edit used, 3)
  expect [0, 1, 2].map(page => found.map.address_of(page)) == [0, 2, none]
  expect found.map.live == [2, 0, 0, 0] and found.rooms == [0, 0, 2, 3] and found.sequence == 9
  expect used.elapsed - start == 25us * 12
}

test "a tombstone can be a page's latest value, or be replaced like any other" {
  var used = used_nand()
  _ = used.program(2, none, Spare { page: 0, capacity: 3, sequence: 10, is_tombstone: true })
  _ = used.program(2, none, Spare { page: 1, capacity: 3, sequence: 11, is_tombstone: true })
  used.put(3, page: 1, sequence: 12)
  found = survey_chip(edit used, 3)
  expect [0, 1, 2].map(page => found.map.address_of(page)) == [7, 9, none]
  expect found.tombstones == List.filled_by(12, address => address is 7 | 8)
}

test "a survey refuses a chip that was written with another capacity" {
  var used = used_nand()
  expect survey_chip(edit used, each(1, 2, 4)) fails OtherCapacity { capacity: 3 }
}

test "a survey needs power for every look" {
  var used = used_nand()
  used.cut_power(25us * 11)
  expect survey_chip(edit used, 3) fails PowerLost {}
}

expect "{OtherCapacity { capacity: 6 }}" == "the chip was written with a capacity of 6"
