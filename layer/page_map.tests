type Page = Int where 0 <= it < 4
type Address = Int where 0 <= it < 6

test "a page map agrees with a plain list of addresses" (moves: List<(Page, Address)>) {
  var map = PageMap(Geometry { blocks: 3, pages_per_block: 2, page_size: 1 }, 4)
  var model: List<Int?> = [none, none, none, none]
  for (page, address) in moves {
    if model.has(address) { continue }
    expect map.place(page, address) == model[page].map(previous => previous / 2)
    model[page] = address
  }

  for page, address in model { expect map.address_of(page) == address }
  for address in 0..6 { expect map.page_at(address) == model.find(address) }
  for block in 0..3 {
    expect map.live[block] == model.count(entry => entry is some(address) and address / 2 == block)
  }
}
