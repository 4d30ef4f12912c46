// Rebuilds the layer's tables from the chip alone, with one look at each page.

import ./chip { Chip, PowerLost }
import ./page_map { PageMap }

// Holds the capacity that the chip was written with.
pub data OtherCapacity { capacity: Int }

OtherCapacity is Shown {
  fn text(self) -> Text { "the chip was written with a capacity of {@capacity}" }
}

pub data Survey {
  map: PageMap,
  // How many more pages each block can take.
  rooms: List<u32>,
  // One more than the highest sequence number on the chip.
  sequence: Int,
}

pub fn Survey.new(edit chip: Chip, capacity: Size) -> Survey fails OtherCapacity | PowerLost {
  require capacity < chip.geometry.pages()

  geometry = chip.geometry
  var map = PageMap(geometry, capacity), rooms = List.filled(geometry.blocks, u32(0)), sequence = 0

  // The sequence number of each page's latest value so far. There's no time for a second look.
  var latest = List.filled(capacity, -1)
  for address in 0..geometry.pages() {
    match chip.look(address) {
      :blank => rooms[address / geometry.pages_per_block] += 1
      :spoiled => {}
      :programmed(spare) => {
        if spare.capacity != capacity { fail OtherCapacity { capacity: spare.capacity } }
        sequence = max(sequence, spare.sequence + 1)
        if spare.sequence > latest[spare.page] {
          latest[spare.page] = spare.sequence
          _ = map.place(spare.page, address)
        }
      }
    }
  }

  Survey { map, rooms, sequence }
}
