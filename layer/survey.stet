// Rebuilds the layer's tables from the chip alone, with one look at each page.

import ./chip { Chip, PowerLost }
import ./page_map { PageMap }

// Holds the capacity that the chip was written with.
pub data OtherCapacity { capacity: Int }

OtherCapacity is Shown {
  fn text(self) -> Text { "the chip was written with a capacity of {@capacity}" }
}

pub data Survey {
  map: PageMap,
  // How many more pages each block can take.
  rooms: List<u32>,
  // Whether each address holds a tombstone.
  tombstones: List<Bool>,
  // One more than the highest sequence number on the chip.
  sequence: Int,
}

pub fn Survey.new(edit chip: Chip, capacity: Size) -> Survey fails OtherCapacity | PowerLost {
  spec micros = (old chip).geometry.pages() * (old chip).timings.read.micros()

  require capacity < chip.geometry.pages()
  claim never panics
  claim chip.has_same_cells(old chip) and Chip.look.calls.size <= chip.geometry.pages()
  claim if succeeds {
    result.describes(chip, capacity) and chip.has_taken(old chip, micros)
  }

  claim if fails PowerLost(_) { chip.was_cut_within(old chip, micros) }
  claim 0 <= chip.elapsed.micros() - (old chip).elapsed.micros() <= micros
  claim if fails OtherCapacity(other) {
    other.capacity != capacity and any address in 0..chip.geometry.pages() {
      chip.spare_at(address) is some(spare) and spare.capacity == other.capacity
    }
  }

  geometry = chip.geometry
  var map = PageMap(geometry, capacity), rooms = List.filled(geometry.blocks, u32(0)), sequence = 0
  var tombstones = List.filled(geometry.pages(), false)

  // The sequence number of each page's latest value so far. There's no time for a second look.
  var latest = List.filled(capacity, -1)
  for address in 0..geometry.pages() {
    invariant chip.has_taken(old chip, address * chip.timings.read.micros())
    invariant map.geometry == geometry and map.capacity() == capacity and latest.size == capacity
    invariant has_latest(map, old chip, address) and is_next(sequence, old chip, address)
    invariant has_tombstones(tombstones, old chip, address)
    invariant every page in 0..capacity {
      latest[page]
        == if map.address_of(page) is some(found) { (old chip).sequence_at(found) } else { -1 }
    }

    invariant rooms.size == geometry.blocks and every block, room in rooms {
      room
        == if block < address / geometry.pages_per_block {
          (old chip).room(block)
        } else if block == address / geometry.pages_per_block {
          max(
            (old chip).room(block) - geometry.pages_per_block + address % geometry.pages_per_block,
            0,
          )
        } else {
          0
        }
    }

    proof mul_monotonic(address + 1, geometry.pages(), chip.timings.read.micros())
    match chip.look(address) {
      :blank => rooms[address / geometry.pages_per_block] += 1
      :spoiled => {}
      :programmed(spare) => {
        if spare.capacity != capacity { fail OtherCapacity { capacity: spare.capacity } }
        sequence = max(sequence, spare.sequence + 1)
        tombstones[address] = spare.is_tombstone
        if spare.sequence > latest[spare.page] {
          latest[spare.page] = spare.sequence
          _ = map.place(spare.page, address)
        }
      }
    }
  }

  Survey { map, rooms, tombstones, sequence }
}

// The claims above are written in terms of these definitions, which are never compiled.

pub spec fn Survey.describes(self, chip: Chip, capacity: Int) -> Bool {
  @map.geometry == chip.geometry
    and @map.capacity() == capacity
    and has_latest(@map, chip, chip.geometry.pages())
    and is_next(@sequence, chip, chip.geometry.pages())
    and has_tombstones(@tombstones, chip, chip.geometry.pages())
    and @rooms.size == chip.geometry.blocks
    and every block, room in @rooms { room == chip.room(block) }
}

// Whether a map leads to the latest value of each page that has one before this address.
spec fn has_latest(map: PageMap, chip: Chip, end: Int) -> Bool {
  (every page in 0..map.capacity() {
    if map.address_of(page) is some(address) {
      address < end and chip.spare_at(address) is some(spare) and spare.page == page
    }
  })
    and every address in 0..end {
      if chip.spare_at(address) is some(spare) {
        spare.capacity == map.capacity()
          and map.address_of(spare.page) is some(latest)
          and spare.sequence <= chip.sequence_at(latest)
      }
    }
}

// Whether a list says which of the programmed pages before this address are tombstones.
spec fn has_tombstones(tombstones: [Bool], chip: Chip, end: Int) -> Bool {
  tombstones.size == chip.geometry.pages() and every address in 0..end {
    if chip.spare_at(address) is some(spare) { tombstones[address] == spare.is_tombstone }
  }
}

// Whether this is the lowest sequence number that's above all of those before this address.
spec fn is_next(sequence: Int, chip: Chip, end: Int) -> Bool {
  sequence >= 0
    and (every address in 0..end { chip.sequence_at(address) < sequence })
    and (sequence == 0 or any address in 0..end { chip.sequence_at(address) == sequence - 1 })
}
