// Rebuilds the layer's tables from the chip alone, with one look at each page.

import ./nand { Nand, PowerLost }
import ./page_map { PageMap }
import ./tables { Tables }

// Holds the capacity that the chip was written with.
pub data OtherCapacity { capacity: Int }

OtherCapacity is Shown {
  fn text(self) -> Text { "the chip was written with a capacity of {@capacity}" }
}

pub fn survey_chip(edit nand: Nand, capacity: Size) -> Tables fails OtherCapacity | PowerLost {
  spec micros = (old nand).geometry.pages() * (old nand).timings.read.micros()

  require capacity < nand.geometry.pages()
  claim never panics
  claim nand.has_same_cells(old nand) and Nand.look.calls.size <= nand.geometry.pages()
  claim if succeeds {
    is_survey_of(result, nand, capacity) and nand.has_taken(old nand, micros)
  }

  claim if fails PowerLost(_) { nand.was_cut_within(old nand, micros) }
  claim 0 <= nand.elapsed.micros() - (old nand).elapsed.micros() <= micros
  claim if fails OtherCapacity(other) {
    other.capacity != capacity and any address in 0..nand.geometry.pages() {
      nand.spare_at(address) is some(spare) and spare.capacity == other.capacity
    }
  }

  geometry = nand.geometry
  var map = PageMap(geometry, capacity), rooms = List.filled(geometry.blocks, u32(0)), sequence = 0
  var tombstones = List.filled(geometry.pages(), false)

  // The sequence number of each page's latest value so far. There's no time for a second look.
  var latest = List.filled(capacity, -1)
  for address in 0..geometry.pages() {
    invariant nand.has_taken(old nand, address * nand.timings.read.micros())
    invariant map.geometry == geometry and map.capacity() == capacity and latest.size == capacity
    invariant has_latest(map, old nand, address) and is_next(sequence, old nand, address)
    invariant has_tombstones(tombstones, old nand, address)
    invariant every page in 0..capacity {
      latest[page]
        == if map.address_of(page) is some(found) { (old nand).sequence_at(found) } else { -1 }
    }

    invariant rooms.size == geometry.blocks and every block, room in rooms {
      room
        == if block < address / geometry.pages_per_block {
          (old nand).room(block)
        } else if block == address / geometry.pages_per_block {
          max(
            (old nand).room(block) - geometry.pages_per_block + address % geometry.pages_per_block,
            0,
          )
        } else {
          0
        }
    }

    proof mul_monotonic(address + 1, geometry.pages(), nand.timings.read.micros())
    match nand.look(address) {
      :blank => rooms[address / geometry.pages_per_block] += 1
      :spoiled => {}
      :programmed(spare) => {
        if spare.capacity != capacity { fail OtherCapacity { capacity: spare.capacity } }
        sequence = max(sequence, spare.sequence + 1)
        tombstones[address] = spare.is_tombstone
        if spare.sequence > latest[spare.page] {
          latest[spare.page] = spare.sequence
          _ = map.place(spare.page, address)
        }
      }
    }
  }

  Tables { map, rooms, tombstones, sequence }
}

// The claims above are written in terms of these definitions, which are never compiled.

pub spec fn is_survey_of(tables: Tables, nand: Nand, capacity: Int) -> Bool {
  tables.map.geometry == nand.geometry
    and tables.map.capacity() == capacity
    and has_latest(tables.map, nand, nand.geometry.pages())
    and is_next(tables.sequence, nand, nand.geometry.pages())
    and has_tombstones(tables.tombstones, nand, nand.geometry.pages())
    and tables.rooms.size == nand.geometry.blocks
    and every block, room in tables.rooms { room == nand.room(block) }
}

// Whether a map leads to the latest value of each page that has one before this address.
spec fn has_latest(map: PageMap, nand: Nand, end: Int) -> Bool {
  (every page in 0..map.capacity() {
    if map.address_of(page) is some(address) {
      address < end and nand.spare_at(address) is some(spare) and spare.page == page
    }
  })
    and every address in 0..end {
      if nand.spare_at(address) is some(spare) {
        spare.capacity == map.capacity()
          and map.address_of(spare.page) is some(latest)
          and spare.sequence <= nand.sequence_at(latest)
      }
    }
}

// Whether a list says which of the programmed pages before this address are tombstones.
spec fn has_tombstones(tombstones: [Bool], nand: Nand, end: Int) -> Bool {
  tombstones.size == nand.geometry.pages() and every address in 0..end {
    if nand.spare_at(address) is some(spare) { tombstones[address] == spare.is_tombstone }
  }
}

// Whether this is the lowest sequence number that's above all of those before this address.
spec fn is_next(sequence: Int, nand: Nand, end: Int) -> Bool {
  sequence >= 0
    and (every address in 0..end { nand.sequence_at(address) < sequence })
    and (sequence == 0 or any address in 0..end { nand.sequence_at(address) == sequence - 1 })
}
