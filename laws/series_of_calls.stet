// Laws about what a series of writes, discards, cuts and reopenings leaves in the pages.

part of proved

// A page keeps its new value through any writes to other pages, whatever cleaning was under way.
pub fn overwrite_then_read(
  edit flash: Flash,
  page: Int,
  contents: [u8],
  later: [(Int, List<u8>)],
) -> List<u8>? {
  claim if succeeds { result == contents and flash.contents(page) == contents }
  claim if (old flash).power_left() is none
      and (old flash).is_good_request(page, contents.size)
      and every next in later { (old flash).is_good_request(next.0, next.1.size) } {
    succeeds
  }

  flash.write(page, contents)
  for (other, other_contents) in later {
    invariant flash.contents(page) == contents
    invariant if (old flash).power_left() is none { flash.power_left() is none }

    if other != page { flash.write(other, other_contents) }
  }

  flash.read(page)
}

// A discarded page stays empty through any writes and discards of other pages, and then through a
// cut and a reopening. With no cut waiting, none of those calls can fail.
pub fn is_empty_after_discard(edit flash: Flash, page: Int, later: [(Int, List<u8>?)]) -> Bool {
  require flash.has_chip()
  claim if succeeds { result }
  claim if (old flash).power_left() is none
      and 0 <= page < (old flash).plan().capacity
      and every next in later {
        0 <= next.0 < (old flash).plan().capacity
          and if next.1 is some(contents) { (old flash).is_good_request(next.0, contents.size) }
      } {
    succeeds
  }

  flash.discard(page)
  for (other, change) in later {
    invariant flash.has_chip() and flash.contents(page) is none
    invariant if (old flash).power_left() is none { flash.power_left() is none }

    if other == page { continue }
    if change is some(contents) { flash.write(other, contents) } else { flash.discard(other) }
  }

  capacity = flash.plan().capacity
  var chip = flash.take_chip()
  flash = Flash.reopen(edit chip, capacity)
  flash.read(page) is none
}

// Wherever a cut falls in a write, and however many reopenings are cut after it, the chip reopens.
// A page then has its old value or the one just written, and the latter if the write succeeded.
pub fn cut_then_read(
  edit flash: Flash,
  written: Int,
  contents: [u8],
  cut_after: Duration,
  reopening_cuts: [Duration],
  page: Int,
) -> List<u8>? {
  require flash.has_chip(), 0 <= page < flash.plan().capacity
  claim succeeds
    and (result == (old flash).contents(page) or (page == written and result == contents))
  claim if page == written and Flash.write returned _ { succeeds and result == contents }

  capacity = flash.plan().capacity
  flash.cut_power(cut_after)
  _ = flash.write(written, contents) catch _ {}

  var chip = flash.take_chip()
  spec taken = chip
  for cut in reopening_cuts {
    invariant chip.is_present() and chip.contents(page) == taken.contents(page)
    invariant chip.accepts(capacity)

    flash = Flash.reopen(edit chip, capacity, cut_after: cut) catch PowerLost(_) { continue }
    chip = flash.take_chip()
  }

  flash = Flash.reopen(edit chip, capacity)
  flash.read(page)
}

// Whatever a gauge asks for first, if it tries again with what each refusal names, the chip reopens
// with all of its pages after four refusals at most.
pub fn follow_refusals(
  edit chip: Chip,
  first_capacity: Capacity,
  first_deadline: Duration?,
) -> Flash {
  require chip.is_present()
  claim never panics except [numbers_ran_out]
  claim succeeds and every page: Int { result.contents(page) == (old chip).contents(page) }

  var capacity = first_capacity, deadline = first_deadline
  for refusals in 0..4 {
    invariant chip.is_present() and refusals + refusals_ahead(chip, capacity, deadline) <= 4
    invariant every page: Int { chip.contents(page) == (old chip).contents(page) }

    return Flash.reopen(edit chip, capacity, deadline) catch failure {
      match failure {
        Refusal(:too_little_spare(offer)) => capacity = offer
        Refusal(:deadline_too_short(needed)) => deadline = needed
        OtherCapacity(other) => capacity = other.capacity
        PowerLost(cut) => fail cut
      }

      continue
    }
  }

  Flash.reopen(edit chip, capacity, deadline)
}

// The most refusals that can follow from a request. Too large a capacity may cost one for its
// deadline and one for its size, and the offer then meets that deadline. Another capacity than the
// chip's costs one, and may cost a second for the deadline that the chip's own needs.
spec fn refusals_ahead(chip: Chip, capacity: Capacity, deadline: Duration?) -> Int {
  reason = refusal(chip.geometry(), chip.timings(), capacity, deadline)
  if refusal(chip.geometry(), chip.timings(), capacity, none) is not none {
    return if reason is some(:deadline_too_short(_)) { 4 } else { 3 }
  }

  Int(reason is not none) + if chip.accepts(capacity) { 0 } else { 2 }
}
