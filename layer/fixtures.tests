// The chips and timings that the tests share.

import ./nand { Geometry, Timings }

pub const tiny = Geometry { blocks: 3, pages_per_block: 4, page_size: 1 }
pub const small = Geometry { blocks: 3, pages_per_block: 8, page_size: 4 }

// A common chip of one gigabit.
pub const gigabit = Geometry { blocks: 1024, pages_per_block: 64, page_size: 2048 }

pub const typical = Timings { read: 25us, program: 200us, erase: 2ms }

// An erase takes as long as one copy, so cleaning is spread over as many writes as it can be.
pub const quick_erase = Timings { read: 1us, program: 3us, erase: 4us }
