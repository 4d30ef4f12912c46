// Laws about several calls. They're only here for their proofs, and users can't import them.

part laws/plans, laws/series_of_calls

import ./layer/page_log { numbers_ran_out }
import ./steadyflash {
  Capacity, Chip, Flash, Geometry, OtherCapacity, Plan, PowerLost, Refusal, Timings,
}
