// Finds the strides that are too long for a performer's instrument.

import ./drill { Drill }
import ./roster { Performer }
import ./units { rounding }

// The step that lands on `count` is too long. The lengths are in yards.
pub data LongStride { count: Int, performer: Size, length: F64, limit: F64 }

// Returns them in order of count, and then of performer.
pub fn find_long_strides(drill: Drill, performers: [Performer]) -> List<LongStride> {
  var found = List<LongStride>()
  for count in 1..drill.last_count() + 1 {
    for who, performer in performers {
      (length, limit) = (drill.step(who, count).length(), performer.stride_limit())
      if is_too_long(length, limit) {
        found.push(LongStride { count, performer: who, length, limit })
      }
    }
  }

  found
}

// A stride that's written to be exactly the limit is allowed, however it's rounded.
fn is_too_long(length: F64, limit: F64) -> Bool { length > limit + rounding }
