// Finds the strides that are too long for a performer's instrument.

import ./drill { Drill }
import ./roster { Performer }
import ./units { rounding }

// The step that lands on `count` is too long. The lengths are in yards.
pub data LongStride { count: Int, performer: Size, length: F64, limit: F64 }

// Returns them in order of count, and then of performer.
pub fn find_long_strides(drill: Drill, performers: [Performer]) -> List<LongStride> {
  // Every step that's too long is reported.
  claim every count in 1..drill.last_count() + 1 {
    every who in 0..performers.size {
      if drill.step(who, count).length() > performers[who].stride_limit() + 1e-6 {
        result.any(stride => stride.count == count and stride.performer == who)
      }
    }
  }

  // Nobody is told to shorten a step that they can take.
  claim every stride in result { is_real(stride, drill, performers) }

  var found = List<LongStride>()
  for count in 1..drill.last_count() + 1 {
    invariant every stride in found { is_real(stride, drill, performers) }

    for who, performer in performers {
      invariant every stride in found { is_real(stride, drill, performers) }

      (length, limit) = (drill.step(who, count).length(), performer.stride_limit())
      if is_too_long(length, limit) {
        found.push(LongStride { count, performer: who, length, limit })
      }
    }
  }

  found
}

// A stride that's written to be exactly the limit is allowed, however it's rounded.
fn is_too_long(length: F64, limit: F64) -> Bool { length > limit + rounding }

spec fn is_real(stride: LongStride, drill: Drill, performers: [Performer]) -> Bool {
  stride.performer < performers.size
    and 1 <= stride.count <= drill.last_count()
    and identical(stride.length, drill.step(stride.performer, stride.count).length())
    and identical(stride.limit, performers[stride.performer].stride_limit())
    and stride.length > stride.limit
}
