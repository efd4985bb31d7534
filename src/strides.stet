// Finds the strides that are too long for a performer's instrument.

import ./drill { Drill }
import ./roster { Performer }
import ./step { Step, yards_through }
import ./units { rounding }

// The step that lands on `count` is too long. The lengths are in yards.
pub data LongStride { count: Int, performer: Size, length: F64, limit: F64 }

// Returns them in order of count, and then of performer.
pub fn find_long_strides(drill: Drill, performers: [Performer]) -> List<LongStride> {
  claim every count in 1..drill.last_count() + 1 {
    every who in 0..performers.size {
      if oversteps(drill.step(who, count), performers[who]) {
        result.any(stride => stride.count == count and stride.performer == who)
      }
    }
  }

  claim every stride in result { is_real_stride(stride, drill, performers) }

  var found = List<LongStride>()
  for count in 1..drill.last_count() + 1 {
    invariant every stride in found { is_real_stride(stride, drill, performers) }

    for who, performer in performers {
      invariant every stride in found { is_real_stride(stride, drill, performers) }

      (length, limit) = (drill.step(who, count).length(), performer.stride_limit())
      if is_too_long(length, limit) {
        stride = LongStride { count, performer: who, length, limit }
        prove is_real_stride(stride, drill, performers)
        found.push(stride)
      }
    }
  }

  found
}

// A stride that's written to be exactly the limit is allowed, however it's rounded.
fn is_too_long(length: F64, limit: F64) -> Bool { length > limit + rounding }

pub spec fn oversteps(step: Step, performer: Performer) -> Bool {
  yards_through(step.waypoints) > limit_of(performer) + 1e-6
}

pub spec fn is_real_stride(stride: LongStride, drill: Drill, performers: [Performer]) -> Bool {
  opaque

  stride.performer < performers.size
    and 1 <= stride.count <= drill.last_count()
    and identical(
      stride.length,
      yards_through(drill.step(stride.performer, stride.count).waypoints),
    )
    and identical(stride.limit, limit_of(performers[stride.performer]))
    and stride.length > stride.limit
}

// This is kept apart from `stride_limit`, so that a slip there breaks the proof.
spec fn limit_of(performer: Performer) -> F64 {
  if performer.longest_stride is some(own) { own } else { performer.instrument.longest_stride }
}
