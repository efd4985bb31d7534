// Finds the strides that are too long for a performer's instrument.

import ./allowances { rounding }
import ./drill { Drill }
import ./roster { Performer }
import ./step { Step, yards_through }

// The step that lands on `count` is too long. The lengths are in yards.
pub data LongStride { count: Int, performer: Size, length: F64, limit: F64 }

// Returns them in order of count, and then of performer.
pub fn find_long_strides(drill: Drill, performers: [Performer]) -> List<LongStride> {
  claim every count in 1..drill.last_count() + 1 {
    every who in 0..performers.size {
      if oversteps(drill, performers, who, count) { is_flagged(result, who, count) }
    }
  }

  claim every stride in result { is_real_stride(stride, drill, performers) }

  var found = List<LongStride>()
  for count in 1..drill.last_count() + 1 {
    invariant every stride in found { is_real_stride(stride, drill, performers) }
    invariant every done in 1..count {
      every who in 0..performers.size {
        if oversteps(drill, performers, who, done) { is_flagged(found, who, done) }
      }
    }

    for who in 0..performers.size {
      if long_stride(drill, performers, who, count) is some(stride) { found.push(stride) }
    }
  }

  found
}

fn long_stride(drill: Drill, performers: [Performer], who: Size, count: Int) -> LongStride? {
  require 1 <= count <= drill.last_count(), who < performers.size

  claim (result is not none) == oversteps(drill, performers, who, count)
  claim if result is some(stride) {
    stride.count == count and stride.performer == who and is_real_stride(stride, drill, performers)
  }

  (length, limit) = (drill.step(who, count).length(), performers[who].stride_limit())
  if is_too_long(length, limit) {
    LongStride { count, performer: who, length, limit }
  } else {
    none
  }
}

// A stride that's written to be exactly the limit is allowed, however it's rounded.
fn is_too_long(length: F64, limit: F64) -> Bool {
  claim if result { length > limit }

  length > limit + rounding
}

pub spec fn oversteps(drill: Drill, performers: [Performer], who: Size, count: Int) -> Bool {
  opaque

  who < performers.size
    and 1 <= count <= drill.last_count()
    and yards_through(drill.step(who, count).waypoints) > limit_of(performers[who]) + 1e-6
}

pub spec fn is_flagged(strides: [LongStride], who: Size, count: Int) -> Bool {
  any stride in strides { stride.count == count and stride.performer == who }
}

pub spec fn is_real_stride(stride: LongStride, drill: Drill, performers: [Performer]) -> Bool {
  opaque

  stride.performer < performers.size
    and 1 <= stride.count <= drill.last_count()
    and identical(
      stride.length,
      yards_through(drill.step(stride.performer, stride.count).waypoints),
    )
    and identical(stride.limit, limit_of(performers[stride.performer]))
    and stride.length > stride.limit
}

// This is kept apart from `stride_limit`, so that a slip there breaks the proof.
spec fn limit_of(performer: Performer) -> F64 {
  if performer.longest_stride is some(own) { own } else { performer.instrument.longest_stride }
}
