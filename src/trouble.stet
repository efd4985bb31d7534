// Gathers everything that's wrong with a show, count by count.

import ./collisions { Clearance, NearCollision }
import ./sound { Chord }
import ./strides { LongStride }
import ./units { Seconds, rounding }

// What the arranger will put up with.
pub data Tolerances {
  // The least distance between two performers' centers, in yards.
  clearance: Clearance = 1.0,
  // The most that a chord may be spread. At about 50 ms, a late note begins to sound like an echo.
  spread: Seconds = 0.05,
}

pub type Trouble =
  | long_stride(performer: Size)
  | near_collision(first: Size, second: Size)
  // `count` is the chord's own, which may be between two whole counts.
  | ragged_chord(count: F64, spread: F64)

// What goes wrong in the step that lands on `count`, and in the chords from then until the next.
pub data TroublesomeCount { count: Int, troubles: List<Trouble> }

// Returns only the counts that have some trouble, in order.
pub fn gather_troubles(
  strides: [LongStride],
  collisions: [NearCollision],
  chords: [Chord],
  widest_spread: Seconds,
) -> List<TroublesomeCount> {
  var by_count = Map<Int, List<Trouble>>()
  for stride in strides {
    by_count.get_or_insert(stride.count, []).push(:long_stride(stride.performer))
  }

  for near in collisions {
    (first, second) = near.performers
    for count in near.first_count..=near.last_count {
      by_count.get_or_insert(count, []).push(:near_collision(first, second))
    }
  }

  for chord in chords {
    if chord.spread <= widest_spread { continue }
    count = (chord.count + rounding).floor().to_int() else panic("a note's count is in range")
    by_count.get_or_insert(count, []).push(:ragged_chord(chord.count, chord.spread))
  }

  by_count
    .map((count, troubles) => TroublesomeCount { count, troubles })
    .sorted_by(each => each.count)
}
