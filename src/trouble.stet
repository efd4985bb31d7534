// Gathers everything that's wrong with a show, count by count.

import ./collisions { Clearance, NearCollision }
import ./sound { Chord }
import ./strides { LongStride, is_flagged }
import ./units { Seconds, rounding }

// What the arranger will put up with.
pub data Tolerances {
  // The least distance between two performers' centers, in yards.
  clearance: Clearance = 1.0,
  // The most that a chord may be spread. At about 50 ms, a late note begins to sound like an echo.
  spread: Seconds = 0.05,
}

pub type Trouble =
  | long_stride(performer: Size)
  | near_collision(first: Size, second: Size)
  // `count` is the chord's own, which may be between two whole counts.
  | ragged_chord(count: F64, spread: F64)
  // This many more pairs are too close, beyond the `most_pairs` that are listed just before it.
  | more_near_collisions(left_out: Int)

// The most close pairs that one count lists. A band that's piled on one spot has tens of thousands.
const most_pairs = 100

// What goes wrong in the step that lands on `count`, and in the chords from then until the next.
pub data TroublesomeCount { count: Int, troubles: List<Trouble> }

// Returns only the counts that have some trouble, in order.
pub fn gather_troubles(
  strides: [LongStride],
  collisions: [NearCollision],
  chords: [Chord],
  widest_spread: Seconds,
) -> List<TroublesomeCount> {
  claim every count: Int {
    every trouble: Trouble {
      is_under(result, count, trouble)
        == belongs_under(count, trouble, strides, collisions, chords, widest_spread)
    }
  }

  claim is_tidy(result)

  var by_count = Map<Int, List<Trouble>>()
  for stride in strides {
    add(edit by_count, stride.count, :long_stride(stride.performer))
  }

  add_collisions(edit by_count, collisions)

  for done, chord in chords {
    invariant has_no_blanks(by_count) and every count: Int {
      every trouble: Trouble {
        has(by_count, count, trouble)
          == belongs_under(count, trouble, strides, collisions, chords[..done], widest_spread)
      }
    }

    // A spread is the gap between two times in the show, so its rounding differs on each count.
    if chord.spread <= widest_spread + rounding { continue }
    count = (chord.count + rounding).floor().to_int() else panic("a note's count is in range")
    add(edit by_count, count, :ragged_chord(chord.count, chord.spread))
  }

  in_order(by_count)
}

type ByCount = Map<Int, List<Trouble>>

fn add(edit by_count: ByCount, on: Int, added: Trouble) {
  claim if has_no_blanks(old by_count) { has_no_blanks(by_count) }
  claim every count: Int {
    every trouble: Trouble {
      has(by_count, count, trouble)
        == (has(old by_count, count, trouble) or (count == on and identical(trouble, added)))
    }
  }

  by_count.get_or_insert(on, []).push(added)
}

// Adds each count's first pairs, and then how many were left out.
fn add_collisions(edit by_count: ByCount, collisions: [NearCollision]) {
  var pairs_on = Map<Int, Int>()
  for near in collisions { add_collision(edit by_count, edit pairs_on, near) }

  for on, pairs in pairs_on {
    if pairs > most_pairs {
      add(edit by_count, on, :more_near_collisions(pairs - most_pairs))
    }
  }
}

// Tallies the pair on each of its counts, and lists it on those that still have room.
fn add_collision(edit by_count: ByCount, edit pairs_on: Map<Int, Int>, near: NearCollision) {
  (first, second) = near.performers
  for on in near.first_count..near.last_count + 1 {
    edit pairs = pairs_on.get_or_insert(on, 0)
    pairs += 1
    if pairs <= most_pairs { add(edit by_count, on, :near_collision(first, second)) }
  }
}

fn in_order(by_count: ByCount) -> List<TroublesomeCount> {
  claim if has_no_blanks(by_count) { is_tidy(result) }
  claim every count: Int {
    every trouble: Trouble {
      is_under(result, count, trouble) == has(by_count, count, trouble)
    }
  }

  by_count
    .map((count, troubles) => TroublesomeCount { count, troubles })
    .sorted_by(each => each.count)
}

pub spec fn is_under(listed: [TroublesomeCount], count: Int, trouble: Trouble) -> Bool {
  any entry in listed { entry.count == count and is_among(trouble, entry.troubles) }
}

// The counts are in order, with none repeated and none that's free of trouble.
pub spec fn is_tidy(listed: [TroublesomeCount]) -> Bool {
  (every entry in listed { entry.troubles.size > 0 })
    and every i in 1..listed.size { listed[i - 1].count < listed[i].count }
}

pub spec fn belongs_under(
  count: Int,
  trouble: Trouble,
  strides: [LongStride],
  collisions: [NearCollision],
  chords: [Chord],
  widest_spread: F64,
) -> Bool {
  is_stride(count, trouble, strides)
    or is_collision(count, trouble, collisions)
    or any chord in chords { is_ragged(chord, count, trouble, widest_spread) }
}

spec fn is_stride(count: Int, trouble: Trouble, strides: [LongStride]) -> Bool {
  trouble is :long_stride(who) and is_flagged(strides, who, count)
}

spec fn is_collision(count: Int, trouble: Trouble, collisions: [NearCollision]) -> Bool {
  any near in collisions { is_part_of(near, count, trouble) }
}

spec fn is_part_of(near: NearCollision, count: Int, trouble: Trouble) -> Bool {
  trouble is :near_collision(first, second)
    and near.performers == (first, second)
    and near.first_count <= count <= near.last_count
}

spec fn is_ragged(chord: Chord, count: Int, trouble: Trouble, widest_spread: F64) -> Bool {
  identical(trouble, :ragged_chord(chord.count, chord.spread))
    and not (chord.spread <= widest_spread + 1e-6)
    and (chord.count + 1e-6).floor().to_int() == count
}

spec fn has(by_count: ByCount, count: Int, trouble: Trouble) -> Bool {
  by_count.get(count) is some(troubles) and is_among(trouble, troubles)
}

spec fn is_among(trouble: Trouble, troubles: [Trouble]) -> Bool {
  any each in troubles { identical(each, trouble) }
}

spec fn has_no_blanks(by_count: ByCount) -> Bool {
  every _, troubles in by_count { troubles.size > 0 }
}
