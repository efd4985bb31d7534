// Gathers everything that's wrong with a show, count by count.

part proofs/trouble

import ./allowances { rounding, whole_count_of }
import ./chords { Chord }
import ./collisions { Clearance, NearCollision }
import ./strides { LongStride }
import ./units { Seconds }

// What the arranger will put up with.
pub data Tolerances {
  // The least distance between two performers' centers, in yards.
  clearance: Clearance = 1.0,
  // The most that a chord may be spread. At about 50 ms, a late note begins to sound like an echo.
  spread: Seconds = 0.05,
}

pub type Trouble =
  | long_stride(performer: Size)
  | near_collision(first: Size, second: Size)
  // `count` is the chord's own, which may be between two whole counts.
  | ragged_chord(count: F64, spread: F64)
  // This many more pairs are too close, beyond the `most_pairs` that are listed just before it.
  | more_near_collisions(left_out: Int)

// The most close pairs that one count lists. A band that's piled on one spot has tens of thousands.
const most_pairs = 100

// What goes wrong in the step that lands on `count`, and in the chords from then until the next.
pub data TroublesomeCount { count: Int, troubles: List<Trouble> }

// Returns only the counts that have some trouble, in order.
pub fn gather_troubles(
  strides: [LongStride],
  collisions: [NearCollision],
  chords: [Chord],
  widest_spread: Seconds,
) -> List<TroublesomeCount> {
  claim every count: Int {
    lists_just(result, count, troubles_on(count, strides, collisions, chords, widest_spread))
  }

  claim is_tidy(result)
  claim every entry in result {
    accounts_for(entry.troubles, collisions.count(near => covers(near, entry.count)))
  } by {
    pairs_add_up(entry.count, strides, collisions, chords, widest_spread)
  }

  var by_count = Map<Int, List<Trouble>>()
  for done, stride in strides {
    invariant has_no_blanks(by_count) and every count: Int {
      identical(under(by_count, count), strides_on(count, strides[..done]))
    }

    add(edit by_count, stride.count, :long_stride(stride.performer))
  }

  add_collisions(edit by_count, collisions)

  spec before = by_count
  for done, chord in chords {
    invariant has_no_blanks(by_count) and every count: Int {
      gains(before, by_count, count, ragged_on(count, chords[..done], widest_spread))
    }

    // A spread is the gap between two times in the show, so its rounding differs on each count.
    if chord.spread <= widest_spread + rounding { continue }
    add(edit by_count, whole_count_of(chord.count), :ragged_chord(chord.count, chord.spread))
  }

  in_order(by_count)
}

type ByCount = Map<Int, List<Trouble>>

fn add(edit by_count: ByCount, on: Int, added: Trouble) {
  claim if has_no_blanks(old by_count) { has_no_blanks(by_count) }
  claim every count: Int {
    gains(old by_count, by_count, count, only_if(count == on, added))
  }

  by_count.get_or_insert(on, []).push(added)
}

// Adds each count's first pairs, and then how many were left out.
fn add_collisions(edit by_count: ByCount, collisions: [NearCollision]) {
  claim if has_no_blanks(old by_count) { has_no_blanks(by_count) }
  claim every count: Int {
    gains(old by_count, by_count, count, capped(pairs_on(count, collisions)))
  }

  var totals = Map<Int, Int>()
  for done, near in collisions {
    invariant every count: Int {
      total(totals, count) == pairs_on(count, collisions[..done]).size
    }

    invariant every count: Int {
      gains(old by_count, by_count, count, first_hundred(pairs_on(count, collisions[..done])))
    }

    add_collision(edit by_count, edit totals, near)
  }

  add_left_out(edit by_count, totals)
}

// Adds the pair to the total of each of its counts, and lists it on those that still have room.
fn add_collision(edit by_count: ByCount, edit totals: Map<Int, Int>, near: NearCollision) {
  claim if has_no_blanks(old by_count) { has_no_blanks(by_count) }
  claim every count: Int {
    (is_close, earlier) = (covers(near, count), total(old totals, count))
    total(totals, count) == earlier + (if is_close { 1 } else { 0 })
      and gains(old by_count, by_count, count, only_if(is_close and earlier < 100, pair_of(near)))
  }

  (first, second) = near.performers
  for on in near.first_count..near.last_count + 1 {
    invariant every count: Int {
      (is_done, earlier) = (count < on and covers(near, count), total(old totals, count))
      total(totals, count) == earlier + (if is_done { 1 } else { 0 })
        and gains(old by_count, by_count, count, only_if(is_done and earlier < 100, pair_of(near)))
    }

    edit pairs = totals.get_or_insert(on, 0)
    pairs += 1
    if pairs <= most_pairs { add(edit by_count, on, :near_collision(first, second)) }
  }
}

fn add_left_out(edit by_count: ByCount, totals: Map<Int, Int>) {
  claim if has_no_blanks(old by_count) { has_no_blanks(by_count) }
  claim every count: Int {
    gains(old by_count, by_count, count, left_out(total(totals, count)))
  }

  for on, pairs in totals {
    invariant every count: Int {
      gains(
        old by_count,
        by_count,
        count,
        left_out(if _rest.has(count) { 0 } else { total(totals, count) }),
      )
    }

    if pairs > most_pairs {
      add(edit by_count, on, :more_near_collisions(pairs - most_pairs))
    }
  }
}

fn in_order(by_count: ByCount) -> List<TroublesomeCount> {
  claim if has_no_blanks(by_count) { is_tidy(result) }
  claim every count: Int { lists_just(result, count, under(by_count, count)) }

  by_count
    .map((count, troubles) => TroublesomeCount { count, troubles })
    .sorted_by(each => each.count)
}

// The count has just these troubles, in this order. It needn't be listed if there are none.
pub spec fn lists_just(listed: [TroublesomeCount], count: Int, troubles: [Trouble]) -> Bool {
  (every entry in listed {
    if entry.count == count { identical(entry.troubles[..], troubles) }
  }) and (troubles.size == 0 or any entry in listed { entry.count == count })
}

// The counts are in order, with none repeated and none that's free of trouble.
pub spec fn is_tidy(listed: [TroublesomeCount]) -> Bool {
  (every entry in listed { entry.troubles.size > 0 })
    and every i in 1..listed.size { listed[i - 1].count < listed[i].count }
}

pub spec fn troubles_on(
  count: Int,
  strides: [LongStride],
  collisions: [NearCollision],
  chords: [Chord],
  widest_spread: F64,
) -> [Trouble] {
  strides_on(count, strides)
    + capped(pairs_on(count, collisions))
    + ragged_on(count, chords, widest_spread)
}

spec fn strides_on(count: Int, strides: [LongStride]) -> [Trouble] {
  strides
    .filter(stride => stride.count == count)
    .map(stride => Trouble.long_stride(stride.performer))
}

spec fn pairs_on(count: Int, collisions: [NearCollision]) -> [Trouble] {
  collisions.filter(near => covers(near, count)).map(near => pair_of(near))
}

pub spec fn covers(near: NearCollision, count: Int) -> Bool {
  near.first_count <= count <= near.last_count
}

spec fn pair_of(near: NearCollision) -> Trouble {
  :near_collision(near.performers.0, near.performers.1)
}

spec fn capped(pairs: [Trouble]) -> [Trouble] { first_hundred(pairs) + left_out(pairs.size) }

spec fn first_hundred(pairs: [Trouble]) -> [Trouble] { pairs[..min(pairs.size, 100)] }

// A proof's numbers have no upper limit, but the size of a real list always fits in an Int.
spec fn left_out(pairs: Int) -> [Trouble] {
  if 100 < pairs <= Int.max_value() { [Trouble.more_near_collisions(pairs - 100)] } else { [] }
}

spec fn ragged_on(count: Int, chords: [Chord], widest_spread: F64) -> [Trouble] {
  chords
    .filter(chord => is_ragged(chord, count, widest_spread))
    .map(chord => Trouble.ragged_chord(chord.count, chord.spread))
}

spec fn is_ragged(chord: Chord, count: Int, widest_spread: F64) -> Bool {
  not (chord.spread <= widest_spread + 1e-6)
    and (chord.count + 0.001_000_001).floor().to_int() == count
}

spec fn under(by_count: ByCount, count: Int) -> [Trouble] {
  if by_count.get(count) is some(troubles) { troubles } else { [] }
}

// The count has the troubles that it had before, and then `added`.
spec fn gains(before: ByCount, now: ByCount, count: Int, added: [Trouble]) -> Bool {
  identical(under(now, count), under(before, count) + added)
}

spec fn only_if(is_wanted: Bool, trouble: Trouble) -> [Trouble] {
  if is_wanted { [trouble] } else { [] }
}

spec fn total(totals: Map<Int, Int>, count: Int) -> Int { totals.get(count) else 0 }

spec fn has_no_blanks(by_count: ByCount) -> Bool {
  every _, troubles in by_count { troubles.size > 0 }
}
