// The count on which each performer steps off in a move.

part proofs/waits

import ./problem { Problem }
import ./units { WholeCount }

// A performer stands for the first `counts` of a move, and marches it in those that are left. The
// range is checked by `Show.new` and not by a type, so that a refusal can say whose wait is wrong.
pub data Wait { performer: Size, counts: Int }

// Each wait is for a different member of the band, and leaves them some of the move's `counts`.
pub spec fn are_good_waits(waits: [Wait], band_size: Int, counts: Int) -> Bool {
  every i, wait in waits {
    wait.performer < band_size
      and 0 <= wait.counts < counts
      and every earlier in 0..i { waits[earlier].performer != wait.performer }
  }
}

// Those with a wait step off that many counts after `start`, and everyone else on it.
pub spec fn are_step_offs(step_offs: [WholeCount], waits: [Wait], start: Int) -> Bool {
  opaque

  (every wait in waits {
    wait.performer < step_offs.size and step_offs[wait.performer] == start + wait.counts
  })
    and every who, count in step_offs {
      count == start or any wait in waits { wait.performer == who }
    }
}

// Returns the count on which each performer steps off, in the move from count `start` to `end`. A
// refusal names `formation`, which is the one that the move leads to.
pub fn plan_step_offs(
  waits: [Wait],
  band_size: Size,
  start: WholeCount,
  end: WholeCount,
  formation: Size,
) -> List<WholeCount> fails Problem {
  require start < end

  claim succeeds == are_good_waits(waits, band_size, end - start)
  claim if succeeds {
    result.size == band_size and are_step_offs(result, waits, start)
  }

  claim if succeeds {
    every count in result { start <= count < end }
  }

  var step_offs = List.filled(band_size, start), has_wait = List.filled(band_size, false)
  for wait in waits {
    who = wait.performer
    if who >= band_size { fail :bad_wait(formation, who, :unknown_performer) }
    if wait.counts < 0 { fail :bad_wait(formation, who, :negative) }
    if wait.counts >= end - start { fail :bad_wait(formation, who, :too_long) }
    if has_wait[who] { fail :bad_wait(formation, who, :given_twice) }
    has_wait[who] = true
    step_offs[who] = start + wait.counts
  }

  step_offs
}

// Returns how much of their leg a performer has marched by `count`, if they step off on `start` and
// arrive on `end`.
pub fn fraction_marched(start: WholeCount, end: WholeCount, count: F64) -> F64 {
  if count <= F64(start) { 0.0 } else { (count - F64(start)) / F64(end - start) }
}
