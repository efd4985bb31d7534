// The count on which each performer steps off in a move.

import ./problem { Problem }
import ./units { WholeCount }

// A performer stands for the first `counts` of a move, and marches it in those that are left. The
// range is checked by `Show.new` and not by a type, so that a refusal can say whose wait is wrong.
pub data Wait { performer: Size, counts: Int }

// Returns the count on which each performer steps off, in the move from count `start` to `end`. A
// refusal names `formation`, which is the one that the move leads to.
pub fn plan_step_offs(
  waits: [Wait],
  band_size: Size,
  start: WholeCount,
  end: WholeCount,
  formation: Size,
) -> List<WholeCount> fails Problem {
  var step_offs = List.filled(band_size, start), has_wait = List.filled(band_size, false)
  for wait in waits {
    who = wait.performer
    if who >= band_size { fail :bad_wait(formation, who, :unknown_performer) }
    if wait.counts < 0 { fail :bad_wait(formation, who, :negative) }
    if wait.counts >= end - start { fail :bad_wait(formation, who, :too_long) }
    if has_wait[who] { fail :bad_wait(formation, who, :given_twice) }
    has_wait[who] = true
    step_offs[who] = start + wait.counts
  }

  step_offs
}

// Returns how much of their leg a performer has marched by `count`, if they step off on `start` and
// arrive on `end`.
pub fn fraction_marched(start: WholeCount, end: WholeCount, count: F64) -> F64 {
  if count <= F64(start) { 0.0 } else { (count - F64(start)) / F64(end - start) }
}
