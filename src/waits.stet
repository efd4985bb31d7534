// The count on which each performer steps off in a move.

part proofs/waits

import ./problem { BadWait }
import ./units { WholeCount }

// A performer stands for the first `counts` of a move, and marches it in those that are left. The
// range is checked by `Show.new` and not by a type, so that a refusal can say whose wait is wrong.
pub data Wait { performer: Size, counts: Int }

// Each wait is for a different member of the band, and leaves them some of the move's `counts`.
pub spec fn are_good_waits(waits: [Wait], band_size: Int, counts: Int) -> Bool {
  every i, wait in waits {
    wait.performer < band_size
      and 0 <= wait.counts < counts
      and every earlier in 0..i { waits[earlier].performer != wait.performer }
  }
}

// Someone with a wait steps off that many counts after `start`, and anyone else on it.
pub spec fn is_step_off(count: Int, who: Int, waits: [Wait], start: Int) -> Bool {
  (every wait in waits {
    if wait.performer == who { count == start + wait.counts }
  }) and (count == start or any wait in waits { wait.performer == who })
}

// Returns the count on which each performer steps off, in the move from count `start` to `end`.
pub fn plan_step_offs(
  waits: [Wait],
  band_size: Size,
  start: WholeCount,
  end: WholeCount,
) -> List<WholeCount> fails BadWait {
  require start < end

  claim succeeds == are_good_waits(waits, band_size, end - start)
  claim if succeeds {
    result.size == band_size
      and every who, count in result { is_step_off(count, who, waits, start) }
  }

  claim if succeeds {
    every count in result { start <= count < end }
  }

  var step_offs = List.filled(band_size, start), has_wait = List.filled(band_size, false)
  for wait in waits {
    who = wait.performer
    if who >= band_size { fail BadWait { performer: who, fault: :unknown_performer } }
    if wait.counts < 0 { fail BadWait { performer: who, fault: :negative } }
    if wait.counts >= end - start { fail BadWait { performer: who, fault: :too_long } }
    if has_wait[who] { fail BadWait { performer: who, fault: :given_twice } }
    has_wait[who] = true
    step_offs[who] = start + wait.counts
  }

  step_offs
}

// Returns how much of their leg a performer has marched by `count`, if they step off on `start` and
// arrive on `end`.
pub fn fraction_marched(start: WholeCount, end: WholeCount, count: F64) -> F64 {
  if count <= F64(start) { 0.0 } else { (count - F64(start)) / F64(end - start) }
}
