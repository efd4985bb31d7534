// The whole band's move from one formation to the next.

import ./formations { Formation }
import ./leg { March }
import ./order { check_step_offs, steps_off_in_order }
import ./plan { is_plan, plan_legs }
import ./point { Point }
import ./problem { BadWait, RouteFault }
import ./step { Step }
import ./units { WholeCount }
import ./waits { are_good_waits, fraction_marched, is_step_off, plan_step_offs }

pub type Move {
  // The count on which everyone arrives.
  pub readonly end: WholeCount,
  // One for each performer.
  pub readonly marches: List<March>,
}

// A bad wait is refused before a bad route.
pub fn Move.new(from: Formation, to: Formation) -> Move fails BadWait | RouteFault {
  require from.count < to.count, from.spots.size == to.spots.size

  spec has_good_waits = are_good_waits(to.waits, to.spots.size, to.count - from.count)
  claim if succeeds { has_good_waits and result.joins(from, to) }
  claim if has_good_waits and to.routes.is_empty() { succeeds }

  step_offs = plan_step_offs(to.waits, to.spots.size, from.count, to.count)
  legs = plan_legs(from.spots, to.spots, to.routes)
  marches = List.filled_by(legs.size, who => March {
    from: from.spots[who],
    step_off: step_offs[who],
    leg: legs[who],
  })

  check_step_offs(to.routes, marches, to.count)
  Move { end: to.count, marches }
}

// This is the move that's written between the two formations.
pub spec fn Move.joins(self, from: Formation, to: Formation) -> Bool {
  @marches.size == from.spots.size
    and (every who, march in @marches { identical(march.from, from.spots[who]) })
    and @is_timed(from, to)
    and @is_planned(from, to)
    and @is_orderly(to)
}

// Everyone steps off when their wait is over, and arrives on the formation's count.
spec fn Move.is_timed(self, from: Formation, to: Formation) -> Bool {
  @end == to.count
    and (every wait in to.waits { wait.performer < @marches.size })
    and every who, march in @marches {
      from.count <= march.step_off < to.count
        and is_step_off(march.step_off, who, to.waits, from.count)
    }
}

// Everyone has the leg that was planned for them.
spec fn Move.is_planned(self, from: Formation, to: Formation) -> Bool {
  opaque

  plan_legs(from.spots, to.spots, to.routes) returns legs
    and is_plan(legs, from.spots, to.spots, to.routes)
    and legs.size == @marches.size
    and every who, march in @marches { identical(march.leg, legs[who]) }
}

// No follower has caught the one in front by the time that both have stepped off.
spec fn Move.is_orderly(self, to: Formation) -> Bool {
  opaque

  every route in to.routes { steps_off_in_order(route, @marches, @end) }
}

// Returns where a performer is on a count during the move.
pub fn Move.position(self, who: Size, count: F64) -> Point {
  march = @marches[who]
  if count <= F64(march.step_off) { return march.from }
  march.leg.at(fraction_marched(march.step_off, @end, count))
}

// Returns a performer's step that lands on one of the move's counts.
pub fn Move.step(self, who: Size, count: Int) -> Step {
  march = @marches[who]
  if count <= march.step_off { return Step.standing(march.from) }
  march.leg.step(
    fraction_marched(march.step_off, @end, F64(count - 1)),
    fraction_marched(march.step_off, @end, F64(count)),
  )
}

// Of the counts that a performer marches in, the fraction that have gone by.
pub spec fn Move.share(self, who: Int, count: F64) -> F64 {
  share_of(@marches[who].step_off, @end, count)
}

// This is kept apart from `fraction_marched`, so that a slip there breaks the proof.
pub spec fn share_of(start: WholeCount, end: WholeCount, count: F64) -> F64 {
  if count > F64(start) { (count - F64(start)) / F64(end - start) } else { 0.0 }
}

pub spec fn Move.is_ordinary(self) -> Bool {
  every march in @marches { march.leg.is_ordinary() }
}
