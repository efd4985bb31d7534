// Keeps followers in order. A follower never goes backward, and never draws level with the one in
// front. Their drifts count toward both, whichever way the path heads under them.
//
// The rule is applied in two stages. `leg_behind` chooses where a follower stops, so that it holds
// if the two step off together. `check_step_offs` then refuses any waits that would break it.
// That's why a wait never changes where anyone stops.

part proofs/order

import ./allowances { rounding }
import ./leg { Leg, March, Span, leg_is_bounded }
import ./point { Point }
import ./problem { RouteFault }
import ./route { Route, path_tolerance }
import ./units { WholeCount }
import ./waits { fraction_is_bounded, fraction_marched, is_even_after, is_even_until, is_partway }

// The follower is on the same path, and starts and ends behind on it. That's still so with their
// drifts added, whichever way the path heads under them, and no drift takes the follower backward.
pub spec fn follows(follower: Leg, ahead: Leg) -> Bool {
  opaque

  (path, span) = (follower.path, follower.span)
  identical(path, ahead.path)
    and is_behind(span, ahead.span)
    and (every heading in path.headings(span.start, ahead.span.end) {
      is_behind(progress(follower, heading), progress(ahead, heading))
    })
    and every heading in path.headings(span.start, span.end) {
      progress(follower, heading).end >= span.start - 1e-6
    }
}

// Returns a follower's leg to the last pass of their spot that keeps them behind the one in front.
pub fn leg_behind(ahead: Leg, start: F64, spot: Point) -> Leg? {
  claim if result is some(leg) {
    follows(leg, ahead) and identical(leg.span.start, start) and leg.ends_on(spot)
  }

  end = try ahead.path.last_pass(spot, path_tolerance, start, ahead.span.end, stop => {
    leg = Leg.new(ahead.path, Span { start, end: stop }, spot)
    stays_behind(leg, ahead) and never_backs_up(leg)
  })

  Leg.new(ahead.path, Span { start, end }, spot)
}

// Whether a follower starts and ends behind. At an even pace, they're then behind all the way.
fn stays_behind(follower: Leg, ahead: Leg) -> Bool {
  claim result
    == (is_behind(follower.span, ahead.span)
      and every heading in follower.path.headings(follower.span.start, ahead.span.end) {
        is_behind(progress(follower, heading), progress(ahead, heading))
      })

  if not is_behind(follower.span, ahead.span) { return false }

  // Most followers have room for any drift, which saves going over the path for each of them.
  has_room = is_behind(follower.span.plus(most_sway), ahead.span.plus(-most_sway))
  if has_room and has_slight_drift(follower) and has_slight_drift(ahead) {
    prove every heading in follower.path.headings(follower.span.start, ahead.span.end) {
      is_behind(progress(follower, heading), progress(ahead, heading))
    } by {
      room_is_enough(follower, ahead, heading)
    }

    return true
  }

  headings = follower.path.headings(follower.span.start, ahead.span.end)
  headings.all(heading => is_behind(progress(follower, heading), progress(ahead, heading)))
}

fn never_backs_up(leg: Leg) -> Bool {
  require leg.span.start >= 0.0, leg.span.end >= 0.0

  claim result == every heading in leg.path.headings(leg.span.start, leg.span.end) {
    is_forward(progress(leg, heading))
  }

  if is_forward(leg.span.plus(-most_sway)) and has_slight_drift(leg) {
    prove every heading in leg.path.headings(leg.span.start, leg.span.end) {
      is_forward(progress(leg, heading))
    } by {
      sway_is_bounded(leg, heading)
    }

    return true
  }

  leg.path.headings(leg.span.start, leg.span.end).all(heading => is_forward(progress(leg, heading)))
}

fn has_slight_drift(leg: Leg) -> Bool { leg.drift.is_within(path_tolerance) }

// The most that a slight drift can add to a span or take from it, in yards. Each of the two axes
// gives at most `path_tolerance * longest_heading`. That comes to 0.313, which is rounded up here.
const most_sway = 0.32

// Refuses a follower who'd catch the one in front by stepping off on a different count, in a move
// that lasts until the count `end`.
pub fn check_step_offs(routes: [Route], marches: [March], end: WholeCount) fails RouteFault {
  claim if succeeds {
    every route in routes { steps_off_in_order(route, marches, end) }
  }

  for route in routes {
    file = route.file()
    for place in 1..file.size {
      follower = marches[file[place]]
      ahead = marches[file[place - 1]]
      if follower.step_off != ahead.step_off and not is_behind_at_step_off(follower, ahead, end) {
        fail :out_of_order(file[place])
      }
    }
  }
}

// Whether a follower is still behind as the later of the two steps off. Their gap changes evenly
// before that count and after it, so a wait can't bring them level unless it has by then.
fn is_behind_at_step_off(follower: March, ahead: March, end: WholeCount) -> Bool {
  count = F64(max(follower.step_off, ahead.step_off))
  mine = fraction_marched(follower.step_off, end, count)
  theirs = fraction_marched(ahead.step_off, end, count)
  if not is_behind_at(follower.leg.span, mine, ahead.leg.span, theirs) { return false }

  headings = follower.leg.path.headings(follower.leg.span.start, ahead.leg.span.end)
  headings.all(heading => {
    is_behind_at(progress(follower.leg, heading), mine, progress(ahead.leg, heading), theirs)
  })
}

pub spec fn steps_off_in_order(route: Route, marches: [March], end: WholeCount) -> Bool {
  every place in 1..route.file().size {
    (who, ahead) = (route.file()[place], route.file()[place - 1])
    max(who, ahead) < marches.size and leaves_room(marches[who], marches[ahead], end)
  }
}

spec fn leaves_room(follower: March, ahead: March, end: WholeCount) -> Bool {
  opaque

  follower.step_off == ahead.step_off or is_behind_at_step_off(follower, ahead, end)
}

// Returns the span with the drift added, as it counts where the path has this heading. A drift
// that's sideways at the spot may be forward or backward before a turn.
fn progress(leg: Leg, heading: Point) -> Span { leg.span.plus(leg.drift.dot(heading)) }

fn is_forward(span: Span) -> Bool { span.end >= span.start - rounding }

// Two performers whose distances only differ by rounding are level, so neither is behind.
fn is_behind(follower: Span, ahead: Span) -> Bool {
  follower.start + rounding <= ahead.start and follower.end + rounding <= ahead.end
}

// The same, once each has marched this fraction of their own span.
fn is_behind_at(follower: Span, mine: F64, ahead: Span, theirs: F64) -> Bool {
  follower.along(mine) + rounding <= ahead.along(theirs)
}
