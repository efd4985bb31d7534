// Shows that a leg is marched from one spot to the other, without a jump.

part of leg

// The leg joins two spots that are in range, on a path that isn't huge.
pub spec fn Leg.is_sound(self, from: Point, to: Point) -> Bool {
  @joins(from, to) and @is_ordinary() and from.is_in_range() and to.is_in_range()
}

// A leg begins on one spot, and ends on the other.
pub proof fn leg_leads_there(leg: Leg, from: Point, to: Point, fraction: F64) {
  require leg.is_sound(from, to), 0.0 <= fraction <= 1.0

  claim leg.span.along(fraction) >= 0.0  // So `at` doesn't panic.
  claim if fraction <= 1e-13 { (leg.at(fraction) - from).is_within(0.005) }
  claim if fraction >= 1.0 - 1e-13 { (leg.at(fraction) - to).is_within(0.005) }

  (path, span, along) = (leg.path, leg.span, leg.span.along(fraction))
  leg_is_bounded(leg, from, to)
  along_is_bounded(span, fraction)
  span_ends(span, fraction)
  stays_in_range(path, along)
  here = path.point_at(along)
  if fraction <= 1e-13 {
    is_at_mark(path, from, span.start)
    stays_in_range(path, span.start)
    path_has_no_gap(path, span.start, along)
    leaves(from, path.point_at(span.start), here, leg.drift, (along - span.start).abs(), fraction)
  } else if fraction >= 1.0 - 1e-13 {
    stays_in_range(path, span.end)
    path_has_no_gap(path, span.end, along)
    lands(to, path.point_at(span.end), here, (along - span.end).abs(), fraction)
  }
}

// In any part of a move, a performer covers no more than that part of their yards.
pub proof fn leg_has_no_jump(leg: Leg, from: Point, to: Point, f: F64, g: F64) {
  require leg.is_sound(from, to), 0.0 <= f <= 1.0, 0.0 <= g <= 1.0

  claim (leg.at(g) - leg.at(f)).is_within(leg.yards() * (g - f).abs() + 0.005)
  claim leg.at(f).is_within(1e6) and leg.at(g).is_within(1e6) and 0.0 <= leg.yards() <= 2e6

  (path, span) = (leg.path, leg.span)
  leg_is_bounded(leg, from, to)
  along_is_bounded(span, f)
  along_is_bounded(span, g)
  stays_in_range(path, span.along(f))
  stays_in_range(path, span.along(g))
  path_has_no_gap(path, span.along(f), span.along(g))
  (a, b) = (path.point_at(span.along(f)), path.point_at(span.along(g)))
  most = max(leg.drift.x.abs(), leg.drift.y.abs())
  axis_has_no_jump(span, a.x, b.x, leg.drift.x, most, f, g)
  axis_has_no_jump(span, a.y, b.y, leg.drift.y, most, f, g)
}

// No point of a step is huge, or NaN.
pub proof fn step_is_bounded(leg: Leg, from: Point, to: Point, step: Step, f: F64, g: F64) {
  require leg.is_sound(from, to),
    0.0 <= f <= 1.0,
    0.0 <= g <= 1.0,
    leg.is_step(step.waypoints, f, g)

  claim step.is_bounded()

  leg_is_bounded(leg, from, to)
  along_is_bounded(leg.span, f)
  along_is_bounded(leg.span, g)
  leg_has_no_jump(leg, from, to, f, g)
  first = leg.path.corner_after(leg.span.along(f))
  prove every i in 1..step.waypoints.size - 1 { step.waypoints[i].point.is_within(1e6) } by {
    turn_is_bounded(leg, step.waypoints[i], leg.path.corners[first + i - 1], f, g)
  }
}

proof fn turn_is_bounded(leg: Leg, waypoint: Waypoint, corner: Corner, f: F64, g: F64) {
  require leg.is_turn(waypoint, corner, f, g), 0.0 <= f <= 1.0, 0.0 <= g <= 1.0
  require leg.drift.is_within(3e5), corner.point.is_within(1e5), corner.along >= 0.0
  require 0.0 <= leg.span.along(f) <= 2e6, 0.0 <= leg.span.along(g) <= 2e6

  claim waypoint.point.is_within(1e6)

  is_a_fraction(leg.span.along(f), corner.along, leg.span.along(g))
}

proof fn is_a_fraction(low: F64, along: F64, high: F64) {
  require 0.0 <= low < along < high <= 2e6

  claim 0.0 <= (along - low) / (high - low) <= 1.0
}

pub spec fn Span.is_within(self, yards: F64) -> Bool {
  @start.abs() <= yards and @end.abs() <= yards
}

pub spec fn Span.is_bounded(self) -> Bool { 0.0 <= @start <= 1e6 and 0.0 <= @end <= 1e6 }

pub proof fn leg_is_bounded(leg: Leg, from: Point, to: Point) {
  require leg.is_sound(from, to)

  claim leg.span.is_bounded() and leg.drift.is_within(3e5)

  is_at_mark(leg.path, from, leg.span.start)
  stays_in_range(leg.path, leg.span.end)
}

proof fn along_is_bounded(span: Span, fraction: F64) {
  require span.is_bounded(), 0.0 <= fraction <= 1.0

  claim 0.0 <= span.along(fraction) <= 2e6

  prove span.end - span.start >= -span.start
  prove (span.end - span.start) * fraction >= -span.start
}

proof fn span_ends(span: Span, fraction: F64) {
  require span.is_bounded(), 0.0 <= fraction <= 1.0

  claim if fraction <= 1e-13 { (span.along(fraction) - span.start).abs() <= 1e-6 }
  claim if fraction >= 1.0 - 1e-13 { (span.along(fraction) - span.end).abs() <= 1e-6 }
}

proof fn leaves(spot: Point, mark: Point, here: Point, drift: Point, error: F64, fraction: F64) {
  require 0.0 <= fraction <= 1e-13
  require spot.is_in_range(), mark.is_within(2e5), here.is_within(2e5), drift.is_within(3e5)
  require (mark - spot).is_within(0.002),
    (here - mark).is_within(error + 0.002),
    0.0 <= error <= 1e-6

  claim (here + drift * fraction - spot).is_within(0.005)
}

proof fn lands(spot: Point, end: Point, here: Point, error: F64, fraction: F64) {
  require 1.0 - 1e-13 <= fraction <= 1.0
  require spot.is_in_range(), end.is_within(2e5), here.is_within(2e5)
  require (here - end).is_within(error + 0.002), 0.0 <= error <= 1e-6

  claim (here + (spot - end) * fraction - spot).is_within(0.005)
}

proof fn axis_has_no_jump(span: Span, a: F64, b: F64, drift: F64, most: F64, f: F64, g: F64) {
  require span.is_bounded(), a.abs() <= 2e5, b.abs() <= 2e5, drift.abs() <= most <= 3e5
  require 0.0 <= f <= 1.0, 0.0 <= g <= 1.0
  require (b - a).abs() <= (span.along(g) - span.along(f)).abs() + 0.002

  spec yards = (span.end - span.start).abs() + most
  claim (b + drift * g - (a + drift * f)).abs() <= yards * (g - f).abs() + 0.005
  claim (a + drift * f).abs() <= 1e6 and (b + drift * g).abs() <= 1e6 and 0.0 <= yards <= 2e6

  prove (span.along(g) - span.along(f)).abs()
    <= (span.end - span.start).abs() * (g - f).abs() + 1e-6
  drift_is_even(drift, most, f, g)
}

proof fn drift_is_even(drift: F64, most: F64, f: F64, g: F64) {
  require drift.abs() <= most <= 3e5, 0.0 <= f <= 1.0, 0.0 <= g <= 1.0

  claim (drift * g - drift * f).abs() <= most * (g - f).abs() + 1e-6

  prove (drift * g - drift * f).abs() <= (drift * (g - f)).abs() + 1e-8
}
