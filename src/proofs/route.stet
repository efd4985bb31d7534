// Shows that a leg is marched from one spot to the other, without a jump or a pass.

part of route

// The leg joins two spots that are in range, on a path that isn't huge.
pub spec fn Leg.is_sound(self, from: Point, to: Point) -> Bool {
  @joins(from, to) and @is_ordinary() and from.is_in_range() and to.is_in_range()
}

// A leg begins on one spot, and ends on the other.
pub proof fn leg_leads_there(leg: Leg, from: Point, to: Point, fraction: F64) {
  require leg.is_sound(from, to), 0.0 <= fraction <= 1.0

  claim leg.span.along(fraction) >= 0.0  // So `at` doesn't panic.
  claim if fraction <= 1e-13 { (leg.at(fraction) - from).is_within(0.005) }
  claim if fraction >= 1.0 - 1e-13 { (leg.at(fraction) - to).is_within(0.005) }

  (path, span, along) = (leg.path, leg.span, leg.span.along(fraction))
  leg_is_bounded(leg, from, to)
  along_is_bounded(span, fraction)
  span_ends(span, fraction)
  stays_in_range(path, along)
  here = path.point_at(along)
  if fraction <= 1e-13 {
    is_at_mark(path, from, span.start)
    stays_in_range(path, span.start)
    path_has_no_gap(path, span.start, along)
    leaves(from, path.point_at(span.start), here, leg.drift, (along - span.start).abs(), fraction)
  } else if fraction >= 1.0 - 1e-13 {
    stays_in_range(path, span.end)
    path_has_no_gap(path, span.end, along)
    lands(to, path.point_at(span.end), here, (along - span.end).abs(), fraction)
  }
}

// In any part of a move, a performer covers no more than that part of their yards.
pub proof fn leg_has_no_jump(leg: Leg, from: Point, to: Point, f: F64, g: F64) {
  require leg.is_sound(from, to), 0.0 <= f <= 1.0, 0.0 <= g <= 1.0

  claim (leg.at(g) - leg.at(f)).is_within(leg.yards() * (g - f).abs() + 0.005)
  claim leg.at(f).is_within(1e6) and leg.at(g).is_within(1e6) and 0.0 <= leg.yards() <= 2e6

  (path, span) = (leg.path, leg.span)
  leg_is_bounded(leg, from, to)
  along_is_bounded(span, f)
  along_is_bounded(span, g)
  stays_in_range(path, span.along(f))
  stays_in_range(path, span.along(g))
  path_has_no_gap(path, span.along(f), span.along(g))
  (a, b) = (path.point_at(span.along(f)), path.point_at(span.along(g)))
  most = max(leg.drift.x.abs(), leg.drift.y.abs())
  axis_has_no_jump(span, a.x, b.x, leg.drift.x, most, f, g)
  axis_has_no_jump(span, a.y, b.y, leg.drift.y, most, f, g)
}

// No point of a step is huge, or NaN.
pub proof fn step_is_bounded(leg: Leg, from: Point, to: Point, step: Step, f: F64, g: F64) {
  require leg.is_sound(from, to),
    0.0 <= f <= 1.0,
    0.0 <= g <= 1.0,
    leg.is_step(step.waypoints, f, g)

  claim step.is_bounded()

  leg_is_bounded(leg, from, to)
  along_is_bounded(leg.span, f)
  along_is_bounded(leg.span, g)
  leg_has_no_jump(leg, from, to, f, g)
  first = leg.path.corner_after(leg.span.along(f))
  prove every i in 1..step.waypoints.size - 1 { step.waypoints[i].point.is_within(1e6) } by {
    turn_is_bounded(leg, step.waypoints[i], leg.path.corners[first + i - 1], f, g)
  }
}

proof fn turn_is_bounded(leg: Leg, waypoint: Waypoint, corner: Corner, f: F64, g: F64) {
  require leg.is_turn(waypoint, corner, f, g), 0.0 <= f <= 1.0, 0.0 <= g <= 1.0
  require leg.drift.is_within(3e5), corner.point.is_within(1e5), corner.along >= 0.0
  require 0.0 <= leg.span.along(f) <= 2e6, 0.0 <= leg.span.along(g) <= 2e6

  claim waypoint.point.is_within(1e6)

  is_a_fraction(leg.span.along(f), corner.along, leg.span.along(g))
}

proof fn is_a_fraction(low: F64, along: F64, high: F64) {
  require 0.0 <= low < along < high <= 2e6

  claim 0.0 <= (along - low) / (high - low) <= 1.0
}

// With these fractions marched, the follower is behind both along the path and with the drifts
// added.
pub spec fn Leg.trails(self, mine: F64, ahead: Leg, theirs: F64) -> Bool {
  @span.along(mine) < ahead.span.along(theirs)
    and every heading in @path.headings(@span.start, ahead.span.end) {
      @span.along(mine) + @drift.dot(heading) * mine
        < ahead.span.along(theirs) + ahead.drift.dot(heading) * theirs
    }
}

// A follower is behind at every moment of the move.
pub proof fn follower_never_passes(
  follower: Leg,
  ahead: Leg,
  spots: [Point; 4],
  step_offs: (WholeCount, WholeCount),
  end: WholeCount,
  count: F64,
) {
  require follows(follower, ahead), leaves_room(follower, ahead, step_offs, end)
  require step_offs.0 < end, step_offs.1 < end, 0.0 <= count <= F64(end)
  require follower.is_sound(spots[0], spots[1]), ahead.is_sound(spots[2], spots[3])

  spec f = fraction_marched(step_offs.0, end, count)
  spec g = fraction_marched(step_offs.1, end, count)
  claim follower.trails(f, ahead, g)

  leg_is_bounded(follower, spots[0], spots[1])
  leg_is_bounded(ahead, spots[2], spots[3])
  fraction_is_bounded(step_offs.0, end, count)
  fraction_is_bounded(step_offs.1, end, count)
  stays_in_order(follower.span, ahead.span, step_offs, end, count)
  gap_is_a_lead(follower.span, 0.0, f, ahead.span, 0.0, g)
  prove every heading in follower.path.headings(follower.span.start, ahead.span.end) {
    follower.span.along(f) + follower.drift.dot(heading) * f
      < ahead.span.along(g) + ahead.drift.dot(heading) * g
  } by {
    gain_is_bounded(follower.drift, heading)
    gain_is_bounded(ahead.drift, heading)
    stays_in_order(follower.progress(heading), ahead.progress(heading), step_offs, end, count)
    gap_is_a_lead(
      follower.span,
      follower.drift.dot(heading),
      f,
      ahead.span,
      ahead.drift.dot(heading),
      g,
    )
  }
}

// There's a gap at each end of the move and as the later steps off, and it changes evenly between.
proof fn stays_in_order(
  follower: Span,
  ahead: Span,
  step_offs: (WholeCount, WholeCount),
  end: WholeCount,
  count: F64,
) {
  require follower.is_within(3e6), ahead.is_within(3e6), follower.is_behind(ahead)
  require step_offs.0 < end, step_offs.1 < end, 0.0 <= count <= F64(end)
  require step_offs.0 == step_offs.1
    or follower.is_behind_at(
      fraction_marched(step_offs.0, end, F64(max(step_offs.0, step_offs.1))),
      ahead,
      fraction_marched(step_offs.1, end, F64(max(step_offs.0, step_offs.1))),
    )

  spec now = (fraction_marched(step_offs.0, end, count), fraction_marched(step_offs.1, end, count))
  claim gap(follower, ahead, now) >= 5e-7

  (mine, theirs) = step_offs
  (earlier, later) = (min(mine, theirs), max(mine, theirs))
  then = (fraction_marched(mine, end, F64(later)), fraction_marched(theirs, end, F64(later)))
  if mine == theirs {
    fraction_is_bounded(mine, end, count)
    gap_lasts(follower, ahead, (0.0, 0.0), (1.0, 1.0), now.0, now)
  } else if count <= F64(later) {
    is_even_until(mine, earlier, later, end, count)
    is_even_until(theirs, earlier, later, end, count)
    gap_lasts(follower, ahead, (0.0, 0.0), then, fraction_marched(earlier, later, count), now)
  } else {
    is_even_after(mine, later, end, count)
    is_even_after(theirs, later, end, count)
    gap_lasts(follower, ahead, then, (1.0, 1.0), fraction_marched(later, end, count), now)
  }
}

// How far a follower is behind, when the two have marched these fractions.
spec fn gap(follower: Span, ahead: Span, fractions: (F64, F64)) -> F64 {
  ahead.along(fractions.1) - follower.along(fractions.0)
}

proof fn gap_lasts(
  follower: Span,
  ahead: Span,
  from: (F64, F64),
  to: (F64, F64),
  share: F64,
  now: (F64, F64),
) {
  require follower.is_within(3e6), ahead.is_within(3e6)
  require is_partway(from.0, to.0, share, now.0), is_partway(from.1, to.1, share, now.1)
  require gap(follower, ahead, from) >= 9e-7, gap(follower, ahead, to) >= 9e-7

  claim gap(follower, ahead, now) >= 5e-7

  // Both are the same share of the way between two places where they have a gap.
  along_is_even(follower, from.0, to.0, share, now.0)
  along_is_even(ahead, from.1, to.1, share, now.1)
  blends_keep_a_gap(
    follower.along(from.0),
    follower.along(to.0),
    ahead.along(from.1),
    ahead.along(to.1),
    share,
  )
}

proof fn along_is_even(span: Span, from: F64, to: F64, share: F64, now: F64) {
  require span.is_within(3e6), is_partway(from, to, share, now)

  claim (span.along(from) + (span.along(to) - span.along(from)) * share - span.along(now)).abs()
    <= 1.5e-7
  claim span.along(from).abs() <= 1e7
    and span.along(to).abs() <= 1e7
    and span.along(now).abs() <= 1e7
}

proof fn blends_keep_a_gap(a: F64, b: F64, c: F64, d: F64, share: F64) {
  require a.abs() <= 1e7, b.abs() <= 1e7, c.abs() <= 1e7, d.abs() <= 1e7, 0.0 <= share <= 1.0
  require c - a >= 9e-7, d - b >= 9e-7

  claim c + (d - c) * share - (a + (b - a) * share) >= 8.5e-7
}

proof fn gap_is_a_lead(follower: Span, gain: F64, f: F64, ahead: Span, lead: F64, g: F64) {
  require follower.is_bounded(), ahead.is_bounded(), gain.abs() <= 1e6, lead.abs() <= 1e6
  require 0.0 <= f <= 1.0, 0.0 <= g <= 1.0

  claim if gap(follower, ahead, (f, g)) >= 5e-7 { follower.along(f) < ahead.along(g) }
  claim if gap(follower.plus(gain), ahead.plus(lead), (f, g)) >= 5e-7 {
    follower.along(f) + gain * f < ahead.along(g) + lead * g
  }
}

spec fn Span.is_within(self, yards: F64) -> Bool { @start.abs() <= yards and @end.abs() <= yards }

proof fn gain_is_bounded(drift: Point, heading: Point) {
  require drift.is_within(3e5), heading.is_within(1.001)

  claim drift.dot(heading).abs() <= 1e6
}

proof fn sway_is_bounded(leg: Leg, heading: Point) {
  require leg.has_slight_drift(), heading.is_within(1.001), not leg.span.end.is_nan()

  claim leg.span.plus(-most_sway).end <= leg.progress(heading).end <= leg.span.plus(most_sway).end

  prove -most_sway <= leg.drift.dot(heading) <= most_sway
}

proof fn room_is_enough(follower: Leg, ahead: Leg, heading: Point) {
  require follower.has_slight_drift(), ahead.has_slight_drift(), heading.is_within(1.001)
  require follower.span.plus(most_sway).is_behind(ahead.span.plus(-most_sway))

  claim follower.progress(heading).is_behind(ahead.progress(heading))

  sway_is_bounded(follower, heading)
  sway_is_bounded(ahead, heading)
}

spec fn Span.is_bounded(self) -> Bool { 0.0 <= @start <= 1e6 and 0.0 <= @end <= 1e6 }

proof fn leg_is_bounded(leg: Leg, from: Point, to: Point) {
  require leg.is_sound(from, to)

  claim leg.span.is_bounded() and leg.drift.is_within(3e5)

  is_at_mark(leg.path, from, leg.span.start)
  stays_in_range(leg.path, leg.span.end)
}

proof fn along_is_bounded(span: Span, fraction: F64) {
  require span.is_bounded(), 0.0 <= fraction <= 1.0

  claim 0.0 <= span.along(fraction) <= 2e6

  prove span.end - span.start >= -span.start
  prove (span.end - span.start) * fraction >= -span.start
}

proof fn span_ends(span: Span, fraction: F64) {
  require span.is_bounded(), 0.0 <= fraction <= 1.0

  claim if fraction <= 1e-13 { (span.along(fraction) - span.start).abs() <= 1e-6 }
  claim if fraction >= 1.0 - 1e-13 { (span.along(fraction) - span.end).abs() <= 1e-6 }
}

proof fn leaves(spot: Point, mark: Point, here: Point, drift: Point, error: F64, fraction: F64) {
  require 0.0 <= fraction <= 1e-13
  require spot.is_in_range(), mark.is_within(2e5), here.is_within(2e5), drift.is_within(3e5)
  require (mark - spot).is_within(0.002),
    (here - mark).is_within(error + 0.002),
    0.0 <= error <= 1e-6

  claim (here + drift * fraction - spot).is_within(0.005)
}

proof fn lands(spot: Point, end: Point, here: Point, error: F64, fraction: F64) {
  require 1.0 - 1e-13 <= fraction <= 1.0
  require spot.is_in_range(), end.is_within(2e5), here.is_within(2e5)
  require (here - end).is_within(error + 0.002), 0.0 <= error <= 1e-6

  claim (here + (spot - end) * fraction - spot).is_within(0.005)
}

proof fn axis_has_no_jump(span: Span, a: F64, b: F64, drift: F64, most: F64, f: F64, g: F64) {
  require span.is_bounded(), a.abs() <= 2e5, b.abs() <= 2e5, drift.abs() <= most <= 3e5
  require 0.0 <= f <= 1.0, 0.0 <= g <= 1.0
  require (b - a).abs() <= (span.along(g) - span.along(f)).abs() + 0.002

  spec yards = (span.end - span.start).abs() + most
  claim (b + drift * g - (a + drift * f)).abs() <= yards * (g - f).abs() + 0.005
  claim (a + drift * f).abs() <= 1e6 and (b + drift * g).abs() <= 1e6 and 0.0 <= yards <= 2e6

  prove (span.along(g) - span.along(f)).abs()
    <= (span.end - span.start).abs() * (g - f).abs() + 1e-6
  drift_is_even(drift, most, f, g)
}

proof fn drift_is_even(drift: F64, most: F64, f: F64, g: F64) {
  require drift.abs() <= most <= 3e5, 0.0 <= f <= 1.0, 0.0 <= g <= 1.0

  claim (drift * g - drift * f).abs() <= most * (g - f).abs() + 1e-6

  prove (drift * g - drift * f).abs() <= (drift * (g - f)).abs() + 1e-8
}

proof fn ends_on_path(follower: Span, ahead: Span, length: F64) {
  require follower.is_behind(ahead), ahead.end <= length

  claim follower.end <= length
}
