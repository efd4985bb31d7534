// Shows that a follower who's accepted is behind the one in front at every moment of the move.

part of order

// With these fractions marched, the follower is behind both along the path and with the drifts
// added.
pub spec fn trails(follower: Leg, mine: F64, ahead: Leg, theirs: F64) -> Bool {
  follower.span.along(mine) < ahead.span.along(theirs)
    and every heading in follower.path.headings(follower.span.start, ahead.span.end) {
      follower.span.along(mine) + follower.drift.dot(heading) * mine
        < ahead.span.along(theirs) + ahead.drift.dot(heading) * theirs
    }
}

// A follower is behind at every moment of the move, on the way to `my_spot`.
pub proof fn follower_never_passes(
  mine: March,
  my_spot: Point,
  theirs: March,
  their_spot: Point,
  end: WholeCount,
  count: F64,
) {
  require follows(mine.leg, theirs.leg), leaves_room(mine, theirs, end)
  require mine.step_off < end, theirs.step_off < end, 0.0 <= count <= F64(end)
  require mine.leg.is_sound(mine.from, my_spot), theirs.leg.is_sound(theirs.from, their_spot)

  spec f = fraction_marched(mine.step_off, end, count)
  spec g = fraction_marched(theirs.step_off, end, count)
  claim trails(mine.leg, f, theirs.leg, g)

  (follower, ahead) = (mine.leg, theirs.leg)
  leg_is_bounded(follower, mine.from, my_spot)
  leg_is_bounded(ahead, theirs.from, their_spot)
  fraction_is_bounded(mine.step_off, end, count)
  fraction_is_bounded(theirs.step_off, end, count)
  stays_in_order(follower.span, ahead.span, mine.step_off, theirs.step_off, end, count)
  gap_means_behind(follower.span, 0.0, f, ahead.span, 0.0, g)
  prove every heading in follower.path.headings(follower.span.start, ahead.span.end) {
    follower.span.along(f) + follower.drift.dot(heading) * f
      < ahead.span.along(g) + ahead.drift.dot(heading) * g
  } by {
    gain_is_bounded(follower.drift, heading)
    gain_is_bounded(ahead.drift, heading)
    stays_in_order(
      progress(follower, heading),
      progress(ahead, heading),
      mine.step_off,
      theirs.step_off,
      end,
      count,
    )
    gap_means_behind(
      follower.span,
      follower.drift.dot(heading),
      f,
      ahead.span,
      ahead.drift.dot(heading),
      g,
    )
  }
}

// There's a gap at each end of the move and as the later steps off, and it changes evenly between.
// `mine` and `theirs` are the counts on which the two step off.
proof fn stays_in_order(
  follower: Span,
  ahead: Span,
  mine: WholeCount,
  theirs: WholeCount,
  end: WholeCount,
  count: F64,
) {
  require follower.is_within(3e6), ahead.is_within(3e6), is_behind(follower, ahead)
  require mine < end, theirs < end, 0.0 <= count <= F64(end)
  require mine == theirs
    or is_behind_at(
      follower,
      fraction_marched(mine, end, F64(max(mine, theirs))),
      ahead,
      fraction_marched(theirs, end, F64(max(mine, theirs))),
    )

  spec now = (fraction_marched(mine, end, count), fraction_marched(theirs, end, count))
  claim gap(follower, ahead, now) >= 5e-7

  (earlier, later) = (min(mine, theirs), max(mine, theirs))
  then = (fraction_marched(mine, end, F64(later)), fraction_marched(theirs, end, F64(later)))
  if mine == theirs {
    fraction_is_bounded(mine, end, count)
    gap_lasts(follower, ahead, (0.0, 0.0), (1.0, 1.0), now.0, now)
  } else if count <= F64(later) {
    is_even_until(mine, earlier, later, end, count)
    is_even_until(theirs, earlier, later, end, count)
    gap_lasts(follower, ahead, (0.0, 0.0), then, fraction_marched(earlier, later, count), now)
  } else {
    is_even_after(mine, later, end, count)
    is_even_after(theirs, later, end, count)
    gap_lasts(follower, ahead, then, (1.0, 1.0), fraction_marched(later, end, count), now)
  }
}

// How far a follower is behind, when the two have marched these fractions.
spec fn gap(follower: Span, ahead: Span, fractions: (F64, F64)) -> F64 {
  ahead.along(fractions.1) - follower.along(fractions.0)
}

proof fn gap_lasts(
  follower: Span,
  ahead: Span,
  from: (F64, F64),
  to: (F64, F64),
  share: F64,
  now: (F64, F64),
) {
  require follower.is_within(3e6), ahead.is_within(3e6)
  require is_partway(from.0, to.0, share, now.0), is_partway(from.1, to.1, share, now.1)
  require gap(follower, ahead, from) >= 9e-7, gap(follower, ahead, to) >= 9e-7

  claim gap(follower, ahead, now) >= 5e-7

  // Both are the same share of the way between two places where they have a gap.
  along_is_even(follower, from.0, to.0, share, now.0)
  along_is_even(ahead, from.1, to.1, share, now.1)
  blends_keep_a_gap(
    follower.along(from.0),
    follower.along(to.0),
    ahead.along(from.1),
    ahead.along(to.1),
    share,
  )
}

proof fn along_is_even(span: Span, from: F64, to: F64, share: F64, now: F64) {
  require span.is_within(3e6), is_partway(from, to, share, now)

  claim (span.along(from) + (span.along(to) - span.along(from)) * share - span.along(now)).abs()
    <= 1.5e-7
  claim span.along(from).abs() <= 1e7
    and span.along(to).abs() <= 1e7
    and span.along(now).abs() <= 1e7
}

proof fn blends_keep_a_gap(a: F64, b: F64, c: F64, d: F64, share: F64) {
  require a.abs() <= 1e7, b.abs() <= 1e7, c.abs() <= 1e7, d.abs() <= 1e7, 0.0 <= share <= 1.0
  require c - a >= 9e-7, d - b >= 9e-7

  claim c + (d - c) * share - (a + (b - a) * share) >= 8.5e-7
}

// A gain is what a performer's whole drift adds to their span.
proof fn gap_means_behind(
  follower: Span,
  my_gain: F64,
  f: F64,
  ahead: Span,
  their_gain: F64,
  g: F64,
) {
  require follower.is_bounded(), ahead.is_bounded(), my_gain.abs() <= 1e6, their_gain.abs() <= 1e6
  require 0.0 <= f <= 1.0, 0.0 <= g <= 1.0

  claim if gap(follower, ahead, (f, g)) >= 5e-7 { follower.along(f) < ahead.along(g) }
  claim if gap(follower.plus(my_gain), ahead.plus(their_gain), (f, g)) >= 5e-7 {
    follower.along(f) + my_gain * f < ahead.along(g) + their_gain * g
  }
}

proof fn gain_is_bounded(drift: Point, heading: Point) {
  require drift.is_within(3e5), heading.is_within(1.001)

  claim drift.dot(heading).abs() <= 1e6
}

proof fn sway_is_bounded(leg: Leg, heading: Point) {
  require has_slight_drift(leg), heading.is_within(1.001), not leg.span.end.is_nan()

  claim leg.span.plus(-most_sway).end <= progress(leg, heading).end <= leg.span.plus(most_sway).end

  prove -most_sway <= leg.drift.dot(heading) <= most_sway
}

proof fn room_is_enough(follower: Leg, ahead: Leg, heading: Point) {
  require has_slight_drift(follower), has_slight_drift(ahead), heading.is_within(1.001)
  require is_behind(follower.span.plus(most_sway), ahead.span.plus(-most_sway))

  claim is_behind(progress(follower, heading), progress(ahead, heading))

  sway_is_bounded(follower, heading)
  sway_is_bounded(ahead, heading)
}

pub proof fn ends_on_path(follower: Span, ahead: Span, length: F64) {
  require is_behind(follower, ahead), ahead.end <= length

  claim follower.end <= length
}
