// One performer's way from one spot to the next, and where they are at any fraction of it.

part proofs/leg

import ./path { Corner, Path, is_at_mark, path_has_no_gap, stays_in_range }
import ./point { Point }
import ./step { Step, Waypoint }
import ./units { WholeCount }

// The part of a path that one performer marches, as distances along it.
pub data Span { start: F64, end: F64 }

// Returns the distance along the path when `fraction` of the span has been marched.
pub fn Span.along(self, fraction: F64) -> F64 { @start + (@end - @start) * fraction }

pub fn Span.plus(self, yards: F64) -> Span { Span { start: @start, end: @end + yards } }

// The line that one performer takes between two formations, at an even pace.
pub type Leg {
  pub readonly path: Frozen<Path>,
  pub readonly span: Span,
  // From the end of the span to the written spot. It's spread over the move, so that a follower
  // whose spot is just off the path arrives without a jump.
  pub readonly drift: Point,
}

// One performer's part in a move. They stand on `from` until the count `step_off`, and then march
// their leg.
pub data March { from: Point, step_off: WholeCount, leg: Leg }

pub fn Leg.new(path: Frozen<Path>, span: Span, spot: Point) -> Leg {
  claim identical(result.path, path) and identical(result.span, span) and result.ends_on(spot)

  Leg { path, span, drift: spot - path.point_at(span.end) }
}

// The leg was planned between these spots. `leg_leads_there` shows that it's marched between them.
pub spec fn Leg.joins(self, from: Point, to: Point) -> Bool {
  opaque

  @path.passes(from, @span.start) and @span.end <= @path.length() and @ends_on(to)
}

pub spec fn Leg.ends_on(self, spot: Point) -> Bool {
  @span.end >= 0.0 and identical(@drift, spot - @path.point_at(@span.end))
}

pub spec fn Leg.is_ordinary(self) -> Bool { @path.is_ordinary() }

// The yards that are marched, along the path and in drifting.
pub spec fn Leg.yards(self) -> F64 {
  (@span.end - @span.start).abs() + max(@drift.x.abs(), @drift.y.abs())
}

// Returns where the performer is when `fraction` of the counts that they march in have gone by.
pub fn Leg.at(self, fraction: F64) -> Point {
  @path.point_at(@span.along(fraction)) + @drift * fraction
}

// Returns the movement between two fractions of the leg, with every corner that's turned.
pub fn Leg.step(self, from: F64, to: F64) -> Step {
  claim @is_step(result.waypoints, from, to)

  (low, high) = (@span.along(from), @span.along(to))
  var waypoints: List<Waypoint> = [Waypoint { time: 0.0, point: @at(from) }]
  for turned, corner in @path.corners[@path.corner_after(low)..] {
    invariant waypoints.size == turned + 1 and identical(waypoints[0].point, @at(from))
    invariant every i in 1..waypoints.size {
      @is_turn(waypoints[i], @path.corners[@path.corner_after(low) + i - 1], from, to)
    }

    if corner.along >= high { break }
    time = (corner.along - low) / (high - low)
    waypoints.push(Waypoint { time, point: corner.point + @drift * (from + (to - from) * time) })
  }

  waypoints.push(Waypoint { time: 1.0, point: @at(to) })
  Step { waypoints }
}

// The waypoints are the leg's places at both ends, and each corner of the path between them.
pub spec fn Leg.is_step(self, waypoints: [Waypoint], from: F64, to: F64) -> Bool {
  (first, turns) = (@path.corner_after(@span.along(from)), waypoints.size - 2)
  0 <= turns <= @path.corners.size - first
    and identical(waypoints[0].point, @at(from))
    and identical(waypoints[turns + 1].point, @at(to))
    and (every i in 1..turns + 1 {
      @is_turn(waypoints[i], @path.corners[first + i - 1], from, to)
    })
    and (first + turns == @path.corners.size
      or @path.corners[first + turns].along >= @span.along(to))
}

spec fn Leg.is_turn(self, waypoint: Waypoint, corner: Corner, from: F64, to: F64) -> Bool {
  (low, high) = (@span.along(from), @span.along(to))
  not (corner.along <= low or corner.along >= high)
    and identical(waypoint.time, (corner.along - low) / (high - low))
    and identical(waypoint.point, corner.point + @drift * (from + (to - from) * waypoint.time))
}
