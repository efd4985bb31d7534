// Works out how each performer gets from one formation to the next.

import ./curve { Shape }
import ./path { Path }
import ./point { Point }
import ./problem { RouteFault }
import ./step { Step, Waypoint }
import ./units { rounding }

// A way to the next formation, other than straight there. Its path runs from the last follower,
// through the performers in front, and through `via`, to the leader's next spot.
pub data Route {
  leader: Size,
  // The points that the leader passes through on the way, in order.
  via: List<Point>,
  shape: Shape,
  // Those who follow the leader, from front to back. Their next spots have to be on the path, in
  // the same order.
  followers: List<Size> = [],
}

// How far a follower's spot may be from the path, in yards. It's a quarter of an 8-to-5 step, which
// is what drill charts are rounded to.
pub const path_tolerance = 0.15625

// The part of a path that one performer marches, as distances along it.
pub data Span { start: F64, end: F64 }

// Returns the distance along the path when `fraction` of the move's counts have gone by.
pub fn Span.along(self, fraction: F64) -> F64 { @start + (@end - @start) * fraction }

// Two performers whose distances only differ by rounding are level, so neither is behind.
fn Span.is_behind(self, ahead: Span) -> Bool {
  @start + rounding <= ahead.start and @end + rounding <= ahead.end
}

// One performer's march between two formations, at an even pace.
pub type Leg {
  path: Frozen<Path>,
  span: Span,
  // From the end of the span to the written spot. It's spread over the move, so that a follower
  // whose spot is just off the path arrives without a jump.
  drift: Point,
}

fn Leg.new(path: Frozen<Path>, span: Span, spot: Point) -> Leg {
  Leg { path, span, drift: spot - path.point_at(span.end) }
}

// Returns where the performer is when `fraction` of the move's counts have gone by.
pub fn Leg.at(self, fraction: F64) -> Point {
  @path.point_at(@span.along(fraction)) + @drift * fraction
}

// Returns the movement between two fractions of the move, with every corner that's turned.
pub fn Leg.step(self, from: F64, to: F64) -> Step {
  (low, high) = (@span.along(from), @span.along(to))
  var waypoints: List<Waypoint> = [Waypoint { time: 0.0, point: @at(from) }]
  for corner in @path.corners[@path.corner_after(low)..] {
    if corner.along >= high { break }
    time = (corner.along - low) / (high - low)
    waypoints.push(Waypoint { time, point: corner.point + @drift * (from + (to - from) * time) })
  }

  waypoints.push(Waypoint { time: 1.0, point: @at(to) })
  Step { waypoints }
}

// Returns each performer's leg. Those who have no route go straight.
pub fn plan_legs(from: [Point], to: [Point], routes: [Route]) -> List<Leg> fails RouteFault {
  require from.size == to.size

  check_routes(routes, from.size)
  var legs = List.filled_by(from.size, who => straight_leg(from[who], to[who]))
  for route in routes {
    file = route.file()
    starts = file.reversed().map(who => from[who])
    path = Frozen.of(Path.through(starts + route.via + [to[route.leader]], route.shape))
    for place, span in spans_along(path, file, to) {
      legs[file[place]] = Leg.new(path, span, to[file[place]])
    }
  }

  legs
}

fn straight_leg(from: Point, to: Point) -> Leg {
  path = Frozen.of(Path.through([from, to], :straight))
  Leg.new(path, Span { start: 0.0, end: path.length() }, to)
}

// Returns everyone who takes the route, from front to back.
fn Route.file(self) -> List<Size> { [@leader] + @followers }

fn check_routes(routes: [Route], band_size: Size) fails RouteFault {
  var has_route = List.filled(band_size, false)
  for route in routes {
    for who in route.file() {
      if who >= band_size { fail :unknown_performer(who) }
      if has_route[who] { fail :routed_twice(who) }
      has_route[who] = true
    }

    if not route.via.all(point => point.is_in_range()) { fail :point_out_of_range(route.leader) }
  }
}

// Returns the span of each performer in a file, from front to back. The path's first marks are
// where they start, from back to front.
fn spans_along(path: Path, file: [Size], to: [Point]) -> List<Span> fails RouteFault {
  var spans: List<Span> = [Span { start: path.marks[file.size - 1], end: path.length() }]
  for place in 1..file.size {
    (who, ahead) = (file[place], spans[place - 1])
    start = path.marks[file.size - 1 - place]
    end = path.last_pass(to[who], path_tolerance, start, ahead.end) else {
      is_on_path = path.last_pass(to[who], path_tolerance, 0.0, path.length()) is not none
      fail if is_on_path { :out_of_order(who) } else { :off_path(who) }
    }

    span = Span { start, end }
    if not span.is_behind(ahead) { fail :out_of_order(who) }
    spans.push(span)
  }

  spans
}
