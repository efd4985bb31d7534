// Works out how each performer gets from one formation to the next.

part proofs/route

import ./allowances { rounding }
import ./curve { Shape }
import ./path { Corner, Path, is_at_mark, path_has_no_gap, stays_in_range }
import ./point { Point }
import ./problem { RouteFault }
import ./step { Step, Waypoint }
import ./units { WholeCount, standard_step }
import ./waits { fraction_is_bounded, fraction_marched, is_even_after, is_even_until, is_partway }

// A way to the next formation, other than straight there. Its path runs from the last follower,
// through the performers in front and any points between them, and through `via`, to the leader's
// next spot.
pub data Route {
  leader: Size,
  // The points that the leader passes through on the way, in order.
  via: List<Point>,
  shape: Shape,
  // Those who follow the leader, from front to back. Their next spots have to be on the path, in
  // the same order.
  followers: List<Size> = [],
  // The points that lie inside the file as it sets off, such as a corner that it's partway around.
  // Those in front of the same follower are in the order that they're marched.
  inside: List<InsidePoint> = [],
}

// A point on the path between the follower `in_front_of` and the performer whom they follow.
pub data InsidePoint { in_front_of: Size, point: Point }

// How far a follower's spot may be from the path. Drill charts are rounded to a quarter step.
pub const path_tolerance = standard_step / 4.0

// The part of a path that one performer marches, as distances along it.
pub data Span { start: F64, end: F64 }

// Returns the distance along the path when `fraction` of the span has been marched.
pub fn Span.along(self, fraction: F64) -> F64 { @start + (@end - @start) * fraction }

fn Span.plus(self, yards: F64) -> Span { Span { start: @start, end: @end + yards } }

fn Span.is_forward(self) -> Bool { @end >= @start - rounding }

// Two performers whose distances only differ by rounding are level, so neither is behind.
fn Span.is_behind(self, ahead: Span) -> Bool {
  @start + rounding <= ahead.start and @end + rounding <= ahead.end
}

// The same, once each has marched this fraction of their own span.
fn Span.is_behind_at(self, mine: F64, ahead: Span, theirs: F64) -> Bool {
  @along(mine) + rounding <= ahead.along(theirs)
}

// One performer's march between two formations, at an even pace.
pub type Leg {
  pub readonly path: Frozen<Path>,
  pub readonly span: Span,
  // From the end of the span to the written spot. It's spread over the move, so that a follower
  // whose spot is just off the path arrives without a jump.
  pub readonly drift: Point,
}

fn Leg.new(path: Frozen<Path>, span: Span, spot: Point) -> Leg {
  claim identical(result.path, path) and identical(result.span, span) and result.ends_on(spot)

  Leg { path, span, drift: spot - path.point_at(span.end) }
}

// The leg was planned between these spots. `leg_leads_there` shows that it's marched between them.
pub spec fn Leg.joins(self, from: Point, to: Point) -> Bool {
  opaque

  @path.passes(from, @span.start) and @span.end <= @path.length() and @ends_on(to)
}

spec fn Leg.ends_on(self, spot: Point) -> Bool {
  @span.end >= 0.0 and identical(@drift, spot - @path.point_at(@span.end))
}

pub spec fn Leg.is_ordinary(self) -> Bool { @path.is_ordinary() }

// The yards that are marched, along the path and in drifting.
pub spec fn Leg.yards(self) -> F64 {
  (@span.end - @span.start).abs() + max(@drift.x.abs(), @drift.y.abs())
}

// Returns where the performer is when `fraction` of the counts that they march in have gone by.
pub fn Leg.at(self, fraction: F64) -> Point {
  @path.point_at(@span.along(fraction)) + @drift * fraction
}

// Returns the span with the drift added, as it counts where the path has this heading. A drift
// that's sideways at the spot may be forward or backward before a turn.
fn Leg.progress(self, heading: Point) -> Span { @span.plus(@drift.dot(heading)) }

fn Leg.stays_behind(self, ahead: Leg) -> Bool {
  claim result
    == (@span.is_behind(ahead.span)
      and every heading in @path.headings(@span.start, ahead.span.end) {
        @progress(heading).is_behind(ahead.progress(heading))
      })

  if not @span.is_behind(ahead.span) { return false }

  // Most followers have room for any drift, which saves going over the path for each of them.
  has_room = @span.plus(most_sway).is_behind(ahead.span.plus(-most_sway))
  if has_room and @has_slight_drift() and ahead.has_slight_drift() {
    prove every heading in @path.headings(@span.start, ahead.span.end) {
      @progress(heading).is_behind(ahead.progress(heading))
    } by {
      room_is_enough(self, ahead, heading)
    }

    return true
  }

  headings = @path.headings(@span.start, ahead.span.end)
  headings.all(heading => @progress(heading).is_behind(ahead.progress(heading)))
}

// Whether a follower is still behind as the later of the two steps off. Their gap changes evenly
// before that count and after it, so a wait can't bring them level unless it has by then.
fn Leg.is_behind_at_step_off(
  self,
  ahead: Leg,
  step_offs: (WholeCount, WholeCount),
  end: WholeCount,
) -> Bool {
  count = F64(max(step_offs.0, step_offs.1))
  mine = fraction_marched(step_offs.0, end, count)
  theirs = fraction_marched(step_offs.1, end, count)
  headings = @path.headings(@span.start, ahead.span.end)
  @span.is_behind_at(mine, ahead.span, theirs)
    and headings.all(
      heading => @progress(heading).is_behind_at(mine, ahead.progress(heading), theirs)
    )
}

fn Leg.never_backs_up(self) -> Bool {
  require @span.start >= 0.0, @span.end >= 0.0

  claim result
    == every heading in @path.headings(@span.start, @span.end) { @progress(heading).is_forward() }

  if @span.plus(-most_sway).is_forward() and @has_slight_drift() {
    prove every heading in @path.headings(@span.start, @span.end) {
      @progress(heading).is_forward()
    } by {
      sway_is_bounded(self, heading)
    }

    return true
  }

  @path.headings(@span.start, @span.end).all(heading => @progress(heading).is_forward())
}

// The most that a slight drift can add to a span or take from it, in yards. Each of the two axes
// gives at most `path_tolerance * longest_heading`. That comes to 0.313, which is rounded up here.
const most_sway = 0.32

fn Leg.has_slight_drift(self) -> Bool { @drift.is_within(path_tolerance) }

// Returns the movement between two fractions of the leg, with every corner that's turned.
pub fn Leg.step(self, from: F64, to: F64) -> Step {
  claim @is_step(result.waypoints, from, to)

  (low, high) = (@span.along(from), @span.along(to))
  var waypoints: List<Waypoint> = [Waypoint { time: 0.0, point: @at(from) }]
  for turned, corner in @path.corners[@path.corner_after(low)..] {
    invariant waypoints.size == turned + 1 and identical(waypoints[0].point, @at(from))
    invariant every i in 1..waypoints.size {
      @is_turn(waypoints[i], @path.corners[@path.corner_after(low) + i - 1], from, to)
    }

    if corner.along >= high { break }
    time = (corner.along - low) / (high - low)
    waypoints.push(Waypoint { time, point: corner.point + @drift * (from + (to - from) * time) })
  }

  waypoints.push(Waypoint { time: 1.0, point: @at(to) })
  Step { waypoints }
}

// The waypoints are the leg's places at both ends, and each corner of the path between them.
pub spec fn Leg.is_step(self, waypoints: [Waypoint], from: F64, to: F64) -> Bool {
  (first, turns) = (@path.corner_after(@span.along(from)), waypoints.size - 2)
  0 <= turns <= @path.corners.size - first
    and identical(waypoints[0].point, @at(from))
    and identical(waypoints[turns + 1].point, @at(to))
    and (every i in 1..turns + 1 {
      @is_turn(waypoints[i], @path.corners[first + i - 1], from, to)
    })
    and (first + turns == @path.corners.size
      or @path.corners[first + turns].along >= @span.along(to))
}

spec fn Leg.is_turn(self, waypoint: Waypoint, corner: Corner, from: F64, to: F64) -> Bool {
  (low, high) = (@span.along(from), @span.along(to))
  not (corner.along <= low or corner.along >= high)
    and identical(waypoint.time, (corner.along - low) / (high - low))
    and identical(waypoint.point, corner.point + @drift * (from + (to - from) * waypoint.time))
}

// Returns each performer's leg. Those who have no route go straight.
pub fn plan_legs(from: [Point], to: [Point], routes: [Route]) -> List<Leg> fails RouteFault {
  require from.size == to.size

  claim if succeeds { is_plan(result, from, to, routes) }
  claim if routes.is_empty() { succeeds }

  var legs = List.filled_by(from.size, who => straight_leg(from[who], to[who]))
  var has_route = List.filled(from.size, false)
  for index, route in routes {
    invariant legs.size == from.size and every who, leg in legs { leg.joins(from[who], to[who]) }
    invariant every done in routes[..index] { is_in_file(done.file(), legs) }
    invariant every done in routes[..index] {
      has_good_points(done) and is_taken(done, legs, from, to)
    }

    invariant every done in routes[..index] {
      every who in done.file() { has_route[who] }
    }

    check_points(route)
    enlist(route.file(), edit has_route)
    plan_route(route, from, to, edit legs)
  }

  legs
}

// Refuses a follower who'd catch the one in front by stepping off on a different count. The legs
// already keep those who step off together in order.
pub fn check_step_offs(routes: [Route], legs: [Leg], step_offs: [WholeCount], end: WholeCount)
    fails RouteFault {
  require legs.size == step_offs.size

  claim if succeeds {
    every route in routes { route.steps_off_in_order(legs, step_offs, end) }
  }

  for route in routes {
    file = route.file()
    for place in 1..file.size {
      (who, ahead) = (file[place], file[place - 1])
      counts = (step_offs[who], step_offs[ahead])
      if counts.0 != counts.1 and not legs[who].is_behind_at_step_off(legs[ahead], counts, end) {
        fail :out_of_order(who)
      }
    }
  }
}

pub spec fn Route.steps_off_in_order(
  self,
  legs: [Leg],
  step_offs: [WholeCount],
  end: WholeCount,
) -> Bool {
  every place in 1..@file().size {
    (who, ahead) = (@file()[place], @file()[place - 1])
    max(who, ahead) < min(legs.size, step_offs.size)
      and leaves_room(legs[who], legs[ahead], (step_offs[who], step_offs[ahead]), end)
  }
}

spec fn leaves_room(
  follower: Leg,
  ahead: Leg,
  step_offs: (WholeCount, WholeCount),
  end: WholeCount,
) -> Bool {
  opaque

  step_offs.0 == step_offs.1 or follower.is_behind_at_step_off(ahead, step_offs, end)
}

fn check_points(route: Route) fails RouteFault {
  claim succeeds == has_good_points(route)

  if not route.via.all(point => point.is_in_range()) { fail :point_out_of_range(route.leader) }
  for given in route.inside {
    if not route.followers.has(given.in_front_of) { fail :not_a_follower(given.in_front_of) }
    if not given.point.is_in_range() { fail :point_out_of_range(route.leader) }
  }
}

spec fn has_good_points(route: Route) -> Bool {
  (every point in route.via { point.is_within(10_000.0) }) and every given in route.inside {
    given.point.is_within(10_000.0) and route.followers.has(given.in_front_of)
  }
}

// Records that these performers have a route, which none of them may have already.
fn enlist(file: [Size], edit has_route: [Bool]) fails RouteFault {
  claim if succeeds {
    has_no_repeats(file) and every who in file { who < has_route.size and not (old has_route)[who] }
  }

  claim if succeeds {
    every who in 0..has_route.size { has_route[who] == ((old has_route)[who] or file.has(who)) }
  }

  for who in file {
    if who >= has_route.size { fail :unknown_performer(who) }
    if has_route[who] { fail :routed_twice(who) }
    has_route[who] = true
  }
}

// Sets the legs of those who take the route.
fn plan_route(route: Route, from: [Point], to: [Point], edit legs: [Leg]) fails RouteFault {
  proved require has_no_repeats(route.file())
  proved require from.size == legs.size and to.size == legs.size

  claim if succeeds {
    is_in_file(route.file(), legs) and is_taken(route, legs, from, to)
  }

  claim if succeeds {
    every who in route.file() { who < legs.size and legs[who].joins(from[who], to[who]) }
  }

  claim every who in 0..legs.size {
    route.file().has(who) or identical(legs[who], (old legs)[who])
  }

  file = route.file()
  planned = plan_file(route, file, from, to)
  for place, who in file {
    invariant every done in 0..place {
      file[done] < legs.size and identical(legs[file[done]], planned[done])
    }

    legs[who] = planned[place]
  }
}

// Everyone's leg joins their two spots, and every route is taken as written, with its followers
// in file.
pub spec fn is_plan(legs: [Leg], from: [Point], to: [Point], routes: [Route]) -> Bool {
  legs.size == from.size
    and legs.size == to.size
    and (every who, leg in legs { leg.joins(from[who], to[who]) })
    and (every route in routes { is_in_file(route.file(), legs) })
    and every route in routes { has_good_points(route) and is_taken(route, legs, from, to) }
}

spec fn is_taken(route: Route, legs: [Leg], from: [Point], to: [Point]) -> Bool {
  every place, who in route.file() {
    who < legs.size and legs[who].takes(route, route.file(), place, from, to)
  }
}

// The leg's path goes through all of the route's points in order. The performer at `place` starts
// after the points of those behind them, and before their own.
spec fn Leg.takes(
  self,
  route: Route,
  file: [Size],
  place: Int,
  from: [Point],
  to: [Point],
) -> Bool {
  opaque

  0 <= place < file.size
    and route.leader < to.size
    and @path.goes_through(trail(route, file, from) + route.via + [to[route.leader]])
    and @path.marks.get(trail(route, file[place + 1..], from).size) is some(mark)
    and identical(@span.start, mark)
}

// From the back of the file to its front, each performer's spot and then the points in front of it.
spec fn trail(route: Route, file: [Size], from: [Point]) -> [Point] {
  who = file.first() else return []
  spot = from.get(who) else return []
  trail(route, file[1..], from)
    + [spot]
    + route.inside.filter(given => given.in_front_of == who).map(given => given.point)
}

spec fn has_no_repeats(file: [Size]) -> Bool {
  every place in 0..file.size {
    every earlier in 0..place { file[earlier] != file[place] }
  }
}

// Each performer in the file follows the one in front.
spec fn is_in_file(file: [Size], legs: [Leg]) -> Bool {
  (every who in file { who < legs.size })
    and every place in 1..file.size { follows(legs[file[place]], legs[file[place - 1]]) }
}

// The follower is on the same path, and starts and ends behind on it. That's still so with their
// drifts added, whichever way the path heads under them, and no drift takes the follower backward.
spec fn follows(follower: Leg, ahead: Leg) -> Bool {
  opaque

  (path, span) = (follower.path, follower.span)
  identical(path, ahead.path)
    and span.is_behind(ahead.span)
    and (every heading in path.headings(span.start, ahead.span.end) {
      follower.progress(heading).is_behind(ahead.progress(heading))
    })
    and every heading in path.headings(span.start, span.end) {
      follower.progress(heading).end >= span.start - 1e-6
    }
}

fn straight_leg(from: Point, to: Point) -> Leg {
  claim result.joins(from, to)

  path = Frozen.of(Path.through([from, to], :straight))
  Leg.new(path, Span { start: path.marks[0], end: path.length() }, to)
}

// Returns everyone who takes the route, from front to back.
pub fn Route.file(self) -> List<Size> { [@leader] + @followers }

// Returns the leg of each performer in a route's file, from front to back.
fn plan_file(route: Route, file: [Size], from: [Point], to: [Point]) -> List<Leg> fails RouteFault {
  claim if succeeds {
    result.size == file.size
      and every place in 1..file.size { follows(result[place], result[place - 1]) }
  }

  claim if succeeds {
    every place, who in file {
      who < from.size and who < to.size and result[place].joins(from[who], to[who])
    }
  }

  claim if succeeds {
    every place, leg in result { leg.takes(route, file, place, from, to) }
  }

  (points, start_of) = points_of_file(route, file, from)
  path = Frozen.of(Path.through(points + route.via + [to[route.leader]], route.shape))
  lead = Span { start: path.marks[start_of[0]], end: path.length() }
  var legs: List<Leg> = [Leg.new(path, lead, to[file[0]])]
  for place in 1..file.size {
    invariant legs.size == place and identical(legs[place - 1].path, path)
    invariant every done, leg in legs { leg.takes(route, file, done, from, to) }
    invariant every done in 0..place {
      file[done] < to.size and legs[done].joins(from[file[done]], to[file[done]])
    }

    (who, ahead) = (file[place], legs[place - 1])
    leg = leg_behind(ahead, path.marks[start_of[place]], to[who]) else {
      fail if path.comes_within(path_tolerance, to[who]) {
        :out_of_order(who)
      } else {
        :off_path(who)
      }
    }

    proof ends_on_path(leg.span, ahead.span, path.length())
    legs.push(leg)
  }

  legs
}

// Returns a follower's leg to the last pass of their spot that keeps them behind the one in front.
fn leg_behind(ahead: Leg, start: F64, spot: Point) -> Leg? {
  claim if result is some(leg) {
    follows(leg, ahead) and identical(leg.span.start, start) and leg.ends_on(spot)
  }

  end = try ahead.path.last_pass(spot, path_tolerance, start, ahead.span.end, stop => {
    leg = Leg.new(ahead.path, Span { start, end: stop }, spot)
    leg.stays_behind(ahead) and leg.never_backs_up()
  })

  Leg.new(ahead.path, Span { start, end }, spot)
}

// Returns the points that the path runs through from the last follower to the leader. The second
// list says which of them each performer starts on, from front to back.
fn points_of_file(route: Route, file: [Size], from: [Point]) -> (List<Point>, List<Size>) {
  claim result.1.size == file.size and every place, who in file {
    who < from.size
      and result.1[place] < result.0.size
      and identical(result.0[result.1[place]], from[who])
  }

  claim identical(result.0[..], trail(route, file, from))
  claim every place, start in result.1 {
    place < file.size and start == trail(route, file[place + 1..], from).size
  }

  var points = List<Point>(), start_of = List.filled(file.size, Size(0))
  for place, who in reverse file {
    start_of[place] = points.size
    points.push(from[who])
    points += route.inside.filter(given => given.in_front_of == who).map(given => given.point)
  }

  (points, start_of)
}
