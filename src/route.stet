// Works out how each performer gets from one formation to the next.

import ./curve { Shape }
import ./leg { Leg, Span }
import ./order { ends_on_path, follows, leg_behind }
import ./path { Path }
import ./point { Point }
import ./problem { RouteFault }
import ./units { standard_step }

// A way to the next formation, other than straight there. Its path runs from the last follower,
// through the performers in front and any points between them, and through `via`, to the leader's
// next spot.
pub data Route {
  leader: Size,
  // The points that the leader passes through on the way, in order.
  via: List<Point>,
  shape: Shape,
  // Those who follow the leader, from front to back. Their next spots have to be on the path, in
  // the same order.
  followers: List<Size> = [],
  // The points that lie inside the file as it sets off, such as a corner that it's partway around.
  // Those in front of the same follower are in the order that they're marched.
  inside: List<InsidePoint> = [],
}

// A point on the path between the follower `in_front_of` and the performer whom they follow.
pub data InsidePoint { in_front_of: Size, point: Point }

// How far a follower's spot may be from the path. Drill charts are rounded to a quarter step.
pub const path_tolerance = standard_step / 4.0

// Returns each performer's leg. Those who have no route go straight.
pub fn plan_legs(from: [Point], to: [Point], routes: [Route]) -> List<Leg> fails RouteFault {
  require from.size == to.size

  claim if succeeds { is_plan(result, from, to, routes) }
  claim if routes.is_empty() { succeeds }

  var legs = List.filled_by(from.size, who => straight_leg(from[who], to[who]))
  var has_route = List.filled(from.size, false)
  for index, route in routes {
    invariant legs.size == from.size and every who, leg in legs { leg.joins(from[who], to[who]) }
    invariant every done in routes[..index] { is_in_file(done.file(), legs) }
    invariant every done in routes[..index] {
      has_good_points(done) and is_taken(done, legs, from, to)
    }

    invariant every done in routes[..index] {
      every who in done.file() { has_route[who] }
    }

    check_points(route)
    enlist(route.file(), edit has_route)
    plan_route(route, from, to, edit legs)
  }

  legs
}

fn check_points(route: Route) fails RouteFault {
  claim succeeds == has_good_points(route)

  if not route.via.all(point => point.is_in_range()) { fail :point_out_of_range(route.leader) }
  for given in route.inside {
    if not route.followers.has(given.in_front_of) { fail :not_a_follower(given.in_front_of) }
    if not given.point.is_in_range() { fail :point_out_of_range(route.leader) }
  }
}

spec fn has_good_points(route: Route) -> Bool {
  (every point in route.via { point.is_within(10_000.0) }) and every given in route.inside {
    given.point.is_within(10_000.0) and route.followers.has(given.in_front_of)
  }
}

// Records that these performers have a route, which none of them may have already.
fn enlist(file: [Size], edit has_route: [Bool]) fails RouteFault {
  claim if succeeds {
    has_no_repeats(file) and every who in file { who < has_route.size and not (old has_route)[who] }
  }

  claim if succeeds {
    every who in 0..has_route.size { has_route[who] == ((old has_route)[who] or file.has(who)) }
  }

  for who in file {
    if who >= has_route.size { fail :unknown_performer(who) }
    if has_route[who] { fail :routed_twice(who) }
    has_route[who] = true
  }
}

// Sets the legs of those who take the route.
fn plan_route(route: Route, from: [Point], to: [Point], edit legs: [Leg]) fails RouteFault {
  proved require has_no_repeats(route.file())
  proved require from.size == legs.size and to.size == legs.size

  claim if succeeds {
    is_in_file(route.file(), legs) and is_taken(route, legs, from, to)
  }

  claim if succeeds {
    every who in route.file() { who < legs.size and legs[who].joins(from[who], to[who]) }
  }

  claim every who in 0..legs.size {
    route.file().has(who) or identical(legs[who], (old legs)[who])
  }

  file = route.file()
  planned = plan_file(route, file, from, to)
  for place, who in file {
    invariant every done in 0..place {
      file[done] < legs.size and identical(legs[file[done]], planned[done])
    }

    legs[who] = planned[place]
  }
}

// Everyone's leg joins their two spots, and every route is taken as written, with its followers
// in file.
pub spec fn is_plan(legs: [Leg], from: [Point], to: [Point], routes: [Route]) -> Bool {
  legs.size == from.size
    and legs.size == to.size
    and (every who, leg in legs { leg.joins(from[who], to[who]) })
    and (every route in routes { is_in_file(route.file(), legs) })
    and every route in routes { has_good_points(route) and is_taken(route, legs, from, to) }
}

spec fn is_taken(route: Route, legs: [Leg], from: [Point], to: [Point]) -> Bool {
  every place, who in route.file() {
    who < legs.size and takes(legs[who], route, route.file(), place, from, to)
  }
}

// The leg's path goes through all of the route's points in order. The performer at `place` starts
// after the points of those behind them, and before their own.
spec fn takes(
  leg: Leg,
  route: Route,
  file: [Size],
  place: Int,
  from: [Point],
  to: [Point],
) -> Bool {
  opaque

  0 <= place < file.size
    and route.leader < to.size
    and leg.path.goes_through(trail(route, file, from) + route.via + [to[route.leader]])
    and leg.path.marks.get(trail(route, file[place + 1..], from).size) is some(mark)
    and identical(leg.span.start, mark)
}

// From the back of the file to its front, each performer's spot and then the points in front of it.
spec fn trail(route: Route, file: [Size], from: [Point]) -> [Point] {
  who = file.first() else return []
  spot = from.get(who) else return []
  trail(route, file[1..], from)
    + [spot]
    + route.inside.filter(given => given.in_front_of == who).map(given => given.point)
}

spec fn has_no_repeats(file: [Size]) -> Bool {
  every place in 0..file.size {
    every earlier in 0..place { file[earlier] != file[place] }
  }
}

// Each performer in the file follows the one in front.
spec fn is_in_file(file: [Size], legs: [Leg]) -> Bool {
  (every who in file { who < legs.size })
    and every place in 1..file.size { follows(legs[file[place]], legs[file[place - 1]]) }
}

fn straight_leg(from: Point, to: Point) -> Leg {
  claim result.joins(from, to)

  path = Frozen.of(Path.through([from, to], :straight))
  Leg.new(path, Span { start: path.marks[0], end: path.length() }, to)
}

// Returns everyone who takes the route, from front to back.
pub fn Route.file(self) -> List<Size> { [@leader] + @followers }

// Returns the leg of each performer in a route's file, from front to back.
fn plan_file(route: Route, file: [Size], from: [Point], to: [Point]) -> List<Leg> fails RouteFault {
  claim if succeeds {
    result.size == file.size
      and every place in 1..file.size { follows(result[place], result[place - 1]) }
  }

  claim if succeeds {
    every place, who in file {
      who < from.size and who < to.size and result[place].joins(from[who], to[who])
    }
  }

  claim if succeeds {
    every place, leg in result { takes(leg, route, file, place, from, to) }
  }

  (points, start_of) = points_of_file(route, file, from)
  path = Frozen.of(Path.through(points + route.via + [to[route.leader]], route.shape))
  lead = Span { start: path.marks[start_of[0]], end: path.length() }
  var legs: List<Leg> = [Leg.new(path, lead, to[file[0]])]
  for place in 1..file.size {
    invariant legs.size == place and identical(legs[place - 1].path, path)
    invariant every done, leg in legs { takes(leg, route, file, done, from, to) }
    invariant every done in 0..place {
      file[done] < to.size and legs[done].joins(from[file[done]], to[file[done]])
    }

    (who, ahead) = (file[place], legs[place - 1])
    leg = leg_behind(ahead, path.marks[start_of[place]], to[who]) else {
      fail if path.comes_within(path_tolerance, to[who]) {
        :out_of_order(who)
      } else {
        :off_path(who)
      }
    }

    proof ends_on_path(leg.span, ahead.span, path.length())
    legs.push(leg)
  }

  legs
}

// Returns the points that the path runs through from the last follower to the leader. The second
// list says which of them each performer starts on, from front to back.
fn points_of_file(route: Route, file: [Size], from: [Point]) -> (List<Point>, List<Size>) {
  claim result.1.size == file.size and every place, who in file {
    who < from.size
      and result.1[place] < result.0.size
      and identical(result.0[result.1[place]], from[who])
  }

  claim identical(result.0[..], trail(route, file, from))
  claim every place, start in result.1 {
    place < file.size and start == trail(route, file[place + 1..], from).size
  }

  var points = List<Point>(), start_of = List.filled(file.size, Size(0))
  for place, who in reverse file {
    start_of[place] = points.size
    points.push(from[who])
    points += route.inside.filter(given => given.in_front_of == who).map(given => given.point)
  }

  (points, start_of)
}
