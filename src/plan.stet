// Works out each performer's leg from one formation to the next.

import ./leg { Leg, Span }
import ./order { ends_on_path, follows, leg_behind }
import ./path { Path }
import ./point { Point }
import ./problem { RouteFault }
import ./route { Route, enlist, has_no_repeats, path_tolerance }

// Returns each performer's leg. Those who have no route go straight.
pub fn plan_legs(from: [Point], to: [Point], routes: [Route]) -> List<Leg> fails RouteFault {
  require from.size == to.size

  claim if succeeds { is_plan(result, from, to, routes) }
  claim if routes.is_empty() { succeeds }

  var legs = List.filled_by(from.size, who => straight_leg(from[who], to[who]))
  var has_route = List.filled(from.size, false)
  for index, route in routes {
    invariant legs.size == from.size and every who, leg in legs { leg.joins(from[who], to[who]) }
    invariant every done in routes[..index] { is_in_file(done.file(), legs) }
    invariant every done in routes[..index] {
      done.has_good_points() and is_taken(done, legs, from, to)
    }

    invariant every done in routes[..index] {
      every who in done.file() { has_route[who] }
    }

    route.check_points()
    enlist(route.file(), edit has_route)
    plan_route(route, from, to, edit legs)
  }

  legs
}

fn straight_leg(from: Point, to: Point) -> Leg {
  claim result.joins(from, to)

  path = Frozen.of(Path.through([from, to], :straight))
  Leg.new(path, Span { start: path.marks[0], end: path.length() }, to)
}

// Sets the legs of those who take the route.
fn plan_route(route: Route, from: [Point], to: [Point], edit legs: [Leg]) fails RouteFault {
  proved require has_no_repeats(route.file())
  proved require from.size == legs.size and to.size == legs.size

  claim if succeeds {
    is_in_file(route.file(), legs) and is_taken(route, legs, from, to)
  }

  claim if succeeds {
    every who in route.file() { who < legs.size and legs[who].joins(from[who], to[who]) }
  }

  claim every who in 0..legs.size {
    route.file().has(who) or identical(legs[who], (old legs)[who])
  }

  file = route.file()
  planned = plan_file(route, from, to)
  for place, who in file { legs[who] = planned[place] }
}

// Returns the leg of each performer in a route's file, from front to back.
fn plan_file(route: Route, from: [Point], to: [Point]) -> List<Leg> fails RouteFault {
  claim if succeeds {
    result.size == route.file().size
      and every place in 1..result.size { follows(result[place], result[place - 1]) }
  }

  claim if succeeds {
    every place, who in route.file() {
      who < from.size and who < to.size and result[place].joins(from[who], to[who])
    }
  }

  claim if succeeds {
    every place, leg in result { takes(leg, route, place, from, to) }
  }

  file = route.file()
  (points, start_of) = route.points_of_file(from)
  path = Frozen.of(Path.through(points + route.via + [to[route.leader]], route.shape))
  leader_span = Span { start: path.marks[start_of[0]], end: path.length() }
  var legs: List<Leg> = [Leg.new(path, leader_span, to[file[0]])]
  for place in 1..file.size {
    invariant legs.size == place and identical(legs[place - 1].path, path)
    invariant every done, leg in legs { takes(leg, route, done, from, to) }
    invariant every done in 0..place {
      file[done] < to.size and legs[done].joins(from[file[done]], to[file[done]])
    }

    (who, ahead) = (file[place], legs[place - 1])
    leg = leg_behind(ahead, path.marks[start_of[place]], to[who]) else {
      fail if path.comes_within(path_tolerance, to[who]) {
        :out_of_order(who)
      } else {
        :off_path(who)
      }
    }

    proof ends_on_path(leg.span, ahead.span, path.length())
    legs.push(leg)
  }

  legs
}

// Everyone's leg joins their two spots, and every route is taken as written, with its followers
// in file.
pub spec fn is_plan(legs: [Leg], from: [Point], to: [Point], routes: [Route]) -> Bool {
  legs.size == from.size
    and legs.size == to.size
    and (every who, leg in legs { leg.joins(from[who], to[who]) })
    and (every route in routes { is_in_file(route.file(), legs) })
    and every route in routes { route.has_good_points() and is_taken(route, legs, from, to) }
}

// Each performer in the file follows the one in front.
spec fn is_in_file(file: [Size], legs: [Leg]) -> Bool {
  (every who in file { who < legs.size })
    and every place in 1..file.size { follows(legs[file[place]], legs[file[place - 1]]) }
}

spec fn is_taken(route: Route, legs: [Leg], from: [Point], to: [Point]) -> Bool {
  every place, who in route.file() { who < legs.size and takes(legs[who], route, place, from, to) }
}

// The leg's path goes through all of the route's points in order. The performer at `place` starts
// after the points of those behind them, and before their own.
spec fn takes(leg: Leg, route: Route, place: Int, from: [Point], to: [Point]) -> Bool {
  opaque

  file = route.file()
  0 <= place < file.size
    and route.leader < to.size
    and leg.path.goes_through(route.points_from_back(file, from) + route.via + [to[route.leader]])
    and leg.path.marks.get(route.points_from_back(file[place + 1..], from).size) is some(mark)
    and identical(leg.span.start, mark)
}
