// A route as the editor writes it: who takes it, the points that it gives, and the checks on both.

import ./curve { Shape }
import ./point { Point }
import ./problem { RouteFault }
import ./units { standard_step }

// A way to the next formation, other than straight there. Its path runs from the last follower,
// through the performers in front and any points between them, and through `via`, to the leader's
// next spot.
pub data Route {
  leader: Size,
  // The points that the leader passes through on the way, in order.
  via: List<Point>,
  shape: Shape,
  // Those who follow the leader, from front to back. Their next spots have to be on the path, in
  // the same order.
  followers: List<Size> = [],
  // The points that lie inside the file as it sets off, such as a corner that it's partway around.
  // Those in front of the same follower are in the order that they're marched.
  inside: List<InsidePoint> = [],
}

// A point on the path between the follower `in_front_of` and the performer whom they follow.
pub data InsidePoint { in_front_of: Size, point: Point }

// How far a follower's spot may be from the path. Drill charts are rounded to a quarter step.
pub const path_tolerance = standard_step / 4.0

// Returns everyone who takes the route, from front to back.
pub fn Route.file(self) -> List<Size> { [@leader] + @followers }

// Refuses a point that's out of range, or is for someone who isn't one of the followers.
pub fn Route.check_points(self) fails RouteFault {
  claim succeeds == @has_good_points()

  if not @via.all(point => point.is_in_range()) { fail :point_out_of_range(@leader) }
  for given in @inside {
    if not @followers.has(given.in_front_of) { fail :not_a_follower(given.in_front_of) }
    if not given.point.is_in_range() { fail :point_out_of_range(@leader) }
  }
}

pub spec fn Route.has_good_points(self) -> Bool {
  (every point in @via { point.is_within(10_000.0) }) and every given in @inside {
    given.point.is_within(10_000.0) and @followers.has(given.in_front_of)
  }
}

// Records that these performers have a route, which none of them may have already.
pub fn enlist(file: [Size], edit has_route: [Bool]) fails RouteFault {
  claim if succeeds {
    has_no_repeats(file) and every who in file { who < has_route.size and not (old has_route)[who] }
  }

  claim if succeeds {
    every who in 0..has_route.size { has_route[who] == ((old has_route)[who] or file.has(who)) }
  }

  for who in file {
    if who >= has_route.size { fail :unknown_performer(who) }
    if has_route[who] { fail :routed_twice(who) }
    has_route[who] = true
  }
}

pub spec fn has_no_repeats(file: [Size]) -> Bool {
  every place in 0..file.size {
    every earlier in 0..place { file[earlier] != file[place] }
  }
}

// Returns the points that the path runs through from the last follower to the leader, who stand on
// `from`. The second list says which of them each performer starts on, from front to back.
pub fn Route.points_of_file(self, from: [Point]) -> (List<Point>, List<Size>) {
  claim result.1.size == @file().size and every place, who in @file() {
    who < from.size
      and result.1[place] < result.0.size
      and identical(result.0[result.1[place]], from[who])
  }

  claim identical(result.0[..], @points_from_back(@file(), from))
  claim every place, start in result.1 {
    place < @file().size and start == @points_from_back(@file()[place + 1..], from).size
  }

  file = @file()
  var points = List<Point>(), start_of = List.filled(file.size, Size(0))
  for place, who in reverse file {
    start_of[place] = points.size
    points.push(from[who])
    points += @inside.filter(given => given.in_front_of == who).map(given => given.point)
  }

  (points, start_of)
}

// For the performers at the `rear` of the file, from the last of them to the first, each one's spot
// and then the points in front of it.
pub spec fn Route.points_from_back(self, rear: [Size], from: [Point]) -> [Point] {
  who = rear.first() else return []
  spot = from.get(who) else return []
  @points_from_back(rear[1..], from)
    + [spot]
    + @inside.filter(given => given.in_front_of == who).map(given => given.point)
}
