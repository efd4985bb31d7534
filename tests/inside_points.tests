// Points inside a file, such as a corner that a formation catches it partway around.

import /band { Show, path_through }
import /src/curve { Shape }
import /src/leg { Leg }
import /src/path { Path }
import /src/plan { plan_legs }
import /src/point as field { Point }
import /src/route { InsidePoint, Route }
import ./helpers/shows { one_move }
import ./helpers/sketch {
  Share, Swerve, apart, are_at, file_of, formation, in_front_of, is_near, lined_up, player, point,
  points, steady,
}

// A file of three whose leader has turned a corner at the origin, and where they're all headed.
const caught = [(0.0, 2.0), (-2.0, 0.0), (-6.0, 0.0)]
const around = [(0.0, 10.0), (0.0, 6.0), (0.0, 2.0)]
const cutting = file_of(3)
const turning = Route { ..cutting, inside: in_front_of(1, [(0.0, 0.0)]) }
const bystander = [(0.5, -0.5)]

test "a file that's caught partway around a corner turns it, if its route gives the corner" {
  show = one_move(caught, around, [turning])
  expect show.positions(4.0) == points([(0.0, 4.0), (0.0, 0.0), (-4.0, 0.0)])
  expect show.positions(12.0) == points([(0.0, 8.0), (0.0, 4.0), (0.0, 0.0)])
  expect is_near(one_move(caught, around, [cutting]).positions(4.0)[1], point(-0.793, 1.207), 1e-3)
}

test "a follower can stop short of a corner that's inside the file" {
  ends = [(0.0, 7.0), (0.0, 3.0), (-1.0, 0.0)]
  show = one_move(caught, ends, [turning], counts: 8)
  expect show.positions(4.0) == points([(0.0, 4.5), (0.0, 0.5), (-3.5, 0.0)])
  expect one_move(caught, ends, [cutting], counts: 8) fails :bad_route(1, :off_path(2))
}

fn tenors_take(route: Route) -> Show {
  formations = [formation(0, caught), formation(10, around, [route])]
  Show.new(List.filled(3, player(:tenors)), formations, steady)
}

test "strides are measured around a corner that's inside the file" {
  strides = tenors_take(turning).long_strides()
  expect strides.size == 30 and strides.all(stride => stride.length.is_near(0.8, 1e-9))

  shorter = tenors_take(cutting).long_strides()
  expect shorter.size == 10 and shorter.all(stride => stride.performer == 0)
}

test "near collisions are found at a corner that's inside the file" {
  found = one_move(caught[..] + bystander, around[..] + bystander, [turning]).near_collisions(1.0)
  expect found.map(near => (near.performers, near.first_count, near.last_count, near.closest_count))
    == [((1, 3), 4, 5, 4.0), ((2, 3), 12, 13, 12.0)]
  expect found.all(near => near.distance.is_near(0.707, 1e-3))
}

test "a follower in a countermarch takes the points in front of them in order" {
  route = Route { ..file_of(2), inside: in_front_of(1, [(0.0, 0.0), (0.0, 2.0)]) }
  show = one_move([(-1.0, 2.0), (-1.0, 0.0)], [(-5.0, 2.0), (-1.0, 2.0)], [route], counts: 8)
  expect show.positions(2.0) == points([(-2.0, 2.0), (0.0, 0.0)])
  expect show.positions(4.0) == points([(-3.0, 2.0), (0.0, 1.0)])
  expect show.positions(6.0) == points([(-4.0, 2.0), (0.0, 2.0)])
}

fn is_on_line(place: Point, line: [Point]) -> Bool {
  any i in 1..line.size {
    apart(line[i - 1], place) + apart(place, line[i]) <= apart(line[i - 1], line[i]) + 1e-12
  }
}

test "a curve through a point inside the file is the one that the editor draws" {
  show = one_move(caught, around, [Route { ..turning, via: [point(0.0, 6.0)], shape: :curved }])
  given = points([(-6.0, 0.0), (-2.0, 0.0), (0.0, 0.0), (0.0, 2.0), (0.0, 6.0), (0.0, 10.0)])
  drawn = path_through(given, :curved)
  for tick in 0..=320 {
    for place in show.positions(F64(tick) / 20.0) { expect is_on_line(place, drawn) }
  }
}

test "a point inside a file has to be for one of its followers" {
  who: Size = each(0, 3, 9)
  route = Route { ..turning, inside: turning.inside + in_front_of(who, [(0.0, 0.0)]) }
  (from, to) = (caught[..] + bystander, around[..] + bystander)
  expect one_move(from, to, [route]) fails :bad_route(1, :not_a_follower(named)) and named == who
}

test "a point inside a file has to be in range" {
  bad = each(20_000.0, F64.nan(), F64.infinity())
  route = Route { ..cutting, inside: in_front_of(1, [each((bad, 0.0), (0.0, -bad))]) }
  expect one_move(caught, around, [route]) fails :bad_route(1, :point_out_of_range(0))
}

test "a point can't be given for someone who follows in another route" {
  four = lined_up + [point(-2.0, 0.0)]
  front = file_of(2)
  back = Route { ..front, leader: 2, followers: [3], inside: in_front_of(1, [(3.0, 0.0)]) }
  expect plan_legs(four, four, [front, back]) fails :not_a_follower(1)
}

// Plans a move for a file whose leader is two yards around a corner at the origin.
fn finish_turn(inside: [(F64, F64)], ends: [(F64, F64)], shape: Shape = :straight) -> List<Leg> {
  route = Route { ..file_of(3), shape, inside: in_front_of(1, inside) }
  plan_legs(points([(0.0, 2.0), (-2.0, 0.0), (-6.0, 0.0)]), points(ends), [route])
}

test "the rules on spots, order and drift hold on a path with a point inside the file" {
  corner = [(0.0, 0.0)]
  lead = (0.0, 4.0)
  expect finish_turn(corner, [lead, (-1.0, 1.0), (-4.0, 0.0)]) fails :off_path(1)
  expect finish_turn(corner, [lead, (-1.0, 0.0), (0.0, 1.0)]) fails :out_of_order(2)
  expect finish_turn(corner, [lead, (-2.001, 0.0), (-4.0, 0.0)]) fails :out_of_order(1)

  legs = finish_turn(corner, [lead, (0.1, 2.0), (-4.0, 0.0)])
  expect are_at(legs, 0.5, [(0.0, 3.0), (0.05, 0.0), (-5.0, 0.0)])
}

test "a point inside the file is ignored if it repeats another, or a performer's place" {
  (ends, shape) = ([(0.0, 6.0), (0.0, 2.0), (-2.0, 0.0)], each(Shape.all))
  hair = each(0.0, 1e-12)
  plain = finish_turn([(0.0, 0.0)], ends, shape)
  repeated = finish_turn([(-2.0, hair), (0.0, 0.0), (hair, 0.0), (hair, 2.0)], ends, shape)
  for who, leg in repeated {
    for tick in 0..=8 {
      expect is_near(leg.at(F64(tick) / 8.0), plain[who].at(F64(tick) / 8.0))
    }
  }
}

// Returns the spots of a file of sixteen whose leader is `past` yards around a right angle.
fn around_right_angle(past: F64, interval: F64) -> List<Point> {
  List.filled_by(16, who => {
    along = past - interval * F64(who)
    point(min(along, 0.0), max(along, 0.0))
  })
}

test "a file of sixteen keeps to a right angle, wherever a formation catches it" {
  interval = 0.625 * each(2.0, 2.5, 3.0, 4.0)
  past = 0.625 * F64(each(1..30))
  advance = 0.625 * each(1.0, 8.0, 16.0, 32.0)
  from = around_right_angle(past, interval)
  next = from.find_where(spot => spot.x < 0.0) else panic("someone hasn't turned yet")
  inside = in_front_of(next, [(0.0, 0.0)])
  route = Route { ..file_of(16), inside }

  legs = plan_legs(from, around_right_angle(past + advance, interval), [route])
  for tick in 0..=32 {
    fraction = F64(tick) / 32.0
    for who, spot in around_right_angle(past + advance * fraction, interval) {
      expect is_near(legs[who].at(fraction), spot)
    }
  }
}

// The path always heads along the x axis, so it only passes each spot once.
test "a file marches the line through its performers and the points between them" (
  stops: List<(Swerve, Bool)>,
  share: Share,
  is_front_first: Bool,
  shape: Shape,
) {
  // From the last follower on, each stop is either a follower or a point in front of one.
  last = 1 + stops.count(stop => stop.1)
  var drawn = points([(0.0, 0.0)]), stands_on: List<Size> = [0], inside = List<InsidePoint>()
  for (swerve, is_follower) in stops {
    here = point(2.0 * F64(drawn.size), swerve)
    if is_follower {
      stands_on.insert(0, drawn.size)
    } else {
      inside.push(InsidePoint { in_front_of: last + 1 - stands_on.size, point: here })
    }

    drawn.push(here)
  }

  if is_front_first { inside.sort_by(given => given.in_front_of) }
  stands_on.insert(0, drawn.size)
  lead = point(2.0 * F64(drawn.size), 0.0)
  drawn.push(lead)
  path = Path.through(drawn + [lead + point(1.0 + 9.0 * share, 0.0)], shape)
  starts = stands_on.map(index => path.marks[index])
  advance = path.length() - starts[0]

  legs = plan_legs(
    stands_on.map(index => drawn[index]),
    starts.map(start => path.point_at(start + advance)),
    [Route { ..file_of(last + 1), shape, inside }],
  )

  for tick in 0..=16 {
    fraction = F64(tick) / 16.0
    for who, leg in legs {
      expect is_near(leg.at(fraction), path.point_at(starts[who] + advance * fraction))
    }
  }
}
