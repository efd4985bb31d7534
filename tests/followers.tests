// Where followers stop on their path, and how they keep their order.

import /src/curve { Shape }
import /src/leg { Leg }
import /src/path { Path }
import /src/plan { plan_legs }
import /src/point as field { Point }
import ./helpers/shows { one_move }
import ./helpers/sketch {
  Cell, Share, Swerve, are_at, file_of, is_near, lined_up, point, points, turned,
}

fn follow(via: [(F64, F64)], ends: [(F64, F64)], shape: Shape = :straight) -> List<Leg> {
  plan_legs(lined_up, points(ends), [file_of(3, points(via), shape)])
}

test "followers turn where the leader turned" {
  legs = follow([(6.0, 0.0)], [(6.0, 6.0), (6.0, 4.0), (6.0, 2.0)])
  expect are_at(legs, 0.5, [(6.0, 2.0), (6.0, 0.0), (4.0, 0.0)])
  expect are_at(legs, 0.75, [(6.0, 4.0), (6.0, 2.0), (6.0, 0.0)])
}

test "a file can hold, move less than its own length, or close up" {
  ends = each(
    [(4.0, 0.0), (2.0, 0.0), (0.0, 0.0)],
    [(5.0, 0.0), (3.0, 0.0), (1.0, 0.0)],
    [(4.0, 0.0), (3.0, 0.0), (2.0, 0.0)],
  )

  expect are_at(follow([], ends, each(Shape.all)), 1.0, ends)
}

test "a file that marches a lap back to its own spots goes all the way round" {
  lap = [(4.0, 4.0), (0.0, 4.0), (0.0, 0.0)]
  legs = follow(lap, [(4.0, 0.0), (2.0, 0.0), (0.0, 0.0)])
  expect are_at(legs, 0.5, [(0.0, 4.0), (2.0, 4.0), (4.0, 4.0)])
}

test "a spot where the path crosses itself is taken on the pass that's behind the one in front" {
  // The path crosses (6, 0) after 6 yards, and again after 14.
  loop_around = [(8.0, 0.0), (8.0, 2.0), (6.0, 2.0)]
  legs = follow(loop_around, [(6.0, -2.0), (6.0, 0.0), (6.0, 2.0)])
  expect legs.map(leg => leg.span.end) == [16.0, 14.0, 12.0]

  early = follow(loop_around, [(6.0, -2.0), (8.0, 1.0), (6.0, 0.0)])
  expect early.map(leg => leg.span.end) == [16.0, 9.0, 6.0]
}

test "a spot that's on or just past the one in front is taken on an earlier pass" {
  loop_around = [(8.0, 0.0), (8.0, 2.0), (6.0, 2.0)]
  legs = follow(loop_around, [(6.0, -2.0), (6.0, each(0.0, 0.1)), (6.0, 0.0)])
  expect legs[2].span.end == 6.0
}

test "a follower whose spot is just short of a sharp turn doesn't go around it" {
  // The way back is 0.15 yards from (9.7, 0), which the way out runs right through.
  ends = [(10.0 - 2.0 * 3.0.sqrt(), 2.0), (9.7, 0.0), (7.7, 0.0)]
  expect are_at(follow([(10.0, 0.0)], ends)[1..], 0.5, [(5.85, 0.0), (3.85, 0.0)])
}

test "a spot that's a little off the path can send a follower around a sharp turn" {
  (from, routes) = ([(-6.0, 0.0), (-8.0, 0.0)], [file_of(2, [point(0.0, 0.0)])])
  around = one_move(from, [(-1.2, 0.4), (-0.75, 0.1)], routes, counts: 8)
  expect around.long_strides().map(stride => stride.count) == [1, 2, 3, 4, 5, 6, 7, 8]
  expect around.long_strides().all(stride => stride.performer == 1)

  short = one_move(from, [(-1.2, 0.4), (-0.75, 0.0)], routes, counts: 8)
  expect short.long_strides() == [] and is_near(short.positions(4.0)[1], point(-4.375, 0.0))
}

test "a follower on a path that doubles straight back stops on the way back" {
  short = each(0.1, 0.5, 1.0)
  legs = follow([(10.0, 0.0)], [(7.0, 0.0), (10.0 - short, 0.0), (8.0, 0.0)])
  expect legs[1].span.end.is_near(10.0 + short, 1e-9)
}

test "a spot that's a hair before a corner isn't moved onto it" {
  legs = follow([(6.0, 0.0)], [(6.0, 4.0), (6.0 - 1e-7, 0.0), (2.0, 0.0)])
  expect legs[1].drift.is_within(1e-12)
}

test "a spot that's just off the path is reached by drifting to it" {
  legs = follow([], [(8.0, 0.0), (6.0, 0.15), (4.0, 0.0)])
  expect are_at(legs, 0.5, [(6.0, 0.0), (4.0, 0.075), (2.0, 0.0)])
  expect follow([], [(8.0, 0.0), (6.0, 0.16), (4.0, 0.0)]) fails :off_path(1)
}

test "a follower can't pass, draw level or go backward" {
  expect follow([], [(9.0, 0.0), (5.0, 0.0), (each(7.0, 5.1, 5.0), 0.0)]) fails :out_of_order(2)
  expect follow([], [(9.0, 0.0), (1.0, 0.0), (0.0, 0.0)]) fails :out_of_order(1)
}

test "a follower can't drift backward, whether or not the next one would pass them" {
  last = each(1.95, 0.0)
  expect follow([], [(4.0, 0.0), (1.86, 0.0), (last, 0.0)], each(Shape.all)) fails :out_of_order(1)
}

test "the last follower can't drift backward off the start of the path" {
  expect follow([], [(4.0, 0.0), (2.0, 0.0), (each(-0.14, -0.001), 0.0)]) fails :out_of_order(2)
}

test "a follower who holds can drift sideways" {
  ends = [(4.0, 0.0), (2.0, each(0.15, -0.15)), (0.0, each(0.15, -0.15))]
  expect are_at(follow([], ends), 1.0, ends)
}

test "a follower who holds on a corner can drift across it, but not back along either side" {
  bent = points([(2.0, 2.0), (2.0, 0.0), (0.0, 0.0)])
  routes = [file_of(3, [], each(Shape.all))]
  across = each(point(2.1, -0.1), point(1.9, 0.1))
  expect is_near(plan_legs(bent, [bent[0], across, bent[2]], routes)[1].at(1.0), across)

  back = each(point(1.86, 0.01), point(2.0, -0.14))
  expect plan_legs(bent, [bent[0], back, bent[2]], routes) fails :out_of_order(1)
}

test "a follower can't cut a corner to a spot that's ahead of the one in front" {
  // (5.99, 0.15) is within a quarter step of the path before the corner.
  ahead = each((6.0, 0.0), (6.0, 0.05))
  expect follow([(6.0, 0.0)], [(6.0, 4.0), ahead, (5.99, 0.15)]) fails :out_of_order(2)
}

test "a drift that's sideways at the spot can't take a follower past before the turn" {
  close = points([(0.05, 0.0), (0.0, 0.0)])
  routes = [file_of(2, [point(9.0, 0.0)])]
  expect plan_legs(close, points([(9.0, 1.05), (9.15, 1.0)]), routes) fails :out_of_order(1)
  expect plan_legs(close, points([(9.0, 1.05), (8.85, 1.0)]), routes) succeeds
}

test "a drift can't take a follower past in the middle of a jog, though both ends are safe" {
  close = points([(0.05, 0.0), (0.0, 0.0)])
  jog = points([(1.0, 0.0), (1.0, 9.0)])
  routes = [file_of(2, jog)]
  expect plan_legs(close, points([(2.05, 9.0), (2.0, 9.15)]), routes) fails :out_of_order(1)
  expect plan_legs(close, points([(2.05, 9.0), (2.0, 8.85)]), routes) succeeds
}

test "followers on a straight path can end close together on either side of it" {
  ends = [(8.0, 0.0), (6.0, 0.15), (5.99, -0.15)]
  expect are_at(follow([], ends), 1.0, ends)
}

// The path always heads along the x axis, so the order along it can be read from x alone.
test "followers stay on a winding path and in order, however their gaps change" (
  swerves: [Swerve; 4],
  shares: [Share; 2],
  shape: Shape,
) {
  via = List.filled_by(4, i => point(8.0 + 4.0 * F64(i), 2.0 * swerves[i]))
  goal = point(24.0, 0.0)
  path = Path.through(lined_up.reversed() + via + [goal], shape)
  second = 3.0 + (path.length() - 4.0) * shares[0]
  ends = [goal, path.point_at(second), path.point_at((second - 1.0) * shares[1])]
  legs = plan_legs(lined_up, ends, [file_of(3, via, shape)])

  for tick in 0..=32 {
    places = legs.map(leg => leg.at(F64(tick) / 32.0))
    expect places[0].x > places[1].x > places[2].x
    for place in places {
      next = max(1, path.corners.count(corner => corner.point.x < min(place.x, goal.x)))
      (a, b) = (path.corners[next - 1].point, path.corners[next].point)
      expect place.y.is_near(a.y + (b.y - a.y) * (place.x - a.x) / (b.x - a.x), 1e-9)
    }
  }

  for who, leg in legs {
    expect is_near(leg.at(0.0), lined_up[who]) and is_near(leg.at(1.0), ends[who])
  }
}

// The tests below are in twentieths of a yard, so that the gaps are often smaller than the drifts.
type Gap = Int where 1 <= it <= 8
type Aside = Int where -3 <= it <= 3

// How far a follower starts and ends behind the one in front, and how far off the path they end.
data Place { start_gap: Gap, end_gap: Gap, aside: Aside }
type Places = List<Place> where 1 <= it.size <= 8

// Returns where the leader and each follower start and end, for a file that heads along the x axis.
fn file_along_x(places: Places, advance: Int) -> (List<Point>, List<Point>) {
  var start = 0, end = advance
  var starts = points([(0.0, 0.0)]), ends = points([(F64(advance) / 20.0, 0.0)])
  for place in places {
    start -= place.start_gap
    end -= place.end_gap
    starts.push(point(F64(start), 0.0) / 20.0)
    ends.push(point(F64(end), F64(place.aside)) / 20.0)
  }

  (starts, ends)
}

test "a straight file is refused just when a spot is backward, and otherwise keeps its order" (
  places: Places,
  advance: Gap?,
  degrees: u8,
  shape: Shape,
) {
  (starts, ends) = file_along_x(places, advance else 0)
  backward = List.filled_by(starts.size, who => ends[who].x < starts[who].x).find(true)
  from = starts.map(spot => turned(spot, degrees))
  to = ends.map(spot => turned(spot, degrees))
  legs = plan_legs(from, to, [file_of(from.size, [], shape)]) catch fault {
    who = backward else panic("a good file was refused: {fault}")
    miss = max(starts[places.size].x - ends[who].x, 0.0).hypot(ends[who].y)
    expect fault == if miss > 0.15625 { :off_path(who) } else { :out_of_order(who) }
    return
  }

  expect backward is none
  for tick in 0..=8 {
    fraction = F64(tick) / 8.0
    for who, leg in legs {
      expect is_near(leg.at(fraction), from[who] * (1.0 - fraction) + to[who] * fraction)
    }
  }
}

test "a tight file that's let around a corner keeps its order on both sides of it" (
  places: Places,
) {
  (from, beyond) = file_along_x(places, 100)
  corner = point(5.0, 0.0)
  to = beyond.map(spot => corner + turned(spot, 90))
  legs = plan_legs(from, to, [file_of(from.size, [corner], :straight)]) catch fault {
    // Before the corner, their drift would gain as much as the gap that they're to end with.
    expect fault is :out_of_order(who)
      and to[who].x - to[who - 1].x >= to[who - 1].y - to[who].y - 1e-9
    return
  }

  for tick in 0..=200 {
    now = legs.map(leg => leg.at(F64(tick) / 200.0))
    for who in 1..now.size {
      (ahead, follower) = (now[who - 1], now[who])
      expect if ahead.y < 1e-9 { follower.x < ahead.x } else { follower.y < ahead.y }
    }
  }
}

type Turn = Int where -165 <= it <= 165
type Twentieths = Int where -20 <= it <= 20

// Returns a file's legs when everyone's spot is written the same distance further along the path.
fn march_together(from: [Point], via: [Point], goal: Point, shape: Shape) -> List<Leg> {
  path = Path.through(from.reversed() + via + [goal], shape)
  starts = path.marks[..from.size].reversed()
  to = starts.map(start => path.point_at(start + path.length() - starts[0]))
  plan_legs(from, to, [file_of(from.size, via, shape)])
}

test "a file that's written to keep its intervals keeps them, wherever it stops in a turn" (
  degrees: Turn,
  past: Twentieths,
  shape: Shape,
) {
  // The first follower ends about `past` beyond the corner.
  corner = point(10.0, 0.0)
  goal = corner + turned(point(2.0 + F64(past) / 20.0, 0.0), degrees)
  legs = march_together(lined_up, [corner], goal, shape)
  for leg in legs {
    expect (leg.span.end - leg.span.start).is_near(legs[0].span.end - legs[0].span.start, 1e-6)
    expect leg.drift.is_within(1e-6)
  }
}

test "a file whose spots are in order on its path is accepted, however the path crosses itself" (
  via: List<(Cell, Cell)>,
  goal: (Cell, Cell),
  is_flat: Bool,
  shape: Shape,
) {
  // On a flat grid, the path keeps doubling back along itself.
  depth = if is_flat { 0.0 } else { 1.0 }
  places = (via + [goal]).map(((x, y)) => point(F64(x), F64(y) * depth))
  expect march_together(lined_up, places[..via.size], places[via.size], shape) succeeds
}

test "a leader's spot that's a rounding error from the last point doesn't bend the path away" {
  via = points([(-4.0, 3.0), (0.0, -4.0), (2.0, 3.0)])
  expect march_together(lined_up, via, via[2], :curved) succeeds
}
