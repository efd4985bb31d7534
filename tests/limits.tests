// Drills that are exactly at a limit of a route, in different places on the field.

import /band { Show, path_through }
import /src/curve { Shape }
import /src/formations { Formation }
import /src/point as field { Point }
import /src/route { Route }
import ./helpers/shows { one_move, trumpets }
import ./helpers/sketch { Cell, file_of, is_near, point, points, turned }

fn yards(thousandths: Int) -> F64 { F64(thousandths) / 1000.0 }

// In thousandths of a yard, the turn is at x = `corner` and the follower's spot is `short` of it.
fn hairpin(corner: Int, short: Int) -> Show {
  from = [(yards(corner - 5000), 0.0), (yards(corner - 7500), 0.0)]
  to = [(yards(corner - 2500), 0.5), (yards(corner - short), 0.0)]
  one_move(from, to, [file_of(2, [point(yards(corner), 0.0)])], counts: 8)
}

test "a follower whose spot is exactly a step before a hairpin stops there" {
  for tenths in -500..=500 {
    show = hairpin(100 * tenths, 625)
    expect show.long_strides() == []
    expect is_near(show.positions(4.0)[1], point(4.2375 + F64(tenths - 83) / 10.0, 0.0))
  }
}

test "a follower whose spot is over a step before a hairpin goes around it" {
  expect hairpin(8300, 626).long_strides().map(stride => stride.performer)
    == List.filled(8, Size(1))
}

// A file marches along `y`, and the follower's spot is on `spot_y`.
fn beside_line(y: F64, spot_y: F64) -> Show {
  one_move([(2.0, y), (0.0, y)], [(10.0, y), (8.0, spot_y)], [file_of(2)])
}

test "a spot that's exactly a quarter step off the path is accepted" {
  (y, spot_y) = each((3.9, 4.05625), (0.4, 0.24375), (1.1, 0.94375), (16.1, 15.94375))
  expect is_near(beside_line(y, spot_y).positions(8.0)[1], point(4.0, (y + spot_y) / 2.0))
}

test "a spot that's over a quarter step off the path is refused" {
  expect beside_line(3.9, 4.057) fails :bad_route(1, :off_path(1))
}

test "a point that's repeated exactly a millionth of a yard away doesn't bend a curve" {
  (x, again) = each((1.666666, 1.666667), (4.666666, 4.666667), (8.666666, 8.666667))
  once = points([(0.0, 0.0), (x, 6.0), (20.0, 0.0)])
  expect path_through(once[..2] + [point(again, 6.0), once[2]], :curved)
    == path_through(once, :curved)
}

type Tenths = Int where -99_000 <= it <= 99_000
type Degrees = Int where 0 <= it < 360

// Where a drill is put, and how far it's turned.
data Placing { x: Tenths, y: Tenths, degrees: Degrees }

fn Placing.put(self, written: Point) -> Point {
  point(F64(@x), F64(@y)) / 10.0 + turned(written, @degrees)
}

// Returns a show with this move, of eight counts, put in its place.
fn Placing.show(self, from: [Point], to: [Point], route: Route) -> Show {
  placed = Route { ..route, via: route.via.map(each => @put(each)) }
  trumpets([
    Formation { count: 0, spots: from.map(each => @put(each)) },
    Formation { count: 8, spots: to.map(each => @put(each)), routes: [placed] },
  ])
}

// The degrees between a hairpin's two sides, which are then within a quarter step at a step from
// it.
type Opening = Int where 1 <= it <= 14

test "wherever a hairpin is, a follower goes around it just if it's over a step from their spot" (
  placing: Placing,
  opening: Opening,
) {
  angle = F64(opening).to_radians() * each(1.0, -1.0)
  short = each(0.62499, 0.625, 0.62501)
  to = [point(-angle.cos(), angle.sin()) * 3.0, point(-short, 0.0)]
  route = file_of(2, [point(0.0, 0.0)])
  show = placing.show(points([(-4.0, 0.0), (-6.0, 0.0)]), to, route)

  // Someone who stops before the turn goes straight there.
  has_stopped = is_near(show.positions(4.0)[1], placing.put(point((-6.0 - short) / 2.0, 0.0)))
  expect has_stopped == (short <= 0.625)
}

// How far a follower marches along the x axis, in tenths of a yard.
type Advance = Int where 0 <= it <= 99

test "wherever a file is, a spot is off its path just if it's over a quarter step to either side" (
  placing: Placing,
  advance: Advance,
  shape: Shape,
) {
  (from, route) = (points([(2.0, 0.0), (0.0, 0.0)]), file_of(2, [], shape))
  (goal, side) = (point(10.0, 0.0), each(1.0, -1.0))
  spot = point(F64(advance) / 10.0, 0.15625 * side)
  show = placing.show(from, [goal, spot], route)
  expect is_near(show.positions(4.0)[1], placing.put(spot / 2.0))

  beyond = point(spot.x, 0.15626 * side)
  expect placing.show(from, [goal, beyond], route) fails :bad_route(1, :off_path(1))

  level = point(goal.x, spot.y)
  expect placing.show(from, [goal, level], route) fails :bad_route(1, :out_of_order(1))
}

// The first follower ends a quarter step beyond a corner, and the second just inside it.
fn stop_at_corner(placing: Placing) -> Show {
  from = points([(-2.0, 0.0), (-4.0, 0.0), (-6.0, 0.0)])
  to = points([(0.0, 2.0), (0.15625, 0.0), (-0.125, 0.15)])
  placing.show(from, to, file_of(3, [point(0.0, 0.0)]))
}

// This curve bends exactly as much as ten lines allow.
const arch = points([(0.0, 0.0), (5.0, 2.0), (10.0, 0.0)])

// The follower ends a quarter step outside the start of one of the lines that's drawn for `arch`.
fn stop_beside_arch(placing: Placing, line: Size) -> Show {
  drawn = path_through(arch, :curved)
  heading = drawn[line].heading_to(drawn[line + 1])
  spot = drawn[line] + point(-heading.y, heading.x) * 0.15625
  placing.show([arch[1], arch[0]], [arch[2], spot], file_of(2, [], :curved))
}

test "a spot that's a quarter step from a corner is accepted all along the field" {
  for x in -500..=500 {
    expect stop_at_corner(Placing { x, y: 0, degrees: 30 }) succeeds
  }
}

test "a spot that's a quarter step from a curve is accepted all along the field" {
  for x in -500..=500 {
    expect stop_beside_arch(Placing { x, y: x, degrees: 0 }, 4) succeeds
  }
}

const unmoved = Placing { x: 0, y: 0, degrees: 0 }

// Whether `moved` is the same march as `plain`, put in this place.
fn Placing.matches(self, plain: Show, moved: Show) -> Bool {
  every count in 0..9 {
    every who, place in plain.positions(F64(count)) {
      is_near(moved.positions(F64(count))[who], @put(place), 1e-6)
    }
  }
}

type ArchLine = Int where 0 <= it <= 9

test "a drill with a spot a quarter step from a corner or a curve is marched the same anywhere" (
  placing: Placing,
  line: ArchLine,
) {
  expect placing.matches(stop_at_corner(unmoved), stop_at_corner(placing))
  expect placing.matches(stop_beside_arch(unmoved, line), stop_beside_arch(placing, line))
}

// A follower's spot is at one of the route's points, or a quarter step from it.
table Aside | x: F64   | y: F64 {
  on        | 0.0      | 0.0
  left      | -0.15625 | 0.0
  right     | 0.15625  | 0.0
  front     | 0.0      | -0.15625
  back      | 0.0      | 0.15625
}

// Whole steps and whole yards often put a drill exactly at a limit, whatever the limits are.
test "a drill on a grid is refused or marched the same, wherever it's put" (
  placing: Placing,
  cells: [(Cell, Cell); 7],
  asides: [Aside; 2],
  shape: Shape,
) {
  unit = each(0.625, 1.0)
  given = cells.map(((x, y)) => point(F64(x), F64(y)) * unit)
  from = given[..3].reversed()
  to = [given[6]] + [0, 1].map(i => given[4 - i] + point(asides[i].x, asides[i].y))
  route = file_of(3, given[3..6], shape)
  plain = unmoved.show(from, to, route) catch problem {
    expect placing.show(from, to, route) fails same and same == problem
    return
  }

  expect placing.matches(plain, placing.show(from, to, route))
}

test "wherever two points are, they count as one just if they're within a millionth of a yard" (
  placing: Placing,
) {
  (gap, kept) = each((1e-6, 1), (1.0001e-6, 2))
  given = [0.0, gap].map(x => placing.put(point(x, 0.0)))
  expect path_through(given, each(Shape.all)).size == kept
}
