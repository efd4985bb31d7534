// The line that a path takes through its points.

import math { pi }
import /band { path_through }
import /src/curve { Shape }
import /src/path { Path }
import ./helpers/sketch { Cell, is_near, on_grid, point, points }

test "a path passes through each of its points, in order" (
  first: (Cell, Cell),
  rest: List<(Cell, Cell)>,
  shape: Shape,
) {
  given = on_grid([first] + rest)
  path = Path.through(given, shape)
  expect path.marks.is_sorted() and path.marks[given.size - 1] == path.length()
  for index, each_point in given { expect is_near(path.point_at(path.marks[index]), each_point) }
}

test "a curve through points on a circle stays close to it" {
  angles = List.filled_by(9, i => F64(i) * pi / 8.0)
  path = Path.through(angles.map(angle => point(angle.cos(), angle.sin()) * 10.0), :curved)
  expect path.corners.all(corner => corner.point.length().is_near(10.0, 0.05))
  expect path.length().is_near(10.0 * pi, 0.02)
}

test "a curve through unevenly spaced points on a line never doubles back" {
  path = Path.through(points([(0.0, 0.0), (0.01, 0.0), (30.0, 0.0), (30.5, 0.0)]), :curved)
  expect path.length().is_near(30.5, 1e-9)
}

test "points that are almost the same make a finite curve" {
  tiny = each(1e-300, 1e-160, 1e-20)
  path = Path.through(points([(0.0, 0.0), (tiny, 0.0), (0.0, 10_000.0), (tiny, 10_000.0)]), :curved)
  expect path.length().is_near(10_000.0, 0.01)
}

test "a point that's repeated with a rounding error doesn't put a corner in a curve" {
  arch = points([(0.0, 0.0), (10.0, 8.0), (10.000000000000002, 8.0), (20.0, 0.0)])

  // The curve is the parabola y = 8 - 0.08 (x - 10)², which is 26.674 yards long.
  expect Path.through(arch, :curved).length().is_near(26.674, 0.01)
}

type Nudge = F64 where -1e-7 <= it <= 1e-7

test "rounding errors in a path's points don't move it, even where they repeat" (
  first: (Cell, Cell),
  rest: List<(Cell, Cell, Bool)>,
  nudges: [(Nudge, Nudge); 3],
  shape: Shape,
) {
  var cells: List<(Cell, Cell)> = [first]
  for (x, y, is_repeated) in rest {
    cells.grow_by(if is_repeated { 2 } else { 1 }, (x, y))
  }

  given = on_grid(cells)
  nudged = List.filled_by(given.size, i => given[i] + point(nudges[i % 3].0, nudges[i % 3].1))
  (exact, rounded) = (Path.through(given, shape), Path.through(nudged, shape))

  // Each is marched within 0.005 yards of the true curve.
  for index in 1..given.size {
    halfway =
      [exact, rounded].map(path => path.point_at((path.marks[index - 1] + path.marks[index]) / 2.0))
    expect is_near(halfway[0], halfway[1], 0.01)
  }
}

test "a path is drawn in the order of its points, which all have to be in range" {
  bend = [point(0.0, 0.0), point(3.0, 0.0), point(3.0, 4.0)]
  expect path_through(bend, :straight) == bend
  expect path_through([bend[0], point(each(F64.nan(), 10_001.0), 0.0)], :curved) fails :bad_path
}
