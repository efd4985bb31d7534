import math { pi }
import ./sketch { Cell, is_near, on_grid, point, points }

test "a path passes through each of its points, in order" (
  first: (Cell, Cell),
  rest: List<(Cell, Cell)>,
  shape: Shape,
) {
  given = on_grid([first] + rest)
  path = Path.through(given, shape)
  expect path.marks.is_sorted() and path.marks[given.size - 1] == path.length()
  for index, each_point in given { expect is_near(path.point_at(path.marks[index]), each_point) }
}

test "a curve through points on a circle stays close to it" {
  angles = List.filled_by(9, i => F64(i) * pi / 8.0)
  path = Path.through(angles.map(angle => point(angle.cos(), angle.sin()) * 10.0), :curved)
  expect path.corners.all(corner => corner.point.length().is_near(10.0, 0.05))
  expect path.length().is_near(10.0 * pi, 0.02)
}

test "a curve through unevenly spaced points on a line never doubles back" {
  path = Path.through(points([(0.0, 0.0), (0.01, 0.0), (30.0, 0.0), (30.5, 0.0)]), :curved)
  expect path.length().is_near(30.5, 1e-9)
}

test "points that are almost the same make a finite curve" {
  tiny = each(1e-300, 1e-160, 1e-20)
  path = Path.through(points([(0.0, 0.0), (tiny, 0.0), (0.0, 10_000.0), (tiny, 10_000.0)]), :curved)
  expect path.length().is_near(10_000.0, 0.01)
}

test "a point that's repeated with a rounding error doesn't put a corner in a curve" {
  arch = points([(0.0, 0.0), (10.0, 8.0), (10.000000000000002, 8.0), (20.0, 0.0)])

  // The curve is the parabola y = 8 - 0.08 (x - 10)², which is 26.674 yards long.
  expect Path.through(arch, :curved).length().is_near(26.674, 0.01)
}
