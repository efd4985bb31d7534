// Turns the points that an editor gives into the corners of a line that can be marched.

import ./allowances { line_rounding, repeat_reach }
import ./point { Point }

// How a path gets from each of its points to the next.
pub type Shape =
  // In straight lines, with a sharp turn at each point.
  | straight
  // In one smooth curve through all of them.
  | curved

// A curve is marched as short straight lines, which stay within this many yards of it.
const flatness = 0.005

// Returns the corners of the path through `points`. Each of the points is a corner, and the second
// list says which.
pub fn corners_through(points: [Point], shape: Shape) -> (List<Point>, List<Size>) {
  require not points.is_empty()

  claim lists_points(result.0, result.1, points) and never_falls(result.1)

  // A repeated point adds nothing, and a curve would have no direction there. One that's repeated
  // with a rounding error would bring the curve to a stop, and so put a corner in it.
  var knots: List<Point> = [points[0]], knot_of = List<Size>()
  for index, point in points {
    invariant lists_points(knots, knot_of, points[..index]) and never_falls(knot_of)

    if knots[knots.size - 1].distance_to(point) > repeat_reach { knots.push(point) }
    knot_of.push(knots.size - 1)
  }

  if shape is :straight or knots.size < 3 { return (knots, knot_of) }

  var corners: List<Point> = [knots[0]], corner_of: List<Size> = [0]
  for index in 1..knots.size {
    invariant never_falls(corner_of)
    invariant corner_of.size == index and every knot, corner in corner_of {
      corner < corners.size and identical(corners[corner], knots[knot])
    }

    add_corners(edit corners, piece_before(knots, index))
    corner_of.push(corners.size - 1)
  }

  (corners, knot_of.map(knot => corner_of[knot]))
}

// The corner at `corner_of[i]` is within a millionth of a yard of `points[i]`.
spec fn lists_points(corners: [Point], corner_of: [Size], points: [Point]) -> Bool {
  corners.size > 0 and corner_of.size == points.size and every i, corner in corner_of {
    corner < corners.size and is_same_place(corners[corner], points[i])
  }
}

spec fn never_falls(indexes: [Size]) -> Bool {
  every i in 0..indexes.size {
    every earlier in 0..i { indexes[earlier] <= indexes[i] }
  }
}

pub spec fn is_same_place(a: Point, b: Point) -> Bool {
  identical(a, b) or not (a.distance_to(b) > 1.00001e-6)
}

// A cubic Bézier curve.
type Piece { from: Point, out: Point, into: Point, to: Point }

// Returns the part of a centripetal Catmull-Rom spline that ends at a knot. That kind of spline
// makes no loops or cusps of its own when the knots are unevenly spaced.
fn piece_before(knots: [Point], index: Int) -> Piece {
  (from, to) = (knots[index - 1], knots[index])
  reach = span(from, to) / 3.0
  Piece {
    from,
    out: from + tangent(knots, index - 1) * reach,
    into: to - tangent(knots, index) * reach,
    to,
  }
}

// How far the spline's parameter moves between two knots.
fn span(from: Point, to: Point) -> F64 { from.distance_to(to).sqrt() }

fn slope(from: Point, to: Point) -> Point { (to - from) / span(from, to) }

// Returns the tangent at a knot of the parabola through it and its two nearest neighbors.
fn tangent(knots: [Point], index: Int) -> Point {
  middle = index.clamp(1, knots.size - 2)
  (a, b, c) = (knots[middle - 1], knots[middle], knots[middle + 1])
  at_middle = slope(a, b).toward(slope(b, c), span(a, b) / (span(a, b) + span(b, c)))
  if index == middle { return at_middle }
  (if index < middle { slope(a, b) } else { slope(b, c) }) * 2.0 - at_middle
}

fn Piece.at(self, t: F64) -> Point {
  middle = @out.toward(@into, t)
  @from.toward(@out, t).toward(middle, t).toward(middle.toward(@into.toward(@to, t), t), t)
}

fn add_corners(edit corners: List<Point>, piece: Piece) {
  claim corners.size > old corners.size and identical(corners[corners.size - 1], piece.to)
  claim every i, corner in old corners { identical(corners[i], corner) }

  // With n equal parts, a cubic strays from them by at most 0.75 * bend / n².
  bend = max(
    (piece.from - piece.out * 2.0 + piece.into).length(),
    (piece.out - piece.into * 2.0 + piece.to).length(),
  )

  needed = (0.75 * bend / flatness).sqrt()
  parts = (needed - line_rounding).ceil().to_int() else panic("the points are in range")
  for part in 1..parts { corners.push(piece.at(F64(part) / F64(parts))) }
  corners.push(piece.to)
}
