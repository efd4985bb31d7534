// A line on the field that's measured along its length, so that it can be marched at an even pace.

part proofs/path

import ./allowances { heading_reach, miss_rounding, rounding }
import ./curve { Shape, corners_through, is_same_place }
import ./point { Point }
import ./units { standard_step }

// `along` is the distance from the start of the path.
pub data Corner { point: Point, along: F64 }

pub type Path {
  pub readonly corners: List<Corner>,
  // The distance along the path to each of the points that it was made from.
  pub readonly marks: List<F64>,
}
  claim @corners.size > 0 and is_measured(@corners)

// The distances begin at 0, and each adds the length of one line.
spec fn is_measured(corners: [Corner]) -> Bool {
  (every corner in corners { corner.point.is_within(1e5) and corner.along >= 0.0 })
    and (corners.size == 0 or corners[0].along == 0.0)
    and (every i in 1..corners.size { is_line(corners[i - 1], corners[i]) })
    and every i in 0..corners.size {
      every earlier in 0..i { corners[earlier].along <= corners[i].along }
    }
}

spec fn is_line(from: Corner, to: Corner) -> Bool {
  identical(to.along, from.along + from.point.distance_to(to.point))
}

// The path has a corner on `point`, this far along it.
pub spec fn Path.passes(self, point: Point, along: F64) -> Bool {
  any corner in @corners {
    identical(corner.along, along) and is_same_place(corner.point, point)
  }
}

// The path passes each of the points at its mark, and does so in their order.
pub spec fn Path.goes_through(self, points: [Point]) -> Bool {
  @marks.size == points.size
    and (every i, point in points { @passes(point, @marks[i]) })
    and every i in 1..points.size { @marks[i - 1] <= @marks[i] }
}

// On a longer path, rounding errors could add up to more than the proofs allow for.
pub spec fn Path.is_ordinary(self) -> Bool { @length() <= 1e6 and @corners.size <= 1_000_000 }

pub fn Path.through(points: [Point], shape: Shape) -> Path {
  claim result.goes_through(points)

  (places, corner_of) = corners_through(points, shape)
  var corners = List<Corner>(), along = 0.0
  for index, point in places {
    invariant corners.size == index and is_measured(corners)
    invariant every i in 0..index { identical(corners[i].point, places[i]) }
    invariant identical(along, if index == 0 { 0.0 } else { corners[index - 1].along })

    if not point.is_within(1e5) { panic("a curve stays near its points, which are in range") }
    if index > 0 {
      proof line_adds_length(corners[index - 1], point)
      along += places[index - 1].distance_to(point)
    }

    corners.push(Corner { point, along })
  }

  marks = corner_of.map(index => corners[index].along)
  Path { corners, marks }
}

pub fn Path.length(self) -> F64 { @corners[@corners.size - 1].along }

// Returns the index of the first corner that's further than `along`, or the number of corners.
pub fn Path.corner_after(self, along: F64) -> Int {
  claim 0 <= result <= @corners.size
  claim every i, corner in @corners { (i < result) == (corner.along <= along) }

  @corners.partition_point(corner => corner.along <= along)
}

pub fn Path.point_at(self, along: F64) -> Point {
  require along >= 0.0

  next = @corner_after(along)
  from = @corners[next - 1]
  to = @corners.get(next) else return from.point
  from.point.toward(to.point, (along - from.along) / (to.along - from.along))
}

// Returns each way that the path heads from the distance `low` to `high`. If `high` is only past a
// corner by rounding, the line beyond that corner is left out.
pub fn Path.headings(self, low: F64, high: F64) -> List<Point> {
  claim every heading in result { heading.is_within(1.001) }

  var headings: List<Point> = [@heading_at(low), @heading_at(high)]
  for index in @corner_after(low)..@corners.size {
    from = @corners[index - 1]
    if from.along >= high - rounding { break }
    headings.push(from.point.heading_to(@corners[index].point))
  }

  headings
}

// It looks a little way to each side, so on a corner the heading is halfway through the turn.
fn Path.heading_at(self, along: F64) -> Point {
  @point_at(max(along - heading_reach, 0.0)).heading_to(@point_at(along + heading_reach))
}

// A path has left a spot once it's more than a step away, so both sides of a sharp turn beside the
// spot are one pass.
const pass_reach = standard_step

// Finds the last time that the path comes within `tolerance` of `spot`, between the distances `low`
// and `high`, and returns the distance along it at which it's then nearest. A tie goes to the
// later. Only the distances that `is_allowed` accepts are counted.
pub fn Path.last_pass(
  self,
  spot: Point,
  tolerance: F64,
  low: F64,
  high: F64,
  is_allowed: pure fn(F64) -> Bool,
) -> F64? {
  claim if result is some(along) { is_allowed(along) }

  var found: F64? = none, least_miss = F64.infinity()
  var to = Corner { point: @point_at(high), along: high }
  for index in reverse 0..@corner_after(high) {
    along = max(@corners[index].along, low)
    from = Corner { point: @point_at(along), along }
    fraction = spot.nearest_fraction(from.point, to.point)
    nearest = from.along + (to.along - from.along) * fraction
    miss = spot.distance_to(from.point.toward(to.point, fraction))
    if miss <= tolerance + rounding and miss < least_miss - miss_rounding and is_allowed(nearest) {
      (found, least_miss) = (nearest, miss)
    }

    has_left = found is not none and spot.distance_to(from.point) > pass_reach + rounding
    if has_left or along == low { break }
    to = from
  }

  found
}

pub fn Path.comes_within(self, tolerance: F64, spot: Point) -> Bool {
  @last_pass(spot, tolerance, 0.0, @length(), _ => true) is not none
}
