// A line on the field that's measured along its length, so that it can be marched at an even pace.

import ./curve { Shape, corners_through }
import ./point { Point }

// `along` is the distance from the start of the path.
pub data Corner { point: Point, along: F64 }

pub type Path {
  pub readonly corners: List<Corner>,
  // The distance along the path to each of the points that it was made from.
  pub readonly marks: List<F64>,
}

pub fn Path.through(points: [Point], shape: Shape) -> Path {
  (places, corner_of) = corners_through(points, shape)
  var corners = List<Corner>(), along = 0.0
  for index, point in places {
    if index > 0 { along += places[index - 1].distance_to(point) }
    corners.push(Corner { point, along })
  }

  marks = corner_of.map(index => corners[index].along)
  Path { corners, marks }
}

pub fn Path.length(self) -> F64 { @corners[@corners.size - 1].along }

// Returns the index of the first corner that's further than `along`, or the number of corners.
pub fn Path.corner_after(self, along: F64) -> Int {
  @corners.partition_point(corner => corner.along <= along)
}

pub fn Path.point_at(self, along: F64) -> Point {
  require along >= 0.0

  next = @corner_after(along)
  from = @corners[next - 1]
  to = @corners.get(next) else return from.point
  from.point.toward(to.point, (along - from.along) / (to.along - from.along))
}

// Returns each way that the path heads from the distance `low` to `high`.
pub fn Path.headings(self, low: F64, high: F64) -> List<Point> {
  var headings: List<Point> = [@heading_at(low), @heading_at(high)]
  for index in @corner_after(low)..@corners.size {
    from = @corners[index - 1]
    if from.along >= high { break }
    headings.push(from.point.heading_to(@corners[index].point))
  }

  headings
}

// It looks a little way to each side, so on a corner the heading is halfway through the turn.
fn Path.heading_at(self, along: F64) -> Point {
  @point_at(max(along - 1e-4, 0.0)).heading_to(@point_at(along + 1e-4))
}

// Finds the last time that the path comes within `tolerance` of `spot`, between the distances `low`
// and `high`, and returns the distance along it at which it's then nearest.
pub fn Path.last_pass(self, spot: Point, tolerance: F64, low: F64, high: F64) -> F64? {
  var found: F64? = none, least_miss = tolerance
  var to = Corner { point: @point_at(high), along: high }
  for index in reverse 0..@corner_after(high) {
    along = max(@corners[index].along, low)
    from = Corner { point: @point_at(along), along }
    fraction = spot.nearest_fraction(from.point, to.point)
    miss = spot.distance_to(from.point.toward(to.point, fraction))
    if miss <= least_miss {
      least_miss = miss
      found = from.along + (to.along - from.along) * fraction
    }

    has_left = found is not none and spot.distance_to(from.point) > tolerance
    if has_left or along == low { break }
    to = from
  }

  found
}
