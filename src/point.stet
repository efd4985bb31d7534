import ./allowances { least_heading_distance, longest_heading }

// A place on the field, in yards. Any origin and axes will do.
pub data Point { x: F64, y: F64 }
pub Point is vector

// How far from the origin a coordinate may be. This keeps out NaN, and keeps rounding errors small.
pub const max_coordinate = 10_000.0

pub fn Point.is_in_range(self) -> Bool { @is_within(max_coordinate) }

// Whether neither coordinate is further than `yards` from zero.
pub fn Point.is_within(self, yards: F64) -> Bool { @x.abs() <= yards and @y.abs() <= yards }

pub fn Point.dot(self, other: Point) -> F64 { @x * other.x + @y * other.y }

pub fn Point.length(self) -> F64 { @dot(self).sqrt() }

pub fn Point.distance_to(self, other: Point) -> F64 { (other - self).length() }

// Returns one yard toward `other`, or no distance if that's too near to have a direction.
pub fn Point.heading_to(self, other: Point) -> Point {
  claim result.is_within(1.001)

  distance = @distance_to(other)
  heading = (other - self) / distance
  if distance > least_heading_distance and heading.is_within(longest_heading) {
    heading
  } else {
    Point { x: 0.0, y: 0.0 }
  }
}

// Returns the point that's `fraction` of the way to `other`.
pub fn Point.toward(self, other: Point, fraction: F64) -> Point { self + (other - self) * fraction }

// Returns the fraction of the way from `from` to `to` at which that line is nearest to this point.
pub fn Point.nearest_fraction(self, from: Point, to: Point) -> F64 {
  line = to - from
  if line.dot(line) == 0.0 { return 0.0 }
  ((self - from).dot(line) / line.dot(line)).clamp(0.0, 1.0)
}
