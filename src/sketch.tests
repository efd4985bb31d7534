// Short ways for tests to write a show.

import ./drill { Formation }
import ./point { Point }
import ./units { WholeCount }

pub fn point(x: F64, y: F64) -> Point { Point { x, y } }

pub fn points(pairs: [(F64, F64)]) -> List<Point> { pairs.map(((x, y)) => point(x, y)) }

pub fn formation(count: WholeCount, spots: [(F64, F64)]) -> Formation {
  Formation { count, spots: points(spots) }
}

pub fn is_near(a: Point, b: Point, tolerance: F64 = 1e-9) -> Bool {
  (a.x - b.x).hypot(a.y - b.y) <= tolerance
}
