// Short ways for tests to write a show.

import ./cues { Cue }
import ./drill { Formation }
import ./point { Point }
import ./roster { Instrument, Performer }
import ./route { InsidePoint, Route }
import ./units { WholeCount }
import ./waits { Wait }

pub fn point(x: F64, y: F64) -> Point { Point { x, y } }

pub fn points(pairs: [(F64, F64)]) -> List<Point> { pairs.map(((x, y)) => point(x, y)) }

pub fn formation(count: WholeCount, spots: [(F64, F64)], routes: [Route] = []) -> Formation {
  Formation { count, spots: points(spots), routes }
}

// Each wait is a performer and their counts.
pub fn waiting(plain: Formation, waits: [(Size, Int)]) -> Formation {
  Formation { ..plain, waits: waits.map(((performer, counts)) => Wait { performer, counts }) }
}

pub fn in_front_of(who: Size, pairs: [(F64, F64)]) -> List<InsidePoint> {
  points(pairs).map(place => InsidePoint { in_front_of: who, point: place })
}

pub fn player(instrument: Instrument) -> Performer {
  Performer { section: instrument.name, instrument }
}

pub fn leading(performer: Size, count: Int, lead: F64) -> Cue {
  Cue { performer, count, follows: :conductor, lead }
}

pub fn following(performer: Size, count: Int, other: Size, lead: F64 = 0.0) -> Cue {
  Cue { performer, count, follows: :performer(other), lead }
}

pub fn is_near(a: Point, b: Point, tolerance: F64 = 1e-9) -> Bool {
  (a.x - b.x).hypot(a.y - b.y) <= tolerance
}

// A coordinate on a small grid, so that generated points often repeat or line up.
pub type Cell = Int where -4 <= it <= 4

pub fn on_grid(cells: [(Cell, Cell)]) -> List<Point> {
  cells.map(((x, y)) => point(F64(x) * 1.1, F64(y) * 1.1))
}
