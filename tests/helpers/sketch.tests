// Short ways for tests to write the parts of a show, and to compare places and times.

import /src/cues { Cue }
import /src/curve { Shape }
import /src/formations { Formation }
import /src/leg { Leg }
import /src/point as field { Point }
import /src/roster { Instrument, Performer }
import /src/route { InsidePoint, Route }
import /src/sound { Listener, Note }
import /src/tempo { TempoChange }
import /src/units { Count, WholeCount }
import /src/waits { Wait }

pub const seat = Listener { point: Point { x: 0.0, y: -20.0 }, height: 0.0 }
pub const steady = [TempoChange { count: 0, per_minute: 120.0 }]

pub fn point(x: F64, y: F64) -> Point { Point { x, y } }

pub fn points(pairs: [(F64, F64)]) -> List<Point> { pairs.map(((x, y)) => point(x, y)) }

// Returns the spot, turned counterclockwise about the origin.
pub fn turned(spot: Point, degrees: Int) -> Point {
  angle = F64(degrees).to_radians()
  point(angle.cos(), angle.sin()) * spot.x + point(-angle.sin(), angle.cos()) * spot.y
}

// Three performers in a line that faces along the x axis, with the leader in front.
pub const lined_up = points([(4.0, 0.0), (2.0, 0.0), (0.0, 0.0)])

pub fn formation(count: WholeCount, spots: [(F64, F64)], routes: [Route] = []) -> Formation {
  Formation { count, spots: points(spots), routes }
}

// Each wait is a performer and their counts.
pub fn waiting(plain: Formation, waits: [(Size, Int)]) -> Formation {
  Formation { ..plain, waits: waits.map(((performer, counts)) => Wait { performer, counts }) }
}

// A route on which performer 0 leads the others, in the order of their numbers.
pub fn file_of(size: Size, via: [Point] = [], shape: Shape = :straight) -> Route {
  Route { leader: 0, followers: List.filled_by(size - 1, i => Size(i + 1)), via, shape }
}

pub fn in_front_of(who: Size, pairs: [(F64, F64)]) -> List<InsidePoint> {
  points(pairs).map(place => InsidePoint { in_front_of: who, point: place })
}

pub fn player(instrument: Instrument) -> Performer {
  Performer { section: instrument.name, instrument }
}

pub fn chord_on(count: Count, size: Size = 3) -> List<Note> {
  List.filled_by(size, performer => Note { performer, count })
}

pub fn leading(performer: Size, count: Int, lead: F64) -> Cue {
  Cue { performer, count, follows: :conductor, lead }
}

pub fn following(performer: Size, count: Int, other: Size, lead: F64 = 0.0) -> Cue {
  Cue { performer, count, follows: :performer(other), lead }
}

pub fn apart(a: Point, b: Point) -> F64 { (a.x - b.x).hypot(a.y - b.y) }

pub fn is_near(a: Point, b: Point, tolerance: F64 = 1e-9) -> Bool { apart(a, b) <= tolerance }

pub fn are_at(legs: [Leg], fraction: F64, spots: [(F64, F64)]) -> Bool {
  for who, spot in points(spots) {
    if not is_near(legs[who].at(fraction), spot) { return false }
  }

  true
}

// Whether `seconds` are these milliseconds, to the nearest tenth of one.
pub fn are_ms(seconds: [F64], ms: [F64]) -> Bool {
  seconds.map(each => (each * 1e4).round() / 10.0) == ms
}

// A coordinate on a small grid, so that generated points often repeat or line up.
pub type Cell = Int where -4 <= it <= 4

pub fn on_grid(cells: [(Cell, Cell)]) -> List<Point> {
  cells.map(((x, y)) => point(F64(x) * 1.1, F64(y) * 1.1))
}

// A generated fraction, and a generated distance to either side of a line.
pub type Share = F64 where 0.0 <= it <= 1.0
pub type Swerve = F64 where -1.0 <= it <= 1.0
