// Works out how long sound takes to reach a listener, or another performer.

import ./point { Point }
import ./units { Count }

pub type Celsius = F64 where -100.0 <= it <= 100.0
pub type Height = F64 where -10_000.0 <= it <= 10_000.0

// A seat in the stands, or anywhere else.
pub data Listener {
  point: Point,
  // In yards above the instruments.
  height: Height,
  // The air's temperature. Sound is slower on a cold night.
  celsius: Celsius = 20.0,
}

// The start of a note.
pub data Note { performer: Size, count: Count }

// When a note is played and when it's heard, in seconds after count 0. A lead can put either before
// count 0.
pub data Arrival { note: Note, played: F64, heard: F64 }

const meters_per_yard = 0.9144

// Returns the speed of sound in still, dry air, in yards a second.
fn speed_of_sound(celsius: Celsius) -> F64 {
  331.3 * (1.0 + celsius / 273.15).sqrt() / meters_per_yard
}

// Returns the seconds that a sound takes to get here.
pub fn Listener.delay_from(self, source: Point) -> F64 {
  claim identical(result, travel_time(source, self))

  source.distance_to(@point).hypot(@height) / speed_of_sound(@celsius)
}

// This is kept apart from `delay_from` and its helpers, so that a slip there breaks the proof.
pub spec fn travel_time(source: Point, listener: Listener) -> F64 {
  opaque

  (across, down) = (listener.point.x - source.x, listener.point.y - source.y)
  yards = (across * across + down * down).sqrt().hypot(listener.height)
  yards / (331.3 * (1.0 + listener.celsius / 273.15).sqrt() / 0.9144)
}

// Returns the seconds that a sound takes from one performer to another.
pub fn delay_between(from: Point, to: Point, celsius: Celsius) -> F64 {
  claim identical(result, crossing_time(from, to, celsius))

  from.distance_to(to) / speed_of_sound(celsius)
}

// Like `travel_time`, this is kept apart from the code that it checks.
pub spec fn crossing_time(from: Point, to: Point, celsius: Celsius) -> F64 {
  opaque

  claim not (result < 0.0)

  (across, down) = (to.x - from.x, to.y - from.y)
  yards = (across * across + down * down).sqrt()
  speed = 331.3 * (1.0 + celsius / 273.15).sqrt() / 0.9144
  prove 200.0 <= speed <= 500.0
  prove not (yards < 0.0)
  yards / speed
}
