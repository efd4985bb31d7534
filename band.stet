// Marches a band between formations, and works out how it sounds from the stands.

import ./src/problem { Problem }
import ./src/tempo { TempoChange, TempoMap }
import ./src/units { Count, Seconds }

// A show that has been checked. It never changes, so make a new one after each edit.
pub type Show { tempo: TempoMap }

export fn Show.new(tempos: [TempoChange]) -> Show fails Problem {
  Show { tempo: TempoMap.new(tempos) }
}

// Returns the seconds from count 0 to `count`.
export fn Show.seconds_at(self, count: Count) -> F64 { @tempo.seconds_at(count) }

// Returns the count that's reached `seconds` after count 0.
export fn Show.count_at(self, seconds: Seconds) -> F64 { @tempo.count_at(seconds) }
