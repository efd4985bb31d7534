// Who is in the band, and how far each of them can step.

// `longest_stride` is in yards, and is written as five yards over the steps that it takes. A
// standard step is 8 to 5, or 22.5 inches.
pub table Instrument | longest_stride: F64 {
  flute              | 5.0 / 5.0
  clarinet           | 5.0 / 5.0
  saxophone          | 5.0 / 5.0
  trumpet            | 5.0 / 5.0
  mellophone         | 5.0 / 5.0
  trombone           | 5.0 / 5.5
  baritone           | 5.0 / 5.5
  sousaphone         | 5.0 / 6.0
  snare              | 5.0 / 6.0
  tenors             | 5.0 / 6.5
  bass_drum          | 5.0 / 6.5
  cymbals            | 5.0 / 5.5
  color_guard        | 5.0 / 4.0
  front_ensemble     | 0.0
}

pub type Stride = F64 where 0.0 <= it <= 10_000.0

pub data Performer {
  // Performers whose sections have exactly the same name are in one section.
  section: Text,
  instrument: Instrument,
  // In yards. If it's given, it replaces the instrument's usual limit.
  longest_stride: Stride? = none,
}

pub fn Performer.stride_limit(self) -> F64 { @longest_stride else @instrument.longest_stride }
