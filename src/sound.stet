// Works out when notes reach a listener, and how well each chord lands together.

import ./point { Point }
import ./roster { Performer }
import ./units { Count, rounding }

pub type Celsius = F64 where -100.0 <= it <= 100.0
pub type Height = F64 where -10_000.0 <= it <= 10_000.0

// A seat in the stands, or anywhere else.
pub data Listener {
  point: Point,
  // In yards above the instruments.
  height: Height,
  // The air's temperature. Sound is slower on a cold night.
  celsius: Celsius = 20.0,
}

// The start of a note.
pub data Note { performer: Size, count: Count }

// When a note is played and when it's heard, in seconds after count 0.
pub data Arrival { note: Note, played: F64, heard: F64 }

// How late one section sounds, in seconds after the first of the chord's notes is heard.
pub data SectionDelay { section: Text, earliest: F64, latest: F64 }

// The notes that begin together, as the listener hears them.
pub data Chord {
  count: F64,
  // When the first of them is heard, in seconds after count 0.
  first_heard: F64,
  // The seconds from then until the last of them is heard.
  spread: F64,
  // The sections that play, in the order that they're first heard.
  sections: List<SectionDelay>,
}

const meters_per_yard = 0.9144

// Returns the speed of sound in still, dry air, in yards a second.
fn speed_of_sound(celsius: Celsius) -> F64 {
  331.3 * (1.0 + celsius / 273.15).sqrt() / meters_per_yard
}

// Returns the seconds that a sound takes to get here.
pub fn Listener.delay_from(self, source: Point) -> F64 {
  source.distance_to(@point).hypot(@height) / speed_of_sound(@celsius)
}

// Groups the arrivals into chords, in order of count.
pub fn chords_of(arrivals: [Arrival], performers: [Performer]) -> List<Chord> {
  by_count = arrivals.sorted_by(arrival => arrival.note.count)
  var chords = List<Chord>(), start = 0
  while start < by_count.size {
    // An editor's triplets may be rounded differently in each part, and are still one chord.
    count = by_count[start].note.count
    end = by_count.partition_point(arrival => arrival.note.count <= count + rounding)
    chords.push(Chord.new(count, by_count[start..end], performers))
    start = end
  }

  chords
}

fn Chord.new(count: F64, arrivals: [Arrival], performers: [Performer]) -> Chord {
  require not arrivals.is_empty()

  as_heard = arrivals.sorted_by(arrival => arrival.heard)
  first_heard = as_heard[0].heard
  var sections = Map<Text, SectionDelay>()
  for arrival in as_heard {
    section = performers[arrival.note.performer].section
    late = arrival.heard - first_heard
    edit delay = sections.get_or_insert_by(section, () => SectionDelay {
      section,
      earliest: late,
      latest: late,
    })

    delay.latest = late
  }

  Chord {
    count,
    first_heard,
    spread: as_heard[as_heard.size - 1].heard - first_heard,
    sections: sections.values(),
  }
}
