// Works out when notes reach a listener, and how well each chord lands together.

part proofs/sound

import ./point { Point }
import ./roster { Performer }
import ./units { Count, rounding }

pub type Celsius = F64 where -100.0 <= it <= 100.0
pub type Height = F64 where -10_000.0 <= it <= 10_000.0

// A seat in the stands, or anywhere else.
pub data Listener {
  point: Point,
  // In yards above the instruments.
  height: Height,
  // The air's temperature. Sound is slower on a cold night.
  celsius: Celsius = 20.0,
}

// The start of a note.
pub data Note { performer: Size, count: Count }

// When a note is played and when it's heard, in seconds after count 0. A lead can put either before
// count 0.
pub data Arrival { note: Note, played: F64, heard: F64 }

// How late one section sounds, in seconds after the first of the chord's notes is heard.
pub data SectionDelay { section: Text, earliest: F64, latest: F64 }

// The notes that begin together, as the listener hears them.
pub data Chord {
  count: F64,
  // When the first of them is heard, in seconds after count 0.
  first_heard: F64,
  // The seconds from then until the last of them is heard.
  spread: F64,
  // The sections that play, in the order that they're first heard.
  sections: List<SectionDelay>,
}

const meters_per_yard = 0.9144

// Returns the speed of sound in still, dry air, in yards a second.
fn speed_of_sound(celsius: Celsius) -> F64 {
  331.3 * (1.0 + celsius / 273.15).sqrt() / meters_per_yard
}

// Returns the seconds that a sound takes to get here.
pub fn Listener.delay_from(self, source: Point) -> F64 {
  claim identical(result, travel_time(source, self))

  source.distance_to(@point).hypot(@height) / speed_of_sound(@celsius)
}

// This is kept apart from `delay_from` and its helpers, so that a slip there breaks the proof.
pub spec fn travel_time(source: Point, listener: Listener) -> F64 {
  opaque

  (across, down) = (listener.point.x - source.x, listener.point.y - source.y)
  yards = (across * across + down * down).sqrt().hypot(listener.height)
  yards / (331.3 * (1.0 + listener.celsius / 273.15).sqrt() / 0.9144)
}

// Returns the seconds that a sound takes from one performer to another.
pub fn delay_between(from: Point, to: Point, celsius: Celsius) -> F64 {
  claim identical(result, crossing_time(from, to, celsius))

  from.distance_to(to) / speed_of_sound(celsius)
}

// Like `travel_time`, this is kept apart from the code that it checks.
pub spec fn crossing_time(from: Point, to: Point, celsius: Celsius) -> F64 {
  opaque

  claim not (result < 0.0)

  (across, down) = (to.x - from.x, to.y - from.y)
  yards = (across * across + down * down).sqrt()
  speed = 331.3 * (1.0 + celsius / 273.15).sqrt() / 0.9144
  prove 200.0 <= speed <= 500.0
  prove not (yards < 0.0)
  yards / speed
}

// Groups the arrivals into chords, in order of count.
pub fn chords_of(arrivals: [Arrival], performers: [Performer]) -> List<Chord> {
  claim if are_finite(arrivals) { are_chords_of(result, arrivals, performers) }

  by_count = arrivals.sorted_by(arrival => arrival.note.count)
  var chords = List<Chord>(), start = 0
  while start < by_count.size {
    invariant 0 <= start <= by_count.size
      and ends_at(chords, by_count, start)
      and are_spaced(chords)
    invariant if are_finite(by_count) {
      every i in 0..start { chords.any(chord => chord.includes(by_count[i], performers)) }
    }

    invariant if are_finite(by_count) { chords.all(chord => chord.is_exact(by_count, performers)) }

    (chord, end) = chord_from(by_count, start, performers)
    chords.push(chord)
    start = end
  }

  prove every chord in chords {
    if chord.is_exact(by_count, performers) { chord.is_exact(arrivals, performers) }
  } by {
    order_is_ignored(chord, by_count, arrivals, performers)
  }

  chords
}

// Returns the chord that begins with the note at `start`, and the index after its last note.
fn chord_from(by_count: [Arrival], start: Size, performers: [Performer]) -> (Chord, Int) {
  proved require start < by_count.size and is_by_count(by_count)
  proved require every i in 0..start { by_count[i].note.count < by_count[start].note.count }

  claim start < result.1 <= by_count.size and identical(result.0.count, by_count[start].note.count)
  claim every i, each in by_count { (i < result.1) == (each.note.count <= result.0.count + 1e-6) }
  claim if are_finite(by_count) {
    result.0.is_exact(by_count, performers)
      and every i in start..result.1 { result.0.includes(by_count[i], performers) }
  }

  // An editor's triplets may be rounded differently in each part, and are still one chord.
  count = by_count[start].note.count
  end = by_count.partition_point(arrival => arrival.note.count <= count + rounding)
  chord = Chord.new(count, by_count[start..end], performers)

  (chord, end)
}

fn Chord.new(count: F64, arrivals: [Arrival], performers: [Performer]) -> Chord {
  require not arrivals.is_empty()

  claim identical(result.count, count)
  claim if are_finite(arrivals) and every arrival in arrivals { begins_on(arrival, count) } {
    result.is_tight(arrivals) and every arrival in arrivals { result.includes(arrival, performers) }
  }

  as_heard = arrivals.sorted_by(arrival => arrival.heard)
  first_heard = as_heard[0].heard
  prove if are_finite(arrivals) { get_later(as_heard, first_heard) } by {
    lateness_rises(as_heard, first_heard)
  }

  Chord {
    count,
    first_heard,
    spread: as_heard[as_heard.size - 1].heard - first_heard,
    sections: section_delays(as_heard, first_heard, performers),
  }
}

fn section_delays(
  as_heard: [Arrival],
  first_heard: F64,
  performers: [Performer],
) -> List<SectionDelay> {
  claim if get_later(as_heard, first_heard) {
    every arrival in as_heard {
      any delay in result { delay.includes(arrival, first_heard, performers) }
    }
  }

  var sections = Map<Text, SectionDelay>()
  for done, arrival in as_heard {
    invariant every name, delay in sections { delay.section == name }
    invariant if get_later(as_heard, first_heard) {
      every _, delay in sections {
        done > 0 and delay.earliest <= delay.latest <= as_heard[done - 1].heard - first_heard
      }
    }

    invariant if get_later(as_heard, first_heard) {
      every i in 0..done {
        as_heard[i].note.performer < performers.size
          and sections.get(performers[as_heard[i].note.performer].section) is some(delay)
          and delay.includes(as_heard[i], first_heard, performers)
      }
    }

    section = performers[arrival.note.performer].section
    late = arrival.heard - first_heard
    edit delay = sections.get_or_insert_by(section, () => SectionDelay {
      section,
      earliest: late,
      latest: late,
    })

    delay.latest = late
  }

  sections.values()
}

pub spec fn are_finite(arrivals: [Arrival]) -> Bool {
  every arrival in arrivals { arrival.heard.is_finite() }
}

// Every note is in a chord. A chord has all the notes that begin with it, and is no wider than they
// are. The chords are in order, with none repeated.
pub spec fn are_chords_of(chords: [Chord], arrivals: [Arrival], performers: [Performer]) -> Bool {
  arrivals.all(arrival => chords.any(chord => chord.includes(arrival, performers)))
    and chords.all(chord => chord.is_exact(arrivals, performers))
    and are_spaced(chords)
}

spec fn are_spaced(chords: [Chord]) -> Bool {
  every i in 1..chords.size { chords[i - 1].count + 1e-6 < chords[i].count }
}

spec fn Chord.is_exact(self, arrivals: [Arrival], performers: [Performer]) -> Bool {
  opaque

  @is_tight(arrivals) and every arrival in arrivals {
    if begins_on(arrival, @count) { @includes(arrival, performers) }
  }
}

spec fn begins_on(arrival: Arrival, count: F64) -> Bool {
  count <= arrival.note.count <= count + 1e-6
}

// The note begins with the chord, and is heard within its spread and its own section's delay.
spec fn Chord.includes(self, arrival: Arrival, performers: [Performer]) -> Bool {
  opaque

  begins_on(arrival, @count)
    and @first_heard <= arrival.heard
    and arrival.heard - @first_heard <= @spread
    and any delay in @sections { delay.includes(arrival, @first_heard, performers) }
}

spec fn SectionDelay.includes(
  self,
  arrival: Arrival,
  first_heard: F64,
  performers: [Performer],
) -> Bool {
  arrival.note.performer < performers.size
    and @section == performers[arrival.note.performer].section
    and @earliest <= arrival.heard - first_heard <= @latest
}

// Notes of this chord are heard at both ends of its spread.
spec fn Chord.is_tight(self, arrivals: [Arrival]) -> Bool {
  (any first in arrivals {
    begins_on(first, @count) and identical(first.heard, @first_heard)
  })
    and any last in arrivals {
      begins_on(last, @count) and identical(last.heard - @first_heard, @spread)
    }
}
