// Works out when notes reach a listener, and how well each chord lands together.

part proofs/sound

import ./allowances { count_rounding }
import ./point { Point }
import ./roster { Performer }
import ./units { Count }

pub type Celsius = F64 where -100.0 <= it <= 100.0
pub type Height = F64 where -10_000.0 <= it <= 10_000.0

// A seat in the stands, or anywhere else.
pub data Listener {
  point: Point,
  // In yards above the instruments.
  height: Height,
  // The air's temperature. Sound is slower on a cold night.
  celsius: Celsius = 20.0,
}

// The start of a note.
pub data Note { performer: Size, count: Count }

// When a note is played and when it's heard, in seconds after count 0. A lead can put either before
// count 0.
pub data Arrival { note: Note, played: F64, heard: F64 }

// How late one section sounds, in seconds after the first of the chord's notes is heard.
pub data SectionDelay { section: Text, earliest: F64, latest: F64 }

// The notes that begin together, as the listener hears them.
pub data Chord {
  count: F64,
  // When the first of them is heard, in seconds after count 0.
  first_heard: F64,
  // The seconds from then until the last of them is heard.
  spread: F64,
  // The sections that play, in the order that they're first heard.
  sections: List<SectionDelay>,
}

const meters_per_yard = 0.9144

// Returns the speed of sound in still, dry air, in yards a second.
fn speed_of_sound(celsius: Celsius) -> F64 {
  331.3 * (1.0 + celsius / 273.15).sqrt() / meters_per_yard
}

// Returns the seconds that a sound takes to get here.
pub fn Listener.delay_from(self, source: Point) -> F64 {
  claim identical(result, travel_time(source, self))

  source.distance_to(@point).hypot(@height) / speed_of_sound(@celsius)
}

// This is kept apart from `delay_from` and its helpers, so that a slip there breaks the proof.
pub spec fn travel_time(source: Point, listener: Listener) -> F64 {
  opaque

  (across, down) = (listener.point.x - source.x, listener.point.y - source.y)
  yards = (across * across + down * down).sqrt().hypot(listener.height)
  yards / (331.3 * (1.0 + listener.celsius / 273.15).sqrt() / 0.9144)
}

// Returns the seconds that a sound takes from one performer to another.
pub fn delay_between(from: Point, to: Point, celsius: Celsius) -> F64 {
  claim identical(result, crossing_time(from, to, celsius))

  from.distance_to(to) / speed_of_sound(celsius)
}

// Like `travel_time`, this is kept apart from the code that it checks.
pub spec fn crossing_time(from: Point, to: Point, celsius: Celsius) -> F64 {
  opaque

  claim not (result < 0.0)

  (across, down) = (to.x - from.x, to.y - from.y)
  yards = (across * across + down * down).sqrt()
  speed = 331.3 * (1.0 + celsius / 273.15).sqrt() / 0.9144
  prove 200.0 <= speed <= 500.0
  prove not (yards < 0.0)
  yards / speed
}

// Groups the arrivals into chords, in order of count.
pub fn chords_of(arrivals: [Arrival], performers: [Performer]) -> List<Chord> {
  claim are_split_at_gaps(result, arrivals)
  claim if are_finite(arrivals) { are_chords_of(result, arrivals, performers) }

  by_count = arrivals.sorted_by(arrival => arrival.note.count)
  var chords = List<Chord>(), start = 0
  while start < by_count.size {
    invariant 0 <= start <= by_count.size and are_split_until(chords, by_count, start)
    invariant if are_finite(by_count) {
      are_exact(chords, count_from(by_count, start), by_count, performers)
    }

    (chord, end) = chord_from(by_count, start, performers)
    proof one_more_chord(chords, chord, by_count, start, end)
    chords.push(chord)
    start = end
  }

  prove every i, chord in chords {
    until = next_count(chords, i, F64.infinity())
    if chord.is_exact(until, by_count, performers) { chord.is_exact(until, arrivals, performers) }
  } by {
    order_is_ignored(chord, next_count(chords, i, F64.infinity()), by_count, arrivals, performers)
  }

  proof all_are_split(chords, by_count, arrivals)
  chords
}

// Returns the chord that begins with the note at `start`, and the index after its last note.
fn chord_from(by_count: [Arrival], start: Size, performers: [Performer]) -> (Chord, Int) {
  proved require start < by_count.size and is_by_count(by_count) and is_gap(by_count, start)

  claim identical(result.0.count, by_count[start].note.count) and is_run(by_count, start, result.1)
  claim if are_finite(by_count) {
    result.0.is_exact(count_from(by_count, result.1), by_count, performers)
  }

  // Each note is measured from the one before, so a third note can't split two that are together.
  var end = start + 1
  while end < by_count.size
      and by_count[end].note.count <= by_count[end - 1].note.count + count_rounding {
    invariant start < end <= by_count.size and every i in start + 1..end { not is_gap(by_count, i) }

    end += 1
  }

  proof gap_parts_notes(by_count, start)
  proof gap_parts_notes(by_count, end)
  (Chord.new(by_count[start].note.count, by_count[start..end], performers), end)
}

fn Chord.new(count: F64, arrivals: [Arrival], performers: [Performer]) -> Chord {
  require not arrivals.is_empty()

  claim identical(result.count, count)
  claim if are_finite(arrivals) {
    (any first in arrivals { result.opens_with(first) })
      and (any last in arrivals { result.closes_with(last) })
      and every arrival in arrivals { result.includes(arrival, performers) }
  }

  as_heard = arrivals.sorted_by(arrival => arrival.heard)
  first_heard = as_heard[0].heard
  prove if are_finite(arrivals) { get_later(as_heard, first_heard) } by {
    lateness_rises(as_heard, first_heard)
  }

  Chord {
    count,
    first_heard,
    spread: as_heard[as_heard.size - 1].heard - first_heard,
    sections: section_delays(as_heard, first_heard, performers),
  }
}

fn section_delays(
  as_heard: [Arrival],
  first_heard: F64,
  performers: [Performer],
) -> List<SectionDelay> {
  claim if get_later(as_heard, first_heard) {
    every arrival in as_heard {
      any delay in result { delay.includes(arrival, first_heard, performers) }
    }
  }

  var sections = Map<Text, SectionDelay>()
  for done, arrival in as_heard {
    invariant every name, delay in sections { delay.section == name }
    invariant if get_later(as_heard, first_heard) {
      every _, delay in sections {
        done > 0 and delay.earliest <= delay.latest <= as_heard[done - 1].heard - first_heard
      }
    }

    invariant if get_later(as_heard, first_heard) {
      every i in 0..done {
        as_heard[i].note.performer < performers.size
          and sections.get(performers[as_heard[i].note.performer].section) is some(delay)
          and delay.includes(as_heard[i], first_heard, performers)
      }
    }

    section = performers[arrival.note.performer].section
    late = arrival.heard - first_heard
    edit delay = sections.get_or_insert_by(section, () => SectionDelay {
      section,
      earliest: late,
      latest: late,
    })

    delay.latest = late
  }

  sections.values()
}

pub spec fn are_finite(arrivals: [Arrival]) -> Bool {
  every arrival in arrivals { arrival.heard.is_finite() }
}

// A chord begins on just those notes that have no other within a thousandth of a count before them.
// The chords are in order, and each note is in just one.
pub spec fn are_split_at_gaps(chords: [Chord], arrivals: [Arrival]) -> Bool {
  are_in_order(chords)
    and (every chord in chords {
      any arrival in arrivals { identical(chord.count, arrival.note.count) }
    })
    and (every arrival in arrivals {
      follows_gap(arrival.note.count, arrivals) == has_chord_on(chords, arrival.note.count)
    })
    and every arrival in arrivals { is_in_just_one(chords, arrival) }
}

spec fn are_in_order(chords: [Chord]) -> Bool {
  every j in 0..chords.size {
    every i in 0..j { chords[i].count < chords[j].count }
  }
}

spec fn follows_gap(count: F64, arrivals: [Arrival]) -> Bool {
  every each in arrivals {
    not (each.note.count < count <= each.note.count + 0.001_000_001)
  }
}

spec fn has_chord_on(chords: [Chord], count: F64) -> Bool {
  any chord in chords { chord.count == count }
}

spec fn is_in_just_one(chords: [Chord], arrival: Arrival) -> Bool {
  opaque

  any own in 0..chords.size {
    every i, chord in chords {
      chord.holds(arrival, next_count(chords, i, F64.infinity())) == (i == own)
    }
  }
}

// A chord's notes are those from its own count until the next chord's.
spec fn Chord.holds(self, arrival: Arrival, until: F64) -> Bool {
  @count <= arrival.note.count < until
}

spec fn next_count(chords: [Chord], index: Int, after_last: F64) -> F64 {
  if 0 <= index < chords.size - 1 { chords[index + 1].count } else { after_last }
}

// Each chord spans all of its notes, and is no wider than they are.
pub spec fn are_chords_of(chords: [Chord], arrivals: [Arrival], performers: [Performer]) -> Bool {
  are_exact(chords, F64.infinity(), arrivals, performers)
}

spec fn are_exact(
  chords: [Chord],
  until: F64,
  arrivals: [Arrival],
  performers: [Performer],
) -> Bool {
  every i, chord in chords {
    chord.is_exact(next_count(chords, i, until), arrivals, performers)
  }
}

spec fn Chord.is_exact(self, until: F64, arrivals: [Arrival], performers: [Performer]) -> Bool {
  opaque

  (any first in arrivals { @holds(first, until) and @opens_with(first) })
    and (any last in arrivals { @holds(last, until) and @closes_with(last) })
    and every arrival in arrivals {
      if @holds(arrival, until) { @includes(arrival, performers) }
    }
}

spec fn Chord.opens_with(self, first: Arrival) -> Bool { identical(first.heard, @first_heard) }

spec fn Chord.closes_with(self, last: Arrival) -> Bool {
  identical(last.heard - @first_heard, @spread)
}

// The note is heard within the chord's spread, and within its own section's delay.
spec fn Chord.includes(self, arrival: Arrival, performers: [Performer]) -> Bool {
  opaque

  @first_heard <= arrival.heard
    and arrival.heard - @first_heard <= @spread
    and any delay in @sections { delay.includes(arrival, @first_heard, performers) }
}

spec fn SectionDelay.includes(
  self,
  arrival: Arrival,
  first_heard: F64,
  performers: [Performer],
) -> Bool {
  arrival.note.performer < performers.size
    and @section == performers[arrival.note.performer].section
    and @earliest <= arrival.heard - first_heard <= @latest
}
