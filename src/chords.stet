// Groups notes into chords, and works out how well each one lands together.

part proofs/chords

import ./allowances { count_rounding }
import ./roster { Performer }
import ./sound { Arrival }
import ./units { Count }

// How late one section sounds, in seconds after the first of the chord's notes is heard.
pub data SectionDelay { section: Text, earliest: F64, latest: F64 }

// The notes that begin together, as the listener hears them.
pub data Chord {
  count: F64,
  // When the first of them is heard, in seconds after count 0.
  first_heard: F64,
  // The seconds from then until the last of them is heard.
  spread: F64,
  // The sections that play, in the order that they're first heard.
  sections: List<SectionDelay>,
}

// Groups the arrivals into chords, in order of count. A note joins the chord of the one just before
// it if it's within a thousandth of a count, and a chord's count is its earliest note's.
pub fn chords_of(arrivals: [Arrival], performers: [Performer]) -> List<Chord> {
  claim are_split_at_gaps(result, arrivals)
  claim if are_finite(arrivals) { span_their_notes(result, arrivals, performers) }

  by_count = arrivals.sorted_by(arrival => arrival.note.count)
  var chords = List<Chord>(), start = 0
  while start < by_count.size {
    invariant 0 <= start <= by_count.size and are_split_until(chords, by_count, start)
    invariant if are_finite(by_count) {
      are_exact(chords, count_from(by_count, start), by_count, performers)
    }

    (chord, end) = chord_from(by_count, start, performers)
    proof one_more_chord(chords, chord, by_count, start, end)
    chords.push(chord)
    start = end
  }

  prove every i, chord in chords {
    until = next_count(chords, i, F64.infinity())
    if chord.is_exact(until, by_count, performers) { chord.is_exact(until, arrivals, performers) }
  } by {
    order_is_ignored(chord, next_count(chords, i, F64.infinity()), by_count, arrivals, performers)
  }

  proof all_are_split(chords, by_count, arrivals)
  chords
}

// Returns the chord that begins with the note at `start`, and the index after its last note.
fn chord_from(by_count: [Arrival], start: Size, performers: [Performer]) -> (Chord, Int) {
  proved require start < by_count.size and are_sorted_by_count(by_count) and is_gap(by_count, start)

  claim identical(result.0.count, by_count[start].note.count) and is_run(by_count, start, result.1)
  claim if are_finite(by_count) {
    result.0.is_exact(count_from(by_count, result.1), by_count, performers)
  }

  // Each note is measured from the one before, so a third note can't split two that are together.
  var end = start + 1
  while end < by_count.size
      and by_count[end].note.count <= by_count[end - 1].note.count + count_rounding {
    invariant start < end <= by_count.size and every i in start + 1..end { not is_gap(by_count, i) }

    end += 1
  }

  proof gap_parts_notes(by_count, start)
  proof gap_parts_notes(by_count, end)
  (Chord.new(by_count[start].note.count, by_count[start..end], performers), end)
}

fn Chord.new(count: F64, arrivals: [Arrival], performers: [Performer]) -> Chord {
  require not arrivals.is_empty()

  claim identical(result.count, count)
  claim if are_finite(arrivals) {
    (any first in arrivals { result.opens_with(first) })
      and (any last in arrivals { result.closes_with(last) })
      and every arrival in arrivals { result.includes(arrival, performers) }
  }

  as_heard = arrivals.sorted_by(arrival => arrival.heard)
  first_heard = as_heard[0].heard
  prove if are_finite(arrivals) { get_later(as_heard, first_heard) } by {
    lateness_rises(as_heard, first_heard)
  }

  Chord {
    count,
    first_heard,
    spread: as_heard[as_heard.size - 1].heard - first_heard,
    sections: section_delays(as_heard, first_heard, performers),
  }
}

fn section_delays(
  as_heard: [Arrival],
  first_heard: F64,
  performers: [Performer],
) -> List<SectionDelay> {
  claim if get_later(as_heard, first_heard) {
    every arrival in as_heard {
      any delay in result { delay.includes(arrival, first_heard, performers) }
    }
  }

  var sections = Map<Text, SectionDelay>()
  for done, arrival in as_heard {
    invariant every name, delay in sections { delay.section == name }
    invariant if get_later(as_heard, first_heard) {
      every _, delay in sections {
        done > 0 and delay.earliest <= delay.latest <= as_heard[done - 1].heard - first_heard
      }
    }

    invariant if get_later(as_heard, first_heard) {
      every i in 0..done {
        as_heard[i].note.performer < performers.size
          and sections.get(performers[as_heard[i].note.performer].section) is some(delay)
          and delay.includes(as_heard[i], first_heard, performers)
      }
    }

    section = performers[arrival.note.performer].section
    late = arrival.heard - first_heard
    edit delay = sections.get_or_insert_by(section, () => SectionDelay {
      section,
      earliest: late,
      latest: late,
    })

    delay.latest = late
  }

  sections.values()
}

pub spec fn are_finite(arrivals: [Arrival]) -> Bool {
  every arrival in arrivals { arrival.heard.is_finite() }
}

// A chord begins on just those notes that have no other within a thousandth of a count before them.
// The chords are in order, and each note is in just one.
pub spec fn are_split_at_gaps(chords: [Chord], arrivals: [Arrival]) -> Bool {
  are_counts_rising(chords)
    and (every chord in chords {
      any arrival in arrivals { identical(chord.count, arrival.note.count) }
    })
    and (every arrival in arrivals {
      follows_gap(arrival.note.count, arrivals) == has_chord_on(chords, arrival.note.count)
    })
    and every arrival in arrivals { is_in_just_one(chords, arrival) }
}

spec fn are_counts_rising(chords: [Chord]) -> Bool {
  every j in 0..chords.size {
    every i in 0..j { chords[i].count < chords[j].count }
  }
}

spec fn follows_gap(count: F64, arrivals: [Arrival]) -> Bool {
  every each in arrivals {
    not (each.note.count < count <= each.note.count + 0.001_000_001)
  }
}

spec fn has_chord_on(chords: [Chord], count: F64) -> Bool {
  any chord in chords { chord.count == count }
}

spec fn is_in_just_one(chords: [Chord], arrival: Arrival) -> Bool {
  opaque

  any own in 0..chords.size {
    every i, chord in chords {
      chord.holds(arrival, next_count(chords, i, F64.infinity())) == (i == own)
    }
  }
}

// A chord's notes are those from its own count until the next chord's.
spec fn Chord.holds(self, arrival: Arrival, until: F64) -> Bool {
  @count <= arrival.note.count < until
}

spec fn next_count(chords: [Chord], index: Int, after_last: F64) -> F64 {
  if 0 <= index < chords.size - 1 { chords[index + 1].count } else { after_last }
}

// Each chord spans all of its notes, and is no wider than they are. Which notes those are is for
// `are_split_at_gaps` to say.
pub spec fn span_their_notes(
  chords: [Chord],
  arrivals: [Arrival],
  performers: [Performer],
) -> Bool {
  are_exact(chords, F64.infinity(), arrivals, performers)
}

spec fn are_exact(
  chords: [Chord],
  until: F64,
  arrivals: [Arrival],
  performers: [Performer],
) -> Bool {
  every i, chord in chords {
    chord.is_exact(next_count(chords, i, until), arrivals, performers)
  }
}

spec fn Chord.is_exact(self, until: F64, arrivals: [Arrival], performers: [Performer]) -> Bool {
  opaque

  (any first in arrivals { @holds(first, until) and @opens_with(first) })
    and (any last in arrivals { @holds(last, until) and @closes_with(last) })
    and every arrival in arrivals {
      if @holds(arrival, until) { @includes(arrival, performers) }
    }
}

spec fn Chord.opens_with(self, first: Arrival) -> Bool { identical(first.heard, @first_heard) }

spec fn Chord.closes_with(self, last: Arrival) -> Bool {
  identical(last.heard - @first_heard, @spread)
}

// The note is heard within the chord's spread, and within its own section's delay.
spec fn Chord.includes(self, arrival: Arrival, performers: [Performer]) -> Bool {
  opaque

  @first_heard <= arrival.heard
    and arrival.heard - @first_heard <= @spread
    and any delay in @sections { delay.includes(arrival, @first_heard, performers) }
}

spec fn SectionDelay.includes(
  self,
  arrival: Arrival,
  first_heard: F64,
  performers: [Performer],
) -> Bool {
  arrival.note.performer < performers.size
    and @section == performers[arrival.note.performer].section
    and @earliest <= arrival.heard - first_heard <= @latest
}
