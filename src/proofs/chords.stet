// What the proofs about chords need to know of sorted notes.

part of chords

spec fn are_sorted_by_count(arrivals: [Arrival]) -> Bool {
  every j in 0..arrivals.size {
    every i in 0..j { arrivals[i].note.count <= arrivals[j].note.count }
  }
}

// The note at `index` doesn't join the one before it. Both ends of the list count as gaps.
spec fn is_gap(by_count: [Arrival], index: Int) -> Bool {
  if 0 < index < by_count.size {
    by_count[index - 1].note.count + 0.001_000_001 < by_count[index].note.count
  }
}

// The first gap after `start` is at `end`.
spec fn is_run(by_count: [Arrival], start: Int, end: Int) -> Bool {
  0 <= start < end <= by_count.size
    and is_gap(by_count, end)
    and every i in start + 1..end { not is_gap(by_count, i) }
}

spec fn count_from(by_count: [Arrival], index: Int) -> F64 {
  if 0 <= index < by_count.size { by_count[index].note.count } else { F64.infinity() }
}

// The chords so far begin at just the gaps before `end`.
spec fn are_split_until(chords: [Chord], by_count: [Arrival], end: Int) -> Bool {
  is_gap(by_count, end)
    and are_counts_rising(chords)
    and (every chord in chords { chord.count < count_from(by_count, end) })
    and (every chord in chords {
      any i in 0..end {
        is_gap(by_count, i) and identical(chord.count, count_from(by_count, i))
      }
    })
    and every i in 0..end {
      if is_gap(by_count, i) { has_chord_on(chords, count_from(by_count, i)) }
    }
}

pub proof fn gap_is_wide(chords: [Chord], arrivals: [Arrival], begins: F64, a: Count, b: Count) {
  require are_split_at_gaps(chords, arrivals), has_chord_on(chords, begins)
  require any each in arrivals { identical(each.note.count, a) }

  claim if a < begins <= b { b - a > 0.001 + 2e-10 }

  prove follows_gap(begins, arrivals)
  prove if a < begins <= b { a + 0.001_000_001 < b }
}

proof fn gap_parts_notes(by_count: [Arrival], index: Int) {
  require are_sorted_by_count(by_count), 0 <= index <= by_count.size, is_gap(by_count, index)

  claim every i, each in by_count {
    (i < index) == (each.note.count < count_from(by_count, index))
  }

  claim follows_gap(count_from(by_count, index), by_count)
}

proof fn one_more_chord(chords: [Chord], chord: Chord, by_count: [Arrival], start: Int, end: Int) {
  require are_sorted_by_count(by_count), are_split_until(chords, by_count, start)
  require is_run(by_count, start, end), identical(chord.count, by_count[start].note.count)

  claim are_split_until(chords + [chord], by_count, end)

  gap_parts_notes(by_count, end)
}

// Several notes may share a count, and the gap is then before the first of them.
proof fn gap_has_chord(chords: [Chord], by_count: [Arrival], index: Int) {
  require are_sorted_by_count(by_count), are_split_until(chords, by_count, by_count.size)
  require 0 <= index < by_count.size, follows_gap(by_count[index].note.count, by_count)

  decreases index

  claim has_chord_on(chords, by_count[index].note.count)

  if not is_gap(by_count, index) { gap_has_chord(chords, by_count, index - 1) }
}

proof fn note_has_one_chord(chords: [Chord], arrival: Arrival, from: Int) {
  require are_counts_rising(chords),
    0 <= from < chords.size,
    chords[from].count <= arrival.note.count

  decreases chords.size - from

  claim is_in_just_one(chords, arrival)

  if chords[from].holds(arrival, next_count(chords, from, F64.infinity())) {
    prove every i, chord in chords {
      chord.holds(arrival, next_count(chords, i, F64.infinity())) == (i == from)
    }
  } else {
    note_has_one_chord(chords, arrival, from + 1)
  }
}

proof fn all_are_split(chords: [Chord], by_count: [Arrival], arrivals: [Arrival]) {
  require are_sorted_by_count(by_count), is_permutation(by_count, arrivals)
  require are_split_until(chords, by_count, by_count.size)

  claim are_split_at_gaps(chords, arrivals)

  prove every i, each in by_count {
    if is_gap(by_count, i) { follows_gap(each.note.count, by_count) }
  }

  prove every i, each in by_count {
    if follows_gap(each.note.count, by_count) { has_chord_on(chords, each.note.count) }
  } by {
    gap_has_chord(chords, by_count, i)
  }

  prove every each in by_count { is_in_just_one(chords, each) } by {
    prove has_chord_on(chords, count_from(by_count, 0))
    note_has_one_chord(chords, each, 0)
  }
}

proof fn order_is_ignored(
  chord: Chord,
  until: F64,
  a: [Arrival],
  b: [Arrival],
  performers: [Performer],
) {
  require is_permutation(a, b)

  claim if chord.is_exact(until, a, performers) { chord.is_exact(until, b, performers) }
}

spec fn are_sorted_as_heard(arrivals: [Arrival]) -> Bool {
  every j in 0..arrivals.size {
    every i in 0..j + 1 { arrivals[i].heard <= arrivals[j].heard }
  }
}

spec fn get_later(arrivals: [Arrival], first_heard: F64) -> Bool {
  every j in 0..arrivals.size {
    every i in 0..j + 1 {
      arrivals[i].heard - first_heard <= arrivals[j].heard - first_heard
    }
  }
}

proof fn lateness_rises(arrivals: [Arrival], first_heard: F64) {
  require are_finite(arrivals), are_sorted_as_heard(arrivals), first_heard.is_finite()

  claim get_later(arrivals, first_heard)
}
