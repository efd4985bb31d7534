// What the proofs about chords need to know of sorted notes.

part of sound

spec fn is_by_count(arrivals: [Arrival]) -> Bool {
  every j in 0..arrivals.size {
    every i in 0..j { arrivals[i].note.count <= arrivals[j].note.count }
  }
}

// The chords so far have used up just the notes before `end`.
spec fn ends_at(chords: [Chord], by_count: [Arrival], end: Int) -> Bool {
  last = chords.last() else return end == 0
  0.0 <= last.count <= 1e6
    and every i, each in by_count { (i < end) == (each.note.count <= last.count + 1e-6) }
}

proof fn order_is_ignored(chord: Chord, a: [Arrival], b: [Arrival], performers: [Performer]) {
  require is_permutation(a, b), chord.is_exact(a, performers)

  claim chord.is_exact(b, performers)
}

spec fn is_in_order(arrivals: [Arrival]) -> Bool {
  every j in 0..arrivals.size {
    every i in 0..j + 1 { arrivals[i].heard <= arrivals[j].heard }
  }
}

spec fn get_later(arrivals: [Arrival], first_heard: F64) -> Bool {
  every j in 0..arrivals.size {
    every i in 0..j + 1 {
      arrivals[i].heard - first_heard <= arrivals[j].heard - first_heard
    }
  }
}

proof fn lateness_rises(arrivals: [Arrival], first_heard: F64) {
  require are_finite(arrivals), is_in_order(arrivals), first_heard.is_finite()

  claim get_later(arrivals, first_heard)
}
