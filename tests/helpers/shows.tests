// Small shows that the tests of several subjects use.

import /band { Show }
import /src/cues { Cue }
import /src/formations { Formation }
import /src/roster { Performer }
import /src/route { Route }
import /src/sound { Note }
import /src/tempo { TempoChange }
import /src/trouble { Tolerances }
import /src/units { WholeCount }
import ./sketch { formation, player, seat, steady, waiting }

// Everyone plays the trumpet, in one section.
pub fn trumpets(formations: [Formation], tempos: [TempoChange] = steady) -> Show {
  Show.new(List.filled(formations[0].spots.size, player(:trumpet)), formations, tempos)
}

// Trumpets who make a single move. Each wait is a performer and their counts.
pub fn one_move(
  from: [(F64, F64)],
  to: [(F64, F64)],
  routes: [Route] = [],
  counts: WholeCount = 16,
  waits: [(Size, Int)] = [],
) -> Show {
  trumpets([formation(0, from), waiting(formation(counts, to, routes), waits)])
}

// Performer 1 is forty yards behind the other two.
pub fn three_trumpets() -> Show {
  trumpets([formation(0, [(0.0, 10.0), (0.0, 50.0), (2.0, 10.0)])])
}

// The trumpets start fifty yards behind the pit, and are `depth` behind it from count 16.
pub fn trio(cues: [Cue], depth: F64 = 50.0, tempos: [TempoChange] = steady) -> Show {
  performers = [
    Performer { section: "drums", instrument: :snare },
    Performer { section: "trumpets", instrument: :trumpet },
    Performer { section: "pit", instrument: :front_ensemble },
  ]

  formations = [
    formation(0, [(0.0, 10.0), (0.0, 50.0), (0.0, 0.0)]),
    formation(16, [(0.0, 10.0), (0.0, depth), (0.0, 0.0)]),
  ]

  Show.new(performers, formations, tempos).with_cues(cues)
}

// Returns the counts that are troublesome from the usual seat, with the default tolerances.
pub fn troublesome(show: Show, notes: [Note] = []) -> List<Int> {
  show.troublesome_counts(notes, seat, Tolerances {}).map(entry => entry.count)
}
