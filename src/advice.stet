// Works out how much earlier each section should play to be heard with an anchor.

import ./roster { Performer }
import ./sound { Arrival, Note }
import ./units { Count, rounding }

// How late one section's notes are heard, in seconds after the anchor's beat would be. A figure
// that's negative is early.
pub data Advice {
  section: Text,
  least: F64,
  greatest: F64,
  // The midpoint of those two: how much earlier than now the section should play.
  earlier_by: F64,
}

// Returns the notes from `first` to `last`, apart from the anchor's own.
pub fn considered(notes: [Note], first: Count, last: Count, anchor: Size) -> List<Note> {
  notes.filter(
    note => note.performer != anchor and first - rounding <= note.count <= last + rounding
  )
}

// The least and greatest lateness that each section has had so far.
pub type Ranges = Map<Text, (F64, F64)>

// Takes in the notes as one seat hears them. `beats` has the anchor's beat for each of them.
pub fn widen(edit ranges: Ranges, arrivals: [Arrival], beats: [Arrival], performers: [Performer]) {
  for i, arrival in arrivals {
    late = arrival.heard - beats[i].heard
    edit range = ranges.get_or_insert(performers[arrival.note.performer].section, (late, late))
    if late < range.0 { range.0 = late }
    if late > range.1 { range.1 = late }
  }
}

// Returns the advice for each section that has a range, in the order of their first performers.
pub fn in_band_order(take ranges: Ranges, performers: [Performer]) -> List<Advice> {
  var advice = List<Advice>()
  for performer in performers {
    section = performer.section
    (least, greatest) = ranges.swap_remove(section) else continue
    advice.push(Advice { section, least, greatest, earlier_by: (least + greatest) / 2.0 })
  }

  advice
}
