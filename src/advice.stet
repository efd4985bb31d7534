// Works out how much earlier each section should play to be heard with an anchor.

part proofs/advice

import ./allowances { count_rounding }
import ./playing { Playing }
import ./roster { Performer }
import ./sound { Arrival, Listener, Note }
import ./units { Count }

// How late one section's notes are heard, in seconds after the anchor's beat would be. A figure
// that's negative is early.
pub data Advice {
  section: Text,
  least: F64,
  greatest: F64,
  // The midpoint of those two: how much earlier than now the section should play.
  earlier_by: F64,
}

// Returns the notes from `first` to `last`, apart from the anchor's own.
pub fn considered(notes: [Note], first: Count, last: Count, anchor: Size) -> List<Note> {
  claim identical(result[..], notes.filter(note => is_considered(note, first, last, anchor))[..])

  notes.filter(
    note => note.performer != anchor
      and first - count_rounding <= note.count <= last + count_rounding
  )
}

// Returns the advice for each section that has notes in `passage`, over all of the seats.
pub fn advise(
  passage: [Note],
  seats: [Listener],
  anchor: Size,
  performers: [Performer],
  playing: Playing,
) -> List<Advice> {
  claim is_in_band_order(result, performers)

  beats = passage.map(note => Note { ..note, performer: anchor })
  var ranges = Ranges()
  for done, seat in seats {
    invariant every i in 0..done {
      every note in passage {
        spans(ranges, performers[note.performer].section, playing.lateness(note, seats[i], anchor))
      }
    }

    invariant every section: Text {
      every late: F64 {
        if ends_on(ranges, section, late) {
          any each in seats {
            any note in passage {
              performers[note.performer].section == section
                and identical(playing.lateness(note, each, anchor), late)
            }
          }
        }
      }
    }

    (heard, due) = (playing.arrivals(passage, seat), playing.arrivals(beats, seat))
    prove every i, note in passage {
      identical(heard[i].heard - due[i].heard, playing.lateness(note, seat, anchor))
    }

    widen(edit ranges, heard, due, performers)
  }

  prove every section, range in ranges {
    ends_on(ranges, section, range.least) and ends_on(ranges, section, range.greatest)
  }

  in_band_order(ranges, performers)
}

// The least and greatest lateness that a section has had so far.
type SectionRange { least: F64, greatest: F64 }
type Ranges = Map<Text, SectionRange>

// Takes in the notes as one seat hears them. `beats` has the anchor's beat for each of them.
fn widen(edit ranges: Ranges, arrivals: [Arrival], beats: [Arrival], performers: [Performer]) {
  claim is_widened(old ranges, ranges, arrivals, beats, performers, arrivals.size)

  for i, arrival in arrivals {
    invariant is_widened(old ranges, ranges, arrivals, beats, performers, i)

    take_in(edit ranges, performers[arrival.note.performer].section, arrival.heard - beats[i].heard)
  }
}

fn take_in(edit ranges: Ranges, section: Text, late: F64) {
  claim spans(ranges, section, late) and keeps_all(old ranges, ranges)
  claim every name: Text {
    every end: F64 {
      if ends_on(ranges, name, end) {
        ends_on(old ranges, name, end) or (name == section and identical(end, late))
      }
    }
  }

  edit range = ranges.get_or_insert(section, SectionRange { least: late, greatest: late })
  if late < range.least { range.least = late }
  if late > range.greatest { range.greatest = late }
}

// Returns the advice for each section that has a range, in the order of their first performers.
fn in_band_order(take ranges: Ranges, performers: [Performer]) -> List<Advice> {
  claim lists_ranges(result, old ranges, performers) and is_in_band_order(result, performers)

  var advice = List<Advice>()
  for done, performer in performers {
    invariant lists_ranges(advice, old ranges, performers[..done])
      and is_in_band_order(advice, performers)
    invariant every each in advice { first_of(each.section, performers) < done }
    invariant every name: Text {
      if any i in 0..done { performers[i].section == name } {
        not ranges.has(name)
      } else {
        identical(ranges.get(name), (old ranges).get(name))
      }
    }

    section = performer.section
    SectionRange { least, greatest } = ranges.swap_remove(section) else continue
    advice.push(Advice { section, least, greatest, earlier_by: (least + greatest) / 2.0 })
  }

  advice
}

pub spec fn is_considered(note: Note, first: F64, last: F64, anchor: Size) -> Bool {
  note.performer != anchor and first - 0.001_000_001 <= note.count <= last + 0.001_000_001
}

// No section is listed twice, or before one whose first performer is earlier in the band.
pub spec fn is_in_band_order(advice: [Advice], performers: [Performer]) -> Bool {
  every i in 1..advice.size {
    first_of(advice[i - 1].section, performers) < first_of(advice[i].section, performers)
  }
}

spec fn first_of(section: Text, performers: [Performer]) -> Int {
  performers.find_where(each => each.section == section) else performers.size
}
