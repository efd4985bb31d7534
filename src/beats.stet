// Works out how far each performer's beat is from the conductor's.

import ./chains { Timekeeper }
import ./cues { Cue, CueSheet }
import ./drill { Drill }
import ./sound { Celsius, Note, delay_between }
import ./units { Count }

// A performer's net lead on the last count that it was needed for.
type Known { count: Count, lead: F64 }

// Returns how many seconds ahead of the conductor each note is played. That's all the leads along
// its chain, less the time that sound takes over each link.
pub fn net_leads(notes: [Note], cues: CueSheet, drill: Drill, celsius: Celsius) -> List<F64> {
  var leads = List.filled(notes.size, 0.0)
  if cues.is_empty { return leads }

  // The notes of one count are taken together, so that no link is measured twice.
  var order = List.filled_by(notes.size, index => index)
  order.sort_with((a, b) => notes[a].count < notes[b].count)

  var known = List<Known?>.filled(drill.band_size(), none)
  for index in order {
    leads[index] = net_lead(notes[index], cues, drill, celsius, edit known)
  }

  leads
}

// Goes up the note's chain to the conductor or to someone who's known, and then works back down.
fn net_lead(
  note: Note,
  cues: CueSheet,
  drill: Drill,
  celsius: Celsius,
  edit known: List<Known?>,
) -> F64 {
  count = note.count
  var chain = List<Cue>(), next = Timekeeper.performer(note.performer), lead = 0.0
  while next is :performer(who) {
    if known[who] is some(found) and found.count == count {
      lead = found.lead
      break
    }

    cue = cues.cue_on(who, count)
    chain.push(cue)
    next = cue.follows
  }

  for cue in reverse chain {
    if cue.follows is :performer(other) {
      (from, to) = (drill.position(other, count), drill.position(cue.performer, count))
      lead -= delay_between(from, to, celsius)
    }

    lead += cue.lead
    known[cue.performer] = Known { count, lead }
  }

  lead
}
