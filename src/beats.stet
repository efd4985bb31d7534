// Works out how far each performer's beat is from the conductor's.

part proofs/beats

import ./chains { Timekeeper, leads_back }
import ./cues { Cue, CueSheet, cued_count, timekeepers, timing }
import ./drill { Drill }
import ./sound { Celsius, Note, crossing_time, delay_between }
import ./units { Count }

// How far a performer's beat is ahead of the conductor's.
pub spec fn ahead_by(
  who: Size,
  count: Count,
  cues: CueSheet,
  drill: Drill,
  celsius: Celsius,
) -> F64 {
  relayed(who, count, cues.given, drill, celsius, cues.band_size())
}

// `links` only ends the recursion. A sheet's chains are never longer than its band.
spec fn relayed(
  who: Size,
  count: Count,
  cues: [Cue],
  drill: Drill,
  celsius: Celsius,
  links: Int,
) -> F64 {
  decreases links

  (follows, lead) = timing(cues, who, cued_count(count))
  taken = if follows is :performer(other) and links > 0 {
    relayed(other, count, cues, drill, celsius, links - 1)
      - link_time(other, who, count, drill, celsius)
  } else {
    0.0
  }

  taken + lead
}

spec fn link_time(from: Size, to: Size, count: Count, drill: Drill, celsius: Celsius) -> F64 {
  opaque

  if max(from, to) >= drill.band_size() { return F64.nan() }

  // `position` isn't proved to return, and a recursive spec needs a value either way.
  if not (drill.position(from, count) returns _ and drill.position(to, count) returns _) {
    return F64.nan()
  }

  crossing_time(drill.position(from, count), drill.position(to, count), celsius)
}

// Nobody plays ahead of the one they follow unless they have a lead.
pub proof fn listening_is_never_early(
  who: Size,
  other: Size,
  count: Count,
  cues: CueSheet,
  drill: Drill,
  celsius: Celsius,
) {
  require who < cues.band_size()
  require timing(cues.given, who, cued_count(count)) == (Timekeeper.performer(other), 0.0)

  claim not (ahead_by(who, count, cues, drill, celsius)
    > ahead_by(other, count, cues, drill, celsius))

  (follows, lead) = timing(cues.given, who, cued_count(count))
  one_more_link(Cue { performer: who, count: 0, follows, lead }, count, cues, drill, celsius)
  delay_is_no_gain(
    ahead_by(other, count, cues, drill, celsius),
    link_time(other, who, count, drill, celsius),
    lead,
  )
}

// A performer's net lead on the last count that it was needed for.
type Known { count: Count, lead: F64 }

// Returns how many seconds ahead of the conductor each note is played. That's all the leads along
// its chain, less the time that sound takes over each link.
pub fn net_leads(notes: [Note], cues: CueSheet, drill: Drill, celsius: Celsius) -> List<F64> {
  claim result.size == notes.size
  claim every i, note in notes {
    identical(result[i], ahead_by(note.performer, note.count, cues, drill, celsius))
  }

  claim if cues.is_empty {
    every lead in result { identical(lead, 0.0) }
  }

  var leads = List.filled(notes.size, 0.0)
  if cues.is_empty {
    prove every note in notes {
      identical(ahead_by(note.performer, note.count, cues, drill, celsius), 0.0)
    } by {
      no_cue_no_lead(note.performer, note.count, cues, drill, celsius)
    }

    return leads
  }

  // The notes of one count are taken together, so that no link is measured twice.
  var order = List.filled_by(notes.size, index => index)
  order.sort_with((a, b) => notes[a].count < notes[b].count)

  var known = List<Known?>.filled(drill.band_size(), none)
  for done, index in order {
    invariant every i in order[..done] {
      identical(leads[i], ahead_by(notes[i].performer, notes[i].count, cues, drill, celsius))
    }

    leads[index] = net_lead(notes[index], cues, drill, celsius, edit known)
  }

  leads
}

// Goes up the note's chain to the conductor or to someone who's known, and then works back down.
fn net_lead(
  note: Note,
  cues: CueSheet,
  drill: Drill,
  celsius: Celsius,
  edit known: List<Known?>,
) -> F64 {
  proved require are_right(known, cues, drill, celsius)

  claim are_right(known, cues, drill, celsius)
  claim identical(result, ahead_by(note.performer, note.count, cues, drill, celsius))

  count = note.count
  var chain = List<Cue>(), next = Timekeeper.performer(note.performer), lead = 0.0
  while next is :performer(who) {
    invariant is_chain(chain, next, note, cues) and identical(lead, 0.0)

    // Bits are compared since 0 and -0 are equal, but aren't the same count to the proof.
    if known[who] is some(found) and found.count.bits() == count.bits() {
      lead = found.lead
      break
    }

    cue = cues.cue_on(who, count)
    chain.push(cue)
    next = cue.follows
  }

  for at, cue in reverse chain {
    invariant identical(lead, lead_of(end_of(chain, at, note), count, cues, drill, celsius))

    proof one_more_link(cue, count, cues, drill, celsius)
    if cue.follows is :performer(other) {
      (from, to) = (drill.position(other, count), drill.position(cue.performer, count))
      lead -= delay_between(from, to, celsius)
    }

    lead += cue.lead
    known[cue.performer] = Known { count, lead }
  }

  lead
}
