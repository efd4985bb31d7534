// Shows that working down a chain, from the leads that are known, gives each performer's beat.

part of beats

spec fn are_right(known: [Known?], cues: CueSheet, drill: Drill, celsius: Celsius) -> Bool {
  every who: Size {
    if who < known.size and known[who] is some(found) {
      identical(found.lead, ahead_by(who, found.count, cues, drill, celsius))
    }
  }
}

spec fn is_in_force(cue: Cue, count: Count, cues: CueSheet) -> Bool {
  cue.performer < cues.band_size()
    and identical((cue.follows, cue.lead), timing(cues.given, cue.performer, cued_count(count)))
}

// These cues lead from the note's performer to `next`.
spec fn is_chain(chain: [Cue], next: Timekeeper, note: Note, cues: CueSheet) -> Bool {
  next == end_of(chain, chain.size, note) and every i, cue in chain {
    end_of(chain, i, note) == :performer(cue.performer) and is_in_force(cue, note.count, cues)
  }
}

// Whom the chain's first `links` lead to.
spec fn end_of(chain: [Cue], links: Int, note: Note) -> Timekeeper {
  if 0 < links <= chain.size { chain[links - 1].follows } else { :performer(note.performer) }
}

spec fn lead_of(
  whom: Timekeeper,
  count: Count,
  cues: CueSheet,
  drill: Drill,
  celsius: Celsius,
) -> F64 {
  if whom is :performer(who) { ahead_by(who, count, cues, drill, celsius) } else { 0.0 }
}

proof fn one_more_link(cue: Cue, count: Count, cues: CueSheet, drill: Drill, celsius: Celsius) {
  require is_in_force(cue, count, cues)

  spec taken = if cue.follows is :performer(other) {
    ahead_by(other, count, cues, drill, celsius)
      - link_time(other, cue.performer, count, drill, celsius)
  } else {
    0.0
  }

  claim identical(ahead_by(cue.performer, count, cues, drill, celsius), taken + cue.lead)

  size = cues.band_size()
  prove leads_back(timekeepers(cues.given, size, cued_count(count)), cue.performer, size)
  if cue.follows is :performer(other) {
    spare_link_is_unused(other, count, cues, drill, celsius, size - 1)
  }
}

proof fn spare_link_is_unused(
  who: Size,
  count: Count,
  cues: CueSheet,
  drill: Drill,
  celsius: Celsius,
  links: Int,
) {
  require leads_back(timekeepers(cues.given, cues.band_size(), cued_count(count)), who, links)
  decreases links

  claim identical(
    relayed(who, count, cues.given, drill, celsius, links),
    relayed(who, count, cues.given, drill, celsius, links + 1),
  )

  if timing(cues.given, who, cued_count(count)).0 is :performer(other) {
    spare_link_is_unused(other, count, cues, drill, celsius, links - 1)
  }
}

proof fn no_cue_no_lead(who: Size, count: Count, cues: CueSheet, drill: Drill, celsius: Celsius) {
  require cues.is_empty

  claim identical(ahead_by(who, count, cues, drill, celsius), 0.0)

  prove identical(0.0 + timing(cues.given, who, cued_count(count)).1, 0.0)
}

proof fn delay_is_no_gain(ahead: F64, delay: F64, lead: F64) {
  require not (delay < 0.0), lead == 0.0

  claim not (ahead - delay + lead > ahead)
}
