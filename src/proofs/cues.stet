// Shows that the cues that are looked up are the ones that hold, of those that were given.

part of cues

spec fn is_filed(by_performer: [List<Cue>], cues: [Cue]) -> Bool {
  every who, own in by_performer { are_own(own, cues, who) }
}

// These are all of one performer's cues and nobody else's, in order of count.
spec fn are_own(own: [Cue], cues: [Cue], who: Int) -> Bool {
  (every cue in own { cue.performer == who and is_among(cue, cues) })
    and (every cue in cues { cue.performer != who or is_among(cue, own) })
    and every j in 0..own.size {
      every i in 0..j { own[i].count <= own[j].count }
    }
}

spec fn is_among(cue: Cue, cues: [Cue]) -> Bool {
  any each in cues { identical(each, cue) }
}

proof fn latest_cue_holds(by_performer: [List<Cue>], cues: [Cue], who: Size, count: Int) {
  require is_filed(by_performer, cues), are_valid(cues, by_performer.size), who < by_performer.size

  spec cue = latest_cue(by_performer, who, count)
  claim cue.performer == who and identical((cue.follows, cue.lead), timing(cues, who, count))
}

proof fn cued_counts_are_enough(cues: [Cue], band_size: Size, count: Int) {
  require every cue in cues {
    cue.count >= 0 and all_lead_back(timekeepers(cues, band_size, cue.count))
  }

  decreases count + 1

  claim all_lead_back(timekeepers(cues, band_size, count))

  // Before the show everyone follows the conductor, and a count with no cue is like the one before.
  if count >= 0 and every cue in cues { cue.count != count } {
    cued_counts_are_enough(cues, band_size, count - 1)
  }
}
