// Marches a band between formations, and works out how it sounds from the stands.

import ./src/advice { Advice, advise, considered, is_considered, is_in_band_order }
import ./src/beats { ahead_by }
import ./src/chords {
  Chord, are_finite, are_split_at_gaps, chords_of, gap_is_wide, span_their_notes,
}
import ./src/collisions {
  Clearance, NearCollision, find_near_collisions, is_real_collision, lists_all,
}
import ./src/cues { Cue, CueSheet, are_valid, have_no_circle }
import ./src/curve { Shape, corners_through }
import ./src/drill { Drill }
import ./src/formations { Formation, has_good_waits, is_well_formed }
import ./src/playing { Playing }
import ./src/point { Point }
import ./src/problem { Problem }
import ./src/roster { Performer }
import ./src/sound { Arrival, Listener, Note, travel_time }
import ./src/strides { LongStride, find_long_strides, is_flagged, is_real_stride, oversteps }
import ./src/tempo { TempoChange, TempoMap, are_playable, count_is_reached_on_time }
import ./src/trouble {
  Tolerances, TroublesomeCount, accounts_for, covers, gather_troubles, is_tidy, lists_just,
  troubles_on,
}
import ./src/units { Count, Seconds }

// A show that has been checked. It never changes, so make a new one after each edit.
pub type Show { performers: List<Performer>, drill: Drill, tempo: TempoMap, cues: CueSheet }
  claim @performers.size == @drill.band_size() and @performers.size == @cues.band_size()

// A performer is known everywhere by their index in `performers`. The formations and the tempos
// each have to begin on count 0, and be in order of their counts.
export fn Show.new(performers: [Performer], formations: [Formation], tempos: [TempoChange]) -> Show
    fails Problem {
  claim if succeeds { identical(result.drill.formations[..], formations) }
  claim if succeeds { identical(result.performers[..], performers) }
  claim if succeeds { identical(result.tempo.changes[..], tempos) }
  claim if succeeds { result.cues.is_empty }
  claim if succeeds { is_complete(performers, formations, tempos) }

  // Nothing else is refused, unless it's for a route.
  claim if is_complete(performers, formations, tempos) {
    succeeds or formations.any(formation => not formation.routes.is_empty())
  }

  drill = Drill.new(formations)
  if drill.band_size() != performers.size {
    fail :wrong_band_size(performers.size, drill.band_size())
  }

  Show { performers, drill, tempo: TempoMap.new(tempos), cues: CueSheet.new([], performers.size) }
}

spec fn is_complete(band: [Performer], formations: [Formation], tempos: [TempoChange]) -> Bool {
  is_well_formed(formations)
    and formations[0].spots.size == band.size
    and has_good_waits(formations)
    and are_playable(tempos)
}

// Returns the same show with these cues, in place of any that it had. They may be in any order.
export fn Show.with_cues(self, cues: [Cue]) -> Show fails Problem {
  claim succeeds == (are_valid(cues, @performers.size) and have_no_circle(cues, @performers.size))
  claim if succeeds { identical(result.cues.given[..], cues) }
  claim if succeeds {
    identical((result.performers, result.drill, result.tempo), (@performers, @drill, @tempo))
  }

  Show { ..self, cues: CueSheet.new(cues, @performers.size) }
}

pub proof fn cues_move_nobody(
  show: Show,
  cues: [Cue],
  count: Count,
  seconds: Seconds,
  clearance: Clearance,
) {
  claim if show.with_cues(cues) returns cued {
    identical(cued.positions(count), show.positions(count))
      and identical(cued.positions_at_seconds(seconds), show.positions_at_seconds(seconds))
      and identical(cued.long_strides(), show.long_strides())
      and identical(cued.near_collisions(clearance), show.near_collisions(clearance))
  }
}

// Returns the seconds from count 0 to `count`.
export fn Show.seconds_at(self, count: Count) -> F64 { @tempo.seconds_at(count) }

// Returns the count that's reached `seconds` after count 0.
export fn Show.count_at(self, seconds: Seconds) -> F64 { @tempo.count_at(seconds) }

// Returns where each performer is on a count, or between two. After the last formation, everyone
// stays in it.
export fn Show.positions(self, count: Count) -> List<Point> {
  // On a formation's count, everyone is exactly on their written spot.
  claim every formation in @drill.formations {
    if count == F64(formation.count) { identical(result, formation.spots) }
  }

  // Someone who waits is exactly on their old spot until they step off.
  claim every next in 1..@drill.formations.size {
    from = @drill.formations[next - 1]
    every wait in @drill.formations[next].waits {
      if F64(from.count) <= count <= F64(from.count + wait.counts) {
        identical(result[wait.performer], from.spots[wait.performer])
      }
    }
  }

  // `march_has_no_jump` is about these positions.
  claim result.size == @performers.size
  claim every who, place in result { identical(place, @drill.position(who, count)) }

  @drill.positions(count)
}

// Returns where each performer is `seconds` after count 0, for drawing a frame of playback.
export fn Show.positions_at_seconds(self, seconds: Seconds) -> List<Point> {
  // Playback shows the same march as `positions`, between counts as well as on them.
  claim result.size == @performers.size
  claim every who, place in result { identical(place, @drill.position(who, @count_at(seconds))) }

  @drill.positions(@tempo.count_at(seconds))
}

// However the tempo jumps about, playback has everyone on their spot when its count is due.
pub proof fn playback_reaches_each_spot(show: Show, index: Size) {
  require index < show.drill.formations.size
  require show.tempo.changes.all(change => not change.is_gradual)

  spec written = show.drill.formations[index]
  spec due = show.seconds_at(F64(written.count))
  claim 0.0 <= due <= 1e8
    and if show.positions_at_seconds(due) returns places { identical(places, written.spots) }

  count_is_reached_on_time(show.tempo, written.count)
}

// Returns each step that's too long for its performer, in order of count.
export fn Show.long_strides(self) -> List<LongStride> {
  // Every step that's too long is reported.
  claim every count in 1..@drill.last_count() + 1 {
    every who in 0..@drill.band_size() {
      if oversteps(@drill, @performers, who, count) { is_flagged(result, who, count) }
    }
  }

  // Nobody is told to shorten a step that they can take.
  claim every stride in result { is_real_stride(stride, @drill, @performers) }

  find_long_strides(@drill, @performers)
}

// Returns each run of counts on which two performers come within `clearance` yards of each other,
// on a count or between two, in the order that they begin.
export fn Show.near_collisions(self, clearance: Clearance) -> List<NearCollision> {
  // No close pair is dropped, and nobody else is listed. Solving for the nearest moment is only
  // tested.
  claim if @drill.is_ordinary() {
    every count in 0..@drill.last_count() + 1 { lists_all(result, @drill, count, clearance) }
  }

  claim every near in result { is_real_collision(near, @drill, clearance) }

  find_near_collisions(@drill, clearance)
}

// Returns when each note is played and heard, in the order of `notes`. A note is played on its
// performer's beat, and leaves from where they are on its written count.
export fn Show.arrivals(self, notes: [Note], listener: Listener) -> List<Arrival> fails Problem {
  claim succeeds == @can_hear(notes, listener)

  // Each note is heard as long after it's played as sound takes from where its player stands.
  claim if succeeds {
    result.size == notes.size and every i, note in notes {
      identical(result[i].note, note)
        and identical(
          result[i].heard,
          result[i].played + travel_time(@drill.position(note.performer, note.count), listener),
        )
    }
  }

  // It's played on its performer's beat, which is exactly the conductor's if there are no cues.
  claim if succeeds {
    every i, note in notes {
      early = ahead_by(note.performer, note.count, @cues, @drill, listener.celsius)
      identical(result[i].played, @seconds_at(note.count) - early)
        and if @cues.is_empty { identical(result[i].played, @seconds_at(note.count)) }
    }
  }

  @check_hearing(notes, [listener])
  @playing().arrivals(notes, listener)
}

fn Show.playing(self) -> Playing { Playing { tempo: @tempo, cues: @cues, drill: @drill } }

fn Show.check_hearing(self, notes: [Note], seats: [Listener]) fails Problem {
  if not seats.all(seat => seat.point.is_in_range()) { fail :listener_out_of_range }
  if notes.find_where(note => note.performer >= @performers.size) is some(index) {
    fail :note_without_performer(index)
  }
}

spec fn Show.can_hear(self, notes: [Note], listener: Listener) -> Bool {
  listener.point.is_within(10_000.0) and every note in notes { note.performer < @performers.size }
}

// Returns the chords in order of count, with how late each section sounds. A note joins the chord
// of the one just before it if it's within a thousandth of a count.
export fn Show.chords(self, notes: [Note], listener: Listener) -> List<Chord> fails Problem {
  claim succeeds == @can_hear(notes, listener)
  claim if succeeds and @arrivals(notes, listener) returns arrivals {
    are_split_at_gaps(result, arrivals)
  }

  // No note is left out. That every arrival time is a finite number is only tested.
  claim if succeeds and @arrivals(notes, listener) returns arrivals and are_finite(arrivals) {
    span_their_notes(result, arrivals, @performers)
  }

  // No chord begins between two notes that are within a thousandth of a count, whatever other notes
  // there are. Two counts that are written a thousandth apart may be held 2e-10 further apart.
  claim if succeeds {
    every chord in result {
      every a in notes {
        every b in notes {
          if a.count < chord.count <= b.count { b.count - a.count > 0.001 + 2e-10 }
        }
      }
    }
  } by {
    gap_is_wide(result, @arrivals(notes, listener), chord.count, a.count, b.count)
  }

  chords_of(@arrivals(notes, listener), @performers)
}

// Returns how much earlier each section should play from count `first` to `last`, to be heard with
// the beat of the performer `anchor`. It lists the sections that have notes there, other than the
// anchor's own, in the order of their first performers.
export fn Show.advice(
  self,
  notes: [Note],
  first: Count,
  last: Count,
  seats: [Listener],
  anchor: Size,
) -> List<Advice> fails Problem {
  claim succeeds
    == (seats.size > 0
      and anchor < @performers.size
      and first <= last
      and every seat in seats { @can_hear(notes, seat) })

  // From no seat is a note of the passage outside its section's range.
  spec wanted = notes.filter(note => is_considered(note, first, last, anchor))
  claim if succeeds {
    every seat in seats {
      every note in wanted {
        late = @playing().lateness(note, seat, anchor)
        any each in result {
          each.section == @performers[note.performer].section
            and not (late < each.least or late > each.greatest)
        }
      }
    }
  }

  // A range is no wider than its notes.
  claim if succeeds {
    every each in result {
      @has_lateness(each.section, each.least, wanted, seats, anchor)
        and @has_lateness(each.section, each.greatest, wanted, seats, anchor)
        and identical(each.earlier_by, (each.least + each.greatest) / 2.0)
    }
  }

  claim if succeeds { is_in_band_order(result, @performers) }

  if seats.is_empty() { fail :no_seat }
  if anchor >= @performers.size { fail :unknown_anchor(anchor) }
  if last < first { fail :backward_passage }
  @check_hearing(notes, seats)

  advise(considered(notes, first, last, anchor), seats, anchor, @performers, @playing())
}

// One of the section's notes is just this late at one of the seats.
spec fn Show.has_lateness(
  self,
  section: Text,
  late: F64,
  notes: [Note],
  seats: [Listener],
  anchor: Size,
) -> Bool {
  any seat in seats {
    any note in notes {
      @performers[note.performer].section == section
        and identical(@playing().lateness(note, seat, anchor), late)
    }
  }
}

// Returns each count that has a long stride, a near collision or a ragged chord, in order.
export fn Show.troublesome_counts(
  self,
  notes: [Note],
  listener: Listener,
  tolerances: Tolerances,
) -> List<TroublesomeCount> fails Problem {
  claim succeeds == @can_hear(notes, listener)
  claim if succeeds { is_tidy(result) }

  // A count has just the troubles that the other three calls find on it, with a number in place of
  // the pairs after its first hundred.
  claim if succeeds and @chords(notes, listener) returns heard {
    every count: Int {
      lists_just(
        result,
        count,
        troubles_on(
          count,
          @long_strides(),
          @near_collisions(tolerances.clearance),
          heard,
          tolerances.spread,
        ),
      )
    }
  }

  // However crowded a count is, its list of pairs is short, and no pair goes uncounted.
  claim if succeeds {
    every entry in result {
      accounts_for(
        entry.troubles,
        @near_collisions(tolerances.clearance).count(near => covers(near, entry.count)),
      )
    }
  }

  chords = @chords(notes, listener)
  gather_troubles(
    @long_strides(),
    @near_collisions(tolerances.clearance),
    chords,
    tolerances.spread,
  )
}

// Returns the line that a route through `points` is marched on, so that an editor can draw it.
export fn path_through(points: [Point], shape: Shape) -> List<Point> fails Problem {
  if points.is_empty() or not points.all(point => point.is_in_range()) { fail :bad_path }
  corners_through(points, shape).0
}
