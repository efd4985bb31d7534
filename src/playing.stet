// Puts the tempo, the cues and the drill together, to say when each note is played and heard.

import ./beats { ahead_by, net_leads }
import ./cues { CueSheet }
import ./drill { Drill }
import ./sound { Arrival, Listener, Note, travel_time }
import ./tempo { TempoMap }
import ./units { Count }

// The parts of a show that decide when and where a note is played.
pub data Playing { tempo: read TempoMap, cues: read CueSheet, drill: read Drill }

// Returns when each note is played and heard, in the order of `notes`.
pub fn Playing.arrivals(self, notes: [Note], listener: Listener) -> List<Arrival> {
  claim result.size == notes.size and every i, note in notes {
    identical(result[i].note, note)
      and identical(result[i].played, @beat(note.performer, note.count, listener))
      and identical(result[i].heard, @beat_heard(note.performer, note.count, listener))
      and if @cues.is_empty { identical(result[i].played, @tempo.seconds_at(note.count)) }
  }

  leads = net_leads(notes, @cues, @drill, listener.celsius)
  List.filled_by(notes.size, i => {
    note = notes[i]
    played = @tempo.seconds_at(note.count) - leads[i]
    source = @drill.position(note.performer, note.count)
    Arrival { note, played, heard: played + listener.delay_from(source) }
  })
}

// When a performer plays a count. A beat that's passed on goes through the seat's air.
spec fn Playing.beat(self, who: Size, count: Count, seat: Listener) -> F64 {
  @tempo.seconds_at(count) - ahead_by(who, count, @cues, @drill, seat.celsius)
}

spec fn Playing.beat_heard(self, who: Size, count: Count, seat: Listener) -> F64 {
  @beat(who, count, seat) + travel_time(@drill.position(who, count), seat)
}

// How long a note is heard after the anchor's beat for its count would be.
pub spec fn Playing.lateness(self, note: Note, seat: Listener, anchor: Size) -> F64 {
  @beat_heard(note.performer, note.count, seat) - @beat_heard(anchor, note.count, seat)
}
