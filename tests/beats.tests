// How cues change the times that notes are played and heard.

import /src/sound { Listener, Note }
import /src/tempo { TempoChange }
import /src/trouble { Tolerances, TroublesomeCount }
import ./helpers/sextets { Seat, Sextet, When, Who, beat, beat_heard, holding }
import ./helpers/shows { trio }
import ./helpers/sketch { are_ms, chord_on, following, leading, point, seat, steady }

test "a pit that listens back is heard with the drums" {
  [drums, _, pit] =
    trio([following(2, 0, 0)]).arrivals(chord_on(16.0), seat) else panic("three play")
  expect are_ms([pit.played, pit.heard, drums.heard], [8026.6, 8079.9, 8079.9])
}

test "a chord is mended by listening back and playing early, and spoiled by listening forward" {
  pit = following(2, 0, 0)
  mended = trio([pit, leading(1, 0, 0.1)])
  shows = [trio([]), trio([pit]), mended, trio([pit, following(1, 0, 0)])]
  spreads = shows.map(show => show.chords(chord_on(16.0), seat)[0].spread)
  expect are_ms(spreads, [133.2, 106.6, 6.6, 213.1])
  expect mended.troublesome_counts(chord_on(16.0), seat, Tolerances {}) == []
}

const chain = [following(0, 0, 1), following(2, 0, 0)]

test "a beat is passed down a chain, even by someone who has no note" {
  arrivals = trio(chain).arrivals(chord_on(16.0), seat)
  expect are_ms(arrivals.map(each => each.played), [8106.6, 8000.0, 8133.2])
  expect are_ms(arrivals.map(each => each.heard), [8186.5, 8186.5, 8186.5])
  expect trio(chain).arrivals(chord_on(16.0)[1..], seat) == arrivals[1..]
}

test "a chain is slower in cold air, and passes a lead on" {
  cold = trio(chain).arrivals(chord_on(16.0), Listener { ..seat, celsius: 0.0 })
  early = trio([following(0, 0, 1, 0.02), chain[1]]).arrivals(chord_on(16.0), seat)
  expect are_ms([cold[2].played, early[2].played], [8138.0, 8113.2])
}

const changing = [leading(1, 16, 0.3), leading(1, 0, 0.1), leading(1, 20, 0.0)]

test "a note is played on the lead that holds for it, even before the show starts" {
  notes = [0.0, 15.75, 15.9999999, 16.0, 20.0].map(count => Note { performer: 1, count })
  played = trio(changing).arrivals(notes, seat).map(each => each.played)
  expect are_ms(played, [-100.0, 7775.0, 7700.0, 7700.0, 10_000.0])
}

test "chords go by their written counts, though a later one is played first" {
  notes = chord_on(16.0) + [Note { performer: 1, count: 15.75 }]
  chords = trio(changing).chords(notes, seat)
  expect chords.map(chord => chord.count) == [15.75, 16.0] and are_ms([chords[1].spread], [193.4])
  expect trio(changing).troublesome_counts(notes, seat, Tolerances {})
    == [TroublesomeCount { count: 16, troubles: [:ragged_chord(16.0, chords[1].spread)] }]
}

test "distances are from where people stand on the written count" {
  tempos = steady[..] + [TempoChange { count: 4, per_minute: 60.0 }]
  show = trio([following(1, 0, 0)], 40.0, tempos)
  arrival = show.arrivals([Note { performer: 1, count: 8.0 }], seat)[0]
  expect are_ms([arrival.played, arrival.heard], [6093.2, 6266.4])
  expect show.positions_at_seconds(6.0)[1] == point(0.0, 45.0)
}

test "new cues replace the ones that a show had" {
  expect trio(chain).with_cues([]).arrivals(chord_on(16.0), seat).all(each => each.played == 8.0)
}

test "notes in any order are played and heard when the model says" (
  sextet: Sextet,
  written: List<(Who, When)>,
  at: Seat,
) {
  (plain, cues, listener) = (sextet.without_cues(), sextet.cues(), sextet.listener(at))
  notes = written.map(((performer, when)) => Note { performer, count: when.count() })
  arrivals = plain.with_cues(cues).arrivals(notes, listener)
  expect arrivals.map(each => each.note) == notes
  for arrival in arrivals {
    (who, count) = (arrival.note.performer, arrival.note.count)
    expect arrival.played.is_near(beat(plain, cues, who, count, listener.celsius), 1e-9)
    expect arrival.heard.is_near(beat_heard(plain, cues, who, count, listener), 1e-9)
  }
}

test "someone who follows with no lead is never heard ahead of whom they follow" (
  sextet: Sextet,
  when: When,
  seats: [Seat; 8],
) {
  cues = sextet.cues()
  show = sextet.without_cues().with_cues(cues)
  for at in seats {
    arrivals = show.arrivals(chord_on(when.count(), 6), sextet.listener(at))
    for who, arrival in arrivals {
      cue = holding(cues, who, when.count()) else continue
      if cue.follows is :performer(other) and cue.lead == 0.0 {
        expect arrival.heard >= arrivals[other].heard - 1e-9
      }
    }
  }
}

test "cues change no position, stride or near collision" (sextet: Sextet, when: When) {
  plain = sextet.without_cues()
  cued = plain.with_cues(sextet.cues())
  seconds = plain.seconds_at(when.count())
  expect cued.positions(when.count()) == plain.positions(when.count())
  expect cued.positions_at_seconds(seconds) == plain.positions_at_seconds(seconds)
  expect cued.long_strides() == plain.long_strides()
  expect cued.near_collisions(2.0) == plain.near_collisions(2.0)
}
