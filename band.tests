import ./src/route { InsidePoint, Route }
import ./tests/helpers/sketch {
  Cell, apart, file_of, formation, in_front_of, is_near, on_grid, player, point, points, seat,
  steady, waiting,
}
import ./tests/helpers/drills { Spot, band_of }
import ./tests/helpers/shows { one_move, trumpets }
import ./src/tempo { CountsPerMinute }
import ./src/trouble { Trouble }
import ./src/waits { Wait }

test "trumpets forty yards behind the drums are 107 milliseconds late, at any tempo" {
  tempos = [TempoChange { count: 0, per_minute: each(60.0, 180.0) }]
  show =
    Show.new([player(:trumpet), player(:snare)], [formation(0, [(0.0, 40.0), (0.0, 0.0)])], tempos)
  chords = show.chords([Note { performer: 0, count: 8.0 }, Note { performer: 1, count: 8.0 }], seat)
  expect chords.size == 1 and chords[0].spread.is_near(0.1066, 1e-4)
  expect chords[0].sections.map(delay => (delay.section, delay.earliest))
    == [("snare", 0.0), ("trumpet", chords[0].spread)]
}

test "a note leaves from where its performer is as it's played" {
  formations = [formation(0, [(0.0, 0.0)]), formation(16, [(0.0, 16.0)])]
  tempos = steady[..] + [TempoChange { count: 4, per_minute: 60.0 }]
  show = Show.new([player(:flute)], formations, tempos)
  (count, played, yards) = each((0.0, 0.0, 20.0), (6.5, 4.5, 26.5), (20.0, 18.0, 36.0))
  for arrival in show.arrivals([Note { performer: 0, count }], seat) {
    expect arrival.played == played and arrival.heard.is_near(played + yards / 375.344, 1e-6)
  }
}

test "a note needs a performer, and a listener needs a place" {
  show = Show.new([player(:flute)], [formation(0, [(0.0, 0.0)])], steady)
  notes = [Note { performer: 0, count: 0.0 }, Note { performer: 1, count: 0.0 }]
  expect show.chords(notes, seat) fails :note_without_performer(1)
  expect show.chords([], Listener {
    ..seat,
    point: point(F64.nan(), 0.0),
  }) fails :listener_out_of_range

  expect show.chords([], seat) == []
}

test "a chord that's exactly as wide as is allowed isn't ragged when it's played again" {
  show =
    Show.new([player(:trumpet), player(:snare)], [formation(0, [(0.0, 40.0), (0.0, 0.0)])], steady)
  notes = List.filled_by(128, i => Note { performer: i % 2, count: F64(i / 2) })
  tolerances = Tolerances { spread: show.chords(notes, seat)[0].spread }
  expect show.troublesome_counts(notes, seat, tolerances).map(each => each.count) == []
}

test "a note is heard a finite time after it's played, wherever the listener and whatever the tempo" (
  corners: [(Cell, Cell); 3],
  tempos: [CountsPerMinute; 2],
  is_gradual: Bool,
  counts: units.WholeCount,
  count: Count,
  height: sound.Height,
  celsius: sound.Celsius,
) {
  places = corners.map(((x, y)) => (F64(x) * 2500.0, F64(y) * 2500.0))
  last = max(counts, 1)
  show = Show.new(
    [player(:flute)],
    [formation(0, [places[0]]), formation(last, [places[1]])],
    [
      TempoChange { count: 0, per_minute: tempos[0] },
      TempoChange { count: last, per_minute: tempos[1], is_gradual },
    ],
  )

  listener = Listener { point: point(places[2].0, places[2].1), height, celsius }
  arrival = show.arrivals([Note { performer: 0, count }], listener)[0]

  // In dry air, sound travels 20.046 meters a second for each root of a kelvin.
  meters = apart(show.positions(count)[0], listener.point).hypot(height) * 0.9144
  delay = meters / (20.046 * (celsius + 273.15).sqrt())
  expect 0.0 <= arrival.played <= arrival.heard < 1e8
  expect (arrival.heard - arrival.played).is_near(delay, 1e-4 * delay + 1e-7)
}

test "whether a chord is ragged doesn't depend on when it's played" (
  spots: [Spot; 2],
  per_minute: CountsPerMinute,
  count: Count,
) {
  opening = Formation { count: 0, spots: on_grid(spots) }
  show = Show.new(band_of(2), [opening], [TempoChange { count: 0, per_minute }])
  own = show.chords([0, 1].map(performer => Note { performer, count: 0.0 }), seat)[0].spread
  spread = max(own - each(0.0, 1e-5), 0.0)

  notes = [0, 1].map(performer => Note { performer, count })
  found = show.troublesome_counts(notes, seat, Tolerances { spread })
  is_ragged = found.any(each => each.troubles.any(one => one is :ragged_chord(_, _)))
  expect is_ragged == (own - spread > 1e-6)
}
