// How long a note takes to reach a listener.

import /band { Show }
import /src/sound { Listener, Note }
import /src/tempo { CountsPerMinute, TempoChange }
import /src/units { Count }
import ./helpers/sketch { Cell, apart, formation, player, point, seat, steady }

test "sound travels 343.2 meters a second at 20 degrees, and 331.3 at freezing" {
  // The source is 130 yards away, or 118.872 meters.
  listener = Listener { point: point(30.0, -100.0), height: 40.0 }
  expect listener.delay_from(point(0.0, 20.0)).is_near(118.872 / 343.2, 1e-4)
  expect Listener { ..listener, celsius: 0.0 }.delay_from(point(0.0, 20.0))
    .is_near(118.872 / 331.3, 1e-9)
}

test "a note leaves from where its performer is as it's played" {
  formations = [formation(0, [(0.0, 0.0)]), formation(16, [(0.0, 16.0)])]
  tempos = steady[..] + [TempoChange { count: 4, per_minute: 60.0 }]
  show = Show.new([player(:flute)], formations, tempos)
  (count, played, yards) = each((0.0, 0.0, 20.0), (6.5, 4.5, 26.5), (20.0, 18.0, 36.0))
  for arrival in show.arrivals([Note { performer: 0, count }], seat) {
    expect arrival.played == played and arrival.heard.is_near(played + yards / 375.344, 1e-6)
  }
}

test "a note needs a performer, and a listener needs a place" {
  show = Show.new([player(:flute)], [formation(0, [(0.0, 0.0)])], steady)
  notes = [Note { performer: 0, count: 0.0 }, Note { performer: 1, count: 0.0 }]
  expect show.chords(notes, seat) fails :note_without_performer(1)
  expect show.chords([], Listener {
    ..seat,
    point: point(F64.nan(), 0.0),
  }) fails :listener_out_of_range

  expect show.chords([], seat) == []
}

test "a note is heard a finite time after it's played, wherever the listener and whatever the tempo" (
  corners: [(Cell, Cell); 3],
  tempos: [CountsPerMinute; 2],
  is_gradual: Bool,
  counts: units.WholeCount,
  count: Count,
  height: sound.Height,
  celsius: sound.Celsius,
) {
  places = corners.map(((x, y)) => (F64(x) * 2500.0, F64(y) * 2500.0))
  last = max(counts, 1)
  show = Show.new(
    [player(:flute)],
    [formation(0, [places[0]]), formation(last, [places[1]])],
    [
      TempoChange { count: 0, per_minute: tempos[0] },
      TempoChange { count: last, per_minute: tempos[1], is_gradual },
    ],
  )

  listener = Listener { point: point(places[2].0, places[2].1), height, celsius }
  arrival = show.arrivals([Note { performer: 0, count }], listener)[0]

  // In dry air, sound travels 20.046 meters a second for each root of a kelvin.
  meters = apart(show.positions(count)[0], listener.point).hypot(height) * 0.9144
  delay = meters / (20.046 * (celsius + 273.15).sqrt())
  expect 0.0 <= arrival.played <= arrival.heard < 1e8
  expect (arrival.heard - arrival.played).is_near(delay, 1e-4 * delay + 1e-7)
}
