import ./src/route { InsidePoint, Route }
import ./tests/helpers/sketch {
  Cell, apart, file_of, formation, in_front_of, is_near, on_grid, player, point, points, seat,
  steady, waiting,
}
import ./tests/helpers/drills { Spot, band_of }
import ./tests/helpers/shows { one_move, trumpets }
import ./src/tempo { CountsPerMinute }
import ./src/trouble { Trouble }
import ./src/waits { Wait }

test "a show needs as many performers as spots" {
  opening = formation(0, [(0.0, 0.0), (2.0, 0.0)])
  expect Show.new([player(:flute)], [opening], steady) fails :wrong_band_size(1, 2)
}

test "trumpets forty yards behind the drums are 107 milliseconds late, at any tempo" {
  tempos = [TempoChange { count: 0, per_minute: each(60.0, 180.0) }]
  show =
    Show.new([player(:trumpet), player(:snare)], [formation(0, [(0.0, 40.0), (0.0, 0.0)])], tempos)
  chords = show.chords([Note { performer: 0, count: 8.0 }, Note { performer: 1, count: 8.0 }], seat)
  expect chords.size == 1 and chords[0].spread.is_near(0.1066, 1e-4)
  expect chords[0].sections.map(delay => (delay.section, delay.earliest))
    == [("snare", 0.0), ("trumpet", chords[0].spread)]
}

test "a note leaves from where its performer is as it's played" {
  formations = [formation(0, [(0.0, 0.0)]), formation(16, [(0.0, 16.0)])]
  tempos = steady[..] + [TempoChange { count: 4, per_minute: 60.0 }]
  show = Show.new([player(:flute)], formations, tempos)
  (count, played, yards) = each((0.0, 0.0, 20.0), (6.5, 4.5, 26.5), (20.0, 18.0, 36.0))
  for arrival in show.arrivals([Note { performer: 0, count }], seat) {
    expect arrival.played == played and arrival.heard.is_near(played + yards / 375.344, 1e-6)
  }
}

test "a note needs a performer, and a listener needs a place" {
  show = Show.new([player(:flute)], [formation(0, [(0.0, 0.0)])], steady)
  notes = [Note { performer: 0, count: 0.0 }, Note { performer: 1, count: 0.0 }]
  expect show.chords(notes, seat) fails :note_without_performer(1)
  expect show.chords([], Listener {
    ..seat,
    point: point(F64.nan(), 0.0),
  }) fails :listener_out_of_range

  expect show.chords([], seat) == []
}

test "a chord that's exactly as wide as is allowed isn't ragged when it's played again" {
  show =
    Show.new([player(:trumpet), player(:snare)], [formation(0, [(0.0, 40.0), (0.0, 0.0)])], steady)
  notes = List.filled_by(128, i => Note { performer: i % 2, count: F64(i / 2) })
  tolerances = Tolerances { spread: show.chords(notes, seat)[0].spread }
  expect show.troublesome_counts(notes, seat, tolerances).map(each => each.count) == []
}

test "a path is drawn in the order of its points, which all have to be in range" {
  bend = [point(0.0, 0.0), point(3.0, 0.0), point(3.0, 4.0)]
  expect path_through(bend, :straight) == bend
  expect path_through([bend[0], point(each(F64.nan(), 10_001.0), 0.0)], :curved) fails :bad_path
}

// A file of three whose leader has turned a corner at the origin, and where they're all headed.
const caught = [(0.0, 2.0), (-2.0, 0.0), (-6.0, 0.0)]
const around = [(0.0, 10.0), (0.0, 6.0), (0.0, 2.0)]
const cutting = file_of(3)
const turning = Route { ..cutting, inside: in_front_of(1, [(0.0, 0.0)]) }
const bystander = [(0.5, -0.5)]

test "a file that's caught partway around a corner turns it, if its route gives the corner" {
  show = one_move(caught, around, [turning])
  expect show.positions(4.0) == points([(0.0, 4.0), (0.0, 0.0), (-4.0, 0.0)])
  expect show.positions(12.0) == points([(0.0, 8.0), (0.0, 4.0), (0.0, 0.0)])
  expect is_near(one_move(caught, around, [cutting]).positions(4.0)[1], point(-0.793, 1.207), 1e-3)
}

test "a follower can stop short of a corner that's inside the file" {
  ends = [(0.0, 7.0), (0.0, 3.0), (-1.0, 0.0)]
  show = one_move(caught, ends, [turning], counts: 8)
  expect show.positions(4.0) == points([(0.0, 4.5), (0.0, 0.5), (-3.5, 0.0)])
  expect one_move(caught, ends, [cutting], counts: 8) fails :bad_route(1, :off_path(2))
}

fn tenors_take(route: Route) -> Show {
  formations = [formation(0, caught), formation(10, around, [route])]
  Show.new(List.filled(3, player(:tenors)), formations, steady)
}

test "strides are measured around a corner that's inside the file" {
  strides = tenors_take(turning).long_strides()
  expect strides.size == 30 and strides.all(stride => stride.length.is_near(0.8, 1e-9))

  shorter = tenors_take(cutting).long_strides()
  expect shorter.size == 10 and shorter.all(stride => stride.performer == 0)
}

test "near collisions are found at a corner that's inside the file" {
  found = one_move(caught[..] + bystander, around[..] + bystander, [turning]).near_collisions(1.0)
  expect found.map(near => (near.performers, near.first_count, near.last_count, near.closest_count))
    == [((1, 3), 4, 5, 4.0), ((2, 3), 12, 13, 12.0)]
  expect found.all(near => near.distance.is_near(0.707, 1e-3))
}

test "a follower in a countermarch takes the points in front of them in order" {
  route = Route { ..file_of(2), inside: in_front_of(1, [(0.0, 0.0), (0.0, 2.0)]) }
  show = one_move([(-1.0, 2.0), (-1.0, 0.0)], [(-5.0, 2.0), (-1.0, 2.0)], [route], counts: 8)
  expect show.positions(2.0) == points([(-2.0, 2.0), (0.0, 0.0)])
  expect show.positions(4.0) == points([(-3.0, 2.0), (0.0, 1.0)])
  expect show.positions(6.0) == points([(-4.0, 2.0), (0.0, 2.0)])
}

fn is_on_line(place: Point, line: [Point]) -> Bool {
  any i in 1..line.size {
    apart(line[i - 1], place) + apart(place, line[i]) <= apart(line[i - 1], line[i]) + 1e-12
  }
}

test "a curve through a point inside the file is the one that the editor draws" {
  show = one_move(caught, around, [Route { ..turning, via: [point(0.0, 6.0)], shape: :curved }])
  given = points([(-6.0, 0.0), (-2.0, 0.0), (0.0, 0.0), (0.0, 2.0), (0.0, 6.0), (0.0, 10.0)])
  drawn = path_through(given, :curved)
  for tick in 0..=320 {
    for place in show.positions(F64(tick) / 20.0) { expect is_on_line(place, drawn) }
  }
}

test "a point inside a file has to be for one of its followers" {
  who: Size = each(0, 3, 9)
  route = Route { ..turning, inside: turning.inside + in_front_of(who, [(0.0, 0.0)]) }
  (from, to) = (caught[..] + bystander, around[..] + bystander)
  expect one_move(from, to, [route]) fails :bad_route(1, :not_a_follower(named)) and named == who
}

test "a point inside a file has to be in range" {
  bad = each(20_000.0, F64.nan(), F64.infinity())
  route = Route { ..cutting, inside: in_front_of(1, [each((bad, 0.0), (0.0, -bad))]) }
  expect one_move(caught, around, [route]) fails :bad_route(1, :point_out_of_range(0))
}

test "a note is heard a finite time after it's played, wherever the listener and whatever the tempo" (
  corners: [(Cell, Cell); 3],
  tempos: [CountsPerMinute; 2],
  is_gradual: Bool,
  counts: units.WholeCount,
  count: Count,
  height: sound.Height,
  celsius: sound.Celsius,
) {
  places = corners.map(((x, y)) => (F64(x) * 2500.0, F64(y) * 2500.0))
  last = max(counts, 1)
  show = Show.new(
    [player(:flute)],
    [formation(0, [places[0]]), formation(last, [places[1]])],
    [
      TempoChange { count: 0, per_minute: tempos[0] },
      TempoChange { count: last, per_minute: tempos[1], is_gradual },
    ],
  )

  listener = Listener { point: point(places[2].0, places[2].1), height, celsius }
  arrival = show.arrivals([Note { performer: 0, count }], listener)[0]

  // In dry air, sound travels 20.046 meters a second for each root of a kelvin.
  meters = apart(show.positions(count)[0], listener.point).hypot(height) * 0.9144
  delay = meters / (20.046 * (celsius + 273.15).sqrt())
  expect 0.0 <= arrival.played <= arrival.heard < 1e8
  expect (arrival.heard - arrival.played).is_near(delay, 1e-4 * delay + 1e-7)
}

test "whether a chord is ragged doesn't depend on when it's played" (
  spots: [Spot; 2],
  per_minute: CountsPerMinute,
  count: Count,
) {
  opening = Formation { count: 0, spots: on_grid(spots) }
  show = Show.new(band_of(2), [opening], [TempoChange { count: 0, per_minute }])
  own = show.chords([0, 1].map(performer => Note { performer, count: 0.0 }), seat)[0].spread
  spread = max(own - each(0.0, 1e-5), 0.0)

  notes = [0, 1].map(performer => Note { performer, count })
  found = show.troublesome_counts(notes, seat, Tolerances { spread })
  is_ragged = found.any(each => each.troubles.any(one => one is :ragged_chord(_, _)))
  expect is_ragged == (own - spread > 1e-6)
}
