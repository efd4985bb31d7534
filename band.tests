import ./src/sketch { formation, player }

const steady = [TempoChange { count: 0, per_minute: 120.0 }]

test "a show needs as many performers as spots" {
  opening = formation(0, [(0.0, 0.0), (2.0, 0.0)])
  expect Show.new([player(:flute)], [opening], steady) fails :wrong_band_size(1, 2)
}
