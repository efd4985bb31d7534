import ./roster { Instrument }
import ./route { Route }
import ../tests/helpers/sketch { formation, player, point }

fn flagged(drill: Drill, performers: [Performer]) -> List<(Int, Int)> {
  find_long_strides(drill, performers).map(stride => (stride.count, Int(stride.performer)))
}

test "the same stride is fine for a trumpet and too long for a sousaphone" {
  drill = Drill.new([
    formation(0, [(0.0, 0.0), (0.0, 5.0)]),
    formation(8, [(5.0, 0.0), (5.0, 5.0)]),
    formation(10, [(7.0, 0.0), (7.0, 5.0)]),
    formation(12, [(7.0, 0.0), (7.0, 5.0)]),
  ])

  expect find_long_strides(drill, [player(:trumpet), player(:sousaphone)]) == [
    LongStride { count: 9, performer: 1, length: 1.0, limit: 5.0 / 6.0 },
    LongStride { count: 10, performer: 1, length: 1.0, limit: 5.0 / 6.0 },
  ]
}

test "a stride of exactly the limit is allowed, and a hair more isn't" {
  instrument = each(Instrument.all)
  over = each(0.0, 0.001)
  reach = 7.0 * (instrument.longest_stride + over)
  drill =
    Drill.new([formation(0, [(0.1, 0.3)]), formation(7, [(0.1 + 0.6 * reach, 0.3 + 0.8 * reach)])])
  expect flagged(drill, [player(instrument)]).size == if over > 0.0 { 7 } else { 0 }
}

// The limits again, in inches, so that a slip in the roster's table is noticed.
table longest_inches(instrument: Instrument) -> F64 {
  :color_guard                       => 45.0
  :flute or :clarinet or :saxophone or :trumpet or :mellophone => 36.0
  :trombone or :baritone or :cymbals => 32.72
  :sousaphone or :snare              => 30.0
  :tenors or :bass_drum              => 27.69
  :front_ensemble                    => 0.0
}

test "each instrument can step as many inches as it should, and not a hundredth more" {
  instrument = each(Instrument.all)
  over = each(0.0, 0.01)
  yards = (longest_inches(instrument) + over) / 36.0
  drill = Drill.new([formation(0, [(0.0, 0.0)]), formation(1, [(0.0, yards)])])
  expect flagged(drill, [player(instrument)]).size == if over > 0.0 { 1 } else { 0 }
}

test "a performer's own limit replaces the instrument's" {
  drill =
    Drill.new([formation(0, [(0.0, 0.0), (0.0, 5.0)]), formation(1, [(0.9, 0.0), (0.9, 5.0)])])
  tall = Performer { ..player(:sousaphone), longest_stride: 0.95 }
  short = Performer { ..player(:flute), longest_stride: 0.7 }
  expect flagged(drill, [tall, short]) == [(1, 1)]
}

test "a stride is measured along the route, even if it ends where it began" {
  detour = Route { leader: 0, via: [point(0.0, 1.6)], shape: each(:straight, :curved) }
  drill = Drill.new([formation(0, [(0.0, 0.0)]), formation(3, [(0.0, 0.0)], [detour])])
  expect flagged(drill, [player(:trumpet)]) == [(1, 0), (2, 0), (3, 0)]
}

test "a follower who has to catch up is flagged, and the leader isn't" {
  file = Route { leader: 0, followers: [1], via: [], shape: :straight }
  drill = Drill.new([
    formation(0, [(4.0, 0.0), (0.0, 0.0)]),
    formation(2, [(5.0, 0.0), (3.0, 0.0)], [file]),
  ])
  expect flagged(drill, [player(:trumpet), player(:trumpet)]) == [(1, 1), (2, 1)]
}
